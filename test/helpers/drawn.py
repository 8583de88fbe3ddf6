"""Draws logs and order lines. The seed is fixed, so a script always sends the same ones."""
import random

SECTIONS = [(50, 150), (75, 200), (100, 100), (100, 250), (150, 150)]
rng = random.Random(1)


def any_log(species):
    small = rng.randint(180, 500)
    return {"species": species, "grade": rng.choice("ABCD"), "length_mm": rng.randint(3000, 12000),
            "large_end_mm": small + rng.randint(0, 150), "small_end_mm": small}


def tapering_log():
    return {"species": "oak", "grade": "A", "length_mm": 30000,
            "large_end_mm": rng.randint(400, 900), "small_end_mm": rng.randint(200, 270)}


def any_line(species):
    beam = {"species": species, "grade": rng.choice("ABCD"), "width_mm": rng.randint(50, 150),
            "height_mm": rng.randint(150, 400), "length_mm": rng.randint(1000, 8000)}
    return {"beam": beam, "quantity": rng.randint(1, 20)}


# Many short lengths of a few sections give the most near ties to tell apart.
def short_line(species):
    line, (width, height) = any_line(species), rng.choice(SECTIONS)
    line["beam"].update(width_mm=width, height_mm=height, length_mm=rng.randint(300, 2000))
    return {**line, "quantity": rng.randint(1, 200)}


def lines_of(sections, shortest, longest):
    return [{"beam": {"species": "oak", "grade": rng.choice("CD"), "width_mm": width,
                      "height_mm": height, "length_mm": rng.randint(shortest, longest)},
             "quantity": rng.randint(1, 200)} for width, height in rng.choices(sections, k=200)]


def any_price():
    return rng.randint(1000, 90000)
