import random
import /src/demand { Batch }
import /src/lots { Lot, Money, Price }
import /src/suggestion { Market, Offer }
import ./bench { line }
import ./nearness { allowance, any_log }

// lots, logs in each, most of each, shapes
fn main() {
  args = Env.args().map(a => a.to_int() else 0)
  for shape in args[3..] {
    var rng = random.new(1)
    needs = demand.summed(List.filled_by(1000, _ => Batch {
      ..line(edit rng, shape),
      quantity: rng.between(1, args[2]),
    }))

    offers = List.filled_by(args[0], id => Offer {
      lot: Lot { id, seller_id: 1, name: "Lot", price: 50_000, status: :offered },
      logs: List.filled_by(args[1], _ => any_log(edit rng)),
    })

    t = Clock.monotonic()
    picks = Market { offers, needs, allowance, budget: 1_000_000_000 }.suggest()
    Console.print(
      "{args[..3]} shape {shape}: {(Clock.monotonic() - t).ms()} ms, {picks.size} lots {suggestion.volume(picks)}"
    )
  }
}
