// The species that the mill saws, and how thick each one's bark is.
import error
import json { Json }
import sql { Row }
import server/db { Page, Tx }
import server/http { SignedIn }
import server/owned
import server/verbs { Verbs }
import ./access { Admin }
import ./timber { Bark, Species }

pub fn add_routes(edit router: http.Router<Text>) {
  router.read("GET /species", list_species)
  router.change("PUT /species/:name*", set_bark)
}

data Listed is Json, Row { name: Species, bark_mm: Bark }

fn list_species(_: SignedIn<Text>, paging: owned.Wanted<100>) -> Page<Listed> {
  db.page<Listed>(access.species(), "name", paging.page())
}

data NewBark is Json { bark_mm: Bark }

fn set_bark(admin: Admin, edit tx: Tx, name: http.WithSlashes, new: NewBark) {
  species = error.found(Species.of(name.text))
  tx.execute("""
    insert into {access.species_to_edit(admin)} (name, bark_mm) values ({species}, {new.bark_mm})
    on conflict (name) do update set bark_mm = excluded.bark_mm
    """)
}

// A misspelled species would match nothing, and nobody would notice, so it's refused.
pub fn check_known(edit tx: Tx, names: [Species]) {
  known = tx.all<Species>("select name from {access.species()} where name = any({names})")
  error.check(
    Set.of(known).has_all(Set.of(names)),
    "a species isn't one of those in /species",
    code: "unknown_species",
  )
}
