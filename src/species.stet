// The species that the mill saws, and how thick each one's bark is.
import json { Json }
import server/db { Tx }
import server/http { Staff }
import server/verbs { Verbs }
import ./access
import ./timber { Bark, Species }

pub fn add_routes(edit router: http.Router<Text>) { router.change("PUT /species/:name", set_bark) }

data NewBark is Json { bark_mm: Bark }

fn set_bark(staff: Staff<Text>, edit tx: Tx, name: Species, new: NewBark) {
  tx.execute("""
    insert into {access.species_to_edit(staff)} (name, bark_mm) values ({name}, {new.bark_mm})
    on conflict (name) do update set bark_mm = excluded.bark_mm
    """)
}
