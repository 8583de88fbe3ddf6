// The species, and their bark.
import keys { KeyChecks }
import server/scenarios
import ./mill { add_account, admin, fake_keys, with_server }
import ./replies { items_of }
import ./requests { log_json, offer }

with scenarios
with Keys, KeyChecks = fake_keys()

test "an admin sets the bark of a species, and may correct it" {
  with_server(() => {
    expect admin().put("/species/oak", `{"bark_mm":15}`).status() == 204
    expect admin().put("/species/oak", `{"bark_mm":12}`).status() == 204
    expect admin().put("/species/oak", `{"bark_mm":-1}`).status() == 400
    expect add_account("sal", :sales).put("/species/oak", `{"bark_mm":0}`).status() == 403
    expect items_of(add_account("ann", :seller).get("/species")) == [`{"name":"oak","bark_mm":12}`]
  })
}

test "a species' name may have any punctuation, and up to 60 characters" {
  with_server(() => {
    ann = add_account("ann", :seller)
    for name in ["spruce/fir", "/", "Abies spp./fir", "50% oak?", "a%2Fb", "é/".repeat(30)] {
      expect admin().put("/species/{name.percent_encode()}", `{"bark_mm":9}`).status() == 204
      expect offer(ann, "900", [log_json(wood: name)]).status() == 201
    }

    expect admin().put("/species/{"a".repeat(61)}", `{"bark_mm":9}`).status() == 404
    for odd in ["a%00b", "a%0Ab", "..", "a%2F..%2Fb"] {
      expect admin().put("/species/{odd}", `{"bark_mm":9}`).status() == 400
    }

    expect ann.get("/species").int_at("items.size") == 6
  })
}
