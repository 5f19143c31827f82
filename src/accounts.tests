import keys
import server/scenarios { anonymous }
import ./scenes { admin, fake_keys, join, with_server, with_token }

with scenarios
with Keys, keys.KeyChecks = fake_keys()

test "only the admin manages accounts" {
  with_server(() => {
    for role in Role.all {
      person = join(role.name, role)
      expect person.get("/accounts").status() == 403
      expect person.post("/accounts", `{"name":"Al","role":"inspector"}`).status() == 403
      expect person.post("/accounts/1/token", "").status() == 403
    }

    expect anonymous().get("/accounts").status() == 401
    expect with_token("forger", "a token that was never issued").get("/accounts").status() == 401
    expect admin().post("/accounts", `{"name":"Al","role":"admin"}`).status() == 400
    expect admin().get("/accounts").int_at("items.size") == 3
    expect admin().get("/accounts").json_at("items.1") == `{"id":2,"name":"grower","role":"grower"}`
  })
}

test "accounts can share a name" {
  with_server(() => {
    _ = (join("Ann", :beekeeper), join("Ann", :beekeeper))
    expect join("Gus", :grower).get("/beekeepers").json_at("items")
      == `[{"id":1,"name":"Ann"},{"id":2,"name":"Ann"}]`
  })
}

test "a new token ends the last one" {
  with_server(() => {
    ann = join("ann", :beekeeper)
    token = admin().post("/accounts/1/token", "").text_at("token")
    expect ann.get("/accounts").status() == 401
    expect with_token("ann", token).get("/accounts").status() == 403
    expect admin().post("/accounts/2/token", "").status() == 404
  })
}

test "only growers list the beekeepers, and are shown just their ids and names" {
  with_server(() => {
    (ann, gus) = (join("Ann", :beekeeper), join("Gus", :grower))
    (ida, _) = (join("Ida", :inspector), join("Bo", :beekeeper))
    expect gus.get("/beekeepers").json_at("items") == `[{"id":1,"name":"Ann"},{"id":4,"name":"Bo"}]`
    for other in [ann, ida, admin()] { expect other.get("/beekeepers").status() == 403 }

    next = gus.get("/beekeepers?limit=1").text_at("next")
    expect gus.get("/beekeepers?after={next}").json_at("items") == `[{"id":4,"name":"Bo"}]`
  })
}
