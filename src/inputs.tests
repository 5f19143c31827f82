// How names, reasons and filters are read.
import json
import keys
import server/scenarios
import ./scenes { admin, created, fake_keys, running_market, spring_terms, with_server }

with scenarios
with Keys, keys.KeyChecks = fake_keys()

test "a name, a tag or a crop has 1 to 200 characters, and a reason 1 to 2,000" {
  with_server(() => {
    market = running_market(3)
    (ann, ridge) = (market.ann.keeper, "/apiaries/{market.ann.apiary}")
    for (size, status) in [(0, 400), (1, 201), (200, 201), (201, 400)] {
      name = "é".repeat(size)
      account = json.object().put("name", name).put("role", "grower").finish()
      expect admin().post("/accounts", account).status() == status
      expect ann.post("/apiaries", json.object().put("name", name).finish()).status() == status
      expect ann.post("{ridge}/hives", json.object().put("tag", name).finish()).status() == status
      expect market.gus.post("/contracts", spring_terms(3).replace("Almonds", name)).status()
        == status
    }

    for (size, status) in [(0, 400), (1, 201), (2_000, 201), (2_001, 400)] {
      body = json.object().put("reason", "é".repeat(size)).finish()
      expect market.ida.post("{ridge}/quarantines", body).status() == status
    }
  })
}

test "a filter that's misspelled or empty is ignored" {
  with_server(() => {
    market = running_market(3)
    (ann, gus) = (market.ann, market.gus)
    _ = created(market.place(ann, 0))
    _ = created(ann.place(market.add_contract(3), ann.hives[1]))
    whole = gus.get("/owed")
    expect whole.int_at("items.0.contracts.size") == 2
    for query in ["contract=1", "contract_id="] {
      expect gus.get("/owed?{query}").body == whole.body
    }
  })
}
