// What a client is told when it's refused.
import keys
import server/scenarios { Reply }
import ./scenes { created, fake_keys, new_quarantine, running_market, with_server }

with scenarios
with Keys, keys.KeyChecks = fake_keys()

fn told(reply: Reply) -> Text {
  "{reply.status()} {reply.text_at("code")}: {reply.text_at("error")}"
}

test "a name or a tag that's taken, a second lift and a late withdrawal each say why" {
  with_server(() => {
    market = running_market(3)
    (ann, ida) = (market.ann.keeper, market.ida)
    expect told(ann.post("/apiaries", `{"name":"Ridge"}`))
      == "409 name_taken: You have an apiary of that name."
    expect told(ann.post("/apiaries/{market.creek.apiary}/hives", `{"tag":"A1"}`))
      == "409 tag_taken: You have a hive with that tag."

    lift = "/quarantines/{new_quarantine(ida, market.ann.apiary)}/lift"
    expect ida.post(lift, "").status() == 200
    expect told(ida.post(lift, "")) == "409 already_lifted: That quarantine has been lifted."

    _ = market.agree(market.ann, 2)
    expect told(market.withdraw()) == "409 has_bookings: That contract has an accepted booking."
    _ = created(market.place(market.ann, 0))
    expect told(market.withdraw()) == "409 has_placements: That contract has had hives on it."
  })
}

test "an offer that's due on the wrong day is a bad request, which has no code" {
  with_server(() => {
    market = running_market(3)
    refused = market.book(market.ann, 1, "2027-02-11")
    expect refused.status() == 400
    expect refused.body
      == `{"error":"due_on can't be past, or outside starts_on through deliver_by."}`
  })
}
