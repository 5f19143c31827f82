// No route should be able to break these rules, so they're tried with statements of the test's own.
import keys
import sql
import tasks
import server/scenarios
import server/test_db
import ./scenes {
  created, fake_keys, join, new_contract, new_quarantine, new_yard, sample, with_server,
}

with scenarios
with Keys, keys.KeyChecks = fake_keys()

fn send(statement: sql.Statement) {
  with db.Pool = db.new_pool(), db.Db = test_db.of_scene() {
    db.read_committed(tx => tx.must_change(statement))
  }
}

// Sends a statement that has to be refused, and checks that it's by this rule.
fn expect_refused(rule: Str, statement: sql.Statement) {
  send(statement) catch e {
    expect "{e.detail()}".contains(rule)
    return
  }

  panic("the database broke {rule}")
}

fn placement(contract: Int, slot: Int, hive: Int, replaces: Int? = none) -> sql.Statement {
  """
    insert into placement
      (contract_id, slot, beekeeper_id, hive_id, apiary_id, placed_at, replaces_id)
    select {contract}, {slot}, beekeeper_id, id, apiary_id, now(), {replaces}
    from hive where id = {hive}
    """
}

test "the database refuses a placement that breaks a rule" {
  with_server(() => {
    (ann, bo) = (new_yard("ann"), new_yard("bo"))
    (gus, ida) = (join("gus", :grower), join("ida", :inspector))
    (contract, other) = (new_contract(gus, hive_count: 2), new_contract(gus))
    first = created(ann.place(contract, ann.hives[0]))
    spare = ann.hives[2]
    expect_refused("one_replacement_in_slot", placement(contract, 1, spare))
    expect_refused("placement_fits_contract", placement(contract, 3, spare))
    expect_refused("hive_is_in_one_field_at_a_time", placement(other, 1, ann.hives[0]))
    expect_refused("replaced_hive_was_last_found_weak", placement(contract, 1, spare, first))
    _ = created(sample(ida, first, 4))
    expect_refused("replaced_hive_was_last_found_weak", placement(contract, 1, spare, first))

    _ = created(sample(ida, first, 3))
    expect_refused("replacement_keeps_slot", placement(contract, 2, spare, first))
    expect_refused("replacement_keeps_slot", placement(contract, 1, bo.hives[0], first))

    second = created(ann.replace(first, ann.hives[1]))
    _ = created(sample(ida, second, 0))
    expect_refused("one_replacement_in_slot", placement(contract, 1, spare, first))
    expect_refused("one_replacement_in_slot", placement(contract, 1, spare, second))
    expect_refused("hive_serves_once", placement(contract, 2, ann.hives[0]))

    _ = new_quarantine(ida, ann.apiary)
    expect_refused("placement_respects_quarantine", placement(contract, 2, spare))

    scenes.pass_days(3)
    expect_refused("placement_fits_contract", placement(contract, 2, bo.hives[0]))
  })
}

test "the database refuses a placement that names another apiary than its hive's" {
  with_server(() => {
    (ann, contract) = (new_yard("ann"), new_contract(join("gus", :grower)))
    creek = scenes.new_apiary(ann.keeper, "Creek")
    expect_refused(
      "placement_comes_from_hives_apiary",
      """
        insert into placement (contract_id, slot, beekeeper_id, hive_id, apiary_id, placed_at)
        values ({contract}, 1, {ann.keeper_id}, {ann.hives[0]}, {creek}, now())
        """,
    )
  })
}

test "the database takes a replacement after deliver_by, but no new slot" {
  with_server(() => {
    (ann, gus, ida) = (new_yard("ann"), join("gus", :grower), join("ida", :inspector))
    contract = created(gus.post("/contracts", scenes.terms(deliver_by: "2027-03-01")))
    weak = created(ann.place(contract, ann.hives[0]))
    _ = created(sample(ida, weak, 1))
    expect_refused("delivery_is_within_dates", "update contract set deliver_by = ends_on + 1")

    scenes.pass_days(1)
    expect_refused("new_slot_is_filled_in_time", placement(contract, 2, ann.hives[1]))
    send(placement(contract, 1, ann.hives[1], weak))
  })
}

fn contract_lasting(days: Int) -> sql.Statement {
  """
    insert into contract (grower_id, crop, starts_on, ends_on, deliver_by, hive_count, min_frames)
    values (1, 'Pears', current_date, current_date + {days}::int, current_date, 1, 4)
    """
}

test "the database refuses a contract that ends more than 365 days after it starts" {
  with_server(() => {
    _ = join("gus", :grower)
    expect_refused("contract_ends_within_a_year", contract_lasting(366))
    send(contract_lasting(365))
  })
}

fn inspection(placed: Int, at: Str = "2027-03-01T12:00:00Z") -> sql.Statement {
  """
    insert into inspection (placement_id, inspector_id, frames, inspected_at)
    select {placed}, id, 9, {at}::text::timestamptz from account where role = 'inspector'
    """
}

test "the database refuses an inspection outside its contract's dates, or of a replaced hive" {
  with_server(() => {
    (ann, gus, ida) = (new_yard("ann"), join("gus", :grower), join("ida", :inspector))
    longer = created(gus.post("/contracts", scenes.terms(3, "2027-01-01", "2027-12-31")))
    _ = created(ann.place(longer, ann.hives[3]))

    weak = created(ann.place(new_contract(gus), ann.hives[0]))
    for at in ["2027-02-28T23:59:59.999999Z", "2027-03-04T00:00:00Z", "2027-03-03T20:00:00-08:00"] {
      expect_refused("inspection_fits_contract", inspection(weak, at))
    }

    for at in ["2027-03-01T00:00:00Z", "2027-03-03T23:59:59.999999Z"] { send(inspection(weak, at)) }
    expect gus.get("/placements/{weak}/inspections").int_at("items.size") == 2

    _ = created(sample(ida, weak, 1))
    replacement = created(ann.replace(weak, ann.hives[1]))
    expect_refused("replaced_hive_is_not_inspected", inspection(weak))
    send(inspection(replacement))
  })
}

test "the database takes one of a replacement and a better inspection, even without the lock" {
  with_server(() => {
    (ann, ida) = (new_yard("ann"), join("ida", :inspector))
    contract = new_contract(join("gus", :grower))
    weak = created(ann.place(contract, ann.hives[0]))
    _ = created(sample(ida, weak, 1))
    var statements = [inspection(weak), placement(contract, 1, ann.hives[1], weak)]
    if each(false, true) { statements.reverse() }
    refusals = simulate(only: [], () => tasks.map_index(2, i => {
      send(statements[i]) catch e { return "{e.detail()}" }
      ""
    })).sorted()

    expect refusals[0] == ""
    expect refusals[1].contains("replaced_hive_is_not_inspected")
      or refusals[1].contains("replaced_hive_was_last_found_weak")
  })
}

test "the database refuses to rewrite what an amount rests on" {
  with_server(() => {
    (ann, gus, ida) = (new_yard("ann"), join("gus", :grower), join("ida", :inspector))
    contract = new_contract(gus)
    _ = created(sample(ida, created(ann.place(contract, ann.hives[0])), 9))
    _ = created(ann.place(contract, ann.hives[1]))

    expect_refused("hive_is_only_moved", "update hive set tag = tag || '!'")
    expect_refused("contract_terms_are_final", "update contract set min_frames = 9")
    expect_refused("contract_terms_are_final", "update contract set deliver_by = starts_on")
    expect_refused("band_is_final", "update band set rate = 1")
    expect_refused("band_lasts_as_long_as_contract", "delete from band where min_frames = 8")
    expect_refused("bands_come_before_hives", "insert into band values ({contract}, 9, 1)")
    expect_refused(
      "placement_can_only_be_cancelled",
      "update placement set slot = 3 where slot = 2",
    )
    expect_refused("placement_is_kept", "delete from placement where slot = 2")
    expect_refused("inspection_is_only_voided", "update inspection set frames = 1")
    expect_refused("inspection_is_kept", "delete from inspection")
  })
}

type Change {}

test "the database lets a hive move among its beekeeper's apiaries, but not out of a quarantine" {
  with_server(() => {
    (ann, bo, ida) = (new_yard("ann"), new_yard("bo"), join("ida", :inspector))
    (hive, creek) = (ann.hives[0], scenes.new_apiary(ann.keeper, "Creek"))
    _ = new_quarantine(ida, creek)
    send("update hive set apiary_id = {creek} where id = {hive}")
    changes: List<(Text, sql.Fragment<Change>)> = [
      ("hive_is_only_moved", "id = 99"),
      ("hive_is_only_moved", "apiary_id = {creek}, tag = 'Other'"),
      ("hive_is_only_moved", "apiary_id = {bo.apiary}, beekeeper_id = {bo.keeper_id}"),
      ("hive_beekeeper_id_apiary_id_fkey", "apiary_id = {bo.apiary}"),
    ]

    for (rule, change) in changes {
      expect_refused(rule, "update hive set {change} where id = {ann.hives[1]}")
    }

    expect_refused(
      "move_respects_quarantine",
      "update hive set apiary_id = {ann.apiary} where id = {hive}",
    )
  })
}

test "the database lets a quarantine be lifted once, and never deleted, moved or reworded" {
  with_server(() => {
    (ann, bo, ida) = (new_yard("ann"), new_yard("bo"), join("ida", :inspector))
    contract = new_contract(join("gus", :grower))
    _ = new_quarantine(ida, ann.apiary)
    expect_refused("quarantine_is_kept", "delete from quarantine")

    rule = "quarantine_is_only_lifted"
    lift: sql.Fragment<Change> = "lifted_by = declared_by, lifted_at = now()"
    changes: List<sql.Fragment<Change>> = [
      "apiary_id = {bo.apiary}",
      "id = id + 1",
      "reason = 'Nothing'",
      "declared_by = 1",
      "declared_at = declared_at + interval '1 year'",
    ]

    for change in changes {
      expect_refused(rule, "update quarantine set {change}")
      expect_refused(rule, "update quarantine set {change}, {lift}")
    }

    expect_refused("quarantine_check", "update quarantine set lifted_at = now()")
    expect scenes.refusal(ann.place(contract, ann.hives[0])) == "apiary_quarantined"

    send("update quarantine set {lift}")
    _ = created(ann.place(contract, ann.hives[0]))
    expect_refused(rule, "update quarantine set lifted_by = 1")
    expect_refused(rule, "update quarantine set lifted_at = declared_at")
    expect_refused(rule, "update quarantine set lifted_by = null, lifted_at = null")
    expect_refused("quarantine_is_kept", "delete from quarantine")
  })
}

fn cancellation(placed: Int, after: Duration = 1s) -> sql.Statement {
  "update placement set cancelled_at = placed_at + {after} where id = {placed}"
}

test "the database lets a placement be cancelled once, which frees its slot and its hive" {
  with_server(() => {
    (ann, bo, gus) = (new_yard("ann"), new_yard("bo"), join("gus", :grower))
    (contract, other) = (new_contract(gus), new_contract(gus))
    placed = created(ann.place(contract, ann.hives[0]))

    rule = "placement_can_only_be_cancelled"
    changes: List<sql.Fragment<Change>> = [
      "id = id + 1",
      "contract_id = {other}",
      "slot = 2",
      "hive_id = {ann.hives[1]}",
      "beekeeper_id = 2, hive_id = {bo.hives[0]}",
      "apiary_id = {bo.apiary}",
      "placed_at = placed_at + interval '1 hour'",
    ]

    for change in changes {
      expect_refused(rule, "update placement set {change}")
      expect_refused(rule, "update placement set {change}, cancelled_at = now()")
    }

    path = "/contracts/{contract}/placements"
    expect gus.get(path).json_at("items.0.cancelled_at") == "null"
    send(cancellation(placed))
    expect gus.get(path).text_at("items.0.cancelled_at").starts_with("2027-03-01T")
    expect_refused(rule, cancellation(placed, 2s))
    expect_refused(rule, "update placement set cancelled_at = null")
    expect_refused("placement_is_kept", "delete from placement")

    send(placement(contract, 1, ann.hives[0]))
    expect_refused("one_replacement_in_slot", placement(contract, 1, ann.hives[1]))
    expect_refused("hive_serves_once", placement(contract, 2, ann.hives[0]))
    expect_refused("hive_is_in_one_field_at_a_time", placement(other, 1, ann.hives[0]))
  })
}

test "the database refuses a cancellation that breaks a rule" {
  with_server(() => {
    (ann, gus, ida) = (new_yard("ann"), join("gus", :grower), join("ida", :inspector))
    contract = new_contract(gus)
    weak = created(ann.place(contract, ann.hives[0]))
    _ = created(sample(ida, weak, 1))
    expect_refused("no_inspection_stands_if_cancelled", cancellation(weak))
    replacement = created(ann.replace(weak, ann.hives[1]))
    expect_refused("replacement_is_not_cancelled", cancellation(replacement))

    mistake = created(ann.place(contract, ann.hives[2]))
    expect_refused("cancelled_within_a_day", cancellation(mistake, 24h))
    send(cancellation(mistake, 24h - 1us))
    expect_refused("no_inspection_stands_if_cancelled", inspection(mistake))
    expect_refused(
      "replaced_hive_was_last_found_weak",
      placement(contract, 2, ann.hives[3], mistake),
    )

    scenes.set_clock("2027-03-03T23:00:00")
    last = created(ann.place(contract, ann.hives[3]))
    expect_refused("cancelled_before_contract_ends", cancellation(last, 1h))
    send(cancellation(last, 59m))
  })
}

test "the database takes one of a cancellation and an inspection, even without the lock" {
  with_server(() => {
    (ann, _) = (new_yard("ann"), join("ida", :inspector))
    placed = created(ann.place(new_contract(join("gus", :grower)), ann.hives[0]))
    var statements = [inspection(placed), cancellation(placed)]
    if each(false, true) { statements.reverse() }
    refusals = simulate(only: [], () => tasks.map_index(2, i => {
      send(statements[i]) catch e { return "{e.detail()}" }
      ""
    })).sorted()

    expect refusals[0] == "" and refusals[1].contains("no_inspection_stands_if_cancelled")
  })
}

fn voiding(id: Int, at: Str = "2027-03-01T12:00:00Z") -> sql.Statement {
  """
    update inspection set voided_at = {at}::text::timestamptz, voided_by = inspector_id
    where id = {id}
    """
}

test "the database lets an inspection be voided once, until its contract ends" {
  with_server(() => {
    (ann, gus, ida) = (new_yard("ann"), join("gus", :grower), join("ida", :inspector))
    longer = created(gus.post("/contracts", scenes.terms(3, "2027-01-01", "2027-12-31")))
    other = created(ann.place(longer, ann.hives[1]))
    seen = created(sample(ida, created(ann.place(new_contract(gus), ann.hives[0])), 9))

    rule = "inspection_is_only_voided"
    void: sql.Fragment<Change> = "voided_at = now(), voided_by = inspector_id"
    changes: List<sql.Fragment<Change>> = [
      "id = id + 1",
      "placement_id = {other}",
      "inspector_id = 1",
      "frames = 1",
      "inspected_at = inspected_at + interval '1 hour'",
    ]

    for change in changes {
      expect_refused(rule, "update inspection set {change}, {void}")
    }

    expect_refused("void_is_signed", "update inspection set voided_at = now()")
    expect_refused("voided_before_contract_ends", voiding(seen, "2027-03-04T00:00:00Z"))

    send(voiding(seen, "2027-03-03T23:59:59.999999Z"))
    expect_refused(rule, voiding(seen))
    expect_refused(rule, "update inspection set voided_at = null, voided_by = null")
    expect_refused("inspection_is_kept", "delete from inspection")
    expect_refused(
      "new_inspection_stands",
      """
        insert into inspection
          (placement_id, inspector_id, frames, inspected_at, voided_at, voided_by)
        select placement_id, inspector_id, frames, inspected_at, voided_at, voided_by from inspection
        """,
    )
  })
}

test "the database leaves void inspections out of a replacement or a cancellation" {
  with_server(() => {
    (ann, gus, ida) = (new_yard("ann"), join("gus", :grower), join("ida", :inspector))
    contract = new_contract(gus)
    mistake = created(ann.place(contract, ann.hives[0]))
    (strong, low) = (created(sample(ida, mistake, 9)), created(sample(ida, mistake, 1)))
    send(voiding(low))
    replacement = placement(contract, 1, ann.hives[1], mistake)
    expect_refused("replaced_hive_was_last_found_weak", replacement)
    expect_refused("no_inspection_stands_if_cancelled", cancellation(mistake))
    send(voiding(strong))
    expect_refused("replaced_hive_was_last_found_weak", replacement)
    send(cancellation(mistake))

    weak = created(ann.place(contract, ann.hives[1]))
    reason = created(sample(ida, weak, 1))
    send(voiding(created(sample(ida, weak, 9))))
    send(placement(contract, 1, ann.hives[2], weak))
    send(voiding(reason))
    expect_refused("replaced_hive_is_not_cancelled", cancellation(weak))
  })
}

fn offer(count: Int, due_on: Str = "2027-02-10") -> sql.Statement {
  """
    insert into booking (contract_id, beekeeper_id, hive_count, due_on, offered_at)
    values (1, 1, {count}, {due_on}::text::date, now())
    """
}

test "the database refuses a booking that doesn't fit its contract, or is changed once it's closed" {
  with_server(() => {
    _ = scenes.new_market(5)
    for statement in [offer(6), offer(1, "2027-01-31"), offer(1, "2027-02-11")] {
      expect_refused("booking_fits_contract", statement)
    }

    send(offer(5, "2027-02-01"))
    scenes.set_clock("2027-02-02T00:00:00")
    expect_refused("booking_closes_when_due", offer(1, "2027-02-01"))
    expect_refused("booking_closes_when_due", "update booking set accepted_at = now()")
    expect_refused("booking_closes_when_due", "update booking set released_at = now()")
  })
}

fn delivery(booking: Int, hive: Int, replaces: Int? = none) -> sql.Statement {
  """
    insert into placement
      (contract_id, slot, beekeeper_id, hive_id, apiary_id, placed_at, booking_id, replaces_id)
    select 1, 1, beekeeper_id, id, apiary_id, now(), {booking}, {replaces}
    from hive where id = {hive}
    """
}

test "the database lets a placement draw only on its own beekeeper's accepted booking" {
  with_server(() => {
    market = scenes.new_market(9, is_booked_only: true)
    (ann, hive, rule) = (market.ann, market.ann.hives[0], "new_slot_fits_booking")
    (offered, closed) = (created(market.book(ann, 1)), market.agree(ann, 1, "2027-02-01"))
    (released, accepted) = (market.agree(ann, 1), market.agree(ann, 1))
    expect scenes.release(ann.keeper, released).status() == 200

    scenes.set_clock("2027-02-02T00:00:00")
    expect_refused(rule, placement(market.contract, 1, hive))
    for booking in [offered, closed, released] { expect_refused(rule, delivery(booking, hive)) }
    expect_refused("placement_draws_on_own_booking", delivery(accepted, market.bo.hives[0]))

    placed = created(market.place(ann, 0))
    expect_refused("replacement_has_no_booking", delivery(accepted, ann.hives[1], placed))
    expect_refused("booking_is_not_overdrawn", "update booking set delivered = delivered + 1")
    expect_refused(
      "placement_keeps_booking",
      "update placement set booking_id = null, cancelled_at = now()",
    )
  })
}

test "the database refuses to change a booking's terms, or to undo an acceptance or a release" {
  with_server(() => {
    market = scenes.new_market(9)
    other = new_contract(market.gus)
    (accepted, released) = (market.agree(market.ann, 2), created(market.book(market.ann, 2)))
    expect scenes.release(market.gus, released).status() == 200
    changes: List<(Int, sql.Fragment<Change>)> = [
      (accepted, "id = 9"),
      (accepted, "contract_id = {other}"),
      (accepted, "beekeeper_id = {market.bo.keeper_id}"),
      (accepted, "hive_count = 1"),
      (accepted, "due_on = due_on - 1"),
      (accepted, "offered_at = accepted_at"),
      (accepted, "accepted_at = null"),
      (released, "accepted_at = now()"),
      (released, "released_at = null"),
    ]

    for (id, change) in changes {
      expect_refused("booking_only_moves_forward", "update booking set {change} where id = {id}")
    }

    expect_refused("booking_lasts_as_long_as_contract", "delete from booking")
  })
}
