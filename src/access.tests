// What it costs the database to work out which contracts a beekeeper may see.
import server/row
import server/scenarios
import server/test_db
import ./scenes { booked_only, created, fake_keys, new_market, spring_terms, with_server }

with scenarios
with Keys, keys.KeyChecks = fake_keys()

fn bookings_read(edit tx: Tx) -> Int {
  row.required(tx.one<Int>("""
    select seq_tup_read + idx_tup_fetch from pg_stat_xact_user_tables where relname = 'booking'
    """))
}

test "hiding a contract from a beekeeper doesn't read the bookings of other contracts" {
  with_server(() => {
    market = new_market(5_000, is_booked_only: true)
    (ann, bo) = (market.ann.keeper_id, market.bo.keeper_id)
    for _ in 0..5 {
      _ = created(market.gus.post("/contracts", booked_only(spring_terms(1))))
    }

    his = created(market.gus.post("/contracts", booked_only(spring_terms(1))))
    _ = created(scenes.book(market.gus, his, bo, 1))

    with db.Pool = db.new_pool(), db.Db = test_db.of_scene() {
      db.read_committed(tx => tx.must_change("""
        insert into booking (contract_id, beekeeper_id, hive_count, due_on, offered_at)
        select {market.contract}, {ann}, 1, '2027-02-10', now() from generate_series(1, 5000)
        """))

      for (id, expected) in [(ann, market.contract), (bo, his)] {
        keeper = Party { id, role: :beekeeper }
        (shown, rows_read) = db.read_committed(tx => {
          tx.execute("analyze booking")
          before = bookings_read(edit tx)
          ids = tx.all<Int>("select id from {keeper.contracts()}")
          (ids, bookings_read(edit tx) - before)
        })

        expect shown == [expected]
        expect rows_read < 100
      }
    }
  })
}
