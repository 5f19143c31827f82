// An HTTP service for growers who rent beehives, on Postgres. Any number of copies can share the
// database. database.stet has the tables, and access.stet says who may do what.
//
// NOTES.md lists what must always hold, and README.md says what's proved and what's tested.

import cores
import keys
import settings
import system
import time
import server/config
import server/db { Db }
import server/http
import ./access
import ./accounts
import ./apiaries
import ./bookings
import ./contracts
import ./database
import ./inspections
import ./owed
import ./placements
import ./quarantines
import ./slots

// A placement is judged on the contract, the slot, the hive and the time as they were read under
// their locks, in the transaction that saves it. The contract's lock comes first.
claim before placements.record(_, keeper, contract, position, hive, now) inside db.change {
  access.lock_contract returned contract
    and placements.was_chosen_under_lock(position, keeper, contract, time.date(now))
    and after access.lock_contract returned _ {
      placements.lock_and_read_offered(contract_id: contract.id) returned hive
    }
    and after placements.lock_and_read_offered returned _ { Clock.now returned now }
}

// A cancellation is judged on its placement and the time as they were read under its contract's
// lock, so it can't be saved for a hive that was inspected, or a contract that ended, during the
// wait.
claim before placements.record_cancellation(_, _, contract, placement, now) inside db.change {
  placements.was_read_under_lock(placement, contract)
    and after access.lock_contract returned _ { Clock.now returned now }
}

claim never uses access.Beekeeper.placements except [
  placements.record,
  placements.record_cancellation,
]

// An inspection is judged on its placement and the time as they were read under its contract's
// lock, so it can't be saved for a hive that was replaced, or a contract that ended, during the
// wait.
claim before inspections.record(_, _, contract, placement, _, now) inside db.change {
  placements.was_read_under_lock(placement, contract)
    and after access.lock_contract returned _ { Clock.now returned now }
}

// So is a void, on the inspection and the time.
claim before inspections.record_void(_, _, contract, placement, inspection, now) inside db.change {
  inspections.was_read_under_lock(inspection, placement, contract)
    and after access.lock_contract returned _ { Clock.now returned now }
}

claim never uses access.Inspector.inspections except [inspections.record]
claim never uses access.Inspector.voidable_inspections except [inspections.record_void]

// A quarantine is dated and saved under the lock that its apiary's placements take.
claim before quarantines.record(_, _, apiary, _, now) inside db.change {
  access.lock_apiary(id: apiary) returned _
    and after access.lock_apiary returned _ { Clock.now returned now }
}

claim never uses access.Inspector.quarantines except [quarantines.record, quarantines.lift]

// A hive is moved to an apiary of its own beekeeper's, and only out of one that was found free of
// quarantine once the hive and then that apiary were locked.
claim before apiaries.record_move(_, keeper, hive, destination) inside db.change {
  apiaries.find_own(_, keeper, _) returned destination
    and access.lock_hive(_, keeper, _) returned hive
    and after access.lock_hive returned _ { access.lock_apiary(id: hive.apiary_id) returned _ }
    and after access.lock_apiary returned _ {
      apiaries.is_quarantined(_, hive.apiary_id) returned false
    }
}

claim never uses access.Beekeeper.hives except [
  access.lock_hive,
  apiaries.add_hive,
  apiaries.record_move,
]

// A booking is judged on the time and its contract's slots as they were read under that one's lock.
claim before bookings.record(_, _, contract, tally, _, now) inside db.change {
  access.lock_contract returned contract and after access.lock_contract returned _ {
    Clock.now returned now and slots.tally(_, contract.id, time.date(now)) returned tally
  }
}

// So are an acceptance and a release, on the time and the booking.
claim before bookings.record_acceptance(_, _, booking, now) inside db.change {
  bookings.was_read_under_lock(booking)
    and after access.lock_contract returned _ { Clock.now returned now }
}

claim before bookings.record_release(_, _, booking, now) inside db.change {
  bookings.was_read_under_lock(booking)
    and after access.lock_contract returned _ { Clock.now returned now }
}

claim never uses access.Grower.bookings except [bookings.record]

claim never uses access.Beekeeper.bookings except [bookings.record_acceptance, slots.add_delivered]

claim never uses access.Trader.bookings except [bookings.record_release]

// A slot, and its booking's count, only change along with a placement.
claim never uses slots.add_delivered except [slots.fill, slots.empty]
claim never uses slots.fill except [placements.record]
claim never uses slots.empty except [placements.record_cancellation]

fn add_routes(edit router: http.Router<Text>) {
  accounts.add_routes(edit router)
  apiaries.add_routes(edit router)
  quarantines.add_routes(edit router)
  contracts.add_routes(edit router)
  bookings.add_routes(edit router)
  placements.add_routes(edit router)
  inspections.add_routes(edit router)
  owed.add_routes(edit router)
  router.health("/healthz", () => true)
}

// HOSTS lists the names that the server answers to, and DATABASE_URL names the database.
fn main() {
  system.private_file_modes()  // so that this machine's other users can't read what it saves
  host = settings.host("HOST") else "127.0.0.1"
  port = settings.port("PORT") else 8080
  admin_token = Keys.get("ADMIN_TOKEN") else fail config.invalid("ADMIN_TOKEN", "it isn't set")
  if not keys.has_min_size(admin_token, 16) {
    fail config.invalid("ADMIN_TOKEN", "it's under 16 bytes, so it could be guessed")
  }

  http_config = http.Config { max_body: 65_536, staff_role: access.admin_rank }

  // Check the settings first, since a migration can't be undone.
  http_config.validate(host)

  // A truckload of hives is placed on one contract at once, so writers queue on row locks, where
  // serializable transactions would keep undoing each other.
  var opened = db.open_from_settings(db.all_read_committed())
  opened.migrate<database.Migrations>()

  // Up to four cores serve requests. They share what's created above, and the database's
  // connections. Each has its own copy of anything that's created inside this call.
  cores.each(config.core_count(port), _ => {
    with Db = opened {
      http.serve(
        host,
        port,
        http_config,
        request => access.sign_in(request, admin_token),
        http.json_errors,
        add_routes,
      )
    }
  })
}
