// Who is calling, and which rows they may reach. A statement can only name a table through one of
// these functions, so a handler can't forget whose rows it's for.

import error
import json { Json }
import keys
import sql { Row }
import server/auth
import server/db { Tx }
import server/http { SignedIn, Staff }
import server/row_ids { Id }
import server/tables
import server/verbs { NoDatabase }
import ./apiaries { Hive }
import ./bookings { Booking }
import ./contracts { Contract }
import ./pay { Inspection }
import ./placements { Placement }

// ## Callers

// An account's role never changes. The library knows a role by its position here.
pub type Role = beekeeper | grower | inspector
pub Role is Json
pub Role is Row

// The admin has no account, and is the only one whom the library counts as staff.
pub const admin_rank = Role.all.size

data TokenOwner is Row { id: Int, role: Role }

// The admin's token is a setting. Every other is stored, as its hash.
pub fn sign_in(request: http.SignInRequest, admin_token: keys.Key) -> auth.SignIn<Text> {
  proof = auth.verify_key("ADMIN_TOKEN", request.bearer(), admin_token) catch e {
    return auth.key_unavailable(e)
  }

  if proof is not none {
    return auth.by_proof_lookup(proof, _ => :found("admin", admin_rank))
  }

  auth.by_hash(request.bearer(), hash => {
    owner = Accounts.whole().find_by_token<TokenOwner>("token_hash", hash) else return :unknown
    :found("{owner.id}", Int(owner.role))
  })
}

// Anyone with an account. Their role decides which rows they may read.
pub check Party { id: Int, role: Role }

pub Party is verbs.Caller<Text> {
  checks = ["account"]
  fn admit(take by: SignedIn<Text>, _given: (), edit _tx: NoDatabase) -> Party {
    role = Role.all.get(by.role) else fail error.forbidden()
    Party { id: account_id(by, role), role }
  }
}

pub check Beekeeper { pub readonly id: Int }

pub Beekeeper is verbs.Caller<Text> {
  checks = ["beekeeper"]
  fn admit(take by: SignedIn<Text>, _given: (), edit _tx: NoDatabase) -> Beekeeper {
    Beekeeper { id: account_id(by, :beekeeper) }
  }
}

pub fn Beekeeper.party(self) -> Party { Party { id: @id, role: :beekeeper } }

pub check Grower { pub readonly id: Int }

pub Grower is verbs.Caller<Text> {
  checks = ["grower"]
  fn admit(take by: SignedIn<Text>, _given: (), edit _tx: NoDatabase) -> Grower {
    Grower { id: account_id(by, :grower) }
  }
}

pub fn Grower.party(self) -> Party { Party { id: @id, role: :grower } }

// A beekeeper or a grower, who are the two sides of a booking.
pub check Trader { pub readonly id: Int, role: Role }

pub Trader is verbs.Caller<Text> {
  checks = ["beekeeper or grower"]
  fn admit(take by: SignedIn<Text>, _given: (), edit _tx: NoDatabase) -> Trader {
    role: Role = if by.role == Int(Role.grower) { :grower } else { :beekeeper }
    Trader { id: account_id(by, role), role }
  }
}

pub fn Trader.party(self) -> Party { Party { id: @id, role: @role } }

pub check Inspector { pub readonly id: Int }

pub Inspector is verbs.Caller<Text> {
  checks = ["inspector"]
  fn admit(take by: SignedIn<Text>, _given: (), edit _tx: NoDatabase) -> Inspector {
    Inspector { id: account_id(by, :inspector) }
  }
}

pub fn Inspector.party(self) -> Party { Party { id: @id, role: :inspector } }

// Fails with 403 unless the caller has exactly this role.
fn account_id(caller: SignedIn<Text>, role: Role) -> Int {
  claim succeeds == (caller.role == Int(role))

  if caller.role != Int(role) { fail error.forbidden() }
  caller.id.to_int() else panic("sign_in names an account by its number")
}

// ## Accounts

pub type Accounts {}

Accounts is tables.Shared {
  name = "account"
  fixed = ["role"]
}

pub fn accounts_for_admin(admin: Staff<Text>) -> sql.Writable<Accounts, sql.Everyone> {
  Accounts.whole().for_staff(admin)
}

pub data Supplier is Json, Row { id: Int, name: Text }

// Whoever may see a placement may see its beekeeper's name.
pub fn suppliers_of(placed: sql.Rows<Placements>) -> sql.Rows<Supplier> {
  """
    select account.id, account.name from {Accounts.rows()}
    where account.id in (select placement.beekeeper_id from {placed})
    """
}

// A grower may see every beekeeper's name, to choose whom to book.
pub fn Grower.beekeepers(self) -> sql.Rows<Supplier> {
  "select id, name from {Accounts.rows()} where role = 'beekeeper'"
}

// ## Apiaries and hives

pub type Apiaries {}

Apiaries is tables.Shared {
  name = "apiary"
  fixed = ["beekeeper_id"]
}

pub Apiaries is row_ids.Table {
  Key = Int
  fn column() -> row_ids.Column { Apiaries.whole().ids_in("id") }
}

pub fn Party.apiaries(self) -> sql.Rows<Apiaries> {
  Apiaries.rows().read_only().where(match @role {
    :beekeeper => "beekeeper_id = {@id}"
    :grower => "false"
    :inspector => "true"
  })
}

pub fn Beekeeper.apiaries(self) -> sql.Writable<Apiaries, sql.Everyone> {
  Apiaries.rows().restrict_to("beekeeper_id = {@id}")
}

data Locked is Row { id: Int }

// Whatever quarantines an apiary, or places or moves one of its hives, takes this lock before it
// reads or saves a quarantine.
pub fn lock_apiary(edit tx: Tx, id: Id<Apiaries>) {
  _ = error.found(tx.find_for_update<Locked>(Apiaries.rows(), id))
}

pub type Hives {}

Hives is tables.Shared {
  name = "hive"
  fixed = ["beekeeper_id", "tag"]
}

pub Hives is row_ids.Table {
  Key = Int
  fn column() -> row_ids.Column { Hives.whole().ids_in("id") }
}

pub fn Party.hives(self) -> sql.Rows<Hives> {
  Hives.rows().read_only().where(match @role {
    :beekeeper => "beekeeper_id = {@id}"
    :grower => "false"
    :inspector => "true"
  })
}

pub fn Beekeeper.hives(self) -> sql.Writable<Hives, sql.Everyone> {
  Hives.rows().restrict_to("beekeeper_id = {@id}")
}

// Whatever places or moves a hive takes this lock before its apiary's, since until then the hive
// may move to another. It fails with 404 unless the hive is the beekeeper's.
pub fn lock_hive(edit tx: Tx, keeper: Beekeeper, id: Id<Hives>) -> Hive {
  error.found(tx.find_for_update<Hive>(keeper.hives(), id))
}

// ## Quarantines

pub type Quarantines {}

Quarantines is tables.Shared {
  name = "quarantine"
  fixed = ["apiary_id", "reason", "declared_by", "declared_at"]
}

pub Quarantines is row_ids.Table {
  Key = Int
  fn column() -> row_ids.Column { Quarantines.whole().ids_in("id") }
}

pub fn Party.quarantines(self) -> sql.Rows<Quarantines> {
  Quarantines.rows().read_only().where("apiary_id in (select apiary.id from {@apiaries()})")
}

pub fn Inspector.quarantines(self) -> sql.Writable<Quarantines, sql.Everyone> { Quarantines.rows() }

// Adds the column `apiary_is_quarantined` to rows that have an `apiary_id`. Anyone may learn that
// an apiary is under quarantine, though not why. It wraps whole rows, since a piece of SQL that
// reads a table can't be used as a column.
fn with_quarantine<T: sql.Named, R: Row + record of Row>(rows: sql.Rows<T>) -> sql.Rows<R> {
  """
    select source.*, exists (
      select 1 from {Quarantines.rows()}
      where quarantine.apiary_id = source.apiary_id and quarantine.lifted_at is null
    ) as apiary_is_quarantined
    from {rows} source
    """
}

data ApiaryKey is Row { apiary_id: Int }
pub data QuarantineStatus is Row { apiary_is_quarantined: Bool }

pub fn quarantine_status(id: Id<Apiaries>) -> sql.Rows<QuarantineStatus> {
  with_quarantine<ApiaryKey, QuarantineStatus>("select {id}::bigint as apiary_id")
}

// ## Contracts

pub type Contracts {}
Contracts is tables.Shared { name = "contract" }

pub Contracts is row_ids.Table {
  Key = Int
  fn column() -> row_ids.Column { Contracts.whole().ids_in("id") }
}

// A contract is an offer to every beekeeper, or if it's `booked_only`, to those ever booked on it.
// Asking for the first booking in its index's order has Postgres read one row. With `exists`, it
// may read every booking for each contract.
fn Party.lockable_contracts(self) -> sql.Writable<Contracts, sql.Everyone> {
  Contracts.rows().where(match @role {
    :grower => "grower_id = {@id}"
    :beekeeper => """
      not booked_only or ({@id}, contract.id) = (
        select beekeeper_id, contract_id from {Bookings.rows()}
        where (beekeeper_id, contract_id) >= ({@id}, contract.id)
        order by beekeeper_id, contract_id limit 1)
      """
    :inspector => "true"
  })
}

pub fn Party.contracts(self) -> sql.Rows<Contracts> { @lockable_contracts().read_only() }

pub fn Grower.contracts(self) -> sql.Writable<Contracts, sql.Everyone> {
  Contracts.rows().restrict_to("grower_id = {@id}")
}

// Whatever writes a booking, a placement or an inspection takes this lock first, before any hive's
// or apiary's. It fails with 404 unless the party may see the contract.
pub fn lock_contract(edit tx: Tx, party: Party, id: Id<Contracts>) -> Contract {
  error.found(tx.find_for_update<Contract>(party.lockable_contracts(), id))
}

pub type Bands {}
Bands is tables.Shared { name = "band" }

pub fn Party.bands(self) -> sql.Rows<Bands> {
  Bands.rows().read_only().where("contract_id in (select contract.id from {@contracts()})")
}

pub fn Grower.bands(self) -> sql.Writable<Bands, sql.Everyone> {
  Bands.rows().restrict_to("contract_id in (select contract.id from {@contracts()})")
}

// ## Bookings

pub type Bookings {}

Bookings is tables.Shared {
  name = "booking"
  fixed = ["contract_id", "beekeeper_id", "hive_count", "due_on", "offered_at"]
}

pub Bookings is row_ids.Table {
  Key = Int
  fn column() -> row_ids.Column { Bookings.whole().ids_in("id") }
}

fn Party.writable_bookings(self) -> sql.Writable<Bookings, sql.Everyone> {
  Bookings.rows().where(match @role {
    :beekeeper => "beekeeper_id = {@id}"
    :grower => "contract_id in (select id from {Contracts.rows()} where grower_id = {@id})"
    :inspector => "true"
  })
}

pub fn Party.bookings(self) -> sql.Rows<Bookings> { @writable_bookings().read_only() }

pub fn Trader.bookings(self) -> sql.Writable<Bookings, sql.Everyone> {
  @party().writable_bookings()
}

pub fn Beekeeper.bookings(self) -> sql.Writable<Bookings, sql.Everyone> {
  @party().writable_bookings()
}

pub fn Grower.bookings(self) -> sql.Writable<Bookings, sql.Everyone> {
  Bookings.rows().restrict_to("contract_id in (select contract.id from {@contracts()})")
}

// Whoever may see a booking may see its grower's name.
pub fn with_grower_names(booked: sql.Rows<Bookings>) -> sql.Rows<Booking> {
  """
    select booking.*, (
      select account.name
      from {Contracts.rows()} join {Accounts.rows()} on account.id = contract.grower_id
      where contract.id = booking.contract_id
    ) as grower_name
    from {booked}
    """
}

// A contract's bookings, whoever's they are. package.stet keeps this for counting its slots.
pub fn all_bookings_on(id: Id<Contracts>) -> sql.Rows<Bookings> {
  Bookings.rows().read_only().where("contract_id = {id}")
}

// ## Placements

pub type Placements {}

Placements is tables.Shared {
  name = "placement"
  fixed = [
    "contract_id", "slot", "beekeeper_id", "hive_id", "apiary_id", "placed_at", "replaces_id",
    "booking_id",
  ]
}

pub Placements is row_ids.Table {
  Key = Int
  fn column() -> row_ids.Column { Placements.whole().ids_in("id") }
}

pub fn Party.placements(self) -> sql.Rows<Placements> {
  Placements.rows().read_only().where(match @role {
    :beekeeper => "beekeeper_id = {@id}"
    :grower => "contract_id in (select contract.id from {@contracts()})"
    :inspector => "true"
  })
}

pub fn Beekeeper.placements(self) -> sql.Writable<Placements, sql.Everyone> {
  Placements.rows().restrict_to("beekeeper_id = {@id}")
}

// A contract's placements, whoever's they are. package.stet keeps this for counting its slots.
pub fn all_placements_on(id: Id<Contracts>) -> sql.Rows<Placements> {
  Placements.rows().read_only().where("contract_id = {id}")
}

// A Placement's columns before `with_quarantine` adds its own. `stet test` says if one is missing.
data LookedUp is Row {
  id: Int,
  contract_id: Int,
  slot: Int,
  beekeeper_id: Int,
  hive_id: Int,
  hive_tag: Text,
  apiary_id: Int,
  current_apiary_id: Int?,
  placed_at: Moment,
  cancelled_at: Moment?,
  latest_frames: Int?,
  replaces_id: Int?,
  replaced_by_id: Int?,
  booking_id: Int?,
}

// Whoever may see a placement may see its hive's tag, its replacement and its inspections, so those
// are looked up by their keys alone. Given a beekeeper to test too, Postgres may search all of a
// new one's rows for each placement, believing that there are none. The `limit` has it look up each
// hive by itself, where with a plain join it may read them all for every page.
pub fn Party.shown_placements(self) -> sql.Rows<Placement> {
  with_quarantine<LookedUp, Placement>("""
    select placement.id, placement.contract_id, placement.slot, placement.beekeeper_id,
      placement.hive_id, hive.tag as hive_tag, placement.apiary_id, placement.placed_at,
      placement.cancelled_at, placement.replaces_id, placement.booking_id,
      case when {@role != :grower} then hive.apiary_id end as current_apiary_id,
      (select inspection.frames from {Inspections.rows()} {only_latest}) as latest_frames,
      (
        select later.id from {Placements.rows()} later where later.replaces_id = placement.id
      ) as replaced_by_id
    from {@placements()} cross join lateral (
      select * from {Hives.rows()} where hive.id = placement.hive_id limit 1
    ) hive
    """)
}

// ## Inspections

pub type Inspections {}

Inspections is tables.Shared {
  name = "inspection"
  fixed = ["placement_id", "inspector_id", "frames", "inspected_at"]
}

// Ends a subquery on `inspection`, to find the latest of the `placement` outside it. A void
// inspection counts nowhere.
const only_latest: Sql = """
  where inspection.placement_id = placement.id and inspection.voided_at is null
  order by inspection.id desc limit 1
  """

// Whoever has found a placement may see its inspections.
pub fn inspections_of(placed: Placement) -> sql.Rows<Inspection> {
  """
    select inspection.*, {placed.hive_id}::bigint as hive_id
    from {Inspections.rows()} where placement_id = {placed.id}
    """
}

pub data Latest is Row { slot: Int, is_replacement: Bool, inspection: Inspection }

pub fn latest_inspections(placed: sql.Rows<Placements>) -> sql.Rows<Latest> {
  """
    select placement.slot, placement.replaces_id is not null as is_replacement, placement.hive_id,
      latest.*
    from {placed} cross join lateral (select * from {Inspections.rows()} {only_latest}) latest
    """
}

pub fn Inspector.inspections(self) -> sql.Writable<Inspections, sql.Everyone> {
  Inspections.rows().restrict_to("inspector_id = {@id}")
}

// An inspector may void any inspection, whoever made it.
pub fn Inspector.voidable_inspections(self) -> sql.Writable<Inspections, sql.Everyone> {
  Inspections.rows()
}

// This fails with 404 if there's no such inspection.
pub fn Inspector.inspected_placement(self, edit tx: Tx, id: Int) -> Id<Placements> {
  error.found(
    tx.one<Id<Placements>>("select placement_id from {Inspections.rows()} where id = {id}")
  )
}
