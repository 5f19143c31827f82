// The tables, and the rules that the database keeps whichever route writes to it.
//
// Every `db_rules` rule that's written out here is in force. Those that a later step drops are
// written in dropped_rules.stet instead, so when you drop another, move it there. Together with the
// tables' constraints, today's rules say that:
// - A contract and its bands are never edited, and a new one ends within 365 days of its start.
// - A hive only changes by a move among its beekeeper's apiaries, and never out of a quarantine.
// - A quarantine is lifted once at most, a placement cancelled once and an inspection voided once.
//   Nothing else about them changes, and none is deleted.
// - A placement, a replacement, an inspection, a void and a cancellation each meet what rules.stet
//   asks, going by the time in the row. Held slots are the exception, since no rule adds them up.
// - A slot has room for one uncancelled original and one replacement.
// - A booking fits its contract, keeps its terms and is never overdrawn. It's accepted once and
//   released once at most, by `due_on`, and is only deleted with its contract.
import server/db
import server/db_rules
import server/idempotency_sql
import ./dropped_rules

pub type Migrations {}

// At startup the server runs any of these that it hasn't run before. To change a table, add a step
// at the end, and never edit one that has run.
pub Migrations is db.Schema {
  steps = [
    db.app_id("cb0faceebed5e177"),
    idempotency_sql.create_table,
    db.step(
      "create_account",
      """
        create table account (
          id bigserial primary key,
          name text not null,
          role text not null check (role in ('beekeeper', 'grower', 'inspector')),
          token_hash bytea unique)
        """,
    ),
    db.step(
      "create_apiary_and_hive",
      """
        create table apiary (
          id bigserial primary key,
          beekeeper_id bigint not null references account,
          name text not null,
          unique (beekeeper_id, name),
          unique (beekeeper_id, id));
        create table hive (
          id bigserial primary key,
          beekeeper_id bigint not null,
          apiary_id bigint not null,
          tag text not null,
          foreign key (beekeeper_id, apiary_id) references apiary (beekeeper_id, id),
          unique (beekeeper_id, tag),
          unique (apiary_id, id))
        """,
    ),

    dropped_rules.hive_is_final,
    db.step(
      "create_quarantine",
      """
        create table quarantine (
          id bigserial primary key,
          apiary_id bigint not null references apiary,
          reason text not null,
          declared_by bigint not null references account,
          declared_at timestamptz not null,
          lifted_by bigint references account,
          lifted_at timestamptz,
          check ((lifted_by is null) = (lifted_at is null)));
        create index quarantine_by_apiary on quarantine (apiary_id, id)
        """,
    ),
    db.step(
      "create_contract_and_band",
      """
        create table contract (
          id bigserial primary key,
          grower_id bigint not null references account,
          crop text not null,
          starts_on date not null,
          ends_on date not null check (ends_on >= starts_on),
          hive_count integer not null check (hive_count between 1 and 100000),
          min_frames integer not null check (min_frames between 0 and 100));
        create index contract_by_grower on contract (grower_id, id);
        create table band (
          contract_id bigint not null references contract on delete cascade,
          min_frames integer not null check (min_frames between 0 and 100),
          rate numeric(9, 2) not null check (rate between 0 and 1000000),
          primary key (contract_id, min_frames))
        """,
    ),
    dropped_rules.contract_is_final,
    db_rules.on_update("band_is_final", "band", "false"),
    db_rules.on_delete(
      "band_lasts_as_long_as_contract",
      "band",
      "not exists (select 1 from contract where id = old.contract_id)",
    ),

    // A replacement takes the slot of the placement that it replaces, and a slot has room for one
    // original and one replacement. So there's no second replacement, of either hive.
    // `add_placement_cancelled_at` remakes `hive_serves_once` and `one_replacement_in_slot`, so
    // that they leave out cancelled placements.
    db.step(
      "create_placement",
      """
        alter table hive add unique (beekeeper_id, id);
        create table placement (
          id bigserial primary key,
          contract_id bigint not null references contract,
          slot integer not null check (slot >= 1),
          beekeeper_id bigint not null,
          hive_id bigint not null,
          placed_at timestamptz not null,
          replaces_id bigint check (replaces_id < id),
          foreign key (beekeeper_id, hive_id) references hive (beekeeper_id, id),
          constraint hive_serves_once unique (hive_id, contract_id),
          constraint placement_in_slot unique (id, contract_id, slot, beekeeper_id),
          constraint replacement_keeps_slot
            foreign key (replaces_id, contract_id, slot, beekeeper_id)
            references placement (id, contract_id, slot, beekeeper_id));
        create unique index one_replacement_in_slot
          on placement (contract_id, slot, (replaces_id is null));
        create index placement_by_contract on placement (contract_id, id);
        create index placement_by_beekeeper on placement (beekeeper_id, contract_id, id);
        create index placement_by_replaced on placement (replaces_id)
        """,
    ),
    dropped_rules.placement_is_final,
    db_rules.on_delete("placement_is_kept", "placement", "false"),
    db_rules.on_insert(
      "placement_fits_contract",
      "placement",
      """
        exists (
          select 1 from contract
          where id = new.contract_id and new.slot <= hive_count
            and (new.placed_at at time zone 'UTC')::date between starts_on and ends_on)
        """,
    ),
    db_rules.on_insert(
      "placement_respects_quarantine",
      "placement",
      """
        not exists (
          select 1 from hive join quarantine on quarantine.apiary_id = hive.apiary_id
          where hive.id = new.hive_id and quarantine.lifted_at is null)
        """,
    ),
    dropped_rules.hive_is_in_one_field,
    db_rules.on_insert(
      "bands_come_before_hives",
      "band",
      "not exists (select 1 from placement where contract_id = new.contract_id)",
    ),
    db.step(
      "create_inspection",
      """
        create table inspection (
          id bigserial primary key,
          placement_id bigint not null references placement,
          inspector_id bigint not null references account,
          frames integer not null check (frames between 0 and 100),
          inspected_at timestamptz not null);
        create index inspection_by_placement on inspection (placement_id, id)
        """,
    ),
    dropped_rules.inspection_is_final,
    db_rules.on_delete("inspection_is_kept", "inspection", "false"),
    dropped_rules.only_weak_hive_is_replaced,
    db_rules.on_insert(
      "inspection_fits_contract",
      "inspection",
      """
        exists (
          select 1 from placement join contract on contract.id = placement.contract_id
          where placement.id = new.placement_id
            and (new.inspected_at at time zone 'UTC')::date
              between contract.starts_on and contract.ends_on)
        """,
    ),
    db_rules.on_insert(
      "replaced_hive_is_not_inspected",
      "inspection",
      "not exists (select 1 from placement where replaces_id = new.placement_id)",
    ),

    // Only a lift ends a quarantine, and it leaves a record of who lifted it and when.
    db_rules.on_delete("quarantine_is_kept", "quarantine", "false"),
    db_rules.on_update(
      "quarantine_is_only_lifted",
      "quarantine",
      """
        old.lifted_at is null and new.lifted_at is not null
          and new.id = old.id and new.apiary_id = old.apiary_id and new.reason = old.reason
          and new.declared_by = old.declared_by and new.declared_at = old.declared_at
        """,
    ),

    // A contract that was saved without a `deliver_by` takes hives through its last day. The rule
    // against edits is off while that's filled in. An older build can't save a contract after this.
    db_rules.drop("contract_is_final"),
    db.step(
      "add_contract_deliver_by",
      """
        alter table contract add column deliver_by date;
        update contract set deliver_by = ends_on;
        alter table contract
          alter column deliver_by set not null,
          add constraint delivery_is_within_dates check (deliver_by between starts_on and ends_on)
        """,
    ).block_rollback(),
    db_rules.on_update("contract_terms_are_final", "contract", "false"),
    db_rules.on_insert(
      "new_slot_is_filled_in_time",
      "placement",
      """
        new.replaces_id is not null
          or (new.placed_at at time zone 'UTC')::date
            <= (select deliver_by from contract where id = new.contract_id)
        """,
    ),

    // A cancelled placement is kept, but holds neither its slot nor its hive. An older build would
    // have the grower pay for it.
    db.step(
      "add_placement_cancelled_at",
      """
        alter table placement
          add column cancelled_at timestamptz,
          add constraint replacement_is_not_cancelled
            check (cancelled_at is null or replaces_id is null),
          add constraint cancelled_within_a_day
            check (cancelled_at < placed_at + interval '24 hours'),
          drop constraint hive_serves_once;
        create unique index hive_serves_once
          on placement (hive_id, contract_id) where cancelled_at is null;
        drop index one_replacement_in_slot;
        create unique index one_replacement_in_slot
          on placement (contract_id, slot, (replaces_id is null)) where cancelled_at is null;
        create index placement_by_hive on placement (hive_id);
        create table emptied_slot (
          contract_id bigint not null references contract,
          slot integer not null,
          primary key (contract_id, slot))
        """,
    ).block_rollback(),
    dropped_rules.placement_is_only_cancelled,
    db_rules.drop("placement_is_final"),
    db_rules.on_update(
      "cancelled_before_contract_ends",
      "placement",
      """
        new.cancelled_at is null
          or (new.cancelled_at at time zone 'UTC')::date
            <= (select ends_on from contract where id = new.contract_id)
        """,
    ),
    dropped_rules.cancelled_hive_has_no_inspection,
    db_rules.on_insert(
      "hive_is_in_one_field_at_a_time",
      "placement",
      """
        not exists (
          select 1 from placement other join contract on contract.id = other.contract_id
          where other.hive_id = new.hive_id and other.id <> new.id and other.cancelled_at is null
            and contract.ends_on >= (new.placed_at at time zone 'UTC')::date
            and not exists (select 1 from placement later where later.replaces_id = other.id))
        """,
    ),
    db_rules.drop("hive_is_in_one_field"),

    // Until it has looked, Postgres guesses that nearly every placement is cancelled, and plans
    // badly.
    db.step("analyze_cancelled_at", "analyze placement"),

    // `delivered` is kept as placements are made and cancelled, so that none has to count the rest.
    // The last index reads it through `is_filled`, so that a delivery seldom changes an index. An
    // older build would give held slots away.
    db.step(
      "create_booking",
      """
        create table booking (
          id bigserial primary key,
          contract_id bigint not null references contract on delete cascade,
          beekeeper_id bigint not null references account,
          hive_count integer not null check (hive_count between 1 and 100000),
          due_on date not null,
          offered_at timestamptz not null,
          accepted_at timestamptz,
          released_at timestamptz,
          delivered integer not null default 0,
          is_filled boolean not null generated always as (delivered = hive_count) stored,
          constraint booking_is_not_overdrawn check (delivered between 0 and hive_count),
          constraint booking_closes_when_due check (
            (greatest(offered_at, accepted_at, released_at) at time zone 'UTC')::date <= due_on),
          unique (beekeeper_id, contract_id, id));
        create index booking_by_contract on booking (contract_id, id);
        create index booking_that_holds on booking (contract_id, beekeeper_id, due_on, id)
          where released_at is null and not is_filled
        """,
    ).block_rollback(),
    db.step(
      "add_placement_booking_id",
      """
        alter table placement
          add column booking_id bigint,
          add constraint placement_draws_on_own_booking
            foreign key (beekeeper_id, contract_id, booking_id)
            references booking (beekeeper_id, contract_id, id),
          add constraint replacement_has_no_booking
            check (booking_id is null or replaces_id is null)
        """,
    ),
    db.step(
      "add_contract_booked_only",
      "alter table contract add column booked_only boolean not null default false",
    ).block_rollback(),
    db_rules.on_update(
      "booking_only_moves_forward",
      "booking",
      """
        new.id = old.id and new.contract_id = old.contract_id and new.offered_at = old.offered_at
          and new.beekeeper_id = old.beekeeper_id and new.hive_count = old.hive_count
          and new.due_on = old.due_on
          and (new.accepted_at is not distinct from old.accepted_at
            or old.accepted_at is null and old.released_at is null)
          and (new.released_at is not distinct from old.released_at or old.released_at is null)
        """,
    ),
    db_rules.on_delete(
      "booking_lasts_as_long_as_contract",
      "booking",
      "not exists (select 1 from contract where id = old.contract_id)",
    ),
    db_rules.on_update(
      "placement_keeps_booking",
      "placement",
      "new.booking_id is not distinct from old.booking_id",
    ),
    db_rules.on_insert(
      "booking_fits_contract",
      "booking",
      """
        exists (
          select 1 from contract
          where id = new.contract_id and new.hive_count <= hive_count
            and new.due_on between starts_on and deliver_by)
        """,
    ),

    // No rule adds up filled and held slots, since that would slow every placement.
    db_rules.on_insert(
      "new_slot_fits_booking",
      "placement",
      """
        new.replaces_id is not null
          or new.booking_id is null
            and not (select booked_only from contract where id = new.contract_id)
          or exists (
            select 1 from booking
            where contract_id = new.contract_id and id = new.booking_id
              and accepted_at is not null and released_at is null
              and due_on >= (new.placed_at at time zone 'UTC')::date)
        """,
    ),

    // A placement keeps the apiary that its hive came from. No hive has moved yet, so for a stored
    // one that's the hive's own. The rule against edits is off while that's filled in, and the
    // others are checked at once, since a table can't be altered while its checks are waiting.
    db_rules.drop("placement_is_only_cancelled"),
    db.step(
      "add_placement_apiary_id",
      """
        alter table placement add column apiary_id bigint;
        set constraints all immediate;
        update placement set apiary_id = (select apiary_id from hive where id = placement.hive_id);
        alter table placement alter column apiary_id set not null
        """,
    ).block_rollback(),
    db_rules.on_update(
      "placement_can_only_be_cancelled",
      "placement",
      """
        old.cancelled_at is null and new.cancelled_at is not null
          and new.id = old.id and new.contract_id = old.contract_id and new.slot = old.slot
          and new.beekeeper_id = old.beekeeper_id and new.hive_id = old.hive_id
          and new.apiary_id = old.apiary_id and new.placed_at = old.placed_at
          and new.replaces_id is not distinct from old.replaces_id
        """,
    ),
    db_rules.on_insert(
      "placement_comes_from_hives_apiary",
      "placement",
      "new.apiary_id = (select apiary_id from hive where id = new.hive_id)",
    ),

    // A hive may now move, though not out of a quarantine. Its foreign key keeps it among its own
    // beekeeper's apiaries.
    db_rules.on_update(
      "hive_is_only_moved",
      "hive",
      "new.id = old.id and new.beekeeper_id = old.beekeeper_id and new.tag = old.tag",
    ),
    db_rules.on_update(
      "move_respects_quarantine",
      "hive",
      """
        new.apiary_id = old.apiary_id
          or not exists (
            select 1 from quarantine where apiary_id = old.apiary_id and lifted_at is null)
        """,
    ),
    db_rules.drop("hive_is_final"),

    // A void inspection is kept, but counts nowhere. An older build would have it count.
    db.step(
      "add_inspection_voided_at",
      """
        alter table inspection
          add column voided_at timestamptz,
          add column voided_by bigint references account,
          add constraint void_is_signed check ((voided_at is null) = (voided_by is null))
        """,
    ).block_rollback(),
    db_rules.on_insert("new_inspection_stands", "inspection", "new.voided_at is null"),
    db_rules.on_update(
      "inspection_is_only_voided",
      "inspection",
      """
        old.voided_at is null and new.voided_at is not null
          and new.id = old.id and new.placement_id = old.placement_id
          and new.inspector_id = old.inspector_id and new.frames = old.frames
          and new.inspected_at = old.inspected_at
        """,
    ),
    db_rules.on_update(
      "voided_before_contract_ends",
      "inspection",
      """
        new.voided_at is null
          or (new.voided_at at time zone 'UTC')::date <= (
            select contract.ends_on
            from placement join contract on contract.id = placement.contract_id
            where placement.id = new.placement_id)
        """,
    ),
    db_rules.on_insert(
      "replaced_hive_was_last_found_weak",
      "placement",
      """
        new.replaces_id is null
          or (select frames from inspection
              where placement_id = new.replaces_id and voided_at is null order by id desc limit 1)
            < (select min_frames from contract where id = new.contract_id)
        """,
    ),
    db_rules.drop("only_weak_hive_is_replaced"),
    db_rules.on_update(
      "replaced_hive_is_not_cancelled",
      "placement",
      """
        new.cancelled_at is null
          or not exists (select 1 from placement later where later.replaces_id = new.id)
        """,
    ),
    db_rules.always(
      "no_inspection_stands_if_cancelled",
      "placement",
      """
        cancelled_at is null
          or not exists (
            select 1 from inspection where placement_id = placement.id and voided_at is null)
        """,
    ),
    db_rules.drop("cancelled_hive_has_no_inspection"),
    db_rules.drop("inspection_is_final"),

    // A hive is tied up until its contract ends. Longer ones that are already saved are left alone.
    db_rules.on_insert(
      "contract_ends_within_a_year",
      "contract",
      "new.ends_on - new.starts_on <= 365",
    ),
  ]
}
