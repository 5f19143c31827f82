// None of these rules is in force. A step in database.stet adds each, and a later one drops it.
// They're only here because a step that has run can't be edited or removed. Each comment names the
// rule that holds today.
import server/db { Step }
import server/db_rules

// Hives can now move, under `hive_is_only_moved` and `move_respects_quarantine`.
pub const hive_is_final: Step = db_rules.on_update("hive_is_final", "hive", "false")

// This was dropped to fill in `deliver_by`. `contract_terms_are_final` says the same.
pub const contract_is_final: Step = db_rules.on_update("contract_is_final", "contract", "false")

// Placements can now be cancelled, under `placement_can_only_be_cancelled`.
pub const placement_is_final: Step = db_rules.on_update("placement_is_final", "placement", "false")

// `hive_is_in_one_field_at_a_time` also leaves out cancelled placements.
pub const hive_is_in_one_field: Step = db_rules.on_insert(
  "hive_is_in_one_field",
  "placement",
  """
    not exists (
      select 1 from placement other join contract on contract.id = other.contract_id
      where other.hive_id = new.hive_id and other.id <> new.id
        and contract.ends_on >= (new.placed_at at time zone 'UTC')::date
        and not exists (select 1 from placement later where later.replaces_id = other.id))
    """,
)

// Inspections can now be voided, under `inspection_is_only_voided`.
pub const inspection_is_final: Step =
  db_rules.on_update("inspection_is_final", "inspection", "false")

// `replaced_hive_was_last_found_weak` also leaves out void inspections.
pub const only_weak_hive_is_replaced: Step = db_rules.on_insert(
  "only_weak_hive_is_replaced",
  "placement",
  """
    new.replaces_id is null
      or (select frames from inspection where placement_id = new.replaces_id
          order by id desc limit 1)
        < (select min_frames from contract where id = new.contract_id)
    """,
)

// `placement_can_only_be_cancelled` also keeps `apiary_id` as it was.
pub const placement_is_only_cancelled: Step = db_rules.on_update(
  "placement_is_only_cancelled",
  "placement",
  """
    old.cancelled_at is null and new.cancelled_at is not null
      and new.id = old.id and new.contract_id = old.contract_id and new.slot = old.slot
      and new.beekeeper_id = old.beekeeper_id and new.hive_id = old.hive_id
      and new.placed_at = old.placed_at
      and new.replaces_id is not distinct from old.replaces_id
    """,
)

// `no_inspection_stands_if_cancelled` leaves out void inspections, and
// `replaced_hive_is_not_cancelled` covers a replaced hive whose inspections are all void.
pub const cancelled_hive_has_no_inspection: Step = db_rules.always(
  "cancelled_hive_has_no_inspection",
  "placement",
  """
    cancelled_at is null
      or not exists (select 1 from inspection where placement_id = placement.id)
    """,
)
