// When a hive may be placed or inspected. These decide from facts that a route has read under its
// locks.
import error
import sql { Row }
import time { Date }
import ./contracts { Contract }

// A case's name is the code that the client gets with its 409.
pub table Refusal    | message: error.Sentence {
  not_started        | "That contract hasn't started."
  ended              | "That contract has ended."
  contract_full      | "That contract has all of its hives."
  apiary_quarantined | "That hive's apiary is under quarantine."
  hive_already_used  | "That hive has already been placed on this contract."
  hive_in_use        | "That hive is on another contract."
}

pub fn Refusal.to_error(self) -> error.Error { error.conflict(@message, code: "{self}") }

// What's known of a hive that a beekeeper offers to a contract. `rented_until` is the last day of
// the latest contract that it was placed on.
pub data Offered is Row { is_quarantined: Bool, was_on_contract: Bool, rented_until: Date? }

pub spec fn is_running(contract: Contract, today: Date) -> Bool {
  contract.starts_on <= today <= contract.ends_on
}

pub spec fn is_available(hive: Offered, today: Date) -> Bool {
  not hive.is_quarantined
    and not hive.was_on_contract
    and not (hive.rented_until is some(last_day) and today <= last_day)
}

fn date_refusal(contract: Contract, today: Date) -> Refusal? {
  if today < contract.starts_on { return :not_started }
  if today > contract.ends_on { return :ended }
  none
}

fn hive_refusal(hive: Offered, today: Date) -> Refusal? {
  if hive.is_quarantined { return :apiary_quarantined }
  if hive.was_on_contract { return :hive_already_used }
  if hive.rented_until is some(last_day) and today <= last_day { return :hive_in_use }
  none
}

pub fn placement_refusal(
  contract: Contract,
  filled_slots: Int,
  hive: Offered,
  today: Date,
) -> Refusal? {
  claim (result is none)
    == (is_running(contract, today)
      and is_available(hive, today)
      and filled_slots < contract.hive_count)

  if date_refusal(contract, today) is some(refusal) { return refusal }
  if hive_refusal(hive, today) is some(refusal) { return refusal }
  if filled_slots >= contract.hive_count { return :contract_full }
  none
}

pub fn inspection_refusal(contract: Contract, today: Date) -> Refusal? {
  claim (result is none) == is_running(contract, today)

  date_refusal(contract, today)
}
