// Every 409 that a route gives, and when a hive may be placed, inspected or replaced, an inspection
// voided, a placement cancelled, and a booking offered, accepted or released. Each `_refusal`
// function decides from facts that a route has read under its locks.
import error
import sql { Row }
import time { Date }
import ./bookings { Booking }
import ./contracts { Contract }
import ./pay { Inspection }
import ./placements { Placement }
import ./slots { Opening, Tally }

// A client gets 409, with the case's name as its code. Only `bad_due_on` is a 400, which has none.
pub table Refusal    | message: error.Sentence {
  not_started        | "That contract hasn't started."
  ended              | "That contract has ended."
  delivery_closed    | "That contract's last day for deliveries has passed."
  contract_full      | "That contract has all of its hives."
  apiary_quarantined | "That hive's apiary is under quarantine."
  hive_already_used  | "That hive has already been placed on this contract."
  hive_in_use        | "That hive is on another contract."
  already_replaced   | "That hive has been replaced."
  is_replacement     | "A replacement can never be replaced or cancelled."
  not_inspected      | "That hive hasn't been inspected."
  not_below_minimum  | "That hive met the contract's minimum at its latest inspection."
  already_cancelled  | "That placement has been cancelled."
  already_inspected  | "That hive has been inspected."
  already_voided     | "That inspection has been voided."
  too_late           | "A placement can only be cancelled in its first 24 hours."
  overbooked         | "That contract has too few spare slots."
  booking_closed     | "That booking has been released, or its last day has passed."
  already_accepted   | "That booking has been accepted."
  slots_reserved     | "That contract's free slots are all held by bookings."
  not_booked         | "That contract only takes hives under an accepted booking."
  name_taken         | "You have an apiary of that name."
  tag_taken          | "You have a hive with that tag."
  already_lifted     | "That quarantine has been lifted."
  has_placements     | "That contract has had hives on it."
  has_bookings       | "That contract has an accepted booking."
  bad_due_on         | "due_on can't be past, or outside starts_on through deliver_by."
}

pub fn Refusal.to_error(self) -> error.Error {
  if self is :bad_due_on { return error.bad_request(@message) }
  error.conflict(@message, code: "{self}")
}

// What's known of a hive that a beekeeper offers to a contract. `rented_until` is the last day of
// the latest contract that it was placed on, apart from those where it has been replaced. A
// cancelled placement counts for nothing here.
pub data Offered is Row { is_quarantined: Bool, was_on_contract: Bool, rented_until: Date? }

pub spec fn is_running(contract: Contract, today: Date) -> Bool {
  contract.starts_on <= today <= contract.ends_on
}

pub spec fn is_available(hive: Offered, today: Date) -> Bool {
  not hive.is_quarantined
    and not hive.was_on_contract
    and not (hive.rented_until is some(last_day) and today <= last_day)
}

fn date_refusal(contract: Contract, today: Date) -> Refusal? {
  if today < contract.starts_on { return :not_started }
  if today > contract.ends_on { return :ended }
  none
}

fn hive_refusal(hive: Offered, today: Date) -> Refusal? {
  if hive.is_quarantined { return :apiary_quarantined }
  if hive.was_on_contract { return :hive_already_used }
  if hive.rented_until is some(last_day) and today <= last_day { return :hive_in_use }
  none
}

pub spec fn is_booked_or_spare(contract: Contract, opening: Opening) -> Bool {
  match opening.room {
    :booked(_) => true
    :none_held => opening.slot <= contract.hive_count
    :counted(tally) => tally.filled + tally.held + 1 <= contract.hive_count
  }
}

pub fn placement_refusal(
  contract: Contract,
  opening: Opening,
  hive: Offered,
  today: Date,
) -> Refusal? {
  claim (result is none)
    == (is_running(contract, today)
      and today <= contract.deliver_by
      and is_available(hive, today)
      and opening.slot <= contract.hive_count
      and is_booked_or_spare(contract, opening)
      and (opening.room is :booked(_) or not contract.booked_only))
  claim (result == some(:delivery_closed))
    == (is_running(contract, today) and today > contract.deliver_by)

  if date_refusal(contract, today) is some(refusal) { return refusal }
  if today > contract.deliver_by { return :delivery_closed }
  if hive_refusal(hive, today) is some(refusal) { return refusal }
  if opening.slot > contract.hive_count { return :contract_full }
  match opening.room {
    :booked(_) => none
    :none_held | :counted(_) if contract.booked_only => :not_booked
    :counted(tally) if tally.spare(contract) < 1 => :slots_reserved
    :none_held | :counted(_) => none
  }
}

pub fn inspection_refusal(contract: Contract, placed: Placement, today: Date) -> Refusal? {
  claim (result is none)
    == (is_running(contract, today)
      and placed.cancelled_at is none
      and placed.replaced_by_id is none)

  if date_refusal(contract, today) is some(refusal) { return refusal }
  if placed.cancelled_at is not none { return :already_cancelled }
  if placed.replaced_by_id is not none { return :already_replaced }
  none
}

pub fn void_refusal(contract: Contract, inspection: Inspection, today: Date) -> Refusal? {
  claim (result is none) == (today <= contract.ends_on and inspection.voided_at is none)

  if today > contract.ends_on { return :ended }
  if inspection.voided_at is not none { return :already_voided }
  none
}

pub spec fn is_replaceable(contract: Contract, placed: Placement) -> Bool {
  placed.cancelled_at is none
    and placed.replaces_id is none
    and placed.replaced_by_id is none
    and placed.latest_frames is some(frames)
    and frames < contract.min_frames
}

// A replacement fills no new slot, so a contract may have one when it's full or past `deliver_by`.
pub fn replacement_refusal(
  contract: Contract,
  placed: Placement,
  hive: Offered,
  today: Date,
) -> Refusal? {
  claim (result is none)
    == (is_running(contract, today)
      and is_available(hive, today)
      and is_replaceable(contract, placed))

  if date_refusal(contract, today) is some(refusal) { return refusal }
  if placed.cancelled_at is not none { return :already_cancelled }
  if placed.replaces_id is not none { return :is_replacement }
  if placed.replaced_by_id is not none { return :already_replaced }
  frames = placed.latest_frames else return :not_inspected
  if frames >= contract.min_frames { return :not_below_minimum }
  hive_refusal(hive, today)
}

pub spec fn is_cancellable(contract: Contract, placed: Placement, now: Moment) -> Bool {
  time.date(now) <= contract.ends_on
    and placed.cancelled_at is none
    and placed.replaces_id is none
    and placed.latest_frames is none
    and placed.replaced_by_id is none
    and now - placed.placed_at < 24h
}

pub fn cancellation_refusal(contract: Contract, placed: Placement, now: Moment) -> Refusal? {
  claim (result is none) == is_cancellable(contract, placed, now)

  if time.date(now) > contract.ends_on { return :ended }
  if placed.cancelled_at is not none { return :already_cancelled }
  if placed.replaces_id is not none { return :is_replacement }
  if placed.latest_frames is not none { return :already_inspected }
  if placed.replaced_by_id is not none { return :already_replaced }
  if now - placed.placed_at >= 24h { return :too_late }
  none
}

pub spec fn can_be_due(contract: Contract, due_on: Date, today: Date) -> Bool {
  today <= contract.ends_on
    and today <= due_on
    and contract.starts_on <= due_on <= contract.deliver_by
}

pub fn offer_refusal(
  contract: Contract,
  tally: Tally,
  hive_count: Int,
  due_on: Date,
  today: Date,
) -> Refusal? {
  claim (result is none)
    == (can_be_due(contract, due_on, today)
      and tally.filled + tally.held + hive_count <= contract.hive_count)

  if today > contract.ends_on { return :ended }
  if today > contract.deliver_by { return :delivery_closed }
  if due_on < today or due_on < contract.starts_on or due_on > contract.deliver_by {
    return :bad_due_on
  }

  if hive_count > tally.spare(contract) { return :overbooked }
  none
}

pub spec fn is_open(booking: Booking, today: Date) -> Bool {
  booking.released_at is none and today <= booking.due_on
}

pub fn acceptance_refusal(booking: Booking, today: Date) -> Refusal? {
  claim (result is none) == (is_open(booking, today) and booking.accepted_at is none)

  match booking.status_on(today) {
    :offered => none
    :accepted => :already_accepted
    :released | :closed => :booking_closed
  }
}

pub fn release_refusal(booking: Booking, caller_id: Int, today: Date) -> Refusal? {
  claim (result is none)
    == (is_open(booking, today)
      and (booking.accepted_at is none or caller_id == booking.beekeeper_id))

  match booking.status_on(today) {
    :accepted if caller_id != booking.beekeeper_id => :already_accepted
    :offered | :accepted => none
    :released | :closed => :booking_closed
  }
}
