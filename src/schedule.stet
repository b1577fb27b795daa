// The rules for when a delivery happens.
import json { Json }
import sql { Row }
import time { Date }
import ./access { Registry }

pub type Reason = requested | all_arrived | crowded | deadline
pub Reason is Json
pub Reason is Row

pub type Status =
  | proposed  // The service suggests it, and the couple haven't answered.
  | booked
  | shipped
  | declined   // The couple said no, or canceled it.
  | expired    // Its day passed while it was proposed.
  | missed     // Its day passed while it was booked.
  | withdrawn  // It no longer fits, as when the couple won't be home.

pub Status is Json
pub Status is Row

// A delivery reserves no pieces. It takes whatever is ready when it ships, so a breakage or a
// change of set size can't leave it with an incomplete set.
pub data Delivery is Json, Row {
  id: Int,
  registry_id: Int,
  reason: Reason,
  status: Status,
  day: Date,
  made_on: Date,
}

pub fn Delivery.is_open(self) -> Bool { @status is :proposed | :booked }

pub type Verdict = keep | close(Status)

// Says what becomes of an open delivery, now that the registry or the date may have changed.
pub fn review(delivery: Delivery, registry: Registry, today: Date) -> Verdict {
  if delivery.day < today {
    return :close(if delivery.status == :proposed { :expired } else { :missed })
  }

  if registry.home_days.has(delivery.day) { :keep } else { :close(:withdrawn) }
}

pub type Refusal = not_booked | wrong_day | not_home

// Returns why a delivery can't ship today, or none if it can.
pub fn refusal(delivery: Delivery, registry: Registry, today: Date) -> Refusal? {
  // Before the deadline, nothing is sent to an empty house, or on a day that wasn't booked.
  claim if result is none { delivery.status == :booked and delivery.day == today }
  claim if result is none and today < registry.deadline_on { registry.home_days.has(today) }
  claim if delivery.status == :booked and delivery.day == today and registry.home_days.has(today) {
    result is none
  }

  if delivery.status != :booked { return :not_booked }
  if delivery.day != today { return :wrong_day }
  if registry.home_days.has(today) or registry.is_due(today) { none } else { :not_home }
}
