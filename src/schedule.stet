// The rules for when a delivery happens.
import json { Json }
import sql { Row }
import time { Date }
import ./access { Registry }

pub type Reason = requested | all_arrived | crowded | deadline
pub Reason is Json
pub Reason is Row

pub type Status =
  | proposed  // The service suggests it, and the couple haven't answered.
  | booked
  | shipped
  | declined   // The couple said no, or canceled it.
  | expired    // Its day passed while it was proposed.
  | missed     // Its day passed while it was booked.
  | withdrawn  // It no longer fits, as when the couple won't be home.

pub Status is Json
pub Status is Row

// A delivery reserves no pieces. It takes whatever is ready when it ships, so a breakage or a
// change of set size can't leave it with an incomplete set.
pub data Delivery is Json, Row {
  id: Int,
  registry_id: Int,
  reason: Reason,
  status: Status,
  day: Date,
  made_on: Date,
}

pub fn Delivery.is_open(self) -> Bool { @status is :proposed | :booked }

pub type Verdict = keep | close(Status)

// Says what becomes of an open delivery, now that the registry or the date may have changed.
pub fn review(delivery: Delivery, registry: Registry, today: Date) -> Verdict {
  if delivery.day < today {
    return :close(if delivery.status == :proposed { :expired } else { :missed })
  }

  if registry.home_days.has(delivery.day) { :keep } else { :close(:withdrawn) }
}
