// The rules for when a delivery happens.
import json { Json }
import sql { Row }
import time { Date }
import ./access { Registry }
import ./calendar

// A proposal is for a day between tomorrow and this many days ahead.
const proposal_days = 14

// How long a couple are left alone after they decline a delivery, or don't answer.
const quiet_days = 7

// How long a delivery at the holding deadline waits for the couple to be home.
const grace_days = 7

// How long after its day a van can still be recorded.
const late_days = 7

pub type Reason = requested | all_arrived | crowded | deadline | rearranged
pub Reason is Json
pub Reason is Row

pub type Status =
  | proposed  // The service suggests it, and the couple haven't answered.
  | booked
  | shipped
  | declined   // The couple said no, or canceled it.
  | expired    // Its day passed while it was proposed.
  | missed     // Its day passed while it was booked, and no van has been recorded.
  | withdrawn  // It no longer fits, as when the couple won't be home.

pub Status is Json
pub Status is Row

// A delivery reserves no pieces. It takes from what's ready when it ships, so a breakage or a
// change of set size can't leave it with an incomplete set.
pub data Delivery is Json, Row {
  id: Int,
  registry_id: Int,
  reason: Reason,
  status: Status,
  day: Date,
  made_on: Date,
}

pub fn Delivery.is_open(self) -> Bool { @status is :proposed | :booked }

pub fn first_status(reason: Reason) -> Status {
  // Unless the couple asked for it, or the deadline forces it, a delivery starts unbooked.
  claim result == if reason is :requested | :deadline { :booked } else { :proposed }

  match reason {
    :requested | :deadline => :booked
    :all_arrived | :crowded | :rearranged => :proposed
  }
}

// ## Choosing a day

// Whether the couple are home on any of the `days` days after today.
spec fn is_home_within(home_days: [Date], today: Date, days: Int) -> Bool {
  any day in home_days { 1 <= time.days_between(today, day) <= days }
}

spec fn is_next_home_day(day: Date, home_days: [Date], today: Date) -> Bool {
  home_days.has(day) and day > today and every other in home_days { other <= today or other >= day }
}

// Returns the couple's first day at home that's after today, and at most `days` ahead.
fn first_home_day(home_days: [Date], today: Date, days: Int) -> Date? {
  home_days
    .filter(day => 1 <= time.days_between(today, day) <= days)
    .min_by(day => day.day_number())
}

// The deadline overrules a booking for any later day.
pub fn is_in_time(registry: Registry, day: Date) -> Bool {
  time.days_between(registry.deadline_on, day) <= grace_days
}

// Returns the day that a booking at the deadline moves to, when the couple are out on its own.
// That's their next day at home in the week from `made_on`, or else the last day of that week.
fn day_for_moved_booking(home_days: [Date], made_on: Date, today: Date) -> Date {
  last = calendar.days_after(made_on, grace_days)
  first_home_day(home_days, today, time.days_between(today, last)) else last
}

// Returns the day that the service books at the deadline. It's chosen as a moved booking's is,
// except that it can be today. That gives the couple no notice, so it only beats an empty house.
fn day_for_new_booking(home_days: [Date], today: Date) -> Date {
  later = day_for_moved_booking(home_days, made_on: today, today)
  if not home_days.has(later) and home_days.has(today) { today } else { later }
}

// ## Reviewing an open delivery

pub type Verdict = keep | move_to(Date) | close(Status)

// Says what becomes of an open delivery, now that the registry or the date may have changed.
pub fn review(delivery: Delivery, registry: Registry, has_ready: Bool, today: Date) -> Verdict {
  // Before the deadline, a delivery only stays open for a coming day when the couple are home.
  claim if today < registry.deadline_on and result is not :close(_) {
    result == :keep and delivery.day >= today and registry.home_days.has(delivery.day)
  }

  // Changing their days at home can't put off a delivery at the deadline by more than a week.
  claim if result is :move_to(day) { time.days_between(delivery.made_on, day) <= 7 }

  // No other delivery is moved, and the new day is the next at home, or else the last of that week.
  claim if result is :move_to(day) {
    days_left = 7 - time.days_between(delivery.made_on, today)
    delivery.reason == :deadline
      and if is_home_within(registry.home_days, today, days_left) {
        is_next_home_day(day, registry.home_days, today)
      } else {
        time.days_between(delivery.made_on, day) == 7
      }
  }

  // It doesn't wait for a day when they're out, if they're home on another day of that week.
  claim if result == :keep and not registry.home_days.has(delivery.day) {
    not is_home_within(registry.home_days, today, 7 - time.days_between(delivery.made_on, today))
  }

  // A review never books, ships or declines for anyone.
  claim if result is :close(status) {
    status
      == if delivery.day >= today {
        :withdrawn
      } else if delivery.status == :proposed {
        :expired
      } else {
        :missed
      }
  }

  // Just these stay open, until their day has passed.
  claim (result is not :close(_))
    == (delivery.day >= today
      and if delivery.reason == :deadline {
        today >= registry.deadline_on and has_ready
      } else if today < registry.deadline_on {
        registry.home_days.has(delivery.day) and (delivery.status != :proposed or has_ready)
      } else {
        registry.home_days.has(delivery.day)
          and delivery.status != :proposed
          and time.days_between(today, delivery.day) <= 7
      })

  if delivery.day < today {
    return :close(if delivery.status == :proposed { :expired } else { :missed })
  }

  is_home = registry.home_days.has(delivery.day)
  is_due = registry.is_due_on(today)
  still_fits = if delivery.reason == :deadline {
    is_due and has_ready
  } else if delivery.status == :proposed {
    is_home and has_ready and not is_due
  } else {
    // A booking stands while nothing is ready, since a replacement may still come in time.
    is_home and (not is_due or time.days_between(today, delivery.day) <= grace_days)
  }

  if not still_fits { return :close(:withdrawn) }
  if is_home { return :keep }
  day = day_for_moved_booking(registry.home_days, delivery.made_on, today)
  if day == delivery.day { :keep } else { :move_to(day) }
}

// Whether a booking for that day would stand until it comes, unless the couple change their plans.
pub spec fn would_stand(registry: Registry, day: Date, today: Date) -> Bool {
  every booking: Delivery {
    every later: Date {
      if booking.status == :booked
          and booking.reason != :deadline
          and booking.day == day
          and today <= later <= day {
        review(booking, registry, true, later) == :keep
      }
    }
  }
}

// ## Shipping

pub type Refusal = not_booked | not_today | not_in_last_week | not_home

// Returns why a delivery can't ship today, or none if it can.
pub fn refusal(delivery: Delivery, registry: Registry, today: Date) -> Refusal? {
  // Before the deadline, nothing is sent to an empty house, or on a day that wasn't booked.
  claim if result is none { delivery.status == :booked and delivery.day == today }
  claim if result is none and today < registry.deadline_on { registry.home_days.has(today) }
  claim if delivery.status == :booked and delivery.day == today and registry.home_days.has(today) {
    result is none
  }

  // From the deadline, an empty house doesn't stop it.
  claim if delivery.status == :booked and delivery.day == today and today >= registry.deadline_on {
    result is none
  }

  if delivery.status != :booked { return :not_booked }
  if delivery.day != today { return :not_today }
  if registry.home_days.has(today) or registry.is_due_on(today) { none } else { :not_home }
}

// Returns why a van can't be recorded after its day, or none if it can. Days at home were checked
// while it was booked, and later changes to them don't matter.
pub fn late_refusal(delivery: Delivery, today: Date) -> Refusal? {
  // Only a day that was booked can be recorded, and not once it has shipped.
  claim (result == some(:not_booked)) == (delivery.status is not :booked | :missed)
  claim (result is none)
    == (delivery.status is :booked | :missed and 1 <= time.days_between(delivery.day, today) <= 7)

  if delivery.status is not :booked | :missed { return :not_booked }
  if 1 <= time.days_between(delivery.day, today) <= late_days { none } else { :not_in_last_week }
}

// ## Planning

// What the planner knows about one registry.
pub data Holding {
  registry: Registry,
  ready_space: Int,  // the shelf space of the pieces that would ship today
  is_more_coming: Bool,
  open: Delivery? = none,
  turned_down_on: Date? = none,
  was_missed: Bool = false,  // their latest delivery, not counting withdrawn ones
}

// Returns the shelf space that the open delivery will free, if it's as soon as a proposal could be.
pub fn Holding.space_leaving(self, today: Date) -> Int {
  delivery = @open else return 0
  if time.days_between(today, delivery.day) <= proposal_days { @ready_space } else { 0 }
}

// The couple have goods ready and no delivery, haven't turned one down for a week, and are home in
// the next two weeks, no later than a week after their deadline.
spec fn may_be_asked(holding: Holding, today: Date) -> Bool {
  holding.open is none
    and holding.ready_space > 0
    and not (holding.turned_down_on is some(day) and time.days_between(day, today) < 7)
    and is_home_within(
      holding.registry.home_days,
      today,
      min(14, time.days_between(today, holding.registry.deadline_on) + 7),
    )
}

// Returns the day to propose, or none if this couple shouldn't be asked now.
pub fn day_to_propose(holding: Holding, today: Date) -> Date? {
  claim (result is not none) == may_be_asked(holding, today)
  claim if result is some(day) { is_next_home_day(day, holding.registry.home_days, today) }
  claim if result is some(day) { would_stand(holding.registry, day, today) }

  if holding.open is not none or holding.ready_space <= 0 { return none }
  if holding.turned_down_on is some(day) and time.days_between(day, today) < quiet_days {
    return none
  }

  day = try first_home_day(holding.registry.home_days, today, proposal_days)
  if is_in_time(holding.registry, day) { day } else { none }
}

// From the deadline, whatever is held is booked. Before it a couple are only asked, and that's just
// when they're married and nothing more is coming, or else when their van was missed.
spec fn is_called_for(reason: Reason, holding: Holding, today: Date) -> Bool {
  is_due = today >= holding.registry.deadline_on
  is_complete = today > holding.registry.wedding_on and not holding.is_more_coming
  match reason {
    :deadline => is_due and holding.ready_space > 0 and holding.open is none
    :all_arrived => not is_due and is_complete and may_be_asked(holding, today)
    :rearranged =>
      not is_due and not is_complete and holding.was_missed and may_be_asked(holding, today)
    :requested | :crowded => false
  }
}

// Returns the delivery that a registry calls for, however full the room is.
pub fn next_delivery(holding: Holding, today: Date) -> (Reason, Date)? {
  claim every reason: Reason {
    (result is some((given, _)) and given == reason) == is_called_for(reason, holding, today)
  }

  // It's for their next day at home. If the deadline can't wait for that, today is the last chance.
  claim if result is some((reason, day)) {
    if reason == :deadline and not is_home_within(holding.registry.home_days, today, 7) {
      time.days_between(today, day) == if holding.registry.home_days.has(today) { 0 } else { 7 }
    } else {
      is_next_home_day(day, holding.registry.home_days, today)
    }
  }

  // Those two are the whole rule. The rest are about harm, and don't rely on its wording.
  // Goods don't wait over a week at the deadline, and no day is proposed only to be withdrawn.
  claim if result is some((reason, day)) {
    if reason == :deadline {
      0 <= time.days_between(today, day) <= 7
    } else {
      would_stand(holding.registry, day, today)
    }
  }

  // A van is only booked for an empty house if they're out today and all of the next week.
  claim if result is some((_, day)) and not holding.registry.home_days.has(day) {
    every other in holding.registry.home_days { not (0 <= time.days_between(today, other) <= 7) }
  }

  if holding.registry.is_due_on(today) and holding.ready_space > 0 and holding.open is none {
    return (:deadline, day_for_new_booking(holding.registry.home_days, today))
  }

  has_all_arrived = today > holding.registry.wedding_on and not holding.is_more_coming
  if not has_all_arrived and not holding.was_missed { return none }
  (if has_all_arrived { :all_arrived } else { :rearranged }, try day_to_propose(holding, today))
}
