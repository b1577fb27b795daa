// A couple say when they're home and arrange a delivery, and staff ship it.
import error
import format { Flat }
import json { Json }
import time { Date }
import server/db { Page, Tx }
import server/http { Created }
import server/owned
import server/row
import server/verbs { Verbs }
import ./access { Clerk, Couple, Employee, Login, Party, Registry }
import ./bookings
import ./calendar { Day }
import ./loads { Parcel, ShortSet, Van }
import ./pieces
import ./schedule { Delivery, Refusal, Status }

pub fn add_routes(edit router: http.Router<Login>) {
  router.change("PUT /registries/:registry_id/home-days", set_home_days)
  router.change("POST /registries/:registry_id/deliveries", request)
  router.change("POST /registries/:registry_id/deliveries/:delivery_id/accept", accept)
  router.change("POST /registries/:registry_id/deliveries/:delivery_id/decline", decline)
  router.change("POST /registries/:registry_id/deliveries/:delivery_id/ship", ship)
  router.query("GET /registries/:registry_id/deliveries/:delivery_id", show)
  router.query("GET /registries/:registry_id/deliveries", list_own)
  router.query("GET /deliveries", list_all)
}

type Days = List<Day> where it.size <= 366, "can have at most 366 days"
data HomeDays is Json { days: Days }

fn set_home_days(couple: Couple, edit tx: Tx, home: HomeDays) -> Registry {
  var home_days: List<Date> = home.days.map(day => day).sorted()
  home_days.dedup()
  registry = Registry { ..couple.party.registry, home_days }
  tx.save(access.registry_for_couple(couple), couple.party.registry, registry)
  _ = bookings.review_open(edit tx, registry, calendar.today())
  registry
}

const max_deliveries_a_day = 20

data Request is Json { day: Day }

// A couple only book before their deadline, and never a day that the service is going to withdraw.
spec fn may_book(registry: Registry, day: Date, today: Date) -> Bool {
  today < registry.deadline_on and schedule.would_stand(registry, day, today)
}

// The new delivery takes the place of one that's open.
fn request(couple: Couple, edit tx: Tx, wanted: Request) -> Created<Delivery> {
  claim before bookings.add(_, id, reason, day, today) {
    (id, reason, day) == (couple.party.registry.id.value, :requested, wanted.day)
      and may_book(couple.party.registry, day, today)
  }

  claim before bookings.add(_, _, _, _, today) { last calendar.today() returned today }

  (registry, today) = (couple.party.registry, calendar.today())
  check_booking(registry, wanted.day, today)
  if pieces.packing_list(edit tx, couple.party, today).is_empty() {
    fail error.conflict("no set is ready to ship", code: "nothing_ready")
  }

  made_today = row.required(
    tx.one<Int>("select count(*) from {access.deliveries(couple.party)} where made_on = {today}")
  )
  if made_today >= max_deliveries_a_day {
    fail error.new(429, "you've rearranged your delivery too often today", code: "too_many_changes")
  }

  if bookings.review_open(edit tx, registry, today) is some(earlier) {
    _ = bookings.close(edit tx, earlier, :withdrawn, today)
  }

  Created(bookings.add(edit tx, registry.id.value, :requested, wanted.day, today))
}

fn accept(couple: Couple, edit tx: Tx, delivery_id: Int) -> Delivery {
  claim before bookings.accept(_, _, delivery) {
    delivery.status == :booked or any calendar.today() returned today {
      may_book(couple.party.registry, delivery.day, today)
    }
  }

  today = calendar.today()
  delivery = find_answerable(edit tx, couple.party, delivery_id, today)
  if delivery.status != :booked { check_booking(couple.party.registry, delivery.day, today) }
  bookings.accept(edit tx, couple, delivery)
}

fn decline(couple: Couple, edit tx: Tx, delivery_id: Int) -> Delivery {
  today = calendar.today()
  delivery = find_answerable(edit tx, couple.party, delivery_id, today)
  check_before_deadline(couple.party.registry, today)
  bookings.close(edit tx, delivery, :declined, today)
}

fn check_booking(registry: Registry, day: Date, today: Date) {
  claim succeeds
    == (today < registry.deadline_on
      and today <= day
      and registry.home_days.has(day)
      and time.days_between(registry.deadline_on, day) <= 7)

  check_before_deadline(registry, today)
  if day < today { fail error.bad_request("that day has passed") }
  if not registry.home_days.has(day) {
    fail error.conflict("that isn't one of your days at home", code: "not_home")
  }

  if not schedule.is_in_time(registry, day) {
    fail error.conflict("that's over a week after the holding deadline", code: "too_late")
  }
}

fn check_before_deadline(registry: Registry, today: Date) {
  if registry.is_due_on(today) {
    fail error.conflict(
      "the holding deadline has come, so the delivery follows your days at home",
      code: "past_deadline",
    )
  }
}

// Returns the delivery, or fails unless it's open for the couple to accept or decline. One whose
// day has passed counts as closed, even if the planner hasn't got to it yet.
fn find_answerable(edit tx: Tx, party: Party, delivery_id: Int, today: Date) -> Delivery {
  delivery = find(edit tx, party, delivery_id)
  if not delivery.is_open() or delivery.day < today {
    fail error.conflict("that delivery isn't open", code: "not_open")
  }

  delivery
}

fn ship(clerk: Clerk, edit tx: Tx, delivery_id: Int, van: Van) -> Delivery {
  // Pieces only leave in a delivery that's booked for today, and that somebody is home for unless
  // the deadline has come, or in one that was booked for a day of the last week. Either way, the
  // load is judged by the van's own day.
  claim before pieces.deliver(_, by, id, _, day) {
    any find(_, party, _) returned delivery {
      party == by.party
        and (delivery.id, delivery.day) == (id, day)
        and if van.late {
          delivery.status is :booked | :missed
        } else {
          delivery.status == :booked
            and (party.registry.home_days.has(day) or day >= party.registry.deadline_on)
        }
    }
  }

  claim before pieces.deliver(_, _, _, _, day) {
    if van.late {
      any calendar.today() returned today { 1 <= time.days_between(day, today) <= 7 }
    } else {
      last calendar.today() returned day
    }
  }

  claim before pieces.deliver(_, _, _, sent, _) { sent == van }

  if van.is_part() { loads.check_listing(van.contents) }
  (delivery, today) = (find(edit tx, clerk.party, delivery_id), calendar.today())
  refusal = if van.late {
    schedule.late_refusal(delivery, today)
  } else {
    schedule.refusal(delivery, clerk.party.registry, today)
  }

  if refusal is some(reason) { fail explain(reason) }
  shipment = pieces.deliver(edit tx, clerk, delivery.id, van, delivery.day)
  bookings.ship(edit tx, delivery, shipment, today)
}

fn explain(refusal: Refusal) -> error.Error {
  match refusal {
    :not_booked => error.conflict("that delivery isn't booked", code: "not_booked")
    :not_today => error.conflict("that delivery isn't for today", code: "wrong_day")
    :not_in_last_week =>
      error.conflict("that delivery's day wasn't 1 to 7 days ago", code: "wrong_day")
    :not_home => error.conflict("the couple aren't home today", code: "not_home")
  }
}

data Detail is Json {
  delivery: Flat<Delivery>,
  contents: List<Parcel>,
  short_sets: List<ShortSet>?,
}

// An open delivery shows what it would take if it shipped now.
fn show(party: Party, edit tx: Tx, delivery_id: Int) -> Detail {
  delivery = find(edit tx, party, delivery_id)
  contents = if delivery.is_open() {
    pieces.packing_list(edit tx, party, calendar.today())
  } else {
    pieces.shipped_in(edit tx, party, delivery.id)
  }

  Detail {
    delivery: Flat(delivery),
    contents,
    short_sets: bookings.short_sets(edit tx, party, delivery.id),
  }
}

fn find(edit tx: Tx, party: Party, delivery_id: Int) -> Delivery {
  error.found(tx.find<Delivery>(access.deliveries(party), delivery_id))
}

fn list_own(party: Party, edit tx: Tx, paging: owned.Wanted<100>) -> Page<Delivery> {
  tx.page<Delivery>(access.deliveries(party), "id desc", paging.page())
}

data Filter is http.Query { status: Status? = none, day: Day? = none }

fn list_all(
  staff: Employee,
  edit tx: Tx,
  filter: Filter,
  paging: owned.Wanted<100>,
) -> Page<Delivery> {
  var rows = access.deliveries_for_staff(staff)
  if filter.status is some(status) { rows = rows.where("status = {status}") }
  if filter.day is some(day) { rows = rows.where("day = {day}") }
  tx.page<Delivery>(rows, "id desc", paging.page())
}
