// Looks over the holding room, and arranges the deliveries that are called for.
import json { Json }
import sql { Row }
import time { Date }
import server/db { Tx }
import server/http
import server/jobs_sql
import server/verbs { Verbs }
import ./access { Employee, Login, Registry }
import ./bookings
import ./calendar
import ./pieces
import ./room { Candidate }
import ./schedule { Delivery, Holding }
import ./sets { ItemTally }

pub fn add_routes(edit router: http.Router<Login>) {
  router.change("POST /plan", plan_now)
  router.background(run)
}

// One copy of the server takes each turn.
fn run() {
  jobs_sql.every("plan deliveries", 5m, tx => { _ = plan(edit tx, calendar.today()) })
}

data Planned is Json { deliveries: List<Delivery> }

fn plan_now(_: Employee, edit tx: Tx) -> Planned {
  Planned { deliveries: plan(edit tx, calendar.today()) }
}

// Registries are read this many at a time, which bounds the memory that a full room takes.
const batch_size = 100

// Returns the deliveries that it adds.
fn plan(edit tx: Tx, today: Date) -> List<Delivery> {
  // Until a couple's deadline, the planner only proposes.
  claim before bookings.add(_, id, reason, _, _) {
    reason is :all_arrived | :crowded | :rearranged
      or any schedule.next_delivery(holding, _) returned _ {
        reason == :deadline
          and holding.registry.id.value == id
          and today >= holding.registry.deadline_on
      }
  }

  var added = List<Delivery>(), candidates = List<Candidate>()
  var excess = room.measure(edit tx).excess
  for ids in find_active(edit tx).chunks(batch_size) {
    for holding in review_holdings(edit tx, ids, today) {
      registry_id = holding.registry.id.value
      excess -= holding.space_leaving(today)
      if schedule.next_delivery(holding, today) is some((reason, day)) {
        added.push(bookings.add(edit tx, registry_id, reason, day, today))
        excess -= holding.ready_space
      } else if schedule.day_to_propose(holding, today) is some(day) {
        candidates.push(Candidate { registry_id, day, space: holding.ready_space })
      }
    }
  }

  for chosen in room.choose_relief(candidates, excess) {
    added.push(bookings.add(edit tx, chosen.registry_id, :crowded, chosen.day, today))
  }

  added
}

// Returns the registries that have a piece in the room, or an open delivery.
fn find_active(edit tx: Tx) -> List<Int> {
  tx.all<Int>("""
    select registry_id from {access.all_pieces()} where state = 'held'
    union select registry_id from {bookings.all_open()}
    order by 1
    """)
}

data Shelved is Row { item: ItemTally, shelf_space: Int }

// Brings each registry's open delivery up to date, and returns where that leaves them.
fn review_holdings(edit tx: Tx, ids: [Int], today: Date) -> List<Holding> {
  registries =
    tx.all<Registry>("select * from {access.all_registries()} where id = any({ids}) order by id")
  items = tx.all<Shelved>("""
    select counted.*, shelf_space
    from {pieces.tallies(access.all_items().where("registry_id = any({ids})"))} counted
      join {access.products()} on product.id = product_id
    """)
    .group_by(shelved => shelved.item.registry_id)
  open = Map.of(
    tx.all<Delivery>("select * from {bookings.all_open()} where registry_id = any({ids})"),
    delivery => (delivery.registry_id, delivery),
  )

  var holdings = List<Holding>()
  for registry in registries {
    id = registry.id.value
    var holding =
      summarize(registry, items.get(id) else panic("an active registry has an item"), today)
    if open.get(id) is some(delivery) {
      holding.open = bookings.review(edit tx, delivery, registry, holding.ready_space > 0, today)
    }

    holdings.push(holding)
  }

  // These come last, to count the deliveries that have just closed.
  turned_down = bookings.last_turned_down(edit tx, ids)
  missed = bookings.last_was_missed(edit tx, ids)
  for edit holding in holdings {
    holding.turned_down_on = turned_down.get(holding.registry.id.value)
    holding.was_missed = missed.has(holding.registry.id.value)
  }

  holdings
}

fn summarize(registry: Registry, items: [Shelved], today: Date) -> Holding {
  is_due = registry.is_due_on(today)
  Holding {
    registry,
    ready_space: items.sum(
      each => each.shelf_space * sets.ready(each.item.tally, each.item.consent, is_due)
    ),
    is_more_coming: items.any(each => each.item.tally.on_order > 0),
  }
}
