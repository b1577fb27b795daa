// Keeps the rows of deliveries, for the routes and for the planner. A registry has at most one
// that's open, which means proposed or booked.
import json
import sql { Row }
import time { Date }
import server/db { Tx }
import server/row
import ./access { Couple, Deliveries, Party, Registry }
import ./loads { Shipment, ShortSet }
import ./schedule { Delivery, Reason, Status }

fn open_ones() -> sql.Writable<Deliveries, sql.Everyone> {
  access.deliveries_to_change().where("status in ('proposed', 'booked')")
}

pub fn all_open() -> sql.Rows<Deliveries> { open_ones().read_only() }

fn find_open(edit tx: Tx, registry: Registry) -> Delivery? {
  tx.one<Delivery>("select * from {open_ones()} where registry_id = {registry.id}")
}

pub fn add(edit tx: Tx, registry_id: Int, reason: Reason, day: Date, today: Date) -> Delivery {
  status = schedule.first_status(reason)
  row.required(tx.execute_one<Delivery>("""
    insert into {access.deliveries_to_change()} (registry_id, reason, status, day, made_on)
    values ({registry_id}, {reason}, {status}, {day}, {today}) returning *
    """))
}

// Only the couple whose delivery it is can accept it.
pub fn accept(edit tx: Tx, couple: Couple, delivery: Delivery) -> Delivery {
  tx.must_change("""
    update {open_ones()} set status = 'booked'
    where id = {delivery.id} and registry_id = {couple.party.registry.id}
    """)
  Delivery { ..delivery, status: :booked }
}

pub fn close(edit tx: Tx, delivery: Delivery, status: Status, today: Date) -> Delivery {
  tx.must_change(
    "update {open_ones()} set status = {status}, closed_on = {today} where id = {delivery.id}"
  )
  Delivery { ..delivery, status }
}

pub fn ship(edit tx: Tx, delivery: Delivery, shipment: Shipment, today: Date) -> Delivery {
  earlier = row.required(tx.one<Int>("""
    select count(*) from {access.deliveries_to_change()}
    where registry_id = {delivery.registry_id} and status = 'shipped'
    """))
  tx.must_change("""
    update {access.deliveries_to_change()}
    set status = 'shipped', closed_on = {today}, shipment_number = {earlier + 1},
      piece_count = {shipment.piece_count}, short_sets = {json.AsText(shipment.short_sets)}
    where id = {delivery.id} and status in ('booked', 'missed')
    """)
  Delivery { ..delivery, status: :shipped }
}

// Returns none if the delivery hasn't shipped, or shipped before these were recorded.
pub fn short_sets(edit tx: Tx, party: Party, delivery_id: Int) -> List<ShortSet>? {
  recorded = try tx.one<json.AsText<List<ShortSet>>>("""
    select short_sets from {access.deliveries(party)}
    where id = {delivery_id} and short_sets is not null
    """)
  recorded.value
}

// Brings an open delivery up to date, and returns it if it's still open.
pub fn review(
  edit tx: Tx,
  delivery: Delivery,
  registry: Registry,
  has_ready: Bool,
  today: Date,
) -> Delivery? {
  match schedule.review(delivery, registry, has_ready, today) {
    :keep => delivery
    :move_to(day) => {
      tx.must_change("update {open_ones()} set day = {day} where id = {delivery.id}")
      Delivery { ..delivery, day }
    }
    :close(status) => {
      _ = close(edit tx, delivery, status, today)
      none
    }
  }
}

// Like `review`, for whichever delivery the registry has open. It leaves it to the planner to
// notice that nothing is ready.
pub fn review_open(edit tx: Tx, registry: Registry, today: Date) -> Delivery? {
  review(edit tx, try find_open(edit tx, registry), registry, has_ready: true, today)
}

// Reviews the open delivery once staff have saved a registry's dates. If the deadline is earlier
// than it was, that also withdraws one that's over a week after it, so the couple can book again.
//
// The review doesn't, since it can't tell that the deadline moved. An older build let a couple book
// any later day, and such a booking stands until the deadline comes.
pub fn follow_deadline(edit tx: Tx, registry: Registry, is_earlier: Bool, today: Date) {
  delivery = review_open(edit tx, registry, today) else return
  if is_earlier and not schedule.is_in_time(registry, delivery.day) {
    _ = close(edit tx, delivery, :withdrawn, today)
  }
}

data TurnedDown is Row { registry_id: Int, day: Date? }

// Returns when each of these couples last declined a delivery, or let a proposal expire.
pub fn last_turned_down(edit tx: Tx, registry_ids: [Int]) -> Map<Int, Date> {
  rows = tx.all<TurnedDown>("""
    select registry_id, max(closed_on) as day from {access.deliveries_to_change()}
    where registry_id = any({registry_ids}) and status in ('declined', 'expired')
    group by registry_id
    """)
  Map.of(rows, each => (each.registry_id, each.day else panic("a closed delivery has closed_on")))
}

// Returns those of the registries whose latest delivery is missed, not counting withdrawn ones.
pub fn last_was_missed(edit tx: Tx, registry_ids: [Int]) -> Set<Int> {
  Set.of(tx.all<Int>("""
    select registry_id from (
      select distinct on (registry_id) registry_id, status from {access.deliveries_to_change()}
      where registry_id = any({registry_ids}) and status <> 'withdrawn'
      order by registry_id, id desc) latest
    where status = 'missed'
    """))
}
