// No route should send these statements. They show that the database would refuse one that did.
import keys { KeyChecks }
import sql
import server/scenarios
import server/test_db
import ./scene {
  Pair, arrive, new_couple, new_product, on_day, skip_days, staff, with_server,
  with_upgraded_server,
}

with scenarios
with Keys, KeyChecks = scene.fake_keys()

// Sends the statements in one transaction, and returns "saved" or why it wasn't.
fn outcome(statements: [sql.Statement]) -> Text {
  with db.Pool = db.new_pool(), db.Db = test_db.of_scene() {
    db.transaction(tx => {
      for statement in statements { tx.execute(statement) }
    }) catch e {
      return "{e.detail()}"
    }
  }

  "saved"
}

// Each case names its rule, so that another rule can't hide that this one is gone.
fn expect_refused(rule: Str, statements: [sql.Statement]) {
  reason = outcome(statements)
  expect reason.contains(rule)
}

test "the database won't lose a piece or its giver" {
  with_server(() => {
    ann = new_couple("ann")
    plates = ann.want(new_product("plate"), 8, set_size: 4)
    for giver in ["May", "Ben"] { _ = ann.buy(plates, 1, giver) }

    expect_refused("piece_is_kept", ["delete from piece where id = 1"])
    expect_refused("piece_state_check", ["update piece set state = 'lost' where id = 1"])
    expect_refused("piece_check", ["update piece set state = 'delivered' where id = 1"])
    expect_refused("piece_keeps_its_giver", [
      "update piece set state = 'held', gift_id = 3 - gift_id",
    ])
    expect_refused("piece_keeps_its_giver", ["update piece set state = 'held', price_cents = 0"])
    expect_refused("exchange_gives_a_piece", ["update piece set state = 'exchanged' where id = 1"])
    expect_refused("exchange_keeps_the_giver", [
      """
        insert into piece (registry_id, item_id, gift_id, price_cents, state, exchanged_from)
        values (1, 1, 2, 0, 'on_order', 1)
        """,
    ])
    expect_refused("gift_keeps_its_former_givers", ["update gift set giver = 'Nobody'"])
    expect_refused("gift_has_its_pieces", [
      "insert into gift (registry_id, item_id, quantity, giver, message) values (1, 1, 1, 'Jo', '')",
    ])
    expect outcome(["update piece set state = 'refunded' where id = 1"]) == "saved"
    expect_refused("piece_only_moves_in_order", ["update piece set state = 'held' where id = 1"])
  })
}

test "the database only lets a gift's giver change, and keeps each earlier name" {
  with_server(() => {
    _ = scene.set_up_plates(0, on_order: 8, giver: "Aunt Mya")
    expect outcome(["update gift set giver = 'May', former_givers = array['Aunt Mya']"]) == "saved"
    for names in [`{}`, `{May}`, `{May,"Aunt Mya"}`, `{"Aunt Mya"}`] {
      expect_refused("gift_keeps_its_former_givers", [
        "update gift set giver = 'Jo', former_givers = {names}::text::text[]",
      ])
    }

    expect_refused("gift_keeps_its_former_givers", ["update gift set former_givers = array['Jo']"])
    expect_refused("gift_is_final_but_for_its_giver", ["update gift set message = 'Love'"])
    expect_refused("gift_is_final_but_for_its_giver", [
      "update gift set bought_at = bought_at - interval '59 days'",
    ])
    expect_refused("gift_starts_uncorrected", [
      """
        insert into gift (id, registry_id, item_id, quantity, giver, message, former_givers)
        values (9, 1, 1, 1, 'Jo', '', array['Al'])
        """,
      add_piece(gift_id: 9, 1),
    ])
  })
}

fn add_gift(item_id: Int) -> sql.Statement {
  """
    insert into gift (id, registry_id, item_id, quantity, giver, message)
    values (9, 1, {item_id}, 1, 'Jo', '')
    """
}

fn add_piece(
  gift_id: Int,
  item_id: Int,
  state: Str = "on_order",
  exchanged_from: Int? = none,
) -> sql.Statement {
  """
    insert into piece (registry_id, item_id, gift_id, price_cents, state, exchanged_from)
    values (1, {item_id}, {gift_id}, 1000, {state}, {exchanged_from})
    """
}

test "the database won't add a piece that nobody bought, or put one on another registry's item" {
  with_server(() => {
    (ann, plate) = (new_couple("ann"), new_product("plate"))
    (plates, cups) = (ann.want(plate, 8, set_size: 4), ann.want(new_product("cup"), 8, set_size: 4))
    bos = new_couple("bo").want(plate, 8, set_size: 4)
    _ = ann.buy(plates, 1)

    expect_refused("gift_has_just_its_pieces", [add_piece(gift_id: 1, plates)])
    expect_refused("gift_is_for_own_item", [add_gift(bos), add_piece(gift_id: 9, bos)])
    expect_refused("piece_is_for_own_item", [
      "update piece set state = 'exchanged'",
      add_piece(gift_id: 1, bos, exchanged_from: 1),
    ])
    expect_refused("piece_is_what_was_bought", [add_gift(plates), add_piece(gift_id: 9, cups)])
    expect_refused("piece_starts_on_order", [
      add_gift(cups),
      add_piece(gift_id: 9, cups, "refunded"),
    ])
    expect_refused("item_keeps_its_product", ["update item set product_id = 2 where id = {bos}"])
    expect outcome([add_gift(cups), add_piece(gift_id: 9, cups)]) == "saved"
  })
}

// Ann has pieces 1 to 8 held, in sets of four, and delivery 1 booked for today. Bo has pieces 9 to
// 12, and delivery 2. Their deadline is day 182.
fn set_up_bookings() -> (Pair, Pair) {
  (ann, bo, plate) = (new_couple("ann"), new_couple("bo"), new_product("plate"))
  for (couple, quantity) in [(ann, 8), (bo, 4)] {
    _ = couple.hold(plate, quantity, set_size: 4)
    _ = couple.be_home([0])
    expect couple.book(0).status() == 201
  }

  (ann, bo)
}

// Puts Ann's first `count` held pieces in a delivery.
fn deliver(count: Int, delivery_id: Int = 1) -> sql.Statement {
  """
    update piece set state = 'delivered', delivery_id = {delivery_id}
    where id in (select id from piece where item_id = 1 and state = 'held' order by id limit {count})
    """
}

fn add_to_item(count: Int) -> sql.Statement {
  "update item set delivered_count = delivered_count + {count}, consent = null where id = 1"
}

fn ship(
  count: Int,
  delivery_id: Int = 1,
  short_sets: Str? = "[]",
  days_late: Int = 0,
) -> sql.Statement {
  """
    update delivery set status = 'shipped', closed_on = day + {days_late}::int8::int,
      piece_count = {count}, short_sets = {short_sets}::text::jsonb,
      shipment_number = 1 + (
        select count(*) from delivery
        where registry_id = 1 and status = 'shipped' and id <> {delivery_id})
    where id = {delivery_id}
    """
}

// Records a van with that many of Ann's pieces, `days_late` days after the delivery's own.
fn shipment(
  count: Int,
  delivery_id: Int = 1,
  short_sets: Str? = "[]",
  days_late: Int = 0,
) -> List<sql.Statement> {
  [deliver(count, delivery_id), add_to_item(count), ship(count, delivery_id, short_sets, days_late)]
}

const two_by_consent: Str =
  `[{"item_id":1,"set_size":4,"pieces":2,"allowed_by":"consent","at_least":2}]`

const one_at_deadline: Str = `[{"item_id":1,"set_size":4,"pieces":1,"allowed_by":"deadline"}]`

test "the database only lets a piece go in its own registry's delivery, as that ships" {
  with_server(() => {
    _ = set_up_bookings()
    expect_refused("delivery_has_just_its_pieces", [deliver(4), add_to_item(4)])
    expect_refused("delivery_has_just_its_pieces", [ship(4)])
    expect_refused("only_a_shipment_has_pieces", [ship(0)])
    expect_refused("only_a_shipment_has_pieces", [
      deliver(4),
      add_to_item(4),
      "update delivery set piece_count = 4 where id = 1",
    ])
    expect_refused("piece_is_in_own_delivery", shipment(4, delivery_id: 2))

    expect outcome(shipment(4)) == "saved"
    expect_refused("delivery_has_just_its_pieces", [deliver(4), add_to_item(4)])
    expect_refused("closed_delivery_is_final_unless_missed", [deliver(4), add_to_item(4), ship(8)])
  })
}

// Makes delivery 3 the one that Ann has open.
fn reopen(reason: Str, status: Str, day: Int = 0) -> List<sql.Statement> {
  [
    "update delivery set status = 'withdrawn', closed_on = made_on where id = 1",
    """
      insert into delivery (id, registry_id, reason, status, day, made_on)
      values (3, 1, {reason}, {status}, {on_day(day)}::text::date, {on_day(0)}::text::date)
      """,
  ]
}

test "before the deadline, the database only lets a delivery ship on a booked day at home" {
  with_server(() => {
    _ = set_up_bookings()
    for reason in ["all_arrived", "crowded", "rearranged"] {
      expect_refused("only_a_proposal_starts_unbooked", reopen(reason, "booked"))
      expect_refused(
        "delivery_only_moves_in_order",
        reopen(reason, "proposed") + shipment(4, delivery_id: 3),
      )
    }

    expect_refused(
      "couple_expect_the_delivery_today",
      reopen("deadline", "booked") + shipment(4, delivery_id: 3),
    )
    expect_refused(
      "couple_expect_the_delivery_today",
      ["update registry set home_days = array[{on_day(1)}::text::date]"] + shipment(4),
    )
    expect_refused("delivery_keeps_its_day", ["update delivery set day = day + 1"])
    expect_refused("delivery_keeps_its_day", ["update delivery set reason = 'deadline'"])
    expect outcome(reopen("requested", "booked") + shipment(4, delivery_id: 3)) == "saved"
  })
}

test "the database won't let a delivery pretend that the deadline has come, or run past its week" {
  with_server(() => {
    _ = set_up_bookings()
    expect outcome(reopen("deadline", "booked", day: 182)) == "saved"
    expect_refused("shipment_is_recorded_within_a_week", shipment(4, delivery_id: 3))
    expect_refused("earlier_deadline_gives_notice", [
      "update registry set deadline_on = deadline_on - 1",
    ])
    expect_refused("delivery_keeps_its_day", ["update delivery set day = made_on + 8 where id = 3"])
    expect outcome(["update delivery set day = made_on + 7 where id = 3"]) == "saved"
  })
}

test "the database only lets a deadline come forward with 90 days' notice" {
  // It's 09:00 UTC on day 0, and still the day before in the store.
  with_server(settings: ["STORE_TIME_ZONE=Pacific/Pago_Pago"], () => {
    ann = new_couple("ann")
    expect_refused("earlier_deadline_gives_notice", [
      """
        update registry
        set wedding_on = {on_day(-59)}::text::date, deadline_on = {on_day(88)}::text::date
        """,
    ])
    expect ann.redate(wedding: -59, deadline: 89).status() == 200
  })
}

test "the database lets a delivery ship when the store's day isn't the one in UTC" {
  // It's 09:00 UTC, on day 0.
  (zone, hours, today) = each(("Pacific/Pago_Pago", 0, -1), ("Pacific/Kiritimati", 1, 1))
  with_server(settings: ["STORE_TIME_ZONE={zone}"], () => {
    scenarios.move_clock(1h * hours)
    ann = scene.set_up_plates(4, set_size: 4, home_days: [today])
    expect ann.ship(ann.book(today).int_at("id")).status() == 200
  })
}

test "the database only lets part of a set ship if the couple agreed to that much" {
  with_server(() => {
    (ann, _) = set_up_bookings()
    for count in [1, 3, 5] {
      expect_refused(
        "short_set_needs_consent_or_deadline",
        shipment(count, short_sets: one_at_deadline),
      )
    }

    expect_refused("item_counts_its_delivered", [deliver(1), ship(1)])
    expect_refused("item_counts_its_delivered", [deliver(1), add_to_item(4), ship(1)])
    expect_refused("short_set_needs_consent_or_deadline", [
      deliver(1),
      "update item set delivered_count = 1, set_size = 1 where id = 1",
      ship(1),
    ])

    _ = ann.consent(1, 2)
    expect_refused("short_set_needs_consent_or_deadline", shipment(5, short_sets: one_at_deadline))
    expect_refused("consent_is_for_one_set_size", ["update item set set_size = 8"])
    expect outcome(shipment(2, short_sets: two_by_consent)) == "saved"

    // The two at home count toward the next set, and the consent is used up.
    _ = ann.book(0)
    expect_refused(
      "short_set_needs_consent_or_deadline",
      shipment(4, delivery_id: 3, two_by_consent),
    )
    expect outcome(shipment(2, delivery_id: 3)) == "saved"
  })
}

test "the database only lets consent outlast a shipment that leaves some ready" {
  (held, deadline, is_kept) = each(
    (8, 80, false),
    (13, 80, false),
    (14, 80, true),
    (17, 80, true),
    (8, 1, false),
    (9, 1, true),
  )
  with_server(() => {
    ann = scene.set_up_plates(held, home_days: [1], deadline: deadline)
    _ = ann.consent(1, 6)
    _ = ann.book(1)
    skip_days(1)
    (keep, lower): (sql.Statement, sql.Statement) =
      ("update item set delivered_count = 8", "update item set delivered_count = 8, consent = 1")
    if is_kept {
      expect_refused("consent_is_for_one_set_size", [deliver(8), lower, ship(8)])
      expect outcome([deliver(8), keep, ship(8)]) == "saved"
    } else {
      expect_refused("consent_is_for_what_was_ready", [deliver(8), keep, ship(8)])
    }
  })
}

test "the database lets part of a set ship from the day of the deadline" {
  with_server(() => {
    day = each(181, 182)
    (ann, _) = set_up_bookings()
    _ = ann.be_home([day])
    expect ann.book(day).int_at("id") == 3
    skip_days(day)
    if day == 182 {
      expect outcome(shipment(1, delivery_id: 3, one_at_deadline)) == "saved"
    } else {
      expect_refused(
        "short_set_needs_consent_or_deadline",
        shipment(1, delivery_id: 3, one_at_deadline),
      )
    }
  })
}

test "the database won't ship a short set without a true record, or let that change" {
  with_server(() => {
    (ann, _) = set_up_bookings()
    _ = ann.consent(1, 2)
    expect_refused("shipment_lists_just_its_short_sets", shipment(2))
    for (right, wrong) in [
      (`"item_id":1`, `"item_id":2`),
      (`"set_size":4`, `"set_size":8`),
      (`"pieces":2`, `"pieces":3`),
      (`"consent"`, `"deadline"`),
      (`"at_least":2`, `"at_least":1`),
    ] {
      expect_refused(
        "short_set_is_on_its_shipment",
        shipment(2, short_sets: two_by_consent.replace(right, wrong)),
      )
    }

    expect_refused("shipment_lists_just_its_short_sets", shipment(4, short_sets: none))
    expect_refused("shipment_lists_just_its_short_sets", shipment(4, short_sets: two_by_consent))
    expect_refused("only_a_shipment_has_short_sets", ["update delivery set short_sets = '[]'"])
    expect outcome(shipment(2, short_sets: two_by_consent)) == "saved"
    expect_refused("closed_delivery_is_final_unless_missed", [
      "update delivery set short_sets = {one_at_deadline}::text::jsonb where id = 1",
    ])
    expect_refused("piece_delivery_id_fkey", ["delete from delivery where id = 1"])

    // The first delivery's record doesn't stand in for the next one's.
    _ = ann.consent(1, 2)
    _ = ann.book(0)
    expect_refused("short_set_is_on_its_shipment", shipment(4, delivery_id: 3, one_at_deadline))
  })
}

test "the database numbers each registry's shipments in the order that they're recorded" {
  with_server(() => {
    (ann, bo) = set_up_bookings()
    expect bo.ship(2).status() == 200 and ann.ship_part(1, [(1, 4)]).status() == 200
    _ = ann.book(0)
    for number in [none, some(1), some(3)] {
      expect_refused("shipment_takes_the_next_number", [
        deliver(4, delivery_id: 3),
        add_to_item(4),
        """
          update delivery set status = 'shipped', closed_on = day, piece_count = 4, short_sets = '[]',
            shipment_number = {number}
          where id = 3
          """,
      ])
    }

    expect ann.ship(3).status() == 200
  })
}

test "the database lets a missed delivery ship for a week, and change in no other way" {
  with_server(() => {
    days = each(7, 8)
    (ann, _) = set_up_bookings()
    skip_days(days)
    _ = ann.be_home([])
    expect ann.latest() == "requested missed, day 0"
    expect_refused("closed_delivery_is_final_unless_missed", [
      "update delivery set status = 'booked', closed_on = null where id = 1",
    ])
    expect_refused("shipment_is_recorded_within_a_week", shipment(4, days_late: 5))
    if days == 8 {
      expect_refused("shipment_is_recorded_within_a_week", shipment(4, days_late: 8))
    } else {
      expect outcome(shipment(4, days_late: 7)) == "saved"
    }
  })
}

test "the database won't record a van late for a day that wasn't booked" {
  with_server(() => {
    status = each("withdrawn", "declined", "expired")
    _ = set_up_bookings()
    close: sql.Statement = "update delivery set status = {status}, closed_on = day where id = 3"
    expect outcome(reopen("crowded", "proposed") + [close]) == "saved"
    skip_days(1)
    expect_refused(
      "closed_delivery_is_final_unless_missed",
      shipment(4, delivery_id: 3, days_late: 1),
    )
  })
}

test "the database won't let a newer delivery's deadline cover a van that's recorded late" {
  with_server(() => {
    ann = scene.set_up_plates(9, home_days: [0, 2], deadline: 1)
    _ = ann.book(0)
    skip_days(1)
    _ = scene.replan()
    skip_days(1)
    expect ann.ship_part(2, [(1, 8)]).status() == 200
    expect_refused(
      "short_set_needs_consent_or_deadline",
      shipment(1, short_sets: one_at_deadline.replace("4", "8"), days_late: 2),
    )
  })
}

fn record_breakage(piece_id: Int, product_id: Int = 1) -> sql.Statement {
  "insert into breakage (product_id, piece_id) values ({product_id}, {piece_id})"
}

fn break_spare() -> sql.Statement { "insert into breakage (product_id) values (1)" }

fn move_first(state: Str, breakages: Int) -> sql.Statement {
  "update piece set state = {state}, times_broken = times_broken + {breakages} where id = 1"
}

test "the database puts a piece back on order, at its old price, when it's broken" {
  with_server(() => {
    (ann, cup) = (set_up_bookings().0, new_product("cup"))
    (reorder, record) = (move_first("on_order", breakages: 1), record_breakage(1))
    expect_refused("lost_piece_is_reordered", [move_first("on_order", breakages: 0), break_spare()])
    expect_refused("piece_counts_its_breakages", [reorder])
    expect_refused("piece_counts_its_breakages", [record])
    expect_refused("piece_counts_its_breakages", [reorder, record_breakage(2)])
    expect_refused("lost_piece_is_reordered", [move_first("refunded", breakages: 1), record])
    expect_refused("breakage_is_of_its_product", [reorder, record_breakage(1, cup)])
    expect_refused("piece_keeps_its_giver", [
      "update piece set state = 'on_order', times_broken = 1, price_cents = 2000 where id = 1",
      record,
    ])
    expect_refused("piece_starts_unbroken", [
      add_gift(1),
      """
        insert into piece (id, registry_id, item_id, gift_id, price_cents, state, times_broken)
        values (99, 1, 1, 9, 1000, 'on_order', 1)
        """,
      record_breakage(99),
    ])
    expect outcome([reorder, record]) == "saved" and ann.credit() == 0

    // One breakage doesn't excuse a second, and it stays on record.
    _ = arrive(1, 1)
    expect_refused("piece_counts_its_breakages", [reorder])
    expect_refused("piece_counts_its_breakages", ["delete from breakage"])
    expect_refused("breakage_is_final", ["update breakage set product_id = {cup}"])
  })
}

fn record_arrival(quantity: Int, product_id: Int = 1) -> sql.Statement {
  "insert into arrival (product_id, quantity) values ({product_id}, {quantity})"
}

fn add_spares(count: Int, product_id: Int = 1) -> sql.Statement {
  "update product set spare = spare + {count} where id = {product_id}"
}

test "the database won't let a piece come from nowhere, or vanish from the stock" {
  with_server(() => {
    (ann, plate, cup) = (new_couple("ann"), new_product("plate"), new_product("cup"))
    _ = ann.buy(ann.want(plate, 8, set_size: 4), 1)
    (hold, refund) = (move_first("held", breakages: 0), move_first("refunded", breakages: 0))
    expect_refused("stock_adds_up", [hold])
    expect_refused("stock_adds_up", [record_arrival(1)])
    expect_refused("stock_adds_up", [record_arrival(2), hold])
    expect_refused("stock_adds_up", [record_arrival(1, cup), hold])
    expect_refused("stock_adds_up", [add_spares(1, cup)])
    expect_refused("stock_adds_up", [
      "insert into product (sku, name, price_cents, shelf_space, spare) values ('b', 'b', 1, 1, 1)",
    ])
    expect outcome([record_arrival(3), hold, add_spares(2)]) == "saved"

    expect_refused("stock_adds_up", [refund])
    expect_refused("stock_adds_up", [add_spares(-1)])
    expect_refused("stock_adds_up", [break_spare()])
    expect outcome([break_spare(), add_spares(-1), refund, add_spares(1)]) == "saved"

    expect_refused("arrival_is_final", ["update arrival set quantity = 1"])
    expect_refused("arrival_is_kept", ["delete from arrival"])
    expect_refused("breakage_is_kept", ["delete from breakage"])
  })
}

fn record_miscount(piece_id: Int?, product_id: Int = 1) -> sql.Statement {
  "insert into miscount (product_id, piece_id) values ({product_id}, {piece_id})"
}

fn miscount_first(state: Str) -> sql.Statement {
  "update piece set state = {state}, last_miscount_id = (select max(id) from miscount) where id = 1"
}

test "the database only puts a piece back on order for a miscount of its own, and keeps that" {
  with_server(() => {
    (ann, cup) = (set_up_bookings().0, new_product("cup"))
    (record, reorder) = (record_miscount(1), miscount_first("on_order"))
    expect_refused("lost_piece_is_reordered", [record, move_first("on_order", breakages: 0)])
    expect_refused("lost_piece_is_reordered", [record, miscount_first("refunded")])
    expect_refused("piece_names_own_miscount", [record_miscount(2), reorder])
    expect_refused("piece_names_own_miscount", [record_miscount(none), reorder])
    expect_refused("piece_counts_its_breakages", [record, move_first("on_order", breakages: 1)])
    expect_refused("stock_adds_up", [record])
    expect_refused("stock_adds_up", [record_miscount(1, cup), reorder])
    expect outcome([record, reorder]) == "saved" and ann.credit() == 0

    // One miscount doesn't excuse a second. The broken spare balances the stock.
    _ = arrive(1, 1)
    forget: sql.Statement =
      "update piece set state = 'on_order', last_miscount_id = null where id = 1"
    expect_refused("lost_piece_is_reordered", [reorder, break_spare()])
    expect_refused("lost_piece_is_reordered", [forget, break_spare()])

    _ = arrive(cup, 2)
    expect_refused("stock_adds_up", [record_miscount(none, cup)])
    expect_refused("stock_adds_up", [record_miscount(none, cup), add_spares(-2, cup)])
    expect outcome([record_miscount(none, cup), add_spares(-1, cup)]) == "saved"
    expect_refused("miscount_is_final", ["update miscount set product_id = 1"])
    expect_refused("miscount_is_kept", ["delete from miscount where piece_id is null"])
  })
}

test "the database won't leave a piece spare while a couple wait for one" {
  with_server(() => {
    (ann, plate) = (new_couple("ann"), new_product("plate"))
    plates = ann.want(plate, 8, set_size: 4)
    _ = ann.buy(plates, 1)
    expect_refused("no_spare_while_waiting", [record_arrival(1), add_spares(1)])

    _ = arrive(plate, 2)
    expect_refused("new_order_takes_a_spare", [add_gift(plates), add_piece(gift_id: 9, plates)])
    (reorder, record) = (move_first("on_order", breakages: 1), record_breakage(1))
    expect_refused("replacement_takes_a_spare", [reorder, record])
    expect outcome([reorder, record, move_first("held", breakages: 0), add_spares(-1)]) == "saved"
  })
}

test "the database keeps each payment as it was made" {
  with_server(() => {
    _ = new_couple("ann").pay(500)
    expect_refused("payment_is_final", ["update payment set amount_cents = 50"])
    expect_refused("payment_is_kept", ["delete from payment"])
    expect_refused("payment_amount_cents_check", [
      "insert into payment (registry_id, amount_cents) values (1, 0)",
    ])
  })
}

// Records finishing 9, of that many more plates at 1,000 each for `set_up_short_sets`.
fn finish_plates(quantity: Int, net_cents: Int, registry_id: Int = 1) -> List<sql.Statement> {
  [
    "insert into finishing (id, registry_id, net_cents) values (9, {registry_id}, {net_cents})",
    """
      insert into gift (id, registry_id, item_id, quantity, giver, message, finishing_id)
      values (9, 1, 1, {quantity}, 'Ann and Al', '', 9)
      """,
  ] + List.filled(quantity, add_piece(gift_id: 9, 1))
}

fn trade_last_cup(state: Str = "refunded") -> sql.Statement {
  "update piece set state = {state}, traded_in = 9 where id = 12"
}

test "the database won't record a finishing that leaves a debt or a short set, or doesn't add up" {
  with_server(() => {
    ann = scene.set_up_short_sets()
    _ = ann.pay(1999)
    expect_refused("finishing_leaves_no_debt", finish_plates(2, 2000))
    _ = ann.pay(1)
    expect_refused("finishing_leaves_whole_sets", finish_plates(1, 1000))
    expect_refused("finishing_leaves_whole_sets", finish_plates(2, 800) + [trade_last_cup()])
    expect_refused("finishing_adds_up", finish_plates(2, 1999))
    expect_refused("finishing_adds_up", finish_plates(2, 0).first_items(1))

    // The two cups that are left are then a set.
    _ = ann.patch("/items/3", `{"set_size":2}`)
    expect_refused("finishing_adds_up", finish_plates(2, 2000) + [trade_last_cup()])
    _ = ann.pay(-1200)
    expect outcome(finish_plates(2, 800) + [trade_last_cup()]) == "saved" and ann.credit() == 0
  })
}

test "the database ties a finishing to its own registry's gifts and refunds, and keeps it" {
  with_server(() => {
    (ann, _) = (scene.set_up_short_sets(), new_couple("bo"))
    for_bo = finish_plates(2, 2000, registry_id: 2)
    expect_refused("gift_is_from_own_finishing", for_bo)
    expect_refused("piece_is_traded_in_own_finishing", [for_bo[0], trade_last_cup()])
    expect_refused("traded_piece_is_refunded", finish_plates(2, 800) + [trade_last_cup("held")])

    expect ann.finish([1], [3], -360).status() == 201
    expect_refused("one_gift_finishes_a_set", ["update gift set finishing_id = 1 where id = 1"])
    expect_refused("gift_keeps_its_finishing", ["update gift set finishing_id = null"])
    expect_refused("gift_keeps_its_finishing", ["update gift set finishing_id = 1 where id = 2"])
    expect_refused("piece_only_moves_in_order", ["update piece set traded_in = null where id = 12"])
    expect_refused("finishing_is_final", ["update finishing set net_cents = 0"])
    expect_refused("finishing_is_final", ["update finishing set shelving = '[]'"])
    expect_refused("gift_is_from_own_finishing", ["delete from finishing"])
  })
}

// Of four plates in sets of two, two were delivered. Two are held, and one of those was broken
// twice.
const first_release_rows: Sql = """
  insert into product (sku, name, price_cents, shelf_space, spare) values ('p', 'plate', 1000, 1, 1);
  insert into registry (couple_id, names, address, wedding_on, deadline_on, home_days)
    values (1, 'Ann', 'Here', '2027-02-01', '2027-06-01', array[date '2027-03-01']);
  insert into item (registry_id, product_id, wanted, set_size) values (1, 1, 4, 2);
  insert into delivery (registry_id, reason, status, day, made_on, closed_on) values
    (1, 'requested', 'shipped', '2027-02-10', '2027-02-09', '2027-02-10'),
    (1, 'requested', 'booked', '2027-03-01', '2027-02-20', null);
  insert into arrival (product_id, quantity) values (1, 7);
  with bought as (
    insert into gift (registry_id, item_id, quantity, giver, message) values (1, 1, 4, 'May', ''))
  insert into piece (registry_id, item_id, gift_id, price_cents, state, delivery_id) values
    (1, 1, 1, 1000, 'delivered', 1), (1, 1, 1, 1000, 'delivered', 1),
    (1, 1, 1, 1000, 'held', null), (1, 1, 1, 1000, 'held', null);
  insert into breakage (product_id, piece_id) values (1, 3), (1, 3)
  """

test "the first release's rows are counted, and can go on being broken and shipped" {
  with_upgraded_server(from: :first, first_release_rows, () => {
    ann = Pair { client: staff(), path: "/registries/1" }
    expect ann.amend("breakages", [3]).status() == 201
    expect ann.get("/pieces").int_at("items.2.times_broken") == 3
    expect ann.ship(2).status() == 200 and ann.count("delivered") == 4
    expect not ann.get("/deliveries/1").contains("short_sets") and ann.short_sets(2) == "[]"
    expect ann.get("/gifts").json_at("items.0.former_givers") == "[]"
    expect ann.correct_giver(1, "Mae").json_at("former_givers") == `["May"]`
  })
}

test "an older build's booking can be recorded late, beside its shipments that have no number" {
  with_upgraded_server(from: :first, first_release_rows, () => {
    ann = Pair { client: staff(), path: "/registries/1" }
    expect outcome(["update item set consent = 1"]) == "saved"
    scene.skip_days_unplanned(1)
    expect ann.ship_late(2, [(1, 1)]).status() == 200
    expect ann.short_sets(2)
      == `[{"item_id":1,"set_size":2,"pieces":1,"allowed_by":"consent","at_least":1}]`
    expect ann.count("ready") == 1 and ann.count("consent") == 1
  })
}

test "the database keeps no token for the admin, even one that an older build issued" {
  issued: Sql = "update account set token_hash = sha256('a token that was issued') where id = 1"
  with_upgraded_server(from: :first, issued, () => {
    expect scene.with_token("sam", "a token that was issued").get("/room").status() == 401
    expect_refused("admin_has_no_stored_token", ["update account set token_hash = sha256('again')"])
  })
}

test "the database keeps who added an account, and makes up nobody for an older one" {
  eve: Sql = "insert into account (name, role, token_hash) values ('Eve', 'staff', sha256('old'))"
  with_upgraded_server(from: :second, eve, () => {
    expect staff().get("/accounts").json_at("items.1") == `{"id":2,"name":"Eve","role":"staff"}`
    expect staff().post("/accounts/2/token", "").status() == 201
    expect staff().get("/accounts").json_at("items.1")
      == `{"id":2,"name":"Eve","role":"staff","token_issued_by":1}`

    expect_refused("account_names_who_added_it", [
      "insert into account (name, role) values ('Jo', 'staff')",
    ])
    expect_refused("account_keeps_who_added_it", ["update account set added_by = 1 where id = 2"])
  })
}

test "a later day that an older build offered can't be accepted, and ends at the deadline" {
  with_server(() => {
    (reason, status) = each(("crowded", "proposed"), ("requested", "booked"))
    (ann, _) = set_up_bookings()
    _ = ann.be_home([190])
    late: sql.Statement = """
      insert into delivery (registry_id, reason, status, day, made_on)
      values (1, {reason}, {status}, {on_day(190)}::text::date, {on_day(0)}::text::date)
      """
    expect outcome([late]) == "saved"
    expect status == "booked" or scene.is_conflict(ann.post("/deliveries/3/accept"), "too_late")
    expect staff().patch(ann.path, `{"address":"2 Elm Row"}`).status() == 200
    _ = scene.replan()
    expect ann.get("/deliveries/3").text_at("status") == status

    skip_days(182)
    _ = scene.replan()
    expect ann.get("/deliveries/3").text_at("status") == "withdrawn"
    expect ann.latest() == "deadline booked, day 189"
  })
}
