// The rules that src/database.stet makes and later drops, oldest first. None of them is in force.
// They're still migrations, which a new database runs, so never edit one.
import server/db_rules

// It gave way to `gift_is_final_but_for_its_giver` and `gift_keeps_its_former_givers`.
pub const gift_is_final = db_rules.on_update("gift_is_final", "gift", "false")

// It gave way to `piece_only_moves_in_order`.
pub const piece_moves_in_order = db_rules.on_update(
  "piece_moves_in_order",
  "piece",
  """
    (old.state = 'on_order' and new.state in ('held', 'exchanged', 'refunded'))
      or (old.state = 'held' and new.state in ('on_order', 'delivered', 'exchanged', 'refunded'))
    """,
)

// It gave way to `earlier_deadline_gives_notice`.
pub const deadline_is_never_earlier =
  db_rules.on_update("deadline_is_never_earlier", "registry", "new.deadline_on >= old.deadline_on")

// It gave way to `closed_delivery_is_final_unless_missed`.
pub const closed_delivery_is_final =
  db_rules.on_update("closed_delivery_is_final", "delivery", "old.closed_on is null")

// It gave way to `only_a_proposal_starts_unbooked`.
pub const proposal_starts_unbooked = db_rules.on_insert(
  "proposal_starts_unbooked",
  "delivery",
  """
    (new.reason in ('all_arrived', 'crowded') and new.status = 'proposed')
      or (new.reason in ('requested', 'deadline') and new.status = 'booked')
    """,
)

// It gave way to `delivery_only_moves_in_order`.
pub const delivery_moves_in_order = db_rules.on_update(
  "delivery_moves_in_order",
  "delivery",
  """
    new.status in ('booked', 'declined', 'withdrawn')
      or (old.status = 'proposed' and new.status = 'expired')
      or (old.status = 'booked' and new.status in ('shipped', 'missed'))
    """,
)

// It gave way to `shipment_is_recorded_within_a_week`.
pub const delivery_ships_on_its_day = db_rules.on_update(
  "delivery_ships_on_its_day",
  "delivery",
  """
    new.status <> 'shipped'
      or (new.closed_on = new.day and abs(new.day - (now() at time zone 'UTC')::date) <= 1)
    """,
)

// It gave way to `couple_expect_the_delivery_today`.
pub const couple_expect_the_delivery = db_rules.on_update(
  "couple_expect_the_delivery",
  "delivery",
  """
    new.status <> 'shipped' or exists (
      select 1 from registry where id = new.registry_id
        and (new.day >= deadline_on or (new.reason <> 'deadline' and new.day = any(home_days))))
    """,
)

// It gave way to `short_set_needs_consent_or_deadline`.
pub const short_set_needs_consent = db_rules.on_update(
  "short_set_needs_consent",
  "item",
  """
    new.delivered_count = old.delivered_count
      or new.delivered_count % old.set_size = 0
      or new.delivered_count % old.set_size >= old.consent
      or exists (
        select 1 from registry join delivery on delivery.registry_id = registry.id
        where registry.id = new.registry_id
          and delivery.status = 'shipped' and delivery.day >= registry.deadline_on)
    """,
)

// It gave way to `consent_is_for_what_was_ready` and `consent_is_for_one_set_size`.
pub const consent_is_for_one_set = db_rules.on_update(
  "consent_is_for_one_set",
  "item",
  """
    new.consent is null
      or (new.delivered_count, new.set_size) = (old.delivered_count, old.set_size)
    """,
)

// It gave way to `lost_piece_is_reordered`.
pub const broken_piece_is_reordered = db_rules.on_update(
  "broken_piece_is_reordered",
  "piece",
  "new.times_broken = old.times_broken + (old.state = 'held' and new.state = 'on_order')::int",
)

// It gave way to `stock_adds_up`, `no_spare_while_waiting`, `new_order_takes_a_spare` and
// `replacement_takes_a_spare`.
pub const stock_added_up = db_rules.always(
  "stock_added_up",
  "product",
  """
    (select coalesce(sum(quantity), 0) from arrival where product_id = product.id)
      = spare
        + (select count(*) from breakage where product_id = product.id)
        + (select count(*) from item join piece on piece.item_id = item.id
          where item.product_id = product.id and piece.state in ('held', 'delivered'))
      and (spare = 0 or not exists (
        select 1 from item join piece on piece.item_id = item.id
        where item.product_id = product.id and piece.state = 'on_order'))
    """,
)

// It gave way to `short_set_is_on_its_shipment`.
pub const short_set_is_on_record = db_rules.on_update(
  "short_set_is_on_record",
  "item",
  """
    new.delivered_count = old.delivered_count
      or new.delivered_count % old.set_size = 0
      or exists (
        select 1 from delivery
        where delivery.registry_id = new.registry_id
          and delivery.id = (
            select max(id) from delivery latest
            where latest.registry_id = new.registry_id and latest.status = 'shipped')
          and delivery.short_sets @> jsonb_build_array(
            jsonb_build_object('item_id', new.id, 'set_size', old.set_size,
              'pieces', new.delivered_count % old.set_size)
            || case when new.delivered_count % old.set_size >= old.consent
              then jsonb_build_object('allowed_by', 'consent', 'at_least', old.consent)
              else jsonb_build_object('allowed_by', 'deadline') end))
    """,
)
