// The tables, and the rules that the database keeps about them.
//
// Every rule that's written out here is in force. One that a later step drops is only named, as
// `dropped_rules.NAME`, and src/dropped_rules.stet has its text and what took its place.
import sql
import server/db
import server/db_rules
import server/idempotency_sql
import server/jobs_sql
import ./dropped_rules

pub type Migrations {}

// At startup the server runs any of these that it hasn't run before. To change a table, add a step
// at the end, and never edit one that has run. When you drop a rule, move the step that made it to
// src/dropped_rules.stet, word for word, and name it in its place.
pub Migrations is db.Schema {
  steps = [
    // Another app has another id, so neither starts on the other's database. Only change it if you
    // copy this project to begin a new app.
    db.app_id("9284a7b72c455ed8"),
    idempotency_sql.create_table,
    db.step(
      "create_account",
      """
        create table account (
          id bigserial primary key,
          name text not null,
          role text not null,
          token_hash bytea unique);
        insert into account (name, role) values ('admin', 'staff')
        """,
    ),
    db.step(
      "create_product",
      """
        create table product (
          id bigserial primary key,
          sku text not null unique,
          name text not null,
          price_cents bigint not null check (price_cents >= 0),
          shelf_space bigint not null check (shelf_space > 0))
        """,
    ),
    db.step(
      "create_registry",
      """
        create table registry (
          id bigserial primary key,
          couple_id bigint not null references account,
          names text not null,
          address text not null,
          wedding_on date not null,
          deadline_on date not null check (deadline_on > wedding_on));
        create index registry_by_couple on registry (couple_id, id)
        """,
    ),
    db.step(
      "create_item",
      """
        create table item (
          id bigserial primary key,
          registry_id bigint not null references registry,
          product_id bigint not null references product,
          wanted bigint not null check (wanted >= 0),
          set_size bigint not null check (set_size > 0),
          unique (registry_id, product_id));
        create index item_by_product on item (product_id)
        """,
    ),
    db.step(
      "create_gift_and_piece",
      """
        create table gift (
          id bigserial primary key,
          registry_id bigint not null references registry,
          item_id bigint not null references item,
          quantity bigint not null check (quantity > 0),
          giver text not null,
          message text not null,
          bought_at timestamptz not null default now(),
          unique (registry_id, id));
        create table piece (
          id bigserial primary key,
          registry_id bigint not null,
          item_id bigint not null references item,
          gift_id bigint not null,
          price_cents bigint not null,
          state text not null
            check (state in ('on_order', 'held', 'delivered', 'exchanged', 'refunded')),
          exchanged_from bigint unique references piece,
          foreign key (registry_id, gift_id) references gift (registry_id, id));
        create index piece_by_registry on piece (registry_id, id);
        create index piece_by_item on piece (item_id, state, id);
        create index piece_by_gift on piece (gift_id)
        """,
    ),
    dropped_rules.gift_is_final,
    db_rules.on_delete("piece_is_kept", "piece", "false"),
    db_rules.on_insert(
      "gift_has_its_pieces",
      "gift",
      """
        new.quantity = (select count(*) from piece where gift_id = new.id and exchanged_from is null)
        """,
    ),
    db_rules.on_update(
      "piece_keeps_its_giver",
      "piece",
      """
        (new.gift_id, new.item_id, new.price_cents, new.exchanged_from)
          is not distinct from (old.gift_id, old.item_id, old.price_cents, old.exchanged_from)
        """,
    ),
    dropped_rules.piece_moves_in_order,
    db.step(
      "create_arrival",
      """
        alter table product add spare bigint not null default 0 check (spare >= 0);
        create table arrival (
          id bigserial primary key,
          product_id bigint not null references product,
          quantity bigint not null check (quantity > 0),
          arrived_at timestamptz not null default now());
        create index arrival_by_product on arrival (product_id)
        """,
    ),
    db.step(
      "create_breakage",
      """
        create table breakage (
          id bigserial primary key,
          product_id bigint not null references product,
          piece_id bigint references piece,  -- null for a spare
          broken_at timestamptz not null default now());
        create index breakage_by_product on breakage (product_id);
        create index breakage_by_piece on breakage (piece_id)
        """,
    ),
    db_rules.on_update(
      "exchange_gives_a_piece",
      "piece",
      """
        new.state <> 'exchanged' or exists (select 1 from piece next where next.exchanged_from = new.id)
        """,
    ),
    db_rules.on_insert(
      "exchange_keeps_the_giver",
      "piece",
      """
        new.exchanged_from is null or exists (
          select 1 from piece earlier where earlier.id = new.exchanged_from
            and earlier.state = 'exchanged' and earlier.gift_id = new.gift_id)
        """,
    ),
    db.step(
      "add_consent",
      "alter table item add consent bigint check (consent between 1 and set_size - 1)",
    ),
    db.step(
      "create_delivery",
      """
        alter table registry add home_days date[] not null default array[]::date[];
        create table delivery (
          id bigserial primary key,
          registry_id bigint not null references registry,
          reason text not null,
          status text not null,
          day date not null,
          made_on date not null,
          closed_on date,
          check ((closed_on is null) = (status in ('proposed', 'booked'))));
        create unique index one_open_delivery on delivery (registry_id)
          where status in ('proposed', 'booked');
        create index delivery_by_registry on delivery (registry_id, id);
        create index delivery_by_day on delivery (day, id)
        """,
    ),
    db.step(
      "add_piece_delivery",
      """
        alter table piece add delivery_id bigint references delivery,
          add check ((delivery_id is not null) = (state = 'delivered'));
        create index piece_by_delivery on piece (delivery_id) where delivery_id is not null
        """,
    ),
    jobs_sql.create_calls_table,
    db.step(
      "index_held_pieces",
      "create index piece_held on piece (registry_id) where state = 'held'",
    ),
    dropped_rules.deadline_is_never_earlier,
    db.step(
      "create_room",
      """
        create table room (
          is_the_room boolean primary key default true check (is_the_room),
          capacity bigint not null check (capacity > 0));
        insert into room (capacity) values (10000)
        """,
    ),

    // Every piece was bought, or taken in exchange, for an item of its own registry.
    db.step("key_item_by_registry", "alter table item add unique (registry_id, id)"),
    db.step(
      "gift_is_for_own_item",
      """
        alter table gift add constraint gift_is_for_own_item
          foreign key (registry_id, item_id) references item (registry_id, id)
        """,
    ),
    db.step(
      "piece_is_for_own_item",
      """
        alter table piece add constraint piece_is_for_own_item
          foreign key (registry_id, item_id) references item (registry_id, id)
        """,
    ),
    db_rules.always(
      "gift_has_just_its_pieces",
      "gift",
      "quantity = (select count(*) from piece where gift_id = gift.id and exchanged_from is null)",
    ),
    db_rules.on_insert(
      "piece_is_what_was_bought",
      "piece",
      """
        new.exchanged_from is not null
          or new.item_id = (select item_id from gift where id = new.gift_id)
        """,
    ),
    db_rules.on_insert("piece_starts_on_order", "piece", "new.state = 'on_order'"),
    db_rules.on_update(
      "item_keeps_its_product",
      "item",
      "(new.registry_id, new.product_id) = (old.registry_id, old.product_id)",
    ),

    // A piece is delivered in one of its own registry's deliveries, as that ships. An older build
    // wouldn't count the pieces, so it couldn't ship.
    db.step(
      "count_shipped_pieces",
      """
        alter table delivery add piece_count bigint not null default 0, add unique (registry_id, id);
        update delivery set piece_count = (select count(*) from piece where delivery_id = delivery.id)
          where status = 'shipped';
        alter table delivery add constraint only_a_shipment_has_pieces
          check ((piece_count > 0) = (status = 'shipped'))
        """,
    ).block_rollback(),
    db.step(
      "piece_is_in_own_delivery",
      """
        alter table piece add constraint piece_is_in_own_delivery
          foreign key (registry_id, delivery_id) references delivery (registry_id, id)
        """,
    ),
    db_rules.always(
      "delivery_has_just_its_pieces",
      "delivery",
      "piece_count = (select count(*) from piece where delivery_id = delivery.id)",
    ),
    dropped_rules.closed_delivery_is_final,
    dropped_rules.proposal_starts_unbooked,
    dropped_rules.delivery_moves_in_order,

    // Only a booking at the deadline is moved, and only within its week.
    db_rules.on_update(
      "delivery_keeps_its_day",
      "delivery",
      """
        (new.registry_id, new.reason, new.made_on) = (old.registry_id, old.reason, old.made_on)
          and (new.day = old.day or (new.reason = 'deadline' and new.day <= new.made_on + 7))
        """,
    ),
    dropped_rules.delivery_ships_on_its_day,
    dropped_rules.couple_expect_the_delivery,

    // A shipment can end an item's consent, so only the item's own update can show what that was.
    // This count makes sure that there is one, for the rules about short sets to check.
    db.step(
      "count_delivered_pieces",
      """
        alter table item add delivered_count bigint not null default 0;
        update item set delivered_count = shipped.count
          from (select item_id, count(*) from piece where state = 'delivered' group by item_id) shipped
          where shipped.item_id = item.id
        """,
    ).block_rollback(),
    // Going by `delivery_id`, and not `state`, spares an arrival from this check.
    db_rules.always(
      "item_counts_its_delivered",
      "item",
      """
        delivered_count
          = (select count(*) from piece where item_id = item.id and delivery_id is not null)
        """,
    ),
    dropped_rules.short_set_needs_consent,
    dropped_rules.consent_is_for_one_set,

    // This count ties a piece's going back on order to the record of its breakage. The rule on a
    // piece's moves would refuse filling it in, so that's made anew.
    db.step("add_times_broken", "alter table piece add times_broken bigint not null default 0")
      .block_rollback(),
    db_rules.drop("piece_moves_in_order"),
    db.step(
      "fill_times_broken",
      """
        update piece set times_broken = (select count(*) from breakage where piece_id = piece.id)
        where id in (select piece_id from breakage)
        """,
    ),
    db_rules.on_update(
      "piece_only_moves_in_order",
      "piece",
      """
        (old.state = 'on_order' and new.state in ('held', 'exchanged', 'refunded'))
          or (old.state = 'held' and new.state in ('on_order', 'delivered', 'exchanged', 'refunded'))
        """,
    ),
    db_rules.always(
      "piece_counts_its_breakages",
      "piece",
      "times_broken = (select count(*) from breakage where piece_id = piece.id)",
    ),
    dropped_rules.broken_piece_is_reordered,
    db_rules.on_insert("piece_starts_unbroken", "piece", "new.times_broken = 0"),
    db_rules.on_insert(
      "breakage_is_of_its_product",
      "breakage",
      """
        new.piece_id is null or new.product_id = (
          select item.product_id from piece join item on item.id = piece.item_id
          where piece.id = new.piece_id)
        """,
    ),
    db_rules.on_update("breakage_is_final", "breakage", "false"),

    // Each piece that arrived is spare, broken, held or delivered, and none is spare while somebody
    // waits. Counting at each commit is too slow for a popular product, so the stock is counted
    // once, by a rule that's then dropped. The others check just what a transaction changes.
    dropped_rules.stock_added_up,
    // `balance_stock` relies on these, and on a piece starting on order and keeping its item.
    db_rules.on_update("arrival_is_final", "arrival", "false"),
    db_rules.on_delete("arrival_is_kept", "arrival", "false"),
    db_rules.on_delete("breakage_is_kept", "breakage", "false"),
    db.step("balance_stock", balance_stock),
    db_rules.on_insert("stock_adds_up", "stock_gap", "false"),
    // Waiting beside a spare can only begin with a product's first spare, or with a new order.
    db_rules.on_update(
      "no_spare_while_waiting",
      "product",
      """
        old.spare > 0 or new.spare = 0 or not exists (
          select 1 from item join piece on piece.item_id = item.id
          where item.product_id = new.id and piece.state = 'on_order')
        """,
    ),
    db_rules.on_insert("new_order_takes_a_spare", "piece", order_takes_a_spare),
    db_rules.on_update("replacement_takes_a_spare", "piece", order_takes_a_spare),
    db_rules.drop("stock_added_up"),

    // The admin only signs in by ADMIN_TOKEN, so changing that shuts out everyone who could.
    db.step(
      "admin_has_no_stored_token",
      """
        update account set token_hash = null where id = 1;
        alter table account add constraint admin_has_no_stored_token
          check (id <> 1 or token_hash is null)
        """,
    ).ignorable(),

    // A miscount is a piece that was counted in and never came. It's kept as a breakage is, and is
    // the one other way for a held piece to go back on order. The piece then names it by a foreign
    // key, since a rule that counted them would slow every purchase. An older build would count a
    // miscount as having arrived.
    db.step(
      "create_miscount",
      """
        create table miscount (
          id bigserial primary key,
          product_id bigint not null references product,
          piece_id bigint references piece,  -- null for a spare
          found_at timestamptz not null default now(),
          unique (piece_id, id));
        create index miscount_by_product on miscount (product_id);
        alter table piece add last_miscount_id bigint, add constraint piece_names_own_miscount
          foreign key (id, last_miscount_id) references miscount (piece_id, id)
        """,
    ).block_rollback(),
    db.step("balance_miscounts", balance_miscounts),
    db_rules.on_update("miscount_is_final", "miscount", "false"),
    db_rules.on_delete("miscount_is_kept", "miscount", "false"),
    db_rules.on_update(
      "lost_piece_is_reordered",
      "piece",
      """
        new.times_broken >= old.times_broken
          and coalesce(new.last_miscount_id, 0) >= coalesce(old.last_miscount_id, 0)
          and new.times_broken - old.times_broken
            + (new.last_miscount_id is distinct from old.last_miscount_id)::int
            = (old.state = 'held' and new.state = 'on_order')::int
        """,
    ),
    db_rules.drop("broken_piece_is_reordered"),

    // Only a gift's giver can change, and each name that it had is kept.
    db.step(
      "add_former_givers",
      "alter table gift add former_givers text[] not null default array[]::text[]",
    ),
    db_rules.on_insert("gift_starts_uncorrected", "gift", "cardinality(new.former_givers) = 0"),
    db_rules.on_update(
      "gift_keeps_its_former_givers",
      "gift",
      """
        new.former_givers = case when new.giver = old.giver then old.former_givers
          else array_append(old.former_givers, old.giver) end
        """,
    ),
    db_rules.on_update(
      "gift_is_final_but_for_its_giver",
      "gift",
      """
        (new.id, new.registry_id, new.item_id, new.quantity, new.message, new.bought_at)
          = (old.id, old.registry_id, old.item_id, old.quantity, old.message, old.bought_at)
        """,
    ),
    db_rules.drop("gift_is_final"),

    // These are accounts' ids, and null where they weren't recorded. They have no foreign key,
    // since server/tables refuses one from a member's row to another's. An older build would
    // replace a token and leave the last one's issuer.
    db.step(
      "add_account_origins",
      "alter table account add added_by bigint, add token_issued_by bigint",
    ).block_rollback(),
    db_rules.on_insert("account_names_who_added_it", "account", "new.added_by is not null"),
    db_rules.on_update(
      "account_keeps_who_added_it",
      "account",
      "new.added_by is not distinct from old.added_by",
    ),

    // A shipment lists just the incomplete sets that it leaves, with what allowed each, and
    // `closed_delivery_is_final_unless_missed` keeps that. It's null for an older build's, which
    // can't ship now.
    db.step(
      "add_short_sets",
      """
        alter table delivery add short_sets jsonb,
          add constraint only_a_shipment_has_short_sets check (short_sets is null or status = 'shipped')
        """,
    ).block_rollback(),
    dropped_rules.short_set_is_on_record,
    db_rules.on_update(
      "shipment_lists_just_its_short_sets",
      "delivery",
      """
        new.status <> 'shipped' or jsonb_array_length(new.short_sets) = (
          select count(distinct item.id) from piece join item on item.id = piece.item_id
          where piece.delivery_id = new.id and item.delivered_count % item.set_size <> 0)
        """,
    ),

    // A payment is only undone by another. An older build would leave them out of the credit.
    db.step(
      "create_payment",
      """
        create table payment (
          id bigserial primary key,
          registry_id bigint not null references registry,
          amount_cents bigint not null check (amount_cents <> 0),
          paid_at timestamptz not null default now());
        create index payment_by_registry on payment (registry_id, id)
        """,
    ).block_rollback(),
    db_rules.on_update("payment_is_final", "payment", "false"),
    db_rules.on_delete("payment_is_kept", "payment", "false"),

    // A finishing is named by the gifts that it bought, and by the pieces that it traded. An older
    // build wouldn't charge for those gifts.
    db.step(
      "create_finishing",
      """
        create table finishing (
          id bigserial primary key,
          registry_id bigint not null references registry,
          net_cents bigint not null,
          finished_at timestamptz not null default now(),
          unique (registry_id, id));
        alter table gift add finishing_id bigint, add constraint gift_is_from_own_finishing
          foreign key (registry_id, finishing_id) references finishing (registry_id, id);
        create unique index one_gift_finishes_a_set on gift (finishing_id, item_id)
          where finishing_id is not null;
        alter table piece add traded_in bigint,
          add constraint traded_piece_is_refunded check (traded_in is null or state = 'refunded'),
          add constraint piece_is_traded_in_own_finishing
            foreign key (registry_id, traded_in) references finishing (registry_id, id)
        """,
    ).block_rollback(),
    // It's empty until the finishing's pieces have been shared out, later in its transaction.
    db.step(
      "add_finishing_shelving",
      "alter table finishing add shelving jsonb not null default '[]'",
    ),
    db_rules.on_update(
      "finishing_is_final",
      "finishing",
      """
        jsonb_array_length(old.shelving) = 0 and (new.id, new.registry_id, new.net_cents, new.finished_at)
          = (old.id, old.registry_id, old.net_cents, old.finished_at)
        """,
    ),
    db_rules.on_update(
      "gift_keeps_its_finishing",
      "gift",
      "new.finishing_id is not distinct from old.finishing_id",
    ),
    db.step("check_finishing", check_finishing),
    db_rules.on_insert("finishing_adds_up", "finishing_fault", "new.adds_up"),
    db_rules.on_insert("finishing_leaves_no_debt", "finishing_fault", "new.leaves_no_debt"),
    db_rules.on_insert("finishing_leaves_whole_sets", "finishing_fault", "new.leaves_whole_sets"),

    // A van that's recorded late can ship after a newer delivery, so an id doesn't say which of a
    // registry's shipments is the one being made. Its number does. An older build's has none, and
    // that build can't ship now.
    db.step("add_shipment_number", "alter table delivery add shipment_number bigint")
      .block_rollback(),
    db_rules.on_update(
      "shipment_takes_the_next_number",
      "delivery",
      """
        new.status <> 'shipped' or new.shipment_number = (
          select count(*) from delivery where registry_id = new.registry_id and status = 'shipped')
        """,
    ),
    // An incomplete set only ships with consent, or from the deadline.
    db_rules.on_update(
      "short_set_needs_consent_or_deadline",
      "item",
      """
        new.delivered_count = old.delivered_count
          or new.delivered_count % old.set_size = 0
          or new.delivered_count % old.set_size >= old.consent
          or exists (
            select 1 from registry join delivery on delivery.registry_id = registry.id
            where registry.id = new.registry_id
              and delivery.status = 'shipped' and delivery.day >= registry.deadline_on
              and delivery.shipment_number = (
                select count(*) from delivery shipped
                where shipped.registry_id = new.registry_id and shipped.status = 'shipped'))
        """,
    ),
    db_rules.drop("short_set_needs_consent"),
    db_rules.on_update(
      "short_set_is_on_its_shipment",
      "item",
      """
        new.delivered_count = old.delivered_count
          or new.delivered_count % old.set_size = 0
          or exists (
            select 1 from delivery
            where delivery.registry_id = new.registry_id
              and delivery.shipment_number = (
                select count(*) from delivery shipped
                where shipped.registry_id = new.registry_id and shipped.status = 'shipped')
              and delivery.short_sets @> jsonb_build_array(
                jsonb_build_object('item_id', new.id, 'set_size', old.set_size,
                  'pieces', new.delivered_count % old.set_size)
                || case when new.delivered_count % old.set_size >= old.consent
                  then jsonb_build_object('allowed_by', 'consent', 'at_least', old.consent)
                  else jsonb_build_object('allowed_by', 'deadline') end))
        """,
    ),
    db_rules.drop("short_set_is_on_record"),

    // A booked or missed delivery can be recorded for a week after its day. Its `closed_on` is then
    // the day that it was recorded, and the days at home that it was booked for may be gone.
    db_rules.on_update(
      "closed_delivery_is_final_unless_missed",
      "delivery",
      "old.closed_on is null or (old.status = 'missed' and new.status = 'shipped')",
    ),
    db_rules.drop("closed_delivery_is_final"),
    db_rules.on_update(
      "delivery_only_moves_in_order",
      "delivery",
      """
        new.status in ('booked', 'declined', 'withdrawn')
          or (old.status = 'proposed' and new.status = 'expired')
          or (old.status = 'booked' and new.status in ('shipped', 'missed'))
          or (old.status = 'missed' and new.status = 'shipped')
        """,
    ),
    db_rules.drop("delivery_moves_in_order"),
    // The database doesn't know the store's time zone, so it allows a day either way.
    db_rules.on_update(
      "shipment_is_recorded_within_a_week",
      "delivery",
      """
        new.status <> 'shipped' or (
          new.day = old.day and new.closed_on - new.day between 0 and 7
            and abs(new.closed_on - (now() at time zone 'UTC')::date) <= 1)
        """,
    ),
    db_rules.drop("delivery_ships_on_its_day"),
    // Before the deadline, a van that's recorded on its day only goes to a couple who are home.
    db_rules.on_update(
      "couple_expect_the_delivery_today",
      "delivery",
      """
        new.status <> 'shipped' or new.closed_on > new.day or exists (
          select 1 from registry where id = new.registry_id
            and (new.day >= deadline_on or (new.reason <> 'deadline' and new.day = any(home_days))))
        """,
    ),
    db_rules.drop("couple_expect_the_delivery"),

    // A shipment that leaves some of an item ready keeps its consent, as it was.
    db.step("check_kept_consent", check_kept_consent),
    db_rules.on_insert("consent_is_for_what_was_ready", "consent_fault", "false"),
    db_rules.on_update(
      "consent_is_for_one_set_size",
      "item",
      """
        new.consent is null or (new.set_size = old.set_size
          and (new.delivered_count = old.delivered_count or new.consent = old.consent))
        """,
    ),
    db_rules.drop("consent_is_for_one_set"),

    // A missed delivery is proposed again, as `rearranged`. An older build couldn't read that.
    db_rules.on_insert(
      "only_a_proposal_starts_unbooked",
      "delivery",
      """
        (new.reason in ('all_arrived', 'crowded', 'rearranged') and new.status = 'proposed')
          or (new.reason in ('requested', 'deadline') and new.status = 'booked')
        """,
    ).block_rollback(),
    db_rules.drop("proposal_starts_unbooked"),

    // The store's day can be one behind the date in UTC.
    db_rules.on_update(
      "earlier_deadline_gives_notice",
      "registry",
      """
        new.deadline_on >= old.deadline_on
          or new.deadline_on >= greatest(new.wedding_on, (now() at time zone 'UTC')::date - 1) + 90
        """,
    ),
    db_rules.drop("deadline_is_never_earlier"),
  ]
}

const order_takes_a_spare: Literal = """
  new.state <> 'on_order' or not exists (
    select 1 from item join product on product.id = item.product_id
      join piece on piece.item_id = item.id
    where item.id = new.item_id and product.spare > 0 and piece.state = 'on_order')
  """

const balance_stock: Sql = embed "balance_stock.sql"
const balance_miscounts: Sql = embed "balance_miscounts.sql"
const check_finishing: Sql = embed "check_finishing.sql"
const check_kept_consent: Sql = embed "check_kept_consent.sql"
