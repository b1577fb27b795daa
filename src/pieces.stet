// A piece is one plate or glass that somebody paid for. This is the only module that changes
// pieces, and the database refuses a change that would lose one or its giver.
import error
import json { Json }
import sql { Row }
import time { Date }
import server/db { Tx }
import server/row
import ./access { Clerk, Couple, Employee, Items, Party, Pieces }
import ./assignment
import ./loads { Packed, Parcel, Shipment }
import ./offers { Deal, Line }
import ./sets { ItemTally }

pub type State = on_order | held | delivered | exchanged | refunded
pub State is Json
pub State is Row

pub fn tallies(items: sql.Rows<Items>) -> sql.Rows<ItemTally> {
  """
    select item.*, counted.* from {items}, lateral (
      select count(*) filter (where state = 'on_order') as on_order,
        count(*) filter (where state = 'held') as held,
        count(*) filter (where state = 'delivered') as delivered
      from {access.all_pieces()} where item_id = item.id) counted
    """
}

// Returns that many of each item's pieces in `state`, the earliest ordered first.
fn oldest(parcels: [Parcel], state: State) -> sql.Writable<Pieces, sql.Everyone> {
  (item_ids, quantities) = (parcels.map(each => each.item_id), parcels.map(each => each.quantity))
  access.pieces_to_change().where("""
    id = any(array(
      select chosen.id
      from unnest({item_ids}::int8[], {quantities}::int8[]) as parcel (item_id, quantity), lateral (
        select other.id from {access.all_pieces()} other
        where other.item_id = parcel.item_id and other.state = {state}
        order by other.id limit parcel.quantity) chosen))
    """)
}

// Returns how many of an item's pieces the couple have or are going to get.
pub fn count_bought(edit tx: Tx, party: Party, item_id: Int) -> Int {
  row.required(tx.one<Int>("""
    select count(*) from {access.pieces(party)}
    where item_id = {item_id} and state in ('on_order', 'held', 'delivered')
    """))
}

// An item that has room for some more pieces, at today's price.
pub check Opening {
  registry_id: Int,
  item_id: Int,
  product_id: Int,
  price_cents: Int,
  quantity: Int,
}

data Listing is Row { product_id: Int, wanted: Int, price_cents: Int }

pub fn find_opening(edit tx: Tx, party: Party, item_id: Int, quantity: Int) -> Opening {
  listing = tx.one<Listing>("""
    select product_id, wanted, price_cents
    from {access.items(party)} join {access.products()} on product.id = product_id
    where item.id = {item_id}
    """)
    else fail error.not_found("that item isn't on this registry")

  if quantity > listing.wanted - count_bought(edit tx, party, item_id) {
    fail error.conflict("that's more than the couple still want", code: "not_wanted")
  }

  Opening {
    registry_id: party.registry.id.value,
    item_id,
    product_id: listing.product_id,
    price_cents: listing.price_cents,
    quantity,
  }
}

// Fills the opening with a gift's pieces.
pub fn order(edit tx: Tx, opening: Opening, gift_id: Int) -> Shelving {
  tx.execute("""
    insert into {access.pieces_to_change()} (registry_id, item_id, gift_id, price_cents, state)
    select {opening.registry_id}, {opening.item_id}, {gift_id}, {opening.price_cents}, 'on_order'
    from generate_series(1, {opening.quantity})
    """)
  share_out(edit tx, opening.product_id, added: 0)
}

// ## Pieces that staff pick out

pub type PieceIds = List<Int> where 1 <= it.size <= 1000, "must list 1 to 1000 pieces"

data Picked is Row { item_id: Int, product_id: Int, state: State }

fn pick(edit tx: Tx, party: Party, ids: PieceIds) -> List<Picked> {
  if Set.of(ids).size != ids.size { fail error.bad_request("a piece is listed twice") }
  picked = look_up(edit tx, party, ids)
  if picked.size != ids.size { fail error.not_found("a piece isn't on this registry") }
  picked
}

fn look_up(edit tx: Tx, party: Party, ids: [Int]) -> List<Picked> {
  tx.all<Picked>("""
    select item_id, product_id, state
    from {access.pieces(party)} join {access.items(party)} on item.id = item_id
    where piece.id = any({ids})
    """)
}

// Why a piece that was counted in isn't in the store. One that was miscounted never came.
pub type Loss = broken | miscounted

// `piece_id` is none for a spare.
data Lost is Row { product_id: Int, piece_id: Int? }

fn record_loss(edit tx: Tx, staff: Employee, loss: Loss, lost: sql.Rows<Lost>) {
  match loss {
    :broken => tx.execute("""
      insert into {access.breakages_for_staff(staff)} (product_id, piece_id)
      select product_id, piece_id from {lost} lost
      """)
    :miscounted => tx.execute("""
      insert into {access.miscounts_for_staff(staff)} (product_id, piece_id)
      select product_id, piece_id from {lost} lost
      """)
  }
}

// A lost piece goes back on order, as its own replacement. So it keeps its giver and its price, and
// the couple aren't charged.
pub fn replace_lost(edit tx: Tx, clerk: Clerk, ids: PieceIds, loss: Loss) -> List<Shelving> {
  lost = pick(edit tx, clerk.party, ids)
  if lost.any(piece => piece.state != :held) {
    fail match loss {
      :broken =>
        error.conflict("only a piece that's held can be broken in the store", code: "not_held")
      :miscounted => error.conflict("only a piece that's held can be miscounted", code: "not_held")
    }
  }

  record_loss(edit tx, clerk.staff, loss, """
    select product_id, piece.id as piece_id
    from {access.pieces(clerk.party)} join {access.items(clerk.party)} on item.id = item_id
    where piece.id = any({ids})
    """)
  recorded: sql.Assign<Pieces, sql.Everyone> = match loss {
    :broken => "times_broken = times_broken + 1"
    :miscounted => """
      last_miscount_id = (
        select max(miscount.id) from {access.miscounts_for_staff(clerk.staff)}
        where miscount.piece_id = piece.id)
      """
  }

  tx.execute(
    "update {access.pieces_to_change()} set state = 'on_order', {recorded} where id = any({ids})"
  )
  products_of(lost).map(product_id => share_out(edit tx, product_id, added: 0))
}

// Swaps each piece for one of another item, which comes from the same gift.
pub fn exchange(edit tx: Tx, clerk: Clerk, ids: PieceIds, item_id: Int) -> List<Shelving> {
  picked = pick(edit tx, clerk.party, ids)
  if picked.any(piece => piece.item_id == item_id) {
    fail error.bad_request("a piece can't be exchanged for the same item")
  }

  var shelving = give_up(edit tx, ids, picked, :exchanged)
  opening = find_opening(edit tx, clerk.party, item_id, ids.size)
  tx.execute("""
    insert into {access.pieces_to_change()}
      (registry_id, item_id, gift_id, price_cents, state, exchanged_from)
    select registry_id, {item_id}, gift_id, {opening.price_cents}, 'on_order', id
    from {access.pieces(clerk.party)} where id = any({ids}) order by id
    """)
  shelving.push(share_out(edit tx, opening.product_id, added: 0))
  shelving
}

pub fn refund(edit tx: Tx, clerk: Clerk, ids: PieceIds) -> List<Shelving> {
  picked = pick(edit tx, clerk.party, ids)
  give_up(edit tx, ids, picked, :refunded)
}

fn give_up(edit tx: Tx, ids: [Int], picked: [Picked], outcome: State) -> List<Shelving> {
  if picked.any(piece => piece.state is not :on_order | :held) {
    fail error.conflict("a piece is already delivered, exchanged or refunded", code: "settled")
  }

  tx.execute("update {access.pieces_to_change()} set state = {outcome} where id = any({ids})")
  reshelve(edit tx, given_up: picked, ordered_products: [])
}

// Pieces that were held until they were given up can go to another couple. Shares out those, and
// any spares of the products that were just ordered, in product order.
fn reshelve(edit tx: Tx, given_up: [Picked], ordered_products: [Int]) -> List<Shelving> {
  freed = given_up.filter(piece => piece.state == :held)
  (products_of(freed) + ordered_products).sorted().map(product_id => {
    share_out(edit tx, product_id, added: freed.count(piece => piece.product_id == product_id))
  })
}

// Sorted, so that every transaction locks them in the same order.
fn products_of(picked: [Picked]) -> List<Int> {
  Set.of(picked.map(piece => piece.product_id)).keys().sorted()
}

// ## Finishing short sets

// Returns each of the registry's items, in order. A trade gives up the pieces that are on order
// before those that are held, and the latest of each first.
pub fn offer_lines(edit tx: Tx, party: Party) -> List<Line> {
  tx.all<Line>("""
    select item.id as item_id, product_id, wanted, set_size, price_cents, counted.*, traded.*
    from {access.items(party)} join {access.products()} on product.id = product_id,
      lateral (
        select count(*) as bought from {access.all_pieces()}
        where item_id = item.id and state in ('on_order', 'held', 'delivered')) counted,
      lateral (
        select coalesce(array_agg(odd.id), array[]::int8[]) as trade_ids,
          coalesce(sum(odd.price_cents), 0)::int8 as paid_cents
        from (
          select piece.id, piece.price_cents from {access.all_pieces()}
          where item_id = item.id and state in ('on_order', 'held')
          order by state = 'held', piece.id desc limit counted.bought % item.set_size) odd) traded
    order by item.id
    """)
}

// Refunds the traded pieces, and orders those of the finishing's gifts. Returns the shelving in
// product order.
pub fn carry_out_deal(
  edit tx: Tx,
  couple: Couple,
  finishing_id: Int,
  deal: Deal,
) -> List<Shelving> {
  ids = deal.traded.flat_map(line => line.trade_ids)
  traded = look_up(edit tx, couple.party, ids)
  tx.execute("""
    update {access.pieces_to_change()} set state = 'refunded', traded_in = {finishing_id}
    where id = any({ids})
    """)

  for line in deal.finished {
    tx.execute("""
      insert into {access.pieces_to_change()} (registry_id, item_id, gift_id, price_cents, state)
      select registry_id, item_id, id, {line.finishing_price()}, 'on_order'
      from {access.gifts(couple.party)}, generate_series(1, quantity)
      where finishing_id = {finishing_id} and item_id = {line.item_id}
      """)
  }

  reshelve(edit tx, given_up: traded, ordered_products: deal.finished.map(line => line.product_id))
}

// ## Sharing out
// A spare is a piece in the store that isn't held for anyone. Every change that adds spares or
// orders ends by sharing them out, so that there are never both for one product.

pub data Assigned is Json { registry_id: Int, item_id: Int, quantity: Int }

// Tells staff whose shelves one product's pieces go on, and how many are then spare.
pub data Shelving is Json { product_id: Int, assigned: List<Assigned>, spare: Int }

pub fn share_out(edit tx: Tx, product_id: Int, added: Size) -> Shelving {
  supply = count_spare(edit tx, product_id) + added
  if supply == 0 { return Shelving { product_id, assigned: [], spare: 0 } }

  waiting = find_waiting(edit tx, product_id)
  shares = assignment.assign(waiting.map(item => item.tally), supply)
  var assigned = List<Assigned>()
  for at, item in waiting {
    if shares[at] == 0 { continue }
    assigned.push(Assigned {
      registry_id: item.registry_id,
      item_id: item.id,
      quantity: shares[at],
    })
  }

  arrived = oldest(
    assigned.map(each => Parcel { item_id: each.item_id, quantity: each.quantity }),
    :on_order,
  )
  tx.execute("update {arrived} set state = 'held'")
  left = supply - shares.sum()
  set_spare(edit tx, product_id, left)
  Shelving { product_id, assigned, spare: left }
}

// Returns the items that have this product on order, the earliest deadline first.
fn find_waiting(edit tx: Tx, product_id: Int) -> List<ItemTally> {
  items = access.all_items()
    .where("product_id = {product_id}")
    .where(
      "exists (select 1 from {access.all_pieces()} where piece.item_id = item.id and piece.state = 'on_order')"
    )
  tx.all<ItemTally>("""
    select waiting.* from {tallies(items)} waiting
      join {access.all_registries()} on registry.id = registry_id
    order by deadline_on, waiting.id
    """)
}

// Returns how many are still spare.
pub fn lose_spares(
  edit tx: Tx,
  staff: Employee,
  product_id: Int,
  quantity: Size,
  loss: Loss,
) -> Int {
  left = count_spare(edit tx, product_id) - quantity
  if left < 0 {
    fail error.conflict("there aren't that many spare", code: "not_spare")
  }

  set_spare(edit tx, product_id, left)
  record_loss(edit tx, staff, loss, """
    select {product_id} as product_id, null::int8 as piece_id from generate_series(1, {quantity})
    """)
  left
}

fn count_spare(edit tx: Tx, product_id: Int) -> Size {
  error.found(tx.one<Size>("select spare from {access.products()} where id = {product_id}"))
}

fn set_spare(edit tx: Tx, product_id: Int, spare: Int) {
  tx.execute("update {access.spares_to_change()} set spare = {spare} where id = {product_id}")
}

// ## Delivering

// Returns what would ship today, in the order of the items' ids.
pub fn packing_list(edit tx: Tx, party: Party, today: Date) -> List<Parcel> {
  claim before loads.pack(_, registry, day) { registry == party.registry and day == today }
  claim if succeeds {
    any loads.pack(_, _, _) returned parcels { parcels == result }
  }

  loads.pack(tally_items(edit tx, party), party.registry, today)
}

fn tally_items(edit tx: Tx, party: Party) -> List<ItemTally> {
  tx.all<ItemTally>("select * from {tallies(access.items(party))} counted order by id")
}

// Ships just what staff have packed, provided that it may go on the van's day.
pub fn deliver(edit tx: Tx, clerk: Clerk, delivery_id: Int, packed: Packed, day: Date) -> Shipment {
  proved require if packed.partial { loads.is_listing(packed.contents) }

  // The pieces that are asked for are those that staff listed, once that has passed the check.
  claim before oldest(parcels, state) {
    parcels == packed.contents
      and state == :held
      and any loads.check_load(_, asked, registry, judged_on) returned _ {
        asked == packed and registry == clerk.party.registry and judged_on == day
      }
  }

  items = tally_items(edit tx, clerk.party)
  shipment = loads.check_load(items, packed, clerk.party.registry, day)
  used = loads.consents_used(items, packed.contents, clerk.party.registry, day)
  leaving = oldest(packed.contents, :held)
  tx.execute("update {leaving} set state = 'delivered', delivery_id = {delivery_id}")
  tx.execute("""
    update {access.items_to_ship(clerk)}
    set consent = case when id = any({used}) then null else consent end, delivered_count = (
      select count(*) from {access.all_pieces()}
      where piece.item_id = item.id and piece.state = 'delivered')
    where id = any({packed.contents.map(parcel => parcel.item_id)})
    """)
  shipment
}

pub fn shipped_in(edit tx: Tx, party: Party, delivery_id: Int) -> List<Parcel> {
  tx.all<Parcel>("""
    select item_id, count(*) as quantity from {access.pieces(party)}
    where delivery_id = {delivery_id} group by item_id order by item_id
    """)
}
