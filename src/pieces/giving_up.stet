// Pieces that a couple give up, by an exchange, a refund or a finishing's trade, and those that
// they get in their place.
part of pieces

// Swaps each piece for one of another item, which comes from the same gift.
pub fn exchange(edit tx: Tx, clerk: Clerk, ids: PieceIds, item_id: Int) -> List<Shelving> {
  picked = pick(edit tx, clerk.party, ids)
  if picked.any(piece => piece.item_id == item_id) {
    fail error.bad_request("a piece can't be exchanged for the same item")
  }

  var shelving = give_up(edit tx, ids, picked, :exchanged)
  opening = find_opening(edit tx, clerk.party, item_id, ids.size)
  tx.execute("""
    insert into {access.pieces_to_change()}
      (registry_id, item_id, gift_id, price_cents, state, exchanged_from)
    select registry_id, {item_id}, gift_id, {opening.price_cents}, 'on_order', id
    from {access.pieces(clerk.party)} where id = any({ids}) order by id
    """)
  shelving.push(share_out(edit tx, opening.product_id, added: 0))
  shelving
}

pub fn refund(edit tx: Tx, clerk: Clerk, ids: PieceIds) -> List<Shelving> {
  picked = pick(edit tx, clerk.party, ids)
  give_up(edit tx, ids, picked, :refunded)
}

fn give_up(edit tx: Tx, ids: [Int], picked: [Picked], outcome: State) -> List<Shelving> {
  if picked.any(piece => piece.state is not :on_order | :held) {
    fail error.conflict("a piece is already delivered, exchanged or refunded", code: "settled")
  }

  tx.execute("update {access.pieces_to_change()} set state = {outcome} where id = any({ids})")
  reshelve(edit tx, given_up: picked, ordered_products: [])
}

// Pieces that were held until they were given up can go to another couple. Shares out those, and
// any spares of the products that were just ordered, in product order.
fn reshelve(edit tx: Tx, given_up: [Picked], ordered_products: [Int]) -> List<Shelving> {
  freed = given_up.filter(piece => piece.state == :held)
  (products_of(freed) + ordered_products).sorted().map(product_id => {
    share_out(edit tx, product_id, added: freed.count(piece => piece.product_id == product_id))
  })
}

// ## Finishing short sets

// Returns each of the registry's items, in order. A trade gives up the pieces that are on order
// before those that are held, and the latest of each first.
pub fn offer_lines(edit tx: Tx, party: Party) -> List<Line> {
  tx.all<Line>("""
    select item.id as item_id, product_id, wanted, set_size, price_cents, counted.*, traded.*
    from {access.items(party)} join {access.products()} on product.id = product_id,
      lateral (
        select count(*) as bought from {access.all_pieces()}
        where item_id = item.id and state in ('on_order', 'held', 'delivered')) counted,
      lateral (
        select coalesce(array_agg(odd.id), array[]::int8[]) as trade_ids,
          coalesce(sum(odd.price_cents), 0)::int8 as paid_cents
        from (
          select piece.id, piece.price_cents from {access.all_pieces()}
          where item_id = item.id and state in ('on_order', 'held')
          order by state = 'held', piece.id desc limit counted.bought % item.set_size) odd) traded
    order by item.id
    """)
}

// Refunds the traded pieces, and orders those of the finishing's gifts. Returns the shelving in
// product order.
pub fn carry_out_deal(
  edit tx: Tx,
  couple: Couple,
  finishing_id: Int,
  deal: Deal,
) -> List<Shelving> {
  ids = deal.traded.flat_map(line => line.trade_ids)
  traded = look_up(edit tx, couple.party, ids)
  tx.execute("""
    update {access.pieces_to_change()} set state = 'refunded', traded_in = {finishing_id}
    where id = any({ids})
    """)

  for line in deal.finished {
    tx.execute("""
      insert into {access.pieces_to_change()} (registry_id, item_id, gift_id, price_cents, state)
      select registry_id, item_id, id, {line.finishing_price()}, 'on_order'
      from {access.gifts(couple.party)}, generate_series(1, quantity)
      where finishing_id = {finishing_id} and item_id = {line.item_id}
      """)
  }

  reshelve(edit tx, given_up: traded, ordered_products: deal.finished.map(line => line.product_id))
}
