// A piece is one plate or glass that somebody paid for. This is the only module that changes
// pieces, and the database refuses a change that would lose one or its giver.
import error
import json { Json }
import sql { Row }
import server/db { Tx }
import server/row
import ./access { Items, Party }
import ./assignment
import ./sets { Tally }

pub type State = on_order | held | delivered | exchanged | refunded
pub State is Json
pub State is Row

pub data ItemTally is Row { id: Int, registry_id: Int, product_id: Int, tally: Tally }

pub fn tallies(items: sql.Rows<Items>) -> sql.Rows<ItemTally> {
  """
    select item.*, counted.* from {items}, lateral (
      select count(*) filter (where state = 'on_order') as on_order,
        count(*) filter (where state = 'held') as held,
        count(*) filter (where state = 'delivered') as delivered
      from {access.all_pieces()} where item_id = item.id) counted
    """
}

// Returns how many of an item's pieces the couple have or are going to get.
pub fn count_bought(edit tx: Tx, party: Party, item_id: Int) -> Int {
  row.required(tx.one<Int>("""
    select count(*) from {access.pieces(party)}
    where item_id = {item_id} and state in ('on_order', 'held', 'delivered')
    """))
}

// An item that has room for some more pieces, at today's price.
pub check Opening {
  registry_id: Int,
  item_id: Int,
  product_id: Int,
  price_cents: Int,
  quantity: Int,
}

data Listing is Row { product_id: Int, wanted: Int, price_cents: Int }

pub fn find_opening(edit tx: Tx, party: Party, item_id: Int, quantity: Int) -> Opening {
  listing = tx.one<Listing>("""
    select product_id, wanted, price_cents
    from {access.items(party)} join {access.products()} on product.id = product_id
    where item.id = {item_id}
    """)
    else fail error.not_found("that item isn't on this registry")

  if quantity > listing.wanted - count_bought(edit tx, party, item_id) {
    fail error.conflict("that's more than the couple still want", code: "not_wanted")
  }

  Opening {
    registry_id: party.registry.id.value,
    item_id,
    product_id: listing.product_id,
    price_cents: listing.price_cents,
    quantity,
  }
}

// Fills the opening with a gift's pieces.
pub fn order(edit tx: Tx, opening: Opening, gift_id: Int) -> Shelving {
  tx.execute("""
    insert into {access.pieces_to_change()} (registry_id, item_id, gift_id, price_cents, state)
    select {opening.registry_id}, {opening.item_id}, {gift_id}, {opening.price_cents}, 'on_order'
    from generate_series(1, {opening.quantity})
    """)
  share_out(edit tx, opening.product_id, added: 0)
}

// ## Sharing out
// A spare is a piece in the store that isn't held for anyone. Every change that adds spares or
// orders ends by sharing them out, so that there are never both for one product.

pub data Assigned is Json { registry_id: Int, item_id: Int, quantity: Int }

// Tells staff whose shelves one product's pieces go on, and how many are then spare.
pub data Shelving is Json { product_id: Int, assigned: List<Assigned>, spare: Int }

pub fn share_out(edit tx: Tx, product_id: Int, added: Size) -> Shelving {
  spare = tx.one<Size>("select spare from {access.products()} where id = {product_id}")
  supply = error.found(spare) + added
  if supply == 0 { return Shelving { product_id, assigned: [], spare: 0 } }

  waiting = find_waiting(edit tx, product_id)
  shares = assignment.assign(waiting.map(item => item.tally), supply)
  var assigned = List<Assigned>()
  for at, item in waiting {
    if shares[at] == 0 { continue }
    assigned.push(Assigned {
      registry_id: item.registry_id,
      item_id: item.id,
      quantity: shares[at],
    })
  }

  hold_oldest(edit tx, assigned)
  left = supply - shares.sum()
  tx.execute("update {access.spares_to_change()} set spare = {left} where id = {product_id}")
  Shelving { product_id, assigned, spare: left }
}

// Returns the items that have this product on order, the earliest deadline first.
fn find_waiting(edit tx: Tx, product_id: Int) -> List<ItemTally> {
  items = access.all_items()
    .where("product_id = {product_id}")
    .where(
      "exists (select 1 from {access.all_pieces()} where piece.item_id = item.id and piece.state = 'on_order')"
    )
  tx.all<ItemTally>("""
    select waiting.* from {tallies(items)} waiting
      join {access.all_registries()} on registry.id = registry_id
    order by deadline_on, waiting.id
    """)
}

fn hold_oldest(edit tx: Tx, assigned: [Assigned]) {
  (item_ids, quantities) = (assigned.map(each => each.item_id), assigned.map(each => each.quantity))
  tx.execute("""
    update {access.pieces_to_change()} set state = 'held' where id = any(array(
      select oldest.id
      from unnest({item_ids}::int8[], {quantities}::int8[]) as share (item_id, quantity), lateral (
        select coming.id from {access.all_pieces()} coming
        where coming.item_id = share.item_id and coming.state = 'on_order'
        order by coming.id limit share.quantity) oldest))
    """)
}
