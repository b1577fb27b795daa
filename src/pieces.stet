// A piece is one plate or glass that somebody paid for. This is the only module that changes
// pieces, and the database refuses a change that would lose one or its giver.
//
// Each kind of change has a file in src/pieces/, and this one has what they share. They're parts
// and not modules, so that package.stet's limits still name one module, and helpers that can change
// any piece or spare, such as `oldest` and `set_spare`, stay private.
part pieces/ordering, pieces/sharing, pieces/losses, pieces/giving_up, pieces/shipping

import error
import json { Json }
import sql { Row }
import time { Date }
import server/db { Tx }
import server/row
import ./access { Clerk, Couple, Employee, Items, Party, Pieces }
import ./assignment
import ./loads { Parcel, Shipment, Van }
import ./offers { Deal, Line }
import ./sets { ItemTally }

pub type State = on_order | held | delivered | exchanged | refunded
pub State is Json
pub State is Row

pub fn tallies(items: sql.Rows<Items>) -> sql.Rows<ItemTally> {
  """
    select item.*, counted.* from {items}, lateral (
      select count(*) filter (where state = 'on_order') as on_order,
        count(*) filter (where state = 'held') as held,
        count(*) filter (where state = 'delivered') as delivered
      from {access.all_pieces()} where item_id = item.id) counted
    """
}

// Returns that many of each item's pieces in `state`, the earliest ordered first.
fn oldest(parcels: [Parcel], state: State) -> sql.Writable<Pieces, sql.Everyone> {
  (item_ids, quantities) = (parcels.map(each => each.item_id), parcels.map(each => each.quantity))
  access.pieces_to_change().where("""
    id = any(array(
      select chosen.id
      from unnest({item_ids}::int8[], {quantities}::int8[]) as parcel (item_id, quantity), lateral (
        select other.id from {access.all_pieces()} other
        where other.item_id = parcel.item_id and other.state = {state}
        order by other.id limit parcel.quantity) chosen))
    """)
}

// Returns how many of an item's pieces the couple have or are going to get.
pub fn count_bought(edit tx: Tx, party: Party, item_id: Int) -> Int {
  row.required(tx.one<Int>("""
    select count(*) from {access.pieces(party)}
    where item_id = {item_id} and state in ('on_order', 'held', 'delivered')
    """))
}

// ## Pieces that staff pick out

pub type PieceIds = List<Int> where 1 <= it.size <= 1000, "must list 1 to 1000 pieces"

data Picked is Row { item_id: Int, product_id: Int, state: State }

fn pick(edit tx: Tx, party: Party, ids: PieceIds) -> List<Picked> {
  if Set.of(ids).size != ids.size { fail error.bad_request("a piece is listed twice") }
  picked = look_up(edit tx, party, ids)
  if picked.size != ids.size { fail error.not_found("a piece isn't on this registry") }
  picked
}

fn look_up(edit tx: Tx, party: Party, ids: [Int]) -> List<Picked> {
  tx.all<Picked>("""
    select item_id, product_id, state
    from {access.pieces(party)} join {access.items(party)} on item.id = item_id
    where piece.id = any({ids})
    """)
}

// Sorted, so that every transaction locks them in the same order.
fn products_of(picked: [Picked]) -> List<Int> {
  Set.of(picked.map(piece => piece.product_id)).keys().sorted()
}
