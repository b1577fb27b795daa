// A piece is one plate or glass that somebody paid for. This is the only module that changes
// pieces, and the database refuses a change that would lose one or its giver.
import error
import json { Json }
import sql { Row }
import server/db { Tx }
import server/row
import ./access { Party }

pub type State = on_order | held | delivered | exchanged | refunded
pub State is Json
pub State is Row

// Returns how many of an item's pieces the couple have or are going to get.
pub fn count_bought(edit tx: Tx, party: Party, item_id: Int) -> Int {
  row.required(tx.one<Int>("""
    select count(*) from {access.pieces(party)}
    where item_id = {item_id} and state in ('on_order', 'held', 'delivered')
    """))
}

// An item that has room for some more pieces, at today's price.
pub check Opening { registry_id: Int, item_id: Int, price_cents: Int, quantity: Int }

data Listing is Row { wanted: Int, price_cents: Int }

pub fn find_opening(edit tx: Tx, party: Party, item_id: Int, quantity: Int) -> Opening {
  listing = tx.one<Listing>("""
    select wanted, price_cents
    from {access.items(party)} join {access.products()} on product.id = product_id
    where item.id = {item_id}
    """)
    else fail error.not_found("that item isn't on this registry")

  if quantity > listing.wanted - count_bought(edit tx, party, item_id) {
    fail error.conflict("that's more than the couple still want", code: "not_wanted")
  }

  Opening {
    registry_id: party.registry.id.value,
    item_id,
    price_cents: listing.price_cents,
    quantity,
  }
}

// Fills the opening with a gift's pieces.
pub fn order(edit tx: Tx, opening: Opening, gift_id: Int) {
  tx.execute("""
    insert into {access.every_piece()} (registry_id, item_id, gift_id, price_cents, state)
    select {opening.registry_id}, {opening.item_id}, {gift_id}, {opening.price_cents}, 'on_order'
    from generate_series(1, {opening.quantity})
    """)
}
