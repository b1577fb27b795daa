// Orders the pieces that a guest buys.
part of pieces

// An item that has room for some more pieces, at today's price.
pub check Opening {
  registry_id: Int,
  item_id: Int,
  product_id: Int,
  price_cents: Int,
  quantity: Int,
}

data Listing is Row { product_id: Int, wanted: Int, price_cents: Int }

pub fn find_opening(edit tx: Tx, party: Party, item_id: Int, quantity: Int) -> Opening {
  listing = tx.one<Listing>("""
    select product_id, wanted, price_cents
    from {access.items(party)} join {access.products()} on product.id = product_id
    where item.id = {item_id}
    """)
    else fail error.not_found("that item isn't on this registry")

  if quantity > listing.wanted - count_bought(edit tx, party, item_id) {
    fail error.conflict("that's more than the couple still want", code: "not_wanted")
  }

  Opening {
    registry_id: party.registry.id.value,
    item_id,
    product_id: listing.product_id,
    price_cents: listing.price_cents,
    quantity,
  }
}

// Fills the opening with a gift's pieces.
pub fn order(edit tx: Tx, opening: Opening, gift_id: Int) -> Shelving {
  tx.execute("""
    insert into {access.pieces_to_change()} (registry_id, item_id, gift_id, price_cents, state)
    select {opening.registry_id}, {opening.item_id}, {gift_id}, {opening.price_cents}, 'on_order'
    from generate_series(1, {opening.quantity})
    """)
  share_out(edit tx, opening.product_id, added: 0)
}
