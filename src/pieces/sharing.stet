// Shares out a product's spares, as src/assignment.stet decides. A spare is a piece in the store
// that isn't held for anyone. Every change that adds spares or orders ends by sharing them out, so
// that there are never both for one product.
part of pieces

pub data Assigned is Json { registry_id: Int, item_id: Int, quantity: Int }

// Tells staff whose shelves one product's pieces go on, and how many are then spare.
pub data Shelving is Json { product_id: Int, assigned: List<Assigned>, spare: Int }

pub fn share_out(edit tx: Tx, product_id: Int, added: Size) -> Shelving {
  supply = count_spare(edit tx, product_id) + added
  if supply == 0 { return Shelving { product_id, assigned: [], spare: 0 } }

  waiting = find_waiting(edit tx, product_id)
  shares = assignment.assign(waiting.map(item => item.tally), supply)
  var assigned = List<Assigned>()
  for at, item in waiting {
    if shares[at] == 0 { continue }
    assigned.push(Assigned {
      registry_id: item.registry_id,
      item_id: item.id,
      quantity: shares[at],
    })
  }

  arrived = oldest(
    assigned.map(each => Parcel { item_id: each.item_id, quantity: each.quantity }),
    :on_order,
  )
  tx.execute("update {arrived} set state = 'held'")
  left = supply - shares.sum()
  set_spare(edit tx, product_id, left)
  Shelving { product_id, assigned, spare: left }
}

// Returns the items that have this product on order, the earliest deadline first.
fn find_waiting(edit tx: Tx, product_id: Int) -> List<ItemTally> {
  items = access.all_items()
    .where("product_id = {product_id}")
    .where(
      "exists (select 1 from {access.all_pieces()} where piece.item_id = item.id and piece.state = 'on_order')"
    )
  tx.all<ItemTally>("""
    select waiting.* from {tallies(items)} waiting
      join {access.all_registries()} on registry.id = registry_id
    order by deadline_on, waiting.id
    """)
}

fn count_spare(edit tx: Tx, product_id: Int) -> Size {
  error.found(tx.one<Size>("select spare from {access.products()} where id = {product_id}"))
}

fn set_spare(edit tx: Tx, product_id: Int, spare: Int) {
  tx.execute("update {access.spares_to_change()} set spare = {spare} where id = {product_id}")
}
