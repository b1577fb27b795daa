// Pieces and spares that were broken in the store, or were counted in and never came.
part of pieces

// Why a piece that was counted in isn't in the store. One that was miscounted never came.
pub type Loss = broken | miscounted

// `piece_id` is none for a spare.
data Lost is Row { product_id: Int, piece_id: Int? }

fn record_loss(edit tx: Tx, staff: Employee, loss: Loss, lost: sql.Rows<Lost>) {
  match loss {
    :broken => tx.execute("""
      insert into {access.breakages_for_staff(staff)} (product_id, piece_id)
      select product_id, piece_id from {lost} lost
      """)
    :miscounted => tx.execute("""
      insert into {access.miscounts_for_staff(staff)} (product_id, piece_id)
      select product_id, piece_id from {lost} lost
      """)
  }
}

// A lost piece goes back on order, as its own replacement. So it keeps its giver and its price, and
// the couple aren't charged.
pub fn replace_lost(edit tx: Tx, clerk: Clerk, ids: PieceIds, loss: Loss) -> List<Shelving> {
  lost = pick(edit tx, clerk.party, ids)
  if lost.any(piece => piece.state != :held) {
    fail match loss {
      :broken =>
        error.conflict("only a piece that's held can be broken in the store", code: "not_held")
      :miscounted => error.conflict("only a piece that's held can be miscounted", code: "not_held")
    }
  }

  record_loss(edit tx, clerk.staff, loss, """
    select product_id, piece.id as piece_id
    from {access.pieces(clerk.party)} join {access.items(clerk.party)} on item.id = item_id
    where piece.id = any({ids})
    """)
  recorded: sql.Assign<Pieces, sql.Everyone> = match loss {
    :broken => "times_broken = times_broken + 1"
    :miscounted => """
      last_miscount_id = (
        select max(miscount.id) from {access.miscounts_for_staff(clerk.staff)}
        where miscount.piece_id = piece.id)
      """
  }

  tx.execute(
    "update {access.pieces_to_change()} set state = 'on_order', {recorded} where id = any({ids})"
  )
  products_of(lost).map(product_id => share_out(edit tx, product_id, added: 0))
}

// Returns how many are still spare.
pub fn lose_spares(
  edit tx: Tx,
  staff: Employee,
  product_id: Int,
  quantity: Size,
  loss: Loss,
) -> Int {
  left = count_spare(edit tx, product_id) - quantity
  if left < 0 {
    fail error.conflict("there aren't that many spare", code: "not_spare")
  }

  set_spare(edit tx, product_id, left)
  record_loss(edit tx, staff, loss, """
    select {product_id} as product_id, null::int8 as piece_id from generate_series(1, {quantity})
    """)
  left
}
