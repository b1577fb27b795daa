// Staff record what suppliers deliver, and see where a product's pieces are.
import error
import json { Json }
import sql { Row }
import server/db { Tx }
import server/http { Created }
import server/verbs { Verbs }
import ./access { Employee, Login }
import ./pieces { Shelving }

pub fn add_routes(edit router: http.Router<Login>) {
  router.change("POST /products/:product_id/arrivals", record_arrival)
  router.change("POST /products/:product_id/breakages", record_broken_spares)
  router.change("POST /products/:product_id/miscounts", record_miscounted_spares)
  router.query("GET /products/:product_id/stock", show_stock)
}

type Quantity = Int where 1 <= it <= 10_000
data Batch is Json { quantity: Quantity }

fn record_arrival(
  staff: Employee,
  edit tx: Tx,
  product_id: Int,
  batch: Batch,
) -> Created<Shelving> {
  shelving = pieces.share_out(edit tx, product_id, added: batch.quantity)
  tx.execute("""
    insert into {access.arrivals_for_staff(staff)} (product_id, quantity)
    values ({product_id}, {batch.quantity})
    """)
  Created(shelving)
}

data Left is Json { spare: Int }

fn record_broken_spares(
  staff: Employee,
  edit tx: Tx,
  product_id: Int,
  batch: Batch,
) -> Created<Left> {
  Created(Left { spare: pieces.lose_spares(edit tx, staff, product_id, batch.quantity, :broken) })
}

fn record_miscounted_spares(
  staff: Employee,
  edit tx: Tx,
  product_id: Int,
  batch: Batch,
) -> Created<Left> {
  Created(Left {
    spare: pieces.lose_spares(edit tx, staff, product_id, batch.quantity, :miscounted),
  })
}

// `on_order` is what the supplier still has to send. The other counts add up to `arrived`.
data Stock is Json, Row {
  arrived: Int,
  spare: Int,
  on_order: Int,
  held: Int,
  delivered: Int,
  broken: Int,
}

fn show_stock(staff: Employee, edit tx: Tx, product_id: Int) -> Stock {
  error.found(tx.one<Stock>("""
    select spare, counted.*,
      (select coalesce(sum(quantity), 0)::int8 from {access.arrivals_for_staff(staff)}
        where product_id = {product_id})
        - (select count(*) from {access.miscounts_for_staff(staff)}
          where product_id = {product_id}) as arrived,
      (select count(*) from {access.breakages_for_staff(staff)}
        where product_id = {product_id}) as broken
    from {access.products()}, (
      select count(*) filter (where state = 'on_order') as on_order,
        count(*) filter (where state = 'held') as held,
        count(*) filter (where state = 'delivered') as delivered
      from {access.all_items()} join {access.all_pieces()} on item_id = item.id
      where product_id = {product_id}) counted
    where product.id = {product_id}
    """))
}
