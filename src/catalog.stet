// The products that a registry can ask for.
import error
import json { Json }
import sql { Row }
import server/db { Page, Tx }
import server/http { Created }
import server/owned
import server/row_ids { Id }
import server/verbs { Verbs }
import ./access { Employee, Login, Products, User }

pub fn add_routes(edit router: http.Router<Login>) {
  router.change("POST /products", add_product)
  router.change("PATCH /products/:product_id", change_product)
  router.query("GET /products", list_products)
}

type Sku = Text where it.char_count() <= 64 and not it.is_blank(), "must have 1 to 64 characters"
type Name = Text where it.char_count() <= 200 and not it.is_blank(), "must have 1 to 200 characters"
pub type Price = Int where 0 <= it <= 100_000_000

// How much of the holding room one piece takes, in whatever unit the store measures its room.
pub type ShelfSpace = Int where 1 <= it <= 1_000_000

data NewProduct is Json { sku: Sku, name: Name, price_cents: Price, shelf_space: ShelfSpace = 1 }

// An older build may have stored a blank `sku` or `name`.
pub data Product is Json, Row {
  id: Id<Products>,
  sku: Text,
  name: Text,
  price_cents: Price,
  shelf_space: ShelfSpace,
}

fn add_product(staff: Employee, edit tx: Tx, new: NewProduct) -> Created<Product> {
  added = tx.execute_one<Product>("""
    insert into {access.products_for_staff(staff)} (sku, name, price_cents, shelf_space)
    values ({new.sku}, {new.name}, {new.price_cents}, {new.shelf_space})
    on conflict (sku) do nothing returning *
    """)
  Created(added else fail error.conflict("another product has that SKU", code: "sku_taken"))
}

// `name` is none unless it's sent, so that a stored blank doesn't stop a change of price.
data Details { name: Name?, price_cents: Price, shelf_space: ShelfSpace }
Details is Json { null_is_none = false }

// A piece that's already bought keeps the price that was paid for it.
fn change_product(
  staff: Employee,
  edit tx: Tx,
  product_id: Int,
  patch: http.Patch<Details>,
) -> Product {
  products = access.products_for_staff(staff)
  was = error.found(tx.find<Product>(products, product_id))
  Details { name, price_cents, shelf_space } = patch.applied_to(Details {
    name: none,
    price_cents: was.price_cents,
    shelf_space: was.shelf_space,
  })

  product = Product { ..was, name: name else was.name, price_cents, shelf_space }
  tx.save(products, was, product)
  product
}

fn list_products(_: User, edit tx: Tx, paging: owned.Wanted<100>) -> Page<Product> {
  tx.page<Product>(access.products(), "id", paging.page())
}
