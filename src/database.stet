// The tables, and the rules that the database keeps about them.
import server/db
import server/idempotency_sql

pub type Migrations {}

// At startup the server runs any of these that it hasn't run before. To change a table, add a step
// at the end, and never edit one that has run.
pub Migrations is db.Schema {
  steps = [
    // Another app has another id, so neither starts on the other's database. Only change it if you
    // copy this project to begin a new app.
    db.app_id("9284a7b72c455ed8"),
    idempotency_sql.create_table,
    db.step(
      "create_account",
      """
        create table account (
          id bigserial primary key,
          name text not null,
          role text not null,
          token_hash bytea unique);
        insert into account (name, role) values ('admin', 'staff')
        """,
    ),
    db.step(
      "create_product",
      """
        create table product (
          id bigserial primary key,
          sku text not null unique,
          name text not null,
          price_cents bigint not null check (price_cents >= 0),
          shelf_space bigint not null check (shelf_space > 0))
        """,
    ),
    db.step(
      "create_registry",
      """
        create table registry (
          id bigserial primary key,
          couple_id bigint not null references account,
          names text not null,
          address text not null,
          wedding_on date not null,
          deadline_on date not null check (deadline_on > wedding_on));
        create index registry_by_couple on registry (couple_id, id)
        """,
    ),
    db.step(
      "create_item",
      """
        create table item (
          id bigserial primary key,
          registry_id bigint not null references registry,
          product_id bigint not null references product,
          wanted bigint not null check (wanted >= 0),
          set_size bigint not null check (set_size > 0),
          unique (registry_id, product_id));
        create index item_by_product on item (product_id)
        """,
    ),
  ]
}
