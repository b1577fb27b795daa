// No route should send these statements. They show that the database would refuse one that did.
import keys { KeyChecks }
import sql
import server/scenarios
import server/test_db
import ./scene { new_couple, new_product, with_server }

with scenarios
with Keys, KeyChecks = scene.fake_keys()

// Sends the statements in one transaction, and returns "saved" or why it wasn't.
fn outcome(statements: [sql.Statement]) -> Text {
  with db.Pool = db.new_pool(), db.Db = test_db.of_scene() {
    db.transaction(tx => {
      for statement in statements { tx.execute(statement) }
    }) catch e {
      return "{e.detail()}"
    }
  }

  "saved"
}

// Each case names its rule, so that another rule can't hide that this one is gone.
fn expect_refused(rule: Str, statements: [sql.Statement]) {
  reason = outcome(statements)
  expect reason.contains(rule)
}

test "the database won't lose a piece or its giver" {
  with_server(() => {
    ann = new_couple("ann")
    plates = ann.want(new_product("plate"), 8, set_size: 4)
    for giver in ["May", "Ben"] { _ = ann.buy(plates, 1, giver) }

    expect_refused("piece_is_kept", ["delete from piece where id = 1"])
    expect_refused("piece_state_check", ["update piece set state = 'lost' where id = 1"])
    expect_refused("piece_check", ["update piece set state = 'delivered' where id = 1"])
    expect_refused("piece_keeps_its_giver", [
      "update piece set state = 'held', gift_id = 3 - gift_id",
    ])
    expect_refused("piece_keeps_its_giver", ["update piece set state = 'held', price_cents = 0"])
    expect_refused("exchange_gives_a_piece", ["update piece set state = 'exchanged' where id = 1"])
    expect_refused("exchange_keeps_the_giver", [
      """
        insert into piece (registry_id, item_id, gift_id, price_cents, state, exchanged_from)
        values (1, 1, 2, 0, 'on_order', 1)
        """,
    ])
    expect_refused("gift_is_final", ["update gift set giver = 'Nobody'"])
    expect_refused("gift_has_its_pieces", [
      "insert into gift (registry_id, item_id, quantity, giver, message) values (1, 1, 1, 'Jo', '')",
    ])
    expect outcome(["update piece set state = 'refunded' where id = 1"]) == "saved"
    expect_refused("piece_moves_in_order", ["update piece set state = 'held' where id = 1"])
  })
}

fn add_gift(item_id: Int) -> sql.Statement {
  """
    insert into gift (id, registry_id, item_id, quantity, giver, message)
    values (9, 1, {item_id}, 1, 'Jo', '')
    """
}

fn add_piece(
  gift_id: Int,
  item_id: Int,
  state: Str = "on_order",
  exchanged_from: Int? = none,
) -> sql.Statement {
  """
    insert into piece (registry_id, item_id, gift_id, price_cents, state, exchanged_from)
    values (1, {item_id}, {gift_id}, 1000, {state}, {exchanged_from})
    """
}

test "the database won't add a piece that nobody bought, or put one on another registry's item" {
  with_server(() => {
    (ann, plate) = (new_couple("ann"), new_product("plate"))
    (plates, cups) = (ann.want(plate, 8, set_size: 4), ann.want(new_product("cup"), 8, set_size: 4))
    bos = new_couple("bo").want(plate, 8, set_size: 4)
    _ = ann.buy(plates, 1)

    expect_refused("gift_has_just_its_pieces", [add_piece(gift_id: 1, plates)])
    expect_refused("gift_is_for_own_item", [add_gift(bos), add_piece(gift_id: 9, bos)])
    expect_refused("piece_is_for_own_item", [
      "update piece set state = 'exchanged'",
      add_piece(gift_id: 1, bos, exchanged_from: 1),
    ])
    expect_refused("piece_is_what_was_bought", [add_gift(plates), add_piece(gift_id: 9, cups)])
    expect_refused("piece_starts_on_order", [
      add_gift(cups),
      add_piece(gift_id: 9, cups, "refunded"),
    ])
    expect_refused("item_keeps_its_product", ["update item set product_id = 2 where id = {bos}"])
    expect outcome([add_gift(cups), add_piece(gift_id: 9, cups)]) == "saved"
  })
}
