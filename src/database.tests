// No route should send these statements. They show that the database would refuse one that did.
import keys { KeyChecks }
import sql
import server/scenarios
import server/test_db
import ./scene { new_couple, new_product, with_server }

with scenarios
with Keys, KeyChecks = scene.fake_keys()

fn is_refused(statement: sql.Statement) -> Bool {
  with db.Pool = db.new_pool(), db.Db = test_db.of_scene() {
    db.transaction(tx => tx.execute(statement)) catch _ { return true }
  }

  false
}

test "the database won't lose a piece or its giver" {
  with_server(() => {
    ann = new_couple("ann")
    plates = ann.want(new_product("plate"), 8, set_size: 4)
    for giver in ["May", "Ben"] { _ = ann.buy(plates, 1, giver) }

    expect is_refused("delete from piece where id = 1")
    expect is_refused("update piece set state = 'lost' where id = 1")
    expect is_refused("update piece set state = 'delivered' where id = 1")
    expect is_refused("update piece set state = 'held', gift_id = 3 - gift_id")
    expect is_refused("update piece set state = 'held', price_cents = 0")
    expect is_refused("update piece set state = 'exchanged' where id = 1")
    expect is_refused("""
      insert into piece (registry_id, item_id, gift_id, price_cents, state, exchanged_from)
      values (1, 1, 2, 0, 'on_order', 1)
      """)
    expect is_refused("update gift set giver = 'Nobody'")
    expect is_refused(
      "insert into gift (registry_id, item_id, quantity, giver, message) values (1, 1, 1, 'Jo', '')"
    )
    expect not is_refused("update piece set state = 'refunded' where id = 1")
    expect is_refused("update piece set state = 'held' where id = 1")
  })
}
