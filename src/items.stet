// A registry's items. Each is a product that the couple want, with how many make a set.
import error
import json { Json }
import sql { Row }
import server/db { Tx }
import server/http { Created }
import server/row
import server/verbs { Verbs }
import ./access { Couple, Login, Party }
import ./calendar
import ./catalog { Product }
import ./offers { Deal }
import ./pieces
import ./sets { Count, SetSize, Tally }

pub fn add_routes(edit router: http.Router<Login>) {
  router.change("POST /registries/:registry_id/items", add_item)
  router.change("PATCH /registries/:registry_id/items/:item_id", change_item)
  router.query("GET /registries/:registry_id/items", list_items)
  router.change("PUT /registries/:registry_id/items/:item_id/consent", give_consent)
  router.change("DELETE /registries/:registry_id/items/:item_id/consent", withdraw_consent)
}

const max_items = 500

data NewItem is Json { product_id: Int, wanted: Count, set_size: SetSize }

data Item is Json, Row {
  id: Int,
  product_id: Int,
  wanted: Count,
  set_size: SetSize,
  consent: SetSize?,
}

fn add_item(couple: Couple, edit tx: Tx, new: NewItem) -> Created<Item> {
  if tx.find<Product>(access.products(), new.product_id) is none {
    fail error.bad_request("product_id isn't in the catalog")
  }

  items = access.items_for_couple(couple)
  if row.required(tx.one<Int>("select count(*) from {items}")) >= max_items {
    fail error.conflict("a registry can have at most 500 items", code: "too_many_items")
  }

  check_quota(edit tx, couple.party, more: new.wanted)
  added = tx.execute_one<Item>("""
    insert into {items} (registry_id, product_id, wanted, set_size)
    values ({couple.party.registry.id}, {new.product_id}, {new.wanted}, {new.set_size})
    on conflict (registry_id, product_id) do nothing returning *
    """)
  Created(added else fail error.conflict("that product is already listed", code: "already_listed"))
}

fn check_quota(edit tx: Tx, party: Party, more: Int) {
  wanted = tx.one<Int>("select coalesce(sum(wanted), 0)::int8 from {access.items(party)}")
  if row.required(wanted) + more > sets.max_pieces {
    fail error.conflict("a registry can want at most 20,000 pieces", code: "too_many_pieces")
  }
}

data Choices is Json { wanted: Count, set_size: SetSize }

fn change_item(couple: Couple, edit tx: Tx, item_id: Int, patch: http.Patch<Choices>) -> Item {
  items = access.items_for_couple(couple)
  item = error.found(tx.find<Item>(items, item_id))
  choices = patch.applied_to(Choices { wanted: item.wanted, set_size: item.set_size })
  if choices.wanted < pieces.count_bought(edit tx, couple.party, item_id) {
    fail error.conflict("guests have already bought more than that", code: "already_bought")
  }

  check_quota(edit tx, couple.party, more: choices.wanted - item.wanted)

  // Six of eight isn't the same thing to agree to as six of twelve.
  consent = if choices.set_size == item.set_size { item.consent } else { none }
  changed = Item { ..item, wanted: choices.wanted, set_size: choices.set_size, consent }
  tx.save(items, item, changed)
  changed
}

// The couple will take an incomplete set, if it has at least this many pieces.
data Consent is Json { at_least: SetSize }

fn give_consent(couple: Couple, edit tx: Tx, item_id: Int, consent: Consent) -> Item {
  items = access.items_for_couple(couple)
  item = error.found(tx.find<Item>(items, item_id))
  if consent.at_least >= item.set_size {
    fail error.bad_request("at_least must be less than the set's size")
  }

  changed = Item { ..item, consent: consent.at_least }
  tx.save(items, item, changed)
  changed
}

fn withdraw_consent(couple: Couple, edit tx: Tx, item_id: Int) {
  tx.must_change("update {access.items_for_couple(couple)} set consent = null where id = {item_id}")
}

// Has each item that a finishing names want what the deal leaves it, and ends its consent.
pub fn settle(edit tx: Tx, couple: Couple, deal: Deal) {
  for line in deal.finished {
    want_afresh(edit tx, couple, line.item_id, line.wanted_if_finished())
  }

  for line in deal.traded {
    want_afresh(edit tx, couple, line.item_id, line.wanted_if_traded())
  }
}

fn want_afresh(edit tx: Tx, couple: Couple, item_id: Int, wanted: Int) {
  tx.must_change("""
    update {access.items_for_couple(couple)} set wanted = {wanted}, consent = null
    where id = {item_id}
    """)
}

data ItemView is Json {
  id: Int,
  product_id: Int,
  name: Text,
  price_cents: Int,
  wanted: Int,
  set_size: SetSize,
  consent: SetSize?,
  on_order: Count,
  held: Count,
  delivered: Count,
  exchanged: Int,
  refunded: Int,
  ready: Count = 0,  // how many of the held pieces would ship today
}

ItemView is Row { skip ready }

data ItemList is Json { items: List<ItemView> }

fn list_items(party: Party, edit tx: Tx) -> ItemList {
  var items = tx.all<ItemView>("""
    select item.*, name, price_cents, counted.*
    from {access.items(party)} join {access.products()} on product.id = product_id, lateral (
      select count(*) filter (where state = 'on_order') as on_order,
        count(*) filter (where state = 'held') as held,
        count(*) filter (where state = 'delivered') as delivered,
        count(*) filter (where state = 'exchanged') as exchanged,
        count(*) filter (where state = 'refunded') as refunded
      from {access.pieces(party)} where item_id = item.id) counted
    order by item.id
    """)

  is_due = party.registry.is_due_on(calendar.today())
  for edit item in items {
    tally = Tally {
      set_size: item.set_size,
      on_order: item.on_order,
      held: item.held,
      delivered: item.delivered,
    }

    item.ready = sets.ready(tally, item.consent, is_due)
  }

  ItemList { items }
}
