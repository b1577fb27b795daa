// Staff record what guests buy, and the couple see who gave each piece.
import error
import json { Json }
import sql { Row }
import server/db { Page, Tx }
import server/http { Created }
import server/owned
import server/row
import server/row_ids { Id }
import server/verbs { Verbs }
import ./access { Clerk, Couple, Gifts, Login, Party }
import ./offers { Line }
import ./pieces { Shelving, State }
import ./sets

pub fn add_routes(edit router: http.Router<Login>) {
  router.change("POST /registries/:registry_id/gifts", record_purchase)
  router.change("PATCH /registries/:registry_id/gifts/:gift_id", correct_giver)
  router.query("GET /registries/:registry_id/gifts", list_gifts)
  router.query("GET /registries/:registry_id/pieces", list_pieces)
}

type Quantity = Int where 1 <= it <= sets.max_wanted
type Giver = Text where it.char_count() <= 200 and not it.is_blank(), "must be 1 to 200 characters"
type Message = Text where it.char_count() <= 1000

data Purchase is Json { item_id: Int, quantity: Quantity, giver: Giver, message: Message = "" }
data Recorded is Json { id: Int, shelving: Shelving }

fn record_purchase(clerk: Clerk, edit tx: Tx, new: Purchase) -> Created<Recorded> {
  opening = pieces.find_opening(edit tx, clerk.party, new.item_id, new.quantity)
  id = row.required(tx.execute_one<Int>("""
    insert into {access.gifts_for_clerk(clerk)} (registry_id, item_id, quantity, giver, message)
    values ({clerk.party.registry.id}, {new.item_id}, {new.quantity}, {new.giver}, {new.message})
    returning id
    """))
  Created(Recorded { id, shelving: pieces.order(edit tx, opening, id) })
}

// Adds a gift from the couple themselves, of what each of these items lacks.
pub fn add_own(edit tx: Tx, couple: Couple, finishing_id: Int, finished: [Line]) {
  registry = couple.party.registry
  for line in finished {
    tx.execute("""
      insert into {access.gifts_for_couple(couple)}
        (registry_id, item_id, quantity, giver, message, finishing_id)
      values ({registry.id}, {line.item_id}, {line.lacks()}, {registry.names}, '', {finishing_id})
      """)
  }
}

data Gift is Json, Row {
  id: Id<Gifts>,
  item_id: Int,
  quantity: Int,
  giver: Text,
  former_givers: List<Text>,  // oldest first
  message: Text,
  bought_at: Moment,
  finishing_id: Int?,
}

data Correction { giver: Giver? }
Correction is Json { null_is_none = false }

// A piece shows its gift's giver, so this corrects them all.
fn correct_giver(clerk: Clerk, edit tx: Tx, gift_id: Int, patch: http.Patch<Correction>) -> Gift {
  gifts = access.gifts_for_clerk(clerk)
  was = error.found(tx.find<Gift>(gifts, gift_id))
  giver = patch.applied_to(Correction { giver: none }).giver else was.giver
  if giver == was.giver { return was }

  gift = Gift { ..was, giver, former_givers: was.former_givers + [was.giver] }
  tx.save(gifts, was, gift)
  gift
}

fn list_gifts(party: Party, edit tx: Tx, paging: owned.Wanted<100>) -> Page<Gift> {
  tx.page<Gift>(access.gifts(party), "id", paging.page())
}

data Piece is Json, Row {
  id: Int,
  item_id: Int,
  state: State,
  gift_id: Int,
  giver: Text,
  price_cents: Int,
  times_broken: Int,
  exchanged_from: Int?,
  traded_in: Int?,  // the id of a finishing
  delivery_id: Int?,
}

data Filter is http.Query { item_id: Int? = none, state: State? = none }

fn list_pieces(
  party: Party,
  edit tx: Tx,
  filter: Filter,
  paging: owned.Wanted<1000>,
) -> Page<Piece> {
  var rows: sql.Rows<Piece> = """
    select piece.*, giver
    from {access.pieces(party)} join {access.gifts(party)} on gift.id = gift_id
    """
  if filter.item_id is some(item_id) { rows = rows.where("item_id = {item_id}") }
  if filter.state is some(state) { rows = rows.where("state = {state}") }
  tx.page<Piece>(rows, "id", paging.page())
}
