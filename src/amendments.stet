// What staff record about pieces that won't be delivered as they are.
import json { Json }
import server/db { Tx }
import server/http { Created }
import server/row
import server/verbs { Verbs }
import ./access { Clerk, Login, Party }
import ./pieces { PieceIds, Shelving }

pub fn add_routes(edit router: http.Router<Login>) {
  router.change("POST /registries/:registry_id/breakages", record_breakage)
  router.change("POST /registries/:registry_id/miscounts", record_miscount)
  router.change("POST /registries/:registry_id/exchanges", record_exchange)
  router.change("POST /registries/:registry_id/refunds", record_refund)
  router.query("GET /registries/:registry_id/credit", show_credit)
}

data Chosen is Json { piece_ids: PieceIds }
data Amended is Json { shelving: List<Shelving> }

fn record_breakage(clerk: Clerk, edit tx: Tx, chosen: Chosen) -> Created<Amended> {
  Created(Amended { shelving: pieces.replace_lost(edit tx, clerk, chosen.piece_ids, :broken) })
}

fn record_miscount(clerk: Clerk, edit tx: Tx, chosen: Chosen) -> Created<Amended> {
  Created(Amended { shelving: pieces.replace_lost(edit tx, clerk, chosen.piece_ids, :miscounted) })
}

data Exchange is Json { piece_ids: PieceIds, item_id: Int }

fn record_exchange(clerk: Clerk, edit tx: Tx, new: Exchange) -> Created<Amended> {
  Created(Amended { shelving: pieces.exchange(edit tx, clerk, new.piece_ids, new.item_id) })
}

fn record_refund(clerk: Clerk, edit tx: Tx, chosen: Chosen) -> Created<Amended> {
  Created(Amended { shelving: pieces.refund(edit tx, clerk, chosen.piece_ids) })
}

// It's below zero if the couple owe the store.
data Credit is Json { credit_cents: Int }

// The couple are credited with each piece that they gave up, and charged for each that they took in
// exchange. Nothing is stored, so this can't disagree with the pieces.
fn show_credit(party: Party, edit tx: Tx) -> Credit {
  credit_cents = row.required(tx.one<Int>("""
    select (coalesce(sum(price_cents) filter (where state in ('exchanged', 'refunded')), 0)
      - coalesce(sum(price_cents) filter (where exchanged_from is not null), 0))::int8
    from {access.pieces(party)}
    """))
  Credit { credit_cents }
}
