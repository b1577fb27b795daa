// What staff record about pieces that won't be delivered as they are.
import json { Json }
import server/db { Tx }
import server/http { Created }
import server/verbs { Verbs }
import ./access { Clerk, Login }
import ./pieces { PieceIds, Shelving }

pub fn add_routes(edit router: http.Router<Login>) {
  router.change("POST /registries/:registry_id/breakages", record_breakage)
  router.change("POST /registries/:registry_id/miscounts", record_miscount)
  router.change("POST /registries/:registry_id/exchanges", record_exchange)
  router.change("POST /registries/:registry_id/refunds", record_refund)
}

data Chosen is Json { piece_ids: PieceIds }
data Amended is Json { shelving: List<Shelving> }

fn record_breakage(clerk: Clerk, edit tx: Tx, chosen: Chosen) -> Created<Amended> {
  Created(Amended { shelving: pieces.replace_lost(edit tx, clerk, chosen.piece_ids, :broken) })
}

fn record_miscount(clerk: Clerk, edit tx: Tx, chosen: Chosen) -> Created<Amended> {
  Created(Amended { shelving: pieces.replace_lost(edit tx, clerk, chosen.piece_ids, :miscounted) })
}

data Exchange is Json { piece_ids: PieceIds, item_id: Int }

fn record_exchange(clerk: Clerk, edit tx: Tx, new: Exchange) -> Created<Amended> {
  Created(Amended { shelving: pieces.exchange(edit tx, clerk, new.piece_ids, new.item_id) })
}

fn record_refund(clerk: Clerk, edit tx: Tx, chosen: Chosen) -> Created<Amended> {
  Created(Amended { shelving: pieces.refund(edit tx, clerk, chosen.piece_ids) })
}
