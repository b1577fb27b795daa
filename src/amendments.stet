// What staff record about pieces that won't be delivered as they are.
import json { Json }
import server/db { Tx }
import server/http { Created }
import server/verbs { Verbs }
import ./access { Clerk }
import ./pieces { PieceIds, Shelving }

pub fn add_routes(edit router: http.Router<Text>) {
  router.change("POST /registries/:registry_id/breakages", record_breakage)
}

data Chosen is Json { piece_ids: PieceIds }
data Amended is Json { shelving: List<Shelving> }

fn record_breakage(clerk: Clerk, edit tx: Tx, chosen: Chosen) -> Created<Amended> {
  Created(Amended { shelving: pieces.replace_broken(edit tx, clerk, chosen.piece_ids) })
}
