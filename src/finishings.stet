// A couple see what it would cost to finish their short sets.
import json { Json }
import server/db { Tx }
import server/http
import server/verbs { Verbs }
import ./access { Login, Party }
import ./credit
import ./offers { Advice }
import ./pieces

pub fn add_routes(edit router: http.Router<Login>) {
  router.query("GET /registries/:registry_id/offer", show_offer)
}

data Quote is Json { item_id: Int, lacks: Int, cost_cents: Int, trade_cents: Int?, advice: Advice }
data Offer is Json { credit_cents: Int, items: List<Quote> }

fn show_offer(party: Party, edit tx: Tx) -> Offer {
  credit_cents = credit.balance(edit tx, party)
  items = offers.advise(pieces.offer_lines(edit tx, party), credit_cents).map(each => Quote {
    item_id: each.line.item_id,
    lacks: each.line.lacks(),
    cost_cents: each.line.cost_cents(),
    trade_cents: each.line.trade_cents(),
    advice: each.advice,
  })

  Offer { credit_cents, items }
}
