// A couple finish their short sets, and pay with their credit or by trading others.
import error
import json { Json }
import sql { Row }
import server/db { Page, Tx }
import server/http { Created }
import server/owned
import server/row
import server/verbs { Verbs }
import ./access { Couple, Employee, Login, Party }
import ./calendar
import ./credit
import ./gifts
import ./items
import ./offers { Advice, Deal, Line, Refusal }
import ./pieces { Shelving }

pub fn add_routes(edit router: http.Router<Login>) {
  router.query("GET /registries/:registry_id/offer", show_offer)
  router.change("POST /registries/:registry_id/finishings", finish)
  router.query("GET /finishings", list_finishings)
}

data Quote is Json { item_id: Int, lacks: Int, cost_cents: Int, trade_cents: Int?, advice: Advice }
data Offer is Json { credit_cents: Int, items: List<Quote> }

fn show_offer(party: Party, edit tx: Tx) -> Offer {
  credit_cents = credit.balance(edit tx, party)
  quotes = offers.advise(pieces.offer_lines(edit tx, party), credit_cents).map(each => Quote {
    item_id: each.line.item_id,
    lacks: each.line.lacks(),
    cost_cents: each.line.cost_cents(),
    trade_cents: each.line.trade_cents(),
    advice: each.advice,
  })

  Offer { credit_cents, items: quotes }
}

type ItemIds = List<Int> where it.size >= 1, "must list an item"

data Request is Json { finish: ItemIds, trade: List<Int> = [], net_cents: Int }
data Finished is Json { id: Int, credit_cents: Int }

fn finish(couple: Couple, edit tx: Tx, request: Request) -> Created<Finished> {
  // Pieces only change for a deal that was allowed, with the couple's credit and today's date.
  claim before pieces.carry_out_deal(_, by, _, deal) {
    any offers.refusal(asked, cents, registry, day) returned none {
      identical(asked, deal)
        and registry == by.party.registry
        and (any credit.balance(_, party) returned found { party == by.party and found == cents })
        and (any calendar.today() returned today { today == day })
    }
  }

  (registry, credit_cents) = (couple.party.registry, credit.balance(edit tx, couple.party))
  deal = read_deal(request, pieces.offer_lines(edit tx, couple.party))
  if offers.refusal(deal, credit_cents, registry, calendar.today()) is some(refusal) {
    fail explain(refusal)
  }

  id = row.required(tx.execute_one<Int>("""
    insert into {access.finishings_for_couple(couple)} (registry_id, net_cents)
    values ({registry.id}, {deal.net_cents}) returning id
    """))
  items.settle(edit tx, couple, deal)
  gifts.add_own(edit tx, couple, id, deal.finished)

  // The couple aren't sent this, since it names other registries.
  shelving = pieces.carry_out_deal(edit tx, couple, id, deal)
  tx.must_change("""
    update {access.finishings_for_couple(couple)} set shelving = {json.AsText(shelving)}
    where id = {id}
    """)
  Created(Finished { id, credit_cents: credit_cents - deal.net_cents })
}

fn read_deal(request: Request, lines: [Line]) -> Deal {
  named = Set.of(request.finish + request.trade)
  if named.size != request.finish.size + request.trade.size {
    fail error.bad_request("an item is named twice")
  }

  if lines.count(line => named.has(line.item_id)) != named.size {
    fail error.not_found("an item isn't on this registry")
  }

  Deal {
    finished: lines.filter(line => request.finish.has(line.item_id)),
    traded: lines.filter(line => request.trade.has(line.item_id)),
    kept: lines.filter(line => not named.has(line.item_id)),
    net_cents: request.net_cents,
  }
}

fn explain(refusal: Refusal) -> error.Error {
  match refusal {
    :not_married =>
      error.conflict("sets can be finished from the day after the wedding", code: "not_married")
    :past_deadline => error.conflict("the holding deadline has come", code: "past_deadline")
    :no_short_set => error.conflict("an item has no short set", code: "no_short_set")
    :settled => error.conflict("some of a set to trade is already delivered", code: "settled")
    :too_many_pieces => error.conflict(
      "an item can want at most 1,000 pieces, and a registry 20,000",
      code: "too_many_pieces",
    )
    :price_changed =>
      error.conflict("net_cents isn't what that comes to now", code: "price_changed")
    :not_enough_credit => error.conflict("that would leave you in debt", code: "not_enough_credit")
  }
}

// No member of staff is there when a couple finish, so this tells them which pieces to move.
data Finishing is Json, Row {
  id: Int,
  registry_id: Int,
  net_cents: Int,
  shelving: json.AsText<List<Shelving>>,
}

fn list_finishings(staff: Employee, edit tx: Tx, paging: owned.Wanted<100>) -> Page<Finishing> {
  tx.page<Finishing>(access.finishings_for_staff(staff), "id desc", paging.page())
}
