// What a couple have to spend with the store, and the payments that staff take at the till.
import json { Json }
import sql { Row }
import server/db { Page, Tx }
import server/http { Created }
import server/owned
import server/row
import server/verbs { Verbs }
import ./access { Clerk, Login, Party }

pub fn add_routes(edit router: http.Router<Login>) {
  router.query("GET /registries/:registry_id/credit", show_credit)
  router.change("POST /registries/:registry_id/payments", record_payment)
  router.query("GET /registries/:registry_id/payments", list_payments)
}

// The couple are credited with their payments and each piece that they gave up, and charged for
// each that they took in exchange or to finish a set. No total is stored, so this can't disagree
// with those. It's below zero if they owe the store.
pub fn balance(edit tx: Tx, party: Party) -> Int {
  row.required(tx.one<Int>("""
    select ((select coalesce(sum(amount_cents), 0) from {access.payments(party)})
      + coalesce(sum(price_cents) filter (where state in ('exchanged', 'refunded')), 0)
      - coalesce(sum(price_cents) filter (where exchanged_from is not null or gift_id in (
        select gift.id from {access.gifts(party)} where finishing_id is not null)), 0))::int8
    from {access.pieces(party)}
    """))
}

data Credit is Json { credit_cents: Int }

fn show_credit(party: Party, edit tx: Tx) -> Credit {
  Credit { credit_cents: balance(edit tx, party) }
}

// A negative amount pays credit out, or undoes a slip.
type Amount = Int
  where it != 0 and -100_000_000 <= it <= 100_000_000, "must be 1 to 100,000,000, either way"

data NewPayment is Json { amount_cents: Amount }
data Payment is Json, Row { id: Int, amount_cents: Int }

fn record_payment(clerk: Clerk, edit tx: Tx, new: NewPayment) -> Created<Payment> {
  Created(row.required(tx.execute_one<Payment>("""
    insert into {access.payments_for_clerk(clerk)} (registry_id, amount_cents)
    values ({clerk.party.registry.id}, {new.amount_cents}) returning *
    """)))
}

fn list_payments(party: Party, edit tx: Tx, paging: owned.Wanted<100>) -> Page<Payment> {
  tx.page<Payment>(access.payments(party), "id", paging.page())
}
