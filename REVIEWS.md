# Reviews

## 2027-01-09, after partial shipments (e525b2e)
No bug was found.

### What was tried
All of this was over HTTP, on the running service and Postgres.
- Partial loads that were malformed, huge, repeated, another couple's or part of a set, and one at the
  deadline. Odd text in names and givers, bad ids, dates and paging, and calls from a stranger.
- Eight callers at once for 100 s, buying, receiving, breaking, exchanging, refunding, finishing,
  planning and shipping, with each purchase sent twice under one key. Afterward the gifts, stock,
  credit and shipments all added up.
- A restart into the next day, with a missed booking and deadlines that had come. A kill during a
  shipment of 18,000 pieces, which left nothing delivered, and shipped once when it was sent again.
- The largest breakage, miscount, exchange, refund, finishing and trade, and about 5,000 registries of
  20 items.

Not tried: an upgrade from an older release, two copies on one database, or more than one day passing.

### For the owner to decide
Each of these was seen. None breaks a written rule, but each could hurt somebody.
1. **A full van can strand pieces that were ready.** A couple have 7 plates of a set of 8, and agree to
   at least 3. Staff take 3. That ends the consent, so the other 4 are no longer ready, and planning
   proposes nothing. They wait for a new consent, the last plate or the deadline, and nothing asks the
   couple. The same happens to the last 3 of 11 when the van takes 8. Should consent last until what it
   covered has gone?
2. **Consent lets a van split a whole set.** With 16 plates held in sets of 8, and consent to at least
   3, staff can send just 3. Did the couple agree to that, or only to take a set that's short? This
   goes with the open question in NOTES.md.
3. **A mistyped year fixes the deadline for good.** A registry opened with a wedding in 2071 gets a
   deadline in 2072. The wedding can be put right, but the deadline gets 409 `deadline_earlier`, so the
   goods are never sent for it. Nor can a registry's `couple_id` be corrected.
4. **A couple can jump the queue.** One couple lacked 2 plates of 8, with their deadline in two days.
   Another, with none, changed their set size to 1, got both plates that arrived, and changed it back
   to 8. Neither then had a set.
5. **Staff can consent for a couple,** by issuing the couple's token and using it. 3 plates of 8 then
   shipped, on record as allowed by consent. Also, a staff token that was issued by another still works
   after that one is replaced.
6. **The largest finishing fails while a till is busy.** Finishing 500 items that each lack 39 pieces
   takes 5 s alone. With one purchase a second for other couples and products, it got 503 after about
   13 s, four times out of four, and changed nothing. With 11 lacking of each, it went through.
7. **The planner can stall below the size that README.md gives.** Just after 5,000 registries were
   loaded, planning took 3 s. With one purchase or arrival a second, 2 of 10 `POST /plan` calls got 503
   after 30 s, and the five-minute job was logged as stuck. A few minutes later planning took 0.7 s,
   and 19 of 19 calls succeeded beside such a till.
8. **The advice can't always be followed.** Before the wedding it says `finish`, and the finishing
   gets 409 `not_married`.
