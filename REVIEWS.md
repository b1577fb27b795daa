# Reviews
The owner has since answered the findings below. 1, 9, 10, 11 and the deadline in 3 are put right, as
NOTES.md says. The others stay as they are.

## 2027-01-09, after partial shipments (e525b2e)
No bug was found.

### What was tried
All of this was over HTTP, on the running service and Postgres.
- Partial loads that were malformed, huge, repeated, another couple's or part of a set, and one at the
  deadline. Odd text in names and givers, bad ids, dates and paging, and calls from a stranger.
- Eight callers at once for 100 s, buying, receiving, breaking, exchanging, refunding, finishing,
  planning and shipping, with each purchase sent twice under one key. Afterward the gifts, stock,
  credit and shipments all added up.
- A restart into the next day, with a missed booking and deadlines that had come. A kill during a
  shipment of 18,000 pieces, which left nothing delivered, and shipped once when it was sent again.
- The largest breakage, miscount, exchange, refund, finishing and trade, and about 5,000 registries of
  20 items.

Not tried: an upgrade from an older release, two copies on one database, or more than one day passing.

### For the owner to decide
Each of these was seen. None breaks a written rule, but each could hurt somebody.
1. **A full van can strand pieces that were ready.** A couple have 7 plates of a set of 8, and agree to
   at least 3. Staff take 3. That ends the consent, so the other 4 are no longer ready, and planning
   proposes nothing. They wait for a new consent, the last plate or the deadline, and nothing asks the
   couple. The same happens to the last 3 of 11 when the van takes 8. Should consent last until what it
   covered has gone?
2. **Consent lets a van split a whole set.** With 16 plates held in sets of 8, and consent to at least
   3, staff can send just 3. Did the couple agree to that, or only to take a set that's short? This
   goes with the open question in NOTES.md.
3. **A mistyped year fixes the deadline for good.** A registry opened with a wedding in 2071 gets a
   deadline in 2072. The wedding can be put right, but the deadline gets 409 `deadline_earlier`, so the
   goods are never sent for it. Nor can a registry's `couple_id` be corrected.
4. **A couple can jump the queue.** One couple lacked 2 plates of 8, with their deadline in two days.
   Another, with none, changed their set size to 1, got both plates that arrived, and changed it back
   to 8. Neither then had a set.
5. **Staff can consent for a couple,** by issuing the couple's token and using it. 3 plates of 8 then
   shipped, on record as allowed by consent. Also, a staff token that was issued by another still works
   after that one is replaced.
6. **The largest finishing fails while a till is busy.** Finishing 500 items that each lack 39 pieces
   takes 5 s alone. With one purchase a second for other couples and products, it got 503 after about
   13 s, four times out of four, and changed nothing. With 11 lacking of each, it went through.
7. **The planner can stall below the size that README.md gives.** Just after 5,000 registries were
   loaded, planning took 3 s. With one purchase or arrival a second, 2 of 10 `POST /plan` calls got 503
   after 30 s, and the five-minute job was logged as stuck. A few minutes later planning took 0.7 s,
   and 19 of 19 calls succeeded beside such a till.
8. **The advice can't always be followed.** Before the wedding it says `finish`, and the finishing
   gets 409 `not_married`.

## 2027-01-09, a second look (ca9dfc2)
No bug was found.

### What was tried
This went where the review above didn't, over HTTP and on Postgres.
- **Upgrades.** Random use of five older builds, upgraded one at a time, and three of them straight to
  this one. Pieces, gifts, deliveries, stock and credit read the same afterward. A million pieces from
  the first release upgraded in about 10 s, unchanged, although the upgrade was killed partway. The four
  builds from before payments then refused to start.
- **Many days.** Four runs of 90 to 135 days on two copies, with a day passed by moving the stored
  dates back. Credit and stock added up each day, nothing shipped early without a booking, a day at
  home and any consent it needed, and goods that were due always had a booking within the week.
- **A real midnight** in `Asia/Bangkok`, where the five-minute job missed, proposed and booked once for
  two copies. Shipping in zones from 12 hours behind UTC to 14 ahead.
- **Several copies.** Three starting together on a new database, and 15 kinds of write each sent to them
  six times at once under one key. About 10,000 purchases, arrivals and payments while database
  connections were cut and one copy was frozen. Retried under their keys, each was recorded once.
- **A store with a past,** of 7,500 finished registries and 5,000 active ones that all want the same two
  products. The largest arrival, exchange and shipment, and a finishing of 19,500 pieces, each took
  under 6 s.
- A dump and restore, unknown and repeated fields, and givers such as `NULL` and `{a,b}`.

Not tried: a failover, a pooler, a change of the clocks, or an older copy left running during an upgrade.

### For the owner to decide
Each of these was seen, and none clearly breaks a written rule. They're numbered on from those above.

9. **A van that's recorded after midnight can't be recorded at all.** Shipping gets 409 `wrong_day`, the
   delivery is missed, and staff can't book another. So the pieces still count as held. The couple then
   traded 7 such plates for 7,000 cents, and the service put them on another couple's shelf. Should
   staff be able to record yesterday's van?
10. **A missed delivery isn't offered again while anything is on order.** A couple booked a day for 4
    plates, with a fifth on order, and the van didn't go. Ten days later nothing had been proposed,
    although they were home every day. NOTES.md's "planned afresh" means only by the usual rules.
11. **A couple who are home just on their deadline can get a van to an empty house.** They hadn't yet
    accepted the proposal for that day. When it came, the proposal was withdrawn, booking it got 409
    `past_deadline`, and the service booked a week later, when they were out.
12. **A delivery at the deadline isn't brought forward from a day at home.** It was booked six days
    ahead, the couple added tomorrow, and it stayed. They can only get tomorrow by dropping the later
    day. NOTES.md's "first day at home", moved "as their days change", can be read as promising it.
13. **Some slips at the till can't be cleanly undone.**
    - A purchase of 10 that should have been 1 can only be refunded. That gives the couple 9,000 cents
      that nobody paid, until staff take it back by a payment, and the gift still says 10.
    - A piece that was bought at a mistyped 180,000 cents is offered that in trade, after the price is
      put right to 1,800.
    - A breakage that's recorded by mistake stays on record. Counting the plate in again gave it to
      another couple, and left the first with 7 of 8.
14. **A couple can take a tenth in credit and keep the same goods.** With Aunt May's 8 plates held, they
    changed the set size to 5, and traded 3 while finishing another item. They changed it back to 8 and
    finished that set, which took the same 3 plates. They gained 300 cents, no more plates were sold,
    and those 3 now show the couple as their giver. The ticket settled that the current size counts,
    but this sells nothing more.
15. **A far-off booking keeps a couple from being asked to relieve the room.** With 100 pieces ready in a
    room for 50, a booking 89 days ahead, and the couple home every day, planning proposed nothing.
