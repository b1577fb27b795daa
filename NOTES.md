# Notes

## Open questions
- What if the van has been, and the couple drop that day or cancel before staff record it? Until
  midnight they still can. The booking is then withdrawn, declined or moved, so it can't be recorded,
  even with `late`, and its pieces count as held. For now that stands, as the ticket's cases have it.

## Rules that must always hold
1. No gift goes missing. Every piece that was bought is on order, held, delivered, exchanged or
   refunded, and is only one of those.
2. We always know who gave a piece, even after it's been broken or exchanged.
3. If the store breaks a piece, we get another, and it costs us nothing.
4. We aren't sent part of a set unless we agreed to it, or the holding deadline has come.
5. Each piece that arrives goes to one couple who are waiting for it, so that as many sets as
   possible are finished. None sits spare while somebody waits.
6. Before the holding deadline, a delivery only comes on a day when we're home and that we agreed to.
7. No other couple can see or change our registry, and nor can a token that's been replaced.
8. What has arrived of a product is what's spare, broken, held or delivered.
9. Putting a slip right never loses a piece or a giver's earlier name, and costs us nothing.
10. Every incomplete set that ships has a record of what allowed it, and that record never changes.
11. Finishing never leaves us in debt, and leaves every item that it names bought in whole sets.
12. Our credit is exactly our payments and the pieces we gave up, less those we took in exchange or to
    finish sets.
13. The advice can always be paid for, and never trades a fuller set to finish an emptier one.
14. What's marked as delivered is exactly what staff said was on the van.
15. What's left behind is still ours, with its giver, and our credit doesn't change.
16. A van that's recorded late delivers just what staff list, once, and only for a day that was booked.
17. What was ready and didn't fit on the van is still ready.
18. Our deadline is never brought forward with less than 90 days' notice.

## Other rules
The store
- There's one store, with one holding room. Another store runs its own copy and database.
- Payments, refunds, exchanges and finishings are the couple's credit or debt with the store. The
  service records amounts and moves no money.
- A payment is never changed. A negative one pays credit out or undoes a slip, and may leave a debt,
  as when the couple have already spent what the slip gave them.
- Ids count up across all couples, so the gaps in their own show how many deliveries or gifts others
  have had, though not whose.
- Replacing somebody's token doesn't end those that they issued. Staff find them in the list of
  accounts, by `token_issued_by`, and replace each. It's left out for a token that was issued before
  this was recorded. No token or hash is ever listed.

Pieces
- A broken piece goes back on order under the same id, and its `times_broken` goes up.
- A miscount says that some spares or held pieces never came. It's handled as a breakage is, except
  that `arrived` goes down, and `broken` and `times_broken` don't change.
- Pieces that nobody is waiting for are spare. They go to the next purchase or replacement at once,
  and don't count toward the room's use. A held piece that's exchanged or refunded becomes one.
- Between sets that lack as many, the earlier deadline goes first. A set that guests haven't bought
  all of comes after those that they have, and those go by deadline alone. Then the item that was
  listed first goes first, and within an item, the piece that was ordered first.
- A couple who choose sets of one are therefore served first, and may change the size afterward.
  A large set can wait past its deadline.
- A held piece is never moved to another couple to finish their set.
- An exchange is one for one, into another item that the couple still want that many of. The old
  piece is credited at what was paid for it, and the new one is charged at today's price.
- Staff can correct a gift's giver, and nothing else about it. All of its pieces then show the new
  name. `former_givers` has the earlier ones, oldest first. Sending the current name adds nothing.
- Guests can't buy more than is wanted, and a couple can't want fewer than are bought.
- A delivered piece can't come back. That's an ordinary shop return, outside this service.

Sets
- A set is of one product, such as eight dinner plates. There are no mixed place settings.
- Pieces that are already delivered count toward a set, so two more can finish a set of eight.
- Consent ends when a shipment takes all of that item that's ready, when its set size changes, or when
  a finishing names it. A van that leaves some ready pieces behind keeps it. For a van that's recorded
  late, a deadline after its day doesn't make a piece ready.
- A shipped delivery's `short_sets` lists each of its items that it left with an incomplete set at
  home, in item order. One is put down to consent if that covered it, even after the deadline, and
  otherwise to the deadline. Deliveries that shipped before this was recorded have no `short_sets`.
- Staff can't choose set sizes, consent or accept for a couple. They do issue the couple's token, so
  they could take one and act with it, and the couple's own would then stop working.

Finishing short sets
- An item's bought pieces are those on order, held or delivered. What's left over after whole sets is
  the short set that the offer shows, whether or not any of it has shipped.
- An item's current set size always counts toward the offer, however lately the couple changed it.
- Trading it gives up that many pieces, for what was paid for them: those on order first, then held
  ones, and of each the highest id first. If too few are undelivered, it can't be traded.
- Finishing it costs today's price less a tenth for each piece, with that tenth rounded down to a cent.
- The advice ranks short sets by the fraction that's bought, fullest first, then in item order. Going
  down, it finishes each that, with those already chosen, the credit and trading everything below it
  could pay for. If it finishes any, it trades from the bottom up, skipping those that can't be traded,
  until the credit wouldn't end below zero. It keeps the rest, and ignores dates and limits.
- A couple can finish from the day after the wedding until the day before the deadline, and needn't
  follow the advice. It happens whole or not at all.
- Traded pieces are refunded, and the item's `wanted` falls to what's still bought.
- Each finished item, in item order, gets one gift of what it lacks, from the registry's `names` as
  they are then, even a stored blank. Its `wanted` rises if it has to. The pieces are ordinary, but for
  their price, so one that's later given up is credited at the finishing price.
- The first refusal that applies to any item is given: 400 for an empty `finish` or an item named
  twice, 404 for an item that isn't theirs, and then 409 with `not_married`, `past_deadline`,
  `no_short_set`, `settled`, `too_many_pieces`, `price_changed` or `not_enough_credit`. The limit on a
  registry's pieces counts what the trades take off.
- A finishing's `shelving` has each product that it ordered, and each that it freed held pieces of, in
  product order. It's as things stood then, and only staff see it.

Deliveries
- The holding deadline is 90 days after the wedding, unless staff give another day.
- A registry has one open delivery at a time. It takes whatever is ready when it ships, unless staff
  send `partial: true`. Then it takes what they list, and of each item the held pieces with the lowest
  ids.
- What a partial shipment takes of an item has to leave whole sets at home, or a short one that consent
  or the deadline covers. It needn't be the short set that was ready, and the whole set may be held.
- A partial shipment gets the first refusal that applies to any item: 400 for empty `contents`, an item
  listed twice or a quantity below 1, then those about the booking and its day, and then 409 with
  `nothing_ready`, `contents_changed` (more than is ready, or not their item) or `incomplete_set`.
- With `late: true`, staff record a booked or missed delivery whose day was 1 to 7 days ago. Any other
  status gets `not_booked`, and then any other day `wrong_day`. Otherwise it's a partial shipment, by
  today's pieces, set sizes and consent. The deadline, as it now stands, counts only if it's on or
  before the van's day, and days at home don't count. The delivery keeps its day.
- Recording a van late leaves any newer delivery to the usual rules.
- What's left behind goes in a later delivery, by the usual rules. Shipping doesn't book one.
- "All arrived" means that the wedding day has passed and nothing is on order.
- The room is crowded past 80% of its capacity, which starts at 10,000. Deliveries in the next two
  weeks count as freeing space. An arrival is never refused for lack of room.
- A proposal is for the couple's first day at home from tomorrow. After they decline a delivery or
  let a proposal expire, they get no other proposal for a week.
- A couple can book any of their days at home from today, if something is ready. No day is proposed
  or booked that's over a week after their deadline.
- A delivery is withdrawn if its day is no longer a day at home. One that isn't shipped on its day is
  missed.
- While a couple's latest delivery, not counting withdrawn ones, is missed, they're proposed another,
  even before the wedding or with pieces on order. It's `rearranged`, unless `all_arrived` applies, and
  comes before any choice for a crowded room. The other rules for proposals hold, so this ends if they
  decline it or let it expire.
- From the deadline, a couple can't book, accept or decline. A booking they'd made stands. Without
  one, the service books their first day at home in the next seven. If there's none, it books today if
  they're home, or else the seventh. Pieces that arrive later are sent in the same way.
- While they're out on the day that the service booked, it moves to their first day at home after
  today in the same week, or else its last day. One on a day at home stays, even if they add an earlier
  day.
- If a couple drop a booking of their own in the week after the deadline, the week begins again,
  once. So they can hold out for two, and then the goods are sent even if nobody is home.
- Staff can put a deadline later. They can bring it earlier, to a day at least 90 days after both today
  and the wedding as that request leaves it. Anything sooner gets `deadline_earlier`. An open delivery
  that's over a week after the earlier deadline is withdrawn at once.
- To postpone a wedding to within 90 days of the deadline, staff have to give the deadline too, even if
  it's the same.

Limits
- An address, a couple's names, an account's or a product's name, a SKU and a giver can't be blank,
  which means only whitespace. A blank that's already stored is shown as it is, and stops nothing.
- A registry has at most 500 items, 20,000 wanted pieces and 366 days at home. An item wants at most
  1,000, in sets of at most 100. A couple can't book once 20 deliveries were made for them that day.
- A couple can make 2,000 writes at once, and 2,000 more are allowed over each day. Each copy of the
  service counts its own, from when it starts.
- A payment isn't zero, and is at most 100,000,000 cents either way.
- One request takes at most 10,000 arriving pieces, or 1,000 piece ids. Days are in 2000 to 2999.
