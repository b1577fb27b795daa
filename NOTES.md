# Notes

## Rules that must always hold
1. No gift goes missing. Every piece that was bought is on order, held, delivered, exchanged or
   refunded, and is only one of those.
2. We always know who gave a piece, even after it's been broken or exchanged.
3. If the store breaks a piece, we get another, and it costs us nothing.
4. We aren't sent part of a set unless we agreed to it, or the holding deadline has come. Each one that
   ships has a record of what allowed it, and that record never changes.
5. Each piece that arrives goes to one couple who are waiting for it, so that as many sets as
   possible are finished. None sits spare while somebody waits.
6. Before the holding deadline, a delivery only comes on a day when we're home and that we agreed to.
7. No other couple can see or change our registry, and nor can a token that's been replaced.
8. What has arrived of a product is what's spare, broken, held or delivered.
9. Putting a slip right never loses a piece or a giver's earlier name, and costs us nothing.
10. Finishing never leaves us in debt, and leaves every item that it names bought in whole sets.
11. Our credit is exactly our payments and the pieces we gave up, less those we took in exchange or to
    finish sets.
12. The advice can always be paid for, and never trades a fuller set to finish an emptier one.
13. What's marked as delivered is exactly what staff said was on the van. A van is recorded once, and
    only for a day that was booked, even if it's recorded late.
14. What a van leaves behind is still ours, with its giver, and our credit doesn't change. If it was
    ready, it's still ready.
15. Our deadline is never brought forward with less than 90 days' notice.

## Other rules
These are the ones that neither SPEC.md nor README.md gives.

The store
- There's one store, with one holding room. Another store runs its own copy and database.
- The service records amounts and moves no money. A negative payment may leave a couple in debt.
- Ids count up across all couples, so the gaps in their own show how many deliveries or gifts others
  have had, though not whose.
- Replacing somebody's token doesn't end those that they issued. Staff find them by `token_issued_by`,
  and replace each. No token or hash is ever listed.

Pieces
- A breakage raises a piece's `times_broken`, and its product's `broken`. A miscount is handled in the
  same way, but lowers `arrived` instead.
- Pieces that nobody is waiting for are spare. They go to the next purchase or replacement at once,
  and don't count toward the room's use. A held piece that's exchanged or refunded becomes one.
- Between sets that lack as many, the earlier deadline goes first. A set that guests haven't bought
  all of comes after those that they have, and those go by deadline alone. Then the item that was
  listed first goes first, and within an item, the piece that was ordered first. So a large set can
  wait past its deadline.
- An exchange is one for one, into another item that the couple still want that many of. The old
  piece is credited at what was paid for it, and the new one is charged at today's price. Its
  `shelving` has the products that it freed, in product order, and then the new one.
- All of a gift's pieces show its corrected giver. `former_givers` is oldest first, and sending the
  current name adds nothing to it.
- Guests can't buy more than is wanted, and a couple can't want fewer than are bought.
- A delivered piece can't come back. That's an ordinary shop return, outside this service.

Sets
- A set is of one product, such as eight dinner plates. Pieces that are already delivered count toward
  it, so two more can finish a set of eight.
- A finishing ends the consent of each item that it names.
- A delivery's `short_sets` is in item order. A set is put down to consent if that covered it, even
  after the deadline. Deliveries that shipped before this was recorded have no `short_sets`.

Finishing short sets
- An item's bought pieces are those on order, held or delivered. What's left over after whole sets, of
  its current size, is the short set that the offer shows.
- Trading it gives up that many pieces, for what was paid for them: those on order first, then held
  ones, and of each the highest id first. If too few are undelivered, it can't be traded. The pieces
  are refunded, and the item's `wanted` falls to what's still bought.
- Finishing it costs today's price less a tenth for each piece, with that tenth rounded down to a cent.
  A piece that's later given up is credited at that price.
- Each finished item, in item order, gets one gift of what it lacks, from the registry's `names` as
  they are then. Its `wanted` rises if it has to.
- The advice ranks short sets by the fraction that's bought, fullest first, then in item order. Going
  down, it finishes each that, with those already chosen, the credit and trading everything below it
  could pay for. If it finishes any, it trades from the bottom up, skipping those that can't be traded,
  until the credit wouldn't end below zero. It keeps the rest. A couple needn't follow it.
- A finishing happens whole or not at all. The first refusal that applies to any item is given: 400 for
  an empty `finish` or an item named twice, 404 for an item that isn't theirs, and then 409 with
  `not_married`, `past_deadline`, `no_short_set`, `settled`, `too_many_pieces`, `price_changed` or
  `not_enough_credit`. The limit on a registry's pieces counts what the trades take off.
- A finishing's `shelving` has each product that it ordered, and each that it freed held pieces of, in
  product order. It's as things stood then.

Arranging a delivery
- A registry has one open delivery at a time, and a couple's new booking takes its place. They can book
  any of their days at home from today, if something is ready, up to a week after their deadline.
- A couple can be proposed a delivery if they have goods ready and none open. It's for their first day
  at home from tomorrow, within two weeks and at most a week after their deadline. After they decline a
  delivery or let a proposal expire, they get no other proposal for a week.
- It's `all_arrived` once the wedding day has passed and nothing is on order. Otherwise it's
  `rearranged` while their latest delivery, not counting withdrawn ones, is missed. Both come before any
  choice for a crowded room.
- The room is crowded past 80% of its capacity, which starts at 10,000. Deliveries in the next two
  weeks count as freeing space. An arrival is never refused for lack of room.
- A proposal, or a booking that the couple made or accepted, is withdrawn if its day is no longer a day
  at home. The planner withdraws a proposal, or a booking of its own, if nothing is ready. Once its day
  has passed, a proposal expires and a booking is missed.

The holding deadline
- It's 90 days after the wedding, unless staff give another day. To postpone a wedding to within 90
  days of it, they have to give the deadline too, even if it's the same.
- The notice for an earlier deadline counts from the wedding as that request leaves it, and too little
  gets `deadline_earlier`. An open delivery that's over a week after the new deadline is withdrawn at
  once. Putting a deadline off until after today withdraws the delivery that the service booked for it.
- From the deadline, a couple can't book or decline, and a proposal is withdrawn and can't be accepted.
  A booking they'd made stands, and accepting one that's already booked changes nothing. Without one,
  the service books their first day at home in the next seven. If there's none, it books today if
  they're home, or else the seventh. Pieces that arrive later, or that a van left behind, are sent in
  the same way.
- While they're out on the day that the service booked, it moves to their first day at home after
  today in the same week, or else its last day. One on a day at home stays, even if they add an earlier
  day.
- If a couple drop a booking of their own in the week after the deadline, the week begins again,
  once. So they can hold out for two, and then the goods are sent even if nobody is home.

Partial and late shipments
- Of each item that's listed, the held pieces with the lowest ids go. What they leave at home is judged
  by itself, so consent or the deadline can let a van split a set that's held whole.
- A late van keeps its day, and is judged by today's pieces, set sizes and consent, but not by days at
  home. The deadline, as it now stands, counts only if it's on or before the van's day. That goes for
  whether the van took all that was ready, and so ends consent, too.
- The first refusal that applies to any item is given: 400 for empty `contents`, an item listed twice
  or a quantity below 1, and then 409 with `not_booked`, `wrong_day`, `not_home`, `nothing_ready`,
  `contents_changed` (more than is ready, or not their item) or `incomplete_set`.

Limits
- An address, a couple's names, an account's or a product's name, a SKU and a giver can't be blank,
  which means only whitespace. A blank that's already stored is used as it is, and stops nothing.
- A registry has at most 500 items, 20,000 wanted pieces and 366 days at home. An item wants at most
  1,000, in sets of at most 100. A couple can't book once 20 deliveries were made for them that day.
- A couple can make 2,000 writes at once, and 2,000 more are allowed over each day. Each copy of the
  service counts its own, from when it starts.
- A payment isn't zero, and is at most 100,000,000 cents either way. A gift's message has at most 1,000
  characters, and a product takes at least 1 of shelf space.
- One request takes at most 10,000 arriving pieces, or 1,000 piece ids. Days are in 2000 to 2999.
