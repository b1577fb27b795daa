# Notes

## Open questions
The brief is short, so these were decided without the owner.
- **How long are goods held?** Until 90 days after the wedding, unless staff give another day.
- **What if a couple is never home?** From the holding deadline they get a week to name a day, and
  then the goods are sent anyway. Otherwise the deadline would free no shelf.
- **Who gets a refund, and who pays for a dearer exchange?** The couple, as a credit or a debt with
  the store. The service records amounts and moves no money.
- **Can delivered pieces come back?** No. That's an ordinary shop return, outside this service.
- **Is a set one product?** Yes, such as eight dinner plates. There are no mixed place settings.
- **Is there one store?** Yes, with one holding room. Another store runs its own copy and database.

## Rules that must always hold
1. No gift goes missing. Every piece that was bought is on order, held, delivered, exchanged or
   refunded, and is only one of those.
2. We always know who gave a piece, even after it's been broken or exchanged.
3. If the store breaks a piece, we get another, and it costs us nothing.
4. We aren't sent part of a set unless we agreed to it, or the holding deadline has come.
5. Each piece that arrives goes to one couple who are waiting for it, so that as many sets as
   possible are finished. None sits spare while somebody waits.
6. Before the holding deadline, a delivery only comes on a day when we're home and that we agreed to.
7. No other couple can see or change our registry.
