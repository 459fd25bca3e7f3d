# Notes

## Open questions
- **When does the workshop close?** The service doesn't know, so it supposes that a removal can go on
  until midnight. If work stops earlier, advice that's asked for late can be a day too hopeful.
- **Should a borrowing take over an order for the donor that another chain doesn't need?** Say that
  Twiga's gap was filled from Chui, which has its own order. A new order for Twiga joins Chui's chain,
  as a spare. If Twiga then lends, a more urgent gap can take that order, and Twiga has nothing coming.
  Logged after the borrowing, it's Twiga's. Today an order never changes chains.
- **Should an overdue order still count as on order?** Today it keeps its gap out of
  `nothing_on_order`, however late it is. And a new order for that position goes first to another
  chain that came through it and has none, even if a donor lent on the strength of that order.
- **Should spares be shared out to fill the most gaps?** Simba takes part A or B, Twiga only A, and one
  of each is on the shelf. If Simba is more urgent and A has the earlier date, Simba gets A. B stays
  on the shelf and Twiga has nothing on order, though both could be filled.
- **Should a donor be offered if only a new order would come in time?** Today it's left out while the
  chain has a slower order, and offered with `needs_order` if the chain has none.

## Rules that must always hold
1. Every open chain ends at exactly one empty position, and every empty position ends one chain.
2. Borrowing never changes the total number of gaps.
3. A part goes only where it fits, whether it's borrowed, directed or installed.
4. An order follows its chain to the vehicle that now has the gap, whichever vehicle it names.
5. No part is promised to two gaps or installed twice, and a gap with no part coming is reported.
6. A donor is never recommended if it's due out before its replacement could be installed.
7. A waiting order (on order or on the shelf) that names an empty position belongs to a chain,
   whether the position failed or lent its part, and whichever was logged first.
8. A donor is never recommended on the strength of a part that's going to another gap.

## Other rules
- Days are Tanzania's (UTC+3), and a date that's sent has to be in the years 2000 to 2999.
- A working day has eight hours, and every day is one. A removal starts now, so today has only the
  time until midnight, if that's less. An installation starts the morning after its part arrives, or
  the morning after the removal ends if that's later. The donor may leave the day after it ends.
- A vehicle is out from the day that a trip leaves through the day that it returns. One that's out
  is never recommended, and nor is one whose `may_lend` is false.
- Of the donors that are safe, the one that goes out last comes first, and removal work only settles
  ties. After that, it's the position that was added first.
- An order counts towards a donor's replacement if it's the chain's own, fits the donor, isn't overdue,
  and goes to that chain's gap or nowhere. Another chain's order or a stock one doesn't, since a more
  urgent gap could take it. Nor does one that names the donor and has no chain yet, so `needs_order`
  stays true after that's placed.
- If no order counts, a donor is judged as if the quickest part that fits it were ordered today, and
  the recommendation says so by `needs_order`.
- A borrowing against the service's advice isn't refused. It has already happened, and a log that
  refused it would point the order at the wrong vehicle. One that can't have happened is refused.
- A trip that's booked, or an order that slips, after a borrowing isn't refused. The gap shows both
  dates.
- A part may be moved between two positions of one vehicle, but that's never recommended.
- The log isn't edited. A wrong borrowing is undone by borrowing back, and a wrong failure by a repair.
  An order that joined the chain through the mistake stays in it.
- An order is for one part, since each part follows its own chain. A purchase order with three parts
  is logged as three orders with the same reference.
- An order joins an open chain that has been through the position that it names. Of several, it
  prefers one whose gap its part fits, then one with no order that fits, then the one that ends at
  that position, then the oldest. If there's none, it joins the chain whose gap next comes to that
  position, by a failure or a borrowing, if it's still waiting then. It never changes chains, even
  after its own has closed.
- An order that an older build left without a chain, when its position lent its part, stays a spare
  until that position is next emptied. That's the one exception to rule 7.
- An order's part has to fit the position that it names, or its chain's gap. With no date, it's
  expected after the part's lead time.
- An order is a spare if it has no open chain, doesn't fit its chain's gap, or isn't needed there.
  A gap gets its own delivered part, or else a delivered spare, or else its own order, or else a spare
  that's on order. Within each of those the earliest date goes first, then the oldest order, and
  overdue orders last.
- Spares go first to the vehicle that's due out soonest, and then to the oldest chain.
- An overdue order still counts as on order for its gap, where it's marked `is_overdue`.
- A delivered part may be installed in any gap that it fits, even if it was directed elsewhere. It
  can also be canceled, as when it's faulty.
- The quotas are 20,000 positions, 2,000 open chains, 2,000 orders that are on order or on the shelf,
  and 1,000 borrowings in a chain. Past one, a write gets 409 `over_quota`. A position lists up to 20
  parts that fit, and up to 100 donors are shown.
