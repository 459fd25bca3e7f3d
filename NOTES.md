# Notes

## Open questions
None.

## Rules that must always hold
1. Every open chain ends at exactly one empty position, and every empty position ends one chain.
2. Borrowing never changes the total number of gaps.
3. A part goes only where it fits, whether it's borrowed, directed or installed.
4. An order follows its chain to the vehicle that now has the gap, whichever vehicle it names. A
   reserved order still points there, but its part follows the chain that it's reserved for.
5. No part is promised to two gaps or installed twice, and a gap with no part coming is reported.
6. A donor is never recommended if it's due out before its replacement could be installed.
7. A waiting order (on order or on the shelf) that names an empty position belongs to a chain,
   whether the position failed or lent its part, and whichever was logged first.
8. A donor is never recommended on the strength of a part that's going to another gap, or of hours
   when the workshop is closed.
9. The spares on the shelf fill as many gaps as they can, once each gap has kept its own delivered part.
10. Making a reservation never puts at risk a trip that was in time.
11. A trip is shown as `in_time` only if each gap on its vehicle has a part that fits, is promised to
    no other gap, and can be installed before it leaves.
12. A donor is marked `already_grounded` exactly when its vehicle is waiting for another part until at
    least the day that the borrowed one could be replaced.
13. No donor that's already grounded is listed after one that isn't.
14. If we borrow from a recommended donor now, and then order its quickest part for it when `needs_order`
    says so, its gap's `ready_by` is no later than its `replaced_by`.
15. Only `ADMIN_TOKEN` signs in as account 1.
16. No gap is left with an overdue order while one that fits it, and isn't overdue, goes nowhere.

## Other rules
- Days are Tanzania's (UTC+3), and a date that's sent has to be in the years 2000 to 2999.
- A working day has eight hours, and every day is one. A removal starts now, so today has only the
  whole minutes until 17:00, if that's less, and none after that. The date turns at midnight. A
  donor's installation starts the morning after its part arrives, or the morning after the removal
  ends if that's later. The donor may leave the day after it ends.
- A gap's `ready_by` is the day by whose end its directed part could be installed. A delivered part's
  installation starts now, as a removal does, and one on order starts the morning after it's
  expected. A gap with no order, or an overdue one, has none. A vehicle's gaps are worked on at once.
- A gap is late for a trip unless its `ready_by` is before the day that the trip leaves. So a vehicle
  that has a gap is always at risk for a trip that leaves today, or has already left.
- A vehicle is out from the day that a trip leaves through the day that it returns. One that's out
  is never recommended, and nor is one whose `may_lend` is false.
- A donor is `already_grounded` if any gap on its vehicle has a `ready_by`, as `GET /gaps` shows it now,
  that's on or after the donor's `replaced_by`. A gap with no `ready_by` doesn't count. Even a grounded
  vehicle isn't listed if it's out, or due out on or before its `replaced_by`.
- Of the donors that are safe, those that are already grounded come first. Within each group, the one
  that goes out last comes first, and removal work only settles ties. After that, it's the position that
  was added first. A limit cuts the list once it's in that order.
- An order counts towards a donor's replacement if it's the chain's own, fits the donor, isn't overdue,
  and goes to that chain's gap or nowhere. On the same terms, a waiting order that has no chain and isn't
  reserved counts for the position that it names, and no other. The earliest that counts gives
  `replaced_by`. Another chain's order or a stock one doesn't count, since a more urgent gap could take it.
- If no order counts, a donor is judged as if the quickest part that fits it were ordered today, and
  the recommendation says so by `needs_order`.
- A position that needs an order isn't listed, even on a grounded vehicle, if another open chain has been
  through it, and this chain has an own order that fits it and isn't overdue, but is going to another
  gap. The new order could join that other chain. To keep rule 14, an unreserved order that an older build
  left without a chain is taken as this chain's own there, if it names that position.
- Nor is a position listed while its vehicle's next trip is `in_time`, and one of that vehicle's gaps is
  getting a spare that fits it too. A spare here is any order that isn't the own order of that gap's chain.
- A borrowing against the service's advice isn't refused. It has already happened, and a log that
  refused it would point the order at the wrong vehicle. One that can't have happened is refused.
- A trip that's booked, or an order that slips, after a borrowing isn't refused. The gap shows both
  dates.
- A part may be moved between two positions of one vehicle, but that's never recommended.
- The log isn't edited. A wrong borrowing is undone by borrowing back, and a wrong failure by a repair.
  An order that joined the chain through the mistake stays in it.
- An order is for one part, since each part follows its own chain. A purchase order with three parts
  is logged as three orders with the same reference.
- An order joins an open chain that has been through the position that it names. Of several, it
  prefers one whose gap its part fits, then one with no order that fits, then the one that ends at
  that position, then the oldest. Overdue orders don't count there. If there's no such chain, it joins
  the one whose gap next comes to that position, by a failure or a borrowing, if it's still waiting
  then. It never changes chains, even after its own has closed.
- An order that an older build left without a chain, when its position lent its part, stays a spare
  until that position is next emptied. That's the one exception to rule 7.
- An order's part has to fit the position that it names, or its chain's gap. With no date, it's
  expected after the part's lead time.
- An order is its chain's own, unless it's reserved. It's then the own order of the chain that it's
  reserved for, and of no other, for directing, for donors and for choosing a new order's chain.
- An order is a spare if it's no open chain's own, doesn't fit that chain's gap, or isn't needed there.
  A gap gets its own delivered part, or else a delivered spare, or else its own order that isn't overdue,
  or else a spare on order that isn't overdue, or else its own overdue order, or else an overdue spare.
  Within each of those the earliest date goes first, and then the oldest order, unless delivered spares
  have to be rearranged.
- Spares go first to the vehicle that's due out soonest, and then to the oldest chain. That's so even if
  its trip has already left, or it will miss that trip anyway.
- A gap gets a delivered spare whenever the delivered spares can be arranged to serve it together with
  every more urgent gap that gets one. It takes the first that's free, and only if none is do those
  gaps change to other spares, to free one. A gap's own delivered part and parts on order are never
  rearranged.
- An order is overdue if it isn't delivered and was expected before today. It's still directed, but
  doesn't cover its gap: `nothing_on_order` lists that gap, with the order marked `is_overdue`.
- A delivered part may be installed in any gap that it fits, even if it was directed elsewhere. It
  can also be canceled, as when it's faulty.
- A reservation is refused with the first that applies of `wrong_status`, `closed`, `does_not_fit` and
  `costs_a_trip`. That last is when any trip that's `in_time` would be `at_risk` once all parts were
  directed afresh, and its message names the vehicle of the first such trip to have been booked. A
  refusal leaves any earlier reservation as it was.
- A chain may have several orders reserved for it, and an overdue order may be reserved. A reserved order
  isn't preferred to the chain's other orders.
- A reservation ends when its chain closes, when the order is installed or canceled, or when it's
  released. It never blocks other work, and it may be released even if a trip is then at risk.
- An order is `reservable` for a gap if it's waiting, fits, isn't overdue, and would stop that gap being
  late for a trip, even one that another gap keeps at risk. Those that go nowhere come first, by
  `ready_by` and then the oldest, and then the rest by the gap that they go to, least urgent first.
  Ten are shown, each as `GET /orders/:id` shows it now.
- The quotas are 20,000 positions, 2,000 open chains, 2,000 orders that are on order or on the shelf,
  and 1,000 borrowings in a chain. Past one, a write gets 409 `over_quota`. A position lists up to 20
  parts that fit, and up to 100 donors are shown.
