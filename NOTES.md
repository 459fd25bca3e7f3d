# Notes
README.md explains the words that are used here, and gives the routes and the limits on donors.

## Open questions
None.

## Rules that must always hold
1. Every open chain ends at exactly one empty position, and every empty position ends one chain.
2. Borrowing never changes the total number of gaps.
3. A part goes only where it fits, whether it's borrowed, directed or installed.
4. A waiting order that names an empty position belongs to a chain, and follows that chain to the vehicle
   that now has the gap. A reserved order still points there, but its part follows the chain that it's
   reserved for.
5. No part is promised to two gaps or installed twice, and a gap with no part coming is reported.
6. The spares on the shelf fill as many gaps as they can, once each gap has kept its own delivered part.
7. No gap is left with an overdue order while one that fits it, and isn't overdue, goes nowhere.
8. A donor is never recommended if it's due out before its replacement could be installed. That never
   counts on a part that's going to another gap, or on hours when the workshop is closed.
9. If we borrow from a recommended donor now, and then order its quickest part for it when `needs_order`
   says so, its gap's `ready_by` is no later than its `replaced_by`.
10. A donor is `already_grounded` exactly when a gap on its vehicle has a `ready_by` that's on or after the
    donor's `replaced_by`. Those donors are all listed before the rest.
11. A trip is `in_time` only if each gap on its vehicle has a part that fits, is promised to no other gap,
    and can be installed before the day that it leaves.
12. Making a reservation never puts at risk a trip that was in time.
13. Only `ADMIN_TOKEN` signs in as account 1.

## Other rules
### Days and work
- Days are Tanzania's (UTC+3), and turn at midnight. A date that's sent has to be in the years 2000 to 2999.
- A working day has eight hours, and every day is one. Work that starts now has only the whole minutes
  until 17:00 today, if that's less, and none after that.
- A vehicle is out from the day that a trip leaves through the day that it returns. Until then, that's
  still its next trip.
- A gap's `ready_by` is the day by whose end its directed part could be installed. A delivered part's
  installation starts now, and one on order starts the morning after it's expected. A gap with no order,
  or an overdue one, has none. A vehicle's gaps are worked on at once.
- A donor's `replaced_by` is the day by whose end its replacement could be installed. The removal starts
  now. The installation starts the morning after the part arrives, or the morning after the removal ends
  if that's later, and a delivered part counts as arriving today. The donor may leave the day after.

### The mechanics' log
- A borrowing that can't have happened is refused. One against the service's advice isn't, even within
  one vehicle, since a log that refused it would point the order at the wrong place. Nor is a trip that's
  booked afterwards, or an order that slips.
- The log isn't edited. A wrong borrowing is undone by borrowing back, and a wrong failure by a repair.
  An order that joined the chain through the mistake stays in it.
- A delivered part may be installed in any gap that it fits, even if it was directed elsewhere.
- A trail shows vehicles and positions by the names that they have now.

### Orders
- An order is for one part, since each part follows its own chain. A purchase order with three parts is
  logged as three orders with the same reference.
- An order's part has to fit the position that it names, or its chain's gap. With no date, it's expected
  after the lead time that the part has when it's logged.
- A delivered part can be canceled, as when it's faulty.
- An order joins an open chain that has been through the position that it names. Of several, it prefers
  one whose gap its part fits, then one with no own order that fits and isn't overdue, then the one that
  ends at that position, then the oldest. If there's no such chain, it joins the one whose gap next comes
  to that position, by a failure or a borrowing, if it's still waiting then. It never changes chains, even
  after its own has closed.
- An order that an older build left without a chain, when its position lent its part, stays a spare until
  that position is next emptied. That's the one exception to rule 4. To keep rule 9, the first limit on
  donors takes it as the chain's own at the position that it names, unless it's reserved.

### Directing parts
- An order is the own order of the chain that it's reserved for, or else of the chain that it joined. It's
  a spare if it's no open chain's own, doesn't fit that chain's gap, or isn't needed there.
- A gap gets a delivered part, or else an order that isn't overdue, or else an overdue one. Of each kind, it
  gets its own before a spare, then the one with the earliest date, and then the oldest.
- Spares go first to the most urgent gap. That's the one whose vehicle is due out soonest, even for a trip
  that it will miss, and then the one with the oldest chain.
- A gap gets a delivered spare whenever the delivered spares can be arranged to serve it together with
  every more urgent gap that gets one. It takes the first that's free, and only if none is do those gaps
  change to other spares, to free one. Own delivered parts, and parts on order, are never rearranged.

### Donors
- A donor's replacement is the earliest order that fits it, isn't overdue, and goes to the chain's gap or
  nowhere. It has to be the chain's own, or else name the donor's position and have no chain or
  reservation. No other order counts, since a more urgent gap could take it. If none counts, the donor is
  judged as if the quickest part that fits it were ordered today, and `needs_order` says so.
- Within each group of rule 10, a donor with no trip comes first, then the one that goes out last. The
  least work of removal settles ties, and then the position that was added first. A `limit` cuts the list
  once it's in that order.

### Reservations
- A reservation is refused with the first that applies of `wrong_status`, `closed`, `does_not_fit` and
  `costs_a_trip`. That last is when any trip that's `in_time` would be `at_risk` once all parts were
  directed afresh, and its message names the vehicle of the first such trip to have been booked. A refusal
  leaves any earlier reservation as it was.
- A chain may have several orders reserved for it, and an overdue order may be reserved. A reservation
  never blocks other work. It ends when its chain closes, or its order is installed, canceled or released.
- An order is `reservable` for a gap if it's waiting, fits, isn't overdue, and would stop that gap being
  late for a trip, even one that another gap keeps at risk. Those that go nowhere come first, by `ready_by`
  and then the oldest, and then the rest by the gap that they go to, least urgent first. Each is shown as
  `GET /orders/:id` shows it now.

### Quotas
- There may be 20,000 positions, 2,000 open chains, 2,000 waiting orders, and 1,000 borrowings in a chain.
  Past one of those, a write gets 409 `over_quota`. A position lists up to 20 parts that fit.
