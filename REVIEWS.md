# Reviews
Both bugs below have been fixed, and the owner has answered all of the questions. NOTES.md has the rules
as they are now.

## 2027-01-09, of 786ec71
One bug was found, and there are six questions for the owner. Everything here was seen on the running
server, on Postgres. Day 0 is today, and each installation takes 90 minutes.

### Bug: the order that makes a donor safe goes to another vehicle
**Input.** Part A takes 5 days to come, and B takes 30. Simba, Twiga and Tembo each have a pump that
takes either, and Chui's takes only A. All hold A, and take 60 minutes to remove. Twiga leaves on day 10.

1. Twiga's pump fails (chain 1), and it borrows Tembo's. Nothing is ordered.
2. Simba's pump fails (chain 2). Order B for Simba, and borrow from Chui to Simba. B `goes_to` Tembo.
3. `GET /chains/2/donors` lists Simba and Twiga, each with `needs_order` true and `replaced_by` day 6.
4. Do as that and README.md say: borrow from Twiga to Chui, and then order A for Twiga's pump.

**The right answer.** Twiga's gap is ready by day 6 and its trip is `in_time`, or else step 3 doesn't
recommend Twiga. It lent its pump on the strength of that order, which names its own empty position.
Rule 8 says that a donor is never recommended on the strength of a part that's going to another gap.

**What it did.** The order gets `chain_id` 1 and `goes_to` Tembo, which has no trip, and still does once
it's delivered. Twiga gets B, with `ready_by` day 31, so its trip is `at_risk`. Nothing is listed by
`nothing_on_order`. The advice and the order's chain each follow their own rule in NOTES.md, and the harm
is where they meet. It's rare, and a manager who notices can save the trip by a reservation. Naming
Chui's pump in the order also works, but nothing tells the storekeeper so.

### For the owner to decide
Each of these follows the written rules, but could cost a trip or days on the road.

1. **Should advice warn that a borrowing would cost a trip, even the donor's own?** Simba's pump takes
   only B. Tembo's left pump takes A or B and holds B, its right takes only A, and it leaves on day 10.
   Simba fails, and B is ordered for it for day 2. Tembo's right pump fails, and a stock A is delivered,
   so its trip is `in_time`. The only donor for Simba is Tembo's left pump, `replaced_by` day 3, with no
   order needed. After that borrowing, A goes to the left pump, the right has nothing on order, B goes
   nowhere, and the trip is `at_risk`. The same happens to a third vehicle if the A was going there.
2. **Should `already_grounded` allow for a quicker part that's on its way?** Go on from case 1 of the
   ticket on grounded vehicles, and order a stock gearbox for day 2. It goes nowhere while it's on order,
   so Tembo is still marked, and first. Borrow its pump, and order one. Once the stock gearbox is
   delivered, it goes to Tembo, which then waits only for the pump, until day 6.
3. **Should a grounded vehicle lend although it's booked for a trip that it's going to miss?** This is
   the open question in NOTES.md. In that same case 1, a trip on day 5 or 6 takes Tembo off the list, so
   sound Twiga is first. So does a trip of days -2 to 0. That's what SPEC.md asks, but not the ticket.
4. **Should a trip that has already left make its gap the most urgent?** Simba is booked for days -3 to
   4, and Twiga for day 2. Both pumps fail, and one is delivered for stock. It goes to Simba, and both
   trips are `at_risk`. That's right if Simba can still join its safari, but not if the booking is stale.
5. **Should a gap's overdue order keep it from a stock order that's on time?** Simba leaves on day 10, its
   own order was expected on day -1, and a stock one is expected on day 1. The stock one goes nowhere, the
   trip is `at_risk`, and `nothing_on_order` lists Simba, which invites a needless third order.
6. **Should an order follow its position once its chain has closed?** Order a pump for Simba, log a
   failure there by mistake, and undo it by a repair. Then Tembo's pump fails, and then Simba's really
   does. The order names Simba but goes to Tembo, and Simba has nothing on order.

Two limits that the owner has already accepted still cost a trip when tried: parts on order aren't
rearranged, and an order that's logged for a donor before its borrowing can join an earlier chain.

### What else was tried, and held
- 768 random workshops, with 9,519 recommended borrowings and 388 attempts to reserve. The gaps, each
  order's `points_at` and `goes_to`, the grounded mark and its place in the list, and each reservation's
  `costs` and `ready_by` were checked. Only the bug made a donor later than its `replaced_by`.
- Strangers, bad tokens and each role on 19 routes. Odd names, ids, dates, limits and cursors.
- Repeats with a key, also at once and after killing the server. Ten callers after one part, or one
  delivery, and callers racing to the quota of open chains. Nothing was lost or done twice.
- The quotas with the longest names, 50,000 trips and a chain of 999 borrowings, and a history of 50,000
  closed chains. No request on its own took over about a second, except `reservable` on a full shelf that
  was built to be hard to share out, which took up to 2.6 s.
- Not tried: closing time and midnight, since the server ran on the real clock. That code was only read.

## 2027-01-09, of 3856c92
A second look at the same code, in the places that the review above left out. It found one small bug, and
has four more questions for the owner. The bug and the questions above are still open. Day 0 is today,
each removal takes 60 minutes, and each installation 90.

### Bug: logging the quicker order doesn't bring back a donor that a slow order hid
**Input.** Part A takes 5 days to come, and B takes 30. Simba's pump takes only B. Twiga's takes A or B,
and holds B. Twiga leaves on day 10.

1. Simba's pump fails (chain 1). Its donor is Twiga, with `needs_order` true and `replaced_by` day 6.
2. Order B for Simba. Now there's no donor, which is the limit "A slow order hides a donor" in README.md.
3. Do as that says: "Log the quicker order, and then ask for donors again." The quicker part is A.

**The right answer.** There's some way to log A after which Twiga is listed, with `replaced_by` day 6.
That's the remedy that came with the limit when the owner accepted it. Twiga really is safe: order A for
it and borrow anyway, and its gap has `ready_by` day 6, and its trip is `in_time`.

**What it did.** An order of A for Simba gets 409 `does_not_fit`. One for Twiga or for stock is accepted,
but the list stays empty, and reserving either for chain 1 gets `does_not_fit`. The list is still empty
once Twiga's A is on the shelf. So Simba waits until day 31 for a pump that it could have had today. Each
answer follows its own rule in NOTES.md, and no unsafe donor is shown. It takes a quicker part that fits
the donor and not the gap.

### For the owner to decide
The first three follow the written rules, but can cost a trip.

1. **Should a part that comes on its date be able to cost a trip?** Simba takes A or B, and leaves on
   day 10. Chui takes only A, and leaves on day 11. Both fail. Order B for Simba for day 2, and A for
   stock for day 0. A goes to Chui, and both trips are `in_time`. Log A's delivery, on its date. It now
   goes to Simba, B goes nowhere, and Chui has nothing on order and is `at_risk`. So `in_time` can fail
   even though nothing slips and nothing new happens. Reserving A for Chui saves both trips.
2. **Should a spare go to a vehicle that will miss its trip anyway?** Simba leaves on day 3, and needs a
   pump and a gearbox, which is expected on day 60. Chui leaves on day 4, and needs only a pump. One is
   delivered for stock. It goes to Simba, and both trips are `at_risk`. Reserving it for Chui saves Chui's.
3. **Should the storekeeper's list show a donor that still needs its order?** A takes 5 days, a stock A
   is expected on day 30, and Twiga leaves on day 10. Simba fails, and Twiga is recommended with
   `needs_order` true. The mechanic borrows. The stock order now covers Twiga, so `nothing_on_order` is
   empty, although the advice depended on a new order today. Only `/departures` flags it, as `at_risk`.
4. **Should the admin's account have two tokens?** Any manager can `POST /accounts/1/token`. README.md
   says that this "ends the last one", but `ADMIN_TOKEN` still works. The new token logs work as admin. It
   still works after that manager's own token is replaced, and after a restart with another `ADMIN_TOKEN`,
   so an owner who does both to shut someone out hasn't done so.

### What else was tried, and held
- Closing time and midnight, on the simulated clock of a test that isn't committed: ten times from 08:00
  to two days later, including each side of 17:00, of midnight and of midnight UTC. Donors, `ready_by`,
  departures, overdue orders and a new order's date were right at each. The rest used the built server.
- Two copies on one database, with 12 callers making 3,596 random writes while their connections to
  Postgres were cut, and retrying with keys on either copy. The failures, borrowings, orders and
  installations that were saved matched the successes in number, and both copies gave the same answers.
- A dump and restore of that database. Upgrades from the builds of 04ed1c0 and 7aa60d0, which kept the
  log, the orders and the keys. Left running beside this build, an old one refuses with 400 or 500 the
  writes that would break a newer rule of the database, such as closing a chain that has a reservation.
- Each PATCH route, with taken names, nulls, unknown fields, repeated parts and the last date allowed.
  A key that's reused for another body or order. Paging on from a trip that has just been deleted.
- 1,990 open chains that had all been through one position, with half of their orders reserved, 20,000
  positions and 100,000 trips. Six routes were called 20 times each, before and after an analysis, and the
  slowest call took 1.1 s.
