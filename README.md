# Borrowed Parts Trail

An HTTP service, on Postgres, for a workshop that borrows parts between safari vehicles.

A *position* is a place on a vehicle that takes one part. When its part fails, it has a *gap*, and a
*chain* opens. Each borrowing moves that gap to the donor, and the chain's orders follow it. The
service directs arriving parts, finds gaps with nothing on order, and recommends donors. It also shows
which trips are at risk, and lets a manager reserve a part to save one.

The workshop closes at 17:00, Tanzania's time. No date that the service gives counts work after that.

## Running it
Postgres 14 or later has to be installed. This builds the service, and serves it on a development
database at http://127.0.0.1:8080:

    export ADMIN_TOKEN=$(openssl rand -hex 16)
    stet run

For production, `stet release` builds it into out/. It reads `DATABASE_URL`, `ADMIN_TOKEN`, `HOST`,
`PORT`, and `HOSTS` for the names that it answers to.

## An example
In a second shell with the same `ADMIN_TOKEN`, set up three vehicles, with a fuel pump each:

    api() { curl -s "127.0.0.1:8080$1" -H "Authorization: Bearer $ADMIN_TOKEN" ${2:+--json "$2"}; echo; }

    api /parts '{"number": "FP-1", "name": "Fuel pump", "lead_days": 14}'
    for name in Simba Twiga Tembo; do api /vehicles "{\"name\": \"$name\"}"; done
    for id in 1 2 3; do
      api /vehicles/$id/positions '{"name": "fuel pump", "part_id": 1, "fits": [1],
        "removal_minutes": 60, "install_minutes": 90}'
    done

Simba's pump fails. It gets Twiga's, and Twiga gets Tembo's:

    api /failures '{"position_id": 1, "note": "seized"}'
    api /chains/1/donors
    api /borrowings '{"from_position_id": 2, "to_position_id": 1}'
    api /borrowings '{"from_position_id": 3, "to_position_id": 2}'
    api '/gaps?nothing_on_order=true'

The order `names` Simba, but it `points_at` Tembo, and that's where its part `goes_to`:

    api /orders '{"reference": "PO-7", "part_id": 1, "position_id": 1}'
    api /orders/1/delivery '{}'
    api /installations '{"order_id": 1, "position_id": 3}'

## Borrowing from a grounded vehicle
A donor is `already_grounded` if its vehicle has a gap whose `ready_by` is on or after the donor's
`replaced_by`. Borrowing from it costs no days on the road while both dates hold, so those donors come
first. A gap with no `ready_by` doesn't count. Even a grounded vehicle isn't recommended if it's due out
before its replacement could be installed, so cancel a trip that it won't make.

## Saving a trip
`GET /departures` gives each trip an `outlook`. It's `ready` if its vehicle has no gap, and `in_time` if
each gap's `ready_by` is before the day that it leaves. Otherwise it's `at_risk`, and `late_chain_ids`
says which gaps are to blame.

For one of those, `GET /chains/:id/reservable` lists the orders that would be in time. Each has the
`costs` of reserving it, which are the trips that it would put at risk. One with none can be reserved,
and then counts as that chain's own until the chain closes, or the order is installed, canceled or
released. A later borrowing, trip or delivery can still put a trip at risk, so keep an eye on the list.

## Limits on donors
Borrow from a recommended donor now, and then order its quickest part for it if `needs_order` says so.
Its gap's `ready_by` will be no later than its `replaced_by`. These keep a position off the list, even on
a grounded vehicle:

- **Its new order could join another chain.** That's when it needs an order, another open chain has been
  through it, and this chain has an own order that fits it and isn't overdue, but is going to another gap.
- **It could take a spare that its own trip depends on.** That's when its vehicle's next trip is `in_time`,
  and one of that vehicle's gaps is getting a spare that fits this position too. Reserve the spare for
  that gap's chain, and the donor comes back.
- **A slow order hides it,** even if a new one would come in time, since a date from the supplier is
  better evidence than a lead time. Log a quicker order for the donor's position, and ask again. With no
  chain and no reservation, it counts for that position alone, unless it's overdue or going to another
  gap. A stock order doesn't count.

If another open chain has been through the donor, **log its order after the borrowing.** The log can't
tell that an earlier order is meant for a borrowing that's still to come, so the order may join that
other chain, and it never changes chains. If one ends up going to the wrong gap, a manager can reserve it.

**A borrowing, or even a punctual delivery, can still redirect a part and put a trip at risk,** since parts
are directed afresh after every change. That goes for a recommended borrowing too, and for the donor's
own trips. Look at `GET /departures` after each one.

## Routes
Everyone who's signed in may read everything, and a manager may do anything. `ADMIN_TOKEN` signs in
the first manager, which is account 1, and nothing else does. A field in brackets is optional, and a
PATCH takes any of its fields.

| Route | Who | Body, or what it's for |
|-|-|-|
| `GET /gaps` | | Each empty position, its `order` and `ready_by`, soonest trip first. `?nothing_on_order=true` lists those with no order, or one that `is_overdue` |
| `GET /departures` | | Pages of the trips that aren't over, soonest first. `?at_risk=true` lists only those at risk |
| `GET /chains/:id/reservable` | | Up to ten orders that would stop its gap being late, each as its `order`, `ready_by` and `costs` |
| `GET /chains/:id/donors` | | Safe donors, best first, starting with those that are `already_grounded`. One with `needs_order` is safe only if the quickest part that fits it is ordered today |
| `GET /chains/:id` | | The trail, from the failure to where it `ends_at` |
| `GET /orders/:id` | | An order. A delivered one with no `goes_to` stays on the shelf |
| `GET /accounts`, `/parts`, `/vehicles`, `/vehicles/:id/positions`, `/vehicles/:id/trips`, `/chains`, `/orders` | | Pages of up to 100. Pass `next` as `?after=`. Orders take `?status=` |
| `POST /failures` | mechanic | `position_id`, [`note`] |
| `POST /borrowings` | mechanic | `from_position_id`, `to_position_id` |
| `POST /installations` | mechanic | `order_id`, `position_id` |
| `POST /repairs` | mechanic | `position_id`, `part_id`, for a part that came from no order |
| `POST /parts`, `PATCH /parts/:id` | storekeeper | `number`, `name`, `lead_days` |
| `POST /orders` | storekeeper | `reference`, `part_id`, [`position_id`], [`expected_on`] |
| `PATCH /orders/:id` | storekeeper | `reference`, `expected_on` |
| `POST /orders/:id/delivery`, `/orders/:id/cancellation` | storekeeper | |
| `POST /orders/:id/reservation` | manager | `chain_id`, which the order then shows as `reserved_for` |
| `DELETE /orders/:id/reservation` | manager | Releases it, even if that puts a trip at risk |
| `POST /vehicles`, `PATCH /vehicles/:id` | manager | `name`, [`may_lend`] |
| `POST /vehicles/:id/positions` | manager | `name`, `part_id`, `fits`, `removal_minutes`, `install_minutes` |
| `PATCH /positions/:id` | manager | The same, without `part_id` |
| `POST /vehicles/:id/trips`, `DELETE /trips/:id` | manager | `leaves_on`, `returns_on`, as in `2027-03-01` |
| `POST /accounts` | manager | `name`, `role` |
| `POST /accounts/:id/token` | manager | Gives a new token, and ends the last one. For account 1, it's 409 `admin_account` |

A reply leaves out a field that has no value. A refusal is `{"error": …}`, often with a `code`. Send
an `Idempotency-Key` header with a write to make it safe to retry.

## What's proved
The proofs cover the decisions. Loading the facts for a decision, and saving or showing its answer, are
only tested.

They also cover just the plan as it stands now, and not where parts will go after the next borrowing or
delivery.

- **Borrowing** (src/moves.stet) swaps the donor's part with the recipient's gap, so it changes
  neither the number of gaps nor the number of ends that any chain has. It's refused exactly when
  there's no gap, no part or no fit. No borrowing or installation puts a part where it doesn't fit.
- **A new order** (src/orders.stet) joins the best of the chains that have been through the position that
  it names, by the preferences in NOTES.md. A chain that can use the part, and has no order of its own
  that fits and isn't overdue, comes first, even if another chain's gap is at that position.
- **The list of gaps** (src/gaps.stet) has each gap once, with the most urgent first: by the soonest trip,
  and then the oldest chain. Each waiting order is considered once, by its date, with overdue ones last.
- **Directing** (src/supply.stet) sends a part only where it fits, and to at most one gap. No gap
  goes without while a part that fits is left over, or is left with an overdue order while one that fits
  and isn't overdue goes nowhere. A gap prefers a delivered part, then an order that isn't overdue, then
  an overdue one, and of each kind its own before a spare. Except among delivered spares, it then goes by
  the orders' dates, as above. It misses a better part only if that goes to the part's own chain, or as a
  spare to a more urgent gap.
- **The spares on the shelf** (src/supply.stet) fill as many gaps as they can, once each gap has kept
  its own delivered part. No other arrangement fills more gaps, or favors the urgent ones more. Each gap
  takes the first free spare in turn, unless rearranging them changes which gaps are filled.
- **A donor is recommended** (src/advice.stet) exactly when it's another vehicle, its part fits, that part
  can be removed before its next trip and replaced as below, and neither of the first two limits on donors
  applies. `replaced_by` is the first day that the working rules in NOTES.md allow. The vehicle's other
  gaps may still keep it from that trip.
- **A donor's replacement** (src/advice.stet) is taken to be the earliest order that fits it, isn't overdue
  and isn't directed to another gap, among the chain's own and those that are waiting to join it at that
  position. `needs_order` is true exactly when there's none, and the advice then assumes a new order today.
  That the gap is then ready by `replaced_by` is only tested.
- **A donor is `already_grounded`** (src/advice.stet) exactly when a gap on its vehicle has a `ready_by`
  that's on or after its `replaced_by`. Those donors all come before the rest. Within each group, a donor
  with no trip or the latest trip comes first, and the least work of removal settles ties.
- **A gap's `ready_by`** (src/forecast.stet) is the first day that the working rules allow for its
  directed part. It has none exactly when there's no such part, or that's overdue.
- **A trip is `in_time`** (src/forecast.stet) only if each gap on its vehicle has a part that fits, is
  directed to no other gap, and can be installed before the day that it leaves. It's `ready` exactly
  when there's no gap, and `at_risk` exactly when a gap is late. `late_chain_ids` lists just those gaps.
- **A reservation's costs** (src/forecast.stet) are exactly the trips that are in time now, and wouldn't
  be with that reservation. One is saved only after it's found to have none (src/reservations.stet).
  Working out where the parts would go with it is only tested.
- **The reservable orders** (src/forecast.stet) are exactly those that fit a gap, and could be installed
  in time for a trip that it's late for. They're in the order that NOTES.md gives, and each has the
  first day that it could be installed. Only the first ten are shown.

## What's checked at run time
These aren't proved. The database refuses any commit that would break one (src/database.stet).

- An open chain ends at exactly one empty position, and every empty position ends a chain.
- Each new borrowing fills the position where its chain ended, and a chain ends at its last donor.
- A position holds only a part that fits it, and an order is installed at most once.
- An order joins only an open chain that has been through the position that it names, and never
  changes chains. Its part and that position never change, and its status never goes back.
- Emptying a position or logging an order leaves no waiting order for that gap without a chain.
- An order is reserved only while it's waiting, and only for a chain that's open.
- No failure, borrowing or installation is edited or deleted, and no order is deleted.
- Account 1 has no stored token.

## What's only tested
- All of the SQL that loads and saves rows. That includes finding a vehicle's next trip, a part's
  lead time, the positions that may lend, the chains that have been through a position, and whether
  each of those can use a part or has one that isn't overdue.
- The day in Tanzania, and how long it is until closing.
- The code that hands those rows to the proved functions, and turns their answers into replies. That
  includes telling the advice which orders are the chain's own or waiting to join it, where each is
  directed, and each gap's `ready_by` and spare. It also includes cutting the lists of donors and
  reservable orders to their limits, and which gaps `nothing_on_order` lists.
- That once the advice is followed, the donor's gap is ready by its `replaced_by`, and its next trip isn't
  put at risk unless another vehicle takes one of its parts.
- That a reserved order counts as its new chain's own, and as no other's.
- That the trips which are weighed for a reservation are all those that it could cost, and that once
  it's saved, the parts go where they did when it was weighed.
- That a reservable order, once reserved, goes to that gap and gives it the `ready_by` that was shown.
- That the database's rules let every valid request through.
- Signing in, roles, retries after crashes, races and quotas.

src/model.tests compares the whole server with a plain model as days pass, and expects exactly the
same chains, orders, gaps, donors, departures and reservable orders, in the same order. Where spares have
to be rearranged, it accepts any arrangement that serves the right gaps. It also tries each recommended
borrowing on a copy of the model. test/largest.py runs the built program at its quotas, test/shelf.py
times it as it shares out a full shelf, test/reserving.py as it weighs reservations, test/grounded.py as
it finds grounded donors, test/lending.py as it applies the limits on donors, and test/growing.py while
the tables grow faster than Postgres analyzes them. slow/longest_chains.sh, which is run by hand, finds
donors with every open chain as long as it may be.
