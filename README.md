# Borrowed Parts Trail

This is an HTTP service, on Postgres, for a safari workshop in Tanzania that's far from its suppliers.
When a vehicle's pump fails, the mechanics take one from a parked vehicle, and may then fill that hole
from a third. By the time that the new pump arrives, its order names the wrong vehicle. The service
follows the borrowings, and says where each part should go.

Three kinds of people use it:
- **Mechanics** log failures, borrowings, installations and repairs, and ask which vehicle to borrow from.
- **The storekeeper** logs orders and deliveries, and asks which vehicles have nothing on order.
- **Managers** keep the vehicles, trips and accounts. They watch for trips that are at risk, and can
  reserve a part to save one.

## The words that it uses
- A *position* is a place on a vehicle that takes one part, and lists the parts that fit it.
- When that part fails, the position has a *gap*, and a *chain* opens. Each borrowing moves the gap to the
  *donor*, which is the position that lent. An installation or a repair closes the chain.
- An *order* is for one part, and is *waiting* while that's on order or on the shelf. It's *overdue* if it
  isn't delivered and was expected before today.
- An order that was placed or reserved for a chain is that chain's *own*. To any other, it's a *spare*.
  The service *directs* each waiting part to at most one gap, and does so afresh after every change.

NOTES.md has the exact rules.

## Running it
You need Stet, and Postgres 14 or later. This builds the service, and serves it on a development database
at http://127.0.0.1:8080:

    export ADMIN_TOKEN=$(openssl rand -hex 16)
    echo "$ADMIN_TOKEN"
    stet run

`ADMIN_TOKEN` signs in the first manager, and the service won't start unless it has at least 16 bytes. For
production, `stet release` builds the service into out/. It then also reads `DATABASE_URL`, `HOST`, `PORT`,
and `HOSTS` for the names that it answers to.

## An example
This starts from an empty database. Each comment shows the parts of the reply that matter, with the dates
that you would see on 2027-03-01.

In a second shell, set `ADMIN_TOKEN` to the same value. Then add three vehicles, with a fuel pump each:

    api() { curl -s "127.0.0.1:8080$1" -H "Authorization: Bearer $ADMIN_TOKEN" ${2:+--json "$2"}; echo; }

    api /parts '{"number": "FP-1", "name": "Fuel pump", "lead_days": 14}'
    for name in Simba Twiga Tembo; do api /vehicles "{\"name\": \"$name\"}"; done
    for id in 1 2 3; do
      api /vehicles/$id/positions '{"name": "fuel pump", "part_id": 1, "fits": [1],
        "removal_minutes": 60, "install_minutes": 90}'
    done

Simba's pump fails, which opens chain 1. Either of the others could lend one, and would have its own
replaced in 15 days if a pump were ordered today:

    api /failures '{"position_id": 1, "note": "seized"}'
    # {"id":1, … "ends_at":{… "vehicle":"Simba"}}
    api /chains/1/donors
    # {"items":[{"at":{… "vehicle":"Twiga"}, … "replaced_by":"2027-03-16","needs_order":true, …},
    #           {"at":{… "vehicle":"Tembo"}, … "replaced_by":"2027-03-16","needs_order":true, …}]}

Simba gets Twiga's pump, and then Twiga gets Tembo's. The storekeeper sees that Tembo now has the gap:

    api /borrowings '{"from_position_id": 2, "to_position_id": 1}'
    # {"id":1, … "ends_at":{… "vehicle":"Twiga"}}
    api /borrowings '{"from_position_id": 3, "to_position_id": 2}'
    # {"id":1, … "ends_at":{… "vehicle":"Tembo"}}
    api '/gaps?nothing_on_order=true'
    # {"items":[{"chain_id":1,"at":{"position_id":3, … "vehicle":"Tembo"},"fits":[1]}]}

The order `names` Simba, but it `points_at` the end of Simba's chain, and that's where its part `goes_to`.
Installing it there closes the chain:

    api /orders '{"reference": "PO-7", "part_id": 1, "position_id": 1}'
    # {"id":1, … "expected_on":"2027-03-15","names":{… "vehicle":"Simba"},"chain_id":1,
    #  "points_at":{… "vehicle":"Tembo"},"goes_to":{… "vehicle":"Tembo"}}
    api /orders/1/delivery '{}'
    # {"id":1, … "status":"delivered", … "goes_to":{"position_id":3, … "vehicle":"Tembo"}}
    api /installations '{"order_id": 1, "position_id": 3}'
    # {"id":1, … "closed_by":{"part_id":1,"order_id":1, …}}
    api /gaps
    # {"items":[]}

## Choosing a donor
`GET /chains/:id/donors` lists the positions that can safely lend to a gap, best first. Each holds a part
that fits, and is on another vehicle, which may lend and isn't due out before its replacement could be
installed. So cancel any trip that a vehicle won't make. The best donors are `already_grounded`: they're
waiting for another part anyway, so borrowing from them costs no days on the road while the dates hold.

Borrow from a donor now, and then order its quickest part for it if `needs_order` says so. Its gap will be
`ready_by` the day that its `replaced_by` gave, or sooner.

### Limits on donors
These also keep a position off the list:

1. **Its new order could join another chain.** That's when it needs an order, another open chain has been
   through it, and this chain has an own order that fits it and isn't overdue, but is going to another gap.
2. **It could take a spare that its own trip depends on.** That's when its vehicle's next trip is `in_time`,
   and one of that vehicle's gaps is getting a spare that fits this position too. Reserve the spare for
   that gap's chain, and the donor comes back.
3. **A slow order hides it,** even if a new one would come in time, since a date from the supplier is
   better evidence than a lead time. Log a quicker order for the donor's position, and ask again. A stock
   order won't do.

If another open chain has been through the donor, **log its order after the borrowing.** The log can't
tell that an earlier order is meant for a borrowing that's still to come, so the order may join that
other chain, and it never changes chains. If one ends up going to the wrong gap, a manager can reserve it.

## Keeping trips on time
`GET /departures` gives each trip an `outlook`. It's `ready` if its vehicle has no gap, and `in_time` if
each gap has a `ready_by` that's before the day that it leaves. Otherwise it's `at_risk`, and
`late_chain_ids` says which gaps are late for it.

For one of those, `GET /chains/:id/reservable` lists the orders that would be in time. Each has the `costs`
of reserving it, which are the trips that it would put at risk. A manager can reserve one that has none.

**A borrowing, or even a punctual delivery, can still redirect a part and put a trip at risk,** since parts
are directed afresh after every change. That goes for a recommended borrowing too, for the donor's own
trips, and for a trip that a reservation saved. Look at `GET /departures` after each one, and after booking
a trip.

## Routes
Send a token as `Authorization: Bearer …`. Everyone who's signed in may read everything, and a manager may
do anything. A field in brackets is optional, and a PATCH takes any of its fields.

| Route | Who | Body, or what it's for |
|-|-|-|
| `GET /gaps` | | Each empty position, its `order` and `ready_by`, soonest trip first. `?nothing_on_order=true` lists those with no order, or one that `is_overdue` |
| `GET /departures` | | Pages of the trips that aren't over, soonest first. `?at_risk=true` lists only those at risk |
| `GET /chains/:id/reservable` | | Up to ten orders that would stop its gap being late, each as its `order`, `ready_by` and `costs` |
| `GET /chains/:id/donors` | | Up to 100 safe donors, best first. `?limit=` may be from 1 to 100 |
| `GET /chains/:id` | | The trail, from the failure to where it `ends_at` |
| `GET /orders/:id` | | An order. A delivered one with no `goes_to` stays on the shelf |
| `GET /accounts`, `/parts`, `/vehicles`, `/vehicles/:id/positions`, `/vehicles/:id/trips`, `/chains`, `/orders` | | Pages of up to 100. Pass `next` as `?after=`. The newest chain is first, and orders take `?status=` |
| `POST /failures` | mechanic | `position_id`, [`note`] |
| `POST /borrowings` | mechanic | `from_position_id`, `to_position_id` |
| `POST /installations` | mechanic | `order_id`, `position_id` |
| `POST /repairs` | mechanic | `position_id`, `part_id`, for a part that came from no order |
| `POST /parts`, `PATCH /parts/:id` | storekeeper | `number`, which no other part has, `name`, `lead_days` |
| `POST /orders` | storekeeper | `reference`, `part_id`, [`position_id`], [`expected_on`]. With no position, it's for stock |
| `PATCH /orders/:id` | storekeeper | `reference`, `expected_on` |
| `POST /orders/:id/delivery`, `/orders/:id/cancellation` | storekeeper | |
| `POST /orders/:id/reservation` | manager | `chain_id`, which the order then shows as `reserved_for` |
| `DELETE /orders/:id/reservation` | manager | Releases it, even if that puts a trip at risk |
| `POST /vehicles`, `PATCH /vehicles/:id` | manager | `name`, which no other vehicle has, [`may_lend`] |
| `POST /vehicles/:id/positions` | manager | `name`, `part_id`, `fits`, `removal_minutes`, `install_minutes` |
| `PATCH /positions/:id` | manager | The same, without `part_id` |
| `POST /vehicles/:id/trips`, `DELETE /trips/:id` | manager | `leaves_on`, `returns_on`, as in `2027-03-01` |
| `POST /accounts` | manager | `name`, `role` |
| `POST /accounts/:id/token` | manager | Gives a new token, and ends the last one. Account 1 is `ADMIN_TOKEN`'s, and gets 409 `admin_account` |

A reply leaves out a field that has no value. A refusal is `{"error": …}`, often with a `code`.

Send an `Idempotency-Key` header with a write to make it safe to retry. A retry of a write to an order
shows that order as it is now. A different request with the same key gets 409.

## What's proved
The decisions are proved for every input, against the rules in NOTES.md and the limits above. Loading the
facts for a decision, and saving or showing its answer, are only tested. The proofs cover the plan as it
stands now, and not where parts will go after the next borrowing or delivery.

- **Borrowing** never adds or loses a gap, and never gives a chain a second end. Neither a borrowing nor an
  installation puts a part where it doesn't fit (src/moves.stet).
- **A new order** joins the best of the chains that were found for it (src/order_chains.stet).
- **Each part is directed** to at most one gap, which it fits, in the order of preference that the notes
  give. No gap goes without, or waits on an overdue order, while a better part goes nowhere. No other
  arrangement of the spares on the shelf fills more gaps (src/board.stet and src/supply.stet).
- **A donor** is never recommended if it's due out before its replacement could be installed. Of the
  positions that were found, the list has exactly those that the rules allow, each with the right date
  and marks. They're ranked by being grounded, by trip and by work of removal (src/advice.stet).
- **Each gap's `ready_by` and each trip's `outlook`** are right for the parts as they're directed, so no
  trip is `in_time` on the strength of a part that's late or promised elsewhere (src/forecast.stet).
- **A reservation** is saved only after it's found to put none of the trips that were weighed at risk. The
  reservable orders are exactly those that would be in time, best first (src/reservations.stet and
  src/forecast.stet).

## What the database checks
These aren't proved, but Postgres refuses any commit that would break one (src/database.stet).

- An open chain ends at exactly one empty position, and every empty position ends a chain.
- Each new borrowing fills the position where its chain ended, and a chain ends at its last donor.
- A position holds only a part that fits it, and an order is installed at most once.
- An order joins only an open chain that has been through the position that it names, and never
  changes chains. Its part and that position never change, and its status never goes back.
- Emptying a position or logging an order leaves no waiting order for that gap without a chain.
- An order is reserved only while it's waiting, and only for a chain that's open.
- No failure, borrowing or installation is edited or deleted, and no order is deleted.
- Account 1 has no stored token.

## What's only tested
The rest has tests, and no proof. That includes:
- All of the SQL, which finds each vehicle's next trip, the positions that may lend, the trips to weigh for
  a reservation, and the chains that an order could join, with what each has on order.
- The code that hands those facts to the decisions, and makes the replies. It says which orders are a
  chain's own, picks the gaps with nothing on order, and cuts each list to its limit.
- That once advice is followed, the donor's gap is ready by its `replaced_by`, and its next trip isn't put
  at risk unless another vehicle takes one of its parts.
- Where parts go with a reservation, both when it's weighed and once it's saved.
- The clock in Tanzania, signing in, roles, retries, races and quotas.
- That the database's rules let every valid request through.

`stet prove` runs the proofs, and `stet test --scripts` runs the tests. Most tests play a scene against the
whole server. Some play generated days on both the server and a plain model of the rules
(src/model.tests), and expect the same answers. The scripts in test/ time the built program at its quotas.
slow/longest_chains.sh does so with the longest chains too, and is run by hand.
