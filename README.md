# Borrowed Parts Trail

An HTTP service, on Postgres, for a workshop that borrows parts between safari vehicles.

A *position* is a place on a vehicle that takes one part. When its part fails, it has a *gap*, and a
*chain* opens. Each borrowing moves that gap to the donor, and the chain's orders follow it. The
service directs arriving parts, finds gaps with nothing on order, and recommends donors.

## Running it
Postgres 14 or later has to be installed. This builds the service, and serves it on a development
database at http://127.0.0.1:8080:

    export ADMIN_TOKEN=$(openssl rand -hex 16)
    stet run

For production, `stet release` builds it into out/. It reads `DATABASE_URL`, `ADMIN_TOKEN`, `HOST`,
`PORT`, and `HOSTS` for the names that it answers to.

## An example
In a second shell with the same `ADMIN_TOKEN`, set up three vehicles, with a fuel pump each:

    api() { curl -s "127.0.0.1:8080$1" -H "Authorization: Bearer $ADMIN_TOKEN" ${2:+--json "$2"}; echo; }

    api /parts '{"number": "FP-1", "name": "Fuel pump", "lead_days": 14}'
    for name in Simba Twiga Tembo; do api /vehicles "{\"name\": \"$name\"}"; done
    for id in 1 2 3; do
      api /vehicles/$id/positions '{"name": "fuel pump", "part_id": 1, "fits": [1],
        "removal_minutes": 60, "install_minutes": 90}'
    done

Simba's pump fails. It gets Twiga's, and Twiga gets Tembo's:

    api /failures '{"position_id": 1, "note": "seized"}'
    api /chains/1/donors
    api /borrowings '{"from_position_id": 2, "to_position_id": 1}'
    api /borrowings '{"from_position_id": 3, "to_position_id": 2}'
    api '/gaps?nothing_on_order=true'

The order `names` Simba, but it `points_at` Tembo, and that's where its part `goes_to`:

    api /orders '{"reference": "PO-7", "part_id": 1, "position_id": 1}'
    api /orders/1/delivery '{}'
    api /installations '{"order_id": 1, "position_id": 3}'

## Routes
Everyone who's signed in may read everything, and a manager may do anything. `ADMIN_TOKEN` signs in
the first manager. A field in brackets is optional, and a PATCH takes any of its fields.

| Route | Who | Body, or what it's for |
|-|-|-|
| `GET /gaps` | | Each empty position and its `order`, soonest trip first. Takes `?nothing_on_order=true` |
| `GET /chains/:id/donors` | | Safe donors, best first. One with `needs_order` is safe only if the quickest part that fits it is ordered today |
| `GET /chains/:id` | | The trail, from the failure to where it `ends_at` |
| `GET /orders/:id` | | An order. A delivered one with no `goes_to` stays on the shelf |
| `GET /accounts`, `/parts`, `/vehicles`, `/vehicles/:id/positions`, `/vehicles/:id/trips`, `/chains`, `/orders` | | Pages of up to 100. Pass `next` as `?after=`. Orders take `?status=` |
| `POST /failures` | mechanic | `position_id`, [`note`] |
| `POST /borrowings` | mechanic | `from_position_id`, `to_position_id` |
| `POST /installations` | mechanic | `order_id`, `position_id` |
| `POST /repairs` | mechanic | `position_id`, `part_id`, for a part that came from no order |
| `POST /parts`, `PATCH /parts/:id` | storekeeper | `number`, `name`, `lead_days` |
| `POST /orders` | storekeeper | `reference`, `part_id`, [`position_id`], [`expected_on`] |
| `PATCH /orders/:id` | storekeeper | `reference`, `expected_on` |
| `POST /orders/:id/delivery`, `/orders/:id/cancellation` | storekeeper | |
| `POST /vehicles`, `PATCH /vehicles/:id` | manager | `name`, [`may_lend`] |
| `POST /vehicles/:id/positions` | manager | `name`, `part_id`, `fits`, `removal_minutes`, `install_minutes` |
| `PATCH /positions/:id` | manager | The same, without `part_id` |
| `POST /vehicles/:id/trips`, `DELETE /trips/:id` | manager | `leaves_on`, `returns_on`, as in `2027-03-01` |
| `POST /accounts` | manager | `name`, `role` |
| `POST /accounts/:id/token` | manager | Gives a new token, and ends the last one |

A reply leaves out a field that has no value. A refusal is `{"error": …}`, often with a `code`. Send
an `Idempotency-Key` header with a write to make it safe to retry.

## What's proved
These are about the functions that decide, given the rows that were loaded for them.

- **Borrowing** (src/moves.stet) swaps the donor's part with the recipient's gap, so it changes
  neither the number of gaps nor the number of ends that any chain has. It's refused exactly when
  there's no gap, no part or no fit. No borrowing or installation puts a part where it doesn't fit.
- **Directing** (src/supply.stet) sends a part only where it fits, and to at most one gap. No gap
  goes without while a part that fits is left over. A gap whose own order fits gets one of its own
  orders, or a part that has already arrived.
- **A recommended donor** (src/advice.stet) is another vehicle, its part fits, and before its next
  trip there's time for a replacement that fits to arrive and be installed. That's one of the
  chain's orders, if it comes on its date, or with `needs_order` a new one, if it takes its lead time.
  Donors are ordered by their next trip, and then by the work of removal.

## What's checked at run time
At every commit, the database checks that an open chain ends at exactly one empty position, that
this is where its borrowings lead, that every empty position ends a chain, that every installed part
fits, and that an order is installed at most once. When a position is emptied or an order is logged,
it checks that this doesn't leave a waiting order that names a gap and has no chain.

## What's only tested
All of the SQL that loads and saves those rows, which includes finding a vehicle's next trip, a
part's lead time and the chain that an order belongs to. So are roles, retries after crashes, races,
which gap gets a spare, and that no safe donor is left out. src/model.tests compares the whole server
with a plain model, and test/largest.py runs the built program at its quotas.
