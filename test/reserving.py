#!/usr/bin/env python3
"""Finds trips at risk and reserves parts, with as many gaps and orders as there may be.

Listing what's reservable directs every part once for each order that's shown. So it's timed where
directing is slowest: when the parts fit few gaps, and when a full shelf has to be rearranged.
"""
from loads import ANALYZE, DELIVER_ALL, GAPS
from loads import chains, fits, gaps, load, new_fits, orders, parts, positions, ring, vehicles
from served import quickly, running_server

# Gap n is position n and chain n, on vehicle n, which has ten trips. Order n is for part n.
BULK = [
    parts(GAPS + 20),
    vehicles(GAPS),
    f"""
    insert into trip (vehicle_id, leaves_on, returns_on)
    select n, current_date + 10 * turn, current_date + 10 * turn
    from generate_series(1, 10) turn, generate_series(1, {GAPS}) n order by turn, n""",
    positions(GAPS, vehicle="n", holds=1),
    fits(1),
    chains(GAPS, failed_part=1),
    gaps(GAPS),
    orders(GAPS, part="n", days=2),
]


def check(filled):
    """The first gaps are filled, and the last could only be at the cost of one of them."""
    assert quickly(200, "GET", "/departures")["items"][0]["outlook"] == "in_time"
    page = quickly(200, "GET", "/departures?at_risk=true&limit=100")
    assert [trip["id"] for trip in page["items"]] == list(range(filled + 1, filled + 101))

    items = quickly(200, "GET", f"/chains/{GAPS}/reservable")["items"]
    assert [item["costs"] for item in items] == [list(range(filled, 10 * GAPS, GAPS))] * 10
    path = f"/orders/{items[0]['order']['id']}/reservation"
    assert quickly(409, "POST", path, {"chain_id": GAPS})["code"] == "costs_a_trip"
    holder = items[0]["order"]["goes_to"]["position_id"]
    assert quickly(200, "POST", path, {"chain_id": holder})["reserved_for"] == holder
    quickly(200, "DELETE", path)


with running_server():
    load(*BULK)

    # Only ten orders fit any gap, so the rest are passed over by every other gap in each round.
    load(new_fits([[*range(1, 11), *range(GAPS + 1, GAPS + 11)]] * GAPS), ANALYZE)
    check(filled=10)
    load(DELIVER_ALL)
    check(filled=10)

    # The last 1,000 can't be served, however the first 1,000 are arranged.
    load(new_fits([ring(n, 20) for n in range(GAPS)]), ANALYZE)
    check(filled=1000)
