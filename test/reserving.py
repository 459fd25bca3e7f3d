#!/usr/bin/env python3
"""Finds trips at risk and reserves parts, with as many gaps and orders as there may be.

Listing what's reservable directs every part once for each order that's shown. So it's timed where
directing is slowest: when the parts fit few gaps, and when a full shelf has to be rearranged.
"""
from served import quickly, run_sql, running_server

SIZE = 2000

# Gap n is position n and chain n, on vehicle n, which has ten trips. Order n is for part n.
BULK = f"""
insert into part (number, name, lead_days) select n, 'pump', 14 from generate_series(1, {SIZE + 20}) n;
insert into vehicle (name, may_lend) select n, true from generate_series(1, {SIZE}) n;
insert into trip (vehicle_id, leaves_on, returns_on)
  select n, current_date + 10 * week, current_date + 10 * week
  from generate_series(1, 10) week, generate_series(1, {SIZE}) n order by week, n;
insert into position (vehicle_id, name, part_id, removal_minutes, install_minutes)
  select n, n, 1, 60, 60 from generate_series(1, {SIZE}) n;
insert into fit select id, 1 from position;
insert into chain (origin_id, failed_part_id, note, logged_by)
  select n, 1, '', 1 from generate_series(1, {SIZE}) n;
update position set part_id = null, chain_id = id;
insert into purchase_order (reference, part_id, expected_on, status, logged_by)
  select n, n, current_date + 2, 'on_order', 1 from generate_series(1, {SIZE}) n;
"""


def set_fits(fits):
    rows = ", ".join(f"({at}, {part})" for at, parts in enumerate(fits, 1) for part in parts)
    run_sql(f"delete from fit; insert into fit values {rows}; analyze;")


def check(filled):
    """The first gaps are filled, and the last could only be at the cost of one of them."""
    assert quickly(200, "GET", "/departures")["items"][0]["outlook"] == "in_time"
    page = quickly(200, "GET", "/departures?at_risk=true&limit=100")
    assert [trip["id"] for trip in page["items"]] == list(range(filled + 1, filled + 101))

    items = quickly(200, "GET", f"/chains/{SIZE}/reservable")["items"]
    assert [item["costs"] for item in items] == [list(range(filled, 10 * SIZE, SIZE))] * 10
    path = f"/orders/{items[0]['order']['id']}/reservation"
    assert quickly(409, "POST", path, {"chain_id": SIZE})["code"] == "costs_a_trip"
    holder = items[0]["order"]["goes_to"]["position_id"]
    assert quickly(200, "POST", path, {"chain_id": holder})["reserved_for"] == holder
    quickly(200, "DELETE", path)


def ring(start, count):
    return [1 + (start + n) % 1000 for n in range(count)]


with running_server():
    run_sql(BULK)

    # Only ten orders fit any gap, so the rest are passed over by every other gap in each round.
    set_fits([list(range(1, 11)) + list(range(SIZE + 1, SIZE + 11))] * SIZE)
    check(filled=10)
    run_sql("update purchase_order set status = 'delivered', delivered_by = 1, delivered_at = now();")
    check(filled=10)

    # The last 1,000 can't be served, however the first 1,000 are arranged.
    set_fits([ring(n, 20) for n in range(SIZE)])
    check(filled=1000)
