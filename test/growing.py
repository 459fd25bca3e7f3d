#!/usr/bin/env python3
"""Grows a workshop one kind of row at a time, and checks that a day's work stays quick.

Postgres plans a statement by what its tables held when they were last analyzed, which lags behind a
backlog that's entered at once. So the work is timed after each step, before and after an analysis.
"""
from loads import FITS, MONTHS_OF_TRIPS, chains, fits, load, parts, positions, vehicles
from served import quickly, running_server

TABLES = "part vehicle position fit trip chain borrowing installation purchase_order".split()


def add_positions(first, last):
    added = positions(last, vehicle="1 + n % 500", holds=20, first=first)
    return [added, fits(FITS, where=f"id >= {first}")]


# Each of the new chains borrows once, from the position that's 2,000 further on.
MOVE_GAPS = """
    insert into borrowing (chain_id, part_id, donor_id, recipient_id, logged_by)
      select id, 20, origin_id + 2000, origin_id, 1 from chain where origin_id > 100;
    update position set part_id = null, chain_id = borrowing.chain_id
      from borrowing where donor_id = position.id and donor_id > 100"""

# The day's work has used some of the chains' ids, so these are looked up.
ORDER_FOR_EACH_CHAIN = """
    insert into purchase_order
        (reference, part_id, named_position_id, chain_id, expected_on, status, logged_by)
      select id, 1 + id % 20, origin_id, id, current_date + 9, 'on_order', 1
      from chain where origin_id > 100"""

# Every part fits every position. The day's work keeps to positions 1 and 2.
STEPS = [
    [parts(FITS, lead_days="n"), vehicles(500), *add_positions(1, 2)],
    add_positions(3, 19_900),
    [MONTHS_OF_TRIPS],
    [chains(2000, failed_part=20, first=101), MOVE_GAPS],
    [ORDER_FOR_EACH_CHAIN],
]


def work_a_day():
    order = {"reference": "PO-7", "part_id": 20, "position_id": 1}
    chain = quickly(201, "POST", "/failures", {"position_id": 1})["id"]
    quickly(200, "GET", f"/chains/{chain}/donors")
    quickly(201, "POST", "/borrowings", {"from_position_id": 2, "to_position_id": 1})
    wanted, extra = (quickly(201, "POST", "/orders", order)["id"] for _ in range(2))
    quickly(200, "POST", f"/orders/{extra}/cancellation")
    for path in ["/gaps", "/orders", "/chains", "/vehicles/2/positions", "/vehicles/2/trips"]:
        quickly(200, "GET", path)
    for path in ["/departures", "/departures?at_risk=true", f"/chains/{chain}/reservable"]:
        quickly(200, "GET", path)
    quickly(200, "POST", f"/orders/{wanted}/reservation", {"chain_id": chain})
    assert quickly(200, "POST", f"/orders/{wanted}/delivery")["goes_to"]["position_id"] == 2
    quickly(201, "POST", "/installations", {"order_id": wanted, "position_id": 2})
    quickly(200, "PATCH", "/positions/1", {"fits": list(range(1, 21))})


with running_server():
    load(*(f"alter table {table} set (autovacuum_enabled = false)" for table in TABLES))
    for step in STEPS:
        load(*step)
        work_a_day()
        load(f"analyze {', '.join(TABLES)}")
        work_a_day()
