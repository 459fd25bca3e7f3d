#!/usr/bin/env python3
"""Finds donors with as many positions, gaps and orders as there may be.

Every position that holds a part is a donor, and every gap has a date to compare with. That's timed
with the gaps on as many vehicles as possible, and with them all on one.
"""
from loads import ANALYZE, FITS, GAPS, POSITIONS
from loads import chains, fits, gaps, load, orders, parts, positions, vehicles
from served import quickly, running_server

# Position n is on vehicle n, until the vehicles run out and start again. Gap n is position n and
# chain n. Its own order comes in a few days, except on the last five vehicles. Those have the most
# work of removal, so nothing else brings them to the top of the list.
VEHICLE = f"1 + (n - 1) % {GAPS}"
DAYS = f"case when n = 1 then 10 when n > {GAPS - 5} then 60 else 3 end"
BULK = [
    parts(FITS),
    vehicles(GAPS),
    positions(POSITIONS, VEHICLE, holds=20, removal_minutes=f"60 + (n - 1) % {GAPS} / 10"),
    fits(FITS),
    chains(GAPS, failed_part=20),
    gaps(GAPS),
    orders(GAPS, part=20, days=DAYS, names="n", chain="n"),
    ANALYZE,
]


def expect_first(vehicle_ids):
    """Each of these vehicles' nine donors is marked, and comes before all the rest."""
    donors = quickly(200, "GET", "/chains/1/donors")["items"]
    holders = range(GAPS + 1, POSITIONS + 1)
    grounded = [at for at in holders if 1 + (at - 1) % GAPS in vehicle_ids]
    count = len(grounded)
    assert [donor["at"]["position_id"] for donor in donors[:count]] == grounded
    assert [donor["already_grounded"] for donor in donors] == [True] * count + [False] * (100 - count)
    assert quickly(200, "GET", "/chains/1/donors?limit=1")["items"] == donors[:1]


with running_server():
    load(*BULK)
    expect_first(range(GAPS - 4, GAPS + 1))
    load("update position set vehicle_id = 1000 where chain_id > 1", ANALYZE)
    expect_first([1000])
