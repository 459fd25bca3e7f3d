#!/usr/bin/env python3
"""Fills the built server to each of its quotas, and then uses it there.

Every position takes 20 parts, one chain has 1,000 borrowings, and the orders fit none of the gaps,
which is the slowest case for directing them. Rows that only add bulk are copied in by psql.
"""
from concurrent.futures import ThreadPoolExecutor

from loads import ANALYZE, FITS, GAPS, MONTHS_OF_TRIPS, POSITIONS
from loads import chains, fits, gaps, load, orders, parts, positions, vehicles
from served import call, expect, running_server


def expect_over_quota(path, body):
    assert expect(409, "POST", path, body)["code"] == "over_quota"


# Chain 1 goes back and forth between positions 1 and 2001.
BACK_AND_FORTH = """
    insert into borrowing (chain_id, part_id, donor_id, recipient_id, logged_by)
    select 1, 20, 1 + n % 2 * 2000, 2001 - n % 2 * 2000, 1 from generate_series(1, 999) n"""

# One short of each quota. The orders name position 1, and all join chain 1 with its last borrowing.
BULK = [
    parts(FITS + 1, lead_days="n"),
    vehicles(500),
    MONTHS_OF_TRIPS,
    positions(POSITIONS - 1, vehicle="1 + n % 499", holds=20, removal_minutes="1 + n % 600"),
    fits(FITS),
    chains(GAPS - 1, failed_part=20),
    BACK_AND_FORTH,
    gaps(GAPS - 1, first=2),
    "update position set part_id = null, chain_id = 1 where id = 2001",
    orders(1999, part=21, days=9, names=1),
    ANALYZE,
]


def fill_quotas():
    load(*BULK)

    position = {"part_id": 1, "fits": [1], "removal_minutes": 1, "install_minutes": 1}
    expect(201, "POST", "/vehicles/1/positions", {"name": "last", **position})
    expect_over_quota("/vehicles/1/positions", {"name": "extra", **position})
    expect(201, "POST", "/failures", {"position_id": 2000, "note": "ü" * 1000})
    expect_over_quota("/failures", {"position_id": 3000})
    trail = expect(201, "POST", "/borrowings", {"from_position_id": 1, "to_position_id": 2001})
    assert len(trail["borrowings"]) == 1000
    for order in [1, 1999]:
        assert expect(200, "GET", f"/orders/{order}")["chain_id"] == 1
    expect_over_quota("/borrowings", {"from_position_id": 2001, "to_position_id": 1})
    expect(201, "POST", "/orders", {"reference": "last", "part_id": 20, "position_id": 2001})
    expect_over_quota("/orders", {"reference": "extra", "part_id": 20})


def use_it():
    assert len(expect(200, "GET", "/gaps")["items"]) == 2000
    assert len(expect(200, "GET", "/gaps?nothing_on_order=true")["items"]) == 1999
    assert len(expect(200, "GET", "/chains/1/donors")["items"]) == 100
    for path in ["/orders", "/chains", "/vehicles", "/vehicles/2/positions", "/vehicles/2/trips"]:
        expect(200, "GET", path)
    for path in ["/departures", "/departures?at_risk=true", "/chains/2/reservable"]:
        assert expect(200, "GET", path)["items"]
    assert expect(200, "POST", "/orders/2000/reservation", {"chain_id": 1})["reserved_for"] == 1
    assert expect(200, "POST", "/orders/2000/delivery")["goes_to"]["position_id"] == 1
    expect(201, "POST", "/installations", {"order_id": 2000, "position_id": 1})

    # Eight mechanics go for each of four parts at once.
    def borrow(n):
        move = {"from_position_id": 5000 + n % 4, "to_position_id": 10 + n}
        return call("POST", "/borrowings", move)[0]

    with ThreadPoolExecutor(32) as pool:
        statuses = sorted(pool.map(borrow, range(32)))
    assert statuses == [201] * 4 + [409] * 28, statuses
    assert len(expect(200, "GET", "/gaps")["items"]) == 1999


with running_server():
    fill_quotas()
    use_it()
