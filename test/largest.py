#!/usr/bin/env python3
"""Fills the built server to each of its quotas, and then uses it there.

Every position takes 20 parts, one chain has 1,000 borrowings, and the orders fit none of the gaps,
which is the slowest case for directing them. Rows that only add bulk are copied in by psql.
"""
from concurrent.futures import ThreadPoolExecutor

from served import call, expect, run_sql, running_server


def expect_over_quota(path, body):
    assert expect(409, "POST", path, body)["code"] == "over_quota"


# One short of each quota. Chain 1 has gone back and forth between positions 1 and 2001. The orders
# name position 1, and all join that chain with its last borrowing.
BULK = """
insert into part (number, name, lead_days) select n, 'pump', n from generate_series(1, 21) n;
insert into vehicle (name, may_lend) select n, true from generate_series(1, 500) n;
insert into trip (vehicle_id, leaves_on, returns_on)
  select 1 + n % 500, current_date + 30 + n / 50, current_date + 40 + n / 50
  from generate_series(1, 10000) n;
insert into position (vehicle_id, name, part_id, removal_minutes, install_minutes)
  select 1 + n % 499, n, 20, 1 + n % 600, 60 from generate_series(1, 19999) n;
insert into fit select id, n from position, generate_series(1, 20) n;
insert into chain (origin_id, failed_part_id, note, logged_by)
  select n, 20, '', 1 from generate_series(1, 1999) n;
insert into borrowing (chain_id, part_id, donor_id, recipient_id, logged_by)
  select 1, 20, 1 + n % 2 * 2000, 2001 - n % 2 * 2000, 1 from generate_series(1, 999) n;
update position set part_id = null, chain_id = id where id between 2 and 1999;
update position set part_id = null, chain_id = 1 where id = 2001;
insert into purchase_order (reference, part_id, named_position_id, expected_on, status, logged_by)
  select n, 21, 1, current_date + 9, 'on_order', 1 from generate_series(1, 1999) n;
analyze;
"""


def fill_quotas():
    run_sql(BULK)

    position = {"part_id": 1, "fits": [1], "removal_minutes": 1, "install_minutes": 1}
    expect(201, "POST", "/vehicles/1/positions", {"name": "last", **position})
    expect_over_quota("/vehicles/1/positions", {"name": "extra", **position})
    expect(201, "POST", "/failures", {"position_id": 2000, "note": "ü" * 1000})
    expect_over_quota("/failures", {"position_id": 3000})
    trail = expect(201, "POST", "/borrowings", {"from_position_id": 1, "to_position_id": 2001})
    assert len(trail["borrowings"]) == 1000
    for order in [1, 1999]:
        assert expect(200, "GET", f"/orders/{order}")["chain_id"] == 1
    expect_over_quota("/borrowings", {"from_position_id": 2001, "to_position_id": 1})
    expect(201, "POST", "/orders", {"reference": "last", "part_id": 20, "position_id": 2001})
    expect_over_quota("/orders", {"reference": "extra", "part_id": 20})


def use_it():
    assert len(expect(200, "GET", "/gaps")["items"]) == 2000
    assert len(expect(200, "GET", "/gaps?nothing_on_order=true")["items"]) == 1999
    assert len(expect(200, "GET", "/chains/1/donors")["items"]) == 100
    for path in ["/orders", "/chains", "/vehicles", "/vehicles/2/positions", "/vehicles/2/trips"]:
        expect(200, "GET", path)
    for path in ["/departures", "/departures?at_risk=true", "/chains/2/reservable"]:
        assert expect(200, "GET", path)["items"]
    assert expect(200, "POST", "/orders/2000/reservation", {"chain_id": 1})["reserved_for"] == 1
    assert expect(200, "POST", "/orders/2000/delivery")["goes_to"]["position_id"] == 1
    expect(201, "POST", "/installations", {"order_id": 2000, "position_id": 1})

    # Eight mechanics go for each of four parts at once.
    def borrow(n):
        move = {"from_position_id": 5000 + n % 4, "to_position_id": 10 + n}
        return call("POST", "/borrowings", move)[0]

    with ThreadPoolExecutor(32) as pool:
        statuses = sorted(pool.map(borrow, range(32)))
    assert statuses == [201] * 4 + [409] * 28, statuses
    assert len(expect(200, "GET", "/gaps")["items"]) == 1999


with running_server():
    fill_quotas()
    use_it()
