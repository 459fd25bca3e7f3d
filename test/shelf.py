#!/usr/bin/env python3
"""Shares out a full shelf among as many gaps as there may be, in the shapes that are hardest for it.

Each route that shows or uses where a part goes has to stay quick, and they have to agree.
"""
from served import quickly, run_sql, running_server

SIZE = 2000

# Gap n is position n and chain n, and spare n is order n, for part n.
BULK = f"""
insert into part (number, name, lead_days) select n, 'pump', 14 from generate_series(1, {SIZE}) n;
insert into vehicle (name, may_lend) select n, true from generate_series(1, 500) n;
insert into position (vehicle_id, name, part_id, removal_minutes, install_minutes)
  select 1 + n % 500, n, 1, 60, 60 from generate_series(1, {SIZE}) n;
insert into fit select id, 1 from position;
insert into chain (origin_id, failed_part_id, note, logged_by)
  select n, 1, '', 1 from generate_series(1, {SIZE}) n;
update position set part_id = null, chain_id = id;
insert into purchase_order (reference, part_id, expected_on, status, logged_by)
  select n, n, current_date, 'on_order', 1 from generate_series(1, {SIZE}) n;
update purchase_order set status = 'delivered', delivered_by = 1, delivered_at = now();
"""


def ring(start, count, step=1):
    return [1 + (start + n * step) % 1000 for n in range(count)]


# The parts that fit each gap, from the most urgent, and how many of the first gaps are filled.
SHAPES = [
    # To serve the last gap, every other has to change its spare.
    ([[n, n + 1] for n in range(1, SIZE)] + [[1]], SIZE),
    # Each of the last 1,000 is served only after a long search among the first 1,000.
    ([ring(n, 19) + [1001 + n] for n in range(1000)] + [ring(n, 20, 50) for n in range(1000)], SIZE),
    # The last 1,000 can't be served, however the first 1,000 are arranged.
    ([ring(n, 20) for n in range(SIZE)], 1000),
]


def check(fits, filled):
    rows = ", ".join(f"({at}, {part})" for at, parts in enumerate(fits, 1) for part in parts)
    run_sql(f"delete from fit; insert into fit values {rows}; analyze;")

    gaps = quickly(200, "GET", "/gaps")["items"]
    gap_of = {gap["order"]["id"]: gap["chain_id"] for gap in gaps if "order" in gap}
    assert sorted(gap_of.values()) == list(range(1, filled + 1))
    assert all(part in fits[gap - 1] for part, gap in gap_of.items())
    assert quickly(200, "GET", "/gaps?nothing_on_order=true")["items"] == gaps[filled:]

    orders = quickly(200, "GET", "/orders")["items"] + [
        quickly(200, "GET", f"/orders/{SIZE}"),
        quickly(200, "PATCH", "/orders/1000", {"reference": "PO-7"}),
    ]
    for order in orders:
        assert order.get("goes_to", {}).get("position_id") == gap_of.get(order["id"])
    quickly(200, "GET", "/chains/1/donors")


with running_server():
    run_sql(BULK)
    for fits, filled in SHAPES:
        check(fits, filled)
