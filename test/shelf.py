#!/usr/bin/env python3
"""Shares out a full shelf among as many gaps as there may be, in the shapes that are hardest for it.

Each route that shows or uses where a part goes has to stay quick, and they have to agree.
"""
from loads import ANALYZE, DELIVER_ALL, GAPS
from loads import chains, fits, gaps, load, new_fits, orders, parts, positions, ring, vehicles
from served import quickly, running_server

# Gap n is position n and chain n, and spare n is order n, for part n.
BULK = [
    parts(GAPS),
    vehicles(500),
    positions(GAPS, vehicle="1 + n % 500", holds=1),
    fits(1),
    chains(GAPS, failed_part=1),
    gaps(GAPS),
    orders(GAPS, part="n", days=0),
    DELIVER_ALL,
]

# The parts that fit each gap, from the most urgent, and how many of the first gaps are filled.
SHAPES = [
    # To serve the last gap, every other has to change its spare.
    ([[n, n + 1] for n in range(1, GAPS)] + [[1]], GAPS),
    # Each of the last 1,000 is served only after a long search among the first 1,000.
    ([ring(n, 19) + [1001 + n] for n in range(1000)] + [ring(n, 20, 50) for n in range(1000)], GAPS),
    # The last 1,000 can't be served, however the first 1,000 are arranged.
    ([ring(n, 20) for n in range(GAPS)], 1000),
]


def check(shape, filled):
    load(new_fits(shape), ANALYZE)

    listed = quickly(200, "GET", "/gaps")["items"]
    gap_of = {gap["order"]["id"]: gap["chain_id"] for gap in listed if "order" in gap}
    assert sorted(gap_of.values()) == list(range(1, filled + 1))
    assert all(part in shape[gap - 1] for part, gap in gap_of.items())
    assert quickly(200, "GET", "/gaps?nothing_on_order=true")["items"] == listed[filled:]

    shown = quickly(200, "GET", "/orders")["items"] + [
        quickly(200, "GET", f"/orders/{GAPS}"),
        quickly(200, "PATCH", "/orders/1000", {"reference": "PO-7"}),
    ]
    for order in shown:
        assert order.get("goes_to", {}).get("position_id") == gap_of.get(order["id"])
    quickly(200, "GET", "/chains/1/donors")


with running_server():
    load(*BULK)
    for shape, filled in SHAPES:
        check(shape, filled)
