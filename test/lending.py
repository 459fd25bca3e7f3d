#!/usr/bin/env python3
"""Finds donors at the quotas, as early orders, spares and crossed chains in turn decide who may lend.

An argument gives the number of borrowings in each chain. slow/longest_chains.sh passes the quota.
"""
import sys

from loads import FITS, GAPS, POSITIONS
from loads import chains, fits, gaps, load, orders, parts, positions, vehicles
from served import quickly, running_server

BORROWINGS = int(sys.argv[1]) if sys.argv[1:] else 20

# Position n is on vehicle n, until the vehicles run out and start again. Gap n is position n and
# chain n. Every vehicle leaves in 20 days, and part 20 fits every donor but no gap.
BULK = [
    parts(FITS, lead_days=30),
    vehicles(GAPS),
    """
    insert into trip (vehicle_id, leaves_on, returns_on)
    select id, current_date + 20, current_date + 20 from vehicle""",
    positions(POSITIONS, vehicle=f"1 + (n - 1) % {GAPS}", holds=1),
    fits(FITS, where=f"id > {GAPS} or n < 20"),
    chains(GAPS, failed_part=1),
    gaps(GAPS),
]


def replace_orders(days, names="null", chain="null"):
    """Leaves as many orders of part 20 as there are gaps but one."""
    load(
        "update purchase_order set status = 'canceled', reserved_for = null",
        orders(GAPS, part=20, days=days, names=names, chain=chain, first=2),
        "analyze purchase_order, position, fit, trip",
    )


def expect_donors(position_ids):
    donors = quickly(200, "GET", "/chains/1/donors")["items"]
    assert [donor["at"]["position_id"] for donor in donors] == list(position_ids)


def count_early_orders():
    """A new order would be too slow, so only the positions that these name may lend."""
    replace_orders(names=f"{POSITIONS - GAPS} + n", days=3)
    expect_donors(range(POSITIONS - GAPS + 2, POSITIONS - GAPS + 102))


def keep_spares():
    """Every other gap gets a spare that's in time. Only the last vehicle's is reserved for it."""
    load(
        "update part set lead_days = 14",
        f"insert into fit select n, 20 from generate_series(2, {GAPS}) n",
    )
    replace_orders(days=3)
    expect_donors([])
    order = quickly(200, "GET", "/gaps")["items"][-1]["order"]["id"]
    quickly(200, "POST", f"/orders/{order}/reservation", {"chain_id": GAPS})
    expect_donors(range(2 * GAPS, POSITIONS + 1, GAPS))


def direct_overdue_orders():
    """Each gap passes over every order until the last round."""
    replace_orders(days=-3)
    listed = quickly(200, "GET", "/gaps?nothing_on_order=true")["items"]
    assert ["order" in gap for gap in listed] == [False] + [True] * (GAPS - 1)
    expect_donors(range(GAPS + 2, GAPS + 102))


def cross_chains():
    """Chain 1's orders all go to other gaps, whose chains have been through all but five donors."""

    def stop(step):
        donor = f"{GAPS} + 1 + (n * 9 + {step}) % {POSITIONS - GAPS - 5}"
        return f"case when {step} in (0, {BORROWINGS}) then n else {donor} end"

    replace_orders(names=1, chain=1, days=30)
    load(f"""
    insert into borrowing (chain_id, part_id, donor_id, recipient_id, logged_by)
      select n, 1, {stop("step")}, {stop("step - 1")}, 1
      from generate_series(1, {GAPS}) n, generate_series(1, {BORROWINGS}) step order by n, step
    """)
    expect_donors(range(POSITIONS - 4, POSITIONS + 1))
    load("analyze borrowing")
    expect_donors(range(POSITIONS - 4, POSITIONS + 1))


with running_server():
    load(*BULK)
    count_early_orders()
    keep_spares()
    direct_overdue_orders()
    cross_chains()
