#!/usr/bin/env python3
"""Finds donors at the quotas, as early orders, spares and crossed chains in turn decide who may lend.

An argument gives the number of borrowings in each chain. slow/longest_chains.sh passes the quota.
"""
import sys

from served import quickly, run_sql, running_server

GAPS = 2000
POSITIONS = 20000
BORROWINGS = int(sys.argv[1]) if sys.argv[1:] else 20

# Position n is on vehicle n, until the vehicles run out and start again. Gap n is position n and
# chain n. Every vehicle leaves in 20 days, and part 20 fits every donor but no gap.
BULK = f"""
insert into part (number, name, lead_days) select n, 'pump', 30 from generate_series(1, 20) n;
insert into vehicle (name, may_lend) select n, true from generate_series(1, {GAPS}) n;
insert into trip (vehicle_id, leaves_on, returns_on)
  select id, current_date + 20, current_date + 20 from vehicle;
insert into position (vehicle_id, name, part_id, removal_minutes, install_minutes)
  select 1 + (n - 1) % {GAPS}, n, 1, 60, 60 from generate_series(1, {POSITIONS}) n;
insert into fit select id, n from position, generate_series(1, 20) n where id > {GAPS} or n < 20;
insert into chain (origin_id, failed_part_id, note, logged_by)
  select n, 1, '', 1 from generate_series(1, {GAPS}) n;
update position set part_id = null, chain_id = id where id <= {GAPS};
"""


def replace_orders(names, chain, days):
    """Leaves as many orders of part 20 as there are gaps but one. `names` may use their number, n."""
    run_sql(f"""
    update purchase_order set status = 'canceled', reserved_for = null;
    insert into purchase_order
        (reference, part_id, named_position_id, chain_id, expected_on, status, logged_by)
      select n, 20, {names}, {chain}, current_date + {days}, 'on_order', 1
      from generate_series(2, {GAPS}) n;
    analyze purchase_order, position, fit, trip;
    """)


def expect_donors(positions):
    donors = quickly(200, "GET", "/chains/1/donors")["items"]
    assert [donor["at"]["position_id"] for donor in donors] == list(positions)


def count_early_orders():
    """A new order would be too slow, so only the positions that these name may lend."""
    replace_orders(names=f"{POSITIONS - GAPS} + n", chain="null", days=3)
    expect_donors(range(POSITIONS - GAPS + 2, POSITIONS - GAPS + 102))


def keep_spares():
    """Every other gap gets a spare that's in time. Only the last vehicle's is reserved for it."""
    run_sql(f"""
    update part set lead_days = 14;
    insert into fit select n, 20 from generate_series(2, {GAPS}) n;
    """)
    replace_orders(names="null", chain="null", days=3)
    expect_donors([])
    order = quickly(200, "GET", "/gaps")["items"][-1]["order"]["id"]
    quickly(200, "POST", f"/orders/{order}/reservation", {"chain_id": GAPS})
    expect_donors(range(2 * GAPS, POSITIONS + 1, GAPS))


def direct_overdue_orders():
    """Each gap passes over every order until the last round."""
    replace_orders(names="null", chain="null", days=-3)
    gaps = quickly(200, "GET", "/gaps?nothing_on_order=true")["items"]
    assert ["order" in gap for gap in gaps] == [False] + [True] * (GAPS - 1)
    expect_donors(range(GAPS + 2, GAPS + 102))


def cross_chains():
    """Chain 1's orders all go to other gaps, whose chains have been through all but five donors."""

    def stop(step):
        donor = f"{GAPS} + 1 + (n * 9 + {step}) % {POSITIONS - GAPS - 5}"
        return f"case when {step} in (0, {BORROWINGS}) then n else {donor} end"

    replace_orders(names=1, chain=1, days=30)
    run_sql(f"""
    insert into borrowing (chain_id, part_id, donor_id, recipient_id, logged_by)
      select n, 1, {stop("step")}, {stop("step - 1")}, 1
      from generate_series(1, {GAPS}) n, generate_series(1, {BORROWINGS}) step order by n, step;
    """)
    expect_donors(range(POSITIONS - 4, POSITIONS + 1))
    run_sql("analyze borrowing;")
    expect_donors(range(POSITIONS - 4, POSITIONS + 1))


with running_server():
    run_sql(BULK)
    count_early_orders()
    keep_spares()
    direct_overdue_orders()
    cross_chains()
