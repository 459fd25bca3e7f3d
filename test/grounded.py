#!/usr/bin/env python3
"""Finds donors with as many positions, gaps and orders as there may be.

Every position that holds a part is a donor, and every gap has a date to compare with. That's timed
with the gaps on as many vehicles as possible, and with them all on one.
"""
from served import quickly, run_sql, running_server

GAPS = 2000
POSITIONS = 20000

# Position n is on vehicle n, until the vehicles run out and start again. Gap n is position n and
# chain n. Its own order comes in a few days, except on the last five vehicles. Those have the most
# work of removal, so nothing else brings them to the top of the list.
BULK = f"""
insert into part (number, name, lead_days) select n, 'pump', 14 from generate_series(1, 20) n;
insert into vehicle (name, may_lend) select n, true from generate_series(1, {GAPS}) n;
insert into position (vehicle_id, name, part_id, removal_minutes, install_minutes)
  select 1 + (n - 1) % {GAPS}, n, 20, 60 + (n - 1) % {GAPS} / 10, 60
  from generate_series(1, {POSITIONS}) n;
insert into fit select id, n from position, generate_series(1, 20) n;
insert into chain (origin_id, failed_part_id, note, logged_by)
  select n, 20, '', 1 from generate_series(1, {GAPS}) n;
update position set part_id = null, chain_id = id where id <= {GAPS};
insert into purchase_order
    (reference, part_id, named_position_id, chain_id, expected_on, status, logged_by)
  select n, 20, n, n, current_date + case when n = 1 then 10 when n > {GAPS - 5} then 60 else 3 end,
    'on_order', 1
  from generate_series(1, {GAPS}) n;
analyze;
"""


def expect_first(vehicles):
    """Each of these vehicles' nine donors is marked, and comes before all the rest."""
    donors = quickly(200, "GET", "/chains/1/donors")["items"]
    grounded = [at for at in range(GAPS + 1, POSITIONS + 1) if 1 + (at - 1) % GAPS in vehicles]
    count = len(grounded)
    assert [donor["at"]["position_id"] for donor in donors[:count]] == grounded
    assert [donor["already_grounded"] for donor in donors] == [True] * count + [False] * (100 - count)
    assert quickly(200, "GET", "/chains/1/donors?limit=1")["items"] == donors[:1]


with running_server():
    run_sql(BULK)
    expect_first(range(GAPS - 4, GAPS + 1))
    run_sql("update position set vehicle_id = 1000 where chain_id > 1; analyze;")
    expect_first([1000])
