#!/usr/bin/env python3
"""Logs an order after a backlog of them, before Postgres has analyzed their table."""
import time

from served import expect, run_sql, running_server

# This is far more than a request needs, so that a slow machine passes.
MAX_SECONDS = 5

BACKLOG = """
alter table purchase_order set (autovacuum_enabled = false);
insert into part (number, name, lead_days) select n, 'pump', n from generate_series(1, 20) n;
insert into vehicle (name, may_lend) select n, true from generate_series(1, 500) n;
insert into position (vehicle_id, name, part_id, removal_minutes, install_minutes)
  select 1 + n % 500, n, 20, 60, 60 from generate_series(1, 19900) n;
insert into fit select id, n from position, generate_series(1, 20) n;
insert into chain (origin_id, failed_part_id, note, logged_by)
  select n, 20, '', 1 from generate_series(1, 1900) n;
update position set part_id = null, chain_id = id where id <= 1900;
analyze position, fit, chain;
insert into purchase_order (reference, part_id, named_position_id, chain_id, expected_on, status, logged_by)
  select n, 1 + n % 20, n, n, current_date + 9, 'on_order', 1 from generate_series(1, 1900) n;
"""

with running_server():
    run_sql(BACKLOG)
    started = time.monotonic()
    expect(201, "POST", "/orders", {"reference": "PO-7", "part_id": 1, "position_id": 1})
    assert time.monotonic() - started < MAX_SECONDS
