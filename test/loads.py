"""Fills the database for the scripts, by statements that each add many rows at once.

Rows are numbered from `first` to `last`, and an argument that's text is SQL, which may use a row's
number, n. In a new database that number is also its id. Unless it says otherwise, a function returns
its statement, for `load` to run.
"""
import os, subprocess

# The service's quotas: positions, open chains, and the parts that fit one position.
POSITIONS = 20_000
GAPS = 2000
FITS = 20

ANALYZE = "analyze"

DELIVER_ALL = "update purchase_order set status = 'delivered', delivered_by = 1, delivered_at = now()"

# Each of 500 vehicles has 20 trips, and the first leaves in 30 days.
MONTHS_OF_TRIPS = """
    insert into trip (vehicle_id, leaves_on, returns_on)
    select 1 + n % 500, current_date + 30 + n / 50, current_date + 40 + n / 50
    from generate_series(1, 10000) n"""


def load(*statements):
    """Runs them in one transaction, since the database's rules needn't hold between them."""
    psql = ["psql", os.environ["DATABASE_URL"], "-q1", "-v", "ON_ERROR_STOP=1", "-f", "-"]
    subprocess.run(psql, input=";\n".join(statements), text=True, check=True)


def parts(last, lead_days=14):
    return f"""
    insert into part (number, name, lead_days)
    select n, 'pump', {lead_days} from generate_series(1, {last}) n"""


def vehicles(last):
    return f"insert into vehicle (name, may_lend) select n, true from generate_series(1, {last}) n"


def positions(last, vehicle, holds, removal_minutes=60, first=1):
    return f"""
    insert into position (vehicle_id, name, part_id, removal_minutes, install_minutes)
    select {vehicle}, n, {holds}, {removal_minutes}, 60 from generate_series({first}, {last}) n"""


def fits(last, where="true"):
    """Part n fits each position, whose number is `id`."""
    return f"insert into fit select id, n from position, generate_series(1, {last}) n where {where}"


def chains(last, failed_part, first=1):
    """Opens a chain at each of these positions. The load still has to give each its gap."""
    return f"""
    insert into chain (origin_id, failed_part_id, note, logged_by)
    select n, {failed_part}, '', 1 from generate_series({first}, {last}) n"""


def gaps(last, first=1):
    """Empties position n, as the end of chain n."""
    return f"update position set part_id = null, chain_id = id where id between {first} and {last}"


def orders(last, part, days, names="null", chain="null", first=1):
    """Each is expected this many days from today."""
    return f"""
    insert into purchase_order
      (reference, part_id, named_position_id, chain_id, expected_on, status, logged_by)
    select n, {part}, {names}, {chain}, current_date + {days}, 'on_order', 1
    from generate_series({first}, {last}) n"""


def new_fits(parts_by_position):
    """Replaces all that fits, with a list of parts for each position in turn."""
    rows = (f"({at}, {part})" for at, each in enumerate(parts_by_position, 1) for part in each)
    return f"delete from fit; insert into fit values {', '.join(rows)}"


def ring(start, count, step=1):
    """Returns a list for `new_fits`, which goes round and round the first 1,000 parts."""
    return [1 + (start + n * step) % 1000 for n in range(count)]
