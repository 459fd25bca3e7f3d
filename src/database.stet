// The tables, and the rules that the database keeps whichever route writes to them.
import server/db
import server/db_rules
import server/idempotency_sql
import ./access

pub type Migrations {}

// At startup the server runs any of these that it hasn't run before. To change a table, add a step
// at the end, and never edit one that has run. For a rule that spans rows, such as a total, add a
// step from server/db_rules.
pub Migrations is db.Schema {
  plain = access.workshop_tables
  steps = [
    // Another app has another id, so neither starts on the other's database. Only change it if you
    // copy this project to begin a new app.
    db.app_id("88323c01b96cb1ad"),
    idempotency_sql.create_table,
    db.step(
      "create_account",
      """
        create table account (
          id bigserial primary key,
          name text not null,
          role text not null,
          token_hash bytea unique);
        insert into account (name, role) values ('admin', 'manager')
        """,
    ),
    db.step(
      "create_part",
      """
        create table part (
          id bigserial primary key,
          number text not null unique,
          name text not null,
          lead_days integer not null check (lead_days >= 0))
        """,
    ),
    db.step(
      "create_vehicle",
      """
        create table vehicle (
          id bigserial primary key,
          name text not null unique,
          may_lend boolean not null)
        """,
    ),
    db.step(
      "create_position",
      """
        create table position (
          id bigserial primary key,
          vehicle_id bigint not null references vehicle,
          name text not null,
          part_id bigint not null references part,
          removal_minutes integer not null check (removal_minutes > 0),
          install_minutes integer not null check (install_minutes > 0),
          unique (vehicle_id, name));
        create index position_by_part on position (part_id);
        create table fit (
          position_id bigint not null references position,
          part_id bigint not null references part,
          primary key (position_id, part_id));
        alter table position add constraint part_fits foreign key (id, part_id) references fit
          deferrable initially deferred
        """,
    ),
    db.step(
      "create_trip",
      """
        create table trip (
          id bigserial primary key,
          vehicle_id bigint not null references vehicle,
          leaves_on date not null,
          returns_on date not null check (returns_on >= leaves_on));
        create index trip_by_vehicle on trip (vehicle_id, leaves_on);
        create index trip_by_return on trip (returns_on)
        """,
    ),
    // A position holds either a part or one chain's gap, and no two hold the same gap.
    db.step(
      "create_chain",
      """
        create table chain (
          id bigserial primary key,
          origin_id bigint not null references position,
          failed_part_id bigint not null references part,
          note text not null,
          logged_by bigint not null references account,
          logged_at timestamptz not null default now());
        create index chain_by_origin on chain (origin_id);
        alter table position
          alter part_id drop not null,
          add chain_id bigint unique references chain,
          add constraint part_or_gap check ((part_id is null) <> (chain_id is null))
        """,
    ),
    db.step(
      "create_borrowing",
      """
        create table borrowing (
          id bigserial primary key,
          chain_id bigint not null references chain,
          part_id bigint not null references part,
          donor_id bigint not null references position,
          recipient_id bigint not null references position check (recipient_id <> donor_id),
          logged_by bigint not null references account,
          logged_at timestamptz not null default now());
        create index borrowing_by_chain on borrowing (chain_id, id);
        create index borrowing_by_recipient on borrowing (recipient_id)
        """,
    ),
    db.step(
      "create_installation",
      """
        create table installation (
          chain_id bigint primary key references chain,
          position_id bigint not null references position,
          part_id bigint not null references part,
          logged_by bigint not null references account,
          logged_at timestamptz not null default now())
        """,
    ),
    // A chain has either its gap or the installation that closed it, and never both.
    db_rules.always(
      "chain_has_one_end",
      "chain",
      """
        (select count(*) from position where chain_id = chain.id)
          + (select count(*) from installation where chain_id = chain.id) = 1
        """,
    ),
    // That end is where the borrowings lead.
    db_rules.always(
      "chain_ends_at_last_donor",
      "chain",
      """
        coalesce(
          (select id from position where chain_id = chain.id),
          (select position_id from installation where chain_id = chain.id))
        = coalesce(
          (select donor_id from borrowing where chain_id = chain.id order by id desc limit 1),
          chain.origin_id)
        """,
    ),
    // An order keeps its chain and not its destination, so it follows the gap with no update.
    db.step(
      "create_purchase_order",
      """
        create table purchase_order (
          id bigserial primary key,
          reference text not null,
          part_id bigint not null references part,
          named_position_id bigint references position,
          chain_id bigint references chain,
          expected_on date not null,
          status text not null check (status in ('on_order', 'delivered', 'installed', 'canceled')),
          logged_by bigint not null references account,
          logged_at timestamptz not null default now());
        create index order_by_chain on purchase_order (chain_id);
        create index order_by_status on purchase_order (status, id)
        """,
    ),
    db.step(
      "add_deliveries",
      """
        alter table purchase_order
          add delivered_by bigint references account,
          add delivered_at timestamptz;
        alter table installation add order_id bigint unique references purchase_order
        """,
    ),
    db_rules.always(
      "installed_order_has_installation",
      "purchase_order",
      """
        (status = 'installed') = exists (
          select 1 from installation
          where order_id = purchase_order.id and part_id = purchase_order.part_id)
        """,
    ),
    db.step(
      "index_order_by_position",
      "create index concurrently if not exists order_by_position on purchase_order (named_position_id)",
    ),
    // A waiting order that names an empty position has a chain, whichever of the two came first.
    // These check writes and not stored rows, since an older build may have left one without.
    db_rules.on_update(
      "new_gap_takes_waiting_orders",
      "position",
      """
        new.chain_id is null or old.chain_id is not null or not exists (
          select 1 from purchase_order
          where named_position_id = new.id and chain_id is null and status in ('on_order', 'delivered'))
        """,
    ),
    db_rules.on_insert(
      "new_order_for_gap_has_chain",
      "purchase_order",
      """
        new.chain_id is not null or not exists (
          select 1 from position where id = new.named_position_id and chain_id is not null)
        """,
    ),
    // A chain has no break in it: each borrowing fills the position where it ended until then.
    // It checks a new row against its neighbors, since `always` would check its whole chain again.
    db_rules.on_insert(
      "borrowing_fills_chain_end",
      "borrowing",
      """
        new.recipient_id = coalesce(
          (select donor_id from borrowing where chain_id = new.chain_id and id < new.id order by id desc limit 1),
          (select origin_id from chain where id = new.chain_id))
        and new.donor_id = coalesce(
          (select recipient_id from borrowing where chain_id = new.chain_id and id > new.id order by id limit 1),
          new.donor_id)
        """,
    ),
    // The log isn't edited.
    db_rules.on_update("log_keeps_failure", "chain", "false"),
    db_rules.on_update("log_keeps_borrowing", "borrowing", "false"),
    db_rules.on_delete("log_loses_no_borrowing", "borrowing", "false"),
    db_rules.on_update("log_keeps_installation", "installation", "false"),
    db_rules.on_delete("log_loses_no_installation", "installation", "false"),
    // An order never changes chains, and nor does what it's for.
    db_rules.on_update(
      "order_keeps_its_chain",
      "purchase_order",
      "old.chain_id is null or new.chain_id is not distinct from old.chain_id",
    ),
    db_rules.on_update(
      "order_keeps_its_purpose",
      "purchase_order",
      "new.part_id = old.part_id and new.named_position_id is not distinct from old.named_position_id",
    ),
    db_rules.on_delete("log_loses_no_order", "purchase_order", "false"),
    // A part that's used or canceled doesn't come back to be promised again.
    db_rules.on_update(
      "order_moves_forward",
      "purchase_order",
      """
        new.status = old.status
          or (old.status = 'on_order' and new.status in ('delivered', 'canceled'))
          or (old.status = 'delivered' and new.status in ('installed', 'canceled'))
        """,
    ),
    // An order joins only an open chain that has been through the position that it names. After
    // it's logged, that's the chain whose gap is there.
    db_rules.on_insert(
      "new_order_is_on_its_chain",
      "purchase_order",
      """
        new.chain_id is null or exists (
          select 1 from position where chain_id = new.chain_id and (id = new.named_position_id or exists (
            select 1 from borrowing where chain_id = new.chain_id and recipient_id = new.named_position_id)))
        """,
    ),
    db_rules.on_update(
      "order_joins_gap_that_it_names",
      "purchase_order",
      """
        new.chain_id is null or old.chain_id is not null
          or (old.status in ('on_order', 'delivered') and exists (
            select 1 from position where id = new.named_position_id and chain_id = new.chain_id))
        """,
    ),
    // A position lists at most 20 parts. If Postgres went by a sample of a few positions, it would
    // take each to have a large share of `fit`, and read all of that table for every one.
    db.step("estimate_fits", "alter table fit alter position_id set (n_distinct = -0.05)"),
    // A chain's gap refers to it, but one transaction could take both away.
    db_rules.on_delete("log_loses_no_failure", "chain", "false"),
    // A reservation lasts only while its order waits and its chain is open.
    db.step(
      "add_reservations",
      """
        alter table purchase_order
          add reserved_for bigint references chain,
          add constraint reserved_order_waits
            check (reserved_for is null or status in ('on_order', 'delivered'));
        create index order_by_reservation on purchase_order (reserved_for) where reserved_for is not null
        """,
    ),
    db_rules.always(
      "reserved_chain_is_open",
      "purchase_order",
      "not exists (select 1 from installation where chain_id = purchase_order.reserved_for)",
    ),
    // Only ADMIN_TOKEN signs in as account 1, so that changing it shuts out everyone who knew it.
    db.step(
      "admin_has_no_token",
      """
        update account set token_hash = null where id = 1;
        alter table account add constraint admin_has_no_token check (id <> 1 or token_hash is null)
        """,
    ),
  ]
}
