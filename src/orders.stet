// The storekeeper's log. An order is for one part, and belongs to the chain that it was placed for.
import error
import json { Json }
import sql { Row }
import server/db { Page, Tx }
import server/http { Created, SignedIn }
import server/row
import server/verbs { Verbs }
import ./access { ChainId, Mechanic, OrderId, PartId, PositionId, Storekeeper }
import ./board { Board }
import ./calendar { Day }
import ./chains
import ./inputs { Name, Paging }
import ./parts
import ./positions { Place }

pub fn add_routes(edit router: http.Router<Text>) {
  router.query("GET /orders", list_orders)
  router.query("GET /orders/:id", show_order)

  // Each reply is made afresh, so that a retry isn't sent to a gap that has since moved.
  router.change_then("POST /orders", log_order, show_new)
  router.change_then("PATCH /orders/:id", change_order, show_changed)
  router.change_then("POST /orders/:id/cancellation", cancel_order, show_changed)
  router.change_then("POST /orders/:id/delivery", log_delivery, show_changed)
  router.change("POST /installations", log_installation)
}

// Directing parts looks at all of them at once.
const max_waiting_orders = 2000

pub type Status = on_order | delivered | installed | canceled
pub Status is Json
pub Status is Row

pub data Order is Row {
  id: OrderId,
  reference: Name,
  part_id: PartId,
  named_position_id: PositionId?,
  chain_id: ChainId?,
  reserved_for: ChainId?,
  expected_on: Day,
  status: Status,
}

// The chain whose own order it counts as.
pub fn Order.owner(self) -> ChainId? { @reserved_for else @chain_id }

// The orders whose parts can still fill a gap.
pub fn waiting() -> sql.Rows<Order> {
  "select * from purchase_order where status in ('on_order', 'delivered')"
}

fn Order.is_waiting(self) -> Bool { @status is :on_order | :delivered }

pub fn Order.check_waiting(self) {
  if not @is_waiting() {
    fail error.conflict("That order is already installed or canceled.", code: "wrong_status")
  }
}

pub fn Order.is_overdue(self, today: Day) -> Bool { @status is :on_order and @expected_on < today }

pub fn find(edit tx: Tx, id: OrderId) -> Order {
  tx.find<Order>(access.orders(), id) else fail error.not_found("There's no such order.")
}

// ## Showing orders
pub data OrderView is Json {
  id: OrderId,
  reference: Text,
  part_id: PartId,
  status: Status,
  expected_on: Day,
  names: Place?,
  chain_id: ChainId?,
  reserved_for: ChainId?,
  points_at: Place?,  // where its chain now ends, while the chain is open and the order waits
  goes_to: Place?,    // where its part should be installed, or none to keep it on the shelf
}

data ChainEnd is Row { chain_id: ChainId, id: PositionId }

pub fn views(edit tx: Tx, orders: [Order], board: Board) -> List<OrderView> {
  chain_ids = orders.filter_map(order => order.chain_id)
  ends = tx.all<ChainEnd>("select chain_id, id from position where chain_id = any({chain_ids})")
  places = positions.places(
    edit tx,
    orders.filter_map(order => order.named_position_id)
      + ends.map(end => end.id)
      + orders.filter_map(order => board.destination(order.id)),
  )
  orders.map(order => OrderView {
    id: order.id,
    reference: order.reference,
    part_id: order.part_id,
    status: order.status,
    expected_on: order.expected_on,
    names: order.named_position_id.map(id => places.at(id)),
    chain_id: order.chain_id,
    reserved_for: order.reserved_for,
    points_at: ends
      .first_where(end => order.is_waiting() and end.chain_id == order.chain_id)
      .map(end => places.at(end.id)),
    goes_to: board.destination(order.id).map(id => places.at(id)),
  })
}

pub fn view(edit tx: Tx, id: OrderId) -> OrderView {
  order = find(edit tx, id)
  views(edit tx, [order], Board.load(edit tx, calendar.today()))[0]
}

data Filter is http.Query { status: Status? = none }

fn list_orders(_: SignedIn<Text>, edit tx: Tx, filter: Filter, paging: Paging) -> Page<OrderView> {
  var rows = access.orders()
  if filter.status is some(status) { rows = rows.where("status = {status}") }
  page = tx.page<Order>(rows, "id", paging.page())
  board = Board.load(edit tx, calendar.today())
  Page { items: views(edit tx, page.items, board), next: page.next }
}

fn show_order(_: SignedIn<Text>, edit tx: Tx, id: OrderId) -> OrderView { view(edit tx, id) }

// What a write leaves for `show_changed` or `show_new` to make its reply from.
pub type Changed = http.Noted<db.NoNote, OrderId>

pub fn changed(id: OrderId) -> Changed { http.Noted { note: (), reply: id } }

fn show_changed(_: Storekeeper, edit tx: Tx, id: OrderId) -> OrderView? { view(edit tx, id) }

fn show_new(_: Storekeeper, edit tx: Tx, id: OrderId) -> Created<OrderView>? {
  Created(view(edit tx, id))
}

// ## Finding an order's chain
data Candidate is Row {
  chain_id: ChainId,
  end_id: PositionId,
  part_fits: Bool,
  has_order: Bool,  // one of its own that fits its gap, and isn't overdue
}

// Returns the open chain that an order for this position is meant for. The gap may have moved on
// by now, and several chains may have come through, so it prefers one that can use the part.
fn chain_through(edit tx: Tx, position_id: PositionId, part_id: PartId) -> Candidate? {
  not_overdue = waiting().where("status = 'delivered' or expected_on >= {calendar.today()}")

  // It compares arrays, since for an `exists` Postgres may join every order to every position.
  candidates = tx.all<Candidate>("""
    select gap.chain_id, gap.id as end_id, {part_id} = any(gap.fits) as part_fits,
      gap.fits && array(
        select own.part_id from {not_overdue} own
        where own.reserved_for = gap.chain_id or (own.reserved_for is null and own.chain_id = gap.chain_id)
      ) as has_order
    from {positions.rows()} gap
    where gap.chain_id in (
      select chain_id from position where id = {position_id}
      union select chain_id from borrowing where recipient_id = {position_id})
    """)
  best_chain(candidates, position_id)
}

fn best_chain(candidates: [Candidate], named: PositionId) -> Candidate? {
  claim (result is none) == candidates.is_empty()
  claim if result is some(chosen) {
    candidates.has(chosen) and every other in candidates { is_as_good(chosen, other, named) }
  }

  // The harm: the order isn't wasted on one chain while another, with nothing coming, could use it.
  claim if candidates.any(each => each.part_fits and not each.has_order) {
    result is some(chosen) and chosen.part_fits and not chosen.has_order
  }

  candidates.min_by(
    each => (not each.part_fits, each.has_order, each.end_id != named, each.chain_id.value)
  )
}

spec fn is_as_good(a: Candidate, b: Candidate, named: PositionId) -> Bool {
  if a.part_fits != b.part_fits { return a.part_fits }
  if a.has_order != b.has_order { return b.has_order }
  if (a.end_id == named) != (b.end_id == named) { return a.end_id == named }
  a.chain_id.value <= b.chain_id.value
}

// The storekeeper may log an order before the mechanic logs the failure or the borrowing that
// empties its position.
pub fn attach_early_orders(edit tx: Tx, position_id: PositionId, chain_id: ChainId) {
  tx.execute("""
    update purchase_order set chain_id = {chain_id}
    where named_position_id = {position_id} and chain_id is null and status in ('on_order', 'delivered')
    """)
}

// ## Logging orders
data NewOrder is Json {
  reference: Name,
  part_id: PartId,
  position_id: PositionId? = none,  // none for stock
  expected_on: Day? = none,         // none to go by the part's lead time
}

fn log_order(storekeeper: Storekeeper, edit tx: Tx, new: NewOrder) -> Changed {
  part = parts.find(edit tx, new.part_id)
  var chain: Candidate? = none
  if new.position_id is some(position_id) {
    named = positions.find(edit tx, position_id)
    chain = chain_through(edit tx, named.id, part.id)
    if not named.fits.has(part.id) and chain?.part_fits != true {
      fail error.conflict("That part fits neither that position nor its gap.", code: "does_not_fit")
    }
  }

  if row.required(tx.one<Int>("select count(*) from {waiting()}")) >= max_waiting_orders {
    fail error.conflict("There are as many waiting orders as there may be.", code: "over_quota")
  }

  expected_on = new.expected_on else calendar.days_from_today(part.lead_days)
  id = row.required(tx.execute_one<OrderId>("""
    insert into purchase_order
      (reference, part_id, named_position_id, chain_id, expected_on, status, logged_by)
    values ({new.reference}, {part.id}, {new.position_id}, {chain?.chain_id}, {expected_on},
      'on_order', {storekeeper.id})
    returning id
    """))
  changed(id)
}

data OrderDetails is Json { reference: Name, expected_on: Day }

fn change_order(
  _: Storekeeper,
  edit tx: Tx,
  id: OrderId,
  patch: http.Patch<OrderDetails>,
) -> Changed {
  order = find(edit tx, id)
  new = patch.applied_to(OrderDetails {
    reference: order.reference,
    expected_on: order.expected_on,
  })

  tx.save(access.orders(), order, Order {
    ..copy order,
    reference: new.reference,
    expected_on: new.expected_on,
  })

  changed(id)
}

// This is also for a part that was delivered, and then lost or found to be faulty.
fn cancel_order(_: Storekeeper, edit tx: Tx, id: OrderId) -> Changed {
  order = find(edit tx, id)
  order.check_waiting()
  tx.save(access.orders(), order, Order { ..copy order, status: :canceled, reserved_for: none })
  changed(id)
}

fn log_delivery(storekeeper: Storekeeper, edit tx: Tx, id: OrderId) -> Changed {
  if find(edit tx, id).status is not :on_order {
    fail error.conflict("That order is already delivered or canceled.", code: "wrong_status")
  }

  tx.must_change("""
    update purchase_order set status = 'delivered', delivered_by = {storekeeper.id}, delivered_at = now()
    where id = {id}
    """)
  changed(id)
}

// The mechanic says where the part went, since the gap may have moved since they were directed.
data NewInstallation is Json { order_id: OrderId, position_id: PositionId }

fn log_installation(
  mechanic: Mechanic,
  edit tx: Tx,
  new: NewInstallation,
) -> Created<chains.Trail> {
  order = find(edit tx, new.order_id)
  if order.status is not :delivered {
    fail error.conflict("That order's part isn't on the shelf.", code: "wrong_status")
  }

  tx.save(access.orders(), order, Order { ..copy order, status: :installed, reserved_for: none })
  Created(chains.close(edit tx, mechanic, new.position_id, order.part_id, order.id))
}
