// An order is for one part, and belongs to the chain that it was placed for. order_log.stet writes
// orders, order_chains.stet chooses their chains, and order_views.stet shows them.
import error
import json { Json }
import sql { Row }
import server/db { Tx }
import ./access { ChainId, OrderId, PartId, PositionId }
import ./calendar { Day }
import ./inputs { Name }

pub type Status = on_order | delivered | installed | canceled
pub Status is Json
pub Status is Row

pub data Order is Row {
  id: OrderId,
  reference: Name,
  part_id: PartId,
  named_position_id: PositionId?,
  chain_id: ChainId?,
  reserved_for: ChainId?,
  expected_on: Day,
  status: Status,
}

// The chain whose own order it counts as.
pub fn Order.owner(self) -> ChainId? { @reserved_for else @chain_id }

// The orders whose parts can still fill a gap.
pub fn waiting() -> sql.Rows<Order> {
  "select * from purchase_order where status in ('on_order', 'delivered')"
}

pub fn Order.is_waiting(self) -> Bool { @status is :on_order | :delivered }

pub fn Order.check_waiting(self) {
  if not @is_waiting() {
    fail error.conflict("That order is already installed or canceled.", code: "wrong_status")
  }
}

// Whether a waiting order's part is here, is still to come, or should have come and may be lost.
pub type Stage = arrived | expected | overdue

pub fn Order.stage(self, today: Day) -> Stage {
  if @status is :delivered { return :arrived }
  if @status is :on_order and @expected_on < today { :overdue } else { :expected }
}

// The waiting orders whose stage isn't overdue, for a statement that can't load them all.
pub fn not_overdue(today: Day) -> sql.Rows<Order> {
  waiting().where("status = 'delivered' or expected_on >= {today}")
}

pub fn find(edit tx: Tx, id: OrderId) -> Order {
  tx.find<Order>(access.orders(), id) else fail error.not_found("There's no such order.")
}

pub fn end_reservations_for(edit tx: Tx, chain_id: ChainId) {
  tx.execute("update purchase_order set reserved_for = null where reserved_for = {chain_id}")
}
