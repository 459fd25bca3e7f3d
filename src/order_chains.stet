// Chooses the chain that an order joins.
import sql { Row }
import server/db { Tx }
import ./access { ChainId, PartId, PositionId }
import ./calendar
import ./orders
import ./positions

// A chain that has been through the position that a new order names.
pub data OpenChain is Row {
  chain_id: ChainId,
  end_id: PositionId,
  part_fits: Bool,
  has_order: Bool,  // one of its own that fits its gap, and isn't overdue
}

// Returns the open chain that an order for this position is meant for. The gap may have moved on
// by now, and several chains may have come through, so it prefers one that can use the part.
pub fn chain_through(edit tx: Tx, position_id: PositionId, part_id: PartId) -> OpenChain? {
  // It compares arrays, since for an `exists` Postgres may join every order to every position.
  passing = tx.all<OpenChain>("""
    select gap.chain_id, gap.id as end_id, {part_id} = any(gap.fits) as part_fits,
      gap.fits && array(
        select own.part_id from {orders.not_overdue(calendar.today())} own
        where own.reserved_for = gap.chain_id or (own.reserved_for is null and own.chain_id = gap.chain_id)
      ) as has_order
    from {positions.rows()} gap
    where gap.chain_id in (
      select chain_id from position where id = {position_id}
      union select chain_id from borrowing where recipient_id = {position_id})
    """)
  best_chain(passing, position_id)
}

fn best_chain(passing: [OpenChain], named: PositionId) -> OpenChain? {
  claim (result is none) == passing.is_empty()
  claim if result is some(chosen) {
    passing.has(chosen) and every other in passing { is_as_good(chosen, other, named) }
  }

  // The harm: the order isn't wasted on one chain while another, with nothing coming, could use it.
  claim if passing.any(each => each.part_fits and not each.has_order) {
    result is some(chosen) and chosen.part_fits and not chosen.has_order
  }

  passing.min_by(
    each => (not each.part_fits, each.has_order, each.end_id != named, each.chain_id.value)
  )
}

spec fn is_as_good(a: OpenChain, b: OpenChain, named: PositionId) -> Bool {
  if a.part_fits != b.part_fits { return a.part_fits }
  if a.has_order != b.has_order { return b.has_order }
  if (a.end_id == named) != (b.end_id == named) { return a.end_id == named }
  a.chain_id.value <= b.chain_id.value
}

// The storekeeper may log an order before the mechanic logs the failure or the borrowing that
// empties its position.
pub fn attach_early_orders(edit tx: Tx, position_id: PositionId, chain_id: ChainId) {
  tx.execute("""
    update purchase_order set chain_id = {chain_id}
    where named_position_id = {position_id} and chain_id is null and status in ('on_order', 'delivered')
    """)
}
