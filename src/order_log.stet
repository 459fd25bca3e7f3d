// The storekeeper's log of orders and deliveries.
import error
import json { Json }
import server/db { Tx }
import server/http { Created }
import server/row
import server/verbs { Verbs }
import ./access { OrderId, PartId, PositionId, Storekeeper }
import ./calendar { Day }
import ./inputs { Name }
import ./order_chains { OpenChain }
import ./order_views { Changed, OrderView, changed, view }
import ./orders { Order }
import ./parts
import ./positions

// Each reply is made afresh, so that a retry isn't sent to a gap that has since moved.
pub fn add_routes(edit router: http.Router<Text>) {
  router.change_then("POST /orders", log_order, show_new)
  router.change_then("PATCH /orders/:id", change_order, show_changed)
  router.change_then("POST /orders/:id/cancellation", cancel_order, show_changed)
  router.change_then("POST /orders/:id/delivery", log_delivery, show_changed)
}

// Directing parts looks at all of them at once.
const max_waiting_orders = 2000

fn show_changed(_: Storekeeper, edit tx: Tx, id: OrderId) -> OrderView? { view(edit tx, id) }

fn show_new(_: Storekeeper, edit tx: Tx, id: OrderId) -> Created<OrderView>? {
  Created(view(edit tx, id))
}

data NewOrder is Json {
  reference: Name,
  part_id: PartId,
  position_id: PositionId? = none,  // none for stock
  expected_on: Day? = none,         // none to go by the part's lead time
}

fn log_order(storekeeper: Storekeeper, edit tx: Tx, new: NewOrder) -> Changed {
  part = parts.find(edit tx, new.part_id)
  var chain: OpenChain? = none
  if new.position_id is some(position_id) {
    named = positions.find(edit tx, position_id)
    chain = order_chains.chain_through(edit tx, named.id, part.id)
    if not named.fits.has(part.id) and chain?.part_fits != true {
      fail error.conflict("That part fits neither that position nor its gap.", code: "does_not_fit")
    }
  }

  if row.required(tx.one<Int>("select count(*) from {orders.waiting()}")) >= max_waiting_orders {
    fail error.conflict("There are as many waiting orders as there may be.", code: "over_quota")
  }

  expected_on = new.expected_on else calendar.days_from_today(part.lead_days)
  id = row.required(tx.execute_one<OrderId>("""
    insert into purchase_order
      (reference, part_id, named_position_id, chain_id, expected_on, status, logged_by)
    values ({new.reference}, {part.id}, {new.position_id}, {chain?.chain_id}, {expected_on},
      'on_order', {storekeeper.id})
    returning id
    """))
  changed(id)
}

data OrderDetails is Json { reference: Name, expected_on: Day }

fn change_order(
  _: Storekeeper,
  edit tx: Tx,
  id: OrderId,
  patch: http.Patch<OrderDetails>,
) -> Changed {
  order = orders.find(edit tx, id)
  new = patch.applied_to(OrderDetails {
    reference: order.reference,
    expected_on: order.expected_on,
  })

  tx.save(access.orders(), order, Order {
    ..copy order,
    reference: new.reference,
    expected_on: new.expected_on,
  })

  changed(id)
}

// This is also for a part that was delivered, and then lost or found to be faulty.
fn cancel_order(_: Storekeeper, edit tx: Tx, id: OrderId) -> Changed {
  order = orders.find(edit tx, id)
  order.check_waiting()
  tx.save(access.orders(), order, Order { ..copy order, status: :canceled, reserved_for: none })
  changed(id)
}

fn log_delivery(storekeeper: Storekeeper, edit tx: Tx, id: OrderId) -> Changed {
  if orders.find(edit tx, id).status is not :on_order {
    fail error.conflict("That order is already delivered or canceled.", code: "wrong_status")
  }

  tx.must_change("""
    update purchase_order set status = 'delivered', delivered_by = {storekeeper.id}, delivered_at = now()
    where id = {id}
    """)
  changed(id)
}
