// A manager reserves an order for a chain, so that its part counts as that chain's own.
import error
import json { Json }
import server/db { Tx }
import server/http { Staff }
import server/verbs { Verbs }
import ./access { ChainId, OrderId }
import ./calendar
import ./chains
import ./forecast { Forecast }
import ./gaps
import ./orders { Changed, OrderView }
import ./trips
import ./vehicles

pub fn add_routes(edit router: http.Router<Text>) {
  router.change_then("POST /orders/:id/reservation", reserve_order, show_changed)
  router.change_then("DELETE /orders/:id/reservation", release_order, show_changed)
}

fn show_changed(_: Staff<Text>, edit tx: Tx, id: OrderId) -> OrderView? { orders.view(edit tx, id) }

fn save(edit tx: Tx, id: OrderId, chain_id: ChainId?) -> Changed {
  tx.must_change("update purchase_order set reserved_for = {chain_id} where id = {id}")
  orders.changed(id)
}

data NewReservation is Json { chain_id: ChainId }

fn reserve_order(_: Staff<Text>, edit tx: Tx, id: OrderId, new: NewReservation) -> Changed {
  (order, chain) = (orders.find(edit tx, id), chains.find(edit tx, new.chain_id))
  order.check_waiting()
  if not chain.gap(edit tx).fits.has(order.part_id) {
    fail error.conflict("That part doesn't fit that chain's gap.", code: "does_not_fit")
  }

  now = calendar.now()
  expected = Forecast.of(gaps.board(edit tx, now.today), now)
  costs = expected.costs(order.id, chain.id, trips.of_vehicles_with_gaps(edit tx, now.today))
  if costs.first() is some(trip) {
    fail error.with_sentence(
      error.conflict("That would put a trip at risk.", code: "costs_a_trip"),
      `That would put a trip of {vehicle} at risk.`,
      [("vehicle", vehicles.find(edit tx, trip.vehicle_id).name)],
    )
  }

  save(edit tx, order.id, chain.id)
}

fn release_order(_: Staff<Text>, edit tx: Tx, id: OrderId) -> Changed {
  order = orders.find(edit tx, id)
  save(edit tx, order.id, none)
}

pub fn release_all_for(edit tx: Tx, chain_id: ChainId) {
  tx.execute("update purchase_order set reserved_for = null where reserved_for = {chain_id}")
}
