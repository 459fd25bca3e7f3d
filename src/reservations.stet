// A manager reserves an order for a chain, so that its part counts as that chain's own.
import error
import json { Json }
import tasks
import time { Date }
import server/db { Tx }
import server/http { SignedIn, Staff }
import server/verbs { Verbs }
import ./access { ChainId, OrderId, TripId }
import ./board { Board }
import ./calendar
import ./chains
import ./forecast { Forecast }
import ./order_views { Changed, OrderView }
import ./orders
import ./trips
import ./vehicles

pub fn add_routes(edit router: http.Router<Text>) {
  router.change_then("POST /orders/:id/reservation", reserve_order, show_changed)
  router.change_then("DELETE /orders/:id/reservation", release_order, show_changed)
  router.query("GET /chains/:id/reservable", list_reservable)
}

fn show_changed(_: Staff<Text>, edit tx: Tx, id: OrderId) -> OrderView? {
  order_views.view(edit tx, id)
}

fn save(edit tx: Tx, id: OrderId, chain_id: ChainId?) -> Changed {
  tx.must_change("update purchase_order set reserved_for = {chain_id} where id = {id}")
  order_views.changed(id)
}

data NewReservation is Json { chain_id: ChainId }

fn reserve_order(_: Staff<Text>, edit tx: Tx, id: OrderId, new: NewReservation) -> Changed {
  // Nothing is saved until that same reservation has been found to cost no trip.
  claim before save(_, saved, reserved_for) {
    any Forecast.costs(_, tried, tried_for, _) returned lost {
      tried == saved and tried_for == reserved_for and lost.is_empty()
    }
  }

  (order, chain) = (orders.find(edit tx, id), chains.find(edit tx, new.chain_id))
  order.check_waiting()
  if not chain.gap(edit tx).fits.has(order.part_id) {
    fail error.conflict("That part doesn't fit that chain's gap.", code: "does_not_fit")
  }

  now = calendar.now()
  expected = Forecast.of(Board.load(edit tx, now.today), now)
  costs = expected.costs(order.id, chain.id, trips.of_vehicles_with_gaps(edit tx, now.today))
  if costs.first() is some(trip) {
    fail costs_a_trip(vehicles.find(edit tx, trip.vehicle_id).name)
  }

  save(edit tx, order.id, chain.id)
}

// An error's own message is logged, so the vehicle's name goes in its sentence instead.
fn costs_a_trip(vehicle: Str) -> error.Error {
  error.with_sentence(
    error.conflict("That would put a trip at risk.", code: "costs_a_trip"),
    `That would put a trip of {vehicle} at risk.`,
    [("vehicle", vehicle)],
  )
}

// Returns the reply to an error from `costs_a_trip`, and none for any other.
pub fn reply_naming_vehicle(e: error.Error) -> http.Response? {
  some((sentence, [("vehicle", name)])) = e.sentence() else return none
  message = sentence.replace(`{vehicle}`, name)
  http.json(e.status, json.object().put("error", message).put("code", e.client_code()).finish())
}

fn release_order(_: Staff<Text>, edit tx: Tx, id: OrderId) -> Changed {
  order = orders.find(edit tx, id)
  save(edit tx, order.id, none)
}

// Each one's costs take a directing of all the parts.
const max_shown = 10

data Reservable is Json { order: OrderView, ready_by: Date, costs: List<TripId> }
data ReservableList is Json { items: List<Reservable> }

fn list_reservable(_: SignedIn<Text>, edit tx: Tx, id: ChainId) -> ReservableList {
  chain = chains.find(edit tx, id)
  end = chain.gap(edit tx)
  now = calendar.now()
  expected = Forecast.of(Board.load(edit tx, now.today), now)
  booked = trips.of_vehicles_with_gaps(edit tx, now.today)
  at = expected.board.gaps.find_where(gap => gap.id == end.id) else panic("the board has every gap")
  offers = expected.offers(at, booked)
  best = offers.first_items(max_shown)
  views = order_views.views(edit tx, best.map(offer => offer.order), expected.board)
  var items = List<Reservable>()
  for index, offer in best {
    _ = tasks.yield_now()  // so that other requests don't wait for all of the directings
    items.push(Reservable {
      order: views[index],
      ready_by: Date.from_day_number(offer.ready_by),
      costs: expected.costs(offer.order.id, chain.id, booked).map(trip => trip.id),
    })
  }

  ReservableList { items }
}
