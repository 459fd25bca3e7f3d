// Reads what the server shows, and expects exactly what the model gives.
import json
import ./model { Model, ModelOrder }
import ./model_actions { date, fetch }

fn spot_at(item: json.Node, name: Str) -> Int? { item.at(name).at("position_id").opt_int() }

fn Model.compare_gaps(self) {
  (chains, order_of) = (@by_urgency(), @directed())
  listed = fetch("/gaps")
  expect listed.at("items").items().map(gap => gap.at("chain_id").int()) == chains
  for at, chain in chains {
    shown = listed.at("items").item(at)
    expect spot_at(shown, "at") == @end_of(chain)
    expect shown.at("due_out_on").opt_text() == @leaves(@end_of(chain)).map(day => date(day))
    expect shown.at("order").at("id").opt_int() == order_of.get(chain)
    expect shown.at("ready_by").opt_text() == @ready_by(chain, order_of).map(day => date(day))
    if @orders.first_where(each => each.id == order_of.get(chain)) is some(order) {
      expect shown.at("order").at("expected_on").text() == date(order.due)
      expect shown.at("order").at("is_overdue").bool() == @is_overdue(order)
    }
  }

  on_time = @orders.filter(order => not @is_overdue(order)).map(order => order.id)
  uncovered = chains.filter(chain => order_of.get(chain) is not some(id) or not on_time.has(id))
  expect fetch("/gaps?nothing_on_order=true")
      .at("items")
      .items()
      .map(gap => (gap.at("chain_id").int(), gap.at("order").at("id").opt_int()))
    == uncovered.map(chain => (chain, order_of.get(chain)))
}

fn Model.compare_departures(self) {
  (trips, order_of) = (@trips_not_over().sorted_by(trip => trip.leaves), @directed())
  listed = fetch("/departures?limit=100")
  expect listed.at("items").items().map(trip => trip.at("id").int()) == trips.map(trip => trip.id)
  for at, trip in trips {
    shown = listed.at("items").item(at)
    expect shown.at("vehicle").text() == "Car {trip.car}"
    expect shown.at("outlook").text() == @outlook(trip, order_of)
    expect shown.at("late_chain_ids").items().map(id => id.int())
      == @open_chains().filter(chain => @is_late(chain, trip, order_of))
  }

  expect fetch("/departures?limit=100&at_risk=true")
      .at("items")
      .items()
      .map(trip => trip.at("id").int())
    == trips.filter(trip => @outlook(trip, order_of) == "at_risk").map(trip => trip.id)
}

// Does as the server advises, on a copy of the model, and checks that no harm comes of it. This
// knows nothing of how donors are chosen.
fn Model.follow_advice(self, chain: Int, shown: json.Node) {
  spot = shown.at("at").at("position_id").int()
  after = @after_loan(chain, spot, with_order: shown.at("needs_order").bool())
  order_of = after.directed()
  expect after.ready_by(chain, order_of) is some(day)
    and date(day) <= shown.at("replaced_by").text()

  // The donor keeps a next trip that was in time, unless another car takes one of its parts.
  (car, before) = (@spots[spot].car, @directed())
  trip = @next_trip(car) else return
  if @outlook(trip, before) != "at_risk" and after.outlook(trip, order_of) == "at_risk" {
    expect before.any((had, order) => {
      @car_of(had) == car
        and order_of.any((has, same) => same == order and after.car_of(has) != car)
    })
  }
}

fn Model.compare_donors(self, chain: Int) {
  (donors, listed) = (@donors(chain), fetch("/chains/{chain}/donors"))
  for shown in listed.at("items").items() { @follow_advice(chain, shown) }
  expect listed.at("items").items().map(donor => donor.at("at").at("position_id").int())
    == donors.map(donor => donor.spot)
  for at, donor in donors {
    shown = listed.at("items").item(at)
    expect shown.at("part_id").int() == @spots[donor.spot].holds
    expect shown.at("due_out_on").opt_text() == @leaves(donor.spot).map(day => date(day))
    expect shown.at("replaced_by").text() == date(donor.replaced_by)
    expect shown.at("needs_order").bool() == donor.needs_order
    expect shown.at("already_grounded").bool() == donor.is_grounded
  }
}

fn Model.compare_offers(self, chain: Int) {
  (offers, listed) = (@offers(chain), fetch("/chains/{chain}/reservable"))
  shown = listed.at("items")
    .items()
    .map(
      item => (
        item.at("order").at("id").int(),
        item.at("ready_by").text(),
        item.at("costs").items().map(id => id.int()),
      )
    )
  expect shown
    == offers.first_items(10).map(offer => (offer.order, date(offer.ready_by), offer.costs))
}

fn Model.compare_order(self, order: ModelOrder, shown: json.Node) {
  (open, order_of) = (@open_chains(), @directed())
  followed = open.first_where(chain => order.is_waiting() and chain == order.chain)
  served = open.first_where(chain => order_of.get(chain) == order.id)
  expect shown.at("id").int() == order.id and shown.at("status").text() == order.state.name
  expect shown.at("expected_on").text() == date(order.due)
  expect shown.at("chain_id").opt_int() == order.chain
  expect shown.at("reserved_for").opt_int() == order.reserved_for
  expect spot_at(shown, "names") == order.names
  expect spot_at(shown, "points_at") == followed.map(chain => @end_of(chain))
  expect spot_at(shown, "goes_to") == served.map(chain => @end_of(chain))
}

pub fn compare(model: Model) {
  expect model.open_chains().map(chain => model.end_of(chain)).sorted()
    == model.spots.keys().filter(spot => model.spots[spot].holds is none)
  model.compare_gaps()
  model.compare_departures()
  for chain in model.open_chains() {
    model.compare_donors(chain)
    model.compare_offers(chain)
  }

  for order in model.orders {
    if order.is_waiting() {
      model.compare_order(order, fetch("/orders/{order.id}").root())
    }
  }
}

// Nothing leaves the log, so it's enough to read it at the end.
pub fn compare_log(model: Model) {
  listed = fetch("/orders?limit=100")
  for at, order in model.orders { model.compare_order(order, listed.at("items").item(at)) }
  for id, chain in model.chains {
    trail = fetch("/chains/{id}")
    links = trail.at("borrowings")
      .items()
      .map(link => (spot_at(link, "to"), link.at("part_id").int(), spot_at(link, "from")))
    expect links == List.filled_by(
      chain.lent.size,
      at => (some(chain.spots[at]), chain.lent[at], some(chain.spots[at + 1])),
    )
    expect spot_at(trail.root(), "ends_at") == model.end_of(id)
    expect trail.at("closed_by").at("part_id").opt_int() == chain.closed_by
  }
}
