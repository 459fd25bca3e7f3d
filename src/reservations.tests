import json
import keys
import tasks
import server/scenarios { Reply }
import ./workshop {
  add_part, borrow, cancel, chui, column, created, day_trip, deliver, destination, donors_for,
  fake_keys, for_stock, hire, install, manager, new_failure, new_order, new_part, new_position,
  new_vehicle, on_day, outlooks, part_a, part_b, plain_fleet, ready_by, refusal, refused_by,
  release, repair, reserve, safari_fleet, simba, tembo, twiga, with_server,
}

with scenarios, Keys, keys.KeyChecks = fake_keys()

fn reserved_for(order: Int) -> Int? {
  reply = manager().get("/orders/{order}")
  expect reply.status() == 200
  json.parse(reply.body).at("reserved_for").opt_int()
}

// Returns each item's order, `ready_by` and `costs`.
fn reservable(chain: Int) -> List<Text> {
  listed = manager().get("/chains/{chain}/reservable")
  (ids, dates) = (column(listed, "order.id"), column(listed, "ready_by"))
  List.filled_by(ids.size, i => "{ids[i]} {dates[i]} {listed.json_at("items.{i}.costs")}")
}

fn everything() -> List<Text> {
  ["/orders", "/gaps", "/departures", "/chains/1/donors", "/chains/1/reservable"].map(
    path => manager().get(path).json_at("items")
  )
}

// Simba waits for order 1, on day 14. Orders 2, 3 and 4 are for stock, on days 2, 1 and 4.
fn slow_own_order() {
  safari_fleet()
  _ = created(new_failure(simba))
  _ = created(new_order(part_a, simba, on_day(14)))
  for day in [2, 1, 4] { _ = created(new_order(part_a, for_stock, on_day(day))) }
}

// Simba (chain 1) waits for order 1, on day 14. Twiga (chain 2) has trip 2, and order 2 is
// delivered for it.
fn twigas_part_is_here(leaves: Int) {
  safari_fleet()
  _ = day_trip(twiga, leaves)
  for position in [simba, twiga] {
    _ = created(new_failure(position))
    _ = created(new_order(part_a, position, on_day(14)))
  }

  expect deliver(2).status() == 200
}

test "a reserved order saves a trip, and releasing it puts everything back" {
  with_server(() => {
    slow_own_order()
    before = everything()
    expect outlooks("?at_risk=true") == ["Simba at_risk [1]"]
    expect reservable(1) == ["3 {on_day(2)} []", "2 {on_day(3)} []"]
    expect reserve(2, 1).text_at("goes_to.vehicle") == "Simba"
    expect destination(1) is none and outlooks("?at_risk=true").is_empty()
    expect reservable(1).is_empty()

    for _ in 0..2 {
      released = release(2)
      expect released.status() == 200 and released.int_at("id") == 2
      expect not released.contains("reserved_for") and everything() == before
    }
  })
}

test "a reserved order keeps its chain, but is the other chain's own until that closes" {
  with_server(() => {
    twigas_part_is_here(leaves: 16)
    reserved = reserve(2, 1)
    expect reserved.status() == 200
    expect (reserved.int_at("reserved_for"), reserved.text_at("goes_to.vehicle")) == (1, "Simba")
    expect (reserved.int_at("chain_id"), reserved.text_at("points_at.vehicle")) == (2, "Twiga")
    expect destination(1) == "Twiga" and ready_by(2) == on_day(15)
    expect outlooks() == ["Simba in_time []", "Twiga in_time []"]

    _ = created(repair(simba, part_a))
    expect reserved_for(2) is none and destination(2) == "Twiga" and destination(1) is none
    expect refusal(reserve(2, 1)) == "409 closed"
    expect cancel(1).status() == 200
    expect refusal(reserve(1, 1)) == "409 wrong_status"
  })
}

test "a reserved order counts for a donor, and follows the borrowing" {
  with_server(() => {
    slow_own_order()
    _ = day_trip(tembo, 4)
    expect donors_for(1) == ["Twiga", "Chui"]
    expect reserve(2, 1).status() == 200
    advice = manager().get("/chains/1/donors")
    expect column(advice, "at.vehicle") == ["Twiga", "Chui", "Tembo"]
    expect advice.text_at("items.2.replaced_by") == on_day(3)
    expect advice.json_at("items.2.needs_order") == "false"

    _ = created(borrow(tembo, simba))
    expect destination(2) == "Tembo" and outlooks() == ["Tembo in_time []", "Simba ready []"]
  })
}

test "an order that's reserved for another chain doesn't count for its own chain's donors" {
  with_server(() => {
    twigas_part_is_here(leaves: 16)
    expect deliver(1).status() == 200
    _ = created(new_order(part_a, for_stock, on_day(1)))
    expect manager().get("/chains/2/donors").json_at("items.0.needs_order") == "false"

    // Simba doesn't need it, so it comes back to Twiga, but only as a spare.
    expect reserve(2, 1).text_at("goes_to.vehicle") == "Twiga"
    expect manager().get("/chains/2/donors").json_at("items.0.needs_order") == "true"
  })
}

test "a new order joins the chain whose own is reserved for another" {
  with_server(() => {
    safari_fleet()
    _ = created(new_failure(twiga))
    first = created(new_order(part_a, twiga))
    _ = created(borrow(chui, twiga))
    _ = created(new_failure(twiga))
    expect reserve(first, 2).status() == 200
    expect new_order(part_a, twiga).int_at("chain_id") == 1
  })
}

test "a reserved order is a spare while it doesn't fit its chain's gap" {
  with_server(() => {
    safari_fleet()
    add_part(part_b, lead_days: 14)
    ids = ["Nyati", "Kifaru"].map(name => new_position(new_vehicle(name), [part_a, part_b]))
    for position in ids { _ = created(new_failure(position)) }
    order = created(new_order(part_b, for_stock, on_day(2)))
    expect reserve(order, 2).text_at("goes_to.vehicle") == "Kifaru"
    _ = created(borrow(chui, ids[1]))
    expect reserved_for(order) == 2 and destination(order) == "Nyati"
    expect refusal(reserve(order, 2)) == "409 does_not_fit" and reserved_for(order) == 2
  })
}

test "a reservation is replaced by the next, and ends if its part is canceled or goes elsewhere" {
  with_server(() => {
    slow_own_order()
    _ = created(new_failure(twiga))
    for order in [2, 3, 4] { expect reserve(order, 2).int_at("reserved_for") == 2 }
    expect reserve(4, 1).int_at("reserved_for") == 1
    expect deliver(2).int_at("reserved_for") == 2
    _ = created(install(2, simba))
    expect [2, 3, 4].map(order => reserved_for(order)) == [none, 2, none]
    expect cancel(3).status() == 200
    expect reserved_for(3) is none and release(3).status() == 200
    expect refusal(reserve(2, 2)) == "409 wrong_status"
  })
}

test "only a manager reserves or releases, and only a part that fits a known chain" {
  with_server(() => {
    safari_fleet()
    _ = created(new_failure(simba))
    order = created(new_order(new_part("B", 14), for_stock, on_day(2)))
    expect refusal(reserve(order, 1)) == "409 does_not_fit"
    expect [reserve(order, 99), reserve(99, 1), release(99)].all(reply => reply.status() == 404)
    for role in ["storekeeper", "mechanic"] {
      person = hire(role, role)
      expect reserve(order, 1, person).status() == 403 and release(order, person).status() == 403
    }

    _ = created(repair(simba, part_a))
    expect refusal(reserve(order, 1)) == "409 closed"
    expect refusal(manager().get("/chains/1/reservable")) == "409 closed"
    expect manager().get("/chains/99/reservable").status() == 404
    expect cancel(order).status() == 200
    expect reserve(order, 99).status() == 404
  })
}

test "a reservation that races its chain's repair doesn't outlast it or block it" {
  with_server(() => {
    slow_own_order()
    replies = simulate(only: [], () => tasks.map_index(2, i => {
      if i == 0 { reserve(2, 1) } else { repair(simba, part_a) }
    }))

    expect replies[0].status() == 200 or refusal(replies[0]) == "409 closed"
    expect replies[1].status() == 201 and reserved_for(2) is none
  })
}

test "the database refuses a reservation that should have ended" {
  with_server(() => {
    slow_own_order()
    expect reserve(2, 1).status() == 200
    expect refused_by("update purchase_order set status = 'canceled'") == "reserved_order_waits"
    expect refused_by("""
      with filled as (update position set part_id = 1, chain_id = null where id = 1)
      insert into installation (chain_id, position_id, part_id, logged_by) values (1, 1, 1, 1)
      """)
      == "reserved_chain_is_open"
    _ = created(repair(simba, part_a))
    expect refused_by("update purchase_order set reserved_for = 1") == "reserved_chain_is_open"
  })
}

// ## Reservations that would cost a trip
// Reserving the order for chain 1 is refused in this vehicle's name, and changes nothing.
fn expect_to_cost(order: Int, vehicle: Str) {
  before = everything()
  refused = reserve(order, 1)
  expect refusal(refused) == "409 costs_a_trip" and everything() == before
  expect refused.text_at("error") == "That would put a trip of {vehicle} at risk."
}

test "a reservation is refused if it would cost a trip, even if that vehicle has lost another" {
  with_server(() => {
    twigas_part_is_here(leaves: 15)
    if each(false, true) { _ = day_trip(twiga, 0) }
    expect reservable(1) == ["2 {on_day(0)} [2]"]
    expect_to_cost(2, "Twiga")
    expect destination(2) == "Twiga"

    expect manager().delete("/trips/2").status() == 204
    expect reserve(2, 1).status() == 200
  })
}

test "a reservation is refused if the gap that loses its part would take a third vehicle's" {
  with_server(() => {
    safari_fleet()
    (_, chuis_trip) = (day_trip(twiga, 8), day_trip(chui, 10))
    for position in [simba, twiga, chui] { _ = created(new_failure(position)) }
    _ = created(new_order(part_a, simba, on_day(14)))
    _ = created(new_order(part_a, twiga, on_day(2)))
    _ = created(new_order(part_a, for_stock, on_day(6)))
    expect reservable(1) == ["2 {on_day(3)} [{chuis_trip}]"]
    expect_to_cost(2, "Chui")
    expect manager().delete("/trips/{chuis_trip}").status() == 204
    expect reserve(2, 1).status() == 200
  })
}

test "of several trips that a reservation would cost, its refusal names the first to be booked" {
  with_server(() => {
    plain_fleet()
    for (vehicle, day) in [(tembo, 10), (twiga, 5), (simba, 4)] { _ = day_trip(vehicle, day) }
    for position in [simba, twiga, tembo] { _ = created(new_failure(position)) }
    _ = created(new_order(part_a, simba, on_day(14)))
    _ = created(new_order(part_a, twiga, on_day(2)))
    _ = created(new_order(part_a, for_stock, on_day(6)))
    expect reservable(1) == ["2 {on_day(3)} [1,2]"]
    expect_to_cost(2, "Tembo")
  })
}

test "a slow order can't be reserved in place of a spare that's in time, and an overdue one waits" {
  with_server(() => {
    safari_fleet()
    _ = created(new_failure(simba))
    spare = created(new_order(part_a, for_stock, on_day(2)))
    expect_to_cost(created(new_order(part_a, for_stock, on_day(4))), "Simba")

    overdue = created(new_order(part_a, for_stock, on_day(-1)))
    expect reserve(overdue, 1).status() == 200 and destination(overdue) is none
    expect destination(spare) == "Simba" and outlooks() == ["Simba in_time []"]
  })
}

test "a trip that a reservation saved isn't lost to the next, but may be by a release" {
  with_server(() => {
    twigas_part_is_here(leaves: 16)
    expect reserve(2, 1).status() == 200
    expect refusal(reserve(2, 2)) == "409 costs_a_trip" and reserved_for(2) == 1
    expect reserve(2, 1).status() == 200
    _ = day_trip(twiga, 1)
    expect release(2).status() == 200
    expect outlooks("?at_risk=true") == ["Simba at_risk [1]"]
  })
}

test "a refusal names a vehicle exactly, whatever is in its name" {
  with_server(() => {
    twigas_part_is_here(leaves: 15)
    name = `"Ng'ombe" \ {vehicle} ü`
    body = json.object().put("name", name).finish()
    expect manager().patch("/vehicles/{twiga}", body).status() == 200
    expect_to_cost(2, name)
  })
}

test "of two reservations that together would cost a trip, one is refused when they race" {
  with_server(() => {
    safari_fleet()
    for position in [simba, twiga, chui] { _ = created(new_failure(position)) }
    spares = [1, 2].map(day => created(new_order(part_a, for_stock, on_day(day))))
    statuses = simulate(only: [], () => tasks.map_index(2, i => reserve(spares[i], 2 + i).status()))
    expect statuses.sorted() == [200, 409] and outlooks() == ["Simba in_time []"]
  })
}

// ## What can be reserved
test "an order is reservable if it fits, isn't overdue and is in time for any trip that's missed" {
  with_server(() => {
    slow_own_order()
    _ = created(new_order(new_part("B", 14), for_stock, on_day(1)))
    _ = created(new_order(part_a, for_stock, on_day(-1)))
    expect cancel(3).status() == 200
    for day in [1, 30] { _ = day_trip(simba, day) }
    expect reservable(1) == ["2 {on_day(3)} []"]
    _ = day_trip(simba, 6)
    expect reservable(1) == ["2 {on_day(3)} []", "4 {on_day(5)} []"]
    expect manager().get("/chains/1/reservable").json_at("items.0.order")
      == manager().get("/orders").json_at("items.1")

    _ = created(borrow(twiga, simba))
    expect reservable(1).is_empty()
  })
}

test "orders that go nowhere come first, then those of the least urgent gap, and ten are shown" {
  with_server(() => {
    safari_fleet()
    for position in [simba, chui, twiga, tembo] {
      _ = created(new_failure(position))
      _ = created(new_order(part_a, position, on_day(if position == simba { 14 } else { 0 })))
    }

    // Orders 2, 3 and 4 go to Chui, Twiga and Tembo, and only Twiga has trips.
    for day in [9, 2, 1] { _ = day_trip(twiga, day) }
    for day in [3, 2, 3] { _ = created(new_order(part_a, for_stock, on_day(day))) }
    expect reservable(1) == [
      "6 {on_day(3)} []",
      "5 {on_day(4)} []",
      "7 {on_day(4)} []",
      "4 {on_day(1)} []",
      "2 {on_day(1)} []",
      "3 {on_day(1)} [3]",
    ]

    for _ in 0..5 { _ = created(new_order(part_a, for_stock, on_day(1))) }
    expect column(manager().get("/chains/1/reservable"), "order.id").join(" ")
      == "8 9 10 11 12 6 5 7 4 2"
  })
}
