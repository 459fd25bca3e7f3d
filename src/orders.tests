import keys
import tasks
import server/scenarios
import ./workshop {
  borrow, created, deliver, fake_keys, hire, install, manager, new_failure, new_order, new_part,
  new_pump, new_vehicle, refusal, refused_by, repair, three_vehicles, with_server,
}

with scenarios, Keys, keys.KeyChecks = fake_keys()

fn points_at(order: Int) -> Text {
  manager().get("/orders/{order}").text_at("points_at.vehicle")
}

test "an order follows its chain, whether it's logged before or after the borrowings" {
  with_server(() => {
    fleet = three_vehicles()
    before_failure = created(new_order(fleet.pump, fleet.simba))
    _ = created(new_failure(fleet.simba))
    before_borrowing = created(new_order(fleet.pump, fleet.simba))
    _ = created(borrow(fleet.twiga, fleet.simba))
    expect points_at(before_borrowing) == "Twiga"

    _ = created(borrow(fleet.tembo, fleet.twiga))
    late = [fleet.simba, fleet.twiga].map(named => created(new_order(fleet.pump, named)))
    for order in [before_failure, before_borrowing, late[0], late[1]] {
      expect points_at(order) == "Tembo"
    }

    expect manager().get("/orders/{late[0]}").text_at("names.vehicle") == "Simba"

    _ = created(repair(fleet.tembo, fleet.pump))
    expect not manager().get("/orders").contains("points_at")
  })
}

test "where two chains came through one position, each gets an order" {
  with_server(() => {
    fleet = three_vehicles()
    _ = created(new_failure(fleet.simba))
    _ = created(borrow(fleet.twiga, fleet.simba))
    _ = created(new_failure(fleet.simba))
    expect points_at(created(new_order(fleet.pump, fleet.simba))) == "Simba"
    expect points_at(created(new_order(fleet.pump, fleet.simba))) == "Twiga"
  })
}

test "an order's part has to fit the position that it names, or that position's gap" {
  with_server(() => {
    (fleet, other) = (three_vehicles(), new_part("FP-2", 3))
    chui = new_pump(new_vehicle("Chui"), [fleet.pump, other])
    _ = created(new_failure(fleet.simba))
    expect refusal(new_order(other, fleet.simba)) == "409 does_not_fit"
    _ = created(borrow(chui, fleet.simba))
    expect new_order(other, fleet.simba).text_at("points_at.vehicle") == "Chui"
  })
}

test "the storekeeper orders for stock, moves the date and cancels" {
  with_server(() => {
    (_, neema, juma) =
      (new_part("FP-1", 14), hire("neema", "storekeeper"), hire("juma", "mechanic"))
    body = `{"reference":"PO-1","part_id":1}`
    expect refusal(juma.post("/orders", body)) == "403 wrong_role"
    expect neema.post("/orders", body).text_at("expected_on") == "2027-03-15"
    expect neema.patch("/orders/1", `{"expected_on":"2027-04-01"}`).text_at("expected_on")
      == "2027-04-01"
    expect juma.get("/orders?status=on_order").int_at("items.size") == 1
    expect neema.post("/orders/1/cancellation", "").text_at("status") == "canceled"
    expect refusal(neema.post("/orders/1/cancellation", "")) == "409 wrong_status"
    expect juma.get("/orders?status=on_order").int_at("items.size") == 0
  })
}

test "an arriving part is directed to the end of its chain, and closes it there" {
  with_server(() => {
    fleet = three_vehicles()
    chain = created(new_failure(fleet.simba))
    order = created(new_order(fleet.pump, fleet.simba))
    _ = created(borrow(fleet.twiga, fleet.simba))
    expect refusal(install(order, fleet.twiga)) == "409 wrong_status"
    expect deliver(order).text_at("goes_to.vehicle") == "Twiga"
    expect refusal(deliver(order)) == "409 wrong_status"

    // The gap moves on while the part is on the shelf.
    _ = created(borrow(fleet.tembo, fleet.twiga))
    expect refusal(install(order, fleet.twiga)) == "409 not_empty"
    expect manager().get("/orders/{order}").text_at("goes_to.vehicle") == "Tembo"
    closed = install(order, fleet.tembo)
    expect created(closed) == chain and closed.int_at("closed_by.order_id") == order
    expect manager().get("/gaps").int_at("items.size") == 0
    expect refusal(manager().post("/orders/{order}/cancellation", "")) == "409 wrong_status"
    expect refused_by("update purchase_order set status = 'delivered'")
      == "installed_order_has_installation"
  })
}

test "a part that doesn't fit its chain's end waits until a borrowing brings the gap back" {
  with_server(() => {
    (fleet, other) = (three_vehicles(), new_part("FP-2", 3))
    chui = new_pump(new_vehicle("Chui"), [other, fleet.pump])
    _ = created(new_failure(chui))
    order = created(new_order(other, chui))
    _ = created(borrow(fleet.simba, chui))
    arrived = deliver(order)
    expect arrived.text_at("points_at.vehicle") == "Simba" and not arrived.contains("goes_to")
    expect refusal(install(order, fleet.simba)) == "409 does_not_fit"

    _ = created(borrow(chui, fleet.simba))
    expect manager().get("/orders/{order}").text_at("goes_to.vehicle") == "Chui"
    _ = created(install(order, chui))
  })
}

test "a part whose chain has closed waits on the shelf for the next gap" {
  with_server(() => {
    fleet = three_vehicles()
    _ = created(new_failure(fleet.simba))
    order = created(new_order(fleet.pump, fleet.simba))
    _ = created(repair(fleet.simba, fleet.pump))
    expect not deliver(order).contains("goes_to")
    _ = created(new_failure(fleet.tembo))
    expect manager().get("/orders/{order}").text_at("goes_to.vehicle") == "Tembo"
  })
}

test "one part isn't installed in two vehicles at once" {
  with_server(() => {
    fleet = three_vehicles()
    broken = [fleet.simba, fleet.twiga]
    for position in broken { _ = created(new_failure(position)) }
    order = created(new_order(fleet.pump, fleet.simba))
    expect deliver(order).status() == 200
    expect tasks.map_index(2, i => install(order, broken[i]).status()).sorted() == [201, 409]
    expect manager().get("/gaps").int_at("items.size") == 1
  })
}
