import keys
import server/scenarios
import ./workshop {
  borrow, column, created, fake_keys, manager, new_failure, new_order, new_part, new_pump, new_trip,
  new_vehicle, three_vehicles, with_nothing_on_order, with_server,
}

with scenarios, Keys, keys.KeyChecks = fake_keys()

test "a gap has nothing on order until a part is ordered, and again if that's canceled" {
  with_server(() => {
    fleet = three_vehicles()
    _ = created(new_failure(fleet.simba))
    expect with_nothing_on_order() == ["Simba"]
    order = created(new_order(fleet.pump, fleet.simba))
    _ = created(borrow(fleet.twiga, fleet.simba))
    expect with_nothing_on_order().is_empty()
    expect manager().get("/gaps").int_at("items.0.order.id") == order
    expect manager().post("/orders/{order}/cancellation", "").status() == 200
    expect with_nothing_on_order() == ["Twiga"]
  })
}

test "an order doesn't count once the gap has moved to where its part won't fit" {
  with_server(() => {
    (fleet, other) = (three_vehicles(), new_part("FP-2", 3))
    chui = new_pump(new_vehicle("Chui"), [other, fleet.pump])
    _ = created(new_failure(chui))
    _ = created(new_order(other, chui))
    _ = created(borrow(fleet.simba, chui))
    expect with_nothing_on_order() == ["Simba"]
  })
}

test "the vehicle that's due out first is listed first, and gets the spare" {
  with_server(() => {
    fleet = three_vehicles()
    for position in [fleet.simba, fleet.twiga, fleet.tembo] { _ = created(new_failure(position)) }
    _ = created(new_trip(fleet.simba, "2027-02-01", "2027-02-28"))
    _ = created(new_trip(fleet.twiga, "2027-05-01"))
    _ = created(new_trip(fleet.tembo, "2027-06-01"))
    _ = created(new_trip(fleet.tembo, "2027-04-01", "2027-04-09"))
    expect column(manager().get("/gaps"), "at.vehicle") == ["Tembo", "Twiga", "Simba"]
    _ = created(manager().post("/orders", `{"reference":"stock","part_id":1}`))
    expect with_nothing_on_order() == ["Twiga", "Simba"]
  })
}

test "an overdue order is flagged, and gives way to one that's on time" {
  with_server(() => {
    fleet = three_vehicles()
    _ = created(new_failure(fleet.simba))
    _ = created(new_order(fleet.pump, fleet.simba, "2027-02-28"))
    expect manager().get("/gaps").json_at("items.0.order.is_overdue") == "true"
    on_time = created(new_order(fleet.pump, fleet.simba, "2027-03-01"))
    expect manager().get("/gaps").int_at("items.0.order.id") == on_time
  })
}
