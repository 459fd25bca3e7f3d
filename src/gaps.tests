import json
import keys
import server/scenarios { wait }
import ./workshop {
  add_part, add_vehicle, borrow, cancel, chui, column, created, day_trip, deliver, destination,
  fake_keys, for_stock, manager, mixed_fleet, new_failure, new_order, new_trip, on_day, outlooks,
  part_a, part_b, ready_by, reschedule, safari_fleet, simba, tembo, three_vehicles, twiga,
  wait_for_day_0, with_nothing_on_order, with_server,
}

with scenarios, Keys, keys.KeyChecks = fake_keys()

test "a gap has nothing on order until a part is ordered, and again if that's canceled" {
  with_server(() => {
    three_vehicles()
    _ = created(new_failure(simba))
    expect with_nothing_on_order() == ["Simba"]
    order = created(new_order(part_a, simba))
    _ = created(borrow(twiga, simba))
    expect with_nothing_on_order().is_empty()
    expect manager().get("/gaps").int_at("items.0.order.id") == order
    expect cancel(order).status() == 200
    expect with_nothing_on_order() == ["Twiga"]
  })
}

test "an order doesn't count once the gap has moved to where its part won't fit" {
  with_server(() => {
    three_vehicles()
    add_part(part_b, lead_days: 3)
    add_vehicle(chui, [part_b, part_a])
    _ = created(new_failure(chui))
    _ = created(new_order(part_b, chui))
    _ = created(borrow(simba, chui))
    expect with_nothing_on_order() == ["Simba"]
  })
}

test "the vehicle that's due out first is listed first, and gets the spare" {
  with_server(() => {
    three_vehicles()
    for position in [simba, twiga, tembo] { _ = created(new_failure(position)) }
    _ = created(new_trip(simba, "2027-02-01", "2027-02-28"))
    _ = created(new_trip(twiga, "2027-05-01"))
    _ = created(new_trip(tembo, "2027-06-01"))
    _ = created(new_trip(tembo, "2027-04-01", "2027-04-09"))
    expect column(manager().get("/gaps"), "at.vehicle") == ["Tembo", "Twiga", "Simba"]
    _ = created(manager().post("/orders", `{"reference":"stock","part_id":1}`))
    expect with_nothing_on_order() == ["Twiga", "Simba"]
  })
}

test "an overdue order is flagged, and gives way to one that's on time" {
  with_server(() => {
    three_vehicles()
    _ = created(new_failure(simba))
    _ = created(new_order(part_a, simba, "2027-02-28"))
    expect manager().get("/gaps").json_at("items.0.order.is_overdue") == "true"
    on_time = created(new_order(part_a, simba, "2027-03-01"))
    expect manager().get("/gaps").int_at("items.0.order.id") == on_time
  })
}

// ## Overdue orders
// Both chains have been through Twiga. Chain 1 ends at Chui with no order, and chain 2 ends at
// Twiga with the order that's returned.
fn cross_chains(expected_on: Str) -> Int {
  mixed_fleet()
  _ = created(new_failure(twiga))
  _ = created(borrow(chui, twiga))
  _ = created(new_failure(simba))
  order = created(new_order(part_a, simba, expected_on))
  _ = created(borrow(twiga, simba))
  order
}

test "a gap whose order is overdue is listed with it, so that it can be chased" {
  with_server(() => {
    overdue = cross_chains("2027-03-01")
    listed = manager().get("/gaps?nothing_on_order=true")
    expect column(listed, "at.vehicle") == ["Twiga", "Chui"]
    expect listed.int_at("items.0.order.id") == overdue
    expect listed.json_at("items.0.order.is_overdue") == "true"
    expect not listed.json_at("items.1").contains("order")
  })
}

test "an order covers its gap until midnight on its day, and again once it's delivered" {
  with_server(() => {
    order = cross_chains("2027-03-02")
    expect with_nothing_on_order() == ["Chui"]
    wait(15h, jumps: 1)
    expect with_nothing_on_order() == ["Chui"]
    wait(1h, jumps: 1)
    expect with_nothing_on_order() == ["Twiga", "Chui"]
    expect deliver(order).status() == 200
    expect with_nothing_on_order() == ["Chui"]
  })
}

test "a reorder joins the chain whose order is overdue, and that order becomes a spare" {
  with_server(() => {
    overdue = cross_chains("2027-03-01")
    reorder = new_order(part_a, twiga)
    expect reorder.int_at("chain_id") == 2 and reorder.text_at("goes_to.vehicle") == "Twiga"
    expect destination(overdue) == "Chui" and with_nothing_on_order() == ["Chui"]
  })
}

test "a new order passes over a chain whose own is expected today, or was delivered late" {
  with_server(() => {
    is_delivered = each(false, true)
    order = cross_chains(if is_delivered { "2027-03-01" } else { "2027-03-02" })
    if is_delivered { expect deliver(order).status() == 200 }
    expect new_order(part_a, twiga).int_at("chain_id") == 1
  })
}

test "a gap whose own order is overdue gets a spare that's still expected" {
  with_server(() => {
    wait_for_day_0()
    add_part(part_a, lead_days: 5)
    for id in [simba, twiga] { add_vehicle(id, [part_a]) }
    _ = day_trip(simba, 10)
    chain = created(new_failure(simba))
    overdue = created(new_order(part_a, simba, on_day(-1)))
    stock = created(new_order(part_a, for_stock, on_day(1)))
    expect destination(stock) == "Simba" and destination(overdue) is none
    expect ready_by(chain) == on_day(2) and outlooks() == ["Simba in_time []"]
    expect with_nothing_on_order().is_empty()

    _ = created(new_failure(twiga))
    expect destination(overdue) == "Twiga" and with_nothing_on_order() == ["Twiga"]
    _ = day_trip(twiga, 5)
    expect destination(stock) == "Twiga" and destination(overdue) == "Simba"
  })
}

test "an overdue order goes to its own gap before a more urgent one, and before an older spare" {
  with_server(() => {
    safari_fleet()
    for position in [simba, twiga] { _ = created(new_failure(position)) }
    own = created(new_order(part_a, twiga, on_day(-1)))
    expect destination(own) == "Twiga"
    stock = created(new_order(part_a, for_stock, on_day(-3)))
    expect destination(own) == "Twiga" and destination(stock) == "Simba"
    _ = created(new_order(part_a, for_stock, on_day(30)))
    expect destination(own) == "Twiga" and destination(stock) is none
  })
}

// ## Sharing out the shelf
test "spares are rearranged to fill the most urgent gaps, once they're on the shelf" {
  with_server(() => {
    mixed_fleet()
    for position in [simba, chui] { _ = created(new_failure(position)) }
    a = created(new_order(part_a, for_stock, "2027-03-02"))
    b = created(new_order(part_b, for_stock, "2027-03-03"))
    expect destination(a) == "Simba" and destination(b) is none
    expect with_nothing_on_order() == ["Chui"]

    expect deliver(a).text_at("goes_to.vehicle") == "Simba"
    expect deliver(b).text_at("goes_to.vehicle") == "Simba"
    expect destination(a) == "Chui" and with_nothing_on_order().is_empty()
    expect column(manager().get("/gaps"), "order.id") == ["{b}", "{a}"]

    _ = created(new_failure(tembo))
    expect column(manager().get("/orders"), "goes_to.vehicle") == ["Chui", "Simba"]
    expect with_nothing_on_order() == ["Tembo"]
  })
}

test "a gap keeps its own delivered part, though a swap would fill another" {
  with_server(() => {
    mixed_fleet()
    for position in [simba, chui] { _ = created(new_failure(position)) }
    a = created(new_order(part_a, simba))
    b = created(new_order(part_b, for_stock, "2027-03-10"))
    for order in [a, b] { expect deliver(order).status() == 200 }
    expect destination(a) == "Simba" and destination(b) is none
    expect with_nothing_on_order() == ["Chui"]
  })
}

// ## When a gap will be ready
test "a gap is ready the day after its order is expected, or today once that's delivered" {
  with_server(() => {
    safari_fleet()
    chain = created(new_failure(simba))
    expect ready_by(chain) is none
    order = created(new_order(part_a, simba, on_day(3)))
    expect ready_by(chain) == on_day(4)
    reschedule(order, on_day(4))
    expect ready_by(chain) == on_day(5)
    reschedule(order, on_day(-1))
    expect ready_by(chain) is none

    expect deliver(order).status() == 200
    expect ready_by(chain) == on_day(0)
    wait(7h + 29m, jumps: 1)
    expect ready_by(chain) == on_day(0)
    wait(2m)
    expect ready_by(chain) == on_day(1)
  })
}

test "a long installation takes eight hours of each day, even from the last date there may be" {
  with_server(() => {
    safari_fleet()
    chain = created(new_failure(simba))
    order = created(new_order(part_a, simba, "2999-12-31"))
    (minutes, days) = each((480, 1), (481, 2), (960, 2))
    body = json.object().put("install_minutes", minutes).finish()
    expect manager().patch("/positions/{simba}", body).status() == 200
    expect ready_by(chain) == "3000-01-0{days}"
    expect deliver(order).status() == 200
    expect ready_by(chain) == on_day(days - 1)
  })
}
