import json
import keys
import server/scenarios { Reply, day, kill, start, wait }
import ./workshop {
  add_part, add_vehicle, after_lead_time, borrow, cancel, chui, column, created, day_trip, deliver,
  destination, donors_for, fake_keys, for_stock, manager, mixed_fleet, new_failure, new_order,
  new_part, new_position, new_trip, new_vehicle, on_day, outlooks, part_a, part_b, plain_fleet,
  ready_by, refusal, repair, reschedule, reserve, simba, tembo, three_vehicles, twiga,
  wait_for_day_0, with_server,
}

with scenarios, Keys, keys.KeyChecks = fake_keys()

fn advice_for(chain: Int) -> Reply { manager().get("/chains/{chain}/donors") }

// Returns each donor's vehicle, `replaced_by` and `needs_order`, as `terms` writes them.
fn donor_terms(chain: Int) -> List<Text> {
  advice = advice_for(chain)
  (vehicles, dates) = (column(advice, "at.vehicle"), column(advice, "replaced_by"))
  List.filled_by(vehicles.size, i => {
    "{vehicles[i]} {dates[i]} {advice.json_at("items.{i}.needs_order")}"
  })
}

fn terms(vehicle: Str, replaced_by: Int, needs_order: Bool) -> Text {
  "{vehicle} {on_day(replaced_by)} {needs_order}"
}

test "a donor is recommended only while its replacement would come in time" {
  with_server(() => {
    three_vehicles()
    _ = created(new_trip(twiga, "2027-03-12"))
    _ = created(new_trip(tembo, "2027-02-25", "2027-03-01"))
    chain = created(new_failure(simba))
    expect donors_for(chain).is_empty()

    order = created(new_order(part_a, simba, "2027-03-10"))
    expect advice_for(chain).json_at("items")
      == `[{"at":{"position_id":2,"position":"fuel pump","vehicle_id":2,"vehicle":"Twiga"},`
        + `"part_id":1,"removal_minutes":60,"due_out_on":"2027-03-12","replaced_by":"2027-03-11",`
        + `"needs_order":false,"already_grounded":false}]`
    expect manager().patch("/orders/{order}", `{"expected_on":"2027-03-11"}`).status() == 200
    expect donors_for(chain).is_empty()
    expect deliver(order).status() == 200
    expect donors_for(chain) == ["Twiga"]
    expect cancel(order).status() == 200
    expect donors_for(chain).is_empty()
  })
}

test "as days pass, a vehicle comes home and an order falls overdue" {
  with_server(() => {
    three_vehicles()
    _ = created(new_trip(twiga, "2027-03-12"))
    _ = created(new_trip(tembo, "2027-02-25", "2027-03-01"))
    chain = created(new_failure(simba))
    _ = created(new_order(part_a, simba, "2027-03-01"))
    expect donors_for(chain) == ["Twiga"]

    kill()
    wait(day)
    start([])
    expect donors_for(chain) == ["Tembo"]
    expect advice_for(chain).text_at("items.0.replaced_by") == "2027-03-17"
    expect advice_for(chain).json_at("items.0.needs_order") == "true"
  })
}

test "another chain's order doesn't make a donor safe" {
  with_server(() => {
    three_vehicles()
    _ = created(new_trip(tembo, "2027-03-12"))
    (first, second) = (created(new_failure(simba)), created(new_failure(twiga)))
    _ = created(new_order(part_a, simba, "2027-03-05"))
    expect donors_for(first) == ["Tembo"] and donors_for(second).is_empty()
  })
}

test "donors are found for the chain's end, among the vehicles that may lend" {
  with_server(() => {
    three_vehicles()
    add_part(part_b, lead_days: 3)
    add_vehicle(chui, [part_a, part_b], removal_minutes: 20)
    _ = new_position(new_vehicle("Nyati"), [part_b, part_a], removal_minutes: 10)
    chain = created(new_failure(simba))
    expect donors_for(chain) == ["Chui", "Twiga", "Tembo"]
    expect column(advice_for(chain), "replaced_by") == ["2027-03-05", "2027-03-16", "2027-03-16"]
    expect manager().get("/chains/{chain}/donors?limit=1").int_at("items.size") == 1

    _ = created(borrow(twiga, simba))
    expect manager().patch("/vehicles/{tembo}", `{"may_lend":false}`).status() == 200
    expect donors_for(chain) == ["Chui", "Simba"]
    _ = created(repair(twiga, part_a))
    expect refusal(advice_for(chain)) == "409 closed" and advice_for(9).status() == 404
  })
}

test "a part may be moved within a vehicle, though that's never recommended" {
  with_server(() => {
    plain_fleet()
    second = new_position(simba, [part_a], "second pump")
    chain = created(new_failure(simba))
    expect donors_for(chain) == ["Twiga", "Tembo"]
    moved = borrow(second, simba)
    expect created(moved) == chain and moved.int_at("ends_at.position_id") == second
    expect [0, 101, 100].map(limit => manager().get("/chains/1/donors?limit={limit}").status())
      == [400, 400, 200]
  })
}

test "a vehicle that's out, or may not lend, isn't recommended, but its borrowing is logged" {
  with_server(() => {
    plain_fleet()
    _ = created(new_trip(twiga, on_day(-1), on_day(3)))
    expect manager().patch("/vehicles/{tembo}", `{"may_lend":false}`).status() == 200
    expect donors_for(created(new_failure(simba))).is_empty()
    _ = created(borrow(twiga, simba))
    _ = created(borrow(tembo, twiga))
    expect column(manager().get("/gaps"), "at.vehicle") == ["Tembo"]
  })
}

test "late in the day, a donor isn't given working hours that have already gone" {
  with_server(() => {
    add_part(part_a, lead_days: 14)
    add_vehicle(simba, [part_a])
    add_vehicle(twiga, [part_a], removal_minutes: 480)
    _ = created(new_trip(twiga, "2027-03-04"))
    chain = created(new_failure(simba))
    _ = created(new_order(part_a, simba, "2027-03-02"))
    wait_for_day_0()
    expect donors_for(chain) == ["Twiga"]

    // At 16:00, an hour of today and all of tomorrow are too little for 570 minutes of work.
    wait(8h, jumps: 1)
    expect donors_for(chain).is_empty()
  })
}

// ## A part that doesn't fit its chain's gap
// Chain 1 has an order for B, and ends at Chui, which doesn't take B. Returns that order.
fn strand_order() -> Int {
  _ = created(new_failure(simba))
  order = created(new_order(part_b, simba, "2027-03-02"))
  _ = created(borrow(chui, simba))
  order
}

test "a donor counts on its chain's part only until that's directed to another gap" {
  with_server(() => {
    mixed_fleet()
    order = strand_order()
    if each(true, false) { expect deliver(order).status() == 200 }
    expect destination(order) is none and donor_terms(1) == [terms("Twiga", 1, false)]

    _ = created(new_failure(tembo))
    expect destination(order) == "Tembo" and donor_terms(1).is_empty()
    expect manager().patch("/parts/{part_a}", `{"lead_days":0}`).status() == 200
    expect donor_terms(1) == [terms("Twiga", 1, true)]
  })
}

test "a donor is judged by the chain's other orders, while one goes to another gap" {
  with_server(() => {
    mixed_fleet()
    expect manager().delete("/trips/2").status() == 204
    first = strand_order()
    second = created(new_order(part_b, simba, "2027-03-06"))
    _ = created(new_failure(tembo))
    expect destination(first) == "Tembo" and destination(second) is none
    expect donor_terms(1) == [terms("Twiga", 5, false)]

    _ = created(repair(tembo, part_b))
    expect donor_terms(1) == [terms("Twiga", 1, false)]
  })
}

test "a donor isn't given hours when the workshop is closed" {
  with_server(() => {
    mixed_fleet()
    expect deliver(strand_order()).status() == 200

    // The scene's clock is just past each minute, so 120 whole ones are left at 14:59.
    wait(6h + 59m, jumps: 1)
    expect donor_terms(1) == [terms("Twiga", 1, false)]
    wait(2m)
    expect donor_terms(1).is_empty()
    wait(4h + 59m, jumps: 1)
    expect donor_terms(1).is_empty()

    // At 20:00, all of the removal is left for the days to come.
    expect manager().delete("/trips/2").status() == 204
    for (minutes, replaced_by) in [(120, 2), (480, 2), (481, 3)] {
      body = json.object().put("removal_minutes", minutes).finish()
      expect manager().patch("/positions/{twiga}", body).status() == 200
      expect donor_terms(1) == [terms("Twiga", replaced_by, false)]
    }
  })
}

// ## Vehicles that are already grounded
fn gearbox_of(vehicle: Int) -> Int { 4 + vehicle }

// It's day 0, and Simba's pump has failed (chain 1). Each vehicle's pump takes only A, which takes
// 5 days to come, and its gearbox takes only B.
fn fleet_with_gearboxes() {
  wait_for_day_0()
  add_part(part_a, lead_days: 5)
  add_part(part_b, lead_days: 14)
  for (id, removal_minutes) in [(simba, 60), (twiga, 30), (tembo, 120), (chui, 60)] {
    add_vehicle(id, [part_a], removal_minutes)
  }

  for id in simba..=chui {
    expect new_position(id, [part_b], "gearbox") == gearbox_of(id)
  }

  expect created(new_failure(simba)) == 1
}

// Fails a vehicle's gearbox, and returns the order for a new one.
fn ground(vehicle: Int, expected_on: Int) -> Int {
  _ = created(new_failure(gearbox_of(vehicle)))
  created(new_order(part_b, gearbox_of(vehicle), on_day(expected_on)))
}

// Returns chain 1's donors, with a star on each that's already grounded.
fn starred(query: Str = "") -> Text {
  listed = json.parse(manager().get("/chains/1/donors{query}").body)
  names = listed.at("items").items().map(donor => {
    star = if donor.at("already_grounded").bool() { "*" } else { "" }
    "{donor.at("at").at("vehicle").text()}{star}"
  })

  names.join(", ")
}

test "a vehicle lends first while it's known to be waiting until its part could be replaced" {
  with_server(() => {
    fleet_with_gearboxes()
    expect starred() == "Twiga, Chui, Tembo"
    chain = created(new_failure(gearbox_of(tembo)))
    expect starred() == "Twiga, Chui, Tembo"
    order = created(new_order(part_b, gearbox_of(tembo), on_day(60)))
    expect starred() == "Tembo*, Twiga, Chui" and starred("?limit=1") == "Tembo*"
    expect donor_terms(1) == ["Tembo", "Twiga", "Chui"].map(name => terms(name, 6, true))

    reschedule(order, on_day(5))
    expect ready_by(chain) == on_day(6) and starred() == "Tembo*, Twiga, Chui"
    reschedule(order, on_day(4))
    expect starred() == "Twiga, Chui, Tembo"
    reschedule(order, on_day(-1))
    expect starred() == "Twiga, Chui, Tembo"

    reschedule(order, on_day(4))
    _ = created(new_order(part_a, simba, on_day(3)))
    expect starred() == "Tembo*, Twiga, Chui"
    expect donor_terms(1) == ["Tembo", "Twiga", "Chui"].map(name => terms(name, 4, false))
  })
}

test "grounded donors come by their next trip and the work of removal, not by their wait" {
  with_server(() => {
    fleet_with_gearboxes()
    _ = ground(tembo, 60)
    _ = ground(chui, 20)
    expect starred() == "Chui*, Tembo*, Twiga"
    _ = day_trip(chui, 90)
    expect starred() == "Tembo*, Chui*, Twiga"
  })
}

test "a stock order grounds the vehicle that it goes to, even by a reservation" {
  with_server(() => {
    fleet_with_gearboxes()
    expect created(new_failure(gearbox_of(chui))) == 2
    expect created(new_failure(gearbox_of(tembo))) == 3
    order = created(new_order(part_b, for_stock, on_day(30)))
    expect destination(order) == "Chui" and starred() == "Chui*, Twiga, Tembo"
    expect reserve(order, 3).status() == 200
    expect starred() == "Tembo*, Twiga, Chui"
  })
}

test "a vehicle stays grounded beside a gap that has no date, but lends only if it may" {
  with_server(() => {
    fleet_with_gearboxes()
    _ = ground(tembo, 60)
    _ = created(new_failure(new_position(tembo, [new_part("C", 14)], "radiator")))
    expect starred() == "Tembo*, Twiga, Chui"
    expect manager().patch("/vehicles/{tembo}", `{"may_lend":false}`).status() == 200
    expect starred() == "Twiga, Chui"
  })
}

test "even a grounded vehicle doesn't lend if it's due out before its part could be replaced" {
  with_server(() => {
    fleet_with_gearboxes()
    _ = ground(tembo, 60)
    _ = day_trip(tembo, 7)
    expect starred() == "Tembo*, Twiga, Chui"

    trip = day_trip(tembo, each(0, 5, 6))
    expect starred() == "Twiga, Chui"
    expect manager().delete("/trips/{trip}").status() == 204
    expect starred() == "Tembo*, Twiga, Chui"
  })
}

test "a delivered part grounds its vehicle only if it's too late to install it today" {
  with_server(() => {
    fleet_with_gearboxes()
    expect deliver(ground(tembo, 60)).status() == 200
    _ = created(new_order(part_a, simba, on_day(0)))
    body = `{"removal_minutes":30}`
    expect manager().patch("/positions/{tembo}", body).status() == 200
    expect starred() == "Twiga, Tembo, Chui"

    // At 15:45 there's time to remove a pump, but not to install the gearbox.
    wait(7h + 45m, jumps: 1)
    expect starred() == "Tembo*, Twiga, Chui"
  })
}

// ## A donor's new order
// It's day 0, and parts A and B take 5 and 30 days to come.
fn quick_and_slow() {
  wait_for_day_0()
  add_part(part_a, lead_days: 5)
  add_part(part_b, lead_days: 30)
}

// Chain 1 has been through Twiga, which leaves on day 10, and ends at Tembo. Chain 2 began at
// Simba, and ends at Chui, which takes only A. Its order for B, which is order 1, goes to Tembo.
fn crossed_fleet() {
  quick_and_slow()
  for id in [simba, twiga, tembo] { add_vehicle(id, [part_a, part_b]) }
  add_vehicle(chui, [part_a])
  _ = day_trip(twiga, 10)
  _ = created(new_failure(twiga))
  _ = created(borrow(tembo, twiga))
  _ = created(new_failure(simba))
  _ = created(new_order(part_b, simba, after_lead_time))
  _ = created(borrow(chui, simba))
  expect destination(1) == "Tembo"
}

test "a donor isn't listed while its new order could join another chain" {
  with_server(() => {
    crossed_fleet()
    expect donor_terms(2) == [terms("Simba", 6, true)]

    expect cancel(1).status() == 200
    expect donor_terms(2) == [terms("Simba", 6, true), terms("Twiga", 6, true)]
    _ = created(borrow(twiga, chui))
    order = created(new_order(part_a, twiga, after_lead_time))
    expect manager().get("/orders/{order}").int_at("chain_id") == 2
    expect ready_by(2) == on_day(6) and outlooks() == ["Twiga in_time []"]
  })
}

test "a donor on two chains is listed if it needs no order, or no diverted one could serve it" {
  with_server(() => {
    crossed_fleet()
    change = each("order", "slip", "refit")
    match change {
      "order" => _ = created(new_order(part_a, chui, after_lead_time))
      "slip" => reschedule(1, on_day(-1))
      else => expect manager().patch("/positions/{twiga}", `{"fits":[1]}`).status() == 200
    }

    expect destination(1) == "Tembo"
    expect donor_terms(2) == ["Simba", "Twiga"].map(name => terms(name, 6, change != "order"))
  })
}

test "a chain that has closed doesn't keep a donor off the list" {
  with_server(() => {
    crossed_fleet()
    _ = created(repair(tembo, part_a))
    _ = created(new_failure(tembo))
    expect destination(1) == "Tembo"
    expect donor_terms(2) == [terms("Simba", 6, true), terms("Twiga", 6, true)]
  })
}

test "even a grounded donor isn't listed while its new order could join another chain" {
  with_server(() => {
    crossed_fleet()
    c = new_part("C", 8)
    gearbox = new_position(twiga, [c], "gearbox")
    _ = created(new_failure(gearbox))
    _ = created(new_order(c, gearbox, after_lead_time))
    expect donors_for(2) == ["Simba"]
    expect cancel(1).status() == 200
    expect donors_for(2) == ["Twiga", "Simba"]
    expect advice_for(2).json_at("items.0.already_grounded") == "true"
  })
}

// ## A donor whose trip depends on a spare
const tembos_second_pump = 5

// Simba's pump takes only B, and ends chain 1, whose order 1 is expected on day 2. Tembo has trip
// 1, on day 10. Its first pump takes A or B, and its second, which ends chain 2, takes only A.
// Order 2 is an A for stock, which is expected on day 5. The other pumps take only A.
fn twin_pumps() {
  quick_and_slow()
  add_vehicle(simba, [part_b])
  add_vehicle(twiga, [part_a])
  add_vehicle(tembo, [part_b, part_a])
  add_vehicle(chui, [part_a])
  expect new_position(tembo, [part_a], "second pump") == tembos_second_pump
  _ = day_trip(tembo, 10)
  _ = created(new_failure(simba))
  _ = created(new_order(part_b, simba, on_day(2)))
  _ = created(new_failure(tembos_second_pump))
  _ = created(new_order(part_a, for_stock, on_day(5)))
}

test "a donor isn't listed while its new gap could take the spare that its trip depends on" {
  with_server(() => {
    twin_pumps()

    // While the spare is on order, Tembo would be a grounded donor.
    if each(true, false) { expect deliver(2).status() == 200 }
    expect outlooks() == ["Tembo in_time []"] and donor_terms(1).is_empty()

    expect reserve(2, 2).status() == 200
    expect donor_terms(1) == [terms("Tembo", 3, false)]
    _ = created(borrow(tembo, simba))
    expect outlooks() == ["Tembo in_time []"]
  })
}

test "a donor that's waiting for a spare is listed if it has no trip, or the spare doesn't fit it" {
  with_server(() => {
    twin_pumps()
    expect deliver(2).status() == 200
    if each(true, false) {
      expect manager().delete("/trips/1").status() == 204
    } else {
      expect manager().patch("/positions/{tembo}", `{"fits":[2]}`).status() == 200
    }

    expect donor_terms(1) == [terms("Tembo", 3, false)]
  })
}

test "a donor that's waiting for a spare is listed if any gap puts its next trip at risk anyway" {
  with_server(() => {
    twin_pumps()
    if each(true, false) {
      _ = day_trip(tembo, 6)
      expect outlooks() == ["Tembo at_risk [2]", "Tembo in_time []"]
    } else {
      _ = created(new_failure(new_position(tembo, [new_part("C", 14)], "radiator")))
      expect outlooks() == ["Tembo at_risk [3]"]
    }

    expect donor_terms(1) == [terms("Tembo", 3, false)]
  })
}

test "a spare that's going to another vehicle doesn't keep a donor off the list" {
  with_server(() => {
    twin_pumps()
    _ = created(new_order(part_a, tembos_second_pump, after_lead_time))
    _ = created(new_failure(chui))
    expect destination(2) == "Chui" and outlooks() == ["Tembo in_time []"]
    expect donor_terms(1) == [terms("Tembo", 3, false)]
  })
}

// ## An order that's placed for a donor before it lends
// Simba's pump takes only B, and ends chain 1, whose order 1 is for B. Chui's takes only A. Twiga's
// and Tembo's take either, and both leave on day 10.
fn slowly_supplied_fleet() {
  quick_and_slow()
  add_vehicle(simba, [part_b])
  for id in [twiga, tembo] { add_vehicle(id, [part_b, part_a]) }
  add_vehicle(chui, [part_a])
  for id in [twiga, tembo] { _ = day_trip(id, 10) }
  _ = created(new_failure(simba))
  _ = created(new_order(part_b, simba, after_lead_time))
  expect donor_terms(1).is_empty()
}

test "a quicker order for a donor brings it back, unless that's going to another gap" {
  with_server(() => {
    slowly_supplied_fleet()
    order = created(new_order(part_a, twiga, after_lead_time))
    expect donor_terms(1) == [terms("Twiga", 6, false)]
    expect deliver(order).status() == 200
    expect donor_terms(1) == [terms("Twiga", 1, false)]

    _ = created(new_failure(chui))
    expect destination(order) == "Chui" and donor_terms(1).is_empty()
    _ = created(repair(chui, part_a))
    expect donor_terms(1) == [terms("Twiga", 1, false)]
    _ = created(borrow(twiga, simba))
    expect manager().get("/orders/{order}").int_at("chain_id") == 1
    expect destination(order) == "Twiga" and ready_by(1) == on_day(0)
  })
}

test "the earliest order that counts gives a donor's date, and a slow one of its own hides it" {
  with_server(() => {
    slowly_supplied_fleet()
    order = created(new_order(part_a, twiga, after_lead_time))
    reschedule(1, on_day(7))
    expect donor_terms(1) == [terms("Twiga", 6, false), terms("Tembo", 8, false)]
    reschedule(1, on_day(2))
    expect donor_terms(1) == [terms("Twiga", 3, false), terms("Tembo", 3, false)]

    expect cancel(1).status() == 200
    reschedule(order, on_day(9))
    expect donor_terms(1) == [terms("Tembo", 6, true)]
  })
}

test "an order doesn't count if it's for stock, overdue, reserved elsewhere or has had a chain" {
  with_server(() => {
    slowly_supplied_fleet()
    order = match each("stock", "overdue", "reserved", "chained") {
      "stock" => created(new_order(part_a, for_stock, on_day(5)))
      "overdue" => created(new_order(part_a, twiga, on_day(-1)))
      "reserved" => {
        early = created(new_order(part_a, twiga, after_lead_time))
        expect reserve(early, created(new_failure(chui))).status() == 200
        _ = created(new_order(part_a, chui, on_day(1)))
        early
      }
      else => {
        _ = created(new_failure(twiga))
        chained = created(new_order(part_a, twiga, after_lead_time))
        _ = created(repair(twiga, part_b))
        chained
      }
    }

    expect destination(order) is none and donor_terms(1).is_empty()
  })
}
