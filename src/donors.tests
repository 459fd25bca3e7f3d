import json
import keys
import server/scenarios { Reply, day, kill, start, wait }
import ./workshop {
  MixedFleet, borrow, column, created, deliver, destination, fake_keys, manager, mixed_fleet,
  new_failure, new_order, new_part, new_pump, new_trip, new_vehicle, refusal, repair,
  three_vehicles, with_server,
}

with scenarios, Keys, keys.KeyChecks = fake_keys()

fn advice_for(chain: Int) -> Reply { manager().get("/chains/{chain}/donors") }

fn donors_for(chain: Int) -> List<Text> { column(advice_for(chain), "at.vehicle") }

test "a donor is recommended only while its replacement would come in time" {
  with_server(() => {
    fleet = three_vehicles()
    _ = created(new_trip(fleet.twiga, "2027-03-12"))
    _ = created(new_trip(fleet.tembo, "2027-02-25", "2027-03-01"))
    chain = created(new_failure(fleet.simba))
    expect donors_for(chain).is_empty()

    order = created(new_order(fleet.pump, fleet.simba, "2027-03-10"))
    expect advice_for(chain).json_at("items")
      == `[{"at":{"position_id":2,"position":"fuel pump","vehicle_id":2,"vehicle":"Twiga"},`
        + `"part_id":1,"removal_minutes":60,"due_out_on":"2027-03-12","replaced_by":"2027-03-11",`
        + `"needs_order":false,"already_grounded":false}]`
    expect manager().patch("/orders/{order}", `{"expected_on":"2027-03-11"}`).status() == 200
    expect donors_for(chain).is_empty()
    expect deliver(order).status() == 200
    expect donors_for(chain) == ["Twiga"]
    expect manager().post("/orders/{order}/cancellation", "").status() == 200
    expect donors_for(chain).is_empty()
  })
}

test "as days pass, a vehicle comes home and an order falls overdue" {
  with_server(() => {
    fleet = three_vehicles()
    _ = created(new_trip(fleet.twiga, "2027-03-12"))
    _ = created(new_trip(fleet.tembo, "2027-02-25", "2027-03-01"))
    chain = created(new_failure(fleet.simba))
    _ = created(new_order(fleet.pump, fleet.simba, "2027-03-01"))
    expect donors_for(chain) == ["Twiga"]

    kill()
    wait(day)
    start([])
    expect donors_for(chain) == ["Tembo"]
    expect advice_for(chain).text_at("items.0.replaced_by") == "2027-03-17"
    expect advice_for(chain).json_at("items.0.needs_order") == "true"
  })
}

test "another chain's order doesn't make a donor safe" {
  with_server(() => {
    fleet = three_vehicles()
    _ = created(new_trip(fleet.tembo, "2027-03-12"))
    (first, second) = (created(new_failure(fleet.simba)), created(new_failure(fleet.twiga)))
    _ = created(new_order(fleet.pump, fleet.simba, "2027-03-05"))
    expect donors_for(first) == ["Tembo"] and donors_for(second).is_empty()
  })
}

test "donors are found for the chain's end, among the vehicles that may lend" {
  with_server(() => {
    (fleet, quick) = (three_vehicles(), new_part("FP-2", 3))
    _ = new_pump(new_vehicle("Chui"), [fleet.pump, quick], removal_minutes: 20)
    _ = new_pump(new_vehicle("Nyati"), [quick, fleet.pump], removal_minutes: 10)
    chain = created(new_failure(fleet.simba))
    expect donors_for(chain) == ["Chui", "Twiga", "Tembo"]
    expect column(advice_for(chain), "replaced_by") == ["2027-03-05", "2027-03-16", "2027-03-16"]
    expect manager().get("/chains/{chain}/donors?limit=1").int_at("items.size") == 1

    _ = created(borrow(fleet.twiga, fleet.simba))
    expect manager().patch("/vehicles/{fleet.tembo}", `{"may_lend":false}`).status() == 200
    expect donors_for(chain) == ["Chui", "Simba"]
    _ = created(repair(fleet.twiga, fleet.pump))
    expect refusal(advice_for(chain)) == "409 closed" and advice_for(9).status() == 404
  })
}

test "late in the day, a donor isn't given working hours that have already gone" {
  with_server(() => {
    pump = new_part("FP-1", 14)
    simba = new_pump(new_vehicle("Simba"), [pump])
    twiga = new_pump(new_vehicle("Twiga"), [pump], removal_minutes: 480)
    _ = created(new_trip(twiga, "2027-03-04"))
    chain = created(new_failure(simba))
    _ = created(new_order(pump, simba, "2027-03-02"))
    wait(20h, jumps: 1)  // until 08:00 on March 2
    expect donors_for(chain) == ["Twiga"]

    // At 16:00, an hour of today and all of tomorrow are too little for 570 minutes of work.
    wait(8h, jumps: 1)
    expect donors_for(chain).is_empty()
  })
}

// ## A part that doesn't fit its chain's gap
// Returns each donor's vehicle, `replaced_by` and `needs_order`.
fn offers_for(chain: Int) -> List<Text> {
  advice = advice_for(chain)
  (vehicles, dates) = (column(advice, "at.vehicle"), column(advice, "replaced_by"))
  List.filled_by(vehicles.size, i => {
    "{vehicles[i]} {dates[i]} {advice.json_at("items.{i}.needs_order")}"
  })
}

// Chain 1 has an order for B, and ends at Chui, which doesn't take B. Returns that order.
fn strand_order(fleet: MixedFleet) -> Int {
  _ = created(new_failure(fleet.simba))
  order = created(new_order(fleet.b, fleet.simba, "2027-03-02"))
  _ = created(borrow(fleet.chui, fleet.simba))
  order
}

test "a donor counts on its chain's part only until that's directed to another gap" {
  with_server(() => {
    fleet = mixed_fleet()
    order = strand_order(fleet)
    if each(true, false) { expect deliver(order).status() == 200 }
    expect destination(order) is none and offers_for(1) == ["Twiga 2027-03-03 false"]

    _ = created(new_failure(fleet.tembo))
    expect destination(order) == "Tembo" and offers_for(1).is_empty()
    expect manager().patch("/parts/{fleet.a}", `{"lead_days":0}`).status() == 200
    expect offers_for(1) == ["Twiga 2027-03-03 true"]
  })
}

test "a donor is judged by the chain's other orders, while one goes to another gap" {
  with_server(() => {
    fleet = mixed_fleet()
    expect manager().delete("/trips/2").status() == 204
    first = strand_order(fleet)
    second = created(new_order(fleet.b, fleet.simba, "2027-03-06"))
    _ = created(new_failure(fleet.tembo))
    expect destination(first) == "Tembo" and destination(second) is none
    expect offers_for(1) == ["Twiga 2027-03-07 false"]

    _ = created(repair(fleet.tembo, fleet.b))
    expect offers_for(1) == ["Twiga 2027-03-03 false"]
  })
}

test "a donor isn't given hours when the workshop is closed" {
  with_server(() => {
    fleet = mixed_fleet()
    expect deliver(strand_order(fleet)).status() == 200

    // The scene's clock is just past each minute, so 120 whole ones are left at 14:59.
    wait(6h + 59m, jumps: 1)
    expect offers_for(1) == ["Twiga 2027-03-03 false"]
    wait(2m)
    expect offers_for(1).is_empty()
    wait(4h + 59m, jumps: 1)
    expect offers_for(1).is_empty()

    // At 20:00, all of the removal is left for the days to come.
    expect manager().delete("/trips/2").status() == 204
    for (minutes, date) in [(120, "2027-03-04"), (480, "2027-03-04"), (481, "2027-03-05")] {
      body = json.object().put("removal_minutes", minutes).finish()
      expect manager().patch("/positions/{fleet.twiga}", body).status() == 200
      expect offers_for(1) == ["Twiga {date} false"]
    }
  })
}
