import keys
import server/scenarios { Reply, day, kill, start, wait }
import ./workshop {
  borrow, column, created, deliver, fake_keys, manager, new_failure, new_order, new_part, new_pump,
  new_trip, new_vehicle, refusal, repair, three_vehicles, with_server,
}

with scenarios, Keys, keys.KeyChecks = fake_keys()

fn advice_for(chain: Int) -> Reply { manager().get("/chains/{chain}/donors") }

fn donors_for(chain: Int) -> List<Text> { column(advice_for(chain), "at.vehicle") }

test "a donor is recommended only while its replacement would come in time" {
  with_server(() => {
    fleet = three_vehicles()
    _ = created(new_trip(fleet.twiga, "2027-03-12"))
    _ = created(new_trip(fleet.tembo, "2027-02-25", "2027-03-01"))
    chain = created(new_failure(fleet.simba))
    expect donors_for(chain).is_empty()

    order = created(new_order(fleet.pump, fleet.simba, "2027-03-10"))
    expect advice_for(chain).json_at("items")
      == `[{"at":{"position_id":2,"position":"fuel pump","vehicle_id":2,"vehicle":"Twiga"},`
        + `"part_id":1,"removal_minutes":60,"due_out_on":"2027-03-12","replaced_by":"2027-03-11",`
        + `"needs_order":false}]`
    expect manager().patch("/orders/{order}", `{"expected_on":"2027-03-11"}`).status() == 200
    expect donors_for(chain).is_empty()
    expect deliver(order).status() == 200
    expect donors_for(chain) == ["Twiga"]
    expect manager().post("/orders/{order}/cancellation", "").status() == 200
    expect donors_for(chain).is_empty()
  })
}

test "as days pass, a vehicle comes home and an order falls overdue" {
  with_server(() => {
    fleet = three_vehicles()
    _ = created(new_trip(fleet.twiga, "2027-03-12"))
    _ = created(new_trip(fleet.tembo, "2027-02-25", "2027-03-01"))
    chain = created(new_failure(fleet.simba))
    _ = created(new_order(fleet.pump, fleet.simba, "2027-03-01"))
    expect donors_for(chain) == ["Twiga"]

    kill()
    wait(day)
    start([])
    expect donors_for(chain) == ["Tembo"]
    expect advice_for(chain).text_at("items.0.replaced_by") == "2027-03-17"
    expect advice_for(chain).json_at("items.0.needs_order") == "true"
  })
}

test "another chain's order doesn't make a donor safe" {
  with_server(() => {
    fleet = three_vehicles()
    _ = created(new_trip(fleet.tembo, "2027-03-12"))
    (first, second) = (created(new_failure(fleet.simba)), created(new_failure(fleet.twiga)))
    _ = created(new_order(fleet.pump, fleet.simba, "2027-03-05"))
    expect donors_for(first) == ["Tembo"] and donors_for(second).is_empty()
  })
}

test "donors are found for the chain's end, among the vehicles that may lend" {
  with_server(() => {
    (fleet, quick) = (three_vehicles(), new_part("FP-2", 3))
    _ = new_pump(new_vehicle("Chui"), [fleet.pump, quick], removal_minutes: 20)
    _ = new_pump(new_vehicle("Nyati"), [quick, fleet.pump], removal_minutes: 10)
    chain = created(new_failure(fleet.simba))
    expect donors_for(chain) == ["Chui", "Twiga", "Tembo"]
    expect column(advice_for(chain), "replaced_by") == ["2027-03-05", "2027-03-16", "2027-03-16"]
    expect manager().get("/chains/{chain}/donors?limit=1").int_at("items.size") == 1

    _ = created(borrow(fleet.twiga, fleet.simba))
    expect manager().patch("/vehicles/{fleet.tembo}", `{"may_lend":false}`).status() == 200
    expect donors_for(chain) == ["Chui", "Simba"]
    _ = created(repair(fleet.twiga, fleet.pump))
    expect refusal(advice_for(chain)) == "409 closed" and advice_for(9).status() == 404
  })
}

test "late in the day, a donor isn't given working hours that have already gone" {
  with_server(() => {
    pump = new_part("FP-1", 14)
    simba = new_pump(new_vehicle("Simba"), [pump])
    twiga = new_pump(new_vehicle("Twiga"), [pump], removal_minutes: 480)
    _ = created(new_trip(twiga, "2027-03-03"))
    chain = created(new_failure(simba))
    _ = created(new_order(pump, simba, "2027-03-01"))
    expect donors_for(chain) == ["Twiga"]

    // At 11 pm, an hour of today and all of tomorrow are too little for 570 minutes of work.
    wait(11h, jumps: 1)
    expect donors_for(chain).is_empty()
  })
}
