import json
import keys
import server/scenarios { wait }
import ./workshop {
  borrow, chui, column, created, day_trip, deliver, fake_keys, install, manager, new_failure,
  new_order, new_trip, on_day, outlooks, part_a, reschedule, safari_fleet, simba, tembo, twiga,
  with_server,
}

with scenarios, Keys, keys.KeyChecks = fake_keys()

test "a trip is at risk until its gap's part can be installed before the day that it leaves" {
  with_server(() => {
    safari_fleet()
    _ = created(new_failure(simba))
    expect manager().get("/departures").json_at("items")
      == `[{"id":1,"vehicle_id":1,"vehicle":"Simba","leaves_on":"2027-03-07",`
        + `"returns_on":"2027-03-07","late_chain_ids":[1],"outlook":"at_risk"}]`
    order = created(new_order(part_a, simba, on_day(3)))
    expect outlooks() == ["Simba in_time []"]
    for day in [4, -1] {
      reschedule(order, on_day(day))
      expect outlooks() == ["Simba at_risk [1]"]
    }

    expect deliver(order).status() == 200
    expect outlooks() == ["Simba in_time []"]
    _ = created(install(order, simba))
    expect outlooks() == ["Simba ready []"]
  })
}

test "each of a vehicle's trips is judged by each of its gaps" {
  with_server(() => {
    safari_fleet()
    body = `{"name":"spare pump","part_id":1,"fits":[1],"removal_minutes":120,"install_minutes":90}`
    second = created(manager().post("/vehicles/{simba}/positions", body))
    for day in [3, 9] { _ = day_trip(simba, day) }
    for (position, day) in [(second, 7), (simba, 3)] {
      _ = created(new_failure(position))
      _ = created(new_order(part_a, position, on_day(day)))
    }

    expect outlooks() == ["Simba at_risk [1,2]", "Simba at_risk [1]", "Simba in_time []"]
    _ = created(borrow(twiga, second))
    expect outlooks() == ["Simba at_risk [2]", "Simba in_time []", "Simba in_time []"]
  })
}

test "a trip is listed through the day that it returns, and at risk once it should have left" {
  with_server(() => {
    safari_fleet()
    _ = day_trip(chui, -1)
    _ = created(new_trip(twiga, on_day(-2), on_day(0)))
    _ = created(new_failure(twiga))
    expect deliver(created(new_order(part_a, twiga))).status() == 200
    wait(15h, jumps: 1)
    expect outlooks() == ["Twiga at_risk [1]", "Simba ready []"]
    wait(1h, jumps: 1)
    expect outlooks() == ["Simba ready []"] and outlooks("?at_risk=true").is_empty()
  })
}

// Returns the ids on each page, two at a time.
fn pages(at_risk: Bool) -> List<Text> {
  var found = List<Text>(), after = ""
  loop {
    page = manager().get("/departures?at_risk={at_risk}&limit=2&after={after}")
    found.push(column(page, "id").join(" "))
    after = json.parse(page.body).at("next").opt_text() else return found
  }
}

test "departures come in full pages, by date and then id, with or without the filter" {
  with_server(() => {
    safari_fleet()
    for day in [5, 2] {
      for vehicle in [twiga, chui, tembo] { _ = day_trip(vehicle, day) }
    }

    for position in [simba, tembo] { _ = created(new_failure(position)) }
    expect pages(at_risk: false) == ["5 6", "7 1", "2 3", "4"]
    expect pages(at_risk: true) == ["7 1", "4"]
  })
}
