import keys
import server/scenarios
import ./workshop { created, fake_keys, manager, new_trip, new_vehicle, refusal, with_server }

with scenarios, Keys, keys.KeyChecks = fake_keys()

test "a vehicle lists the trips that aren't over, soonest first" {
  with_server(() => {
    simba = new_vehicle("Simba")
    later = created(new_trip(simba, "2027-04-01"))
    ends_today = created(new_trip(simba, "2027-02-20", "2027-03-01"))
    _ = created(new_trip(simba, "2027-02-20", "2027-02-28"))
    listed = manager().get("/vehicles/{simba}/trips")
    expect listed.int_at("items.size") == 2
    expect listed.int_at("items.0.id") == ends_today and listed.int_at("items.1.id") == later
    expect manager().delete("/trips/{later}").status() == 204
    expect manager().delete("/trips/{later}").status() == 404
  })
}

test "a trip's dates have to make sense" {
  with_server(() => {
    simba = new_vehicle("Simba")
    expect refusal(new_trip(simba, "2027-04-02", "2027-04-01")) == "400 bad_dates"
    expect new_trip(simba, "0000-01-01").status() == 400
    expect new_trip(simba, "2027-04-01", "9999-12-31").status() == 400
  })
}
