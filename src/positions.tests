import keys
import server/scenarios
import ./workshop {
  fake_keys, manager, new_part, new_position, new_vehicle, refusal, refused_by, with_server,
}

with scenarios, Keys, keys.KeyChecks = fake_keys()

test "a position lists the parts that fit it, and holds one of them" {
  with_server(() => {
    (_, _, simba) = (new_part("FP-1", 14), new_part("FP-2", 3), new_vehicle("Simba"))
    path = "/vehicles/{simba}/positions"
    pump = `{"name":"pump","part_id":2,"fits":[2,1,2],"removal_minutes":45,"install_minutes":60}`
    expect refusal(manager().post(path, pump.replace("[2,1,2]", "[1]"))) == "409 does_not_fit"
    expect manager().post(path, pump.replace("[2,1,2]", "[2,9]")).status() == 404
    expect manager().post("/vehicles/9/positions", pump).status() == 404
    expect manager().post(path, pump).json_at("fits") == "[1,2]"
    expect refusal(manager().post(path, pump)) == "409 name_taken"
    expect manager().get(path).int_at("items.size") == 1
  })
}

test "what fits can be corrected, but not to leave out the part that's installed" {
  with_server(() => {
    id = new_position(new_vehicle("Simba"), [new_part("FP-1", 14), new_part("FP-2", 3)])
    expect refusal(manager().patch("/positions/{id}", `{"fits":[2]}`)) == "409 does_not_fit"
    expect manager().patch("/positions/{id}", `{"part_id":2}`).status() == 400
    changed = manager().patch("/positions/{id}", `{"fits":[1],"removal_minutes":5}`)
    expect changed.json_at("fits") == "[1]" and changed.int_at("removal_minutes") == 5
    expect refused_by("update position set part_id = 2") == "part_fits"
  })
}
