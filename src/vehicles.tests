import keys
import server/scenarios
import ./workshop { fake_keys, hire, manager, new_vehicle, refusal, with_server }

with scenarios, Keys, keys.KeyChecks = fake_keys()

test "a manager keeps the fleet, and everyone can read it" {
  with_server(() => {
    (juma, id) = (hire("juma", "mechanic"), new_vehicle("Simba"))
    expect juma.post("/vehicles", `{"name":"Twiga"}`).status() == 403
    expect refusal(manager().post("/vehicles", `{"name":"Simba"}`)) == "409 name_taken"
    expect manager().patch("/vehicles/{id}", `{"may_lend":false}`).status() == 200
    expect manager().patch("/vehicles/{id}", `{"name":"Tembo"}`).status() == 200
    expect juma.get("/vehicles").json_at("items") == `[{"id":1,"name":"Tembo","may_lend":false}]`
  })
}
