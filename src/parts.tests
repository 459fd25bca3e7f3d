import keys
import server/scenarios
import ./workshop { fake_keys, hire, manager, new_part, refusal, with_server }

with scenarios, Keys, keys.KeyChecks = fake_keys()

test "the storekeeper adds a part, once for each number" {
  with_server(() => {
    (neema, juma) = (hire("neema", "storekeeper"), hire("juma", "mechanic"))
    pump = `{"number":"FP-1","name":"Fuel pump","lead_days":14}`
    expect refusal(juma.post("/parts", pump)) == "403 wrong_role"
    expect neema.post("/parts", pump.replace("14", "-1")).status() == 400
    expect neema.post("/parts", pump.replace("FP-1", " ")).status() == 400
    expect neema.post("/parts", pump).body
      == `{"id":1,"number":"FP-1","name":"Fuel pump","lead_days":14}`
    expect refusal(neema.post("/parts", pump)) == "409 number_taken"
  })
}

test "a part's lead time can be changed" {
  with_server(() => {
    id = new_part("FP-1", 14)
    _ = new_part("FP-2", 3)
    expect manager().patch("/parts/{id}", `{"lead_days":30}`).int_at("lead_days") == 30
    expect manager().patch("/parts/{id}", `{"number":"FP-2"}`).status() == 409
    expect manager().patch("/parts/9", `{"lead_days":30}`).status() == 404
    expect manager().get("/parts").json_at("items.0")
      == `{"id":1,"number":"FP-1","name":"Fuel pump","lead_days":30}`
  })
}
