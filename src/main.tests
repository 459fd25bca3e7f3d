import server/scenarios { anonymous }
import ./workshop { fake_keys, hire, manager, with_server }

with scenarios, Keys, KeyChecks = fake_keys()

test "only a manager hands out tokens, and a new token ends the last one" {
  with_server(() => {
    neema = hire("neema", "storekeeper")
    expect anonymous().post("/accounts/2/token", "").status() == 401
    expect neema.post("/accounts/2/token", "").status() == 403
    expect manager().post("/accounts/2/token", "").status() == 201
    expect neema.post("/accounts/2/token", "").status() == 401
  })
}
