import keys
import server/scenarios
import ./workshop { created, fake_keys, hire, new_failure, refusal, three_vehicles, with_server }

with scenarios, Keys, keys.KeyChecks = fake_keys()

test "a failure empties a position and opens one chain" {
  with_server(() => {
    (fleet, juma, neema) =
      (three_vehicles(), hire("juma", "mechanic"), hire("neema", "storekeeper"))
    expect refusal(new_failure(fleet.simba, neema)) == "403 wrong_role"
    expect new_failure(99, juma).status() == 404
    chain = created(new_failure(fleet.simba, juma))
    expect refusal(new_failure(fleet.simba, juma)) == "409 already_empty"

    shown = neema.get("/chains/{chain}")
    expect shown.text_at("ends_at.vehicle") == "Simba" and shown.int_at("logged_by") == 2
    expect neema.get("/chains").int_at("items.size") == 1
    listed = neema.get("/vehicles/{fleet.simba}/positions")
    expect listed.int_at("items.0.chain_id") == chain and not listed.contains("part_id")
  })
}
