import keys
import tasks
import server/scenarios
import server/test_db
import ./workshop {
  add_part, add_vehicle, borrow, chui, column, created, fake_keys, hire, manager, new_failure,
  new_part, part_a, part_b, plain_fleet, refusal, refused_by, repair, simba, tembo, three_vehicles,
  twiga, with_server,
}

with scenarios, Keys, keys.KeyChecks = fake_keys()

test "a failure empties a position and opens one chain" {
  with_server(() => {
    three_vehicles()
    (juma, neema) = (hire("juma", "mechanic"), hire("neema", "storekeeper"))
    expect refusal(new_failure(simba, neema)) == "403 wrong_role"
    expect new_failure(99, juma).status() == 404
    chain = created(new_failure(simba, juma))
    expect refusal(new_failure(simba, juma)) == "409 already_empty"

    shown = neema.get("/chains/{chain}")
    expect shown.text_at("ends_at.vehicle") == "Simba" and shown.int_at("logged_by") == 2
    expect neema.get("/chains").int_at("items.size") == 1
    listed = neema.get("/vehicles/{simba}/positions")
    expect listed.int_at("items.0.chain_id") == chain and not listed.contains("part_id")
  })
}

fn empty_positions() -> List<Text> {
  test_db.rows("select id from position where part_id is null order by id")
    .filter_map(cells => cells[0])
}

test "a chain follows its gap from vehicle to vehicle, and even back" {
  with_server(() => {
    three_vehicles()
    juma = hire("juma", "mechanic")
    chain = created(new_failure(simba))
    expect created(borrow(twiga, simba, juma)) == chain
    shown = borrow(tembo, twiga, juma)
    expect shown.text_at("starts_at.vehicle") == "Simba"
      and shown.text_at("ends_at.vehicle") == "Tembo"
    expect shown.text_at("borrowings.0.from.vehicle") == "Twiga"
    expect shown.text_at("borrowings.1.to.vehicle") == "Twiga"
    expect empty_positions() == ["{tembo}"]

    expect borrow(simba, tembo, juma).text_at("ends_at.vehicle") == "Simba"
    expect empty_positions() == ["{simba}"]
  })
}

test "a borrowing that can't have happened is refused" {
  with_server(() => {
    three_vehicles()
    add_part(part_b, lead_days: 3)
    add_vehicle(chui, [part_b, part_a])
    for position in [simba, twiga] { _ = created(new_failure(position)) }
    expect refusal(borrow(chui, simba)) == "409 does_not_fit"
    expect refusal(borrow(twiga, simba)) == "409 donor_empty"
    expect refusal(borrow(simba, simba)) == "409 donor_empty"
    expect refusal(borrow(tembo, chui)) == "409 not_empty"
    expect refusal(borrow(tembo, simba, hire("neema", "storekeeper"))) == "403 wrong_role"
    expect empty_positions() == ["{simba}", "{twiga}"]
  })
}

test "of two mechanics who take one part at once, only one gets it" {
  with_server(() => {
    three_vehicles()
    broken = [simba, twiga]
    for position in broken { _ = created(new_failure(position)) }
    statuses = tasks.map_index(2, i => borrow(tembo, broken[i]).status())
    expect statuses.sorted() == [201, 409] and empty_positions().size == 2
  })
}

test "of two mechanics who fill one gap at once, only one does" {
  with_server(() => {
    three_vehicles()
    _ = created(new_failure(simba))
    donors = [twiga, tembo]
    statuses = tasks.map_index(2, i => borrow(donors[i], simba).status())
    expect statuses.sorted() == [201, 409] and empty_positions().size == 1
  })
}

test "a repair closes the chain at its end, with a part that fits" {
  with_server(() => {
    three_vehicles()
    chain = created(new_failure(simba))
    _ = created(borrow(twiga, simba))
    expect refusal(repair(simba, part_a)) == "409 not_empty"
    expect refusal(repair(twiga, new_part("FP-2", 3))) == "409 does_not_fit"
    expect not manager().get("/chains/{chain}").contains("closed_by")
    expect repair(twiga, part_a).int_at("closed_by.part_id") == part_a
    expect empty_positions().is_empty()
  })
}

test "the newest chain is listed first, and a trail has each vehicle's name as it is now" {
  with_server(() => {
    plain_fleet()
    _ = created(new_failure(simba))
    _ = created(borrow(twiga, simba))
    _ = created(repair(twiga, part_a))
    _ = created(new_failure(tembo))
    expect column(manager().get("/chains"), "id") == ["2", "1"]
    expect manager().patch("/vehicles/{twiga}", `{"name":"Simba"}`).status() == 409
    expect manager().patch("/vehicles/{twiga}", `{"name":"Chui"}`).status() == 200
    expect manager().get("/chains/1").text_at("borrowings.0.from.vehicle") == "Chui"
  })
}

test "the database refuses a chain with no end, two ends or the wrong end" {
  with_server(() => {
    three_vehicles()
    _ = created(new_failure(simba))
    expect refused_by("update position set part_id = 1, chain_id = null where id = 1")
      == "chain_has_one_end"
    expect refused_by("update position set part_id = null, chain_id = 1 where id = 2")
      == "position_chain_id_key"
    expect refused_by("update position set part_id = null where id = 2") == "part_or_gap"
    expect refused_by(
      "insert into installation (chain_id, position_id, part_id, logged_by) values (1, 1, 1, 1)"
    ) == "chain_has_one_end"
    expect refused_by("""
      insert into borrowing (chain_id, part_id, donor_id, recipient_id, logged_by)
      values (1, 1, 2, 1, 1)
      """)
      == "chain_ends_at_last_donor"
  })
}

test "the database refuses a chain with a break in it, even one that ends in the right place" {
  with_server(() => {
    three_vehicles()
    _ = created(new_failure(simba))
    expect refused_by("""
      insert into borrowing (chain_id, part_id, donor_id, recipient_id, logged_by)
      values (1, 1, 1, 3, 1)
      """)
      == "borrowing_fills_chain_end"

    // The chain began at Simba, but has moved on.
    _ = created(borrow(twiga, simba))
    expect refused_by("""
      insert into borrowing (chain_id, part_id, donor_id, recipient_id, logged_by)
      values (1, 1, 2, 1, 1)
      """)
      == "borrowing_fills_chain_end"

    // Nor can one be slipped in before Twiga's.
    expect refused_by("""
      insert into borrowing (id, chain_id, part_id, donor_id, recipient_id, logged_by)
      values (0, 1, 1, 3, 1, 1)
      """)
      == "borrowing_fills_chain_end"
  })
}

test "the database refuses an edit of the log, even one that leaves each chain whole" {
  with_server(() => {
    three_vehicles()
    _ = created(new_failure(simba))
    _ = created(borrow(twiga, simba))
    _ = created(borrow(simba, twiga))
    _ = created(repair(simba, part_a))
    expect refused_by("update chain set note = 'worn'") == "log_keeps_failure"
    expect refused_by("update borrowing set logged_at = now()") == "log_keeps_borrowing"
    expect refused_by("delete from borrowing") == "log_loses_no_borrowing"
    expect refused_by("update installation set logged_at = now()") == "log_keeps_installation"
    expect refused_by("""
      with reopened as (update position set part_id = null, chain_id = 1 where id = 1)
      delete from installation
      """)
      == "log_loses_no_installation"
  })
}

test "the database refuses to delete a failure, even along with its gap" {
  with_server(() => {
    three_vehicles()
    _ = created(new_failure(simba))
    expect refused_by("""
      with refilled as (update position set part_id = 1, chain_id = null where id = 1)
      delete from chain
      """)
      == "log_loses_no_failure"
  })
}
