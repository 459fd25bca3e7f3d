import json
import keys
import tasks
import server/scenarios
import ./workshop {
  add_part, add_vehicle, after_lead_time, borrow, cancel, chui, column, created, deliver,
  destination, donors_for, fake_keys, for_stock, hire, install, manager, new_failure, new_order,
  new_part, new_trip, on_day, part_a, part_b, plain_fleet, refusal, refused_by, repair, simba,
  tembo, three_vehicles, twiga, with_key, with_nothing_on_order, with_server, with_upgraded_server,
}

with scenarios, Keys, keys.KeyChecks = fake_keys()

fn points_at(order: Int) -> Text {
  manager().get("/orders/{order}").text_at("points_at.vehicle")
}

test "an order follows its chain, whether it's logged before or after the borrowings" {
  with_server(() => {
    three_vehicles()
    before_failure = created(new_order(part_a, simba))
    _ = created(new_failure(simba))
    before_borrowing = created(new_order(part_a, simba))
    _ = created(borrow(twiga, simba))
    expect points_at(before_borrowing) == "Twiga"

    _ = created(borrow(tembo, twiga))
    late = [simba, twiga].map(named => created(new_order(part_a, named)))
    for order in [before_failure, before_borrowing, late[0], late[1]] {
      expect points_at(order) == "Tembo"
    }

    expect manager().get("/orders/{late[0]}").text_at("names.vehicle") == "Simba"

    _ = created(repair(tembo, part_a))
    expect not manager().get("/orders").contains("points_at")
  })
}

test "where two chains came through one position, each gets an order" {
  with_server(() => {
    three_vehicles()
    _ = created(new_failure(simba))
    _ = created(borrow(twiga, simba))
    _ = created(new_failure(simba))
    expect points_at(created(new_order(part_a, simba))) == "Simba"
    expect points_at(created(new_order(part_a, simba))) == "Twiga"
  })
}

test "an order's part has to fit the position that it names, or that position's gap" {
  with_server(() => {
    three_vehicles()
    add_part(part_b, lead_days: 3)
    add_vehicle(chui, [part_a, part_b])
    _ = created(new_failure(simba))
    expect refusal(new_order(part_b, simba)) == "409 does_not_fit"
    _ = created(borrow(chui, simba))
    expect new_order(part_b, simba).text_at("points_at.vehicle") == "Chui"
  })
}

test "the storekeeper orders for stock, moves the date and cancels" {
  with_server(() => {
    (_, neema, juma) =
      (new_part("FP-1", 14), hire("neema", "storekeeper"), hire("juma", "mechanic"))
    body = `{"reference":"PO-1","part_id":1}`
    expect refusal(juma.post("/orders", body)) == "403 wrong_role"
    expect neema.post("/orders", body).text_at("expected_on") == "2027-03-15"
    expect neema.patch("/orders/1", `{"expected_on":"2027-04-01"}`).text_at("expected_on")
      == "2027-04-01"
    expect juma.get("/orders?status=on_order").int_at("items.size") == 1
    expect neema.post("/orders/1/cancellation", "").text_at("status") == "canceled"
    expect refusal(neema.post("/orders/1/cancellation", "")) == "409 wrong_status"
    expect juma.get("/orders?status=on_order").int_at("items.size") == 0
  })
}

test "an arriving part is directed to the end of its chain, and closes it there" {
  with_server(() => {
    three_vehicles()
    chain = created(new_failure(simba))
    order = created(new_order(part_a, simba))
    _ = created(borrow(twiga, simba))
    expect refusal(install(order, twiga)) == "409 wrong_status"
    expect deliver(order).text_at("goes_to.vehicle") == "Twiga"
    expect refusal(deliver(order)) == "409 wrong_status"

    // The gap moves on while the part is on the shelf.
    _ = created(borrow(tembo, twiga))
    expect refusal(install(order, twiga)) == "409 not_empty"
    expect manager().get("/orders/{order}").text_at("goes_to.vehicle") == "Tembo"
    closed = install(order, tembo)
    expect created(closed) == chain and closed.int_at("closed_by.order_id") == order
    expect manager().get("/gaps").int_at("items.size") == 0
    expect refusal(cancel(order)) == "409 wrong_status"
    expect refused_by("update purchase_order set status = 'delivered'")
      == "installed_order_has_installation"
  })
}

test "a part that doesn't fit its chain's end waits until a borrowing brings the gap back" {
  with_server(() => {
    three_vehicles()
    add_part(part_b, lead_days: 3)
    add_vehicle(chui, [part_b, part_a])
    _ = created(new_failure(chui))
    order = created(new_order(part_b, chui))
    _ = created(borrow(simba, chui))
    arrived = deliver(order)
    expect arrived.text_at("points_at.vehicle") == "Simba" and not arrived.contains("goes_to")
    expect refusal(install(order, simba)) == "409 does_not_fit"

    _ = created(borrow(chui, simba))
    expect manager().get("/orders/{order}").text_at("goes_to.vehicle") == "Chui"
    _ = created(install(order, chui))
  })
}

test "a part whose chain has closed waits on the shelf for the next gap" {
  with_server(() => {
    three_vehicles()
    _ = created(new_failure(simba))
    order = created(new_order(part_a, simba))
    _ = created(repair(simba, part_a))
    expect not deliver(order).contains("goes_to")
    _ = created(new_failure(tembo))
    expect manager().get("/orders/{order}").text_at("goes_to.vehicle") == "Tembo"
  })
}

test "one part isn't installed in two vehicles at once" {
  with_server(() => {
    three_vehicles()
    broken = [simba, twiga]
    for position in broken { _ = created(new_failure(position)) }
    order = created(new_order(part_a, simba))
    expect deliver(order).status() == 200
    expect tasks.map_index(2, i => install(order, broken[i]).status()).sorted() == [201, 409]
    expect manager().get("/gaps").int_at("items.size") == 1
  })
}

test "an order with no date keeps the lead time that its part had when it was logged" {
  with_server(() => {
    plain_fleet()
    _ = created(new_order(part_a, for_stock, after_lead_time))
    expect manager().patch("/parts/{part_a}", `{"lead_days":9}`).status() == 200
    _ = created(new_order(part_a, for_stock, after_lead_time))
    expect column(manager().get("/orders"), "expected_on") == [on_day(5), on_day(9)]
  })
}

test "a retry with its key logs nothing, and shows the order as it is now" {
  with_server(() => {
    plain_fleet()
    _ = created(new_failure(simba))
    body = `{"reference":"PO-7","part_id":1,"position_id":1}`
    order = created(with_key("order").post("/orders", body))
    path = "/orders/{order}/delivery"
    expect with_key("delivery").post(path, "").text_at("goes_to.vehicle") == "Simba"

    _ = created(borrow(twiga, simba))
    retries = [with_key("order").post("/orders", body), with_key("delivery").post(path, "")]
    expect retries.map(reply => reply.status()) == [201, 200]
    for reply in retries {
      expect reply.int_at("id") == order and reply.text_at("status") == "delivered"
      expect reply.text_at("goes_to.vehicle") == "Twiga"
    }

    expect with_key("order").post("/orders", body.replace("PO-7", "PO-8")).status() == 409
    expect manager().get("/orders").int_at("items.size") == 1
  })
}

// ## Orders for a donor
// Simba's pump has failed (chain 1), and then Tembo's (chain 2). Simba leaves tomorrow, Tembo in
// three days and Twiga in eight. Chui has no trip.
fn two_gaps() {
  three_vehicles(lead_days: 5)
  add_vehicle(chui, [part_a])
  _ = created(new_trip(simba, "2027-03-02"))
  _ = created(new_trip(tembo, "2027-03-04"))
  _ = created(new_trip(twiga, "2027-03-09"))
  for position in [simba, tembo] { _ = created(new_failure(position)) }
}

// The pump is expected in four days.
fn order_for(position: Int) -> Int { created(new_order(part_a, position, "2027-03-05")) }

fn chain_of(order: Int) -> Int? {
  reply = manager().get("/orders/{order}")
  expect reply.status() == 200
  json.parse(reply.body).at("chain_id").opt_int()
}

fn names(order: Int) -> Text { manager().get("/orders/{order}").text_at("names.vehicle") }

test "an order for the donor joins the borrowing's chain, and is then that chain's own" {
  with_server(() => {
    two_gaps()
    order = order_for(twiga)
    _ = created(borrow(twiga, simba))
    expect chain_of(order) == 1
    expect (names(order), points_at(order), destination(order)) == ("Twiga", "Twiga", "Twiga")
    expect with_nothing_on_order() == ["Tembo"]

    advice = manager().get("/chains/1/donors")
    expect column(advice, "at.vehicle") == ["Chui"]
    expect advice.json_at("items.0.needs_order") == "false"
    expect advice.text_at("items.0.replaced_by") == "2027-03-06"

    _ = created(borrow(chui, twiga))
    expect (names(order), points_at(order), destination(order)) == ("Twiga", "Chui", "Chui")
  })
}

test "orders for the donor join the chain when they race the borrowing" {
  with_server(() => {
    two_gaps()
    simulate(only: [], () => {
      _ = tasks.map_index(3, i => {
        if i == 1 { created(borrow(twiga, simba)) } else { order_for(twiga) }
      })
    })

    expect column(manager().get("/orders"), "chain_id") == ["1", "1"]
  })
}

test "a part on the shelf for the donor is a spare until the donor lends" {
  with_server(() => {
    two_gaps()
    order = order_for(twiga)
    expect deliver(order).status() == 200
    expect chain_of(order) is none and destination(order) == "Simba"
    _ = created(borrow(twiga, simba))
    expect chain_of(order) == 1 and destination(order) == "Twiga"
  })
}

test "an order that joined a chain by a wrong borrowing stays in it once that's undone" {
  with_server(() => {
    plain_fleet()
    order = created(new_order(part_a, twiga, after_lead_time))
    _ = created(new_failure(simba))
    _ = created(borrow(twiga, simba))
    expect borrow(simba, twiga).int_at("borrowings.size") == 2
    expect chain_of(order) == 1
    expect (names(order), points_at(order), destination(order)) == ("Twiga", "Simba", "Simba")
  })
}

test "a refused borrowing leaves the donor's order to join a later chain" {
  with_server(() => {
    two_gaps()
    order = order_for(twiga)
    expect refusal(borrow(twiga, chui)) == "409 not_empty"
    expect chain_of(order) is none
    _ = created(new_failure(twiga))
    expect chain_of(order) == 3 and destination(order) == "Twiga"
  })
}

test "a borrowing takes no order that's canceled, for stock or for another position" {
  with_server(() => {
    two_gaps()
    canceled = order_for(twiga)
    expect cancel(canceled).status() == 200
    stock = created(new_order(part_a, for_stock, "2027-03-05"))
    for_chui = order_for(chui)
    _ = created(borrow(twiga, simba))
    for order in [canceled, stock, for_chui] { expect chain_of(order) is none }
  })
}

test "a borrowing takes no order from another open chain" {
  with_server(() => {
    two_gaps()
    _ = created(new_failure(twiga))
    order = order_for(twiga)
    _ = created(borrow(chui, twiga))
    _ = created(borrow(twiga, simba))
    expect chain_of(order) == 3 and (points_at(order), destination(order)) == ("Chui", "Chui")
    expect with_nothing_on_order() == ["Tembo", "Twiga"]
  })
}

test "a borrowing takes no order that's installed, or whose chain has closed" {
  with_server(() => {
    two_gaps()
    installed = order_for(twiga)
    expect deliver(installed).status() == 200
    _ = created(install(installed, tembo))
    _ = created(new_failure(twiga))
    left_over = order_for(twiga)
    _ = created(repair(twiga, part_a))
    _ = created(borrow(twiga, simba))
    expect chain_of(installed) is none and chain_of(left_over) == 3
  })
}

test "the database refuses to leave an order for an empty position without a chain" {
  with_server(() => {
    two_gaps()
    _ = order_for(twiga)
    expect refused_by("""
      with opened as (
        insert into chain (origin_id, failed_part_id, note, logged_by) values (2, 1, '', 1) returning id)
      update position set part_id = null, chain_id = (select id from opened) where id = 2
      """)
      == "new_gap_takes_waiting_orders"
    expect refused_by("""
      insert into purchase_order (reference, part_id, named_position_id, expected_on, status, logged_by)
      values ('PO-8', 1, 1, '2027-03-05', 'on_order', 1)
      """)
      == "new_order_for_gap_has_chain"
  })
}

test "the database keeps an order on its chain, even once that has closed" {
  with_server(() => {
    two_gaps()
    order = order_for(simba)
    expect refused_by("update purchase_order set chain_id = 2") == "order_keeps_its_chain"
    _ = created(repair(simba, part_a))
    expect refused_by("update purchase_order set chain_id = null") == "order_keeps_its_chain"
    expect created(new_failure(simba)) == 3
    expect refused_by("update purchase_order set chain_id = 3") == "order_keeps_its_chain"
    expect chain_of(order) == 1
  })
}

test "the database refuses to rewrite an order, delete it or bring it back" {
  with_server(() => {
    two_gaps()
    add_part(part_b, lead_days: 3)
    order = order_for(simba)
    expect refused_by("update purchase_order set part_id = 2") == "order_keeps_its_purpose"
    expect refused_by("update purchase_order set named_position_id = null")
      == "order_keeps_its_purpose"
    expect refused_by("delete from purchase_order") == "log_loses_no_order"
    expect deliver(order).status() == 200
    expect refused_by("update purchase_order set status = 'on_order'") == "order_moves_forward"
    expect cancel(order).status() == 200
    expect refused_by("update purchase_order set status = 'delivered'") == "order_moves_forward"
  })
}

test "the database refuses to give an order a chain that it wasn't placed for" {
  with_server(() => {
    two_gaps()
    order = order_for(twiga)
    expect refused_by("update purchase_order set chain_id = 1") == "order_joins_gap_that_it_names"
    expect cancel(order).status() == 200
    _ = created(borrow(twiga, simba))
    expect refused_by("update purchase_order set chain_id = 1") == "order_joins_gap_that_it_names"

    // Chain 1 has never been to Tembo, and chain 2 has closed there.
    _ = created(repair(tembo, part_a))
    for chain in [1, 2] {
      expect refused_by("""
        insert into purchase_order (reference, part_id, named_position_id, chain_id, expected_on, status, logged_by)
        values ('PO-8', 1, {tembo}, {chain}, '2027-03-05', 'on_order', 1)
        """)
        == "new_order_is_on_its_chain"
    }
  })
}

// Twiga has lent its pump to Simba, and the order that names Twiga has no chain.
const order_without_chain: Sql = """
  insert into part (number, name, lead_days) values ('FP-1', 'Fuel pump', 5);
  insert into vehicle (name, may_lend) values ('Simba', true), ('Twiga', true);
  with opened as (
    insert into chain (origin_id, failed_part_id, note, logged_by) values (1, 1, '', 1)
  ), placed as (
    insert into position (vehicle_id, name, part_id, chain_id, removal_minutes, install_minutes)
    values (1, 'fuel pump', 1, null, 60, 90), (2, 'fuel pump', null, 1, 60, 90)
  ), fitted as (insert into fit values (1, 1), (2, 1))
  insert into borrowing (chain_id, part_id, donor_id, recipient_id, logged_by) values (1, 1, 2, 1, 1);
  insert into purchase_order (reference, part_id, named_position_id, expected_on, status, logged_by)
  values ('PO-7', 1, 2, '2027-03-05', 'on_order', 1)
  """

test "an order that an older build left without a chain still works, as a spare" {
  with_upgraded_server(lacking: "order_by_position", rows: order_without_chain, () => {
    expect manager().patch("/positions/2", `{"install_minutes":45}`).status() == 200
    expect deliver(1).status() == 200
    expect chain_of(1) is none and destination(1) == "Twiga"
    _ = created(install(1, 2))
  })
}

test "a donor isn't listed if an older build's chainless order would send its new one elsewhere" {
  with_upgraded_server(lacking: "order_by_position", rows: order_without_chain, () => {
    for id in [tembo, chui] { add_vehicle(id, [part_a]) }
    _ = created(borrow(tembo, twiga))
    chain = created(new_failure(chui))
    expect chain_of(1) is none and destination(1) == "Tembo"
    expect donors_for(chain) == ["Simba"]
  })
}

// ## Races
test "two orders that are logged at once, where two chains came through, take one each" {
  with_server(() => {
    three_vehicles()
    _ = created(new_failure(simba))
    _ = created(borrow(twiga, simba))
    _ = created(new_failure(simba))
    simulate(only: [], () => {
      _ = tasks.map_index(2, _ => created(new_order(part_a, simba)))
    })

    expect column(manager().get("/orders"), "chain_id").sorted() == ["1", "2"]
  })
}

test "a part is installed or canceled, and not both, when the two race" {
  with_server(() => {
    three_vehicles()
    _ = created(new_failure(simba))
    order = created(new_order(part_a, simba))
    expect deliver(order).status() == 200
    statuses = simulate(only: [], () => tasks.map_index(2, i => {
      if i == 0 { install(order, simba).status() } else { cancel(order).status() }
    }))

    status = manager().get("/orders/{order}").text_at("status")
    expect (status, statuses[0], statuses[1], with_nothing_on_order().size)
      == if status == "installed" { ("installed", 201, 409, 0) } else { ("canceled", 409, 200, 1) }
  })
}
