import keys { FakeKeys }
import sql { Sql }
import tasks
import server/scenarios { anonymous, becomes_true, run_command, start }
import server/test_db
import ./workshop {
  borrow, column, created, deliver, fake_keys, hire, install, manager, new_failure, new_order,
  part_a, refusal, refused_by, simba, three_vehicles, twiga, with_key, with_server, with_token,
  with_upgraded_server,
}

with scenarios, Keys, KeyChecks = fake_keys()

test "the service doesn't start without an ADMIN_TOKEN of at least 16 bytes"
    with scenarios, Keys, KeyChecks = FakeKeys.with_keys([("DATABASE_URL", "".bytes)]) {
  test_db.run(main, database.Migrations.steps, autostart: false, () => {
    if each(false, true) { Keys.put("ADMIN_TOKEN", "x".repeat(15)) }
    ended = run_command("")
    expect ended.exit_code == 2 and ended.stderr.contains("ADMIN_TOKEN")

    Keys.put("ADMIN_TOKEN", "x".repeat(16))
    start([])
    admin = with_token("admin", "x".repeat(16))
    expect becomes_true(5s, () => admin.get("/accounts").end is :status(200))
  })
}

test "only a manager hands out tokens, and a new token ends the last one" {
  with_server(() => {
    neema = hire("neema", "storekeeper")
    expect anonymous().post("/accounts/2/token", "").status() == 401
    expect neema.post("/accounts/2/token", "").status() == 403
    expect manager().post("/accounts/2/token", "").status() == 201
    expect neema.post("/accounts/2/token", "").status() == 401
  })
}

test "nobody is given a token for the admin's account" {
  with_server(() => {
    for caller in [manager(), hire("asha", "manager")] {
      reply = caller.post("/accounts/1/token", "")
      expect reply.status() == 409 and refusal(reply) == "409 admin_account"
      expect manager().get("/accounts").status() == 200 and caller.get("/accounts").status() == 200
    }

    expect hire("juma", "mechanic").post("/accounts/1/token", "").status() == 403
    expect manager().post("/accounts/9/token", "").status() == 404
  })
}

test "the database refuses a token for the admin's account" {
  with_server(() => {
    expect refused_by("update account set token_hash = sha256('x') where id = 1")
      == "admin_has_no_token"
  })
}

const older_tokens: Sql = """
  insert into account (name, role) values ('asha', 'manager');
  update account set token_hash = sha256(convert_to('an older token for ' || name, 'utf8'))
  """

test "a token that an older build gave for the admin's account no longer works, but others do" {
  with_upgraded_server(lacking: "admin_has_no_token", rows: older_tokens, () => {
    expect with_token("asha", "an older token for asha").get("/accounts").status() == 200
    expect with_token("intruder", "an older token for admin").get("/accounts").status() == 401
    expect manager().get("/accounts").status() == 200
  })
}

test "everyone can see who their colleagues are, and no more" {
  with_server(() => {
    expect hire("juma", "mechanic").get("/accounts").json_at("items")
      == `[{"id":1,"name":"admin","role":"manager"},{"id":2,"name":"juma","role":"mechanic"}]`
  })
}

test "each route is open to its own role and to managers, and never to strangers" {
  with_server(() => {
    three_vehicles()
    _ = created(new_order(part_a, simba))
    _ = created(new_failure(simba))
    staff = ["mechanic", "storekeeper", "manager"].map(role => hire(role, role))
    routes = [
      ("anyone", "GET /accounts /parts /vehicles /vehicles/1/positions /vehicles/1/trips"),
      ("anyone", "GET /chains /chains/1 /chains/1/donors /chains/1/reservable"),
      ("anyone", "GET /departures /gaps /orders /orders/1"),
      ("mechanic", "POST /failures /borrowings /repairs /installations"),
      ("storekeeper", "POST /parts /orders /orders/9/delivery /orders/9/cancellation"),
      ("storekeeper", "PATCH /parts/9 /orders/9"),
      (
        "manager",
        "POST /accounts /accounts/9/token /vehicles /vehicles/9/positions /vehicles/9/trips",
      ),
      ("manager", "PATCH /vehicles/9 /positions/9"),
      ("manager", "POST /orders/9/reservation"),
      ("manager", "DELETE /trips/9 /orders/9/reservation"),
    ]
    for (role, line) in routes {
      words = line.words().list()
      for path in words[1..] {
        expect anonymous().call(words[0], path, "").status() == 401
        for person in staff {
          is_allowed = role == "anyone" or role == person.name or person.name == "manager"
          expect (person.call(words[0], path, "").status() == 403) == not is_allowed
        }
      }
    }
  })
}

// This runs many times, with a different crash, lost reply or order of events each time.
test "whatever fails, a retry logs nothing twice and the chain keeps one end" {
  set_time_limit(5m)
  with_server(() => {
    three_vehicles()
    chain = created(new_failure(simba))
    keyed = ["a", "b"].map(key => with_key(key))
    order = `{"reference":"PO-1","part_id":1,"position_id":1}`
    simulate(() => {
      _ = tasks.map_index(2, i => {
        if i == 0 { borrow(twiga, simba, keyed[0]) } else { keyed[1].post("/orders", order) }
      })
    })

    expect created(borrow(twiga, simba, keyed[0])) == chain
    _ = created(keyed[1].post("/orders", order))
    expect manager().get("/chains/{chain}").int_at("borrowings.size") == 1
    expect column(manager().get("/orders"), "points_at.vehicle") == ["Twiga"]
    expect column(manager().get("/gaps"), "at.vehicle") == ["Twiga"]
  })
}

test "a gap is filled once when a borrowing races an installation" {
  with_server(() => {
    three_vehicles()
    _ = created(new_failure(simba))
    order = created(new_order(part_a, simba))
    expect deliver(order).status() == 200
    statuses = tasks.map_index(2, i => {
      if i == 0 { borrow(twiga, simba).status() } else { install(order, simba).status() }
    })

    expect statuses.sorted() == [201, 409]
    expect column(manager().get("/gaps"), "at.vehicle").join("")
      == if statuses[0] == 201 { "Twiga" } else { "" }
  })
}
