// Does each thing that people can do both to the server and to the model. The server has to take a
// request exactly if the model allows it.
import json
import time { Date }
import server/scenarios { Reply, kill, start, wait }
import ./model { Car, Kind, Model, ModelOrder, ModelTrip, Spot, new_workshop }
import ./workshop {
  borrow, cancel, created, deliver, install, manager, new_failure, new_order, new_part, new_trip,
  new_vehicle, refusal, release, repair, reschedule, reserve,
}

pub type Offset = Int where -1 <= it <= 9  // from today
pub type Days = Int where 0 <= it <= 9
pub type Hour = Int where 0 <= it <= 23
pub type Pick = Int where 0 <= it <= 99  // one of the orders, the chains or the trips

pub table Work | minutes: Int {
  quick        | 60
  full_day     | 480
  over_day     | 481
  long         | 1000
}

pub type Fitting = only(Kind) | both

pub type Action =
  | break_down(Spot)
  | lend(Spot, Spot)
  | order(Kind, Spot?, Offset?)
  | arrive(Pick)
  | cancel(Pick)
  | slip(Pick, Offset)
  | fit(Pick, Spot)
  | mend(Kind, Spot)
  | set_aside(Pick, Pick)
  | put_back(Pick)
  | book(Car, Offset, Days)
  | unbook(Pick)
  | allow(Car, Bool)
  | set_lead(Kind, Days)
  | correct(Spot, Fitting, Work, Work)
  | half_day
  | wait_until(Hour)
  | crash

// Enters the model's parts, cars and spots in an empty server.
pub fn set_up() -> Model {
  model = new_workshop()
  for kind, days in model.lead_days { expect new_part("FP-{kind}", days) == kind }
  for car, _ in model.may_lend { expect new_vehicle("Car {car}") == car }
  for id, spot in model.spots {
    body = json.object()
      .put("name", "pump {id}")
      .put("part_id", spot.holds)
      .put("fits", spot.fits)
      .put("removal_minutes", spot.removal)
      .put("install_minutes", spot.install)
    expect created(manager().post("/vehicles/{spot.car}/positions", body.finish())) == id
  }

  model
}

pub fn date(day: Int) -> Text {
  first = Date { year: 2027, month: 3, day: 1 }
  "{Date.from_day_number(first.day_number() + day)}"
}

pub fn fetch(path: Str) -> json.Doc {
  reply = manager().get(path)
  expect reply.status() == 200
  json.parse(reply.body)
}

fn patch(path: Str, body: Str) { expect manager().patch(path, body).status() == 200 }

// Returns whether the server took a request, which it has to do exactly if the model allows it.
fn agreed(reply: Reply, is_allowed: Bool) -> Bool {
  expect if is_allowed { reply.status() is 200 | 201 } else { reply.status() == 409 }
  is_allowed
}

fn Model.pick(self, pick: Pick) -> Int? {
  if @orders.is_empty() { none } else { pick % @orders.size }
}

fn Model.fill(edit self, spot: Spot, kind: Int, reply: Reply, is_here: Bool) -> Bool {
  if not agreed(reply, is_here and @can_fill(spot, kind)) { return false }
  expect @chain_at(spot) == reply.int_at("id")
  @close_chain(reply.int_at("id"), kind)
  true
}

fn Model.correct(edit self, id: Spot, fitting: Fitting, removal: Work, installation: Work) {
  fits: List<Int> = if fitting is :only(kind) { [kind] } else { [1, 2] }
  body = json.object()
    .put("fits", fits)
    .put("removal_minutes", removal.minutes)
    .put("install_minutes", installation.minutes)
  reply = manager().patch("/positions/{id}", body.finish())
  if not agreed(reply, @spots[id].holds is not some(held) or fits.has(held)) { return }
  @spots[id].fits = fits
  @spots[id].removal = removal.minutes
  @spots[id].install = installation.minutes
}

fn Model.set_aside(edit self, at: Int, chain: Int) {
  reply = reserve(@orders[at].id, chain)
  match @reservation_refusal(@orders[at], chain) {
    some(:wrong_status) => expect refusal(reply) == "409 wrong_status"
    some(:closed) => expect refusal(reply) == "409 closed"
    some(:does_not_fit) => expect refusal(reply) == "409 does_not_fit"
    some(:costs_a_trip(car)) => {
      expect refusal(reply) == "409 costs_a_trip" and reply.contains("Car {car}")
    }
    none => {
      expect reply.status() == 200
      @orders[at].reserved_for = chain
    }
  }
}

fn Model.pass_hours(edit self, hours: Int) {
  wait(1h * hours, jumps: 1)
  @hours += hours
}

pub fn act(edit model: Model, action: Action) {
  match action {
    :break_down(spot) => {
      reply = new_failure(spot)
      if not agreed(reply, model.spots[spot].holds is not none) { return }
      model.open_chain(reply.int_at("id"), spot)
    }
    :lend(from, to) => if agreed(borrow(from, to), model.can_lend(from, to)) {
      model.move_gap(model.chain_at(to) else panic("an empty position ends a chain"), to: from)
    }
    :order(kind, spot, offset) => {
      reply = new_order(kind, spot, offset.map(days => date(model.today() + days)))
      if not agreed(reply, model.can_order(kind, spot)) { return }
      model.add_order(reply.int_at("id"), kind, spot, offset)
    }
    :arrive(pick) => if model.pick(pick) is some(at) {
      edit order = model.orders[at]
      if agreed(deliver(order.id), order.state is :on_order) { order.state = :delivered }
    }
    :cancel(pick) => if model.pick(pick) is some(at) {
      edit order = model.orders[at]
      if agreed(cancel(order.id), order.is_waiting()) { order.state = :canceled }
    }
    :slip(pick, offset) => if model.pick(pick) is some(at) {
      due = model.today() + offset
      reschedule(model.orders[at].id, date(due))
      model.orders[at].due = due
    }
    :fit(pick, spot) => if model.pick(pick) is some(at) {
      ModelOrder { id, kind, state, .. } = model.orders[at]
      if model.fill(spot, kind, install(id, spot), state is :delivered) {
        model.orders[at].state = :installed
      }
    }
    :mend(kind, spot) => _ = model.fill(spot, kind, repair(spot, kind), true)
    :set_aside(pick, chain) => if model.pick(pick) is some(at) {
      model.set_aside(at, model.chains.keys()[chain % model.chains.size])
    }
    :put_back(pick) => if model.pick(pick) is some(at) {
      expect release(model.orders[at].id).status() == 200
      model.orders[at].reserved_for = none
    }
    :book(car, offset, days) => {
      leaves = model.today() + offset
      id = created(new_trip(car, date(leaves), date(leaves + days)))
      model.trips.push(ModelTrip { id, car, leaves, returns: leaves + days })
    }
    :unbook(pick) => if not model.trips.is_empty() {
      trip = model.trips.remove(pick % model.trips.size)
      expect manager().delete("/trips/{trip.id}").status() == 204
    }
    :allow(car, may_lend) => {
      patch("/vehicles/{car}", json.object().put("may_lend", may_lend).finish())
      model.may_lend[car] = may_lend
    }
    :set_lead(kind, days) => {
      patch("/parts/{kind}", json.object().put("lead_days", days).finish())
      model.lead_days[kind] = days
    }
    :correct(spot, fitting, removal, installation) =>
      model.correct(spot, fitting, removal, installation)
    // This is the next noon or midnight. At midnight in Tanzania, it's still yesterday in UTC.
    :half_day => model.pass_hours(12 - model.hours % 12)
    :wait_until(hour) => model.pass_hours(24 - (model.hours - hour).floor_mod(24))
    :crash => {
      kill()
      start([])
    }
  }

  model.take_up_orders()
  model.end_reservations()
  model.shown_orders = shown_orders()
}

// Returns the order that the server directs to each chain's gap.
fn shown_orders() -> Map<Int, Int> {
  listed = fetch("/gaps")
  Map.of_pairs(listed.at("items").items().filter_map(gap => {
    (gap.at("chain_id").int(), try gap.at("order").at("id").opt_int())
  }))
}
