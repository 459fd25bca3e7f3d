// Runs generated days at the workshop on the server and on a plain model, which is written from the
// brief and calls none of the server's code.
import json
import keys
import server/scenarios { Reply, kill, start }
import ./workshop {
  borrow, column, created, deliver, fake_keys, install, manager, new_failure, new_order, new_part,
  new_pump, new_trip, new_vehicle, repair, with_server,
}

with scenarios, Keys, keys.KeyChecks = fake_keys()

// Each vehicle has one position, with the same id. Fitting isn't transitive: the middle two take
// both parts, and the outer two only one each.
type Car = Int where 1 <= it <= 4
type Kind = Int where 1 <= it <= 2

fn fits(car: Car) -> List<Int> {
  match car {
    1 => [1]
    2 => [1, 2]
    3 => [2, 1]
    else => [2]
  }
}

fn lead_days(kind: Int) -> Int {
  if kind == 1 { 6 } else { 3 }
}

// A day of February or March 2027, counted from today, which is March 1.
type Offset = Int where -1 <= it <= 9

fn date(offset: Int) -> Text {
  if offset < 0 { "2027-02-28" } else { "2027-03-{(offset + 1).zero_pad(2)}" }
}

type Pick = Int where 0 <= it <= 3

type Action =
  | break_down(Car)
  | lend(Car, Car)
  | order(Kind, Car, Offset)
  | arrive(Pick)
  | cancel(Pick)
  | fit(Pick, Car)
  | mend(Kind, Car)
  | book(Car, Offset)
  | crash

type Actions = List<Action> where it.size <= 16

data ModelOrder { id: Int, kind: Int, chain: Int?, names: Car, due: Int, is_here: Bool = false }

data Model {
  holds: Map<Int, Int>,                 // each car's part, unless it has a gap
  trails: Map<Int, List<Int>> = Map(),  // the cars that each open chain has been through
  waiting: List<ModelOrder> = [],
  leaves: Map<Int, Int> = Map(),
}

fn Model.end_of(self, chain: Int?) -> Int? { (try @trails.get(try chain)).last() }

fn Model.chain_at(self, car: Car) -> Int? {
  @trails.keys().first_where(chain => @end_of(chain) == car)
}

fn Model.pick(self, pick: Pick) -> Int? {
  if @waiting.is_empty() { none } else { pick % @waiting.size }
}

// Returns whether the server took a request, which it has to do exactly if the model allows it.
fn agreed(reply: Reply, is_allowed: Bool) -> Bool {
  expect if is_allowed { reply.status() is 200 | 201 } else { reply.status() == 409 }
  is_allowed
}

fn optional_int(reply: Reply, name: Str) -> Int? { json.parse(reply.body).at(name).opt_int() }

fn Model.fill(edit self, car: Car, kind: Int, reply: Reply, is_here: Bool) -> Bool {
  if not agreed(reply, is_here and not @holds.has(car) and fits(car).has(kind)) { return false }
  expect @chain_at(car) == reply.int_at("id")
  _ = @trails.swap_remove(reply.int_at("id"))
  @holds[car] = kind
  true
}

fn Model.place_order(edit self, kind: Kind, car: Car, due: Offset) {
  through = @trails.keys().filter(chain => @trails[chain].has(car))
  usable = through.filter(chain => @end_of(chain) is some(end) and fits(end).has(kind))
  reply = new_order(kind, car, date(due))
  if not agreed(reply, fits(car).has(kind) or not usable.is_empty()) { return }

  chain = optional_int(reply, "chain_id")
  choices = if usable.is_empty() { through } else { usable }
  expect if chain is some(id) { choices.has(id) } else { choices.is_empty() }
  @waiting.push(ModelOrder { id: reply.int_at("id"), kind, chain, names: car, due })
}

fn Model.act(edit self, action: Action) {
  match action {
    :break_down(car) => {
      reply = new_failure(car)
      if not agreed(reply, @holds.has(car)) { return }
      _ = @holds.swap_remove(car)
      @trails[reply.int_at("id")] = [car]
    }
    :lend(from, to) => {
      has_fit = @holds.get(from) is some(kind) and fits(to).has(kind)
      if not agreed(borrow(from, to), has_fit and not @holds.has(to)) { return }
      chain = @chain_at(to) else panic("an empty position ends a chain")
      @trails[chain].push(from)
      @holds[to] = @holds.swap_remove(from) else panic("the donor has a part")
    }
    :order(kind, car, due) => @place_order(kind, car, due)
    :arrive(pick) => if @pick(pick) is some(at) {
      if agreed(deliver(@waiting[at].id), not @waiting[at].is_here) { @waiting[at].is_here = true }
    }
    :cancel(pick) => if @pick(pick) is some(at) {
      expect manager().post("/orders/{@waiting.remove(at).id}/cancellation", "").status() == 200
    }
    :fit(pick, car) => if @pick(pick) is some(at) {
      ModelOrder { id, kind, is_here, .. } = @waiting[at]
      if @fill(car, kind, install(id, car), is_here) { _ = @waiting.remove(at) }
    }
    :mend(kind, car) => _ = @fill(car, kind, repair(car, kind), true)
    :book(car, offset) => {
      _ = created(new_trip(car, date(offset)))
      @leaves[car] = min(offset, @leaves.get(car) else offset)
    }
    :crash => {
      kill()
      start([])
    }
  }

  // However a car came to have a gap, the orders that were waiting for one join its chain.
  for at in 0..@waiting.size {
    if @waiting[at].chain is none { @waiting[at].chain = @chain_at(@waiting[at].names) }
  }
}

// Each job here takes under a day, so a part is in by the end of the day after it comes.
fn Model.can_lend(self, car: Car, chain: Int, to: Int) -> Bool {
  if @holds.get(car) is not some(kind) or not fits(to).has(kind) { return false }
  leaves = @leaves.get(car) else return true
  arrivals = @waiting
    .filter(order => order.chain == chain and fits(car).has(order.kind))
    .map(order => if order.is_here { 0 } else { order.due })
    .filter(day => day >= 0)
  arrives = arrivals.min() else fits(car).map(kind => lead_days(kind)).min()
  arrives is some(day) and leaves > day + 1
}

fn Model.compare(self) {
  gaps = json.parse(manager().get("/gaps").body)
  var sent_to = Map<Int, Int>(), empty = List<Int>(), uncovered = List<Int>()
  for gap in gaps.at("items").items() {
    (chain, car) = (gap.at("chain_id").int(), gap.at("at").at("position_id").int())
    expect @end_of(chain) == car
    empty.push(car)
    if gap.at("order").at("id").opt_int() is some(id) {
      expect not sent_to.has(id)
        and @waiting.any(order => order.id == id and fits(car).has(order.kind))
      sent_to[id] = car
    } else {
      expect not @waiting.any(order => order.chain == chain and fits(car).has(order.kind))
      uncovered.push(car)
    }

    donors = column(manager().get("/chains/{chain}/donors"), "at.position_id")
    safe = [1, 2, 3, 4].filter(other => @can_lend(other, chain, car))
    expect donors.sorted() == safe.map(other => "{other}")
  }

  expect empty.sorted() == [1, 2, 3, 4].filter(car => not @holds.has(car))
  for order in @waiting {
    shown = json.parse(manager().get("/orders/{order.id}").body)
    expect shown.at("names").at("position_id").int() == order.names
    expect shown.at("chain_id").opt_int() == order.chain
    expect shown.at("points_at").at("position_id").opt_int() == @end_of(order.chain)
    expect shown.at("goes_to").at("position_id").opt_int() == sent_to.get(order.id)
    expect sent_to.has(order.id) or not uncovered.any(car => fits(car).has(order.kind))
  }
}

test "the server agrees with a plain model of the workshop" (first: Car, actions: Actions) {
  set_time_limit(5m)
  with_server(() => {
    for kind in [1, 2] { _ = new_part("FP-{kind}", lead_days(kind)) }
    for car in 1..=4 { _ = new_pump(new_vehicle("Car {car}"), fits(car)) }
    var model = Model { holds: Map.of_pairs([(1, 1), (2, 1), (3, 2), (4, 2)]) }
    model.act(:break_down(first))
    for action in actions {
      model.act(action)
      model.compare()
    }
  })
}
