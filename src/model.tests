// Runs generated days at the workshop on the server and on a plain model, which is written from
// SPEC.md and NOTES.md and calls none of the server's code. The model has one answer for
// everything, except which spare each gap gets when they have to be rearranged.
import json
import keys
import random
import time { Date }
import server/scenarios { Reply, kill, start, wait }
import ./workshop {
  borrow, cancel, created, deliver, fake_keys, install, manager, new_failure, new_part, new_trip,
  new_vehicle, refusal, release, repair, reserve, with_server,
}

with scenarios, Keys, keys.KeyChecks = fake_keys()

// ## The workshop
type Car = Int where 1 <= it <= 4
type Spot = Int where 1 <= it <= 6
type Kind = Int where 1 <= it <= 2

data ModelSpot { car: Car, fits: List<Int>, holds: Int?, removal: Int, install: Int }

// Days are counted from the first, which is March 1.
data ModelTrip { id: Int, car: Car, leaves: Int, returns: Int }

data ModelChain {
  spots: List<Int>,  // where its gap has been
  lent: List<Int> = [],
  closed_by: Int? = none,
}

type State = on_order | delivered | installed | canceled

data ModelOrder {
  id: Int,
  kind: Int,
  chain: Int?,
  names: Int?,
  due: Int,
  state: State = :on_order,
  reserved_for: Int? = none,
}

data Model {
  spots: Map<Int, ModelSpot>,
  lead_days: Map<Int, Int>,
  chains: Map<Int, ModelChain> = Map(),
  orders: List<ModelOrder> = [],
  trips: List<ModelTrip> = [],
  may_lend: Map<Int, Bool> = Map(),
  hours: Int = 12,            // since the first day began in Tanzania
  is_supposed: Bool = false,  // It has done something that the server hasn't.
}

// Two cars have two positions each. Fitting isn't transitive, and some jobs take over a day.
fn new_workshop() -> Model {
  var model = Model {
    spots: Map.of_pairs([
      (1, ModelSpot { car: 1, fits: [1], holds: 1, removal: 60, install: 90 }),
      (2, ModelSpot { car: 2, fits: [1, 2], holds: 1, removal: 1000, install: 90 }),
      (3, ModelSpot { car: 2, fits: [1, 2], holds: 2, removal: 60, install: 481 }),
      (4, ModelSpot { car: 3, fits: [2], holds: 2, removal: 480, install: 480 }),
      (5, ModelSpot { car: 4, fits: [1, 2], holds: 1, removal: 60, install: 1000 }),
      (6, ModelSpot { car: 1, fits: [1, 2], holds: 2, removal: 30, install: 90 }),
    ]),
    lead_days: Map.of_pairs([(1, 6), (2, 3)]),
  }

  for kind, days in model.lead_days { expect new_part("FP-{kind}", days) == kind }
  for car in 1..=4 { model.may_lend[new_vehicle("Car {car}")] = true }
  for id, spot in model.spots {
    body = json.object()
      .put("name", "pump {id}")
      .put("part_id", spot.holds)
      .put("fits", spot.fits)
      .put("removal_minutes", spot.removal)
      .put("install_minutes", spot.install)
    expect created(manager().post("/vehicles/{spot.car}/positions", body.finish())) == id
  }

  model
}

fn date(day: Int) -> Text {
  first = Date { year: 2027, month: 3, day: 1 }
  "{Date.from_day_number(first.day_number() + day)}"
}

fn Model.today(self) -> Int { @hours / 24 }

// The workshop closes at 17:00. The clock is always just past the hour, so its first minute isn't
// whole.
fn Model.working_minutes_on(self, day: Int) -> Int {
  ((day * 24 + 17 - @hours) * 60 - 1).clamp(0, 8 * 60)
}

fn Model.fits(self, kind: Int, spot: Int) -> Bool { @spots[spot].fits.has(kind) }

// The oldest is first.
fn Model.open_chains(self) -> List<Int> {
  @chains.keys().filter(chain => @chains[chain].closed_by is none)
}

fn Model.end_of(self, chain: Int) -> Int {
  @chains[chain].spots.last() else panic("a chain begins with its failure")
}

fn Model.car_of(self, chain: Int) -> Car { @spots[@end_of(chain)].car }

fn Model.chain_at(self, spot: Int?) -> Int? {
  @open_chains().first_where(chain => @end_of(chain) == spot)
}

fn ModelOrder.is_waiting(self) -> Bool { @state is :on_order | :delivered }

fn ModelOrder.is_own(self, chain: Int) -> Bool {
  if @reserved_for is none { @chain == chain } else { @reserved_for == chain }
}

fn Model.is_overdue(self, order: ModelOrder) -> Bool {
  order.state is :on_order and order.due < @today()
}

fn Model.leaves(self, spot: Int) -> Int? {
  @trips
    .filter(trip => trip.car == @spots[spot].car and trip.returns >= @today())
    .map(trip => trip.leaves)
    .min()
}

fn Model.move_gap(edit self, chain: Int, to: Int) {
  kind = @spots[to].holds.take() else panic("the donor has a part")
  filled = @end_of(chain)
  @spots[filled].holds = kind
  @chains[chain].spots.push(to)
  @chains[chain].lent.push(kind)
}

// However a position came to be empty, the orders that were waiting for that join its chain.
fn Model.take_up_orders(edit self) {
  for at in 0..@orders.size {
    if @orders[at].is_waiting() and @orders[at].chain is none {
      @orders[at].chain = @chain_at(@orders[at].names)
    }
  }
}

// ## Its decisions
// For sorting, this is later than any trip.
const no_trip = 1_000_000

// Returns the chain's orders that fit a spot, and whose parts are here or can still be expected.
fn Model.own_orders(self, chain: Int, spot: Int) -> List<ModelOrder> {
  @orders
    .filter(order => order.is_waiting() and not @is_overdue(order))
    .filter(order => order.is_own(chain) and @fits(order.kind, spot))
}

fn prefer(edit chains: List<Int>, is_better: fn(Int) -> Bool) {
  if chains.any(chain => is_better(chain)) { chains.retain(chain => is_better(chain)) }
}

fn Model.chain_for(self, kind: Int, spot: Int) -> Int? {
  var chains = @open_chains().filter(chain => @chains[chain].spots.has(spot))
  prefer(edit chains, chain => @fits(kind, @end_of(chain)))
  prefer(edit chains, chain => @own_orders(chain, @end_of(chain)).is_empty())
  prefer(edit chains, chain => @end_of(chain) == spot)
  chains.first()
}

fn Model.by_urgency(self) -> List<Int> {
  @open_chains().sorted_by(chain => @leaves(@end_of(chain)) else no_trip)
}

// Adds to each chain's order. It ranks every pair of a gap and a part that's offered to it, and
// takes the best first.
fn Model.hand_out(self, edit order_of: Map<Int, Int>, is_offered: fn(ModelOrder, Int) -> Bool) {
  var pairs = List<(List<Int>, Int, Int)>()
  for urgency, chain in @by_urgency() {
    for order in @orders {
      if not is_offered(order, chain) or not @fits(order.kind, @end_of(chain)) { continue }
      drawbacks = [@is_overdue(order), not order.is_own(chain)].map(has_it => Int(has_it))
      pairs.push((drawbacks + [order.due, order.id, urgency], chain, order.id))
    }
  }

  for (_, chain, order) in pairs.sorted() {
    if not order_of.has(chain) and not order_of.values().has(order) { order_of[chain] = order }
  }
}

// Tries every way to give each of these chains one of the spares.
fn Model.can_serve(self, chains: [Int], spares: [ModelOrder]) -> Bool {
  chain = chains.first() else return true
  spares.any(spare => {
    @fits(spare.kind, @end_of(chain))
      and @can_serve(chains[1..], spares.filter(other => other.id != spare.id))
  })
}

fn Model.share_shelf(self, edit order_of: Map<Int, Int>) {
  spares =
    @orders.filter(order => order.state is :delivered and not order_of.values().has(order.id))
  var served = List<Int>()
  for chain in @by_urgency() {
    if not order_of.has(chain) and @can_serve(served + [chain], spares) { served.push(chain) }
  }

  @hand_out(edit order_of, (order, chain) => order.state is :delivered and served.has(chain))
  if served.all(chain => order_of.has(chain)) { return }

  var left = copy spares
  if @is_supposed {
    for at, chain in served {
      order_of[chain] = left.first_where(spare => {
        @fits(spare.kind, @end_of(chain))
          and @can_serve(served[at + 1..], left.filter(other => other.id != spare.id))
      })?.id else panic("they can all be served")

      left.retain(spare => spare.id != order_of[chain])
    }

    return
  }

  // Any arrangement that fits will do, so this checks the server's, and goes on from it.
  listed = fetch("/gaps")
  for gap in listed.at("items").items() {
    chain = gap.at("chain_id").int()
    if not served.has(chain) { continue }
    order_of[chain] = gap.at("order").at("id").int()
    expect left.any(spare => spare.id == order_of[chain] and @fits(spare.kind, @end_of(chain)))
    left.retain(spare => spare.id != order_of[chain])
  }
}

// Returns each chain's order.
fn Model.directed(self) -> Map<Int, Int> {
  var order_of = Map<Int, Int>()
  @hand_out(edit order_of, (order, chain) => order.state is :delivered and order.is_own(chain))
  @share_shelf(edit order_of)
  @hand_out(edit order_of, (order, _) => order.state is :on_order)
  order_of
}

// Plays out the installation of a chain's part a day at a time.
fn Model.ready_by(self, chain: Int, order_of: Map<Int, Int>) -> Int? {
  order = try @orders.first_where(each => each.id == order_of.get(chain))
  if @is_overdue(order) { return none }
  var to_install = @spots[@end_of(chain)].install, day = @today()
  loop {
    if order.state is :delivered or order.due < day { to_install -= @working_minutes_on(day) }
    if to_install <= 0 { return day }
    day += 1
  }
}

fn Model.is_late(self, chain: Int, trip: ModelTrip, order_of: Map<Int, Int>) -> Bool {
  @spots[@end_of(chain)].car == trip.car
    and not (@ready_by(chain, order_of) is some(day) and day < trip.leaves)
}

fn Model.outlook(self, trip: ModelTrip, order_of: Map<Int, Int>) -> Text {
  if not @spots.any((_, spot) => spot.car == trip.car and spot.holds is none) { return "ready" }
  if @open_chains().any(chain => @is_late(chain, trip, order_of)) { "at_risk" } else { "in_time" }
}

// The first to have been booked is first.
fn Model.trips_not_over(self) -> List<ModelTrip> { @trips.filter(trip => trip.returns >= @today()) }

fn Model.next_trip(self, car: Car) -> ModelTrip? {
  @trips_not_over().filter(trip => trip.car == car).min_by(trip => trip.leaves)
}

fn Model.supposing(self, order_id: Int, chain: Int) -> Model {
  var supposed = Model { ..copy self, is_supposed: true }
  for edit order in supposed.orders {
    if order.id == order_id { order.reserved_for = chain }
  }

  supposed
}

fn Model.trips_lost_in(self, supposed: Model) -> List<ModelTrip> {
  (before, after) = (@directed(), supposed.directed())
  @trips_not_over().filter(
    trip => @outlook(trip, before) == "in_time" and supposed.outlook(trip, after) == "at_risk"
  )
}

data ModelOffer { order: Int, ready_by: Int, costs: List<Int> }

// Tries reserving each order, and looks at what comes of it.
fn Model.offers(self, chain: Int) -> List<ModelOffer> {
  order_of = @directed()
  var offers = List<ModelOffer>()
  for order in @orders {
    if not order.is_waiting() or @is_overdue(order) or not @fits(order.kind, @end_of(chain)) {
      continue
    }

    supposed = @supposing(order.id, chain)
    after = supposed.directed()
    helps = @trips_not_over()
      .any(trip => @is_late(chain, trip, order_of) and not supposed.is_late(chain, trip, after))
    if not helps { continue }
    offers.push(ModelOffer {
      order: order.id,
      ready_by: supposed.ready_by(chain, after) else panic("it's no longer late"),
      costs: @trips_lost_in(supposed).map(trip => trip.id),
    })
  }

  unused = offers.filter(offer => not order_of.values().has(offer.order))
  unused.sorted_by(offer => offer.ready_by) + @by_urgency()
    .reversed()
    .flat_map(taker => offers.filter(offer => order_of.get(taker) == offer.order))
}

// Supposes that a spot lends its part to a chain's gap, and that its quickest part may be ordered.
fn Model.after_loan(self, chain: Int, spot: Int, with_order: Bool) -> Model {
  var supposed = Model { ..copy self, is_supposed: true }
  supposed.move_gap(chain, to: spot)
  supposed.take_up_orders()
  if with_order {
    kind = @spots[spot].fits.min_by(each => @lead_days[each]) else panic("some part fits")
    supposed.orders.push(ModelOrder {
      id: (@orders.last()?.id else 0) + 1,
      kind,
      chain: supposed.chain_for(kind, spot),
      names: spot,
      due: @today() + @lead_days[kind],
    })
  }

  supposed
}

data ModelDonor { spot: Int, replaced_by: Int, needs_order: Bool, is_grounded: Bool }

// Returns whether a spot's car has a gap that's known to last until a day, or longer.
fn Model.is_grounded_until(self, spot: Int, day: Int) -> Bool {
  order_of = @directed()
  @open_chains()
    .filter(chain => @spots[@end_of(chain)].car == @spots[spot].car)
    .any(chain => @ready_by(chain, order_of) is some(ready) and ready >= day)
}

fn Model.promised_to_others(self, chain: Int) -> List<Int> {
  @directed().filter_map((taker, order) => if taker == chain { none } else { order })
}

// Plays out the loan a day at a time. It can count on whichever orders the chain then has, unless
// they're promised to other gaps now.
fn Model.loan(self, chain: Int, spot: Int) -> ModelDonor {
  promised = @promised_to_others(chain)
  coming = @after_loan(chain, spot, with_order: false)
    .own_orders(chain, spot)
    .filter(order => not promised.has(order.id))
  var to_remove = @spots[spot].removal, to_install = @spots[spot].install
  var day = @today(), has_part = false
  loop {
    minutes = @working_minutes_on(day)
    if to_remove > 0 { to_remove -= minutes } else if has_part { to_install -= minutes }
    if to_install <= 0 {
      is_grounded = @is_grounded_until(spot, day)
      return ModelDonor { spot, replaced_by: day, needs_order: coming.is_empty(), is_grounded }
    }

    has_part = if coming.is_empty() {
      @spots[spot].fits.any(kind => @today() + @lead_days[kind] <= day)
    } else {
      coming.any(order => order.state is :delivered or order.due <= day)
    }

    day += 1
  }
}

// Returns whether another chain could take a new order for a spot, once that had lent its part.
fn Model.could_miss_order(self, chain: Int, spot: Int) -> Bool {
  promised = @promised_to_others(chain)
  @open_chains().any(other => other != chain and @chains[other].spots.has(spot))
    and @own_orders(chain, spot).any(order => promised.has(order.id))
}

// Returns whether a spot fits a spare that its car's next trip depends on.
fn Model.could_take_spare(self, spot: Int) -> Bool {
  (car, order_of) = (@spots[spot].car, @directed())
  @next_trip(car) is some(trip)
    and @outlook(trip, order_of) == "in_time"
    and order_of.any((chain, id) => {
      @car_of(chain) == car
        and @orders.any(
          order => order.id == id and not order.is_own(chain) and @fits(order.kind, spot)
        )
    })
}

fn Model.donors(self, chain: Int) -> List<ModelDonor> {
  gap = @spots[@end_of(chain)]
  var donors = List<ModelDonor>()
  for id, spot in @spots {
    if spot.car == gap.car or not @may_lend[spot.car] { continue }
    if spot.holds is not some(kind) or not gap.fits.has(kind) { continue }
    donor = @loan(chain, id)
    if donor.needs_order and @could_miss_order(chain, id) { continue }
    if @could_take_spare(id) { continue }
    if donor.replaced_by < (@leaves(id) else no_trip) { donors.push(donor) }
  }

  donors.sort_by(donor => (-(@leaves(donor.spot) else no_trip), @spots[donor.spot].removal))
  donors.filter(donor => donor.is_grounded) + donors.filter(donor => not donor.is_grounded)
}

// ## What people do
type Offset = Int where -1 <= it <= 9  // from today
type Days = Int where 0 <= it <= 9
type Hour = Int where 0 <= it <= 23
type Pick = Int where 0 <= it <= 99  // one of the orders, the chains or the trips

table Work | minutes: Int {
  quick    | 60
  full_day | 480
  over_day | 481
  long     | 1000
}

type Fitting = only(Kind) | both

type Action =
  | break_down(Spot)
  | lend(Spot, Spot)
  | order(Kind, Spot?, Offset?)
  | arrive(Pick)
  | cancel(Pick)
  | slip(Pick, Offset)
  | fit(Pick, Spot)
  | mend(Kind, Spot)
  | set_aside(Pick, Pick)
  | put_back(Pick)
  | book(Car, Offset, Days)
  | unbook(Pick)
  | allow(Car, Bool)
  | set_lead(Kind, Days)
  | correct(Spot, Fitting, Work, Work)
  | half_day
  | wait_until(Hour)
  | crash

// Returns whether the server took a request, which it has to do exactly if the model allows it.
fn agreed(reply: Reply, is_allowed: Bool) -> Bool {
  expect if is_allowed { reply.status() is 200 | 201 } else { reply.status() == 409 }
  is_allowed
}

fn patch(path: Str, body: Str) { expect manager().patch(path, body).status() == 200 }

fn Model.pick(self, pick: Pick) -> Int? {
  if @orders.is_empty() { none } else { pick % @orders.size }
}

fn Model.fill(edit self, spot: Spot, kind: Int, reply: Reply, is_here: Bool) -> Bool {
  if not agreed(reply, is_here and @spots[spot].holds is none and @fits(kind, spot)) {
    return false
  }

  expect @chain_at(spot) == reply.int_at("id")
  @chains[reply.int_at("id")].closed_by = kind
  @spots[spot].holds = kind
  true
}

fn Model.lend(edit self, from: Spot, to: Spot) {
  has_fit = @spots[from].holds is some(held) and @fits(held, to)
  if not agreed(borrow(from, to), has_fit and @spots[to].holds is none) { return }
  @move_gap(@chain_at(to) else panic("an empty position ends a chain"), to: from)
}

fn Model.place_order(edit self, kind: Kind, names: Int?, offset: Int?) {
  body = json.object()
    .put("reference", "PO-7")
    .put("part_id", kind)
    .put("position_id", names)
    .put("expected_on", offset.map(days => date(@today() + days)))
  reply = manager().post("/orders", body.finish())
  chain = if names is some(spot) { @chain_for(kind, spot) } else { none }
  fits_gap = chain is some(id) and @fits(kind, @end_of(id))
  if not agreed(reply, names is not some(named) or @fits(kind, named) or fits_gap) { return }
  due = @today() + (offset else @lead_days[kind])
  @orders.push(ModelOrder { id: reply.int_at("id"), kind, chain, names, due })
}

fn Model.correct(edit self, id: Spot, fitting: Fitting, removal: Work, installation: Work) {
  fits: List<Int> = if fitting is :only(kind) { [kind] } else { [1, 2] }
  body = json.object()
    .put("fits", fits)
    .put("removal_minutes", removal.minutes)
    .put("install_minutes", installation.minutes)
  reply = manager().patch("/positions/{id}", body.finish())
  if not agreed(reply, @spots[id].holds is not some(held) or fits.has(held)) { return }
  @spots[id].fits = fits
  @spots[id].removal = removal.minutes
  @spots[id].install = installation.minutes
}

fn Model.set_aside(edit self, at: Int, chain: Int) {
  order = @orders[at]
  lost = @trips_lost_in(@supposing(order.id, chain))
  reply = reserve(order.id, chain)
  if not order.is_waiting() {
    expect refusal(reply) == "409 wrong_status"
  } else if not @open_chains().has(chain) {
    expect refusal(reply) == "409 closed"
  } else if not @fits(order.kind, @end_of(chain)) {
    expect refusal(reply) == "409 does_not_fit"
  } else if lost.first() is some(trip) {
    expect refusal(reply) == "409 costs_a_trip" and reply.contains("Car {trip.car}")
  } else {
    expect reply.status() == 200
    @orders[at].reserved_for = chain
  }
}

fn Model.pass_hours(edit self, hours: Int) {
  wait(1h * hours, jumps: 1)
  @hours += hours
}

fn Model.act(edit self, action: Action) {
  match action {
    :break_down(spot) => {
      reply = new_failure(spot)
      if not agreed(reply, @spots[spot].holds is not none) { return }
      @spots[spot].holds = none
      @chains[reply.int_at("id")] = ModelChain { spots: [spot] }
    }
    :lend(from, to) => @lend(from, to)
    :order(kind, spot, offset) => @place_order(kind, spot, offset)
    :arrive(pick) => if @pick(pick) is some(at) {
      edit order = @orders[at]
      if agreed(deliver(order.id), order.state is :on_order) { order.state = :delivered }
    }
    :cancel(pick) => if @pick(pick) is some(at) {
      edit order = @orders[at]
      reply = cancel(order.id)
      if agreed(reply, order.is_waiting()) { order.state = :canceled }
    }
    :slip(pick, offset) => if @pick(pick) is some(at) {
      due = @today() + offset
      patch("/orders/{@orders[at].id}", json.object().put("expected_on", date(due)).finish())
      @orders[at].due = due
    }
    :fit(pick, spot) => if @pick(pick) is some(at) {
      ModelOrder { id, kind, state, .. } = @orders[at]
      if @fill(spot, kind, install(id, spot), state is :delivered) {
        @orders[at].state = :installed
      }
    }
    :mend(kind, spot) => _ = @fill(spot, kind, repair(spot, kind), true)
    :set_aside(pick, chain) => if @pick(pick) is some(at) {
      @set_aside(at, @chains.keys()[chain % @chains.size])
    }
    :put_back(pick) => if @pick(pick) is some(at) {
      expect release(@orders[at].id).status() == 200
      @orders[at].reserved_for = none
    }
    :book(car, offset, days) => {
      leaves = @today() + offset
      id = created(new_trip(car, date(leaves), date(leaves + days)))
      @trips.push(ModelTrip { id, car, leaves, returns: leaves + days })
    }
    :unbook(pick) => if not @trips.is_empty() {
      trip = @trips.remove(pick % @trips.size)
      expect manager().delete("/trips/{trip.id}").status() == 204
    }
    :allow(car, may_lend) => {
      patch("/vehicles/{car}", json.object().put("may_lend", may_lend).finish())
      @may_lend[car] = may_lend
    }
    :set_lead(kind, days) => {
      patch("/parts/{kind}", json.object().put("lead_days", days).finish())
      @lead_days[kind] = days
    }
    :correct(spot, fitting, removal, installation) => @correct(spot, fitting, removal, installation)
    // This is the next noon or midnight. At midnight in Tanzania, it's still yesterday in UTC.
    :half_day => @pass_hours(12 - @hours % 12)
    :wait_until(hour) => @pass_hours(24 - (@hours - hour).floor_mod(24))
    :crash => {
      kill()
      start([])
    }
  }

  @take_up_orders()
  open = @open_chains()
  for edit order in @orders {
    if not order.is_waiting() or not open.any(chain => chain == order.reserved_for) {
      order.reserved_for = none
    }
  }
}

// ## What they see
fn fetch(path: Str) -> json.Doc {
  reply = manager().get(path)
  expect reply.status() == 200
  json.parse(reply.body)
}

fn spot_at(item: json.Node, name: Str) -> Int? { item.at(name).at("position_id").opt_int() }

fn Model.compare_gaps(self) {
  (chains, order_of) = (@by_urgency(), @directed())
  listed = fetch("/gaps")
  expect listed.at("items").items().map(gap => gap.at("chain_id").int()) == chains
  for at, chain in chains {
    shown = listed.at("items").item(at)
    expect spot_at(shown, "at") == @end_of(chain)
    expect shown.at("due_out_on").opt_text() == @leaves(@end_of(chain)).map(day => date(day))
    expect shown.at("order").at("id").opt_int() == order_of.get(chain)
    expect shown.at("ready_by").opt_text() == @ready_by(chain, order_of).map(day => date(day))
    if @orders.first_where(each => each.id == order_of.get(chain)) is some(order) {
      expect shown.at("order").at("expected_on").text() == date(order.due)
      expect shown.at("order").at("is_overdue").bool() == @is_overdue(order)
    }
  }

  on_time = @orders.filter(order => not @is_overdue(order)).map(order => order.id)
  uncovered = chains.filter(chain => order_of.get(chain) is not some(id) or not on_time.has(id))
  expect fetch("/gaps?nothing_on_order=true")
      .at("items")
      .items()
      .map(gap => (gap.at("chain_id").int(), gap.at("order").at("id").opt_int()))
    == uncovered.map(chain => (chain, order_of.get(chain)))
}

fn Model.compare_departures(self) {
  (trips, order_of) = (@trips_not_over().sorted_by(trip => trip.leaves), @directed())
  listed = fetch("/departures?limit=100")
  expect listed.at("items").items().map(trip => trip.at("id").int()) == trips.map(trip => trip.id)
  for at, trip in trips {
    shown = listed.at("items").item(at)
    expect shown.at("vehicle").text() == "Car {trip.car}"
    expect shown.at("outlook").text() == @outlook(trip, order_of)
    expect shown.at("late_chain_ids").items().map(id => id.int())
      == @open_chains().filter(chain => @is_late(chain, trip, order_of))
  }

  expect fetch("/departures?limit=100&at_risk=true")
      .at("items")
      .items()
      .map(trip => trip.at("id").int())
    == trips.filter(trip => @outlook(trip, order_of) == "at_risk").map(trip => trip.id)
}

// Does as the server advises, on a copy of the model, and checks that no harm comes of it. This
// knows nothing of how donors are chosen.
fn Model.follow_advice(self, chain: Int, shown: json.Node) {
  spot = shown.at("at").at("position_id").int()
  after = @after_loan(chain, spot, with_order: shown.at("needs_order").bool())
  order_of = after.directed()
  expect after.ready_by(chain, order_of) is some(day)
    and date(day) <= shown.at("replaced_by").text()

  // The donor keeps a next trip that was in time, unless another car takes one of its parts.
  (car, before) = (@spots[spot].car, @directed())
  trip = @next_trip(car) else return
  if @outlook(trip, before) != "at_risk" and after.outlook(trip, order_of) == "at_risk" {
    expect before.any((had, order) => {
      @car_of(had) == car
        and order_of.any((has, same) => same == order and after.car_of(has) != car)
    })
  }
}

fn Model.compare_donors(self, chain: Int) {
  (donors, listed) = (@donors(chain), fetch("/chains/{chain}/donors"))
  for shown in listed.at("items").items() { @follow_advice(chain, shown) }
  expect listed.at("items").items().map(donor => donor.at("at").at("position_id").int())
    == donors.map(donor => donor.spot)
  for at, donor in donors {
    shown = listed.at("items").item(at)
    expect shown.at("part_id").int() == @spots[donor.spot].holds
    expect shown.at("due_out_on").opt_text() == @leaves(donor.spot).map(day => date(day))
    expect shown.at("replaced_by").text() == date(donor.replaced_by)
    expect shown.at("needs_order").bool() == donor.needs_order
    expect shown.at("already_grounded").bool() == donor.is_grounded
  }
}

fn Model.compare_offers(self, chain: Int) {
  (offers, listed) = (@offers(chain), fetch("/chains/{chain}/reservable"))
  shown = listed.at("items")
    .items()
    .map(
      item => (
        item.at("order").at("id").int(),
        item.at("ready_by").text(),
        item.at("costs").items().map(id => id.int()),
      )
    )
  expect shown
    == offers.first_items(10).map(offer => (offer.order, date(offer.ready_by), offer.costs))
}

fn Model.compare_order(self, order: ModelOrder, shown: json.Node) {
  (open, order_of) = (@open_chains(), @directed())
  followed = open.first_where(chain => order.is_waiting() and chain == order.chain)
  served = open.first_where(chain => order_of.get(chain) == order.id)
  expect shown.at("id").int() == order.id and shown.at("status").text() == order.state.name
  expect shown.at("expected_on").text() == date(order.due)
  expect shown.at("chain_id").opt_int() == order.chain
  expect shown.at("reserved_for").opt_int() == order.reserved_for
  expect spot_at(shown, "names") == order.names
  expect spot_at(shown, "points_at") == followed.map(chain => @end_of(chain))
  expect spot_at(shown, "goes_to") == served.map(chain => @end_of(chain))
}

fn Model.compare(self) {
  expect @open_chains().map(chain => @end_of(chain)).sorted()
    == @spots.keys().filter(spot => @spots[spot].holds is none)
  @compare_gaps()
  @compare_departures()
  for chain in @open_chains() {
    @compare_donors(chain)
    @compare_offers(chain)
  }

  for order in @orders {
    if order.is_waiting() { @compare_order(order, fetch("/orders/{order.id}").root()) }
  }
}

// Nothing leaves the log, so it's enough to read it at the end.
fn Model.compare_log(self) {
  listed = fetch("/orders?limit=100")
  for at, order in @orders { @compare_order(order, listed.at("items").item(at)) }
  for id, chain in @chains {
    trail = fetch("/chains/{id}")
    links = trail.at("borrowings")
      .items()
      .map(link => (spot_at(link, "to"), link.at("part_id").int(), spot_at(link, "from")))
    expect links == List.filled_by(
      chain.lent.size,
      at => (some(chain.spots[at]), chain.lent[at], some(chain.spots[at + 1])),
    )
    expect spot_at(trail.root(), "ends_at") == @end_of(id)
    expect trail.at("closed_by").at("part_id").opt_int() == chain.closed_by
  }
}

type Actions = List<Action> where it.size <= 16

test "the server agrees with a plain model of the workshop" (first: Spot, actions: Actions) {
  set_time_limit(5m)
  with_server(() => {
    var model = new_workshop()
    model.act(:break_down(first))
    for action in actions {
      model.act(action)
      model.compare()
    }

    model.compare_log()
  })
}

// ## Long runs
// Most generated borrowings and installations are refused. This mostly picks ones that can happen,
// so that chains cross, and gaps compete for parts.
fn Model.likely_action(self, edit rng: random.Rng) -> Action {
  (car, spot, kind) = (rng.between(1, 4), rng.between(1, 6), rng.between(1, 2))
  (offset, days, pick) = (rng.between(-1, 9), rng.below(5), rng.below(100))
  open = @open_chains()
  gap = rng.choice(open.map(chain => @end_of(chain))) else return :break_down(spot)
  donors = @spots.keys().filter(id => @spots[id].holds is some(held) and @fits(held, gap))
  visited = open.flat_map(chain => @chains[chain].spots)
  match rng.below(32) {
    0..=3 => if open.size < 4 { :break_down(spot) } else { :mend(kind, gap) }
    4..=8 => :lend(rng.choice(donors) else spot, gap)
    9..=12 => :order(kind, rng.choice(visited) else spot, offset)
    13 => :order(kind, spot, none)
    14 => :order(kind, none, offset)
    15..=16 => :arrive(@some_order(edit rng, :on_order) else pick)
    17..=18 => :cancel(@some_order(edit rng, :on_order) else pick)
    19 => :slip(@some_order(edit rng, :on_order) else pick, offset)
    20..=21 => :fit(@some_order(edit rng, :delivered) else pick, gap)
    22..=24 => :book(car, offset, days)
    25..=26 => :half_day
    27..=28 => :wait_until(rng.between(8, 23))
    29 => :correct(
      spot,
      if rng.chance(0.5) { :both } else { :only(kind) },
      Work.all[rng.below(Work.all.size)],
      Work.all[rng.below(Work.all.size)],
    )
    else => match rng.below(5) {
      0 => :mend(kind, gap)
      1 => :unbook(pick)
      2 => :allow(car, rng.chance(0.5))
      3 => :set_lead(kind, days)
      else => :crash
    }
  }
}

fn Model.some_order(self, edit rng: random.Rng, state: State) -> Int? {
  rng.choice(List.filled_by(@orders.size, at => at).filter(at => @orders[at].state == state))
}

fn run_busy_week(seed: u64) {
  with_server(() => {
    var model = new_workshop(), rng = random.new(seed)
    for _ in 0..100 {
      action = model.likely_action(edit rng)
      model.act(action)
      model.compare()
    }

    model.compare_log()
  })
}

// The seeds are fixed, so a plain `stet test` tries as many as the gate does.
test "the server agrees with the model through busy weeks" {
  set_time_limit(5m)
  run_busy_week(u64(each(0..8)))
}

// A busy week seldom has enough on the shelf for spares to be rearranged.
test "the server agrees with the model as gaps compete for a stocked shelf" {
  set_time_limit(5m)
  var rng = random.new(u64(each(0..8)))
  with_server(() => {
    var model = new_workshop()
    for at in 0..4 {
      model.act(:order(1 + at % 2, none, rng.between(-1, 9)))
      model.act(:arrive(at))
    }

    // The spots that take either part fail first.
    for spot in [2, 3, 1, 4, 5] {
      model.act(:break_down(spot))
      model.compare()
    }

    for _ in 0..15 {
      action = model.likely_action(edit rng)
      model.act(action)
      model.compare()
    }
  })
}

// Here most cars have a gap and a trip or two, and there are too few early orders to go round.
test "the server agrees with the model as a manager moves parts between trips" {
  set_time_limit(5m)
  var rng = random.new(u64(each(0..8)))
  with_server(() => {
    var model = new_workshop()
    for spot in [2, 1, 4, 5, 6] {
      model.act(:break_down(spot))
      model.act(:book(model.spots[spot].car, rng.between(2, 9), rng.below(3)))
      model.act(:order(rng.choice(model.spots[spot].fits) else 1, spot, rng.between(-1, 9)))
    }

    for _ in 0..30 {
      (pick, kind) = (rng.below(100), rng.between(1, 2))
      action: Action = match rng.below(10) {
        0..=3 => :set_aside(pick, rng.below(100))
        4 => :put_back(pick)
        5 => :order(kind, none, rng.between(-1, 5))
        6 => :arrive(pick)
        else => model.likely_action(edit rng)
      }

      model.act(action)
      model.compare()
    }

    model.compare_log()
  })
}

// Here chains cross often, and leave their slow orders behind for other gaps to take.
test "the server agrees with the model as gaps move from car to car" {
  set_time_limit(5m)
  var rng = random.new(u64(each(0..8)))
  with_server(() => {
    var model = new_workshop()
    for spot in [2, 5] { model.act(:break_down(spot)) }
    model.act(:order(rng.between(1, 2), 5, rng.between(7, 9)))
    for _ in 0..30 {
      gap = model.end_of(rng.between(1, 2))
      donors = model.spots.keys()
        .filter(id => model.spots[id].holds is some(held) and model.fits(held, gap))
      model.act(:lend(rng.choice(donors) else gap, gap))
      model.compare()
    }
  })
}

// Here the cars that have two spots each have a gap and a trip, and depend on orders for stock.
test "the server agrees with the model as cars that are waiting for spares are asked to lend" {
  set_time_limit(5m)
  var rng = random.new(u64(each(0..8)))
  with_server(() => {
    var model = new_workshop()
    for spot in [5, 1, 2] { model.act(:break_down(spot)) }
    for car in [1, 2] { model.act(:book(car, rng.between(6, 9), rng.below(3))) }
    for _ in 0..15 {
      (pick, kind) = (rng.below(100), rng.between(1, 2))
      action: Action = match rng.below(10) {
        0..=3 => :order(kind, if rng.chance(0.3) { 5 } else { none }, rng.between(-1, 5))
        4..=5 => :arrive(pick)
        6 => :set_aside(pick, rng.below(100))
        else => model.likely_action(edit rng)
      }

      model.act(action)
      model.compare()
    }
  })
}
