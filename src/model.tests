// A plain model of the workshop, which is written from SPEC.md, NOTES.md and README.md. It calls
// neither the server nor any of its code. Its sections have the titles of those in NOTES.md.
//
// model_actions.tests does the same things to the model and the server, model_checks.tests compares
// their answers, and model_runs.tests has the tests.

// ## The workshop
pub type Car = Int where 1 <= it <= 4
pub type Spot = Int where 1 <= it <= 6
pub type Kind = Int where 1 <= it <= 2

pub data ModelSpot { car: Car, fits: List<Int>, holds: Int?, removal: Int, install: Int }

// Days are counted from the first, which is March 1.
pub data ModelTrip { id: Int, car: Car, leaves: Int, returns: Int }

pub data ModelChain {
  spots: List<Int>,  // where its gap has been
  lent: List<Int> = [],
  closed_by: Int? = none,
}

pub type State = on_order | delivered | installed | canceled

pub data ModelOrder {
  id: Int,
  kind: Int,
  chain: Int?,
  names: Int?,
  due: Int,
  state: State = :on_order,
  reserved_for: Int? = none,
}

pub data Model {
  spots: Map<Int, ModelSpot>,
  lead_days: Map<Int, Int>,
  may_lend: Map<Int, Bool>,
  chains: Map<Int, ModelChain> = Map(),
  orders: List<ModelOrder> = [],
  trips: List<ModelTrip> = [],
  hours: Int = 12,  // since the first day began in Tanzania

  // Each chain's order, as the server shows it. That settles just what the rules leave open, which
  // is who gets which spare when they have to be rearranged.
  shown_orders: Map<Int, Int> = Map(),
}

// Two cars have two positions each. Fitting isn't transitive, and some jobs take over a day.
pub fn new_workshop() -> Model {
  Model {
    spots: Map.of_pairs([
      (1, ModelSpot { car: 1, fits: [1], holds: 1, removal: 60, install: 90 }),
      (2, ModelSpot { car: 2, fits: [1, 2], holds: 1, removal: 1000, install: 90 }),
      (3, ModelSpot { car: 2, fits: [1, 2], holds: 2, removal: 60, install: 481 }),
      (4, ModelSpot { car: 3, fits: [2], holds: 2, removal: 480, install: 480 }),
      (5, ModelSpot { car: 4, fits: [1, 2], holds: 1, removal: 60, install: 1000 }),
      (6, ModelSpot { car: 1, fits: [1, 2], holds: 2, removal: 30, install: 90 }),
    ]),
    lead_days: Map.of_pairs([(1, 6), (2, 3)]),
    may_lend: Map.of_pairs([(1, true), (2, true), (3, true), (4, true)]),
  }
}

fn Model.fits(self, kind: Int, spot: Int) -> Bool { @spots[spot].fits.has(kind) }

// The oldest is first.
pub fn Model.open_chains(self) -> List<Int> {
  @chains.keys().filter(chain => @chains[chain].closed_by is none)
}

pub fn Model.end_of(self, chain: Int) -> Int {
  @chains[chain].spots.last() else panic("a chain begins with its failure")
}

pub fn Model.car_of(self, chain: Int) -> Car { @spots[@end_of(chain)].car }

pub fn Model.chain_at(self, spot: Int?) -> Int? {
  @open_chains().first_where(chain => @end_of(chain) == spot)
}

// ## Days and work
pub fn Model.today(self) -> Int { @hours / 24 }

// The workshop closes at 17:00. The clock is always just past the hour, so its first minute isn't
// whole.
fn Model.working_minutes_on(self, day: Int) -> Int {
  ((day * 24 + 17 - @hours) * 60 - 1).clamp(0, 8 * 60)
}

// For sorting, this is later than any trip.
const no_trip = 1_000_000

pub fn Model.leaves(self, spot: Int) -> Int? {
  @trips
    .filter(trip => trip.car == @spots[spot].car and trip.returns >= @today())
    .map(trip => trip.leaves)
    .min()
}

// The first to have been booked is first.
pub fn Model.trips_not_over(self) -> List<ModelTrip> {
  @trips.filter(trip => trip.returns >= @today())
}

pub fn Model.next_trip(self, car: Car) -> ModelTrip? {
  @trips_not_over().filter(trip => trip.car == car).min_by(trip => trip.leaves)
}

// Plays out the installation of a chain's part a day at a time.
pub fn Model.ready_by(self, chain: Int, order_of: Map<Int, Int>) -> Int? {
  order = try @orders.first_where(each => each.id == order_of.get(chain))
  if @is_overdue(order) { return none }
  var to_install = @spots[@end_of(chain)].install, day = @today()
  loop {
    if order.state is :delivered or order.due < day { to_install -= @working_minutes_on(day) }
    if to_install <= 0 { return day }
    day += 1
  }
}

pub fn Model.is_late(self, chain: Int, trip: ModelTrip, order_of: Map<Int, Int>) -> Bool {
  @spots[@end_of(chain)].car == trip.car
    and not (@ready_by(chain, order_of) is some(day) and day < trip.leaves)
}

pub fn Model.outlook(self, trip: ModelTrip, order_of: Map<Int, Int>) -> Text {
  if not @spots.any((_, spot) => spot.car == trip.car and spot.holds is none) { return "ready" }
  if @open_chains().any(chain => @is_late(chain, trip, order_of)) { "at_risk" } else { "in_time" }
}

// ## The mechanics' log
pub fn Model.open_chain(edit self, chain: Int, spot: Int) {
  @spots[spot].holds = none
  @chains[chain] = ModelChain { spots: [spot] }
}

pub fn Model.can_fill(self, spot: Int, kind: Int) -> Bool {
  @spots[spot].holds is none and @fits(kind, spot)
}

pub fn Model.can_lend(self, from: Int, to: Int) -> Bool {
  @spots[from].holds is some(held) and @can_fill(to, held)
}

pub fn Model.move_gap(edit self, chain: Int, to: Int) {
  kind = @spots[to].holds.take() else panic("the donor has a part")
  filled = @end_of(chain)
  @spots[filled].holds = kind
  @chains[chain].spots.push(to)
  @chains[chain].lent.push(kind)
}

pub fn Model.close_chain(edit self, chain: Int, kind: Int) {
  filled = @end_of(chain)
  @spots[filled].holds = kind
  @chains[chain].closed_by = kind
}

// ## Orders
pub fn ModelOrder.is_waiting(self) -> Bool { @state is :on_order | :delivered }

pub fn Model.is_overdue(self, order: ModelOrder) -> Bool {
  order.state is :on_order and order.due < @today()
}

// Its part has to fit the spot that it names, or its chain's gap.
pub fn Model.can_order(self, kind: Int, names: Int?) -> Bool {
  spot = names else return true
  @fits(kind, spot) or (@chain_for(kind, spot) is some(chain) and @fits(kind, @end_of(chain)))
}

// With no number of days, it's expected after its part's lead time.
pub fn Model.add_order(edit self, id: Int, kind: Int, names: Int?, days: Int?) {
  chain = if names is some(spot) { @chain_for(kind, spot) } else { none }
  due = @today() + (days else @lead_days[kind])
  @orders.push(ModelOrder { id, kind, chain, names, due })
}

fn prefer(edit chains: List<Int>, is_better: fn(Int) -> Bool) {
  if chains.any(chain => is_better(chain)) { chains.retain(chain => is_better(chain)) }
}

fn Model.chain_for(self, kind: Int, spot: Int) -> Int? {
  var chains = @open_chains().filter(chain => @chains[chain].spots.has(spot))
  prefer(edit chains, chain => @fits(kind, @end_of(chain)))
  prefer(edit chains, chain => @own_orders(chain, @end_of(chain)).is_empty())
  prefer(edit chains, chain => @end_of(chain) == spot)
  chains.first()
}

// However a position came to be empty, the orders that were waiting for that join its chain.
pub fn Model.take_up_orders(edit self) {
  for at in 0..@orders.size {
    if @orders[at].is_waiting() and @orders[at].chain is none {
      @orders[at].chain = @chain_at(@orders[at].names)
    }
  }
}

// ## Directing parts
fn ModelOrder.is_own(self, chain: Int) -> Bool {
  if @reserved_for is none { @chain == chain } else { @reserved_for == chain }
}

// Returns the chain's orders that fit a spot, and whose parts are here or can still be expected.
fn Model.own_orders(self, chain: Int, spot: Int) -> List<ModelOrder> {
  @orders
    .filter(order => order.is_waiting() and not @is_overdue(order))
    .filter(order => order.is_own(chain) and @fits(order.kind, spot))
}

pub fn Model.by_urgency(self) -> List<Int> {
  @open_chains().sorted_by(chain => @leaves(@end_of(chain)) else no_trip)
}

// Returns each chain's order.
pub fn Model.directed(self) -> Map<Int, Int> {
  var order_of = Map<Int, Int>()
  @hand_out(edit order_of, (order, chain) => order.state is :delivered and order.is_own(chain))
  @share_shelf(edit order_of)
  @hand_out(edit order_of, (order, _) => order.state is :on_order)
  order_of
}

// Adds to each chain's order. It ranks every pair of a gap and a part that's offered to it, and
// takes the best first.
fn Model.hand_out(self, edit order_of: Map<Int, Int>, is_offered: fn(ModelOrder, Int) -> Bool) {
  var pairs = List<(List<Int>, Int, Int)>()
  for urgency, chain in @by_urgency() {
    for order in @orders {
      if not is_offered(order, chain) or not @fits(order.kind, @end_of(chain)) { continue }
      drawbacks = [@is_overdue(order), not order.is_own(chain)].map(has_it => Int(has_it))
      pairs.push((drawbacks + [order.due, order.id, urgency], chain, order.id))
    }
  }

  for (_, chain, order) in pairs.sorted() {
    if not order_of.has(chain) and not order_of.values().has(order) { order_of[chain] = order }
  }
}

fn Model.share_shelf(self, edit order_of: Map<Int, Int>) {
  spares =
    @orders.filter(order => order.state is :delivered and not order_of.values().has(order.id))
  var served = List<Int>()
  for chain in @by_urgency() {
    if not order_of.has(chain) and @can_serve(served + [chain], spares) { served.push(chain) }
  }

  @hand_out(edit order_of, (order, chain) => order.state is :delivered and served.has(chain))
  if served.all(chain => order_of.has(chain)) { return }

  // Any arrangement that serves them all will do, so the server's is taken if it's one of those.
  var left = copy spares
  for at, chain in served {
    possible = left
      .filter(spare => {
        @fits(spare.kind, @end_of(chain))
          and @can_serve(served[at + 1..], left.filter(other => other.id != spare.id))
      })
      .map(spare => spare.id)
    order_of[chain] = possible.first_where(id => id == @shown_orders.get(chain)) else possible[0]
    left.retain(spare => spare.id != order_of[chain])
  }
}

// Tries every way to give each of these chains one of the spares.
fn Model.can_serve(self, chains: [Int], spares: [ModelOrder]) -> Bool {
  chain = chains.first() else return true
  spares.any(spare => {
    @fits(spare.kind, @end_of(chain))
      and @can_serve(chains[1..], spares.filter(other => other.id != spare.id))
  })
}

// ## Donors
pub data ModelDonor { spot: Int, replaced_by: Int, needs_order: Bool, is_grounded: Bool }

pub fn Model.donors(self, chain: Int) -> List<ModelDonor> {
  gap = @spots[@end_of(chain)]
  var donors = List<ModelDonor>()
  for id, spot in @spots {
    if spot.car == gap.car or not @may_lend[spot.car] { continue }
    if spot.holds is not some(kind) or not gap.fits.has(kind) { continue }
    donor = @loan(chain, id)
    if donor.needs_order and @could_miss_order(chain, id) { continue }
    if @could_take_spare(id) { continue }
    if donor.replaced_by < (@leaves(id) else no_trip) { donors.push(donor) }
  }

  donors.sort_by(donor => (-(@leaves(donor.spot) else no_trip), @spots[donor.spot].removal))
  donors.filter(donor => donor.is_grounded) + donors.filter(donor => not donor.is_grounded)
}

// Plays out the loan a day at a time. It can count on whichever orders the chain then has, unless
// they're promised to other gaps now.
fn Model.loan(self, chain: Int, spot: Int) -> ModelDonor {
  promised = @promised_to_others(chain)
  coming = @after_loan(chain, spot, with_order: false)
    .own_orders(chain, spot)
    .filter(order => not promised.has(order.id))
  var to_remove = @spots[spot].removal, to_install = @spots[spot].install
  var day = @today(), has_part = false
  loop {
    minutes = @working_minutes_on(day)
    if to_remove > 0 { to_remove -= minutes } else if has_part { to_install -= minutes }
    if to_install <= 0 {
      is_grounded = @is_grounded_until(spot, day)
      return ModelDonor { spot, replaced_by: day, needs_order: coming.is_empty(), is_grounded }
    }

    has_part = if coming.is_empty() {
      @spots[spot].fits.any(kind => @today() + @lead_days[kind] <= day)
    } else {
      coming.any(order => order.state is :delivered or order.due <= day)
    }

    day += 1
  }
}

// Supposes that a spot lends its part to a chain's gap, and that its quickest part may be ordered.
pub fn Model.after_loan(self, chain: Int, spot: Int, with_order: Bool) -> Model {
  var supposed = Model { ..copy self, shown_orders: Map() }
  supposed.move_gap(chain, to: spot)
  supposed.take_up_orders()
  if with_order {
    kind = @spots[spot].fits.min_by(each => @lead_days[each]) else panic("some part fits")
    supposed.add_order(id: (@orders.last()?.id else 0) + 1, kind: kind, names: spot, days: none)
  }

  supposed
}

fn Model.promised_to_others(self, chain: Int) -> List<Int> {
  @directed().filter_map((taker, order) => if taker == chain { none } else { order })
}

// Returns whether a spot's car has a gap that's known to last until a day, or longer.
fn Model.is_grounded_until(self, spot: Int, day: Int) -> Bool {
  order_of = @directed()
  @open_chains()
    .filter(chain => @spots[@end_of(chain)].car == @spots[spot].car)
    .any(chain => @ready_by(chain, order_of) is some(ready) and ready >= day)
}

// Returns whether another chain could take a new order for a spot, once that had lent its part.
fn Model.could_miss_order(self, chain: Int, spot: Int) -> Bool {
  promised = @promised_to_others(chain)
  @open_chains().any(other => other != chain and @chains[other].spots.has(spot))
    and @own_orders(chain, spot).any(order => promised.has(order.id))
}

// Returns whether a spot fits a spare that its car's next trip depends on.
fn Model.could_take_spare(self, spot: Int) -> Bool {
  (car, order_of) = (@spots[spot].car, @directed())
  @next_trip(car) is some(trip)
    and @outlook(trip, order_of) == "in_time"
    and order_of.any((chain, id) => {
      @car_of(chain) == car
        and @orders.any(
          order => order.id == id and not order.is_own(chain) and @fits(order.kind, spot)
        )
    })
}

// ## Reservations
pub type Refusal = wrong_status | closed | does_not_fit | costs_a_trip(Car)

pub fn Model.reservation_refusal(self, order: ModelOrder, chain: Int) -> Refusal? {
  if not order.is_waiting() { return :wrong_status }
  if not @open_chains().has(chain) { return :closed }
  if not @fits(order.kind, @end_of(chain)) { return :does_not_fit }
  first_lost = try @trips_lost_in(@supposing(order.id, chain)).first()
  :costs_a_trip(first_lost.car)
}

fn Model.supposing(self, order_id: Int, chain: Int) -> Model {
  var supposed = Model { ..copy self, shown_orders: Map() }
  for edit order in supposed.orders {
    if order.id == order_id { order.reserved_for = chain }
  }

  supposed
}

fn Model.trips_lost_in(self, supposed: Model) -> List<ModelTrip> {
  (before, after) = (@directed(), supposed.directed())
  @trips_not_over().filter(
    trip => @outlook(trip, before) == "in_time" and supposed.outlook(trip, after) == "at_risk"
  )
}

// A reservation lasts only while its order waits and its chain is open.
pub fn Model.end_reservations(edit self) {
  open = @open_chains()
  for edit order in @orders {
    if not order.is_waiting() or not open.any(chain => chain == order.reserved_for) {
      order.reserved_for = none
    }
  }
}

pub data ModelOffer { order: Int, ready_by: Int, costs: List<Int> }

// Tries reserving each order, and looks at what comes of it.
pub fn Model.offers(self, chain: Int) -> List<ModelOffer> {
  order_of = @directed()
  var offers = List<ModelOffer>()
  for order in @orders {
    if not order.is_waiting() or @is_overdue(order) or not @fits(order.kind, @end_of(chain)) {
      continue
    }

    supposed = @supposing(order.id, chain)
    after = supposed.directed()
    helps = @trips_not_over()
      .any(trip => @is_late(chain, trip, order_of) and not supposed.is_late(chain, trip, after))
    if not helps { continue }
    offers.push(ModelOffer {
      order: order.id,
      ready_by: supposed.ready_by(chain, after) else panic("it's no longer late"),
      costs: @trips_lost_in(supposed).map(trip => trip.id),
    })
  }

  unused = offers.filter(offer => not order_of.values().has(offer.order))
  unused.sorted_by(offer => offer.ready_by) + @by_urgency()
    .reversed()
    .flat_map(taker => offers.filter(offer => order_of.get(taker) == offer.order))
}
