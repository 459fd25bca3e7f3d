// Plays generated days at the workshop on both the server and the model, and compares the two after
// each action.
import keys
import random { Rng }
import server/scenarios
import ./model { Model, Spot, State }
import ./model_actions { Action, Work, act, set_up }
import ./model_checks { compare, compare_log }
import ./workshop { fake_keys, with_server }

with scenarios, Keys, keys.KeyChecks = fake_keys()

type Actions = List<Action> where it.size <= 16

test "the server agrees with a plain model of the workshop" (first: Spot, actions: Actions) {
  set_time_limit(5m)
  with_server(() => {
    var model = set_up()
    act(edit model, :break_down(first))
    for action in actions {
      act(edit model, action)
      compare(model)
    }

    compare_log(model)
  })
}

// ## Long runs
// Plays the opening, and then this many more actions. The seeds are fixed, so a plain `stet test`
// tries as many as the gate does.
fn long_run(
  count: Int,
  opening: fn(Model, edit Rng) -> List<Action>,
  next: fn(Model, edit Rng) -> Action,
) {
  var rng = random.new(u64(each(0..8)))
  with_server(() => {
    var model = set_up()
    first = opening(model, edit rng)
    for at in 0..first.size + count {
      action = first.get(at) else next(model, edit rng)
      act(edit model, action)
      compare(model)
    }

    compare_log(model)
  })
}

// Most generated borrowings and installations are refused. This mostly picks ones that can happen,
// so that chains cross, and gaps compete for parts.
fn Model.likely_action(self, edit rng: Rng) -> Action {
  (car, spot, kind) = (rng.between(1, 4), rng.between(1, 6), rng.between(1, 2))
  (offset, days, pick) = (rng.between(-1, 9), rng.below(5), rng.below(100))
  open = @open_chains()
  gap = rng.choice(open.map(chain => @end_of(chain))) else return :break_down(spot)
  visited = open.flat_map(chain => @chains[chain].spots)
  match rng.below(32) {
    0..=3 => if open.size < 4 { :break_down(spot) } else { :mend(kind, gap) }
    4..=8 => :lend(rng.choice(@lenders_to(gap)) else spot, gap)
    9..=12 => :order(kind, rng.choice(visited) else spot, offset)
    13 => :order(kind, spot, none)
    14 => :order(kind, none, offset)
    15..=16 => :arrive(@some_order(edit rng, :on_order) else pick)
    17..=18 => :cancel(@some_order(edit rng, :on_order) else pick)
    19 => :slip(@some_order(edit rng, :on_order) else pick, offset)
    20..=21 => :fit(@some_order(edit rng, :delivered) else pick, gap)
    22..=24 => :book(car, offset, days)
    25..=26 => :half_day
    27..=28 => :wait_until(rng.between(8, 23))
    29 => :correct(
      spot,
      if rng.chance(0.5) { :both } else { :only(kind) },
      Work.all[rng.below(Work.all.size)],
      Work.all[rng.below(Work.all.size)],
    )
    else => match rng.below(5) {
      0 => :mend(kind, gap)
      1 => :unbook(pick)
      2 => :allow(car, rng.chance(0.5))
      3 => :set_lead(kind, days)
      else => :crash
    }
  }
}

fn Model.some_order(self, edit rng: Rng, state: State) -> Int? {
  rng.choice(List.filled_by(@orders.size, at => at).filter(at => @orders[at].state == state))
}

fn Model.lenders_to(self, gap: Int) -> List<Int> { @spots.keys().filter(id => @can_lend(id, gap)) }

test "the server agrees with the model through busy weeks" {
  set_time_limit(5m)
  long_run(100, (_, _) => [], (model, rng) => model.likely_action(edit rng))
}

// A busy week seldom has enough on the shelf for spares to be rearranged.
test "the server agrees with the model as gaps compete for a stocked shelf" {
  set_time_limit(5m)
  long_run(15, (_, rng) => stock_shelf(edit rng), (model, rng) => model.likely_action(edit rng))
}

fn stock_shelf(edit rng: Rng) -> List<Action> {
  var actions = List<Action>()
  for at in 0..4 {
    actions += [:order(1 + at % 2, none, rng.between(-1, 9)), :arrive(at)]
  }

  // The spots that take either part fail first.
  actions + break_down([2, 3, 1, 4, 5])
}

fn break_down(spots: [Spot]) -> List<Action> { spots.map(spot => Action.break_down(spot)) }

// Here most cars have a gap and a trip or two, and there are too few early orders to go round.
test "the server agrees with the model as a manager moves parts between trips" {
  set_time_limit(5m)
  long_run(30, book_broken_cars, move_parts)
}

fn book_broken_cars(model: Model, edit rng: Rng) -> List<Action> {
  var actions = List<Action>()
  for spot in [2, 1, 4, 5, 6] {
    actions += [
      :break_down(spot),
      :book(model.spots[spot].car, rng.between(2, 9), rng.below(3)),
      :order(rng.choice(model.spots[spot].fits) else 1, spot, rng.between(-1, 9)),
    ]
  }

  actions
}

fn move_parts(model: Model, edit rng: Rng) -> Action {
  (pick, kind) = (rng.below(100), rng.between(1, 2))
  match rng.below(10) {
    0..=3 => :set_aside(pick, rng.below(100))
    4 => :put_back(pick)
    5 => :order(kind, none, rng.between(-1, 5))
    6 => :arrive(pick)
    else => model.likely_action(edit rng)
  }
}

// Here chains cross often, and leave their slow orders behind for other gaps to take.
test "the server agrees with the model as gaps move from car to car" {
  set_time_limit(5m)
  long_run(30, (_, rng) => order_for_one_of_two_gaps(edit rng), move_a_gap)
}

fn order_for_one_of_two_gaps(edit rng: Rng) -> List<Action> {
  break_down([2, 5]) + [Action.order(rng.between(1, 2), 5, rng.between(7, 9))]
}

fn move_a_gap(model: Model, edit rng: Rng) -> Action {
  gap = model.end_of(rng.between(1, 2))
  :lend(rng.choice(model.lenders_to(gap)) else gap, gap)
}

// Here the cars that have two spots each have a gap and a trip, and depend on orders for stock.
test "the server agrees with the model as cars that are waiting for spares are asked to lend" {
  set_time_limit(5m)
  long_run(15, (_, rng) => book_cars_with_two_spots(edit rng), supply_spares)
}

fn book_cars_with_two_spots(edit rng: Rng) -> List<Action> {
  var actions = break_down([5, 1, 2])
  for car in [1, 2] { actions.push(:book(car, rng.between(6, 9), rng.below(3))) }
  actions
}

fn supply_spares(model: Model, edit rng: Rng) -> Action {
  (pick, kind) = (rng.below(100), rng.between(1, 2))
  match rng.below(10) {
    0..=3 => :order(kind, if rng.chance(0.3) { 5 } else { none }, rng.between(-1, 5))
    4..=5 => :arrive(pick)
    6 => :set_aside(pick, rng.below(100))
    else => model.likely_action(edit rng)
  }
}
