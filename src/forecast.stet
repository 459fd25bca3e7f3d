// Works out when each gap on the board will be filled, and so which trips are at risk.
import json { Json }
import time { DayNumber }
import ./access { ChainId, OrderId, PartId, VehicleId }
import ./board { Board }
import ./calendar { Day, Now, WorkMinutes }
import ./orders { Order }
import ./trips { Trip }

// Returns the day by whose end an order's part could be installed. An overdue one may never come.
fn ready_by(order: Order, install_minutes: WorkMinutes, now: Now) -> DayNumber? {
  claim every day: Int {
    can_install_by(order, install_minutes, now, day) == (result is some(first) and first <= day)
  }

  match order.stage(now.today) {
    :arrived => now.job_ends_on(install_minutes)
    :expected => calendar.job_ends_on(order.expected_on.day_number(), install_minutes)
    :overdue => none
  }
}

// The same for the part that's directed to one of the board's gaps, if any is.
pub fn gap_ready_by(board: Board, at: Size, now: Now) -> DayNumber? {
  claim every day: Int {
    is_ready_by(board, at, now, day) == (result is some(first) and first <= day)
  }

  ready_by(board.orders[try board.matching.supply_of[at]], board.gaps[at].install_minutes, now)
}

fn is_late(ready_on: DayNumber?, leaves_on: Day) -> Bool {
  ready_on is not some(day) or day >= leaves_on.day_number()
}

pub type Forecast {
  pub readonly board: Board,
  now: Now,
  slowest_gap: Map<VehicleId, Size>,  // of each vehicle that has any, the one that's ready last
}
  claim are_slowest(@slowest_gap, @board, @now, @board.gaps.size)

// Among the board's first gaps, no other on the same vehicle is ready later than one of these.
spec fn are_slowest(slowest_gap: Map<VehicleId, Size>, board: Board, now: Now, count: Int) -> Bool {
  0 <= count <= board.gaps.size
    and every vehicle_id, at in slowest_gap {
      at < count and board.gaps[at].vehicle_id == vehicle_id
    }
    and every at in 0..count {
      slowest_gap.get(board.gaps[at].vehicle_id) is some(slowest)
        and slowest < count
        and every day: Int {
          if is_ready_by(board, slowest, now, day) { is_ready_by(board, at, now, day) }
        }
    }
}

pub fn Forecast.of(take board: Board, now: Now) -> Forecast {
  claim identical(result.board, board) and result.now == now

  var slowest_gap = Map<VehicleId, Size>()
  for at, gap in board.gaps {
    invariant are_slowest(slowest_gap, board, now, at)

    if slowest_gap.get(gap.vehicle_id) is not some(slowest)
        or is_later(gap_ready_by(board, at, now), gap_ready_by(board, slowest, now)) {
      slowest_gap[gap.vehicle_id] = at
    }
  }

  Forecast { board, now, slowest_gap }
}

// Having no day is later than any day.
fn is_later(a: DayNumber?, b: DayNumber?) -> Bool {
  b is some(second) and (a is not some(first) or first > second)
}

pub type Outlook = ready | in_time | at_risk
pub Outlook is Json

pub fn Forecast.outlook(self, trip: Trip) -> Outlook {
  claim (result is :ready) == not has_gap(@board, trip)
  claim (result is :at_risk) == not can_leave(@board, @now, trip)

  // The harm: no vehicle is counted on while it waits for a part that it won't have in time.
  claim if result is not :at_risk {
    every at in 0..@board.gaps.size {
      if @board.gaps[at].vehicle_id == trip.vehicle_id {
        @board.matching.supply_of[at] is some(index)
          and @board.gaps[at].fits.has(@board.orders[index].part_id)
          and every other in 0..@board.gaps.size {
            other == at or @board.matching.supply_of[other] != index
          }
          and can_install_by(
            @board.orders[index],
            @board.gaps[at].install_minutes,
            @now,
            eve_of(trip),
          )
      }
    }
  }

  @outlook_on(trip.vehicle_id, trip.leaves_on)
}

// A vehicle's gaps can all be worked on at once, so only its slowest matters.
fn Forecast.outlook_on(self, vehicle_id: VehicleId, leaves_on: Day) -> Outlook {
  slowest = @slowest_gap.get(vehicle_id) else return :ready
  if is_late(gap_ready_by(@board, slowest, @now), leaves_on) { :at_risk } else { :in_time }
}

// Returns the part that one of the board's gaps is getting, if that's a spare and the next trip of
// its vehicle is in time. That trip then depends on it.
pub fn Forecast.needed_spare(self, at: Size) -> PartId? {
  require at < @board.gaps.size
  claim every part_id: PartId {
    (result == part_id) == depends_on_spare(@board, at, @now, part_id)
  }

  gap = @board.gaps[at]
  if @outlook_on(gap.vehicle_id, try gap.due_out_on) is not :in_time { return none }
  @board.spare_for(at)
}

pub fn Forecast.late_chains(self, trip: Trip) -> List<ChainId> {
  claim every chain_id: ChainId {
    result.has(chain_id) == any at in 0..@board.gaps.size {
      @board.gaps[at].chain_id == chain_id and holds_up(@board, at, @now, trip)
    }
  }

  claim every at in 1..result.size { result[at - 1].value <= result[at].value }

  var late = List<ChainId>()
  for at, gap in @board.gaps {
    if gap.vehicle_id == trip.vehicle_id
        and is_late(gap_ready_by(@board, at, @now), trip.leaves_on) {
      late.push(gap.chain_id)
    }
  }

  late.sorted_by(chain_id => chain_id.value)
}

// Returns the trips that are in time, and would be at risk if an order were reserved for a chain.
pub fn Forecast.costs(self, id: OrderId, chain_id: ChainId, booked: [Trip]) -> List<Trip> {
  spec reserved = @board.with_reservation(id, chain_id, @now.today)

  claim every trip in result {
    booked.has(trip) and can_leave(@board, @now, trip) and not can_leave(reserved, @now, trip)
  }

  // The harm: no trip that could have left is lost without being counted.
  claim every trip in booked {
    if can_leave(@board, @now, trip) { result.has(trip) or can_leave(reserved, @now, trip) }
  }

  after = Forecast.of(@board.with_reservation(id, chain_id, @now.today), @now)
  booked.filter(trip => @outlook(trip) is :in_time and after.outlook(trip) is :at_risk)
}

pub data Offer {
  order: Order,
  ready_by: DayNumber,  // if it were reserved for the gap
  goes_to: Size?,       // the index of the gap that it's directed to for now
}

// The lowest is the best. The board lists the most urgent gap first.
fn Offer.rank(self) -> (Bool, Int, Int) {
  match @goes_to {
    none => (false, @ready_by, @order.id.value)
    some(at) => (true, -at, @order.id.value)
  }
}

// Returns the orders that would stop one of the board's gaps being late for a trip, best first.
// Each is quicker than the part that the gap has, so the gap would get it if it were reserved.
pub fn Forecast.offers(self, at: Size, booked: [Trip]) -> List<Offer> {
  require at < @board.gaps.size

  claim every offer in result {
    @board.orders.has(offer.order) and would_help(offer.order, @board, at, @now, booked)
  }

  claim every order in @board.orders {
    if would_help(order, @board, at, @now, booked) {
      any offer in result { offer.order == order }
    }
  }

  claim every offer in result { is_accurate(offer, @board, at, @now) }
  claim every index in 1..result.size { may_precede(result[index - 1], result[index]) }

  gap = @board.gaps[at]
  ready_on = gap_ready_by(@board, at, @now)

  // A part that's in time for any of the trips that it's late for is in time for the last of them.
  last_missed = booked
      .filter(trip => trip.vehicle_id == gap.vehicle_id and is_late(ready_on, trip.leaves_on))
      .max_by(trip => trip.leaves_on.day_number())
    else return []
  prove every order in @board.orders {
    would_help(order, @board, at, @now, booked)
      == (gap.fits.has(order.part_id)
        and can_install_by(order, gap.install_minutes, @now, eve_of(last_missed)))
  }

  var offers = List<Offer>()
  for index, order in @board.orders {
    invariant every seen in 0..index {
      if would_help(@board.orders[seen], @board, at, @now, booked) {
        any offer in offers { offer.order == @board.orders[seen] }
      }
    }

    day = ready_by(order, gap.install_minutes, @now) else continue
    if gap.fits.has(order.part_id) and not is_late(day, last_missed.leaves_on) {
      offers.push(Offer { order, ready_by: day, goes_to: @board.matching.need_of[index] })
    }
  }

  best_first = offers.sorted_by(offer => offer.rank())

  // This step only keeps the proof of their order quick.
  prove every index in 1..best_first.size {
    best_first[index - 1].rank() <= best_first[index].rank()
  }

  best_first
}

// ## The rules of NOTES.md, which call none of the code above
// By this day's end there has been working time enough, at eight hours a day, since the part came.
spec fn can_install_by(order: Order, install_minutes: Int, now: Now, day: Int) -> Bool {
  if order.status is :delivered {
    min(now.minutes_left, 8 * 60) + (day - now.today.day_number()) * 8 * 60 >= install_minutes
  } else {
    not (order.status is :on_order and now.today > order.expected_on)
      and (day - order.expected_on.day_number()) * 8 * 60 >= install_minutes
  }
}

spec fn is_ready_by(board: Board, at: Int, now: Now, day: Int) -> Bool {
  board.gaps.get(at) is some(gap)
    and board.matching.supply_of.get(at) is some(some(index))
    and board.orders.get(index) is some(order)
    and can_install_by(order, gap.install_minutes, now, day)
}

spec fn eve_of(trip: Trip) -> Int { trip.leaves_on.day_number() - 1 }

// This gap is on the trip's vehicle, and is late for it.
spec fn holds_up(board: Board, at: Int, now: Now, trip: Trip) -> Bool {
  board.gaps.get(at) is some(gap)
    and gap.vehicle_id == trip.vehicle_id
    and not is_ready_by(board, at, now, eve_of(trip))
}

spec fn can_leave(board: Board, now: Now, trip: Trip) -> Bool {
  every at in 0..board.gaps.size { not holds_up(board, at, now, trip) }
}

spec fn has_gap(board: Board, trip: Trip) -> Bool {
  any gap in board.gaps { gap.vehicle_id == trip.vehicle_id }
}

// This gap is getting the part from an order that isn't its chain's own, and every gap on its
// vehicle will be ready before that's next due out.
spec fn depends_on_spare(board: Board, at: Int, now: Now, part_id: PartId) -> Bool {
  board.gaps.get(at) is some(gap)
    and board.matching.supply_of.get(at) is some(some(index))
    and board.orders.get(index) is some(order)
    and order.part_id == part_id
    and (order.reserved_for else order.chain_id) != gap.chain_id
    and gap.due_out_on is some(leaves_on)
    and every other in 0..board.gaps.size {
      if board.gaps[other].vehicle_id == gap.vehicle_id {
        is_ready_by(board, other, now, leaves_on.day_number() - 1)
      }
    }
}

// The order fits the gap, and could be installed in time for a trip that the gap is late for.
spec fn would_help(order: Order, board: Board, at: Int, now: Now, booked: [Trip]) -> Bool {
  board.gaps.get(at) is some(gap) and gap.fits.has(order.part_id) and any trip in booked {
    holds_up(board, at, now, trip) and can_install_by(order, gap.install_minutes, now, eve_of(trip))
  }
}

// It has the first day that its part could be installed in the gap, and says where that goes now.
spec fn is_accurate(offer: Offer, board: Board, at: Int, now: Now) -> Bool {
  board.gaps.get(at) is some(gap)
    and can_install_by(offer.order, gap.install_minutes, now, offer.ready_by)
    and not can_install_by(offer.order, gap.install_minutes, now, offer.ready_by - 1)
    and any index in 0..board.orders.size {
      board.orders[index] == offer.order and board.matching.need_of[index] == offer.goes_to
    }
}

spec fn may_precede(a: Offer, b: Offer) -> Bool {
  if a.goes_to is some(first) { return b.goes_to is some(second) and first >= second }
  b.goes_to is not none
    or a.ready_by < b.ready_by
    or (a.ready_by == b.ready_by and a.order.id.value <= b.order.id.value)
}
