// Works out when each gap on the board will be filled, and so which trips are at risk.
import json { Json }
import time { DayNumber }
import ./access { ChainId, OrderId, VehicleId }
import ./calendar { Now, minutes_per_working_day }
import ./gaps { Board }
import ./orders { Order }
import ./positions { WorkMinutes }
import ./trips { Trip }

// Returns the day by whose end an order's part could be installed. An overdue one may never come.
fn ready_by(order: Order, install_minutes: WorkMinutes, now: Now) -> DayNumber? {
  if order.is_overdue(now.today) { return none }
  if order.status is :delivered {
    after_today = install_minutes - min(now.minutes_left, minutes_per_working_day)
    return now.today.day_number() + after_today.ceil_div(minutes_per_working_day)
  }

  order.expected_on.day_number() + install_minutes.ceil_div(minutes_per_working_day)
}

// The same for the part that's directed to one of the board's gaps, if any is.
pub fn gap_ready_by(board: Board, at: Size, now: Now) -> DayNumber? {
  ready_by(board.orders[try board.matching.supply_of[at]], board.gaps[at].install_minutes, now)
}

fn is_late(ready_on: DayNumber?, trip: Trip) -> Bool {
  ready_on is not some(day) or day >= trip.leaves_on.day_number()
}

pub type Forecast {
  pub readonly board: Board,
  now: Now,
  slowest_gap: Map<VehicleId, Size>,  // of each vehicle that has any, the one that's ready last
}

pub fn Forecast.of(take board: Board, now: Now) -> Forecast {
  var slowest_gap = Map<VehicleId, Size>()
  for at, gap in board.gaps {
    if slowest_gap.get(gap.vehicle_id) is not some(slowest)
        or is_later(gap_ready_by(board, at, now), gap_ready_by(board, slowest, now)) {
      slowest_gap[gap.vehicle_id] = at
    }
  }

  Forecast { board, now, slowest_gap }
}

// Having no day is later than any day.
fn is_later(a: DayNumber?, b: DayNumber?) -> Bool {
  b is some(second) and (a is not some(first) or first > second)
}

pub type Outlook = ready | in_time | at_risk
pub Outlook is Json

// A vehicle's gaps can all be worked on at once, so only its slowest matters.
pub fn Forecast.outlook(self, trip: Trip) -> Outlook {
  slowest = @slowest_gap.get(trip.vehicle_id) else return :ready
  if is_late(gap_ready_by(@board, slowest, @now), trip) { :at_risk } else { :in_time }
}

pub fn Forecast.late_chains(self, trip: Trip) -> List<ChainId> {
  var late = List<ChainId>()
  for at, gap in @board.gaps {
    if gap.vehicle_id == trip.vehicle_id and is_late(gap_ready_by(@board, at, @now), trip) {
      late.push(gap.chain_id)
    }
  }

  late.sorted_by(chain_id => chain_id.value)
}

// Returns the trips that are in time, and would be at risk if an order were reserved for a chain.
pub fn Forecast.costs(self, id: OrderId, chain_id: ChainId, booked: [Trip]) -> List<Trip> {
  after = Forecast.of(@board.with_reservation(id, chain_id, @now.today), @now)
  booked.filter(trip => @outlook(trip) is :in_time and after.outlook(trip) is :at_risk)
}

pub data Offer {
  order: Order,
  ready_by: DayNumber,  // if it were reserved for the gap
  goes_to: Size?,       // the index of the gap that it's directed to for now
}

// The lowest is the best. The board lists the most urgent gap first.
fn Offer.rank(self) -> (Bool, Int, Int) {
  match @goes_to {
    none => (false, @ready_by, @order.id.value)
    some(at) => (true, -at, @order.id.value)
  }
}

// Returns the orders that would stop one of the board's gaps being late for a trip, best first.
// Each is quicker than the part that the gap has, so the gap would get it if it were reserved.
pub fn Forecast.offers(self, at: Size, booked: [Trip]) -> List<Offer> {
  gap = @board.gaps[at]
  ready_on = gap_ready_by(@board, at, @now)

  // A part that's in time for any of the trips that it's late for is in time for the last of them.
  last_missed = booked
      .filter(trip => trip.vehicle_id == gap.vehicle_id and is_late(ready_on, trip))
      .max_by(trip => trip.leaves_on.day_number())
    else return []
  var offers = List<Offer>()
  for index, order in @board.orders {
    day = ready_by(order, gap.install_minutes, @now) else continue
    if gap.fits.has(order.part_id) and not is_late(day, last_missed) {
      offers.push(Offer { order, ready_by: day, goes_to: @board.matching.need_of[index] })
    }
  }

  offers.sorted_by(offer => offer.rank())
}
