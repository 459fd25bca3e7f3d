// Works out when each gap on the board will be filled, and so which trips are at risk.
import json { Json }
import time { DayNumber }
import ./access { ChainId, OrderId, VehicleId }
import ./calendar { Now, minutes_per_working_day }
import ./gaps { Board }
import ./orders { Order }
import ./positions { WorkMinutes }
import ./trips { Trip }

// Returns the day by whose end an order's part could be installed. An overdue one may never come.
fn ready_by(order: Order, install_minutes: WorkMinutes, now: Now) -> DayNumber? {
  if order.is_overdue(now.today) { return none }
  if order.status is :delivered {
    after_today = install_minutes - min(now.minutes_left, minutes_per_working_day)
    return now.today.day_number() + after_today.ceil_div(minutes_per_working_day)
  }

  order.expected_on.day_number() + install_minutes.ceil_div(minutes_per_working_day)
}

// The same for the part that's directed to one of the board's gaps, if any is.
pub fn gap_ready_by(board: Board, at: Size, now: Now) -> DayNumber? {
  ready_by(board.orders[try board.matching.supply_of[at]], board.gaps[at].install_minutes, now)
}

fn is_late(ready_on: DayNumber?, trip: Trip) -> Bool {
  ready_on is not some(day) or day >= trip.leaves_on.day_number()
}

pub type Forecast {
  pub readonly board: Board,
  now: Now,
  slowest_gap: Map<VehicleId, Size>,  // of each vehicle that has any, the one that's ready last
}

pub fn Forecast.of(take board: Board, now: Now) -> Forecast {
  var slowest_gap = Map<VehicleId, Size>()
  for at, gap in board.gaps {
    if slowest_gap.get(gap.vehicle_id) is not some(slowest)
        or is_later(gap_ready_by(board, at, now), gap_ready_by(board, slowest, now)) {
      slowest_gap[gap.vehicle_id] = at
    }
  }

  Forecast { board, now, slowest_gap }
}

// Having no day is later than any day.
fn is_later(a: DayNumber?, b: DayNumber?) -> Bool {
  b is some(second) and (a is not some(first) or first > second)
}

pub type Outlook = ready | in_time | at_risk
pub Outlook is Json

// A vehicle's gaps can all be worked on at once, so only its slowest matters.
pub fn Forecast.outlook(self, trip: Trip) -> Outlook {
  slowest = @slowest_gap.get(trip.vehicle_id) else return :ready
  if is_late(gap_ready_by(@board, slowest, @now), trip) { :at_risk } else { :in_time }
}

pub fn Forecast.late_chains(self, trip: Trip) -> List<ChainId> {
  var late = List<ChainId>()
  for at, gap in @board.gaps {
    if gap.vehicle_id == trip.vehicle_id and is_late(gap_ready_by(@board, at, @now), trip) {
      late.push(gap.chain_id)
    }
  }

  late.sorted_by(chain_id => chain_id.value)
}

// Returns the trips that are in time, and would be at risk if an order were reserved for a chain.
pub fn Forecast.costs(self, id: OrderId, chain_id: ChainId, booked: [Trip]) -> List<Trip> {
  after = Forecast.of(@board.with_reservation(id, chain_id, @now.today), @now)
  booked.filter(trip => @outlook(trip) is :in_time and after.outlook(trip) is :at_risk)
}
