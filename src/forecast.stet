// Works out when each gap on the board will be filled.
import time { DayNumber }
import ./calendar { Now, minutes_per_working_day }
import ./gaps { Board }
import ./orders { Order }
import ./positions { WorkMinutes }

// Returns the day by whose end an order's part could be installed. An overdue one may never come.
fn ready_by(order: Order, install_minutes: WorkMinutes, now: Now) -> DayNumber? {
  if order.is_overdue(now.today) { return none }
  if order.status is :delivered {
    after_today = install_minutes - min(now.minutes_left, minutes_per_working_day)
    return now.today.day_number() + after_today.ceil_div(minutes_per_working_day)
  }

  order.expected_on.day_number() + install_minutes.ceil_div(minutes_per_working_day)
}

// The same for the part that's directed to one of the board's gaps, if any is.
pub fn gap_ready_by(board: Board, at: Size, now: Now) -> DayNumber? {
  ready_by(board.orders[try board.matching.supply_of[at]], board.gaps[at].install_minutes, now)
}
