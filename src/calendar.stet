// The workshop plans in whole days, by the clock in Tanzania.
import time { Date }

pub type Day = Date where 2000 <= it.year <= 2999, "must be in the years 2000 to 2999"

// East Africa Time has no daylight saving.
const utc_offset = 3h

fn day_at(moment: Moment) -> Day { time.date(moment + utc_offset) }

pub fn today() -> Day { day_at(Clock.now()) }

pub type MinutesLeft = Int where 0 <= it <= 24 * 60

// Both come from one reading of the clock, so that midnight can't fall between them.
pub data Now { today: Day, minutes_left: MinutesLeft }

fn Now.at(moment: Moment) -> Now {
  today = day_at(moment)
  midnight = today.start_of_day() + 24h - utc_offset
  Now { today, minutes_left: (midnight - moment) / 1m }
}

pub fn now() -> Now { Now.at(Clock.now()) }

// The clock would have to be centuries out for this to leave a Day's range.
pub fn days_from_today(days: Int) -> Day {
  today().plus_days(days) else panic("a lead time is at most a few years")
}

test "the day turns at midnight in Tanzania" {
  start = Date { year: 2027, month: 3, day: 1 }.start_of_day()
  expect "{day_at(start + 21h - 1s)} {day_at(start + 21h)}" == "2027-03-01 2027-03-02"
}

test "a day's whole minutes run out at midnight in Tanzania" {
  midnight = Date { year: 2027, month: 3, day: 1 }.start_of_day() + 21h
  moments = [midnight - 1h, midnight - 1h + 1s, midnight - 1us, midnight]
  expect moments.map(moment => Now.at(moment).minutes_left) == [60, 59, 0, 1440]
}
