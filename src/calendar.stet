// The workshop plans in whole days, by the clock in Tanzania.
import time { Date }

pub type Day = Date where 2000 <= it.year <= 2999, "must be in the years 2000 to 2999"

// East Africa Time has no daylight saving.
const utc_offset = 3h

fn day_at(moment: Moment) -> Day { time.date(moment + utc_offset) }

pub fn today() -> Day { day_at(Clock.now()) }

const minutes_per_working_day = 480
const closing_time = 17h

// The whole minutes until the workshop closes today. Once it has closed, there are none.
pub type MinutesLeft = Int where 0 <= it <= 17 * 60

// Both come from one reading of the clock, so that midnight can't fall between them.
pub data Now { today: Day, minutes_left: MinutesLeft }

fn Now.at(moment: Moment) -> Now {
  today = day_at(moment)
  closes_at = today.start_of_day() + closing_time - utc_offset
  Now { today, minutes_left: if moment < closes_at { (closes_at - moment) / 1m } else { 0 } }
}

pub fn now() -> Now { Now.at(Clock.now()) }

// How long a job takes, such as a removal or an installation.
pub type WorkMinutes = Int where 1 <= it <= 100_000

// Returns the day that a job ends, if it starts now.
pub fn Now.job_ends_on(self, minutes: WorkMinutes) -> Int {
  left_over = minutes - min(@minutes_left, minutes_per_working_day)
  @today.day_number() + left_over.ceil_div(minutes_per_working_day)
}

// Returns the day that a job ends, if it starts on the morning after another day.
pub fn job_ends_on(after: Int, minutes: WorkMinutes) -> Int {
  after + minutes.ceil_div(minutes_per_working_day)
}

// The clock would have to be centuries out for this to leave a Day's range.
pub fn days_from_today(days: Int) -> Day {
  today().plus_days(days) else panic("a lead time is at most a few years")
}

test "the day turns at midnight in Tanzania" {
  start = Date { year: 2027, month: 3, day: 1 }.start_of_day()
  expect "{day_at(start + 21h - 1s)} {day_at(start + 21h)}" == "2027-03-01 2027-03-02"
}

test "a day's whole minutes run out at 17:00 in Tanzania, until the date turns" {
  midnight = Date { year: 2027, month: 3, day: 1 }.start_of_day() + 21h
  times = [0s, 15h, 15h + 1us, 15h + 1m, 17h - 1m, 17h - 1us, 17h, 20h, 24h - 1us, 24h]
  expect times.map(since => Now.at(midnight + since).minutes_left)
    == [1020, 120, 119, 119, 1, 0, 0, 0, 0, 1020]
}
