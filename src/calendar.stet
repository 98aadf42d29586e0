// Delivery days run from midnight to midnight in Central European Time, as the power market's do.
import time
import zone

// The range only keeps a day's neighbors inside the calendar.
pub type Day = time.Date where 1 <= it.year <= 9998

pub type PeriodMinutes = Int where it == 15 or it == 30 or it == 60, "must be 15, 30 or 60"

const market_zone = zone.parse_posix("CET-1CEST,M3.5.0,M10.5.0/3") else panic("it's a valid rule")

pub fn day_after(day: Day) -> time.Date { day.plus_days(1) else panic("a Day has neighbors") }
pub fn day_before(day: Day) -> time.Date { day.plus_days(-1) else panic("a Day has neighbors") }

// These return none at the ends of the range.
pub fn next_day(day: Day) -> Day? { Day.of(day_after(day)) }
pub fn previous_day(day: Day) -> Day? { Day.of(day_before(day)) }

pub proof fn neighbors_are_in_order(day: Day) {
  claim if next_day(day) is some(next) { day < next and previous_day(next) == day }
  claim if previous_day(day) is some(eve) { eve < day and next_day(eve) == day }
}

pub fn start_of(date: time.Date) -> Moment { market_zone.start_of_day(date) }

// A day has 23 or 25 hours when the clocks change.
pub fn period_count(day: Day, minutes: PeriodMinutes) -> Int {
  (start_of(day_after(day)) - start_of(day)).seconds() / (minutes * 60)
}

// `index` is 0 for the day's first period.
pub fn period_start(day: Day, minutes: PeriodMinutes, index: Int) -> Moment {
  start_of(day) + 1m * (minutes * index)
}
