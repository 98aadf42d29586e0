fn day_of(text: Str) -> Day { time.Date.parse(text) else panic("that's a date") }

test "a day starts at midnight in Central European Time" {
  expect time.format(start_of(day_of("2027-01-08"))) == "2027-01-07T23:00:00.000Z"
  expect time.format(start_of(day_of("2027-07-08"))) == "2027-07-07T22:00:00.000Z"
}

test "a day is shorter or longer when the clocks change" {
  expect period_count(day_of("2027-03-27"), 15) == 96
  expect period_count(day_of("2027-03-28"), 15) == 92
  expect period_count(day_of("2027-10-31"), 15) == 100
  expect period_count(day_of("2027-10-31"), 60) == 25
}

test "every day has 23 to 25 hours" (day: Day) { expect 46 <= period_count(day, 30) <= 50 }

test "the first and last days have periods" {
  expect period_count(day_of(each("0001-01-01", "9998-12-31")), 60) == 24
}
