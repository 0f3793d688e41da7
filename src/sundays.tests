fn day(date: Str) -> Day {
  (time.Date.parse(date) else panic("not a date")).day_number()
}

fn moment(text: Str) -> Moment { time.parse(text) else panic("not a time") }

test "a request from Monday 1 March is on the list for the 7th, 14th, 21st and 28th" {
  heard = day("2027-03-01")
  expect "{date_of(last_sunday(heard))}" == "2027-03-28"
  for (today, expected) in [
    ("2027-03-01", 4), ("2027-03-07", 4), ("2027-03-08", 3), ("2027-03-21", 2),
    ("2027-03-22", 1), ("2027-03-28", 1), ("2027-03-29", 0), ("2999-01-01", 0),
  ] {
    expect left(heard, day(today)) == expected
  }
}

test "news on a Sunday doesn't use that Sunday up, but news on the Saturday does" {
  expect last_sunday(day("2027-03-07")) == day("2027-04-04")
  expect last_sunday(day("2027-03-06")) == day("2027-03-28")
  expect left(day("2027-03-07"), day("2027-03-07")) == 4
}

test "a clock that has been set back drops nothing" {
  expect left(day("2027-03-01"), day("2026-01-01")) == 4
}

test "Sunday ends at midnight in London, in winter and in summer" {
  expect day_of(moment("2027-03-21T23:59:59Z")) == day("2027-03-21")
  expect day_of(moment("2027-03-28T22:59:59Z")) == day("2027-03-28")
  expect day_of(moment("2027-03-28T23:00:00Z")) == day("2027-03-29")
}

test "the count agrees with crossing Sundays off a calendar" (heard: u16, days_later: u8) {
  today = Int(heard) + days_later % 40
  var gone = 0
  for between in Int(heard) + 1..today {
    if date_of(between).weekday() == 7 { gone += 1 }
  }

  expect left(heard, today) == max(0, 4 - gone)
}

// The proofs take `day_of` on trust, so this works it out from the law: summer time runs from 1 am
// GMT on the last Sunday in March to the same on the last Sunday in October.
test "each day begins at midnight in London, for a century" {
  for year in 2027..2127 {
    (spring, autumn) = (last_sunday_by("{year}-03-31"), last_sunday_by("{year}-10-31"))
    for number in day("{year}-01-01")..=day("{year}-12-31") {
      summer_time = if spring < number <= autumn { 1h } else { 0s }
      midnight = Moment.epoch() + 24h * number - summer_time
      expect day_of(midnight) == number and day_of(midnight - 1ms) == number - 1
    }
  }
}

fn last_sunday_by(date: Str) -> Int { day(date) - date_of(day(date)).weekday() % 7 }
