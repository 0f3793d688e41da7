// The chapel's calendar, and the counting of the four Sundays. Days are numbered from Thursday,
// 1 January 1970, which lets the counting be proved.
import time
import tzdata

pub type Day = time.DayNumber

pub const allowance = 4

pub const chapel_zone = tzdata.load("Europe/London") else panic("London is in the database")

// The day that it is at the chapel.
pub fn day_of(moment: Moment) -> Day { chapel_zone.to_local(moment).date.day_number() }

pub fn date_of(day: Int) -> time.Date {
  time.Date.from_day_number(Day.of(day) else panic("the year 9999 is over"))
}

pub fn date_at(moment: Moment) -> time.Date { date_of(day_of(moment)) }

spec fn is_sunday(day: Int) -> Bool { day.floor_mod(7) == 3 }

// The Sunday whose list is being made on this day, which on a Sunday is the day itself.
pub fn coming_sunday(today: Day) -> Int {
  claim is_sunday(result) and today <= result < today + 7

  today + (3 - today).floor_mod(7)
}

// The fourth Sunday after the day that a request was last heard of. It's on the list until that
// Sunday is over.
pub fn last_sunday(heard: Day) -> Int {
  claim is_sunday(result) and heard + 21 < result <= heard + 28

  first = heard + 1 + (2 - heard).floor_mod(7)
  first + 7 * (allowance - 1)
}

// How many of the four Sundays aren't over yet. At 0, the request has dropped off.
pub fn left(heard: Day, today: Day) -> Int {
  claim 0 <= result <= 4

  // It has dropped off exactly when four whole Sundays have gone by in between.
  claim (result == 0)
    == (any first: Int { is_sunday(first) and heard < first and first + 21 < today })

  // Nobody is forgotten within three weeks, and nobody lingers for more than four.
  claim if today <= heard + 22 { result > 0 }
  claim if today > heard + 28 { result == 0 }

  // The visitor gets a whole week's warning, and no false alarms.
  claim (result == 1) == (last_sunday(heard) - 7 < today <= last_sunday(heard))

  prove is_sunday(last_sunday(heard) - 21)  // This is the first of the four.
  ((last_sunday(heard) - coming_sunday(today)) / 7 + 1).clamp(0, allowance)
}
