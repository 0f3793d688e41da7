// Dates as the chapel writes them, whatever a browser is set to.
import time

pub fn day_and_month(date: time.Date) -> Text { "{date.day} {time.month_names[date.month - 1]}" }

pub fn in_full(date: time.Date) -> Text { "{day_and_month(date)} {date.year}" }

expect in_full(time.Date { year: 2027, month: 12, day: 5 }) == "5 December 2027"
