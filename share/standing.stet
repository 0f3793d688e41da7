import time
import ./dates

// Where a request has got to in its four Sundays. One that's closed has none left.
pub data Standing { sundays_left: Int, last_sunday: time.Date, is_closed: Bool }

pub fn Standing.is_current(self) -> Bool { @sundays_left > 0 }

pub fn Standing.is_about_to_drop(self) -> Bool { @sundays_left == 1 }

pub fn Standing.label(self) -> Text {
  match @sundays_left {
    0 if @is_closed => "Closed"
    0 => "Dropped off after {dates.in_full(@last_sunday)}"
    1 => "Drops off after {dates.day_and_month(@last_sunday)}"
    else => "{@sundays_left} Sundays left"
  }
}
