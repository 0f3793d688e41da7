import time

// Where a request has got to in its four Sundays.
pub data Standing { sundays_left: Int, last_sunday: time.Date }

pub fn Standing.is_current(self) -> Bool { @sundays_left > 0 }
