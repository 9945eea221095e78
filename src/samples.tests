// Values that several modules' tests share.
import time { Date }
import zone { Zone }

pub fn berlin() -> Zone {
  zone.parse_posix("CET-1CEST,M3.5.0,M10.5.0/3") else panic("that's a time zone")
}

pub fn date(text: Str) -> Date { Date.parse(text) else panic("{text} isn't a date") }

// A time in UTC on Monday 4 January 2027.
pub fn monday_at(clock: Str) -> Moment {
  date("2027-01-04").at(time.TimeOfDay.parse(clock) else panic("{clock} isn't a time"))
}
