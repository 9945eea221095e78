// Local days and weeks, and the times that a clock shows in them.
import time { Date }
import zone { Zone }
import ./activity { minute_of }

// A time as it's written in a draft, from 00:00 to 24:00. When the clocks go back, the times that
// come round again are written with a star, as in 02:30*.
pub data ClockTime { minutes: Int, is_repeat: Bool = false }

pub fn ClockTime.parse(text: Str) -> ClockTime? {
  (hour_text, rest) = text.trim_suffix("*").cut(':')
  minute_text = try rest
  if hour_text.size > 2 or minute_text.size != 2 { return none }

  minute = Int(u8(try minute_text.parse_digits(10)))
  minutes = Int(u8(try hour_text.parse_digits(10))) * 60 + minute
  if minute > 59 or minutes > 24 * 60 { return none }

  ClockTime { minutes, is_repeat: text.ends_with("*") }
}

pub fn ClockTime.written(self) -> Text {
  star = if @is_repeat { "*" } else { "" }
  "{(@minutes / 60).zero_pad(2)}:{(@minutes % 60).zero_pad(2)}{star}"
}

fn clock_minutes(place: Zone, at: Moment) -> Int {
  shown = place.to_local(at).time
  Int(shown.hour) * 60 + shown.minute
}

// The same hours of each day. They cross midnight if `end` is before `start`.
pub data Hours { start: Int, end: Int }

pub fn Hours.has(self, at: Moment, place: Zone) -> Bool {
  now = clock_minutes(place, at)
  if @start <= @end { @start <= now < @end } else { now >= @start or now < @end }
}

// A local day, which isn't always 24 hours long. `start` is its first minute, counted from 1970,
// and `clock` has what the clock shows at each one.
pub data Day { date: Date, start: Int, clock: List<ClockTime> }

pub fn Day.of(date: Date, place: Zone) -> Day {
  claim result.start == minute_of(place.start_of_day(date))
  claim if 0 < date.year and days_after(date, 1).year < 9999 {
    result.start + result.clock.size == minute_of(place.start_of_day(days_after(date, 1)))
  }

  start = minute_of(place.start_of_day(date))
  end = minute_of(place.start_of_day(days_after(date, 1)))
  var clock = List<ClockTime>(), latest = -1
  for minute in start..end {
    minutes = clock_minutes(place, Moment.from_ms(minute * 60_000))
    clock.push(ClockTime { minutes, is_repeat: minutes <= latest })
    latest = max(latest, minutes)
  }

  Day { date, start, clock }
}

pub fn Day.length(self) -> Size { @clock.size }

// The time at a position in the day. The one after its last minute is 24:00.
pub fn Day.time_at(self, position: Int) -> Text {
  if position == @clock.size { "24:00" } else { @clock[position].written() }
}

// Where a time is in the day. One that the clocks skipped is at their jump. Returns none for a star
// on a time that only came once.
pub fn Day.position_of(self, time: ClockTime) -> Int? {
  if time.is_repeat { return @clock.find(time) }

  @clock.find_where(shown => shown.minutes >= time.minutes) else @clock.size
}

const day_names = ["Monday", "Tuesday", "Wednesday", "Thursday", "Friday", "Saturday", "Sunday"]

pub fn Day.title(self) -> Text { "{day_names[@date.weekday() - 1]} {@date}" }

pub fn days_after(date: Date, count: Int) -> Date {
  date.plus_days(count) else panic("no timesheet is for the first or last days of the calendar")
}

// A week from Monday to Sunday.
pub type Week { pub readonly monday: Date }

pub fn Week.of(date: Date) -> Week { Week { monday: date.monday() } }

// The week's ISO name, such as 2027-W01.
pub fn Week.name(self) -> Text {
  (year, number) = @monday.iso_week()
  "{year}-W{number.zero_pad(2)}"
}

pub fn Week.days(self, place: Zone) -> List<Day> {
  claim result.size == 7

  // Each day starts where the one before it ends, so no minute is in two of them.
  claim every i in 1..7 {
    if 0 < @monday.year < 9998 {
      result[i].start == result[i - 1].start + result[i - 1].clock.size
    }
  }

  days = List.filled_by(7, i => Day.of(days_after(@monday, i), place))
  prove every i in 0..=7 {
    if 0 < @monday.year < 9998 { @monday.plus_days(i) is some(date) and 0 < date.year < 9999 }
  } by {
    if @monday.plus_days(i) is some(date) { time.epoch_day_is_monotonic(date, @monday) }
  }

  days
}
