// Values that several modules' tests share.
import random
import time { Date }
import zone { Zone }
import ./activity { Write }

pub fn berlin() -> Zone {
  zone.parse_posix("CET-1CEST,M3.5.0,M10.5.0/3") else panic("that's a time zone")
}

pub fn date(text: Str) -> Date { Date.parse(text) else panic("{text} isn't a date") }

// A time in UTC on Monday 4 January 2027.
pub fn monday_at(clock: Str) -> Moment {
  date("2027-01-04").at(time.TimeOfDay.parse(clock) else panic("{clock} isn't a time"))
}

// Writes to a project, at these numbers of seconds after `start` on that Monday. A # in `file`
// stands for the write's number.
pub fn writes(project: Str, file: Str, start: Str, seconds: [Int]) -> List<Write> {
  List.filled_by(seconds.size, i => Write {
    at: monday_at(start) + Duration.from_seconds(seconds[i]),
    project,
    file: file.replace("#", "{i}"),
  })
}

// `count` times, in seconds, whose steps are drawn evenly from `shortest` to `longest`.
pub fn uneven(count: Size, shortest: Int, longest: Int, seed: Int = 1) -> List<Int> {
  var rng = random.new(seed), times: List<Int> = [0]
  while times.size < count {
    times.push(times[times.size - 1] + shortest + rng.below(longest - shortest + 1))
  }

  times
}
