// Values that several modules' tests share.
import random
import time { Date }
import zone { Zone }
import ./activity { Write }
import ./calendar { Week }
import ./draft { Facts }
import ./journal { Records }
import ./preferences { Preferences }
import ./rounding { Step }

pub fn berlin() -> Zone {
  zone.parse_posix("CET-1CEST,M3.5.0,M10.5.0/3") else panic("that's a time zone")
}

pub fn date(text: Str) -> Date { Date.parse(text) else panic("{text} isn't a date") }

// A date and a time in UTC.
pub fn moment(day: Str, clock: Str) -> Moment {
  date(day).at(time.TimeOfDay.parse(clock) else panic("{clock} isn't a time"))
}

// A time in UTC on Monday 4 January 2027.
pub fn monday_at(clock: Str) -> Moment { moment("2027-01-04", clock) }

// Writes to a project, at these numbers of seconds after `start` on that Monday. A # in `file`
// stands for the write's number.
pub fn writes(project: Str, file: Str, start: Str, seconds: [Int]) -> List<Write> {
  List.filled_by(seconds.size, i => Write {
    at: monday_at(start) + Duration.from_seconds(seconds[i]),
    project,
    file: file.replace("#", "{i}"),
  })
}

// `count` times, in seconds, whose steps are drawn evenly from `shortest` to `longest`.
pub fn uneven(count: Size, shortest: Int, longest: Int, seed: Int = 1) -> List<Int> {
  var rng = random.new(seed), times: List<Int> = [0]
  while times.size < count {
    times.push(times[times.size - 1] + shortest + rng.below(longest - shortest + 1))
  }

  times
}

// Her work in Opera from 16:00 to 17:00.
pub fn her_hour() -> List<Write> {
  writes("Opera", "report.odt", "16:04", [0, 1620]) + writes("Opera", "model.skp", "16:59", [0])
}

// 42 writes in Opera, one every 20 minutes from 17:20 until 07:00 on Tuesday. A * in `file` stands
// for a seat, from row_a_left to row_u_right.
pub fn results(file: Str = "results/*.wav") -> List<Write> {
  all = writes("Opera", file, "17:20", List.filled_by(42, i => i * 1200))
  List.filled_by(all.size, i => {
    seat = "row_{Char(u8(97 + i / 2))}_{if i % 2 == 0 { "left" } else { "right" }}"
    Write { ..all[i], file: all[i].file.replace("*", seat) }
  })
}

// Her work in Opera from 09:00 to 10:00.
pub fn her_early_hour() -> List<Write> {
  writes("Opera", "report.odt", "09:04", [0, 1620]) + writes("Opera", "model.skp", "09:59", [0])
}

// a.pdf, b.pdf and so on, `step` seconds apart.
pub fn pdfs(project: Str, count: Size, start: Str, step: Int = 0) -> List<Write> {
  List.filled_by(count, i => writes(project, "{Char(u8(97 + i))}.pdf", start, [i * step])[0])
}

// In Berlin, whose clocks are an hour ahead, it's drafted as 09:00-09:46 Opera and 09:46-10:20 Big
// Hall.
pub fn morning() -> List<Write> {
  writes("Opera", "report.odt", "08:04", [0, 700, 2100, 2500])
    + writes("Big Hall", "model.skp", "08:58", [0, 1300])
}

// That Monday's week, in Berlin.
pub fn facts_from(records: Records, step: Step = 15) -> Facts {
  Facts.of(Week.of(date("2027-01-04")), records, Preferences { step }, berlin())
}

pub fn facts_of(all: [Write], step: Step = 15) -> Facts {
  facts_from(Records { writes: all }, step)
}

// Makes a sheet final.
pub fn without_end_line(text: Str) -> Text {
  text.lines().filter(line => not line.starts_with("== End")).join("\n")
}
