import ./activity { Notice, Write }
import ./calendar { Week }
import ./draft { Facts }
import ./evidence { hours }
import ./history { Revision }
import ./journal { Records }
import ./preferences { Preferences }
import ./samples { berlin, date, monday_at, writes }

// It's drafted as 09:00-09:46 Opera and 09:46-10:20 Big Hall.
fn morning() -> List<Write> {
  writes("Opera", "report.odt", "08:04", [0, 700, 2100, 2500])
    + writes("Big Hall", "model.skp", "08:58", [0, 1300])
}

fn facts_of(records: Records, step: Step = 15) -> Facts {
  Facts.of(Week.of(date("2027-01-04")), records, Preferences { step }, berlin())
}

fn week() -> List<Day> { Week.of(date("2027-01-04")).days(berlin()) }

fn drafted_monday(typed: [Str], records: Records = Records { writes: morning() }) -> DayHours {
  rows = facts_of(records).recalculate(typed.map(text => Line { section: 1, text }), Revision {})
  Sheet.drafted(week(), rows).hours(60, records.projects())[0]
}

fn summary(day: DayHours) -> List<Text> {
  day.items.map(item => "{hours(item.minutes)} {item.project} {item.notes.join("; ")}".trim())
}

test "a day has the rounded hours that are printed for it" {
  day = drafted_monday([])
  expect summary(day) == ["0:45 Opera", "0:30 Big Hall"]
  expect not day.is_recounted and not day.has_check
}

test "a project may have any name" {
  name = each("Total", "Billed:", "CHECK: it", "Hall (old)", "1:00 with 2 saves", "| A", "Ü – 2")
  day = drafted_monday([], Records { writes: writes(name, "CHECK.odt", "08:04", [0, 1500]) })
  expect summary(day) == ["0:30 {name}"] and not day.is_recounted and not day.has_check
}

test "a row has the notes on the lines that give it a minute, in order" {
  day = drafted_monday([
    "15:00-15:30 Opera  # call # 2 ",
    "14:00-15:00 opera#site visit",
    "16:00-16:30 Opera  # overruled",
    "16:00-16:15 Big Hall  # tender",
    "16:15-17:00 unbilled  # lunch",
    "16:59-17:15 Opera  # one minute",
    "17:00-17:15 Opera  #",
    "# A note to myself",
  ])
  expect summary(day) == ["2:30 Opera call # 2; site visit; one minute", "0:45 Big Hall tender"]
}

test "a line that she reuses doesn't tell one client of another" {
  day = drafted_monday(["09:00-09:46 Big Hall  # you took this out of Opera"])
  expect summary(day) == ["1:15 Big Hall"]
}

test "a name in a third case goes to the project that the draft gave it to" {
  all = writes("opera", "a", "08:04", [0]) + writes("Opera", "b", "10:04", [0, 1500])
  day = drafted_monday(["08:00-09:05 unbilled", "14:00-15:00 OPERA # call"], Records {
    writes: all,
  })

  expect summary(day) == ["0:30 Opera", "1:00 opera call"] and not day.is_recounted
}

test "a total that she typed over isn't billed" {
  day = drafted_monday(["  | Billed:", "  |    2:00  Opera  (0:46 unrounded)"])
  expect summary(day) == ["0:45 Opera", "0:30 Big Hall"] and day.has_check
}

test "each kind of CHECK is seen, but not the word in her note" {
  expect drafted_monday(
    each("9-10 Opera", "9:00-9:30 Opra", "9:00-9:30 Opera\n9:10-9:20 Opera").lines()
  ).has_check
  expect not drafted_monday(["# CHECK: this", "9:00-9:30 Opera # CHECK: that"]).has_check

  notice = Notice {
    at: monday_at("08:00"),
    project: "Opera",
    event: :namesakes,
    folders: ["a", "b"],
  }

  expect drafted_monday([], Records { notices: [notice] }).has_check
}
