import ./activity { Write }
import ./samples { berlin, date, writes }

// Berlin's clocks are an hour ahead of the times here.
fn monday_writes() -> List<Write> {
  writes("Opera", "report.odt", "08:04", [0, 700, 2100, 2500])
    + writes("Big Hall", "model.skp", "08:58", [0, 1300])
    + writes("Big Hall", "rays/step_#.dat", "09:30", List.filled_by(20, i => i * 600))
}

fn facts_of(all: [Write]) -> Facts {
  Facts.of(Week.of(date("2027-01-04")), Records { writes: all }, Preferences {}, berlin())
}

fn section_text(rows: [Row], section: Int) -> Text {
  rows.filter(row => row.line.section == section).map(row => row.line.text).join("\n")
}

fn monday_with(typed: [Str]) -> Text {
  section_text(facts_of(monday_writes()).rows(typed.map(text => Line { section: 1, text })), 1)
}

test "a day has its blocks, their evidence, what was left out and the totals" {
  expect monday_with([]) == """
    09:00-09:46 Opera
      | 0:46 with 4 saves
      |   report.odt at 09:04 09:15 09:39 09:45
    09:46-10:20 Big Hall
      | 0:34 with 2 saves
      |   model.skp at 09:58 10:19
      |
      | Not billed:
      |   10:30 to 13:40 Big Hall: a numbered series of files (rays/step_0.dat and 19 more)
      |
      | Billed:
      |    0:45  Opera  (0:46 unrounded)
      |    0:30  Big Hall  (0:34 unrounded)
      |    1:15  Total  (1:20 unrounded)
    """
}

test "a correction takes its minutes from the blocks, whatever case its project is in" {
  text = monday_with(["9:30-10:00 big hall # call"])
  expect text.starts_with("09:00-09:30 Opera\n") and text.contains("\n10:00-10:20 Big Hall\n")
  expect text.contains("\n9:30-10:00 big hall # call\n  | 0:30 with 1 save\n")
  expect text.contains("0:30  Opera\n  |    0:45  Big Hall  (0:50 unrounded)")
  expect not text.contains("CHECK")
}

test "a line that may not do what she meant is kept and flagged" {
  expect monday_with(["Opera 2h"]).contains("Opera 2h\n  | CHECK: the line above changes no hours")
  expect monday_with(["15:00-16:00 Opra"]).contains("called \"Opra\"")

  both = monday_with(["15:00-17:00 Opera", "16:00-18:00 Big Hall"])
  expect both.count("overlaps") == 1 and both.ends_with("4:15  Total  (4:20 unrounded)")

  stray = Line { section: each(0, 8), text: "15:00-16:00 Opera" }
  expect section_text(facts_of([]).rows([stray]), stray.section).contains("Put it under a day")
}

test "the week adds up its days, and a session is split at local midnight" {
  rows = facts_of(writes("Opera", "r", "22:34", [0, 1200, 2400, 3300])).rows([])
  expect section_text(rows, 1).starts_with("23:30-24:00 Opera")
  expect section_text(rows, 2).starts_with("00:00-00:30 Opera")
  expect section_text(rows, 0).contains("Billed this week:\n|    1:00  Opera\n|    1:00  Total")
}
