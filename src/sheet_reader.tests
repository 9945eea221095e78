import random
import ./activity { Notice, Write }
import ./calendar { Week }
import ./draft { Facts }
import ./history { Revision }
import ./journal { Records }
import ./samples { berlin, date, facts_of, monday_at, morning, without_end_line, writes }
import ./wording { hours }

fn week() -> List<Day> { Week.of(date("2027-01-04")).days(berlin()) }

// `recorded` has the journal's projects.
fn Sheet.monday(self, step: Step, recorded: [Text] = []) -> DayHours {
  @hours(step, () => copy recorded)[0]
}

fn drafted_monday(typed: [Str], records: Records = Records { writes: morning() }) -> DayHours {
  facts = samples.facts_from(records)
  rows = facts.recalculate(typed.map(text => Line { section: 1, text }), Revision {})
  Sheet.drafted(week(), rows).monday(60, records.projects())
}

fn summary(day: DayHours) -> List<Text> {
  day.items.map(item => "{hours(item.minutes)} {item.project} {item.notes.join("; ")}".trim())
}

test "a day has the rounded hours that are printed for it" {
  day = drafted_monday([])
  expect summary(day) == ["0:45 Opera", "0:30 Big Hall"]
  expect not day.is_recounted and not day.has_check
}

test "a project may have any name" {
  name = each("Total", "Billed:", "CHECK: it", "Hall (old)", "1:00 with 2 saves", "| A", "Ü – 2")
  day = drafted_monday([], Records { writes: writes(name, "CHECK.odt", "08:04", [0, 1500]) })
  expect summary(day) == ["0:30 {name}"] and not day.is_recounted and not day.has_check
}

test "a row has the notes on the lines that give it a minute, in order" {
  day = drafted_monday([
    "15:00-15:30 Opera  # call # 2 ",
    "14:00-15:00 opera#site visit",
    "16:00-16:30 Opera  # overruled",
    "16:00-16:15 Big Hall  # tender",
    "16:15-17:00 unbilled  # lunch",
    "16:59-17:15 Opera  # one minute",
    "17:00-17:15 Opera  #",
    "# A note to myself",
  ])
  expect summary(day) == ["2:30 Opera call # 2; site visit; one minute", "0:45 Big Hall tender"]
}

test "a line that she reuses doesn't tell one client of another" {
  day = drafted_monday(["09:00-09:46 Big Hall  # you took this out of Opera"])
  expect summary(day) == ["1:15 Big Hall"]
}

// What she may leave or type between one # and the next. Her words may run into the program's.
type Part = hers | programs | both

test "a bill has all that she typed in a note, and nothing that the program did" (
  parts: List<Part>,
  is_final: Bool,
  seed: u32,
) {
  facts = facts_of(morning())
  var rng = random.new(seed), history = History.new(), typed = "Big Hall", expected = List<Text>()
  struck = redraft(
    redraft("", facts, edit history).replace("09:00-09:46 Opera\n", ""),
    facts,
    edit history,
  )
  own = (struck.cut_text("09:46 unbilled  # ").1 else panic("it's struck out")).cut('\n').0
  for i, part in parts {
    (before, after) = (["", " ", "\t"][rng.below(3)], ["", " ", "  "][rng.below(3)])
    typed.add("{before}#{after}")
    if part is not :programs {
      typed.add("call {i}")
      expected.push("call {i}")
    }

    if part is not :hers { typed.add("{after}{own}") }
  }

  text = struck.replace("unbilled  # {own}", typed)
  sheet = if is_final {
    Sheet.final(week(), without_end_line(text), history, 15)
  } else {
    Sheet.drafted(week(), recalculated(text, facts, history))
  }

  [item] = sheet.monday(15).items else panic("all of the morning is Big Hall's")
  expect item.notes.flat_map(note => note.split('#').map(words => "{words.trim()}")) == expected
  expect item.notes.all(note => note == note.trim())
}

test "a name in a third case goes to the project that the draft gave it to" {
  all = writes("opera", "a", "08:04", [0]) + writes("Opera", "b", "10:04", [0, 1500])
  day = drafted_monday(["08:00-09:05 unbilled", "14:00-15:00 OPERA # call"], Records {
    writes: all,
  })

  expect summary(day) == ["0:30 Opera", "1:00 opera call"] and not day.is_recounted
}

test "a total that she typed over isn't billed" {
  day = drafted_monday(["  | Billed:", "  |    2:00  Opera  (0:46 unrounded)"])
  expect summary(day) == ["0:45 Opera", "0:30 Big Hall"] and day.has_check
}

test "each kind of CHECK is seen, but not the word in her note" {
  expect drafted_monday(
    each("9-10 Opera", "9:00-9:30 Opra", "9:00-9:30 Opera\n9:10-9:20 Opera").lines()
  ).has_check
  expect not drafted_monday(["# CHECK: this", "9:00-9:30 Opera # CHECK: that"]).has_check

  notice = Notice {
    at: monday_at("08:00"),
    project: "Opera",
    event: :namesakes,
    folders: ["a", "b"],
  }

  expect drafted_monday([], Records { notices: [notice] }).has_check
}

// Recalculates a draft as the program does, and keeps its record.
fn redraft(text: Str, facts: Facts, edit history: History) -> Text {
  rows = recalculated(text, facts, history)
  page.render(rows, facts.day_titles(), history.remember(rows))
}

fn recalculated(text: Str, facts: Facts, history: History) -> List<PageRow> {
  found = page.parse(text, facts.day_titles()) else return facts.recalculate([], Revision {})
  facts.recalculate(found.lines, history.recall(found.revision) else panic("it was made here"))
}

// She changes `from` to `to` and deletes the end line in one save. The step is now 10 minutes.
fn final_monday(from: Str, to: Str, has_record: Bool = true) -> DayHours {
  var history = History.new()
  text = redraft("", facts_of(morning()), edit history)
  if not has_record { history = History.new() }

  sent = without_end_line(text.replace(from, to))
  Sheet.final(week(), sent, history, 10).monday(10, ["Opera", "Big Hall", "Dome"])
}

test "a final day that adds up is billed as printed, whatever the step is now" {
  day = final_monday("09:00-09:46 Opera", "08:00-08:46 opera # report", each(true, false))
  expect summary(day) == ["0:45 Opera report", "0:30 Big Hall"] and not day.is_recounted
}

test "her line overrules a final day's blocks from above them, even with the record gone" {
  to = each("09:00-10:00 Opera", "09:46-10:00 opera\n09:00-09:46 Opera")
  day = final_monday("09:00-09:46 Opera", to, each(true, false))
  expect summary(day) == ["1:00 Opera", "0:20 Big Hall"] and day.is_recounted
}

test "rounded hours that she types over in a final sheet are billed as printed" {
  day = final_monday("  |    0:45  Opera", "  |    1:00  Opera")
  expect summary(day) == ["1:00 Opera", "0:30 Big Hall"]
    and not day.is_recounted
    and not day.has_check
}

test "a total that she retypes to match may keep its unrounded figure, or drop it" {
  printed = "0:30  Big Hall  (0:34 unrounded)\n  |    1:15  Total  (1:20 unrounded)"
  (total, has_check) = each(
    ("1:30  Total  (1:20 unrounded)", false),
    ("1:30  Total", false),
    ("1:30  Total  (1:25 unrounded)", true),
    ("1:20  Total", true),
  )
  day = final_monday(printed, "0:45  Big Hall  (0:34 unrounded)\n  |    {total}")
  expect summary(day) == ["0:45 Opera", "0:45 Big Hall"] and day.has_check == has_check
}

test "a final day's new line may name a project that only the journal has" {
  day = final_monday("09:46-10:20 Big Hall", "09:46-10:20 dome")
  expect summary(day) == ["0:50 Opera", "0:30 Dome"] and day.is_recounted
}

test "a final day's line that can't be followed counts as a CHECK" {
  day = final_monday("\n== Tuesday", "14-15 Opera\n== Tuesday")
  expect summary(day) == ["0:45 Opera", "0:30 Big Hall"] and day.has_check
}

test "a line that was below the end line isn't billed to Sunday" {
  facts = facts_of(morning())
  var history = History.new()
  first = redraft("", facts, edit history)
  text = redraft(first + "15:00-16:00 Opera\n", facts, edit history)
  sunday = Sheet.final(week(), without_end_line(text), history, 15).hours(15, () => [])[6]
  expect sunday.items.is_empty() and not sunday.is_recounted
}

test "her line is hers, though an earlier draft had a block just like it" {
  var history = History.new()
  all = writes("Opera", "report.odt", "08:04", [0, 1500, 3000])
  early = redraft("", facts_of(all[..2]), edit history)
  late = redraft(early, facts_of(all), edit history)
  expect early.contains("\n09:00-09:30 Opera\n")

  text = late.replace("09:00-09:55 Opera", "09:15-10:00 Dome\n09:00-09:30 Opera")
  expect summary(Sheet.final(week(), without_end_line(text), history, 15).monday(15))
    == ["0:30 Opera", "0:30 Dome"]
}

test "a block that she moved and took back is the program's again in a final sheet" {
  (facts, block) = (facts_of(morning()), "09:00-09:46 Opera\n")
  var history = History.new()
  first = redraft("", facts, edit history)
  moved = redraft(first.replace(block, "").replace("== Tue", "{block}== Tue"), facts, edit history)
  expect moved != first and redraft(moved.replace(block, ""), facts, edit history) == first

  text = without_end_line(first.replace(block, "09:00-10:00 Big Hall\n{block}"))
  expect summary(Sheet.final(week(), text, history, 15).monday(15)) == ["1:15 Big Hall"]
}

test "a final day's line counts, though it reads like a block that she took out" {
  var history = History.new()
  text = redraft("", facts_of(morning()), edit history)
    .replace("09:00-09:46 Opera\n", "")
    .replace("== Tue", "08:00-17:00 Big Hall\n09:00-09:46 Opera\n== Tue")
  sent = Sheet.final(week(), without_end_line(text), each(history, History.new()), 15)
  expect summary(sent.monday(15)) == ["8:15 Big Hall", "0:45 Opera"]
}

test "no text crashes the reader of a final sheet" (text: Text, digits: u64) {
  _ = final_monday("0:45  Opera", each(text.replace("==", ""), "{digits}:00 Opera"))
}

// A place under Monday's heading, from just below it to just above Tuesday's.
fn somewhere_on_monday(lines: [Text], edit rng: random.Rng) -> Int {
  [some(top), some(end)] = ["== Mon", "== Tue"].map(
    day => lines.find_where(line => line.starts_with(day))
  ) else panic("a draft has its headings")
  rng.between(top + 1, end)
}

// Types a line anywhere under Monday, or deletes or moves the end of one of the blocks.
fn edited(text: Str, blocks: [Text], edit rng: random.Rng) -> Text {
  var lines = text.lines().map(line => "{line}")
  (start, length) = (540 + rng.below(120), rng.between(1, 60))
  times = [start, start + length].map(minutes => calendar.ClockTime { minutes }.written())
  if rng.chance(0.3) and rng.choice(blocks) is some(block) and lines.find(block) is some(at) {
    lines[at] = if rng.chance(0.5) { "" } else { block[..6] + times[1] + block[11..] }
  } else {
    name = ["Opera", "opera", "Big Hall", "DOME", "Annex", "annex", "unbilled"][rng.below(7)]
    note = if rng.chance(0.5) { "  # note {rng.below(99)}" } else { "" }
    lines.insert(somewhere_on_monday(lines, edit rng), "{times.join("-")} {name}{note}")
  }

  lines.join("\n")
}

fn monday_totals(rows: [PageRow]) -> List<(Text, Int)> {
  unrounded(wording.printed_charges(page.remarks_in(in_section(rows.map(row => row.line), 1))))
}

test "correcting a day as she makes it final bills what a recalculation would" (
  seed: u32,
  step: Step,
) {
  var rng = random.new(seed), history = History.new(), text = "", records = Records {}
  for _ in 0..rng.between(1, 3) {
    for _ in 0..3 {
      project = ["Opera", "Big Hall", "Dome"][rng.below(3)]
      records.writes.append(writes(project, "r", "08:00", [rng.below(7200)]))
    }

    (facts, known) = (facts_of(records.writes, step), records.projects())
    before = recalculated(text, facts, history)
    text = redraft(text, facts, edit history)
    untouched =
      Sheet.final(week(), without_end_line(text), history, 61 - step).monday(61 - step, known)
    expect untouched == Sheet.drafted(week(), before).monday(step, known)
    expect not untouched.is_recounted

    blocks = before
      .filter(row => row.author is :program and row.line.text[0].is_digit())
      .map(row => row.line.text)
    for _ in 0..rng.below(4) { text = edited(text, blocks, edit rng) }

    after = recalculated(text, facts, history)
    final = Sheet.final(week(), without_end_line(text), history, step).monday(step, known)
    expect final.is_recounted == (monday_totals(after) != monday_totals(before))
    if final.is_recounted {
      expect final.items == Sheet.drafted(week(), after).monday(step, known).items
    } else {
      expect final.items.map(item => item.minutes) == untouched.items.map(item => item.minutes)
    }
  }
}

// Types a line that a draft would query, or changes one that has a bar, somewhere under Monday.
fn mistyped(text: Str, edit rng: random.Rng) -> Text {
  var lines = text.lines().map(line => "{line}")
  at = somewhere_on_monday(lines, edit rng)
  if rng.chance(0.5) and lines[at].starts_with("  |") {
    is_total = lines[at].contains("Total")
    lines[at] = if is_total { "  |   9{lines[at][7..]}" } else { "{lines[at]} and more" }
  } else {
    typed = [
      "14-15 Opera",
      "  | 14:00-15:30 Opera",
      "|site visit",
      "  |    2:00  Dome",
      "  |    0:00  Dome",
      "  |    2:00  Total",
      "  | Billed:",
      "14:00-15:00 Opera\n14:00-15:00 unbilled",
    ]
    lines.insert(at, typed[rng.below(typed.size)])
  }

  lines.join("\n")
}

test "a day that she edits as she makes it final has a CHECK just if its draft would" (
  seed: u32,
  step: Step,
) {
  var rng = random.new(seed), history = History.new(), text = "", records = Records {}
  for project in ["Opera", "Big Hall", "Dome"] {
    records.writes.append(writes(project, "r", "08:00", [rng.below(7200)]))
    text = redraft(text, facts_of(records.writes, step), edit history)
  }

  // She may also clear away the saves, which is no mistake.
  for _ in 0..rng.below(3) { text = mistyped(text, edit rng) }
  if rng.chance(0.3) {
    text = text.lines()
      .filter(line => not line.contains(" save") and not line.contains(" at "))
      .join("\n")
  }

  drafted = Sheet.drafted(week(), recalculated(text, facts_of(records.writes, step), history))
  final = Sheet.final(week(), without_end_line(text), history, step)
  expect final.monday(step).has_check == drafted.monday(step).has_check
}

test "a final sheet whose saves she has cleared away isn't taken for an earlier draft" {
  var history = History.new()
  empty = redraft("", facts_of([]), edit history)
  all = samples.pdfs("Opera", 20, "08:04", 300)
  text = redraft(empty, facts_of(all), edit history)
  tidied = without_end_line(text).lines().filter(line => not line.contains(".pdf")).join("\n")
  day = Sheet.final(week(), tidied, history, 15).monday(15)
  expect summary(day) == ["1:45 Opera"] and not day.has_check
}
