import random
import ./activity { Write, saves_among }
import ./rounding
import ./samples {
  berlin, date, facts_of, her_early_hour, her_hour, morning, pdfs, results, writes,
}
import ./wording { hours }

// Her morning, and a simulation that follows it.
fn monday_facts() -> Facts {
  rays = writes("Big Hall", "rays/step_#.dat", "09:30", List.filled_by(20, i => i * 600))
  facts_of(morning() + rays)
}

fn section_text(rows: [PageRow], section: Int) -> Text {
  rows.filter(row => row.line.section == section).map(row => row.line.text).join("\n")
}

fn monday_with(typed: [Str]) -> Text {
  section_text(monday_facts().rows(typed.map(text => Line { section: 1, text })), 1)
}

test "a day has its blocks, their evidence, what was left out and the totals" {
  expect monday_with([]) == """
    09:00-09:46 Opera
      | 0:46 with 4 saves
      |   report.odt at 09:04 09:15 09:39 09:45
    09:46-10:20 Big Hall
      | 0:34 with 2 saves
      |   model.skp at 09:58 10:19
      |
      | Not billed:
      |   10:30 to 13:40 Big Hall: a numbered series of files (rays/step_0.dat and 19 more)
      |
      | Billed:
      |    0:45  Opera  (0:46 unrounded)
      |    0:30  Big Hall  (0:34 unrounded)
      |    1:15  Total  (1:20 unrounded)
    """
}

test "a correction takes its minutes from the blocks, whatever case its project is in" {
  text = monday_with(["9:30-10:00 big hall # call"])
  expect text.starts_with("09:00-09:30 Opera\n") and text.contains("\n10:00-10:20 Big Hall\n")
  expect text.contains("\n9:30-10:00 big hall # call\n  | 0:30 with 1 save\n")
  expect text.contains("0:30  Opera\n  |    0:45  Big Hall  (0:50 unrounded)")
  expect not text.contains("CHECK")
}

test "a line that may not do what she meant is kept and flagged" {
  expect monday_with(["Opera 2h"]).contains("Opera 2h\n  | CHECK: the line above changes no hours")
  expect monday_with(["15:00-16:00 Opra"]).contains("called \"Opra\"")

  both = monday_with(["15:00-17:00 Opera", "16:00-18:00 Big Hall"])
  expect both.count("overlaps") == 1 and both.ends_with("4:15  Total  (4:20 unrounded)")

  stray = Line { section: each(0, 8), text: "15:00-16:00 Opera" }
  expect section_text(facts_of([]).rows([stray]), stray.section).contains("Put it under a day")
}

test "unbilled with a comma after it takes time off, and isn't billed as a project" {
  expect monday_with(["09:00-09:46 unbilled, dentist"]).ends_with("0:30  Total  (0:34 unrounded)")
}

test "the week adds up its days, and a session is split at local midnight" {
  rows = facts_of(writes("Opera", "r", "22:34", [0, 1200, 2400, 3300])).rows([])
  expect section_text(rows, 1).starts_with("23:30-24:00 Opera")
  expect section_text(rows, 2).starts_with("00:00-00:30 Opera")
  expect section_text(rows, 0).contains("Billed this week:\n|    1:00  Opera\n|    1:00  Total")
}

// Recalculates a draft, after `change` has edited its text as she would.
fn after_edit(rows: [PageRow], facts: Facts, change: fn(Text) -> Text) -> List<PageRow> {
  edited = change(page.render(rows, facts.day_titles(), "r"))
  found = page.parse(edited, facts.day_titles()) else panic("it has its end line")
  facts.recalculate(found.lines, Revision.of(rows))
}

fn her_lines(rows: [PageRow]) -> List<Text> {
  rows.filter(row => row.author is :her).map(row => row.line.text)
}

fn monday_after(from: Str, to: Str) -> List<PageRow> {
  facts = monday_facts()
  after_edit(facts.rows([]), facts, text => text.replace(from, to))
}

test "a block that she deletes stays deleted, until she deletes the line that says so" {
  rows = monday_after("09:00-09:46 Opera\n", "")
  strike = "09:00-09:46 unbilled  # you took this out of Opera"
  expect her_lines(rows) == [strike] and not section_text(rows, 0).contains("Opera")

  facts = monday_facts()
  expect after_edit(rows, facts, text => text) == rows
  expect after_edit(rows, facts, text => text.replace(strike, "")) == facts.rows([])
}

test "a block that she changes is billed as she changed it" {
  moved = monday_after("09:00-09:46 Opera", "08:00-09:30 Opera")
  expect her_lines(moved)
    == ["09:30-09:46 unbilled  # you took this out of Opera", "08:00-09:30 Opera"]
  expect section_text(moved, 0).contains("1:30  Opera\n")

  reassigned = monday_after("09:00-09:46 Opera", "09:00-09:46 Big Hall")
  expect her_lines(reassigned) == ["09:00-09:46 Big Hall"]
  expect section_text(reassigned, 0).contains("1:15  Big Hall  (1:20 unrounded)")
}

// Her lines and Monday's blocks after she types a line under Monday, and later changes it.
fn after_retyping(first: Str, second: Str) -> (List<Text>, List<Text>) {
  typed = monday_after("\n== Tuesday", "{first}\n\n== Tuesday")
  rows = after_edit(typed, monday_facts(), text => text.replace(first, second))
  (her_lines(rows), blocks_in(rows))
}

test "a line of hers that she deletes, or moves elsewhere, is taken back" {
  second = each("", "15:00-16:00 Opera")
  expect after_retyping("09:00-10:20 Opera", second)
    == (second.lines().map(line => "{line}"), ["Mon 09:00-09:46 Opera", "Mon 09:46-10:20 Big Hall"])
}

test "shortening her line only takes time from the project that it names" {
  expect after_retyping("08:00-11:00 Opera", "08:00-09:30 Opera")
    == (
      ["09:30-09:46 unbilled  # you took this out of Opera", "08:00-09:30 Opera"],
      ["Mon 09:46-10:20 Big Hall"],
    )
  expect after_retyping("08:00-11:00 unbilled", "08:00-09:30 unbilled")
    == (["08:00-09:30 unbilled"], ["Mon 09:30-09:46 Opera", "Mon 09:46-10:20 Big Hall"])
}

test "a total that she types over is kept and flagged, and the true one comes back" {
  text = section_text(monday_after("  |    0:45  Opera", "  |    2:00  Opera"), 1)
  expect text.contains("2:00  Opera  (0:46 unrounded)\n  | CHECK") and text.contains("0:45  Opera")
}

type Hall = opera | dome
type Slot = Int where 0 <= it < 36

// Slots are five minutes long, from 09:00 on the clock.
type Step = save(Slot, Hall) | copy_in(Slot, Hall) | correct(Slot, Slot, Hall?) | delete_block(u8)

fn clock(slot: Int) -> Text { calendar.ClockTime { minutes: 540 + slot * 5 }.written() }

// Reads who is billed from the draft's own text, and checks that no two blocks overlap.
fn billed_by_text(rows: [PageRow]) -> Map<Int, Text> {
  var owners = Map<Int, Text>()
  for row in rows {
    if row.line.text.trim().starts_with("|") { continue }
    (start, end) = (minutes_in(row.line.text[..5]), minutes_in(row.line.text[6..11]))
    for minute in start..end {
      if row.author is :program { expect not owners.has(minute) }
      owners[minute] = row.line.text.words().list()[1]
    }
  }

  owners
}

fn minutes_in(time: Str) -> Int {
  (hour, minute) = time.trim().cut(':')
  (hour.to_int() else panic("no hour")) * 60 + (minute?.to_int() else panic("no minute"))
}

// Checks that each block is directly followed by the times of its saves, or by the one it leads to.
fn check_evidence(rows: [PageRow], facts: Facts) {
  saves = saves_among(facts.judged)
  for i, row in rows {
    if row.author is :her or not row.line.text[0].is_digit() { continue }
    text = row.line.text
    (start, end) = (minutes_in(text[..5]), minutes_in(text[6..11]))
    minutes = saves
      .filter(save => save.project == text[12..])
      .map(save => save.minute() - facts.days[0].start)
    inside = minutes.filter(minute => start <= minute < end)
    expect rows[i + 1].line.text.contains("with {inside.size} save")

    shown = inside.first() else minutes.first_where(minute => minute >= end) else panic("no save")
    expect rows[i + 2].line.text.contains("r at {clock((shown - 540) / 5)}")
  }
}

test "whatever she saves and edits, her word stands and the totals follow the lines" (
  steps: List<Step>,
) {
  var all = List<Write>(), facts = facts_of([]), rows = facts.rows([]), said = Map<Int, Text>()
  for step in steps.first_items(12) {
    var from = "\n== Tuesday", to = "\n== Tuesday"
    match step {
      :save(slot, hall) => all.append(writes(hall.name, "r", "08:00", [slot * 300]))
      :copy_in(slot, hall) =>
        all.push(Write { ..writes(hall.name, "c", "08:00", [slot * 300])[0], trace: :old_date })
      :correct(a, b, hall) => {
        (start, end, name) = (min(a, b), max(a, b) + 1, hall?.name else "unbilled")
        to = "{clock(start)}-{clock(end)} {name}\n{from}"
        for minute in 540 + start * 5..540 + end * 5 { said[minute] = name }
      }
      :delete_block(n) => {
        blocks = rows.filter(row => row.author is :program and row.line.text[0].is_digit())
        if blocks.is_empty() { continue }
        (from, to) = (blocks[n % blocks.size].line.text, "")
        for minute in minutes_in(from[..5])..minutes_in(from[6..11]) { said[minute] = "unbilled" }
      }
    }

    facts = facts_of(all)
    rows = after_edit(rows, facts, text => text.replace(from, to))
    check_evidence(rows, facts)
    billed = billed_by_text(rows)
    for minute, name in said { expect billed.get(minute) == name }

    worked = billed.count((_, name) => name != "unbilled")
    if worked > 0 {
      total = section_text(rows, 1).lines().last() else panic("a day with work has lines")
      expect total.contains("{hours((worked + 7) / 15 * 15)}  Total")
      expect total.contains(hours(worked))
    }
  }

  expect after_edit(rows, facts, text => text) == rows
}

test "time that she cuts off a line is unbilled, however often she has changed it" (seed: u32) {
  var rng = random.new(seed), all = List<Write>()
  for i, second in samples.uneven(8, 300, 2400, seed) {
    all.append(writes(["opera", "dome"][rng.below(2)], "{Char(u8(97 + i))}", "08:00", [second]))
  }

  facts = facts_of(all)
  var rows = facts.rows([]), expected = billed_by_text(rows)
  for _ in 0..6 {
    lines = rows
      .map(row => row.line.text)
      .filter(text => text[0].is_digit() and not text.contains("unbilled"))
    line = rng.choice(lines) else panic("no line is cut down to nothing")
    (start, end) = (minutes_in(line[..5]), minutes_in(line[6..11]))
    new_start = start + rng.below(2) * rng.below(end - start)
    new_end = end - rng.below(2) * rng.below(end - new_start)
    times = [new_start, new_end].map(minutes => calendar.ClockTime { minutes }.written())
    changed = times.join("-") + line[11..] + ["", " # checked"][rng.below(2)]
    rows = after_edit(rows, facts, text => text.replace("\n{line}\n", "\n{changed}\n"))
    for minute in start..end {
      if not (new_start <= minute < new_end) { expected[minute] = "unbilled" }
    }

    expect billed_by_text(rows) == expected
  }
}

fn facts_in_utc(all: [Write], settings: Str = "") -> Facts {
  week = Week.of(date("2027-01-04"))
  Facts.of(week, Records { writes: all }, preferences.parse(settings), Zone.new_utc())
}

// The week's drafted blocks, each after the name of its day.
fn blocks_in(rows: [PageRow]) -> List<Text> {
  rows
    .filter(row => row.author is :program and row.line.text[0].is_digit())
    .map(row => "{["Mon", "Tue"][row.line.section - 1]} {row.line.text}")
}

fn blocks_for(all: [Write], settings: Str = "") -> List<Text> {
  blocks_in(facts_in_utc(all, settings).rows([]))
}

fn bills_in_all(rows: [PageRow], total: Str) -> Bool {
  section_text(rows, 0).contains(" {total}  Total\n")
}

test "a night of named results isn't billed, and is listed on both days" {
  rows = facts_in_utc(her_hour() + results()).rows([])
  expect blocks_in(rows) == ["Mon 16:00-17:00 Opera"] and bills_in_all(rows, "1:00")

  why = "Opera: written all through the night"
  expect section_text(rows, 1)
    .contains("Not billed:\n  |   17:20 to 23:40 {why} (results/row_a_left.wav and 19 more)\n")
  expect section_text(rows, 2)
    .contains("Not billed:\n  |   00:00 to 07:00 {why} (results/row_k_left.wav and 21 more)")
}

test "results in their own folders aren't billed, and nor is their summary" {
  summary = writes("Opera", "summary.txt", "07:00:30", [24 * 3600])
  expect blocks_for(her_hour() + results("results/*/ir.wav") + summary) == ["Mon 16:00-17:00 Opera"]
}

test "her evening's notes beside the results are billed" {
  notes = writes("Opera", "notes.odt", "21:04", [0, 1500])
  rows = facts_in_utc(her_hour() + results() + notes).rows([])
  expect blocks_in(rows) == ["Mon 16:00-17:00 Opera", "Mon 21:00-21:30 Opera"]
  expect bills_in_all(rows, "1:30")
}

test "a numbered run doesn't take in her saves with the same ending" {
  measured = writes("Opera", "measured.wav", "21:04", [0, 1500])
  expect blocks_for(her_hour() + results("rays/step_#.wav") + measured)
    == ["Mon 16:00-17:00 Opera", "Mon 21:00-21:30 Opera"]
}

test "her hour is billed beside fast results that she has named as automatic" {
  output = List.filled_by(900, i => {
    name = "{Char(u8(97 + i % 26))}{Char(u8(97 + i / 26 % 26))}{Char(u8(97 + i / 676))}"
    writes("Opera", "results/{name}.wav", "15:30", [i * 8])[0]
  })

  expect blocks_for(her_hour() + output, "automatic Opera/results/") == ["Mon 16:00-17:00 Opera"]
}

test "results that stop at 04:00 aren't billed" {
  expect blocks_for(her_hour() + results()[..33]) == ["Mon 16:00-17:00 Opera"]
}

test "her late evening on two files is billed" {
  report = writes("Opera", "report.odt", "22:04", [0, 43 * 60, 96 * 60, 145 * 60])
  annex = writes("Opera", "annex.odt", "22:30", [0, 45 * 60, 95 * 60])
  expect blocks_for(report + annex) == ["Mon 22:00-24:00 Opera", "Tue 00:00-00:30 Opera"]
}

test "a night of files that she calls hands-on is billed" {
  expect blocks_for(her_hour() + results(), "hands-on *.wav")
    == ["Mon 16:00-24:00 Opera", "Tue 00:00-07:01 Opera"]
}

test "her line overrules a night of results, though she typed it before the night was over" {
  evening = facts_in_utc(her_hour() + results()[..20]).rows([])
  rows = after_edit(
    evening,
    facts_in_utc(her_hour() + results()),
    text => text.replace("\n== Tuesday", "17:00-18:00 Opera\n\n== Tuesday"),
  )

  expect her_lines(rows) == ["17:00-18:00 Opera"] and bills_in_all(rows, "2:00")
  expect blocks_in(rows) == ["Mon 16:00-17:00 Opera"]
}

test "a run that begins with the last file of a burst starts no session" {
  var all = List.filled_by(7, i => writes("Opera", "{Char(u8(97 + i))}.pdf", "10:00", [i])[0])
  for step in 1..=10 {
    all.append(writes("Opera", "step_{step}.dat", "10:00:07", [(step - 1) * 120]))

    // It takes five steps to show the rhythm, and until then they pass for hers.
    expect blocks_for(all).is_empty() == (step is not 2..=4)
  }

  expect section_text(facts_in_utc(all).rows([]), 1)
    .contains("10:00 Opera: a burst of many files at once (a.pdf and 6 more)")
}

test "a copy doesn't decide which of two saves at one instant came first" {
  saves = writes("Opera", "report.odt", "10:00", [0]) + writes("Dome", "model.skp", "10:00", [0])
  copied = Write { ..writes("Dome", "plan.pdf", "08:00", [0])[0], trace: :old_date }
  expect blocks_for(each(saves, [copied] + saves)) == ["Mon 09:56-10:01 Opera"]
}

test "a sync of seven files to each of three projects isn't billed, and is listed for each" {
  halls = ["Big Hall", "Studio", "Opera"]
  rows = facts_in_utc(her_early_hour() + halls.flat_map(hall => pdfs(hall, 7, "10:25"))).rows([])
  expect blocks_in(rows) == ["Mon 09:00-10:00 Opera"]

  lines =
    halls.map(hall => "  |   10:25 {hall}: a burst of many files at once (a.pdf and 6 more)\n")
  expect section_text(rows, 1).contains("Not billed:\n{lines.join("")}")
}

test "four files in each of two projects are a burst, unless over ten seconds lie between" {
  start = her_early_hour() + pdfs("Big Hall", 4, "10:25")
  expect blocks_for(start + pdfs("Studio", 4, "10:25:10")) == ["Mon 09:00-10:00 Opera"]
  expect blocks_for(start + pdfs("Studio", 4, "10:25:11"))
    == ["Mon 09:00-10:00 Opera", "Mon 10:00-10:26 Big Hall"]
}

test "her save during a slow burst in another project is billed" {
  all = her_early_hour() + pdfs("Big Hall", 12, "09:58:30", 5)
  expect blocks_for(all) == ["Mon 09:00-10:00 Opera"]
  expect saves_among(facts_in_utc(all).judged) == her_early_hour()
}

test "results aren't billed though the pattern that names them has a note after it" {
  output = [
    ("stalls", "18:04"),
    ("circle", "18:25"),
    ("box", "18:41"),
    ("gallery", "18:59"),
  ].flat_map(((seat, time)) => writes("Opera", "results/{seat}.wav", time, [0]))
  settings = "automatic Opera/results/  # calculations" + each("", "\npause 45 # minutes")
  expect bills_in_all(facts_in_utc(her_early_hour() + output, settings).rows([]), "1:00")
}

// It's drafted as 09:00-12:00 Opera.
fn her_morning() -> Facts {
  times = ["09:04", "09:31", "09:59", "10:20", "10:47", "11:15", "11:33", "11:59"]
  facts_in_utc(times.flat_map(time => writes("Opera", "report.odt", time, [0])))
}

// She replaces her morning's block with `typed`, and after a recalculation changes `from` to `to`.
fn morning_after(typed: Str, from: Str, to: Str) -> List<PageRow> {
  facts = her_morning()
  rows = after_edit(facts.rows([]), facts, text => text.replace("09:00-12:00 Opera", typed))
  after_edit(rows, facts, text => text.replace(from, to))
}

test "giving her line to another project takes it back" {
  line = "09:00-12:00 Opera  # report"
  rows = morning_after(line, line, "09:00-11:00 Big Hall")
  expect her_lines(rows) == ["09:00-11:00 Big Hall"]
    and blocks_in(rows) == ["Mon 11:00-12:00 Opera"]
  expect section_text(rows, 0).contains("2:00  Big Hall\n|    1:00  Opera\n|    3:00  Total\n")
}

test "deleting her line takes it back, though another of hers overlaps it" {
  (report, call) = ("09:00-12:00 Opera  # report", "11:00-12:00 Opera  # call")
  rows = morning_after("{report}\n{call}", report, "")
  expect her_lines(rows) == [call] and blocks_in(rows) == ["Mon 09:00-11:00 Opera"]
  expect section_text(rows, 0).contains("3:00  Opera\n|    3:00  Total\n")
}

test "a line that she takes back leaves no trace, whatever her other lines are" (seed: u32) {
  var rng = random.new(seed), typed = List<Line>()
  for i in 0..rng.between(1, 4) {
    (start, name) = (rng.below(24), ["Opera", "Opera", "Big Hall", "unbilled"][rng.below(4)])
    text = "{clock(start)}-{clock(start + rng.between(1, 24))} {name}  # {i}"
    typed.push(Line { section: 1, text })
  }

  // She deletes one of them, or gives it to Studio at any times.
  (facts, start) = (her_morning(), rng.below(24))
  given = Line { section: 1, text: "{clock(start)}-{clock(start + rng.between(1, 24))} Studio" }
  for at, line in typed {
    deleted = after_edit(facts.rows(typed), facts, text => text.replace(line.text, ""))
    expect deleted == facts.rows(typed[..at] + typed[at + 1..])

    moved = after_edit(facts.rows(typed), facts, text => text.replace(line.text, given.text))
    expect moved == facts.rows(typed[..at] + [given] + typed[at + 1..])
  }
}

// Where one of the blocks is, and how many lines it has with its saves.
fn any_block(rows: [PageRow], edit rng: random.Rng) -> (Int, Int) {
  at = rng.choice(List.filled_by(rows.size, i => i).filter(i => not rows[i].line.has_bar()))
    else panic("each save is in a block")
  saves = rows[at + 1..].find_where(row => not row.line.has_bar() or row.line.text == "  |")
  (at, 1 + (saves else panic("the totals are below it")))
}

// Whether a line of the program's has a bar, and is the only one that reads so.
fn marks_a_place(row: PageRow, rows: [PageRow]) -> Bool {
  row.line.has_bar() and rows.count(other => other.line == row.line) == 1
}

test "the lines that she typed are hers, whatever they read like, and no others are" (seed: u32) {
  var rng = random.new(seed), all = List<Write>()
  for i in 0..rng.between(1, 6) {
    project = ["Opera", "Dome"][rng.below(2)]
    all.append(writes(project, "{Char(u8(97 + i))}", "09:00", [i * 2400 + rng.below(2) * 900]))
  }

  facts = facts_in_utc(all)
  written = facts.rows([])
  var monday = written.filter(row => row.line.section == 1)
  (from, size) = any_block(monday, edit rng)
  if rng.chance(0.2) {
    // She moves a block with its saves, to the top or the foot.
    (block, rest) = (monday[from..from + size], monday[..from] + monday[from + size..])
    monday = if rng.chance(0.5) { block + rest } else { rest + block }
  } else {
    // She may delete a block's saves. She types a block's line in another place, and may delete
    // that block, with its saves or without.
    if rng.chance(0.5) { monday.remove_range(from + 1, from + size) }

    (at, length) = any_block(monday, edit rng)
    retyped = PageRow { ..monday[at], author: :her }
    monday.remove_range(at, at + [0, 1, length][rng.below(3)])
    to = rng.below(monday.size + 1)
    if not monday[min(at, to)..max(at, to)].any(row => marks_a_place(row, written)) { return }
    monday.insert(to, retyped)
  }

  times = "{clock(rng.below(12))}-{clock(rng.between(12, 60))}"
  other = Line { section: 1, text: "{times} {["Studio", "unbilled"][rng.below(2)]}" }
  monday.insert(rng.below(monday.size + 1), PageRow { line: other, author: :her })

  found = written.filter(row => row.line.section == 0) + monday
  rows = facts.recalculate(found.map(row => row.line), Revision.of(written))
  expect rows == facts.rows(found.filter(row => row.author is :her).map(row => row.line))
  expect after_edit(rows, facts, text => text) == rows
}

type Weekday = Int where 0 <= it < 7

// The lines below a title, as in "0:45  opera  (0:46 unrounded)", as (name, billed, worked).
fn charges_in(text: Str, title: Str) -> List<(Text, Int, Int)> {
  var found = List<(Text, Int, Int)>()
  for line in (text.cut_text("{title}\n").1 else "").lines() {
    words = line.words().list()
    if words.size < 3 { break }
    billed = minutes_in(words[1])
    found.push((words[2], billed, if words.size > 3 { minutes_in(words[3][1..]) } else { billed }))
  }

  found
}

test "the printed hours add up, in a week when the clocks go back" (
  saves: List<(Weekday, Slot, Hall)>,
  lines: List<(Weekday, Slot, Hall?)>,
  step: rounding.Step,
) {
  monday = date("2027-10-25")
  all = saves.map(((day, slot, hall)) => Write {
    at: monday.start_of_day() + 24h * day + 8h + 5m * slot,
    project: hall.name,
    file: "r",
  })

  typed = lines.map(((day, slot, hall)) => Line {
    section: day + 1,
    text: "{clock(slot)}-{clock(slot + 7)} {hall?.name else "unbilled"}",
  })

  rows =
    Facts.of(Week.of(monday), Records { writes: all }, Preferences { step }, berlin()).rows(typed)

  var days = List<(Text, Int, Int)>()
  for section in 1..=7 {
    owners = billed_by_text(rows.filter(row => row.line.section == section))
    charges = charges_in(section_text(rows, section), "Billed:")
    for name in ["opera", "dome"] {
      (_, billed, worked) = charges.first_where(each => each.0 == name) else (name, 0, 0)
      expect worked == owners.count((_, owner) => owner == name)
      expect billed % step == 0 and (billed - worked).abs() < step
    }

    total = owners.count((_, owner) => owner != "unbilled")
    rounded = (total + step / 2) / step * step
    expect if total == 0 { charges.is_empty() } else { charges.last() == ("Total", rounded, total) }
    expect charges.sum(each => each.1) == 2 * rounded
    days.append(charges)
  }

  week = charges_in(section_text(rows, 0), "Billed this week:")
  expect week.size == Set.of(days.map(each => each.0)).size
  for (name, billed, worked) in week {
    own = days.filter(each => each.0 == name)
    expect billed == own.sum(each => each.1) and worked == own.sum(each => each.2)
  }
}
