// Works out a week's draft from the journal and from what she has typed.
import unicode
import zone { Zone }
import ./activity { Judged, Notice, are_in_order }
import ./billing { Charge }
import ./calendar { Day, Week }
import ./corrections { Correction }
import ./evidence { hours }
import ./journal { Records }
import ./judge
import ./page { Line, Row }
import ./preferences { Preferences }
import ./sessions { Block }
import ./timesheet { DaySheet, Timesheet }

const help = [
  "To correct a day, change or delete a block's line, or type a line under the day's heading:",
  "    14:00-15:30 Project name  # a note, if you like",
  "    12:00-12:45 unbilled",
  "Your lines are always kept, and overrule the saves. Delete one to take it back.",
]

// All that a draft is worked out from, apart from her edits.
pub type Facts {
  week: Week,
  days: List<Day>,
  judged: List<Judged>,
  notices: List<Notice>,
  projects: List<Text>,
  damaged_lines: Int,
  preferences: Preferences,
}
  claim are_in_order(@judged) and @days.size == 7

pub fn Facts.of(week: Week, records: Records, preferences: Preferences, place: Zone) -> Facts {
  claim result.judged == judge.judge(records.writes, preferences, place)
  claim result.days == week.days(place) and result.preferences == preferences

  var names = Set<Text>()
  for write in records.writes { names.add(write.project) }
  for notice in records.notices { names.add(notice.project) }

  Facts {
    week,
    days: week.days(place),
    judged: judge.judge(records.writes, preferences, place),
    notices: records.notices,
    projects: names.keys(),
    damaged_lines: records.damaged_lines,
    preferences,
  }
}

pub fn Facts.day_titles(self) -> List<Text> { @days.map(day => day.title()) }

fn Facts.project_called(self, name: Str) -> Text? {
  @projects.first_where(known => known == name)
    else @projects.first_where(known => unicode.name_key(known) == unicode.name_key(name))
}

// The correction in a line, if it has one, with the project spelled as its folder is.
fn Facts.correction_in(self, line: Line, day: Day) -> Correction? {
  typed = try (corrections.parse(line.text, day) catch _ { none })
  Correction { ..typed, project: typed.project.map(name => @project_called(name) else name) }
}

fn Facts.corrections_in(self, lines: [Line], day: Day) -> List<Correction> {
  lines.filter_map(line => @correction_in(line, day))
}

fn in_section(lines: [Line], section: Int) -> List<Line> {
  lines.filter(line => line.section == section)
}

// What the week comes to, given the lines that are hers.
fn Facts.timesheet(self, typed: [Line]) -> Timesheet {
  Timesheet.of(List.filled_by(@days.size, i => {
    fixes = @corrections_in(in_section(typed, i + 1), @days[i])
    DaySheet.of(@judged, @days[i], fixes, @preferences)
  }))
}

// Every line of the program's but a block's begins with a bar, so it can't pass for a correction.
fn remarks(section: Int, texts: [Text]) -> List<Row> {
  indent = if section == 0 { "" } else { "  " }
  texts.map(text => Row {
    line: Line { section, text: "{indent}| {text}".trim_end() },
    author: :program,
  })
}

fn Facts.block_rows(self, section: Int, day: Day, block: Block) -> List<Row> {
  proved require block.start < block.end

  text = Correction { start: block.start, end: block.end, project: block.project }.written(day)
  var support = evidence.saves_in(block, @judged, day)
  if evidence.save_after(block, @judged, day) is some(save) { support.push(save) }

  [Row { line: Line { section, text }, author: :program }] + remarks(section, support)
}

// Tells her what came of a line that she typed under a day. `below` has the later corrections.
fn Facts.reply(self, line: Line, day: Day, below: [Correction]) -> List<Text> {
  _ = corrections.parse(line.text, day) catch mistake {
    return ["CHECK: the line above changes no hours. {mistake.advice}"]
  }

  fix = @correction_in(line, day) else return []
  var replies = List<Text>()
  if fix.project is some(project) {
    replies = evidence.saves_in(Block { start: fix.start, end: fix.end, project }, @judged, day)
    if not @projects.has(project) {
      replies.push("CHECK the name: nothing was saved in a project called \"{project}\" this week.")
    }
  }

  if below.any(other => other.start < fix.end and fix.start < other.end) {
    replies.push("CHECK: a line of yours below overlaps this one, and counts where it does.")
  }

  replies
}

// Her lines in their order, each followed by the program's reply.
fn with_replies(typed: [Line], reply: fn(Int) -> List<Text>) -> List<Row> {
  claim every line in typed { result.has(Row { line, author: :her }) }

  var rows = List<Row>()
  for i, line in typed {
    rows.push(Row { line, author: :her })
    rows.append(remarks(line.section, reply(i)))
  }

  rows
}

fn titled(title: Str, lines: [Text]) -> List<Text> {
  if lines.is_empty() { [] } else { ["", title] + lines.map(line => "  {line}") }
}

fn totals(title: Str, charges: [Charge]) -> List<Text> {
  all = Charge {
    project: "Total",
    worked: charges.sum(charge => charge.worked),
    billed: charges.sum(charge => charge.billed),
  }

  titled(
    title,
    if charges.is_empty() { [] } else { (charges + [all]).map(each => charge_line(each)) },
  )
}

fn charge_line(charge: Charge) -> Text {
  exact = if charge.worked == charge.billed { "" } else { "  ({hours(charge.worked)} unrounded)" }
  "{hours(charge.billed).pad_start(5)}  {charge.project}{exact}"
}

fn Facts.day_rows(self, section: Int, sheet: DaySheet, typed: [Line]) -> List<Row> {
  claim every line in typed { result.has(Row { line, author: :her }) }

  day = sheet.day
  summary = titled("Not billed:", evidence.discounted(@judged, day))
    + titled("The watcher:", evidence.watch_notices(@notices, day))
    + totals("Billed:", sheet.charges)

  sheet.blocks.flat_map(block => @block_rows(section, day, block))
    + with_replies(typed, i => @reply(typed[i], day, @corrections_in(typed[i + 1..], day)))
    + remarks(section, summary)
}

fn rows_outside_days(typed: [Line]) -> List<Row> {
  claim every line in typed { result.has(Row { line, author: :her }) }

  with_replies(typed, i => if typed[i].text.trim().starts_with("#") {
    []
  } else {
    ["CHECK: the line above changes no hours. Put it under a day, or begin a note with #."]
  })
}

fn Facts.top_rows(self, charges: [Charge]) -> List<Row> {
  var lines = ["Timesheet for {@week.name()}, {@days[0].date} to {@days[6].date}"]
    + totals("Billed this week:", charges)
    + [""]
    + help.map(line => "{line}")
  if @damaged_lines > 0 {
    count = @damaged_lines.with_noun("damaged line", "damaged lines")
    lines.push("CHECK: {count} in the journal had to be left out.")
  }

  remarks(0, lines)
}

// The whole draft, given the lines that are hers.
fn Facts.rows(self, typed: [Line]) -> List<Row> {
  claim every line in typed { result.has(Row { line, author: :her }) }

  week = @timesheet(typed)
  var rows = @top_rows(week.charges)
  for section in 0..page.last_section + 1 {
    invariant every line in typed {
      if line.section < section { rows.has(Row { line, author: :her }) }
    }

    hers = in_section(typed, section)
    is_day = 0 < section < page.last_section
    rows.append(
      if is_day {
        @day_rows(section, week.days[section - 1], hers)
      } else {
        rows_outside_days(hers)
      }
    )
  }

  rows
}

// A block that she deleted or shortened would come back at the next recalculation. So the minutes
// that she took out of it are written down as a correction, which is hers from then on.
fn Facts.strikes(self, edits: page.Edits) -> List<Line> {
  var lines = List<Line>()
  for removed in edits.removed {
    day = @days.get(removed.section - 1) else continue
    block = @correction_in(removed, day) else continue
    fixes = @corrections_in(in_section(edits.typed, removed.section), day)
    minutes = corrections.apply(List<Text?>.filled(day.length(), none), [block])
    for gone in timesheet.uncorrected_blocks(minutes, fixes) {
      strike = Correction { start: gone.start, end: gone.end, project: none }
      text = "{strike.written(day)}  # you took this out of {gone.project}"
      lines.push(Line { section: removed.section, text })
    }
  }

  lines
}

// `found` is what her draft has now, and `drafted` is what the program had written in it.
pub fn Facts.recalculate(self, found: [Line], drafted: [Line]) -> List<Row> {
  // Whatever the journal and the settings are, each line that she typed or changed is in the new
  // draft, to the letter and under the same day.
  claim every line in found {
    drafted.has(line.squeezed()) or result.has(Row { line, author: :her })
  }

  edits = page.edits(found, drafted)
  @rows(@strikes(edits) + edits.typed)
}
