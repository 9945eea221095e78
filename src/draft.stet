// Works out a week's draft from the journal and from what she has typed.
import unicode
import zone { Zone }
import ./activity { Judged, Notice, are_in_order }
import ./calendar { Day, Week }
import ./corrections { Correction }
import ./evidence
import ./history { Revision }
import ./journal { Records }
import ./judge
import ./ledger { DayLedger, WeekLedger }
import ./page { Line, PageRow, in_section }
import ./preferences { Preferences }
import ./project_hours { Charge }
import ./sessions { Block }
import ./wording { billed_title, charge_line }

const help = [
  "To correct a day, change or delete a block's line, or type a line under the day's heading:",
  "    14:00-15:30 Project name  # a note, if you like",
  "    12:00-12:45 unbilled",
  "Your lines are always kept, and overrule the saves. Delete one to take it back.",
]

// All that a draft is worked out from, apart from her edits.
pub type Facts {
  week: Week,
  days: List<Day>,
  judged: List<Judged>,
  notices: List<Notice>,
  pub readonly projects: List<Text>,
  damaged_lines: Int,
  preferences: Preferences,
}
  claim are_in_order(@judged) and @days.size == 7

pub fn Facts.of(week: Week, records: Records, preferences: Preferences, place: Zone) -> Facts {
  claim result.judged == judge.judge_until_settled(records.writes, preferences, place)
  claim result.days == week.days(place) and result.preferences == preferences

  Facts {
    week,
    days: week.days(place),
    judged: judge.judge_until_settled(records.writes, preferences, place),
    notices: records.notices,
    projects: records.projects(),
    damaged_lines: records.damaged_lines,
    preferences,
  }
}

pub fn Facts.day_titles(self) -> List<Text> { @days.map(day => day.title()) }

// The correction in a line, if it has one, with the project spelled as its folder is.
fn Facts.correction_in(self, line: Line, day: Day) -> Correction? {
  // It's what she typed, apart from the spelling of the name.
  claim match corrections.parse(line.text, day) catch _ { none } {
    none => result is none
    some(typed) => result is some(fix)
      and (fix.start, fix.end) == (typed.start, typed.end)
      and fix.project.map(name => unicode.name_key(name))
        == typed.project.map(name => unicode.name_key(name))
  }

  corrections.try_parse(line.text, day)?.spelled_as(@projects)
}

fn Facts.corrections_in(self, lines: [Line], day: Day) -> List<Correction> {
  // None is left out, and they keep their order, which decides between two that overlap.
  claim result == lines.filter_map(line => @correction_in(line, day))

  lines.filter_map(line => @correction_in(line, day))
}

// What the week comes to, given the lines that are hers.
fn Facts.ledger_for(self, typed: [Line]) -> WeekLedger {
  // Each day follows from the saves, and from the lines of hers that are under that day.
  claim result.days.size == 7
  claim every i in 0..7 {
    result.days[i] == DayLedger.of(
      @judged,
      @days[i],
      @corrections_in(in_section(typed, i + 1), @days[i]),
      @preferences,
    )
  }

  WeekLedger.of(List.filled_by(@days.size, i => {
    fixes = @corrections_in(in_section(typed, i + 1), @days[i])
    DayLedger.of(@judged, @days[i], fixes, @preferences)
  }))
}

// Every line of the program's but a block's begins with a bar, so it can't pass for a correction.
spec fn is_remark(row: PageRow) -> Bool {
  row.author is :program and (row.line.text.starts_with("|") or row.line.text.starts_with("  |"))
}

spec fn are_under(rows: [PageRow], section: Int) -> Bool {
  every row in rows { row.line.section == section }
}

spec fn her_lines_in(rows: [PageRow]) -> [Line] {
  rows.filter(row => row.author is :her).map(row => row.line)
}

fn remark(section: Int, text: Str) -> PageRow {
  claim is_remark(result) and result.line.section == section

  PageRow { line: Line.with_bar(section, text), author: :program }
}

fn remarks(section: Int, texts: [Text]) -> List<PageRow> {
  claim are_under(result, section) and every row in result { is_remark(row) }
  claim result.size == texts.size
  claim every i in 0..texts.size { result[i] == remark(section, texts[i]) }

  texts.map(text => remark(section, text))
}

fn block_row(section: Int, day: Day, block: Block) -> PageRow {
  claim result.author is :program and result.line.section == section

  text = Correction { start: block.start, end: block.end, project: block.project }.written(day)
  PageRow { line: Line { section, text }, author: :program }
}

fn Facts.block_rows(self, section: Int, day: Day, block: Block) -> List<PageRow> {
  proved require block.start < block.end

  // The block's line comes first, and the saves behind it follow as remarks.
  claim result.first() == block_row(section, day, block)
  claim every i in 1..result.size { is_remark(result[i]) }
  claim every text in evidence.saves_in(block, @judged, day) { result.has(remark(section, text)) }
  claim if evidence.save_cut_off(block, @judged, day) is some(save) {
    result.has(remark(section, evidence.leading_up_to(save, day)))
  }

  claim are_under(result, section)

  var support = evidence.saves_in(block, @judged, day)
  if evidence.save_after(block, @judged, day) is some(save) { support.push(save) }

  [block_row(section, day, block)] + remarks(section, support)
}

fn Facts.drafted_rows(self, section: Int, ledger: DayLedger) -> List<PageRow> {
  claim are_under(result, section) and every row in result { row.author is :program }

  // Each block is there with its saves right below it, and every other line is a remark.
  claim every block in ledger.blocks {
    any at in 0..result.size {
      @block_rows(section, ledger.day, block).is_prefix_of(result[at..])
    }
  }

  claim every row in result {
    is_remark(row) or any block in ledger.blocks { row == block_row(section, ledger.day, block) }
  }

  var rows = List<PageRow>()
  for block in ledger.blocks {
    invariant are_under(rows, section) and every row in rows { row.author is :program }

    spec before = rows
    added = @block_rows(section, ledger.day, block)
    rows.extend(added)
    prove added.is_prefix_of(rows[before.size..])
  }

  rows
}

// Tells her what came of a line that she typed under a day. `below` has her later lines.
fn Facts.reply(self, line: Line, day: Day, below: [Line]) -> List<Text> {
  if corrections.mistake_in(line.text, day) is some(mistake) {
    return [wording.changes_no_hours(mistake.advice)]
  }

  fix = @correction_in(line, day) else return []
  var replies = List<Text>()
  if fix.project is some(project) {
    replies = evidence.saves_in(Block { start: fix.start, end: fix.end, project }, @judged, day)
    if not @projects.has(project) { replies.push(wording.unknown_name(project)) }
  }

  if @corrections_in(below, day).any(other => other.overlaps(fix)) {
    replies.push(
      wording.check("a line of yours below overlaps this one, and counts where it does.")
    )
  }

  replies
}

// Her lines in their order, each followed by the program's reply.
fn with_replies(typed: [Line], reply: fn(Int) -> List<Text>) -> List<PageRow> {
  claim every line in typed { result.has(PageRow { line, author: :her }) }
  claim her_lines_in(result) == typed
  claim every row in result { row.author is :her or is_remark(row) }
  claim every row in result {
    any line in typed { row.line.section == line.section }
  }

  var rows = List<PageRow>()
  for i, line in typed {
    invariant her_lines_in(rows) == typed[..i]
    invariant every row in rows { row.author is :her or is_remark(row) }
    invariant every row in rows {
      any each in typed { row.line.section == each.section }
    }

    rows.push(PageRow { line, author: :her })
    rows.append(remarks(line.section, reply(i)))
  }

  rows
}

fn indented(line: Str) -> Text { "  {line}" }

fn titled(title: Str, lines: [Text]) -> List<Text> {
  if lines.is_empty() { [] } else { ["", title] + lines.map(line => indented(line)) }
}

fn totals(title: Str, charges: [Charge]) -> List<Text> {
  // Below its title, it has a line for each charge, and then one for their sum.
  claim result.size == if charges.is_empty() { 0 } else { charges.size + 3 }
  claim every i, charge in charges { result[i + 2] == indented(charge_line(charge)) }
  claim charges.is_empty() or result.last() == indented(charge_line(project_hours.sum_of(charges)))

  if charges.is_empty() { return [] }

  titled(title, (charges + [project_hours.sum_of(charges)]).map(each => charge_line(each)))
}

fn Facts.day_rows(self, section: Int, ledger: DayLedger, typed: [Line]) -> List<PageRow> {
  proved require every line in typed { line.section == section }
  claim are_under(result, section)
  claim every line in typed { result.has(PageRow { line, author: :her }) }

  // The day begins with the ledger's blocks, and the program writes no other line that bills time.
  spec blocks = @drafted_rows(section, ledger)
  claim blocks.is_prefix_of(result)
  claim every i in blocks.size..result.size { result[i].author is :her or is_remark(result[i]) }

  // It has just her lines, in their order, and it ends with the ledger's charges.
  claim her_lines_in(result) == typed
  spec billed = remarks(section, totals(billed_title, ledger.charges))
  claim billed.size <= result.size and result[result.size - billed.size..] == billed

  day = ledger.day
  drafted = @drafted_rows(section, ledger)
  hers = with_replies(typed, i => @reply(typed[i], day, typed[i + 1..]))
  left_out = remarks(
    section,
    titled("Not billed:", evidence.discounted(@judged, day))
      + titled("The watcher:", evidence.watch_notices(@notices, day)),
  )
  charged = remarks(section, totals(billed_title, ledger.charges))
  prove her_lines_in(drafted).is_empty()
    and her_lines_in(left_out).is_empty()
    and her_lines_in(charged).is_empty()
  drafted + hers + left_out + charged
}

fn rows_outside_days(typed: [Line]) -> List<PageRow> {
  claim every row in result { row.author is :her or is_remark(row) }
  claim every row in result {
    any line in typed { row.line.section == line.section }
  }

  claim every line in typed { result.has(PageRow { line, author: :her }) }

  with_replies(typed, i => if typed[i].text.trim().starts_with("#") {
    []
  } else {
    [wording.outside_days]
  })
}

fn Facts.top_rows(self, charges: [Charge]) -> List<PageRow> {
  claim are_under(result, 0) and every row in result { is_remark(row) }

  // The week's charges are right below the first line.
  claim result.size > 0
    and remarks(0, totals("Billed this week:", charges)).is_prefix_of(result[1..])

  var lines = ["Timesheet for {@week.name()}, {@days[0].date} to {@days[6].date}"]
    + totals("Billed this week:", charges)
    + [""]
    + help.map(line => "{line}")
  if @damaged_lines > 0 {
    count = @damaged_lines.with_noun("damaged line", "damaged lines")
    lines.push(wording.check("{count} in the journal had to be left out."))
  }

  remarks(0, lines)
}

spec fn rows_under(rows: [PageRow], section: Int) -> [PageRow] {
  rows.filter(row => row.line.section == section)
}

spec fn is_day(section: Int) -> Bool { 1 <= section <= 7 }

// The whole draft, given the lines that are hers.
fn Facts.rows(self, typed: [Line]) -> List<PageRow> {
  claim every line in typed { result.has(PageRow { line, author: :her }) }

  // The top and each day show the ledger that follows from her lines, and nothing else bills
  // time.
  spec ledger = @ledger_for(typed)
  claim @top_rows(ledger.charges).is_prefix_of(result)
  claim every section in 1..8 {
    rows_under(result, section)
      == @day_rows(section, ledger.days[section - 1], in_section(typed, section))
  }

  claim every row in result {
    is_day(row.line.section) or row.author is :her or is_remark(row)
  }

  week = @ledger_for(typed)
  var rows = @top_rows(week.charges)
  spec top = rows
  for section in 0..page.last_section + 1 {
    invariant every line in typed {
      if line.section < section { rows.has(PageRow { line, author: :her }) }
    }

    invariant top.is_prefix_of(rows)
    invariant every row in rows { row.line.section < max(section, 1) }
    invariant every row in rows {
      is_day(row.line.section) or row.author is :her or is_remark(row)
    }

    invariant every done in 1..min(section, 8) {
      rows_under(rows, done) == @day_rows(done, week.days[done - 1], in_section(typed, done))
    }

    hers = in_section(typed, section)
    added = if 0 < section < page.last_section {
      @day_rows(section, week.days[section - 1], hers)
    } else {
      rows_outside_days(hers)
    }

    prove are_under(added, section)
    prove rows_under(added, section) == added
    prove section == 0 or rows_under(rows, section).is_empty()
    prove every done in 0..section { rows_under(added, done).is_empty() }
    prove every done in 0..9 {
      rows_under(rows + added, done) == rows_under(rows, done) + rows_under(added, done)
    }

    rows.append(added)
  }

  rows
}

// Whether a new draft would have no line under any day.
pub fn Facts.is_empty(self) -> Bool { @rows([]).all(row => row.line.section == 0) }

// The minutes that the saves would give back to a project, where she has changed the times of her
// own line for it. A line that she only deleted is taken back, so it has none.
fn Facts.under_changed_lines(
  self,
  day: Day,
  before: [Correction],
  now: [Correction],
) -> List<Text?> {
  added = now.filter(fix => not before.has(fix))
  changed = before.filter(was => added.any(fix => fix.project == was.project and fix.overlaps(was)))
  owners = sessions.owners(@judged, day.start, day.length(), @preferences.pacing)
  List.filled_by(owners.size, i => {
    if changed.any(was => was.covers(i) and was.project == owners[i]) { owners[i] } else { none }
  })
}

// Time that she took out of a block, or out of a line of her own, would come back from the saves at
// the next recalculation. So it's written down as a correction, which is hers from then on.
fn Facts.strikes(self, edits: page.Edits, typed_before: [Line]) -> List<Line> {
  var lines = List<Line>()
  for i, day in @days {
    section = i + 1
    fixes = @corrections_in(in_section(edits.typed, section), day)
    before = @corrections_in(in_section(typed_before, section), day)
    removed = @corrections_in(in_section(edits.removed, section), day)
    minutes = corrections.apply(@under_changed_lines(day, before, fixes), removed)
    for gone in ledger.uncorrected_blocks(minutes, fixes) {
      strike = Correction { start: gone.start, end: gone.end, project: none }
      text = "{strike.written(day)}  # {wording.strike_note(gone.project)}"
      lines.push(Line { section, text })
    }
  }

  lines
}

// `found` is what her draft has now, and `written` is what it had when the program wrote it.
pub fn Facts.recalculate(self, found: [Line], written: Revision) -> List<PageRow> {
  // Whatever the journal and the settings are, each line that she typed or changed is in the new
  // draft, to the letter and under the same day.
  claim every line in found {
    written.drafted.has(line.squeezed()) or result.has(PageRow { line, author: :her })
  }

  // That goes for a line at the foot of a day even if it reads like a block.
  claim every i, line in found {
    if page.is_at_foot(found, i) { result.has(PageRow { line, author: :her }) }
  }

  // The draft is worked out from those lines. What she deleted goes above them, so they overrule
  // it.
  spec hers = page.edits(found, written.drafted)
  claim result == @rows(@strikes(hers, written.typed) + hers.typed)

  edits = page.edits(found, written.drafted)
  @rows(@strikes(edits, written.typed) + edits.typed)
}
