// Reads back the hours that a week's sheet gives each day.
import time { Date }
import ./authorship
import ./bill { Item, Scope }
import ./bill_notes { NotedFix }
import ./project_hours { Charge }
import ./calendar { Day, Week }
import ./corrections { Correction }
import ./history { History }
import ./page { Line, PageRow }
import ./rounding { Step }
import ./wording

// `lines` has all of them, and `typed` those that are hers.
pub data Sheet { days: List<Day>, lines: List<Line>, typed: List<Line> }

pub fn Sheet.drafted(days: [Day], rows: [PageRow]) -> Sheet {
  typed = rows.filter(row => row.author is :her).map(row => row.line)
  Sheet { days: copy days, lines: rows.map(row => row.line), typed }
}

// Reads a sheet that has no end line. `step` only matters if its record is gone.
pub fn Sheet.final(days: [Day], text: Str, history: History, step: Step) -> Sheet {
  lines = authorship.without_strays(page.lines_in(text, days.map(day => day.title())))
  Sheet { days: copy days, lines, typed: authorship.her_lines(lines, days, history, step) }
}

// A day is recounted if its lines of time don't come to the hours that are printed for it.
pub data DayHours { date: Date, items: List<Item>, is_recounted: Bool, has_check: Bool }

fn charge_in(line: Line) -> Charge? { wording.parse_charge(try line.remark()) }

fn printed_charges(lines: [Line]) -> List<Charge> {
  wording.printed_charges(page.remarks_in(lines))
}

// The projects that the sheet bills, less the names that it says are no project's.
fn Sheet.projects(self) -> List<Text> {
  remarks = Set.of(page.remarks_in(@lines))
  List
    .filled_by(@days.size, i => printed_charges(page.in_section(@lines, i + 1)))
    .flat_map(charges => charges.map(charge => charge.project))
    .filter(name => not remarks.has(wording.unknown_name(name)))
}

// Whether a line of hers is a correction, a note, or some of the printed hours that are `billed`.
fn is_followed(line: Line, day: Day, billed: [Charge]) -> Bool {
  if corrections.mistake_in(line.text, day) is none { return true }

  charge = charge_in(line) else return false
  total = project_hours.sum_of(billed)
  billed.has(charge) or charge == total or charge == Charge { ..total, worked: total.billed }
}

fn lines_of_time(lines: [Line], day: Day, known: [Text]) -> List<NotedFix> {
  lines.filter_map(line => {
    fix = try corrections.try_parse(line.text, day)
    NotedFix { fix: fix.spelled_as(known), note: bill_notes.note_in(line) }
  })
}

fn any_overlap(hers: [NotedFix]) -> Bool {
  for i, line in hers {
    if hers[i + 1..].any(other => other.fix.overlaps(line.fix)) { return true }
  }

  false
}

fn unrounded(charges: [Charge]) -> List<(Text, Int)> {
  charges.map(charge => (charge.project, charge.worked)).sorted()
}

// `known` has the projects that her lines may name in any case.
fn Sheet.day_hours(self, index: Size, step: Step, known: [Text]) -> DayHours {
  day = @days[index]
  (lines, typed) = (page.in_section(@lines, index + 1), page.in_section(@typed, index + 1))
  hers = lines_of_time(typed, day, known)

  // Hers are laid on again, since they overrule the blocks even from above them.
  fixes = (lines_of_time(lines, day, known) + hers).map(line => line.fix)
  counted =
    project_hours.charges(corrections.apply(List<Text?>.filled(day.length(), none), fixes), step)
  printed = printed_charges(lines)
  is_recounted = unrounded(counted) != unrounded(printed)
  charges = if is_recounted { counted } else { printed }

  // What she typed as she made the sheet final hasn't had its CHECK.
  as_printed = if is_recounted { [] } else { printed }
  is_in_doubt = any_overlap(hers) or typed.any(line => not is_followed(line, day, as_printed))

  DayHours {
    date: day.date,
    items: charges.map(charge => Item {
      date: day.date,
      project: charge.project,
      minutes: charge.billed,
      notes: bill_notes.for_project(charge.project, hers),
    }),
    is_recounted,
    has_check: is_in_doubt or page.remarks_in(lines).any(remark => wording.is_check(remark)),
  }
}

// `recorded` has the journal's projects. It and `step` have no say in a day that adds up.
pub fn Sheet.hours(self, step: Step, recorded: [Text] = []) -> List<DayHours> {
  own = @projects()
  all = recorded + own
  List.filled_by(@days.size, i => {
    found = @day_hours(i, step, own)
    if found.is_recounted { @day_hours(i, step, all) } else { found }
  })
}

pub data WeekHours { week: Week, is_final: Bool, days: List<DayHours> }

pub fn WeekHours.items(self) -> List<Item> { @days.flat_map(day => day.items) }

// What she should look at before she sends the bill. It names no project.
pub fn WeekHours.warnings(self, scope: Scope) -> List<Text> {
  var warnings = List<Text>()
  for day in @days {
    if not scope.period.has(day.date) { continue }
    if day.is_recounted {
      warnings.push("{day.date} is billed by its lines, which don't come to its printed hours")
    }

    if day.has_check { warnings.push("{day.date} has a line to CHECK") }
  }

  if not @is_final and @items().any(item => scope.bills(item)) {
    warnings.push("{@week.name()} isn't final, so its hours may still change")
  }

  warnings
}
