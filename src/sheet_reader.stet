// Reads back the hours that a week's sheet gives each day.
import time { Date }
import ./authorship
import ./bill { Item }
import ./bill_notes { NotedFix }
import ./calendar { Day, Week }
import ./corrections { Correction }
import ./history { History }
import ./page { Line, PageRow, in_section }
import ./project_hours { Charge }
import ./rounding { Step }
import ./wording

// What one day of a sheet says. The names are still as they're spelled on its lines.
data SheetDay {
  day: Day,
  times: List<Correction>,  // All its lines of time, whether they're blocks or hers.
  hers: List<NotedFix>,
  mistakes: List<Line>,  // Her lines that are neither corrections nor notes.
  printed: List<Charge>,
  shows_check: Bool,
}

// `lines` has all the day's lines, and `typed` those that are hers.
fn SheetDay.of(day: Day, lines: [Line], typed: [Line]) -> SheetDay {
  remarks = page.remarks_in(lines)
  SheetDay {
    day,
    times: lines.filter_map(line => corrections.try_parse(line.text, day)),
    hers: typed.filter_map(line => NotedFix.of(line, day)),
    mistakes: typed.filter(line => corrections.mistake_in(line.text, day) is not none),
    printed: wording.printed_charges(remarks),
    shows_check: remarks.any(remark => wording.is_check(remark)),
  }
}

// `projects` has those that the sheet bills, less the names that it says are no project's.
pub type Sheet { days: List<SheetDay>, projects: List<Text> }

fn Sheet.of(week: [Day], lines: [Line], typed: [Line]) -> Sheet {
  days = List.filled_by(week.size, i => {
    SheetDay.of(week[i], in_section(lines, i + 1), in_section(typed, i + 1))
  })

  remarks = Set.of(page.remarks_in(lines))
  billed = days.flat_map(day => day.printed.map(charge => charge.project))
  Sheet { days, projects: billed.filter(name => not remarks.has(wording.unknown_name(name))) }
}

pub fn Sheet.drafted(week: [Day], rows: [PageRow]) -> Sheet {
  typed = rows.filter(row => row.author is :her).map(row => row.line)
  Sheet.of(week, rows.map(row => row.line), typed)
}

// Reads a sheet that has no end line. `step` only matters if its record is gone.
pub fn Sheet.final(week: [Day], text: Str, history: History, step: Step) -> Sheet {
  lines = authorship.without_strays(page.lines_in(text, week.map(day => day.title())))
  Sheet.of(week, lines, authorship.her_lines(lines, week, history, step))
}

// What a day's lines of time come to, with their names spelled as known projects are. It adds up if
// that's just the unrounded hours that are printed for it.
data Count { hers: List<NotedFix>, charges: List<Charge>, adds_up: Bool }

fn unrounded(charges: [Charge]) -> List<(Text, Int)> {
  charges.map(charge => (charge.project, charge.worked)).sorted()
}

fn SheetDay.count(self, known: [Text], step: Step) -> Count {
  hers = @hers.map(line => NotedFix { ..line, fix: line.fix.spelled_as(known) })

  // Hers are laid on again, since they overrule the blocks even from above them.
  fixes = @times.map(fix => fix.spelled_as(known)) + hers.map(line => line.fix)
  minutes = corrections.apply(List<Text?>.filled(@day.length(), none), fixes)
  charges = project_hours.charges(minutes, step)
  Count { hers, charges, adds_up: unrounded(charges) == unrounded(@printed) }
}

// Whether a line gives some of these hours: a project's, or their total. If she retypes the total
// to match a project's new hours, she may leave its unrounded figure there or drop it. A line with
// no such figure is read as if nothing were rounded.
fn gives_hours_of(line: Line, billed: [Charge]) -> Bool {
  remark = line.remark() else return false
  charge = wording.parse_charge(remark) else return false
  total = project_hours.sum_of(billed)
  bare_total = Charge { ..total, worked: total.billed }
  billed.has(charge) or charge == total or charge == bare_total
}

// What she typed as she made the sheet final hasn't had its CHECK, so it's looked at here. Hours
// that she typed over are no mistake if they're billed as typed.
fn SheetDay.needs_check(self, count: Count) -> Bool {
  billed_as_printed = if count.adds_up { @printed } else { [] }
  @shows_check
    or corrections.any_overlap(@hers.map(line => line.fix))
    or @mistakes.any(line => not gives_hours_of(line, billed_as_printed))
}

// A day is recounted if its lines of time don't come to the hours that are printed for it.
pub data DayHours { date: Date, items: List<Item>, is_recounted: Bool, has_check: Bool }

fn SheetDay.hours(self, count: Count) -> DayHours {
  charges = if count.adds_up { @printed } else { count.charges }
  items = charges.map(charge => Item {
    date: @day.date,
    project: charge.project,
    minutes: charge.billed,
    notes: bill_notes.for_project(charge.project, count.hers),
  })

  DayHours {
    date: @day.date,
    items,
    is_recounted: not count.adds_up,
    has_check: @needs_check(count),
  }
}

// `recorded` gives the journal's projects, which a line that she has changed may name. It's only
// called if a day doesn't add up with the sheet's own. Nor has `step` any say in a day that adds
// up.
pub fn Sheet.hours<E>(self, step: Step, recorded: fn() -> List<Text> fails E) -> List<DayHours> {
  var counts = @days.map(day => day.count(@projects, step))
  if not counts.all(count => count.adds_up) {
    known = recorded() + @projects
    for i, day in @days {
      if not counts[i].adds_up { counts[i] = day.count(known, step) }
    }
  }

  List.filled_by(@days.size, i => @days[i].hours(counts[i]))
}

pub data WeekHours { week: Week, is_final: Bool, days: List<DayHours> }

pub fn WeekHours.items(self) -> List<Item> { @days.flat_map(day => day.items) }

pub fn items_in(weeks: [WeekHours]) -> List<Item> { weeks.flat_map(week => week.items()) }
