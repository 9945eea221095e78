// Tells her lines from the program's in a final sheet, which no longer names the draft that it was.
import ./calendar { Day }
import ./corrections
import ./history { History }
import ./page { Line }
import ./project_hours { total_name }
import ./rounding { Step }
import ./wording

// A line that was below the end line now seems to be Sunday's, but the sheet says that it isn't.
pub fn without_strays(lines: [Line]) -> List<Line> {
  var kept = List<Line>()
  for i, line in lines {
    is_stray =
      line.section == page.sunday_section and lines.get(i + 1)?.remark() == wording.outside_days
    if not is_stray { kept.push(line) }
  }

  kept
}

// The lines that she typed or changed. `step` only matters if the sheet's record is gone.
pub fn her_lines(lines: [Line], days: [Day], history: History, step: Step) -> List<Line> {
  drafted = history.most_like(lines)?.drafted else seemingly_drafted(lines, days, step)
  page.edits(lines, drafted).typed
}

// With no record of the draft, the program's lines can only be known by their looks.
fn seemingly_drafted(lines: [Line], days: [Day], step: Step) -> List<Line> {
  var drafted = List<Line>()
  for i, line in lines {
    day = days.get(line.section - 1) else continue
    seems_so = match line.remark() {
      some(remark) => corrections.try_parse(remark, day) is none
        and not is_wrong_total(remark, lines, line.section, step)
      none => seems_a_block(line, lines.get(i + 1) else continue, day)
    }

    if seems_so { drafted.push(line.squeezed()) }
  }

  drafted
}

// A block has no note, and has its own length below it.
fn seems_a_block(line: Line, next: Line, day: Day) -> Bool {
  fix = corrections.try_parse(line.text, day) else return false
  below = next.remark() else return false
  not line.text.has('#') and wording.is_block_summary(below, fix.end - fix.start)
}

// Whether it's a total that's neither the sum of its day's rounded hours, nor what the unrounded
// ones come to. The second is still the program's if she has typed over a project's hours.
fn is_wrong_total(remark: Str, lines: [Line], section: Int, step: Step) -> Bool {
  total = wording.parse_charge(remark) else return false
  if total.project != total_name { return false }

  printed = wording.printed_charges(page.remarks_in(page.in_section(lines, section)))
  sum = project_hours.sum_of(printed)
  total.billed != sum.billed and total.billed != rounding.nearest_steps(sum.worked, step) * step
}
