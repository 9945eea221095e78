// Words what she should look at before she sends a bill. No warning names a project, so one
// client's bill tells nothing of another.
import ./bill { Scope }
import ./preferences { Preferences }
import ./projects { bill_key }
import ./sheet_reader { WeekHours }

fn of_week(hours: WeekHours, scope: Scope) -> List<Text> {
  var warnings = List<Text>()
  for day in hours.days {
    if not scope.period.has(day.date) { continue }
    if day.is_recounted {
      warnings.push("{day.date} is billed by its lines, which don't come to its printed hours")
    }

    if day.has_check { warnings.push("{day.date} has a line to CHECK") }
  }

  if not hours.is_final and hours.items().any(item => scope.bills(item)) {
    warnings.push("{hours.week.name()} isn't final, so its hours may still change")
  }

  warnings
}

// The rates and caps whose names no row of the period has, on any project's bill.
fn of_settings(chosen: Preferences, weeks: [WeekHours], scope: Scope) -> List<Text> {
  every_project = Scope { period: scope.period }
  billed = sheet_reader.items_in(weeks).filter(item => every_project.bills(item))
  names = Set.of(billed.map(item => bill_key(item.project)))
  chosen
    .lines_naming(project => not names.has(bill_key(project)))
    .map(number => "settings.txt, line {number} names no project with hours in this period")
}

// `weeks` are those of the bill's period.
pub fn all(weeks: [WeekHours], scope: Scope, chosen: Preferences) -> List<Text> {
  weeks.flat_map(week => of_week(week, scope)) + of_settings(chosen, weeks, scope)
}
