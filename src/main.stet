// timesheet watch PROJECT... [--sheets FOLDER]
// timesheet draft [DATE] [--sheets FOLDER]
// timesheet bill PERIOD [--project NAME] [--csv] [--sheets FOLDER]
import cli
import clock
import cores
import error
import io
import settings
import sockets
import system
import tasks
import time { Date }
import ./activity { Notice }
import ./bill { Scope }
import ./bill_text
import ./bill_warnings
import ./calendar { Week }
import ./journal { Entry }
import ./period { Period }
import ./projects { Project }
import ./rounding { Step }
import ./sheet_folder { Outcome, SheetFolder }
import ./sheet_reader { WeekHours, items_in }
import ./watcher

// Drafts a weekly timesheet from the saves in your project folders.
data Options {
  sheets: cli.File?,  // where the drafts are kept (default: ~/Timesheets)
  command: Command,
}

type Command =
  | watch(projects: Folders)  // record the saves in these folders, and keep the drafts up to date
  | draft(date: Recent?)      // recalculate this week's draft, or that of the week with this date
  // print the bill for a month, or a first and a last date
  | bill(period: PeriodWords, BillOptions)

data BillOptions {
  project: Text?,  // keep just this project
  csv: Bool,       // print the rows as CSV
}

type PeriodWords = List<Text>
  where it.size > 0 and Period.parse(it) is not none,
    "must be a month, as in 2027-01, or a first and a last date of 3,660 days at most"

type Recent = Date where 1970 <= it.year < 9999, "must be in the years 1970 to 9998"
type Folders = List<cli.File> where it.size > 0

Options is cli.Cli { sheets as "--sheets FOLDER", command as "COMMAND" }
BillOptions is cli.Cli { project as "--project NAME" }

const drafting_interval = 15m

fn update_draft(sheets: SheetFolder, week: Week) -> Outcome {
  sheets.redraft(week) catch e {
    fail error.other("the draft for {week.name()} wasn't updated: {e}")
  }
}

// A signal also makes file calls fail, which isn't worth reporting.
fn warn(problem: LogLine) {
  if not tasks.is_canceled() { Log.line(problem) }
}

fn draft_weeks_due(sheets: SheetFolder) {
  for week in sheets.weeks_due(Clock.now()) {
    _ = update_draft(sheets, week) catch e { warn("{e}") }
  }
}

// Folders of one name may have different clients. Returns the same warnings for the journal.
fn warn_of_namesakes(all: [Project]) -> List<Entry> {
  projects.namesakes(all).map(((project, folders)) => {
    notice = Notice { at: Clock.now(), project, event: :namesakes, folders }
    warn(system.unquoted_line("{notice.event.description} {notice.subject()}"))
    :notice(notice)
  })
}

// A draft that can't be updated is only reported, since the recording has to go on. The warnings
// go in the journal first, so that the first draft has them.
fn keep_drafting(sheets: SheetFolder, take warnings: List<Entry>) {
  claim succeeds

  while not tasks.is_canceled() {
    if sheets.journal().try_to_drain(edit warnings) is some(failure) { warn(failure) }
    draft_weeks_due(sheets) catch e { warn("can't draft: {e}") }
    _ = clock.sleep_until(Clock.now() + drafting_interval)
  }
}

fn watch(sheets: SheetFolder, folders: [cli.File]) {
  all = folders.map(folder => Project.of(folder.path(), folder.text()))
  watched = projects.each_with_others(all)
  for (project, others) in watched {
    // A folder that isn't there is checked when it turns up.
    if project.is_there() { project.check(others, sheets.folder) }
  }

  sheets.create()
  _lock = sheets.lock_for_watching()

  // The zone has to be usable. The settings are left to the drafting, which only warns of them.
  _ = sheets.time_zone()

  // A save is timed by when its notice is read, so the drafting has a thread of its own.
  warnings = warn_of_namesakes(all)
  (_, received) = sockets.until_signal([:int, :term, :hup], 20s, () => cores.each(2, core => {
    if core == 0 {
      _ = tasks.map(watched, ((project, others)) => watcher.watch(project, others, sheets))
    } else {
      keep_drafting(sheets, warnings)
    }
  }))

  if received is some(signal) { Signals.exit_with_signal(signal) }
}

fn check_exists(sheets: SheetFolder) {
  if not sheets.exists() {
    fail error.other("{sheets.folder.display()} has no timesheets. Start with: timesheet watch")
  }
}

fn draft(sheets: SheetFolder, date: Date?) {
  check_exists(sheets)
  week = Week.of(date else sheets.time_zone().to_local(Clock.now()).date)
  if update_draft(sheets, week) is :final {
    Log.line("{week.name()} has no end line, so it's final and is left alone")
  }

  Console.print("{sheets.draft_file(week).path().display()}")
}

// If a week can't be read, the failure names it, and says what that `prevents`.
fn read_weeks(
  sheets: SheetFolder,
  weeks: [Week],
  step: Step,
  prevents: LogLine,
) -> List<WeekHours> {
  weeks.map(week => sheets.hours(week, step) catch e {
    fail error.other("{week.name()} can't be {prevents}: {e}")
  })
}

fn print_bill(sheets: SheetFolder, words: PeriodWords, options: BillOptions) {
  // No bill is printed if a week is missing from it.
  claim before io.write_stdout(_) { SheetFolder.hours never failed }

  scope = Scope {
    period: Period.parse(words) else panic("the command line was checked"),
    project: options.project.map(name => projects.tidy_name(name)),
  }

  check_exists(sheets)
  chosen = sheets.preferences()
  own_weeks = scope.period.weeks()
  own = read_weeks(sheets, own_weeks, chosen.step, "billed")
  counted_weeks = scope.days_counted(items_in(own), chosen.caps()).weeks()
  earlier_weeks = counted_weeks.filter(week => not own_weeks.has(week))
  earlier = read_weeks(sheets, earlier_weeks, chosen.step, "counted toward its month's cap")

  for warning in bill_warnings.all(own, scope, chosen) { warn(system.unquoted_line(warning)) }

  rows = bill.rows(items_in(own + earlier), scope, chosen.rates(), chosen.caps())
  io.write_stdout(if options.csv { bill_text.as_csv(rows) } else { bill_text.plain(rows, scope) })
}

fn run(options: Options) {
  folder = options.sheets?.path()
    else settings.path("HOME/Timesheets")
    else fail error.other("HOME isn't set, so give --sheets")

  match options.command {
    :watch(folders) => watch(SheetFolder.at(folder), folders)
    :draft(date) => draft(SheetFolder.at(folder), date)
    :bill(words, billing) => print_bill(SheetFolder.at(folder), words, billing)
  }
}

fn main() -> u8 {
  options = cli.read<Options>("timesheet") catch e { return cli.report(e) }
  run(options) catch e { return io.report(1, "timesheet: {e}") }

  0
}
