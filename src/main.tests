// Helpers for the tests in commands/, which has a file for each subject. They run the real main on
// a simulated machine, whose clock starts at 09:00 UTC on Monday 4 January 2027.
import io
import time
import server/scenarios {
  CommandResult, HostProcess, main_host, move_clock, read_file, run_command, start_command, wait,
  write_file,
}
import ./activity { Write }
import ./samples { without_end_line }

pub fn with_tool(scene: fn()) {
  files = [("Opera/brief", "x".bytes), ("Big Hall/brief", "x".bytes), ("Opera/out/old", "x".bytes)]
  scenarios.run(main, autostart: false, files: files, () => {
    move_clock(24h * -56)  // The machine starts on 1 March.
    scene()
  })
}

pub fn with_settings(text: Str, scene: fn()) {
  with_tool(() => {
    write_file("s/.timesheet/zone", "UTC0")
    write_file("s/settings.txt", text)
    scene()
  })
}

// Starts with this week's draft of these saves, at a rate of 100.
pub fn with_draft(all: [Write], scene: fn()) {
  with_settings("rate 100\n", () => {
    record(all)
    _ = redraft()
    scene()
  })
}

pub fn start_watching() -> HostProcess {
  process = start_command(`--sheets s watch Opera "Big Hall"`)
  wait(10s)
  expect process.exit_code() is none
  process
}

pub fn stop(process: HostProcess) {
  process.signal(:term)
  expect process.wait_for_exit(1m) == 143
}

pub const monday = "2027-01-04"

pub fn journal() -> Text { read_file("s/.timesheet/journal/{monday}.jsonl") else "" }

// Adds writes to the journal, as if the watcher had seen them.
pub fn record(all: [Write]) {
  for date, of_day in all.group_by(write => time.date(write.at)) {
    path = "s/.timesheet/journal/{date}.jsonl"
    lines = of_day.map(write => {
      place = "\"project\":\"{write.project}\",\"file\":\"{write.file}\""
      "\{\"type\":\"write\",{place},\"trace\":\"saved\",\"at\":\"{write.at}\"}\n"
    })

    write_file(path, ((read_file(path) else "").bytes) + lines.join(""))
  }
}

// A day's saves in a project. `times` are as in "09:04 09:31".
fn saves(day: Str, project: Str, times: Str) -> List<Write> {
  times.words().map(clock => Write { at: samples.moment(day, clock), project, file: "report.odt" })
}

pub fn record_saves(day: Str, project: Str, times: Str) { record(saves(day, project, times)) }

pub const one_hour = "09:04 09:31 09:59"
pub const three_hours = "09:04 09:31 09:59 10:20 10:47 11:15 11:33 11:59"

// It's drafted as 09:56-10:21 Opera.
pub fn short_morning() -> List<Write> { saves(monday, "Opera", "10:00 10:20") }

// It's drafted as 09:00-12:00 Opera.
pub fn long_morning() -> List<Write> { saves(monday, "Opera", three_hours) }

// It's drafted as 09:00-09:46 Opera and 09:46-10:20 Big Hall.
pub fn two_projects() -> List<Write> {
  saves(monday, "Opera", "09:04 09:15 09:39 09:45") + saves(monday, "Big Hall", "09:58 10:19")
}

pub const sheet_path = "s/2027-W01.txt"

pub fn sheet(week: Str = "2027-W01") -> Text {
  read_file("s/{week}.txt") else panic("there's no sheet")
}

pub fn redraft() -> Text {
  expect run_command("--sheets s draft") == CommandResult { stdout: "{sheet_path}\n" }
  sheet()
}

pub fn change_sheet(from: Str, to: Str) {
  expect sheet().contains(from)
  write_file(sheet_path, sheet().replace(from, to))
}

pub fn with_monday_line(text: Str, line: Str) -> Text {
  text.replace("\n== Tuesday", "{line}\n\n== Tuesday")
}

pub fn make_final() { write_file(sheet_path, without_end_line(sheet())) }

pub fn remove_record() {
  main_host().run_function(() => io.remove("s/.timesheet/2027-W01.json"))
}

pub fn run_bill(arguments: Str) -> CommandResult { run_command("bill {arguments} --sheets s") }

// The rows of a bill for this week, or for `arguments`.
pub fn csv_rows(arguments: Str = "2027-01-04 2027-01-10") -> List<Text> {
  result = run_bill("{arguments} --csv")
  expect result.exit_code == 0
  result.stdout.lines()[1..].map(line => "{line}")
}

// The days and weeks that standard error names.
pub fn named_by(result: CommandResult) -> Text {
  expect result.exit_code == 0
  result.stderr.lines().map(line => line.cut(' ').0).join(" ")
}

pub type DayOfMonth = Int where 4 <= it <= 16
pub type Client = opera | dome

pub const as_drafted = "2027-01-04,Opera,180,3.00,100.00,300.00,"
pub const as_corrected = "2027-01-04,Opera,120,2.00,100.00,200.00,visit"
pub const opera_row = "2027-01-04,Opera,45,0.75,100.00,75.00,"
pub const monday_check = "2027-01-04 has a line to CHECK\n"
