// Helpers for the tests in commands/, which has a file for each subject. They run the real main on
// a simulated machine, whose clock starts at 09:00 UTC on Monday 4 January 2027.
import file_details
import io
import sim
import time
import server/scenarios {
  CommandResult, HostProcess, check_concurrent, main_host, move_clock, read_file, run_command,
  start_command, wait, write_file,
}
import ./activity { Write }
import ./samples { without_end_line }

pub fn with_tool(scene: fn()) {
  files = [("Opera/brief", "x".bytes), ("Big Hall/brief", "x".bytes), ("Opera/out/old", "x".bytes)]
  scenarios.run(main, autostart: false, files: files, () => {
    move_clock(24h * -56)  // The machine starts on 1 March.
    scene()
  })
}

pub fn with_settings(text: Str, scene: fn()) {
  with_tool(() => {
    write_file("s/.timesheet/zone", "UTC0")
    write_file("s/settings.txt", text)
    scene()
  })
}

// Starts with this week's draft of these saves, at a rate of 100.
pub fn with_draft(all: [Write], scene: fn()) {
  with_settings("rate 100\n", () => {
    record(all)
    _ = redraft()
    scene()
  })
}

pub fn start_watching() -> HostProcess {
  process = start_command(`--sheets s watch Opera "Big Hall"`)
  wait(10s)
  expect process.exit_code() is none
  process
}

pub fn stop(process: HostProcess) {
  process.signal(:term)
  expect process.wait_for_exit(1m) == 143
}

pub const monday = "2027-01-04"

pub fn journal() -> Text { read_file("s/.timesheet/journal/{monday}.jsonl") else "" }

// Adds writes to the journal, as if the watcher had seen them.
pub fn record(all: [Write]) {
  for date, of_day in all.group_by(write => time.date(write.at)) {
    path = "s/.timesheet/journal/{date}.jsonl"
    lines = of_day.map(write => {
      place = "\"project\":\"{write.project}\",\"file\":\"{write.file}\""
      "\{\"type\":\"write\",{place},\"trace\":\"saved\",\"at\":\"{write.at}\"}\n"
    })

    write_file(path, ((read_file(path) else "").bytes) + lines.join(""))
  }
}

// A day's saves in a project. `times` are as in "09:04 09:31".
fn saves(day: Str, project: Str, times: Str) -> List<Write> {
  times.words().map(clock => Write { at: samples.moment(day, clock), project, file: "report.odt" })
}

pub fn record_saves(day: Str, project: Str, times: Str) { record(saves(day, project, times)) }

pub const one_hour = "09:04 09:31 09:59"
pub const three_hours = "09:04 09:31 09:59 10:20 10:47 11:15 11:33 11:59"

// It's drafted as 09:56-10:21 Opera.
pub fn short_morning() -> List<Write> { saves(monday, "Opera", "10:00 10:20") }

// It's drafted as 09:00-12:00 Opera.
pub fn long_morning() -> List<Write> { saves(monday, "Opera", three_hours) }

// It's drafted as 09:00-09:46 Opera and 09:46-10:20 Big Hall.
pub fn two_projects() -> List<Write> {
  saves(monday, "Opera", "09:04 09:15 09:39 09:45") + saves(monday, "Big Hall", "09:58 10:19")
}

pub const sheet_path = "s/2027-W01.txt"

pub fn sheet(week: Str = "2027-W01") -> Text {
  read_file("s/{week}.txt") else panic("there's no sheet")
}

pub fn redraft() -> Text {
  expect run_command("--sheets s draft") == CommandResult { stdout: "{sheet_path}\n" }
  sheet()
}

pub fn change_sheet(from: Str, to: Str) {
  expect sheet().contains(from)
  write_file(sheet_path, sheet().replace(from, to))
}

pub fn with_monday_line(text: Str, line: Str) -> Text {
  text.replace("\n== Tuesday", "{line}\n\n== Tuesday")
}

pub fn make_final() { write_file(sheet_path, without_end_line(sheet())) }

pub fn remove_record() {
  main_host().run_function(() => io.remove("s/.timesheet/2027-W01.json"))
}

pub fn run_bill(arguments: Str) -> CommandResult { run_command("bill {arguments} --sheets s") }

// The rows of a bill for this week, or for `arguments`.
pub fn csv_rows(arguments: Str = "2027-01-04 2027-01-10") -> List<Text> {
  result = run_bill("{arguments} --csv")
  expect result.exit_code == 0
  result.stdout.lines()[1..].map(line => "{line}")
}

// The days and weeks that standard error names.
pub fn named_by(result: CommandResult) -> Text {
  expect result.exit_code == 0
  result.stderr.lines().map(line => line.cut(' ').0).join(" ")
}

pub type DayOfMonth = Int where 4 <= it <= 16
pub type Client = opera | dome

pub const as_drafted = "2027-01-04,Opera,180,3.00,100.00,300.00,"
pub const as_corrected = "2027-01-04,Opera,120,2.00,100.00,200.00,visit"
pub const opera_row = "2027-01-04,Opera,45,0.75,100.00,75.00,"
pub const monday_check = "2027-01-04 has a line to CHECK\n"

test "a bill splits the weeks at its edges, and drafts no empty week" with scenarios {
  with_settings("rate 95\nrate 120 Opera\nrate 135.50 from 2027-02-01 Opera\n", () => {
    record_saves("2026-12-31", "Opera", "23:04 23:31 23:59")
    record_saves("2027-01-01", "Opera", "00:29")
    record(two_projects())
    record_saves("2027-01-31", "Opera", three_hours)
    record_saves("2027-02-01", "Opera", one_hour)
    month = run_bill("2027-01")
    expect month.stdout == """
      Bill for 2027-01-01 to 2027-01-31

      Big Hall
        Date          Hours       Rate         Amount
        2027-01-04     0:30      95.00          47.50
        Total          0:30                     47.50

      Opera
        Date          Hours       Rate         Amount
        2027-01-01     0:30     120.00          60.00
        2027-01-04     0:45     120.00          90.00
        2027-01-31     3:00     120.00         360.00
        Total          4:15                    510.00

      All projects     4:45                    557.50

      """
    expect named_by(month) == "2026-W53 2027-W01 2027-W04"
    expect read_file("s/2027-W02.txt") is none and read_file("s/2027-W03.txt") is none

    expect run_bill("2026-12-31 2027-02-01 --csv").stdout == """
      date,project,minutes,hours,rate,amount,notes
      2027-01-04,Big Hall,30,0.50,95.00,47.50,
      2026-12-31,Opera,60,1.00,120.00,120.00,
      2027-01-01,Opera,30,0.50,120.00,60.00,
      2027-01-04,Opera,45,0.75,120.00,90.00,
      2027-01-31,Opera,180,3.00,120.00,360.00,
      2027-02-01,Opera,60,1.00,135.50,135.50,

      """
  })
}

test "a row takes its project's latest rate, or else the latest for any" with scenarios {
  chosen = """
    rate 110 from 2027-01-07
    rate 100
    rate 90 from 2027-01-05 Opera
    rate 100.1 from 2027-01-05 OPERA  # agreed later
    rate 500 from 2027-01-09 Opera
    """
  with_settings(chosen, () => {
    for day in 4..=7 { record_saves("2027-01-0{day}", "Opera", "09:04 09:07") }
    for day in [4, 7] { record_saves("2027-01-0{day}", "annex", "14:04 14:31 14:59") }
    record_saves("2027-01-08", "Opera", "09:04 09:06")
    expect run_bill("2027-01-04 2027-01-10").stdout == """
      Bill for 2027-01-04 to 2027-01-10

      annex
        Date          Hours       Rate         Amount
        2027-01-04     1:00     100.00         100.00
        2027-01-07     1:00     110.00         110.00
        Total          2:00                    210.00

      Opera
        Date          Hours       Rate         Amount
        2027-01-04     0:15     100.00          25.00
        2027-01-05     0:15     100.10          25.03
        2027-01-06     0:15     100.10          25.03
        2027-01-07     0:15     100.10          25.03
        Total          1:00                    100.09

      All projects     3:00                    310.09

      """
  })
}

test "a bill for one project takes up her new corrections, and has its own notes" with scenarios {
  with_settings("rate 95 Big Hall\nrate 120 Opera\n", () => {
    record_saves(monday, "Opera", three_hours)
    record_saves("2027-01-05", "Big Hall", one_hour)
    record_saves("2027-01-06", "Opera", one_hour)
    _ = redraft()
    typed = """
      14:00-15:00 opera  # site visit
      15:00-15:30 Opera  # call
      16:00-16:30 Opera  # overruled
      16:00-17:00 Big Hall  # tender
      12:00-12:45 unbilled  # lunch
      # A note to myself
      """
    change_sheet("09:00-12:00 Opera", "09:00-11:00 Opera  # report")
    change_sheet("09:00-10:00 Big Hall", "{typed}\n09:00-10:00 Big Hall")
    change_sheet("09:00-10:00 Opera\n", "")
    result = run_bill("2027-01 --project opera")
    expect result.stdout == """
      Bill for 2027-01-01 to 2027-01-31

      Opera
        Date          Hours       Rate         Amount
        2027-01-04     2:00     120.00         240.00  report
        2027-01-05     1:30     120.00         180.00  site visit; call
        Total          3:30                    420.00

      """
    expect named_by(result) == "2027-01-05 2027-W01" and not result.stderr.contains("Hall")
    expect typed.lines().all(line => sheet().contains("\n{line}\n"))
  })
}

test "a final week is billed as printed, under new settings" with scenarios {
  with_settings("round 10", () => {
    record(two_projects())
    record_saves("2027-01-11", "Opera", one_hour)
    _ = redraft()
    change_sheet("\n== Wed", `14:00-15:10 Opera  # stalls, and the "royal" box` + "\n== Wed")
    _ = redraft()
    make_final()
    write_file("s/settings.txt", "pause 10\nround 6\nrate 100 Opera\n")
    result = run_bill("2027-01 --csv")
    expect result.stdout == """
      date,project,minutes,hours,rate,amount,notes
      2027-01-04,Big Hall,30,0.50,,,
      2027-01-04,Opera,50,0.83,100.00,83.33,
      2027-01-05,Opera,70,1.17,100.00,116.67,"stalls, and the ""royal"" box"
      2027-01-11,Opera,18,0.30,100.00,30.00,

      """
    expect named_by(result) == "2027-W02"
  })
}

test "days that she corrected as she made them final are billed by their lines" with scenarios {
  with_settings("rate 120 Opera\n", () => {
    record_saves(monday, "Opera", three_hours)
    record_saves("2027-01-05", "Opera", one_hour)
    record_saves("2027-01-06", "Big Hall", one_hour)
    _ = redraft()
    change_sheet("09:00-12:00 Opera", "10:00-10:40 Big Hall  # call\n09:00-12:00 Opera")
    change_sheet("09:00-10:00 Opera\n", "")
    make_final()
    sent = sheet()
    result = run_bill("2027-01")
    expect result.stdout == """
      Bill for 2027-01-01 to 2027-01-31

      Big Hall
        Date          Hours       Rate         Amount
        2027-01-04     0:45                            call
        2027-01-06     1:00
        Total          1:45

      Opera
        Date          Hours       Rate         Amount
        2027-01-04     2:15     120.00         270.00
        Total          2:15                    270.00

      All projects     4:00

      """
    expect named_by(result) == "2027-01-04 2027-01-05" and sheet() == sent
  })
}

test "anything but a period is a wrong command line" with scenarios {
  with_settings("rate 100\n", () => {
    result = run_bill(each("2027-01-31 2027-01-01", "", "2027-01-04", "2027-01-01 2037-01-08"))
    expect result.exit_code == 2 and result.stdout == ""
  })
}

test "a week that can't be read is named, and no bill is printed" with scenarios {
  with_draft(long_morning(), () => {
    record_saves("2027-01-01", "Opera", one_hour)
    if each(true, false) { make_final() }
    match each(0..4) {
      0 => change_sheet("== Friday", "Friday")
      1 => write_file(sheet_path, sheet().cut_text("== Sunday").0)
      2 => write_file(sheet_path, concat([sheet().bytes, [u8(0xe9)]]))
      else => write_file("s/.timesheet/2027-W01.json", "[")
    }

    result = run_bill("2027-01")
    expect result.exit_code == 1 and result.stdout == "" and result.stderr.contains("2027-W01")
  })
}

test "a final week needs neither its saves nor its record" with scenarios {
  with_draft(long_morning(), () => {
    make_final()
    main_host().run_function(() => {
      io.remove("s/.timesheet/2027-W01.json")
      file_details.chmod("s/.timesheet/journal/2027-01-04.jsonl", 0)
    })

    expect csv_rows() == [as_drafted]
  })
}

test "a sheet that her editor is partway through writing isn't taken for final" with scenarios {
  with_draft(long_morning(), () => {
    make_final()
    main_host().run_function(() => {
      _file = io.open_to_write("s/2027-W01.txt")
      result = run_bill("2027-01")
      expect result.exit_code == 1 and result.stderr.contains("another program is writing")
    })
  })
}

test "only the period's days are named, and only weeks with rows in the bill" with scenarios {
  with_draft(long_morning(), () => {
    change_sheet("\n== Wed", "9-10 Opera\n== Wed")
    expect named_by(run_bill("2027-01-04 2027-01-04")) == "2027-W01"
    expect named_by(run_bill("2027-01-05 2027-01-10")) == "2027-01-05"
    expect named_by(run_bill("2027-01 --project Dome")) == "2027-01-05"
  })
}

test "a week whose only time leads up to the next week's save is billed" with scenarios {
  with_settings("night 00:00-00:00\nround 1", () => {
    record_saves("2027-01-11", "Opera", "00:01")
    expect csv_rows() == ["2027-01-10,Opera,3,0.05,,,"]
  })
}

test "a period with no sheets has nothing to bill, even at the calendar's ends" with scenarios {
  with_draft(long_morning(), () => {
    result = run_bill(each("0000-01", "0001-01", "1969-12", "9998-12", "9999-12"))
    expect named_by(result) == "" and result.stdout.ends_with("\n\nNothing to bill.\n")
    expect run_command("bill 2027-01 --sheets t").exit_code == 1
  })
}

test "a rate or a cap never shows in a sheet" with scenarios {
  with_draft(long_morning(), () => {
    before = sheet()
    write_file("s/settings.txt", "rate 7 Opera\nrate 8 Dome")
    expect csv_rows() == ["2027-01-04,Opera,180,3.00,7.00,21.00,"] and sheet() == before

    write_file("s/settings.txt", "rate 7\ncap 9 Opera")
    expect csv_rows() == ["2027-01-04,Opera,180,3.00,7.00,9.00,monthly cap reached"]
    expect sheet() == before
  })
}

test "a bill can be made while the watcher runs" with scenarios {
  with_tool(() => {
    process = start_watching()
    for minutes in [10, 25] {
      wait(1m * minutes)
      write_file("Opera/report", "1")
    }

    wait(10s)
    expect csv_rows("2027-01") == ["2027-01-04,Opera,30,0.50,,,"]
    stop(process)
  })
}

test "a bill and a recalculation at once act as if one ran after the other" with scenarios {
  with_draft(long_morning(), () => {
    change_sheet("09:00-12:00 Opera", "09:00-11:00 Opera # visit")
    check_concurrent("bill 2027-01-04 2027-01-10 --sheets s", "draft 2027-01-04 --sheets s")
  })
}

test "a save of hers at any point in a bill is kept, and one that's final stays as it is"
    with scenarios {
  with_draft(long_morning(), () => {
    is_final = each(true, false)
    corrected = sheet().replace("09:00-12:00 Opera", "09:00-11:00 Opera # visit")
    hers = if is_final { without_end_line(corrected) } else { corrected }
    record_saves(monday, "Dome", "15:00")
    operation = each(1..=160)
    (found, saved) = sim.pause_at_file_operation(
      operation,
      1m,
      () => csv_rows(),
      _ => write_file(sheet_path, hers),
    )

    expect found == [as_drafted] or found == [as_corrected]
    if operation == 160 { expect saved is none }  // So no operation was left out.
    if saved is not none {
      expect csv_rows() == [as_corrected] and (sheet() == hers) == is_final
    }
  })
}

test "whatever fails, a bill is right or isn't printed, and her sheet is safe" with scenarios {
  with_draft(long_morning(), () => {
    change_sheet("09:00-12:00 Opera", "09:00-11:00 Opera # visit")
    is_final = each(true, false)
    if is_final { make_final() }
    before = sheet()
    simulate(() => {
      result = run_bill("2027-01-04 2027-01-10 --csv")
      if result.exit_code == 0 { expect result.stdout.lines()[1..] == [as_corrected] }
      if result.exit_code == 1 { expect result.stdout == "" }
    })

    expect csv_rows() == [as_corrected] and (sheet() == before) == is_final
  })
}

type Hour = Int where 0 <= it < 4

test "adjoining bills have just the sheets' hours, and a client's shows nothing of another" (
  work: List<(DayOfMonth, Client, Hour)>,
  split: DayOfMonth,
  is_final: Bool,
  cap: (u8, Client)?,
) with scenarios {
  cap_line = cap.map(((most, client)) => "cap {most} {client.name}") else ""
  with_settings("round 6\nrate 11.11 dome\nrate 99.99\n{cap_line}", () => {
    for (day, client, hour) in work.first_items(8) {
      record_saves("2027-01-{day.zero_pad(2)}", client.name, "1{hour}:04 1{hour}:{day + 10}")
    }

    _ = redraft()
    change_sheet("\n== Wed", "10:10-10:50 Dome # dome's note\n== Wed")
    if is_final {
      _ = redraft()
      make_final()
    }

    early = csv_rows("2027-01-04 2027-01-{split.zero_pad(2)}")
    late = csv_rows("2027-01-{(split + 1).zero_pad(2)} 2027-01-17")
    whole = csv_rows("2027-01-04 2027-01-17")
    expect whole.sorted() == (early + late).sorted()

    // Each row is printed under its day, and each line that bills time there has a row.
    var printed = List<Text>()
    for section in (sheet() + (read_file("s/2027-W02.txt") else "")).split_text("day 2027-") {
      for line in (section.cut_text("| Billed:\n").1 else "").lines() {
        [_, clock, name, ..] = line.words().list() else break
        if name == "Total" { break }
        minutes = Int(clock[0] - '0') * 60 + (clock[2..].to_int() else panic("it has minutes"))
        if minutes > 0 { printed.push("2027-{section[..5]},{name},{minutes}") }
      }
    }

    expect whole.map(row => row.split(',').list()[..3].join(",")).sorted() == printed.sorted()

    own = run_bill("2027-01-04 2027-01-17 --project OPERA" + each("", " --csv"))
    shown = (own.stdout + own.stderr).lower_ascii()
    expect own.exit_code == 0 and not shown.contains("dome") and not shown.contains(" 11.11 ")
    expect csv_rows("2027-01-04 2027-01-17 --project OPERA")
      == whole.filter(row => row.contains(",opera,"))
  })
}

const afternoon_hour = "14:04 14:31 14:59"

fn with_capped_opera(scene: fn()) {
  with_settings("rate 200\nrate 120 Opera\ncap 300 Opera\n", () => {
    for day in ["01-04", "01-05", "01-12", "01-29", "02-01", "02-02", "02-03"] {
      record_saves("2027-{day}", "Opera", one_hour)
    }

    for day in ["01-12", "01-29"] { record_saves("2027-{day}", "Big Hall", afternoon_hour) }
    scene()
  })
}

test "a project is charged up to its cap in each month" with scenarios {
  with_capped_opera(() => {
    expect run_bill("2027-01").stdout == """
      Bill for 2027-01-01 to 2027-01-31

      Big Hall
        Date          Hours       Rate         Amount
        2027-01-12     1:00     200.00         200.00
        2027-01-29     1:00     200.00         200.00
        Total          2:00                    400.00

      Opera
        Date          Hours       Rate         Amount
        2027-01-04     1:00     120.00         120.00
        2027-01-05     1:00     120.00         120.00
        2027-01-12     1:00     120.00          60.00  monthly cap reached
        2027-01-29     1:00     120.00           0.00  monthly cap reached
        Total          4:00                    300.00

      All projects     6:00                    700.00

      """
    expect csv_rows("2027-01-01 2027-02-28") == [
      "2027-01-12,Big Hall,60,1.00,200.00,200.00,",
      "2027-01-29,Big Hall,60,1.00,200.00,200.00,",
      "2027-01-04,Opera,60,1.00,120.00,120.00,",
      "2027-01-05,Opera,60,1.00,120.00,120.00,",
      "2027-01-12,Opera,60,1.00,120.00,60.00,monthly cap reached",
      "2027-01-29,Opera,60,1.00,120.00,0.00,monthly cap reached",
      "2027-02-01,Opera,60,1.00,120.00,120.00,",
      "2027-02-02,Opera,60,1.00,120.00,120.00,",
      "2027-02-03,Opera,60,1.00,120.00,60.00,monthly cap reached",
    ]
  })
}

test "a row with no rate, one that just meets the cap and a free one aren't lowered"
    with scenarios {
  chosen = """
    cap 50 Big Hall
    cap 235.5 BIG HALL  # raised
    rate 100 from 2027-01-05
    rate 135.50 from 2027-01-06
    rate 0 from 2027-01-08
    """
  with_settings(chosen, () => {
    for day in 4..=8 { record_saves("2027-01-0{day}", "Big Hall", one_hour) }
    record_saves(monday, "Opera", afternoon_hour)
    expect run_bill(`2027-01 --project "big hall"`).stdout == """
      Bill for 2027-01-01 to 2027-01-31

      Big Hall
        Date          Hours       Rate         Amount
        2027-01-04     1:00
        2027-01-05     1:00     100.00         100.00
        2027-01-06     1:00     135.50         135.50
        2027-01-07     1:00     135.50           0.00  monthly cap reached
        2027-01-08     1:00       0.00           0.00
        Total          5:00

      """
  })
}

test "a final week is capped too, and her notes come first, as she typed them" with scenarios {
  with_settings("rate 120\ncap 299.99 Opera\ncap 0 Big Hall\n", () => {
    for day in ["04", "11"] { record_saves("2027-01-{day}", "Opera", one_hour) }
    record_saves(monday, "Big Hall", afternoon_hour)
    _ = redraft()
    change_sheet("\n== Wed", "14:00-15:30 Opera  # site visit\n== Wed")
    change_sheet("\n== Thu", "10:00-10:30 Opera  # same method as Big Hall\n== Thu")
    _ = redraft()
    make_final()
    sent = sheet()
    expect run_bill("2027-01 --project Opera").stdout == """
      Bill for 2027-01-01 to 2027-01-31

      Opera
        Date          Hours       Rate         Amount
        2027-01-04     1:00     120.00         120.00
        2027-01-05     1:30     120.00         179.99  site visit; monthly cap reached
        2027-01-06     0:30     120.00           0.00  same method as Big Hall; monthly cap reached
        2027-01-11     1:00     120.00           0.00  monthly cap reached
        Total          4:00                    299.99

      """
    expect csv_rows("2027-01-01 2027-01-05") == [
      "2027-01-04,Big Hall,60,1.00,120.00,0.00,monthly cap reached",
      "2027-01-04,Opera,60,1.00,120.00,120.00,",
      "2027-01-05,Opera,90,1.50,120.00,179.99,site visit; monthly cap reached",
    ]
    expect sheet() == sent
  })
}

test "names that differ only in case share a cap, in order of their bytes" with scenarios {
  with_settings("rate 100\ncap 250 Opera\n", () => {
    for day in [4, 5] { record_saves("2027-01-0{day}", "opera", one_hour) }
    record_saves("2027-01-05", "Opera", afternoon_hour)
    record_saves("2027-01-06", "Opera", one_hour)
    expect run_bill("2027-01").stdout == """
      Bill for 2027-01-01 to 2027-01-31

      Opera
        Date          Hours       Rate         Amount
        2027-01-05     1:00     100.00         100.00
        2027-01-06     1:00     100.00           0.00  monthly cap reached
        Total          2:00                    100.00

      opera
        Date          Hours       Rate         Amount
        2027-01-04     1:00     100.00         100.00
        2027-01-05     1:00     100.00          50.00  monthly cap reached
        Total          2:00                    150.00

      All projects     4:00                    250.00

      """
  })
}

test "a bill that starts partway through a month only gets what's left of the cap" with scenarios {
  with_capped_opera(() => {
    day = each(1..31)
    late = csv_rows("2027-01-{(day + 1).zero_pad(2)} 2027-02-28")
    early = csv_rows("2027-01-01 2027-01-{day.zero_pad(2)}")
    expect (early + late).sorted() == csv_rows("2027-01-01 2027-02-28").sorted()
  })
}

test "her corrections to an earlier week count toward the cap, and are kept" with scenarios {
  with_capped_opera(() => {
    _ = redraft()
    change_sheet("09:00-10:00 Opera", "09:00-09:45 Opera  # short")
    is_final = each(true, false)
    if is_final { make_final() }
    before = sheet()
    result = run_bill("2027-01-25 2027-01-31 --project opera --csv")
    expect result.stdout.lines()[1..]
      == ["2027-01-29,Opera,60,1.00,120.00,0.00,monthly cap reached"]
    expect named_by(result) == "2027-W04"
    expect csv_rows("2027-01-12 2027-01-12 --project opera")
      == ["2027-01-12,Opera,60,1.00,120.00,120.00,"]
    expect sheet().count("# short\n") == 2 and (sheet() == before) == is_final
  })
}

test "an earlier week that can't be read only stops a bill whose cap needs it" with scenarios {
  with_capped_opera(() => {
    write_file(sheet_path, "torn")
    result = run_bill("2027-01-11 2027-01-31")
    expect result.exit_code == 1 and result.stdout == "" and result.stderr.contains("2027-W01")

    expect csv_rows(`2027-01-11 2027-01-31 --project "Big Hall"`).size == 2
    expect csv_rows("2027-01-30 2027-02-28").size == 3
    write_file("s/settings.txt", "rate 100\ncap 0 Dome")
    expect csv_rows("2027-01-11 2027-01-31").size == 4
  })
}

test "whatever fails, a bill for part of a month counts its earlier weeks or isn't printed"
    with scenarios {
  with_draft(long_morning(), () => {
    write_file("s/settings.txt", "rate 100\ncap 250 Opera")
    change_sheet("09:00-12:00 Opera", "09:00-11:00 Opera # visit")
    record_saves("2027-01-11", "Opera", one_hour)
    lowered = "2027-01-11,Opera,60,1.00,100.00,50.00,monthly cap reached"
    simulate(() => {
      result = run_bill("2027-01-11 2027-01-17 --csv")
      if result.exit_code == 0 { expect result.stdout.lines()[1..] == [lowered] }
      if result.exit_code == 1 { expect result.stdout == "" }
    })

    expect csv_rows("2027-01") == [as_corrected, lowered]
  })
}

test "a line that she gives to another client has just her own note on the bill" with scenarios {
  with_draft(two_projects(), () => {
    change_sheet("09:00-09:46 Opera\n", "")
    _ = redraft()
    own = "# you took this out of Opera"
    notes = each("# phone call  {own}", "{own}  # phone call")
    change_sheet("unbilled  {own}", "Big Hall  {notes}")
    expect run_bill(`2027-01 --project "big hall"`).stdout == """
      Bill for 2027-01-01 to 2027-01-31

      Big Hall
        Date          Hours       Rate         Amount
        2027-01-04     1:15     100.00         125.00  phone call
        Total          1:15                    125.00

      """
    expect sheet().contains("\n09:00-09:46 Big Hall  {notes}\n")
  })
}

test "typing that a final sheet can't follow is named as a CHECK" with scenarios {
  with_draft(two_projects(), () => {
    (from, to) = each(("1:15  Total", "2:00  Total"), ("== Tue", "  | 14:00-15:30 Opera\n== Tue"))
    change_sheet(from, to)
    make_final()
    if each(false, true) { remove_record() }

    expect csv_rows() == ["2027-01-04,Big Hall,30,0.50,100.00,50.00,", opera_row]
    expect run_bill("2027-01").stderr == monday_check
  })
}

test "a project's hours that she types over in a final sheet get no warning" with scenarios {
  with_draft(two_projects(), () => {
    change_sheet("0:45  Opera", "1:00  Opera")
    change_sheet("1:15  Total", each("1:15  Total", "1:30  Total"))
    make_final()
    if each(false, true) { remove_record() }

    expect csv_rows()[1] == "2027-01-04,Opera,60,1.00,100.00,100.00,"
    expect run_bill("2027-01").stderr == ""
  })
}

test "hours with no unrounded figure that she types over give way to the lines" with scenarios {
  with_settings("rate 100\n", () => {
    record_saves(monday, "Opera", one_hour)
    _ = redraft()
    change_sheet("  |    1:00  Opera", "  |    1:15  Opera")
    make_final()
    expect csv_rows() == ["2027-01-04,Opera,60,1.00,100.00,100.00,"]
    expect run_bill("2027-01").stderr
      == "2027-01-04 is billed by its lines, which don't come to its printed hours\n{monday_check}"
  })
}

test "her line in another case overrules a final day's blocks, with the record gone"
    with scenarios {
  with_draft(two_projects(), () => {
    change_sheet("09:00-09:46 Opera", "09:16-10:00 big hall  # call\n09:00-09:46 Opera")
    make_final()
    remove_record()
    expect csv_rows("2027-01") == [
      "2027-01-04,Big Hall,60,1.00,100.00,100.00,call",
      "2027-01-04,Opera,15,0.25,100.00,25.00,",
    ]
    expect run_bill("2027-01").stderr.contains("2027-01-04 is billed by its lines")
  })
}

test "a final Sunday bills a project called Total, and no line from below the end line"
    with scenarios {
  with_settings("rate 100\n", () => {
    record_saves("2027-01-10", "Total", one_hour)
    _ = redraft()
    write_file(sheet_path, sheet() + "15:00-16:00 Total\n")
    _ = redraft()
    make_final()
    expect csv_rows("2027-01") == ["2027-01-10,Total,60,1.00,100.00,100.00,"]
    expect run_bill("2027-01").stderr == "2027-01-10 has a line to CHECK\n"
  })
}

test "half a month gets what her new line in an earlier week leaves of the cap" with scenarios {
  with_settings("rate 100\ncap 250 Opera\n", () => {
    for day in ["2026-12-31", "2027-01-04", "2027-01-18", "2027-01-19"] {
      record_saves(day, "Opera", one_hour)
    }

    _ = redraft()
    change_sheet("== Tue", "14:00-15:00 Opera\n== Tue")
    expect csv_rows("2027-01-16 2027-01-31") == [
      "2027-01-18,Opera,60,1.00,100.00,50.00,monthly cap reached",
      "2027-01-19,Opera,60,1.00,100.00,0.00,monthly cap reached",
    ]
    expect named_by(run_bill("2027-01-16 2027-01-31")) == "2027-W03"

    change_sheet("== Friday", "Friday")
    reason = "it needs the line == Friday 2027-01-08 == just once, and in its place"
    for (period, harm) in [
      ("2027-01-16 2027-01-31", "can't be counted toward its month's cap"),
      ("2027-01", "can't be billed"),
    ] {
      expect run_bill(period)
        == CommandResult { exit_code: 1, stderr: "timesheet: \"2027-W01\" {harm}: {reason}\n" }
    }
  })
}

test "a bill has her notes beside a night's output, and none of the output" with scenarios {
  with_settings("rate 100\n", () => {
    record(
      samples.her_hour()
        + samples.results()
        + samples.writes("Opera", "notes.odt", "21:04", [0, 1500])
    )
    expect csv_rows("2027-01") == ["2027-01-04,Opera,90,1.50,100.00,150.00,"]
    expect named_by(run_bill("2027-01")) == "2027-W01"
  })
}

test "a bill leaves out a sync across projects, unless it pauses for over ten seconds"
    with scenarios {
  with_settings("rate 100\n", () => {
    for (day, second) in [(0, 10), (1, 11)] {
      sync = samples.pdfs("Big Hall", 4, "10:29") + samples.pdfs("Studio", 4, "10:29:{second}")
      record((samples.her_early_hour() + sync).map(write => Write {
        ..write,
        at: write.at + 24h * day,
      }))
    }

    expect csv_rows("2027-01") == [
      "2027-01-05,Big Hall,30,0.50,100.00,50.00,",
      "2027-01-04,Opera,60,1.00,100.00,100.00,",
      "2027-01-05,Opera,60,1.00,100.00,100.00,",
    ]
  })
}
