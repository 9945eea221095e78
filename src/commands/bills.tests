// A bill's rows, rates, notes and warnings, and what may go wrong as it's made.
import sim
import server/scenarios { check_concurrent, read_file, run_command, wait, write_file }
import ../activity { Write }
import ../main {
  Client, DayOfMonth, as_corrected, as_drafted, change_sheet, csv_rows, long_morning, make_final,
  monday, named_by, one_hour, record, record_saves, redraft, run_bill, sheet, sheet_path,
  start_watching, stop, three_hours, two_projects, with_draft, with_settings, with_tool,
}
import ../samples { without_end_line }

test "a bill splits the weeks at its edges, and drafts no empty week" with scenarios {
  with_settings("rate 95\nrate 120 Opera\nrate 135.50 from 2027-02-01 Opera\n", () => {
    record_saves("2026-12-31", "Opera", "23:04 23:31 23:59")
    record_saves("2027-01-01", "Opera", "00:29")
    record(two_projects())
    record_saves("2027-01-31", "Opera", three_hours)
    record_saves("2027-02-01", "Opera", one_hour)
    month = run_bill("2027-01")
    expect month.stdout == """
      Bill for 2027-01-01 to 2027-01-31

      Big Hall
        Date          Hours       Rate         Amount
        2027-01-04     0:30      95.00          47.50
        Total          0:30                     47.50

      Opera
        Date          Hours       Rate         Amount
        2027-01-01     0:30     120.00          60.00
        2027-01-04     0:45     120.00          90.00
        2027-01-31     3:00     120.00         360.00
        Total          4:15                    510.00

      All projects     4:45                    557.50

      """
    expect named_by(month) == "2026-W53 2027-W01 2027-W04"
    expect read_file("s/2027-W02.txt") is none and read_file("s/2027-W03.txt") is none

    expect run_bill("2026-12-31 2027-02-01 --csv").stdout == """
      date,project,minutes,hours,rate,amount,notes
      2027-01-04,Big Hall,30,0.50,95.00,47.50,
      2026-12-31,Opera,60,1.00,120.00,120.00,
      2027-01-01,Opera,30,0.50,120.00,60.00,
      2027-01-04,Opera,45,0.75,120.00,90.00,
      2027-01-31,Opera,180,3.00,120.00,360.00,
      2027-02-01,Opera,60,1.00,135.50,135.50,

      """
  })
}

test "anything but a period is a wrong command line" with scenarios {
  with_settings("rate 100\n", () => {
    result = run_bill(each("2027-01-31 2027-01-01", "", "2027-01-04", "2027-01-01 2037-01-08"))
    expect result.exit_code == 2 and result.stdout == ""
  })
}

test "a week whose only time leads up to the next week's save is billed" with scenarios {
  with_settings("night 00:00-00:00\nround 1", () => {
    record_saves("2027-01-11", "Opera", "00:01")
    expect csv_rows() == ["2027-01-10,Opera,3,0.05,,,"]
  })
}

test "a period with no sheets has nothing to bill, even at the calendar's ends" with scenarios {
  with_draft(long_morning(), () => {
    result = run_bill(each("0000-01", "0001-01", "1969-12", "9998-12", "9999-12"))
    expect named_by(result) == "" and result.stdout.ends_with("\n\nNothing to bill.\n")
    expect run_command("bill 2027-01 --sheets t").exit_code == 1
  })
}

test "a bill has her notes beside a night's output, and none of the output" with scenarios {
  with_settings("rate 100\n", () => {
    record(
      samples.her_hour()
        + samples.results()
        + samples.writes("Opera", "notes.odt", "21:04", [0, 1500])
    )
    expect csv_rows("2027-01") == ["2027-01-04,Opera,90,1.50,100.00,150.00,"]
    expect named_by(run_bill("2027-01")) == "2027-W01"
  })
}

test "a bill leaves out a sync across projects, unless it pauses for over ten seconds"
    with scenarios {
  with_settings("rate 100\n", () => {
    for (day, second) in [(0, 10), (1, 11)] {
      sync = samples.pdfs("Big Hall", 4, "10:29") + samples.pdfs("Studio", 4, "10:29:{second}")
      record((samples.her_early_hour() + sync).map(write => Write {
        ..write,
        at: write.at + 24h * day,
      }))
    }

    expect csv_rows("2027-01") == [
      "2027-01-05,Big Hall,30,0.50,100.00,50.00,",
      "2027-01-04,Opera,60,1.00,100.00,100.00,",
      "2027-01-05,Opera,60,1.00,100.00,100.00,",
    ]
  })
}

test "a row takes its project's latest rate, or else the latest for any" with scenarios {
  chosen = """
    rate 110 from 2027-01-07
    rate 100
    rate 90 from 2027-01-05 Opera
    rate 100.1 from 2027-01-05 OPERA  # agreed later
    rate 500 from 2027-01-09 Opera
    """
  with_settings(chosen, () => {
    for day in 4..=7 { record_saves("2027-01-0{day}", "Opera", "09:04 09:07") }
    for day in [4, 7] { record_saves("2027-01-0{day}", "annex", "14:04 14:31 14:59") }
    record_saves("2027-01-08", "Opera", "09:04 09:06")
    expect run_bill("2027-01-04 2027-01-10").stdout == """
      Bill for 2027-01-04 to 2027-01-10

      annex
        Date          Hours       Rate         Amount
        2027-01-04     1:00     100.00         100.00
        2027-01-07     1:00     110.00         110.00
        Total          2:00                    210.00

      Opera
        Date          Hours       Rate         Amount
        2027-01-04     0:15     100.00          25.00
        2027-01-05     0:15     100.10          25.03
        2027-01-06     0:15     100.10          25.03
        2027-01-07     0:15     100.10          25.03
        Total          1:00                    100.09

      All projects     3:00                    310.09

      """
  })
}

test "a rate or a cap never shows in a sheet" with scenarios {
  with_draft(long_morning(), () => {
    before = sheet()
    write_file("s/settings.txt", "rate 7 Opera\nrate 8 Dome")
    expect csv_rows() == ["2027-01-04,Opera,180,3.00,7.00,21.00,"] and sheet() == before

    write_file("s/settings.txt", "rate 7\ncap 9 Opera")
    expect csv_rows() == ["2027-01-04,Opera,180,3.00,7.00,9.00,monthly cap reached"]
    expect sheet() == before
  })
}

test "a bill for one project takes up her new corrections, and has its own notes" with scenarios {
  with_settings("rate 95 Big Hall\nrate 120 Opera\n", () => {
    record_saves(monday, "Opera", three_hours)
    record_saves("2027-01-05", "Big Hall", one_hour)
    record_saves("2027-01-06", "Opera", one_hour)
    _ = redraft()
    typed = """
      14:00-15:00 opera  # site visit
      15:00-15:30 Opera  # call
      16:00-16:30 Opera  # overruled
      16:00-17:00 Big Hall  # tender
      12:00-12:45 unbilled  # lunch
      # A note to myself
      """
    change_sheet("09:00-12:00 Opera", "09:00-11:00 Opera  # report")
    change_sheet("09:00-10:00 Big Hall", "{typed}\n09:00-10:00 Big Hall")
    change_sheet("09:00-10:00 Opera\n", "")
    result = run_bill("2027-01 --project opera")
    expect result.stdout == """
      Bill for 2027-01-01 to 2027-01-31

      Opera
        Date          Hours       Rate         Amount
        2027-01-04     2:00     120.00         240.00  report
        2027-01-05     1:30     120.00         180.00  site visit; call
        Total          3:30                    420.00

      """
    expect named_by(result) == "2027-01-05 2027-W01" and not result.stderr.contains("Hall")
    expect typed.lines().all(line => sheet().contains("\n{line}\n"))
  })
}

test "a line that she gives to another client has just her own note on the bill" with scenarios {
  with_draft(two_projects(), () => {
    change_sheet("09:00-09:46 Opera\n", "")
    _ = redraft()
    own = "# you took this out of Opera"
    notes = each("# phone call  {own}", "{own}  # phone call")
    change_sheet("unbilled  {own}", "Big Hall  {notes}")
    expect run_bill(`2027-01 --project "big hall"`).stdout == """
      Bill for 2027-01-01 to 2027-01-31

      Big Hall
        Date          Hours       Rate         Amount
        2027-01-04     1:15     100.00         125.00  phone call
        Total          1:15                    125.00

      """
    expect sheet().contains("\n09:00-09:46 Big Hall  {notes}\n")
  })
}

test "only the period's days are named, and only weeks with rows in the bill" with scenarios {
  with_draft(long_morning(), () => {
    change_sheet("\n== Wed", "9-10 Opera\n== Wed")
    expect named_by(run_bill("2027-01-04 2027-01-04")) == "2027-W01"
    expect named_by(run_bill("2027-01-05 2027-01-10")) == "2027-01-05"
    expect named_by(run_bill("2027-01 --project Dome")) == "2027-01-05"
  })
}

type Hour = Int where 0 <= it < 4

test "adjoining bills have just the sheets' hours, and a client's shows nothing of another" (
  work: List<(DayOfMonth, Client, Hour)>,
  split: DayOfMonth,
  is_final: Bool,
  cap: (u8, Client)?,
) with scenarios {
  cap_line = cap.map(((most, client)) => "cap {most} {client.name}") else ""
  with_settings("round 6\nrate 11.11 dome\nrate 99.99\n{cap_line}", () => {
    for (day, client, hour) in work.first_items(8) {
      record_saves("2027-01-{day.zero_pad(2)}", client.name, "1{hour}:04 1{hour}:{day + 10}")
    }

    _ = redraft()
    change_sheet("\n== Wed", "10:10-10:50 Dome # dome's note\n== Wed")
    if is_final {
      _ = redraft()
      make_final()
    }

    early = csv_rows("2027-01-04 2027-01-{split.zero_pad(2)}")
    late = csv_rows("2027-01-{(split + 1).zero_pad(2)} 2027-01-17")
    whole = csv_rows("2027-01-04 2027-01-17")
    expect whole.sorted() == (early + late).sorted()

    // Each row is printed under its day, and each line that bills time there has a row.
    var printed = List<Text>()
    for section in (sheet() + (read_file("s/2027-W02.txt") else "")).split_text("day 2027-") {
      for line in (section.cut_text("| Billed:\n").1 else "").lines() {
        [_, clock, name, ..] = line.words().list() else break
        if name == "Total" { break }
        minutes = Int(clock[0] - '0') * 60 + (clock[2..].to_int() else panic("it has minutes"))
        if minutes > 0 { printed.push("2027-{section[..5]},{name},{minutes}") }
      }
    }

    expect whole.map(row => row.split(',').list()[..3].join(",")).sorted() == printed.sorted()

    own = run_bill("2027-01-04 2027-01-17 --project OPERA" + each("", " --csv"))
    shown = (own.stdout + own.stderr).lower_ascii()
    expect own.exit_code == 0 and not shown.contains("dome") and not shown.contains(" 11.11 ")
    expect csv_rows("2027-01-04 2027-01-17 --project OPERA")
      == whole.filter(row => row.contains(",opera,"))
  })
}

test "a week that can't be read is named, and no bill is printed" with scenarios {
  with_draft(long_morning(), () => {
    record_saves("2027-01-01", "Opera", one_hour)
    if each(true, false) { make_final() }
    match each(0..4) {
      0 => change_sheet("== Friday", "Friday")
      1 => write_file(sheet_path, sheet().cut_text("== Sunday").0)
      2 => write_file(sheet_path, concat([sheet().bytes, [u8(0xe9)]]))
      else => write_file("s/.timesheet/2027-W01.json", "[")
    }

    result = run_bill("2027-01")
    expect result.exit_code == 1 and result.stdout == "" and result.stderr.contains("2027-W01")
  })
}

test "a bill can be made while the watcher runs" with scenarios {
  with_tool(() => {
    process = start_watching()
    for minutes in [10, 25] {
      wait(1m * minutes)
      write_file("Opera/report", "1")
    }

    wait(10s)
    expect csv_rows("2027-01") == ["2027-01-04,Opera,30,0.50,,,"]
    stop(process)
  })
}

test "a bill and a recalculation at once act as if one ran after the other" with scenarios {
  with_draft(long_morning(), () => {
    change_sheet("09:00-12:00 Opera", "09:00-11:00 Opera # visit")
    check_concurrent("bill 2027-01-04 2027-01-10 --sheets s", "draft 2027-01-04 --sheets s")
  })
}

test "a save of hers at any point in a bill is kept, and one that's final stays as it is"
    with scenarios {
  with_draft(long_morning(), () => {
    is_final = each(true, false)
    corrected = sheet().replace("09:00-12:00 Opera", "09:00-11:00 Opera # visit")
    hers = if is_final { without_end_line(corrected) } else { corrected }
    record_saves(monday, "Dome", "15:00")
    operation = each(1..=160)
    (found, saved) = sim.pause_at_file_operation(
      operation,
      1m,
      () => csv_rows(),
      _ => write_file(sheet_path, hers),
    )

    expect found == [as_drafted] or found == [as_corrected]
    if operation == 160 { expect saved is none }  // So no operation was left out.
    if saved is not none {
      expect csv_rows() == [as_corrected] and (sheet() == hers) == is_final
    }
  })
}

test "whatever fails, a bill is right or isn't printed, and her sheet is safe" with scenarios {
  with_draft(long_morning(), () => {
    change_sheet("09:00-12:00 Opera", "09:00-11:00 Opera # visit")
    is_final = each(true, false)
    if is_final { make_final() }
    before = sheet()
    simulate(() => {
      result = run_bill("2027-01-04 2027-01-10 --csv")
      if result.exit_code == 0 { expect result.stdout.lines()[1..] == [as_corrected] }
      if result.exit_code == 1 { expect result.stdout == "" }
    })

    expect csv_rows() == [as_corrected] and (sheet() == before) == is_final
  })
}
