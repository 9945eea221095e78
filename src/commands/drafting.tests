// A draft is recalculated, and her corrections survive it.
import sim
import server/scenarios { CommandResult, check_concurrent, run_command, write_file }
import ../activity { Write }
import ../main {
  change_sheet, csv_rows, make_final, monday, monday_check, opera_row, record, record_saves,
  redraft, run_bill, sheet, sheet_path, short_morning, two_projects, with_draft, with_monday_line,
  with_tool,
}
import ../samples { without_end_line }

test "two saves make a draft, with no settings" with scenarios {
  with_tool(() => {
    record(short_morning())
    expect redraft().contains("\n09:56-10:21 Opera\n")
  })
}

test "draft needs a folder that has been watched into, and a date in range" with scenarios {
  with_draft(short_morning(), () => {
    expect run_command("--sheets t draft").exit_code == 1
    expect run_command("--sheets s draft 9999-12-31").exit_code == 2
    expect run_command("--sheets s draft 1970-01-01").stdout == "s/1970-W01.txt\n"
  })
}

test "a night of results across the week's edge is billed in neither week" with scenarios {
  with_tool(() => {
    // These run from Sunday 17:20 until Monday 07:00, after her hour on Sunday.
    record((samples.her_hour() + samples.results()).map(write => Write {
      ..write,
      at: write.at - 24h,
    }))

    expect not redraft().contains("Total") and sheet().contains("all through the night")
    expect run_command("--sheets s draft 2027-01-03").exit_code == 0
    earlier = sheet("2026-W53")
    expect earlier.contains("\n16:00-17:00 Opera\n") and earlier.count(" 1:00  Total\n") == 2
  })
}

test "a draft with no end line is final" with scenarios {
  with_draft(short_morning(), () => {
    sent = without_end_line(sheet())
    write_file(sheet_path, sent)
    record_saves(monday, "Opera", "15:00")
    expect run_command("--sheets s draft").stderr.contains("it's final") and sheet() == sent
  })
}

test "a draft is left alone if her lines can't be told from the program's" with scenarios {
  with_draft(short_morning(), () => {
    (path, contents, message) = each(
      (sheet_path, sheet().replace("== Friday", "Friday"), "== Friday 2027-01-08 =="),
      (sheet_path, sheet().replace("of draft ", "of draft 0"), "names no draft"),
      ("s/.timesheet/2027-W01.json", "[", "is damaged"),
      ("s/settings.txt", "round 0", "settings.txt, line 1"),
    )
    write_file(path, contents)
    before = sheet()
    record_saves(monday, "Opera", "15:00")
    result = run_command("--sheets s draft")
    expect result.exit_code == 1 and result.stderr.contains(message) and sheet() == before
  })
}

test "a correction survives new saves and new settings" with scenarios {
  with_draft(short_morning(), () => {
    write_file(sheet_path, with_monday_line(sheet(), "10:10-11:00 unbilled  # lunch"))
    record_saves(monday, "Opera", "11:05")
    write_file("s/settings.txt", "pause 60\nround 1")
    text = redraft()
    expect text.contains("\n10:10-11:00 unbilled  # lunch\n") and text.contains("0:20  Total\n")
    expect redraft() == text
  })
}

test "a block that she shortens twice stays as she last left it" with scenarios {
  with_draft(short_morning(), () => {
    write_file(sheet_path, sheet().replace("09:56-10:21", "09:56-10:15"))
    write_file(sheet_path, redraft().replace("09:56-10:15", "09:56-10:05"))
    text = redraft()
    expect text.contains("Total  (0:09 unrounded)")
    expect text.contains("\n10:05-10:15 unbilled  # you took this out of Opera\n")
    expect redraft() == text
  })
}

test "her editor may save an old revision over a newer one" with scenarios {
  with_draft(short_morning(), () => {
    opened = sheet()
    record_saves(monday, "Opera", "15:00")
    _ = redraft()
    write_file(sheet_path, opened.replace("09:56-10:21", "09:00-10:21"))
    text = redraft()
    expect text.contains("\n09:00-10:21 Opera\n") and text.contains("\n14:56-15:01 Opera\n")
    expect not text.contains("CHECK") and not text.contains("you took")
  })
}

test "her line stays and counts, though it reads like a block that she took out" with scenarios {
  with_draft(two_projects(), () => {
    (upper, expected): (Str, List<Text>) = each(
      ("08:00-17:00 Big Hall", ["2027-01-04,Big Hall,495,8.25,100.00,825.00,", opera_row]),
      ("00:00-24:00 unbilled", [opera_row]),
    )
    change_sheet("09:00-09:46 Opera\n", "")
    change_sheet("== Tuesday", "{upper}\n09:00-09:46 Opera\n== Tuesday")
    for turn in 0..4 {
      if turn == 3 { make_final() }
      expect csv_rows() == expected and run_bill("2027-01").stderr.contains(monday_check)
      expect sheet().lines().filter(line => line.starts_with("0")) == [upper, "09:00-09:46 Opera"]
    }
  })
}

test "a block that she leaves in place gives way to a line typed above it" with scenarios {
  with_draft(two_projects(), () => {
    change_sheet("09:00-09:46 Opera", "08:00-17:00 Big Hall\n09:00-09:46 Opera")
    saves = "  | 0:46 with 4 saves\n  |   report.odt at 09:04 09:15 09:39 09:45\n"
    change_sheet(saves, each(saves, "", "# A note to myself\n{saves}"))
    if each(false, true) { make_final() }
    expect csv_rows() == ["2027-01-04,Big Hall,540,9.00,100.00,900.00,"]
    expect not run_bill("2027-01").stderr.contains("CHECK")
  })
}

test "a save of hers at any point in a recalculation is kept" with scenarios {
  with_draft(short_morning(), () => {
    hers = with_monday_line(sheet(), "14:00-15:00 Opera # visit")
    record_saves(monday, "Opera", "10:40")
    operation = each(1..=130)
    (result, saved) = sim.pause_at_file_operation(
      operation,
      1m,
      () => run_command("--sheets s draft"),
      _ => write_file(sheet_path, hers),
    )

    expect result == CommandResult { stdout: "{sheet_path}\n" }
    if operation == 130 { expect saved is none }  // So no operation was left out.
    if saved is not none { expect redraft().count("# visit") == 1 }
  })
}

test "whatever fails, her correction is still there" with scenarios {
  with_draft(short_morning(), () => {
    write_file(sheet_path, with_monday_line(sheet(), "14:00-15:00 Opera # visit"))
    record_saves(monday, "Opera", "10:40")
    simulate(() => { _ = run_command("--sheets s draft") })
    expect sheet().count("# visit") == 1

    text = redraft()
    expect text.count("# visit") == 1 and text.contains("\n09:56-10:41 Opera\n")
    expect not text.contains("CHECK") and not text.contains("you took")
  })
}

test "two recalculations at once act as if one ran after the other" with scenarios {
  with_draft(short_morning(), () => {
    write_file(sheet_path, sheet().replace("09:56-10:21 Opera\n", ""))
    check_concurrent("--sheets s draft", "--sheets s draft 2027-01-05")
  })
}
