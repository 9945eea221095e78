// How a sheet is billed once she has deleted its end line.
import file_details
import io
import server/scenarios { main_host, write_file }
import ../main {
  as_drafted, change_sheet, csv_rows, long_morning, make_final, monday, monday_check, named_by,
  one_hour, opera_row, record, record_saves, redraft, remove_record, run_bill, sheet, sheet_path,
  three_hours, two_projects, with_draft, with_settings,
}

test "a final week is billed as printed, under new settings" with scenarios {
  with_settings("round 10", () => {
    record(two_projects())
    record_saves("2027-01-11", "Opera", one_hour)
    _ = redraft()
    change_sheet("\n== Wed", `14:00-15:10 Opera  # stalls, and the "royal" box` + "\n== Wed")
    _ = redraft()
    make_final()
    write_file("s/settings.txt", "pause 10\nround 6\nrate 100 Opera\n")
    result = run_bill("2027-01 --csv")
    expect result.stdout == """
      date,project,minutes,hours,rate,amount,notes
      2027-01-04,Big Hall,30,0.50,,,
      2027-01-04,Opera,50,0.83,100.00,83.33,
      2027-01-05,Opera,70,1.17,100.00,116.67,"stalls, and the ""royal"" box"
      2027-01-11,Opera,18,0.30,100.00,30.00,

      """
    expect named_by(result) == "2027-W02"
  })
}

test "a final week needs neither its saves nor its record" with scenarios {
  with_draft(long_morning(), () => {
    make_final()
    main_host().run_function(() => {
      io.remove("s/.timesheet/2027-W01.json")
      file_details.chmod("s/.timesheet/journal/2027-01-04.jsonl", 0)
    })

    expect csv_rows() == [as_drafted]
  })
}

test "a sheet that her editor is partway through writing isn't taken for final" with scenarios {
  with_draft(long_morning(), () => {
    make_final()
    main_host().run_function(() => {
      _file = io.open_to_write("s/2027-W01.txt")
      result = run_bill("2027-01")
      expect result.exit_code == 1 and result.stderr.contains("another program is writing")
    })
  })
}

test "days that she corrected as she made them final are billed by their lines" with scenarios {
  with_settings("rate 120 Opera\n", () => {
    record_saves(monday, "Opera", three_hours)
    record_saves("2027-01-05", "Opera", one_hour)
    record_saves("2027-01-06", "Big Hall", one_hour)
    _ = redraft()
    change_sheet("09:00-12:00 Opera", "10:00-10:40 Big Hall  # call\n09:00-12:00 Opera")
    change_sheet("09:00-10:00 Opera\n", "")
    make_final()
    sent = sheet()
    result = run_bill("2027-01")
    expect result.stdout == """
      Bill for 2027-01-01 to 2027-01-31

      Big Hall
        Date          Hours       Rate         Amount
        2027-01-04     0:45                            call
        2027-01-06     1:00
        Total          1:45

      Opera
        Date          Hours       Rate         Amount
        2027-01-04     2:15     120.00         270.00
        Total          2:15                    270.00

      All projects     4:00

      """
    expect named_by(result) == "2027-01-04 2027-01-05" and sheet() == sent
  })
}

test "her line in another case overrules a final day's blocks, with the record gone"
    with scenarios {
  with_draft(two_projects(), () => {
    change_sheet("09:00-09:46 Opera", "09:16-10:00 big hall  # call\n09:00-09:46 Opera")
    make_final()
    remove_record()
    expect csv_rows("2027-01") == [
      "2027-01-04,Big Hall,60,1.00,100.00,100.00,call",
      "2027-01-04,Opera,15,0.25,100.00,25.00,",
    ]
    expect run_bill("2027-01").stderr.contains("2027-01-04 is billed by its lines")
  })
}

test "a final Sunday bills a project called Total, and no line from below the end line"
    with scenarios {
  with_settings("rate 100\n", () => {
    record_saves("2027-01-10", "Total", one_hour)
    _ = redraft()
    write_file(sheet_path, sheet() + "15:00-16:00 Total\n")
    _ = redraft()
    make_final()
    expect csv_rows("2027-01") == ["2027-01-10,Total,60,1.00,100.00,100.00,"]
    expect run_bill("2027-01").stderr == "2027-01-10 has a line to CHECK\n"
  })
}

test "typing that a final sheet can't follow is named as a CHECK" with scenarios {
  with_draft(two_projects(), () => {
    (from, to) = each(("1:15  Total", "2:00  Total"), ("== Tue", "  | 14:00-15:30 Opera\n== Tue"))
    change_sheet(from, to)
    make_final()
    if each(false, true) { remove_record() }

    expect csv_rows() == ["2027-01-04,Big Hall,30,0.50,100.00,50.00,", opera_row]
    expect run_bill("2027-01").stderr == monday_check
  })
}

test "a project's hours that she types over in a final sheet get no warning" with scenarios {
  with_draft(two_projects(), () => {
    change_sheet("0:45  Opera", "1:00  Opera")
    change_sheet("1:15  Total", each("1:15  Total", "1:30  Total"))
    make_final()
    if each(false, true) { remove_record() }

    expect csv_rows()[1] == "2027-01-04,Opera,60,1.00,100.00,100.00,"
    expect run_bill("2027-01").stderr == ""
  })
}

test "hours with no unrounded figure that she types over give way to the lines" with scenarios {
  with_settings("rate 100\n", () => {
    record_saves(monday, "Opera", one_hour)
    _ = redraft()
    change_sheet("  |    1:00  Opera", "  |    1:15  Opera")
    make_final()
    expect csv_rows() == ["2027-01-04,Opera,60,1.00,100.00,100.00,"]
    expect run_bill("2027-01").stderr
      == "2027-01-04 is billed by its lines, which don't come to its printed hours\n{monday_check}"
  })
}
