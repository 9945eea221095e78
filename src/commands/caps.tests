// Monthly caps, on whole months and on parts of them.
import server/scenarios { CommandResult, write_file }
import ../main {
  as_corrected, change_sheet, csv_rows, long_morning, make_final, monday, named_by, one_hour,
  record_saves, redraft, run_bill, sheet, sheet_path, with_draft, with_settings,
}

const afternoon_hour = "14:04 14:31 14:59"

fn with_capped_opera(scene: fn()) {
  with_settings("rate 200\nrate 120 Opera\ncap 300 Opera\n", () => {
    for day in ["01-04", "01-05", "01-12", "01-29", "02-01", "02-02", "02-03"] {
      record_saves("2027-{day}", "Opera", one_hour)
    }

    for day in ["01-12", "01-29"] { record_saves("2027-{day}", "Big Hall", afternoon_hour) }
    scene()
  })
}

test "a project is charged up to its cap in each month" with scenarios {
  with_capped_opera(() => {
    expect run_bill("2027-01").stdout == """
      Bill for 2027-01-01 to 2027-01-31

      Big Hall
        Date          Hours       Rate         Amount
        2027-01-12     1:00     200.00         200.00
        2027-01-29     1:00     200.00         200.00
        Total          2:00                    400.00

      Opera
        Date          Hours       Rate         Amount
        2027-01-04     1:00     120.00         120.00
        2027-01-05     1:00     120.00         120.00
        2027-01-12     1:00     120.00          60.00  monthly cap reached
        2027-01-29     1:00     120.00           0.00  monthly cap reached
        Total          4:00                    300.00

      All projects     6:00                    700.00

      """
    expect csv_rows("2027-01-01 2027-02-28") == [
      "2027-01-12,Big Hall,60,1.00,200.00,200.00,",
      "2027-01-29,Big Hall,60,1.00,200.00,200.00,",
      "2027-01-04,Opera,60,1.00,120.00,120.00,",
      "2027-01-05,Opera,60,1.00,120.00,120.00,",
      "2027-01-12,Opera,60,1.00,120.00,60.00,monthly cap reached",
      "2027-01-29,Opera,60,1.00,120.00,0.00,monthly cap reached",
      "2027-02-01,Opera,60,1.00,120.00,120.00,",
      "2027-02-02,Opera,60,1.00,120.00,120.00,",
      "2027-02-03,Opera,60,1.00,120.00,60.00,monthly cap reached",
    ]
  })
}

test "a row with no rate, one that just meets the cap and a free one aren't lowered"
    with scenarios {
  chosen = """
    cap 50 Big Hall
    cap 235.5 BIG HALL  # raised
    rate 100 from 2027-01-05
    rate 135.50 from 2027-01-06
    rate 0 from 2027-01-08
    """
  with_settings(chosen, () => {
    for day in 4..=8 { record_saves("2027-01-0{day}", "Big Hall", one_hour) }
    record_saves(monday, "Opera", afternoon_hour)
    expect run_bill(`2027-01 --project "big hall"`).stdout == """
      Bill for 2027-01-01 to 2027-01-31

      Big Hall
        Date          Hours       Rate         Amount
        2027-01-04     1:00
        2027-01-05     1:00     100.00         100.00
        2027-01-06     1:00     135.50         135.50
        2027-01-07     1:00     135.50           0.00  monthly cap reached
        2027-01-08     1:00       0.00           0.00
        Total          5:00

      """
  })
}

test "a final week is capped too, and her notes come first, as she typed them" with scenarios {
  with_settings("rate 120\ncap 299.99 Opera\ncap 0 Big Hall\n", () => {
    for day in ["04", "11"] { record_saves("2027-01-{day}", "Opera", one_hour) }
    record_saves(monday, "Big Hall", afternoon_hour)
    _ = redraft()
    change_sheet("\n== Wed", "14:00-15:30 Opera  # site visit\n== Wed")
    change_sheet("\n== Thu", "10:00-10:30 Opera  # same method as Big Hall\n== Thu")
    _ = redraft()
    make_final()
    sent = sheet()
    expect run_bill("2027-01 --project Opera").stdout == """
      Bill for 2027-01-01 to 2027-01-31

      Opera
        Date          Hours       Rate         Amount
        2027-01-04     1:00     120.00         120.00
        2027-01-05     1:30     120.00         179.99  site visit; monthly cap reached
        2027-01-06     0:30     120.00           0.00  same method as Big Hall; monthly cap reached
        2027-01-11     1:00     120.00           0.00  monthly cap reached
        Total          4:00                    299.99

      """
    expect csv_rows("2027-01-01 2027-01-05") == [
      "2027-01-04,Big Hall,60,1.00,120.00,0.00,monthly cap reached",
      "2027-01-04,Opera,60,1.00,120.00,120.00,",
      "2027-01-05,Opera,90,1.50,120.00,179.99,site visit; monthly cap reached",
    ]
    expect sheet() == sent
  })
}

test "names that differ only in case share a cap, in order of their bytes" with scenarios {
  with_settings("rate 100\ncap 250 Opera\n", () => {
    for day in [4, 5] { record_saves("2027-01-0{day}", "opera", one_hour) }
    record_saves("2027-01-05", "Opera", afternoon_hour)
    record_saves("2027-01-06", "Opera", one_hour)
    expect run_bill("2027-01").stdout == """
      Bill for 2027-01-01 to 2027-01-31

      Opera
        Date          Hours       Rate         Amount
        2027-01-05     1:00     100.00         100.00
        2027-01-06     1:00     100.00           0.00  monthly cap reached
        Total          2:00                    100.00

      opera
        Date          Hours       Rate         Amount
        2027-01-04     1:00     100.00         100.00
        2027-01-05     1:00     100.00          50.00  monthly cap reached
        Total          2:00                    150.00

      All projects     4:00                    250.00

      """
  })
}

test "a bill that starts partway through a month only gets what's left of the cap" with scenarios {
  with_capped_opera(() => {
    day = each(1..31)
    late = csv_rows("2027-01-{(day + 1).zero_pad(2)} 2027-02-28")
    early = csv_rows("2027-01-01 2027-01-{day.zero_pad(2)}")
    expect (early + late).sorted() == csv_rows("2027-01-01 2027-02-28").sorted()
  })
}

test "her corrections to an earlier week count toward the cap, and are kept" with scenarios {
  with_capped_opera(() => {
    _ = redraft()
    change_sheet("09:00-10:00 Opera", "09:00-09:45 Opera  # short")
    is_final = each(true, false)
    if is_final { make_final() }
    before = sheet()
    result = run_bill("2027-01-25 2027-01-31 --project opera --csv")
    expect result.stdout.lines()[1..]
      == ["2027-01-29,Opera,60,1.00,120.00,0.00,monthly cap reached"]
    expect named_by(result) == "2027-W04"
    expect csv_rows("2027-01-12 2027-01-12 --project opera")
      == ["2027-01-12,Opera,60,1.00,120.00,120.00,"]
    expect sheet().count("# short\n") == 2 and (sheet() == before) == is_final
  })
}

test "half a month gets what her new line in an earlier week leaves of the cap" with scenarios {
  with_settings("rate 100\ncap 250 Opera\n", () => {
    for day in ["2026-12-31", "2027-01-04", "2027-01-18", "2027-01-19"] {
      record_saves(day, "Opera", one_hour)
    }

    _ = redraft()
    change_sheet("== Tue", "14:00-15:00 Opera\n== Tue")
    expect csv_rows("2027-01-16 2027-01-31") == [
      "2027-01-18,Opera,60,1.00,100.00,50.00,monthly cap reached",
      "2027-01-19,Opera,60,1.00,100.00,0.00,monthly cap reached",
    ]
    expect named_by(run_bill("2027-01-16 2027-01-31")) == "2027-W03"

    change_sheet("== Friday", "Friday")
    reason = "it needs the line == Friday 2027-01-08 == just once, and in its place"
    for (period, harm) in [
      ("2027-01-16 2027-01-31", "can't be counted toward its month's cap"),
      ("2027-01", "can't be billed"),
    ] {
      expect run_bill(period)
        == CommandResult { exit_code: 1, stderr: "timesheet: \"2027-W01\" {harm}: {reason}\n" }
    }
  })
}

test "an earlier week that can't be read only stops a bill whose cap needs it" with scenarios {
  with_capped_opera(() => {
    write_file(sheet_path, "torn")
    result = run_bill("2027-01-11 2027-01-31")
    expect result.exit_code == 1 and result.stdout == "" and result.stderr.contains("2027-W01")

    expect csv_rows(`2027-01-11 2027-01-31 --project "Big Hall"`).size == 2
    expect csv_rows("2027-01-30 2027-02-28").size == 3
    write_file("s/settings.txt", "rate 100\ncap 0 Dome")
    expect csv_rows("2027-01-11 2027-01-31").size == 4
  })
}

test "whatever fails, a bill for part of a month counts its earlier weeks or isn't printed"
    with scenarios {
  with_draft(long_morning(), () => {
    write_file("s/settings.txt", "rate 100\ncap 250 Opera")
    change_sheet("09:00-12:00 Opera", "09:00-11:00 Opera # visit")
    record_saves("2027-01-11", "Opera", one_hour)
    lowered = "2027-01-11,Opera,60,1.00,100.00,50.00,monthly cap reached"
    simulate(() => {
      result = run_bill("2027-01-11 2027-01-17 --csv")
      if result.exit_code == 0 { expect result.stdout.lines()[1..] == [lowered] }
      if result.exit_code == 1 { expect result.stdout == "" }
    })

    expect csv_rows("2027-01") == [as_corrected, lowered]
  })
}
