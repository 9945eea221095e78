// The watcher records her saves, and keeps the drafts up to date.
import io
import server/scenarios {
  main_host, move_clock, read_file, run_command, set_disk_fault, wait, write_file,
}
import ../main {
  journal, redraft, sheet, short_morning, start_watching, stop, with_draft, with_monday_line,
  with_tool,
}

test "saves in two projects at once are both recorded, even just before a signal" with scenarios {
  with_tool(() => {
    process = start_watching()
    write_file("Opera/report.odt", "1")
    write_file("Big Hall/model.skp", "1")
    wait(1s)
    stop(process)
    expect journal().count(`"project":"Opera","file":"report.odt","trace":"saved"`) == 1
    expect journal().count(`"project":"Big Hall","file":"model.skp","trace":"saved"`) == 1
  })
}

test "a file that's removed or renamed as it settles isn't recorded by that name" with scenarios {
  with_tool(() => {
    process = start_watching()
    for file in ["Opera/doomed", "Opera/xA7"] { write_file(file, "1") }
    main_host().run_function(() => {
      io.remove("Opera/doomed")
      io.rename("Opera/xA7", "Opera/report")
    })

    wait(10s)
    stop(process)
    expect journal().count(`"type":"write"`) == 1 and journal().contains(`"file":"report"`)
    expect not journal().contains("missed")
  })
}

test "a second watcher is refused" with scenarios {
  with_tool(() => {
    process = start_watching()
    second = run_command("--sheets s watch Opera")
    expect second.exit_code == 1 and second.stderr.contains("another watcher")
    stop(process)
  })
}

test "saves wait in memory while the disk is full" with scenarios {
  with_tool(() => {
    process = start_watching()
    write_file("Opera/report", "1")
    set_disk_fault(:full)
    wait(5m)
    expect not journal().contains("report") and process.stderr().count("can't add") == 1

    set_disk_fault(:ok)
    wait(2m)
    expect journal().count("report") == 1
    stop(process)
  })
}

test "the watcher drafts her morning, and leaves out a download and a simulation" with scenarios {
  with_tool(() => {
    process = start_watching()
    for (minutes, file) in [(10, "Opera/report"), (17, "Opera/report"), (12, "Big Hall/model")] {
      wait(1m * minutes)
      write_file(file, "1")
    }

    wait(20m)
    for name in "abcdefghij".chars { write_file("Big Hall/{name}.pdf", "1") }
    for step in 0..12 {
      wait(5m)
      write_file("Opera/out/step_{step}.dat", "1")
    }

    wait(16m)
    text = sheet()
    expect text.lines().filter(line => line.starts_with("0") or line.starts_with("1"))
      == ["09:06-09:28 Opera", "09:28-09:40 Big Hall"]
    expect text.contains("09:59 Big Hall: a burst of many files at once (a.pdf and 9 more)")
    expect text.contains("10:04 to 10:59 Opera: a numbered series of files")
    expect text.contains("09:00 started watching Big Hall, Opera")
    stop(process)
  })
}

test "a calculation that replaces its file every two seconds isn't billed" with scenarios {
  with_tool(() => {
    process = start_watching()
    is_by_rename = each(true, false)
    for _ in 0..200 {
      if is_by_rename {
        write_file("Opera/state.tmp", "1")
        main_host().run_function(() => io.rename("Opera/state.tmp", "Opera/state.dat"))
      } else {
        main_host().run_function(() => io.remove("Opera/state.dat"))
        write_file("Opera/state.dat", "1")
      }

      wait(2s)
    }

    wait(10s)
    text = redraft()
    expect not text.contains("Total") and text.contains("09:00 to 09:06 Opera: written")
    stop(process)
  })
}

test "the last saves before a long absence are drafted when she's back" with scenarios {
  with_tool(() => {
    first = start_watching()
    wait(10m)
    write_file("Opera/report", "1")
    wait(10s)
    stop(first)
    expect not sheet().contains("report")

    move_clock(24h * 21)
    second = start_watching()
    expect sheet().contains("report at 09:10") and read_file("s/2027-W04.txt") is not none
    stop(second)
  })
}

test "a laptop that slept for weeks drafts its last saves, in New York too" with scenarios {
  with_tool(() => {
    write_file("s/.timesheet/zone", "EST5EDT,M3.2.0,M11.1.0")
    move_clock(24h * 56 + 6h)  // That's Monday 1 March, two weeks before its clocks change.
    process = start_watching()
    wait(10m)
    write_file("Opera/report", "1")
    wait(10s)

    // She saves as soon as it wakes, on a Monday. In New York that day's journal begins on Sunday.
    move_clock(24h * 21)
    write_file("Opera/notes", "1")
    wait(16m)
    expect sheet("2027-W09").contains("report at 10:10")
    stop(process)
  })
}

test "last week's draft is recalculated, though nothing was saved in that week" with scenarios {
  with_draft(short_morning(), () => {
    move_clock(24h * 7)
    expect run_command("--sheets s draft").exit_code == 0
    path = "s/2027-W02.txt"
    write_file(path, with_monday_line(read_file(path) else "", "09:00-17:00 Opera # on site"))

    move_clock(24h * 7)
    process = start_watching()
    expect (read_file(path) else "").contains("8:00  Total")
    stop(process)
  })
}
