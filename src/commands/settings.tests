// Mistakes in settings.txt, and rates and caps that name no project.
import file_details
import server/scenarios { CommandResult, main_host, read_file, run_command, wait, write_file }
import ../main {
  Client, DayOfMonth, csv_rows, journal, monday, one_hour, opera_row, record, record_saves, redraft,
  run_bill, sheet, sheet_path, start_watching, stop, two_projects, with_settings, with_tool,
}

test "the recording goes on while a draft can't be updated" with scenarios {
  with_tool(() => {
    process = start_watching()
    write_file("s/settings.txt", "nonsense")
    wait(16m)
    write_file("Opera/report", "1")
    wait(10s)
    expect process.stderr().contains("settings.txt, line 1") and journal().contains("report")
    stop(process)
  })
}

test "her hour is recorded though settings.txt has a mistake, and drafted once it's mended"
    with scenarios {
  with_tool(() => {
    write_file("s/.timesheet/zone", "UTC0")
    before = redraft()
    write_file("s/settings.txt", "round 15\npuase 45\n")
    process = start_watching()
    expect process.stderr().contains("settings.txt, line 2")
    for (minutes, file) in [(4, "report.odt"), (27, "report.odt"), (28, "model.skp")] {
      wait(1m * minutes)
      write_file("Opera/{file}", "1")
    }

    wait(2m)
    result = run_command("--sheets s draft")
    expect result.exit_code == 1 and result.stderr.contains("settings.txt, line 2")
    expect sheet() == before

    write_file("s/settings.txt", "round 15\n")
    wait(15m)
    expect sheet().contains("\n09:00-10:00 Opera\n")
    stop(process)
  })
}

type Word = pause | puase | round | night | automatic | hands_on | number(i8) | hours | other(Text)

// What's at the name settings.txt.
type Settings = lines(List<List<Word>>) | bytes(List<u8>) | folder | denied

fn spelled(word: Word) -> Text {
  match word {
    :hands_on => "hands-on"
    :number(n) => "{n}"
    :hours => "24:00-9:30"
    :other(text) => text
    else => "{word}"
  }
}

test "a save is recorded whatever the settings are, and she's warned if they stop the drafts" (
  chosen: Settings,
) with scenarios {
  with_tool(() => {
    path = "s/settings.txt"
    match chosen {
      :lines(lines) =>
        write_file(path, lines.map(line => line.map(word => spelled(word)).join(" ")).join("\n"))
      :bytes(bytes) => write_file(path, bytes)
      :folder => write_file("{path}/x", "x")
      :denied => {
        write_file(path, "")
        main_host().run_function(() => file_details.chmod("s/settings.txt", 0))
      }
    }

    process = start_watching()
    write_file("Opera/report", "1")
    wait(10s)
    expect journal().count(`"file":"report"`) == 1

    is_drafted = read_file(sheet_path) is not none
    expect process.stderr().contains("settings.txt") != is_drafted
    expect run_command("--sheets s draft").exit_code == if is_drafted { 0 } else { 1 }
    stop(process)
  })
}

test "a malformed rate stops the bill, as it does the draft" with scenarios {
  with_settings("rate 100\nrate 120,50 Opera\n", () => {
    record_saves(monday, "Opera", one_hour)
    result = run_command("--sheets s " + each("bill 2027-01", "draft"))
    expect result.exit_code == 1 and result.stdout == "" and result.stderr.contains("line 2")
  })
}

test "a cap with no name, or with a date, is a mistake in the settings" with scenarios {
  (lines, place) =
    each(("cap 5000", "line 2"), ("cap 5000 Opera\ncap 6000 from 2027-02-01 Opera", "line 3"))
  with_settings("rate 100\n{lines}\n", () => {
    record_saves(monday, "Opera", one_hour)
    result = run_command("--sheets s " + each("bill 2027-01", "draft"))
    expect result.exit_code == 1 and result.stdout == "" and result.stderr.contains(place)
  })
}

fn no_project_on(line: Int) -> Text {
  "settings.txt, line {line} names no project with hours in this period\n"
}

test "a mistyped rate or cap gets a warning, after the others" with scenarios {
  line = each("rate 120 Opera from 2027-01-01", "cap 50 Oprea", "cap 50 EUR Opera")
  with_settings("rate 100\n# Contracts\nrate 95 BIG HALL\n{line}\n", () => {
    record(two_projects())
    expect run_bill("2027-01 --project Opera --csv") == CommandResult {
      stdout: "date,project,minutes,hours,rate,amount,notes\n{opera_row}\n",
      stderr: "2027-W01 isn't final, so its hours may still change\n{no_project_on(4)}",
    }
  })
}

type Named = opera | upper_opera | dome | typo
type SettingLine = blank | any_rate | rate(Named) | later_rate(Named) | cap(Named)

test "each rate or cap either names a project of the period's, or is warned of" (
  lines: List<SettingLine>,
  work: List<(DayOfMonth, Client, Bool)>,
  only: Client?,
) with scenarios {
  spelling = ["opera", "OPERA", "Dome  # note", "dome from 2027-01-01"]
  text = lines.map(line => match line {
    :blank => ""
    :any_rate => "rate 100"
    :rate(name) => "rate 120 {spelling[Int(name)]}"
    :later_rate(name) => "rate 120 from 2027-03-01 {spelling[Int(name)]}"
    :cap(name) => "cap 50 {spelling[Int(name)]}"
  })

  with_settings(text.join("\n"), () => {
    // A single save is rounded to no time. Days before the 12th may count toward a cap.
    for (day, client, is_long) in work.first_items(4) {
      times = if is_long { one_hour } else { "15:00" }
      record_saves("2027-01-{day.zero_pad(2)}", client.name, times)
    }

    period = "2027-01-12 2027-01-15"
    billed = csv_rows(period).map(row => "{row.split(',').list()[1]}")
    var expected = ""
    for i, line in lines {
      if line is :rate(name) | :later_rate(name) | :cap(name)
          and not billed.has(["opera", "opera", "dome", ""][Int(name)]) {
        expected.add(no_project_on(i + 1))
      }
    }

    result = run_bill(period + (only.map(client => " --project {client.name}") else ""))
    expect result.exit_code == 0 and result.stderr.ends_with(expected)
    expect result.stderr.count("settings.txt") == expected.count("settings.txt")
  })
}
