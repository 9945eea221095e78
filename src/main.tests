// These tests run the real main on a simulated machine, whose clock starts at 09:00 UTC on Monday
// 1 March 2027.
import server/scenarios { HostProcess, read_file, run_command, start_command, wait, write_file }

fn with_tool(scene: fn()) {
  files = [("Opera/brief", "x".bytes), ("Big Hall/brief", "x".bytes), ("Opera/out/old", "x".bytes)]
  scenarios.run(main, autostart: false, files: files, scene)
}

fn start_watching() -> HostProcess {
  process = start_command(`--sheets s watch Opera "Big Hall"`)
  wait(10s)
  expect process.exit_code() is none
  process
}

fn stop(process: HostProcess) {
  process.signal(:term)
  expect process.wait_for_exit(1m) == 143
}

fn journal() -> Text { read_file("s/.timesheet/journal/2027-03-01.jsonl") else "" }

test "saves in two projects at once are both recorded, even just before a signal" with scenarios {
  with_tool(() => {
    process = start_watching()
    write_file("Opera/report.odt", "1")
    write_file("Big Hall/model.skp", "1")
    wait(1s)
    stop(process)
    expect journal().count(`"project":"Opera","file":"report.odt","trace":"saved"`) == 1
    expect journal().count(`"project":"Big Hall","file":"model.skp","trace":"saved"`) == 1
  })
}

test "a second watcher is refused" with scenarios {
  with_tool(() => {
    process = start_watching()
    second = run_command("--sheets s watch Opera")
    expect second.exit_code == 1 and second.stderr.contains("another watcher")
    stop(process)
  })
}

table Mistake | arguments: Str                     | message: Str {
  missing     | "--sheets s watch Dome"            | "isn't a folder"
  file        | "--sheets s watch Opera/brief"     | "isn't a folder"
  nested      | "--sheets s watch Opera Opera/out" | "is within"
  twice       | "--sheets s watch Opera ./Opera/"  | "is within"
  own_saves   | "--sheets Opera/s watch Opera"     | "can't be kept inside"
}

test "folders that would be billed wrongly are refused" with scenarios {
  with_tool(() => {
    for mistake in Mistake.all {
      result = run_command(mistake.arguments)
      expect result.exit_code == 1 and result.stderr.contains(mistake.message)
    }
  })
}
