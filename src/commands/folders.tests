// Project folders that are refused, missing, lost or of one name.
import file_details
import io
import system
import server/scenarios { main_host, run_command, set_disk_fault, start_command, wait, write_file }
import ../main { journal, redraft, sheet, start_watching, stop, with_tool }

table Mistake | arguments: Str                     | message: Str {
  nameless    | "--sheets s watch Opera unbilled"  | "can't name a project"
  nested      | "--sheets s watch Opera Opera/out" | "is within"
  twice       | "--sheets s watch Opera ./Opera/"  | "is within"
  own_saves   | "--sheets Opera/s watch Opera"     | "can't be kept inside"
}

test "folders that would be billed wrongly are refused" with scenarios {
  with_tool(() => {
    main_host().run_function(() => io.make_folders("unbilled"))
    for mistake in Mistake.all {
      result = run_command(mistake.arguments)
      expect result.exit_code == 1 and result.stderr.contains(mistake.message)
    }
  })
}

test "a project's folder that goes away is watched again when it's back" with scenarios {
  with_tool(() => {
    process = start_watching()
    main_host().run_function(() => io.rename("Opera", "away"))
    wait(3m)
    write_file("Big Hall/model", "1")
    main_host().run_function(() => io.rename("away", "Opera"))
    wait(2m)
    write_file("Opera/report", "1")
    wait(10s)
    text = redraft()
    expect text.contains("09:00 lost the folder of Opera")
    expect text.contains("model at 09:03") and text.contains("report at 09:05")
    stop(process)
  })
}

test "a folder that's missing at the start is waited for, beside the others" with scenarios {
  with_tool(() => {
    main_host().run_function(() => io.remove_tree("Big Hall"))
    process = start_watching()
    write_file("Opera/report", "1")
    wait(3m + 20s)
    expect process.stderr().count("can't watch \"Big Hall\"") == 1

    main_host().run_function(() => io.make_folders("Big Hall"))
    wait(2m)
    write_file("Big Hall/model", "1")
    wait(10s)
    text = redraft()
    expect text.contains("report at 09:00") and text.contains("model at 09:05")
    expect text.contains("09:00 waiting for the missing folder of Big Hall\n")
    expect text.count("missing") == 1 and text.contains("09:04 started watching Big Hall\n")
    stop(process)
  })
}

// What's at a project's path when the watcher starts.
type Found = folder | nothing | file | broken_link | link_loop | denied | unreadable

fn set_up(name: Str, found: Found) {
  path: Path = "./{name}"
  main_host().run_function(() => match found {
    :folder | :denied => io.make_folders(path)
    :nothing => {}
    :file => io.save(path, "x")
    :broken_link => file_details.make_symlink("nowhere", path)
    :link_loop => file_details.make_symlink(system.any_path(name), path)
    :unreadable => {
      io.make_folders(path)
      file_details.chmod(path, 0)
    }
  })

  if found is :denied { main_host().edit_disk(disk => disk.denied.push(name)) }
}

fn mend(name: Str) {
  main_host().edit_disk(disk => disk.denied.retain(path => path != name))
  main_host().run_function(() => {
    io.remove("./{name}")
    io.make_folders("./{name}")
  })
}

type Minute = Int where 0 <= it < 4

test "each save in a folder that's there is recorded, whatever is wrong with the others" (
  first: (Found, Minute),
  others: List<(Found, Minute)>,
) with scenarios {
  with_tool(() => {
    halls = [first] + others.first_items(2)
    names = List.filled_by(halls.size, i => "hall{i}")
    for i, (found, _) in halls { set_up(names[i], found) }

    process = start_command("--sheets s watch {names.join(" ")}")
    wait(10s)
    var saves = List<Text>()
    for minute in 0..5 {
      for i, (found, mended_at) in halls {
        if found is :folder or minute > mended_at {
          write_file("{names[i]}/r{minute}", "1")
          saves.push("\"project\":\"{names[i]}\",\"file\":\"r{minute}\",\"trace\":\"saved\"")
        } else if minute == mended_at {
          mend(names[i])
        }
      }

      wait(1m)
    }

    expect process.exit_code() is none
    expect saves.all(save => journal().count(save) == 1)
    notices = redraft().lines().filter(line => line.contains("folder of")).join("\n")
    for i, (found, _) in halls {
      warnings = if found is :folder { 0 } else { 1 }
      expect process.stderr().count("can't watch {names[i]}") == warnings
      expect notices.count(names[i]) == warnings
    }

    stop(process)
  })
}

// `given` is missing when the watcher starts, and then turns up as a link to `target`.
table Latecomer | given: Str | target: Str | message: Str {
  inside        | "Dome"     | "Opera/out" | "is within"
  same          | "Dome"     | "Opera"     | "is within"
  around        | "Dome"     | "."         | "can't be kept inside"
  sheets        | "Dome"     | "s"         | "can't be kept inside"
  nameless      | "unbilled" | "Big Hall"  | "can't name a project"
}

test "a folder that turns up later isn't watched if it would have been refused" with scenarios {
  with_tool(() => {
    late = each(Latecomer.all)
    process = start_command("--sheets s watch {late.given} Opera")
    wait(10s)
    main_host().run_function(() => {
      file_details.make_symlink(system.any_path(late.target), "./{late.given}")
    })

    wait(3m)
    for file in ["Opera/out/report", "Big Hall/model"] { write_file(file, "1") }
    wait(10s)
    expect process.exit_code() is none and process.stderr().count(late.message) == 1
    expect journal().count(`"type":"write"`) == 1
    expect journal().contains(`"project":"Opera","file":"out/report"`)
    expect redraft().contains("09:01 couldn't watch the folder of {late.given}\n")
    stop(process)
  })
}

test "a missing folder is refused for nothing until it's there" with scenarios {
  with_tool(() => {
    folders = each("Opera/sub", "Dome Dome", "Dome Dome/sub", "Dome/..", "Opera/brief")
    process = start_command("--sheets s watch {folders} Opera")
    wait(10s)
    write_file("Opera/report", "1")
    wait(10s)
    expect process.exit_code() is none and journal().count(`"file":"report"`) == 1
    stop(process)
  })
}

test "a project that needs more watches than the system has doesn't hold up another"
    with scenarios {
  with_tool(() => {
    for i in 0..30 { write_file("Opera/part{i}/old", "x") }
    main_host().edit_disk(disk => { disk.max_watches = 10 })
    process = start_command("--sheets s watch {each(`Opera "Big Hall"`, `"Big Hall" Opera`)}")
    wait(10s)
    for minute in 0..3 {
      write_file("Big Hall/model{minute}", "1")
      wait(1m)
    }

    expect journal().count(`"file":"model`) == 3 and process.stderr().count("can't watch") == 1
    expect redraft().contains("09:00 couldn't watch the folder of Opera\n")
    stop(process)
  })
}

fn namesake_warnings(text: Str) -> List<Text> {
  text.lines().filter_map(line => "{try line.cut_text("billed as one project: ").1}")
}

test "two folders of one name are one project, and she's warned at each start" with scenarios {
  with_tool(() => {
    for city in ["Berlin", "Oslo"] { write_file("{city}/Opera/brief", "x") }
    for starts in 1..=2 {
      process = start_command("--sheets s watch Berlin/Opera Oslo/Opera")
      wait(10s)
      warning = "Opera (Berlin/Opera, Oslo/Opera)"
      expect namesake_warnings(process.stderr()) == [warning]
      expect namesake_warnings(sheet()).count(each => each == warning) == starts

      write_file("{["Berlin", "Oslo"][starts - 1]}/Opera/report{starts}", "1")
      wait(10m)
      stop(process)
    }

    expect redraft().contains("\n08:56-09:11 Opera\n  | 0:15 with 2 saves\n")
  })
}

// Ways to give a folder, and the project that each is for.
table Naming | folder: Str | ending: Str | project: Str {
  plain      | "Opera"     | ""          | "Opera"
  slash      | "Opera"     | "/"         | "Opera"
  hash       | "Opera#"    | ""          | "Opera"
  lower      | "opera"     | ""          | "opera"
  dome       | "Dome"      | ""          | "Dome"
}

test "she's warned of just the folders that share a project, whether or not they're there" (
  first: (Naming, Bool),
  others: List<(Naming, Bool)>,
) with scenarios {
  with_tool(() => {
    var given = List<Text>(), by_project = Map<Text, List<Text>>()
    for i, (naming, is_there) in [first] + others.first_items(4) {
      if is_there { write_file("city{i}/{naming.folder}/brief", "x") }
      given.push("city{i}/{naming.folder}{naming.ending}")
      by_project.get_or_insert(naming.project, []).push(given[i])
    }

    expected = by_project.filter_map((name, all) => if all.size > 1 {
      "{name} ({all.join(", ")})"
    } else {
      none
    })

    process = start_command("--sheets s watch {given.map(path => "\"{path}\"").join(" ")}")
    wait(10s)
    expect namesake_warnings(process.stderr()) == expected
    expect namesake_warnings(sheet()) == expected
    stop(process)
  })
}

test "the warning about folders of one name waits while the disk is full" with scenarios {
  with_tool(() => {
    stop(start_watching())
    set_disk_fault(:full)
    process = start_command("--sheets s watch Opera Oslo/Opera")
    wait(5m)
    set_disk_fault(:ok)
    wait(11m)
    expect namesake_warnings(sheet()) == ["Opera (Opera, Oslo/Opera)"]
    stop(process)
  })
}
