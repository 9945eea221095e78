import time
import ./activity { Trace }
import ./samples { uneven, writes }

fn runs_in(all: [Write]) -> Runs {
  find(all.sorted_by(write => write.at), at => time.time_of_day(at).hour < 6)
}

fn are_all(all: [Write], reason: Reason?) -> Bool {
  runs_in(all).reasons.all(each => each == reason)
}

expect series_name("run12/step_007.dat") == "run#/step_#.dat".bytes

test "a morning of saving one report has no run" {
  expect are_all(writes("a", "report.odt", "09:00", uneven(40, 30, 600, each(0..50))), none)
}

test "a timer is found from its first write, once it has made five" {
  expect are_all(writes("a", "out", "09:00", [0, 600, 1200, 1800]), none)
  expect are_all(writes("a", "out", "09:00", [0, 600, 1200, 1800, 2400]), :steady)
}

test "a solver's rough rhythm is found" {
  expect are_all(writes("a", "out", "09:00", uneven(12, 400, 490)), :steady)
}

test "a slow first step and a hiccup are part of the run" {
  seconds = [0, 900, 960, 1020, 1080, 1140, 1290, 1400, 1460, 1520, 1580, 1640]
  expect are_all(writes("a", "out", "09:00", seconds), :steady)
}

test "numbered output is found however uneven it is, but a few versions of a report aren't" {
  expect are_all(writes("a", "rays/step_#.dat", "09:00", uneven(8, 20, 3000)), :numbered)
  expect are_all(writes("a", "report v#.odt", "09:00", uneven(7, 20, 3000)), none)
}

test "two runs side by side are both found" {
  first = writes("a", "case1/out", "09:00", [0, 300, 600, 900, 1200, 1500])
  second = writes("a", "case2/out", "09:01", [0, 420, 840, 1260, 1680])
  expect are_all(first + second, :steady)
}

test "uneven writes to one file are found if they never pause" {
  expect runs_in(writes("a", "out", "09:00", uneven(40, 3, 29))).reasons.all(r => r is not none)
  expect are_all(writes("a", "out", "09:00", uneven(50, 60, 1200)), :tireless)
}

test "a long day with a break for lunch isn't a run" {
  morning = writes("a", "report.odt", "08:00", uneven(25, 60, 1000))
  afternoon = writes("a", "report.odt", "13:30", uneven(30, 60, 1000, 2))
  expect are_all(morning + afternoon, none)
}

test "a file that's written all night is automatic from the evening on" {
  expect are_all(writes("a", "out", "18:00", uneven(28, 300, 3500)), :overnight)
}

test "a save by hand is left out of the run beside it" {
  run = writes("a", "out", "09:00", [0, 60, 120, 180, 240])
  found = runs_in(run + writes("a", "report.odt", "09:02:01", [0]))
  expect found.reasons.find(none) == 3 and found.reasons.count(reason => reason is none) == 1
  expect found.ends == [run[4].at]
}

test "a copy among a run's files doesn't hide the run" {
  (run, file) = each(
    (writes("a", "out", "09:00", [0, 600, 1200, 1800, 2400]), "out"),
    (writes("a", "step_#.dat", "09:00", uneven(14, 200, 3000)), "step_7.dat"),
  )
  trace = each(Trace.old_date, Trace.with_folder, Trace.delivered, Trace.left_open)
  copied = Write { at: run[each(0..run.size)].at + 100s, project: "a", file, trace }
  all = (run + [copied]).sorted_by(write => write.at)
  for i, reason in runs_in(all).reasons { expect reason is not none or all[i] == copied }
}

test "her edits to numbered files that she has just unpacked aren't a run" {
  unpacked = writes("a", "sheet #.dwg", "09:00", List.filled(20, 0))
  expect are_all(unpacked + writes("a", "sheet #.dwg", "09:10", [0, 500, 1700]), none)
}

test "a run that writes several files at each step keeps its rhythm" {
  seconds = [0, 0, 1, 600, 600, 601, 1200, 1200, 1201, 1800, 1800, 1801, 2400, 2400, 2401]
  expect are_all(writes("a", "part #", "09:00", seconds), :steady)
}
