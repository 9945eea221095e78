// Finds many files that were written at once, as by an unpacked download or a sync. There are three
// kinds of burst: one project's own, one that it shares with a run, and one across projects.
import zone { Zone }
import ./activity { Reason, Verdict, Write }
import ./patterns { Patterns }
import ./preferences { Preferences }
import ./runs { Span }

// Nobody saves this many files by hand with no longer a pause between them.
const burst_files = 8
const burst_pause = 10s

// This many of a burst's files may be a run's. Any more, and the rest look just like a save by hand
// beside a busy simulation.
const run_files_in_a_burst = 4

// Files in different projects are different files.
fn has_files(writes: [Write], count: Int) -> Bool {
  var files = Set<(Text, Text)>()
  for write in writes {
    files.add((write.project, write.file))
    if files.size >= count { return true }
  }

  false
}

// Whether each write is in a burst of those that take part. They're in order of time.
fn bursts_among(writes: [Write], takes_part: fn(Int) -> Bool) -> List<Bool> {
  positions = List.filled_by(writes.size, i => i).filter(takes_part)
  rest = positions.map(i => writes[i])
  var in_burst = List.filled(writes.size, false)
  for span in runs.unbroken(rest, burst_pause) {
    if has_files(rest[span.start..span.end], burst_files) {
      for i in positions[span.start..span.end] { in_burst[i] = true }
    }
  }

  in_burst
}

// A run's files are left out, or every save beside a busy simulation would be part of a burst.
// `writes` are one project's, and `reasons` has what its runs have found.
pub fn mark_in_project(edit reasons: [Reason?], writes: [Write]) {
  for i, is_in_burst in bursts_among(writes, i => reasons[i] is none) {
    if is_in_burst { reasons[i] = :burst }
  }
}

// A burst mustn't fall apart, and start a session, because a few of its files turn out to be a
// run's. `writes` are one project's.
pub fn mark_shared_with_runs(edit reasons: [Reason?], writes: [Write]) {
  for Span { start, end } in runs.unbroken(writes, burst_pause) {
    if end - start >= burst_files {
      mark_shared_in_stretch(edit reasons[start..end], writes[start..end])
    }
  }
}

// `writes` have no pause that would end a burst.
fn mark_shared_in_stretch(edit reasons: [Reason?], writes: [Write]) {
  rest = List.filled_by(writes.size, i => i).filter(i => reasons[i] is none)
  groups = runs.spans(rest.size, k => {
    (before, here) = (rest[k - 1], rest[k])
    here - before - 1 <= run_files_in_a_burst or writes[here].at - writes[before].at <= burst_pause
  })

  for span in groups {
    group = rest[span.start..span.end]
    start = max(group[0] - run_files_in_a_burst, 0)
    end = min(group[group.size - 1] + 1 + run_files_in_a_burst, writes.size)
    if has_files(group.map(i => writes[i]), burst_files - run_files_in_a_burst)
        and has_files(writes[start..end], burst_files) {
      for i in group { reasons[i] = :shared_burst }
    }
  }
}

// Whether each of one project's saves is in a run or a burst of that project alone, and so is only
// hers because she has named it.
fn found_alone(saves: [Write], preferences: Preferences, place: Zone) -> List<Bool> {
  in_run = runs.find(saves, at => preferences.night.has(at, place)).reasons
  in_burst = bursts_among(saves, _ => true)
  List.filled_by(saves.size, i => in_run[i] is not none or in_burst[i])
}

// A sync may bring each project too few files for a burst. `saves` are in order of time, and no
// other sign finds any of them.
pub fn across_projects(saves: [Write], preferences: Preferences, place: Zone) -> List<Verdict> {
  claim result.size == saves.size

  hers = Patterns.of(preferences.hands_on)
  by_project = List.filled_by(saves.size, i => i).group_by(i => saves[i].project)

  // What's found in one project alone mustn't take in her save in another.
  var is_alone = List.filled(saves.size, false)
  for _, positions in by_project {
    if not positions.any(i => hers.has(saves[i])) { continue }
    found = found_alone(positions.map(i => saves[i]), preferences, place)
    for k, i in positions { is_alone[i] = found[k] }
  }

  var in_burst = bursts_among(saves, i => not is_alone[i])
  for project, positions in by_project {
    if not positions.any(i => is_alone[i]) { continue }
    with_its_own = bursts_among(saves, i => not is_alone[i] or saves[i].project == project)
    for i in positions { in_burst[i] = with_its_own[i] }
  }

  List.filled_by(saves.size, i => {
    if in_burst[i] and not hers.has(saves[i]) { :automatic(:burst) } else { :hands_on }
  })
}
