// Tells hands-on saves from automatic activity. It looks at whole days in hindsight, so the first
// files of a simulation are known by those that followed them.
import glob
import zone { Zone }
import ./activity { Judged, Reason, Trace, Verdict, Write }
import ./preferences { Preferences }
import ./runs { Span }

// Nobody saves this many files by hand with no longer a pause between them.
const burst_files = 8
const burst_pause = 10s

// This many of a burst's files may be a run's. Any more, and the rest look just like a save by hand
// beside a busy simulation.
const run_files_in_a_burst = 4

// A calculation often writes its summary just before or soon after its last step.
const before_run_ends = 10s
const after_run_ends = 1m

table copy_reason(trace: Trace) -> Reason? {
  :old_date            => :old_date
  :with_folder         => :with_folder
  :delivered           => :delivered
  :saved or :left_open => none
}

type Patterns { rules: glob.Gitignore }

fn Patterns.of(patterns: [Text]) -> Patterns {
  Patterns { rules: glob.parse_gitignore(patterns.join("\n").lower_ascii()) }
}

fn Patterns.has(self, write: Write) -> Bool {
  @rules.ignores("{write.project}/{write.file}".lower_ascii(), false)
}

fn count_files(writes: [Write]) -> Int { Set.of(writes.map(write => write.file)).size }

// A run's files are left out, or every save beside a busy simulation would be part of a burst.
fn mark_bursts(edit reasons: [Reason?], writes: [Write]) {
  positions = List.filled_by(writes.size, i => i).filter(i => reasons[i] is none)
  rest = positions.map(i => writes[i])
  for span in runs.unbroken(rest, burst_pause) {
    if count_files(rest[span.start..span.end]) >= burst_files {
      for i in positions[span.start..span.end] { reasons[i] = :burst }
    }
  }
}

// A burst mustn't fall apart, and start a session, because a few of its files turn out to be a
// run's. `writes` have no pause that would end a burst.
fn mark_shared_bursts(edit reasons: [Reason?], writes: [Write]) {
  rest = List.filled_by(writes.size, i => i).filter(i => reasons[i] is none)
  groups = runs.spans(rest.size, k => {
    (before, here) = (rest[k - 1], rest[k])
    here - before - 1 <= run_files_in_a_burst or writes[here].at - writes[before].at <= burst_pause
  })

  for span in groups {
    group = rest[span.start..span.end]
    start = max(group[0] - run_files_in_a_burst, 0)
    end = min(group[group.size - 1] + 1 + run_files_in_a_burst, writes.size)
    if count_files(group.map(i => writes[i])) >= burst_files - run_files_in_a_burst
        and count_files(writes[start..end]) >= burst_files {
      for i in group { reasons[i] = :shared_burst }
    }
  }
}

fn ends_a_run(at: Moment, ends: [Moment]) -> Bool {
  next = ends.partition_point(end => end < at - after_run_ends)
  next < ends.size and ends[next] <= at + before_run_ends
}

// `writes` are one project's, in order of time.
fn judge_project(writes: [Write], preferences: Preferences, place: Zone) -> List<Judged> {
  automatic = Patterns.of(preferences.automatic)
  hers = Patterns.of(preferences.hands_on)
  var found = runs.find(writes, at => preferences.night.has(at, place))
  mark_bursts(edit found.reasons, writes)
  for Span { start, end } in runs.unbroken(writes, burst_pause) {
    if end - start >= burst_files {
      mark_shared_bursts(edit found.reasons[start..end], writes[start..end])
    }
  }

  List.filled_by(writes.size, i => {
    write = writes[i]
    reason: Reason? = if copy_reason(write.trace) is some(copied) {
      copied
    } else if hers.has(write) {
      none
    } else if automatic.has(write) {
      :pattern
    } else if write.trace is :left_open {
      :left_open
    } else if found.reasons[i] is none | :shared_burst and ends_a_run(write.at, found.ends) {
      :end_of_run
    } else {
      found.reasons[i]
    }

    Judged { write, verdict: if reason is some(why) { :automatic(why) } else { :hands_on } }
  })
}

// A quiet calculation may write just one result, hours after she has left. So at night a write only
// counts if it carries on a session.
fn discount_night_starts(edit judged: [Judged], preferences: Preferences, place: Zone) {
  var latest_save: Int? = none
  for edit each in judged {
    if each.verdict is not :hands_on { continue }
    minute = each.write.minute()
    is_in_session = latest_save is some(latest) and minute - latest <= preferences.pacing.pause
    if is_in_session or not preferences.night.has(each.write.at, place) {
      latest_save = minute
    } else {
      each.verdict = :automatic(:night)
    }
  }
}

// What follows the last dot of the file's own name, if it has a dot.
fn ending(file: Str) -> Text? {
  name = file.cut_last('/').1 else file
  (try name.cut_last('.').1).lower_ascii()
}

// A calculation may call its results anything, but seldom changes their ending. `positions` are
// those of one project's writes that take part, in order of time.
fn mark_all_night(edit judged: [Judged], positions: [Int], is_night: fn(Moment) -> Bool) {
  var ends = List<Moment>()
  for _, alike in positions.group_by(i => ending(judged[i].write.file)) {
    writes = alike.map(i => judged[i].write)
    for span in runs.all_night(writes, is_night) {
      for i in alike[span.start..span.end] { judged[i].verdict = :automatic(:overnight) }
      ends.push(writes[span.end - 1].at)
    }
  }

  ends.sort()
  for i in positions {
    if judged[i].verdict is :hands_on and ends_a_run(judged[i].write.at, ends) {
      judged[i].verdict = :automatic(:end_of_run)
    }
  }
}

// Writes that another sign has found take no part, or a numbered run would take in her own saves
// with the same ending. Those in a shared burst do, or a run beside some results could split them.
fn discount_overnight_output(edit judged: [Judged], preferences: Preferences, place: Zone) {
  hers = Patterns.of(preferences.hands_on)
  var by_project = Map<Text, List<Int>>()
  for i, each in judged {
    if each.verdict is :hands_on | :automatic(:night | :shared_burst) and not hers.has(each.write) {
      by_project.get_or_insert(each.write.project, []).push(i)
    }
  }

  for _, positions in by_project {
    mark_all_night(edit judged, positions, at => preferences.night.has(at, place))
  }
}

// Returns every write with its verdict, in order of time.
pub fn judge(writes: [Write], preferences: Preferences, place: Zone) -> List<Judged> {
  var judged = List<Judged>()
  var by_project = writes.group_by(write => write.project)
  for _, edit in_project in by_project {
    in_project.sort_by(write => write.at)
    judged.append(judge_project(in_project, preferences, place))
  }

  judged.sort_by(each => each.write.at)
  discount_night_starts(edit judged, preferences, place)
  discount_overnight_output(edit judged, preferences, place)

  // That output may have been all that led up to some other write at night.
  discount_night_starts(edit judged, preferences, place)
  judged
}
