// Tells hands-on saves from automatic activity. It looks at whole days in hindsight, so the first
// files of a simulation are known by those that followed them.
//
// The signs are tried in this order, and each function builds on the one before it:
// 1. `judge_project` looks at one project alone, for copies, her patterns, files that are held
//    open, runs, bursts and the ends of runs.
// 2. `judge_by_project_and_night` does that for each project, and adds work that starts at night.
// 3. `judge_with_endings` adds output that goes on all night with one ending.
// 4. `judge_across_projects` adds bursts across projects, if the others have found nothing.
// 5. `judge_until_settled` judges what's left again, until nothing more is found.
import zone { Zone }
import ./activity {
  Judged, Reason, Trace, Verdict, Write, are_in_order, gives_nothing_back, is_in_order, saves_among,
}
import ./bursts
import ./endings
import ./patterns { Patterns }
import ./preferences { Preferences }
import ./runs

// This is well over a burst's pause, or a hiccup would cut the output into bursts.
const named_output_pause = 30s

table copy_reason(trace: Trace) -> Reason? {
  :old_date            => :old_date
  :with_folder         => :with_folder
  :delivered           => :delivered
  :saved or :left_open => none
}

// Output that she has named is a run if it keeps coming. A moment of it may be part of a download.
fn mark_named_runs(edit reasons: [Reason?], writes: [Write], is_named: fn(Write) -> Bool) {
  positions =
    List.filled_by(writes.size, i => i).filter(i => reasons[i] is none and is_named(writes[i]))
  named = positions.map(i => writes[i])
  for span in runs.unbroken(named, named_output_pause) {
    if named[span.end - 1].at - named[span.start].at >= runs.shortest_run {
      for i in positions[span.start..span.end] { reasons[i] = :pattern }
    }
  }
}

// `writes` are one project's, in order of time.
fn judge_project(writes: [Write], preferences: Preferences, place: Zone) -> List<Verdict> {
  automatic = Patterns.of(preferences.automatic)
  hers = Patterns.of(preferences.hands_on)
  var found = runs.find(writes, at => preferences.night.has(at, place))
  mark_named_runs(edit found.reasons, writes, write => {
    automatic.has(write) and not hers.has(write) and copy_reason(write.trace) is none
  })

  bursts.mark_in_project(edit found.reasons, writes)
  bursts.mark_shared_with_runs(edit found.reasons, writes)

  List.filled_by(writes.size, i => {
    write = writes[i]
    reason: Reason? = if copy_reason(write.trace) is some(copied) {
      copied
    } else if hers.has(write) {
      none
    } else if automatic.has(write) {
      :pattern
    } else if write.trace is :left_open {
      :left_open
    } else if found.reasons[i] is none | :shared_burst and runs.ends_a_run(write.at, found.ends) {
      :end_of_run
    } else {
      found.reasons[i]
    }

    if reason is some(why) { :automatic(why) } else { :hands_on }
  })
}

// A quiet calculation may write just one result, hours after she has left. So at night a write only
// counts if it carries on a session.
fn discount_night_starts(
  edit verdicts: [Verdict],
  writes: [Write],
  preferences: Preferences,
  place: Zone,
) {
  claim gives_nothing_back(old verdicts, verdicts)

  var latest_save: Int? = none
  for i, write in writes {
    if verdicts[i] is not :hands_on { continue }
    minute = write.minute()
    is_in_session = latest_save is some(latest) and minute - latest <= preferences.pacing.pause
    if is_in_session or not preferences.night.has(write.at, place) {
      latest_save = minute
    } else {
      verdicts[i] = :automatic(:night)
    }
  }
}

// `writes` are in order of time.
fn judge_by_project_and_night(
  writes: [Write],
  preferences: Preferences,
  place: Zone,
) -> List<Verdict> {
  claim result.size == writes.size

  var verdicts = List.filled(writes.size, Verdict.hands_on)
  for _, positions in List.filled_by(writes.size, i => i).group_by(i => writes[i].project) {
    found = judge_project(positions.map(i => writes[i]), preferences, place)
    for k, i in positions { verdicts[i] = found[k] }
  }

  discount_night_starts(edit verdicts, writes, preferences, place)
  verdicts
}

// `writes` are in order of time.
fn judge_with_endings(writes: [Write], preferences: Preferences, place: Zone) -> List<Verdict> {
  proved require is_in_order(writes)
  claim result.size == writes.size
  claim gives_nothing_back(judge_by_project_and_night(writes, preferences, place), result)
  claim every output: List<Int> {
    if endings.is_overnight_output(
      output,
      writes,
      judge_by_project_and_night(writes, preferences, place),
      preferences,
      place,
    ) {
      every i in output { result[i] is not :hands_on }
    }
  }

  var verdicts = judge_by_project_and_night(writes, preferences, place)
  endings.discount_overnight_output(edit verdicts, writes, preferences, place)

  // That output may have been all that led up to some other write at night.
  discount_night_starts(edit verdicts, writes, preferences, place)
  verdicts
}

fn are_all_hers(verdicts: [Verdict]) -> Bool { verdicts.all(verdict => verdict is :hands_on) }

// Bursts across projects come last. They're only sought among writes that would otherwise be hers.
fn judge_across_projects(writes: [Write], preferences: Preferences, place: Zone) -> List<Verdict> {
  proved require is_in_order(writes)
  claim result.size == writes.size
  claim gives_nothing_back(judge_with_endings(writes, preferences, place), result)

  verdicts = judge_with_endings(writes, preferences, place)
  if are_all_hers(verdicts) { bursts.across_projects(writes, preferences, place) } else { verdicts }
}

// Those of one instant keep their order.
fn in_time_order(writes: [Write]) -> List<Write> {
  claim is_in_order(result) and is_permutation(result, writes)
  claim if is_in_order(writes) { result == writes }

  writes.sorted_by(write => write.at)
}

// Gives the hands-on writes these verdicts, in order.
fn revise(edit judged: [Judged], verdicts: [Verdict]) {
  claim every i, each in judged {
    each.write == (old judged)[i].write
      and ((old judged)[i].verdict is :hands_on or each.verdict == (old judged)[i].verdict)
  }

  var next = 0
  for edit each in judged {
    if each.verdict is :hands_on {
      each.verdict = verdicts[next]
      next += 1
    }
  }
}

// Returns every write with its verdict, in order of time.
pub fn judge_until_settled(writes: [Write], preferences: Preferences, place: Zone) -> List<Judged> {
  claim result.map(each => each.write) == in_time_order(writes) and are_in_order(result)

  // What another sign has found stays automatic. Of the rest, output that goes on all night is
  // never hers, whatever its files are called before their ending, unless she has named them as
  // hers.
  spec sorted = in_time_order(writes)
  spec by_other_signs = judge_by_project_and_night(sorted, preferences, place)
  claim gives_nothing_back(by_other_signs, result.map(each => each.verdict))
  claim every output: List<Int> {
    if endings.is_overnight_output(output, sorted, by_other_signs, preferences, place) {
      every i in output { result[i].verdict is not :hands_on }
    }
  }

  claim are_all_hers(judge_across_projects(saves_among(result), preferences, place))
  claim if are_all_hers(judge_across_projects(in_time_order(writes), preferences, place)) {
    every each in result { each.verdict is :hands_on }
  }

  in_order = in_time_order(writes)
  first = judge_across_projects(in_order, preferences, place)
  var judged = List.filled_by(in_order.size, i => Judged { write: in_order[i], verdict: first[i] })
  if are_all_hers(first) { return judged }

  // Automatic writes can hide what the rest are, as a sync does if it breaks a timer's rhythm. So
  // what's left is judged without them, until nothing more is found.
  loop {
    invariant every i in 0..judged.size { judged[i].write == in_order[i] }
    invariant every i in 0..judged.size {
      first[i] is :hands_on or judged[i].verdict is not :hands_on
    }

    again = judge_across_projects(saves_among(judged), preferences, place)
    if are_all_hers(again) { return judged }
    revise(edit judged, again)
  }
}

// No save is hers only because of automatic activity: with all of that gone from the journal, the
// same saves are hers.
pub proof fn her_saves_stand_alone(writes: [Write], preferences: Preferences, place: Zone) {
  claim if judge_until_settled(writes, preferences, place) returns judged
      and judge_until_settled(saves_among(judged), preferences, place) returns again {
    again == judged.filter(each => each.verdict is :hands_on)
  }

  if judge_until_settled(writes, preferences, place) returns judged
      and judge_until_settled(saves_among(judged), preferences, place) returns again {
    spec kept = judged.filter(each => each.verdict is :hands_on)
    spec saves = saves_among(judged)
    prove every j in 0..judged.size {
      every i in 0..j { judged[i].write.at <= judged[j].write.at }
    }

    prove every j in 0..kept.size {
      every i in 0..j { kept[i].write.at <= kept[j].write.at }
    }

    prove is_in_order(saves)
    prove in_time_order(saves) == saves
    prove again.size == kept.size
    prove every i in 0..kept.size { again[i].write == kept[i].write }
    prove every i in 0..kept.size { again[i].verdict is :hands_on }
    prove every i in 0..kept.size { again[i] == kept[i] }
  }
}
