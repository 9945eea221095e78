// Finds output that goes on all night by the ending of its files, whatever else they're called.
import zone { Zone }
import ./activity { Verdict, Write, gives_nothing_back, is_in_order }
import ./patterns { Patterns }
import ./preferences { Preferences }
import ./runs

// What follows the last dot of the file's own name, if it has a dot.
fn ending(file: Str) -> Text? {
  // Nothing before the ending matters.
  claim every dot in 0..file.size {
    if file[dot] == '.' and every i in dot + 1..file.size { file[i] is not '.' | '/' } {
      result is some(found) and found.bytes == file.bytes[dot + 1..].lower_ascii()
    }
  }

  name = file.cut_last('/').1 else file
  (try name.cut_last('.').1).lower_ascii()
}

// `positions` are some of those in `writes`, in order of time.
spec fn picks_in_order(positions: [Int], writes: [Write]) -> Bool {
  is_in_order(writes)
    and (every i in positions { 0 <= i < writes.size })
    and every later in 0..positions.size {
      every earlier in 0..later { positions[earlier] < positions[later] }
    }
}

proof fn a_project_is_in_order(positions: [Int], writes: [Write], project: Text) {
  require picks_in_order(positions, writes)
  claim picks_in_order(positions.filter(i => writes[i].project == project), writes)
}

// The writes at the positions in `output` are one project's, have one ending and go on all night.
spec fn is_night_of_output(output: [Int], writes: [Write], is_night: fn(Moment) -> Bool) -> Bool {
  output.size > 0
    and (every i in output { 0 <= i < writes.size })
    and (every i in output {
      writes[i].project == writes[output[0]].project
        and ending(writes[i].file) == ending(writes[output[0]].file)
    })
    and runs.goes_on_all_night(output.map(i => writes[i]), is_night)
}

// `alike` has the positions of one project's writes with one ending. Returns when each stretch
// ends.
fn mark_all_night(
  edit verdicts: [Verdict],
  writes: [Write],
  alike: [Int],
  is_night: fn(Moment) -> Bool,
) -> List<Moment> {
  proved require verdicts.size == writes.size and picks_in_order(alike, writes)
  claim gives_nothing_back(old verdicts, verdicts)
  claim every output: List<Int> {
    if is_night_of_output(output, writes, is_night) and every i in output { alike.has(i) } {
      every i in output { verdicts[i] is not :hands_on }
    }
  }

  picked = alike.map(i => writes[i])
  stretches = runs.all_night(picked, is_night)
  for done, span in stretches {
    invariant every each in stretches[..done] {
      every k in each.start..each.end { verdicts[alike[k]] is not :hands_on }
    }

    for i in alike[span.start..span.end] { verdicts[i] = :automatic(:overnight) }
  }

  prove every output: List<Int> {
    if is_night_of_output(output, writes, is_night) and every i in output { alike.has(i) } {
      every i in output { verdicts[i] is not :hands_on }
    }
  } by {
    spec written = output.map(i => writes[i])
    prove every write in written { picked.has(write) }
  }

  stretches.map(span => picked[span.end - 1].at)
}

// A calculation may call its results anything, but seldom changes their ending. `positions` are
// those of one project's writes that take part.
fn mark_by_ending(
  edit verdicts: [Verdict],
  writes: [Write],
  positions: [Int],
  is_night: fn(Moment) -> Bool,
) {
  proved require verdicts.size == writes.size and picks_in_order(positions, writes)
  claim gives_nothing_back(old verdicts, verdicts)
  claim every output: List<Int> {
    if is_night_of_output(output, writes, is_night) and every i in output { positions.has(i) } {
      every i in output { verdicts[i] is not :hands_on }
    }
  }

  var ends = List<Moment>()
  by_ending = positions.group_by(i => ending(writes[i].file))
  for _, alike in by_ending {
    invariant gives_nothing_back(old verdicts, verdicts)
    invariant every output: List<Int> {
      if is_night_of_output(output, writes, is_night)
          and (every i in output { positions.has(i) })
          and not _rest.has(ending(writes[output[0]].file)) {
        every i in output { verdicts[i] is not :hands_on }
      }
    }

    ends.append(mark_all_night(edit verdicts, writes, alike, is_night))
  }

  ends.sort()
  for i in positions {
    if verdicts[i] is :hands_on and runs.ends_a_run(writes[i].at, ends) {
      verdicts[i] = :automatic(:end_of_run)
    }
  }
}

// No other sign has found the write, and she hasn't named it as hers.
spec fn is_unexplained(write: Write, verdict: Verdict, preferences: Preferences) -> Bool {
  verdict is :hands_on | :automatic(:night | :shared_burst)
    and not Patterns.of(preferences.hands_on).has(write)
}

// `output` has the positions of a night of output that's left to the rule for endings. `first` has
// the verdicts of the other signs.
pub spec fn is_overnight_output(
  output: [Int],
  writes: [Write],
  first: [Verdict],
  preferences: Preferences,
  place: Zone,
) -> Bool {
  first.size == writes.size
    and is_night_of_output(output, writes, at => preferences.night.has(at, place))
    and every i in output { is_unexplained(writes[i], first[i], preferences) }
}

// Writes that another sign has found take no part, or a numbered run would take in her own saves
// with the same ending. Those in a shared burst do, or a run beside some results could split them.
pub fn discount_overnight_output(
  edit verdicts: [Verdict],
  writes: [Write],
  preferences: Preferences,
  place: Zone,
) {
  proved require verdicts.size == writes.size and is_in_order(writes)
  claim gives_nothing_back(old verdicts, verdicts)
  claim every output: List<Int> {
    if is_overnight_output(output, writes, old verdicts, preferences, place) {
      every i in output { verdicts[i] is not :hands_on }
    }
  }

  hers = Patterns.of(preferences.hands_on)
  all = List.filled_by(writes.size, i => i)
  open = all.filter(
    i => verdicts[i] is :hands_on | :automatic(:night | :shared_burst) and not hers.has(writes[i])
  )
  prove every i in 0..writes.size {
    if is_unexplained(writes[i], verdicts[i], preferences) { open.has(i) }
  } by {
    prove all[i] == i
  }

  prove picks_in_order(open, writes)
  by_project = open.group_by(i => writes[i].project)
  for project, positions in by_project {
    invariant gives_nothing_back(old verdicts, verdicts)
    invariant every output: List<Int> {
      if is_overnight_output(output, writes, old verdicts, preferences, place)
          and not _rest.has(writes[output[0]].project) {
        every i in output { verdicts[i] is not :hands_on }
      }
    }

    prove picks_in_order(positions, writes) by { a_project_is_in_order(open, writes, project) }

    prove every i in open {
      if writes[i].project == project { positions.has(i) }
    }

    prove every output: List<Int> {
      if is_overnight_output(output, writes, old verdicts, preferences, place)
          and writes[output[0]].project == project {
        every i in output { positions.has(i) }
      }
    }

    mark_by_ending(edit verdicts, writes, positions, at => preferences.night.has(at, place))
  }
}
