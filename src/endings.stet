// Finds output that goes on all night by the ending of its files, whatever else they're called.
import ./activity { Verdict, Write, gives_nothing_back, is_in_order }
import ./runs

// What follows the last dot of the file's own name, if it has a dot.
fn ending(file: Str) -> Text? {
  // Nothing before the ending matters.
  claim every dot in 0..file.size {
    if file[dot] == '.' and every i in dot + 1..file.size { file[i] is not '.' | '/' } {
      result is some(found) and found.bytes == file.bytes[dot + 1..].lower_ascii()
    }
  }

  name = file.cut_last('/').1 else file
  (try name.cut_last('.').1).lower_ascii()
}

// `positions` are some of those in `writes`, in order of time.
pub spec fn picks_in_order(positions: [Int], writes: [Write]) -> Bool {
  is_in_order(writes)
    and (every i in positions { 0 <= i < writes.size })
    and every later in 0..positions.size {
      every earlier in 0..later { positions[earlier] < positions[later] }
    }
}

pub proof fn a_project_is_in_order(positions: [Int], writes: [Write], project: Text) {
  require picks_in_order(positions, writes)
  claim picks_in_order(positions.filter(i => writes[i].project == project), writes)
}

// The writes at the positions in `output` are one project's, have one ending and go on all night.
pub spec fn is_night_of_output(
  output: [Int],
  writes: [Write],
  is_night: fn(Moment) -> Bool,
) -> Bool {
  output.size > 0
    and (every i in output { 0 <= i < writes.size })
    and (every i in output {
      writes[i].project == writes[output[0]].project
        and ending(writes[i].file) == ending(writes[output[0]].file)
    })
    and runs.goes_on_all_night(output.map(i => writes[i]), is_night)
}

// `alike` has the positions of one project's writes with one ending. Returns when each stretch
// ends.
fn mark_all_night(
  edit verdicts: [Verdict],
  writes: [Write],
  alike: [Int],
  is_night: fn(Moment) -> Bool,
) -> List<Moment> {
  proved require verdicts.size == writes.size and picks_in_order(alike, writes)
  claim gives_nothing_back(old verdicts, verdicts)
  claim every output: List<Int> {
    if is_night_of_output(output, writes, is_night) and every i in output { alike.has(i) } {
      every i in output { verdicts[i] is not :hands_on }
    }
  }

  picked = alike.map(i => writes[i])
  stretches = runs.all_night(picked, is_night)
  for done, span in stretches {
    invariant every each in stretches[..done] {
      every k in each.start..each.end { verdicts[alike[k]] is not :hands_on }
    }

    for i in alike[span.start..span.end] { verdicts[i] = :automatic(:overnight) }
  }

  prove every output: List<Int> {
    if is_night_of_output(output, writes, is_night) and every i in output { alike.has(i) } {
      every i in output { verdicts[i] is not :hands_on }
    }
  } by {
    spec written = output.map(i => writes[i])
    prove every write in written { picked.has(write) }
  }

  stretches.map(span => picked[span.end - 1].at)
}

// A calculation may call its results anything, but seldom changes their ending. `positions` are
// those of one project's writes that take part.
pub fn mark_by_ending(
  edit verdicts: [Verdict],
  writes: [Write],
  positions: [Int],
  is_night: fn(Moment) -> Bool,
) {
  proved require verdicts.size == writes.size and picks_in_order(positions, writes)
  claim gives_nothing_back(old verdicts, verdicts)
  claim every output: List<Int> {
    if is_night_of_output(output, writes, is_night) and every i in output { positions.has(i) } {
      every i in output { verdicts[i] is not :hands_on }
    }
  }

  var ends = List<Moment>()
  by_ending = positions.group_by(i => ending(writes[i].file))
  for _, alike in by_ending {
    invariant gives_nothing_back(old verdicts, verdicts)
    invariant every output: List<Int> {
      if is_night_of_output(output, writes, is_night)
          and (every i in output { positions.has(i) })
          and not _rest.has(ending(writes[output[0]].file)) {
        every i in output { verdicts[i] is not :hands_on }
      }
    }

    ends.append(mark_all_night(edit verdicts, writes, alike, is_night))
  }

  ends.sort()
  for i in positions {
    if verdicts[i] is :hands_on and runs.ends_a_run(writes[i].at, ends) {
      verdicts[i] = :automatic(:end_of_run)
    }
  }
}
