// Finds the runs of writes that a program made by itself, such as a simulation's output.
import ./activity { Reason, Write, is_in_order }

// Writes that are further apart than this are never in one run.
const longest_step = 3h

// Anything shorter may be one export by hand. If it's large, it's found as a burst.
pub const shortest_run = 1m

// Files that are written this close together are one step of a run.
const same_step = 2s

const numbered_steps = 8

// Fewer writes than this beside a run, in its own files, are its warm-up or a hiccup.
const fewest_apart = 5

// The part of a list from `start` up to `end`.
pub data Span { start: Size, end: Size }

// Splits the positions below `size` into spans, in which each position `joins` the one before it.
pub fn spans(size: Size, joins: fn(Int) -> Bool) -> List<Span> {
  claim every i in 0..size {
    any span in result { span.start <= i < span.end }
  }

  claim every span in result {
    span.start < span.end <= size
      and (span.start == 0 or not joins(span.start))
      and (span.end == size or not joins(span.end))
  }

  var found = List<Span>()
  for i in 0..size {
    invariant every k in 0..found.size - 1 { found[k].end < i }
    invariant every span in found {
      span.start < span.end <= i
        and (span.start == 0 or not joins(span.start))
        and (span.end == i or not joins(span.end))
    }

    if i > 0 and joins(i) {
      found[found.size - 1].end = i + 1
    } else {
      found.push(Span { start: i, end: i + 1 })
    }
  }

  found
}

// The span has a longer pause, or nothing, on either side.
spec fn stands_apart(span: Span, writes: [Write], pause: Duration) -> Bool {
  span.start < span.end <= writes.size
    and (span.start == 0 or writes[span.start].at - writes[span.start - 1].at > pause)
    and (span.end == writes.size or writes[span.end].at - writes[span.end - 1].at > pause)
}

// Splits writes, which are in order of time, at each pause that's longer than `pause`.
pub fn unbroken(writes: [Write], pause: Duration) -> List<Span> {
  claim every span in result { stands_apart(span, writes, pause) }
  claim every i in 0..writes.size {
    any span in result { span.start <= i < span.end }
  }

  spans(writes.size, i => writes[i].at - writes[i - 1].at <= pause)
}

fn duration(writes: [Write]) -> Duration { writes[writes.size - 1].at - writes[0].at }

// Gives a reason to each write in the span that has none yet.
fn mark(edit reasons: [Reason?], span: Span, reason: Reason) {
  for edit each in reasons[span.start..span.end] {
    if each is none { each = reason }
  }
}

// The name that a file shares with the others of its series, as step_#.dat for step_012.dat.
fn series_name(file: Str) -> List<u8> {
  var name = List<u8>()
  for byte in file.bytes {
    if not byte.is_digit() { name.push(byte) } else if name.last() != '#' { name.push('#') }
  }

  name
}

fn are_all_different_files(writes: [Write]) -> Bool {
  every later in 0..writes.size {
    every earlier in 0..later { writes[earlier].file != writes[later].file }
  }
}

// A person may save a few times at a rough rhythm, but not at an exact one, and not for long.
table Rhythm | writes: Int | percent_off: Int {
  timer      | 5           | 2
  solver     | 9           | 25
}

fn Rhythm.is_kept_by(self, writes: [Write]) -> Bool {
  var shortest = longest_step, longest = 0s
  for i in 1..writes.size {
    step = writes[i].at - writes[i - 1].at
    (shortest, longest) = (min(shortest, step), max(longest, step))
  }

  longest - shortest <= shortest * @percent_off / 100 + 1s
}

// Nobody keeps saving for this long without a longer pause.
table Stamina | pause: Duration | lasting: Duration {
  sprint      | 30s             | 5m
  marathon    | 20m             | 6h
}

const overnight_pause = 1h
const overnight_hours = 4h

// The rule's own words: through four hours of the night, with no pause of over an hour.
pub spec fn goes_on_all_night(output: [Write], is_night: fn(Moment) -> Bool) -> Bool {
  (every i in 1..output.size { 0s <= output[i].at - output[i - 1].at <= 1h })
    and any early in output {
      any late in output {
        is_night(early.at) and is_night(late.at) and late.at - early.at >= 4h
      }
    }
}

fn lasts_the_night(writes: [Write], is_night: fn(Moment) -> Bool) -> Bool {
  first = writes.first_where(write => is_night(write.at)) else return false
  writes.any(write => write.at - first.at >= overnight_hours and is_night(write.at))
}

// Output that never pauses for over an hour can't leave the stretch that it begins in.
proof fn stays_in_its_stretch(writes: [Write], span: Span, output: [Write], k: Int) {
  require is_in_order(writes), stands_apart(span, writes, 1h), 0 <= k < output.size
  require every i in 1..output.size { 0s <= output[i].at - output[i - 1].at <= 1h }
  require every write in output { writes.has(write) }
  require writes[span.start].at <= output[0].at <= writes[span.end - 1].at
  claim writes[span.start].at <= output[k].at <= writes[span.end - 1].at
  decreases k

  if k > 0 { stays_in_its_stretch(writes, span, output, k - 1) }
}

pub spec fn holds_all_of(span: Span, writes: [Write], output: [Write]) -> Bool {
  every i in 0..writes.size {
    if output.has(writes[i]) { span.start <= i < span.end }
  }
}

// The unbroken stretches that go on through the night. `writes` are in order of time.
pub fn all_night(writes: [Write], is_night: fn(Moment) -> Bool) -> List<Span> {
  claim every output: List<Write> {
    if is_in_order(writes)
        and goes_on_all_night(output, is_night)
        and every write in output { writes.has(write) } {
      any span in result { holds_all_of(span, writes, output) }
    }
  }

  stretches = unbroken(writes, overnight_pause)
  found = stretches.filter(span => lasts_the_night(writes[span.start..span.end], is_night))
  prove every output: List<Write> {
    if is_in_order(writes)
        and goes_on_all_night(output, is_night)
        and every write in output { writes.has(write) } {
      any span in found { holds_all_of(span, writes, output) }
    }
  } by {
    prove output.size > 0 and writes.has(output[0])
    if writes.find(output[0]) is some(at)
        and stretches.first_where(span => span.start <= at < span.end) is some(span) {
      prove every k in 0..output.size {
        writes[span.start].at <= output[k].at <= writes[span.end - 1].at
      } by {
        stays_in_its_stretch(writes, span, output, k)
      }

      prove holds_all_of(span, writes, output)
      prove lasts_the_night(writes[span.start..span.end], is_night)
    }
  }

  found
}

fn mark_windows(
  edit reasons: [Reason?],
  writes: [Write],
  size: Int,
  reason: Reason,
  fits: fn([Write]) -> Bool,
) {
  for end in size..=writes.size {
    start = end - size
    if fits(writes[start..end]) { mark(edit reasons, Span { start, end }, reason) }
  }
}

fn alike_spans(reasons: [Reason?]) -> List<Span> {
  spans(reasons.size, i => (reasons[i] is none) == (reasons[i - 1] is none))
}

// `steps` has the first write of each step.
fn judge_steps(steps: [Write]) -> List<Reason?> {
  var reasons = List<Reason?>.filled(steps.size, none)
  mark_windows(edit reasons, steps, numbered_steps, :numbered, are_all_different_files)
  for rhythm in Rhythm.all {
    mark_windows(edit reasons, steps, rhythm.writes, :steady, window => rhythm.is_kept_by(window))
  }

  for span in alike_spans(reasons) {
    if duration(steps[span.start..span.end]) < shortest_run {
      for edit reason in reasons[span.start..span.end] { reason = none }
    }
  }

  reasons
}

// Judges a stretch of one series that has no pause longer than `longest_step`.
fn judge_stretch(edit reasons: [Reason?], writes: [Write], is_night: fn(Moment) -> Bool) {
  steps = unbroken(writes, same_step)
  for i, found in judge_steps(steps.map(step => writes[step.start])) {
    if found is some(reason) { mark(edit reasons, steps[i], reason) }
  }

  for span in all_night(writes, is_night) { mark(edit reasons, span, :overnight) }

  for limit in Stamina.all {
    for span in unbroken(writes, limit.pause) {
      if duration(writes[span.start..span.end]) >= limit.lasting {
        mark(edit reasons, span, :tireless)
      }
    }
  }

  for span in alike_spans(reasons) {
    beside = if span.start > 0 { span.start - 1 } else { span.end }
    if span.end - span.start < fewest_apart
        and beside < reasons.size
        and reasons[beside] is some(reason) {
      mark(edit reasons, span, reason)
    }
  }
}

// What was found among one project's writes: for each, the kind of run that it's in, and the times
// at which runs ended, in order.
pub data Runs { reasons: List<Reason?>, ends: List<Moment> }

fn Runs.add_series(edit self, writes: [Write], positions: [Int], is_night: fn(Moment) -> Bool) {
  if positions.size == 1 { return }

  series = positions.map(position => writes[position])
  var reasons = List<Reason?>.filled(series.size, none)
  for Span { start, end } in unbroken(series, longest_step) {
    judge_stretch(edit reasons[start..end], series[start..end], is_night)
    for i in start..end {
      reason = reasons[i] else continue
      if @reasons[positions[i]] is none { @reasons[positions[i]] = reason }
      if i + 1 == end or reasons[i + 1] is none { @ends.push(series[i].at) }
    }
  }
}

fn Runs.add_series_and_its_files(
  edit self,
  writes: [Write],
  series: [Int],
  is_night: fn(Moment) -> Bool,
) {
  @add_series(writes, series, is_night)

  // Two runs side by side, as in case1/out and case2/out, hide each other's rhythm.
  by_file = series.group_by(i => writes[i].file)
  if by_file.size > 1 {
    for _, one_file in by_file { @add_series(writes, one_file, is_night) }
  }
}

// `writes` are one project's, in order of time. Each series is judged apart from the others, so
// that a save by hand is still seen while a simulation is running beside it.
pub fn find(writes: [Write], is_night: fn(Moment) -> Bool) -> Runs {
  var runs = Runs { reasons: List<Reason?>.filled(writes.size, none), ends: [] }
  positions = List.filled_by(writes.size, i => i)
  for _, series in positions.group_by(i => series_name(writes[i].file)) {
    runs.add_series_and_its_files(writes, series, is_night)

    // A copy among a run's files may hide it too, and the run would then start a session.
    plain = series.filter(i => writes[i].trace is :saved)
    if plain.size < series.size and plain.any(i => runs.reasons[i] is none) {
      runs.add_series_and_its_files(writes, plain, is_night)
    }
  }

  runs.ends.sort()
  runs
}

// A calculation often writes its summary just before or soon after its last step.
const before_run_ends = 10s
const after_run_ends = 1m

pub fn ends_a_run(at: Moment, ends: [Moment]) -> Bool {
  next = ends.partition_point(end => end < at - after_run_ends)
  next < ends.size and ends[next] <= at + before_run_ends
}
