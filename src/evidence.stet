// Says in words which saves lie behind a block, and what was left out of a day.
import printf
import ./activity { Judged, Notice, Reason, Write, minute_of }
import ./calendar { Day }
import ./runs
import ./sessions { Block }

const most_times_shown = 8

// Automatic writes of one kind share a line, unless they're further apart than this.
const longest_pause_in_a_line = 1h

pub fn hours(minutes: Int) -> Text { "{minutes / 60}:{(minutes % 60).zero_pad(2)}" }

fn time_of(at: Moment, day: Day) -> Text { day.time_at(minute_of(at) - day.start) }

// A name with a line break in it could otherwise pass for a correction.
fn file_name(write: Write) -> Text { printf.replace_control_chars(write.file) }

fn times_of(saves: [Write], day: Day) -> Text {
  var times = saves.map(save => time_of(save.at, day))
  times.dedup()
  if times.size <= most_times_shown { return times.join(" ") }

  "{times[..most_times_shown - 1].join(" ")} ... {times[times.size - 1]} ({saves.size} saves)"
}

// The position of the first write that's at or after a position in the day.
fn first_from(judged: [Judged], day: Day, position: Int) -> Int {
  judged.partition_point(each => each.write.minute() < day.start + position)
}

fn is_save_in(each: Judged, project: Str) -> Bool {
  each.verdict is :hands_on and each.write.project == project
}

// The block's length, and a line for each file that she saved in it. `judged` is in order of time.
pub fn saves_in(block: Block, judged: [Judged], day: Day) -> List<Text> {
  within = judged[first_from(judged, day, block.start)..first_from(judged, day, block.end)]
  saves = within.filter(each => is_save_in(each, block.project)).map(each => each.write)
  files = saves
    .group_by(save => save.file)
    .map((_, of_file) => "  {file_name(of_file[0])} at {times_of(of_file, day)}")

  ["{hours(block.end - block.start)} with {saves.size.with_noun("save", "saves")}"] + files
}

// A drafted block ends with a save, unless midnight or a correction cut it off from that save.
pub fn save_after(block: Block, judged: [Judged], day: Day) -> Text? {
  next = try judged[first_from(judged, day, block.end - 1)..].first_where(
    each => is_save_in(each, block.project)
  )
  position = next.write.minute() - day.start
  if position < block.end { return none }

  when = if position < day.length() { "at {day.time_at(position)}" } else { "after midnight" }
  "  leading up to {file_name(next.write)} {when}"
}

fn describe_automatic(writes: [Write], reason: Reason, day: Day) -> Text {
  (first, last) = (time_of(writes[0].at, day), time_of(writes[writes.size - 1].at, day))
  when = if first == last { first } else { "{first} to {last}" }
  more = if writes.size > 1 { " and {(writes.size - 1).with_commas()} more" } else { "" }
  "{when} {writes[0].project}: {reason.description} ({file_name(writes[0])}{more})"
}

// The day's automatic activity, in order of time.
pub fn discounted(judged: [Judged], day: Day) -> List<Text> {
  var groups = Map<(Text, Reason), List<Write>>()
  for each in judged[first_from(judged, day, 0)..first_from(judged, day, day.length())] {
    if each.verdict is :automatic(reason) {
      groups.get_or_insert((each.write.project, reason), []).push(each.write)
    }
  }

  var lines = List<(Moment, Text)>()
  for (_, reason), writes in groups {
    for span in runs.unbroken(writes, longest_pause_in_a_line) {
      stretch = writes[span.start..span.end]
      lines.push((stretch[0].at, describe_automatic(stretch, reason, day)))
    }
  }

  lines.sorted_by(line => line.0).map(line => line.1)
}

// When the watcher started, stopped or lost track during the day.
pub fn watch_notices(notices: [Notice], day: Day) -> List<Text> {
  today = notices.filter(notice => 0 <= minute_of(notice.at) - day.start < day.length())
  today
    .sorted_by(notice => notice.at)
    .group_by(notice => (time_of(notice.at, day), notice.event))
    .map((key, group) => {
      names = Set.of(group.map(notice => notice.project)).keys().sorted()
      "{key.0} {key.1.description} {names.join(", ")}"
    })
}
