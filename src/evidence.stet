// Says in words which saves lie behind a block, and what was left out of a day.
import printf
import ./activity { Judged, Notice, Reason, Write, are_in_order, minute_of }
import ./calendar { Day }
import ./runs
import ./sessions { Block }
import ./wording

const most_times_shown = 8

// Automatic writes of one kind share a line, unless they're further apart than this.
const longest_pause_in_a_line = 1h

fn time_of(at: Moment, day: Day) -> Text { day.time_at(minute_of(at) - day.start) }

// A name with a line break in it could otherwise pass for a correction.
fn file_name(write: Write) -> Text { printf.replace_control_chars(write.file) }

fn times_of(saves: [Write], day: Day) -> Text {
  var times = saves.map(save => time_of(save.at, day))
  times.dedup()
  if times.size <= most_times_shown { return times.join(" ") }

  "{times[..most_times_shown - 1].join(" ")} ... {times[times.size - 1]} ({saves.size} saves)"
}

// The position of the first write that's at or after a position in the day.
fn first_from(judged: [Judged], day: Day, position: Int) -> Int {
  claim 0 <= result <= judged.size
  claim if are_in_order(judged) {
    every i, each in judged { (i < result) == (each.write.minute() < day.start + position) }
  }

  minute = day.start + position
  judged.partition_point(each => each.write.minute() < minute)
}

fn is_save_in(each: Judged, project: Str) -> Bool {
  each.verdict is :hands_on and each.write.project == project
}

// It's a hands-on save, in the block's project and in one of its minutes.
pub spec fn is_inside(each: Judged, block: Block, day: Day) -> Bool {
  each.verdict is :hands_on
    and each.write.project == block.project
    and block.start <= each.write.minute() - day.start < block.end
}

pub fn saves_within(block: Block, judged: [Judged], day: Day) -> List<Write> {
  proved require are_in_order(judged)
  claim every each in judged {
    if is_inside(each, block, day) { result.has(each.write) }
  }

  claim every save in result {
    any each in judged { each.write == save and is_inside(each, block, day) }
  }

  within = judged[first_from(judged, day, block.start)..first_from(judged, day, block.end)]
  within.filter(each => is_save_in(each, block.project)).map(each => each.write)
}

// A drafted block ends with a save, unless midnight or a correction cut it off from that save.
pub fn save_cut_off(block: Block, judged: [Judged], day: Day) -> Write? {
  proved require are_in_order(judged) and block.start < block.end

  // It's the project's first hands-on save after the block.
  claim if result is some(save) {
    save.project == block.project
      and save.minute() >= day.start + block.end
      and judged.has(Judged { write: save, verdict: :hands_on })
  }

  claim every each in judged {
    if each.verdict is :hands_on
        and each.write.project == block.project
        and each.write.minute() >= day.start + block.end {
      match result {
        some(save) => save.minute() <= each.write.minute()
        none => any last in judged {
          is_inside(last, block, day) and last.write.minute() == day.start + block.end - 1
        }
      }
    }
  }

  next = try judged[first_from(judged, day, block.end - 1)..].first_where(
    each => is_save_in(each, block.project)
  )
  if next.write.minute() - day.start < block.end { none } else { next.write }
}

// The line for one file, with the times at which it was saved.
pub fn file_line(file: Str, saves: [Write], day: Day) -> Text {
  "  {printf.replace_control_chars(file)} at {times_of(saves, day)}"
}

// The block's length, and a line for each file that she saved in it.
pub fn saves_in(block: Block, judged: [Judged], day: Day) -> List<Text> {
  proved require are_in_order(judged)

  spec inside = saves_within(block, judged, day)
  claim every save in inside {
    result.has(file_line(save.file, inside.filter(each => each.file == save.file), day))
  }

  saves = saves_within(block, judged, day)
  files = saves.group_by(save => save.file).map((file, of_file) => file_line(file, of_file, day))

  [wording.block_summary(block.end - block.start, saves.size)] + files
}

pub fn leading_up_to(save: Write, day: Day) -> Text {
  position = save.minute() - day.start
  when = if position < day.length() { "at {day.time_at(position)}" } else { "after midnight" }
  "  leading up to {file_name(save)} {when}"
}

pub fn save_after(block: Block, judged: [Judged], day: Day) -> Text? {
  proved require are_in_order(judged) and block.start < block.end

  leading_up_to(try save_cut_off(block, judged, day), day)
}

fn describe_automatic(writes: [Write], reason: Reason, day: Day) -> Text {
  (first, last) = (time_of(writes[0].at, day), time_of(writes[writes.size - 1].at, day))
  when = if first == last { first } else { "{first} to {last}" }
  more = if writes.size > 1 { " and {(writes.size - 1).with_commas()} more" } else { "" }
  "{when} {writes[0].project}: {reason.description} ({file_name(writes[0])}{more})"
}

// The day's automatic activity, in order of time.
pub fn discounted(judged: [Judged], day: Day) -> List<Text> {
  var groups = Map<(Text, Reason), List<Write>>()
  for each in judged[first_from(judged, day, 0)..first_from(judged, day, day.length())] {
    if each.verdict is :automatic(reason) {
      groups.get_or_insert((each.write.project, reason), []).push(each.write)
    }
  }

  var lines = List<(Moment, Text)>()
  for (_, reason), writes in groups {
    for span in runs.unbroken(writes, longest_pause_in_a_line) {
      stretch = writes[span.start..span.end]
      lines.push((stretch[0].at, describe_automatic(stretch, reason, day)))
    }
  }

  lines.sorted_by(line => line.0).map(line => line.1)
}

// When the watcher started, stopped or lost track during the day.
pub fn watch_notices(notices: [Notice], day: Day) -> List<Text> {
  today = notices.filter(notice => 0 <= minute_of(notice.at) - day.start < day.length())
  today
    .sorted_by(notice => notice.at)
    .group_by(notice => (time_of(notice.at, day), notice.event, notice.folders))
    .map((key, group) => {
      names = Set.of(group.map(notice => notice.subject())).keys().sorted()
      "{key.0} {key.1.description} {names.join(", ")}"
    })
}
