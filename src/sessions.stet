// Joins hands-on saves into work sessions, by saying whose each minute is.
import ./activity { Judged }

pub type Minutes = Int where 1 <= it <= 24 * 60

pub data Pacing {
  pause: Minutes = 30,   // Saves that are at most this far apart are in one session.
  lead_in: Minutes = 5,  // The work that a session's first save stands for, with its own minute.
}

data Save { minute: Int, project: Text }

spec fn in_order(saves: [Save]) -> Bool {
  every later in 0..saves.size {
    every earlier in 0..later { saves[earlier].minute <= saves[later].minute }
  }
}

// Work comes before its save, so a minute can only belong to the project of the next save.
fn owner(saves: [Save], minute: Int, pacing: Pacing) -> Text? {
  proved require in_order(saves)
  claim if result is some(project) {
    any save in saves {
      save.project == project and 0 <= save.minute - minute < max(pacing.pause, pacing.lead_in)
    }
  }

  claim every save in saves {
    if 0 <= save.minute - minute < pacing.lead_in { result is not none }
  }

  position = saves.partition_point(save => save.minute < minute)
  next = try saves.get(position)
  is_in_session = position > 0 and next.minute - saves[position - 1].minute <= pacing.pause
  if is_in_session or next.minute - minute < pacing.lead_in { next.project } else { none }
}

fn owners_by_saves(hands_on: [Judged], start: Int, length: Size, pacing: Pacing) -> List<Text?> {
  claim result.size == length
  claim every i in 0..length {
    if result[i] is some(project) {
      any each in hands_on {
        each.write.project == project
          and 0 <= each.write.minute() - (start + i) < max(pacing.pause, pacing.lead_in)
      }
    }
  }

  claim every i in 0..length {
    every each in hands_on {
      if 0 <= each.write.minute() - (start + i) < pacing.lead_in { result[i] is not none }
    }
  }

  saves = hands_on
    .map(each => Save { minute: each.write.minute(), project: each.write.project })
    .sorted_by(save => save.minute)
  List.filled_by(length, i => owner(saves, start + i, pacing))
}

// The project, if any, of each of the `length` minutes from `start`.
pub fn owners(judged: [Judged], start: Int, length: Size, pacing: Pacing) -> List<Text?> {
  claim result.size == length

  // A client only pays for a minute that's soon followed by a hands-on save in their project.
  claim every i in 0..length {
    if result[i] is some(project) {
      any each in judged {
        each.verdict is :hands_on
          and each.write.project == project
          and 0 <= each.write.minute() - (start + i) < max(pacing.pause, pacing.lead_in)
      }
    }
  }

  // The minutes that lead up to a hands-on save are never left out.
  claim every i in 0..length {
    every each in judged {
      if each.verdict is :hands_on and 0 <= each.write.minute() - (start + i) < pacing.lead_in {
        result[i] is not none
      }
    }
  }

  owners_by_saves(judged.filter(each => each.verdict is :hands_on), start, length, pacing)
}

// However much automatic activity is added or taken away, no minute changes hands.
pub proof fn automatic_activity_changes_nothing(
  a: [Judged],
  b: [Judged],
  start: Int,
  length: Size,
  pacing: Pacing,
) {
  require a.filter(each => each.verdict is :hands_on) == b.filter(each => each.verdict is :hands_on)
  claim owners(a, start, length, pacing) == owners(b, start, length, pacing)
}

// A stretch of one project's minutes. `start` and `end` are positions in a day, and `end` is the
// first minute after it.
pub data Block { start: Size, end: Size, project: Text }

pub fn blocks(minutes: [Text?]) -> List<Block> {
  // No two blocks share a minute.
  claim every later in 0..result.size {
    every earlier in 0..later { result[earlier].end <= result[later].start }
  }

  // The blocks hold just the minutes that have a project, each under its own.
  claim every block in result {
    block.start < block.end <= minutes.size
      and every i in block.start..block.end { minutes[i] == block.project }
  }

  claim every i in 0..minutes.size {
    if minutes[i] is not none {
      any block in result { block.start <= i < block.end }
    }
  }

  var found = List<Block>(), start: Size = 0
  while start < minutes.size {
    end = end_of_stretch(minutes, start)
    if minutes[start] is some(project) { found.push(Block { start, end, project }) }
    start = end
  }

  found
}

fn end_of_stretch(minutes: [Text?], start: Size) -> Size {
  require start < minutes.size
  claim start < result <= minutes.size
  claim every i in start..result { minutes[i] == minutes[start] }

  var end = start + 1
  while end < minutes.size and minutes[end] == minutes[start] { end += 1 }
  end
}
