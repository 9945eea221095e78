// The lines that she types to correct a day, such as "14:00-15:30 Opera # site visit".
import unicode
import ./calendar { ClockTime, Day }
import ./projects

// Gives a day's minutes from `start` up to `end` to a project, or takes them off the bill.
pub data Correction { start: Size, end: Size, project: Text? }

pub fn Correction.covers(self, minute: Int) -> Bool { @start <= minute < @end }

pub fn Correction.overlaps(self, other: Correction) -> Bool {
  @start < other.end and other.start < @end
}

pub fn any_overlap(fixes: [Correction]) -> Bool {
  for i, fix in fixes {
    if fixes[i + 1..].any(other => other.overlaps(fix)) { return true }
  }

  false
}

pub table Mistake | advice: Str {
  no_times        | "Write times and a project, or begin a note with #."
  no_project      | "Put a project or \"unbilled\" after the times."
  backward        | "It has to end after it starts. Split work at midnight, as 24:00."
  not_repeated    | "A star is only for the hour that repeats when the clocks go back."
}

fn position(text: Str, day: Day) -> Size {
  time = ClockTime.parse(text) else fail Mistake.no_times
  Size(day.position_of(time) else fail Mistake.not_repeated)
}

// A word processor may turn the hyphen into a longer dash.
fn cut_at_dash(text: Str) -> (Str, Str?) {
  if text.cut_text("–").0.has('-') { text.cut('-') } else { text.cut_text("–") }
}

// Returns none for a line that's only a note.
pub fn parse(line: Str, day: Day) -> Correction? {
  text = unicode.trim(line.cut('#').0)
  if text == "" { return none }

  (from, some(rest)) = cut_at_dash(text) else fail Mistake.no_times
  words = rest.words().list()
  start = position(from.trim(), day)
  end = position(words.first() else fail Mistake.no_times, day)
  if end <= start { fail Mistake.backward }

  name = words[1..].join(" ")
  if name == "" { fail Mistake.no_project }

  Correction { start, end, project: if projects.means_unbilled(name) { none } else { name } }
}

// Returns none for a note, and for a line that has a mistake.
pub fn try_parse(line: Str, day: Day) -> Correction? {
  parse(line, day) catch _ { none }
}

// Returns none for a correction, and for a note.
pub fn mistake_in(line: Str, day: Day) -> Mistake? {
  _ = parse(line, day) catch mistake { return mistake }
  none
}

// She may name a known project in any case. Any other name stays as she typed it.
pub fn Correction.spelled_as(self, known: [Text]) -> Correction {
  Correction { ..self, project: @project.map(name => projects.called(name, known) else name) }
}

pub fn Correction.written(self, day: Day) -> Text {
  "{day.time_at(@start)}-{day.time_at(@end)} {@project else projects.unbilled}"
}

// Lays her corrections over what was drafted. Where two overlap, the later one counts.
pub fn apply(drafted: [Text?], corrections: [Correction]) -> List<Text?> {
  claim result.size == drafted.size

  // Whatever the saves say, a minute that she corrected is as she last said.
  claim every minute in 0..drafted.size {
    every k in 0..corrections.size {
      if corrections[k].covers(minute)
          and every later in k + 1..corrections.size { not corrections[later].covers(minute) } {
        result[minute] == corrections[k].project
      }
    }
  }

  // A correction changes no other minute.
  claim every minute in 0..drafted.size {
    if not corrections.any(each => each.covers(minute)) { result[minute] == drafted[minute] }
  }

  List.filled_by(drafted.size, minute => match corrections.last_where(c => c.covers(minute)) {
    some(correction) => correction.project
    none => drafted[minute]
  })
}
