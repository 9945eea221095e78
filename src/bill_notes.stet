// Gathers the notes on her lines, for the rows of a bill.
import unicode
import ./calendar { Day }
import ./corrections { Correction }
import ./page { Line }
import ./wording

// The program's own note is left out, since it names a project, which may be another client's if
// she has reused the line.
fn note_in(line: Line) -> Text? {
  note = unicode.trim(wording.without_strike_notes(try line.text.cut('#').1))
  if note == "" { none } else { note }
}

// One of her corrections, with the note on its line.
pub data NotedFix { fix: Correction, note: Text? }

pub fn NotedFix.of(line: Line, day: Day) -> NotedFix? {
  NotedFix { fix: try corrections.try_parse(line.text, day), note: note_in(line) }
}

// Whether it has a minute that no line below it takes.
fn has_a_minute(fix: Correction, below: [NotedFix]) -> Bool {
  for minute in fix.start..fix.end {
    if not below.any(other => other.fix.covers(minute)) { return true }
  }

  false
}

// The notes on those of a day's lines that give the project some time, in order.
pub fn for_project(project: Str, hers: [NotedFix]) -> List<Text> {
  var notes = List<Text>()
  for i, line in hers {
    if line.note is some(note)
        and line.fix.project == project
        and has_a_minute(line.fix, hers[i + 1..]) {
      notes.push(note)
    }
  }

  notes
}
