// The text of a draft, in which the program's lines and hers are mixed. A draft has a top, a
// section for each day, and an end line that names its revision.
import system

// The top is section 0, the days are 1 to 7, and whatever is below the end line is 8.
pub const last_section = 8
pub const sunday_section = last_section - 1

pub type Section = Int where 0 <= it <= last_section
pub data Line { section: Section, text: Text }

pub fn in_section(lines: [Line], section: Int) -> List<Line> {
  claim result == lines.filter(line => line.section == section)

  lines.filter(line => line.section == section)
}

pub type Author = program | her
pub data PageRow { line: Line, author: Author }

const end_prefix = "== End of draft "

fn heading(title: Str) -> Text { "== {title} ==" }

// An editor may change spaces and tabs by itself, which isn't a correction.
fn squeezed(text: Str) -> Text { text.words().list().join(" ") }

pub fn Line.squeezed(self) -> Line { Line { section: @section, text: squeezed(@text) } }

// A remark is a line that begins with a bar. All of the program's lines are remarks but the
// blocks'.
pub fn Line.with_bar(section: Section, remark: Str) -> Line {
  bar = if section == 0 { "|" } else { "  |" }
  Line { section, text: "{bar}{" {remark}".trim_end()}" }
}

// Whether the line begins with a bar, after any indent.
pub fn Line.has_bar(self) -> Bool { @text.trim_start().starts_with("|") }

// What the line says after its bar, with single spaces. Returns none if it has no bar.
pub fn Line.remark(self) -> Text? {
  if @has_bar() { squeezed(@text.trim_start()[1..]) } else { none }
}

pub fn remarks_in(lines: [Line]) -> List<Text> { lines.filter_map(line => line.remark()) }

pub fn render(rows: [PageRow], day_titles: [Text], revision: Str) -> Text {
  var text = ""
  for section in 0..=last_section {
    if section == last_section {
      text.add("\n{end_prefix}{revision}. Delete this line to make it final. ==\n")
    } else if section > 0 {
      text.add("\n{heading(day_titles[section - 1])}\n")
    }

    for row in rows {
      if row.line.section == section { text.add("{row.line.text}\n") }
    }
  }

  text
}

// `lines` leaves out the headings and the blank lines.
pub data Page { lines: List<Line>, revision: Text }

// Without its headings, a correction might be billed to the wrong day.
pub data BadHeading { heading: Text }

pub BadHeading is Shown {
  fn text(self) -> LogLine {
    "it needs the line {system.unquoted_line(@heading)} just once, and in its place"
  }
}

fn revision_in(line: Str) -> Text? { (try squeezed(line).strip_prefix(end_prefix)).cut('.').0 }

// Either she has made the draft final, or her editor is only partway through writing it.
pub fn lacks_end_line(text: Str) -> Bool { text.lines().all(line => revision_in(line) is none) }

// Returns none if there's no end line.
pub fn parse(text: Str, day_titles: [Text]) -> Page? {
  revision = try text.lines().filter_map(line => revision_in(line)).first()
  Page { lines: lines_in(text, day_titles), revision }
}

// With no end line, whatever was below it is under the last day.
pub fn lines_in(text: Str, day_titles: [Text]) -> List<Line> {
  headings = day_titles.map(title => heading(title)) + [end_prefix.trim()]
  var lines = List<Line>(), section = 0
  for line in text.lines() {
    opened = if revision_in(line) is none { headings.find(squeezed(line)) } else { day_titles.size }
    if opened is some(index) {
      if index != section { fail BadHeading { heading: headings[min(index, section)] } }
      section += 1
    } else if not line.is_blank() {
      lines.push(Line { section, text: line })
    }
  }

  if section < day_titles.size { fail BadHeading { heading: headings[section] } }

  lines
}

// What she has done to a draft. A line that she changed is in both lists.
pub data Edits { typed: List<Line> = [], removed: List<Line> = [] }

spec fn new_among(lines: [Line], drafted: [Line]) -> [Line] {
  lines.filter(line => not drafted.has(line.squeezed()))
}

fn tally(lines: [Line]) -> Map<Line, Int> {
  var counts = Map<Line, Int>()
  for line in lines { counts.increment(line) }
  counts
}

// Takes one off a line's count, if it has one left.
fn count_off(edit counts: Map<Line, Int>, line: Line) -> Bool {
  edit count = counts.get(line) else return false
  if count <= 0 { return false }

  count -= 1
  true
}

// The lines with a bar that are there just once, both as drafted and as found.
fn landmarks(found: [Line], drafted: [Line]) -> Set<Line> {
  claim every line in result { line.has_bar() }

  (now, before) = (tally(found), tally(drafted))
  Set.of(drafted.filter(line => line.has_bar() and now.get(line) == 1 and before.get(line) == 1))
}

// A line's place is known by the next landmark in its section. Of two that read the same above one
// landmark, only the lower has it.
fn place_of(lines: [Line], at: Int, marks: Set<Line>) -> Line? {
  require 0 <= at < lines.size
  claim if result is some(mark) {
    marks.has(mark)
      and mark.section == lines[at].section
      and any j in at..lines.size { lines[j] == mark }
  }

  next = try lines[at + 1..].first_where(line => line == lines[at] or marks.has(line))
  if marks.has(next) and next.section == lines[at].section { next } else { none }
}

// Neither it nor any line below it in its section has a bar.
pub spec fn is_at_foot(lines: [Line], i: Int) -> Bool {
  0 <= i < lines.size and every j in i..lines.size {
    lines[j].section != lines[i].section or not lines[j].has_bar()
  }
}

// Whether each line is where the program could have put it. One with a bar may be anywhere, but
// away from its place, a block's line may be one that she typed.
fn are_in_place(found: [Line], drafted: [Line]) -> List<Bool> {
  claim result.size == found.size
  claim every i in 0..found.size {
    if is_at_foot(found, i) { not result[i] }
  }

  lines = found.map(line => line.squeezed())
  marks = landmarks(lines, drafted)
  prove every i in 0..found.size {
    if is_at_foot(found, i) { not lines[i].has_bar() and place_of(lines, i, marks) is none }
  }

  var blocks = Map<Line, Line>()
  for i, line in drafted {
    if not line.has_bar() and place_of(drafted, i, marks) is some(place) { blocks[line] = place }
  }

  List.filled_by(lines.size, i => {
    lines[i].has_bar()
      or (blocks.get(lines[i]) is some(place) and place_of(lines, i, marks) == place)
  })
}

// `drafted` has the lines, squeezed, that the program wrote in this revision.
pub fn edits(found: [Line], drafted: [Line]) -> Edits {
  // Whatever the program didn't write is kept as hers, to the letter.
  claim every line in found { drafted.has(line.squeezed()) or result.typed.has(line) }

  // So is what's at the foot of a day, whatever it reads like.
  claim every i, line in found {
    if is_at_foot(found, i) { result.typed.has(line) }
  }

  // They keep their order, which decides between two that overlap.
  claim new_among(result.typed, drafted) == new_among(found, drafted)

  // Nothing is made up in her name.
  claim every line in result.typed { found.has(line) }
  claim every line in result.removed { drafted.has(line) }

  in_place = are_in_place(found, drafted)
  var typed = List<Line>(), unseen = tally(drafted)
  for i, line in found {
    if not (in_place[i] and count_off(edit unseen, line.squeezed())) { typed.push(line) }
  }

  var removed = List<Line>()
  for line in drafted {
    if count_off(edit unseen, line) { removed.push(line) }
  }

  Edits { typed, removed }
}
