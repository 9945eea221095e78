// Remembers which lines the program wrote in each revision of a week's draft, so that any other
// line is known to be hers, and which were hers already, to see how she changes them. Old revisions
// are kept, since her editor may save one over a newer draft.
import codec
import json { Json }
import sha256
import ./page { Line, PageRow }

// Revisions mostly share their lines, so each has positions in one list of them. `revisions` has
// those of the program's lines, and `typed` those of hers, if the revision had any.
pub type History {
  lines: List<Line> = [],
  revisions: Map<Text, List<Size>> = Map(),
  typed: Map<Text, List<Size>> = Map(),
}

pub History is Json { is_saved = true }

pub fn History.new() -> History { History {} }

// The lines that a draft had when it was written, squeezed: the program's and hers.
pub data Revision { drafted: List<Line> = [], typed: List<Line> = [] }

pub fn Revision.of(rows: [PageRow]) -> Revision {
  Revision {
    drafted: rows.filter(row => row.author is :program).map(row => row.line.squeezed()),
    typed: rows.filter(row => row.author is :her).map(row => row.line.squeezed()),
  }
}

// The name comes from the lines, so a draft whose history was lost can't be mistaken for some later
// one.
fn Revision.name(self) -> Text {
  content = @drafted.map(line => "{line.section} {line.text}\n")
    + @typed.map(line => "her {line.section} {line.text}\n")
  codec.hex(sha256.sha256(content.join(""))).first_bytes(12)
}

// Adds the lines that are new.
fn History.positions_of(edit self, lines: [Line]) -> List<Size> {
  var known = Map<Line, Size>(), positions = List<Size>()
  for position, line in @lines { known[line] = position }
  for line in lines {
    if not known.has(line) {
      known[line] = @lines.size
      @lines.push(line)
    }

    positions.push(known[line])
  }

  positions
}

// Returns the revision's name.
pub fn History.remember(edit self, rows: [PageRow]) -> Text {
  revision = Revision.of(rows)
  name = revision.name()

  // One that comes back is the latest again.
  @revisions.retain((other, _) => other != name)
  @revisions[name] = @positions_of(revision.drafted)
  if not revision.typed.is_empty() { @typed[name] = @positions_of(revision.typed) }
  name
}

fn History.lines_at(self, positions: [Size]) -> List<Line>? {
  var found = List<Line>()
  for position in positions { found.push(try @lines.get(position)) }
  found
}

// Returns none if the revision is unknown, or its record is damaged.
pub fn History.recall(self, name: Str) -> Revision? {
  Revision {
    drafted: try @lines_at(try @revisions.get(name)),
    typed: if @typed.get(name) is some(positions) { try @lines_at(positions) } else { [] },
  }
}

// A final sheet no longer names its revision. This is the one that has the most of its lines, since
// the rest will count as hers. In a tie it's the one that she has deleted least of, or the later.
pub fn History.most_like(self, found: [Line]) -> Revision? {
  present = Set.of(found.map(line => line.squeezed()))
  is_found = @lines.map(line => present.has(line))
  name = try @revisions.keys().reversed().max_by(each => {
    positions = Set.of(@revisions[each] + (@typed.get(each) else []))
    (positions.count(at => is_found.get(at) == true), -positions.size)
  })

  @recall(name)
}

test "each revision gives back the program's lines and hers" (
  first: List<PageRow>,
  second: List<PageRow>,
) {
  var history = History.new()
  names = [history.remember(first), history.remember(second)]
  saved = json.decode_saved<History>(json.encode(history))
  for i, rows in [first, second] {
    expect saved.recall(names[i]) == Revision {
      drafted: rows.filter(row => row.author is :program).map(row => row.line.squeezed()),
      typed: rows.filter(row => row.author is :her).map(row => row.line.squeezed()),
    }
  }

  expect saved.recall("other") is none
}

test "a history that has none of her lines is still read" {
  saved = `{"lines":[{"section":1,"text":"09:00-10:00 Opera"}],"revisions":{"8bd62c595b6c":[0]}}`
  expect json.decode_saved<History>(saved).recall("8bd62c595b6c")
    == Revision { drafted: [Line { section: 1, text: "09:00-10:00 Opera" }] }
}
