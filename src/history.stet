// Remembers which lines the program wrote in each revision of a week's draft, so that any other
// line is known to be hers. Old revisions are kept, since her editor may save one over a newer
// draft.
import codec
import json { Json }
import sha256
import ./page { Line, Row }

// Revisions mostly share their lines, so each has positions in one list of them.
pub type History { lines: List<Line> = [], revisions: Map<Text, List<Size>> = Map() }

pub History is Json { is_saved = true }

pub fn History.new() -> History { History {} }

// Returns the revision's name, which comes from its lines. So a draft whose history was lost can't
// be mistaken for some later one.
pub fn History.remember(edit self, rows: [Row]) -> Text {
  drafted = rows.filter(row => row.author is :program).map(row => row.line.squeezed())
  content = drafted.map(line => "{line.section} {line.text}\n").join("")
  revision = codec.hex(sha256.sha256(content)).first_bytes(12)

  var known = Map<Line, Size>(), positions = List<Size>()
  for position, line in @lines { known[line] = position }
  for line in drafted {
    if not known.has(line) {
      known[line] = @lines.size
      @lines.push(line)
    }

    positions.push(known[line])
  }

  @revisions[revision] = positions
  revision
}

// Returns none if the revision is unknown, or its record is damaged.
pub fn History.drafted_in(self, revision: Str) -> List<Line>? {
  var drafted = List<Line>()
  for position in try @revisions.get(revision) { drafted.push(try @lines.get(position)) }
  drafted
}

test "each revision gives back the program's lines" (first: List<Row>, second: List<Row>) {
  var history = History.new()
  names = [history.remember(first), history.remember(second)]
  saved = json.decode_saved<History>(json.encode(history))
  for i, rows in [first, second] {
    expect saved.drafted_in(names[i])
      == rows.filter(row => row.author is :program).map(row => row.line.squeezed())
  }

  expect saved.drafted_in("other") is none
}
