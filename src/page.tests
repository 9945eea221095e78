const titles: List<Text> = ["Mon", "Tue", "Wed", "Thu", "Fri", "Sat", "Sun"]

fn line(section: Int, text: Str) -> Line { Line { section, text } }

fn rendered(lines: [Line]) -> Text {
  render(lines.map(each => PageRow { line: each, author: :her }), titles, "r1")
}

test "lines are read back in their sections, to the letter" (typed: List<(Section, Text)>) {
  lines = typed.map(((section, text)) => line(section, " x{text.replace("\n", "")}\t"))
  expect parse(rendered(lines), titles)
    == Page { lines: lines.sorted_by(each => each.section), revision: "r1" }
}

test "an editor's line endings and byte-order mark change nothing" {
  text = rendered([line(0, "a"), line(3, "b")])
  expect parse(
    "\u{feff}" + text.replace("\n", " \r\n").replace("a ", "a").replace("b ", "b"),
    titles,
  )?.lines == [line(0, "a"), line(3, "b")]
}

test "a draft that's cut short has no page" {
  text = rendered([line(7, "a")])
  expect parse(text[..each(0..text.size - 45)], titles) is none
}

test "a missing or repeated heading is named" {
  text = rendered([])
  expect parse(text.replace("== Tue ==", ""), titles) fails BadHeading { heading: "== Tue ==" }
  expect parse(text.replace("== Sun ==", ""), titles) fails BadHeading { heading: "== Sun ==" }
  expect parse(text + "== Wed ==", titles) fails BadHeading { heading: "== Wed ==" }
  expect parse(text + text.lines()[15], titles) fails BadHeading { heading: "== End of draft" }
}

test "a final sheet needs all its headings too" {
  text = rendered([line(7, "a")]).cut_text("== End").0
  expect lacks_end_line(text) and lines_in(text, titles) == [line(7, "a")]
  expect lines_in(text.cut_text("== Sat").0, titles) fails BadHeading { heading: "== Sat ==" }
}

test "changed, moved, copied and deleted lines are told from those that are only indented" {
  drafted = [line(1, "a b"), line(1, "c"), line(1, "d"), line(1, "e"), line(1, "f")]
  found = [line(1, "\ta  b "), line(1, "c!"), line(1, "e"), line(1, "e"), line(2, "d")]
  total = [line(1, "| total")]
  expect edits(found[..4] + total + found[4..], drafted[..] + total) == Edits {
    typed: [line(1, "c!"), line(1, "e"), line(2, "d")],
    removed: [line(1, "c"), line(1, "d"), line(1, "f")],
  }
}

test "a block's line is hers once the day has no line with a bar below it" {
  drafted = [line(1, "a"), line(1, "| saves"), line(2, "| total")]
  expect edits([line(1, "a"), line(2, "| total")], drafted).typed == [line(1, "a")]
}

test "of two lines that read like a block, the one that's nearer to its saves is the block" {
  drafted = [line(1, "a"), line(1, "| saves")]
  expect edits([line(1, "a"), line(1, "b")] + drafted, drafted).typed
    == [line(1, "a"), line(1, "b")]
}
