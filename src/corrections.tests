import ./samples { berlin, date }

fn monday() -> Day { Day.of(date("2027-01-04"), berlin()) }

test "a correction may be typed loosely" {
  line = each("09:00-10:30 Big Hall", "  9:00 - 10:30\tBig  Hall # visit", "9:00–10:30 Big Hall#x")
  expect parse(line, monday()) == Correction { start: 540, end: 630, project: "Big Hall" }
}

test "a project's own dashes are kept" {
  expect parse("9:00–10:00 A-B", monday())?.project == "A-B"
  expect parse("9:00-10:00 A–B", monday())?.project == "A–B"
}

test "unbilled takes time off, with or without a reason" {
  line = each("23:00-24:00 unbilled", "23:00-24:00 Unbilled supper")
  expect parse(line, monday()) == Correction { start: 1380, end: 1440, project: none }
}

test "the word unbilled bills nobody, whatever sets it off from the reason" (reason: Text) {
  mark = each([" ", ",", ":", ";", ".", "!", "(", "-", "/", "–", "\u{a0}"])
  expect parse("9:00-10:00 Unbilled{mark}{reason}", monday())
    == Correction { start: 540, end: 600, project: none }
}

test "a longer word that only begins like it is a project" {
  name = each("Unbilledhall", "unbilled2", "unbilledé")
  expect parse("9:00-10:00 {name}", monday())?.project == name
}

test "a note isn't a correction" { expect parse(" # 9:00-10:00 Opera", monday()) is none }

test "a line that can't be followed says why" {
  expect parse(each("Opera 2h", "9-10 Opera", "9:00-", "9:00-25:00 A"), monday()) fails :no_times
  expect parse("9:00-10:00 # Opera", monday()) fails :no_project
  expect parse(each("22:00-01:00 Opera", "9:00-9:00 Opera"), monday()) fails :backward
  expect parse("2:00*-3:00 Opera", monday()) fails :not_repeated
}

test "no line crashes the reader" (line: Text) {
  _ = parse(line, monday()) catch _ { none }
}

test "the later of two corrections counts" {
  corrections = [
    Correction { start: 1, end: 4, project: "b" },
    Correction { start: 2, end: 3, project: none },
  ]
  expect apply(["a", "a", "a", none, none], corrections) == ["a", "b", none, "b", none]
}
