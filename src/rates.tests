import ./samples { date }

test "a rate may have a date, a project or both" {
  expect Rate.parse("0") == Rate { hourly: 0 }
  expect Rate.parse("999999.99 Big \t Hall") == Rate { hourly: 999_999.99, project: "Big Hall" }
  expect Rate.parse("100.1 from 2027-02-01") == Rate { hourly: 100.10, since: date("2027-02-01") }
  expect Rate.parse("135.50 from 2027-02-01 from Oslo")
    == Rate { hourly: 135.50, since: date("2027-02-01"), project: "from Oslo" }
}

test "a project may be named as its folder is" {
  expect Rate.parse("90 Hall #2")?.project == "Hall 2"
}

test "a malformed rate is refused" {
  amount =
    each("1000000", "9".repeat(30), "-1", "+1", "1e2", "1.000", ".5", "5.", "1.2.3", "120,50")
  expect Rate.parse(amount + each("", " Opera")) is none
  expect Rate.parse(each("", "Opera 100", "from 2027-02-01")) is none
  expect Rate.parse("100 from" + each("", " Opera", " 2027-02", " 2027-02-30 Opera")) is none
}

test "no line crashes the reader" (start: Bool, text: Text) {
  _ = Rate.parse(if start { "1 {text}" } else { text })
}

type Name = opera | dome
type Few = Int where 1 <= it <= 4

test "the rate in force is the one that a slow search finds" (
  lines: List<(Few?, Name?, Bool)>,
  today: Few,
) {
  all = List.filled_by(lines.size, i => {
    (day, name, is_upper) = lines[i]
    Rate {
      hourly: Figure(Money.units(i)),
      since: day.map(n => date("2027-01-0{n}")),
      project: name.map(n => if is_upper { n.name.upper_ascii() } else { "{n.name}" }),
    }
  })

  // Each of these overrules the ones before it.
  var expected: Rate? = none
  for wanted in [none, some(Name.opera)] {
    for since in 0..=today {
      for i, (day, name, _) in lines {
        if name == wanted and (if day is some(n) { Int(n) } else { 0 }) == since {
          expected = all[i]
        }
      }
    }
  }

  expect in_force(all, "Opera", date("2027-01-0{today}")) == expected
}
