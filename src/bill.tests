import ./calendar { days_after }
import ./samples { date }

fn january() -> Scope {
  Scope { period: Period { first: date("2027-01-01"), last: date("2027-01-31") } }
}

fn item(day: Str, project: Str, minutes: Size = 60) -> Item {
  Item { date: date(day), project, minutes }
}

test "half a cent rounds up, row by row" {
  items = [item("2027-01-05", "Opera", 15), item("2027-01-06", "Opera", 15)]
  found = rows(items, january(), [Rate { hourly: 100.10 }])
  expect found[0].amount == 25.03 and total_of(found) == Total { minutes: 30, amount: 50.06 }
}

test "a row with no rate leaves its total with no amount, but a rate of 0 doesn't" {
  items = [item("2027-01-05", "Opera"), item("2027-01-06", "Opera")]
  found = rows(items, january(), [Rate { hourly: 0, since: date("2027-01-06") }])
  expect total_of(found) == Total { minutes: 120, amount: none }
  expect total_of(found[1..]) == Total { minutes: 60, amount: 0.00 }
}

test "names are in order whatever their case, and keep their own rows" {
  items = [
    item("2027-01-04", "opera"),
    item("2027-01-06", "Opera"),
    item("2027-01-05", "Opera"),
    item("2027-01-31", "annex"),
    item("2027-02-01", "Opera"),
    item("2027-01-07", "Opera", 0),
  ]
  expect rows(items, january(), []).map(row => row.item) == items[..4].reversed()
  expect rows(items, Scope { ..january(), project: "OPERA" }, []).map(row => row.item)
    == items[..3].reversed()
}

type Offset = Int where 0 <= it < 31

test "bills for adjoining periods have the rows of one for both" (
  days: List<(Offset, Bool, u16)>,
  hourly: Figure,
  split: Offset,
) {
  whole = january().period
  items = days.map(((offset, is_opera, minutes)) => Item {
    date: days_after(whole.first, offset),
    project: if is_opera { "Opera" } else { "Dome" },
    minutes,
  })

  all = [Rate { hourly }, Rate { hourly: 1.01, since: date("2027-01-15"), project: "opera" }]
  early =
    rows(items, Scope { period: Period { ..whole, last: days_after(whole.first, split) } }, all)
  late = rows(
    items,
    Scope { period: Period { ..whole, first: days_after(whole.first, split + 1) } },
    all,
  )
  expect rows(items, january(), all) == (early + late).sorted_by(row => row.item.project)
}

// The amounts at 100 an hour, under a cap for Opera. A lowered one has a star.
fn amounts(items: [Item], most: Figure, first: Str = "2027-01-01") -> Text {
  scope = Scope { period: Period { first: date(first), last: date("2028-12-31") } }
  rows(items, scope, [Rate { hourly: 100 }], [Cap { most, project: "Opera" }])
    .map(row => (row.amount?.text() else "none") + if row.is_lowered { "*" } else { "" })
    .join(" ")
}

test "a row is only lowered if it would go over the cap" {
  items = [item("2027-01-06", "Opera"), item("2027-01-05", "Opera"), item("2027-01-04", "Opera")]
  expect amounts(items, 300) == "100.00 100.00 100.00"
  expect amounts(items, 299.99) == "100.00 100.00 99.99*"
  expect amounts(items, 200) == "100.00 100.00 0.00*"
  expect amounts(items, 0) == "0.00* 0.00* 0.00*" and amounts([], 0) == ""
}

test "each calendar month starts afresh, even the same one in another year" {
  days = ["2027-01-30", "2027-01-31", "2027-02-01", "2028-01-01"]
  expect amounts(days.map(day => item(day, "Opera")), 150) == "100.00 50.00* 100.00 100.00"
}

test "the month's days before the period use up its cap, and no other month's do" {
  items = ["2026-12-31", "2027-01-01", "2027-01-20"].map(day => item(day, "Opera"))
  expect amounts(items, 150, "2027-01-16") == "50.00*"
}

type Spelling = Int where 0 <= it < 4
const spellings = ["Dome", "OPERA", "Opera", "opera"]

type Minutes = Int where 0 <= it <= 90
type Small = Int where 0 <= it <= 300

test "caps lower the rows as she would by hand, a day at a time" (
  work: List<(Offset, Spelling, Minutes)>,
  lines: List<(Small, Spelling)>,
  start: Offset,
  only: Spelling?,
) {
  day = date("2027-01-15")
  sheets = Map.of(work, ((offset, name, minutes)) => ((offset, name), minutes))
  items = sheets.map(((offset, name), minutes) => {
    Item { date: days_after(day, offset), project: spellings[name], minutes }
  })

  // The first three days have no rate, and then a minute costs 1.00.
  all = [Rate { hourly: 60, since: days_after(day, 3) }]
  limits = lines.map(((most, name)) => Cap {
    most: Figure(Money.units(most * 100)),
    project: spellings[name],
  })

  scope = Scope {
    period: Period { first: days_after(day, start), last: days_after(day, 30) },
    project: only.map(name => spellings[name]),
  }

  var expected = List<BillRow>()
  for is_dome in [true, false] {
    cap = lines.last_where(((_, name)) => (name == 0) == is_dome)?.0
    var sum = 0
    for offset in 0..31 {
      today = days_after(day, offset)
      if today.day == 1 { sum = 0 }
      for name in 0..4 {
        minutes = sheets.get((offset, name)) else continue
        if (name == 0) != is_dome or minutes == 0 { continue }
        own = Item { date: today, project: spellings[name], minutes }
        var row = BillRow { item: own, rate: none, amount: none }
        if offset >= 3 {
          due = if cap is some(most) and sum + minutes > most { most - sum } else { Int(minutes) }
          sum += due
          row = BillRow {
            ..row,
            rate: 60,
            amount: Money.units(due * 100),
            is_lowered: due != minutes,
          }
        }

        if offset >= start and only.map(n => n == 0) != (not is_dome) { expected.push(row) }
      }
    }
  }

  expect rows(items, scope, all, limits) == expected.sorted_by(row => row.item.project)
}
