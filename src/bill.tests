import ./calendar { days_after }
import ./samples { date }

fn january() -> Scope {
  Scope { period: Period { first: date("2027-01-01"), last: date("2027-01-31") } }
}

fn item(day: Str, project: Str, minutes: Size = 60) -> Item {
  Item { date: date(day), project, minutes }
}

test "half a cent rounds up, row by row" {
  items = [item("2027-01-05", "Opera", 15), item("2027-01-06", "Opera", 15)]
  found = rows(items, january(), [Rate { hourly: 100.10 }])
  expect found[0].amount == 25.03 and total_of(found) == Total { minutes: 30, amount: 50.06 }
}

test "a row with no rate leaves its total with no amount, but a rate of 0 doesn't" {
  items = [item("2027-01-05", "Opera"), item("2027-01-06", "Opera")]
  found = rows(items, january(), [Rate { hourly: 0, since: date("2027-01-06") }])
  expect total_of(found) == Total { minutes: 120, amount: none }
  expect total_of(found[1..]) == Total { minutes: 60, amount: 0.00 }
}

test "names are in order whatever their case, and keep their own rows" {
  items = [
    item("2027-01-04", "opera"),
    item("2027-01-06", "Opera"),
    item("2027-01-05", "Opera"),
    item("2027-01-31", "annex"),
    item("2027-02-01", "Opera"),
    item("2027-01-07", "Opera", 0),
  ]
  expect rows(items, january(), []).map(row => row.item) == items[..4].reversed()
  expect rows(items, Scope { ..january(), project: "OPERA" }, []).map(row => row.item)
    == items[..3].reversed()
}

type Offset = Int where 0 <= it < 31

test "bills for adjoining periods have the rows of one for both" (
  days: List<(Offset, Bool, u16)>,
  hourly: Hourly,
  split: Offset,
) {
  whole = january().period
  items = days.map(((offset, is_opera, minutes)) => Item {
    date: days_after(whole.first, offset),
    project: if is_opera { "Opera" } else { "Dome" },
    minutes,
  })

  all = [Rate { hourly }, Rate { hourly: 1.01, since: date("2027-01-15"), project: "opera" }]
  early =
    rows(items, Scope { period: Period { ..whole, last: days_after(whole.first, split) } }, all)
  late = rows(
    items,
    Scope { period: Period { ..whole, first: days_after(whole.first, split + 1) } },
    all,
  )
  expect rows(items, january(), all) == (early + late).sorted_by(row => row.item.project)
}
