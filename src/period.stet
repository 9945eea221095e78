// The days that a bill is for.
import time { Date, YearMonth }
import ./calendar { Week }

const most_days = 3660

// Both dates are included.
pub data Period { first: Date, last: Date }

// Reads a month, or a first and a last date.
pub fn Period.parse(words: [Text]) -> Period? {
  match words {
    [text] => {
      month = try YearMonth.parse(text)
      Period { first: month.first_day(), last: month.last_day() }
    }
    [from, to] => {
      (first, last) = (try Date.parse(from), try Date.parse(to))
      if 0 <= time.days_between(first, last) < most_days { Period { first, last } } else { none }
    }
    else => none
  }
}

pub fn Period.has(self, date: Date) -> Bool {
  @first.day_number() <= date.day_number() <= @last.day_number()
}

// The weeks that its days are in. The calendar's first and last years can have no sheets.
pub fn Period.weeks(self) -> List<Week> {
  var weeks = @first.through(@last).map(date => Week.of(date))
  weeks.dedup()
  weeks.filter(week => 0 < week.monday.year < 9999)
}

test "a period is a month, or two dates" {
  expect Period.parse(["2028-02"]) == Period.parse(["2028-02-01", "2028-02-29"])
  expect Period.parse(["2027-01-01", each("2027-01-01", "2037-01-07")]) is not none
  expect Period.parse(["2027-01-01", each("2026-12-31", "2037-01-08", "2027-02", "2027-02-30")])
    is none
  expect Period.parse([each("2027-01-04", "2027-13", "2027-1", "2027", "")]) is none
  expect Period.parse([]) is none and Period.parse(List.filled(3, "2027-01-04")) is none
}

test "a month takes in the weeks at its edges" {
  expect Period.parse(["2027-03"])?.weeks().map(week => week.name())
    == ["2027-W09", "2027-W10", "2027-W11", "2027-W12", "2027-W13"]
}
