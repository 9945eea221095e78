import ./samples { berlin, date, monday_at }

fn position(day: Day, text: Str) -> Int? { day.position_of(try ClockTime.parse(text)) }

test "times are read strictly" {
  expect ClockTime.parse("9:05") == ClockTime { minutes: 545 }
  expect ClockTime.parse(each("24:01", "9:60", "9:5", "905", ":05", "-1:00", "999:00")) is none
}

test "a day that loses an hour has 23" {
  day = Day.of(date("2027-03-28"), berlin())
  expect day.length() == 23 * 60
  expect position(day, "02:30") == 120 and day.time_at(120) == "03:00"
}

test "a day that repeats an hour tells the two apart" {
  day = Day.of(date("2027-10-31"), berlin())
  expect day.length() == 25 * 60
  expect position(day, "02:30") == 150 and position(day, "02:30*") == 210
  expect position(day, "03:00") == 240 and position(day, "09:00*") is none
}

test "every time that a draft shows reads back as the same minute" {
  day = Day.of(date(each("2027-01-04", "2027-03-28", "2027-10-31")), berlin())
  for i in 0..=day.length() { expect position(day, day.time_at(i)) == i }
}

test "each day starts where the one before it ended" {
  days = Week.of(date(each("2027-03-24", "2027-10-31"))).days(berlin())
  for i in 1..7 {
    expect days[i].start == days[i - 1].start + days[i - 1].length()
  }
}

test "a week is named for the year of its Thursday" {
  expect Week.of(date("2027-01-03")).name() == "2026-W53"
  expect Week.of(date("2027-01-04")).name() == "2027-W01"
}

test "hours are local, and may cross midnight" {
  night = Hours { start: 23 * 60, end: 6 * 60 }
  expect night.has(monday_at(each("22:00", "04:59")), berlin())
  expect not night.has(monday_at(each("21:59", "05:00")), berlin())
}
