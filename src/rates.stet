// Her hourly rates, and what time comes to at them.
import time { Date }
import ./projects { is_same_name }

pub type Money = Decimal(2)

// An amount that she may give in the settings.
pub type Figure = Money where 0 <= it <= 999_999.99

// With no `since` it has always been in force, and with no `project` it's for any that has none.
pub data Rate { hourly: Figure, since: Date? = none, project: Text? = none }

fn is_digits(text: Str) -> Bool { text != "" and text.bytes.all(byte => byte.is_digit()) }

// Decimal.read would also take a sign, an exponent or more zeros, as in 1.000.
pub fn parse_figure(text: Str) -> Figure? {
  (whole, fraction) = text.cut('.')
  if not is_digits(whole) { return none }
  if fraction is some(digits) and not (is_digits(digits) and digits.size <= 2) { return none }

  Figure.of(try Money.read(text))
}

// Reads what follows "rate" in the settings, such as "135.50 from 2027-02-01 Opera".
pub fn Rate.parse(text: Str) -> Rate? {
  words = text.words().list()
  hourly = try parse_figure(try words.first())
  since: Date? = if words.get(1) == "from" { try Date.parse(try words.get(2)) } else { none }
  name = words[if since is none { 1 } else { 3 }..].join(" ")
  Rate { hourly, since, project: if name == "" { none } else { projects.tidy_name(name) } }
}

// The day that it begins, as a number. One with no date is before every day of the calendar.
fn Rate.start(self) -> Int {
  if @since is some(date) { date.day_number() } else { Int.min_value() }
}

fn Rate.has_begun(self, date: Date) -> Bool { @start() <= date.day_number() }

fn Rate.names(self, project: Str) -> Bool { @project is some(name) and is_same_name(name, project) }

// In a tie, the lower line counts.
fn latest(rates: [Rate]) -> Rate? {
  claim (result is none) == rates.is_empty()
  claim if result is some(chosen) {
    rates.has(chosen) and every rate in rates { rate.start() <= chosen.start() }
  }

  rates.reversed().max_by(rate => rate.start())
}

pub fn in_force(rates: [Rate], project: Str, date: Date) -> Rate? {
  // A client never pays another's rate, or one that hasn't begun.
  claim if result is some(chosen) {
    rates.has(chosen)
      and chosen.has_begun(date)
      and (chosen.project is none or chosen.names(project))
  }

  // The project's own latest rate comes first, and then the latest that names no project.
  claim every rate in rates {
    if rate.has_begun(date) and rate.names(project) {
      result is some(chosen) and chosen.names(project) and rate.start() <= chosen.start()
    }
  }

  claim every rate in rates {
    if rate.has_begun(date) and rate.project is none {
      result is some(chosen) and (chosen.names(project) or rate.start() <= chosen.start())
    }
  }

  latest(rates.filter(rate => rate.has_begun(date) and rate.names(project)))
    else latest(rates.filter(rate => rate.has_begun(date) and rate.project is none))
}
