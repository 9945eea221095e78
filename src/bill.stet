// Prices the hours that her sheets give a period.
import time { Date, YearMonth }
import ./caps { Cap }
import ./period { Period }
import ./rates { Hourly, Money, Rate, is_same_name }

// One project on one day of a sheet. `minutes` is its rounded time.
pub data Item { date: Date, project: Text, minutes: Size, notes: List<Text> = [] }

// A row with no rate has no amount. A lowered one is charged what was left of its project's cap.
pub data Row { item: Item, rate: Hourly?, amount: Money?, is_lowered: Bool = false }

fn amount(minutes: Size, rate: Hourly) -> Money {
  // It's the nearest cent, with a half rounding up.
  claim -60 < 2 * (60 * result.units - minutes * rate.units) <= 60

  Money.units((minutes * rate.units + 30) / 60)
}

fn priced(item: Item, all: [Rate]) -> Row {
  claim result.item == item and result.rate == rates.in_force(all, item.project, item.date)?.hourly
  claim result.amount == result.rate.map(rate => amount(item.minutes, rate))

  rate = rates.in_force(all, item.project, item.date)?.hourly
  Row { item, rate, amount: rate.map(hourly => amount(item.minutes, hourly)) }
}

// The rows that share a cap: those of one name, in any case, in one calendar month.
data Account { name: Text, month: YearMonth }

fn Item.account(self) -> Account {
  Account { name: @project.lower_ascii(), month: @date.year_month() }
}

fn Row.limited_to(self, left: Money) -> Row {
  if @amount is some(full) and full > left {
    Row { ..self, amount: left, is_lowered: true }
  } else {
    self
  }
}

// The rows use up their caps in the order that they're given.
fn capped(full: [Row], limits: [Cap]) -> List<Row> {
  var used = Map<Account, Money>(), found = List<Row>()
  for row in full {
    if caps.in_force(limits, row.item.project) is some(cap) {
      edit sum = used.get_or_insert(row.item.account(), 0)
      charged = row.limited_to(cap - sum)
      sum += charged.amount else 0
      found.push(charged)
    } else {
      found.push(row)
    }
  }

  found
}

// What a bill is for. With no `project`, it's for all of them.
pub data Scope { period: Period, project: Text? = none }

pub fn Scope.bills(self, item: Item) -> Bool {
  claim result
    == (item.minutes > 0
      and time.days_between(@period.first, item.date) >= 0
      and time.days_between(item.date, @period.last) >= 0
      and (@project is none or @project?.lower_ascii() == item.project.lower_ascii()))

  item.minutes > 0
    and @period.has(item.date)
    and if @project is some(name) { is_same_name(name, item.project) } else { true }
}

// The days whose hours decide the rows, given the period's own items. If a capped project has a row
// in its first month, they go back to that month's start, or two bills could each charge the cap.
pub fn Scope.days_counted(self, items: [Item], limits: [Cap]) -> Period {
  month = @period.first.year_month()
  is_capped = items.any(item => {
    @bills(item)
      and item.date.year_month() == month
      and caps.in_force(limits, item.project) is not none
  })

  if is_capped { Period { ..@period, first: month.first_day() } } else { @period }
}

// Projects are in alphabetical order, and their days in order of date. Items from before the period
// get no row, but still use up their month's cap.
pub fn rows(items: [Item], scope: Scope, all: [Rate], limits: [Cap] = []) -> List<Row> {
  // It has a row for each item with time in its scope, and no other.
  claim is_permutation(result.map(row => row.item), items.filter(item => scope.bills(item)))

  // A client's bill has no row of another's.
  claim if scope.project is some(name) {
    every row in result { row.item.project.lower_ascii() == name.lower_ascii() }
  }

  in_turn = items.sorted_by(item => (item.date, item.project))
  capped(in_turn.map(item => priced(item, all)), limits)
    .filter(row => scope.bills(row.item))
    .sorted_by(row => (row.item.project.lower_ascii(), row.item.project, row.item.date))
}

pub data Total { minutes: Int, amount: Money? }

spec fn cents(row: Row) -> Int { row.amount?.units else 0 }

// A total that includes a row with no rate has no amount.
pub fn total_of(rows: [Row]) -> Total {
  claim result.minutes == rows.sum(row => row.item.minutes)
  claim (result.amount is none) == rows.any(row => row.amount is none)
  claim if result.amount is some(sum) { sum.units == rows.sum(row => cents(row)) }

  amounts = rows.filter_map(row => row.amount)
  Total {
    minutes: rows.sum(row => row.item.minutes),
    amount: if amounts.size == rows.size { amounts.sum(amount => amount) } else { none },
  }
}

// Bills for adjoining periods have just the rows of one bill for both, so their hours and amounts
// add up.
pub proof fn adjoining_bills_add_up(
  items: [Item],
  early: Period,
  late: Period,
  project: Text?,
  all: [Rate],
) {
  require time.days_between(early.first, early.last) >= 0,
    time.days_between(late.first, late.last) >= 0
  require time.days_between(early.last, late.first) == 1

  spec both = Period { first: early.first, last: late.last }
  claim if rows(items, Scope { period: early, project }, all) returns first
      and rows(items, Scope { period: late, project }, all) returns second
      and rows(items, Scope { period: both, project }, all) returns whole {
    is_permutation(whole, first + second)
      and whole.sum(row => row.item.minutes)
        == first.sum(row => row.item.minutes) + second.sum(row => row.item.minutes)
      and whole.sum(row => cents(row))
        == first.sum(row => cents(row)) + second.sum(row => cents(row))
  }

  spec due = items.filter(item => Scope { period: both, project }.bills(item))
  spec due_early = items.filter(item => Scope { period: early, project }.bills(item))
  spec due_late = items.filter(item => Scope { period: late, project }.bills(item))
  split_in_two(
    items,
    item => Scope { period: both, project }.bills(item),
    item => Scope { period: early, project }.bills(item),
    item => Scope { period: late, project }.bills(item),
  )
  if rows(items, Scope { period: early, project }, all) returns first
      and rows(items, Scope { period: late, project }, all) returns second
      and rows(items, Scope { period: both, project }, all) returns whole {
    permutation_map(due, due_early + due_late, item => priced(item, all))
    prove is_permutation(whole, (due_early + due_late).map(item => priced(item, all)))
    prove identical(
      (due_early + due_late).map(item => priced(item, all)),
      due_early.map(item => priced(item, all)) + due_late.map(item => priced(item, all)),
    )
    prove is_permutation(whole, first + second)
    permutation_sum(whole, first + second, row => row.item.minutes)
    permutation_sum(whole, first + second, row => cents(row))
  }
}

// Two filters that share out what a third one passes neither lose nor repeat an item.
proof fn split_in_two(
  items: [Item],
  either: fn(Item) -> Bool,
  one: fn(Item) -> Bool,
  other: fn(Item) -> Bool,
) {
  require every item in items {
    either(item) == (one(item) or other(item)) and not (one(item) and other(item))
  }

  claim is_permutation(items.filter(either), items.filter(one) + items.filter(other))

  permutation_partition(items.filter(either), one, other)
}
