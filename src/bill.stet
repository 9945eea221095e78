// Prices the hours that her sheets give a period.
part proofs/bill

import time { Date, YearMonth }
import ./caps { Cap }
import ./period { Period }
import ./projects { bill_key, is_same_name }
import ./rates { Figure, Money, Rate }

// One project on one day of a sheet. `minutes` is its rounded time.
pub data Item { date: Date, project: Text, minutes: Size, notes: List<Text> = [] }

// A row with no rate has no amount. A lowered one is charged what was left of its project's cap.
pub data BillRow { item: Item, rate: Figure?, amount: Money?, is_lowered: Bool = false }

fn amount(minutes: Size, rate: Figure) -> Money {
  // It's the nearest cent, with a half rounding up.
  claim -60 < 2 * (60 * result.units - minutes * rate.units) <= 60

  Money.units((minutes * rate.units + 30) / 60)
}

fn priced(item: Item, all: [Rate]) -> BillRow {
  claim result.item == item and result.rate == rates.in_force(all, item.project, item.date)?.hourly
  claim result.amount == result.rate.map(rate => amount(item.minutes, rate))

  rate = rates.in_force(all, item.project, item.date)?.hourly
  BillRow { item, rate, amount: rate.map(hourly => amount(item.minutes, hourly)) }
}

// The rows that share a cap: those of one name, in any case, in one calendar month.
data Account { name: Text, month: YearMonth }

fn Item.account(self) -> Account {
  claim result.name == @project.lower_ascii()
  claim result.month.year == @date.year and result.month.month == @date.month

  Account { name: bill_key(@project), month: @date.year_month() }
}

fn BillRow.limited_to(self, left: Money) -> BillRow {
  if @amount is some(full) and full > left {
    BillRow { ..self, amount: left, is_lowered: true }
  } else {
    self
  }
}

spec fn cents(row: BillRow) -> Int { row.amount?.units else 0 }

// What the rows charge one account, in cents.
spec fn spent(rows: [BillRow], account: Account) -> Int {
  rows.sum(row => if row.item.account() == account { cents(row) } else { 0 })
}

// What a row is charged, if its account's earlier rows would come to `earlier` cents with no cap.
spec fn due(row: BillRow, earlier: Int, limits: [Cap]) -> BillRow {
  cap = caps.in_force(limits, row.item.project) else return row
  left = max(cap.units - max(earlier, 0), 0)
  if cents(row) > left {
    BillRow { ..row, amount: Money.units(left), is_lowered: true }
  } else {
    row
  }
}

// The rows use up their caps in the order that they're given.
fn capped(full: [BillRow], limits: [Cap]) -> List<BillRow> {
  proved require every row in full { cents(row) >= 0 }
  claim result.size == full.size
  claim every i in 0..full.size {
    result[i] == due(full[i], spent(full[..i], full[i].item.account()), limits)
  }

  claim every account: Account {
    if caps.in_force(limits, account.name) is some(cap) { spent(result, account) <= cap.units }
  }

  var used = Map<Account, Money>(), found = List<BillRow>()
  for done, row in full {
    invariant found.size == done
    invariant every i in 0..done {
      found[i] == due(full[i], spent(full[..i], full[i].item.account()), limits)
    }

    invariant every account: Account {
      if caps.in_force(limits, account.name) is some(cap) {
        spent(found, account) == (used.get(account)?.units else 0)
          and 0 <= spent(found, account) == min(spent(full[..done], account), cap.units)
      }
    }

    account = row.item.account()
    if caps.in_force(limits, account.name) is some(cap) {
      edit sum = used.get_or_insert(account, 0)
      charged = row.limited_to(cap - sum)
      sum += charged.amount else 0
      found.push(charged)
    } else {
      found.push(row)
    }
  }

  found
}

// A row for each item, whichever bill it's on. The caps are used in order of date, and then of
// name.
fn charged_rows(items: [Item], all: [Rate], limits: [Cap]) -> List<BillRow> {
  spec full = items.map(item => priced(item, all))
  claim is_permutation(result.map(row => row.item), items)
  claim every row in result { is_fair(row, priced(row.item, all), limits) }
  claim every account: Account {
    if caps.in_force(limits, account.name) is some(cap) { spent(result, account) <= cap.units }
  }

  claim if has_no_repeats(full) {
    is_permutation(result, full.map(row => due(row, spent_before(row, full), limits)))
  }

  in_turn = items.map(item => priced(item, all)).sorted_by(row => (row.item.date, row.item.project))
  found = capped(in_turn, limits)
  prove identical(found.map(row => row.item), in_turn.map(row => row.item))
  prove identical(full.map(row => row.item), items)
  proof permutation_map(in_turn, full, row => row.item)
  prove if has_no_repeats(full) {
    is_permutation(found, full.map(row => due(row, spent_before(row, full), limits)))
  } by {
    caps_go_by_date(full, in_turn, found, limits)
  }

  found
}

// A cap only lowers an amount, only in a project that it names, and never without saying so.
spec fn is_fair(row: BillRow, full: BillRow, limits: [Cap]) -> Bool {
  if not row.is_lowered { return row == full }

  row.item == full.item
    and row.rate == full.rate
    and row.amount is some(amount)
    and 0 <= amount.units < cents(full)
    and any cap in limits { cap.project.lower_ascii() == row.item.project.lower_ascii() }
}

// A sheet gives each name one figure for a day.
spec fn has_no_repeats(rows: [BillRow]) -> Bool {
  every later in 0..rows.size {
    every earlier in 0..later {
      rows[earlier].item.date != rows[later].item.date
        or rows[earlier].item.project != rows[later].item.project
    }
  }
}

spec fn comes_before(a: Item, b: Item) -> Bool {
  a.account() == b.account() and (a.date < b.date or (a.date == b.date and a.project < b.project))
}

spec fn spent_before(row: BillRow, rows: [BillRow]) -> Int {
  rows.sum(other => if comes_before(other.item, row.item) { cents(other) } else { 0 })
}

// What a bill is for. With no `project`, it's for all of them.
pub data Scope { period: Period, project: Text? = none }

pub fn Scope.bills(self, item: Item) -> Bool {
  claim result
    == (item.minutes > 0
      and time.days_between(@period.first, item.date) >= 0
      and time.days_between(item.date, @period.last) >= 0
      and (@project is none or @project?.lower_ascii() == item.project.lower_ascii()))

  item.minutes > 0
    and @period.has(item.date)
    and if @project is some(name) { is_same_name(name, item.project) } else { true }
}

// Whether these days have the item, and all that could use its cap before it.
spec fn counts_all_for(item: Item, days: Period, limits: [Cap]) -> Bool {
  days.has(item.date)
    and (caps.in_force(limits, item.project) is none
      or days.has(item.date.year_month().first_day()))
}

// The days whose hours decide the rows, given the period's own items. If a capped project has a row
// in its first month, they go back to that month's start, or two bills could each charge the cap.
pub fn Scope.days_counted(self, items: [Item], limits: [Cap]) -> Period {
  claim every item in items {
    if @bills(item) { counts_all_for(item, result, limits) }
  }

  month = @period.first.year_month()
  is_capped = items.any(item => {
    @bills(item)
      and item.date.year_month() == month
      and caps.in_force(limits, item.project) is not none
  })

  if is_capped { Period { ..@period, first: month.first_day() } } else { @period }
}

// Projects are in alphabetical order, and their days in order of date. Items from before the period
// get no row, but still use up their month's cap.
pub fn rows(items: [Item], scope: Scope, all: [Rate], limits: [Cap] = []) -> List<BillRow> {
  // It has a row for each item with time in its scope, and no other.
  claim is_permutation(result.map(row => row.item), items.filter(item => scope.bills(item)))

  claim if charged_rows(items, all, limits) returns charged {
    is_permutation(result, charged.filter(row => scope.bills(row.item)))
  }

  // A cap never raises an amount, or changes a row of a project that it doesn't name.
  claim every row in result {
    if priced(row.item, all) returns full { is_fair(row, full, limits) }
  }

  // No project is charged more than its cap for any one month.
  claim every account: Account {
    if caps.in_force(limits, account.name) is some(cap) { spent(result, account) <= cap.units }
  }

  // A client's bill has no row of another's.
  claim if scope.project is some(name) {
    every row in result { row.item.project.lower_ascii() == name.lower_ascii() }
  }

  every_row = charged_rows(items, all, limits)
  own = every_row.filter(row => scope.bills(row.item))
  prove every account: Account { spent(own, account) <= spent(every_row, account) } by {
    some_rows_spend_no_more(every_row, row => scope.bills(row.item), account)
  }

  found = own.sorted_by(row => (row.item.project.lower_ascii(), row.item.project, row.item.date))
  proof filters_agree(found, every_row, items, item => scope.bills(item))
  found
}

pub data Total { minutes: Int, amount: Money? }

// A total that includes a row with no rate has no amount.
pub fn total_of(rows: [BillRow]) -> Total {
  claim result.minutes == rows.sum(row => row.item.minutes)
  claim (result.amount is none) == rows.any(row => row.amount is none)
  claim if result.amount is some(sum) { sum.units == rows.sum(row => cents(row)) }

  amounts = rows.filter_map(row => row.amount)
  Total {
    minutes: rows.sum(row => row.item.minutes),
    amount: if amounts.size == rows.size { amounts.sum(amount => amount) } else { none },
  }
}
