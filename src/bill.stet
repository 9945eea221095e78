// Prices the hours that her sheets give a period.
import time { Date }
import ./period { Period }
import ./rates { Hourly, Money, Rate, is_same_name }

// One project on one day of a sheet. `minutes` is its rounded time.
pub data Item { date: Date, project: Text, minutes: Size, notes: List<Text> = [] }

// A row with no rate has no amount.
pub data Row { item: Item, rate: Hourly?, amount: Money? }

fn amount(minutes: Size, rate: Hourly) -> Money {
  // It's the nearest cent, with a half rounding up.
  claim -60 < 2 * (60 * result.units - minutes * rate.units) <= 60

  Money.units((minutes * rate.units + 30) / 60)
}

fn priced(item: Item, all: [Rate]) -> Row {
  claim result.item == item and result.rate == rates.in_force(all, item.project, item.date)?.hourly
  claim result.amount == result.rate.map(rate => amount(item.minutes, rate))

  rate = rates.in_force(all, item.project, item.date)?.hourly
  Row { item, rate, amount: rate.map(hourly => amount(item.minutes, hourly)) }
}

// What a bill is for. With no `project`, it's for all of them.
pub data Scope { period: Period, project: Text? = none }

pub fn Scope.bills(self, item: Item) -> Bool {
  item.minutes > 0
    and @period.has(item.date)
    and if @project is some(name) { is_same_name(name, item.project) } else { true }
}

// Projects are in alphabetical order, and their days in order of date.
pub fn rows(items: [Item], scope: Scope, all: [Rate]) -> List<Row> {
  items
    .filter(item => scope.bills(item))
    .map(item => priced(item, all))
    .sorted_by(row => (row.item.project.lower_ascii(), row.item.project, row.item.date))
}

pub data Total { minutes: Int, amount: Money? }

// A total that includes a row with no rate has no amount.
pub fn total_of(rows: [Row]) -> Total {
  amounts = rows.filter_map(row => row.amount)
  Total {
    minutes: rows.sum(row => row.item.minutes),
    amount: if amounts.size == rows.size { amounts.sum(amount => amount) } else { none },
  }
}
