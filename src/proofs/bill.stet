// Lemmas about a bill's rows.
part of bill

spec fn is_in_turn(rows: [BillRow]) -> Bool {
  every later in 0..rows.size {
    every earlier in 0..later {
      rows[earlier].item.date < rows[later].item.date
        or (rows[earlier].item.date == rows[later].item.date
          and rows[earlier].item.project <= rows[later].item.project)
    }
  }
}

// Once the rows are sorted, those above a row in its account are just those that come before it.
proof fn rows_above_come_before(rows: [BillRow], at: Int) {
  require is_in_turn(rows), has_no_repeats(rows), 0 <= at < rows.size
  claim spent(rows[..at], rows[at].item.account()) == spent_before(rows[at], rows)
}

proof fn caps_go_by_date(full: [BillRow], in_turn: [BillRow], found: [BillRow], limits: [Cap]) {
  require has_no_repeats(full), is_permutation(in_turn, full), is_in_turn(in_turn)
  require found.size == in_turn.size
  require every i in 0..found.size {
    found[i] == due(in_turn[i], spent(in_turn[..i], in_turn[i].item.account()), limits)
  }

  claim is_permutation(found, full.map(row => due(row, spent_before(row, full), limits)))

  prove every i in 0..found.size {
    found[i] == due(in_turn[i], spent_before(in_turn[i], full), limits)
  } by {
    rows_above_come_before(in_turn, i)
  }

  prove identical(found, in_turn.map(row => due(row, spent_before(row, full), limits)))

  permutation_map(in_turn, full, row => due(row, spent_before(row, full), limits))
}

proof fn some_rows_spend_no_more(rows: [BillRow], keep: fn(BillRow) -> Bool, account: Account) {
  require every row in rows { cents(row) >= 0 }
  claim spent(rows.filter(keep), account) <= spent(rows, account)
}

proof fn filters_agree(found: [BillRow], rows: [BillRow], items: [Item], keep: fn(Item) -> Bool) {
  require is_permutation(rows.map(row => row.item), items)
  require is_permutation(found, rows.filter(row => keep(row.item)))
  claim is_permutation(found.map(row => row.item), items.filter(keep))

  prove identical(
    rows.filter(row => keep(row.item)).map(row => row.item),
    rows.map(row => row.item).filter(keep),
  )
}

// A bill is the same as if every sheet had been read, so long as its counted days were. `own` has
// the items of the period's weeks.
pub proof fn unread_days_change_nothing(
  items: [Item],
  own: [Item],
  is_read: fn(Item) -> Bool,
  scope: Scope,
  all: [Rate],
  limits: [Cap],
) {
  require every item in items { priced(item, all) returns _ }
  require has_no_repeats(items.map(item => priced(item, all)))
  require every item in items {
    if scope.bills(item) { own.has(item) }
  }

  spec days = scope.days_counted(own, limits)

  require every item in items {
    if days.has(item.date) { is_read(item) }
  }

  claim if rows(items.filter(is_read), scope, all, limits) returns found
      and rows(items, scope, all, limits) returns whole {
    is_permutation(found, whole)
  }

  if rows(items.filter(is_read), scope, all, limits) returns found
      and rows(items, scope, all, limits) returns whole {
    spec full = items.map(item => priced(item, all))
    spec known = full.filter(row => is_read(row.item))
    prove identical(items.filter(is_read).map(item => priced(item, all)), known)
    prove every row in full {
      if scope.bills(row.item) { counts_all_for(row.item, days, limits) }
    }

    spec owed = full
      .filter(row => scope.bills(row.item))
      .map(row => due(row, spent_before(row, full), limits))
    spec owed_if_known = known
      .filter(row => scope.bills(row.item))
      .map(row => due(row, spent_before(row, known), limits))
    prove identical(owed_if_known, owed) by {
      same_rows_are_due(full, days, is_read, item => scope.bills(item), limits)
    }

    prove is_permutation(whole, owed) by { bills_by_date(items, scope, all, limits) }
    prove is_permutation(found, owed_if_known) by {
      bills_by_date(items.filter(is_read), scope, all, limits)
    }
  }
}

proof fn same_rows_are_due(
  full: [BillRow],
  days: Period,
  is_read: fn(Item) -> Bool,
  is_billed: fn(Item) -> Bool,
  limits: [Cap],
) {
  require every row in full {
    if is_billed(row.item) { counts_all_for(row.item, days, limits) }
  }

  require every row in full {
    if days.has(row.item.date) { is_read(row.item) }
  }

  spec known = full.filter(row => is_read(row.item))
  spec billed = full.filter(row => is_billed(row.item))
  claim identical(
    known.filter(row => is_billed(row.item)).map(row => due(row, spent_before(row, known), limits)),
    billed.map(row => due(row, spent_before(row, full), limits)),
  )

  filter_twice(full, row => is_read(row.item), row => is_billed(row.item))
  prove every row in billed {
    due(row, spent_before(row, known), limits) == due(row, spent_before(row, full), limits)
  } by {
    counted_days_suffice(row, full, days, is_read, limits)
  }
}

// Each row is charged what's left of its cap, after its account's rows of earlier days, and of the
// same day under a name whose bytes come first.
pub proof fn bills_by_date(items: [Item], scope: Scope, all: [Rate], limits: [Cap]) {
  spec full = items.map(item => priced(item, all))

  require has_no_repeats(full)

  claim if rows(items, scope, all, limits) returns found {
    is_permutation(
      found,
      full
        .filter(row => scope.bills(row.item))
        .map(row => due(row, spent_before(row, full), limits)),
    )
  }

  if rows(items, scope, all, limits) returns _ {
    spec owed = full.map(row => due(row, spent_before(row, full), limits))
    prove identical(
      owed.filter(row => scope.bills(row.item)),
      full
        .filter(row => scope.bills(row.item))
        .map(row => due(row, spent_before(row, full), limits)),
    )
  }
}

proof fn filter_twice(rows: [BillRow], wide: fn(BillRow) -> Bool, narrow: fn(BillRow) -> Bool) {
  require every row in rows { wide(row) or not narrow(row) }
  claim identical(rows.filter(wide).filter(narrow), rows.filter(narrow))
}

proof fn counted_days_suffice(
  row: BillRow,
  full: [BillRow],
  days: Period,
  is_read: fn(Item) -> Bool,
  limits: [Cap],
) {
  require counts_all_for(row.item, days, limits)
  require every other in full {
    if days.has(other.item.date) { is_read(other.item) }
  }

  claim caps.in_force(limits, row.item.project) is none
    or spent_before(row, full.filter(other => is_read(other.item))) == spent_before(row, full)

  if caps.in_force(limits, row.item.project) is not none {
    prove every other in full {
      if comes_before(other.item, row.item) { is_read(other.item) }
    } by {
      time.epoch_day_is_monotonic(row.item.date, other.item.date)
      time.epoch_day_is_monotonic(other.item.date, row.item.date.year_month().first_day())
    }
  }
}

// Bills for adjoining periods have just the rows of one bill for both, so their hours and amounts
// add up.
pub proof fn adjoining_bills_add_up(
  items: [Item],
  early: Period,
  late: Period,
  project: Text?,
  all: [Rate],
  limits: [Cap],
) {
  require time.days_between(early.first, early.last) >= 0,
    time.days_between(late.first, late.last) >= 0
  require time.days_between(early.last, late.first) == 1

  spec both = Period { first: early.first, last: late.last }
  claim if rows(items, Scope { period: early, project }, all, limits) returns first
      and rows(items, Scope { period: late, project }, all, limits) returns second
      and rows(items, Scope { period: both, project }, all, limits) returns whole {
    is_permutation(whole, first + second)
      and whole.sum(row => row.item.minutes)
        == first.sum(row => row.item.minutes) + second.sum(row => row.item.minutes)
      and whole.sum(row => cents(row))
        == first.sum(row => cents(row)) + second.sum(row => cents(row))
  }

  if rows(items, Scope { period: early, project }, all, limits) returns first
      and rows(items, Scope { period: late, project }, all, limits) returns second
      and rows(items, Scope { period: both, project }, all, limits) returns whole {
    prove is_permutation(whole, first + second)
    permutation_sum(whole, first + second, row => row.item.minutes)
    permutation_sum(whole, first + second, row => cents(row))
  }
}
