// Puts a bill's rows into words, for a client or for a spreadsheet.
import csv
import ./bill { BillRow, Scope }
import ./rates { Money }
import ./wording { hours }

fn money(amount: Money?) -> Text { amount?.text() else "" }

fn notes_of(row: BillRow) -> Text {
  var notes = copy row.item.notes
  if row.is_lowered { notes.push("monthly cap reached") }

  notes.join("; ")
}

fn columns(label: Str, time: Str, rate: Str, amount: Str, notes: Str = "") -> Text {
  line = "{label.pad_end(12)} {time.pad_start(8)} {rate.pad_start(10)} {amount.pad_start(14)}"
  "{"{line}  {notes}".trim_end()}\n"
}

fn row_line(row: BillRow) -> Text {
  time = hours(row.item.minutes)
  columns("  {row.item.date}", time, money(row.rate), money(row.amount), notes_of(row))
}

fn total_line(label: Str, rows: [BillRow]) -> Text {
  total = bill.total_of(rows)
  columns(label, hours(total.minutes), "", money(total.amount))
}

fn project_table(project: Str, rows: [BillRow]) -> Text {
  "{project}\n"
    + columns("  Date", "Hours", "Rate", "Amount")
    + rows.map(row => row_line(row)).join("")
    + total_line("  Total", rows)
}

pub fn plain(rows: [BillRow], scope: Scope) -> Text {
  heading = "Bill for {scope.period.first} to {scope.period.last}\n\n"
  if rows.is_empty() { return heading + "Nothing to bill.\n" }

  var parts = rows.group_by(row => row.item.project).map((name, own) => project_table(name, own))
  if scope.project is none { parts.push(total_line("All projects", rows)) }

  heading + parts.join("\n")
}

type Hundredths = Decimal(2)

fn decimal_hours(minutes: Size) -> Hundredths {
  Hundredths.from_ratio(minutes, 60, :half_up) else panic("a row has a day's minutes")
}

pub fn as_csv(rows: [BillRow]) -> Text {
  var text = "date,project,minutes,hours,rate,amount,notes\n"
  for row in rows {
    cells = [
      "{row.item.date}",
      row.item.project,
      "{row.item.minutes}",
      decimal_hours(row.item.minutes).text(),
      money(row.rate),
      money(row.amount),
      notes_of(row),
    ]
    csv.add_exact_row(edit text, cells, ',', :lf)
  }

  text
}
