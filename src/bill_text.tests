import ./bill { Item }
import ./caps { Cap }
import ./period { Period }
import ./rates { Rate }
import ./samples { date }

fn january(project: Text? = none) -> Scope {
  Scope { period: Period { first: date("2027-01-01"), last: date("2027-01-31") }, project }
}

fn rows_for(scope: Scope, limits: [Cap] = []) -> List<BillRow> {
  items = [
    Item { date: date("2027-01-04"), project: "Opera", minutes: 50, notes: ["visit", "=call"] },
    Item { date: date("2027-01-04"), project: "Hall, big", minutes: 1, notes: [`the "box"`] },
    Item { date: date("2027-01-05"), project: "Opera", minutes: 1500 },
  ]
  bill.rows(items, scope, [Rate { hourly: 999_999.99, project: "Opera" }], limits)
}

test "each project has its days and its total" {
  expect plain(rows_for(january()), january()) == """
    Bill for 2027-01-01 to 2027-01-31

    Hall, big
      Date          Hours       Rate         Amount
      2027-01-04     0:01                            the "box"
      Total          0:01

    Opera
      Date          Hours       Rate         Amount
      2027-01-04     0:50  999999.99      833333.33  visit; =call
      2027-01-05    25:00  999999.99    24999999.75
      Total         25:50               25833333.08

    All projects    25:51

    """
}

test "a bill for one project ends with its own total" {
  text = plain(rows_for(january("opera")), january("opera"))
  expect text.ends_with("25833333.08\n") and not text.contains("Hall")
}

test "a bill with no rows says so" {
  expect plain([], january()) == "Bill for 2027-01-01 to 2027-01-31\n\nNothing to bill.\n"
  expect as_csv([]) == "date,project,minutes,hours,rate,amount,notes\n"
}

test "only a field with a comma or a quote is quoted" {
  expect as_csv(rows_for(january())).lines()[1..] == [
    `2027-01-04,"Hall, big",1,0.02,,,"the ""box"""`,
    "2027-01-04,Opera,50,0.83,999999.99,833333.33,visit; =call",
    "2027-01-05,Opera,1500,25.00,999999.99,24999999.75,",
  ]
}

test "a lowered row says so in its last note" {
  expect as_csv(rows_for(january(), [Cap { most: 10, project: "Opera" }])).lines()[2..] == [
    "2027-01-04,Opera,50,0.83,999999.99,10.00,visit; =call; monthly cap reached",
    "2027-01-05,Opera,1500,25.00,999999.99,0.00,monthly cap reached",
  ]
}
