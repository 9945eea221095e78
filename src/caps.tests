test "a cap's amount and name are read as a rate's are" {
  expect Cap.parse("0 Opera") == Cap { most: 0, project: "Opera" }
  expect Cap.parse("999999.99 Big \t Hall") == Cap { most: 999_999.99, project: "Big Hall" }
  expect Cap.parse("235.5 Hall #2") == Cap { most: 235.50, project: "Hall 2" }
}

test "a malformed amount is refused" {
  amount = each("", "1000000", "9".repeat(30), "-1", "+1", "1e2", "1.000", ".5", "5.", "5,000")
  expect Cap.parse("{amount} Opera") is none
}

test "a cap needs a name that doesn't begin with the word from" {
  name = each("", "##", "from", "from Oslo", "from 2027-02-01 Opera", "#from Oslo")
  expect Cap.parse("5000 {name}") is none
  for allowed in ["fromagerie", "Hall from 1900", "From Oslo"] {
    expect Cap.parse("5000 {allowed}")?.project == allowed
  }
}

test "no line crashes the reader" (start: Bool, text: Text) {
  _ = Cap.parse(if start { "1 {text}" } else { text })
}

test "the lower line counts, in any case of ASCII letters" {
  all = [
    Cap { most: 1, project: "Opera" },
    Cap { most: 3, project: "opera" },
    Cap { most: 2, project: "OPERA" },
    Cap { most: 4, project: "Opéra" },
  ]
  expect in_force(all, "Opera") == 2.00 and in_force(all, "opéra") == 4.00
  expect in_force(all, each("OPÉRA", "Opera House", "")) is none
}
