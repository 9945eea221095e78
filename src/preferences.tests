test "the template gives the defaults" { expect parse(template) == Preferences {} }

test "the template shows how to give a rate" {
  expect parse(template.replace("#   rate", "rate")).rates().map(rate => rate.hourly.text())
    == ["100.00", "120.00", "135.50"]
}

test "the template shows how to give a cap" {
  expect parse(template.replace("#   cap", "cap")).caps() == [Cap { most: 5000, project: "Opera" }]
}

test "each setting is read" {
  text =
    "pause 45\n lead-in\t10\r\nround 6\nnight 23:00-5:30\nautomatic Big Hall/out/\nhands-on *.wav"
  expect parse(text) == Preferences {
    pacing: Pacing { pause: 45, lead_in: 10 },
    step: 6,
    night: Hours { start: 1380, end: 330 },
    automatic: ["Big Hall/out/"],
    hands_on: ["*.wav"],
  }
}

test "a wrong setting is refused with its line" {
  line = each(
    "round 0",
    "round 61",
    "pause",
    "pause x",
    "night 23:00",
    "automatic",
    "rond 5",
    "automatic # results",
    "pause 45 #minutes",
    "pause 45# minutes",
    "rate",
    "rate 120,50 Opera",
    "rate 120 from Opera",
    "cap",
    "cap 5000 # Opera",
    "cap Opera 5000",
  )
  expect parse("# first\n{line}") fails BadSetting { line_number: 2, .. }
}

test "a note changes nothing on any line, whatever it says" (note: Text) {
  setting = each(
    "pause 45",
    "lead-in 9",
    "round 6",
    "night 23:00-5:30",
    "automatic a #1/",
    "hands-on b#",
    "rate 9",
    "rate 9 A",
    "cap 9 A",
  )
  words = note.replace("\n", "")
  expect parse(setting + each(" # {words}", "\t#\t{words}", "  #", " #\r\n")) == parse(setting)
}
