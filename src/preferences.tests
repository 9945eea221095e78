test "the template gives the defaults" { expect parse(template) == Preferences {} }

test "each setting is read" {
  text =
    "pause 45\n lead-in\t10\r\nround 6\nnight 23:00-5:30\nautomatic Big Hall/out/\nhands-on *.wav"
  expect parse(text) == Preferences {
    pacing: Pacing { pause: 45, lead_in: 10 },
    step: 6,
    night: Hours { start: 1380, end: 330 },
    automatic: ["Big Hall/out/"],
    hands_on: ["*.wav"],
  }
}

test "a wrong setting is refused with its line" {
  line = each("round 0", "round 61", "pause", "pause x", "night 23:00", "automatic", "rond 5")
  expect parse("# first\n{line}") fails BadSetting { line_number: 2, .. }
}
