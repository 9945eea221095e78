import ./activity { Verdict, Write }

fn judged(minute: Int, project: Str, verdict: Verdict = :hands_on) -> Judged {
  Judged { write: Write { at: Moment.from_ms(minute * 60_000), project, file: "f" }, verdict }
}

fn blocks_of(all: [Judged]) -> Text {
  found = blocks(owners(all, 0, 300, Pacing {}))
  found.map(block => "{block.start}-{block.end} {block.project}").join(", ")
}

test "a lone save stands for five minutes" { expect blocks_of([judged(60, "a")]) == "56-61 a" }

test "saves join up to the pause, and not beyond it" {
  expect blocks_of([judged(60, "a"), judged(90, "a")]) == "56-91 a"
  expect blocks_of([judged(60, "a"), judged(91, "a")]) == "56-61 a, 87-92 a"
}

test "the time between two projects goes to the later save" {
  saves = [judged(60, "a"), judged(70, "b"), judged(72, "a")]
  expect blocks_of(saves) == "56-61 a, 61-71 b, 71-73 a"
}

test "a minute with saves in two projects goes to the first" {
  expect blocks_of([judged(60, "b"), judged(60, "a")]) == "56-61 b"
}

test "an automatic write doesn't bridge two sessions or prolong one" {
  machine = Verdict.automatic(:steady)
  all = [judged(60, "a"), judged(80, "a", machine), judged(100, "a"), judged(110, "a", machine)]
  expect blocks_of(all) == "56-61 a, 96-101 a"
}

test "a session that crosses the day's edge is cut there" {
  expect blocks_of([judged(-10, "a"), judged(10, "a"), judged(290, "b"), judged(310, "b")])
    == "0-11 a, 286-300 b"
}

type Hall = opera | dome

test "matches a model that paints backward from each save" (saves: List<(u8, Hall)>) {
  var expected = List<Text?>.filled(300, none), previous: Int? = none
  for (minute, hall) in saves.sorted_by(save => save.0) {
    first = if previous is some(last) and minute - last <= 30 { last + 1 } else { Int(minute) - 4 }
    for i in max(first, 0)..=Int(minute) { expected[i] = hall.name }
    previous = Int(minute)
  }

  all = saves.map(((minute, hall)) => judged(minute, hall.name))
  expect owners(all, 0, 300, Pacing {}) == expected
}
