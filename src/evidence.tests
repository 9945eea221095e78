import zone { Zone }
import ./activity { Verdict }
import ./samples { date, monday_at, writes }

fn monday() -> Day { Day.of(date("2027-01-04"), Zone.new_utc()) }

fn judged_as(verdict: Verdict, all: [Write]) -> List<Judged> {
  all.map(write => Judged { write, verdict })
}

fn morning() -> List<Judged> {
  all = judged_as(:hands_on, writes("a", "report", "09:00", List.filled_by(10, i => i * 60)))
    + judged_as(:hands_on, writes("a", "two\nlines", "09:02", [1, 2]))
    + judged_as(:hands_on, writes("b", "other", "09:03", [1]))
    + judged_as(:automatic(:numbered), writes("a", "step#", "09:01", [1, 600, 9000]))
  all.sorted_by(each => each.write.at)
}

test "a block lists its own project's hands-on saves" {
  expect saves_in(Block { start: 536, end: 550, project: "a" }, morning(), monday()) == [
    "0:14 with 12 saves",
    "  report at 09:00 09:01 09:02 09:03 09:04 09:05 09:06 ... 09:09 (10 saves)",
    "  two\u{fffd}lines at 09:02",
  ]
}

test "a block that's cut off from its save names that save" {
  expect save_after(Block { start: 536, end: 540, project: "a" }, morning(), monday())
    == "  leading up to report at 09:00"
  expect save_after(Block { start: 536, end: 541, project: "a" }, morning(), monday()) is none

  late = judged_as(:hands_on, writes("a", "report", "23:59", [120]))
  expect save_after(Block { start: 1437, end: 1440, project: "a" }, late, monday())
    == "  leading up to report after midnight"
}

test "automatic activity has a line for each stretch" {
  expect discounted(morning(), monday()) == [
    "09:01 to 09:11 a: a numbered series of files (step0 and 1 more)",
    "11:31 a: a numbered series of files (step2)",
  ]
}

test "notices of the same minute share a line" {
  notices = ["b", "a"].map(project => Notice { at: monday_at("08:30"), project, event: :started })
  expect watch_notices(notices, monday()) == ["08:30 started watching a, b"]
}

test "a folder's path can't start a line of the draft" {
  folders: List<Text> = ["x\n09:00-17:00 b/a", "y/a"]
  notice = Notice { at: monday_at("08:30"), project: "a", event: :namesakes, folders }
  expect watch_notices([notice], monday())[0].ends_with(" a (x\u{fffd}09:00-17:00 b/a, y/a)")
}
