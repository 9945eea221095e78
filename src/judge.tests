import random
import ./samples { her_hour, pdfs, results, uneven, writes }

fn verdicts(all: [Write], settings: Str = "") -> Text {
  judged = judge_until_settled(all, preferences.parse(settings), Zone.new_utc())
  var names = judged.map(each => if each.verdict is :automatic(why) { why.name } else { "hers" })
  names.dedup()
  names.join(" ")
}

fn traced(file: Str, trace: Trace) -> List<Write> {
  [Write { ..writes("a", file, "09:00", [0])[0], trace }]
}

test "an unpacked download is a burst, and a save that writes a few files isn't" {
  expect verdicts(pdfs("a", 8, "09:00", 0)) == "burst"
  expect verdicts(pdfs("a", 7, "09:00", 0)) == "hers"
  expect verdicts(writes("a", "photo#.jpg", "09:00", List.filled(50, 0))) == "burst"
}

test "a slow sync is a burst too, and the saves around it still count" {
  saves = writes("a", "report.odt", "08:59", [0, 300])
  expect verdicts(pdfs("a", 12, "09:00", 9) + saves) == "hers burst hers"
}

test "a burst in one project leaves a save in another alone" {
  expect verdicts(pdfs("a", 9, "09:00", 2) + writes("b", "x", "09:00", [5])) == "burst hers burst"
}

test "what the system showed about a copy decides, whatever the patterns say" {
  trace = each(Trace.old_date, Trace.with_folder, Trace.delivered)
  expect verdicts(traced("seat.wav", trace), each("", "hands-on *.wav")) == trace.name
}

test "a file that's held open is automatic unless she says that it's hers" {
  expect verdicts(traced("take.aup3", :left_open)) == "left_open"
  expect verdicts(traced("take.aup3", :left_open), "hands-on *.AUP3") == "hers"
}

test "a pattern may name one project's folder" {
  expect verdicts(traced("out/x", :saved), "automatic a/out/") == "pattern"
  expect verdicts(traced("out/x", :saved), "automatic b/out/") == "hers"
}

test "a # that starts no note is part of a pattern" {
  file = each("take #2.wav", "take# 2.wav", "#2.wav")
  saved = [Write { ..traced("x", :saved)[0], file }]
  expect verdicts(saved, "automatic {file}") == "pattern"
  expect verdicts(saved + traced("take", :saved), "automatic {file}") == "pattern hers"
}

type Piece = letter | hash | space | tab

test "a pattern names the file that it spells, up to its note" (first: Piece, rest: List<Piece>) {
  spelled = ([first] + rest).map(piece => ["x", "#", " ", "\t"][Int(piece)]).join("")

  // With a space at each end and no tabs, a note always begins with the same three characters.
  before_note = " {spelled} ".replace("\t", " ").cut_text(" # ").0.size
  file = spelled.first_bytes(before_note).trim()
  setting = each("automatic", "hands-on")
  if file == "" {
    expect preferences.parse("{setting} {spelled}") fails preferences.BadSetting { .. }
  } else {
    saved = [Write { ..traced("x", :left_open)[0], file }]
    expected = if setting == "automatic" { "pattern" } else { "hers" }
    expect verdicts(saved, "{setting} {spelled}") == expected
    expect verdicts(traced("y", :left_open), "{setting} {spelled}") == "left_open"
  }
}

// Eight files, `pace` seconds apart from 10:00. Some, from position `first`, are a run's.
fn burst_with_steps(first: Size, steps: Size, pace: Int) -> List<Write> {
  files = pdfs("a", 8, "10:00", pace)
  List.filled_by(8, i => {
    if first <= i < first + steps { Write { ..files[i], file: "step_0{i}.dat" } } else { files[i] }
  })
}

test "a burst is still one when some of its files turn out to begin a run" {
  steps = each(1..=4)
  (burst, pause) = (burst_with_steps(each(0..=8 - steps), steps, each(0, 1, 10)), each(3, 120))
  run = writes("a", "step_#.dat", "10:01:13", List.filled_by(40, i => i * pause))
  expect verdicts(burst) == "burst"
  expect not verdicts(burst + run).contains("hers")
}

test "a save of up to three files is hers, whatever a run writes beside it" {
  run = writes("a", "step_#.dat", "09:00", List.filled_by(600, i => i * 3))
  expect verdicts(run + pdfs("a", 3, "09:05:01", 0)) == "numbered hers numbered"
  expect verdicts(run + pdfs("a", 4, "09:05:01", 0)) == "numbered shared_burst numbered"
}

test "a busy log doesn't make a burst of her saves, or join them into one" {
  log = writes("a", "log", "09:00", List.filled_by(900, i => i * 5))
  expect not verdicts(log + pdfs("a", 6, "09:05:01", 0)).contains("burst")
  expect not verdicts(log + pdfs("a", 20, "09:05:01", 60)).contains("burst")
}

test "results that share a burst with a run still carry their like through the night" {
  named = List.filled_by(4, i => results("{Char(u8(97 + i))}/*.wav")).flat_map(each => each)
  run = writes("Opera", "step_#.dat", "23:30", List.filled_by(1800, i => i * 3))
  expect not verdicts(named + run).contains("hers")
}

test "a timer is found, though a sync rewrites its file between two steps" {
  timer = writes("a", "out", "09:00", [0, 600, 1200, 1800, 2400])
  sync = pdfs("a", 8, "09:15", 0) + writes("a", "out", "09:15", [0])
  expect verdicts(timer + sync) == "steady burst steady"
}

test "a save beside a busy simulation counts" {
  (step, reason) = each((1, "tireless"), (3, "numbered"))
  run = writes("a", "step_#.dat", "09:00", List.filled_by(600, i => i * step))
  expect verdicts(run + writes("a", "report.odt", "09:05", [0])) == "{reason} hers {reason}"
}

test "the save that launches a run counts, and the run's summary doesn't" {
  run = writes("a", "out", "18:00", [0, 600, 1200, 1800, 2400])
  all = writes("a", "model.par", "17:59:55", [0]) + run + writes("a", "summary", "18:40:20", [0])
  expect verdicts(all) == "hers steady end_of_run"
}

test "work may run on into the night, but can't start there" {
  expect verdicts(writes("a", "report.odt", "23:40", [0, 1500, 2000, 3700])) == "hers"
  expect verdicts(writes("a", "result", "03:12", [0, 100])) == "night"
  expect verdicts(writes("a", "result", "03:12", [0, 100]), "night 00:00-00:00") == "hers"
}

test "an automatic write doesn't lead a session into the night" {
  copied = Write { ..writes("a", "x", "23:55", [0])[0], trace: :old_date }
  expect verdicts([copied] + writes("a", "y", "23:55", [600])) == "old_date night"
}

test "every write gets one verdict, whatever order they come in" (seed: u8) {
  all = writes("a", "s#", "20:00", uneven(30, 1, 900, seed))
    + writes("b", "r", "20:00:00.5", uneven(30, 1, 900, Int(seed) + 1))
  judged = judge_until_settled(all, Preferences {}, Zone.new_utc())
  expect judged.map(each => each.write) == all.sorted_by(write => write.at)
  expect judge_until_settled(all.reversed(), Preferences {}, Zone.new_utc()) == judged
}

// Nine letters and digits, sometimes with a slash or a dot among them.
fn random_name(edit rng: random.Rng) -> Text {
  var name = ""
  for i in 0..9 {
    if i == 4 { name.add(["", "/", "."][rng.below(3)]) }
    name.add(rng.below(36).to_radix(36, 1))
  }

  name
}

// The seconds between two results.
type Pause = Int where 20 <= it <= 3600

// The minutes from 17:01 to the first result, which comes by midnight.
type Delay = Int where 0 <= it < 7 * 60

test "output that goes on all night is never hers, whatever it's called" (
  a: Pause,
  b: Pause,
  delay: Delay,
  seed: u16,
) {
  var rng = random.new(seed), output = List<Write>(), second = delay * 60
  endings = [[".wav", ".WAV", ".Wav"], [".7z", ".tar.7z", ".7Z"], ["/out", "/log", ".d/ir"]]
  alike = endings[rng.below(3)]
  while second < 14 * 3600 {
    output.append(writes("Opera", random_name(edit rng) + alike[rng.below(3)], "17:01", [second]))
    second += rng.between(min(a, b), max(a, b))
  }

  judged = judge_until_settled(her_hour() + output, Preferences {}, Zone.new_utc())
  hers = judged.filter(each => each.verdict is :hands_on).map(each => each.write)
  expect hers.size == her_hour().size and hers == her_hour()
}

test "her saves count beside output that she has named, whatever its names and pace" (seed: u32) {
  var rng = random.new(seed), output = List<Write>()
  (name, pace) = (["*.wav", "step#.dat", "log"][rng.below(3)], rng.between(1, 15))
  for i, second in uneven(1200 / pace, pace, pace + 3, seed) {
    letters = List.filled_by(6, _ => "{Char(u8(97 + rng.below(26)))}").join("")
    file = name.replace("*", letters).replace("#", "{i}")
    output.append(writes("a", "out/{file}", "09:00", [second]))
  }

  saves = pdfs("a", rng.between(1, 3), "09:02", rng.below(3)) + writes("a", "r", "09:09", [0, 333])
  judged =
    judge_until_settled(output + saves, preferences.parse("automatic a/out/"), Zone.new_utc())
  expect saves_among(judged) == saves
}

test "files that she has named still make a burst with the rest of a download or a slow sync" {
  (pace, trace) = each((1, Trace.saved), (9, Trace.old_date))
  named = pdfs("a", 12, "09:00", pace).map(write => Write { ..write, trace })
  all = named + writes("a", "plan.dwg", "09:00:05", [0])
  expect not verdicts(all, "automatic *.pdf").contains("hers")
}

// The verdict on one more write in Opera, `second` seconds after the last of `all`.
fn verdict_after(all: [Write], file: Str, second: Int, settings: Str = "") -> Verdict {
  write = Write { at: all[all.size - 1].at + 1s * second, project: "Opera", file }
  judged = judge_until_settled(all + [write], preferences.parse(settings), Zone.new_utc())
  judged.first_where(each => each.write == write)?.verdict else panic("it has a verdict")
}

test "a night's output takes in other writes from ten seconds before its end to a minute after" {
  expect verdict_after(results(), "summary.txt", each(-10, 60)) == :automatic(:end_of_run)
  expect verdict_after(results(), "summary.txt", each(-11, 61)) == :hands_on
  expect verdict_after(results(), "summary.txt", 0, "hands-on *.txt") == :hands_on
}

test "a night's output takes in her file with the same ending, until a pause of over an hour" {
  expect verdict_after(results(), "measured.WAV", 3600) == :automatic(:overnight)
  expect verdict_after(results(), "measured.WAV", 3601) == :hands_on
  expect verdict_after(results(), "measured.WAV", 300, "hands-on measured.*") == :hands_on
}

test "a night's output doesn't lead another write into the night" {
  expect verdict_after(results(), "log.txt", -5 * 3600) == :automatic(:night)
}

test "output that begins at night is listed as all-night, and its summary keeps its reason" {
  expect verdicts(results()[20..33]) == "overnight"
  expect verdict_after(results()[20..33], "summary.txt", 30) == :automatic(:night)
}

test "output that misses four hours of the night passes for hers" {
  expect verdicts(results()[..32]) == "hers"
  expect verdicts(results(), "night 00:00-00:00") == "hers"
  expect verdicts(results(), "night 00:00-04:00") == "hers"
}

test "writes that another sign has found don't carry named results through the night" {
  expect verdicts(results()[..15] + results("rays/step_#.wav")[15..]) == "hers numbered"
}

// A slow model of the rule for endings, in UTC with the default night.
fn model_ending(file: Str) -> Text {
  name = file.split('/').list().last() else panic("a path has a part")
  parts = name.split('.').list()
  if parts.size == 1 { "no dot" } else { ".{parts[parts.size - 1].lower_ascii()}" }
}

fn is_before_six(write: Write) -> Bool { write.at.ms().floor_mod(86_400_000) < 6 * 3_600_000 }

// The writes that can be reached from `write`, by steps of at most an hour. `open` is in order.
fn model_stretch(write: Write, open: [Write]) -> List<Write> {
  key = model_ending(write.file)
  alike = open.filter(each => each.project == write.project and model_ending(each.file) == key)
  var first = write.at, last = write.at
  for each in reverse alike {
    if first - 1h <= each.at < first { first = each.at }
  }

  for each in alike {
    if last < each.at <= last + 1h { last = each.at }
  }

  alike.filter(each => first <= each.at <= last)
}

// `before` has the verdicts of all the other signs.
fn model(before: [Judged], is_named_hers: fn(Write) -> Bool) -> List<Judged> {
  open = before
    .filter(each => each.verdict is :hands_on | :automatic(:night))
    .map(each => each.write)
    .filter(write => not is_named_hers(write))
  var overnight = List<Write>(), ends = List<Write>()
  for write in open {
    stretch = model_stretch(write, open)
    at_night = stretch.filter(each => is_before_six(each))
    if at_night.any(each => each.at - at_night[0].at >= 4h) {
      overnight.push(write)
      ends.push_unique(stretch[stretch.size - 1])
    }
  }

  var after = List<Judged>()
  for Judged { write, verdict } in before {
    is_at_an_end = ends.any(end => end.project == write.project and -10s <= write.at - end.at <= 1m)
    is_in_session =
      after.any(each => each.verdict is :hands_on and write.minute() - each.write.minute() <= 30)
    after.push(Judged {
      write,
      verdict: if overnight.has(write) {
        :automatic(:overnight)
      } else if verdict is not :hands_on {
        verdict
      } else if is_at_an_end and not is_named_hers(write) {
        :automatic(:end_of_run)
      } else if is_before_six(write) and not is_in_session {
        :automatic(:night)
      } else {
        :hands_on
      },
    })
  }

  after
}

// A few streams of writes through one night, whose times often meet at the edges of the rules.
fn busy_night(seed: Int) -> List<Write> {
  var rng = random.new(seed), all = List<Write>()
  names = ["*.wav", "*.WAV", "a.b/*", "*.", "*.odt", "step#.wav", "mine*.wav", "auto*.wav"]
  odd_traces = [Trace.old_date, Trace.left_open]
  for _ in 0..rng.between(2, 6) {
    (project, name) = (["a", "a", "b"][rng.below(3)], names[rng.below(names.size)])
    var second = rng.below(24) * 1200 + [0, 0, -11, -10, 60, 61][rng.below(6)]
    for i in 0..rng.between(1, 30) {
      file = name.replace("*", random_name(edit rng).replace("/", "")).replace("#", "{i}")
      trace: Trace = if rng.chance(0.03) { odd_traces[rng.below(2)] } else { :saved }
      all.push(Write { ..writes(project, file, "19:00", [second])[0], trace })
      second += if rng.chance(0.02) { 3601 } else { 1200 * rng.between(1, 3) }
    }
  }

  all
}

test "the rule for endings agrees with a slow model, and changes no other verdict" (seed: u32) {
  (all, place) = (busy_night(seed), Zone.new_utc())
  chosen = preferences.parse("hands-on mine*\nautomatic auto*")
  in_order = all.sorted_by(write => write.at)
  first = judge_by_project_and_night(in_order, chosen, place)
  before = List.filled_by(all.size, i => Judged { write: in_order[i], verdict: first[i] })
  expect judge_until_settled(all, chosen, place)
    == model(before, write => write.file.starts_with("mine"))
}

// A few streams of writes through a morning, with few names, so that they often meet.
fn busy_morning(edit rng: random.Rng, streams: Int) -> List<Write> {
  var all = List<Write>()
  for _ in 0..streams {
    name = ["out", "step#.dat", "*.pdf", "report"][rng.below(4)]
    (pace, jitter) = [(0, 2), (5, 5), (120, 0), (100, 20), (60, 900)][rng.below(5)]
    var second = rng.below(4) * 120 + rng.below(12)
    for i in 0..rng.between(1, 12) {
      file = name.replace("*", "{Char(u8(97 + i))}").replace("#", "{i}")
      all.append(writes("a", file, "09:00", [second]))
      second += pace + rng.between(0, jitter)
    }
  }

  all
}

test "copies never hide a run that shows without them" (seed: u32) {
  var rng = random.new(seed)
  all = in_time_order(busy_morning(edit rng, 3))
  copies = busy_morning(edit rng, 1).map(write => Write { ..write, trace: :old_date })
  in_run = runs.find(all, _ => false).reasons
  after = judge_until_settled(all + copies, Preferences {}, Zone.new_utc())
  for i, each in after.filter(each => each.write.trace is :saved) {
    expect in_run[i] is none or each.verdict is not :hands_on
  }
}

// A slow model of the rule for bursts across projects. This counts the different files that can be
// reached from `write`, by steps of at most ten seconds. `among` is in order.
fn model_files_around(write: Write, among: [Write]) -> Int {
  var first = write.at, last = write.at, files = List<(Text, Text)>()
  for each in reverse among {
    if first - 10s <= each.at < first { first = each.at }
  }

  for each in among {
    if last < each.at <= last + 10s { last = each.at }
    if first <= each.at <= last { files.push_unique((each.project, each.file)) }
  }

  files.size
}

// It's hers, but in a run or a burst of its own project.
fn model_is_found_alone(write: Write, mine: [Write]) -> Bool {
  own = mine.filter(each => each.project == write.project)
  reasons = runs.find(own, at => is_before_six(Write { ..write, at })).reasons
  reasons[own.find(write) else panic("it's hers")] is not none
    or model_files_around(write, own) >= 8
}

fn model_bursts(mine: [Write]) -> List<Write> {
  alone = mine.filter(write => model_is_found_alone(write, mine))
  mine.filter(write => {
    counted = mine.filter(each => each.project == write.project or not alone.has(each))
    model_files_around(write, counted) >= 8
  })
}

// The other signs go on until they find no more, and only then is a burst across projects sought.
fn model_across(
  all: [Write],
  chosen: Preferences,
  is_named_hers: fn(Write) -> Bool,
) -> List<Judged> {
  var judged = in_time_order(all).map(write => Judged { write, verdict: :hands_on })
  loop {
    mine = saves_among(judged)
    var found = judge_with_endings(mine, chosen, Zone.new_utc())
    if not found.any(verdict => verdict is :automatic(_)) {
      bursts = model_bursts(mine).filter(write => not is_named_hers(write))
      found = mine.map(write => if bursts.has(write) { :automatic(:burst) } else { :hands_on })
    }

    if not found.any(verdict => verdict is :automatic(_)) { return judged }
    revise(edit judged, found)
  }
}

// A few streams of writes in three projects around midnight, which often meet or just miss.
fn busy_projects(seed: Int) -> List<Write> {
  var rng = random.new(seed), all = List<Write>()
  for _ in 0..rng.between(2, 7) {
    project = ["a", "b", "c"][rng.below(3)]
    name = ["*.pdf", "*.pdf", "mine_*", "mine#", "mine", "step#", "out"][rng.below(7)]
    (start, pace) = ([0, 0, 10, 11, 20, 600][rng.below(6)], [0, 0, 1, 10, 11, 120][rng.below(6)])
    for i in 0..rng.between(1, 9) {
      file = name.replace("*", "{Char(u8(97 + i))}").replace("#", "{i}")
      trace: Trace = if rng.chance(0.05) { :old_date } else { :saved }
      all.push(Write { ..writes(project, file, "23:58", [start + i * pace])[0], trace })
    }
  }

  all
}

test "the rule for bursts across projects agrees with a slow model" (seed: u32) {
  (all, chosen) = (busy_projects(seed), preferences.parse("hands-on mine*"))
  expect judge_until_settled(all, chosen, Zone.new_utc())
    == model_across(all, chosen, write => write.file.starts_with("mine"))
}

test "a sync of eight files or more is never hers, however it's shared among projects" (seed: u32) {
  var rng = random.new(seed), sync = List<Write>()
  var files = ["Opera", "b", "c", "d"].flat_map(project => pdfs(project, 7, "17:20"))
  rng.shuffle(edit files)
  for i, second in uneven(Size(rng.between(8, 28)), 0, 10, seed) {
    sync.push(Write { ..files[i], at: files[i].at + 1s * second })
  }

  expect saves_among(judge_until_settled(her_hour() + sync, Preferences {}, Zone.new_utc()))
    == her_hour()
}

test "a burst or a run in one project never takes in her save in another" (seed: u32) {
  var rng = random.new(seed)
  pace = rng.between(0, 10)
  output = [
    pdfs("a", Size(rng.between(8, 26)), "09:00", pace),
    writes("a", "step#.pdf", "09:00", List.filled_by(90, i => i * pace)),
    writes("a", "log", "09:00", List.filled_by(400, i => i * max(pace, 1))),
  ][rng.below(3)]
  saves = pdfs("b", Size(rng.between(1, 7)), "09:00:{rng.below(60).zero_pad(2)}", rng.below(11))
  chosen = preferences.parse(each("", "hands-on a/", "automatic a/"))
  judged = judge_until_settled(output + saves, chosen, Zone.new_utc())
  expect saves_among(judged).filter(save => save.project == "b") == saves
}

test "files named as hands-on count toward a burst across projects, but stay hers" {
  all = pdfs("a", 7, "09:00") + pdfs("b", 1, "09:00")
  expect verdicts(all, "hands-on a/") == "hers burst"
  expect verdicts(all[1..], "hands-on a/") == "hers"
}

test "a burst across projects doesn't lead a session into the night" {
  all = pdfs("a", 4, "23:55") + pdfs("b", 4, "23:55") + writes("a", "r", "23:55", [600])
  expect verdicts(all) == "burst night"
}

test "a few synced files beside a burst in another project pass for hers" {
  expect verdicts(pdfs("a", 8, "09:00") + pdfs("b", 7, "09:00")) == "burst hers"
}

test "an unbroken day that touches two nights passes for all-night output" {
  day = List.filled_by(21, i => writes("a", "{Char(u8(97 + i))}.odt", "06:50", [i * 2787])[0])
  expect verdicts(day, "night 22:00-07:00") == "overnight"
  expect verdicts(day) == "hers"
}

// These are the exceptions that NOTES.md lists.
test "a save is given back if what it was taken for turns out to be a run beside it" {
  run = writes("a", "step_#.dat", "09:00", List.filled_by(600, i => i * 3))
  save = writes("a", "report.odt", "09:00:10", [0])
  expect verdicts(run[..7] + save) == "burst"
  expect verdicts(run + save) == "numbered hers numbered"

  later = writes("a", "report.odt", "09:05:30", [0])
  expect verdicts(run[..100] + later) == "numbered end_of_run"
  expect verdicts(run + later) == "numbered hers numbered"
}

test "a night's output passes for hers if a burst takes in the result that made four hours" {
  sync = pdfs("a", 8, "04:00", 0).map(write => {
    Write { ..write, at: write.at + 24h, project: "Opera", trace: :delivered }
  })

  expect verdicts(results()[..33]) == "overnight"
  expect verdicts(results()[..33] + sync) == "hers burst delivered"
}

test "a run is lost if a burst rewrites its files and takes some of its steps" {
  timer = writes("a", "out", "09:00", [0, 600, 1200, 1800, 2400])
  sync = pdfs("a", 8, "09:20:05", 0) + writes("a", "out", "09:20:05", [0])
  expect verdicts(timer + sync) == "hers burst hers"
}

test "a burst across projects is lost if another sign finds one project's share" {
  sync = pdfs("a", 4, "09:00") + pdfs("b", 4, "09:00")
  expect verdicts(sync) == "burst"
  expect verdicts(sync + pdfs("b", 8, "09:00:05")) == "hers burst"
}
