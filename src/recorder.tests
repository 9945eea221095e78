import random
import ./samples { monday_at }

fn after(seconds: Int) -> Moment { monday_at("09:00") + Duration.from_seconds(seconds) }

// Each notice is a kind of change and a file, such as "written report.odt".
fn Recorder.play(edit self, seconds: Int, notices: Str, move_id: Int = 0) {
  for notice in notices.split(',') {
    (word, file) = notice.trim().cut(' ')
    kind = unix.ChangeKind.from_name(word) else panic("{word} isn't a kind of change")
    @see(Change { id: 1, kind, move_id, name: copy (file else "").bytes }, after(seconds))
  }
}

fn file_dated(seconds: Int, size: Int = 1) -> system.Stat {
  modified = system.FileTime.of(after(seconds))
  system.Stat { kind: :file, size, modified, device: 1, inode: 1 }
}

// Any file is on the disk by then, unless it's the one that's `gone`.
fn Recorder.recorded(
  edit self,
  seconds: Int,
  dated: Int = 0,
  size: Int = 1,
  gone: Str = "",
) -> Text {
  found = file_dated(dated, size)
  settled = @take_settled(after(seconds)).filter(changed => changed.file != gone)
  writes = settled.filter_map(changed => @record(changed, "a", found, after(seconds)))
  writes.map(write => "{write.file} {write.trace.name}").join(", ")
}

fn recorded(notices: Str, dated: Int = 0, size: Int = 1, gone: Str = "") -> Text {
  var recorder = Recorder.new()
  recorder.play(0, notices)
  recorder.recorded(5, dated, size, gone)
}

test "a save is one write, however the program goes about it" {
  notices = each(
    "written r, written r, closed_after_write r",
    "created xA7, written xA7, closed_after_write xA7, moved_away xA7, moved_here r",
    "moved_away r, moved_here r~, created r, written r, closed_after_write r, removed r~",
    "moved_away .goutputstream-1, moved_here r",
    "moved_here r",
  )
  expect recorded(notices, gone: "xA7") == "r saved"
}

test "a save that swaps the new file with the old one is a write" {
  swap = "moved_away .new, moved_here r, moved_away r, moved_here .new, removed .new"
  expect recorded("created .new, written .new, closed_after_write .new, {swap}") == "r saved"
}

// Each leaves a new version of r, and no other file.
const ways_to_save = [
  "written r, closed_after_write r",
  "removed r, created r, written r, closed_after_write r",
  "created t, written t, closed_after_write t, moved_away t, moved_here r",
  "moved_away .t, moved_here r, moved_away r, moved_here .t, removed .t",
  "moved_away r, moved_here r~, created r, written r, closed_after_write r, removed r~",
  "moved_here r",
]

test "a file is recorded once for every five seconds of saves, however it's saved" (seed: u32) {
  var rng = random.new(seed), recorder = Recorder.new(), expected = List<Int>(), found = List<Int>()
  var latest = 0
  for second in 0..60 {
    for changed in recorder.take_settled(after(second)) {
      if changed.file != "r" { continue }
      write =
        recorder.record(changed, "a", file_dated(latest), after(second)) else panic("it's there")
      expect write.trace is :saved
      found.push((write.at - after(0)).seconds())
    }

    if second < 50 and rng.chance(0.4) {
      recorder.play(second, ways_to_save[rng.below(ways_to_save.size)])
      latest = second
      if second - (expected.last() else -5) >= 5 { expected.push(second) }
    }
  }

  expect found == expected and recorder.is_idle()
}

test "opening, renaming, removing and scratch files aren't writes" {
  notices = each(
    "closed_after_write r, metadata_changed r",
    "moved_away r, moved_here s",
    "created .~lock.r#, created in/~$r.docx, created in/.cache/x, created r.BAK, created r.part",
  )
  expect recorded(notices) == ""
  expect recorded("written r, closed_after_write r, removed r", gone: "r") == ""
}

test "a browser's placeholder is skipped, and its download is known by its temporary name" {
  expect recorded("created r.zip, closed_after_write r.zip", size: 0) == ""
  source = each("r.zip.part", "in/.syncthing.r.zip.tmp", ".r.zip.~3f2a")
  expect recorded("moved_away {source}, moved_here r.zip") == "r.zip delivered"
}

test "two downloads that finish at once are both known" {
  var recorder = Recorder.new()
  recorder.play(0, "moved_away a.part", move_id: 1)
  recorder.play(0, "moved_away in/b.part", move_id: 2)
  recorder.play(0, "moved_here a", move_id: 1)
  recorder.play(0, "moved_here in/b", move_id: 2)
  expect recorder.recorded(5) == "a delivered, in/b delivered"
}

// What's recorded of each job, if anything. Its files are in a folder of its own.
table Job  | notices: Str                 | trace: Trace? {
  save     | "created .t, written .t, closed_after_write .t, moved_away .t, moved_here r" | :saved
  download | "written r.part, closed_after_write r.part, moved_away r.part, moved_here r" | :delivered
  rename   | "moved_away s, moved_here r" | none
  move_out | "moved_away r"               | none
  move_in  | "moved_here r"               | :saved
}

test "what's made of one program's files doesn't depend on others at work just then" (seed: u32) {
  var rng = random.new(seed), recorder = Recorder.new()
  jobs = List.filled_by(4, _ => Job.all[rng.below(Job.all.size)])
  var left = jobs.map(job => job.notices.split(',').list().reversed())
  while left.any(notices => not notices.is_empty()) {
    i = rng.below(jobs.size)
    notice = left[i].pop() else continue
    recorder.play(0, notice.trim().replace(" ", " {i}/"), move_id: i)
  }

  found = recorder.recorded(5)
  for i, job in jobs {
    expect found.split(',')
        .map(write => "{write.trim()}")
        .filter(write => write.starts_with("{i}/"))
      == [job.trace].filter_map(trace => "{i}/r {(try trace).name}")
  }
}

test "a copy is known by its date" {
  expect recorded("written r, closed_after_write r", each(-61, 66)) == "r old_date"
  expect recorded("written r, closed_after_write r", -20) == "r saved"
  expect recorded("moved_here r", -20) == "r old_date"
}

test "a slow save is waited for" {
  var recorder = Recorder.new()
  recorder.play(0, "written model")
  expect recorder.recorded(40) == ""
  recorder.play(41, "written model, closed_after_write model")
  expect recorder.recorded(42, 41) == "model saved" and recorder.is_idle()
}

test "a file that stays open is marked until it's closed" {
  var recorder = Recorder.new()
  recorder.play(0, "written log")
  expect recorder.recorded(60) == "log left_open"
  recorder.play(900, "written log, closed_after_write log")
  expect recorder.recorded(905, 900) == "log left_open"
  recorder.play(990, "written log, closed_after_write log")
  expect recorder.recorded(995, 990) == "log saved"
}

test "a new file that's opened long before it's written was held open" {
  var recorder = Recorder.new()
  recorder.play(0, "created out")
  expect recorder.recorded(5, size: 0) == "" and recorder.recorded(60, size: 0) == ""
  recorder.play(9000, "written out, closed_after_write out")
  expect recorder.recorded(9005, 9000) == "out left_open"
}

// Linux reports a change of a file's date alone as a write, and no close follows.
test "her save counts after a sync has set the file's date" {
  var recorder = Recorder.new()
  recorder.play(0, "written r")
  expect recorder.recorded(60, dated: -9000) == "r old_date"
  recorder.play(900, "written r, closed_after_write r")
  expect recorder.recorded(905, 900) == "r saved"
}

// What a program does with r, and the first notice of that. The last two don't open it.
table Use   | notices: Str {
  new_file  | "removed r, created r"
  overwrite | "written r"
  link      | "removed r, created r"
  set_date  | "written r"
}

test "a write is held open just if its file was open for a minute, whatever came before" (
  seed: u32,
) {
  var rng = random.new(seed), recorder = Recorder.new()
  for start in 0..1200 by 300 {
    use = Use.all[rng.below(Use.all.size)]
    is_opened = use is :new_file | :overwrite
    closed = rng.below(150)
    filled = if is_opened { rng.between(0, closed) } else { 0 }
    dated = if use is :set_date { -9000 } else { start }
    var traces = Set<Text>()
    recorder.play(start, use.notices)
    for second in 0..300 {
      now = start + second
      found = if second <= filled {
        recorder.recorded(now, dated, size: 0)
      } else {
        recorder.recorded(now, dated + filled)
      }

      if found != "" { traces.add(found) }
      if is_opened and second == filled { recorder.play(now, "written r") }
      if is_opened and second == closed { recorder.play(now, "closed_after_write r") }
    }

    expected: Trace = match use {
      :set_date => :old_date
      :new_file | :overwrite if closed >= 60 => :left_open
      else => :saved
    }

    expect traces.keys() == ["r {expected.name}"]
  }
}

test "a clock that's set back doesn't hold a write up" {
  var recorder = Recorder.new()
  recorder.play(0, "written r, closed_after_write r")
  expect recorder.recorded(-3600) == "r saved"
}
