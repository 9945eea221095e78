// The record of what the watcher saw, with a file for each day in UTC and a line of JSON for each
// entry. It holds no verdicts, so a draft can be worked out again with later evidence or settings.
import io
import json { Json }
import tasks
import time { Date }
import ./activity { Notice, Write }

pub type Entry = write(Write) | notice(Notice)

pub Entry is Json {
  is_saved = true
  tag = :member("type")
}

fn Entry.date(self) -> Date {
  time.date(match self {
    :write(write) => write.at
    :notice(notice) => notice.at
  })
}

fn parse_entry(line: [u8]) -> Entry? { json.try_decode<Entry>(try line.utf8()) }

pub type Journal { folder: Path }

pub fn Journal.at(folder: Path) -> Journal { Journal { folder } }

fn Journal.file(self, date: Date) -> Path { "{@folder}/{date}.jsonl" }

// Saves the entries and takes them out of the list. After a failure it has those that are left.
pub fn Journal.drain(self, edit entries: List<Entry>) {
  while entries.first() is some(first) {
    date = first.date()
    var lines = ""
    for entry in entries {
      if entry.date() == date { lines.add("{json.encode(entry)}\n") }
    }

    io.make_private_folders(@folder)
    io.append_lines(@file(date), lines)
    entries.retain(entry => entry.date() != date)
  }
}

// Drains the entries if it can. If not, the rest stay in the list for the caller's next try, and it
// returns a warning that says so.
pub fn Journal.try_to_drain(self, edit entries: List<Entry>) -> LogLine? {
  // A signal mustn't cut a batch short, or it might be added twice.
  tasks.uncanceled(1m, () => @drain(edit entries)) catch e {
    return "can't add to the journal, and will keep trying: {e}"
  }

  none
}

// The days that have entries, in order.
pub fn Journal.dates(self) -> List<Date> {
  names = io.list_names(@folder) catch io.Error { reason: :missing, .. } { return [] }
  names.filter_map(name => Date.parse(try name.strip_suffix(".jsonl")))
}

// A power cut may leave part of a line. That's counted in `damaged_lines`, and the rest is used.
pub data Records { writes: List<Write> = [], notices: List<Notice> = [], damaged_lines: Int = 0 }

// In the order that they first come, with those that only have notices last.
pub fn Records.projects(self) -> List<Text> {
  var names = Set<Text>()
  for write in @writes { names.add(write.project) }
  for notice in @notices { names.add(notice.project) }
  names.keys()
}

pub fn Journal.read(self, first: Date, last: Date) -> Records {
  var records = Records {}
  for date in @dates() {
    if not (first <= date <= last) { continue }

    // The lock keeps out a batch that's only half written. The watcher waits for it, so it's only
    // held to see where the file ends.
    file = io.open(@file(date))
    file.lock(shared: true)
    lines = file.reader()
    file.unlock()
    lines.each_line(line => match parse_entry(line) {
      some(:write(write)) => records.writes.push(write)
      some(:notice(notice)) => records.notices.push(notice)
      none => records.damaged_lines += 1
    })
  }

  records
}

// The day of the last entry before `end`.
pub fn Journal.last_date_before(self, end: Moment) -> Date? {
  last = time.date(end)
  records = @read(last, last)
  if records.writes.any(write => write.at < end) or records.notices.any(notice => notice.at < end) {
    return last
  }

  @dates().last_where(date => date < last)
}
