import system { FakeDisk }
import ./samples { date, writes }

with Fs, Disk, FileInfo, FileControl = FakeDisk.new()

fn add(all: [Write]) {
  var entries = all.map(write => Entry.write(write))
  Journal.at("j").drain(edit entries)
  expect entries.is_empty()
}

fn read_days(first: Str, last: Str) -> Records { Journal.at("j").read(date(first), date(last)) }

test "each write is read back from its own day, whatever its name" {
  all = writes("a", "two\nlines \"é\"", "23:59", [0, 120])
  add(all)
  expect read_days("2027-01-04", "2027-01-05") == Records { writes: all }
  expect read_days("2027-01-05", "2027-01-09").writes == [all[1]]
}

test "a torn line costs only itself" {
  all = writes("a", "r", "09:00", [0, 60])
  add(all[..1])
  Fs.files["j/2027-01-04.jsonl"].extend(`{"type":"wri`)
  add(all[1..])
  expect read_days("2027-01-04", "2027-01-04") == Records { writes: all, damaged_lines: 1 }
}

test "what a full disk refused is saved later, once" {
  all = writes("a", "r", "23:59", [0, 120])
  var entries = all.map(write => Entry.write(write))
  Fs.free_bytes = 120
  expect Journal.at("j").drain(edit entries) fails io.Error { reason: :full, .. }
  Fs.free_bytes = 100_000
  Journal.at("j").drain(edit entries)
  expect read_days("2027-01-04", "2027-01-05") == Records { writes: all }
}

test "a notice that has no folders is still read" {
  line = `{"type":"notice","at":"2027-01-04T09:00:00Z","project":"a","event":"started"}`
  expect parse_entry(line)
    == :notice(Notice { at: samples.monday_at("09:00"), project: "a", event: :started })
}
