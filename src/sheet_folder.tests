import random
import system { FakeDisk }
import ./activity { Write }
import ./journal { Entry }
import ./samples { monday_at }

with Fs, Disk, FileInfo, FileControl = FakeDisk.new()

// A time in the five weeks from that Monday, within a day of where two weeks meet.
fn near_a_monday(edit rng: random.Rng) -> Moment {
  monday_at("00:00") + 24h * 7 * rng.below(5) + 1h * rng.between(-24, 24)
}

test "this week, last week's draft and the last week with entries are due, in any zone" (
  seed: u32,
) {
  var rng = random.new(seed)
  sheets = SheetFolder.at("s")
  sheets.create()
  io.save("s/.timesheet/zone", "ZZZ{rng.between(-14, 12)}")
  now = near_a_monday(edit rng) + 24h * rng.below(3)
  times = List.filled_by(rng.below(6), _ => near_a_monday(edit rng)).sorted()
  var entries = times.map(at => Entry.write(Write { at, project: "a", file: "r" }))
  sheets.journal().drain(edit entries)

  place = sheets.time_zone()
  this_week = Week.of(place.to_local(now).date)
  last_week = Week.of(days_after(this_week.monday, -7))
  has_draft = rng.chance(0.5)
  if has_draft { io.save("s/{last_week.name()}.txt", "") }

  due = sheets.weeks_due(now)
  worked = times
    .map(at => Week.of(place.to_local(at).date))
    .last_where(week => week.monday < this_week.monday)
  expect due.last() == this_week and (due.has(last_week) or not has_draft)
  if worked is some(week) { expect due.has(week) }

  // Older drafts are left alone. A day of the journal may reach into the week before its entries.
  oldest = days_after((worked else this_week).monday, -7)
  expect due.all(
    week => oldest <= week.monday <= this_week.monday and due.count(w => w == week) == 1
  )
}
