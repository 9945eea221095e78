// The folder of timesheets. Her drafts and settings are at its top, and the rest is in .timesheet.
import error
import io
import json
import system
import tasks
import zone { Zone }
import ./calendar { Week, days_after }
import ./draft { Facts }
import ./draft_file { DraftFile }
import ./history { History, Revision }
import ./journal { Journal, Records }
import ./page { Line, PageRow }
import ./preferences { Preferences }
import ./rounding { Step }
import ./sheet_reader { Sheet, WeekHours }

// A run or a session may cross the week's edge, and the journal's days aren't local ones.
const days_of_context = 2

const tries_beside_an_editor = 5

pub type SheetFolder { pub readonly folder: Path }

pub fn SheetFolder.at(folder: Path) -> SheetFolder { SheetFolder { folder } }

fn SheetFolder.own_folder(self) -> Path { "{@folder}/.timesheet" }

pub fn SheetFolder.journal(self) -> Journal { Journal.at("{@own_folder()}/journal") }

pub fn SheetFolder.create(self) {
  io.make_folders(@folder)
  io.make_private_folders(@own_folder())
  io.save_new(
    "{@folder}/settings.txt",
    preferences.template,
  ) catch io.Error { reason: :exists, .. } {}
}

pub fn SheetFolder.exists(self) -> Bool { io.exists(@own_folder()) }

pub fn SheetFolder.preferences(self) -> Preferences {
  text = io.read_text("{@folder}/settings.txt") catch io.Error { reason: :missing, .. } { "" }
  preferences.parse(text)
}

// The machine's time zone when this was first asked. If the drafts followed her laptop abroad, the
// blocks would slide out from under her corrections.
pub fn SheetFolder.time_zone(self) -> Zone {
  file: Path = "{@own_folder()}/zone"
  if not io.exists(file) {
    current = system.time_zone()
    _ = zone.local(current)
    io.save_new(file, current) catch io.Error { reason: :exists, .. } {}
  }

  zone.local(io.read(file))
}

// A second watcher would record every save again.
pub fn SheetFolder.lock_for_watching(self) -> io.Lock {
  io.lock("{@own_folder()}/watch.lock", 0s) catch io.Error { reason: :busy, .. } {
    fail error.other("another watcher is using {@folder.display()}")
  }
}

pub fn SheetFolder.draft_file(self, week: Week) -> DraftFile {
  DraftFile { folder: @folder, parking: "{@own_folder()}/parking", week: week.name() }
}

fn SheetFolder.history_file(self, week: Week) -> Path { "{@own_folder()}/{week.name()}.json" }

fn SheetFolder.history(self, week: Week) -> History {
  saved = io.read(@history_file(week)) catch io.Error { reason: :missing, .. } {
    return History.new()
  }

  json.decode_saved<History>(saved) catch e {
    fail error.other("{@history_file(week).display()} is damaged: {e}")
  }
}

fn SheetFolder.records(self, week: Week) -> Records {
  first = days_after(week.monday, -days_of_context)
  last = days_after(week.monday, 6 + days_of_context)
  @journal().read(first, last)
}

fn SheetFolder.facts(self, week: Week) -> Facts {
  Facts.of(week, @records(week), @preferences(), @time_zone())
}

// This week, last week if it has a draft, and the last one that had any entries, which may be long
// ago if she has been away.
pub fn SheetFolder.weeks_due(self, now: Moment) -> List<Week> {
  place = @time_zone()
  this_week = Week.of(place.to_local(now).date)
  var due = List<Week>()
  if @journal().last_date_before(place.start_of_day(this_week.monday)) is some(date) {
    // A day of the journal may lie in two local weeks.
    for at in [date.start_of_day(), date.start_of_day() + 24h - 1ms] {
      due.push_unique(Week.of(place.to_local(at).date))
    }
  }

  last_week = Week.of(days_after(this_week.monday, -7))
  if io.exists(@draft_file(last_week).path()) { due.push_unique(last_week) }

  due.push_unique(this_week)
  due
}

fn SheetFolder.lock_drafts(self) -> io.Lock { io.lock("{@own_folder()}/draft.lock") }

// `attempt` returns none if a save of hers got in its way.
fn beside_an_editor<T, E>(attempt: fn() -> T? fails E) -> T {
  for _ in 0..tries_beside_an_editor {
    if attempt() is some(result) { return result }
    _ = tasks.sleep(200ms)
  }

  fail error.other("another program is writing to it")
}

fn text_of(bytes: [u8]) -> Str {
  bytes.utf8() else fail error.other("it has to be saved as plain text, in UTF-8")
}

pub type Outcome = up_to_date(List<PageRow>) | final

// Brings a week's draft up to date. If it can't tell which lines are hers, it fails, and leaves the
// draft as it is.
pub fn SheetFolder.redraft(self, week: Week) -> Outcome {
  _lock = @lock_drafts()
  @draft_file(week).clear_parking()
  facts = @facts(week)
  beside_an_editor(() => @try_to_redraft(week, facts))
}

// Returns none if she saved the draft meanwhile.
fn SheetFolder.try_to_redraft(self, week: Week, facts: Facts) -> Outcome? {
  // The history comes first, or after a crash the program's lines couldn't be told from hers.
  claim before DraftFile.replace(_, _, _) { SheetFolder.save_history returned _ }

  // What's saved is the recalculated draft, and that starts from the lines that were read.
  claim before DraftFile.replace(_, _, text) {
    last page.render returned printed and text == printed
  }

  claim before page.render(rows, _, _) { last Facts.recalculate returned made and rows == made }
  claim before Facts.recalculate(_, lines, _) {
    (last page.parse returned some(read) and lines == read.lines)
      or (last DraftFile.read returned snapshot and snapshot.bytes is none)
  }

  // The lines that are taken for the program's are those that the history has for that revision.
  claim before Facts.recalculate(_, _, revision) {
    (last History.recall returned some(recalled) and revision == recalled)
      or (last DraftFile.read returned snapshot and snapshot.bytes is none)
  }

  claim before History.recall(_, name) {
    last page.parse returned some(read) and name == read.revision
  }

  claim before page.render(rows, _, name) {
    last History.remember(_, remembered) returned given and rows == remembered and name == given
  }

  // A sheet is only replaced if it had its end line when it was read.
  claim before DraftFile.replace(_, expected, _) {
    last DraftFile.read returned snapshot
      and expected.bytes == snapshot.bytes
      and (snapshot.bytes is none or last page.parse returned some(_))
  }

  file = @draft_file(week)
  seen = file.read()
  var history = @history(week), found = List<Line>(), written = Revision {}
  if seen.bytes is some(bytes) {
    current = page.parse(text_of(bytes), facts.day_titles()) else return :final
    found = current.lines
    written = history.recall(current.revision)
      else fail error.other("its end line names no draft that was made here")
  }

  rows = facts.recalculate(found, written)
  updated = page.render(rows, facts.day_titles(), history.remember(rows))
  if seen.bytes is some(bytes) and bytes == updated.bytes { return :up_to_date(rows) }

  @save_history(week, history)
  if file.replace(seen, updated) { :up_to_date(rows) } else { none }
}

fn SheetFolder.save_history(self, week: Week, history: History) {
  io.save(@history_file(week), json.encode(history))
}

// The hours that a week's sheet gives, after a recalculation unless it's final or has nothing in
// it.
pub fn SheetFolder.hours(self, week: Week, step: Step) -> WeekHours {
  _lock = @lock_drafts()
  @draft_file(week).clear_parking()
  beside_an_editor(() => @try_for_hours(week, step))
}

fn SheetFolder.try_for_hours(self, week: Week, step: Step) -> WeekHours? {
  // It only changes a sheet as `draft` does.
  claim never uses DraftFile.replace except [SheetFolder.try_to_redraft]

  file = @draft_file(week)
  seen = file.read()
  if seen.bytes is some(bytes) and page.lacks_end_line(text_of(bytes)) {
    if not file.has_settled(bytes) { return none }
    return @final_hours(week, text_of(bytes), step)
  }

  facts = @facts(week)
  if seen.bytes is none and facts.is_empty() {
    return WeekHours { week, is_final: false, days: [] }
  }

  // If she has just made it final, the next try reads it.
  some(:up_to_date(rows)) = @try_to_redraft(week, facts) else return none
  drafted = Sheet.drafted(week.days(@time_zone()), rows)
  WeekHours { week, is_final: false, days: drafted.hours(step, () => facts.projects) }
}

fn SheetFolder.final_hours(self, week: Week, text: Str, step: Step) -> WeekHours {
  sent = Sheet.final(week.days(@time_zone()), text, @history(week), step)
  WeekHours { week, is_final: true, days: sent.hours(step, () => @records(week).projects()) }
}
