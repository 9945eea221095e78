// Turns the system's notices about one project's folder into writes. One save may take many
// notices, and often goes through a temporary file, so each file is left to settle before it's
// recorded.
import glob
import system
import unix { Change }
import ./activity { Trace, Write }

const settling_time = 5s

// No save by hand keeps a file open for this long.
const longest_save = 1m

// How far a file's date may be from its change. This allows for a file server with its own clock.
const date_slack = 1m

// A sync program moves a colleague's save in from outside within seconds, so less is allowed there.
const moved_in_date_slack = 3s

const delivery_names = [
  "*.part", "*.partial", "*.crdownload", "*.download", "*.filepart", "*.!sync",
  ".syncthing.*", ".unison.*", ".*.~*",
]

const scratch_names = [
  "~*", "*~", "#*#", "*.tmp", "*.temp", "*.bak", "*.lock", "*.lck", "*.dwl", "*.dwl2",
  "*.asv", "*.sv$", "*.autosave", "thumbs.db", "desktop.ini",
]

fn has_name_like(file: Str, patterns: [Str]) -> Bool {
  name = (file.split('/').last() else file).lower_ascii()
  patterns.any(pattern => glob.matches_wildcard(pattern, name))
}

// Hidden files, locks, backups and unfinished downloads are no evidence of anything.
fn is_scratch(file: Str) -> Bool {
  file.starts_with(".")
    or file.contains("/.")
    or has_name_like(file, scratch_names)
    or has_name_like(file, delivery_names)
}

// The latest notice that bears on whether a file is open. No close follows a new link, or a change
// of date that's reported as a write, so the notices alone can't tell.
type Stage = created | written | closed

// A file that has changed, and hasn't been recorded yet.
pub type Changed {
  pub readonly file: Text,
  at: Moment,
  trace: Trace = :saved,
  stage: Stage = :closed,
  slack: Duration = date_slack,
}

// The first half of a rename.
data Departure { at: Moment, file: Text, changed: Changed?, was_held_open: Bool }

pub type Recorder {
  settling: Map<Text, Changed> = Map(),
  held_open: Set<Text> = Set(),
  // These are by the move's id, since other renames may be reported between its halves.
  departures: Map<Int, Departure> = Map(),
}

pub fn Recorder.new() -> Recorder { Recorder {} }

pub fn Recorder.is_idle(self) -> Bool { @settling.is_empty() }

pub fn Recorder.see(edit self, change: Change, now: Moment) {
  if change.is_folder { return }

  file = system.decode_file_name(change.name)
  match change.kind {
    :created | :written => {
      if change.kind is :created { @held_open.swap_remove(file) }
      edit changed = @settling.get_or_insert(file, Changed { file, at: now })
      changed.stage = if change.kind is :created { :created } else { :written }
      if change.was_listed { changed.trace = :with_folder }
      if @held_open.has(file) { changed.trace = :left_open }
    }
    // A close with no write before it is a file that was only opened, and isn't a save.
    :closed_after_write => @close(file)
    // The name goes on settling, since another file may take it. If none does, it's found missing.
    :removed | :moved_away => {
      if change.kind is :moved_away {
        (changed, was_held_open) = (@settling.get(file), @held_open.has(file))
        @departures[change.move_id] = Departure { at: now, file, changed, was_held_open }
      }

      @close(file)
    }
    :moved_here => @see_arrival(file, change.move_id, now)
    // The closes may be among what was lost.
    :events_lost | :watch_ended => {
      @held_open.clear()
      for _, edit changed in @settling { changed.stage = :closed }
    }
    :metadata_changed | :unreadable => {}
  }
}

fn Recorder.close(edit self, file: Str) {
  if edit @settling.get(file) is some(changed) { changed.stage = :closed }
  @held_open.swap_remove(file)
}

fn Recorder.see_arrival(edit self, file: Str, move_id: Int, now: Moment) {
  @close(file)
  if @departures.swap_remove(move_id) is some(source) {
    if source.was_held_open { @held_open.add(file) }
    if has_name_like(source.file, delivery_names) {
      @replace(Changed { file, at: now, trace: :delivered })
    } else if source.changed is some(changed) {
      @replace(Changed { ..changed, file, at: now })
    } else if is_scratch(source.file) {
      @replace(Changed { file, at: now })
    }
  } else {
    @replace(Changed { file, at: now, slack: moved_in_date_slack })
  }
}

// A name that's already settling keeps its time. Otherwise a file that's replaced every few seconds
// would never settle.
fn Recorder.replace(edit self, changed: Changed) {
  at = @settling.get(changed.file)?.at else changed.at
  @settling[changed.file] = Changed { ..changed, at }
}

fn Changed.has_settled(self, now: Moment) -> Bool {
  // If the clock has been set back, waiting for it to catch up could take hours.
  now < @at or now - @at >= if @stage is :closed { settling_time } else { longest_save }
}

// Removes and returns the files that have settled, or all of them if the watch is ending.
pub fn Recorder.take_settled(edit self, now: Moment, is_ending: Bool = false) -> List<Changed> {
  var settled = List<Changed>()
  for file, changed in @settling {
    if not is_ending and not changed.has_settled(now) { continue }
    if changed.stage is not :closed { @held_open.add(file) }
    if not is_scratch(file) { settled.push(changed) }
  }

  @settling.retain((_, changed) => not is_ending and not changed.has_settled(now))

  // A file that was moved out of the project has no second half.
  @departures.retain((_, departure) => now - departure.at < settling_time)
  settled
}

// Returns the write, if any, that a settled change was. `found` is what's at the file's name now.
pub fn Recorder.record(
  edit self,
  changed: Changed,
  project: Str,
  found: system.Stat,
  now: Moment,
) -> Write? {
  if not changed.is_open(found, now) { @held_open.swap_remove(changed.file) }

  // An empty file is only a marker or a placeholder, such as a browser makes before it downloads.
  if found.kind is not :file or found.size == 0 { return none }

  trace: Trace = if changed.trace is not :saved {
    changed.trace
  } else if not changed.is_fresh(found, now) {
    :old_date
  } else if changed.is_open(found, now) {
    :left_open
  } else {
    :saved
  }

  Write { at: changed.at, project, file: changed.file, trace }
}

fn Changed.is_fresh(self, found: system.Stat, now: Moment) -> Bool {
  (earliest, latest) = (@at - @slack, max(@at, now) + @slack)
  system.FileTime.of(earliest) <= found.modified <= system.FileTime.of(latest)
}

// A link has contents though nothing was written, and a real write leaves a fresh date.
fn Changed.is_open(self, found: system.Stat, now: Moment) -> Bool {
  match @stage {
    :created => found.size == 0
    :written => @is_fresh(found, now)
    :closed => false
  }
}
