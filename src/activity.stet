// What the watcher sees, and what's made of it.
import printf

// What the system showed about how a file came to change.
pub type Trace =
  | saved        // It was written and closed, with nothing odd about it.
  | old_date     // It carries a date from some other time, as an unpacked or synced file does.
  | with_folder  // It was already there when its folder appeared.
  | delivered    // It was renamed from a browser's or a sync program's temporary name.
  | left_open    // Some program has had it open for writing for a long time.

// One change to a file. `file` is the path below the project's folder.
pub data Write { at: Moment, project: Text, file: Text, trace: Trace = :saved }

// Something about the watch itself, which may explain a gap in the evidence. `folders` has the
// project's folders as she gave them, if the notice is about their sharing its name.
pub data Notice { at: Moment, project: Text, event: Event, folders: List<Text> = [] }

// The project's name, followed by any folders, as in "Opera (Berlin/Opera, Oslo/Opera)". Their
// control characters are replaced, or a path with a line break in it could pass for a correction.
pub fn Notice.subject(self) -> Text {
  if @folders.is_empty() { return @project }

  "{@project} ({printf.replace_control_chars(@folders.join(", "))})"
}

pub table Event  | description: Str {
  started        | "started watching"
  stopped        | "stopped watching"
  missed         | "may have missed saves in"
  folder_lost    | "lost the folder of"
  folder_missing | "waiting for the missing folder of"
  cant_watch     | "couldn't watch the folder of"
  namesakes      | "CHECK: folders of one name are billed as one project:"
}

// Why a write was judged to be automatic.
pub table Reason | description: Str {
  pattern        | "named as automatic in the settings"
  old_date       | "copied in with an old date"
  with_folder    | "arrived with a whole folder"
  delivered      | "downloaded or synced"
  left_open      | "held open by a running program"
  burst          | "a burst of many files at once"
  shared_burst   | "a burst of many files at once"  // It's only one with a run's files.
  numbered       | "a numbered series of files"
  steady         | "written at a steady rhythm"
  tireless       | "written for longer than a person goes without a pause"
  overnight      | "written all through the night"
  end_of_run     | "written as a calculation ended"
  night          | "written at night, with no work leading up to it"
}

pub type Verdict = hands_on | automatic(Reason)
pub data Judged { write: Write, verdict: Verdict }

// The writes that were judged to be hers.
pub fn saves_among(judged: [Judged]) -> List<Write> {
  claim if is_in_order(judged.map(each => each.write)) { is_in_order(result) }

  judged.filter(each => each.verdict is :hands_on).map(each => each.write)
}

pub spec fn is_in_order(writes: [Write]) -> Bool {
  every later in 0..writes.size {
    every earlier in 0..later { writes[earlier].at <= writes[later].at }
  }
}

pub spec fn are_in_order(judged: [Judged]) -> Bool {
  every later in 0..judged.size {
    every earlier in 0..later { judged[earlier].write.at <= judged[later].write.at }
  }
}

// Counts minutes from the start of 1970, so a change of the clocks doesn't repeat or skip any.
pub fn minute_of(at: Moment) -> Int { at.ms().floor_div(60_000) }

pub fn Write.minute(self) -> Int { minute_of(@at) }

// Whatever was automatic still is.
pub spec fn gives_nothing_back(before: [Verdict], after: [Verdict]) -> Bool {
  after.size == before.size
    and every i in 0..after.size { before[i] is :hands_on or after[i] is not :hands_on }
}
