// Replaces a draft that she may be saving at the same instant, without losing her save.
//
// A check followed by a rename would leave a gap for her save to fall into. So the new draft is
// swapped with the old one, and what comes out is looked at afterward. It's parked under a name
// that has the fingerprints of the old and the new text, so that even after a crash it's plain
// whether it's one of those or something of hers.
import codec
import file_changes { Snapshot }
import io
import sha256

// `parking` is a folder on the same disk as `folder`. Only one run at a time may use it.
pub data DraftFile { folder: Path, parking: Path, week: Text }

pub fn DraftFile.path(self) -> Path { "{@folder}/{@week}.txt" }

pub fn DraftFile.read(self) -> Snapshot { file_changes.snapshot(@path()) }

// Whether her editor has finished writing what was read.
pub fn DraftFile.has_settled(self, contents: [u8]) -> Bool {
  io.is_open_for_writing(@path()) != true and @read().bytes is some(now) and now == contents
}

fn fingerprint(contents: [u8]) -> Text { codec.hex(sha256.sha256(contents)).first_bytes(32) }

// Returns false, and leaves her version in place, if she has changed the draft since it was `seen`.
pub fn DraftFile.replace(self, seen: Snapshot, text: Str) -> Bool {
  was_replaced = @try_to_replace(seen, text) catch io.Error {
    reason: :changed | :busy | :exists | :missing,
    ..,
  } {
    false
  }

  @clear_parking()
  was_replaced
}

fn DraftFile.try_to_replace(self, seen: Snapshot, text: Str) -> Bool {
  before = seen.bytes else {
    io.save_new(@path(), text)
    return true
  }

  staged: Path = "{@parking}/staged"
  parked: Path = "{@parking}/{@week}.{fingerprint(before)}.{fingerprint(text)}"
  io.make_private_folders(@parking)
  io.stage(@path(), text, at: staged)
  io.rename(staged, parked)
  if io.read(@path()) != before { return false }

  if not io.swap(parked, @path()) {
    seen.replace_if_unchanged(@path(), text)  // This disk can't swap files, so the gap remains.
    return true
  }

  if io.is_open_for_writing(parked) != true and io.read(parked) == before { return true }

  _ = io.swap(parked, @path())
  false
}

// Removes what a replacement left behind. Anything of hers is moved to where she'll see it.
pub fn DraftFile.clear_parking(self) {
  for name in io.list_names(@parking) catch io.Error { reason: :missing, .. } { return } {
    parked: Path = "{@parking}/{name}"
    is_being_written = io.is_open_for_writing(parked) == true
    print = fingerprint(io.read(parked))
    if name == "staged" or (name.contains(print) and not is_being_written) {
      io.remove(parked)
    } else {
      rescued: Path = "{@folder}/{name.cut('.').0}.rescued-{print.first_bytes(8)}.txt"
      io.rename(parked, rescued)
      Log.line("a draft was saved just as it was replaced, so that version is {rescued.display()}")
    }
  }
}
