import system { FakeDisk, FakeLog }

with Fs, Disk, FileInfo, FileControl = FakeDisk.new(), Log = FakeLog.new()

fn draft() -> DraftFile { DraftFile { folder: "s", parking: "s/parking", week: "W" } }

fn seen_as(text: Str) -> Snapshot {
  io.make_folders("s")
  io.save("s/W.txt", text)
  draft().read()
}

test "a draft is replaced, and nothing is left behind" {
  Fs.supports_swaps = each(true, false)
  expect draft().replace(seen_as("old"), "new")
  expect io.read_text("s/W.txt") == "new" and Fs.files.size == 1
}

test "a draft that she has saved or removed since it was read is left alone" {
  seen = seen_as("old")
  io.save("s/W.txt", "hers")
  expect not draft().replace(each(seen, Snapshot { bytes: none }), "new")
  expect io.read_text("s/W.txt") == "hers" and Fs.files.size == 1

  io.remove("s/W.txt")
  expect not draft().replace(seen, "new") and Fs.files.is_empty()
}

test "a power cut leaves the old draft or the new one, and nothing to rescue" {
  seen = seen_as("old")
  Disk.power_loss_after = each(0..25)
  _ = draft().replace(seen, "new") catch _ { false }
  Disk.restart(each(0..6))
  draft().clear_parking()
  expect io.read_text("s/W.txt") is "old" | "new" and Fs.files.size == 1
}

test "her save is rescued if a crash left it parked" {
  Fs.files["s/parking/W.{fingerprint("old")}.{fingerprint("new")}"] = copy "hers".bytes
  draft().clear_parking()
  expect io.read_text("s/W.rescued-{fingerprint("hers").first_bytes(8)}.txt") == "hers"
}
