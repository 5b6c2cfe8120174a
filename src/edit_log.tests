import system { FakeDisk }
import ./samples

with Fs, Disk, FileInfo, FileControl = FakeDisk.new()

fn some_edits() -> List<Edit> {
  cat = samples.listed(["cat\tk a t"])[0]
  [:add(cat), :define_class("vowel", ["a", "i"]), :remove(cat), :drop_class("vowel")]
}

fn commit(edits: [Edit]) { append("d", read("d", 3).0, edits) }

fn start_with(edits: [Edit]) {
  io.make_folders("d")
  restart("d", 3)
  commit(edits)
}

test "edits are read back in order" {
  edits = some_edits()
  start_with(edits[..1])
  commit(edits[1..])
  expect read("d", 3).1 == edits
}

test "what a crash left after the committed edits is ignored, and then written over" {
  edits = some_edits()
  start_with(edits[..1])
  left = bytes.encode(edits[2]) + [0, 0, 7]
  Fs.files["d/log"].extend(left)
  expect read("d", 3).1 == edits[..1]
  commit(edits[1..2])
  expect read("d", 3).1 == edits[..2]
}

test "a newer snapshot replaces the log, and an older one is refused" {
  start_with(some_edits())
  expect read("d", 4) == (Head { generation: 4 }, [])
  expect read("d", 2) fails pages.Damaged { .. }
}

test "a changed byte or a missing end is damage, even in the last edit" {
  start_with(some_edits())
  name = each("d/log", "d/head")
  at = each(0..Fs.files[name].size)
  if each(true, false) { Fs.files[name][at] ^= 1 } else { Fs.files[name].truncate(at) }
  expect read("d", 3) fails pages.Damaged { .. }
}

test "a log that passes its checksum but doesn't hold edits is damage" {
  start_with(some_edits())
  log = Fs.files["d/log"] + [0xff]
  io.save("d/log", log)
  io.save("d/head", encode_head(Head {
    generation: 3,
    log_size: log.size,
    log_checksum: crc.crc32c(0, log),
  }))

  expect read("d", 3) fails pages.Damaged { .. }
}
