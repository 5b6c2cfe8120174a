import system { FakeDisk }
import ./samples

with Fs, Disk, FileInfo, FileControl = FakeDisk.new()

fn folder() -> io.Folder { io.Folder.open_or_create("d") }

fn some_edits() -> List<Edit> {
  cat = samples.listed(["cat\tk a t"])[0]
  [:add(cat), :define_class("vowel", ["a", "i"]), :remove(cat), :drop_class("vowel")]
}

fn third() -> Stamp {
  Stamp { generation: 3, origin: Origin { fingerprint: 7, replaced: Head { generation: 2 } } }
}

fn commit(edits: [Edit]) { append(folder(), read(folder(), third()).0, edits) }

fn start_with(edits: [Edit]) {
  restart(folder(), third())
  commit(edits)
}

test "edits are read back in order" {
  edits = some_edits()
  start_with(edits[..1])
  commit(edits[1..])
  expect read(folder(), third()).1 == edits
}

test "what a crash left after the committed edits is ignored, and then written over" {
  edits = some_edits()
  start_with(edits[..1])
  left = bytes.encode(edits[2]) + [0, 0, 7]
  Fs.files["d/log"].extend(left)
  expect read(folder(), third()).1 == edits[..1]
  commit(edits[1..2])
  expect read(folder(), third()).1 == edits[..2]
}

test "a snapshot that was made from the log replaces it, and any other is refused" {
  start_with(some_edits()[..1])
  earlier = read_head(folder())
  commit(some_edits()[1..])
  expect read(folder(), Stamp {
    generation: 4,
    origin: Origin { fingerprint: 8, replaced: read_head(folder()) },
  }) == (Head { generation: 4, fingerprint: 8 }, [])

  other = Origin { fingerprint: 8, replaced: earlier }
  expect read(folder(), Stamp {
    generation: each(2, 3, 4),
    origin: each(none, some(other)),
  }) fails Mixed {}
}

test "among untied files, a later snapshot replaces the log, and an earlier one is refused" {
  append(folder(), Head { generation: 3 }, some_edits())
  expect read(folder(), Stamp { generation: 3 }).1 == some_edits()
  expect read(folder(), Stamp { generation: 4 }) == (Head { generation: 4 }, [])
  expect read(folder(), Stamp { generation: 2 }) fails Mixed {}
}

test "a changed byte or a missing end is damage, even in the last edit" {
  start_with(some_edits())
  name = each("d/log", "d/head")
  at = each(0..Fs.files[name].size)
  if each(true, false) { Fs.files[name][at] ^= 1 } else { Fs.files[name].truncate(at) }
  expect read(folder(), third()) fails pages.Damaged { .. }
}

test "a log that passes its checksum but doesn't hold edits is damage" {
  start_with(some_edits())
  log = Fs.files["d/log"] + [0xff]
  io.save("d/log", log)
  io.save("d/head", encode_head(Head {
    ..read_head(folder()),
    log_size: log.size,
    log_checksum: crc.crc32c(0, log),
  }))

  expect read(folder(), third()) fails pages.Damaged { .. }
}
