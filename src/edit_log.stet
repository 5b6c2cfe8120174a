// The log holds the edits that were made since the snapshot, one after another. A second file, the
// head, says how much of the log counts, and replacing the head is what commits a change. So bytes
// that a crash left after that point are never read, and any damage before it is noticed.
import bytes { Bytes }
import crc
import io
import ./entries { Entry }
import ./older
import ./pages { damage, no_seal }

pub type Edit =
  | add(Entry)
  | remove(Entry)
  | define_class(name: Text, members: List<Text>)
  | drop_class(name: Text)

// What a log means: whether an entry is there once these edits have been made to the stored ones.
pub spec fn has_after(stored: [Entry], edits: [Edit], entry: Entry) -> Bool {
  latest = edits.last() else return stored.has(entry)
  match latest {
    :add(added) if added == entry => true
    :remove(removed) if removed == entry => false
    else => has_after(stored, edits[..edits.size - 1], entry)
  }
}

// Whether each edit adds only an entry that's missing by then, and removes only one that's there.
pub spec fn all_take_effect(stored: [Entry], edits: [Edit]) -> Bool {
  latest = edits.last() else return true
  earlier = edits[..edits.size - 1]
  all_take_effect(stored, earlier) and match latest {
    :add(entry) => not has_after(stored, earlier, entry)
    :remove(entry) => has_after(stored, earlier, entry)
    :define_class(_, _) | :drop_class(_) => true
  }
}

// `generation` and `fingerprint` are those of the snapshot which the log continues.
pub data Head {
  generation: Size,
  log_size: Size = 0,
  log_checksum: u32 = 0,
  fingerprint: u64? = none,
}

// A hash of a snapshot's entries and classes, and the head that was there when it was saved.
pub data Origin { fingerprint: u64, replaced: Head }

// What a snapshot says about the heads that go with it. `generation` is how many snapshots came
// before it. The empty one that `init` saves has no origin, and nor has an untied one
// (see older.stet).
pub data Stamp { generation: Size, origin: Origin? = none }

// That of a new lexicon.
pub const first_stamp = Stamp { generation: 0 }

fn Stamp.first_head(self) -> Head {
  Head { generation: @generation, fingerprint: @origin?.fingerprint }
}

fn Stamp.is_continued_by(self, head: Head) -> Bool {
  head.generation == @generation and head.fingerprint == @origin?.fingerprint
}

// Whether the snapshot already has the edits that this head commits.
fn Stamp.has_replaced(self, head: Head) -> Bool {
  origin = @origin else return older.untied_has_replaced(self, head)
  head == origin.replaced
}

Edit is Bytes
Head is Bytes

fn encode_head(head: Head) -> List<u8> {
  var image = List<u8>()
  pages.add_page(edit image, no_seal, bytes.encode(head))
  image
}

// The bytes of a log, which are the same however its edits were split among changes.
spec fn records_of(edits: [Edit]) -> [u8] { edits.flat_map(each => bytes.written(each)) }

fn encode_records(edits: [Edit]) -> List<u8> {
  claim result == records_of(edits)

  var records = List<u8>()
  for each in edits { bytes.encode_to(each, edit records) }
  records
}

fn decode_records(log: [u8]) -> List<Edit>? {
  // A log reads back as the edits that were written to it, in order.
  claim every logged: List<Edit> {
    if log == records_of(logged) { result == logged }
  }

  var edits = List<Edit>(), at = 0
  while at < log.size {
    invariant every logged: List<Edit> {
      if log == records_of(logged) { edits.is_prefix_of(logged) and at == records_of(edits).size }
    }

    prove every logged: List<Edit> {
      if log == records_of(logged) {
        edits.size < logged.size and appears_at(log, bytes.written(logged[edits.size]), at)
      }
    }

    edits.push(try bytes.try_decode_at<Edit>(log, edit at))
  }

  prove every logged: List<Edit> {
    if log == records_of(logged) { edits.size == logged.size }
  } by {
    next_record(logged, edits.size)
  }

  edits
}

proof fn next_record(edits: [Edit], done: Int) {
  require 0 <= done <= edits.size
  claim if done < edits.size {
    bytes.written(edits[done]).size > 0
      and appears_at(records_of(edits), bytes.written(edits[done]), records_of(edits[..done]).size)
  }
}

pub fn read_head(folder: io.Folder) -> Head {
  file = folder.open("head")
  pages.read_page<Head>(file, 0, file.size(), no_seal)
}

// The head and the snapshot are each whole, but one is from another lexicon or another time.
pub data Mixed {}

// The log is whole, but isn't one that could follow the snapshot.
pub data Mismatch {}

// For a message about a Mismatch.
pub fn log_path(folder: Path) -> Path { "{folder}/log" }

// Returns the committed edits that follow the snapshot with this stamp.
pub fn read(folder: io.Folder, stamp: Stamp) -> (Head, List<Edit>) {
  head = read_head(folder)

  // A run stopped after it had saved a new snapshot, which has the log's edits in it.
  if stamp.has_replaced(head) { return (stamp.first_head(), []) }
  if not stamp.is_continued_by(head) { fail Mixed {} }

  edits = decode_records(read_committed(folder, head))
    else fail pages.Damaged { file: folder.name_of("log"), offset: 0 }

  (head, edits)
}

// Returns the bytes of the log that this head commits.
fn read_committed(folder: io.Folder, head: Head) -> List<u8> {
  claim never uses files except [files.read]
  claim if succeeds { result.size == head.log_size }
  claim every log: List<u8> {
    if succeeds and io.holds(folder.name_of("log"), log) { result.is_prefix_of(log) }
  }

  if head.log_size == 0 { return [] }

  file = folder.open("log")
  log = file.read_exact(0, head.log_size) else fail damage(file, file.size())
  if crc.crc32c(0, log) != head.log_checksum { fail damage(file, 0) }
  log
}

// Commits all of the edits or none of them. The log is replaced by a longer one, and isn't added to
// in place, since a copy of the lexicon may share it by a hard link.
pub fn append(folder: io.Folder, head: Head, edits: [Edit]) {
  // The head never points at bytes that a power cut could take away.
  claim before io.Folder.save(_, name, _, _, _) {
    name == "log" or io.Folder.save(path: "log", durable: true) returned _
  }

  // A change is confirmed only once the head has been saved.
  claim if succeeds { io.Folder.save(path: "head", durable: true) returned _ }

  // The committed edits are never cut off or written over.
  claim before io.Folder.save(_, name, data, _, _) {
    name == "head" or any read_committed(_, read_by) returned committed {
      read_by == head and data == committed + records_of(edits)
    }
  }

  log = read_committed(folder, head) + encode_records(edits)
  folder.save("log", log)
  folder.save("head", encode_head(Head {
    ..head,
    log_size: log.size,
    log_checksum: crc.crc32c(0, log),
  }))
}

// Starts an empty log to follow the snapshot with this stamp.
pub fn restart(folder: io.Folder, stamp: Stamp) {
  folder.save("head", encode_head(stamp.first_head()))
  folder.save("log", [])  // Removing it would lose its permissions.
}

// Whether the folder has any head but a new lexicon's.
pub fn has_had_edits(folder: io.Folder) -> Bool {
  head = folder.read("head") catch io.Error { reason: :missing, .. } { return false }
  head != encode_head(first_stamp.first_head())
}

// Whether this file is the head or the log, just as `restart` saves it for a new lexicon.
pub fn is_as_first_saved(folder: io.Folder, name: Str) -> Bool {
  (name == "head" and not has_had_edits(folder))
    or (name == "log" and folder.read("log").is_empty())
}
