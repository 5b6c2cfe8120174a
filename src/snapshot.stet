// The snapshot is a file that's never changed, only replaced. It holds the sorted entries, an index
// of each kind for each field, and the classes. In order, it has:
//
//   the signature, the pages of each list, a page of Contents, and that page's offset in 8 bytes
//
// Contents has the seal of every other page, so nothing is read from a part of another snapshot.
import bytes { Bytes }
import io
import xxh
import ./edit_log { Edit, Origin, Stamp }
import ./entries { Entry, Field, are_ascending }
import ./indexes { Id, Index, Kind, ids_in, is_answer }
import ./notation { Classes }
import ./pages { Extent, Page, PageSize, PagedList, damage, has_list, no_seal }
import ./symbols { Packed }

part proofs/snapshot

pub const file_name = "snapshot"
const signature = "lexicon snapshot 1\n"
const footer_size = 8
pub const usual_page_size: PageSize = 128

// The defaults are what older files read as (see older.stet). `splits_non_joiners` says that U+200C
// is a symbol by itself in every spelling.
data Contents {
  generation: Size,
  classes: Classes,
  entries: Extent,
  indexes: List<IndexExtents>,
  origin: Origin? = none,
  splits_non_joiners: Bool = false,
}

data IndexExtents { field: Field, kind: Kind, rows: Extent, ids: Extent }

// An index is a sorted list of rows, and a list of all of their ids. `ids_before` is the stored
// count: two of them give the number of ids under any range of keys, without reading one.
data Row { key: Packed, ids_before: Size }

Contents is Bytes
Row is Bytes

spec fn lay_out(rows: [Row], ids: [Id], index: Index) -> Bool {
  opaque
  rows.size == index.groups.size and ids == ids_in(index.groups) and every at, row in rows {
    row.key == index.groups[at].key and row.ids_before == ids_in(index.groups[..at]).size
  }
}

fn rows_and_ids(index: Index) -> (List<Row>, List<Id>) {
  claim lay_out(result.0, result.1, index)

  var rows = List<Row>(), ids = List<Id>()
  for group in index.groups {
    rows.push(Row { key: group.key, ids_before: ids.size })
    ids.extend(group.ids)
  }

  (rows, ids)
}

// Whether the rows and ids are those of a right index of these entries.
spec fn are_index_of(rows: [Row], ids: [Id], entries: [Entry], field: Field, kind: Kind) -> Bool {
  opaque
  any index: Index {
    index.is_of(entries, field, kind) and lay_out(rows, ids, index)
  }
}

spec fn has_index(image: [u8], extents: IndexExtents, entries: [Entry]) -> Bool {
  opaque
  any rows: List<Row> {
    any ids: List<Id> {
      has_list(image, extents.rows, rows)
        and has_list(image, extents.ids, ids)
        and are_index_of(rows, ids, entries, extents.field, extents.kind)
    }
  }
}

spec fn has_contents(image: [u8], contents: Contents, entries: [Entry]) -> Bool {
  has_list(image, contents.entries, entries)
    and (every each in contents.indexes { has_index(image, each, entries) })
    and every field: Field {
      every kind: Kind {
        any each in contents.indexes { each.field == field and each.kind == kind }
      }
    }
}

// Whether these bytes are a snapshot of these entries, with a right index of every kind.
pub spec fn is_image_of(image: [u8], entries: [Entry]) -> Bool {
  opaque
  end = image.size - footer_size
  end >= 0 and signature.bytes.is_prefix_of(image) and any contents: Contents {
    pages.has_value(image, little_endian(image[end..]), end, no_seal, contents)
      and has_contents(image, contents, entries)
  }
}

fn add_index(
  edit image: List<u8>,
  entries: [Entry],
  field: Field,
  kind: Kind,
  page_size: PageSize,
  seal: u32,
) -> IndexExtents {
  claim (old image).is_prefix_of(image)
  claim result.field == field and result.kind == kind and has_index(image, result, entries)

  (rows, ids) = rows_and_ids(Index(entries, field, kind))
  row_extent = pages.add_list(edit image, rows, page_size, seal)
  id_extent = pages.add_list(edit image, ids, page_size, seal)
  IndexExtents { field, kind, rows: row_extent, ids: id_extent }
}

// Tells a snapshot of these from one of any others.
pub fn fingerprint(entries: [Entry], classes: Classes) -> u64 {
  var hash = xxh.Xxh64.new()
  for some_entries in entries.chunks(usual_page_size) { hash.add(bytes.encode(some_entries)) }
  hash.add(bytes.encode(classes))
  hash.digest()
}

// The entries have to be sorted, with none repeated.
pub fn encode(entries: [Entry], classes: Classes, stamp: Stamp, page_size: PageSize) -> List<u8> {
  claim is_image_of(result, entries)

  // Snapshots with the same fingerprint have the same lists, and one with no origin is empty.
  seal = if stamp.origin is some(origin) { u32.wrap(origin.fingerprint) } else { no_seal }
  var image = copy signature.bytes
  var contents = Contents {
    generation: stamp.generation,
    classes,
    entries: pages.add_list(edit image, entries, page_size, seal),
    indexes: [],
    origin: stamp.origin,
    splits_non_joiners: true,
  }

  for field in Field.all {
    for kind in Kind.all {
      invariant signature.bytes.is_prefix_of(image) and has_lists(image, contents, entries)

      extents = add_index(edit image, entries, field, kind, page_size, seal)
      contents.indexes.push(extents)
    }
  }

  spec lists = image
  offset = image.size
  pages.add_page(edit image, no_seal, bytes.encode(contents))
  image.put_le64(u64(offset))
  proof lists_stay(lists, image, contents, entries)
  prove pages.has_value(image, offset, image.size - footer_size, no_seal, contents)
  image
}

type StoredIndex { rows: PagedList<Row>, ids: PagedList<Id> }

pub type Snapshot {
  pub readonly stamp: Stamp,
  pub readonly classes: Classes,
  pub readonly splits_non_joiners: Bool,
  file: io.File,
  entries: PagedList<Entry>,
  indexes: Map<(Field, Kind), StoredIndex>,
}

spec fn StoredIndex.has_lists(self, image: [u8], rows: [Row], ids: [Id]) -> Bool {
  @rows.is_in(image, rows) and @ids.is_in(image, ids)
}

spec fn StoredIndex.is_in(self, image: [u8], entries: [Entry], field: Field, kind: Kind) -> Bool {
  opaque
  any rows: List<Row> {
    any ids: List<Id> {
      @has_lists(image, rows, ids) and are_index_of(rows, ids, entries, field, kind)
    }
  }
}

spec fn Snapshot.is_in(self, image: [u8], entries: [Entry]) -> Bool {
  @entries.is_in(image, entries) and every field: Field {
    every kind: Kind {
      @indexes.get((field, kind)) is some(index) and index.is_in(image, entries, field, kind)
    }
  }
}

// Whether this is a snapshot of these entries, and every read of its file has agreed with `image`.
// `open` establishes that for a file that `encode` wrote, and each method keeps it.
pub spec fn Snapshot.holds(self, image: [u8], entries: [Entry]) -> Bool {
  io.holds(@file.name, image) and @is_in(image, entries)
}

fn read_contents(file: io.File) -> Contents {
  claim every image: List<u8> {
    every entries: List<Entry> {
      if io.holds(file.name, image) and is_image_of(image, entries) {
        fails io.Error or (succeeds and has_contents(image, result, entries))
      }
    }
  }

  if file.read_exact(0, signature.size) != signature.bytes { fail damage(file, 0) }
  end = Size.of(file.size() - footer_size) else fail damage(file, 0)
  offset = file.read_exact(end, footer_size)?.le64(0) else fail damage(file, end)
  pages.read_page<Contents>(file, Size.of(offset) else fail damage(file, end), end, no_seal)
}

fn open_index(take extents: IndexExtents) -> StoredIndex {
  claim every image: List<u8> {
    every entries: List<Entry> {
      if has_index(image, extents, entries) {
        result.is_in(image, entries, extents.field, extents.kind)
      }
    }
  }

  StoredIndex { rows: pages.open<Row>(extents.rows), ids: pages.open<Id>(extents.ids) }
}

pub fn open(folder: io.Folder) -> Snapshot {
  claim never uses files except [files.read]
  claim every image: List<u8> {
    every entries: List<Entry> {
      if io.holds(folder.name_of(file_name), image) and is_image_of(image, entries) {
        fails io.Error or (succeeds and result.holds(image, entries))
      }
    }
  }

  file = folder.open(file_name)
  contents = read_contents(file)
  var stored = Map<(Field, Kind), StoredIndex>()
  for field in Field.all {
    for kind in Kind.all {
      extents = contents.indexes.first_where(each => each.field == field and each.kind == kind)
      stored[(field, kind)] = open_index(extents else fail damage(file, 0))
    }
  }

  Snapshot {
    stamp: Stamp { generation: contents.generation, origin: contents.origin },
    classes: contents.classes,
    splits_non_joiners: contents.splits_non_joiners,
    file,
    entries: pages.open<Entry>(contents.entries),
    indexes: stored,
  }
}

pub fn Snapshot.entry_count(self) -> Size { @entries.size() }

pub fn Snapshot.all_entries(self) -> List<Entry> {
  claim every image: List<u8> {
    every entries: List<Entry> {
      if @holds(image, entries) { fails io.Error or (succeeds and result == entries) }
    }
  }

  @entries.read_range(@file, 0, @entries.size())
}

// Returns every entry that has this text in it, and others from the same pages.
pub fn Snapshot.entries_in_pages_with(self, text: Str) -> List<Entry> {
  @entries.items_in_pages_with(@file, text)
}

pub fn Snapshot.is_sealed(self) -> Bool { @entries.is_sealed() }

// For damage that no one page is to blame for.
pub fn Snapshot.damage(self) -> pages.Damaged { damage(@file, 0) }

pub fn Snapshot.page_with(self, id: Id) -> Page<Entry> {
  claim every image: List<u8> {
    every entries: List<Entry> {
      if @holds(image, entries) and id < entries.size {
        fails io.Error or (succeeds and result.has(id) and result.is_part_of(entries))
      }
    }
  }

  @entries.page_with(@file, id)
}

pub fn Snapshot.has(edit self, wanted: Entry) -> Bool {
  claim every image: List<u8> {
    every entries: List<Entry> {
      if (old self).holds(image, entries) and are_ascending(entries) {
        fails io.Error or (succeeds and @holds(image, entries) and result == entries.has(wanted))
      }
    }
  }

  at = @entries.partition_point(@file, entry => entry < wanted)
  at < @entries.size() and @entries.look_at(@file, at, entry => entry == wanted)
}

fn StoredIndex.ids_before(edit self, file: io.File, at: Size) -> Size {
  claim every image: List<u8> {
    every rows: List<Row> {
      every ids: List<Id> {
        if io.holds(file.name, image)
            and (old self).has_lists(image, rows, ids)
            and at <= rows.size {
          fails io.Error
            or (succeeds and @has_lists(image, rows, ids) and result == start_of(rows, ids, at))
        }
      }
    }
  }

  if at == @rows.size() { @ids.size() } else { @rows.look_at(file, at, row => row.ids_before) }
}

// Returns where the ids that a probe finds begin and end.
fn StoredIndex.span(edit self, file: io.File, probe: Str) -> (Size, Size) {
  claim every image: List<u8> {
    every rows: List<Row> {
      every ids: List<Id> {
        if io.holds(file.name, image) and (old self).has_lists(image, rows, ids) {
          fails io.Error
            or (succeeds
              and @has_lists(image, rows, ids)
              and is_span(rows, ids, probe, result.0, result.1))
        }
      }
    }
  }

  first = @rows.partition_point(file, row => indexes.is_before(row.key, probe))
  end = @rows.partition_point(file, row => not indexes.is_after(row.key, probe))
  (from, to) = (@ids_before(file, first), @ids_before(file, end))
  prove every rows: List<Row> {
    every ids: List<Id> {
      if is_run(rows, probe, first, end)
          and from == start_of(rows, ids, first)
          and to == start_of(rows, ids, end) {
        is_span(rows, ids, probe, from, to)
      }
    }
  } by {
    run_is_span(rows, ids, probe, first, end)
  }

  (from, to)
}

// Returns how many entries the probe finds, without reading their ids.
pub fn Snapshot.count(edit self, field: Field, kind: Kind, probe: Str) -> Int {
  proved require indexes.is_whole(kind, probe)
  claim every image: List<u8> {
    every entries: List<Entry> {
      if (old self).holds(image, entries) {
        fails io.Error
          or (succeeds
            and @holds(image, entries)
            and result == indexes.hits(entries, field, kind, probe))
      }
    }
  }

  edit index = @indexes[(field, kind)]
  spec before = index
  (from, to) = index.span(@file, probe)
  prove every image: List<u8> {
    every entries: List<Entry> {
      if io.holds(@file.name, image) and before.is_in(image, entries, field, kind) {
        index.is_in(image, entries, field, kind)
          and to - from == indexes.hits(entries, field, kind, probe)
      }
    }
  }

  to - from
}

pub fn Snapshot.find(edit self, field: Field, kind: Kind, probe: Str) -> List<Id> {
  // **A stored index never drops a match.**
  claim every image: List<u8> {
    every entries: List<Entry> {
      if (old self).holds(image, entries) {
        fails io.Error
          or (succeeds
            and @holds(image, entries)
            and is_answer(result, entries, field, kind, probe))
      }
    }
  }

  edit index = @indexes[(field, kind)]
  spec before = index
  (from, to) = index.span(@file, probe)
  found = index.ids.read_range(@file, from, to)
  prove every image: List<u8> {
    every entries: List<Entry> {
      if io.holds(@file.name, image) and before.is_in(image, entries, field, kind) {
        index.is_in(image, entries, field, kind) and is_answer(found, entries, field, kind, probe)
      }
    }
  } by {
    unfold before.is_in(image, entries, field, kind)
  }

  found
}

// Reads every page, and returns the entries. It fails unless they're in order, and each index is
// the one that they would be given now.
pub fn Snapshot.check(self) -> ignorable List<Entry> {
  claim if succeeds { are_ascending(result) }
  claim every image: List<u8> {
    every entries: List<Entry> {
      if succeeds and @holds(image, entries) { result == entries }
    }
  }

  entries = @all_entries()
  is_in_order = every at in 1..entries.size { entries[at - 1] < entries[at] }
  if not is_in_order { fail @damage() }
  for (field, kind), index in @indexes {
    (rows, ids) = rows_and_ids(Index(entries, field, kind))
    index.rows.check_equals(@file, rows)
    index.ids.check_equals(@file, ids)
  }

  entries
}
