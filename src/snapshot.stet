// The snapshot is a file that's never changed, only replaced. It holds the sorted entries, an index
// of each kind for each field, and the classes. In order, it has:
//
//   the signature, the pages of each list, a page of Contents, and that page's offset in 8 bytes
import bytes { Bytes }
import io
import ./entries { Entry, Field }
import ./indexes { Id, Index, Kind }
import ./notation { Classes }
import ./pages { Extent, Page, PageSize, PagedList, damage }
import ./symbols { Packed }

const signature = "lexicon snapshot 1\n"
const footer_size = 8
pub const usual_page_size: PageSize = 128

data Contents { generation: Size, classes: Classes, entries: Extent, indexes: List<IndexExtents> }
data IndexExtents { field: Field, kind: Kind, rows: Extent, ids: Extent }

// An index is a sorted list of rows, and a list of all of their ids. `ids_before` is the stored
// count: two of them give the number of ids under any range of keys, without reading one.
data Row { key: Packed, ids_before: Size }

Contents is Bytes
Row is Bytes

fn rows_and_ids(index: Index) -> (List<Row>, List<Id>) {
  var rows = List<Row>(), ids = List<Id>()
  for group in index.groups {
    rows.push(Row { key: group.key, ids_before: ids.size })
    ids.extend(group.ids)
  }

  (rows, ids)
}

// The entries have to be sorted, with none repeated.
pub fn encode(
  entries: [Entry],
  classes: Classes,
  generation: Size,
  page_size: PageSize,
) -> List<u8> {
  var image = copy signature.bytes
  var contents = Contents {
    generation,
    classes,
    entries: pages.add_list(edit image, entries, page_size),
    indexes: [],
  }

  for field in Field.all {
    for kind in Kind.all {
      (rows, ids) = rows_and_ids(Index(entries, field, kind))
      contents.indexes.push(IndexExtents {
        field,
        kind,
        rows: pages.add_list(edit image, rows, page_size),
        ids: pages.add_list(edit image, ids, page_size),
      })
    }
  }

  offset = image.size
  pages.add_page(edit image, bytes.encode(contents))
  image.put_le64(u64(offset))
  image
}

type StoredIndex { rows: PagedList<Row>, ids: PagedList<Id> }

pub type Snapshot {
  pub readonly generation: Size,  // How many snapshots came before it.
  pub readonly classes: Classes,
  file: io.File,
  entries: PagedList<Entry>,
  indexes: Map<(Field, Kind), StoredIndex>,
}

fn read_contents(file: io.File) -> Contents {
  if file.read_exact(0, signature.size) != signature.bytes { fail damage(file, 0) }
  end = Size.of(file.size() - footer_size) else fail damage(file, 0)
  offset = file.read_exact(end, footer_size)?.le64(0) else fail damage(file, end)
  pages.read_page<Contents>(file, Size.of(offset) else fail damage(file, end), end)
}

pub fn open(path: Path) -> Snapshot {
  file = io.open(path)
  Contents { generation, classes, entries, indexes } = read_contents(file)
  var stored = Map<(Field, Kind), StoredIndex>()
  for each in take indexes {
    stored[(each.field, each.kind)] = StoredIndex {
      rows: pages.open<Row>(each.rows),
      ids: pages.open<Id>(each.ids),
    }
  }

  if stored.size != Field.all.size * Kind.all.size { fail damage(file, 0) }
  Snapshot { generation, classes, file, entries: pages.open<Entry>(entries), indexes: stored }
}

pub fn Snapshot.entry_count(self) -> Size { @entries.size() }

pub fn Snapshot.all_entries(self) -> List<Entry> { @entries.read_range(@file, 0, @entries.size()) }

pub fn Snapshot.page_with(self, id: Id) -> Page<Entry> { @entries.page_with(@file, id) }

pub fn Snapshot.has(edit self, wanted: Entry) -> Bool {
  at = @entries.partition_point(@file, entry => entry < wanted)
  at < @entries.size() and @entries.look_at(@file, at, entry => entry == wanted)
}

fn StoredIndex.ids_before(edit self, file: io.File, at: Size) -> Size {
  if at == @rows.size() { @ids.size() } else { @rows.look_at(file, at, row => row.ids_before) }
}

// Returns where the ids that a probe finds begin and end.
fn StoredIndex.span(edit self, file: io.File, probe: Str) -> (Size, Size) {
  first = @rows.partition_point(file, row => indexes.is_before(row.key, probe))
  end = @rows.partition_point(file, row => not indexes.is_after(row.key, probe))
  (@ids_before(file, first), @ids_before(file, end))
}

// An entry counts once for each key of it that the probe finds.
pub fn Snapshot.count(edit self, field: Field, kind: Kind, probe: Str) -> Int {
  (from, to) = @indexes[(field, kind)].span(@file, probe)
  to - from
}

pub fn Snapshot.find(edit self, field: Field, kind: Kind, probe: Str) -> List<Id> {
  edit index = @indexes[(field, kind)]
  (from, to) = index.span(@file, probe)
  index.ids.read_range(@file, from, to)
}

// Reads every page, and fails unless each index is the one that the entries would be given now.
pub fn Snapshot.check(self) {
  entries = @all_entries()
  for (field, kind), index in @indexes {
    (rows, ids) = rows_and_ids(Index(entries, field, kind))
    index.rows.check_equals(@file, rows)
    index.ids.check_equals(@file, ids)
  }
}
