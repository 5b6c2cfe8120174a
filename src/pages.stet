// Keeps long lists in a file as pages with checksums, so that a search reads only what it needs.
import bytes { Bytes }
import crc
import io

// The file's bytes, somewhere from this offset on, aren't what was written there.
pub data Damaged { file: Text, offset: Int }

pub fn damage(file: io.File, offset: Int) -> Damaged { Damaged { file: file.name, offset } }

pub trait Stored = Bytes<bytes.Anywhere>

const checksum_size = 4

// The offset is part of the checksum, so a page that lands in another's place is noticed.
fn checksum(offset: Size, contents: [u8]) -> u32 { crc.crc32c(u32.wrap(offset), contents) }

// Adds a page to a file that's being built in memory.
pub fn add_page(edit image: List<u8>, contents: [u8]) {
  image.put_le32(checksum(image.size, contents))
  image.extend(contents)
}

pub fn read_page<T: Stored + Owned>(file: io.File, from: Size, to: Size) -> T {
  if to - from < checksum_size { fail damage(file, from) }
  page = file.read_exact(from, to - from) else fail damage(file, from)
  contents = page[checksum_size..]
  if page.le32(0) != checksum(from, contents) { fail damage(file, from) }
  bytes.try_decode<T>(contents) else fail damage(file, from)
}

// How many items a page holds.
pub type PageSize = Int where 1 <= it <= 1 << 16

// Where a list is in the file. Page n runs from `bounds[n]` to `bounds[n + 1]`.
pub data Extent { size: Size, page_size: PageSize, bounds: List<Size> }
  where bounds.size == size.ceil_div(page_size) + 1

pub fn add_list<T: Stored + Owned>(
  edit image: List<u8>,
  items: [T],
  page_size: PageSize,
) -> Extent {
  var bounds: List<Size> = [image.size]
  for page in items.chunks(page_size) {
    add_page(edit image, bytes.encode(page))
    bounds.push(image.size)
  }

  Extent { size: items.size, page_size, bounds }
}

// A list that `add_list` wrote. Binary searches keep coming back to the same pages, so those are
// kept. Reading in order keeps none.
pub type PagedList<T> { extent: Extent, kept: Map<Int, List<T>> }

pub fn open<T>(take extent: Extent) -> PagedList<T> { PagedList { extent, kept: Map() } }

pub fn PagedList.size(self) -> Size { @extent.size }

fn read_items<T: Stored + Owned>(file: io.File, extent: Extent, page: Int) -> List<T> {
  items = read_page<List<T>>(file, extent.bounds[page], extent.bounds[page + 1])
  if items.size != min(extent.page_size, extent.size - page * extent.page_size) {
    fail damage(file, extent.bounds[page])
  }

  items
}

// Positions come from other lists in the file, so one that's out of range is damage.
fn PagedList.check_range(self, file: io.File, from: Size, to: Int) {
  if not (from <= to <= @extent.size) { fail damage(file, @extent.bounds[0]) }
}

pub fn PagedList.get<T: Stored + Owned>(edit self, file: io.File, at: Size) -> edit T
    fails Damaged | io.Error {
  @check_range(file, at, at + 1)
  page = at / @extent.page_size
  edit items = @kept.get_or_insert_by(page, () => read_items<T>(file, @extent, page))
  items[at % @extent.page_size]
}

// Returns the first position for which `is_before` is false, as a slice's `partition_point` does.
pub fn PagedList.partition_point<T: Stored + Owned>(
  edit self,
  file: io.File,
  is_before: fn(T) -> Bool,
) -> Size {
  var low = 0, high = @extent.size
  while low < high {
    middle = (low + high) / 2
    if is_before(@get(file, middle)) { low = middle + 1 } else { high = middle }
  }

  low
}

// Some neighboring items, of which the first is at position `first` in their list.
pub data Page<T> { first: Size = 0, items: List<T> = [] }

pub fn Page.has(self, at: Size) -> Bool { 0 <= at - @first < @items.size }

pub fn PagedList.page_with<T: Stored + Owned>(self, file: io.File, at: Size) -> Page<T> {
  @check_range(file, at, at + 1)
  page = at / @extent.page_size
  Page { first: page * @extent.page_size, items: read_items<T>(file, @extent, page) }
}

pub fn PagedList.read_range<T: Stored + Owned + Copy>(
  self,
  file: io.File,
  from: Size,
  to: Size,
) -> List<T> {
  @check_range(file, from, to)
  var items = List<T>()
  while items.size < to - from {
    at = from + items.size
    page = @page_with(file, at)
    items.extend(page.items[at - page.first..].first_items(to - at))
  }

  items
}

pub fn PagedList.check_equals<T: Stored + Owned + Equal>(self, file: io.File, expected: [T]) {
  if expected.size != @extent.size { fail damage(file, @extent.bounds[0]) }
  var page = 0
  for items in expected.chunks(@extent.page_size) {
    if read_items<T>(file, @extent, page) != items { fail damage(file, @extent.bounds[page]) }
    page += 1
  }
}
