// Keeps long lists in a file as pages with checksums, so that a search reads only what it needs.
import bytes { Bytes }
import crc
import io

// The file's bytes, somewhere from this offset on, aren't what was written there.
pub data Damaged { file: Text, offset: Int }

pub fn damage(file: io.File, offset: Int) -> Damaged { Damaged { file: file.name, offset } }

pub trait Stored = Bytes<bytes.Anywhere>

const checksum_size = 4

// A seal is a number that tells one file's pages from another's. A page that's read by itself needs
// none.
pub const no_seal: u32 = 0

// The offset and the seal are part of the checksum, so a page is noticed if it lands in another's
// place, or comes from the same place in another file.
fn checksum(offset: Size, seal: u32, contents: [u8]) -> u32 {
  crc.crc32c(u32.wrap(offset) ^ seal, contents)
}

// Whether the bytes `from..to` of a file are a page with these contents.
pub spec fn has_page(image: [u8], from: Int, to: Int, seal: u32, contents: [u8]) -> Bool {
  opaque
  0 <= from
    and to == from + checksum_size + contents.size
    and to <= image.size
    and image[from + checksum_size..to] == contents
    and little_endian(image[from..from + checksum_size])
      == crc.crc32c_of(u32(from % (1 << 32)) ^ seal, contents)
}

pub spec fn has_value<T: Stored>(image: [u8], from: Int, to: Int, seal: u32, value: T) -> Bool {
  has_page(image, from, to, seal, bytes.written(value)) and bytes.fits(value)
}

// Adds a page to a file that's being built in memory.
pub fn add_page(edit image: List<u8>, seal: u32, contents: [u8]) {
  claim (old image).is_prefix_of(image)
    and has_page(image, old image.size, image.size, seal, contents)

  image.put_le32(checksum(image.size, seal, contents))
  image.extend(contents)
}

pub fn read_page<T: Stored + Owned>(file: io.File, from: Size, to: Size, seal: u32) -> T {
  claim every image: List<u8> {
    every value: T {
      if io.holds(file.name, image)
          and has_value(image, from, to, seal, value)
          and bytes.is_lossless<T>() {
        fails io.Error or (succeeds and bytes.is_copy(some(result), value))
      }
    }
  }

  page = read_checked(file, from, to, seal)
  bytes.try_decode<T>(page[checksum_size..]) else fail damage(file, from)
}

// Returns a page's bytes, with its checksum.
fn read_checked(file: io.File, from: Size, to: Size, seal: u32) -> List<u8> {
  if to - from < checksum_size { fail damage(file, from) }
  page = file.read_exact(from, to - from) else fail damage(file, from)
  if page.le32(0) != checksum(from, seal, page[checksum_size..]) { fail damage(file, from) }
  page
}

// How many items a page holds.
pub type PageSize = Int where 1 <= it <= 1 << 16

// Where a list is in the file. Page n runs from `bounds[n]` to `bounds[n + 1]`. An unsealed
// snapshot's lists have no seal (see older.stet).
pub data Extent { size: Size, page_size: PageSize, bounds: List<Size>, seal: u32 = 0 }
  where bounds.size == size.ceil_div(page_size) + 1

spec fn page_of<T: Exact>(items: [T], page_size: Int, page: Int) -> [T] {
  from = (page * page_size).clamp(0, items.size)
  items[from..(page * page_size + page_size).clamp(from, items.size)]
}

// Whether a file has these items where the extent says.
pub spec fn has_list<T: Stored + Owned>(image: [u8], extent: Extent, items: [T]) -> Bool {
  opaque
  extent.size == items.size and every page in 0..extent.bounds.size - 1 {
    has_value<List<T>>(
      image,
      extent.bounds[page],
      extent.bounds[page + 1],
      extent.seal,
      page_of(items, extent.page_size, page),
    )
  }
}

// Adding to a file leaves the lists that it already has.
pub proof fn list_stays<T: Stored + Owned>(image: [u8], longer: [u8], extent: Extent, items: [T]) {
  require image.is_prefix_of(longer), has_list(image, extent, items)
  claim has_list(longer, extent, items)
}

pub fn add_list<T: Stored + Owned>(
  edit image: List<u8>,
  items: [T],
  page_size: PageSize,
  seal: u32,
) -> Extent {
  claim (old image).is_prefix_of(image) and has_list(image, result, items)

  var bounds: List<Size> = [image.size]
  for page in 0..items.size.ceil_div(page_size) {
    invariant (old image).is_prefix_of(image)
      and bounds.size == page + 1
      and bounds[page] == image.size
    invariant every done in 0..page {
      has_value<List<T>>(
        image,
        bounds[done],
        bounds[done + 1],
        seal,
        page_of(items, page_size, done),
      )
    }

    some_items = items[page * page_size..].first_items(page_size)
    add_page(edit image, seal, bytes.encode(some_items))
    bounds.push(image.size)
  }

  Extent { size: items.size, page_size, bounds, seal }
}

// A list that `add_list` wrote. Binary searches keep coming back to the same pages, so those are
// kept. Reading in order keeps none.
pub type PagedList<T> { extent: Extent, kept: Map<Int, List<T>> }

// Whether this is the list `all`, in a file with these bytes.
pub spec fn PagedList.is_in<T: Stored + Owned>(self, image: [u8], all: [T]) -> Bool {
  opaque

  claim if result { @extent.size == all.size }

  has_list(image, @extent, all)
    and every page, items in @kept { identical(items, page_of(all, @extent.page_size, page)) }
}

pub fn open<T: Stored + Owned>(take extent: Extent) -> PagedList<T> {
  claim every image: List<u8> {
    every all: List<T> {
      if has_list(image, extent, all) { result.is_in(image, all) }
    }
  }

  PagedList { extent, kept: Map() }
}

pub fn PagedList.size(self) -> Size { @extent.size }

pub fn PagedList.is_sealed(self) -> Bool { @extent.seal != no_seal }

fn read_items<T: Stored + Owned>(file: io.File, extent: Extent, page: Int) -> List<T> {
  claim every image: List<u8> {
    every all: List<T> {
      if io.holds(file.name, image) and has_list(image, extent, all) {
        fails io.Error or (succeeds and identical(result, page_of(all, extent.page_size, page)))
      }
    }
  }

  items = read_page<List<T>>(file, extent.bounds[page], extent.bounds[page + 1], extent.seal)
  if items.size != min(extent.page_size, extent.size - page * extent.page_size) {
    fail damage(file, extent.bounds[page])
  }

  items
}

// Positions come from other lists in the file, so one that's out of range is damage.
fn PagedList.check_range(self, file: io.File, from: Size, to: Int) {
  if not (from <= to <= @extent.size) { fail damage(file, @extent.bounds[0]) }
}

// Returns what `look` makes of the item at this position.
pub fn PagedList.look_at<T: Stored + Owned, R: Plain>(
  edit self,
  file: io.File,
  at: Size,
  look: fn(T) -> R,
) -> R {
  claim identical(@extent, old @extent)
  claim every image: List<u8> {
    every all: List<T> {
      if io.holds(file.name, image) and (old self).is_in(image, all) and at < all.size {
        fails io.Error or (succeeds and @is_in(image, all) and identical(result, look(all[at])))
      }
    }
  }

  @check_range(file, at, at + 1)
  page = at / @extent.page_size
  items = @kept.get_or_insert_by(page, () => read_items<T>(file, @extent, page))
  look(items[at % @extent.page_size])
}

// Returns the first position for which `is_before` is false, as a slice's `partition_point` does.
pub fn PagedList.partition_point<T: Stored + Owned>(
  edit self,
  file: io.File,
  is_before: fn(T) -> Bool,
) -> Size {
  claim every image: List<u8> {
    every all: List<T> {
      if io.holds(file.name, image) and (old self).is_in(image, all) {
        fails io.Error
          or (succeeds
            and @is_in(image, all)
            and result <= all.size
            and (result == 0 or is_before(all[result - 1]))
            and (result == all.size or not is_before(all[result])))
      }
    }
  }

  var low = 0, high = @extent.size
  while low < high {
    invariant every image: List<u8> {
      every all: List<T> {
        if io.holds(file.name, image) and (old self).is_in(image, all) {
          @is_in(image, all)
            and 0 <= low <= high <= all.size
            and (low == 0 or is_before(all[low - 1]))
            and (high == all.size or not is_before(all[high]))
        }
      }
    }

    middle = (low + high) / 2
    if @look_at(file, middle, is_before) { low = middle + 1 } else { high = middle }
  }

  low
}

// Some neighboring items, of which the first is at position `first` in their list.
pub data Page<T> { first: Size = 0, items: List<T> = [] }

pub fn Page.has(self, at: Size) -> Bool { 0 <= at - @first < @items.size }

pub spec fn Page.is_part_of<T>(self, all: [T]) -> Bool {
  @first + @items.size <= all.size and identical(@items, all[@first..@first + @items.size])
}

pub fn PagedList.page_with<T: Stored + Owned>(self, file: io.File, at: Size) -> Page<T> {
  claim every image: List<u8> {
    every all: List<T> {
      if io.holds(file.name, image) and @is_in(image, all) and at < all.size {
        fails io.Error or (succeeds and result.has(at) and result.is_part_of(all))
      }
    }
  }

  @check_range(file, at, at + 1)
  page = at / @extent.page_size
  Page { first: page * @extent.page_size, items: read_items<T>(file, @extent, page) }
}

pub fn PagedList.read_range<T: Stored + Owned + Copy>(
  self,
  file: io.File,
  from: Size,
  to: Size,
) -> List<T> {
  claim every image: List<u8> {
    every all: List<T> {
      if io.holds(file.name, image) and @is_in(image, all) and from <= to <= all.size {
        fails io.Error or (succeeds and identical(result, all[from..to]))
      }
    }
  }

  @check_range(file, from, to)
  var items = List<T>()
  while items.size < to - from {
    at = from + items.size
    page = @page_with(file, at)
    items.extend(page.items[at - page.first..].first_items(to - at))
  }

  items
}

// Returns the items of each page that has this text in it. It decodes no other page, so it's much
// quicker than reading them all.
pub fn PagedList.items_in_pages_with<T: Stored + Owned>(self, file: io.File, text: Str) -> List<T> {
  var items = List<T>()
  for page in 0..@extent.bounds.size - 1 {
    (from, to) = (@extent.bounds[page], @extent.bounds[page + 1])
    if read_checked(file, from, to, @extent.seal).contains(text) {
      items.append(read_items<T>(file, @extent, page))
    }
  }

  items
}

pub fn PagedList.check_equals<T: Stored + Owned + Equal>(self, file: io.File, expected: [T]) {
  if expected.size != @extent.size { fail damage(file, @extent.bounds[0]) }
  var page = 0
  for items in expected.chunks(@extent.page_size) {
    if read_items<T>(file, @extent, page) != items { fail damage(file, @extent.bounds[page]) }
    page += 1
  }
}
