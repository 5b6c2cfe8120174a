import system { FakeDisk }

with Fs, Disk, FileInfo, FileControl = FakeDisk.new()

fn saved(items: [u16], page_size: PageSize) -> PagedList<u16> {
  var image: List<u8> = [9, 9]
  extent = add_list(edit image, items, page_size, 7)
  Fs.files["list"] = image
  open<u16>(extent)
}

fn range_of(list: PagedList<u16>, from: Size, to: Size) -> List<u16> {
  list.read_range(io.open("list"), from, to)
}

test "a paged list reads as the list that was written" (unsorted: List<u16>, wanted: u16) {
  items = unsorted.sorted()
  var list = saved(items, each(1, 3, 128))
  file = io.open("list")
  at = list.partition_point(file, item => item < wanted)
  expect at == items.count(item => item < wanted)
  expect range_of(list, 0, at) == items[..at] and range_of(list, at, items.size) == items[at..]

  for position, item in items {
    page = list.page_with(file, position)
    expect page.has(position) and page.items[position - page.first] == item
  }
}

test "a changed byte or a missing end is damage" {
  list = saved([1, 2, 300, 4, 5], 2)
  at = each(2..Fs.files["list"].size)
  if each(true, false) { Fs.files["list"][at] ^= 1 } else { Fs.files["list"].truncate(at) }
  expect range_of(list, 0, 5) fails Damaged { .. }
}

test "pages that have changed places are damage" {
  list = saved([1, 2], 1)
  image = io.read("list")
  middle = list.extent.bounds[1]
  Fs.files["list"] = concat([image[..2], image[middle..], image[2..middle]])
  expect range_of(list, 0, 2) fails Damaged { .. }
}

test "a page with another seal, or with none, is damage" {
  list = open<u16>(Extent { ..saved([1, 2], 2).extent, seal: each(no_seal, 6, 1 << 31) })
  expect range_of(list, 0, 2) fails Damaged { .. }
}

test "a position past the end is damage" {
  var list = saved([1, 2], 2)
  expect list.look_at(io.open("list"), 2, item => item) fails Damaged { .. }
  expect list.page_with(io.open("list"), 2) fails Damaged { .. }
  expect range_of(list, 1, 3) fails Damaged { .. }
}

test "a page that passes its checksum but has the wrong number of items is damage" {
  bounds = saved([1, 2, 3], 2).extent.bounds
  list = open<u16>(Extent { size: 4, page_size: 2, bounds, seal: 7 })
  expect list.page_with(io.open("list"), 2) fails Damaged { .. }
}

test "a list isn't equal to its first pages alone" {
  list = saved([1, 2, 3, 4], 2)
  expect list.check_equals(io.open("list"), [1, 2, 3, 4]) succeeds
  expect list.check_equals(io.open("list"), [1, 2]) fails Damaged { .. }
}
