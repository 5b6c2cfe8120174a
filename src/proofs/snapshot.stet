// Why a snapshot's lists stay in place as it's written, and why two rows bound a probe's ids.
part of snapshot

spec fn has_lists(image: [u8], contents: Contents, entries: [Entry]) -> Bool {
  has_list(image, contents.entries, entries)
    and every each in contents.indexes { has_index(image, each, entries) }
}

proof fn index_stays(image: [u8], longer: [u8], extents: IndexExtents, entries: [Entry]) {
  require image.is_prefix_of(longer), has_index(image, extents, entries)
  claim has_index(longer, extents, entries)
}

proof fn lists_stay(image: [u8], longer: [u8], contents: Contents, entries: [Entry]) {
  require image.is_prefix_of(longer), has_lists(image, contents, entries)
  claim has_lists(longer, contents, entries)

  prove every each in contents.indexes { has_index(longer, each, entries) } by {
    index_stays(image, longer, each, entries)
  }
}
