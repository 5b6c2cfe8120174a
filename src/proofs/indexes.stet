// Why the groups under a probe hold a right answer to it.
part of indexes

proof fn answers_every_probe(index: Index, entries: [Entry], field: Field, kind: Kind) {
  require every group in index.groups {
    every id in group.ids { id < entries.size }
  }

  require every id, entry in entries {
    every probe: Text {
      if finds(kind, probe, entry.sequence(field)) {
        any group in index.groups { group.key.starts_with(probe) and group.ids.has(id) }
      }
    }
  }

  require every probe: Text {
    if is_whole(kind, probe) {
      grouped_count(index.groups, probe) == hits(entries, field, kind, probe)
    }
  }

  claim index.is_of(entries, field, kind)

  prove every probe: Text {
    index.ids_under(probe).size == grouped_count(index.groups, probe)
  } by {
    ids_are_counted(index.groups, probe)
  }
}

spec fn finds_one_at_most(probe: Str, keys: [Packed]) -> Bool {
  every first in keys {
    every second in keys {
      if first.starts_with(probe) and second.starts_with(probe) { first == second }
    }
  }
}

spec fn filed_count(filed: Filed, probe: Str) -> Int {
  filed.entry_list().sum(each => if each.key.starts_with(probe) { each.value.size } else { 0 })
}

spec fn grouped_count(groups: [Group], probe: Str) -> Int {
  groups.sum(group => if group.key.starts_with(probe) { group.ids.size } else { 0 })
}

proof fn ids_are_counted(groups: [Group], probe: Str) {
  claim ids_in(groups.filter(group => group.key.starts_with(probe))).size
    == grouped_count(groups, probe)
}

// The key's last byte is its third tab, so a probe that has three can't stop short of it.
proof fn whole_probe_is_key(fragment: [[u8]], probe: Str) {
  require fragment.size == fragment_size, have_no_tab(fragment), is_whole(:fragment, probe)
  require probe.bytes.is_prefix_of(packed(fragment))
  claim probe.bytes == packed(fragment)

  key = packed(fragment)
  prove key == fragment[0] + ['\t'] + fragment[1] + ['\t'] + fragment[2] + ['\t']
  prove key[..key.size - 1].count_of('\t') == 2
}

proof fn sizes_add_up(groups: [Group]) {
  claim ids_in(groups).size == groups.sum(group => group.ids.size)
}
