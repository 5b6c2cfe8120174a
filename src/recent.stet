// How the lexicon differs from its snapshot, once the log has been replayed.
import ./edit_log { Edit, all_take_effect, has_after }
import ./entries { Entry, are_ascending }

// `added` has only entries that the snapshot lacks, and `removed` only ones that it has. So a count
// is the snapshot's, plus that of `added`, less that of `removed`.
pub type Recent { pub readonly added: Set<Entry>, pub readonly removed: Set<Entry> }
  claim every entry in @added { not @removed.has(entry) }

// Whether this is just how the edits leave the stored entries.
pub spec fn Recent.follows(self, stored: [Entry], edits: [Edit]) -> Bool {
  opaque
  every entry: Entry {
    @added.has(entry) == (has_after(stored, edits, entry) and not stored.has(entry))
      and @removed.has(entry) == (stored.has(entry) and not has_after(stored, edits, entry))
  }
}

pub fn Recent.new() -> Recent {
  claim every stored: List<Entry> { result.follows(stored, []) }

  Recent { added: Set(), removed: Set() }
}

// Whether the lexicon has an entry, given whether the snapshot does.
pub fn Recent.has(self, entry: Entry, is_stored: Bool) -> Bool {
  if is_stored { not @removed.has(entry) } else { @added.has(entry) }
}

// Whether the entry is in neither set, or only in the one that it may be in.
spec fn Recent.is_in_step(self, entry: Entry, is_stored: Bool) -> Bool {
  if is_stored { not @added.has(entry) } else { not @removed.has(entry) }
}

spec fn Recent.differs_only_at(self, other: Recent, changed: Entry) -> Bool {
  every entry: Entry {
    entry == changed
      or (@added.has(entry) == other.added.has(entry)
        and @removed.has(entry) == other.removed.has(entry))
  }
}

// Adds an entry that the lexicon lacks. It doesn't have to look in the snapshot, so nor does a
// replay.
pub fn Recent.add(edit self, entry: Entry) {
  claim @differs_only_at(old self, entry)
  claim every is_stored: Bool {
    if (old self).is_in_step(entry, is_stored) and not (old self).has(entry, is_stored) {
      @is_in_step(entry, is_stored) and @has(entry, is_stored)
    }
  }

  if not @removed.swap_remove(entry) { @added.add(entry) }
}

// Removes an entry that the lexicon has.
pub fn Recent.remove(edit self, entry: Entry) {
  claim @differs_only_at(old self, entry)
  claim every is_stored: Bool {
    if (old self).is_in_step(entry, is_stored) and (old self).has(entry, is_stored) {
      @is_in_step(entry, is_stored) and not @has(entry, is_stored)
    }
  }

  if not @added.swap_remove(entry) { @removed.add(entry) }
}

// Whether these edits could have been logged after a snapshot of these entries.
pub fn can_follow(stored: [Entry], edits: [Edit]) -> Bool {
  proved require are_ascending(stored)
  claim result == all_take_effect(stored, edits)

  var recent = Recent()
  for done, each in edits {
    invariant all_take_effect(stored, edits[..done]) and recent.follows(stored, edits[..done])

    proof first_ones_take_effect(stored, edits, done + 1)
    match each {
      :add(entry) => {
        if recent.has(entry, is_among(stored, entry)) { return false }
        recent.add(entry)
      }
      :remove(entry) => {
        if not recent.has(entry, is_among(stored, entry)) { return false }
        recent.remove(entry)
      }
      :define_class(_, _) | :drop_class(_) => {}
    }
  }

  true
}

fn is_among(stored: [Entry], wanted: Entry) -> Bool {
  proved require are_ascending(stored)
  claim result == stored.has(wanted)

  stored.get(stored.partition_point(entry => entry < wanted)) == wanted
}

proof fn first_ones_take_effect(stored: [Entry], edits: [Edit], count: Int) {
  require 0 <= count <= edits.size
  claim if all_take_effect(stored, edits) { all_take_effect(stored, edits[..count]) }
}
