// Makes up for what older files lack. They come in three forms, and each also lacks what the later
// ones do:
//
//   Form       It's told by                        What it lacks
//   untied     a snapshot with no `origin`, and    Only `generation` ties its head to its snapshot.
//              a head with no `fingerprint`        An empty log may have no file.
//   unsealed   an Extent whose `seal` is no_seal   A page from another snapshot passes its checksum.
//   unsplit    `splits_non_joiners` is false       In its spellings and its log's, U+200C is part
//                                                  of the letter before it.
//
// The untied form is the first build's. The empty snapshot that `init` saves has no origin or seal
// either, and needs none. A lexicon keeps its form until its next snapshot, which is in today's.
//
// An older lexicon's entries may also hold what no command lets in today, and a new snapshot keeps
// that: invisible characters, which a pattern finds by a `\`, and variant numbers, which
// commands.stet has a kind of Removal for.
//
// README.md says what that means for a user, and end_to_end/older_lexicons/ has such files.
import ./edit_log { Edit, Head, Stamp }
import ./entries { Entry }
import ./snapshot { Snapshot }
import ./symbols { non_joiner }

// An untied snapshot doesn't say which head it replaced, so any earlier untied one is taken for it.
pub fn untied_has_replaced(stamp: Stamp, head: Head) -> Bool {
  head.fingerprint is none and head.generation < stamp.generation
}

// In an unsealed snapshot, only the fingerprint shows that none of the entries are from another. An
// untied one doesn't even have that, and passes.
pub fn refuse_unsealed_if_mixed(stored: Snapshot) {
  if not stored.is_sealed()
      and stored.stamp.origin is some(origin)
      and snapshot.fingerprint(stored.all_entries(), stored.classes) != origin.fingerprint {
    fail stored.damage()
  }
}

// Returns the edits that replace each entry of an unsplit snapshot with the one that it would be
// today. They're made in memory before the log's, so indexes and counts need no special case.
pub fn edits_that_split(stored: Snapshot) -> List<Edit> {
  claim never uses files except [files.read]
  claim if succeeds and stored.splits_non_joiners { result.is_empty() }

  var edits = List<Edit>()
  if stored.splits_non_joiners { return edits }
  for entry in stored.entries_in_pages_with(non_joiner) {
    split = split_entry(entry)
    if split != entry { edits.append([:remove(entry), :add(split)]) }
  }

  edits
}

// Returns a logged edit as it would be logged today.
pub fn split_logged(logged: Edit) -> Edit {
  // Only a spelling with a non-joiner can come out different.
  claim result == logged or match logged {
    :add(entry) | :remove(entry) => entry.spelling.contains(non_joiner)
    :define_class(_, _) | :drop_class(_) => false
  }

  match logged {
    :add(entry) => :add(split_entry(entry))
    :remove(entry) => :remove(split_entry(entry))
    :define_class(_, _) | :drop_class(_) => logged
  }
}

fn split_entry(entry: Entry) -> Entry {
  claim if not entry.spelling.contains(non_joiner) { result == entry }

  if not entry.spelling.contains(non_joiner) { return entry }
  Entry { ..entry, spelling: symbols.pack_typed(symbols.letters(entry.written(:spelling))) }
}
