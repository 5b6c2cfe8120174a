// An entry is one pronunciation of one word.
import bytes { Bytes }
import ./invisible
import ./symbols { Packed }

pub data Entry { spelling: Packed, sounds: Packed }

pub Entry is Ordered
pub Entry is Bytes

pub spec fn Entry.is_visible(self) -> Bool {
  not invisible.is_in(@spelling) and not invisible.is_in(@sounds)
}

// Makes an entry that's to be added. One that's stored already may hold invisible characters.
pub fn new_entry(take spelling: Packed, take sounds: Packed) -> Entry {
  claim if succeeds { result.is_visible() }

  invisible.refuse(spelling)
  invisible.refuse(sounds)
  Entry { spelling, sounds }
}

// Whether the entries are sorted, with none repeated.
pub spec fn are_ascending(entries: [Entry]) -> Bool {
  every j in 0..entries.size {
    every i in 0..j { entries[i] < entries[j] }
  }
}

pub type Field = spelling | sounds

pub spec fn Entry.sequence(self, field: Field) -> [[u8]] {
  symbols.unpacked(if field is :spelling { @spelling } else { @sounds })
}

pub fn Entry.symbols(self, field: Field) -> List<Str> {
  claim result == @sequence(field)

  match field {
    :spelling => symbols.unpack(@spelling)
    :sounds => symbols.unpack(@sounds)
  }
}

pub fn Entry.written(self, field: Field) -> Text {
  @symbols(field).join(if field is :spelling { "" } else { " " })
}

// Returns the entry as a line of a listing, without the line's end.
pub fn Entry.line(self) -> Text { "{@written(:spelling)}\t{@written(:sounds)}" }
