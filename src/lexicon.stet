// A lexicon is a folder with a snapshot, and a log of the edits since then.
//
// A command opens the folder once, and reaches the lock and every file through that. So it stays
// with one lexicon, even if another is given the same path meanwhile.
import file_trees
import io
import ./edit_log { Edit, Head, Origin, Stamp, all_take_effect, first_stamp, has_after }
import ./entries { Entry, are_ascending }
import ./notation { Classes }
import ./older
import ./pages { PageSize }
import ./recent { Recent }
import ./snapshot { Snapshot }

part search, proofs/search, proofs/counts

// Every command replays the log, so a change that would make it longer than `max_logged_edits`
// writes a new snapshot instead. Tests choose smaller numbers.
pub data Tuning { page_size: PageSize = snapshot.usual_page_size, max_logged_edits: Size = 1000 }

pub table FolderProblem | message: LogLine {
  no_lexicon            | "there's no lexicon there (`init` makes one)"
  not_empty             | "the folder isn't empty"
}

// `opening_edits` are made to the snapshot each time it's opened: first any that
// `older.edits_that_split` gives, which are never logged, and then the `logged_count` that are in
// the log. `unsaved` are those that have been applied since.
pub type Lexicon {
  pub readonly classes: Classes,
  snapshot: Snapshot,
  recent: Recent,
  head: Head,
  pub readonly logged_count: Size,
  opening_edits: List<Edit>,
  unsaved: List<Edit> = [],
}
  // `recent` is just how the edits leave the snapshot, and only `apply` adds to them.
  claim is_replayed(@recent, @opening_edits + @unsaved)
  claim every pub method except [apply] { @edits() == (old self).edits() }

  // No method spoils an intact lexicon. In particular, none logs an edit that changes nothing.
  claim every pub method {
    every image: List<u8> {
      every stored: List<Entry> {
        if (old self).is_intact(image, stored) {
          fails io.Error or (succeeds and @is_intact(image, stored))
        }
      }
    }
  }

// The condition of most claims here: the snapshot's file has read as `image`, which was encoded
// from the sorted entries `stored`, and every edit since then changed something.
pub spec fn Lexicon.is_intact(self, image: [u8], stored: [Entry]) -> Bool {
  @snapshot.holds(image, stored) and are_ascending(stored) and all_take_effect(stored, @edits())
}

pub spec fn Lexicon.edits(self) -> [Edit] { @opening_edits + @unsaved }

// Whether `all` is the whole dictionary, sorted, as a full scan would read it.
pub spec fn is_dictionary(all: [Entry], stored: [Entry], edits: [Edit]) -> Bool {
  are_ascending(all) and every entry: Entry { all.has(entry) == has_after(stored, edits, entry) }
}

spec fn is_replayed(recent: Recent, edits: [Edit]) -> Bool {
  every stored: List<Entry> {
    if all_take_effect(stored, edits) { recent.follows(stored, edits) }
  }
}

pub fn create(path: Path) {
  folder = io.Folder.open_or_create(path)
  _lock = folder.lock()

  // An earlier try may have stopped between its saves.
  for name in folder.list_names() {
    is_left_over = file_trees.is_unfinished(name) or edit_log.is_as_first_saved(folder, name)
    if not is_left_over { fail FolderProblem.not_empty }
  }

  edit_log.restart(folder, first_stamp)
  folder.save(snapshot.file_name, snapshot.encode([], Map(), first_stamp, snapshot.usual_page_size))
}

// `open_folder` opens it to read or to edit.
fn find_folder(open_folder: fn() -> io.Folder fails io.Error) -> io.Folder {
  folder = open_folder() catch io.Error { reason: :missing | :not_folder, .. } {
    fail FolderProblem.no_lexicon
  }

  if not folder.exists(snapshot.file_name) and not edit_log.has_had_edits(folder) {
    fail FolderProblem.no_lexicon
  }

  folder
}

fn load(folder: io.Folder) -> Lexicon {
  claim never uses files except [files.read]
  claim if succeeds {
    any edit_log.read(_, _) returned log {
      any older.edits_that_split(_) returned first {
        result.edits() == first + log.1.map(each => older.split_logged(each))
      }
    }
  }

  claim every image: List<u8> {
    every stored: List<Entry> {
      if succeeds
          and io.holds(folder.name_of(snapshot.file_name), image)
          and snapshot.is_image_of(image, stored)
          and are_ascending(stored)
          and all_take_effect(stored, result.edits()) {
        result.is_intact(image, stored)
      }
    }
  }

  stored = snapshot.open(folder)
  (head, logged) = edit_log.read(folder, stored.stamp)
  opening_edits = older.edits_that_split(stored) + logged.map(each => older.split_logged(each))
  var recent = Recent(), classes = copy stored.classes
  for done, each in opening_edits {
    invariant is_replayed(recent, opening_edits[..done])

    replay(edit recent, edit classes, each, proof_only(opening_edits[..done]))
  }

  Lexicon { classes, snapshot: stored, recent, head, logged_count: logged.size, opening_edits }
}

// Returns the lexicon as it is now. It holds no lock afterwards: the log has been read, and the
// open snapshot stays as it is even if a writer replaces it.
pub fn open(path: Path) -> Lexicon {
  folder = find_folder(() => io.Folder.open_to_read(path))
  _lock = folder.lock(shared: true)
  load(folder)
}

// Writers take turns.
fn lock_to_write(path: Path) -> (io.Folder, io.Lock) {
  folder = find_folder(() => io.Folder.open_to_edit(path))
  turn = folder.lock()

  // A run that was killed may have replaced a file without making that durable. This one is about
  // to build on it, or to report that there's nothing left to do.
  folder.sync()
  (folder, turn)
}

// Makes all of the edits that `make_edits` applies, or none of them.
pub fn change<E>(path: Path, tuning: Tuning, make_edits: fn(edit Lexicon) fails E) {
  (folder, _lock) = lock_to_write(path)
  var lexicon = load(folder)
  make_edits(edit lexicon)
  if lexicon.logged_count + lexicon.unsaved.size > tuning.max_logged_edits {
    lexicon.write_snapshot(folder, tuning.page_size)
  } else if not lexicon.unsaved.is_empty() {
    edit_log.append(folder, lexicon.head, lexicon.unsaved)
  }
}

// Folds the log into a new snapshot. That reads no index, so it also mends a damaged one.
pub fn compact(path: Path, tuning: Tuning) {
  (folder, _lock) = lock_to_write(path)
  load(folder).write_snapshot(folder, tuning.page_size)
}

fn Lexicon.write_snapshot(self, folder: io.Folder, page_size: PageSize) {
  // A new snapshot has exactly the entries that the old one and its edits had.
  claim before snapshot.encode(all, _, _, _) {
    every image: List<u8> {
      every stored: List<Entry> {
        if @is_intact(image, stored) { is_dictionary(all, stored, @edits()) }
      }
    }
  }

  // The log goes only once that snapshot is durably saved in the old one's place.
  claim before edit_log.restart(_, next) {
    any snapshot.encode(_, _, encoded, _) returned image {
      encoded == next and any io.Folder.save(place, name, data, _, durable) returned _ {
        place.name == folder.name and name == snapshot.file_name and data == image and durable
      }
    }
  }

  older.refuse_unsealed_if_mixed(@snapshot)

  // The head on disk isn't `@head` if the run before this one stopped at the same point.
  replaced = edit_log.read_head(folder)
  all = @all_entries()
  stamp = Stamp {
    generation: @snapshot.stamp.generation + 1,
    origin: Origin { fingerprint: snapshot.fingerprint(all, @classes), replaced },
  }

  folder.save(snapshot.file_name, snapshot.encode(all, @classes, stamp, page_size))
  edit_log.restart(folder, stamp)
}

// Returns false if the edit would change nothing. Such an edit isn't logged, which `Recent` relies
// on.
pub fn Lexicon.apply(edit self, take change: Edit) -> ignorable Bool {
  claim if succeeds {
    @edits() == if result { (old self).edits() + [change] } else { (old self).edits() }
  }

  // An entry is added unless it's there already, and removed unless it's missing.
  claim every image: List<u8> {
    every stored: List<Entry> {
      if succeeds and (old self).is_intact(image, stored) {
        match change {
          :add(entry) => result == not has_after(stored, (old self).edits(), entry)
          :remove(entry) => result == has_after(stored, (old self).edits(), entry)
          :define_class(_, _) | :drop_class(_) => true
        }
      }
    }
  }

  has_effect = match change {
    :add(entry) => not @has(entry)
    :remove(entry) => @has(entry)
    :define_class(name, members) => @classes.get(name) != members
    :drop_class(name) => @classes.has(name)
  }

  if has_effect {
    replay(edit @recent, edit @classes, change, proof_only(@opening_edits + @unsaved))
    @unsaved.push(change)
  }

  has_effect
}

fn replay(
  edit recent: Recent,
  edit classes: Classes,
  change: Edit,
  earlier: ProofOnly<List<Edit>>,
) {
  proved require is_replayed(recent, earlier)
  claim is_replayed(recent, earlier + [change])

  // A class is kept whole, until an edit names it again.
  claim every name: Text {
    match change {
      :define_class(defined, members) if defined == name => classes.get(name) == members
      :drop_class(dropped) if dropped == name => not classes.has(name)
      else => classes.get(name) == (old classes).get(name)
    }
  }

  match change {
    :add(entry) => recent.add(entry)
    :remove(entry) => recent.remove(entry)
    :define_class(name, members) => classes[name] = members
    :drop_class(name) => classes.retain((other, _) => other != name)
  }
}

fn Lexicon.has(edit self, entry: Entry) -> Bool { @recent.has(entry, @snapshot.has(entry)) }

pub fn Lexicon.entry_count(self) -> Size {
  claim every image: List<u8> {
    every stored: List<Entry> {
      every all: List<Entry> {
        if @is_intact(image, stored) and is_dictionary(all, stored, @edits()) { result == all.size }
      }
    }
  } by {
    nothing_is_miscounted(@recent, all, stored, @edits())
  }

  @snapshot.entry_count() + @recent.added.size - @recent.removed.size
}

fn Lexicon.all_entries(self) -> List<Entry> {
  claim every image: List<u8> {
    every stored: List<Entry> {
      if @is_intact(image, stored) {
        fails io.Error or (succeeds and is_dictionary(result, stored, @edits()))
      }
    }
  }

  var all = @snapshot.all_entries()
  spec stored = all
  all.retain(entry => not @recent.removed.has(entry))
  all.append(@recent.added.keys())
  prove if are_ascending(stored) and @recent.follows(stored, @edits()) {
    all.all_distinct(entry => entry)
      and every entry: Entry { all.has(entry) == has_after(stored, @edits(), entry) }
  } by {
    unfold @recent.follows(stored, @edits())
  }

  all.sort()
  all
}

// Fails if any part of the snapshot is damaged, or if the log can't be the one that follows it. The
// log's own bytes were checked as it was read.
pub fn Lexicon.check(self) {
  claim every image: List<u8> {
    every stored: List<Entry> {
      if succeeds and @snapshot.holds(image, stored) { @is_intact(image, stored) }
    }
  }

  older.refuse_unsealed_if_mixed(@snapshot)
  if not recent.can_follow(@snapshot.check(), @opening_edits + @unsaved) {
    fail edit_log.Mismatch {}
  }
}
