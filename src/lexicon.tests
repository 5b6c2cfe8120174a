import system { FakeDisk }
import ./samples { Symbol, Word }

with Fs, Disk, FileInfo, FileControl = FakeDisk.new()

fn small() -> Tuning { Tuning { page_size: 2, max_logged_edits: 3 } }

// There are few enough of these that a step often names one that an earlier step did.
data ShortWord { letter: Symbol, is_long: Bool }
type Step = add(ShortWord) | remove(ShortWord) | define(Bool, Symbol) | drop(Bool)

fn ShortWord.entry(self) -> Entry {
  Word { spelling: [@letter], sounds: if @is_long { [:a, :t, :sh] } else { [:ch] } }.entry()
}

test "a lexicon agrees with a plain set, through its log and its snapshots" (
  changes: List<List<Step>>,
) {
  create("d")
  var words = Set<Entry>(), classes: Classes = Map()
  for steps in changes {
    change(
      "d",
      small(),
      (edit lexicon) => for step in steps {
        match step {
          :add(word) => expect lexicon.apply(:add(word.entry())) == words.add(word.entry())
          :remove(word) =>
            expect lexicon.apply(:remove(word.entry())) == words.swap_remove(word.entry())
          :define(name, member) => {
            lexicon.apply(:define_class("{name}", [member.sound]))
            classes["{name}"] = [member.sound]
          }
          :drop(name) => {
            was_defined = classes.swap_remove("{name}") is not none
            expect lexicon.apply(:drop_class("{name}")) == was_defined
          }
        }
      },
    )

    lexicon = open("d")
    expect lexicon.all_entries() == words.keys().sorted() and lexicon.entry_count() == words.size
    expect lexicon.classes == classes and lexicon.logged_count <= 3
  }
}

fn add_all(lines: [Str]) {
  change(
    "d",
    small(),
    (edit lexicon) => for entry in samples.listed(lines) { lexicon.apply(:add(entry)) },
  )
}

test "a reader keeps its view while a writer replaces the snapshot" {
  create("d")
  add_all(["a\ta", "b\tb", "c\tc", "d\td"])
  reader = open("d")
  add_all(["e\te", "f\tf", "g\tg", "h\th"])
  expect reader.all_entries().size == 4 and open("d").all_entries().size == 8
}

test "a lexicon is never made over other files" {
  io.make_folders("d")
  io.save("d/{each("head", "log", "snapshot", "notes")}", "mine")
  expect create("d") fails FolderProblem.not_empty
}

test "a folder with no lexicon isn't opened" { expect open("d") fails FolderProblem.no_lexicon }
