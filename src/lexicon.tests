import system { FakeDisk }
import ./model { Blur, Pattern, Piece }
import ./samples { Symbol, Word }

with Fs, Disk, FileInfo, FileControl = FakeDisk.new()

fn small() -> Tuning { Tuning { page_size: 2, max_logged_edits: 3 } }

// There are few enough of these that a step often names one that an earlier step did.
data ShortWord { letter: Symbol, is_long: Bool }
type Step = add(ShortWord) | remove(ShortWord) | define(Bool, Symbol) | drop(Bool)

fn ShortWord.entry(self) -> Entry {
  Word { spelling: [@letter], sounds: if @is_long { [:a, :t, :sh] } else { [:ch] } }.entry()
}

test "a lexicon agrees with a plain set, through its log and its snapshots" (
  changes: List<List<Step>>,
) {
  create("d")
  var words = Set<Entry>(), classes: Classes = Map()
  for steps in changes {
    change(
      "d",
      small(),
      (edit lexicon) => for step in steps {
        match step {
          :add(word) => expect lexicon.apply(:add(word.entry())) == words.add(word.entry())
          :remove(word) =>
            expect lexicon.apply(:remove(word.entry())) == words.swap_remove(word.entry())
          :define(name, member) => {
            lexicon.apply(:define_class("{name}", [member.sound]))
            classes["{name}"] = [member.sound]
          }
          :drop(name) => {
            was_defined = classes.swap_remove("{name}") is not none
            expect lexicon.apply(:drop_class("{name}")) == was_defined
          }
        }
      },
    )

    lexicon = open("d")
    expect lexicon.all_entries() == words.keys().sorted() and lexicon.entry_count() == words.size
    expect lexicon.classes == classes and lexicon.logged_count <= 3
  }
}

fn add_all(lines: [Str]) {
  change(
    "d",
    small(),
    (edit lexicon) => for entry in samples.listed(lines) { lexicon.apply(:add(entry)) },
  )
}

test "a reader keeps its view while a writer replaces the snapshot" {
  create("d")
  add_all(["a\ta", "b\tb", "c\tc", "d\td"])
  reader = open("d")
  add_all(["e\te", "f\tf", "g\tg", "h\th"])
  expect reader.all_entries().size == 4 and open("d").all_entries().size == 8
}

test "a lexicon is never made over other files" {
  io.make_folders("d")
  io.save("d/{each("head", "log", "snapshot", "notes")}", "mine")
  expect create("d") fails FolderProblem.not_empty
}

test "a folder with no lexicon isn't opened" { expect open("d") fails FolderProblem.no_lexicon }

// Puts words in the snapshot, and then logs some additions and the removal of every third word.
// Returns the words that are left.
fn fill(folder: Path, stored: [Word], logged: [Word]) -> List<Word> {
  create(folder)
  change(folder, Tuning { page_size: 2, max_logged_edits: 0 }, (edit lexicon) => {
    for word in stored { lexicon.apply(:add(word.entry())) }
  })

  var words = Set.of(stored + logged)
  change(folder, Tuning {}, (edit lexicon) => {
    for word in logged { lexicon.apply(:add(word.entry())) }
    for at, word in words.keys() {
      if at % 3 == 2 and words.swap_remove(word) { lexicon.apply(:remove(word.entry())) }
    }
  })

  words.keys()
}

fn query_of(spelling: [Piece], sounds: [Piece]) -> Query {
  Map.of_pairs([
    (
      Field.spelling,
      notation.read_pattern(:spelling, model.typed(spelling, true), model.classes()),
    ),
    (Field.sounds, notation.read_pattern(:sounds, model.typed(sounds, false), model.classes())),
  ])
}

fn expect_as_model(edit lexicon: Lexicon, words: [Word], spelling: [Piece], sounds: [Piece]) {
  expected = words
    .filter(word => model.fits(spelling, word.spelling) and model.fits(sounds, word.sounds))
    .map(word => model.line(word))
    .sorted()
  for method in [Method.full_scan, :indexes(1), :indexes(3), :indexes(64)] {
    answer = lexicon.search(query_of(spelling, sounds), method)
    expect answer.matches.map(entry => entry.line()).sorted() == expected
  }
}

type Words = List<Word> where it.size <= 20

test "a search finds what the model does" (
  stored: Words,
  logged: Words,
  pattern: Pattern,
  blurs: List<Blur>,
) {
  words = fill("d", stored, logged)
  var lexicon = open("d")
  expect_as_model(edit lexicon, words, pattern, [:gap])
  expect_as_model(edit lexicon, words, [:gap], pattern)
  for word in stored.first_items(3) + logged.first_items(3) {
    inside = [Piece.gap] + model.blurred(word.sounds, blurs) + [Piece.gap]
    expect_as_model(edit lexicon, words, [:gap], inside)
    expect_as_model(
      edit lexicon,
      words,
      model.blurred(word.spelling, blurs.reversed()),
      model.blurred(word.sounds, blurs),
    )
  }
}

test "logged edits give the plan and the counts that a new snapshot would" (
  stored: Words,
  logged: Words,
  blurs: List<Blur>,
) {
  _ = fill("d", stored, logged)
  var before = open("d")
  compact("d", small())
  var after = open("d")
  for word in stored + logged {
    query =
      query_of(model.blurred(word.spelling, blurs), model.blurred(word.sounds, blurs.reversed()))
    expect before.search(query, :indexes(64)) == after.search(query, :indexes(64))
  }
}

fn open_and_check() { open("d").check() }

// Returns none if the lexicon is refused.
fn answer_in(folder: Path, query: Query, method: Method) -> Answer? {
  {
    var lexicon = open(folder)
    some(lexicon.search(query, method))
  } catch pages.Damaged(_) | edit_log.Mixed(_) {
    none
  }
}

test "whichever byte of the snapshot is damaged, check says so and no search is wrong" {
  create("d")
  add_all(["qaé\tt a ʃ", "aqa\ta tʃ a", "é\tʃ", "aq\ta t"])
  query = query_of([:gap, :symbol(:a), :gap], [:in_some, :gap, :symbol(:a)])
  var whole = open("d")
  right = whole.search(query, :indexes(64))
  expect right.matches.size == 1
  image = io.read("d/snapshot")
  for at, byte in image {
    Fs.files["d/snapshot"] = image[..at] + [byte ^ 4] + image[at + 1..]
    expect open_and_check() fails pages.Damaged { .. }
    answer = answer_in("d", query, :indexes(64))
    expect answer is none or answer == right
  }
}

// The first change is logged, the second writes a snapshot, and the third starts a new log.
test "a power cut leaves every confirmed change, and all or none of the next" {
  create("d")
  changes: List<List<Str>> = [["a\ta", "b\tb"], ["c\tc", "d\td"], ["e\te", "f\tf"]]
  Disk.power_loss_after = each(0..40)
  var confirmed = 0
  for lines in changes {
    add_all(lines) catch _ { break }
    confirmed += 1
  }

  Disk.restart(each(0..10))
  open_and_check()
  left = open("d").all_entries().map(entry => entry.line())
  expect left.size == 2 * confirmed or left.size == 2 * (confirmed + 1)
  expect left.join("\n") == changes[..left.size / 2].map(lines => lines.join("\n")).join("\n")

  add_all(["g\tg"])
  expect open("d").entry_count() == left.size + 1
}

test "nothing is lost when runs in a row each stop between the snapshot and the head" {
  create("d")
  add_all(["a\ta"])
  head = io.read("d/head")
  for _ in 0..3 {
    compact("d", small())
    io.save("d/head", head)
    expect open("d").entry_count() == 1
  }

  add_all(["b\tb"])
  expect open("d").entry_count() == 2
}

// Such a log has good checksums. It comes of mixing untied files (see older.stet).
test "check notices a log with an edit that changes nothing" {
  create("d")
  add_all(["a\ta", "b\tb", "c\tc", "d\td"])
  [stored, missing] = samples.listed(["a\ta", "e\te"]) else panic("there are two")
  logs: List<List<Edit>> = [
    [:add(stored)],
    [:remove(missing)],
    [:add(missing), :add(missing)],
    [:remove(stored), :remove(stored)],
  ]

  edit_log.append(io.Folder.open_to_edit("d"), open("d").head, logs[each(0..logs.size)])
  expect open_and_check() fails edit_log.Mismatch {}
}

test "check accepts a log whose edits undo each other" {
  create("d")
  add_all(["a\ta", "b\tb", "c\tc", "d\td"])
  [stored, missing] = samples.listed(["a\ta", "e\te"]) else panic("there are two")
  edit_log.append(io.Folder.open_to_edit("d"), open("d").head, [
    :remove(stored),
    :add(missing),
    :add(stored),
    :remove(missing),
  ])
  expect open_and_check() succeeds
}

data State { entries: List<Entry>, classes: Classes }

fn state_of(folder: Path) -> State {
  lexicon = open(folder)
  State { entries: lexicon.all_entries(), classes: lexicon.classes }
}

fn Step.as_edit(self) -> Edit {
  match self {
    :add(word) => :add(word.entry())
    :remove(word) => :remove(word.entry())
    :define(name, member) => :define_class("{name}", [member.sound])
    :drop(name) => :drop_class("{name}")
  }
}

data Turn { steps: List<Step>, compacts: Bool }
type Turns = List<Turn> where it.size <= 3

// Makes a lexicon, and returns each state that it has been in.
fn history(folder: Path, turns: [Turn]) -> List<State> {
  create(folder)
  var states: List<State> = [state_of(folder)]
  for turn in turns {
    change(
      folder,
      small(),
      (edit lexicon) => for step in turn.steps { lexicon.apply(step.as_edit()) },
    )

    if turn.compacts { compact(folder, small()) }
    states.push(state_of(folder))
  }

  states
}

test "a snapshot from another copy is refused, unless it loses no edit and makes up no state" (
  common: Turns,
  ours: Turns,
  theirs: Turns,
) {
  our_states = history("ours", common + ours)
  their_states = history("theirs", common + theirs)
  latest = our_states[our_states.size - 1]
  io.copy_file("theirs/snapshot", "ours/snapshot")
  seen = state_of("ours") catch edit_log.Mixed(_) { return }

  // Either nothing changed, or their copy went on from where ours stopped.
  expect seen == latest or (their_states.has(latest) and their_states.has(seen))
  expect open("ours").check() succeeds
}

test "a backup that's moved into place during an edit is left as it was" {
  _ = history("backup", [Turn { steps: [:define(true, :a)], compacts: true }])
  backup = state_of("backup")
  create("d")
  added = samples.listed(each(["a\ta"], ["a\ta", "b\tb", "c\tc", "d\td"]))
  change("d", small(), (edit lexicon) => {
    for entry in added { lexicon.apply(:add(entry)) }
    io.rename("d", "broken")
    io.rename("backup", "d")
  })

  expect state_of("d") == backup and state_of("broken").entries == added
}

// This changes no entry's length, so the pages of the two snapshots tend to line up.
fn swapped(word: Word) -> Word {
  Word {
    ..word,
    sounds: word.sounds.map(symbol => match symbol {
      :a => Symbol.t
      :t => Symbol.a
      else => symbol
    }),
  }
}

fn answers_in(folder: Path, query: Query) -> List<Answer?> {
  [Method.full_scan, :indexes(64)].map(method => answer_in(folder, query, method))
}

fn compacted_entries(folder: Path) -> List<Entry>? {
  before = copy Fs.files
  compact(folder, small()) catch pages.Damaged(_) | edit_log.Mixed(_) {
    expect Fs.files == before
    return none
  }

  state_of(folder).entries
}

type FewWords = List<Word> where 3 <= it.size <= 6

test "whichever part of a snapshot is from another, what's answered or saved is from just one" (
  words: FewWords,
  first: Symbol,
  stale_size: u8?,
) {
  _ = fill("ours", words, [])
  _ = fill("theirs", words.map(word => swapped(word)), [])
  folders = ["ours", "theirs"]
  for folder in folders { compact("./{folder}", small()) }
  (ours, theirs) = (io.read("ours/snapshot"), io.read("theirs/snapshot"))
  states = folders.map(folder => state_of("./{folder}").entries)
  query = query_of([:gap], [:symbol(first), :gap])
  answers = folders.map(folder => answers_in("./{folder}", query))
  expect answers.all(whole => not whole.has(none))

  // Either a copy in place was cut short, or some bytes are stale. Any other cut gives the same
  // bytes as one just before a run of differences does, or falls within that run.
  for cut in 1..min(ours.size, theirs.size) {
    if ours[cut] == theirs[cut] or ours[cut - 1] != theirs[cut - 1] { continue }
    from = if stale_size is some(size) { max(cut - Int(size), 0) } else { 0 }
    Fs.files["mixed/head"] = io.read("ours/head")
    Fs.files["mixed/snapshot"] = ours[..from] + theirs[from..cut] + ours[cut..]
    for method, answer in answers_in("mixed", query) {
      expect answer is none or answers.any(whole => whole[method] == answer)
    }

    if compacted_entries("mixed") is some(saved) { expect states.has(saved) }
  }
}
