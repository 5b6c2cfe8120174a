// Whole sessions of the real main. The tests in end_to_end/ take its commands a topic at a time.
import file_details
import sim
import server/scenarios {
  CommandResult, check_all_or_nothing, check_concurrent, main_host, read_file_bytes, remove_file,
  run_command, start_command, write_file,
}
import ./samples
import ./end_to_end/helpers {
  Change, copy_file, copy_lexicon, file_error, file_names, found, many_words, output, output_in,
  refusal, stored_files, usage_error, with_empty_lexicon, with_no_lexicon, with_snapshot_and_log,
  with_words,
}

test "a dictionary in IPA is loaded, searched, edited and checked" with scenarios {
  with_empty_lexicon(() => {
    write_file(
      "ipa.tsv",
      """
        # IPA
        chat\ttʃ æ t
        cheap\ttʃ iː p
        tat\tt æ t
        cafe\u{301}\tk æ f eɪ
        read\tr iː d
        read\tr ɛ d
        #tag\tt æ g
        """,
    )

    expect output("load ipa.tsv") == "added 7 entries\n"
    expect output("class vowel æ 'iː ɛ' æ") == "[vowel] has 3 members\n"
    expect output("search -s 't [vowel] *' --expand 2") == """
      # use  forward index of sounds: t (1 key, count 2)
      # leave [vowel] in sounds (3 members) for the final check
      # checked 2 of 7 entries, found 2
      #tag\tt æ g
      tat\tt æ t

      """

    expect output("remove read") == "removed 2 entries\n"
    expect usage_error("rewrite t d --keep --right -- --keep") == "--keep was given twice"
    expect output("search -w '*\u{e9}'") == """
      # use  reversed index of spelling: \u{e9} (1 key, count 1)
      # checked 1 of 5 entries, found 1
      caf\u{e9}\tk æ f eɪ

      """

    expect output("check") == "ok: 5 entries, 10 logged edits\n"
  })
}

test "each kind of failure has its exit code" with scenarios {
  with_words(() => {
    expect refusal("init") == "d: the folder isn't empty"
    expect run_command("e search") == CommandResult {
      exit_code: 1,
      stderr: "lexicon: e: there's no lexicon there (`init` makes one)\n",
    }

    expect refusal("search -s '[nasal]'") == "there's no class [nasal]"
    expect refusal("add '' K") == "the spelling is empty"
    expect usage_error("search --expand 0") == "--expand must be 1 to 100000"
    expect file_error("load x") == "\"x\": no such file or folder"
  })
}

test "a damaged index is reported, and compacting mends it" with scenarios {
  with_words(() => {
    _ = output("compact")
    var image = read_file_bytes("d/snapshot") else panic("there's a snapshot")
    at = image.find_bytes("g\tn\ti\t") else panic("the reversed index has -ing")
    image[at] = 'k'
    write_file("d/snapshot", image)

    expect file_error(each("check", "search -w '*ing'"))
      .starts_with("d/snapshot is damaged, at or after byte ")
    expect output("compact") == "" and found("-w '*ing'").size == 6
  })
}

// Between them, these show the entries, the class and what the indexes find.
const reads: List<Text> = ["d search", "d search -w 'c*g' -s '* K [vowel] T *'"]

// Every command but `init`.
fn commands_that_open() -> List<Text> {
  Change.all.map(change => "{change.command}") + ["search", "classes", "check"]
}

// A writer that built on damage would save it under good checksums.
test "no command reads past a damaged log, or writes over it" with scenarios {
  with_snapshot_and_log(() => {
    name = each("d/head", "d/log")
    whole = read_file_bytes(name) else panic("the file is there")
    write_file(name, each(whole[..whole.size - 1] + [whole[whole.size - 1] ^ 1], []))
    for command in commands_that_open() {
      expect file_error(command).starts_with("{name} is damaged")
    }
  })
}

test "check names a log that doesn't fit the snapshot, with the folder as it was typed"
    with scenarios {
  with_snapshot_and_log(() => {
    main_host().run_function(() => {
      folder = io.Folder.open_to_edit("d")
      missing = samples.listed(["dog\tD AO G"])[0]
      edit_log.append(folder, edit_log.read_head(folder), [:remove(missing)])
    })

    path = each("d", "d/", "./d")
    expect run_command("{path} check") == CommandResult {
      exit_code: 3,
      stderr: "lexicon: {path}/log is damaged, at or after byte 0\n",
    }
  })
}

test "whichever file is lost, every command names it and changes nothing" with scenarios {
  with_snapshot_and_log(() => {
    name = each("d/snapshot", "d/head", "d/log")
    remove_file(name)
    for command in commands_that_open() {
      expect file_error(command) == "\"{name}\": no such file or folder"
    }

    expect refusal("init") == "d: the folder isn't empty"
  })
}

test "damaged entries are never compacted into a new snapshot" with scenarios {
  with_snapshot_and_log(() => {
    var image = read_file_bytes("d/snapshot") else panic("there's a snapshot")
    at = image.find_bytes("c\ta\tt\t") else panic("the entries come first")
    image[at] = 'b'
    write_file("d/snapshot", image)
    expect file_error("compact").starts_with("d/snapshot is damaged")
  })
}

test "a snapshot that begins with its backup's first block is refused" with scenarios {
  with_empty_lexicon(() => {
    fillers = List.filled_by(2000, n => "m{1000 + n}\tM\n").join("")
    _ = output("load -", input: "act\tAE K T\nzinc\tZ IH NG K\n{fillers}")
    backup = read_file_bytes("d/snapshot") else panic("there's a snapshot")
    _ = output("rewrite K G")
    _ = output("compact")
    latest = read_file_bytes("d/snapshot") else panic("there's a snapshot")
    write_file("d/snapshot", backup[..4096] + latest[4096..])

    for command in ["search -s 'AE G T'", "search -s 'AE K T' --scan", "compact", "check"] {
      expect file_error(command).starts_with("d/snapshot is damaged")
    }

    // This reads nothing of the backup's, and the newer snapshot has no such entry.
    expect found("-s 'AE K T'") == []
  })
}

test "a colleague's snapshot isn't taken to follow our log" with scenarios {
  with_words(() => {
    copy_lexicon(from: "d", to: "theirs")
    _ = output_in("theirs", "add dog D AO G")
    _ = output_in("theirs", "compact")
    (compacts, is_same_word) = (each(false, true), each(false, true))
    if compacts { _ = output("compact") }
    _ = output(if is_same_word { "add dog D AO G" } else { "add owl AW L" })

    copy_file("snapshot", from: "theirs", to: "d")
    if is_same_word and not compacts {
      // Their snapshot was made from a log just like ours.
      expect output("check") == "ok: 10 entries, 0 logged edits\n"
      return
    }

    for command in ["search", "check", "compact", "add eel IY L"] {
      expect file_error(command) == "d: the head and the snapshot don't belong together"
    }
  })
}

// These are the very files that a kill leaves just before a commit.
test "an older head that's put back by itself reads as the earlier state" with scenarios {
  with_snapshot_and_log(() => {
    earlier = output("search")
    copy_file("head", from: "d", to: "backup")
    _ = output("load more")
    copy_file("head", from: "backup", to: "d")
    expect output("search") == earlier and output("check") == "ok: 10 entries, 1 logged edit\n"
  })
}

fn check_faults(change: Change) {
  with_snapshot_and_log(() => check_all_or_nothing(change.in_folder("d"), reads: reads))
}

test "whatever fails, a listing is loaded wholly or not at all" with scenarios {
  check_faults(:load)
}

test "whatever fails, a word is removed wholly or not at all" with scenarios {
  check_faults(:remove)
}

test "whatever fails, entries are rewritten all at once or not at all" with scenarios {
  check_faults(:rewrite)
}

test "whatever fails, so are enough of them for a new snapshot" with scenarios {
  with_words(() => {
    _ = output("load -", input: many_words(501, "N K"))

    // A stop just after the snapshot leaves the head and the log that it replaced. They read as an
    // empty log, so `check` compares them, and not their bytes.
    check_all_or_nothing(
      "d rewrite N NG --right 'K *'",
      reads: ["d search -s '* K'", "d check"],
      ignored_files: ["d/head", "d/log"],
    )
  })
}

test "whatever fails, a class is the old one or the new one" with scenarios { check_faults(:class) }

test "whatever fails, compacting loses nothing" with scenarios { check_faults(:compact) }

test "whatever fails, a lexicon can still be made" with scenarios {
  with_no_lexicon(() => check_all_or_nothing("d init", reads: ["d check"]))
}

test "of two inits at once, one makes the lexicon and the other is refused" with scenarios {
  with_no_lexicon(() => check_concurrent("d init", "d init", reads: ["d check"]))
}

test "two changes at once act as if one ran after the other" (first: Change, second: Change)
    with scenarios {
  with_snapshot_and_log(
    () => check_concurrent(first.in_folder("d"), second.in_folder("d"), reads: reads)
  )
}

// The other commands change both the entries and the class that this one reads.
test "a rewrite or a dry run is one step, whatever a colleague does meanwhile" with scenarios {
  ours = "d rewrite AH OW [vowel] AH {each("", "--dry-run")}"
  theirs = Change.all[each(0..Change.all.size)].in_folder("d")
  with_snapshot_and_log(() => check_concurrent(ours, theirs, reads: reads))
}

test "a search sees all of a change or none of it" (change: Change, is_search_first: Bool)
    with scenarios {
  search = "d search -w 'c*g' -s '* K [vowel] *'"
  with_snapshot_and_log(() => if is_search_first {
    check_concurrent(search, change.in_folder("d"), reads: reads)
  } else {
    check_concurrent(change.in_folder("d"), search, reads: reads)
  })
}

// All that a lexicon holds, and how much of it is in the log.
fn contents(folder: Str) -> List<CommandResult> {
  ["search", "classes", "check"].map(command => run_command("{folder} {command}"))
}

// What a lexicon would hold after a change that nothing disturbs.
fn contents_after(change: Change, folder: Str) -> List<CommandResult> {
  copy_lexicon(from: folder, to: "spare")
  _ = output_in("spare", change.command)
  contents("spare")
}

// Leaves two lexicons that differ, `old` and `new`, and makes `d` a link to the first.
fn with_two_versions(scene: fn()) {
  with_snapshot_and_log(() => {
    copy_lexicon(from: "d", to: "new")
    _ = output_in("new", "add dog D AO G")
    main_host().run_function(() => {
      io.rename("d", "old")
      file_details.make_symlink("old", "d")
    })

    scene()
  })
}

fn switch_link() {
  file_details.make_symlink("new", "next")
  io.rename("next", "d")
}

fn check_replacement(
  change: Change,
  replace_folder: fn() fails io.Error,
  old_name: Str,
  new_name: Str,
) {
  (old_files, new_files) = (stored_files("old"), stored_files("new"))
  (old_after, new_after) = (contents_after(change, "old"), contents_after(change, "new"))
  operation = each(1..=60)
  (result, replaced) = sim.pause_at_file_operation(
    operation,
    1m,
    () => run_command(change.in_folder("d")),
    _ => main_host().run_function(() => replace_folder()),
  )

  if operation == 60 { expect replaced is none }  // So no operation was left out.
  if replaced is none { return }
  expect result.exit_code == 0
  expect (contents(old_name) == old_after and stored_files(new_name) == new_files)
    or (contents(new_name) == new_after and stored_files(old_name) == old_files)
}

test "whenever a link is switched, an edit is made in one lexicon and the other is untouched"
    with scenarios {
  with_two_versions(() => check_replacement(each(Change.all), switch_link, "old", "new"))
}

fn swap_folders() {
  io.rename("old", "broken")
  io.rename("new", "old")
}

test "so it is whenever another folder is moved into place" with scenarios {
  with_two_versions(() => check_replacement(each(Change.all), swap_folders, "broken", "old"))
}

test "an edit that waits its turn stays with the lexicon that it waited for" with scenarios {
  with_two_versions(() => {
    change = each(Change.all)
    (old_after, new_files) = (contents_after(change, "old"), stored_files("new"))
    process = main_host().run_function(() => {
      _turn = io.lock("old/")
      waiting = start_command(change.in_folder("d"))
      expect waiting.wait_for_exit(1s) is none
      switch_link()
      waiting
    })

    expect process.wait_for_exit(1m) == 0
    expect contents("old") == old_after and stored_files("new") == new_files
  })
}

data Turn { change: Change, is_in_copy: Bool }
type Turns = List<Turn> where it.size <= 4

test "a copy that's made of hard links behaves as one that's made of bytes" (turns: Turns)
    with scenarios {
  with_snapshot_and_log(() => {
    for folder in ["plain-d", "plain-copy"] { copy_lexicon(from: "d", to: folder) }
    main_host().run_function(() => {
      io.make_folders("copy")
      for name in file_names { file_details.make_hard_link("d/{name}", "copy/{name}") }
    })

    for turn in turns {
      edited = if turn.is_in_copy { "copy" } else { "d" }
      expect run_command(turn.change.in_folder(edited))
        == run_command(turn.change.in_folder("plain-{edited}"))
      for folder in ["d", "copy"] { expect contents(folder) == contents("plain-{folder}") }
    }
  })
}
