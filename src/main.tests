// Whole sessions of the real main. The tests in end_to_end/ take its commands a topic at a time.
import file_details
import sim
import server/scenarios {
  CommandResult, check_concurrent, main_host, run_command, start_command, write_file,
}
import ./end_to_end/helpers {
  Change, copy_lexicon, file_error, file_names, output, output_in, reads, refusal, stored_files,
  usage_error, with_empty_lexicon, with_no_lexicon, with_snapshot_and_log, with_words,
}

test "a dictionary in IPA is loaded, searched, edited and checked" with scenarios {
  with_empty_lexicon(() => {
    write_file(
      "ipa.tsv",
      """
        # IPA
        chat\ttʃ æ t
        cheap\ttʃ iː p
        tat\tt æ t
        cafe\u{301}\tk æ f eɪ
        read\tr iː d
        read\tr ɛ d
        #tag\tt æ g
        """,
    )

    expect output("load ipa.tsv") == "added 7 entries\n"
    expect output("class vowel æ 'iː ɛ' æ") == "[vowel] has 3 members\n"
    expect output("search -s 't [vowel] *' --expand 2") == """
      # use  forward index of sounds: t (1 key, count 2)
      # leave [vowel] in sounds (3 members) for the final check
      # checked 2 of 7 entries, found 2
      #tag\tt æ g
      tat\tt æ t

      """

    expect output("remove read") == "removed 2 entries\n"
    expect usage_error("rewrite t d --keep --right -- --keep") == "--keep was given twice"
    expect output("search -w '*\u{e9}'") == """
      # use  reversed index of spelling: \u{e9} (1 key, count 1)
      # checked 1 of 5 entries, found 1
      caf\u{e9}\tk æ f eɪ

      """

    expect output("check") == "ok: 5 entries, 10 logged edits\n"
  })
}

test "each kind of failure has its exit code" with scenarios {
  with_words(() => {
    expect refusal("init") == "d: the folder isn't empty"
    expect run_command("e search") == CommandResult {
      exit_code: 1,
      stderr: "lexicon: e: there's no lexicon there (`init` makes one)\n",
    }

    expect refusal("search -s '[nasal]'") == "there's no class [nasal]"
    expect refusal("add '' K") == "the spelling is empty"
    expect usage_error("search --expand 0") == "--expand must be 1 to 100000"
    expect file_error("load x") == "\"x\": no such file or folder"
  })
}

test "of two inits at once, one makes the lexicon and the other is refused" with scenarios {
  with_no_lexicon(() => check_concurrent("d init", "d init", reads: ["d check"]))
}

test "two changes at once act as if one ran after the other" (first: Change, second: Change)
    with scenarios {
  with_snapshot_and_log(
    () => check_concurrent(first.in_folder("d"), second.in_folder("d"), reads: reads)
  )
}

// The other commands change both the entries and the class that this one reads.
test "a rewrite or a dry run is one step, whatever a colleague does meanwhile" with scenarios {
  ours = "d rewrite AH OW [vowel] AH {each("", "--dry-run")}"
  theirs = Change.all[each(0..Change.all.size)].in_folder("d")
  with_snapshot_and_log(() => check_concurrent(ours, theirs, reads: reads))
}

test "a search sees all of a change or none of it" (change: Change, is_search_first: Bool)
    with scenarios {
  search = "d search -w 'c*g' -s '* K [vowel] *'"
  with_snapshot_and_log(() => if is_search_first {
    check_concurrent(search, change.in_folder("d"), reads: reads)
  } else {
    check_concurrent(change.in_folder("d"), search, reads: reads)
  })
}

// All that a lexicon holds, and how much of it is in the log.
fn contents(folder: Str) -> List<CommandResult> {
  ["search", "classes", "check"].map(command => run_command("{folder} {command}"))
}

// What a lexicon would hold after a change that nothing disturbs.
fn contents_after(change: Change, folder: Str) -> List<CommandResult> {
  copy_lexicon(from: folder, to: "spare")
  _ = output_in("spare", change.command)
  contents("spare")
}

// Leaves two lexicons that differ, `old` and `new`, and makes `d` a link to the first.
fn with_two_versions(scene: fn()) {
  with_snapshot_and_log(() => {
    copy_lexicon(from: "d", to: "new")
    _ = output_in("new", "add dog D AO G")
    main_host().run_function(() => {
      io.rename("d", "old")
      file_details.make_symlink("old", "d")
    })

    scene()
  })
}

fn switch_link() {
  file_details.make_symlink("new", "next")
  io.rename("next", "d")
}

fn check_replacement(
  change: Change,
  replace_folder: fn() fails io.Error,
  old_name: Str,
  new_name: Str,
) {
  (old_files, new_files) = (stored_files("old"), stored_files("new"))
  (old_after, new_after) = (contents_after(change, "old"), contents_after(change, "new"))
  operation = each(1..=60)
  (result, replaced) = sim.pause_at_file_operation(
    operation,
    1m,
    () => run_command(change.in_folder("d")),
    _ => main_host().run_function(() => replace_folder()),
  )

  if operation == 60 { expect replaced is none }  // So no operation was left out.
  if replaced is none { return }
  expect result.exit_code == 0
  expect (contents(old_name) == old_after and stored_files(new_name) == new_files)
    or (contents(new_name) == new_after and stored_files(old_name) == old_files)
}

test "whenever a link is switched, an edit is made in one lexicon and the other is untouched"
    with scenarios {
  with_two_versions(() => check_replacement(each(Change.all), switch_link, "old", "new"))
}

fn swap_folders() {
  io.rename("old", "broken")
  io.rename("new", "old")
}

test "so it is whenever another folder is moved into place" with scenarios {
  with_two_versions(() => check_replacement(each(Change.all), swap_folders, "broken", "old"))
}

test "an edit that waits its turn stays with the lexicon that it waited for" with scenarios {
  with_two_versions(() => {
    change = each(Change.all)
    (old_after, new_files) = (contents_after(change, "old"), stored_files("new"))
    process = main_host().run_function(() => {
      _turn = io.lock("old/")
      waiting = start_command(change.in_folder("d"))
      expect waiting.wait_for_exit(1s) is none
      switch_link()
      waiting
    })

    expect process.wait_for_exit(1m) == 0
    expect contents("old") == old_after and stored_files("new") == new_files
  })
}

data Turn { change: Change, is_in_copy: Bool }
type Turns = List<Turn> where it.size <= 4

test "a copy that's made of hard links behaves as one that's made of bytes" (turns: Turns)
    with scenarios {
  with_snapshot_and_log(() => {
    for folder in ["plain-d", "plain-copy"] { copy_lexicon(from: "d", to: folder) }
    main_host().run_function(() => {
      io.make_folders("copy")
      for name in file_names { file_details.make_hard_link("d/{name}", "copy/{name}") }
    })

    for turn in turns {
      edited = if turn.is_in_copy { "copy" } else { "d" }
      expect run_command(turn.change.in_folder(edited))
        == run_command(turn.change.in_folder("plain-{edited}"))
      for folder in ["d", "copy"] { expect contents(folder) == contents("plain-{folder}") }
    }
  })
}
