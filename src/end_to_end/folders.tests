// An edit changes no other lexicon, if one takes its folder's place or shares its files.
import file_details
import io
import sim
import server/scenarios { CommandResult, main_host, run_command, start_command }
import ./helpers {
  Change, copy_lexicon, file_names, output_in, stored_files, with_snapshot_and_log,
}

// All that a lexicon holds, and how much of it is in the log.
fn contents(folder: Str) -> List<CommandResult> {
  ["search", "classes", "check"].map(command => run_command("{folder} {command}"))
}

// What a lexicon would hold after a change that nothing disturbs.
fn contents_after(change: Change, folder: Str) -> List<CommandResult> {
  copy_lexicon(from: folder, to: "spare")
  _ = output_in("spare", change.command)
  contents("spare")
}

// Leaves two lexicons that differ, `old` and `new`, and makes `d` a link to the first.
fn with_two_versions(scene: fn()) {
  with_snapshot_and_log(() => {
    copy_lexicon(from: "d", to: "new")
    _ = output_in("new", "add dog D AO G")
    main_host().run_function(() => {
      io.rename("d", "old")
      file_details.make_symlink("old", "d")
    })

    scene()
  })
}

// Replaces the folder at each file operation of the change in turn. Afterwards the two lexicons are
// at `old_name` and `new_name`.
fn check_replacement(
  change: Change,
  replace_folder: fn() fails io.Error,
  old_name: Str,
  new_name: Str,
) {
  (old_files, new_files) = (stored_files("old"), stored_files("new"))
  (old_after, new_after) = (contents_after(change, "old"), contents_after(change, "new"))
  operation = each(1..=60)
  (result, replaced) = sim.pause_at_file_operation(
    operation,
    1m,
    () => run_command(change.in_folder("d")),
    _ => main_host().run_function(() => replace_folder()),
  )

  if operation == 60 { expect replaced is none }  // So no operation was left out.
  if replaced is none { return }
  expect result.exit_code == 0
  expect (contents(old_name) == old_after and stored_files(new_name) == new_files)
    or (contents(new_name) == new_after and stored_files(old_name) == old_files)
}

fn switch_link() {
  file_details.make_symlink("new", "next")
  io.rename("next", "d")
}

test "whenever a link is switched, an edit is made in one lexicon and the other is untouched"
    with scenarios {
  with_two_versions(() => check_replacement(each(Change.all), switch_link, "old", "new"))
}

fn swap_folders() {
  io.rename("old", "broken")
  io.rename("new", "old")
}

test "whenever folders are swapped, an edit is made in one lexicon and the other is untouched"
    with scenarios {
  with_two_versions(() => check_replacement(each(Change.all), swap_folders, "broken", "old"))
}

test "an edit that waits its turn stays with the lexicon that it waited for" with scenarios {
  with_two_versions(() => {
    change = each(Change.all)
    (old_after, new_files) = (contents_after(change, "old"), stored_files("new"))
    process = main_host().run_function(() => {
      _turn = io.lock("old/")
      waiting = start_command(change.in_folder("d"))
      expect waiting.wait_for_exit(1s) is none
      switch_link()
      waiting
    })

    expect process.wait_for_exit(1m) == 0
    expect contents("old") == old_after and stored_files("new") == new_files
  })
}

data Turn { change: Change, is_in_copy: Bool }
type Turns = List<Turn> where it.size <= 4

test "a copy that's made of hard links behaves as one that's made of bytes" (turns: Turns)
    with scenarios {
  with_snapshot_and_log(() => {
    for folder in ["plain-d", "plain-copy"] { copy_lexicon(from: "d", to: folder) }
    main_host().run_function(() => {
      io.make_folders("copy")
      for name in file_names { file_details.make_hard_link("d/{name}", "copy/{name}") }
    })

    for turn in turns {
      edited = if turn.is_in_copy { "copy" } else { "d" }
      expect run_command(turn.change.in_folder(edited))
        == run_command(turn.change.in_folder("plain-{edited}"))
      for folder in ["d", "copy"] { expect contents(folder) == contents("plain-{folder}") }
    }
  })
}
