// Files that are damaged or lost, or that come from another copy or another time.
import io
import server/scenarios {
  CommandResult, main_host, read_file_bytes, remove_file, run_command, write_file,
}
import ../edit_log
import ../samples
import ./helpers {
  Change, copy_file, copy_lexicon, file_error, found, output, output_in, reads, refusal,
  with_empty_lexicon, with_snapshot_and_log, with_words,
}

test "a damaged index is reported, and compacting mends it" with scenarios {
  with_words(() => {
    _ = output("compact")
    var image = read_file_bytes("d/snapshot") else panic("there's a snapshot")
    at = image.find_bytes("g\tn\ti\t") else panic("the reversed index has -ing")
    image[at] = 'k'
    write_file("d/snapshot", image)

    expect file_error(each("check", "search -w '*ing'"))
      .starts_with("d/snapshot is damaged, at or after byte ")
    expect output("compact") == "" and found("-w '*ing'").size == 6
  })
}

test "damaged entries are never compacted into a new snapshot" with scenarios {
  with_snapshot_and_log(() => {
    var image = read_file_bytes("d/snapshot") else panic("there's a snapshot")
    at = image.find_bytes("c\ta\tt\t") else panic("the entries come first")
    image[at] = 'b'
    write_file("d/snapshot", image)
    expect file_error("compact").starts_with("d/snapshot is damaged")
  })
}

// Every command but `init`.
fn commands_that_open() -> List<Text> {
  Change.all.map(change => "{change.command}") + ["search", "classes", "check"]
}

// A writer that built on damage would save it under good checksums.
test "no command reads past a damaged log, or writes over it" with scenarios {
  with_snapshot_and_log(() => {
    name = each("d/head", "d/log")
    whole = read_file_bytes(name) else panic("the file is there")
    write_file(name, each(whole[..whole.size - 1] + [whole[whole.size - 1] ^ 1], []))
    for command in commands_that_open() {
      expect file_error(command).starts_with("{name} is damaged")
    }
  })
}

test "whichever file is lost, every command names it and changes nothing" with scenarios {
  with_snapshot_and_log(() => {
    name = each("d/snapshot", "d/head", "d/log")
    remove_file(name)
    for command in commands_that_open() {
      expect file_error(command) == "\"{name}\": no such file or folder"
    }

    expect refusal("init") == "d: the folder isn't empty"
  })
}

test "check names a log that doesn't fit the snapshot, with the folder as it was typed"
    with scenarios {
  with_snapshot_and_log(() => {
    main_host().run_function(() => {
      folder = io.Folder.open_to_edit("d")
      missing = samples.listed(["dog\tD AO G"])[0]
      edit_log.append(folder, edit_log.read_head(folder), [:remove(missing)])
    })

    path = each("d", "d/", "./d")
    expect run_command("{path} check") == CommandResult {
      exit_code: 3,
      stderr: "lexicon: {path}/log is damaged, at or after byte 0\n",
    }
  })
}

test "a snapshot that begins with its backup's first block is refused" with scenarios {
  with_empty_lexicon(() => {
    fillers = List.filled_by(2000, n => "m{1000 + n}\tM\n").join("")
    _ = output("load -", input: "act\tAE K T\nzinc\tZ IH NG K\n{fillers}")
    backup = read_file_bytes("d/snapshot") else panic("there's a snapshot")
    _ = output("rewrite K G")
    _ = output("compact")
    latest = read_file_bytes("d/snapshot") else panic("there's a snapshot")
    write_file("d/snapshot", backup[..4096] + latest[4096..])

    for command in ["search -s 'AE G T'", "search -s 'AE K T' --scan", "compact", "check"] {
      expect file_error(command).starts_with("d/snapshot is damaged")
    }

    // This reads nothing of the backup's, and the newer snapshot has no such entry.
    expect found("-s 'AE K T'") == []
  })
}

test "a colleague's snapshot isn't taken to follow our log" with scenarios {
  with_words(() => {
    copy_lexicon(from: "d", to: "theirs")
    _ = output_in("theirs", "add dog D AO G")
    _ = output_in("theirs", "compact")
    (compacts, is_same_word) = (each(false, true), each(false, true))
    if compacts { _ = output("compact") }
    _ = output(if is_same_word { "add dog D AO G" } else { "add owl AW L" })

    copy_file("snapshot", from: "theirs", to: "d")
    if is_same_word and not compacts {
      // Their snapshot was made from a log just like ours.
      expect output("check") == "ok: 10 entries, 0 logged edits\n"
      return
    }

    for command in ["search", "check", "compact", "add eel IY L"] {
      expect file_error(command) == "d: the head and the snapshot don't belong together"
    }
  })
}

// These are the very files that a kill leaves just before a commit.
test "an earlier head that's put back by itself reads as the earlier state" with scenarios {
  with_snapshot_and_log(() => {
    earlier = output("search")
    copy_file("head", from: "d", to: "backup")
    _ = output("load more")
    copy_file("head", from: "backup", to: "d")
    expect output("search") == earlier and output("check") == "ok: 10 entries, 1 logged edit\n"
  })
}
