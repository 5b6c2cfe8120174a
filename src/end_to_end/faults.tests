// Each command is tried with a kill, a power cut and a failing disk at every file operation.
import server/scenarios { check_all_or_nothing }
import ./helpers {
  Change, many_words, output, reads, with_no_lexicon, with_snapshot_and_log, with_words,
}

test "whatever fails, a lexicon can still be made" with scenarios {
  with_no_lexicon(() => check_all_or_nothing("d init", reads: ["d check"]))
}

fn check_faults(change: Change) {
  with_snapshot_and_log(() => check_all_or_nothing(change.in_folder("d"), reads: reads))
}

test "whatever fails, a listing is loaded wholly or not at all" with scenarios {
  check_faults(:load)
}

test "whatever fails, a word is removed wholly or not at all" with scenarios {
  check_faults(:remove)
}

test "whatever fails, a class is the old one or the new one" with scenarios { check_faults(:class) }

test "whatever fails, compacting loses nothing" with scenarios { check_faults(:compact) }

test "whatever fails, entries are rewritten all at once or not at all" with scenarios {
  check_faults(:rewrite)
}

test "whatever fails, a rewrite that needs a new snapshot is made wholly or not at all"
    with scenarios {
  with_words(() => {
    _ = output("load -", input: many_words(501, "N K"))

    // A stop just after the snapshot leaves the head and the log that it replaced. They read as an
    // empty log, so `check` compares them, and not their bytes.
    check_all_or_nothing(
      "d rewrite N NG --right 'K *'",
      reads: ["d search -s '* K'", "d check"],
      ignored_files: ["d/head", "d/log"],
    )
  })
}
