// The command `rewrite`: reads its rule, makes or tries the change, and prints what came of it.
part of commands

import system
import ./command_line { Pairs, Rewrite }
import ./rewrite
import ./rules { Rule }

pub fn rewrite_entries(folder: Path, pairs: Pairs, options: Rewrite) {
  // **A dry run changes no file.** It only locks the folder, as a search does.
  claim never uses files except [files.read, io.Folder.lock, commit_rewrite]
  claim if options.dry_run { commit_rewrite never called }

  outcome = if options.dry_run {
    try_rewrite(folder, pairs, options)
  } else {
    commit_rewrite(folder, pairs, options)
  }

  not_added = outcome.changes.size - outcome.added
  total = if options.keep {
    summary("added", outcome.added, not_added, "already there")
  } else {
    summary("rewrote", outcome.changes.size, not_added, "merged")
  }

  io.with_stdout(print => {
    for change in outcome.changes {
      print("{change.before.line()}\t{change.after.written(:sounds)}\n")
    }

    print("{total}\n")
    if options.dry_run { print("dry run: nothing was changed\n") }
  })
}

fn commit_rewrite(folder: Path, pairs: Pairs, options: Rewrite) -> rewrite.Outcome {
  var outcome = rewrite.Outcome {}
  lexicon.change(folder, Tuning {}, (edit words) => {
    outcome = rewrite_in(edit words, pairs, options)
  })

  outcome
}

// Makes the same edits in memory, and drops them.
fn try_rewrite(folder: Path, pairs: Pairs, options: Rewrite) -> rewrite.Outcome {
  var words = lexicon.open(folder)
  rewrite_in(edit words, pairs, options)
}

// The patterns are read here, so that their classes are of the same moment as the entries.
fn rewrite_in(edit words: Lexicon, pairs: Pairs, options: Rewrite) -> rewrite.Outcome {
  rule = read_rule(pairs, options, words.classes)
  query = read_query(options.spelling, options.sounds, words.classes)
  rewrite.run(edit words, query, rule, options.keep)
}

fn read_rule(pairs: Pairs, options: Rewrite, classes: Classes) -> Rule {
  typed_pairs = pairs.map(text => system.raw_name_bytes(text))
  Rule {
    pairs: typed_pairs.chunks(2).map(pair => notation.read_pair(pair[0], pair[1], classes)),
    left: notation.read_context(options.left.map(text => typed(text)) else ['*'], classes),
    right: notation.read_context(options.right.map(text => typed(text)) else ['*'], classes),
  }
}
