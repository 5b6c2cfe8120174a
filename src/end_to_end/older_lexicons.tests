// Lexicons that earlier builds wrote still open. Today's build can't write these files again.
// older.stet says what their forms are.
import server/scenarios { check_concurrent, run_command, write_file }
import ./helpers {
  file_error, found, has_invisible, many_words, needs_sounds, output, output_in, refusal,
  with_no_lexicon,
}

// Each has a folder of the same name in older_lexicons/.
type Older =
  // It's untied. The snapshot has cat, cut and [vowel]. The log adds coat and [stop], and removes
  // cut.
  | first_format
  // It's unsealed. It was saved after `rewrite K G`, and then the snapshot's first 512 bytes
  // were put back from the one before.
  | half_restored
  // It's unsplit. There are some real words, and every spelling of up to three of q, U+0303 and
  // U+200C. Half are in the snapshot and half in the log, which also removes Auflage and rewrites
  // some of each half.
  | with_non_joiners
  // The log has kit and [breaks], and the snapshot has the rest.
  | with_invisibles
  // The snapshot has read and read(2), and the log has the rest.
  | with_numbers

const older_files = embed "older_lexicons/"

fn with_older(older: Older, scene: fn()) {
  with_no_lexicon(() => {
    for (path, contents) in older_files {
      if path.strip_prefix("{older.name}/") is some(name) { write_file("d/{name}", contents) }
    }

    scene()
  })
}

// Tries the rest of the test both on the files as they are, and on a new snapshot of them.
fn maybe_compact() {
  if each(false, true) { _ = output("compact") }
}

test "an untied lexicon can be searched and edited" with scenarios {
  with_older(:first_format, () => {
    expect output("check") == "ok: 2 entries, 3 logged edits\n"
    _ = output("add kite K AY T")
    maybe_compact()
    expect found("-s 'K [vowel] [stop]'") == ["cat", "coat"] and found("").size == 3
    expect output("classes") == "stop\tK T\nvowel\tAE AH OW\n"
  })
}

test "an unsealed snapshot that's partly from another isn't saved as one" with scenarios {
  with_older(:half_restored, () => {
    write_file("many", many_words(1001, "K"))
    expect file_error(each("compact", "load many", "check")).starts_with("d/snapshot is damaged")
  })
}

test "an older word with a non-joiner is found, added and removed like a new one" with scenarios {
  with_older(:with_non_joiners, () => {
    expect output("check") == "ok: 42 entries, 63 logged edits\n"
    maybe_compact()
    expect found("-w 'کتاب*'") == ["کتاب", "کتاب\u{200c}ها"] and found("-w 'Auf*'") == []
    expect found("-w 'می[break]*'") == ["می\u{200c}روم"]
    for entry in ["کتاب\u{200c}ها k e t A b h A", "می\u{200c}روم m i r a v a m"] {
      expect output("add {entry}") == "added 0 entries (1 already there)\n"
      expect output("remove {entry}") == "removed 1 entry\n"
    }

    expect found("-s '* ? ?'") == ["کتاب"] and output("check").starts_with("ok: 40 entries")
  })
}

test "a word is found by either side of its non-joiner, whenever it was stored" with scenarios {
  with_older(:with_non_joiners, () => {
    _ = output("add q\u{303}\u{200c}qq K")
    maybe_compact()
    for word in found("") {
      (left, some(right)) = word.cut_text("\u{200c}") else continue
      expect found("-w '{left}*'").has(word) and found("-w '*\u{200c}{right}'").has(word)

      // An accent can't be typed after a wildcard, since it would sit on that.
      if not right.starts_with("\u{303}") { expect found("-w '{left}?{right}'").has(word) }
    }
  })
}

table Letter | text: Str {
  q          | "q"
  accent     | "\u{303}"
  non_joiner | "\u{200c}"
}

table Verb | before: Str       | after: Str {
  add      | "add "            | " K"
  remove   | "remove "         | ""
  rewrite  | "rewrite ? T -w " | "*"
  search   | "search -w *"     | "*"
}

type Letters = List<Letter> where 1 <= it.size <= 3
data Request { verb: Verb, letters: Letters, then_compacts: Bool }
type Requests = List<Request> where it.size <= 4

test "a lexicon with older non-joiners answers just as a new one does" (requests: Requests)
    with scenarios {
  with_older(:with_non_joiners, () => {
    _ = output_in("new", "init")
    expect output_in("new", "load -", input: output("search")) == "added 42 entries\n"
    for request in requests {
      word = request.letters.map(letter => letter.text).join("")
      command = "{request.verb.before}{word}{request.verb.after}"
      expect run_command("d {command}") == run_command("new {command}")
      if request.then_compacts { _ = output("compact") }
    }

    expect output("search") == output_in("new", "search")
    _ = output("check")
  })
}

test "an older lexicon keeps its invisible characters, and can be edited" with scenarios {
  with_older(:with_invisibles, () => {
    maybe_compact()
    expect output("check").starts_with("ok: 4 entries")
    expect found("") == ["cat", "hy\u{ad}phen", "kit", "\u{feff}coat"]
    expect output("classes") == "breaks\t- \u{ad}\nstop\tK\u{200b} T\n"
    _ = output("add coat K OW T")
    expect found("-w '*coat'") == ["coat", "\u{feff}coat"]
    expect found("-w '*[breaks]*'") == ["hy\u{ad}phen"] and found("-s '[stop] *'") == ["kit"]
  })
}

test "a pattern with an invisible character is refused, unless a backslash comes first"
    with scenarios {
  with_older(:with_invisibles, () => {
    maybe_compact()
    expect refusal("search -w \u{200e}cat") == has_invisible("200E")
    expect refusal("search -s 'K\u{200b} * T'") == has_invisible("200B")
    expect output("search -w 'hy\\\u{ad}*' -s '* \\K\u{200b}'").starts_with("""
      # use  reversed index of sounds: \\K\u{200b} (1 key, count 0)
      # skip forward index of spelling: hy\\\u{ad} (1 key, count 1)
      """)
  })
}

test "older words with invisible characters can be found and removed" with scenarios {
  with_older(:with_invisibles, () => {
    maybe_compact()
    expect found("-w '\\\u{feff}c*'") == ["\u{feff}coat"]
    expect found("-w 'hy\\\u{ad}phen'") == ["hy\u{ad}phen"]
    expect found("-s '\\K\u{200b} * T'") == ["kit"]
    for entry in ["\u{feff}coat", "hy\u{ad}phen", "kit K\u{200b} IH T"] {
      expect output("remove {entry}") == "removed 1 entry\n"
    }

    expect found("") == ["cat"] and output("drop-class breaks") == ""
  })
}

test "a changed entry can't keep an older invisible character" with scenarios {
  with_older(:with_invisibles, () => {
    maybe_compact()
    keep = each("", "--keep")
    for (rule, spelling, code) in [
      ("T D", "kit", "200B"),
      ("? X", "hy\u{ad}phen", "00AD"),
      ("? '' -w '*coat'", "\u{feff}coat", "FEFF"),
    ] {
      expect refusal("rewrite {rule} {keep}")
        == "{spelling} would still have the invisible character U+{code}"
    }
  })
}

test "an older invisible character can be left alone, or rewritten away" with scenarios {
  with_older(:with_invisibles, () => {
    maybe_compact()
    expect output("rewrite AE AA IH IH") == "cat\tK AE T\tK AA T\nrewrote 1 entry\n"
    expect output("rewrite {each("'\\K\u{200b}'", "[stop]", "?")} K --left '' -w kit")
      == "kit\tK\u{200b} IH T\tK IH T\nrewrote 1 entry\n"
    expect found("-s 'K ? T' -w '???'") == ["cat", "kit"]
  })
}

test "nothing respells an older word that has a variant number" with scenarios {
  with_older(:with_numbers, () => {
    maybe_compact()
    expect output("check").starts_with("ok: 4 entries")
    expect output("rewrite IY IH -w 'read(2)'") == "read(2)\tR IY D\tR IH D\nrewrote 1 entry\n"
    expect output("add 'read(2)' R IH D") == "added 1 entry\n"
    expect found("-s 'R IH D'") == ["read", "read(2)"]
    expect output("remove read") == "removed 2 entries\n"
    expect found("") == ["new york (12)", "read(2)", "read(2)(1)"]
  })
}

test "each older entry with a variant number can be removed, and takes no other with it"
    with scenarios {
  with_older(:with_numbers, () => {
    maybe_compact()
    listed = output("search -w '*)'")
    expect output("load -", input: listed) == "added 2 entries (1 already there)\n"
    expect refusal("remove 'read(2)'") == needs_sounds
    for line in listed.lines() {
      (word, some(sounds)) = line.cut('\t') else continue
      expect output("remove '{word}' {sounds}") == "removed 1 entry\n"
      expect found("-w '{word}'") == []
    }

    expect output("search")
      .ends_with("found 3\nnew york\tN UW Y AO R K\nread\tR EH D\nread\tR IY D\n")
  })
}

test "a removal drops the number unless that very entry is stored" with scenarios {
  with_older(:with_numbers, () => {
    maybe_compact()
    expect refusal("remove 'read(3)' R IY D") == "there's no such entry"
    expect output("remove 'read(2)' R EH D") == "removed 1 entry\n"
    expect found("-w 'read*'") == ["read(2)", "read(2)(1)"]
  })
}

test "two removals of a numbered entry act as if one ran after the other" with scenarios {
  with_older(:with_numbers, () => {
    maybe_compact()
    _ = output("add read R IY D")
    removal = "d remove 'read(2)' R IY D"
    check_concurrent(removal, removal, reads: ["d search"])
  })
}
