// Variant numbers, as in `coating(2)`.
import server/scenarios
import ./helpers { has_invisible, needs_sounds, output, refusal, with_empty_lexicon, with_words }

test "load, add and remove drop variant numbers, and a pattern keeps them" with scenarios {
  with_empty_lexicon(() => {
    expect output("load -", input: """
      coating\tK OW1 T IH0 NG
      coating(2)\tK OW1 DX IH0 NG
      read(1)\tR EH1 D
      read(2)\tR IY1 D
      read(3)\tR IY1 D
      new york (12)\tN UW1 Y AO1 R K
      (2)\tT UW1
      friend(s)\tF R EH1 N D Z
      b(2)b\tB IY1 T UW1 B IY1
      """)
      == "added 8 entries (1 already there)\n"

    expect output("add 'coating(2)(1)' K OW1 T IH0 N") == "added 1 entry\n"
    expect output("search -w '*ing'") == """
      # use  reversed index of spelling: ing (1 key, count 3)
      # skip fragment index of spelling: ing (1 key, count 3)
      # checked 3 of 9 entries, found 3
      coating\tK OW1 DX IH0 NG
      coating\tK OW1 T IH0 N
      coating\tK OW1 T IH0 NG

      """

    expect refusal("remove 'read(2)'") == needs_sounds
    expect output("remove 'read(1)' R IY1 D") == "removed 1 entry\n"
    expect output("search -w 'read(1)' --scan")
      == "# scan every entry\n# checked 8 of 8 entries, found 0\n"
    expect output("search") == """
      # scan every entry
      # checked 8 of 8 entries, found 8
      (2)\tT UW1
      b(2)b\tB IY1 T UW1 B IY1
      coating\tK OW1 DX IH0 NG
      coating\tK OW1 T IH0 N
      coating\tK OW1 T IH0 NG
      friend(s)\tF R EH1 N D Z
      new york\tN UW1 Y AO1 R K
      read\tR EH1 D

      """
  })
}

test "a removal needs sounds after a variant number, and after no other brackets" with scenarios {
  with_words(() => {
    for word in ["cat(1)", "read (12)", "read(2)(1)", "dog(2)", "(2)(1)"] {
      expect refusal("remove '{word}'") == needs_sounds
      expect refusal("remove '{word}' S IH NG") == "there's no such entry"
    }

    for word in ["friend(s)", "b(2)b", "a()", "(2)"] {
      _ = output("add '{word} (3)' K")
      expect output("remove '{word}'") == "removed 1 entry\n"
    }
  })
}

test "a variant number excuses nothing that's refused without one" with scenarios {
  with_words(() => {
    for (word, message) in [
      (" (2)", "the spelling begins or ends with a space"),
      (" cot(2)", "the spelling begins or ends with a space"),
      ("cot(2) ", "the spelling begins or ends with a space"),
      ("cot\u{85}(2)", "the text has a control character"),
      ("cot\u{200b}(2)", has_invisible("200B")),
      ("cot (2\u{ad})", has_invisible("00AD")),
      ("cot(2)\u{200e}", has_invisible("200E")),
    ] {
      expect refusal("add '{word}' K") == message
      expect refusal("load -", input: "{word}\tK\n") == "line 1: {message}"
    }
  })
}
