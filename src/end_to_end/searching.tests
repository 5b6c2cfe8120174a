// What `search` finds, and the plan that it prints.
import server/scenarios { start_command }
import ./helpers { found, output, output_in, with_words }

test "a search prints its plan and its matches" with scenarios {
  with_words(() => {
    expect output("search -w '*ting' -s 'K *'") == """
      # use  reversed index of spelling: ting (1 key, count 4)
      # use  forward index of sounds: K (1 key, count 4)
      # skip fragment index of spelling: tin (1 key, count 4)
      # skip fragment index of spelling: ing (1 key, count 6)
      # checked 2 of 9 entries, found 2
      coating\tK OW T IH NG
      cutting\tK AH T IH NG

      """

    expect output("search --scan -w cat")
      == "# scan every entry\n# checked 9 of 9 entries, found 1\ncat\tK AE T\n"
  })
}

test "the spec's question: an ending, and a vowel between two consonants" with scenarios {
  with_words(() => {
    expect output("search -w '*ing' -s '* K [vowel] T *'") == """
      # use  fragment index of sounds: K [vowel] T (7 keys, count 4)
      # use  reversed index of spelling: ing (1 key, count 6)
      # skip fragment index of spelling: ing (1 key, count 6)
      # checked 3 of 9 entries, found 3
      coating\tK OW T IH NG
      cutting\tK AH T IH NG
      skating\tS K EY T IH NG

      """
  })
}

test "a class that's too large is left whole for the final check" with scenarios {
  with_words(() => {
    expect output("search -s 'K [vowel] T *' --expand 6") == """
      # use  forward index of sounds: K (1 key, count 4)
      # leave [vowel] in sounds (7 members) for the final check
      # checked 4 of 9 entries, found 3
      cat\tK AE T
      coating\tK OW T IH NG
      cutting\tK AH T IH NG

      """

    // A lookup at the same place in the spelling doesn't expand it.
    expect output("search -w 'ca*' -s 'K [vowel] *' --expand 6")
      .contains("# leave [vowel] in sounds")

    // Only the last of these members is in any word, and by default 64 can be expanded.
    for size in [64, 65] {
      _ = output("class many {List.filled_by(size - 1, n => "X{n}").join(" ")} CH")
      expect found("-s '* AE [many] IH *'") == ["catching"]
      expect output("search -s '* AE [many] IH *'").contains("# leave") == (size == 65)
    }
  })
}

test "half of a sound matches nothing" with scenarios {
  with_words(() => {
    expect found("-s '* CH *'") == ["catching"]
      and found("-s '? ? ?'") == ["cat", "read", "read", "sing"]
    expect found("-s '{each("* C *", "* G", "A *", "* I H *")}'") == []
  })
}

test "an accent is the same however it's typed, in sounds and classes too" with scenarios {
  with_words(() => {
    (stored, asked) = each(("e\u{301}", "\u{e9}"), ("\u{e9}", "e\u{301}"))
    _ = output("add th{stored} T {stored}")
    _ = output("class ferm{stored} {stored}")
    expect found("-w 'th{asked}' -s '{each("T {asked}", "T [ferm{asked}]")}'") == ["th\u{e9}"]
    expect output("remove th{asked} T {asked}") == "removed 1 entry\n"
    expect output("drop-class ferm{asked}") == ""
  })
}

test "a spelling's symbol is a letter with its signs, and never two letters" with scenarios {
  with_words(() => {
    _ = output(
      "load -",
      input: "she\tSH IY\nकि\tk i\nकम\tk a m\nकाम\tk aː m\nमन\tm a n\nกิน\tk i n\n",
    )
    expect found("-w '??e'") == ["she"] and found("-w '?e'") == []
    expect found("-w 'क*'") == ["कम"] and found("-w 'ก*'") == []
    _ = output("class k-syllable क का कि की कु कू के कै को कौ")
    expect found("-w '[k-syllable]*'") == ["कम", "काम", "कि"]
  })
}

test "matches are sorted a whole symbol at a time" with scenarios {
  with_words(() => {
    _ = output("load -", input: "q\u{303}\tK\nqя\tK\nqa\tK\n")
    expect found("-s K") == ["qa", "qя", "q\u{303}"]
  })
}

test "a search's output can be loaded into another lexicon" with scenarios {
  with_words(() => {
    _ = output_in("copy", "init")
    expect output_in("copy", "load -", input: output("search")) == "added 9 entries\n"
    expect output_in("copy", "search") == output("search")
  })
}

test "a reader that goes away ends the tool with 141" with scenarios {
  with_words(() => {
    process = start_command("d search")
    process.close_output()
    expect process.wait_for_exit(1m) == 141
  })
}
