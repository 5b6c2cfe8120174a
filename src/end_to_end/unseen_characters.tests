// Characters that can't be seen: the invisible ones are refused, and the joiners are kept.
import server/scenarios { write_file }
import ./helpers { found, has_invisible, output, refusal, with_empty_lexicon, with_words }

test "a spelling, a sound or a member with an invisible character is refused" with scenarios {
  with_words(() => {
    write_file("more.tsv", "cot\tK AA T\nhy\u{ad}phen\tHH AY F AH N\n")
    expect refusal("load more.tsv") == "line 2: {has_invisible("00AD")}"
    for (command, code) in [
      ("add cit K\u{200b} IH T", "200B"),
      ("add \u{feff}cot K AA T", "FEFF"),
      ("add c\u{2060}o\u{ad}t K\u{200b} AA T", "2060"),
      ("class vowel AE 'AH \u{200f}' \u{61c}", "200F"),
    ] {
      expect refusal(command) == has_invisible(code)
    }

    // The last two look like a blank line and a comment.
    for line in ["cot\t\u{200e}K", "\u{feff}\u{200e}\u{feff}cot\tK", "\u{200e}", "\u{200e}# a"] {
      expect refusal("load -", input: "# a\n\n{line}\n") == "line 3: {has_invisible("200E")}"
    }
  })
}

test "the joiners that Persian and Hindi need can be stored and found" with scenarios {
  with_words(() => {
    word = each("می\u{200c}روم", "क्\u{200d}ष")
    _ = output("add {word} {word}")
    _ = output("class joined {word}")
    expect found("-w {word} -s {each(word, "'[joined]'")}") == [word]
  })
}

test "a word with a non-joiner is found by its stem, and ? matches the non-joiner" with scenarios {
  with_empty_lexicon(() => {
    expect output("load -", input: """
      کتاب\u{200c}ها\tk e t A b h A
      کتاب\tk e t A b
      می\u{200c}روم\tm i r a v a m
      Auf\u{200c}lage\ta U f l a g @
      cat\tK AE T
      kit\tK IH T
      """)
      == "added 6 entries\n"

    expect output("search -w 'کتاب*'") == """
      # use  forward index of spelling: کتاب (1 key, count 2)
      # skip fragment index of spelling: کتا (1 key, count 2)
      # skip fragment index of spelling: تاب (1 key, count 2)
      # checked 2 of 6 entries, found 2
      کتاب\tk e t A b
      کتاب\u{200c}ها\tk e t A b h A

      """

    expect found("-w 'Auf?lage' --scan") == ["Auf\u{200c}lage"]
    expect found("-w '*\u{200c}*' --scan") == ["Auf\u{200c}lage", "می\u{200c}روم", "کتاب\u{200c}ها"]
    expect output("rewrite k q -w 'کتاب*'").ends_with("rewrote 2 entries\n")
  })
}
