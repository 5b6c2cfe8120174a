// What `rewrite` changes, prints and refuses.
import server/scenarios
import ./helpers {
  has_invisible, many_words, output, refusal, stored_files, with_empty_lexicon, with_words,
}

test "rewrites add, swap and merge pronunciations, and print each change" with scenarios {
  with_empty_lexicon(() => {
    expect output("load -", input: """
      author\tAO TH ER
      awe\tAO
      butter\tB AH T ER
      butter\tB AH DX ER
      cat\tK AE T
      catch\tK AE CH
      catch\tK AE T SH
      caught\tK AA T
      caught\tK AO T
      cot\tK AA T
      last\tL AE S T
      next\tN EH K S
      next\tN EH K S T
      potato\tP AH T EY T OW
      stop\tS T AA P
      """)
      == "added 15 entries\n"

    expect output("class vowel AA AE AH AO EH ER EY OW") == "[vowel] has 8 members\n"
    expect output("rewrite T DX --left '* [vowel]' --right '[vowel] *' --keep") == """
      butter\tB AH T ER\tB AH DX ER
      potato\tP AH T EY T OW\tP AH DX EY DX OW
      added 1 entry (1 already there)

      """

    expect refusal("rewrite AO ''") == "awe would have no sounds"
    expect output("rewrite AA AO AO AA 'T SH' CH -w 'c*'") == """
      catch\tK AE T SH\tK AE CH
      caught\tK AA T\tK AO T
      caught\tK AO T\tK AA T
      cot\tK AA T\tK AO T
      rewrote 4 entries (1 merged)

      """

    expect output("rewrite 'S T' S --right '' --dry-run") == """
      last\tL AE S T\tL AE S
      next\tN EH K S T\tN EH K S
      rewrote 2 entries (1 merged)
      dry run: nothing was changed

      """

    expect output("search") == """
      # scan every entry
      # checked 15 of 15 entries, found 15
      author\tAO TH ER
      awe\tAO
      butter\tB AH DX ER
      butter\tB AH T ER
      cat\tK AE T
      catch\tK AE CH
      caught\tK AA T
      caught\tK AO T
      cot\tK AO T
      last\tL AE S T
      next\tN EH K S
      next\tN EH K S T
      potato\tP AH DX EY DX OW
      potato\tP AH T EY T OW
      stop\tS T AA P

      """
  })
}

test "a rewrite that changes nothing succeeds, and writes nothing" with scenarios {
  with_words(() => {
    before = stored_files()
    rule = each("ZH SH", "T T", "'K AE' 'K AE'", "K G -w dog", "K G --left '' --right ''")
    expect output("rewrite {rule}") == "rewrote 0 entries\n"
    expect output("rewrite {rule} --keep") == "added 0 entries\n" and stored_files() == before
  })
}

test "a rewrite merges with a pronunciation that wasn't chosen, or with another new one"
    with scenarios {
  with_words(() => {
    rule = each("'R ?' 'R IY' -s '* EH *'", "EH IY -w read")
    expect output("rewrite {rule}") == "read\tR EH D\tR IY D\nrewrote 1 entry (1 merged)\n"
    _ = output("add read R EH D")
    expect output("rewrite [vowel] AH -w read --keep")
      .ends_with("added 1 entry (1 already there)\n")
    expect output("rewrite [vowel] OW -w read").ends_with("rewrote 3 entries (2 merged)\n")
    expect output("search -w read").ends_with("found 1\nread\tR OW D\n")
  })
}

test "a refused rewrite says why, and changes and prints nothing" with scenarios {
  with_words(() => {
    for (rule, message) in [
      ("K G '' T", "the pattern is empty"),
      ("K G {each("-w", "-s")} ''", "the pattern is empty"),
      ("'K *' G", "FROM can't have a gap: use --left and --right for what's around it"),
      ("K G ZH [vowel]", "TO can't have a gap, a ? or a class"),
      ("K G --left [nasal]", "there's no class [nasal]"),
      ("K G --right T\u{200b}", has_invisible("200B")),
      ("ZH '\\G\u{200b}'", has_invisible("200B")),
      ("'? ? ?' ''", "cat would have no sounds"),
      ("? '' --keep", "acting would have no sounds"),
    ] {
      expect refusal("rewrite {rule}") == message
      expect refusal("rewrite {rule} --dry-run") == message
    }
  })
}

test "a dry run prints what the rewrite would, and changes no file" with scenarios {
  with_words(() => {
    // Rewriting this many would write a new snapshot.
    if each(false, true) { _ = output("load -", input: many_words(1001, "K")) }

    command = "rewrite EH IY K G {each("", "--keep")}"
    before = stored_files()
    tried = output("{command} --dry-run")
    expect stored_files() == before
    expect tried == output(command) + "dry run: nothing was changed\n" and stored_files() != before
  })
}
