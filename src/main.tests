// Whole sessions of the real main. The tests in end_to_end/ take its commands a topic at a time.
import server/scenarios { CommandResult, run_command, write_file }
import ./end_to_end/helpers {
  file_error, output, refusal, usage_error, with_empty_lexicon, with_words,
}

test "a dictionary in IPA is loaded, searched, edited and checked" with scenarios {
  with_empty_lexicon(() => {
    write_file(
      "ipa.tsv",
      """
        # IPA
        chat\ttʃ æ t
        cheap\ttʃ iː p
        tat\tt æ t
        cafe\u{301}\tk æ f eɪ
        read\tr iː d
        read\tr ɛ d
        #tag\tt æ g
        """,
    )

    expect output("load ipa.tsv") == "added 7 entries\n"
    expect output("class vowel æ 'iː ɛ' æ") == "[vowel] has 3 members\n"
    expect output("search -s 't [vowel] *' --expand 2") == """
      # use  forward index of sounds: t (1 key, count 2)
      # leave [vowel] in sounds (3 members) for the final check
      # checked 2 of 7 entries, found 2
      #tag\tt æ g
      tat\tt æ t

      """

    expect output("remove read") == "removed 2 entries\n"
    expect usage_error("rewrite t d --keep --right -- --keep") == "--keep was given twice"
    expect output("search -w '*\u{e9}'") == """
      # use  reversed index of spelling: \u{e9} (1 key, count 1)
      # checked 1 of 5 entries, found 1
      caf\u{e9}\tk æ f eɪ

      """

    expect output("check") == "ok: 5 entries, 10 logged edits\n"
  })
}

test "each kind of failure has its exit code" with scenarios {
  with_words(() => {
    expect refusal("init") == "d: the folder isn't empty"
    expect run_command("e search") == CommandResult {
      exit_code: 1,
      stderr: "lexicon: e: there's no lexicon there (`init` makes one)\n",
    }

    expect refusal("search -s '[nasal]'") == "there's no class [nasal]"
    expect refusal("add '' K") == "the spelling is empty"
    expect usage_error("search --expand 0") == "--expand must be 1 to 100000"
    expect file_error("load x") == "\"x\": no such file or folder"
  })
}
