// Adding and removing entries, defining classes, and compacting.
import server/scenarios
import ./helpers { found, output, refusal, with_words }

test "a word is added once, with its sounds in one argument or several" with scenarios {
  with_words(() => {
    expect output("add -ing IH NG") == "added 1 entry\n"
    expect output("add -ing 'IH NG'") == "added 0 entries (1 already there)\n"
    expect found("-w '-*'") == ["-ing"]
  })
}

test "a removal takes one pronunciation, or all of exactly that word" with scenarios {
  with_words(() => {
    expect output("remove cat") == "removed 1 entry\n" and found("-w 'cat*'") == ["catching"]
    expect output("remove read R EH D") == "removed 1 entry\n"
    expect output("search -w read").ends_with("found 1\nread\tR IY D\n")
    _ = output("add read R EH D")
    expect output("remove read") == "removed 2 entries\n"
    expect refusal("remove {each("read", "'*'", "sing S IH")}") == "there's no such entry"
  })
}

test "a removal never reads a word as a pattern" with scenarios {
  with_words(() => {
    word = each("c?t", "c*", "[vowel]", "???")
    _ = output("add '{word}' K")
    expect output("remove '{word}'") == "removed 1 entry\n" and found("").size == 9
  })
}

test "classes can be replaced, listed and dropped" with scenarios {
  with_words(() => {
    _ = output("class vowel IY")
    _ = output("class nasal 'M N NG'")
    expect output("classes") == "nasal\tM N NG\nvowel\tIY\n"
    expect found("-s '* [vowel] *'") == ["read"]
    expect output("drop-class vowel") == "" and output("classes") == "nasal\tM N NG\n"
    expect refusal("drop-class vowel") == "there's no class [vowel]"
  })
}

test "a class of thousands stays whole in the log and in the snapshot" with scenarios {
  with_words(() => {
    members = "{List.filled_by(3000, n => "X{n}").join(" ")} CH"
    _ = output("class many '{members}'")
    if each(false, true) { _ = output("compact") }
    expect output("classes").starts_with("many\t{members}\n")
    expect found("-s '* AE [many] IH *' --expand {each(64, 3001)}") == ["catching"]
  })
}

test "compacting empties the log, and changes no answer" with scenarios {
  with_words(() => {
    before = output("search -s '* K [vowel] T *'")
    expect output("check") == "ok: 9 entries, 10 logged edits\n"
    expect output("compact") == "" and output("check") == "ok: 9 entries, 0 logged edits\n"
    expect output("search -s '* K [vowel] T *'") == before
  })
}
