// How `load` reads a listing.
import server/scenarios
import ./helpers { found, output, output_in, refusal, with_empty_lexicon, with_words }

test "one bad line refuses a whole listing" with scenarios {
  with_words(() => {
    expect refusal("load -", input: "dog\tD AO G\nowl AW L\n")
      == "line 2: expected a spelling, a tab and the sounds"
    expect refusal("load -", input: "dog\t\n") == "line 1: there are no sounds"
    expect found("-w dog") == []
  })
}

test "a byte-order mark where two exports were joined isn't part of a word" with scenarios {
  with_empty_lexicon(() => {
    joined = "\u{feff}cat\tK AE T\r\n\u{feff}coat\tK OW T\r\n"
    expect output("load -", input: joined) == "added 2 entries\n"
    expect found("-w 'c*'") == ["cat", "coat"]

    more = "\u{feff}# second export\u{200b}\n\u{feff}\n\u{feff}\u{feff}cut\tK AH T\n"
      + "می\u{200c}روم\tm i r a v a m\n"
    expect output("load -", input: joined + more) == "added 2 entries (2 already there)\n"
    expect output("search -w 'c*' --expand 100000") == """
      # use  forward index of spelling: c (1 key, count 3)
      # checked 3 of 4 entries, found 3
      cat\tK AE T
      coat\tK OW T
      cut\tK AH T

      """

    expect output("remove coat") == "removed 1 entry\n"
  })
}

table LineKind | text: Str       | word: Str? {
  entry        | "cat\tK AE T"   | "cat"
  other_entry  | "été\te t e"    | "été"
  like_comment | "#tag\tT AE G"  | "#tag"
  comment      | "# \u{feff}a b" | none
  blank        | ""              | none
  spaces       | "  "            | none
}

type MarkCount = Int where 0 <= it <= 3
data Line { marks: MarkCount, kind: LineKind, is_crlf: Bool }
type Export = List<Line> where it.size <= 4
type Exports = List<Export> where it.size <= 3

fn Line.text(self) -> Text {
  "\u{feff}".repeat(@marks) + @kind.text + if @is_crlf { "\r\n" } else { "\n" }
}

test "listings load the same words joined as they do one by one" (exports: Exports) with scenarios {
  with_empty_lexicon(() => {
    texts = exports.map(lines => lines.map(line => line.text()).join(""))
    _ = output("load -", input: texts.join(""))
    words =
      exports.flat_map(lines => lines.filter_map(line => line.kind.word.map(word => "{word}")))
    expect Set.of(found("")) == Set.of(words)

    _ = output_in("apart", "init")
    for text in texts { _ = output_in("apart", "load -", input: text) }
    expect output_in("apart", "search") == output("search")
  })
}
