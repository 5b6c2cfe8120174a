import ./notation

// Describes each lookup as its kind and its probes, with a dot after each symbol.
fn described(pattern: Str, limit: Limit = 64) -> List<Text> {
  classes: notation.Classes = Map.of_pairs([("vowel", ["a", "i", "aɪ"])])
  of_pattern(:sounds, notation.read_pattern(:sounds, pattern, classes), limit)
    .map(lookup => "{lookup.kind.name} {lookup.probes.join(" ").replace("\t", ".")}")
}

test "a pattern gives its prefix, its suffix and each of its fragments" {
  expect described("s t r i * ɪ ŋ")
    == ["forward s.t.r.i.", "reversed ŋ.ɪ.", "fragment s.t.r.", "fragment t.r.i."]
  expect described("s ? t r i *") == ["forward s.", "fragment t.r.i."]
}

test "no lookup reaches across a gap or an unknown symbol" {
  expect described(each("*", "? a *", "* a b * c d *", "* a ? b *")) == []
}

test "a fragment is three sounds, and not three letters" {
  expect described("* tʃ aɪ *") == []
  expect described("* tʃ aɪ m *") == ["fragment tʃ.aɪ.m."]
}

test "a class is expanded if all of it fits" {
  expect described("* k [vowel] t *", limit: 3) == ["fragment k.a.t. k.i.t. k.aɪ.t."]
  expect described("* [vowel] z", limit: 3) == ["reversed z.a. z.i. z.aɪ."]
}

test "a class that doesn't fit is left out, and what stands beside it is still used" {
  expect described("k [vowel] t", limit: 2) == ["forward k.", "reversed t."]
  expect described("[vowel] [vowel] *", limit: 8) == ["forward a. i. aɪ."]
}
