// Commands that run on one lexicon at the same time.
import server/scenarios { check_concurrent }
import ./helpers { Change, reads, with_no_lexicon, with_snapshot_and_log }

test "of two inits at once, one makes the lexicon and the other is refused" with scenarios {
  with_no_lexicon(() => check_concurrent("d init", "d init", reads: ["d check"]))
}

test "two changes at once act as if one ran after the other" (first: Change, second: Change)
    with scenarios {
  with_snapshot_and_log(
    () => check_concurrent(first.in_folder("d"), second.in_folder("d"), reads: reads)
  )
}

// The other commands change both the entries and the class that this one reads.
test "a rewrite or a dry run is one step, whatever a colleague does meanwhile" with scenarios {
  ours = "d rewrite AH OW [vowel] AH {each("", "--dry-run")}"
  theirs = Change.all[each(0..Change.all.size)].in_folder("d")
  with_snapshot_and_log(() => check_concurrent(ours, theirs, reads: reads))
}

test "a search sees all of a change or none of it" (change: Change, is_search_first: Bool)
    with scenarios {
  search = "d search -w 'c*g' -s '* K [vowel] *'"
  with_snapshot_and_log(() => if is_search_first {
    check_concurrent(search, change.in_folder("d"), reads: reads)
  } else {
    check_concurrent(change.in_folder("d"), search, reads: reads)
  })
}
