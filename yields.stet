// For proofs: how many items a threshold yields, in the main module.

import ./clues { Clue, counted, support_in }
import ./counting { reaches }
import ./terms { Terms }

// How many different items counting finds at this threshold.
internal spec fn match_count<T: Ordered + Copy + Owned>(clues: [Clue<T>], threshold: Int) -> Int {
  distinct(clues.flat_map(clue => clue.items))
    .count(item => reaches(counted(clues, item), threshold))
}

internal spec fn yield_of<T: Ordered + Copy + Owned>(terms: Terms<[T]>, threshold: Int) -> Int {
  opaque

  claim result >= 0

  yield_among(listed(terms), terms, threshold)
}

internal spec fn yield_among<T: Ordered + Copy + Owned>(
  items: [T],
  terms: Terms<[T]>,
  threshold: Int,
) -> Int {
  items.count(item => reaches(support_in(terms, item), threshold))
}

internal spec fn listed<T: Ordered + Copy + Owned>(terms: Terms<[T]>) -> [T] {
  opaque

  claim are_distinct(result)
  claim every item: T { support_in(terms, item) is none or result.has(item) }

  distinct(terms.optional.flat_map(term => term.list) + terms.required.flat_map(term => term.list))
}

internal spec fn are_distinct<T: Ordered + Copy + Owned>(items: [T]) -> Bool {
  every j in 0..items.size {
    every i in 0..j { items[i] != items[j] }
  }
}

internal spec fn distinct<T: Ordered + Copy + Owned>(items: [T]) -> [T] {
  claim are_distinct(result) and every item in items { result.has(item) }

  last = items.last() else return []
  earlier = distinct(items[..items.size - 1])
  if earlier.has(last) { earlier } else { earlier + [last] }
}

// It doesn't matter which items are asked about, so long as each match is among them once.
internal proof fn yield_is_the_same_among<T: Ordered + Copy + Owned>(
  items: [T],
  terms: Terms<[T]>,
  threshold: Int,
) {
  require are_distinct(items)
  require every item: T {
    if reaches(support_in(terms, item), threshold) { items.has(item) }
  }

  claim yield_of(terms, threshold) == yield_among(items, terms, threshold)

  spec these = items.filter(item => reaches(support_in(terms, item), threshold))
  spec those = listed(terms).filter(item => reaches(support_in(terms, item), threshold))
  pigeonhole(these, item => item, those)
  pigeonhole(those, item => item, these)
}

internal proof fn grouping_keeps_yield<T: Ordered + Copy + Owned>(
  terms: Terms<[T]>,
  clues: [Clue<T>],
  threshold: Int,
) {
  require every item: T { support_in(terms, item) == counted(clues, item) }
  claim yield_of(terms, threshold) == match_count(clues, threshold)

  yield_is_the_same_among(distinct(clues.flat_map(clue => clue.items)), terms, threshold)
}
