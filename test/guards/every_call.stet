// Makes every call that the package has, so that `stet prove` proves all of their guards, and
// that all of their loops end.
//
// The lines below can't go in enough.stet. Each importer would then have to prove the guards for
// its own type of item, and the proofs don't hold for floats.

must only panic explicitly
must terminate

import ../../enough { Bookmark, Clue, Search, SortedList, Wanted, Weight }
import ../../ids

fn search_any<T: Ordered + Copy + Owned>(
  take items: List<T>,
  weight: Weight,
  threshold: Int,
  wanted: Wanted,
) {
  list = SortedList.of(items)
  clues = [Clue.optional(list, weight), Clue.required(list, weight), Clue.forbidden(list)]
  _ = enough.find(clues, threshold)
  _ = Search.new(clues, threshold).first()
  _ = enough.page(
    clues,
    threshold,
    wanted,
    after: Bookmark.of(weight, list.items.first() else return),
    pins: list.items,
  )
  _ = enough.count(clues, threshold)
  _ = enough.highest_threshold(clues, wanted)
}

fn search_ids(items: [Int], weight: Weight, threshold: Int, wanted: Wanted) {
  list = ids.SortedList.of(items)
  clues = [
    ids.Clue.optional(list, weight),
    ids.Clue.required(list, weight),
    ids.Clue.forbidden(list),
  ]
  _ = list.items()
  _ = ids.find(clues, threshold).in_order().first()
  _ = ids.Search.new(clues, threshold).first()
  _ = ids.page(clues, threshold, wanted, after: Bookmark.of(weight, threshold), pins: items)
  _ = ids.count(clues, threshold)
  _ = ids.highest_threshold(clues, wanted)
}

fn main() {
  search_any<Int>([1], 1, 1, 1)
  search_any<Text>(["a"], 1, 1, 1)
  search_ids([1], 1, 1, 1)
}
