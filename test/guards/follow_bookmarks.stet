// Follows the bookmarks from the first page to the last, so that `stet prove` proves what all the
// pages add up to. The sizes are taken in turn, and can be any. So can the pins.

must terminate

import ../../clues { counted }
import ../../counting { Support, has_support, reaches }
import ../../enough { Bookmark, Clue, Match, Page, SortedList, Wanted }
import ../../ids
import ../../packed/clues as packed_clues
import ../../ranking { are_ranked, follows, is_match_after }
import ../../yields { distinct, match_count }

// Each item that reaches the threshold is there once, with counting's support. The pinned ones come
// first, in the order given, and the others follow in rank order.
spec fn are_all_matches<T: Ordered + Copy + Owned>(
  shown: [Match<T>],
  support: fn(T) -> Support?,
  threshold: Int,
  pins: [T],
) -> Bool {
  are_ranked_matches(shown, support, threshold, pins)
    and are_pins_first(shown, pins)
    and every item: T {
      if reaches(support(item), threshold) {
        any found in shown { found.item == item }
      }
    }
}

// Before a pinned item there are only pins, which were given before it ever was.
spec fn are_pins_first<T: Ordered + Copy + Owned>(shown: [Match<T>], pins: [T]) -> Bool {
  every j in 0..shown.size {
    every place, pin in pins {
      if pin == shown[j].item {
        every i in 0..j { pins[..place].has(shown[i].item) }
      }
    }
  }
}

spec fn are_ranked_matches<T: Ordered + Copy + Owned>(
  shown: [Match<T>],
  support: fn(T) -> Support?,
  threshold: Int,
  pins: [T],
) -> Bool {
  are_ranked(shown, pins) and shown.all_distinct(found => found.item) and every found in shown {
    found.weight >= threshold and has_support(support(found.item), found.weight, found.supporters)
  }
}

// These are just the matches that don't follow the bookmark.
spec fn are_matches_up_to<T: Ordered + Copy + Owned>(
  shown: [Match<T>],
  support: fn(T) -> Support?,
  threshold: Int,
  after: Bookmark<T>?,
  pins: [T],
) -> Bool {
  are_ranked_matches(shown, support, threshold, pins)
    and (every found in shown { not follows(found.weight, found.item, after, pins) })
    and every item: T {
      if reaches(support(item), threshold) {
        is_match_after(support(item), item, threshold, after, pins)
          or any found in shown { found.item == item }
      }
    }
}

proof fn one_more_page<T: Ordered + Copy + Owned>(
  shown: [Match<T>],
  page: Page<T>,
  support: fn(T) -> Support?,
  threshold: Int,
  size: Wanted,
  after: Bookmark<T>?,
  pins: [T],
) {
  require are_matches_up_to(shown, support, threshold, after, pins),
    page.is_right(support, threshold, size, after, pins)
  claim if page.next is none {
    are_all_matches(shown + page.matches, support, threshold, pins)
  } else {
    are_matches_up_to(shown + page.matches, support, threshold, page.next, pins)
  }

  prove are_ranked(shown + page.matches, pins)
}

// No more items can be shown than qualify, and if they all are, it's as many.
proof fn shown_are_counted<T: Exact + Equal>(shown: [T], items: [T], qualifies: fn(T) -> Bool) {
  require shown.all_distinct(item => item), items.all_distinct(item => item)
  require every item in shown { qualifies(item) and items.has(item) }
  claim shown.size <= items.count(qualifies)
  claim if every item in items { not qualifies(item) or shown.has(item) } {
    shown.size == items.count(qualifies)
  }

  pigeonhole(shown, item => item, items.filter(qualifies))
  if every item in items { not qualifies(item) or shown.has(item) } {
    pigeonhole(items.filter(qualifies), item => item, shown)
  }
}

fn all_pages<T: Ordered + Copy + Owned>(
  clues: [Clue<T>],
  threshold: Int,
  sizes: [Wanted],
  pins: [T],
) -> (List<Match<T>>, Size) {
  require sizes.size > 0
  claim if succeeds {
    are_all_matches(result.0, item => counted(clues, item), threshold, pins)
      and result.0.size == result.1
  }

  spec items = distinct(clues.flat_map(clue => clue.items))
  var shown = List<Match<T>>(), after: Bookmark<T>? = none, turn = 0
  loop {
    decreases match_count(clues, threshold) - shown.size

    // The bookmark divides what has been shown from what hasn't.
    invariant are_matches_up_to(shown, item => counted(clues, item), threshold, after, pins)

    page = enough.page(clues, threshold, sizes[turn], after, pins)
    proof one_more_page(
      shown,
      page,
      item => counted(clues, item),
      threshold,
      sizes[turn],
      after,
      pins,
    )
    shown.extend(page.matches)
    proof shown_are_counted(
      shown.map(found => found.item),
      items,
      item => reaches(counted(clues, item), threshold),
    )
    if page.next is none { return (shown, enough.count(clues, threshold)) }
    (after, turn) = (page.next, (turn + 1) % sizes.size)
  }
}

fn all_pages_of_ids(
  clues: [ids.Clue],
  threshold: Int,
  sizes: [Wanted],
  pins: [Int],
) -> (List<Match<Int>>, Size) {
  require sizes.size > 0
  claim if succeeds {
    are_all_matches(result.0, item => packed_clues.counted(clues, item), threshold, pins)
      and result.0.size == result.1
  }

  spec items = range_list(Int.min_value(), Int.max_value() + 1)
  prove every item: Int { items.has(item) } by { prove items[item - Int.min_value()] == item }

  var shown = List<Match<Int>>(), after: Bookmark<Int>? = none, turn = 0
  loop {
    decreases packed_clues.match_count(clues, threshold) - shown.size

    // The bookmark divides what has been shown from what hasn't.
    invariant are_matches_up_to(
      shown,
      item => packed_clues.counted(clues, item),
      threshold,
      after,
      pins,
    )

    page = ids.page(clues, threshold, sizes[turn], after, pins)
    proof one_more_page(
      shown,
      page,
      item => packed_clues.counted(clues, item),
      threshold,
      sizes[turn],
      after,
      pins,
    )
    shown.extend(page.matches)
    proof shown_are_counted(
      shown.map(found => found.item),
      items,
      item => reaches(packed_clues.counted(clues, item), threshold),
    )
    if page.next is none { return (shown, ids.count(clues, threshold)) }
    (after, turn) = (page.next, (turn + 1) % sizes.size)
  }
}

fn main() {
  (numbers, texts) = (SortedList.of([1]), SortedList<Text>.of(["a"]))
  packed = ids.SortedList.of([1])
  _ = all_pages([Clue.optional(numbers)], 1, [1], pins: [1])
  _ = all_pages([Clue.optional(texts)], 1, [1], pins: ["a"])
  _ = all_pages_of_ids([ids.Clue.optional(packed)], 1, [1], pins: [1])
}
