// The order that pages give matches in, and a caller's place in it.

import ./clues { Weight }
import ./counting { Support, has_support, has_weight, is_after, precedes, reaches }
import ./results { Match }

// A place in rank order, which needn't be a match's. It borrows no list.
pub type Bookmark<T: Ordered + Copy + Owned> { pub readonly weight: Weight, pub readonly item: T }

// A bookmark's item is or holds a NaN, so nothing ranks either before it or after it.
pub data NotANumber {}

NotANumber is Shown {
  fn text(self) -> LogLine { "the bookmark's item is or holds a NaN" }
}

// Makes a bookmark from its two parts, such as those that a link brought back.
pub fn Bookmark.of(weight: Weight, take item: T) -> Bookmark<T> fails NotANumber {
  claim fails == (item != item)
  claim if succeeds { result.weight == weight and result.item == item }

  if item != item { fail NotANumber {} }
  Bookmark { weight, item }
}

// Matches in rank order, after any pinned ones. It has the bookmark for the next page only if more
// matches follow.
pub data Page<T: Ordered + Copy + Owned> { matches: List<Match<T>>, next: Bookmark<T>? }

// Whether a page that starts after this bookmark may have this weight and item.
internal spec fn follows<T: Ordered + Copy + Owned>(
  weight: Int,
  item: T,
  after: Bookmark<T>?,
  pins: [T],
) -> Bool {
  if after is some(mark) { precedes(mark.weight, mark.item, weight, item, pins) } else { true }
}

internal spec fn are_ranked<T: Ordered + Copy + Owned>(matches: [Match<T>], pins: [T]) -> Bool {
  every j in 0..matches.size {
    every i in 0..j {
      precedes(matches[i].weight, matches[i].item, matches[j].weight, matches[j].item, pins)
    }
  }
}

// All that ranking needs of a match. Its supporters are only listed if it gets onto the page.
internal data Rank<T: Ordered + Copy + Owned> { item: T, weight: Weight }

// What both modules claim of a page. `counted` gives each item's support, as counting finds it.
internal spec fn Page.is_right(
  self,
  counted: fn(T) -> Support?,
  threshold: Int,
  size: Int,
  after: Bookmark<T>?,
  pins: [T],
) -> Bool {
  // It has only what counting gives, in order, from after the bookmark.
  are_ranked(@matches, pins)
    and @matches.size <= size
    and (every found in @matches {
      found.weight >= threshold
        and has_support(counted(found.item), found.weight, found.supporters)
        and follows(found.weight, found.item, after, pins)
    })
    // Each match after the bookmark is on this page, or is after this page's own bookmark.
    and (every item: T {
      if is_match_after(counted(item), item, threshold, after, pins) {
        (any found in @matches { found.item == item })
          or (@next is not none and is_match_after(counted(item), item, threshold, @next, pins))
      }
    })
    // It only has a bookmark if it's full and some match follows, and that names its last match.
    and if @next is some(mark) {
      @matches.size == size
        and (@matches.last() is some(last)
          and last.weight == mark.weight
          and last.item == mark.item)
        and any item: T { is_match_after(counted(item), item, threshold, @next, pins) }
    } else {
      true
    }
}

internal spec fn is_match_after<T: Ordered + Copy + Owned>(
  support: Support?,
  item: T,
  threshold: Int,
  after: Bookmark<T>?,
  pins: [T],
) -> Bool {
  support is some(found) and found.weight >= threshold and follows(found.weight, item, after, pins)
}

internal fn page_in_order<T: Ordered + Copy + Owned>(
  take matches: List<Match<T>>,
  has_more: Bool,
) -> Page<T> {
  claim identical(result.matches, old matches)
  claim (result.next is not none) == (has_more and result.matches.size > 0)
  claim if result.next is some(mark) {
    result.matches.last() is some(last) and last.weight == mark.weight and last.item == mark.item
  }

  var next: Bookmark<T>? = none
  if has_more and matches.last() is some(last) {
    next = Bookmark { weight: last.weight, item: last.item }
  }

  Page { matches, next }
}

// Whether these are the items that reach the threshold, in ascending order, with their weights.
internal spec fn are_ranks<T: Ordered + Copy + Owned>(
  ranks: [Rank<T>],
  support: fn(T) -> Support?,
  threshold: Int,
) -> Bool {
  (every j in 0..ranks.size {
    every i in 0..j { ranks[i].item < ranks[j].item }
  })
    and (every rank in ranks {
      rank.weight >= threshold and has_weight(support(rank.item), rank.weight)
    })
    and every item: T {
      if reaches(support(item), threshold) {
        any rank in ranks { rank.item == item }
      }
    }
}

// The matches that weigh from `least` to `most`, and whose items are greater than `after`.
internal data Band<T: Ordered + Copy + Owned> { least: Int, most: Int, after: T? = none }

internal spec fn Band.has(self, weight: Int, item: T) -> Bool {
  @least <= weight <= @most and is_after(item, @after)
}

// Whether the bands go from the heaviest down, and hold just what follows the bookmark.
internal spec fn are_bands<T: Ordered + Copy + Owned>(
  bands: [Band<T>],
  threshold: Int,
  after: Bookmark<T>?,
) -> Bool {
  (every j in 0..bands.size {
    every i in 0..j { bands[i].least > bands[j].most }
  })
    and every weight: Int {
      every item: T {
        (any band in bands { band.has(weight, item) })
          == (weight >= threshold and follows(weight, item, after, pins: []))
      }
    }
}

// Divides what ranks after a bookmark into the rest of its tie, and all that's lighter, which is
// divided again at each floor. The tie can be searched from the bookmark's item on, and once a band
// fills the page, the rest needn't be searched.
internal fn bands<T: Ordered + Copy + Owned>(
  threshold: Int,
  after: Bookmark<T>?,
  take floors: List<Int>,
) -> List<Band<T>> {
  claim are_bands(result, threshold, after)

  var all = List<Band<T>>(), most = Int.max_value()
  if after is some(mark) {
    all.push(Band { least: max(threshold, mark.weight), most: mark.weight, after: mark.item })
    most = mark.weight - 1
  }

  floors.sort()
  for floor in reverse floors {
    if threshold < floor <= most {
      all.push(Band { least: floor, most })
      most = floor - 1
    }
  }

  all.push(Band { least: threshold, most })
  all
}
