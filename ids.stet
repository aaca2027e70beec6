// The same search as the main module's, for whole-number identifiers. It packs them into blocks,
// which makes it far faster and smaller wherever they lie close together, as record numbers do.

pub module

import ./counting { reaches }
import ./enough { Wanted, Weight, WeightOverflow }
import ./packed/clues as packed_clues { Checked, counted, match_count, overflow }
import ./packed/list as packed_list
import ./packed/listing
import ./packed/matches
import ./packed/pages { Packed }
import ./packed/search
import ./packed/thresholds
import ./packed/totals
import ./packed/yields { count_in_range }
import ./query { Query }
import ./ranking
import ./results

pub type SortedList = packed_list.SortedList
pub type Clue = packed_clues.Clue
pub type Search = search.Search
pub type Matches = matches.Matches
pub type InOrder = matches.InOrder
pub type Found = matches.Found
pub type Match<T: Owned> = results.Match<T>
pub type Page<T: Ordered + Copy + Owned> = ranking.Page<T>
pub type Bookmark<T: Ordered + Copy + Owned> = ranking.Bookmark<T>

// Only claims use these.
pub type Listed = matches.Listed
pub type Support = counting.Support

// Returns the items that are in every required list and no forbidden one, and whose weight is at
// least the threshold.
pub fn find(clues: [Clue], threshold: Int) -> Matches fails WeightOverflow {
  claim fails == overflow(clues)
  claim if succeeds {
    result.size == result.listed().size and result.size == match_count(clues, threshold)
  }

  // The matches are in ascending order, and are exactly those that counting gives.
  claim if succeeds {
    every i in 1..result.size { result.listed()[i - 1].item < result.listed()[i].item }
  }

  claim if succeeds {
    every found in result.listed() {
      reaches(found.support, threshold) and found.support == counted(clues, found.item)
    }
  }

  claim if succeeds {
    every item: Int {
      if reaches(counted(clues, item), threshold) {
        any found in result.listed() { found.item == item }
      }
    }
  }

  // No match is in a forbidden list, or missing from a required one.
  claim if succeeds {
    every found in result.listed() {
      every clue in clues { clue.allows(found.item) }
    }
  }

  checked = Checked.of(clues)
  found = listing.find(checked, threshold)
  proof count_in_range(
    found.listed().map(each => each.item),
    Int.min_value(),
    Int.max_value() + 1,
    item => reaches(counted(clues, item), threshold),
  )
  found
}

// Returns the first `size` of `find`'s matches in rank order, which puts the heavier first, and of
// two that weigh the same, the smaller item. With a bookmark, it starts strictly after that.
//
// Pinned items come before all the others, in the order given. A pin that isn't a match is passed
// over. Give the same pins with each page.
pub fn page(
  clues: [Clue],
  threshold: Int,
  size: Wanted,
  after: Bookmark<Int>? = none,
  pins: [Int] = [],
) -> Page<Int> fails WeightOverflow {
  claim fails == overflow(clues)
  claim if succeeds {
    result.is_right(item => counted(clues, item), threshold, size, after, pins)
  }

  query = Query<Packed> { clues, threshold }
  prove every item: Int { query.support(item) == counted(clues, item) }
  query.page(size, after, pins)
}

// Returns how many matches `find` would give, without holding them.
pub fn count(clues: [Clue], threshold: Int) -> Size fails WeightOverflow {
  claim fails == overflow(clues)
  claim if succeeds { result == match_count(clues, threshold) }

  totals.count(Checked.of(clues), threshold)
}

// Returns the highest threshold at which `find` gives at least the wanted number of items, or none
// if no threshold does. Items can tie, so `find` may give more than that number.
pub fn highest_threshold(clues: [Clue], wanted: Wanted) -> Weight? fails WeightOverflow {
  claim fails == overflow(clues)

  // The thresholds that yield enough items are exactly those up to the result.
  claim if succeeds {
    every threshold: Weight {
      (match_count(clues, threshold) >= wanted)
        == (result is some(highest) and threshold <= highest)
    }
  }

  thresholds.highest(Checked.of(clues), wanted)
}
