// Finds the items that occur in at least a given number or weight of sorted lists.

pub module

import ./clues { counted, terms_of }
import ./counting { has_support, reaches }
import ./listing
import ./pages { AnyType }
import ./query { Query }
import ./ranking
import ./results
import ./search
import ./sorted_list
import ./thresholds
import ./totals
import ./yields { grouping_keeps_yield, match_count, yield_of }

pub type SortedList<T: Ordered + Copy + Owned> = sorted_list.SortedList<T>
pub type Unsorted = sorted_list.Unsorted
pub type Clue<T: Ordered + Copy + Owned> = clues.Clue<T>
pub type Weight = clues.Weight
pub type WeightOverflow = clues.WeightOverflow
pub type Match<T: Owned> = results.Match<T>
pub type Search<T: Ordered + Copy + Owned> = search.Search<T>
pub type Wanted = clues.Wanted
pub type Page<T: Ordered + Copy + Owned> = ranking.Page<T>
pub type Bookmark<T: Ordered + Copy + Owned> = ranking.Bookmark<T>
pub type NotANumber = ranking.NotANumber

// Returns, in ascending order, the items that are in every required list and no forbidden one, and
// whose weight is at least the threshold.
pub fn find<T: Ordered + Copy + Owned>(clues: [Clue<T>], threshold: Int) -> List<Match<T>>
    fails WeightOverflow {
  claim fails == (clues.sum(clue => clue.weight) > Int.max_value())

  // The matches are in ascending order, and are exactly those that counting gives.
  claim if succeeds {
    every i in 1..result.size { result[i - 1].item < result[i].item }
  }

  claim if succeeds {
    every found in result {
      found.weight >= threshold
        and has_support(counted(clues, found.item), found.weight, found.supporters)
    }
  }

  claim if succeeds {
    every item: T {
      if reaches(counted(clues, item), threshold) {
        any found in result { found.item == item }
      }
    }
  }

  claim if succeeds { result.size == match_count(clues, threshold) }

  // No match is in a forbidden list, or missing from a required one.
  claim if succeeds {
    every found in result {
      every clue in clues {
        if clue.items.has(found.item) { clue.role != :forbidden } else { clue.role != :required }
      }
    }
  }

  terms = terms_of(clues)
  proof grouping_keeps_yield(terms, clues, threshold)
  listing.find(terms, threshold)
}

// Returns the first `size` of `find`'s matches in rank order, which puts the heavier first, and of
// two that weigh the same, the smaller item. With a bookmark, it starts strictly after that.
//
// Pinned items come before all the others, in the order given. A pin that isn't a match is passed
// over. Give the same pins with each page.
pub fn page<T: Ordered + Copy + Owned>(
  clues: [Clue<T>],
  threshold: Int,
  size: Wanted,
  after: Bookmark<T>? = none,
  pins: [T] = [],
) -> Page<T> fails WeightOverflow {
  claim fails == (clues.sum(clue => clue.weight) > Int.max_value())
  claim if succeeds {
    result.is_right(item => counted(clues, item), threshold, size, after, pins)
  }

  query = Query<AnyType<T>> { clues, threshold }
  prove every item: T { query.support(item) == counted(clues, item) }
  query.page(size, after, pins)
}

// Returns how many matches `find` would give, without holding them.
pub fn count<T: Ordered + Copy + Owned>(clues: [Clue<T>], threshold: Int) -> Size
    fails WeightOverflow {
  claim fails == (clues.sum(clue => clue.weight) > Int.max_value())
  claim if succeeds { result == match_count(clues, threshold) }

  terms = terms_of(clues)
  proof grouping_keeps_yield(terms, clues, threshold)
  totals.count(terms, threshold)
}

// Returns the highest threshold at which `find` gives at least the wanted number of items, or none
// if no threshold does. Items can tie, so `find` may give more than that number.
pub fn highest_threshold<T: Ordered + Copy + Owned>(clues: [Clue<T>], wanted: Wanted) -> Weight?
    fails WeightOverflow {
  claim fails == (clues.sum(clue => clue.weight) > Int.max_value())

  // The thresholds that yield enough items are exactly those up to the result.
  claim if succeeds {
    every threshold: Weight {
      (match_count(clues, threshold) >= wanted)
        == (result is some(highest) and threshold <= highest)
    }
  }

  terms = terms_of(clues)
  prove every threshold: Weight { yield_of(terms, threshold) == match_count(clues, threshold) } by {
    grouping_keeps_yield(terms, clues, threshold)
  }

  thresholds.highest(terms, wanted)
}
