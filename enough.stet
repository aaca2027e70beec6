// Finds the items that occur in at least a given number or weight of sorted lists.

pub module

import ./clues
import ./search
import ./sorted_list

pub type SortedList<T: Ordered + Copy + Owned> = sorted_list.SortedList<T>
pub type Unsorted = sorted_list.Unsorted
pub type Clue<T: Ordered + Copy + Owned> = clues.Clue<T>
pub type Weight = clues.Weight
pub type WeightOverflow = clues.WeightOverflow
pub type Match<T: Owned> = search.Match<T>
pub type Search<T: Ordered + Copy + Owned> = search.Search<T>

// How many items are enough. Any threshold at all yields 0, so there would be no highest one.
pub type Wanted = Int where it >= 1

// Returns, in ascending order, the items that are in every required list and no forbidden one, and
// whose weight is at least the threshold.
pub fn find<T: Ordered + Copy + Owned>(clues: [Clue<T>], threshold: Int) -> List<Match<T>>
    fails WeightOverflow {
  Search.new(clues, threshold).list()
}

// Returns the highest threshold at which `find` gives at least the wanted number of items, or none
// if no threshold does. Items can tie, so `find` may give more than that number.
pub fn highest_threshold<T: Ordered + Copy + Owned>(clues: [Clue<T>], wanted: Wanted) -> Weight?
    fails WeightOverflow {
  // The answer is the least of the `wanted` greatest weights, which this heap collects.
  var greatest = Heap<Weight>(), walk = Search.new(clues, 0)
  while greatest.size < wanted { greatest.push(try walk.next_weight(), is_lighter) }

  // From here on an item only matters if it beats the answer so far, so the leaps keep growing.
  loop {
    answer = greatest.peek() else panic("at least one item is wanted")
    walk.raise_threshold(answer.checked_add(1) else return answer)
    greatest.replace_first(walk.next_weight() else return answer, is_lighter)
  }
}

fn is_lighter(a: Weight, b: Weight) -> Bool { a < b }
