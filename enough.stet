// Finds the items that occur in at least a given number or weight of sorted lists.

pub module

import ./clues
import ./search
import ./sorted_list

pub type SortedList<T: Ordered + Copy + Owned> = sorted_list.SortedList<T>
pub type Unsorted = sorted_list.Unsorted
pub type Clue<T: Ordered + Copy + Owned> = clues.Clue<T>
pub type Weight = clues.Weight
pub type WeightOverflow = clues.WeightOverflow
pub type Match<T: Owned> = search.Match<T>
pub type Search<T: Ordered + Copy + Owned> = search.Search<T>

// Returns, in ascending order, the items that are in every required list and no forbidden one, and
// whose weight is at least the threshold.
pub fn find<T: Ordered + Copy + Owned>(clues: [Clue<T>], threshold: Int) -> List<Match<T>>
    fails WeightOverflow {
  Search.new(clues, threshold).list()
}
