// Finds the items that occur in at least a given number or weight of sorted lists.

pub module

import ./sorted_list

pub type SortedList<T: Ordered + Copy + Owned> = sorted_list.SortedList<T>
pub type Unsorted = sorted_list.Unsorted
