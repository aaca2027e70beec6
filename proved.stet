// A generic function is only proved for the types that the package gives it, which would otherwise
// be just Int. Floats matter most, because a NaN isn't in order with anything. Users can't import
// this file.

import ./gallop { count_below }
import ./ranking { Bookmark }
import ./sorted_list { SortedList }

pub fn place_float(take items: List<F64>, target: F64) -> Size {
  count_below(SortedList.of(items).items, target)
}

pub fn place_text(take items: List<Text>, target: Text) -> Size {
  count_below(SortedList.of(items).items, target)
}

// A pair can be in order with its neighbors and still hold a NaN.
pub fn sort_pairs(take items: List<(Int, F64)>) -> SortedList<(Int, F64)> { SortedList.of(items) }

pub fn mark_float(item: F64) -> Bookmark<F64> { Bookmark.of(1, item) }
pub fn mark_pair(item: (Int, F64)) -> Bookmark<(Int, F64)> { Bookmark.of(1, item) }
