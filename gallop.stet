// A search of a sorted list that's quickest when the answer is near the front.

// Returns how many of the items are less than the target. It doubles its stride until it overshoots
// and then bisects the last stride, so an answer of n takes about 2 log n comparisons, however long
// the list is.
pub fn count_below<T: Ordered>(items: [T], target: T) -> Size {
  claim never panics
  claim terminates
  claim result <= items.size
  claim if items.is_sorted() {
    every i, item in items { (i < result) == (item < target) }
  }

  // Among lists of similar lengths most leaps are short, and counting has no branch to mispredict.
  if items.size >= 4 and not (items[3] < target) {
    return Int(items[0] < target) + Int(items[1] < target) + Int(items[2] < target)
  }

  var low = 0, stride = 1
  while stride <= items.size - low and items[low + stride - 1] < target {
    low += stride
    stride *= 2
  }

  high = min(low + stride - 1, items.size)
  low + items[low..high].partition_point(item => item < target)
}
