// Why a packed list's size is the number of different items that it was made from.

part of list

// How many different items a list has.
spec fn count_distinct(items: [Int]) -> Int {
  claim 0 <= result <= items.size

  last = items.last() else return 0
  count_distinct(items[..items.size - 1]) + Int(not items[..items.size - 1].has(last))
}

proof fn distinct_add_up(first: [Int], second: [Int]) {
  require every item in second { not first.has(item) }
  claim count_distinct(first + second) == count_distinct(first) + count_distinct(second)

  if second.size > 0 { distinct_add_up(first, second[..second.size - 1]) }
}

proof fn distinct_are_counted(items: [Int], offsets: [Offset], first: Int) {
  require items.is_sorted(), is_ascending(offsets)
  require every item in items { offsets_have(offsets, item - first) }
  require every offset in offsets { items.has(first + offset) }
  claim count_distinct(items) == offsets.size

  if items.last() is some(last) {
    spec earlier = items[..items.size - 1]
    distinct_are_counted(
      earlier,
      if earlier.has(last) { offsets } else { offsets[..offsets.size - 1] },
      first,
    )
  }
}
