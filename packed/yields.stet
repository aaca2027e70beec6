// For proofs: how many items a threshold yields, in packed lists.

import ../counting { reaches }
import ./blocks { Blocks, Lists, has_no_match, need_of, support_in }
import ./list { after_keys, before_keys, block_size }

// How many items in the blocks from `start` up to `end` reach the threshold.
pub spec fn yield_in(lists: Lists, threshold: Int, start: Int, end: Int) -> Int {
  claim result >= 0 and (start < end or result == 0)

  if start >= end { return 0 }
  range_list(start * block_size, end * block_size)
    .count(item => reaches(support_in(lists, item), threshold))
}

internal spec fn block_yield(blocks: Blocks, threshold: Int) -> Int {
  yield_in(blocks.lists, threshold, blocks.key, blocks.key + 1)
}

internal proof fn yields_add_up(lists: Lists, threshold: Int, start: Int, middle: Int, end: Int) {
  require start <= middle <= end
  claim yield_in(lists, threshold, start, end)
    == yield_in(lists, threshold, start, middle) + yield_in(lists, threshold, middle, end)
}

internal proof fn no_match_no_yield(lists: Lists, need: Int, threshold: Int, start: Int, end: Int) {
  require has_no_match(lists, need, start, end),
    need <= need_of(lists, threshold),
    before_keys <= start,
    end <= after_keys
  claim yield_in(lists, threshold, start, end) == 0
}

// Counting the numbers in a range is counting a list that has every one that counts.
pub proof fn count_in_range(items: [Int], low: Int, high: Int, counts: fn(Int) -> Bool) {
  require low <= high,
    every j in 0..items.size {
      every i in 0..j { items[i] < items[j] }
    }

  require every item in items { low <= item < high }
  require every item in low..high {
    if counts(item) { items.has(item) }
  }

  decreases high - low
  claim items.count(counts) == range_list(low, high).count(counts)

  if low < high {
    count_in_range(
      if items.last() == high - 1 { items[..items.size - 1] } else { items },
      low,
      high - 1,
      counts,
    )
  }
}
