// Counts the matches in packed lists, without listing their supporters.

import parallel
import ../sizes { add_sizes, total_size }
import ./blocks { Lists }
import ./clues { Checked }
import ./finder { Finder }
import ./list { after_keys, before_keys }
import ./one_block { matches_give_yield }
import ./parts { divide }
import ./yields { no_match_no_yield, yield_in, yields_add_up }

pub fn count(checked: Checked, threshold: Int) -> Size {
  claim result == yield_in(checked.lists, threshold, before_keys, after_keys)

  lists = checked.lists
  bounds = divide(lists, threshold, before_keys).bounds
  counts = parallel.filled_by(
    bounds.size - 1,
    part => count_in(lists, threshold, bounds[part], bounds[part + 1]),
  )

  prove every done in 0..=counts.size {
    counts[..done].sum(size => size) == yield_in(lists, threshold, before_keys, bounds[done])
  }

  total_size(counts, size => size)
}

fn count_in(lists: Lists, threshold: Int, start: Int, end: Int) -> Size {
  proved require before_keys <= start <= end <= after_keys and lists.weights_fit()
  claim terminates
  claim result == yield_in(lists, threshold, start, end)

  var finder = Finder.new(lists, threshold, start, end), total: Size = 0
  loop {
    decreases end - finder.blocks.key
    invariant finder.blocks.key >= start - 1
      and total + finder.yield_left(threshold) == yield_in(lists, threshold, start, end)

    spec next = finder.blocks.key + 1
    found = finder.next_hits()
    spec key = finder.blocks.key
    proof no_match_no_yield(lists, finder.scale.need, threshold, next, key)
    hits = found else return total
    proof {
      matches_give_yield(hits, key, lists, threshold)
      yields_add_up(lists, threshold, next, key, end)
      yields_add_up(lists, threshold, key, key + 1, end)
    }

    total = add_sizes(total, hits.size)
  }
}
