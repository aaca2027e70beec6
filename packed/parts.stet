// Divides a search of packed lists into parts, for several cores.

import ../clues { Weight }
import ../counting { Support }
import ../gallop { count_below }
import ../podium { Podium, Weighable }
import ../quantiles { quantiles }
import ../ranking { Band }
import ../rounds { Divided, start_small }
import ../shortlist { Ranked, Room, Shortlist }
import ../sizes { total_size }
import ../terms { cost }
import ./blocks { Lists, is_in_blocks, support_in }
import ./finder { Finder }
import ./list { after_keys, before_keys }
import ./yields { yield_in }

// Each bound but the last starts a part, which the next one ends.
internal type Parts {
  internal readonly lists: read Lists,
  internal readonly bounds: List<Int>,
  small: Size,
}
  claim @lists.weights_fit() and @bounds.size >= 1 and @bounds.sorted((a, b) => a < b)
  claim every key in @bounds { before_keys <= key <= after_keys }

pub Parts is Divided {
  fn count(self) -> Size { @bounds.size - 1 }
  fn small_parts(self) -> Size { @small }
}

pub Parts is Weighable {
  spec fn yield_before(self, part: Int, threshold: Int) -> Int {
    yield_in(@lists, threshold, before_keys, @bounds.get(part) else after_keys)
  }

  fn offer_part(self, part: Int, edit podium: Podium) {
    claim terminates

    (start, end) = (@bounds[part], @bounds[part + 1])
    prove every threshold: Weight {
      yield_in(@lists, threshold, start, end)
        == @yield_before(part + 1, threshold) - @yield_before(part, threshold)
    }

    var finder = Finder.new(@lists, podium.threshold(), start, end)
    loop {
      decreases end - finder.blocks.key

      if not finder.offer_for_highest(edit podium) { return }
    }
  }
}

pub Parts is Ranked {
  spec fn support_from(self, part: Int, item: Int) -> Support? {
    start = @bounds.get(part) else return none
    if is_in_blocks(item, start, @bounds[@bounds.size - 1]) {
      support_in(@lists, item)
    } else {
      none
    }
  }

  fn best_in_part(self, part: Int, band: Band<Int>, size: Room) -> Shortlist<Int> {
    claim terminates

    (start, end) = (@bounds[part], @bounds[part + 1])
    var finder = Finder.new(@lists, band.least, start, end), best = Shortlist<Int>.new(size)
    spec (empty, whole) = (best, finder)
    loop {
      decreases end - finder.blocks.key
      invariant best.has_searched(
        empty,
        band,
        item => whole.support_left(item),
        item => finder.support_left(item),
      )

      if not finder.offer_for_page(band, edit best) { return best }
    }
  }
}

// A part isn't worth handing to another core unless it has this many blocks, and two for each list.
const least_part = 32
const most_parts = 16

// Each round waits for its slowest part, so a search that goes in rounds has more.
const most_parts_in_rounds = 32

// Divides the blocks from `start` on into parts that have about as many each. For a search that
// goes in rounds, the first ones are smaller.
internal fn divide(lists: Lists, threshold: Int, start: Int, in_rounds: Bool = false) -> Parts {
  proved require before_keys <= start <= after_keys and lists.weights_fit()
  claim identical(result.lists, lists) and result.bounds.size >= 2
  claim result.bounds[0] == start and result.bounds[result.bounds.size - 1] == after_keys

  keys = (lists.optional + lists.required).map(
    term => term.list.keys[count_below(term.list.keys, start)..]
  )

  // A part isn't worth having if it's likely to be leapt over whole.
  total = total_size(keys, list => list.size)
  usual_leap = total / max(1, leading_blocks(lists, threshold))
  part_size = max(max(least_part, 2 * lists.count()), usual_leap)
  most = if in_rounds { most_parts_in_rounds } else { most_parts }
  parts = min(total / part_size, most)
  prove every list in keys {
    every key in list { key < after_keys }
  }

  var bounds = quantiles(keys, parts)

  // Blocks are so quick to search that one more round only pays with larger parts.
  small = if in_rounds { start_small(edit bounds, keys, 4 * part_size) } else { 0 }
  bounds.retain(key => key > start)
  bounds.dedup()
  prove bounds.sorted((a, b) => a < b) and every key in bounds { start < key < after_keys }
  Parts { lists, bounds: [start] + bounds + [after_keys], small }
}

// How many blocks the lists that lead have, which is the most that a search could stop at.
fn leading_blocks(take lists: Lists, threshold: Int) -> Size {
  proved require lists.weights_fit()

  lists.optional.sort_by(term => cost(term.list.keys.size, term.weight))
  total_size(lists.leaders(threshold, list => list.keys.size), term => term.list.keys.size)
}
