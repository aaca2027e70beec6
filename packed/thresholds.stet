// Finds the highest threshold that yields enough of the items in packed lists.

import ../clues as weights { Wanted, Weight }
import ../podium { Podium }
import ./clues { Checked }
import ./finder { Finder }
import ./list { after_keys, before_keys }
import ./parts { divide }
import ./yields { yield_in, yields_add_up }

pub fn highest(checked: Checked, wanted: Wanted) -> Weight? {
  claim every threshold: Weight {
    (yield_in(checked.lists, threshold, before_keys, after_keys) >= wanted)
      == (result is some(highest) and threshold <= highest)
  }

  lists = checked.lists

  // The first few blocks usually give the rest a threshold to start from.
  var first = Finder.new(lists, 0), podium = Podium.new(wanted)
  for _ in 0..4 {
    invariant every threshold: Weight {
      podium.count_after(threshold, first.yield_left(threshold))
        == min(wanted, yield_in(lists, threshold, before_keys, after_keys))
    }

    if not first.offer_for_highest(edit podium) { return podium.answer() }
    if podium.answer() is not none { break }
  }

  start = first.blocks.key + 1
  parts = divide(lists, podium.threshold(), start, in_rounds: true)
  prove every threshold: Weight {
    parts.yield_before(parts.count(), threshold) - parts.yield_before(0, threshold)
      == first.yield_left(threshold)
  } by {
    yields_add_up(lists, threshold, before_keys, start, after_keys)
  }

  podium.gather(parts)
  podium.answer()
}
