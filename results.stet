// A match, as both modules' searches and pages give it to a caller.

import ./clues { Weight }
import ./counting { Support, has_support, reaches }

// An item that qualifies. Its supporters are the positions, in ascending order, of all the clues
// that have it, and its weight is the sum of theirs.
pub data Match<T: Owned> { item: T, weight: Weight, supporters: List<Int> }

// Each item that reaches the threshold is there once, with its support, in any order.
internal spec fn are_matches_by<T: Ordered + Copy + Owned>(
  matches: [Match<T>],
  support: fn(T) -> Support?,
  threshold: Int,
) -> Bool {
  matches.all_distinct(found => found.item)
    and (every found in matches {
      found.weight >= threshold and has_support(support(found.item), found.weight, found.supporters)
    })
    and every item: T {
      if reaches(support(item), threshold) {
        any found in matches { found.item == item }
      }
    }
}
