// Finds the highest threshold at which a walk yields enough items.

import ./clues { Wanted, Weight, is_searchable }
import ./podium { Podium }
import ./terms { Terms }
import ./walk { Walk }
import ./yields { listed, yield_is_the_same_among, yield_of }

internal fn highest<T: Ordered + Copy + Owned>(take terms: Terms<[T]>, wanted: Wanted) -> Weight? {
  proved require is_searchable(terms)
  claim every threshold: Weight {
    (yield_of(old terms, threshold) >= wanted) == (result is some(answer) and threshold <= answer)
  }

  spec given = terms
  var walk = Walk.new(terms), podium = Podium.new(wanted)

  // A few small windows lift the threshold enough to tell which lists will lead.
  for _ in 0..6 {
    invariant every threshold: Weight {
      podium.count_after(threshold, yield_of(walk.unread, threshold))
        == min(wanted, yield_of(given, threshold))
    }

    if not walk.offer_for_highest(edit podium) { return podium.answer() }
  }

  spec unread = walk.unread
  parts = walk.divide(podium.threshold(), in_rounds: true)
  prove every threshold: Weight {
    parts.yield_before(parts.count(), threshold) - parts.yield_before(0, threshold)
      == yield_of(unread, threshold)
  } by {
    yield_is_the_same_among(listed(parts.terms), unread, threshold)
  }

  podium.gather(parts)
  podium.answer()
}
