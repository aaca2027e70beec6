// Why the pins' matches, and then a page of the others, are the page.

part of pins

// These are the matches whose places are from `start` up to `end`, in the order of those.
spec fn are_pinned<T: Ordered + Copy + Owned>(
  matches: [Match<T>],
  pins: [T],
  start: Int,
  end: Int,
  support: fn(T) -> Support?,
  threshold: Int,
) -> Bool {
  (every j in 0..matches.size {
    every i in 0..j {
      place_among(pins, matches[i].item) < place_among(pins, matches[j].item)
    }
  })
    and (every found in matches {
      start <= place_among(pins, found.item) < end
        and found.weight >= threshold
        and has_support(support(found.item), found.weight, found.supporters)
    })
    and every item: T {
      if start <= place_among(pins, item) < end and reaches(support(item), threshold) {
        any found in matches { found.item == item }
      }
    }
}
