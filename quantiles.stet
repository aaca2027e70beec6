// Chooses where to cut a search into parts, for several cores. It never affects the answer.

import ./sizes { total_size }

const samples_per_part = 4

// Returns items, in order, that cut these lists together into parts of about equal size.
internal fn quantiles<T: Ordered + Copy + Owned>(lists: [[T]], parts: Int) -> List<T> {
  // No search has this many parts, and the limit keeps the products in range.
  proved require parts <= 100
  claim terminates
  claim result.sorted((a, b) => a < b)
  claim every item in result {
    any list in lists { list.has(item) }
  }

  if parts < 2 { return [] }

  stride = total_size(lists, list => list.size) / (parts * samples_per_part)
  if stride == 0 { return [] }

  var samples = List<T>(), at = stride / 2
  for done, list in lists {
    invariant at >= 0
      and (samples.size > 0 or at == stride / 2 - lists[..done].sum(other => other.size))

    while at < list.size {
      invariant at >= 0
        and (samples.size > 0 or at == stride / 2 - lists[..done].sum(other => other.size))
      invariant every item in samples {
        any other in lists { other.has(item) }
      }

      samples.push(list[at])
      at += stride
    }

    at -= list.size
  }

  samples.sort()
  var bounds = List<T>()
  for part in 1..parts {
    invariant bounds.sorted((a, b) => a < b) and every item in bounds {
      samples.has(item) and item <= samples[share(samples.size, part - 1, parts)]
    }

    bounds.push(samples[share(samples.size, part, parts)])
  }

  bounds
}

// Where this many of the parts end, among `size` samples.
fn share(size: Size, count: Int, parts: Int) -> Size {
  proved require size > 0 and 0 <= count < parts <= 100
  claim result < size and result == count * size / parts

  count * size / parts
}
