// Chooses where to cut a search into parts, for several cores. It never affects the answer.

const samples_per_part = 4

// Returns items, in order, that cut these lists together into parts of about equal size.
pub fn quantiles<T: Ordered + Copy + Owned>(lists: [[T]], parts: Int) -> List<T> {
  claim result.sorted((a, b) => a < b)
  claim every item in result {
    any list in lists { list.has(item) }
  }

  if parts < 2 { return [] }

  stride = lists.sum(list => list.size) / (parts * samples_per_part)
  if stride == 0 { return [] }

  var samples = List<T>(), at = stride / 2
  for list in lists {
    invariant every item in samples {
      any other in lists { other.has(item) }
    }

    while at < list.size {
      invariant every item in samples {
        any other in lists { other.has(item) }
      }

      samples.push(list[at])
      at += stride
    }

    at -= list.size
  }

  samples.sort()
  prove every j in 0..parts {
    every i in 0..j {
      (i + 1) * samples.size / parts <= (j + 1) * samples.size / parts
    }
  }

  List.filled_by(parts - 1, part => samples[(part + 1) * samples.size / parts])
}
