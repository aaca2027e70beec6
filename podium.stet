// Collects the greatest weights that a search finds. The least of them is the highest threshold.

import parallel
import ./clues { Wanted, Weight }
import ./rounds { Divided, next_round }

// A podium for one part of a search starts from the threshold that earlier parts reached.
pub type Podium {
  pub readonly wanted: Wanted,
  greatest: Heap<Weight> = Heap(),
  pub readonly floor: Weight = 0,
}
  claim @greatest.size <= @wanted and is_heap(@greatest.items(), is_lighter)

// How many of the weights that were offered reach the threshold, stopping at `wanted`.
pub spec fn Podium.count(self, threshold: Int) -> Int {
  claim 0 <= result <= @wanted

  @greatest.items().count(weight => weight >= threshold)
}

// What `count` would be, after this many more weights that reach the threshold.
pub spec fn Podium.count_after(self, threshold: Int, more: Int) -> Int {
  min(@wanted, @count(threshold) + more)
}

pub fn Podium.new(wanted: Wanted) -> Podium { Podium { wanted } }

pub fn Podium.offer(edit self, weight: Weight) {
  claim every threshold: Int {
    @count(threshold) == (old self).count_after(threshold, Int(weight >= threshold))
  }

  if @greatest.size < @wanted {
    @greatest.push(weight, is_lighter)
  } else if @greatest.peek() is some(least) and least < weight {
    @greatest.replace_first(weight, is_lighter)
  }
}

pub fn Podium.offer_all(edit self, weights: [Weight]) {
  claim every threshold: Int {
    @count(threshold)
      == (old self).count_after(threshold, weights.count(weight => weight >= threshold))
  }

  for weight in weights { @offer(weight) }
}

// The highest threshold that yields enough of the items that were offered.
pub fn Podium.answer(self) -> Weight? {
  claim every threshold: Weight {
    (@count(threshold) == @wanted) == (result is some(highest) and threshold <= highest)
  }

  if @greatest.size < @wanted { none } else { @greatest.peek() }
}

// An item that weighs less than this can't change the answer, so the leaps grow as it rises.
pub fn Podium.threshold(self) -> Weight {
  claim every lower in @floor..result { @count(lower) == @wanted }

  // It's as high as it can be.
  claim @count(result) < @wanted or result == Int.max_value()

  answer = @answer() else return @floor
  if answer == Int.max_value() { answer } else { answer + 1 }
}

// A divided search whose parts can offer their weights side by side.
internal trait Weighable: Divided {
  // How many items in the first so many parts reach the threshold.
  spec yield_before(self, part: Int, threshold: Int) -> Int

  pure offer_part(self, part: Int, edit podium: Podium)
    proved require 0 <= part < @count()
    claim podium.wanted == old podium.wanted and podium.floor == old podium.floor
    claim every threshold: Weight {
      spec gain = @yield_before(part + 1, threshold) - @yield_before(part, threshold)
      gain >= 0
        and if threshold >= podium.floor {
          podium.count(threshold) == (old podium).count_after(threshold, gain)
        }
    }
}

// Offers the weights in each part, on several cores. The parts go in rounds, so that each round
// leaps by what the earlier ones found.
internal fn Podium.gather<S: Weighable>(edit self, search: S) {
  proved require @floor == 0
  claim every threshold: Weight {
    @count(threshold) == (old self).count_after(
      threshold,
      search.yield_before(search.count(), threshold) - search.yield_before(0, threshold),
    )
  }

  parts = search.count()
  var done = 0
  while done < parts {
    decreases parts - done

    (wanted, floor) = (@wanted, @threshold())
    podiums = parallel.filled_by(next_round(search, done), part => {
      podium_for(search, done + part, Podium { wanted, floor })
    })

    for part, podium in podiums {
      invariant every lower in 0..floor { @count(lower) == wanted }
      invariant every threshold: Weight {
        search.yield_before(done + part, threshold) >= search.yield_before(0, threshold)
          and @count(threshold) == (old self).count_after(
            threshold,
            search.yield_before(done + part, threshold) - search.yield_before(0, threshold),
          )
      }

      @offer_all(podium.greatest.unordered())
    }

    done += podiums.size
  }
}

fn podium_for<S: Weighable>(search: S, part: Int, take podium: Podium) -> Podium {
  proved require 0 <= part < search.count() and podium.greatest.size == 0
  claim result.wanted == podium.wanted
  claim every threshold: Weight {
    spec gain = search.yield_before(part + 1, threshold) - search.yield_before(part, threshold)
    gain >= 0
      and if threshold >= podium.floor { result.count(threshold) == min(podium.wanted, gain) }
  }

  search.offer_part(part, edit podium)
  podium
}

fn is_lighter(a: Weight, b: Weight) -> Bool { a < b }
