// Collects the greatest weights that a search finds. The least of them is the highest threshold.

import parallel
import ./clues { Weight }

// A podium for one part of a search starts from the threshold that earlier parts reached.
pub type Podium { pub readonly wanted: Int, greatest: Heap<Weight> = Heap(), floor: Weight = 0 }

pub fn Podium.new(wanted: Int) -> Podium { Podium { wanted } }

pub fn Podium.offer(edit self, weight: Weight) {
  if @greatest.size < @wanted {
    @greatest.push(weight, is_lighter)
  } else if @greatest.peek() is some(least) and least < weight {
    @greatest.replace_first(weight, is_lighter)
  }
}

// The highest threshold that yields enough of the items that were offered.
pub fn Podium.answer(self) -> Weight? {
  if @greatest.size < @wanted { none } else { @greatest.peek() }
}

// An item that weighs less than this can't change the answer, so the leaps grow as it rises.
pub fn Podium.threshold(self) -> Weight {
  answer = @answer() else return @floor
  if answer == Int.max_value() { answer } else { answer + 1 }
}

// Has `search` offer the weights in each part, on several cores. The parts go in rounds, so that
// each round leaps by what the earlier ones found.
pub fn Podium.gather(edit self, parts: Size, search: pure fn(Int, edit Podium)) {
  var done = 0
  while done < parts {
    (wanted, floor) = (@wanted, @threshold())
    podiums = parallel.filled_by(min(max(done, 4), parts - done), part => {
      var podium = Podium { wanted, floor }
      search(done + part, edit podium)
      podium
    })

    for podium in podiums {
      for weight in podium.greatest.unordered() { @offer(weight) }
    }

    done += podiums.size
  }
}

fn is_lighter(a: Weight, b: Weight) -> Bool { a < b }
