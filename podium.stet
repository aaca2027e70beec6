// Collects the greatest weights that a search finds. The least of them is the highest threshold.

import ./clues { Weight }

pub type Podium { wanted: Int, greatest: Heap<Weight> = Heap() }

pub fn Podium.new(wanted: Int) -> Podium { Podium { wanted } }

pub fn Podium.offer(edit self, weight: Weight) {
  if @greatest.size < @wanted {
    @greatest.push(weight, is_lighter)
  } else if @greatest.peek() is some(least) and least < weight {
    @greatest.replace_first(weight, is_lighter)
  }
}

// The highest threshold that yields enough of the items that were offered.
pub fn Podium.answer(self) -> Weight? {
  if @greatest.size < @wanted { none } else { @greatest.peek() }
}

// An item that weighs less than this can't change the answer, so the leaps grow as it rises.
pub fn Podium.threshold(self) -> Weight {
  answer = @answer() else return 0
  if answer == Int.max_value() { answer } else { answer + 1 }
}

fn is_lighter(a: Weight, b: Weight) -> Bool { a < b }
