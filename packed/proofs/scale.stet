// Why a tally's worth bounds an item's weight, and why a sieve can test it by two small tables.

part of scale

// The weights of the lists whose marks are in the tally.
spec fn subset_weight(weights: [Weight], tally: Int) -> Int {
  claim 0 <= result <= weights.sum(weight => weight)

  last = weights.last() else return 0
  subset_weight(weights[..weights.size - 1], tally)
    + if has_mark(tally, weights.size - 1) { last } else { 0 }
}

spec fn are_subsets(weights: [Weight], worth: [Int; 256], end: Int) -> Bool {
  every tally in 0..256 {
    worth[tally] == if tally < end { subset_weight(weights, tally) } else { 0 }
  }
}

pub proof fn one_more_mark(tally: Int, index: Int, count: Int) {
  require 0 <= index < count <= 8, 0 <= tally < 1 << count, not has_mark(tally, index)
  claim tally + (1 << index) < 1 << count by bits
  claim every other in 0..8 {
    has_mark(tally + (1 << index), other) == (has_mark(tally, other) or other == index)
  } by bits
}

proof fn one_more_in_subset(weights: [Weight], tally: Int, index: Int) {
  require 0 <= index < 8, 0 <= tally < 256, not has_mark(tally, index)
  claim subset_weight(weights, tally + (1 << index))
    == subset_weight(weights, tally) + if index < weights.size { weights[index] } else { 0 }

  one_more_mark(tally, index, 8)
  if weights.size > 0 {
    one_more_in_subset(weights[..weights.size - 1], tally, index)
  }
}

proof fn subsets_add_up(weights: [Weight], worth: [Int; 256]) {
  require weights.size <= 8, are_subsets(weights, worth, 1 << weights.size)
  claim every index, weight in weights {
    every tally: u8 {
      if tally < 1 << weights.size and tally & u8(1 << index) == 0 {
        worth[tally.saturating_add(u8(1 << index))] == worth[tally] + weight
      }
    }
  } by {
    one_more_in_subset(weights, tally, index)
  }
}

// Whatever a tally's high half is, its low halves are in the same order by their worth.
spec fn are_in_step(worth: [Int; 256]) -> Bool {
  every high in 0..16 {
    every a in 0..16 {
      every b in 0..16 {
        if worth[a] <= worth[b] { worth[16 * high + a] <= worth[16 * high + b] }
      }
    }
  }
}

proof fn halves_add_up(weights: [Weight], high: Int, low: Int) {
  require 0 <= high < 16, 0 <= low < 16, weights.size <= 8
  claim subset_weight(weights, 16 * high + low)
    == subset_weight(weights, 16 * high) + subset_weight(weights, low)

  if weights.size > 0 {
    spec index = weights.size - 1
    prove Int(has_mark(16 * high + low, index))
      == Int(has_mark(16 * high, index)) + Int(has_mark(low, index)) by bits
    halves_add_up(weights[..index], high, low)
  }
}

proof fn subsets_are_in_step(weights: [Weight], worth: [Int; 256]) {
  require weights.size <= 8, are_subsets(weights, worth, 1 << weights.size)
  claim are_in_step(worth)

  prove every high in 0..16 {
    every low in 0..16 {
      high == 0
        or worth[16 * high + low]
          == if 16 * high < 1 << weights.size { worth[16 * high] + worth[low] } else { 0 }
    }
  } by {
    halves_add_up(weights, high, low)
  }
}

spec fn are_multiples(worth: [Int; 256], unit: Int) -> Bool {
  unit >= 1 and every tally in 0..256 { worth[tally] == min(unit * tally, Int.max_value()) }
}

spec fn rounds_up(worth: [Int; 256], need: Int, mark: u8, weight: Int) -> Bool {
  every tally: u8 {
    worth[tally.saturating_add(mark)] >= min(worth[tally] + weight, need)
  }
}

proof fn multiples_round_up(worth: [Int; 256], unit: Int, need: Int, mark: u8, weight: Int) {
  require are_multiples(worth, unit), need <= min(unit * 255, Int.max_value())
  require mark == 255 or unit * mark >= weight
  claim rounds_up(worth, need, mark, weight)
}

spec fn count_below(worths: [Int], limit: Int) -> Int { worths.count(worth => worth < limit) }

proof fn ranks_decide(worths: [Int; 256], high: Int, low: Int, need: Int, end: Int) {
  require are_in_step(worths), 0 <= high < 16, 0 <= low < 16, 0 <= end <= 16

  spec rank = count_below(worths[..end], worths[low])
  spec least_rank = count_below(worths[16 * high..16 * high + end], need)
  claim if worths[16 * high + low] >= need {
    rank >= least_rank
  } else {
    rank + Int(low < end) <= least_rank
  }

  if end > 0 {
    ranks_decide(worths, high, low, need, end - 1)
    spec last = end - 1
    prove if worths[low] <= worths[last] { worths[16 * high + low] <= worths[16 * high + last] }
  }
}
