// Sums up, in one byte, the optional lists that have an item.
//
// Each list has a *mark*, and an item's *tally* is the sum of its lists' marks, which stops at 255.
// With up to eight lists each mark is one bit, so a tally says exactly which lists have the item.
// With more, a mark is a weight that's been rounded up, so a tally can only rule an item out.

part proofs/scale

import ../clues { Weight }
import ../terms { Term }

// A search for the highest threshold may make a scale for every block, so making one mustn't take
// longer among many lists.
pub type Scale {
  // How much weight the optional lists have to supply.
  pub readonly need: Weight,
  pub readonly is_exact: Bool,
  pub readonly list_count: Size,
  // How much weight each step of a tally stands for, if it isn't exact.
  unit: Int,
  // The most that an item with each tally can weigh. One that stopped at 255 meets the need.
  pub readonly worth: [Int; 256],
  pub readonly sieve: Sieve,
}
  claim @is_exact == (@list_count <= most_exact_lists) and @unit >= 1
  claim every worth in @worth { worth >= -1 }
  claim every tally: u8 { @sieve.passes(tally) == (@worth[tally] >= @need) }

// The mark of the optional list at this index, which has this weight.
internal inline fn Scale.mark(self, index: Int, weight: Weight) -> u8 {
  proved require 0 <= index < @list_count

  if @is_exact { u8(1 << index) } else { u8(weight.ceil_div(@unit).clamp(1, 255)) }
}

// Whether a list that has this weight can be tallied with this mark.
pub spec fn Scale.suits(self, mark: u8, weight: Int) -> Bool {
  mark > 0 and every tally: u8 {
    (before, after) = (max(@worth[tally], 0), @worth[tally.saturating_add(mark)])
    if @is_exact {
      if tally < 1 << @list_count and tally & mark == 0 { after == before + weight }
    } else {
      after >= min(before + weight, @need)
    }
  }
}

// Whether an exact tally includes the list at this index.
pub spec fn has_mark(tally: Int, index: Int) -> Bool {
  0 <= tally < 256 and 0 <= index < 8 and (tally >> index) & 1 == 1
}

pub const most_exact_lists = 8

internal fn Scale.new<L>(terms: [Term<L>], need: Weight, has_required: Bool) -> Scale {
  proved require terms.sum(term => term.weight) <= Int.max_value()
  claim result.need == need and result.list_count == terms.size
  claim result.worth[0] == if has_required { 0 } else { -1 }
  claim every index, term in terms { result.suits(result.mark(index, term.weight), term.weight) }

  // The marks for a need of 0 suit every other need too.
  claim every index, term in terms {
    spec finest = u8(min(max(term.weight, 1), 255))
    result.is_exact
      or (result.suits(finest, term.weight)
        and (need > 0 or result.mark(index, term.weight) == finest))
  }

  is_exact = terms.size <= most_exact_lists
  unit = max(1, need.ceil_div(255))
  var worth = [0; 256]
  if is_exact {
    weights = terms.map(term => term.weight)
    add_up_subsets(weights, edit worth)
    proof subsets_are_in_step(weights, worth)
    proof subsets_add_up(weights, worth)
  } else {
    // No sum of weights is more than an Int holds, so a product that stops there is still a bound.
    for tally in 0..256 { worth[tally] = unit.saturating_mul(tally) }

    prove every weight: Weight {
      rounds_up(worth, need, u8(weight.ceil_div(unit).clamp(1, 255)), weight)
        and rounds_up(worth, need, u8(min(max(weight, 1), 255)), weight)
    } by {
      multiples_round_up(worth, unit, need, u8(weight.ceil_div(unit).clamp(1, 255)), weight)
    }
  }

  // An item that's in no list mustn't qualify, even when no weight is needed.
  prove worth[0] == 0 and every tally in 0..256 { worth[tally] >= 0 }
  if not has_required { worth[0] = -1 }
  Scale { need, is_exact, list_count: terms.size, unit, worth, sieve: Sieve.new(worth, need) }
}

inline fn add_up_subsets(weights: [Weight], edit worth: [Int; 256]) {
  proved require weights.size <= most_exact_lists and every sum in worth { sum == 0 }
  proved require weights.sum(weight => weight) <= Int.max_value()
  claim are_subsets(weights, worth, 1 << weights.size)

  for index, weight in weights {
    mark = 1 << index
    for others in 0..mark {
      invariant are_subsets(weights, worth, mark + others)

      proof one_more_in_subset(weights, others, index)
      worth[mark + others] = worth[others] + weight
    }
  }
}

// Tests a tally by two tables of 16, which a vector can look up for 64 tallies at once. `ranks`
// orders a tally's low halves by their worth, and `least_ranks` says what each high half needs.
pub data Sieve { ranks: [u8; 16], least_ranks: [u8; 16] }

fn Sieve.new(worths: [Int; 256], need: Weight) -> Sieve {
  proved require are_in_step(worths)
  claim every tally: u8 { result.passes(tally) == (worths[tally] >= need) }

  var sieve = Sieve { ranks: [0; 16], least_ranks: [0; 16] }
  for half in 0..16 {
    invariant every done in 0..half {
      sieve.ranks[done] == count_below(worths[..16], worths[done])
        and sieve.least_ranks[done] == count_below(worths[16 * done..16 * done + 16], need)
    }

    sieve.ranks[half] = u8(worths[..16].count(worth => worth < worths[half]))
    sieve.least_ranks[half] = u8(worths.chunk(half, 16).count(worth => worth < need))
  }

  prove every tally: u8 { sieve.passes(tally) == (worths[tally] >= need) } by {
    spec (high, low) = (Int(tally) / 16, Int(tally) % 16)
    ranks_decide(worths, high, low, need, 16)
  }

  sieve
}

pub inline fn Sieve.passes(self, tally: u8) -> Bool {
  @ranks[Int(tally & 15)] >= @least_ranks[Int(tally >> 4)]
}
