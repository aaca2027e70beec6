// Sums up, in one byte, the optional lists that have an item.
//
// Each list has a *mark*, and an item's *tally* is the sum of its lists' marks, which stops at 255.
// With up to eight lists each mark is one bit, so a tally says exactly which lists have the item.
// With more, a mark is a weight that's been rounded up, so a tally can only rule an item out.

import ../clues { Weight }

pub type Scale {
  // How much weight the optional lists have to supply.
  pub readonly need: Weight,
  pub readonly is_exact: Bool,
  pub readonly marks: List<u8>,
  // The most that an item with each tally can weigh. One that stopped at 255 meets the need.
  pub readonly worth: [Int; 256],
  pub readonly sieve: Sieve,
}

pub const most_exact_lists = 8

pub fn Scale.new(weights: [Weight], need: Weight, has_required: Bool) -> Scale {
  is_exact = weights.size <= most_exact_lists
  var worth = [0; 256], marks = List<u8>()
  if is_exact {
    for index, weight in weights {
      mark = 1 << index
      marks.push(u8(mark))
      for others in 0..mark { worth[mark + others] = worth[others] + weight }
    }
  } else {
    // No sum of weights is more than an Int holds, so a product that stops there is still a bound.
    unit = max(1, need.ceil_div(255))
    marks = weights.map(weight => u8(weight.ceil_div(unit).clamp(1, 255)))
    for tally in 0..256 { worth[tally] = unit.saturating_mul(tally) }
  }

  // An item that's in no list mustn't qualify, even when no weight is needed.
  if not has_required { worth[0] = -1 }
  Scale { need, is_exact, marks, worth, sieve: Sieve.new(worth, need) }
}

// Tests a tally by two tables of 16, which a vector can look up for 64 tallies at once. `ranks`
// orders a tally's low halves by their worth, and `least_ranks` says what each high half needs.
pub data Sieve { ranks: [u8; 16], least_ranks: [u8; 16] }

fn Sieve.new(worths: [Int; 256], need: Weight) -> Sieve {
  var sieve = Sieve { ranks: [0; 16], least_ranks: [0; 16] }
  for half in 0..16 {
    sieve.ranks[half] = u8(worths[..16].count(worth => worth < worths[half]))
    sieve.least_ranks[half] = u8(worths.chunk(half, 16).count(worth => worth < need))
  }

  sieve
}

pub inline fn Sieve.passes(self, tally: u8) -> Bool {
  @ranks[Int(tally & 15)] >= @least_ranks[Int(tally >> 4)]
}
