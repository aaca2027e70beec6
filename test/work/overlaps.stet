// Searches whose matches have hundreds of supporters each. test/overlaps.sh counts their memory and
// their work.

import ./load { Load, PlainClue, spaced }

pub type Case = staggered | staggered_in_vain | alike

pub fn named(case: Case) -> Load {
  clues: List<PlainClue> = match case {
    :staggered | :staggered_in_vain => List.filled_by(20_000, i => {
      PlainClue { items: List.filled_by(512, k => 64 * k + (i + k) % 64) }
    })
    :alike => List.filled(1000, PlainClue { items: spaced(0, 1, 33_000) })
  }

  Load { clues, threshold: if case == :staggered_in_vain { 1000 } else { 1 }, wanted: 20 }
}
