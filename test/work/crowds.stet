// Searches of thousands of short lists. test/crowds.sh counts their work.

import ./load { Load, PlainClue, spaced }

pub type Case = many_forbidden

const crowd = 10_000

// In `ids`, items that are this far apart are in different blocks.
const block = 1 << 15

pub fn named(case: Case) -> Load {
  clues: List<PlainClue> = match case {
    :many_forbidden => [PlainClue { items: spaced(0, block, 50_000) }]
      + List.filled_by(crowd, i => PlainClue { items: [5 * i * block], role: :forbidden })
  }

  Load { clues }
}
