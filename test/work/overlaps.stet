// Searches whose matches have hundreds of supporters each. test/overlaps.sh counts their memory and
// their work.

import enough { Bookmark }
import random
import ../helpers/numbers { spaced }
import ../helpers/plain { PlainClue, Role }
import ./load { Load }

pub type Case = staggered | staggered_in_vain | alike

pub fn named(case: Case) -> Load {
  clues: List<PlainClue> = match case {
    :staggered | :staggered_in_vain => List.filled_by(20_000, i => {
      PlainClue { items: List.filled_by(512, k => 64 * k + (i + k) % 64) }
    })
    :alike => List.filled(1000, PlainClue { items: spaced(0, 1, 33_000) })
  }

  Load { clues, threshold: if case == :staggered_in_vain { 1000 } else { 1 }, wanted: 20 }
}

// Draws hundreds or thousands of lists, whose four million items each have many supporters.
pub fn drawn(seed: u64) -> Load {
  var rng = random.new(seed)
  count = [300, 1000, 8000][rng.below(3)]
  (size, step) = (4_000_000 / count, [1, 3, 64][rng.below(3)])
  (weighting, has_leaders) = (rng.below(4), rng.below(3) == 0)
  var clues = List.filled_by(count, i => PlainClue {
    items: List.filled_by(size, k => step * k + (i + k) % step),
    weight: [1, i + 1, Int(i < 2), 1 + i % 2 * 1000][weighting],
  })

  // Short and heavy lists lead, and the others are only asked about their items.
  if has_leaders {
    for i in 0..100 {
      clues.push(PlainClue { items: spaced(i * step, 100 * step, size / 100), weight: 1 << 40 })
    }
  }

  role = Role.all[rng.below(3)]
  clues.push(PlainClue { items: spaced(0, if role == :forbidden { 7 } else { 1 }, size), role })

  // Thousands of pins that aren't matches come before thousands that are.
  pins = if rng.below(3) == 0 { spaced(-4 * size, 1, 5 * size) } else { [] }
  bookmark = Bookmark.of([1, count, 1 << 41][rng.below(3)], 5 * size + rng.below(size))
  Load {
    clues,
    threshold: if has_leaders { 1 << 40 } else { rng.below(2) },
    wanted: [1, 20][rng.below(2)],
    after: if rng.below(4) == 0 { bookmark } else { none },
    pins,
  }
}
