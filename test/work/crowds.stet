// Searches of thousands of short lists. test/crowds.sh counts their work.

import enough { Bookmark }
import random
import ../helpers/numbers { spaced }
import ../helpers/plain { PlainClue, Role }
import ./load { Load }

pub type Case = many_forbidden | rising_weights | weightless | shards

const crowd = 10_000

// In `ids`, items that are this far apart are in different blocks.
const block = 1 << 15

pub fn named(case: Case) -> Load {
  clues: List<PlainClue> = match case {
    :many_forbidden => [PlainClue { items: spaced(0, block, 50_000) }]
      + List.filled_by(crowd, i => PlainClue { items: [5 * i * block], role: :forbidden })
    :rising_weights => List.filled_by(crowd, i => PlainClue { items: [i * block], weight: i + 1 })
    :weightless => List.filled_by(crowd, i => PlainClue { items: [i], weight: i % 2 })
    :shards => List.filled_by(crowd, i => PlainClue { items: spaced(100 * i, 1, 100) })
  }

  Load { clues }
}

// Where a crowd's items lie. A shard is a run of its own, that follows the last list's.
type Layout = shard | two_shards | anywhere | huddled

// Draws a crowd of short lists, and up to two long ones that span it.
pub fn drawn(seed: u64) -> Load {
  var rng = random.new(seed)
  (size, step) = ([1, 4, 50][rng.below(3)], [1, 100, block / 4, 2 * block][rng.below(4)])
  (layout, weighting) = (Layout.all[rng.below(4)], rng.below(4))
  forbidden_halves = [2, 1, 0, 0, 0, 0][rng.below(6)]
  span = crowd * size * step
  var clues = List.filled_by(crowd, i => {
    shard = spaced(i * size * step, step, size)
    items = match layout {
      :shard => shard
      :two_shards => shard + shard.map(item => item + span)
      :anywhere => List.filled_by(size, _ => rng.below(span)).sorted()
      :huddled => List.filled_by(size, _ => rng.below(20_000) * step).sorted()
    }

    role: Role = if i % 2 < forbidden_halves { :forbidden } else { :optional }
    PlainClue { items, role, weight: [1, i + 1, i % 2, 1 + i % 2 * 1000][weighting] }
  })

  long = spaced(0, max(1, span / 50_000), 50_000)
  for role in [Role.optional, Role.all[rng.below(3)]].first_items(rng.below(3)) {
    clues.push(PlainClue { items: long, role })
  }

  (threshold, wanted) = ([1, 1, 2, 1000][rng.below(4)], [1, 100, 1 << 40][rng.below(3)])
  bookmark = Bookmark.of([1, 2, crowd / 2][rng.below(3)], rng.below(span))
  Load { clues, threshold, wanted, after: if rng.below(2) == 0 { bookmark } else { none } }
}
