// Searches in which most of the long lists can't matter. test/leaps.sh counts their work.

import random
import ../helpers/numbers { spaced }
import ../helpers/plain { PlainClue, Role }
import ./load { Load }

pub type Case =
  | five_of_eight
  | long_required
  | long_forbidden
  | apart
  | highest
  | first_match
  | scattered
  | out_of_reach
  | two_required

const long = 4_000_000
const short = 20

// Each item has a block to itself, and the lists of different lanes never share one.
fn scattered(lane: Int, size: Size, role: Role = :optional) -> PlainClue {
  PlainClue { items: spaced(lane << 15, (8 * 200_000 / size) << 15, size), role }
}

pub fn named(case: Case) -> Load {
  few = PlainClue { items: spaced(0, 2 * long / short, short) }
  many = PlainClue { items: spaced(0, 2, long) }
  clues: List<PlainClue> = match case {
    :five_of_eight => List.filled(4, many) + List.filled(4, few)
    :long_required => [PlainClue { ..many, role: :required }, few]
    :long_forbidden => [PlainClue { items: spaced(1, 2, long), role: :forbidden }, few, few]
    :apart => [many, PlainClue { items: spaced(2 * long + 100_000, 2, long) }]
    :highest => [many, many, few, PlainClue { items: spaced(1, 2 * long / short, short) }]
    :first_match => [many, many]
    :scattered => List.filled_by(8, lane => scattered(lane, if lane < 4 { 200_000 } else { short }))
    :out_of_reach => List.filled_by(4, lane => scattered(lane, 200_000))
    :two_required =>
      List.filled_by(2, lane => scattered(lane, 200_000, :required)) + [scattered(2, short)]
  }

  threshold = match case {
    :five_of_eight | :scattered | :out_of_reach => 5
    :two_required => 3
    else => 2
  }

  Load { clues, threshold }
}

// Draws long lists that have a million items between them, and a few lists of three, in any roles.
// No item can qualify without one of the short lists, so hardly any of the million matter.
pub fn drawn(seed: u64) -> Load {
  var rng = random.new(seed)
  (longs, shorts) = (1 + rng.below(11), 1 + rng.below(4))
  span = 1_000_000 / longs * [4, 1000, 1 << 17, 1 << 30][rng.below(4)]
  heaviest = [1, 10, 100_000][rng.below(3)]
  long_odds = [3, 12][rng.below(2)]
  var clues = List.filled_by(longs + shorts, i => {
    (size, odds) = if i < longs { (1_000_000 / longs, long_odds) } else { (3, 8) }
    step = span / size
    PlainClue {
      role: [Role.required, Role.forbidden].get(rng.below(odds)) else :optional,
      items: List.filled_by(size, k => k * step + rng.below(step)),
      weight: 1 + rng.below(heaviest),
    }
  })

  most = clues[..longs].sum(clue => if clue.role == :forbidden { 0 } else { clue.weight })
  needs_short = clues[longs..].any(clue => clue.role == :required)
  threshold = if needs_short { rng.below(most + 2) } else { most + 1 }
  rng.shuffle(edit clues)
  Load { clues, threshold }
}
