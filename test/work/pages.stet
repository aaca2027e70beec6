// Pages of 20, from lists that are mostly too light or too heavy for them, or tie with their last
// match. test/pages.sh counts their work.

import enough { Bookmark }
import random
import ../helpers/numbers { spaced }
import ../helpers/plain { PlainClue, evens_and_odds }
import ./load { Load }

pub type Case =
  | first_of_tie
  | deep_in_tie
  | tie_after_heavier
  | heavy_at_the_end
  | heavy_then_tie
  | after_heavy_list
  | end_of_required

const long = 10_000_000

pub fn named(case: Case) -> Load {
  many = PlainClue { items: spaced(0, 1, long) }
  few = PlainClue { items: spaced(0, long / 20, 20) }
  last = PlainClue { items: spaced(long, 1, 30) }
  clues: List<PlainClue> = match case {
    :first_of_tie | :deep_in_tie => [many, many]
    :tie_after_heavier => [many, many, few]
    :heavy_at_the_end => [many, PlainClue { ..last, weight: 2 }]
    // The page is full of matches that nothing can beat, and all that follow are lighter.
    :heavy_then_tie => [many, PlainClue { items: spaced(0, 1, 20) + spaced(long, 1, long) }]
    :after_heavy_list => [PlainClue { ..many, weight: 2 }, last]
    :end_of_required => [PlainClue { ..many, role: :required }]
  }

  after: Bookmark<Int>? = match case {
    :first_of_tie | :heavy_at_the_end | :heavy_then_tie => none
    :deep_in_tie => Bookmark.of(2, 4_999_999)
    :tie_after_heavier => Bookmark.of(3, long / 2)
    :after_heavy_list => Bookmark.of(2, long - 5)
    :end_of_required => Bookmark.of(1, long - 5)
  }

  Load { clues, threshold: 0, wanted: 20, after }
}

// Two light lists, which could add up to 2 anywhere, and a short and heavy one that starts here.
pub fn heavy_at(first: Int) -> Load {
  heavy = PlainClue { items: spaced(first, 1, 30), weight: 100 }
  Load { clues: evens_and_odds(2 * long) + [heavy], wanted: 20 }
}

// Only 21 items are in both lists. They start at `first`, and nothing can beat them.
pub fn unbeatable(first: Int, end: Int) -> Load {
  Load { clues: evens_and_odds(end, also_odd: spaced(first, 2, 21)), threshold: 2, wanted: 20 }
}

// The same search, with each item multiplied. In `ids`, it then spans many more blocks.
pub fn spread(take load: Load) -> Load {
  for edit clue in load.clues {
    for edit item in clue.items { item *= 128 }
  }

  load
}

// What fills a page, and outweighs all the light lists together.
type Heavy = one_short | one_long | several_short

// Draws light lists that have two million items between them, and heavy ones that lie anywhere.
pub fn drawn(seed: u64) -> Load {
  var rng = random.new(seed)
  (lights, span) = (2 + rng.below(11), 20_000_000)
  step = 10 * lights
  var clues = List.filled_by(lights, i => {
    PlainClue { items: spaced(10 * i, step, span / step), weight: 1 + rng.below(10) }
  })

  light = clues.sum(clue => clue.weight)
  (first, size) = (span / 4 * (1 + rng.below(4)), [20, 30, 500][rng.below(3)])
  clues.append(match Heavy.all[rng.below(3)] {
    :one_short => [PlainClue { items: spaced(first, 1, size), weight: light + 1 }]
    :one_long => [PlainClue { items: spaced(span, 1, 5_000_000), weight: light + 1 }]
    :several_short =>
      List.filled(3, PlainClue { items: spaced(first, 1, size), weight: (light + 1) / 2 })
  })

  if rng.below(3) == 0 {
    clues.push(PlainClue { items: spaced(0, 1, 1000), role: :forbidden })
  }

  // The page before had a still heavier list's items.
  var after: Bookmark<Int>? = none
  if rng.below(3) == 0 {
    clues.push(PlainClue { items: spaced(-20, 1, 20), weight: 1000 })
    after = Bookmark.of(1000, -1)
  }

  rng.shuffle(edit clues)
  Load { clues, threshold: rng.below(3), wanted: 20, after }
}
