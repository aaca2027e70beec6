// Pages with pins, among long lists or thousands of short ones. test/pins.sh counts their work.

import ../helpers/numbers { spaced }
import ../helpers/plain { PlainClue, evens_and_odds }
import ./load { Load }
import ./pages

pub type Case =
  | two_in_tie
  | pins_fill_page
  | dozens
  | dozens_unpinned
  | crowd_pinned
  | crowd_missed
  | crowd_missed_at_0

const long = 10_000_000
const crowd = 10_000

pub fn named(case: Case) -> Load {
  match case {
    :two_in_tie => Load {
      clues: List.filled(2, PlainClue { items: spaced(0, 1, long) }),
      wanted: 20,
      pins: [long - 1, 7],
    }
    // Ranking the others would read both lists, but one of them is enough to show that more follow.
    :pins_fill_page => Load {
      clues: evens_and_odds(2 * long),
      wanted: 20,
      pins: spaced(long, -7, 20),
    }
    :dozens => Load { clues: evens_and_odds(long / 5), wanted: 68, pins: spaced(9, 40_001, 48) }
    :dozens_unpinned => Load { clues: evens_and_odds(long / 5), wanted: 20 }
    :crowd_pinned => Load { clues: one_each(), wanted: crowd, pins: spaced(crowd - 1, -1, crowd) }
    :crowd_missed | :crowd_missed_at_0 => Load {
      clues: one_each(),
      threshold: Int(case == :crowd_missed),
      wanted: 1,
      pins: spaced(10 * crowd, -1, 9 * crowd + 2),
    }
  }
}

// Every list has the first hundred items, and a third of the others.
pub fn crowded_start(pins: Size) -> Load {
  clues = List.filled_by(50, i => {
    PlainClue { items: spaced(0, 1, 30_000).filter(item => item < 100 or (item + i) % 3 == 0) }
  })

  Load { clues, wanted: 20, pins: spaced(0, 1, pins) }
}

// Only the heavy list has matches.
pub fn heavy_at_the_end() -> Load { Load { ..pages.heavy_at(2 * long), threshold: 2 } }

// Draws light and heavy lists. The threshold is usually too high for any one light list, whose
// items can then only be ruled out by reading them.
pub fn drawn(seed: u64) -> Load {
  load = pages.drawn(seed)
  threshold = if seed % 4 == 0 { 1 } else { min(11, load.run(:any_type, :highest)) }
  Load { ..load, threshold, after: none }
}

fn one_each() -> List<PlainClue> { List.filled_by(crowd, i => PlainClue { items: [i] }) }
