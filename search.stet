// Gives a walk's matches one at a time.

import ./clues { Clue, WeightOverflow, terms_of }
import ./walk { Walk }
import ./window { Match }

pub type Search<T: Ordered + Copy + Owned> {
  walk: Walk<T>,
  threshold: Int,
  // What's left of the last window's matches, with the next one last.
  waiting: List<Match<T>> = [],
}

// Starts a search that gives the same matches as `find`, one at a time. It borrows the lists.
pub fn Search.new(clues: [Clue<T>], threshold: Int) -> Search<T> fails WeightOverflow {
  Search { walk: Walk.new(terms_of(clues)), threshold }
}

pub Search<T: Ordered + Copy + Owned> is Iterator {
  fn next(edit self) -> Match<T>? {
    while @waiting.is_empty() {
      window = try @walk.next_window(@threshold)
      window.add_matches(edit @waiting)
      @waiting.reverse()
    }

    @waiting.pop()
  }
}
