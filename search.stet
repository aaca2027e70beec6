// Gives a walk's matches one at a time.

import ./clues { Clue, WeightOverflow, counted, support_in, terms_of }
import ./counting { has_support, is_after, reaches }
import ./results { Match }
import ./walk { Walk }

pub type Search<T: Ordered + Copy + Owned> {
  walk: Walk<T>,
  internal readonly threshold: Int,
  // What's left of the last window's matches, with the next one last.
  waiting: List<Match<T>> = [],
  // For proofs: what was asked, and the item of the last match that was given.
  internal readonly clues: ProofOnly<List<Clue<T>>>,
  internal readonly last: ProofOnly<T?> = proof_only(none),
}
  claim every j in 0..@waiting.size {
    every i in 0..j { @waiting[i].item > @waiting[j].item }
  }
  claim every found in @waiting {
    is_after(found.item, @last)
      and found.weight >= @threshold
      and has_support(counted(@clues, found.item), found.weight, found.supporters)
  }
  // Each match that hasn't been given is either waiting or further on in the walk.
  claim every item: T {
    if support_in(@walk.unread, item) is not none {
      support_in(@walk.unread, item) == counted(@clues, item)
        and is_after(item, @last)
        and every found in @waiting { found.item < item }
    } else if is_after(item, @last) and reaches(counted(@clues, item), @threshold) {
      any found in @waiting { found.item == item }
    } else {
      true
    }
  }

// Starts a search that gives the same matches as `find`, one at a time. It borrows the lists.
pub fn Search.new(clues: [Clue<T>], threshold: Int) -> Search<T> fails WeightOverflow {
  claim fails == (clues.sum(clue => clue.weight) > Int.max_value())
  claim if succeeds {
    result.clues == clues and result.threshold == threshold and result.last is none
  }

  Search { walk: Walk.new(terms_of(clues)), threshold, clues: proof_only(clues) }
}

pub Search<T: Ordered + Copy + Owned> is Iterator {
  fn next(edit self) -> Match<T>? {
    claim terminates
    claim @clues == old @clues and @threshold == old @threshold

    // It gives the least match that's after the last one, or none if there's no such match.
    claim if result is some(found) {
      is_after(found.item, old @last)
        and @last == found.item
        and found.weight >= @threshold
        and has_support(counted(@clues, found.item), found.weight, found.supporters)
    } else {
      @last == old @last
    }

    claim every item: T {
      if is_after(item, old @last) and reaches(counted(@clues, item), @threshold) {
        result is some(found) and found.item <= item
      }
    }

    while @waiting.is_empty() {
      decreases @walk.size()

      if not @refill() { return none }
    }

    found = try @waiting.pop()
    @last = proof_only(found.item)
    found
  }
}

// Searches the next window. Returns false if the walk is over.
fn Search.refill(edit self) -> Bool {
  proved require @waiting.is_empty()
  claim if result {
    @walk.size() < (old @walk).size()
  } else {
    every item: T {
      not (is_after(item, @last) and reaches(counted(@clues, item), @threshold))
    }
  }

  window = @walk.next_window(@threshold) else return false
  window.add_matches(edit @waiting)
  spec added = @waiting
  @waiting.reverse()
  prove every i, found in added { @waiting[added.size - 1 - i] == found }
  true
}
