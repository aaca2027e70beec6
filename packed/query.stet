// Makes a page from packed lists, and searches them among its pins or outside them.

import ../clues as weights { Wanted, WeightOverflow }
import ../counting { Support, is_after }
import ../pins { Pinnable, without_last_clue }
import ../ranking { Bookmark, Page }
import ../results { Match, are_matches_by }
import ../scan { shortlist_for }
import ../shortlist { best_gives_page }
import ../sorted_list { SortedList }
import ./clues { Checked, Clue, counted, one_more_clue, overflow }
import ./list as packed_list
import ./pages { Packed }
import ./search { Search }
import ./totals

pub data Query { clues: [Clue], threshold: Int }

pub Query is Pinnable {
  spec fn support(self, item: Int) -> Support? { counted(@clues, item) }
  spec fn least(self) -> Int { @threshold }
  spec fn overflows(self) -> Bool { overflow(@clues) }

  fn matches_among(self, items: SortedList<Int>) -> List<Match<Int>> {
    list = pack(items)
    pinned = Clue.required(list, weight: 0)
    proof one_more_clue(@clues, pinned)
    without_last_clue(all_matches(@clues + [pinned], @threshold))
  }

  fn count_among(self, items: SortedList<Int>) -> Size {
    list = pack(items)
    pinned = Clue.required(list, weight: 0)
    if @threshold > 0 {
      return totals.count(Checked.of(@clues + [pinned]), @threshold)
    }

    // A pin that's in no other list mustn't count.
    totals.count(Checked.of(@clues.map(clue => clue.counted_once()) + [pinned]), 1)
  }

  fn has_match_outside(self, items: SortedList<Int>) -> Bool {
    list = pack(items)
    pinned = Clue.forbidden(list)
    proof one_more_clue(@clues, pinned)
    shortlist_for<Packed>(Checked.of(@clues + [pinned]).lists, @threshold, size: 0, after: none)
      .has_more()
  }

  fn page_outside(self, items: SortedList<Int>, size: Wanted, after: Bookmark<Int>?) -> Page<Int> {
    list = pack(items)
    pinned = Clue.forbidden(list)
    proof one_more_clue(@clues, pinned)
    ranked_page(@clues + [pinned], @threshold, size, after)
  }
}

// Ranks the matches by their weights alone, and then finds the supporters of those on the page.
pub fn ranked_page(clues: [Clue], threshold: Int, size: Wanted, after: Bookmark<Int>?) -> Page<Int>
    fails WeightOverflow {
  claim fails == overflow(clues)
  claim if succeeds {
    result.is_right(item => counted(clues, item), threshold, size, after, pins: [])
  }

  best = shortlist_for<Packed>(Checked.of(clues).lists, threshold, size, after)
  matches = Query { clues, threshold }.matches_among(best.items())
  spec found = matches
  shown = best.page_of(matches)
  proof best_gives_page(best, found, shown, item => counted(clues, item), threshold, after)
  shown
}

fn pack(list: SortedList<Int>) -> packed_list.SortedList {
  claim every item: Int { result.has(item) == list.items.has(item) }

  // So the panic is never reached.
  prove list.items.is_sorted()

  packed_list.SortedList.of(list.items) catch _ { panic("a SortedList's items are in order") }
}

fn all_matches(clues: [Clue], threshold: Int) -> List<Match<Int>> {
  claim fails == overflow(clues)
  claim if succeeds {
    are_matches_by(result, item => counted(clues, item), threshold)
  }

  var search = Search.new(clues, threshold), matches = List<Match<Int>>()
  loop {
    decreases Int.max_value() - (search.last else Int.min_value() - 1)
    invariant identical(search.clues, clues) and search.threshold == threshold
    invariant are_matches_by(
      matches,
      item => if is_after(item, search.last) { none } else { counted(clues, item) },
      threshold,
    )

    found = search.next() else return matches
    matches.push(found)
  }
}
