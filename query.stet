// Makes a page from either module's clues.
//
// A search is kept to some items, or away from them, by one more clue of no weight. That *filter*
// is a list like any other, so the search leaps as any other does.

import ./clues { Role, Wanted, WeightOverflow }
import ./counting { Support, Vote, count_votes, reaches }
import ./pins { Pins }
import ./ranking { Bookmark, Page }
import ./results { Match, are_matches_by }
import ./scan { Scanner, can_scan, shortlist_for, support_in }
import ./shortlist { best_gives_page }
import ./sorted_list { SortedList }
import ./support { is_filtered, one_more_vote }
import ./terms { Terms }

// What a page needs of a module, besides a way to scan its lists.
internal trait Engine: Scanner {
  type Clue: Copy

  // Some items, in the form that the module's clues borrow.
  type Filter

  spec weight(clue: Self.Clue) -> Int
  spec vote(clue: Self.Clue, item: Self.Item) -> Vote
  spec filter_has(filter: Self.Filter, item: Self.Item) -> Bool

  filter_of(items: SortedList<Self.Item>) -> Self.Filter
    claim every item: Self.Item { Self.filter_has(result, item) == items.items.has(item) }

  // Makes a clue of no weight.
  clue_for(filter: Self.Filter, role: Role) -> Self.Clue
    claim Self.weight(result) == 0 and every item: Self.Item {
      Self.vote(result, item) == Vote { role, weight: 0, has_item: Self.filter_has(filter, item) }
    }

  // Gives the clue a weight of 1.
  counted_once(clue: Self.Clue) -> Self.Clue
    claim Self.weight(result) == 1

  terms_of(clues: [Self.Clue]) -> Terms<Self.List> fails WeightOverflow
    claim fails == overflow<Self>(clues)
    claim if succeeds {
      can_scan<Self>(result)
        and every item: Self.Item { support_in<Self>(result, item) == counted<Self>(clues, item) }
    }

  find(clues: [Self.Clue], threshold: Int) -> List<Match<Self.Item>> fails WeightOverflow
    claim fails == overflow<Self>(clues)
    claim if succeeds {
      are_matches_by(result, item => counted<Self>(clues, item), threshold)
    }

  count(clues: [Self.Clue], threshold: Int) -> Size fails WeightOverflow
    claim fails == overflow<Self>(clues)
}

internal spec fn counted<E: Engine>(clues: [E.Clue], item: E.Item) -> Support? {
  count_votes(clues.map(clue => E.vote(clue, item)))
}

internal spec fn overflow<E: Engine>(clues: [E.Clue]) -> Bool {
  clues.sum(clue => E.weight(clue)) > Int.max_value()
}

internal data Query<E: Engine> { clues: [E.Clue], threshold: Int }

// What counting gives an item.
internal spec fn Query.support(self, item: E.Item) -> Support? { counted<E>(@clues, item) }

internal spec fn Query.overflows(self) -> Bool { overflow<E>(@clues) }

internal fn Query.page(self, size: Wanted, after: Bookmark<E.Item>?, pins: [E.Item]) -> Page<E.Item>
    fails WeightOverflow {
  claim fails == @overflows()
  claim if succeeds {
    result.is_right(item => @support(item), @threshold, size, after, pins)
  }

  if pins.is_empty() { return @ranked_page(size, after) }
  Pins<E>.of(pins).page(self, size, after)
}

// Ranks the matches by their weights alone, and then finds the supporters of those on the page.
fn Query.ranked_page(self, size: Wanted, after: Bookmark<E.Item>?) -> Page<E.Item>
    fails WeightOverflow {
  claim fails == @overflows()
  claim if succeeds {
    result.is_right(item => @support(item), @threshold, size, after, pins: [])
  }

  best = shortlist_for<E>(E.terms_of(@clues), @threshold, size, after)
  matches = @matches_among(best.items())
  spec found = matches
  shown = best.page_of(matches)
  proof best_gives_page(best, found, shown, item => @support(item), @threshold, after)
  shown
}

// Returns the matches that are among these items.
internal fn Query.matches_among(self, items: SortedList<E.Item>) -> List<Match<E.Item>>
    fails WeightOverflow {
  claim fails == @overflows()
  claim if succeeds {
    are_matches_by(
      result,
      item => if items.items.has(item) { @support(item) } else { none },
      @threshold,
    )
  }

  filter = E.filter_of(items)
  without_filter(E.find(with_filter<E>(@clues, filter, :required), @threshold))
}

// Returns how many those are, without their supporters. It only affects memory, never the answer.
internal fn Query.count_among(self, items: SortedList<E.Item>) -> Size fails WeightOverflow {
  claim if fails { @overflows() }

  filter = E.filter_of(items)
  if @threshold > 0 {
    return E.count(with_filter<E>(@clues, filter, :required), @threshold)
  }

  // An item that's only in the filter mustn't count. With each clue counted once, a threshold of 1
  // gives the same items as one of 0 does.
  E.count(with_filter<E>(@clues.map(clue => E.counted_once(clue)), filter, :required), 1)
}

internal fn Query.has_match_outside(self, items: SortedList<E.Item>) -> Bool fails WeightOverflow {
  claim fails == @overflows()
  claim if succeeds {
    result == any item: E.Item {
      not items.items.has(item) and reaches(@support(item), @threshold)
    }
  }

  filter = E.filter_of(items)
  clues = with_filter<E>(@clues, filter, :forbidden)
  shortlist_for<E>(E.terms_of(clues), @threshold, size: 0, after: none).has_more()
}

// Returns a page, in rank order, of the matches that aren't among these items.
internal fn Query.page_outside(
  self,
  items: SortedList<E.Item>,
  size: Wanted,
  after: Bookmark<E.Item>?,
) -> Page<E.Item> fails WeightOverflow {
  claim fails == @overflows()
  claim if succeeds {
    result.is_right(
      item => if items.items.has(item) { none } else { @support(item) },
      @threshold,
      size,
      after,
      pins: [],
    )
  }

  filter = E.filter_of(items)
  clues = with_filter<E>(@clues, filter, :forbidden)
  Query<E> { clues, threshold: @threshold }.ranked_page(size, after)
}

// Adds the filter as the last clue.
fn with_filter<E: Engine>(clues: [E.Clue], filter: E.Filter, role: Role) -> List<E.Clue> {
  claim overflow<E>(result) == overflow<E>(clues)
  claim every item: E.Item {
    is_filtered(counted<E>(result, item), counted<E>(clues, item), role, E.filter_has(filter, item))
  }

  last = E.clue_for(filter, role)
  prove every item: E.Item {
    is_filtered(
      counted<E>(clues + [last], item),
      counted<E>(clues, item),
      role,
      E.filter_has(filter, item),
    )
  } by {
    one_more_vote(clues.map(clue => E.vote(clue, item)), E.vote(last, item))
  }

  clues + [last]
}

// Takes the filter, which was the last clue, out of each match's supporters. An item that
// has no others is in none of the caller's lists, so it isn't a match even at a threshold of 0.
fn without_filter<T: Ordered + Copy + Owned>(take matches: List<Match<T>>) -> List<Match<T>> {
  claim if (old matches).all_distinct(found => found.item) {
    result.all_distinct(found => found.item)
  }

  claim every found in result {
    found.supporters.size > 0 and any given in old matches {
      given.item == found.item
        and given.weight == found.weight
        and given.supporters.size == found.supporters.size + 1
        and given.supporters[..found.supporters.size] == found.supporters
    }
  }

  claim every given in old matches {
    if given.supporters.size > 1 {
      any found in result { found.item == given.item }
    }
  }

  for edit found in matches { _ = found.supporters.pop() }

  matches.retain(found => not found.supporters.is_empty())
  matches
}
