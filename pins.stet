// Puts a caller's pinned items before the other matches.
//
// The pins are sorted into one more list. Requiring that list finds their matches, and forbidding
// it finds the others, so both searches leap as any other does.

import ./clues { WeightOverflow }
import ./gallop { count_below }
import ./podium { Wanted }
import ./ranking { Bookmark, Page, page_in_order }
import ./sorted_list { SortedList }
import ./window { Match }

// Either module's clues and threshold.
internal trait Pinnable {
  type Item: Ordered + Copy + Owned

  // Returns the matches that are among these items.
  matches_among(self, items: SortedList<Self.Item>) -> List<Match<Self.Item>> fails WeightOverflow

  has_match_outside(self, items: SortedList<Self.Item>) -> Bool fails WeightOverflow

  // Returns a page, in rank order, of the matches that aren't among these items.
  page_outside(
    self,
    items: SortedList<Self.Item>,
    size: Wanted,
    after: Bookmark<Self.Item>?,
  ) -> Page<Self.Item> fails WeightOverflow
}

internal type Pins<T: Ordered + Copy + Owned> {
  given: [T],
  sorted: SortedList<T>,
  // Where each of the sorted items first comes among the given ones.
  places: List<Size>,
}

internal fn Pins.of(given: [T]) -> Pins<T> {
  sorted = SortedList.by_sorting(given)
  var places = List<Size>.filled(sorted.items.size, 0)
  for place, pin in reverse given {
    if index_in(sorted, pin) is some(index) { places[index] = place }
  }

  Pins { given, sorted, places }
}

// Where the item is first pinned. One that isn't pinned lies past all the pins.
fn Pins.place(self, item: T) -> Size {
  if index_in(@sorted, item) is some(index) { @places[index] } else { @given.size }
}

fn index_in<T: Ordered + Copy + Owned>(list: SortedList<T>, item: T) -> Size? {
  index = count_below(list.items, item)
  if index < list.items.size and list.items[index] == item { index } else { none }
}

internal fn Pins.page<T, Q: Pinnable of T>(
  self,
  query: Q,
  size: Wanted,
  after: Bookmark<T>?,
) -> Page<T> fails WeightOverflow {
  start = if after is some(mark) { @place(mark.item) + 1 } else { 0 }
  if start > @given.size { return query.page_outside(@sorted, size, after) }

  var pinned = @matches_from(query, start, size)
  if pinned.size >= size {
    has_more = pinned.size > size or query.has_match_outside(@sorted)
    pinned.truncate(size)
    return page_in_order(pinned, has_more)
  }

  Page { matches, next } = take query.page_outside(@sorted, size - pinned.size, none)
  pinned.append(matches)
  Page { matches: pinned, next }
}

// One search is enough for a few dozen pins.
const first_batch = 64

// Returns the pins' matches in order from this place on, until it has more than `size` or has them
// all. Its batches double, so that a page of very many pins needs neither all their matches nor
// many searches.
fn Pins.matches_from<T, Q: Pinnable of T>(
  self,
  query: Q,
  start: Size,
  size: Wanted,
) -> List<Match<T>> fails WeightOverflow {
  var matches = List<Match<T>>(), done = start
  while done < @given.size and matches.size <= size {
    end = min(done + max(done - start, first_batch), @given.size)
    var batch = query.matches_among(SortedList.by_sorting(@given[done..end]))
    batch.retain(found => @place(found.item) >= done)
    batch.sort_by(found => @place(found.item))
    matches.append(batch)
    done = end
  }

  matches
}

// Takes the pins' own list, which was the last clue, out of each match's supporters. An item that
// has no others is in none of the caller's lists, so it isn't a match even at a threshold of 0.
internal fn without_last_clue<T: Ordered + Copy + Owned>(
  take matches: List<Match<T>>,
) -> List<Match<T>> {
  for edit found in matches { _ = found.supporters.pop() }

  matches.retain(found => not found.supporters.is_empty())
  matches
}
