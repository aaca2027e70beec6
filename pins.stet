// Puts a caller's pinned items before the other matches.
//
// The pins are sorted into one more list. Requiring that list finds their matches, and forbidding
// it finds the others, so both searches leap as any other does.

part proofs/pins

import ./clues { Wanted, WeightOverflow }
import ./counting { Support, has_support, place_among, reaches }
import ./gallop { count_below }
import ./query { Engine, Query }
import ./ranking { Bookmark, Page, page_in_order }
import ./results { Match }
import ./sorted_list { SortedList }

internal type Pins<E: Engine> {
  pub readonly given: [E.Item],
  sorted: SortedList<E.Item>,
  // Where each of the sorted items first comes among the given ones.
  places: List<Size>,
}
  claim every item: E.Item { @sorted.items.has(item) == @given.has(item) }
  claim @places.size == @sorted.items.size
    and every index, item in @sorted.items { @places[index] == place_among(@given, item) }

internal fn Pins.of(given: [E.Item]) -> Pins<E> {
  claim result.given == given

  sorted = SortedList.by_sorting(given)
  var places = List<Size>.filled(sorted.items.size, 0)
  for place, pin in reverse given {
    invariant places.size == sorted.items.size and every index, item in sorted.items {
      if given[place..].has(item) { places[index] == place + place_among(given[place..], item) }
    }

    if index_in(sorted, pin) is some(index) { places[index] = place }
  }

  Pins { given, sorted, places }
}

// Where the item is first pinned. One that isn't pinned lies past all the pins.
fn Pins.place(self, item: E.Item) -> Size {
  claim result == place_among(@given, item)

  if index_in(@sorted, item) is some(index) { @places[index] } else { @given.size }
}

fn index_in<T: Ordered + Copy + Owned>(list: SortedList<T>, item: T) -> Size? {
  claim if result is some(index) {
    index < list.items.size and list.items[index] == item
  } else {
    not list.items.has(item)
  }

  index = count_below(list.items, item)
  if index < list.items.size and list.items[index] == item { index } else { none }
}

internal fn Pins.page(self, query: Query<E>, size: Wanted, after: Bookmark<E.Item>?) -> Page<E.Item>
    fails WeightOverflow {
  claim fails == query.overflows()
  claim if succeeds {
    result.is_right(item => query.support(item), query.threshold, size, after, @given)
  }

  start = if after is some(mark) { @place(mark.item) + 1 } else { 0 }
  if start > @given.size { return query.page_outside(@sorted, size, after) }

  var pinned = @matches_from(query, start, size)
  if pinned.size >= size {
    has_more = pinned.size > size or query.has_match_outside(@sorted)
    pinned.truncate(size)
    return page_in_order(pinned, has_more)
  }

  Page { matches, next } = take query.page_outside(@sorted, size - pinned.size, none)
  pinned.append(matches)
  Page { matches: pinned, next }
}

// One search is enough for a few dozen pins.
const first_batch = 64

// Returns the pins' matches in order from this place on, until it has more than `size` or has them
// all. Its batches double, so that a page of very many pins needs neither all their matches nor
// many searches.
fn Pins.matches_from(self, query: Query<E>, start: Size, size: Wanted) -> List<Match<E.Item>>
    fails WeightOverflow {
  proved require start <= @given.size
  claim fails == (start < @given.size and query.overflows())
  claim if succeeds {
    spec end = if result.size > size {
      place_among(@given, result[result.size - 1].item) + 1
    } else {
      @given.size
    }

    end <= @given.size
      and are_pinned(result, @given, start, end, item => query.support(item), query.threshold)
  }

  var matches = List<Match<E.Item>>(), done = start
  while done < @given.size and matches.size <= size {
    decreases @given.size - done
    invariant start <= done <= @given.size and (done == start or not query.overflows())

    // These are the matches of the pins that are done, in their order.
    invariant are_pinned(matches, @given, start, done, item => query.support(item), query.threshold)

    longest = min(done + max(done - start, first_batch), @given.size)
    end = done + fitting(query, @given[done..longest], max(size - matches.size, first_batch))
    var batch = query.matches_among(SortedList.by_sorting(@given[done..end]))
    batch.retain(found => @place(found.item) >= done)
    batch.sort_by(found => @place(found.item))
    prove batch.all_distinct(found => found.item)
    prove every found in batch { @given.has(found.item) }
    prove batch.all_distinct(found => place_among(@given, found.item))
    prove are_pinned(batch, @given, done, end, item => query.support(item), query.threshold)
    matches.append(batch)
    done = end
  }

  matches
}

// Halves the pins until at most `room` of them are matches, and returns how many are left. After a
// long run of pins that aren't, a batch could otherwise list the supporters of thousands that are.
fn fitting<E: Engine>(query: Query<E>, pins: [E.Item], room: Int) -> Size fails WeightOverflow {
  proved require pins.size >= 1 and room >= 1
  claim if succeeds { 1 <= result <= pins.size } else { query.overflows() }

  var size = pins.size
  while size > room and query.count_among(SortedList.by_sorting(pins[..size])) > room {
    decreases size

    size /= 2
  }

  size
}
