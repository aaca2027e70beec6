// Asks both modules the same questions, given clues as plain data.

import enough { Bookmark, Match, Page }
import enough/ids
import ../test/helpers/plain {
  PlainClue, any_type_clues, any_type_lists, packed_clues, packed_lists,
}

pub data Lists { any_type: List<enough.SortedList<Int>>, packed: List<ids.SortedList> }

pub fn Lists.of(plain: [PlainClue]) -> Lists {
  Lists { any_type: any_type_lists(plain), packed: packed_lists(plain) }
}

pub data Clues { any_type: List<enough.Clue<Int>>, packed: List<ids.Clue> }

pub fn Lists.clues(self, plain: [PlainClue]) -> Clues {
  Clues { any_type: any_type_clues(plain, @any_type), packed: packed_clues(plain, @packed) }
}

pub fn Clues.expect_matches(self, threshold: Int, expected: [Match<Int>]) {
  expect enough.find(@any_type, threshold) == expected
  expect enough.Search.new(@any_type, threshold).list() == expected
  expect ids.Search.new(@packed, threshold).list() == expected
  expect enough.count(@any_type, threshold) == expected.size
  expect ids.count(@packed, threshold) == expected.size

  matches = ids.find(@packed, threshold)
  expect matches.size == expected.size
  expect matches.in_order().map(found => {
    Match { item: found.item, weight: found.weight, supporters: found.supporters }
  }) == expected
}

pub fn Clues.expect_highest(self, wanted: Int, expected: Int?) {
  expect enough.highest_threshold(@any_type, wanted) == expected
  expect ids.highest_threshold(@packed, wanted) == expected
}

// Returns the page that both modules give.
pub fn Clues.page(
  self,
  threshold: Int,
  size: Int,
  after: Bookmark<Int>? = none,
  pins: [Int] = [],
) -> Page<Int> {
  page = enough.page(@any_type, threshold, size, after, pins)
  expect ids.page(@packed, threshold, size, after, pins) == page
  page
}

pub fn Clues.count(self, threshold: Int) -> Int {
  count = enough.count(@any_type, threshold)
  expect ids.count(@packed, threshold) == count
  count
}

pub fn in_rank_order(matches: [Match<Int>]) -> List<Match<Int>> {
  matches.sorted_by(found => (-found.weight, found.item))
}

// Moves the pins' matches to the front.
fn with_pins_first(ranked: [Match<Int>], pins: [Int]) -> List<Match<Int>> {
  Set.of(pins).keys().flat_map(pin => ranked.filter(found => found.item == pin))
    + ranked.filter(found => not pins.has(found.item))
}

// Compares a page with cutting it from all the matches, which have to be in rank order.
pub fn Clues.expect_page(
  self,
  threshold: Int,
  ranked: [Match<Int>],
  size: Int,
  after: Bookmark<Int>?,
  pins: [Int] = [],
) {
  var rest = with_pins_first(ranked, pins)
  if after is some(mark) {
    if pins.find(mark.item) is some(place) {
      rest.retain(found => not pins[..place + 1].has(found.item))
    } else {
      rest.retain(found => not pins.has(found.item))
      rest.retain(found => (-found.weight, found.item) > (-mark.weight, mark.item))
    }
  }

  page = @page(threshold, size, after, pins)
  expect page.matches == rest.first_items(size)
  if rest.size > size {
    expect page.next == Bookmark.of(rest[size - 1].weight, rest[size - 1].item)
  } else {
    expect page.next is none
  }
}

// Follows the bookmarks from the first page to the last, taking the sizes in turn.
pub fn Clues.expect_pages(
  self,
  threshold: Int,
  ranked: [Match<Int>],
  sizes: [Int],
  pins: [Int] = [],
) {
  all = with_pins_first(ranked, pins)
  var seen = 0, pages = 0, after: Bookmark<Int>? = none
  loop {
    size = sizes[pages % sizes.size]
    page = @page(threshold, size, after, pins)
    expect page.matches == all[seen..].first_items(size)
    seen += page.matches.size
    expect (page.next is none) == (seen == all.size)
    if page.next is none { return }
    (pages, after) = (pages + 1, page.next)
  }
}
