// Worked examples of pins. Those of whole numbers are put to both modules.

import enough { Bookmark, Clue, SortedList, WeightOverflow }
import enough/ids
import ../test/helpers/numbers { spaced }
import ../test/helpers/plain { PlainClue, evens_and_odds }
import ./both { Clues, Lists }
import ./worked { each_of, forbidden, optional, required, shown, three_lists }

const most = Int.max_value()

// Follows the bookmarks from the first page to the last.
fn all_pages(clues: Clues, threshold: Int, size: Int, pins: [Int]) -> List<Text> {
  var pages = List<Text>(), after: Bookmark<Int>? = none
  loop {
    page = clues.page(threshold, size, after, pins)
    pages.push(shown(page))
    after = page.next else return pages
  }
}

test "pinned items come first, with their own weights and supporters, and don't come again" {
  plain = three_lists()
  lists = Lists.of(plain)
  clues = lists.clues(plain)
  first = clues.page(1, size: 3, pins: [2, 9])
  expect shown(first) == "2 (2), 9 (3), 3 (4), and more"
  expect first.matches.map(found => found.supporters) == [[0, 1], [1, 2], [0, 1, 2]]
  expect first.next == Bookmark.of(4, 3)
  expect shown(clues.page(1, size: 3, after: first.next, pins: [2, 9])) == "8 (4), 5 (3), 1 (1)"
}

test "pins that don't fit go on to the next page" {
  plain = three_lists()
  lists = Lists.of(plain)
  clues = lists.clues(plain)
  expect clues.page(1, size: 2, pins: [1, 8, 5]).next == Bookmark.of(4, 8)
  expect all_pages(clues, 1, size: 2, pins: [1, 8, 5])
    == ["1 (1), 8 (4), and more", "5 (3), 3 (4), and more", "9 (3), 2 (2)"]
}

test "an item that's pinned twice takes its first place" {
  plain = three_lists()
  lists = Lists.of(plain)
  clues = lists.clues(plain)
  expect clues.page(1, size: 2, pins: [9, 1, 9]).next == Bookmark.of(1, 1)
  expect all_pages(clues, 1, size: 2, pins: [9, 1, 9])
    == ["9 (3), 1 (1), and more", "3 (4), 8 (4), and more", "5 (3), 2 (2)"]
  expect shown(clues.page(1, size: 1, after: Bookmark.of(3, 9), pins: [9, 1, 9]))
    == "1 (1), and more"
}

test "a bookmark goes on from its pin whatever its weight, and any other lies past the pins" {
  plain = three_lists()
  lists = Lists.of(plain)
  clues = lists.clues(plain)
  pins = [2, 9]
  expect shown(clues.page(1, 2, Bookmark.of(100, 2), pins)) == "9 (3), 3 (4), and more"
  expect shown(clues.page(1, 2, Bookmark.of(0, 2), pins)) == "9 (3), 3 (4), and more"
  expect shown(clues.page(1, 2, Bookmark.of(100, 100), pins)) == "3 (4), 8 (4), and more"
  expect shown(clues.page(1, 2, Bookmark.of(3, 5), pins)) == "1 (1)"
}

test "a bookmark can't tell what the pins used to be, so changing them means starting again" {
  plain = three_lists()
  lists = Lists.of(plain)
  clues = lists.clues(plain)
  first = clues.page(1, size: 2, pins: [9, 1])
  expect shown(first) == "9 (3), 1 (1), and more"
  expect shown(clues.page(1, size: 2, after: first.next, pins: [9])) == ""
  expect shown(clues.page(1, size: 2, pins: [9])) == "9 (3), 3 (4), and more"
}

test "nothing tells the caller that a pin was passed over" {
  plain = three_lists()
  lists = Lists.of(plain)
  clues = lists.clues(plain)
  expect shown(clues.page(3, size: 9, pins: [1, 77, 9])) == "9 (3), 3 (4), 8 (4), 5 (3)"
  expect clues.count(3) == 4
}

test "every match can be pinned, or none" {
  plain = three_lists()
  lists = Lists.of(plain)
  clues = lists.clues(plain)
  pins = [1, 2, 3, 5, 8, 9]
  expect all_pages(clues, 1, size: each(6, most), pins)
    == ["1 (1), 2 (2), 3 (4), 5 (3), 8 (4), 9 (3)"]
  expect clues.page(1, size: 5, pins: pins).next == Bookmark.of(4, 8)
  expect shown(clues.page(1, size: 5, after: Bookmark.of(4, 8), pins)) == "9 (3)"
  expect shown(clues.page(1, size: 6, pins: [])) == "3 (4), 8 (4), 5 (3), 9 (3), 2 (2), 1 (1)"
}

test "a pin that's too light, or in no list, is passed over" {
  plain = three_lists()
  lists = Lists.of(plain)
  clues = lists.clues(plain)
  expect all_pages(clues, 3, size: 2, pins: [1, 7, 9, 2])
    == ["9 (3), 3 (4), and more", "8 (4), 5 (3)"]
  expect all_pages(clues, each(0, Int.min_value()), size: 6, pins: [7, 1, most])
    == ["1 (1), 3 (4), 8 (4), 5 (3), 9 (3), 2 (2)"]
}

test "a pin that's forbidden, or missing from a required list, is passed over" {
  var plain = three_lists() + [forbidden([8])]
  plain[0] = PlainClue { ..plain[0], role: :required, weight: 0 }
  lists = Lists.of(plain)
  clues = lists.clues(plain)
  expect all_pages(clues, 0, size: 2, pins: [8, 1, 9]) == ["1 (0), 3 (3), and more", "5 (2), 2 (1)"]
}

test "a pin that's passed over promises no next page, but a bookmark can still name it" {
  plain = three_lists()
  lists = Lists.of(plain)
  clues = lists.clues(plain)
  expect all_pages(clues, 4, size: 2, pins: [8, 3, 1]) == ["8 (4), 3 (4)"]
  expect shown(clues.page(3, size: 9, after: Bookmark.of(1, 1), pins: [5, 1, 9]))
    == "9 (3), 3 (4), 8 (4)"
}

test "a bookmark that's past every match leaves an empty page, unless its item is pinned" {
  plain = three_lists()
  lists = Lists.of(plain)
  clues = lists.clues(plain)
  after = Bookmark.of(2, 0)
  expect shown(clues.page(3, size: 5, after)) == ""
  expect shown(clues.page(3, size: 5, after, pins: [0, 9])) == "9 (3), 3 (4), 8 (4), 5 (3)"
}

test "pins among more than eight lists have their own supporters" {
  plain = List.filled_by(9, i => optional(spaced(i + 1, i + 1, 20 / (i + 1))))
  lists = Lists.of(plain)
  clues = lists.clues(plain)
  pins = [20, 7, 6]
  expect clues.count(3) == 11
  first = clues.page(3, size: 4, pins: pins)
  expect shown(first) == "20 (4), 6 (4), 12 (5), 18 (5), and more"
  expect first.next == Bookmark.of(5, 18)
  expect first.matches[0].supporters == [0, 1, 3, 4]
  expect first.matches[3].supporters == [0, 1, 2, 5, 8]
  expect shown(clues.page(3, size: 9, after: first.next, pins))
    == "8 (4), 16 (4), 4 (3), 9 (3), 10 (3), 14 (3), 15 (3)"
}

test "a forbidden list by itself gives nothing, whatever is pinned" {
  plain = [forbidden([1, 2, 3])]
  lists = Lists.of(plain)
  clues = lists.clues(plain)
  expect clues.count(0) == 0
  expect shown(clues.page(0, size: 5, pins: [2, 7])) == ""
  clues.expect_highest(1, none)
}

test "required lists that weigh nothing give their common items, at a threshold of 0" {
  plain = [required([1, 2, 3, 4], weight: 0), required([2, 4, 6], weight: 0)]
  lists = Lists.of(plain)
  clues = lists.clues(plain)
  page = clues.page(0, size: 5, pins: [6, 4])
  expect shown(page) == "4 (0), 2 (0)" and page.matches.all(found => found.supporters == [0, 1])
  expect shown(clues.page(1, size: 5, pins: [6, 4])) == ""
  clues.expect_highest(2, 0)
  clues.expect_highest(3, none)
}

test "a page with pins refuses weights that overflow" {
  plain = [optional([0, 1, 2], weight: most), optional([0])]
  lists = Lists.of(plain)
  clues = lists.clues(plain)
  after = each(none, some(Bookmark.of(0, 2)), some(Bookmark.of(0, 7)))
  expect enough.page(clues.any_type, 1, size: 1, after, pins: [1, 2]) fails WeightOverflow {}
  expect ids.page(clues.packed, 1, size: 1, after, pins: [1, 2]) fails WeightOverflow {}
}

// test/pins.sh limits the work of this page.
test "pins can be anywhere in a tie of ten million" {
  set_time_limit(120s)
  plain = List.filled(2, optional(List.filled_by(10_000_000, i => i)))
  lists = Lists.of(plain)
  page = lists.clues(plain).page(1, size: 20, pins: [9_999_999, 7])
  expect page.matches.map(found => found.item)
    == [9_999_999, 7, 0, 1, 2, 3, 4, 5, 6, 8, 9, 10, 11, 12, 13, 14, 15, 16, 17, 18]
  expect page.matches.all(found => found.weight == 2) and page.next == Bookmark.of(2, 18)
}

test "a page of pins is the same after a long run of pins that aren't matches" {
  plain = [optional(List.filled_by(1000, i => i), weight: each(0, 2)), forbidden([1])]
  lists = Lists.of(plain)
  pins = List.filled_by(2200, i => i - 1200)
  page = lists.clues(plain).page(plain[0].weight, size: 3, pins: pins)
  expect page.matches.map(found => found.item) == [0, 2, 3] and page.next?.item == 3
}

test "pins that exactly fill a page leave a bookmark if more matches follow" {
  set_time_limit(120s)
  plain = List.filled_by(50, i => {
    optional(spaced(0, 1, 30_000).filter(item => item < 100 or (item + i) % 3 == 0))
  })

  lists = Lists.of(plain)
  pins = spaced(0, 1, 20)
  page = lists.clues(plain).page(1, size: 20, pins: pins)
  expect shown(page) == "{each_of(pins, 50)}, and more" and page.next == Bookmark.of(50, 19)
}

test "pins that exactly fill a page leave no bookmark if they're the only matches" {
  set_time_limit(120s)
  pins = spaced(0, 1_000_000, 20)
  plain = evens_and_odds(20_000_000, also_odd: pins)
  lists = Lists.of(plain)
  expect shown(lists.clues(plain).page(2, size: 20, pins: pins)) == each_of(pins, 2)
}

test "pins can be of text" {
  a = SortedList<Text>.of(["fig", "pear", "plum"])
  b = SortedList<Text>.of(["apple", "pear"])
  clues = [Clue.optional(a), Clue.optional(b)]
  first = enough.page(clues, 1, size: 2, pins: ["plum"])
  expect shown(first) == "plum (1), pear (2), and more"
  second = enough.page(clues, 1, size: 2, after: first.next, pins: ["plum"])
  expect shown(second) == "apple (1), fig (1)"
}

test "a pin that is or holds a NaN is passed over, and the two zeros are one pin" {
  nan = 0.0 / 0.0
  list = SortedList.of([-1.5, 0.0, 0.5, 1.5])
  pins = [nan, 1.5, -0.0, nan, 0.0, -1.5, nan]
  page = enough.page([Clue.optional(list)], 0, size: 9, pins: pins)
  expect page.matches.map(found => found.item) == [1.5, 0.0, -1.5, 0.5]

  pairs = SortedList.of([(1, 0.5), (2, 0.5), (3, 0.5)])
  paired = enough.page([Clue.optional(pairs)], 0, size: 9, pins: [(3, 0.5), (1, nan), (2, 0.5)])
  expect paired.matches.map(found => found.item.0) == [3, 2, 1]
}
