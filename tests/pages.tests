// Worked examples of pages and counts. Those of whole numbers are put to both modules.

import enough { Bookmark, Clue, NotANumber, SortedList, Unsorted, WeightOverflow }
import enough/ids
import ../test/helpers/numbers { spaced }
import ../test/helpers/plain { PlainClue, evens_and_odds }
import ./both { Lists }
import ./worked { each_of, forbidden, optional, shown, three_lists }

const most = Int.max_value()

test "pages give the heavier matches first, and a bookmark leads from each to the next" {
  plain = three_lists()
  lists = Lists.of(plain)
  clues = lists.clues(plain)
  first = clues.page(1, size: 3)
  expect shown(first) == "3 (4), 8 (4), 5 (3), and more"
  expect first.matches.map(found => found.supporters) == [[0, 1, 2], [0, 1, 2], [0, 2]]
  expect first.next?.weight == 3 and first.next?.item == 5
  expect shown(clues.page(1, size: 3, after: first.next)) == "9 (3), 2 (2), 1 (1)"
  expect clues.count(1) == 6
}

test "a page is short only when no more matches are left" {
  plain = three_lists()
  lists = Lists.of(plain)
  clues = lists.clues(plain)
  expect shown(clues.page(3, size: most)) == "3 (4), 8 (4), 5 (3), 9 (3)" and clues.count(3) == 4
  expect shown(clues.page(5, size: most)) == "" and clues.count(5) == 0
}

test "with no clues, the page is empty" {
  lists = Lists.of([])
  clues = lists.clues([])
  expect shown(clues.page(1, size: most)) == "" and clues.count(1) == 0
}

test "pages obey required and forbidden lists, and reach the matches that weigh nothing" {
  var plain = three_lists() + [forbidden([8])]
  plain[0] = PlainClue { ..plain[0], role: :required, weight: 0 }
  lists = Lists.of(plain)
  clues = lists.clues(plain)
  first = clues.page(0, size: 2)
  expect shown(first) == "3 (3), 5 (2), and more"
  second = clues.page(0, size: 2, after: first.next)
  expect shown(second) == "2 (1), 1 (0)" and second.matches[1].supporters == [0]
  expect clues.count(0) == 4 and clues.count(1) == 3
}

test "a bookmark needn't name a match" {
  plain = three_lists()
  lists = Lists.of(plain)
  clues = lists.clues(plain)
  expect shown(clues.page(1, size: 2, after: Bookmark.of(3, 6))) == "9 (3), 2 (2), and more"
  expect shown(clues.page(1, size: 2, after: Bookmark.of(100, 100))) == "3 (4), 8 (4), and more"
  expect shown(clues.page(1, size: 2, after: Bookmark.of(4, most))) == "5 (3), 9 (3), and more"
  expect shown(clues.page(1, size: 2, after: Bookmark.of(1, 1))) == ""
}

fn first_bookmark(plain: [PlainClue]) -> Bookmark<Int>? {
  lists = Lists.of(plain)
  lists.clues(plain).page(1, size: 3).next
}

test "a bookmark outlives its lists, and its page comes from the clues that are given now" {
  var plain = three_lists()
  bookmark = first_bookmark(plain)
  plain[0].items = [1, 2, 3, 4, 5, 8]
  plain.push(forbidden([5]))
  lists = Lists.of(plain)
  clues = lists.clues(plain)
  second = clues.page(1, size: 3, after: bookmark)
  expect shown(second) == "9 (3), 2 (2), 1 (1), and more"
  expect shown(clues.page(1, size: 3, after: second.next)) == "4 (1)"
}

test "pages can be of text" {
  a = SortedList<Text>.of(["fig", "pear", "plum"])
  b = SortedList<Text>.of(["apple", "pear"])
  clues = [Clue.optional(a), Clue.optional(b)]
  first = enough.page(clues, 1, size: 2)
  expect shown(first) == "pear (2), apple (1), and more"
  expect shown(enough.page(clues, 1, size: 2, after: first.next)) == "fig (1), plum (1)"
}

test "text ranks by its bytes, and a bookmark can name the empty text" {
  a = SortedList<Text>.of(["", "Zoo", "ant", "éa"])
  b = SortedList<Text>.of(["", "ant"])
  clues = [Clue.optional(a), Clue.optional(b)]
  first = enough.page(clues, 1, size: 1)
  expect shown(first) == " (2), and more" and first.next == Bookmark<Text>.of(2, "")
  expect shown(enough.page(clues, 1, size: 9, after: first.next)) == "ant (2), Zoo (1), éa (1)"
  expect SortedList<Text>.of(["ant", "Zoo"]) fails Unsorted { position: 1 }
}

test "a bookmark whose item is or holds a NaN is refused" {
  nan = 0.0 / 0.0
  list = SortedList.of([0.5, 1.5])
  clues = [Clue.optional(list)]
  expect shown(enough.page(clues, 1, size: 2, after: Bookmark.of(1, 0.5))) == "1.5 (1)"
  expect Bookmark.of(1, nan) fails NotANumber {}
  expect Bookmark.of(1, (7, nan)) fails NotANumber {}
  expect Bookmark<List<F64>>.of(1, [0.5, nan]) fails NotANumber {}
  expect "{NotANumber {}}" == "the bookmark's item is or holds a NaN"
}

test "pages reach both ends of Int's range, at the greatest weight" {
  plain = [optional([Int.min_value(), 0, most], weight: most)]
  lists = Lists.of(plain)
  clues = lists.clues(plain)
  first = clues.page(1, size: 1)
  expect shown(first) == "{Int.min_value()} ({most}), and more"
  second = clues.page(1, size: 1, after: first.next)
  expect shown(second) == "0 ({most}), and more"
  expect shown(clues.page(1, size: 1, after: second.next)) == "{most} ({most})"
}

test "pages cross the edges of blocks, on both sides of 0" {
  plain = [optional([-32_769, -32_768, -1, 0, 32_767, 32_768]), optional([-32_768, 32_768])]
  lists = Lists.of(plain)
  clues = lists.clues(plain)
  first = clues.page(1, size: 3)
  expect shown(first) == "-32768 (2), 32768 (2), -32769 (1), and more"
  expect first.next == Bookmark.of(1, -32_769)
  expect shown(clues.page(1, size: 3, after: first.next)) == "-1 (1), 0 (1), 32767 (1)"
}

test "a page and a count refuse weights that overflow" {
  plain = [optional([Int.min_value(), 0, most], weight: most), optional([0])]
  lists = Lists.of(plain)
  clues = lists.clues(plain)
  after = each(none, some(Bookmark.of(0, 0)))
  expect enough.page(clues.any_type, 1, size: 1, after) fails WeightOverflow {}
  expect ids.page(clues.packed, 1, size: 1, after) fails WeightOverflow {}
  expect enough.count(clues.any_type, 1) fails WeightOverflow {}
  expect ids.count(clues.packed, 1) fails WeightOverflow {}
}

// test/pages.sh limits the work of these two pages.
test "a page can start anywhere in a tie of ten million" {
  set_time_limit(120s)
  plain = List.filled(2, optional(List.filled_by(10_000_000, i => i)))
  lists = Lists.of(plain)
  clues = lists.clues(plain)
  for (first, after) in [(0, none), (5_000_000, some(Bookmark.of(2, 4_999_999)))] {
    page = clues.page(1, size: 20, after)
    expect page.matches.map(found => (found.item, Int(found.weight)))
      == List.filled_by(20, i => (first + i, 2))
    expect page.next == Bookmark.of(2, first + 19)
  }

  expect clues.count(1) == 10_000_000
}

// test/pages.sh limits the work of these pages, which it calls `heavy_at`.
test "a page has a heavy list's items, wherever it lies among light ones" {
  set_time_limit(120s)
  (first, weight) = each((20_000_000, 100), (10_000_000, 101))
  plain = evens_and_odds(20_000_000) + [optional(spaced(first, 1, 30), weight: 100)]
  lists = Lists.of(plain)
  expect shown(lists.clues(plain).page(1, size: 20))
    == "{each_of(spaced(first, 1, 20), weight)}, and more"
}

test "light items fill what a heavy list leaves of a page" {
  set_time_limit(120s)
  heavy = optional(spaced(20_000_000, 1, 30), weight: 100)
  plain = evens_and_odds(20_000_000) + [heavy, forbidden(spaced(20_000_000, 1, 15))]
  lists = Lists.of(plain)
  page = lists.clues(plain).page(1, size: 20)
  expect shown(page)
    == "{each_of(spaced(20_000_015, 1, 15), 100)}, {each_of(spaced(0, 1, 5), 1)}, and more"
  expect page.next == Bookmark.of(1, 4)
}

// test/pages.sh limits the work of this first page, which it calls `unbeatable`.
test "a page that nothing can beat leaves the rest of its tie for the next" {
  set_time_limit(120s)
  plain = evens_and_odds(20_000_000, also_odd: spaced(20_000, 2, 21))
  lists = Lists.of(plain)
  clues = lists.clues(plain)
  first = clues.page(2, size: 20)
  expect shown(first) == "{each_of(spaced(20_000, 2, 20), 2)}, and more"
  expect first.next == Bookmark.of(2, 20_038)
  expect shown(clues.page(2, size: 20, after: first.next)) == "20040 (2)"
}
