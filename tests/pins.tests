// Worked examples of pins.

import enough { Bookmark, Clue, Match, Page, SortedList }

// Writes each match as its item, with its weight in brackets.
fn shown<T: Ordered + Copy + Owned + Shown>(page: Page<T>) -> Text {
  text = page.matches.map(found => "{found.item} ({found.weight})").join(", ")
  if page.next is none { text } else { "{text}, and more" }
}

test "pins can be of text" {
  a = SortedList<Text>.of(["fig", "pear", "plum"])
  b = SortedList<Text>.of(["apple", "pear"])
  clues = [Clue.optional(a), Clue.optional(b)]
  first = enough.page(clues, 1, size: 2, pins: ["plum"])
  expect shown(first) == "plum (1), pear (2), and more"
  second = enough.page(clues, 1, size: 2, after: first.next, pins: ["plum"])
  expect shown(second) == "apple (1), fig (1)"
}

test "a pin that is or holds a NaN is passed over, and the two zeros are one pin" {
  nan = 0.0 / 0.0
  list = SortedList.of([-1.5, 0.0, 0.5, 1.5])
  pins = [nan, 1.5, -0.0, nan, 0.0, -1.5, nan]
  page = enough.page([Clue.optional(list)], 0, size: 9, pins: pins)
  expect page.matches.map(found => found.item) == [1.5, 0.0, -1.5, 0.5]

  pairs = SortedList.of([(1, 0.5), (2, 0.5), (3, 0.5)])
  paired = enough.page([Clue.optional(pairs)], 0, size: 9, pins: [(3, 0.5), (1, nan), (2, 0.5)])
  expect paired.matches.map(found => found.item.0) == [3, 2, 1]
}
