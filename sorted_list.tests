test "repeats are kept once" {
  expect SortedList.of([1, 1, 2, 5, 5, 5]).items == [1, 2, 5]
  expect SortedList<Text>.of(["ant", "ant", "bee"]).items == ["ant", "bee"]
}

test "a list may be empty" { expect SortedList<Int>.of([]).items.is_empty() }

test "an unsorted list is refused at its first misplaced item" {
  expect SortedList.of([2, 1]) fails Unsorted { position: 1 }
  expect SortedList.of([1, 4, 4, 3, 2]) fails Unsorted { position: 3 }
  expect "{Unsorted { position: 3 }}" == "the item at position 3 is out of order"
}

test "a NaN has no place in any order" {
  nan = 0.0 / 0.0
  expect SortedList.of([nan]) fails Unsorted { position: 0 }
  expect SortedList.of([1.0, nan, 2.0]) fails Unsorted { position: 1 }
}

// The pairs' first parts put them in order, but a search could never step past the second.
test "a NaN is refused inside an item too" {
  expect SortedList.of([(1, 1.0), (2, 0.0 / 0.0)]) fails Unsorted { position: 1 }
}
