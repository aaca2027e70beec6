// What the comparisons with counting don't ask of the module for whole numbers.

import enough { WeightOverflow }
import enough/ids { Clue, Search, SortedList, find, highest_threshold }

test "a threshold can be any Int" {
  a = SortedList.of([1, 3])
  b = SortedList.of([2, 3])
  clues = [Clue.required(a, 5), Clue.optional(b, 0)]
  expect find(clues, each(Int.min_value(), -1, 5)).in_order().map(found => found.item) == [1, 3]
  expect find(clues, each(6, Int.max_value())).size == 0
}

test "a search that has ended stays ended" {
  a = SortedList.of([1])
  var search = Search.new([Clue.optional(a)], 1)
  expect search.next()?.item == 1
  expect search.next() is none and search.next() is none
}

test "every call refuses weights that overflow" {
  a = SortedList.of([1])
  clues = [Clue.optional(a, Int.max_value()), Clue.required(a)]
  expect find(clues, 1) fails WeightOverflow {}
  expect Search.new(clues, 1) fails WeightOverflow {}
  expect ids.page(clues, 1, size: 1) fails WeightOverflow {}
  expect ids.count(clues, 1) fails WeightOverflow {}
  expect highest_threshold(clues, 1) fails WeightOverflow {}
}
