import enough { Clue, Match, Search, SortedList, WeightOverflow, find, highest_threshold }
import enough/ids
import ./both { Lists }
import ./worked { three_lists }

fn items_of(matches: [Match<Int>]) -> List<Int> { matches.map(found => found.item) }

test "an item needs enough lists, and comes with all that have it" {
  a = SortedList.of([1, 2, 3, 9])
  b = SortedList.of([2, 3, 4])
  c = SortedList.of([3, 4, 5])
  expect find([Clue.optional(a), Clue.optional(b), Clue.optional(c)], 2) == [
    Match { item: 2, weight: 2, supporters: [0, 1] },
    Match { item: 3, weight: 3, supporters: [0, 1, 2] },
    Match { item: 4, weight: 2, supporters: [1, 2] },
  ]
}

test "repeats within one list count once" {
  a = SortedList.of([7, 7, 7, 8])
  b = SortedList.of([8, 8])
  expect find([Clue.optional(a), Clue.optional(b)], 2)
    == [Match { item: 8, weight: 2, supporters: [0, 1] }]
}

test "one heavy list can outweigh two light ones" {
  heavy = SortedList.of([1])
  light = SortedList.of([2])
  clues = [Clue.optional(heavy, 3), Clue.optional(light), Clue.optional(light)]
  expect items_of(find(clues, 3)) == [1]
  expect items_of(find(clues, 2)) == [1, 2]
}

test "an item has to be in every required list, whose weight counts too" {
  a = SortedList.of([1, 2, 3])
  b = SortedList.of([2, 3, 4])
  c = SortedList.of([1, 3, 4])
  expect items_of(find([Clue.required(a), Clue.required(b), Clue.optional(c, 9)], 2)) == [2, 3]
  expect find([Clue.required(a, 0), Clue.optional(b), Clue.optional(c)], 2)
    == [Match { item: 3, weight: 2, supporters: [0, 1, 2] }]
}

test "an item in a forbidden list never qualifies, however much support it has" {
  a = SortedList.of([1, 2, 3, 4])
  b = SortedList.of([0, 2])
  c = SortedList.of([2, 4, 5])
  clues = [Clue.forbidden(b), Clue.required(a, 1_000_000), Clue.forbidden(c), Clue.optional(a)]
  expect find(clues, each(0, 1, 1_000_001)) == [
    Match { item: 1, weight: 1_000_001, supporters: [1, 3] },
    Match { item: 3, weight: 1_000_001, supporters: [1, 3] },
  ]
}

test "a list that's both required and forbidden leaves nothing" {
  a = SortedList.of([1, 2])
  expect find([Clue.required(a), Clue.forbidden(a)], 0).is_empty()
}

test "an empty required list rules everything out" {
  a = SortedList.of([1])
  empty = SortedList<Int>.of([])
  expect find([Clue.optional(a), Clue.required(empty)], 0).is_empty()
}

test "a threshold of 0 or less gives every item, even one that has no weight" {
  a = SortedList.of([1, 3])
  b = SortedList.of([2])
  clues = [Clue.optional(a), Clue.optional(b, 0)]
  expect items_of(find(clues, each(0, -1, Int.min_value()))) == [1, 2, 3]
}

test "nothing is found without lists, or above their total weight" {
  a = SortedList.of([1])
  expect find(List<Clue<Int>>(), each(0, 1)).is_empty()
  expect find([Clue.optional(a)], each(2, Int.max_value())).is_empty()
}

test "the least and the greatest Int are items like any other" {
  ends = SortedList.of([Int.min_value(), Int.max_value()])
  expect items_of(find([Clue.optional(ends), Clue.optional(ends)], 2)) == ends.items
}

test "items can be text" {
  a = SortedList<Text>.of(["ant", "bee", "cat"])
  b = SortedList<Text>.of(["bee", "cow"])
  expect find([Clue.optional(a), Clue.optional(b)], 2).map(found => found.item) == ["bee"]
}

test "a search gives its matches one at a time" {
  a = SortedList.of([1, 2, 3])
  b = SortedList.of([2, 3])
  var search = Search.new([Clue.optional(a), Clue.optional(b)], 2)
  expect search.next() == Match { item: 2, weight: 2, supporters: [0, 1] }
  expect search.next()?.item == 3
  expect search.next() is none and search.next() is none
}

fn expect_copy_goes_on<S: Copy + Iterator of Match<Int>>(take search: S) fails S.Failure {
  expect search.next()?.item == 2 and search.next()?.item == 3
  var other = copy search
  for (item, weight) in [(5, 3), (8, 4), (9, 3)] {
    for found in [search.next(), other.next()] {
      expect found?.item == item and found?.weight == weight
    }
  }

  expect search.next() is none and other.next() is none
}

test "a search that's copied partway goes on as the original does, in either module" {
  plain = three_lists()
  lists = Lists.of(plain)
  clues = lists.clues(plain)
  expect_copy_goes_on(Search.new(clues.any_type, 2))
  expect_copy_goes_on(ids.Search.new(clues.packed, 2))
}

test "weights may add up to the greatest Int, and no more" {
  a = SortedList.of([1])
  most = Int.max_value()
  expect find([Clue.optional(a, most - 1), Clue.optional(a)], most)[0].weight == most
  expect find([Clue.optional(a, most), Clue.optional(a)], 1) fails WeightOverflow {}
}

test "the highest threshold falls as more items are wanted, until there aren't enough" {
  a = SortedList.of([1, 2, 3, 4, 5])
  b = SortedList.of([2, 3, 4, 5])
  c = SortedList.of([4, 5])
  recalled = SortedList.of([5])
  clues = [Clue.optional(a), Clue.optional(b), Clue.optional(c, 5), Clue.forbidden(recalled)]
  expect highest_threshold(clues, 1) == 7
  expect highest_threshold(clues, each(2, 3)) == 2
  expect highest_threshold(clues, 4) == 1
  expect highest_threshold(clues, each(5, Int.max_value())) is none
}

test "the highest threshold can be anything from 0 to the greatest Int" {
  a = SortedList.of([1, 2])
  weight = each(0, Int.max_value())
  expect highest_threshold([Clue.optional(a, weight)], 1) == weight
}

test "the highest threshold refuses weights that overflow" {
  a = SortedList.of([1])
  clues = [Clue.optional(a, Int.max_value()), Clue.optional(a)]
  expect highest_threshold(clues, 1) fails WeightOverflow {}
  expect "{WeightOverflow {}}" == "the weights add up to more than an Int can hold"
}

test "numbers from outside can be checked before they're used" {
  expect enough.Weight.of(-1) is none and enough.Weight.of(0) == 0
  expect enough.Wanted.of(0) is none and enough.Wanted.of(1) == 1
}
