// The searches are only proved for Int and Text, so floats and tuples are compared with Ints.

import enough { Bookmark, Clue, Match, Search, SortedList, find, highest_threshold }
import random

// `convert` has to keep the numbers in order.
fn expect_same_as_ints<T: Ordered + Copy + Owned>(seed: u64, convert: fn(Int, Int) -> T) {
  var rng = random.new(seed)
  numbers = List.filled_by(2 + rng.below(6), _ => {
    List.filled_by(rng.below(1 << rng.below(13)), _ => rng.below(4001) - 2000).sorted()
  })

  int_lists = numbers.map(list => SortedList.of(list))
  lists =
    List.filled_by(numbers.size, i => SortedList.of(numbers[i].map(number => convert(number, i))))
  var int_clues = int_lists.map(list => Clue.optional(list))
  var clues = lists.map(list => Clue.optional(list))
  if rng.below(2) == 0 {
    (int_clues[0], clues[0]) = (Clue.required(int_lists[0]), Clue.required(lists[0]))
  }

  if rng.below(2) == 0 {
    (int_clues[1], clues[1]) = (Clue.forbidden(int_lists[1]), Clue.forbidden(lists[1]))
  }

  for threshold in 1..=3 {
    expected = find(int_clues, threshold).map(found => {
      Match { item: convert(found.item, 0), weight: found.weight, supporters: found.supporters }
    })

    expect find(clues, threshold) == expected
    expect Search.new(clues, threshold).list() == expected
    expect enough.count(clues, threshold) == expected.size
  }

  for wanted in [1, 30, 1000] {
    expect highest_threshold(clues, wanted) == highest_threshold(int_clues, wanted)
  }

  // The bookmarks' zero is negative, which mustn't put it before the lists' other zero. The pins
  // have both zeros.
  int_pins = [0, 2000, 0] + List.filled_by(40, _ => rng.below(4001) - 2000)
  pins = List.filled_by(int_pins.size, i => convert(int_pins[i], i / 2))
  for number in [-2000, 0, rng.below(4001) - 2000] {
    (size, weight) = (1 + rng.below(50), 1 + rng.below(3))
    for pinned in [0, pins.size] {
      expected = enough.page(int_clues, 1, size, Bookmark.of(weight, number), int_pins[..pinned])
      page = enough.page(clues, 1, size, Bookmark.of(weight, convert(number, 1)), pins[..pinned])
      expect page.matches == expected.matches.map(found => {
        Match { item: convert(found.item, 0), weight: found.weight, supporters: found.supporters }
      })

      expect page.next?.item == expected.next.map(next => convert(next.item, 0))
    }
  }
}

// The numbers at each end become infinities, and every other list has its zero negative.
fn as_float(number: Int, list: Int) -> F64 {
  if number.abs() == 2000 { return F64(number) * F64.infinity() }
  if number == 0 and list % 2 == 1 { -0.0 } else { F64(number) / 8.0 }
}

test "floats give the matches that their numbers do" (seed: u64) {
  expect_same_as_ints(seed, as_float)
}

test "tuples give the matches that their numbers do" (seed: u64) {
  expect_same_as_ints(seed, (number, _) => (number.floor_div(10), F64(number.floor_mod(10))))
}

// A sort that put every -0.0 before every 0.0 would disagree with `<` about these.
test "tuples that begin with either zero give the matches that their numbers do" (seed: u64) {
  expect_same_as_ints(seed, (number, list) => (as_float(0, list), number))
}

test "the two zeros are one item, and the infinities are items like any other" {
  a = SortedList.of([-F64.infinity(), -0.0, 0.0, F64.infinity()])
  b = SortedList.of([-F64.infinity(), 0.0, F64.infinity()])
  expect find([Clue.optional(a), Clue.optional(b)], 2).map(found => found.item) == b.items
}
