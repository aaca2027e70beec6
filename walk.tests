// The answers are tested in tests/. These check that the search leaps, by counting its candidates.

import ./clues { Clue, terms_of }
import ./sorted_list { SortedList }
import ./test/helpers/numbers { spaced }

const long = 100_000

fn count_candidates(clues: [Clue<Int>], threshold: Int) -> Int {
  var walk = Walk.new(terms_of(clues)), count = 0
  while walk.next_window(threshold) is some(window) { count += window.items_read() }
  count
}

test "five of eight takes its candidates from the four short lists" {
  longs = List.filled_by(4, i => SortedList.of(spaced(i, 2, long)))
  shorts = List.filled_by(4, i => SortedList.of(spaced(i, long / 10, 10)))
  lists = each(longs + shorts, shorts + longs)
  expect count_candidates(lists.map(list => Clue.optional(list)), 5) <= 2 * 40
}

test "long lists that don't overlap are leapt over" {
  lists = List.filled_by(4, i => SortedList.of(spaced(i * long, 1, long)))
  expect count_candidates(lists.map(list => Clue.optional(list)), 2) <= 4
}

test "a list leaps over the stretch where the other has nothing, whichever is shorter" {
  blocks = List.filled_by(2, side => {
    SortedList.of(List.filled_by(long + side, i => i + (i / 10_000 + side) * 10_000))
  })

  expect count_candidates(blocks.map(list => Clue.optional(list)), 2) <= 22
}

test "a short required list leads, whatever its weight" {
  short = SortedList.of(spaced(0, long / 10, 10))
  dense = SortedList.of(spaced(0, 1, long))
  clues = [Clue.optional(dense), Clue.required(short, each(0, 1, 50)), Clue.optional(dense)]
  expect count_candidates(clues, each(0, 1, 2)) <= 10
}

test "a long required list follows the short lists that the threshold needs" {
  short = SortedList.of(spaced(0, long / 10, 10))
  dense = SortedList.of(spaced(0, 1, long))
  expect count_candidates([Clue.required(dense), Clue.optional(short)], 2) <= 2 * 10
}

test "a long heavy list follows a short light one that the threshold needs" {
  short = SortedList.of(spaced(0, long / 10, 10))
  dense = SortedList.of(spaced(0, 1, long))
  expect count_candidates([Clue.optional(dense, 1_000_000), Clue.optional(short)], 1_000_001) <= 20
}

test "a forbidden list offers no candidates" {
  short = SortedList.of(spaced(0, long / 10, 10))
  dense = SortedList.of(spaced(0, 1, long))
  expect count_candidates([Clue.forbidden(dense), Clue.optional(short)], 1) == 10
}

test "a threshold that's out of reach ends the search at once" {
  lists = List.filled_by(3, i => SortedList.of(spaced(i, 3, long)))
  expect count_candidates(lists.map(list => Clue.optional(list)), 4) <= 3
}

test "windows over lists that follow one another are few, and none is overfull" {
  shards = List.filled_by(4000, i => SortedList.of(spaced(100 * i, 1, 100)))
  dense = SortedList.of(spaced(0, 1, 400_000))
  var clues = shards.map(list => Clue.optional(list))
  if each(false, true) { clues.push(Clue.required(dense)) }

  var walk = Walk.new(terms_of(clues)), windows = 0
  while walk.next_window(1) is some(window) {
    expect window.items_read() <= most_merged
    windows += 1
  }

  expect windows <= 50
}
