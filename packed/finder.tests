// The answers are tested in tests/. These check that the search leaps, by counting what it reads.

import ../clues { Role }
import ../terms { Term }
import ../test/helpers/numbers { spaced }
import ./list { SortedList, block_size }

const long = 10 * block_size

fn items_read(clues: [(Role, List<Int>)], threshold: Int) -> Int {
  made = clues.map(((_, items)) => SortedList.of(items))
  var lists = Lists {}
  for position, (role, _) in clues {
    lists.add(role, Term { list: made[position], weight: 1, position })
  }

  var finder = Finder.new(lists, threshold)
  while finder.next_hits() is not none {}
  finder.sifter.items_read
}

test "five of eight takes its candidates from the four short lists" {
  longs = List.filled_by(4, i => (Role.optional, spaced(i, 2, long / 2)))
  shorts = List.filled_by(4, i => (Role.optional, spaced(i, long / 100, 100)))
  expect items_read(each(longs + shorts, shorts + longs), 5) == 400
}

test "long lists that don't share a block are leapt over" {
  expect items_read(List.filled_by(4, i => (Role.optional, spaced(i * long, 1, long))), 2) == 0
}

test "the short list leads, whichever one is required" {
  short = spaced(0, long / 100, 100)
  dense = spaced(0, 1, long)
  expect items_read([(:optional, dense), (:required, short)], each(0, 1, 2)) == 100
  expect items_read([(:required, dense), (:optional, short)], 2) == 100
}

test "a forbidden list offers no candidates" {
  expect items_read([(:forbidden, spaced(0, 1, long)), (:optional, spaced(0, 7, 100))], 1) == 100
}

test "a threshold that's out of reach reads nothing" {
  expect items_read(List.filled_by(3, i => (Role.optional, spaced(i, 3, long))), 4) == 0
}
