import ../clues { Role, Weight }
import ./list { block_size }

// Returns the keys that a walk stops at, over lists that have one item in each of these blocks.
fn stops(clues: [(Role, List<Int>)], need: Weight, start: Int, end: Int) -> List<Int> {
  made = clues.map(((_, keys)) => SortedList.of(keys.map(key => key * block_size)))
  var lists = Lists {}, keys = List<Int>()
  for position, (role, _) in clues {
    lists.add(role, Term { list: made[position], weight: 1, position })
  }

  scale = Scale.new(lists.optional, need, not lists.required.is_empty())
  var blocks = Blocks.new(lists, start, end)
  while blocks.advance(scale) {
    pieces = blocks.pieces.optional + blocks.pieces.required + blocks.pieces.forbidden
    expect pieces.size == clues.count(((_, has)) => has.has(blocks.key))
    keys.push(blocks.key)
  }

  expect not blocks.advance(scale)
  keys
}

test "a walk stops at just the blocks that enough lists have" (
  drawn: List<(Role, u32)>,
  need: u8,
  start: u8,
  end: u8,
) {
  all_keys = List.filled_by(32, i => i - 16)
  clues = drawn.map(((role, bits)) => (role, all_keys.filter(key => (bits >> (key + 16)) & 1 == 1)))
  (first, last, least) = (Int(start % 20) - 18, 18 - Int(end % 20), Int(need % 4))
  expected = all_keys.filter(key => {
    first <= key < last
      and clues.all(((role, keys)) => role != :required or keys.has(key))
      and clues.any(((role, keys)) => role != :forbidden and keys.has(key))
      and clues.count(((role, keys)) => role == :optional and keys.has(key)) >= least
  })

  expect stops(clues, least, first, last) == expected
}
