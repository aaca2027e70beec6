fn expect_round_trip(items: [Int]) {
  var distinct = items.list()
  distinct.dedup()
  list = SortedList.of(items)
  expect list.items() == distinct and list.size == distinct.size
}

test "any sorted items come back, once each" (items: List<Int>) {
  expect_round_trip((items + items).sorted())
}

test "items come back from the ends of blocks, and of Int's range" {
  expect_round_trip([])
  expect_round_trip([Int.min_value(), -32_769, -32_768, -1, 0, 32_767, 32_768, Int.max_value()])
}

test "a block comes back in either form, and repeats don't make it crowded" {
  size = each(crowded - 1, crowded, block_size, block_size + 1)
  first = each(Int.min_value(), -1000, 0, Int.max_value() - (size - 1))
  repeats = each(1, 2)
  expect_round_trip(List.filled_by(size * repeats, i => first + i / repeats))
}

test "a bitmap comes back with its gaps" {
  expect_round_trip(List.filled_by(10_000, i => 7 * i + 200 * (i / 100)))
}

test "an unsorted list is refused at its first misplaced item" {
  expect SortedList.of([2, 1]) fails Unsorted { position: 1 }
  expect SortedList.of([1, 4, 4, 3, 2]) fails Unsorted { position: 3 }
  expect SortedList.of([1, 70_000, 2]) fails Unsorted { position: 2 }
}
