test "every target is placed, in lists of every size up to several strides" {
  for size in 0..70 {
    odd_numbers = List.filled_by(size, i => 2 * i + 1)
    for target in 0..=2 * size + 1 { expect count_below(odd_numbers, target) == target / 2 }
  }
}

// Reading item by item would take 50 billion steps, and a test is stopped long before that.
test "a gallop to the far end of a long list doesn't read the items on the way" {
  items = List.filled_by(1_000_000, i => i)
  for target in 950_000..1_000_000 { expect count_below(items, target) == target }
}
