test "every target is placed, in lists of every size up to several strides" {
  for size in 0..70 {
    odd_numbers = List.filled_by(size, i => 2 * i + 1)
    for target in 0..=2 * size + 1 { expect count_below(odd_numbers, target) == target / 2 }
  }
}
