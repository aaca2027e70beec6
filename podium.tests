test "the threshold rises to just above the answer, once there are enough weights" {
  var podium = Podium.new(2)
  podium.offer(7)
  expect podium.answer() is none and podium.threshold() == 0
  podium.offer(3)
  expect podium.answer() == 3 and podium.threshold() == 4
  podium.offer(9)
  expect podium.answer() == 7 and podium.threshold() == 8
}

// Part n has one item, which weighs n + 11.
type RisingParts {}

RisingParts is Divided {
  fn count(self) -> Size { 40 }
  fn small_parts(self) -> Size { 8 }
}

RisingParts is Weighable {
  spec fn yield_before(self, part: Int, threshold: Int) -> Int {
    range_list(0, part).count(earlier => earlier + 11 >= threshold)
  }

  fn offer_part(self, part: Int, edit podium: Podium) {
    round_start = [24, 16, 12, 8, 4].first_where(start => start <= part) else 0
    if podium.threshold() != round_start + 11 {
      panic("part {part} starts at {podium.threshold()}")
    }

    podium.offer(part + 11)
  }
}

test "each round of parts starts from the threshold that the earlier ones reached" {
  var podium = Podium.new(1)
  podium.offer(10)
  podium.gather(RisingParts {})
  expect podium.answer() == 50
}
