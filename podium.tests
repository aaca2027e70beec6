test "the threshold rises to just above the answer, once there are enough weights" {
  var podium = Podium.new(2)
  podium.offer(7)
  expect podium.answer() is none and podium.threshold() == 0
  podium.offer(3)
  expect podium.answer() == 3 and podium.threshold() == 4
  podium.offer(9)
  expect podium.answer() == 7 and podium.threshold() == 8
}

test "each round of parts starts from the threshold that the earlier ones reached" {
  var podium = Podium.new(1)
  podium.offer(10)

  // Each part offers the least weight that it's asked for, so each round adds one. There are four
  // rounds, of 4, 4, 8 and 16 parts.
  podium.gather(32, (_, edit own) => own.offer(own.threshold()))
  expect podium.answer() == 14
}
