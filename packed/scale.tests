import random

fn scale_of(weights: [Weight], need: Weight, has_required: Bool) -> Scale {
  Scale.new(weights.map(weight => Term { list: (), weight, position: 0 }), need, has_required)
}

test "a tally never rules out an item that has enough weight" (seed: u64, has_required: Bool) {
  var rng = random.new(seed)
  count = 1 + rng.below([8, 12, 400][rng.below(3)])
  heaviest = [1, 10, 1000, Int.max_value() / count - 1][rng.below(4)]
  weights = List<Weight>.filled_by(count, _ => rng.below(heaviest + 1))
  need = rng.below(weights.sum(weight => Int(weight)) + 1)
  scale = scale_of(weights, need, has_required)
  sieve = scale.sieve

  for percent in 0..=100 {
    var tally: u8 = 0, weight = 0, is_listed = has_required
    for index in 0..count {
      if rng.below(100) >= percent { continue }
      tally = tally.saturating_add(scale.mark(index, weights[index]))
      weight += weights[index]
      is_listed = true
    }

    qualifies = is_listed and weight >= need
    expect sieve.passes(tally) == (scale.worth[tally] >= need)
    if qualifies or scale.is_exact { expect sieve.passes(tally) == qualifies }
  }
}

test "an item that's in no list is ruled out, and one whose lists weigh nothing isn't" {
  count = each(1, 8, 9)
  scale = scale_of(List<Weight>.filled(count, 0), 0, has_required: false)
  expect not scale.sieve.passes(0)
  for index in 0..count { expect scale.sieve.passes(scale.mark(index, 0)) }
}
