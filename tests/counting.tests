// Compares the package with counting every item, which shares no code with it.

import enough { Bookmark, Match }
import random
import ../test/helpers/plain { PlainClue, Role }
import ./both { Lists, in_rank_order }

fn count_every_item(plain: [PlainClue], threshold: Int) -> List<Match<Int>> {
  var matches = List<Match<Int>>()
  for item in Set.of(plain.flat_map(clue => clue.items)).keys().sorted() {
    if plain.any(clue => clue.role == :forbidden and clue.items.has(item)) { continue }
    if plain.any(clue => clue.role == :required and not clue.items.has(item)) { continue }

    var weight = 0, supporters = List<Int>()
    for position, clue in plain {
      if clue.items.has(item) {
        weight += clue.weight
        supporters.push(position)
      }
    }

    if weight >= threshold { matches.push(Match { item, weight, supporters }) }
  }

  matches
}

// Tries every threshold, and every number of wanted items, that could make a difference.
fn expect_agreement(plain: [PlainClue]) {
  lists = Lists.of(plain)
  clues = lists.clues(plain)

  var yields = List<Int>()  // How many items each threshold gives.
  for threshold in 0..=plain.sum(clue => clue.weight) + 1 {
    counted = count_every_item(plain, threshold)
    clues.expect_matches(threshold, counted)
    clues.expect_pages(threshold, in_rank_order(counted), sizes: [1, 2, 7, 40])
    yields.push(counted.size)
  }

  for wanted in 1..=yields[0] + 1 {
    clues.expect_highest(wanted, yields.find_last_where(count => count >= wanted))
  }
}

fn subset(bits: Int) -> List<Int> { [0, 1, 2].filter(item => (bits >> item) & 1 == 1) }

test "every three lists of up to three items, in any roles, agree with counting" {
  roles = [each(Role.all), each(Role.all), each(Role.all)]
  weights = each([1, 1, 1], [0, 1, 2], [3, 1, 2], [0, 0, 0])
  for bits in 0..1 << 9 {
    plain = List.filled_by(3, i => {
      PlainClue { items: subset(bits >> (3 * i)), role: roles[i], weight: weights[i] }
    })

    expect_agreement(plain)
  }
}

// Makes a list with repeats, dense runs and wide gaps, of a length that differs a lot from the
// next.
fn uneven_list(edit rng: random.Rng) -> List<Int> {
  var items = List<Int>(), item = rng.below(20) - 10
  for _ in 0..rng.below(1 << rng.below(8)) {
    item += if rng.below(16) == 0 { rng.below(60) } else { rng.below(3) }
    items.push(item)
  }

  items
}

fn uneven_clues(edit rng: random.Rng) -> List<PlainClue> {
  var plain = List<PlainClue>()
  for _ in 0..rng.below(12) {
    role: Role = match rng.below(8) {
      0 => :required
      1 | 2 => :forbidden
      else => :optional
    }

    plain.push(PlainClue { items: uneven_list(edit rng), role, weight: rng.below(5) })
  }

  plain
}

test "uneven lists agree with counting" (seed: u64) {
  var rng = random.new(seed)
  expect_agreement(uneven_clues(edit rng))
}

test "a page after any bookmark agrees with counting" (seed: u64) {
  var rng = random.new(seed)
  plain = uneven_clues(edit rng)
  lists = Lists.of(plain)
  clues = lists.clues(plain)
  threshold = [Int.min_value(), 0, 1, 1, 3, 6][rng.below(6)]
  ranked = in_rank_order(count_every_item(plain, threshold))
  for weight in [0, 1, rng.below(5), rng.below(12), Int.max_value()] {
    for item in [Int.min_value(), rng.below(30) - 10, rng.below(300), Int.max_value()] {
      size = [1, 2, 1 + rng.below(50), Int.max_value()][rng.below(4)]
      clues.expect_page(threshold, ranked, size, Bookmark.of(weight, item))
    }
  }
}

// The pins have repeats and items that don't match, and may be too many to look up at once.
test "pages with any pins agree with counting" (seed: u64) {
  var rng = random.new(seed)
  plain = uneven_clues(edit rng)
  lists = Lists.of(plain)
  clues = lists.clues(plain)
  threshold = [Int.min_value(), 0, 1, 1, 3, 6][rng.below(6)]
  ranked = in_rank_order(count_every_item(plain, threshold))
  span = [10, 100, 1000][rng.below(3)]
  var pins = List.filled_by(rng.below(1 << rng.below(10)), _ => rng.below(span) - 10)
  if rng.below(4) == 0 { pins.extend(ranked.map(found => found.item)) }
  if rng.below(4) == 0 { pins.extend([Int.min_value(), Int.max_value()]) }
  rng.shuffle(edit pins)

  clues.expect_pages(threshold, ranked, sizes: [1, 2, 7, 1 + rng.below(200)], pins)
  for weight in [0, rng.below(12), Int.max_value()] {
    for item in [rng.choice(pins) else 0, pins.last() else 0, rng.below(300)] {
      size = [1, 2, 1 + rng.below(100), Int.max_value()][rng.below(4)]
      clues.expect_page(threshold, ranked, size, Bookmark.of(weight, item), pins)
    }
  }
}

test "hundreds of lists agree with counting" {
  var rng = random.new(each(1, 2, 3)), plain = List<PlainClue>()
  for position in 0..300 {
    // The forbidden lists are short, or they would leave nothing to find.
    plain.push(
      if position % 10 == 0 {
        PlainClue { items: [rng.below(100), 100 + rng.below(100)], role: :forbidden, weight: 0 }
      } else {
        PlainClue { items: uneven_list(edit rng), role: :optional, weight: Int(position % 4 == 0) }
      }
    )
  }

  expect_agreement(plain)
}
