// Compares the package with counting every item, on lists that are long enough to need many steps.

import enough { Bookmark, Match }
import random
import ../test/helpers/plain { PlainClue, Role }
import ./both { Lists, in_rank_order }

// Returns every item that qualifies at a threshold of 0. The lists mustn't have repeats.
fn count_every_item(plain: [PlainClue]) -> List<Match<Int>> {
  var holders = Map<Int, List<Int>>(), matches = List<Match<Int>>()
  for position, clue in plain {
    for item in clue.items { holders.get_or_insert(item, []).push(position) }
  }

  required = plain.count(clue => clue.role == :required)
  for item, supporters in take holders {
    if supporters.any(position => plain[position].role == :forbidden) { continue }
    if supporters.count(position => plain[position].role == :required) < required { continue }
    weight = supporters.sum(position => plain[position].weight)
    matches.push(Match { item, weight, supporters })
  }

  matches.sort_by_int(found => found.item)
  matches
}

// Tries several numbers of wanted items, and the thresholds that are just enough for them. Then
// it tries pages near the top, in the middle and at the end, and one with pins from all over.
fn expect_agreement(plain: [PlainClue]) {
  lists = Lists.of(plain)
  clues = lists.clues(plain)

  counted = count_every_item(plain)
  var weights = counted.map(found => Int(found.weight))
  weights.sort_by_int(weight => -weight)
  for wanted in [1, 100, weights.size / 8 + 1, weights.size + 1] {
    highest: Int? = weights.get(wanted - 1)
    threshold = highest else 0
    clues.expect_highest(wanted, highest)
    clues.expect_matches(threshold, counted.filter(found => found.weight >= threshold))
  }

  ranked = in_rank_order(counted)
  clues.expect_page(0, ranked, size: 20, after: none)
  for (at, size) in [(19, ranked.size / 8 + 1), (ranked.size / 2, 20), (ranked.size - 21, 20)] {
    if ranked.get(at) is some(last) {
      clues.expect_page(0, ranked, size, Bookmark.of(last.weight, last.item))
    }
  }

  pins = List.filled_by(6, i => ranked.get(ranked.size * (5 - i) / 6)?.item else i)
  clues.expect_page(0, ranked, size: 20, after: none, pins)
}

// Makes a list of about this size, from -span up to span, that's either even or in stretches.
fn random_list(edit rng: random.Rng, span: Int, size: Int) -> List<Int> {
  stretch = if rng.below(2) == 0 { size } else { 1 + rng.below(size) }
  gap = max(1, if stretch == size { 4 * span / size } else { span / size / 2 })
  var items = List<Int>(), item = rng.below(2 * span / size) - span
  while item < span {
    items.push(item)
    item += 1 + rng.below(gap)
    if items.size % stretch == 0 { item += rng.below(4 * span * stretch / size) }
  }

  items
}

fn random_clues(edit rng: random.Rng, count: Int, span: Int, longest: Int) -> List<PlainClue> {
  heaviest = [1, 10, 1000, Int.max_value() / count - 1][rng.below(4)]
  unevenness = 1 + rng.below(8)
  List.filled_by(count, _ => {
    role: Role = match rng.below(max(count, 4) * 2) {
      0 => :required
      1 | 2 => :forbidden
      else => :optional
    }

    items = random_list(edit rng, span, 1 + (longest >> rng.below(unevenness)))
    PlainClue { items, role, weight: if heaviest == 1 { 1 } else { rng.below(heaviest + 1) } }
  })
}

test "a few long lists agree with counting" (seed: u64) {
  set_time_limit(120s)
  var rng = random.new(seed)
  count = 1 + rng.below(12)
  expect_agreement(random_clues(edit rng, count, span: 100_000, longest: 12_000))
}

test "many lists agree with counting" (seed: u64) {
  set_time_limit(120s)
  var rng = random.new(seed)
  count = 30 + rng.below(270)
  expect_agreement(random_clues(edit rng, count, span: 1000, longest: 500))
}

test "widely scattered items agree with counting" (seed: u64) {
  set_time_limit(120s)
  var rng = random.new(seed)
  (count, span) = (1 + rng.below(12), 1 << (20 + rng.below(20)))
  expect_agreement(random_clues(edit rng, count, span, longest: 1000))
}

test "a long list among a crowd of tiny ones agrees with counting" {
  set_time_limit(120s)
  var rng = random.new(1)
  var plain = List.filled_by(300, i => PlainClue {
    items: random_list(edit rng, span: 20_000, size: 8),
    role: if i % 3 == 0 { :forbidden } else { :optional },
    weight: i % 2,
  })

  items = random_list(edit rng, span: 20_000, size: each(600, 6000))
  plain.insert(150, PlainClue { items, role: each(:optional, :required), weight: 1000 })
  expect_agreement(plain)
}

// The windows grow deep while one list is alone, and have to shrink when the others begin.
test "a list that's joined by hundreds of others agrees with counting" {
  set_time_limit(120s)
  var plain = List.filled_by(400, i => {
    PlainClue { items: List.filled_by(400, k => i % 7 + 3 * k), role: :optional, weight: 1 }
  })

  plain[0].items = List.filled_by(10_000, k => k - 9000)
  expect_agreement(plain)
}

// A window over all of these is too deep, and one at half that depth ends inside the first.
test "thousands of lists that follow one another agree with counting" {
  set_time_limit(120s)
  var plain = List.filled_by(2000, i => {
    role: Role = if i % 50 == 0 { :forbidden } else { :optional }
    PlainClue { items: List.filled_by(100, k => 70 * i + k), role, weight: i % 3 }
  })

  items = List.filled_by(70_000, k => 2 * k)
  if each(false, true) { plain.push(PlainClue { items, role: :required, weight: 1 }) }
  expect_agreement(plain)
}

test "full blocks at both ends of Int's range agree with counting" {
  set_time_limit(120s)
  var plain = List.filled_by(each(3, 9), i => {
    offsets = List.filled_by(33_000 / (1 + i * i * i), k => k * (1 + i * i * i))
    lowest = offsets.map(offset => Int.min_value() + offset)
    highest = offsets.reversed().map(offset => Int.max_value() - offset)
    PlainClue { items: lowest + highest, role: :optional, weight: 1 }
  })

  plain[1].weight = Int.max_value() - (plain.size - 1)
  expect_agreement(plain)
}

test "long lists of Texts give the matches that their numbers do" {
  var rng = random.new(1)
  plain = List.filled_by(5, i => {
    items = random_list(edit rng, span: 5000, size: 1000 + 1000 * i).map(item => item + 5000)
    PlainClue { items, role: :optional, weight: 1 }
  })

  lists = plain.map(clue => enough.SortedList.of(clue.items.map(item => item.zero_pad(5))))
  expected = count_every_item(plain).filter(found => found.weight >= 3).map(found => {
    Match { item: found.item.zero_pad(5), weight: found.weight, supporters: found.supporters }
  })

  expect enough.find(lists.map(list => enough.Clue.optional(list)), 3) == expected
}
