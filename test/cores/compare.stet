// Compares both modules with counting every item, on lists that are long enough to be divided among
// the cores. test/cores.sh runs it on different numbers of them.

import enough { Bookmark, Match, Page }
import random
import enough/ids
import ../helpers/plain {
  PlainClue, Role, any_type_clues, any_type_lists, packed_clues, packed_lists,
}

// Where the items lie, and how many numbers they're spread over.
table Range   | first: Int                  | span: Int {
  around_zero | -500_000                    | 1_000_000
  lowest      | Int.min_value()             | 1_000_000
  highest     | Int.max_value() - 1_000_000 | 1_000_000
  far_apart   | -(1 << 61)                  | 1 << 62
}

// The heaviest add up to nearly the greatest Int.
type Weights = equal | small | over_a_byte | heaviest

data Disagreement { call: Text, load: Text }

fn random_clues(
  edit rng: random.Rng,
  range: Range,
  weights: Weights,
  count: Int,
) -> List<PlainClue> {
  // The lists draw from the same items, so that they overlap even when those are far apart.
  var pool = List.filled_by(40_000, _ => range.first + rng.below(range.span))
  pool.extend([range.first, range.first + range.span])
  pool.sort()

  List.filled_by(count, position => {
    role: Role = match position {
      1 if rng.below(2) == 0 => :required
      2 if rng.below(2) == 0 => :forbidden
      else => :optional
    }

    weight = match weights {
      :equal => 1
      :small => rng.below(4)
      :over_a_byte => rng.below(100_000)
      :heaviest => Int.max_value() / count - rng.below(1 << rng.below(55))
    }

    // Some of the lists are crowded enough to be packed as bitmaps, and some aren't.
    percent = if position < 2 { 80 } else { 60 >> rng.below(5) }
    PlainClue { items: pool.filter(_ => rng.below(100) < percent), role, weight }
  })
}

// Returns every item that qualifies at a threshold of 0.
fn count_every_item(plain: [PlainClue]) -> List<Match<Int>> {
  var holders = Map<Int, List<Int>>(), matches = List<Match<Int>>()
  for position, clue in plain {
    for item in clue.items { holders.get_or_insert(item, []).push_unique(position) }
  }

  required = plain.count(clue => clue.role == :required)
  for item, supporters in take holders {
    if supporters.any(position => plain[position].role == :forbidden) { continue }
    if supporters.count(position => plain[position].role == :required) < required { continue }
    weight = supporters.sum(position => plain[position].weight)
    matches.push(Match { item, weight, supporters })
  }

  matches.sort_by(found => found.item)
  matches
}

// The bookmark of the page that ends just before this match, if there's such a page and such a
// match.
fn bookmark_before(ranked: [Match<Int>], index: Int) -> Bookmark<Int>? {
  if not 0 < index < ranked.size { return none }
  Bookmark.of(ranked[index - 1].weight, ranked[index - 1].item)
}

// Returns how many matches were compared.
fn compare(plain: [PlainClue], load: Str) -> Int {
  (sorted, packed) = (any_type_lists(plain), packed_lists(plain))
  (clues, ids_clues) = (any_type_clues(plain, sorted), packed_clues(plain, packed))

  counted = count_every_item(plain)
  weights = counted.map(found => Int(found.weight)).sorted().reversed()
  var compared = 0
  for wanted in [1, 100, weights.size / 2, weights.size, weights.size + 1] {
    highest: Int? = weights.get(wanted - 1)
    threshold = highest else 0
    expected = counted.filter(found => found.weight >= threshold)
    unpacked = ids.find(ids_clues, threshold).in_order().map(found => {
      Match { item: found.item, weight: found.weight, supporters: found.supporters }
    })

    for (call, agrees) in [
      ("enough.find", enough.find(clues, threshold) == expected),
      ("ids.find", unpacked == expected),
      ("enough.count", enough.count(clues, threshold) == expected.size),
      ("ids.count", ids.count(ids_clues, threshold) == expected.size),
      ("enough.highest_threshold", enough.highest_threshold(clues, wanted) == highest),
      ("ids.highest_threshold", ids.highest_threshold(ids_clues, wanted) == highest),
    ] {
      if not agrees { fail Disagreement { call, load: "{load}, {wanted} wanted" } }
    }

    compared += expected.size
  }

  ranked = counted.sorted_by(found => (-found.weight, found.item))
  for (start, size) in [(0, 20), (0, 5000), (ranked.size / 2, 20), (ranked.size / 3, ranked.size)] {
    after = bookmark_before(ranked, start)
    matches = ranked[start..].first_items(size).list()
    expected = Page { matches, next: bookmark_before(ranked, start + size) }
    for (call, page) in [
      ("enough.page", enough.page(clues, 0, size, after)),
      ("ids.page", ids.page(ids_clues, 0, size, after)),
    ] {
      if page != expected {
        fail Disagreement { call, load: "{load}, {size} from {start}" }
      }
    }

    compared += matches.size
  }

  // The pins are from all through the ranks, with the lightest first.
  pinned = ranked.chunks(ranked.size / 100 + 1).map(chunk => chunk[0]).reversed()
  pins = pinned.map(found => found.item)
  all = pinned + ranked.filter(found => not pins.has(found.item))
  expected = Page { matches: all.first_items(120).list(), next: bookmark_before(all, 120) }
  for (call, page) in [
    ("enough.page", enough.page(clues, 0, size: 120, pins: pins)),
    ("ids.page", ids.page(ids_clues, 0, size: 120, pins: pins)),
  ] {
    if page != expected { fail Disagreement { call, load: "{load}, with pins" } }
  }

  compared + expected.matches.size
}

fn main() {
  var rng = random.new(8), compared = 0
  for range in Range.all {
    for weights in Weights.all {
      // Up to eight optional lists are tallied in one way, and more in another.
      for count in [3, 8, 11, 40] {
        plain = random_clues(edit rng, range, weights, count)
        compared += compare(plain, "{count} lists, {range.name}, {weights.name}")
      }
    }
  }

  Console.print("{compared.with_commas()} matches agree with counting")
}
