// Times the package on large lists, beside counting every item, and checks that the two agree.

import enough { Clue, SortedList, find, highest_threshold }
import random
import enough/ids

const universe = 20_000_000

data Disagreement { workload: Text }

// Returns about this many identifiers, spread at random over the universe.
fn random_list(edit rng: random.Rng, size: Int) -> SortedList<Int> {
  var items = List<Int>(), item = rng.below(universe / size)
  while item < universe {
    items.push(item)
    item += 1 + rng.below(2 * universe / size - 1)
  }

  SortedList.of(items)
}

// This is the fastest way to count, and only works because the identifiers are small numbers.
fn count_every_item(lists: [SortedList<Int>], threshold: Int) -> List<Int> {
  var counts = List.filled(universe, u16(0)), items = List<Int>()
  for list in lists {
    for item in list.items { counts[item] += 1 }
  }

  for item, count in counts {
    if count >= threshold { items.push(item) }
  }

  items
}

fn measure(workload: Str, sizes: [Int], threshold: Int) {
  var rng = random.new(1)
  lists = sizes.map(size => random_list(edit rng, size))
  clues = lists.map(list => Clue.optional(list))
  packed = lists.map(list => ids.SortedList.of(list.items))
  packed_clues = packed.map(list => ids.Clue.optional(list))

  packed_start = Clock.monotonic()
  packed_matches = ids.find(packed_clues, threshold)
  start = Clock.monotonic()
  matches = find(clues, threshold)
  found_at = Clock.monotonic()
  highest = highest_threshold(clues, 100) else fail Disagreement { workload }
  highest_at = Clock.monotonic()
  counted = count_every_item(lists, threshold)
  counted_at = Clock.monotonic()

  if matches.map(found => found.item) != counted
      or packed_matches.in_order().map(found => found.item) != counted
      or count_every_item(lists, highest).size < 100
      or count_every_item(lists, highest + 1).size >= 100 {
    fail Disagreement { workload }
  }

  Console.print("{workload}: {sizes.sum().with_commas()} items, {matches.size} matches")
  Console.print("  find {found_at - start}, counting {counted_at - highest_at}")
  Console.print("  ids.find {start - packed_start}")
  Console.print("  highest threshold for 100 items is {highest}, in {highest_at - found_at}")
}

fn main() {
  measure("5 of 8, four short", [1000, 2000, 5000, 10_000] + List.filled(4, 8_000_000), 5)
  measure("5 of 8, each 4 times the last", List.filled_by(8, i => 600 << (2 * i)), 5)
  measure("5 of 8, all long", List.filled(8, 2_000_000), 5)
  measure("2 of 8, all long", List.filled(8, 2_000_000), 2)
  measure("10 of 2,000, all short", List.filled(2000, 5000), 10)
}
