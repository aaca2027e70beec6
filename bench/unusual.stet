// Times searches that are unlike the search feature's, so that tuning for it doesn't harm them.

import enough { Clue, Search, SortedList }
import random
import enough/ids

fn time<E>(name: Str, work: fn() -> Int fails E) fails E {
  start = Clock.monotonic()
  var calls = 0, answer = 0
  while Clock.monotonic() - start < 300ms {
    for _ in 0..=calls { answer = work() }
    calls += calls + 1
  }

  micros = F64((Clock.monotonic() - start).micros()) / F64(calls)
  Console.print("  {name}: {answer} in {micros.to_fixed(2)} us")
}

fn time_any<T: Ordered + Copy + Owned>(workload: Str, items: [List<T>], threshold: Int) {
  Console.print(workload)
  lists = items.map(list => SortedList.of(list))
  clues = lists.map(list => Clue.optional(list))
  time("find", () => enough.find(clues, threshold).size)
  time("first", () => Int(Search.new(clues, threshold).first() is not none))
  time("highest", () => enough.highest_threshold(clues, 3) else -1)
}

fn time_both(workload: Str, items: [List<Int>], threshold: Int) {
  time_any(workload, items, threshold)
  lists = items.map(list => ids.SortedList.of(list))
  clues = lists.map(list => ids.Clue.optional(list))
  time("ids.find", () => ids.find(clues, threshold).size)
  time("ids first", () => Int(ids.Search.new(clues, threshold).first() is not none))
  time("ids highest", () => ids.highest_threshold(clues, 3) else -1)
}

fn random_lists(count: Size, size: Size, universe: Int) -> List<List<Int>> {
  var rng = random.new(1)
  List.filled_by(count, _ => List.filled_by(size, _ => rng.below(universe)).sorted())
}

// One long list supplies all the candidates, and thousands of tiny ones have to be asked.
fn time_crowd(workload: Str, is_forbidden: Bool) {
  Console.print(workload)
  items = random_lists(1, 500_000, 2_000_000) + random_lists(5000, 5, 2_000_000)
  lists = items.map(list => SortedList.of(list))
  var clues =
    lists.map(list => if is_forbidden { Clue.forbidden(list) } else { Clue.optional(list, 0) })
  clues[0] = Clue.optional(lists[0])
  time("find", () => enough.find(clues, 1).size)

  ids_lists = items.map(list => ids.SortedList.of(list))
  var ids_clues = ids_lists.map(list => if is_forbidden {
    ids.Clue.forbidden(list)
  } else {
    ids.Clue.optional(list, 0)
  })

  ids_clues[0] = ids.Clue.optional(ids_lists[0])
  time("ids.find", () => ids.find(ids_clues, 1).size)
}

fn main() {
  time_both("2 of 3 tiny lists", random_lists(3, 5, 10), 2)
  time_both("5 of 8 tiny lists", random_lists(8, 6, 10), 5)
  time_both("1 of 2,000 lists", random_lists(2000, 500, 20_000_000), 1)
  time_both("2 of 20,000 lists of 5", random_lists(20_000, 5, 1_000_000), 2)
  time_both("2 of 9 dense lists", random_lists(9, 200_000, 2_000_000), 2)
  time_both("2 of 2 dense lists", random_lists(2, 200_000, 2_000_000), 2)
  time_crowd("a long list and 5,000 that weigh nothing", is_forbidden: false)
  time_crowd("a long list and 5,000 that are forbidden", is_forbidden: true)

  close = random_lists(8, 100_000, 1_000_000)
  time_both("3 of 8, widely scattered", close.map(list => list.map(item => item << 30)), 3)
  texts = close.map(list => list.map(item => "record {item.zero_pad(20)}"))
  time_any("3 of 8, of Texts", texts, 3)
}
