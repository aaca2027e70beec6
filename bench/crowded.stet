// Times searches whose matches have hundreds of supporters each, in the module that's named by its
// argument. test/full_size.sh checks the answers.

import enough { Bookmark, Page }
import enough/ids

// In each run of 64 numbers, every list has one.
const staggered_lists = 20_000

fn staggered(list: Int) -> List<Int> { List.filled_by(512, k => 64 * k + (list + k) % 64) }

// Every list has all of these.
const alike_lists = 1000

fn alike() -> List<Int> { List.filled_by(400_000, item => item) }

fn timed<E>(name: Str, work: fn() -> Int fails E) fails E {
  start = Clock.monotonic()
  answer = work()
  Console.print("{name}: {answer} in {(Clock.monotonic() - start).ms()} ms")
}

// Counts the matches that are right, if the page should be 0 to 19. Each of those items is in
// every list that's a multiple of `step` after its first.
fn right_matches(page: Page<Int>, lists: Int, step: Int) -> Int {
  weight = lists.ceil_div(step)
  if page.next != Bookmark.of(weight, 19) { return 0 }

  var right = 0
  for item, found in page.matches {
    supporters = List.filled_by(weight, k => item % step + k * step)
    right += Int(found.item == item and found.weight == weight and found.supporters == supporters)
  }

  right
}

fn time_any_type() {
  lists = List.filled_by(staggered_lists, list => enough.SortedList.of(staggered(list)))
  clues = lists.map(list => enough.Clue.optional(list))
  for threshold in [1, 313, 314] {
    timed("staggered, count at {threshold}", () => enough.count(clues, threshold))
  }

  timed("staggered, find at 1000", () => enough.find(clues, 1000).size)
  timed("staggered, highest", () => enough.highest_threshold(clues, 20) else 0)
  timed("staggered, page", () => right_matches(enough.page(clues, 1, 20), staggered_lists, 64))

  // A thousand copies would take 3 GB.
  only = enough.SortedList.of(alike())
  same = List.filled(alike_lists, enough.Clue.optional(only))
  timed("alike, count", () => enough.count(same, 1))
  timed("alike, highest", () => enough.highest_threshold(same, 20) else 0)
  timed("alike, page", () => right_matches(enough.page(same, 1, 20), alike_lists, 1))
}

fn time_whole_numbers() {
  lists = List.filled_by(staggered_lists, list => ids.SortedList.of(staggered(list)))
  clues = lists.map(list => ids.Clue.optional(list))
  for threshold in [1, 313, 314] {
    timed("staggered, count at {threshold}", () => ids.count(clues, threshold))
  }

  timed("staggered, find at 1000", () => ids.find(clues, 1000).size)
  timed("staggered, highest", () => ids.highest_threshold(clues, 20) else 0)
  timed("staggered, page", () => right_matches(ids.page(clues, 1, 20), staggered_lists, 64))

  copies = List.filled(alike_lists, ids.SortedList.of(alike()))
  same = copies.map(list => ids.Clue.optional(list))
  timed("alike, count", () => ids.count(same, 1))
  timed("alike, highest", () => ids.highest_threshold(same, 20) else 0)
  timed("alike, page", () => right_matches(ids.page(same, 1, 20), alike_lists, 1))
}

fn main() {
  match Env.args().map(arg => arg.utf8_lossy()) {
    ["any_type"] => time_any_type()
    ["whole_numbers"] => time_whole_numbers()
    else => Log.line("usage: crowded any_type | whole_numbers")
  }
}
