#!/bin/sh
# Releases a program that searches floats and records. A `must` line in a public module, or a
# `proved require` on a `pub` function, would make its release prove the package's claims again, for
# types that they aren't proved for.
set -eu

package=$(pwd)
folder=$(mktemp -d)
trap 'rm -r "$folder"' EXIT

stet new "$folder/app" tool empty
cd "$folder/app"
rm -f src/main.tests
cat > src/main.stet << 'END'
import search/enough { Bookmark, Clue, Search, SortedList }
import search/enough/ids

data Version { major: Int, name: Text }
Version is Ordered

fn summary<T: Ordered + Copy + Owned>(take items: List<T>) -> List<Int> {
  list = SortedList.of(items)
  clues = [Clue.optional(list), Clue.required(list)]
  highest = enough.highest_threshold(clues, 1) else 0
  first = enough.page(clues, 2, size: 1).matches[0]
  rest = enough.page(clues, 2, size: 9, after: Bookmark.of(first.weight, first.item))
  pinned = enough.page(clues, 2, size: 1, pins: list.items.reversed()).matches[0]
  sizes = [enough.find(clues, 2).size, Search.new(clues, 2).count(), enough.count(clues, 2)]
  sizes + [highest, rest.matches.size, list.items.find(pinned.item) else -1]
}

fn packed_summary(items: [Int]) -> List<Int> {
  list = ids.SortedList.of(items)
  clues = [ids.Clue.optional(list), ids.Clue.required(list)]
  highest = ids.highest_threshold(clues, 1) else 0
  rest = ids.page(clues, 2, size: 9, after: ids.Bookmark.of(2, 1))
  pinned = ids.page(clues, 2, size: 1, pins: [3, 1]).matches[0]
  sizes = [ids.find(clues, 2).in_order().count(), ids.Search.new(clues, 2).count()]
  sizes + [ids.count(clues, 2), highest, rest.matches.size, pinned.item]
}

fn main() {
  floats = summary<F64>([0.5, 1.5, 2.5])
  pairs = summary<(Int, F64)>([(1, 0.5)])
  records = summary<Version>([Version { major: 1, name: "first" }])
  Console.print("{floats} {pairs} {records} {packed_summary([1, 2, 3, 4])}")
}
END

stet add "$package" search/enough
stet release
test "$(out/main)" = \
  '[3, 3, 3, 2, 2, 2] [1, 1, 1, 2, 0, 0] [1, 1, 1, 2, 0, 0] [4, 4, 4, 2, 3, 3]'
