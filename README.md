# enough
A Stet package that finds the items that occur in at least a given number or weight of sorted lists,
such as the records that match five of eight clues. It advances through the shorter lists, gallops
through the longer ones, and leaps over stretches that can't qualify.

Add this folder to your project with `stet add DIR search/enough`, and then:

```stet
import search/enough { Clue, SortedList }

fn main() {
  red = SortedList.of([1, 2, 3, 5, 8])
  round = SortedList.of([2, 3, 3, 8, 9])
  sweet = SortedList.of([3, 5, 8, 9])
  sold_out = SortedList.of([8])

  clues = [
    Clue.required(red),
    Clue.optional(round),
    Clue.optional(sweet, weight: 2),
    Clue.forbidden(sold_out),
  ]

  for found in enough.find(clues, threshold: 3) {
    Console.print("{found.item} weighs {found.weight}, from lists {found.supporters}")
  }

  if enough.highest_threshold(clues, wanted: 3) is some(threshold) {
    Console.print("for three items, ask for {threshold}")
  }
}
```
```text
3 weighs 4, from lists [0, 1, 2]
5 weighs 3, from lists [0, 2]
for three items, ask for 2
```
demo/main.stet is a longer example.

| Call | What it does |
|-|-|
| `SortedList.of(items)` | Checks the order and drops repeats, or fails with `Unsorted { position }`. It reads the whole list, so keep the result for many searches. Items can be of any ordered type, such as numbers, Text or tuples. |
| `Clue.optional(list, weight = 1)` | A list that adds its weight, a whole number from 0 up, to the items that it has. A clue borrows its list. |
| `Clue.required(list, weight = 1)` | The same, and an item has to be in it. With a weight of 0, it's only a filter. |
| `Clue.forbidden(list)` | A list whose items never qualify. |
| `find(clues, threshold)` | Returns the items whose weight is at least the threshold, in ascending order. Each `Match` has its `item`, its `weight` and its `supporters`, which are the positions in `clues` of all the lists that have it. |
| `Search.new(clues, threshold)` | An iterator over the same matches, for when you only need the first few or can't hold them all. |
| `highest_threshold(clues, wanted)` | Returns the highest threshold that gives at least `wanted` items, or none if there aren't that many. With ties, `find` gives more than `wanted`. |

The last three fail with `WeightOverflow` if the weights add up to more than an Int can hold.

## Speed
bench/main.stet times it on Ints, beside counting in an array that has a slot for every identifier.

| Search | Items in the lists | `find` | Counting |
|-|-:|-:|-:|
| 5 of 8 lists, each 4 times as long as the last | 13 million | 3 ms | 40 ms |
| 5 of 8 lists, four of them short | 32 million | 25 ms | 100 ms |
| 5 of 8 long lists | 16 million | 300 ms | 60 ms |
| 10 of 2,000 short lists | 10 million | 600 ms | 100 ms |

So it pays when lists differ in length or are clustered. Lists of one length that are evenly mixed
leave little to leap over, and if their items are small numbers, an array is faster.

## What's proved and what's tested
Proved, for lists of Int, Text and F64:
- `SortedList.of` accepts exactly the lists that are in order and have no NaN. It keeps one of each
  item, in ascending order, and adds none.
- A gallop through a sorted list stops at the first item that isn't below its target, always ends
  and never panics.

Proved for lists of Int: the check on the weights fails exactly when their sum doesn't fit.

The search itself is only tested: which items qualify, their order and supporters, required and
forbidden lists, and the highest threshold. It's compared with counting every item, on every three
lists of up to three items in every role, and on generated lists. Other tests count its candidates
to show that it leaps. Its indexes and sums are checked at run time.
