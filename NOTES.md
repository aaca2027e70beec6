# Notes

## Open questions about the spec
- Does a required list count toward the threshold? Here it does, like any other list that has the
  item. Give it a weight of 0 to make it only a filter.
- May weights be negative or fractional? Here they're whole numbers from 0 up, so that a sum never
  depends on rounding, and being in one more list never hurts an item.
- May the main module's interface change? Here it hasn't, so the fastest search of whole numbers is a
  second module, `ids`, which a caller has to choose. Giving every caller that speed would take a new
  trait on the item type, no `SortedList.items` field, and matches that don't each own a List.
- Does even a short stretch have to be leapt over? Here the main module may read about 500 items of
  a list before it leaps. Among hundreds of lists or more, that can grow to about 130,000, since a
  leap has to move every list. `ids` leaps by blocks of 32,768 numbers, and may scan one that enough
  lists have items in. Leaping over every stretch would slow down searches of lists that overlap.

## Rules that must always hold
1. I get exactly the items that counting every item would give, in ascending order, each once.
2. An item's supporting lists are all the lists that have it, and its weight is theirs added up.
3. An item that's repeated within one list counts once.
4. I never get an item that's in a forbidden list, or one that's missing from a required list.
5. The highest threshold gives me enough items, and the next one up doesn't.
6. A stretch that can't qualify is leapt over, and not read item by item.
7. A list that isn't sorted is refused, and never gives me a wrong answer.
8. I get the same answers from either module, and on any number of cores.
9. A search's work keeps in step with its items and lists, however many lists there are.

## Other rules
- With a threshold of 0 or less, every item of an optional or a required list has enough weight. An
  item that's in no list is never found.
- A list whose weight is 0 is still named among an item's supporters.
- A list that's given in two clues counts twice.
- An item that is or holds a NaN is refused as `Unsorted`.
- Wanting fewer than one item is a caller's mistake, as is a negative weight, and each panics.
  `Wanted.of` and `Weight.of` check a number that comes from outside.
- A `Search` works a little ahead of the matches that it has given, and only on one core. In `ids`,
  that's to the end of a block.
