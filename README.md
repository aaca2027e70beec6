# enough
This Stet package finds the items that occur in at least a given number or weight of sorted lists,
such as the records that match five of eight clues. It advances through the shorter lists, gallops
through the longer ones, and leaps over stretches that can't qualify. It can also give the best
matches first, [a page at a time](#pages), with a few [pinned](#pins) to the top.

## Choosing a module
The package has two modules, which have the same calls and give the same answers.
- **Use `enough/ids` if your items are record numbers,** or other Ints that lie close together. It
  packs its lists into blocks of bits. On a search feature's load, that makes it about ten times as
  fast, in a seventh of the memory.
- **Use the main module, `enough`, for items of any other ordered type,** such as Text, floats or
  tuples. It's also the faster one for Ints that are scattered far apart, as hashes are. Those work
  in `ids`, but have nothing to pack.

## Searching
Add this folder to your project with `stet add DIR search/enough`. Then put this in src/main.stet,
and run it with `stet run`.

```stet
import search/enough/ids { Clue, SortedList }

fn main() {
  red = SortedList.of([1, 2, 3, 5, 8])
  round = SortedList.of([2, 3, 3, 8, 9])
  sweet = SortedList.of([3, 5, 8, 9])
  sold_out = SortedList.of([8])

  clues = [
    Clue.required(red),
    Clue.optional(round),
    Clue.optional(sweet, weight: 2),
    Clue.forbidden(sold_out),
  ]

  for found in ids.find(clues, threshold: 3).in_order() {
    Console.print("{found.item} weighs {found.weight}, from lists {found.supporters}")
  }

  if ids.highest_threshold(clues, wanted: 3) is some(threshold) {
    Console.print("for three items, ask for {threshold}")
  }
}
```
```text
3 weighs 4, from lists [0, 1, 2]
5 weighs 3, from lists [0, 2]
for three items, ask for 2
```

The main module is used in the same way, except that its `find` returns a List.

```stet
import search/enough { Clue, SortedList }

fn main() {
  ripe = SortedList<Text>.of(["fig", "pear", "plum"])
  local = SortedList<Text>.of(["apple", "pear", "plum"])
  for found in enough.find([Clue.optional(ripe), Clue.optional(local)], threshold: 2) {
    Console.print("{found.item} is in lists {found.supporters}")
  }
}
```
```text
pear is in lists [0, 1]
plum is in lists [0, 1]
```
For a longer example, run `stet run demo/main.stet` in this folder.

Both modules have these calls.

| Call | What it does |
|-|-|
| `SortedList.of(items)` | It checks the order and drops repeats. It fails with `Unsorted { position }` if an item is out of order, or is or holds a NaN. It reads the whole list, so keep the result for many searches. |
| `Clue.optional(list, weight = 1)` | The list adds its weight, a whole number from 0 up, to the items that it has. A clue borrows its list. |
| `Clue.required(list, weight = 1)` | The list adds its weight, and an item has to be in it. With a weight of 0, it's only a filter. |
| `Clue.forbidden(list)` | The list's items never qualify. |
| `find(clues, threshold)` | It returns the items whose weight is at least the threshold, in ascending order. Each match has its `item`, its `weight` and its `supporters`, which are the positions in `clues` of all the lists that have it. |
| `Search.new(clues, threshold)` | It makes an iterator over the same matches, for when you only need the first few or can't hold them all. |
| `highest_threshold(clues, wanted)` | It returns the highest threshold that gives at least `wanted` items, or none if there aren't that many. With ties, `find` gives more than `wanted`. |
| `page(clues, threshold, size, after = none, pins = [])` | It returns a `Page` of the same matches, the best first, after any that are pinned. That has its `matches`, and `next`, a bookmark for the page after it. |
| `count(clues, threshold)` | It returns how many matches there are, without holding them. |
| `Bookmark.of(weight, item)` | It makes a bookmark from its parts, or fails with `NotANumber` if the item is or holds a NaN. |

The calls that take `clues` fail with `WeightOverflow` if the weights add up to more than an Int can
hold.

### What differs in `ids`
- **Import `Weight`, `Wanted`, `WeightOverflow`, `Unsorted` and `NotANumber` from the main module,**
  if you need to name them, as the example of pages does. `ids` doesn't have those names.
- Its `Match`, `Page` and `Bookmark` are the main module's, and can be imported from either. Its
  lists and clues don't mix with the main module's.
- `find` returns `Matches` and not a List. That has a `size`, and `in_order()` goes through the
  matches. Each is a `Found`, whose `supporters` is borrowed from the `Matches`.
- A list has a `size`, and `items()` unpacks a copy of its items.

## Pages
A heavier match ranks before a lighter one, and of two that weigh the same, the smaller item does.
A page has exactly `size` matches, even if that cuts a tie, unless no more are left. If more follow,
`next` is its last match's `weight` and `item`, and otherwise it's none.

```stet
import search/enough { Weight }
import search/enough/ids { Bookmark, Clue, SortedList }

fn main() {
  red = SortedList.of([1, 2, 3, 5, 8])
  round = SortedList.of([2, 3, 3, 8, 9])
  sweet = SortedList.of([3, 5, 8, 9])
  clues = [Clue.optional(red), Clue.optional(round), Clue.optional(sweet, weight: 2)]

  first = ids.page(clues, threshold: 1, size: 3)
  Console.print("{first.matches.map(found => found.item)} of {ids.count(clues, threshold: 1)}")
  if first.next is some(next) { Console.print("next: ?weight={next.weight}&item={next.item}") }

  // Later, perhaps in another run, the link brings back a 3 and a 5.
  weight = Weight.of(3) else return
  second = ids.page(clues, threshold: 1, size: 3, after: Bookmark.of(weight, 5))
  Console.print("{second.matches.map(found => found.item)}, more: {second.next is not none}")
}
```
```text
[3, 8, 5] of 6
next: ?weight=3&item=5
[9, 2, 1], more: false
```

A bookmark borrows no list, and needn't name a match. The page has what ranks strictly after it
under the clues that you give now, so the lists may change between pages. A size is at least 1, and
can be as large as any Int. Check numbers from outside with `Wanted.of` for a size, and `Weight.of`
for a bookmark's weight.

## Pins
To show a few items first, such as an editor's picks, give them as `pins`, with every page. The
results begin with those, in the order given, and the other matches follow in rank order.

```stet
import search/enough/ids { Clue, SortedList }

fn main() {
  red = SortedList.of([1, 2, 3, 5, 8])
  round = SortedList.of([2, 3, 3, 8, 9])
  sweet = SortedList.of([3, 5, 8, 9])
  clues = [Clue.optional(red), Clue.optional(round), Clue.optional(sweet, weight: 2)]
  picks = [2, 9]

  first = ids.page(clues, threshold: 1, size: 3, pins: picks)
  for found in first.matches { Console.print("{found.item} weighs {found.weight}") }

  second = ids.page(clues, threshold: 1, size: 3, after: first.next, pins: picks)
  Console.print("then {second.matches.map(found => found.item)}")
}
```
```text
2 weighs 2
9 weighs 3
3 weighs 4
then [8, 5, 1]
```

- A pinned item has its own weight and supporters, and doesn't come again at its usual rank. One
  that's pinned twice takes its first place.
- Pinned items count toward a page's size, and those that don't fit go on to the next page.
- **A pin that isn't a match is passed over, and you aren't told.** So pinning never shows an item
  that's too light, in a forbidden list, missing from a required one or in no list, and `count` is
  still the total. A pin that is or holds a NaN is in no list, so it's passed over too.
- If a bookmark's item is pinned, the page goes on from just after that pin, whatever the bookmark's
  weight. Any other bookmark lies past all the pins.
- **When the pins change, start again from the first page.** A bookmark can't tell what the pins
  used to be, so an old one may skip or repeat matches. If its item has been unpinned, it can even
  give an empty last page while matches are still unseen.

## Limits and times
### What a page has to read
A page leaps over what's too light for it, over the rest of a tie once it's full, and over what's
before the bookmark in a tie that goes on past the page. It also leaps over a list that's too heavy
for it. Once nothing can beat it, it stops within about twice as far as it had read, however long
the lists are. Near their start, it may read on for some thousands of items, or in `ids` for
hundreds of blocks.

A page may still have to read items that it doesn't show:
- **Light lists that could add up.** If some lists together could outweigh the page's last match, it
  searches them at that weight, as `find` would. So if heavy lists don't fill a page, it may read
  all of two light ones, only to learn that they share no item.
- **Light items before the heavy ones.** It looks at heavy lists first, wherever they lie, if each
  outweighs all the lighter lists together. It does the same for short lists, if together they're 64
  times shorter than each of the others, and their matches outweigh all of those together.
  Otherwise its threshold only rises with the matches that it finds, in ascending order, so it may
  read the light items that come first. `highest_threshold` always works that way.
- **Items that are too heavy,** where only several lists together make them so.

A page ranks its matches by weight alone, and then searches again for the supporters of its own.
That takes microseconds among a few lists, and about 7 ms among 20,000. So a page's memory grows
with its own supporters, and not with those of all that qualify, and a count's grows with neither.

### Many pins
A few dozen pins add little to a page's time, even if they fill it. There can be any number, but
each page sorts them all, which takes up to 7 s for 10 million. Besides its own matches, a page may
hold the supporters of as many more pinned ones, or of 64 if it's smaller.

### Memory in `ids`
With up to eight optional lists, `find`'s result takes 4 bytes for each match. With more, it takes
28 bytes for each match and 8 for each supporter, so a ninth list can take 17 million matches from
100 MB to 950 MB. A `Search` holds at most about 40 KB of supporters for each list.

### Times
A long `find`, `highest_threshold`, `page` or `count` uses several cores. These times are from four,
with AVX-512.

bench/feature/ has a search feature's load: 1,000 searches of 2,000 lists, which hold 59 million
items from 20 million records. The caller reads all 28 million matches.

| Module | Making the lists | 1,000 searches | On one core | Peak memory |
|-|-:|-:|-:|-:|
| `enough/ids` | 0.12 s | 0.38 s | 0.88 s | 110 MB |
| `enough` | 0.04 s | 3.5 s | 14 s | 830 MB |

With only AVX2, the searches through `ids` take about half as long again.

The same programs time a page of 20 for each of those searches, at a threshold of 1. They compare
that with finding the highest threshold for 20 and then its matches, which fetches 725,954 in all.
The pages with 36 pins have room for those as well as the usual 20. The counts are at each search's
own threshold.

| Module | Cores | First pages | Highest threshold, then `find` | Second pages | With 36 pins | Counts |
|-|-:|-:|-:|-:|-:|-:|
| `enough/ids` | 4 | 0.37 s | 0.52 s | 0.28 s | 0.45 s | 0.15 s |
| `enough/ids` | 1 | 0.69 s | 1.2 s | 0.55 s | 0.96 s | 0.51 s |
| `enough` | 4 | 3.2 s | 5.7 s | 2.3 s | 3.3 s | 1.5 s |
| `enough` | 1 | 10 s | 20 s | 6.9 s | 9.7 s | 6.1 s |

bench/crowded.stet has lists whose matches have hundreds of supporters each. The memory is what a
call adds to the lists, at a threshold of 1.

| Lists | Module | `count` | `highest_threshold` | A page of 20 | `find` |
|-|-|-:|-:|-:|-:|
| 20,000 staggered, of 512 items | `enough/ids` | 0.02 s, 5 MB | 0.09 s, 5 MB | 0.09 s, 10 MB | 0.4 s, 105 MB |
| | `enough` | 0.2 s, 80 MB | 0.2 s, 70 MB | 0.3 s, 75 MB | 0.2 s, 150 MB |
| 1,000 alike, of 400,000 items | `enough/ids` | 2 ms, 3 MB | 3 ms, 1 MB | 3 ms, 2 MB | |
| | `enough` | 2 s, 20 MB | 0.3 ms, 1 MB | 1 ms, 1 MB | |

bench/main.stet times single searches, beside counting in an array that has a slot for every
identifier.

| Search | Items in the lists | `ids.find` | `enough.find` | Counting |
|-|-:|-:|-:|-:|
| 5 of 8 lists, each 4 times as long as the last | 13 million | 0.3 ms | 1 ms | 50 ms |
| 5 of 8 lists, four of them short | 32 million | 1 ms | 2 ms | 70 ms |
| 5 of 8 long lists | 16 million | 1 ms | 60 ms | 60 ms |
| 2 of 8 long lists | 16 million | 5 ms | 250 ms | 130 ms |
| 10 of 2,000 short lists | 10 million | 40 ms | 130 ms | 110 ms |

bench/unusual.stet times tiny lists, Texts and thousands of lists. A search of a few tiny lists takes
about a microsecond, or up to 5 through `ids`.

## What's proved and what's tested
counting.stet says what counting every item would give, and shares no code with the searches. These
are proved against it, for `ids`, and for the main module with items of Int or Text:
- `find` gives exactly the items that counting gives, in ascending order and each once, with
  counting's weights and supporters. None is in a forbidden list or missing from a required one.
  For `ids`, that includes unpacking them by `in_order()`.
- A `Search` gives the same matches in the same order, and then ends.
- `highest_threshold` returns the highest threshold at which `find` gives enough items, and none
  only if no threshold does.
- A `page` shows `find`'s matches in another order: the pinned ones as given, and then the rest in
  rank order. Whatever the bookmark and pins, it starts just after the bookmark and skips no match.
  It's full unless no more are left. It has a `next` exactly when more follow, and that names its
  last match.
- `count` returns how many matches there are.
- If the clues, threshold and pins stay the same, following the bookmarks reaches a last page,
  whatever the pages' sizes. It gives every match exactly once, in that order, and as many as
  `count` says (test/guards/follow_bookmarks.stet).
- Each call that takes clues fails with `WeightOverflow` exactly when the weights' sum doesn't fit
  in an Int.
- `Bookmark.of` keeps the weight and the item that it's given. For F64, and for a pair of an Int and
  an F64, it's proved to refuse exactly the items that are or hold a NaN.
- `SortedList.of` accepts exactly the lists that are in order and have no NaN. It keeps one of each
  item and adds none, or else `Unsorted` names the first item that's out of place. For the main
  module, this is also proved for F64. In `ids`, a list's `size` counts its items, and `items()`
  gives them back in order.
- No index is out of range, no sum of weights overflows, and every loop ends.

So the two modules give the same answers, however a search is divided among the cores.

The proofs stop here:
- They assume that Stet's standard library is right, and that its parallel loops give a plain loop's
  result. They don't cover running out of memory.
- Sums of the lists' sizes, `count`'s total and one count of an item's supporters are checked at run
  time. They would panic at 2^56 items or more.
- They say nothing about speed, or how much memory a call takes.
- They're checked in this package, and not again in a program that imports it. So `stet add` reports
  about 120 guards and 17 loops as unproved. They're proved for `ids`, Int and Text, but not for
  other types of item.

These are only tested:
- **Searches of other types.** Tests check that floats and tuples give the same answers as Ints, and
  that a pin that's a NaN is passed over.
- **Leaping.** test/leaps.sh counts the work of nine kinds of search on long lists, in both modules,
  and of 60 more whose roles, weights and spacing are drawn. Other tests count candidates, and fail
  if a gallop reads the items on its way. test/pages.sh counts the work of pages on lists of 10
  million items, wherever their heavy lists lie and wherever they're settled, and test/pins.sh that
  of pages with pins.
- **Work among many lists.** test/crowds.sh limits the work for each item and each list, in searches
  of 10,000 lists. test/pins.sh limits it for thousands of pins among as many lists.
- **Memory.** test/overlaps.sh limits what a call holds on one core, among thousands of lists that
  overlap, on two kinds of load and 40 more that are drawn.
- **Real threads and vector instructions.** test/cores.sh compares both modules with counting on 1,
  2, 3 and 8 cores, with negative items, both ends of Int's range, and weights that nearly overflow.
  test/full_size.sh runs the search feature's whole load, and bench/crowded.stet's.
- **Releasing a program that imports the package,** in test/importer.sh.

The tests in tests/ also compare both modules with a second, separate way of counting, on every
three lists of up to three items in every role, and on generated lists, both short and long.

Times, and memory on several cores, were only measured by hand.

To check all of this, run `stet prove --thorough` and then `stet test --thorough --scripts`.
AGENTS.md says where things are in the code.
