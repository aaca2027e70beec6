# Reviews

## 2027-01-08, at 79afc11
No wrong answer, panic or hang was found. One rule about speed is broken, by milliseconds.

### Bug: pins that exactly fill a page can make it up to 40 times as slow
Rule 20, the README and the ticket all say that a few dozen pins add little to a page's time. So
each page below should take about as long with its pins as without. The answers are right. The times
are the best of nine, on four cores.

- **In `ids`.** Make 50 optional lists of weight 1. List i has each x from 0 to 29,999 for which
  `x < 100 or (x + i) % 3 == 0`. Ask for a page of 20 at a threshold of 1.
- **In the main module.** Make two optional lists of weight 1. One has the even numbers below 20
  million. The other has the odd ones, and also the 20 multiples of a million, from 0 up. Ask for a
  page of 20 at a threshold of 2.

| Module | No pins | The page's first 19 items pinned | All 20 pinned |
|-|-:|-:|-:|
| `enough/ids` | 0.044 ms | 0.050 ms | 1.8 ms |
| `enough` | 34 ms | 34 ms | 131 ms |

With the first 21 pinned, the page in `ids` takes 0.010 ms. On one core, the main module's three
pages all take about 127 ms.

### Known gaps, for the owner to decide
- **With many lists, `ids` takes the README's 500 MB on each core.** With 1,000 optional lists that
  each have 0 to 399,999, `ids.count` at a threshold of 1 peaks at 1,950 MB on four cores, and a
  page of 20 at 614 MB. The lists alone take 60 MB. A count in the main module adds 18 MB to its
  lists. Is that within rule 17's "a count holds none"?
- **A pin that isn't a match vanishes, and the caller isn't told.** This is the open question in
  NOTES.md. With the ticket's three lists, a threshold of 3 and the pins 1, 77, 9, the results are
  9, 3, 8, 5.
- **If the pins change between pages, a reader can lose the rest of the results.** With the
  ticket's lists and the pins 9, 1, the first page of 2 is 9, 1. If an editor then unpins 1, that
  page's bookmark gives an empty last page, so 3, 8, 5 and 2 are never shown. That follows rule 19.
  The README says that the lists may change between pages, but not what happens if the pins do.

### What else was tried
All of it was from a separate program that imports the package.
- 1,731 drawn searches, through all five calls of both modules, agreed with a separate count. They
  had up to tens of thousands of lists and millions of items, in every role, with ties, weights of 0
  and up to 2^39, and items at both ends of Int's range. Their pages had sizes up to the largest
  Int, hand-made bookmarks, and pins that repeated or weren't matches. No time was out of step with
  the number of items and lists.
- 15 other types of item gave the same matches and pages as Ints. They included `()`, i128, Text
  with NULs, records, and floats with both zeros, alone and inside lists and `Frozen`. A NaN was
  refused in a list or a bookmark and passed over as a pin, in six types.
- 32 pages at once over the same lists matched the same pages one at a time.
- The compiler refuses a caller who forges a list or a bookmark, or edits a list's items.
- The other named gaps did no harm. A page that reads 10 million items that are too heavy took
  59 ms, and one with a million pins 127 ms.
- The README's four examples run, and print what it shows.

## 2027-01-08, at 884e571
This review looked where the last one didn't. It found no wrong answer, panic or hang, but two bugs
in memory and speed. The answers below are all right. Times are from four cores, and peak memory
includes the lists.

### Bug 1: among many lists, `ids` takes gigabytes, nine times what the README says
Make 20,000 optional lists of weight 1. Each has 512 items, one drawn from each run of 64 numbers
from 0 to 32,767. Ask for the count and for a page of 20, at a threshold of 1.

The README says that `ids` lists a block's supporters "in about 16 bytes each". There are 10 million
here, so a call should add about 165 MB. It adds 1,415 MB, or about 140 bytes each. With the last
item of each list left out, the count adds only 200 MB.

| Lists | Module | The lists alone | Peak of a page | Count | Page of 20 |
|-|-|-:|-:|-:|-:|
| 20,000 of 511 items | `enough/ids` | 25 MB | 133 MB | 0.3 s | 2.6 s |
| 20,000 of 512 | `enough/ids` | 89 MB | 1,509 MB | 0.8 to 1.6 s | 5.6 s |
| 20,000 of 512 | `enough` | 88 MB | 148 MB | 0.2 s | 0.2 s |
| 50,000 of 512 | `enough/ids` | 219 MB | 3,764 MB | 3.3 s | 14 s |
| 50,000 of 512 | `enough` | 215 MB | 368 MB | 0.6 s | 0.6 s |

- It happens with no matches too, though the README puts the cost down to a block's matches. At a
  threshold of 1,000, `ids.find` finds nothing in the 20,000 lists, and peaks at 1,426 MB.
- The page is about 25 times as slow as the main module's, though the README recommends `ids` as ten
  times as fast for identifiers that lie close together. It's also slower than fetching every match,
  which takes 1.5 s for the 20,000 lists. `highest_threshold` for 20 takes 5.3 s.

### Bug 2: a page reads millions of items that are too light for it
Rule 16 says that a page leaps over what can't get onto it, and the README that it "leaps over
what's too light for it". Make two optional lists of weight 1, the even and the odd numbers below 20
million. Add a third of weight 100, with 30 numbers in a row. Ask the main module for a page of 20
at a threshold of 1.

The page is the third list's first 20, wherever that list lies, and nothing outside it can get on.
So it should take microseconds, as `find` at a threshold of 100 does. But it takes about as long as
searching all that comes before the third list, and grows in step with that.

| The third list starts at | 0 | 10 million | 20 million |
|-|-:|-:|-:|
| Page of 20 | 0.003 ms | 16 ms | 32 ms, or 124 ms on one core |

A page also reads on after nothing can beat it. Drop the third list, add the 21 even numbers from
20,000 up to the odd list, and ask at a threshold of 2. Those 21 have the greatest possible weight,
yet the page takes 0.06 ms, 0.3 ms or 4.3 ms as the lists grow from 100,000 items each to a million
and 10 million.

### Known gap, for the owner to decide
- **A ninth optional list makes `ids.find`'s result far larger.** With lists of 5 million items from
  20 million, at a threshold of 1, `find` peaks at 100 MB with eight lists and 941 MB with nine. Both
  give about 18 million matches. A count goes from 4 ms to 111 ms, the same as the main module's. The
  README only warns of the memory for one block.

### What else was tried
All of it was from a separate program that imports the package.
- About 19,000 calls, on one core, gave the same answers in both modules. Their lists were built to
  be awkward: up to 30,000 alike, staggered, in shards or at a block's edges, in every role, with
  rising weights, bookmarks and pins. The slowest took under 0.5 microseconds for each item.
- Built for JavaScript and for WebAssembly, 400 drawn searches each agreed with a separate count,
  through all five calls of both modules. They had items around 2^31, 2^32, 2^53 and both ends of
  Int's range, and weights over 2^55.
- Lists and counts that were made as constants, at build time, matched those at run time.
- F32, Duration, Moment, Box, arrays, the largest u64s and Texts of 4 KB gave the same matches and
  pinned pages as Ints.
- A `Search` that's copied partway gives as many more matches as the original, and one that has
  ended stays so. A search that's stopped by a limit on processor time leaves the next one right.
- A size of 0 or a negative weight that's only known at run time panics, as NOTES.md says.
