# Reviews

## 2027-01-08, at 79afc11
No wrong answer, panic or hang was found. One rule about speed is broken, by milliseconds.

### Bug: pins that exactly fill a page can make it up to 40 times as slow
Rule 20, the README and the ticket all say that a few dozen pins add little to a page's time. So
each page below should take about as long with its pins as without. The answers are right. The times
are the best of nine, on four cores.

- **In `ids`.** Make 50 optional lists of weight 1. List i has each x from 0 to 29,999 for which
  `x < 100 or (x + i) % 3 == 0`. Ask for a page of 20 at a threshold of 1.
- **In the main module.** Make two optional lists of weight 1. One has the even numbers below 20
  million. The other has the odd ones, and also the 20 multiples of a million, from 0 up. Ask for a
  page of 20 at a threshold of 2.

| Module | No pins | The page's first 19 items pinned | All 20 pinned |
|-|-:|-:|-:|
| `enough/ids` | 0.044 ms | 0.050 ms | 1.8 ms |
| `enough` | 34 ms | 34 ms | 131 ms |

With the first 21 pinned, the page in `ids` takes 0.010 ms. On one core, the main module's three
pages all take about 127 ms.

### Known gaps, for the owner to decide
- **With many lists, `ids` takes the README's 500 MB on each core.** With 1,000 optional lists that
  each have 0 to 399,999, `ids.count` at a threshold of 1 peaks at 1,950 MB on four cores, and a
  page of 20 at 614 MB. The lists alone take 60 MB. A count in the main module adds 18 MB to its
  lists. Is that within rule 17's "a count holds none"?
- **A pin that isn't a match vanishes, and the caller isn't told.** This is the open question in
  NOTES.md. With the ticket's three lists, a threshold of 3 and the pins 1, 77, 9, the results are
  9, 3, 8, 5.
- **If the pins change between pages, a reader can lose the rest of the results.** With the
  ticket's lists and the pins 9, 1, the first page of 2 is 9, 1. If an editor then unpins 1, that
  page's bookmark gives an empty last page, so 3, 8, 5 and 2 are never shown. That follows rule 19.
  The README says that the lists may change between pages, but not what happens if the pins do.

### What else was tried
All of it was from a separate program that imports the package.
- 1,731 drawn searches, through all five calls of both modules, agreed with a separate count. They
  had up to tens of thousands of lists and millions of items, in every role, with ties, weights of 0
  and up to 2^39, and items at both ends of Int's range. Their pages had sizes up to the largest
  Int, hand-made bookmarks, and pins that repeated or weren't matches. No time was out of step with
  the number of items and lists.
- 15 other types of item gave the same matches and pages as Ints. They included `()`, i128, Text
  with NULs, records, and floats with both zeros, alone and inside lists and `Frozen`. A NaN was
  refused in a list or a bookmark and passed over as a pin, in six types.
- 32 pages at once over the same lists matched the same pages one at a time.
- The compiler refuses a caller who forges a list or a bookmark, or edits a list's items.
- The other named gaps did no harm. A page that reads 10 million items that are too heavy took
  59 ms, and one with a million pins 127 ms.
- The README's four examples run, and print what it shows.
