# Notes

## Open questions about the spec
None.

## Rules that must always hold
1. I get exactly the items that counting every item would give, in ascending order, each once.
2. An item's supporting lists are all the lists that have it, and its weight is theirs added up.
3. An item that's repeated within one list counts once.
4. I never get an item that's in a forbidden list, or one that's missing from a required list.
5. The highest threshold gives me enough items, and the next one up doesn't.
6. A stretch that can't qualify is leapt over, and not read item by item, unless it's short. The
   main module may read about 500 items of a list before it leaps. Among hundreds of lists or more,
   that can grow to about 130,000, since a leap has to move every list. `ids` leaps by blocks of
   32,768 numbers, and may scan one that enough lists have items in.
7. A list that isn't sorted is refused, and never gives me a wrong answer.
8. I get the same answers from either module, and on any number of cores. Both modules stay, and
   each gets every new feature.
9. A search's work keeps in step with its items and lists, however many lists there are.
10. A required list counts toward the threshold, like any other list that has the item.
11. Weights are whole numbers from 0 up.
12. A heavier match ranks before a lighter one. Of two that weigh the same, the smaller item does.
13. A page has the first matches that come strictly after my bookmark, which needn't name a match.
    It has as many as its size, pinned or not, unless no more are left, and a bookmark only if more
    follow. That's its last match's weight and item.
14. If I follow the bookmarks from the first page to the last with the same clues and pins, whatever
    the pages' sizes, I get every qualifying item exactly once, and as many as the count says. The
    pinned ones come first, in the order that I gave, and the others follow in rank order.
15. A page never shows an item that a plain search wouldn't, or a different weight or supporters,
    whatever bookmark and pins I give.
16. A page leaps over what can't get onto it, as in rule 6. That includes the rest of a tie once the
    page is full, what's before my bookmark in a tie that goes on past the page, and a list that's
    too heavy by itself. It leaps over light lists wherever a heavy one that fills it lies, and once
    nothing can beat it, its work doesn't grow with the lists' length. The README says which pages
    may still read items that are too light or too heavy.
17. Beyond a search's working space, a page's memory grows only with its own matches and their
    supporters. That of a count or the highest threshold doesn't grow with any supporters.
18. An item that's pinned twice takes its first place.
19. If my bookmark's item is pinned, the page goes on from just after that pin, whatever the
    bookmark's weight. Any other bookmark lies past all the pins. So once the pins have changed, an
    old bookmark may skip or repeat matches.
20. A few dozen pins add little to a page's time, even if they fill it, and a page with no pins pays
    nothing for them.
21. A pin that isn't a match is passed over, and I'm not told.
22. Where matches have hundreds of supporters each, neither a page nor the highest threshold takes
    much longer than fetching every match.

## Other rules
- With a threshold of 0 or less, every item of an optional or a required list has enough weight. An
  item that's in no list is never found.
- A list whose weight is 0 is still named among an item's supporters.
- A list that's given in two clues counts twice.
- An item that is or holds a NaN is refused as `Unsorted`.
- A bookmark whose item is or holds a NaN is refused when it's made, as `NotANumber`.
- A pin that isn't a match takes no room on a page, but keeps its place for a bookmark that names it.
- A pin that is or holds a NaN is in no list, so it's passed over, and isn't refused.
- Wanting fewer than one item, or a page of fewer, is a caller's mistake. So is a negative weight,
  in a clue or a bookmark. Each panics. `Wanted.of` and `Weight.of` check a number that comes from
  outside.
- A `Search` works a little ahead of the matches that it has given, and only on one core. In `ids`,
  that's at most to the end of a block.
