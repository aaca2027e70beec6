# Notes

## Open questions about the spec
None.

## Rules that must always hold
1. I get exactly the items that counting every item would give, in ascending order, each once. An
   item that's repeated within one list counts once.
2. An item's supporters are all the lists that have it, required ones included, and its weight is
   theirs added up. Weights are whole numbers from 0 up.
3. I never get an item that's in a forbidden list, or one that's missing from a required list.
4. The highest threshold gives me enough items, and the next one up doesn't.
5. A list that isn't sorted is refused, and never gives me a wrong answer.
6. Both modules have every feature, and give me the same answers on any number of cores.
7. If I follow the bookmarks from the first page to the last with the same clues and pins, whatever
   the pages' sizes, I get every match exactly once, and as many as the count says. The pinned ones
   come first, in the order that I first gave them. The others follow with the heavier first, and of
   two that weigh the same, the smaller item. Whatever bookmark and pins I give, a page never shows
   an item that a plain search wouldn't, or a different weight or supporters. So a pin that isn't a
   match is passed over, and I'm not told.
8. A page has the first matches that come strictly after my bookmark, which needn't name a match. If
   its item is pinned, that's just after the pin, whatever its weight. Any other bookmark lies past
   all the pins, so once they've changed, an old one may skip or repeat matches. A page has as many
   matches as its size, pinned or not, unless no more are left. It has a bookmark only if more
   follow, and that's its last match's weight and item.
9. A stretch that can't qualify, or can't get onto my page, is leapt over unless it's short.
   - The main module may read about 500 items of a list before it leaps. Among hundreds of lists or
     more, that can grow to about 130,000, since a leap has to move every list. `ids` leaps by
     blocks of 32,768 numbers, and may scan one that enough lists have items in.
   - A page leaps over the rest of a tie once it's full, what's before my bookmark in a tie that
     goes on past the page, a list that's too heavy by itself, and light lists wherever a heavy one
     that fills it lies. Once nothing can beat it, its work doesn't grow with the lists' length. The
     README says which pages may still read items that are too light or too heavy.
10. A search's work keeps in step with its items and lists, however many lists there are. Where
    matches have hundreds of supporters each, neither a page nor the highest threshold takes much
    longer than fetching every match.
11. A few dozen pins add little to a page's time, even if they fill it, and a page with no pins pays
    nothing for them.
12. Beyond a search's working space, a page's memory grows only with its own matches and their
    supporters. That of a count or the highest threshold doesn't grow with any supporters.

## Other rules
- With a threshold of 0 or less, every item of an optional or a required list has enough weight. An
  item that's in no list is never found.
- A list whose weight is 0 is still named among an item's supporters.
- A list that's given in two clues counts twice.
- A pin that isn't a match takes no room on a page, but keeps its place for a bookmark that names it.
- Wanting fewer than one item, or a page of fewer, panics. So does a negative weight, in a clue or a
  bookmark.
- A `Search` works a little ahead of the matches that it has given, and only on one core. In `ids`,
  that's at most to the end of a block.
