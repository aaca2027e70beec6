// Keeps the best matches that a search has found, until they become a page.

import ./podium { Wanted }
import ./ranking { Band, Page, page_of, ranks_before }
import ./window { Match }

internal type Shortlist<T: Ordered + Copy + Owned> {
  pub readonly size: Wanted,
  // The one that ranks last is on top.
  kept: Heap<Match<T>> = Heap(),
  // A match that there was no room for, which shows that another page follows.
  left_out: Match<T>? = none,
}

internal fn Shortlist.new(size: Wanted) -> Shortlist<T> { Shortlist { size } }

// The least that the band's next match has to weigh to change the page, or none if it can't. A band
// is searched in ascending order, so a match that only ties with the last one kept ranks after it.
internal fn Shortlist.threshold(self, band: Band<T>) -> Int? {
  if band.least > band.most { return none }
  if @left_out is none { return band.least }
  last = try @kept.peek()
  if last.weight >= band.most { none } else { max(band.least, last.weight + 1) }
}

// Whether the band's next match could change the page.
internal inline fn Shortlist.wants(self, band: Band<T>, weight: Int, item: T) -> Bool {
  @threshold(band) is some(least) and weight >= least and band.has(weight, item)
}

internal fn Shortlist.offer(edit self, take found: Match<T>) {
  @kept.push(found, ranks_after)
  if @kept.size > @size { @left_out = @kept.pop(ranks_after) }
}

internal fn Shortlist.into_page(take self) -> Page<T> {
  has_more = @left_out is not none
  page_of((take @kept).into_list(), has_more)
}

fn ranks_after<T: Ordered + Copy + Owned>(a: Match<T>, b: Match<T>) -> Bool { ranks_before(b, a) }
