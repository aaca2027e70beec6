// Keeps the best matches that a search has found, until they become a page.

import parallel
import ./podium { Divided, Wanted }
import ./ranking { Band, Page, page_of, ranks_before }
import ./window { Match }

internal type Shortlist<T: Ordered + Copy + Owned> {
  pub readonly size: Wanted,
  // The one that ranks last is on top.
  kept: Heap<Match<T>> = Heap(),
  // A match that there was no room for, which shows that another page follows.
  left_out: Match<T>? = none,
}

internal fn Shortlist.new(size: Wanted) -> Shortlist<T> { Shortlist { size } }

internal fn Shortlist.has_more(self) -> Bool { @left_out is not none }

// The least that the band's next match has to weigh to change the page, or none if it can't. A band
// is searched in ascending order, so a match that only ties with the last one kept ranks after it.
internal fn Shortlist.threshold(self, band: Band<T>) -> Int? {
  if band.least > band.most { return none }
  if not @has_more() { return band.least }
  last = try @kept.peek()
  if last.weight >= band.most { none } else { max(band.least, last.weight + 1) }
}

// Whether the band's next match could change the page.
internal inline fn Shortlist.wants(self, band: Band<T>, weight: Int, item: T) -> Bool {
  @threshold(band) is some(least) and weight >= least and band.has(weight, item)
}

internal fn Shortlist.offer(edit self, take found: Match<T>) {
  @kept.push(found, ranks_after)
  if @kept.size > @size { @left_out = @kept.pop(ranks_after) }
}

// A divided search whose parts can be ranked side by side. They're in ascending order.
internal trait Ranked<T: Ordered + Copy + Owned>: Divided {
  pure best_in_part(self, part: Int, band: Band<T>, size: Wanted) -> Shortlist<T>
}

// Offers the band's matches in each part, on several cores. The parts go in rounds, so that each
// round leaps by what the earlier ones found.
internal fn Shortlist.gather<T, S: Ranked<T>>(edit self, search: S, band: Band<T>) {
  (parts, size) = (search.count(), @size)
  var done = 0
  while done < parts {
    decreases parts - done

    least = @threshold(band) else return
    round = min(max(done, 4), parts - done)
    found = parallel.filled_by(round, part => {
      search.best_in_part(done + part, Band { ..band, least }, size)
    })

    for other in take found { @merge(other) }
    done += round
  }
}

fn Shortlist.merge(edit self, take other: Shortlist<T>) {
  Shortlist { kept, left_out, .. } = take other
  for found in take kept.into_list() { @offer(found) }
  if take left_out is some(found) { @offer(found) }
}

internal fn Shortlist.into_page(take self) -> Page<T> {
  has_more = @has_more()
  page_of((take @kept).into_list(), has_more)
}

fn ranks_after<T: Ordered + Copy + Owned>(a: Match<T>, b: Match<T>) -> Bool { ranks_before(b, a) }
