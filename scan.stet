// Searches either module's lists for the ranks that belong on a page, one band at a time.

import ./clues { Weight }
import ./counting { Support, is_after, reaches }
import ./floors { floors }
import ./ranking { Band, Bookmark, bands }
import ./shortlist { Room, Shortlist, bands_give_best }
import ./support { light_items_stay, same_support, support_of }
import ./terms { Terms }

// How a module goes through its lists for a page. A *scan* takes them in ascending order, and each
// of its steps is a window in the main module, or a block in `ids`.
internal trait Scanner {
  type Item: Ordered + Copy + Owned
  type List: Copy
  type Scan

  // A scan's first few steps raise its threshold, which tells how to divide the rest among the
  // cores. This is how many it takes, and whether it stops sooner once the page is overfull.
  const first_steps: Size
  const divides_once_overfull: Bool

  spec has(list: Self.List, item: Self.Item) -> Bool
  spec is_in_order(list: Self.List) -> Bool

  // The item's support if the scan has yet to reach it, and whether the scan can still be divided.
  spec support_left(scan: Self.Scan, item: Self.Item) -> Support?
  spec is_open(scan: Self.Scan) -> Bool

  size_of(list: Self.List) -> Size

  // Returns one more floor for a first page, if the module has a quick way to find one.
  first_floor(terms: Terms<Self.List>, threshold: Int, size: Room) -> Weight?
    proved require terms.weights_fit()

  // Starts a scan, which may leave out what's before the band's items.
  start(take terms: Terms<Self.List>, band: Band<Self.Item>) -> Self.Scan
    proved require can_scan<Self>(terms)
    claim Self.is_open(result) and every item: Self.Item {
      spec left = Self.support_left(result, item)
      left == support_in<Self>(old terms, item) or (left is none and not is_after(item, band.after))
    }

  // Offers the next step's matches that might get onto the page. Returns false if the scan is over.
  step(edit scan: Self.Scan, band: Band<Self.Item>, edit best: Shortlist<Self.Item>) -> Bool
    proved require Self.is_open(scan) and best.is_ready(band, item => Self.support_left(scan, item))
    claim if result { Self.is_open(scan) }
    claim best.has_searched(
      old best,
      band,
      item => Self.support_left(old scan, item),
      item => if result { Self.support_left(scan, item) } else { none },
    )

  // Divides the rest of the scan as suits the threshold `least`, and offers all of it.
  finish(take scan: Self.Scan, least: Int, band: Band<Self.Item>, edit best: Shortlist<Self.Item>)
    proved require Self.is_open(scan) and best.is_ready(band, item => Self.support_left(scan, item))
    claim best.has_searched(old best, band, item => Self.support_left(old scan, item), _ => none)
}

internal spec fn support_in<S: Scanner>(terms: Terms<S.List>, item: S.Item) -> Support? {
  support_of(terms, list => S.has(list, item))
}

// A module's own way of asking a list about an item gives the same support as its `has` does.
internal proof fn asked_alike<S: Scanner>(
  terms: Terms<S.List>,
  item: S.Item,
  holds: fn(S.List) -> Bool,
) {
  require every term in terms.optional { holds(term.list) == S.has(term.list, item) }
  require every term in terms.required { holds(term.list) == S.has(term.list, item) }
  require every term in terms.forbidden { holds(term.list) == S.has(term.list, item) }
  claim support_in<S>(terms, item) == support_of(terms, holds)

  same_support(terms, list => S.has(list, item), terms, holds)
}

internal spec fn can_scan<S: Scanner>(terms: Terms<S.List>) -> Bool {
  terms.weights_fit()
    and (every term in terms.optional { S.is_in_order(term.list) })
    and (every term in terms.required { S.is_in_order(term.list) })
    and (every term in terms.forbidden { S.is_in_order(term.list) })
}

// Returns the ranks of the best `size` matches that follow the bookmark.
internal fn shortlist_for<S: Scanner>(
  terms: Terms<S.List>,
  threshold: Int,
  size: Room,
  after: Bookmark<S.Item>?,
) -> Shortlist<S.Item> {
  proved require can_scan<S>(terms)
  claim result.size == size
    and result.has_best(item => support_in<S>(terms, item), threshold, after)
  claim if size == 0 and after is none {
    result.has_more() == any item: S.Item { reaches(support_in<S>(terms, item), threshold) }
  }

  var all_floors = floors(terms, after?.weight, size, list => S.size_of(list))
  if after is none and S.first_floor(terms, threshold, size) is some(floor) {
    all_floors.push(floor)
  }

  all_bands = bands(threshold, after, all_floors)
  var best = Shortlist<S.Item>.new(size)
  for done, band in all_bands {
    invariant best.size == size
      and best.has_bands(all_bands[..done], item => support_in<S>(terms, item))

    offer_band<S>(terms, band, edit best)
  }

  proof bands_give_best(best, all_bands, item => support_in<S>(terms, item), threshold, after)
  best
}

fn offer_band<S: Scanner>(terms: Terms<S.List>, band: Band<S.Item>, edit best: Shortlist<S.Item>) {
  proved require can_scan<S>(terms) and every found in best.held() { found.weight > band.most }
  claim best.has_searched(old best, band, item => support_in<S>(terms, item), _ => none)

  if best.threshold(band) is none { return }

  light = terms.up_to(band.most) else return
  prove every item: S.Item {
    support_in<S>(light, item) == support_in<S>(terms, item)
      or (support_in<S>(light, item) is none
        and support_in<S>(terms, item) is some(lost)
        and lost.weight > band.most)
  } by {
    light_items_stay(light, terms, band.most, list => S.has(list, item))
  }

  var scan = S.start(light, band)
  for _ in 0..S.first_steps {
    invariant S.is_open(scan)
      and best.has_searched(
        old best,
        band,
        item => support_in<S>(terms, item),
        item => S.support_left(scan, item),
      )

    if not S.step(edit scan, band, edit best) { return }
    if S.divides_once_overfull and best.has_more() { break }
  }

  if best.threshold(band) is some(least) { S.finish(scan, least, band, edit best) }
}
