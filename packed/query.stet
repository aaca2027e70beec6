// Makes a page from packed lists, and searches them among its pins or outside them.

import ../clues as weights { Wanted, WeightOverflow }
import ../counting { Support, has_support, is_after, reaches }
import ../floors { floors }
import ../pins { Pinnable, without_last_clue }
import ../ranking { Band, Bookmark, Page, are_bands, bands }
import ../results { Match, are_matches_by }
import ../shortlist { Room, Shortlist, bands_give_best, best_gives_page }
import ../sorted_list { SortedList }
import ../support { light_items_stay }
import ./blocks { Lists, support_in }
import ./clues { Checked, Clue, counted, one_more_clue, overflow }
import ./finder { Finder }
import ./list as packed_list { before_keys, offset_bits }
import ./parts { divide }
import ./scout { overfilling_threshold }
import ./search { Search }
import ./totals

pub data Query { clues: [Clue], threshold: Int }

pub Query is Pinnable {
  spec fn support(self, item: Int) -> Support? { counted(@clues, item) }
  spec fn least(self) -> Int { @threshold }
  spec fn overflows(self) -> Bool { overflow(@clues) }

  fn matches_among(self, items: SortedList<Int>) -> List<Match<Int>> {
    list = pack(items)
    pinned = Clue.required(list, weight: 0)
    proof one_more_clue(@clues, pinned)
    without_last_clue(all_matches(@clues + [pinned], @threshold))
  }

  fn count_among(self, items: SortedList<Int>) -> Size {
    list = pack(items)
    pinned = Clue.required(list, weight: 0)
    if @threshold > 0 {
      return totals.count(Checked.of(@clues + [pinned]), @threshold)
    }

    // A pin that's in no other list mustn't count.
    totals.count(Checked.of(@clues.map(clue => clue.counted_once()) + [pinned]), 1)
  }

  fn has_match_outside(self, items: SortedList<Int>) -> Bool {
    list = pack(items)
    pinned = Clue.forbidden(list)
    proof one_more_clue(@clues, pinned)
    shortlist_for(Checked.of(@clues + [pinned]), @threshold, size: 0, after: none).has_more()
  }

  fn page_outside(self, items: SortedList<Int>, size: Wanted, after: Bookmark<Int>?) -> Page<Int> {
    list = pack(items)
    pinned = Clue.forbidden(list)
    proof one_more_clue(@clues, pinned)
    ranked_page(@clues + [pinned], @threshold, size, after)
  }
}

// Ranks the matches by their weights alone, and then finds the supporters of those on the page.
pub fn ranked_page(clues: [Clue], threshold: Int, size: Wanted, after: Bookmark<Int>?) -> Page<Int>
    fails WeightOverflow {
  claim fails == overflow(clues)
  claim if succeeds {
    result.is_right(item => counted(clues, item), threshold, size, after, pins: [])
  }

  best = shortlist_for(Checked.of(clues), threshold, size, after)
  matches = Query { clues, threshold }.matches_among(best.items())
  spec found = matches
  shown = best.page_of(matches)
  proof best_gives_page(best, found, shown, item => counted(clues, item), threshold, after)
  shown
}

fn shortlist_for(
  checked: Checked,
  threshold: Int,
  size: Room,
  after: Bookmark<Int>?,
) -> Shortlist<Int> {
  claim result.size == size
    and result.has_best(item => support_in(checked.lists, item), threshold, after)
  claim if size == 0 and after is none {
    result.has_more() == any item: Int { reaches(support_in(checked.lists, item), threshold) }
  }

  lists = checked.lists
  all_bands = bands_for(lists, threshold, size, after)
  var best = Shortlist<Int>.new(size)
  for done, band in all_bands {
    invariant best.size == size
      and best.has_bands(all_bands[..done], item => support_in(lists, item))

    offer_band(lists, band, edit best)
  }

  proof bands_give_best(best, all_bands, item => support_in(lists, item), threshold, after)
  best
}

// Weighing all the matches of a crowded first block takes a large share of a page's time. So a
// first page starts with the weights that are enough to overfill it from that block alone.
fn bands_for(lists: Lists, threshold: Int, size: Room, after: Bookmark<Int>?) -> List<Band<Int>> {
  proved require lists.weights_fit()
  claim are_bands(result, threshold, after)

  var all = floors(lists, after?.weight, size, list => list.size)
  if after is none and overfilling_threshold(lists, threshold, size) is some(floor) {
    all.push(floor)
  }

  bands(threshold, after, all)
}

fn offer_band(all: Lists, band: Band<Int>, edit best: Shortlist<Int>) {
  proved require all.weights_fit() and every found in best.held() { found.weight > band.most }
  claim best.has_searched(old best, band, item => support_in(all, item), _ => none)

  if best.threshold(band) is none { return }

  lists = all.up_to(band.most) else return
  prove every item: Int {
    support_in(lists, item) == support_in(all, item)
      or (support_in(lists, item) is none
        and support_in(all, item) is some(lost)
        and lost.weight > band.most)
  } by {
    light_items_stay(lists, all, band.most, list => list.has(item))
  }

  start = if band.after is some(item) { item >> offset_bits } else { before_keys }

  // The first few blocks usually give the rest a threshold to start from.
  var first = Finder.new(lists, band.least, start)
  for _ in 0..4 {
    invariant best.has_searched(
      old best,
      band,
      item => support_in(all, item),
      item => first.support_left(item),
    )

    if not first.offer_for_page(band, edit best) { return }
    if best.has_more() { break }
  }

  if best.threshold(band) is some(least) {
    best.gather(divide(lists, least, first.blocks.key + 1, in_rounds: true), band)
  }
}

fn pack(list: SortedList<Int>) -> packed_list.SortedList {
  claim every item: Int { result.has(item) == list.items.has(item) }

  // So the panic is never reached.
  prove list.items.is_sorted()

  packed_list.SortedList.of(list.items) catch _ { panic("a SortedList's items are in order") }
}

fn all_matches(clues: [Clue], threshold: Int) -> List<Match<Int>> {
  claim fails == overflow(clues)
  claim if succeeds {
    are_matches_by(result, item => counted(clues, item), threshold)
  }

  var search = Search.new(clues, threshold), matches = List<Match<Int>>()
  loop {
    decreases Int.max_value() - (search.last else Int.min_value() - 1)
    invariant identical(search.clues, clues) and search.threshold == threshold
    invariant are_matches_by(
      matches,
      item => if is_after(item, search.last) { none } else { counted(clues, item) },
      threshold,
    )

    found = search.next() else return matches
    matches.push(found)
  }
}
