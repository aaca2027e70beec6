// The packed lists' part in making a page. ../query.stet and ../scan.stet have the steps that they
// share with the main module.

import ../clues as weights { Role, Weight }
import ../counting { Support, Vote, is_after }
import ../query { Engine }
import ../ranking { Band }
import ../results { Match, are_matches_by }
import ../scan { Scanner }
import ../shortlist { Room, Shortlist }
import ../sorted_list
import ./blocks { Lists, support_in }
import ./clues { Checked, Clue, counted, overflow }
import ./finder { Finder }
import ./list { SortedList, after_keys, before_keys, offset_bits }
import ./parts { divide }
import ./scout { overfilling_threshold }
import ./search { Search }
import ./totals

pub type Packed {}

pub Packed is Scanner {
  Item = Int
  List = read SortedList
  Scan = Finder

  // Blocks are large, so one that overfills the page gives the rest a threshold to start from.
  first_steps = 4
  divides_once_overfull = true

  spec fn has(list: read SortedList, item: Int) -> Bool { list.has(item) }
  spec fn is_in_order(_list: read SortedList) -> Bool { true }
  spec fn support_left(finder: Finder, item: Int) -> Support? { finder.support_left(item) }
  spec fn is_open(finder: Finder) -> Bool { finder.blocks.key < finder.blocks.end == after_keys }

  fn size_of(list: read SortedList) -> Size { list.size }

  // Weighing all the matches of a crowded first block takes a large share of a page's time. So a
  // first page starts with the weights that are enough to overfill it from that block alone.
  fn first_floor(lists: Lists, threshold: Int, size: Room) -> Weight? {
    overfilling_threshold(lists, threshold, size)
  }

  fn start(take lists: Lists, band: Band<Int>) -> Finder {
    proof same_support_in(lists)
    key = if band.after is some(item) { item >> offset_bits } else { before_keys }
    Finder.new(lists, band.least, key)
  }

  fn step(edit finder: Finder, band: Band<Int>, edit best: Shortlist<Int>) -> Bool {
    finder.offer_for_page(band, edit best)
  }

  fn finish(take finder: Finder, least: Int, band: Band<Int>, edit best: Shortlist<Int>) {
    best.gather(divide(finder.blocks.lists, least, finder.blocks.key + 1, in_rounds: true), band)
  }
}

pub Packed is Engine {
  Clue = Clue
  Filter = SortedList

  spec fn weight(clue: Clue) -> Int { clue.weight }
  spec fn vote(clue: Clue, item: Int) -> Vote { clue.vote(item) }
  spec fn filter_has(filter: SortedList, item: Int) -> Bool { filter.has(item) }

  fn filter_of(list: sorted_list.SortedList<Int>) -> SortedList {
    // So the panic is never reached.
    prove list.items.is_sorted()

    SortedList.of(list.items) catch _ { panic("a SortedList's items are in order") }
  }

  fn clue_for(filter: SortedList, role: Role) -> Clue { Clue.weightless(filter, role) }
  fn counted_once(clue: Clue) -> Clue { clue.counted_once() }

  fn terms_of(clues: [Clue]) -> Lists {
    checked = Checked.of(clues)
    prove every item: Int { query.counted<Packed>(clues, item) == counted(clues, item) }
    proof same_support_in(checked.lists)
    checked.lists
  }

  fn find(clues: [Clue], threshold: Int) -> List<Match<Int>> { all_matches(clues, threshold) }
  fn count(clues: [Clue], threshold: Int) -> Size { totals.count(Checked.of(clues), threshold) }
}

fn all_matches(clues: [Clue], threshold: Int) -> List<Match<Int>> {
  claim fails == overflow(clues)
  claim if succeeds {
    are_matches_by(result, item => counted(clues, item), threshold)
  }

  var search = Search.new(clues, threshold), matches = List<Match<Int>>()
  loop {
    decreases Int.max_value() - (search.last else Int.min_value() - 1)
    invariant identical(search.clues, clues) and search.threshold == threshold
    invariant are_matches_by(
      matches,
      item => if is_after(item, search.last) { none } else { counted(clues, item) },
      threshold,
    )

    found = search.next() else return matches
    matches.push(found)
  }
}

proof fn same_support_in(lists: Lists) {
  claim every item: Int {
    scan.support_in<Packed>(lists, item) == support_in(lists, item)
  } by {
    scan.asked_alike<Packed>(lists, item, list => list.has(item))
  }
}
