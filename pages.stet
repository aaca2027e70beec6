// The main module's part in making a page. query.stet and scan.stet have the steps that it shares.

import ./clues { Clue, Role, Weight, counted, support_in, terms_of }
import ./counting { Support, Vote }
import ./listing
import ./query { Engine }
import ./ranking { Band }
import ./results { Match }
import ./scan { Scanner }
import ./shortlist { Room, Shortlist }
import ./sorted_list { SortedList, is_ascending }
import ./terms { Terms }
import ./totals
import ./walk { Walk }

internal type AnyType<T: Ordered + Copy + Owned> {}

pub AnyType<T: Ordered + Copy + Owned> is Scanner {
  Item = T
  List = [T]
  Scan = Walk<T>

  // The first windows are small, and it takes a few to tell which lists will lead.
  first_steps = 6
  divides_once_overfull = false

  spec fn has(list: [T], item: T) -> Bool { list.has(item) }
  spec fn is_in_order(list: [T]) -> Bool { is_ascending(list) }
  spec fn support_left(walk: Walk<T>, item: T) -> Support? { support_in(walk.unread, item) }
  spec fn is_open(_walk: Walk<T>) -> Bool { true }

  fn size_of(list: [T]) -> Size { list.size }
  fn first_floor(_terms: Terms<[T]>, _threshold: Int, _size: Room) -> Weight? { none }

  fn start(take terms: Terms<[T]>, band: Band<T>) -> Walk<T> {
    proof same_support_in(terms)
    var walk = Walk.new(terms)
    if band.after is some(item) { walk.leap_to(item) }
    walk
  }

  fn step(edit walk: Walk<T>, band: Band<T>, edit best: Shortlist<T>) -> Bool {
    walk.offer_for_page(band, edit best)
  }

  fn finish(take walk: Walk<T>, least: Int, band: Band<T>, edit best: Shortlist<T>) {
    best.gather(walk.divide(least, in_rounds: true), band)
  }
}

pub AnyType<T: Ordered + Copy + Owned> is Engine {
  Clue = Clue<T>
  Filter = read SortedList<T>

  spec fn weight(clue: Clue<T>) -> Int { clue.weight }
  spec fn vote(clue: Clue<T>, item: T) -> Vote { clue.vote(item) }
  spec fn filter_has(filter: read SortedList<T>, item: T) -> Bool { filter.items.has(item) }

  fn filter_of(items: SortedList<T>) -> read SortedList<T> { items }
  fn clue_for(filter: read SortedList<T>, role: Role) -> Clue<T> { Clue.weightless(filter, role) }
  fn counted_once(clue: Clue<T>) -> Clue<T> { clue.counted_once() }

  fn terms_of(clues: [Clue<T>]) -> Terms<[T]> {
    terms = terms_of(clues)
    prove every item: T {
      query.counted<AnyType<T>>(clues, item) == counted(clues, item)
    }

    proof same_support_in(terms)
    terms
  }

  fn find(clues: [Clue<T>], threshold: Int) -> List<Match<T>> {
    listing.find(terms_of(clues), threshold)
  }

  fn count(clues: [Clue<T>], threshold: Int) -> Size { totals.count(terms_of(clues), threshold) }
}

proof fn same_support_in<T: Ordered + Copy + Owned>(terms: Terms<[T]>) {
  claim every item: T {
    scan.support_in<AnyType<T>>(terms, item) == support_in(terms, item)
  } by {
    scan.asked_alike<AnyType<T>>(terms, item, list => list.has(item))
  }
}
