// The main module's part in making a page. query.stet and scan.stet have the steps that it shares.

import ./clues { Weight, support_in }
import ./counting { Support }
import ./ranking { Band }
import ./scan { Scanner }
import ./shortlist { Room, Shortlist }
import ./sorted_list { is_ascending }
import ./terms { Terms }
import ./walk { Walk }

internal type AnyType<T: Ordered + Copy + Owned> {}

pub AnyType<T: Ordered + Copy + Owned> is Scanner {
  Item = T
  List = [T]
  Scan = Walk<T>

  // The first windows are small, and it takes a few to tell which lists will lead.
  first_steps = 6
  divides_once_overfull = false

  spec fn has(list: [T], item: T) -> Bool { list.has(item) }
  spec fn is_in_order(list: [T]) -> Bool { is_ascending(list) }
  spec fn support_left(walk: Walk<T>, item: T) -> Support? { support_in(walk.unread, item) }
  spec fn is_open(_walk: Walk<T>) -> Bool { true }

  fn size_of(list: [T]) -> Size { list.size }
  fn first_floor(_terms: Terms<[T]>, _threshold: Int, _size: Room) -> Weight? { none }

  fn start(take terms: Terms<[T]>, band: Band<T>) -> Walk<T> {
    var walk = Walk.new(terms)
    if band.after is some(item) { walk.leap_to(item) }
    walk
  }

  fn step(edit walk: Walk<T>, band: Band<T>, edit best: Shortlist<T>) -> Bool {
    walk.offer_for_page(band, edit best)
  }

  fn finish(take walk: Walk<T>, least: Int, band: Band<T>, edit best: Shortlist<T>) {
    best.gather(walk.divide(least, in_rounds: true), band)
  }
}
