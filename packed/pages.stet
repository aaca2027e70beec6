// The packed lists' part in making a page. ../query.stet and ../scan.stet have the steps that they
// share with the main module.

import ../clues { Weight }
import ../counting { Support }
import ../ranking { Band }
import ../scan { Scanner }
import ../shortlist { Room, Shortlist }
import ./blocks { Lists }
import ./finder { Finder }
import ./list { SortedList, after_keys, before_keys, offset_bits }
import ./parts { divide }
import ./scout { overfilling_threshold }

pub type Packed {}

pub Packed is Scanner {
  Item = Int
  List = read SortedList
  Scan = Finder

  // Blocks are large, so one that overfills the page gives the rest a threshold to start from.
  first_steps = 4
  divides_once_overfull = true

  spec fn has(list: read SortedList, item: Int) -> Bool { list.has(item) }
  spec fn is_in_order(_list: read SortedList) -> Bool { true }
  spec fn support_left(finder: Finder, item: Int) -> Support? { finder.support_left(item) }
  spec fn is_open(finder: Finder) -> Bool { finder.blocks.key < finder.blocks.end == after_keys }

  fn size_of(list: read SortedList) -> Size { list.size }

  // Weighing all the matches of a crowded first block takes a large share of a page's time. So a
  // first page starts with the weights that are enough to overfill it from that block alone.
  fn first_floor(lists: Lists, threshold: Int, size: Room) -> Weight? {
    overfilling_threshold(lists, threshold, size)
  }

  fn start(take lists: Lists, band: Band<Int>) -> Finder {
    key = if band.after is some(item) { item >> offset_bits } else { before_keys }
    Finder.new(lists, band.least, key)
  }

  fn step(edit finder: Finder, band: Band<Int>, edit best: Shortlist<Int>) -> Bool {
    finder.offer_for_page(band, edit best)
  }

  fn finish(take finder: Finder, least: Int, band: Band<Int>, edit best: Shortlist<Int>) {
    best.gather(divide(finder.blocks.lists, least, finder.blocks.key + 1, in_rounds: true), band)
  }
}
