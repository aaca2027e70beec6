// Finds the items that occur in at least a given number or weight of sorted lists.

pub module

import parallel
import ./clues { terms_of }
import ./podium { Podium }
import ./search
import ./sorted_list
import ./walk { Walk }
import ./window

pub type SortedList<T: Ordered + Copy + Owned> = sorted_list.SortedList<T>
pub type Unsorted = sorted_list.Unsorted
pub type Clue<T: Ordered + Copy + Owned> = clues.Clue<T>
pub type Weight = clues.Weight
pub type WeightOverflow = clues.WeightOverflow
pub type Match<T: Owned> = window.Match<T>
pub type Search<T: Ordered + Copy + Owned> = search.Search<T>

// How many items are enough. Any threshold at all yields 0, so there would be no highest one.
pub type Wanted = Int where it >= 1

// Returns, in ascending order, the items that are in every required list and no forbidden one, and
// whose weight is at least the threshold.
pub fn find<T: Ordered + Copy + Owned>(clues: [Clue<T>], threshold: Int) -> List<Match<T>>
    fails WeightOverflow {
  parts = Walk.new(terms_of(clues)).divide(threshold)
  if parts.count() == 1 { return all_matches(parts.walk(0), threshold) }

  found = parallel.filled_by(parts.count(), part => all_matches(parts.walk(part), threshold))
  var matches = List<Match<T>>()
  matches.reserve_exact(found.sum(part => part.size))
  for part in take found { matches.append(part) }
  matches
}

// Returns the highest threshold at which `find` gives at least the wanted number of items, or none
// if no threshold does. Items can tie, so `find` may give more than that number.
pub fn highest_threshold<T: Ordered + Copy + Owned>(clues: [Clue<T>], wanted: Wanted) -> Weight?
    fails WeightOverflow {
  // A few small windows lift the threshold enough to tell which lists will lead.
  var walk = Walk.new(terms_of(clues)), podium = Podium.new(wanted)
  for _ in 0..6 {
    if not offer_window(edit walk, edit podium) { return podium.answer() }
  }

  parts = walk.divide(podium.threshold())
  podium.gather(parts.count(), (part, edit own) => {
    var rest = parts.walk(part)
    while offer_window(edit rest, edit own) {}
  })

  podium.answer()
}

fn all_matches<T: Ordered + Copy + Owned>(take walk: Walk<T>, threshold: Int) -> List<Match<T>> {
  var matches = List<Match<T>>()
  while walk.next_window(threshold) is some(found) { found.add_matches(edit matches) }
  matches
}

// Returns false if the walk is over.
fn offer_window<T: Ordered + Copy + Owned>(edit walk: Walk<T>, edit podium: Podium) -> Bool {
  found = walk.next_window(podium.threshold()) else return false
  found.each_weight(weight => podium.offer(weight))
  true
}
