// The same search as the main module's, for whole-number identifiers. It packs them into blocks,
// which makes it far faster and smaller wherever they lie close together, as record numbers do.

pub module

import ./clues { Role, total_weight }
import ./enough { Wanted, Weight, WeightOverflow }
import ./packed/blocks { Lists }
import ./packed/finder { Finder, shared_groups }
import ./packed/list as packed_list
import ./packed/matches { Batch, Groups }
import ./terms { Term }
import ./window

pub type SortedList = packed_list.SortedList
pub type Matches = matches.Matches
pub type InOrder = matches.InOrder
pub type Found = matches.Found
pub type Match<T: Owned> = window.Match<T>

// A clue borrows its list, so it costs nothing to make one for each search.
pub type Clue { list: read SortedList, role: Role, weight: Weight }

// A list that adds its weight to each item that it has.
pub fn Clue.optional(list: SortedList, weight: Weight = 1) -> Clue {
  Clue { list, role: :optional, weight }
}

// A list that an item has to be in. Its weight counts too, so make that 0 for a plain filter.
pub fn Clue.required(list: SortedList, weight: Weight = 1) -> Clue {
  Clue { list, role: :required, weight }
}

// A list that an item mustn't be in, however much support it has elsewhere.
pub fn Clue.forbidden(list: SortedList) -> Clue { Clue { list, role: :forbidden, weight: 0 } }

// Returns the items that are in every required list and no forbidden one, and whose weight is at
// least the threshold.
pub fn find(clues: [Clue], threshold: Int) -> Matches fails WeightOverflow {
  finder.find(lists_of(clues), threshold)
}

// Returns the highest threshold at which `find` gives at least the wanted number of items, or none
// if no threshold does. Items can tie, so `find` may give more than that number.
pub fn highest_threshold(clues: [Clue], wanted: Wanted) -> Weight? fails WeightOverflow {
  finder.highest_threshold(lists_of(clues), wanted)
}

pub type Search {
  finder: Finder,
  shared: Groups,
  batch: Batch = Batch { key: 0, hits: [] },
  given: Size = 0,
}

// Starts a search that gives the same matches as `find`, one at a time. It borrows the lists.
pub fn Search.new(clues: [Clue], threshold: Int) -> Search fails WeightOverflow {
  lists = lists_of(clues)
  Search { shared: shared_groups(lists), finder: Finder.new(lists, threshold) }
}

pub Search is Iterator {
  fn next(edit self) -> Match<Int>? {
    if @given == @batch.hits.size { (@batch, @given) = (try @finder.next_batch(), 0) }
    found = @batch.reader(@shared).get(@given)
    @given += 1
    Match { item: found.item, weight: found.weight, supporters: found.supporters }
  }
}

fn lists_of(clues: [Clue]) -> Lists fails WeightOverflow {
  _ = total_weight(clues.map(clue => clue.weight))

  var lists = Lists {}
  for position, clue in clues {
    lists.add(clue.role, Term { list: clue.list, weight: clue.weight, position })
  }

  lists
}
