// What a caller asks about packed lists.

import ../clues { Role, Weight, WeightOverflow, total_weight }
import ../counting { Support, Vote, count_votes, reaches }
import ../support { are_grouped, grouping_keeps_support }
import ../terms { Term }
import ./blocks { Lists, meets_in, need_of, support_in }
import ./list { SortedList }

// A clue borrows its list, so it costs nothing to make one for each search.
pub type Clue { list: read SortedList, role: Role, internal readonly weight: Weight }

// Whether the clue lets the item qualify.
pub spec fn Clue.allows(self, item: Int) -> Bool {
  if @list.has(item) { @role != :forbidden } else { @role != :required }
}

pub spec fn overflow(clues: [Clue]) -> Bool { clues.sum(clue => clue.weight) > Int.max_value() }

// An item's weight and supporters, found by asking every clue about it.
pub spec fn counted(clues: [Clue], item: Int) -> Support? { count_votes(votes(clues, item)) }

// How many different items counting finds at this threshold.
pub spec fn match_count(clues: [Clue], threshold: Int) -> Int {
  range_list(Int.min_value(), Int.max_value() + 1)
    .count(item => reaches(counted(clues, item), threshold))
}

spec fn votes(clues: [Clue], item: Int) -> [Vote] { clues.map(clue => clue.vote(item)) }

internal spec fn Clue.vote(self, item: Int) -> Vote {
  Vote { role: @role, weight: @weight, has_item: @list.has(item) }
}

// A list that adds its weight to each item that it has.
pub fn Clue.optional(list: SortedList, weight: Weight = 1) -> Clue {
  claim identical(result.list, list) and result.role == :optional and result.weight == weight

  Clue { list, role: :optional, weight }
}

// A list that an item has to be in. Its weight counts too, so make that 0 for a plain filter.
pub fn Clue.required(list: SortedList, weight: Weight = 1) -> Clue {
  claim identical(result.list, list) and result.role == :required and result.weight == weight

  Clue { list, role: :required, weight }
}

// A list that an item mustn't be in, however much support it has elsewhere.
pub fn Clue.forbidden(list: SortedList) -> Clue {
  claim identical(result.list, list) and result.role == :forbidden and result.weight == 0

  Clue { list, role: :forbidden, weight: 0 }
}

// A filter, which only requires or forbids its items.
internal fn Clue.weightless(list: SortedList, role: Role) -> Clue { Clue { list, role, weight: 0 } }

// The same clue, with a weight of 1.
internal fn Clue.counted_once(self) -> Clue { Clue { ..self, weight: 1 } }

// The lists give each item the support that counting does.
pub spec fn are_terms_for(lists: Lists, clues: [Clue], threshold: Int) -> Bool {
  every item: Int {
    support_in(lists, item) == counted(clues, item)
      and meets_in(lists, item, need_of(lists, threshold))
        == reaches(counted(clues, item), threshold)
  }
}

// Lists whose weights have been checked.
pub type Checked { pub readonly lists: Lists }
  claim @lists.weights_fit()

pub fn Checked.of(clues: [Clue]) -> Checked fails WeightOverflow {
  claim fails == overflow(clues)
  claim if succeeds {
    every item: Int { support_in(result.lists, item) == counted(clues, item) }
  }

  _ = total_weight(clues.map(clue => clue.weight))

  var lists = Lists {}
  for position, clue in clues {
    invariant lists.optional.sum(term => term.weight) + lists.required.sum(term => term.weight)
      <= clues[..position].sum(other => other.weight)
    invariant every item: Int {
      are_grouped(lists, list => list.has(item), votes(clues[..position], item))
    }

    lists.add(clue.role, Term { list: clue.list, weight: clue.weight, position })
  }

  prove every item: Int { support_in(lists, item) == counted(clues, item) } by {
    grouping_keeps_support(lists, list => list.has(item), votes(clues, item))
  }

  Checked { lists }
}
