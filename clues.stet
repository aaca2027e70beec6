// What a caller asks about: each list, its role and its weight, and how many items are wanted.

import ./counting { Support, Vote, count_votes }
import ./sorted_list { SortedList, is_ascending }
import ./support { are_grouped, grouping_keeps_support, support_of }
import ./terms { Term, Terms }

// The search gives up on an item once the lists that are left can't lift it to the threshold, which
// would be wrong if a list could also pull it down.
pub type Weight = Int where it >= 0

// How many items are enough for the highest threshold, or fill a page. Any threshold at all yields
// 0 items, so there would be no highest one.
pub type Wanted = Int where it >= 1

internal type Role = optional | required | forbidden

// A clue borrows its list, so it costs nothing to make one for each search.
pub type Clue<T: Ordered + Copy + Owned> {
  internal readonly items: [T],
  internal readonly role: Role,
  internal readonly weight: Weight,
}
  claim is_ascending(@items)

// An item's weight and supporters, found by asking every clue about it.
internal spec fn counted<T: Ordered + Copy + Owned>(clues: [Clue<T>], item: T) -> Support? {
  count_votes(votes(clues, item))
}

spec fn votes<T: Ordered + Copy + Owned>(clues: [Clue<T>], item: T) -> [Vote] {
  clues.map(clue => clue.vote(item))
}

internal spec fn Clue.vote(self, item: T) -> Vote {
  Vote { role: @role, weight: @weight, has_item: @items.has(item) }
}

internal spec fn support_in<T: Ordered + Copy + Owned>(terms: Terms<[T]>, item: T) -> Support? {
  support_of(terms, list => list.has(item))
}

// Every list is in ascending order, and the weights can be added up.
internal spec fn is_searchable<T: Ordered + Copy + Owned>(terms: Terms<[T]>) -> Bool {
  terms.weights_fit()
    and (every term in terms.optional { is_ascending(term.list) })
    and (every term in terms.required { is_ascending(term.list) })
    and (every term in terms.forbidden { is_ascending(term.list) })
}

// The weights add up to more than an Int can hold.
pub data WeightOverflow {}

WeightOverflow is Shown {
  fn text(self) -> LogLine { "the weights add up to more than an Int can hold" }
}

// A list that adds its weight to each item that it has.
pub fn Clue.optional(list: SortedList<T>, weight: Weight = 1) -> Clue<T> {
  claim result.items == list.items and result.role == :optional and result.weight == weight

  Clue { items: list.items, role: :optional, weight }
}

// A list that an item has to be in. Its weight counts too, so make that 0 for a plain filter.
pub fn Clue.required(list: SortedList<T>, weight: Weight = 1) -> Clue<T> {
  claim result.items == list.items and result.role == :required and result.weight == weight

  Clue { items: list.items, role: :required, weight }
}

// A list that an item mustn't be in, however much support it has elsewhere.
pub fn Clue.forbidden(list: SortedList<T>) -> Clue<T> {
  claim result.items == list.items and result.role == :forbidden and result.weight == 0

  Clue { items: list.items, role: :forbidden, weight: 0 }
}

// A filter, which only requires or forbids its items.
internal fn Clue.weightless(list: SortedList<T>, role: Role) -> Clue<T> {
  Clue { items: list.items, role, weight: 0 }
}

// The same clue, with a weight of 1.
internal fn Clue.counted_once(self) -> Clue<T> { Clue { ..self, weight: 1 } }

pub fn terms_of<T: Ordered + Copy + Owned>(clues: [Clue<T>]) -> Terms<[T]> fails WeightOverflow {
  claim fails == (clues.sum(clue => clue.weight) > Int.max_value())
  claim if succeeds { is_searchable(result) }
  claim if succeeds {
    every item: T { support_in(result, item) == counted(clues, item) }
  }

  _ = total_weight(clues.map(clue => clue.weight))

  var terms = Terms<[T]> {}
  for position, clue in clues {
    invariant terms.optional.sum(term => term.weight) + terms.required.sum(term => term.weight)
      <= clues[..position].sum(other => other.weight)
    invariant every item: T {
      are_grouped(terms, list => list.has(item), votes(clues[..position], item))
    }

    terms.add(clue.role, Term { list: clue.items, weight: clue.weight, position })
  }

  prove every item: T { support_in(terms, item) == counted(clues, item) } by {
    grouping_keeps_support(terms, list => list.has(item), votes(clues, item))
  }

  terms
}

// No item's weight can be more than this, so once it's known to fit, every other sum does too.
pub fn total_weight(weights: [Weight]) -> Weight fails WeightOverflow {
  claim fails == (weights.sum(weight => weight) > Int.max_value())
  claim if succeeds { result == weights.sum(weight => weight) }

  var total: Weight = 0
  for weight in weights {
    total = total.checked_add(weight) else fail WeightOverflow {}
  }

  total
}
