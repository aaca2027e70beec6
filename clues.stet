// What a caller asks about: each list, its role, and how much it counts.

import ./sorted_list { SortedList }
import ./terms { Term, Terms }

// The search gives up on an item once the lists that are left can't lift it to the threshold, which
// would be wrong if a list could also pull it down.
pub type Weight = Int where it >= 0

internal type Role = optional | required | forbidden

// A clue borrows its list, so it costs nothing to make one for each search.
pub type Clue<T: Ordered + Copy + Owned> {
  internal items: [T],
  internal role: Role,
  internal weight: Weight,
}

// The weights add up to more than an Int can hold.
pub data WeightOverflow {}

WeightOverflow is Shown {
  fn text(self) -> LogLine { "the weights add up to more than an Int can hold" }
}

// A list that adds its weight to each item that it has.
pub fn Clue.optional(list: SortedList<T>, weight: Weight = 1) -> Clue<T> {
  Clue { items: list.items, role: :optional, weight }
}

// A list that an item has to be in. Its weight counts too, so make that 0 for a plain filter.
pub fn Clue.required(list: SortedList<T>, weight: Weight = 1) -> Clue<T> {
  Clue { items: list.items, role: :required, weight }
}

// A list that an item mustn't be in, however much support it has elsewhere.
pub fn Clue.forbidden(list: SortedList<T>) -> Clue<T> {
  Clue { items: list.items, role: :forbidden, weight: 0 }
}

pub fn terms_of<T: Ordered + Copy + Owned>(clues: [Clue<T>]) -> Terms<[T]> fails WeightOverflow {
  _ = total_weight(clues.map(clue => clue.weight))

  var terms = Terms<[T]> {}
  for position, clue in clues {
    terms.add(clue.role, Term { list: clue.items, weight: clue.weight, position })
  }

  terms
}

// No item's weight can be more than this, so once it's known to fit, every other sum does too.
pub fn total_weight(weights: [Weight]) -> Weight fails WeightOverflow {
  claim fails == (weights.sum(weight => weight) > Int.max_value())
  claim if succeeds { result == weights.sum(weight => weight) }

  var total: Weight = 0
  for weight in weights {
    total = total.checked_add(weight) else fail WeightOverflow {}
  }

  total
}
