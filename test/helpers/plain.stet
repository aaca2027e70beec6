// Clues as plain data, and the code that turns them into either module's. The tests in tests/ and
// the programs in test/ share these.

import enough
import enough/ids
import ./numbers { spaced }

pub type Role = optional | required | forbidden
pub data PlainClue { items: List<Int>, role: Role = :optional, weight: Int = 1 }

// The even and the odd numbers below `end`, which is even. The odd list has these too.
pub fn evens_and_odds(end: Size, also_odd: [Int] = []) -> List<PlainClue> {
  var odds = spaced(1, 2, end / 2)
  for item in also_odd { odds.insert(odds.partition_point(odd => odd < item), item) }
  [PlainClue { items: spaced(0, 2, end / 2) }, PlainClue { items: odds }]
}

// A clue borrows its list, so the lists are made first, and the caller keeps them.
pub fn any_type_lists(plain: [PlainClue]) -> List<enough.SortedList<Int>> {
  plain.map(clue => enough.SortedList.of(clue.items))
}

pub fn any_type_clues(
  plain: [PlainClue],
  lists: [enough.SortedList<Int>],
) -> List<enough.Clue<Int>> {
  List.filled_by(plain.size, i => match plain[i].role {
    :optional => enough.Clue.optional(lists[i], plain[i].weight)
    :required => enough.Clue.required(lists[i], plain[i].weight)
    :forbidden => enough.Clue.forbidden(lists[i])
  })
}

pub fn packed_lists(plain: [PlainClue]) -> List<ids.SortedList> {
  plain.map(clue => ids.SortedList.of(clue.items))
}

pub fn packed_clues(plain: [PlainClue], lists: [ids.SortedList]) -> List<ids.Clue> {
  List.filled_by(plain.size, i => match plain[i].role {
    :optional => ids.Clue.optional(lists[i], plain[i].weight)
    :required => ids.Clue.required(lists[i], plain[i].weight)
    :forbidden => ids.Clue.forbidden(lists[i])
  })
}
