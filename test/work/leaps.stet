// Searches in which most of the long lists can't matter. test/leaps.sh counts their work.

import ./load { Load, PlainClue, spaced }

pub type Case = five_of_eight | long_required | long_forbidden | apart | highest | first_match

const long = 4_000_000
const short = 20

pub fn named(case: Case) -> Load {
  few = PlainClue { items: spaced(0, 2 * long / short, short) }
  many = PlainClue { items: spaced(0, 2, long) }
  clues: List<PlainClue> = match case {
    :five_of_eight => List.filled(4, many) + List.filled(4, few)
    :long_required => [PlainClue { ..many, role: :required }, few]
    :long_forbidden => [PlainClue { items: spaced(1, 2, long), role: :forbidden }, few, few]
    :apart => [many, PlainClue { items: spaced(2 * long + 100_000, 2, long) }]
    :highest => [many, many, few, PlainClue { items: spaced(1, 2 * long / short, short) }]
    :first_match => [many, many]
  }

  Load { clues, threshold: if case == :five_of_eight { 5 } else { 2 } }
}
