// Searches in which most of the long lists can't matter. test/leaps.sh counts their work.

import enough
import enough/ids

pub type Module = any_type | whole_numbers
pub type Case = five_of_eight | long_required | long_forbidden | apart | highest | first_match

type Role = optional | required | forbidden
data Spaced { role: Role = :optional, first: Int, step: Int, size: Int }

const short = 20

// Every case has lists of `long` items, and the same number of short lists' items whatever that is.
fn lists_for(case: Case, long: Int) -> List<Spaced> {
  few = Spaced { first: 0, step: 2 * long / short, size: short }
  many = Spaced { first: 0, step: 2, size: long }
  match case {
    :five_of_eight => List.filled(4, many) + List.filled(4, few)
    :long_required => [Spaced { ..many, role: :required }, few]
    :long_forbidden => [Spaced { ..many, role: :forbidden, first: 1 }, few, few]
    :apart => [many, Spaced { ..many, first: 2 * long + 100_000 }]
    :highest => [many, many, few, Spaced { ..few, first: 1 }]
    :first_match => [many, many]
  }
}

// Makes the lists, and searches them if it's asked to, so that the two costs can be told apart.
// Returns the number of matches, or for `highest`, the threshold.
pub fn run(module: Module, case: Case, long: Int, should_search: Bool) -> Int {
  lists = lists_for(case, long)
  items = lists.map(list => List.filled_by(list.size, i => list.first + i * list.step))
  threshold = if case == :five_of_eight { 5 } else { 2 }
  if module == :any_type {
    sorted = items.map(list => enough.SortedList.of(list))
    clues = List.filled_by(lists.size, i => match lists[i].role {
      :optional => enough.Clue.optional(sorted[i])
      :required => enough.Clue.required(sorted[i])
      :forbidden => enough.Clue.forbidden(sorted[i])
    })

    if not should_search { return 0 }
    return match case {
      :highest => enough.highest_threshold(clues, 1) else 0
      :first_match => Int(enough.Search.new(clues, threshold).first() is not none)
      else => enough.find(clues, threshold).size
    }
  }

  packed = items.map(list => ids.SortedList.of(list))
  clues = List.filled_by(lists.size, i => match lists[i].role {
    :optional => ids.Clue.optional(packed[i])
    :required => ids.Clue.required(packed[i])
    :forbidden => ids.Clue.forbidden(packed[i])
  })

  if not should_search { return 0 }
  match case {
    :highest => ids.highest_threshold(clues, 1) else 0
    :first_match => Int(ids.Search.new(clues, threshold).first() is not none)
    else => ids.find(clues, threshold).size
  }
}
