// With up to eight optional lists, a tally says which of them have an item. So a search can make a
// group of supporters for each tally, once, and all its matches share those.

part proofs/shared_groups

import ../counting { Support }
import ../support {
  alike_one_by_one, is_by_position, positions_held, same_support, support_by_position, weight_held,
}
import ../terms { Term, Terms }
import ./blocks { Lists, is_tally_of, support_in }
import ./list { SortedList }
import ./matches { Groups }
import ./scale { most_exact_lists }

// Where tallies are exact, each is the number of a group that every batch can use.
internal fn shared_groups(lists: Lists) -> Groups {
  proved require lists.weights_fit()
  claim are_shared(result, lists)

  var groups = Groups.new()
  if lists.optional.size > most_exact_lists { return groups }

  // Each list is replaced by its mark. A required one's is 0, so that every tally has it.
  var terms = List<Term<Int>>()
  terms.reserve(lists.count())
  for index, term in lists.optional {
    invariant terms.size == index
      and every i in 0..index { terms[i] == with_mark(lists.optional[i], 1 << i) }

    terms.push(with_mark(term, 1 << index))
  }

  spec optional = terms
  for index, term in lists.required {
    invariant terms == optional + lists.required[..index].map(other => with_mark(other, 0))

    terms.push(with_mark(term, 0))
  }

  spec marked = Terms<Int> { optional, required: lists.required.map(other => with_mark(other, 0)) }
  terms.sort_by(term => term.position)
  prove are_marks_for(marked, lists) and is_by_position(terms, marked)
  prove every term in terms { 0 <= term.list < 256 }
  prove terms.sum(term => term.weight) <= Int.max_value()

  var supporters = List.filled(terms.size, 0)
  for tally in 0..1 << lists.optional.size {
    invariant groups.size() == tally and supporters.size == terms.size
    invariant every done in 0..tally { is_group_for(groups.get(done), lists, done) }

    var count = 0, sum = 0
    for done, term in terms {
      invariant 0 <= count <= done and supporters.size == terms.size
      invariant supporters[..count] == positions_held(terms[..done], mark => includes(tally, mark))
      invariant sum == weight_held(terms[..done], mark => includes(tally, mark))

      prove terms[..done].sum(other => other.weight) + term.weight <= Int.max_value()
      supports = Int(tally & term.list == term.list)
      supporters[count] = term.position
      count += supports
      sum += term.weight & -supports
    }

    proof marks_give_group(terms, marked, lists, tally)
    groups.add(sum, supporters[..count])
  }

  groups
}

inline fn with_mark(term: Term<read SortedList>, mark: Int) -> Term<Int> {
  Term { list: mark, weight: term.weight, position: term.position }
}
