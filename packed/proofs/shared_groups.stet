// Why each tally's group has its items' support.

part of shared_groups

// Each exact tally is the number of the group that has its items' support.
pub spec fn are_shared(shared: Groups, lists: Lists) -> Bool {
  every tally in 0..256 { is_group_for(shared.get(tally), lists, tally) }
}

spec fn is_group_for(group: Support?, lists: Lists, tally: Int) -> Bool {
  every item: Int {
    if is_tally_of(tally, lists, item) and support_in(lists, item) is not none {
      group == support_in(lists, item)
    }
  }
}

// These are the lists' terms, each with its mark in place of its list.
spec fn are_marks_for(marked: Terms<Int>, lists: Lists) -> Bool {
  marked.forbidden.is_empty()
    and marked.required.size == lists.required.size
    and marked.optional.size == lists.optional.size <= most_exact_lists
    and (every i, term in lists.required {
      marked.required[i] == Term { list: 0, weight: term.weight, position: term.position }
    })
    and every i, term in lists.optional {
      marked.optional[i] == Term { list: 1 << i, weight: term.weight, position: term.position }
    }
}

spec fn includes(tally: Int, mark: Int) -> Bool {
  0 <= tally < 256 and 0 <= mark < 256 and tally & mark == mark
}

proof fn marks_give_group(in_order: [Term<Int>], marked: Terms<Int>, lists: Lists, tally: Int) {
  require are_marks_for(marked, lists), is_by_position(in_order, marked), 0 <= tally < 256

  spec group = Support {
    weight: weight_held(in_order, mark => includes(tally, mark)),
    supporters: positions_held(in_order, mark => includes(tally, mark)),
  }

  claim is_group_for(group, lists, tally)

  prove every item: Int {
    if is_tally_of(tally, lists, item) and support_in(lists, item) is not none {
      support_in(lists, item) == group
    }
  } by {
    alike_one_by_one(
      marked.optional,
      mark => includes(tally, mark),
      lists.optional,
      list => list.has(item),
    )
    alike_one_by_one(
      marked.required,
      mark => includes(tally, mark),
      lists.required,
      list => list.has(item),
    )
    same_support(marked, mark => includes(tally, mark), lists, list => list.has(item))
    support_by_position(in_order, marked, mark => includes(tally, mark))
  }
}
