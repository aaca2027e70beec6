// Why cutting the lists at an item, or leaping to one, loses no match.

part of walk

spec fn is_before<T: Ordered + Copy + Owned>(item: T, end: T?) -> Bool {
  if end is some(bound) { item < bound } else { true }
}

// Each list of `part` has the items of its list in `whole` that are kept.
spec fn are_cut<T: Ordered + Copy + Owned>(
  part: [Term<[T]>],
  whole: [Term<[T]>],
  keeps: fn(T) -> Bool,
) -> Bool {
  part.size == whole.size and every i in 0..part.size { is_cut(part[i], whole[i], keeps) }
}

spec fn is_cut<T: Ordered + Copy + Owned>(
  part: Term<[T]>,
  whole: Term<[T]>,
  keeps: fn(T) -> Bool,
) -> Bool {
  part.weight == whole.weight
    and part.position == whole.position
    and is_ascending(part.list)
    and every item: T {
      part.list.has(item) == (whole.list.has(item) and keeps(item))
    }
}

proof fn cutting_keeps_support<T: Ordered + Copy + Owned>(
  part: Terms<[T]>,
  whole: Terms<[T]>,
  keeps: fn(T) -> Bool,
) {
  require are_cut(part.optional, whole.optional, keeps)
  require are_cut(part.required, whole.required, keeps)
  require are_cut(part.forbidden, whole.forbidden, keeps)
  require whole.weights_fit()
  claim is_searchable(part)
  claim every item: T {
    support_in(part, item) == if keeps(item) { support_in(whole, item) } else { none }
  }

  prove every item: T {
    support_in(part, item) == if keeps(item) { support_in(whole, item) } else { none }
  } by {
    if keeps(item) {
      alike_one_by_one(
        part.optional,
        list => list.has(item),
        whole.optional,
        list => list.has(item),
      )
      alike_one_by_one(
        part.required,
        list => list.has(item),
        whole.required,
        list => list.has(item),
      )

      same_support(part, list => list.has(item), whole, list => list.has(item))
    }
  }
}

spec fn size_of<T: Ordered + Copy + Owned>(terms: [Term<[T]>]) -> Int {
  claim result >= 0

  terms.sum(term => term.list.size)
}

// Some list has this item after its first `depth`.
spec fn is_head<T: Ordered + Copy + Owned>(terms: [Term<[T]>], depth: Int, item: T) -> Bool {
  any term in terms { 0 <= depth < term.list.size and term.list[depth] == item }
}

// An item before the head at `at` can only be in the lists that were sorted before that one.
proof fn earlier_items_are_too_light<T: Ordered + Copy + Owned>(
  terms: [Term<[T]>],
  heads: [Term<[T]>],
  at: Int,
  item: T,
) {
  require is_permutation(heads, terms.filter(term => term.list.size > 0)), 0 <= at <= heads.size
  require every term in heads[at..] { not term.list.has(item) }
  claim weight_held(terms, list => list.has(item)) <= heads[..at].sum(term => term.weight)
  claim if at == 0 {
    every term in terms { not term.list.has(item) }
  }

  alike_in_any_order(heads, terms.filter(term => term.list.size > 0), list => list.has(item))
  prove weight_held(heads[at..], list => list.has(item)) == 0
}

spec fn has_items_before<T: Ordered + Copy + Owned>(terms: [Term<[T]>], end: T?) -> Bool {
  any term in terms { term.list.size > 0 and is_before(term.list[0], end) }
}

proof fn splitting_keeps_yield<T: Ordered + Copy + Owned>(
  whole: Terms<[T]>,
  first: Terms<[T]>,
  rest: Terms<[T]>,
  least: Int,
  threshold: Int,
) {
  require is_split(whole, first, rest, least), threshold >= least
  claim yield_of(whole, threshold) == yield_of(first, threshold) + yield_of(rest, threshold)

  yield_is_the_same_among(listed(whole), first, threshold)
  yield_is_the_same_among(listed(whole), rest, threshold)
}
