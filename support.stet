// For proofs: counting's answer for one item, worked out from terms. A search sorts its terms, cuts
// them and drops some, and these lemmas say when that leaves an item's support as it was.
//
// `holds` says whether a list has the item, so the same words serve every kind of list.

import ./clues { Role }
import ./counting { Support, Vote, count_votes }
import ./terms { Term, Terms }

pub spec fn weight_held<L>(terms: [Term<L>], holds: fn(L) -> Bool) -> Int {
  claim 0 <= result <= terms.sum(term => term.weight)

  terms.sum(term => if holds(term.list) { term.weight } else { 0 })
}

pub spec fn count_held<L>(terms: [Term<L>], holds: fn(L) -> Bool) -> Int {
  terms.count(term => holds(term.list))
}

// How many of the terms that hold the item are at this position.
pub spec fn mentions<L>(terms: [Term<L>], holds: fn(L) -> Bool, position: Int) -> Int {
  terms.count(term => holds(term.list) and term.position == position)
}

pub spec fn is_allowed<L>(terms: Terms<L>, holds: fn(L) -> Bool) -> Bool {
  (every term in terms.required { holds(term.list) })
    and (every term in terms.forbidden { not holds(term.list) })
    and (terms.required.size > 0 or any term in terms.optional { holds(term.list) })
}

// Whether the item qualifies, given how much weight it needs from the optional lists.
pub spec fn meets<L>(terms: Terms<L>, holds: fn(L) -> Bool, need: Int) -> Bool {
  is_allowed(terms, holds) and weight_held(terms.optional, holds) >= need
}

pub spec fn support_of<L>(terms: Terms<L>, holds: fn(L) -> Bool) -> Support? {
  opaque

  claim (result is not none) == is_allowed(terms, holds)
  claim if result is some(support) {
    support.weight == weight_held(terms.optional, holds) + terms.required.sum(term => term.weight)
      and are_supporters(support.supporters, terms, holds)
  }

  if not is_allowed(terms, holds) { return none }
  weight = weight_held(terms.optional, holds) + terms.required.sum(term => term.weight)
  held = positions_held(terms.optional, holds) + positions_held(terms.required, holds)
  Support { weight, supporters: in_order(held) }
}

pub spec fn are_supporters<L>(supporters: [Int], terms: Terms<L>, holds: fn(L) -> Bool) -> Bool {
  supporters.sorted((x, y) => x < y)
    and every position: Int {
      supporters.count_of(position)
        == mentions(terms.optional, holds, position) + mentions(terms.required, holds, position)
    }
    and are_ints(supporters)
}

// A proof's numbers have no limit, but `every position: Int` only covers 64 bits.
pub spec fn are_ints(numbers: [Int]) -> Bool {
  every number in numbers { Int.min_value() <= number <= Int.max_value() }
}

pub spec fn positions_held<L>(terms: [Term<L>], holds: fn(L) -> Bool) -> [Int] {
  claim every position: Int {
    result.count_of(position) == mentions(terms, holds, position)
  }

  claim are_ints(result) and result.size <= terms.size

  last = terms.last() else return []
  positions_held(terms[..terms.size - 1], holds)
    + if holds(last.list) { [last.position] } else { [] }
}

spec fn in_order(numbers: [Int]) -> [Int] {
  opaque

  claim result.sorted((x, y) => x < y) and is_permutation(result, numbers)

  last = numbers.last() else return []
  before = in_order(numbers[..numbers.size - 1])
  at = before.find_where(number => number > last) else before.size
  before[..at] + [last] + before[at..]
}

// Only one list can be an item's supporters.
pub proof fn supporters_are_unique<L>(a: [Int], b: [Int], terms: Terms<L>, holds: fn(L) -> Bool) {
  require are_supporters(a, terms, holds), are_supporters(b, terms, holds)
  claim a == b
}

// Whether two groups of terms give an item the same, whatever their order.
pub spec fn are_alike<L, M>(
  a: [Term<L>],
  in_a: fn(L) -> Bool,
  b: [Term<M>],
  in_b: fn(M) -> Bool,
) -> Bool {
  weight_held(a, in_a) == weight_held(b, in_b)
    and count_held(a, in_a) == count_held(b, in_b)
    and every position: Int { mentions(a, in_a, position) == mentions(b, in_b, position) }
}

pub proof fn alike_one_by_one<L, M>(
  a: [Term<L>],
  in_a: fn(L) -> Bool,
  b: [Term<M>],
  in_b: fn(M) -> Bool,
) {
  require a.size == b.size
  require every i in 0..a.size {
    a[i].weight == b[i].weight
      and a[i].position == b[i].position
      and in_a(a[i].list) == in_b(b[i].list)
  }

  claim are_alike(a, in_a, b, in_b)

  if a.size > 0 {
    alike_one_by_one(a[..a.size - 1], in_a, b[..b.size - 1], in_b)
  }
}

pub proof fn alike_in_any_order<L>(a: [Term<L>], b: [Term<L>], holds: fn(L) -> Bool) {
  require is_permutation(a, b)
  claim are_alike(a, holds, b, holds)
}

pub proof fn same_support<L, M>(
  a: Terms<L>,
  in_a: fn(L) -> Bool,
  b: Terms<M>,
  in_b: fn(M) -> Bool,
) {
  require are_alike(a.optional, in_a, b.optional, in_b)
  require are_alike(a.required, in_a, b.required, in_b) and a.required.size == b.required.size
  require (any term in a.forbidden { in_a(term.list) })
    == (any term in b.forbidden { in_b(term.list) })
  claim support_of(a, in_a) == support_of(b, in_b)

  prove is_allowed(a, in_a)
    == (count_held(a.required, in_a) == a.required.size
      and (every term in a.forbidden { not in_a(term.list) })
      and a.required.size + count_held(a.optional, in_a) > 0)
  prove is_allowed(b, in_b)
    == (count_held(b.required, in_b) == b.required.size
      and (every term in b.forbidden { not in_b(term.list) })
      and b.required.size + count_held(b.optional, in_b) > 0)

  if support_of(a, in_a) is some(of_a) and support_of(b, in_b) is some(of_b) {
    prove weight_held(a.required, in_a) == a.required.sum(term => term.weight)
    prove weight_held(b.required, in_b) == b.required.sum(term => term.weight)
    supporters_are_unique(of_a.supporters, of_b.supporters, a, in_a)
  }
}

// Forbidding the lists that are too heavy only loses the items that are.
internal proof fn light_items_stay<L>(
  light: Terms<L>,
  all: Terms<L>,
  most: Int,
  holds: fn(L) -> Bool,
) {
  require light.is_up_to(all, most)
  claim support_of(light, holds) == support_of(all, holds)
    or (support_of(light, holds) is none
      and support_of(all, holds) is some(lost)
      and lost.weight > most)

  spec room = most - all.required.sum(term => term.weight)
  if any term in all.optional { term.weight > room and holds(term.list) } {
    prove weight_held(all.optional, holds) > room
  } else {
    same_support(light, holds, all, holds)
  }
}

// Whether these are the optional and required terms together, in the order of their positions.
pub spec fn is_by_position<L>(all: [Term<L>], terms: Terms<L>) -> Bool {
  is_permutation(all, terms.optional + terms.required)
    and all.sorted((a, b) => a.position < b.position)
}

pub proof fn support_by_position<L>(all: [Term<L>], terms: Terms<L>, holds: fn(L) -> Bool) {
  require is_by_position(all, terms), is_allowed(terms, holds)
  claim support_of(terms, holds)
    == Support { weight: weight_held(all, holds), supporters: positions_held(all, holds) }

  alike_in_any_order(all, terms.optional + terms.required, holds)
  positions_keep_their_order(all, holds)
  prove weight_held(terms.required, holds) == terms.required.sum(term => term.weight)
  if support_of(terms, holds) is some(support) {
    supporters_are_unique(support.supporters, positions_held(all, holds), terms, holds)
  }
}

proof fn positions_keep_their_order<L>(terms: [Term<L>], holds: fn(L) -> Bool) {
  require terms.sorted((a, b) => a.position < b.position)
  claim positions_held(terms, holds).sorted((x, y) => x < y)
  claim every position in positions_held(terms, holds) {
    terms.size > 0 and position <= terms[terms.size - 1].position
  }

  if terms.size > 0 { positions_keep_their_order(terms[..terms.size - 1], holds) }
}

// Whether the terms are these votes, grouped by their roles.
internal spec fn are_grouped<L>(terms: Terms<L>, holds: fn(L) -> Bool, votes: [Vote]) -> Bool {
  (any term in terms.forbidden { holds(term.list) })
      == votes.any(vote => vote.role == :forbidden and vote.has_item)
    and (any term in terms.required { not holds(term.list) })
      == votes.any(vote => vote.role == :required and not vote.has_item)
    and (any term in terms.optional { holds(term.list) })
      == votes.any(vote => vote.role == :optional and vote.has_item)
    and (terms.required.size > 0) == votes.any(vote => vote.role == :required)
    and weight_held(terms.optional, holds) + weight_held(terms.required, holds)
      == votes.sum(vote => if vote.has_item and vote.role != :forbidden { vote.weight } else { 0 })
    and every position: Int {
      mentions(terms.optional, holds, position) + mentions(terms.required, holds, position) == Int(
        0 <= position < votes.size
          and votes[position].has_item
          and votes[position].role != :forbidden
      )
    }
}

internal proof fn grouping_keeps_support<L>(terms: Terms<L>, holds: fn(L) -> Bool, votes: [Vote]) {
  require are_grouped(terms, holds, votes), votes.size <= Int.max_value()
  claim support_of(terms, holds) == count_votes(votes)

  if support_of(terms, holds) is some(grouped) and count_votes(votes) is some(counted) {
    holders_are_listed_once(votes, votes.size)
  }
}

proof fn holders_are_listed_once(votes: [Vote], end: Int) {
  require 0 <= end <= votes.size

  spec holders = range_list(0, end).filter(position => votes[position].has_item)
  claim holders.sorted((x, y) => x < y) and every position in holders { 0 <= position < end }
  claim every position: Int {
    holders.count_of(position) == Int(0 <= position < end and votes[position].has_item)
  }

  if end > 0 { holders_are_listed_once(votes, end - 1) }
}

// Whether `after` is what becomes of an item's support, with one more clue that has no weight.
internal spec fn is_filtered(
  after: Support?,
  before: Support?,
  role: Role,
  has_item: Bool,
) -> Bool {
  match role {
    :optional => true
    :forbidden => after == if has_item { none } else { before }
    :required => without_last(after) == if has_item { before } else { none }
  }
}

// Leaves out the last supporter. If that was the only one, the item has no support.
internal spec fn without_last(support: Support?) -> Support? {
  found = try support
  if found.supporters.size < 2 { return none }
  Support { weight: found.weight, supporters: found.supporters[..found.supporters.size - 1] }
}

internal proof fn one_more_vote(votes: [Vote], last: Vote) {
  require last.weight == 0
  claim is_filtered(count_votes(votes + [last]), count_votes(votes), last.role, last.has_item)

  spec all = votes + [last]
  spec holders = range_list(0, votes.size).filter(position => votes[position].has_item)
  prove range_list(0, votes.size).filter(position => all[position].has_item) == holders
  prove range_list(0, all.size).filter(position => all[position].has_item)
    == holders + if last.has_item { [votes.size] } else { [] }
  holders_are_listed_once(votes, votes.size)
  prove (holders.size > 0) == votes.any(vote => vote.has_item)
}
