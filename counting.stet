// What counting every item would give. Both modules' claims are stated in these terms, which share
// no code with either search, and are never built.

import ./clues { Role }

// What one clue says about one item.
internal spec data Vote { role: Role, weight: Int, has_item: Bool }

pub spec data Support { weight: Int, supporters: List<Int> }

// An item's weight and supporters, or none if it can't qualify at any threshold.
internal spec fn count_votes(votes: [Vote]) -> Support? {
  if not votes.any(vote => vote.has_item) { return none }
  if votes.any(vote => vote.role == :required and not vote.has_item) { return none }
  if votes.any(vote => vote.role == :forbidden and vote.has_item) { return none }
  Support {
    weight: votes.sum(vote => if vote.has_item { vote.weight } else { 0 }),
    supporters: range_list(0, votes.size).filter(position => votes[position].has_item),
  }
}

pub spec fn reaches(support: Support?, threshold: Int) -> Bool {
  support is some(found) and found.weight >= threshold
}

pub spec fn has_weight(support: Support?, weight: Int) -> Bool {
  support is some(found) and found.weight == weight
}

pub spec fn has_support(support: Support?, weight: Int, supporters: [Int]) -> Bool {
  support is some(found) and found.weight == weight and found.supporters == supporters
}

// Whether a search that gives its matches one at a time has yet to reach this item.
pub spec fn is_after<T: Exact + Ordered>(item: T, last: T?) -> Bool {
  if last is some(given) { given < item } else { true }
}

// Whether the first weight and item come strictly before the second, in rank order.
pub spec fn outranks<T: Exact + Ordered>(
  weight: Int,
  item: T,
  other_weight: Int,
  other: T,
) -> Bool {
  if weight == other_weight { item < other } else { weight > other_weight }
}

// Where an item is first pinned. One that isn't pinned lies past all the pins.
pub spec fn place_among<T: Exact + Ordered>(pins: [T], item: T) -> Int {
  pins.find(item) else pins.size
}

// Whether the first weight and item come strictly before the second, in results with these pins.
pub spec fn precedes<T: Exact + Ordered>(
  weight: Int,
  item: T,
  other_weight: Int,
  other: T,
  pins: [T],
) -> Bool {
  if pins.has(item) or pins.has(other) {
    place_among(pins, item) < place_among(pins, other)
  } else {
    outranks(weight, item, other_weight, other)
  }
}
