// A caller's clues, grouped by their roles, and the choice of which lists a search walks through.

import ./clues { Role, Weight }
import ./sizes { add_sizes }

// A list, or a part of one, and its clue's position among the caller's.
pub data Term<L> { list: L, weight: Weight, position: Int }

pub data Terms<L> {
  optional: List<Term<L>> = [],
  required: List<Term<L>> = [],
  forbidden: List<Term<L>> = [],
}

internal fn Terms.add(edit self, role: Role, take term: Term<L>) {
  match role {
    :optional => @optional.push(term)
    :required => @required.push(term)
    :forbidden => @forbidden.push(term)
  }
}

pub fn Terms.count(self) -> Int { @optional.size + @required.size + @forbidden.size }

// No item can weigh more than an Int holds.
pub spec fn Terms.weights_fit(self) -> Bool {
  @optional.sum(term => term.weight) + @required.sum(term => term.weight) <= Int.max_value()
}

// Every match has this much weight, before any optional list is counted.
internal fn Terms.required_weight(self) -> Weight {
  proved require @weights_fit()
  claim result == @required.sum(term => term.weight)

  weight_of(@required)
}

// How much weight the optional lists have to supply.
internal fn Terms.need(self, threshold: Int) -> Weight {
  proved require @weights_fit()

  given = @required_weight()
  if threshold > given { threshold - given } else { 0 }
}

// Keeps every item that weighs at most `most`, or returns none if there can't be one. An optional
// list that's too heavy by itself becomes a forbidden one, so that a search leaps over it.
internal fn Terms.up_to<L: Copy>(self, most: Int) -> Terms<L>? {
  proved require @weights_fit()
  claim if result is some(light) {
    light.weights_fit() and light.is_up_to(self, most)
  } else {
    @required.sum(term => term.weight) > most
  }

  given = @required_weight()
  if given > most { return none }
  Terms {
    optional: @optional.filter(term => term.weight <= most - given),
    required: @required,
    forbidden: @forbidden + @optional.filter(term => term.weight > most - given),
  }
}

internal spec fn Terms.is_up_to(self, all: Terms<L>, most: Int) -> Bool {
  room = most - all.required.sum(term => term.weight)
  identical(@optional, all.optional.filter(term => term.weight <= room))
    and identical(@required, all.required)
    and identical(@forbidden, all.forbidden + all.optional.filter(term => term.weight > room))
}

internal fn weight_of<L>(terms: [Term<L>]) -> Weight {
  proved require terms.sum(term => term.weight) <= Int.max_value()
  claim result == terms.sum(term => term.weight)

  var total: Weight = 0
  for term in terms { total += term.weight }

  total
}

// The lists that candidates come from. Every match is in at least one of them.
pub type Lead = required(Size) | first_optional(Size)

// Chooses the lead with the fewest items, or returns none if nothing can qualify. Any order of the
// optional lists gives a correct lead, and the cheapest first gives a short one.
internal fn Terms.lead(self, need: Weight, size_of: fn(L) -> Size) -> Lead? {
  proved require @weights_fit()
  claim (result is none) == (@optional.sum(term => term.weight) < need)
  claim if result is some(:required(index)) { index < @required.size }

  // An item that's in none of the leaders is in no list at all, or can't have enough weight.
  claim if result is some(:first_optional(count)) {
    count <= @optional.size
      and if need == 0 {
        count == @optional.size and @required.is_empty()
      } else {
        @optional[count..].sum(term => term.weight) < need
      }
  }

  var rest = weight_of(@optional), count = 0, items: Size = 0
  if rest < need { return none }
  while rest >= need and count < @optional.size {
    rest -= @optional[count].weight
    items = add_sizes(items, size_of(@optional[count].list))
    count += 1
  }

  // With no need, a match may be in none of the optional lists.
  if @required.find_min_by(term => size_of(term.list)) is some(shortest)
      and (need == 0 or size_of(@required[shortest].list) <= items) {
    return :required(shortest)
  }

  :first_optional(count)
}

// The lists of the lead that `lead` chooses.
internal fn Terms.leaders(self, threshold: Int, size_of: fn(L) -> Size) -> [Term<L>] {
  proved require @weights_fit()
  claim every term in result {
    (any other in @optional { identical(term, other) })
      or any other in @required { identical(term, other) }
  }

  match @lead(@need(threshold), size_of) {
    some(:required(index)) => @required[index..index + 1]
    some(:first_optional(count)) => @optional[..count]
    none => []
  }
}

// How many items it takes to walk through a list, for each unit of weight that this accounts for.
// It only affects speed, never the answer.
pub fn cost(size: Int, weight: Weight) -> F64 {
  if weight == 0 { F64.infinity() } else { F64(size) / F64(weight) }
}
