// Chooses where to divide a page's search by weight. It never affects the answer.
//
// A page's threshold only rises as it finds heavy matches, so it would read all the light items
// that come before those. Searching above a *floor* first, which the light lists can't reach even
// together, leaps over them. If that fills the page, what's below the floor hardly has to be read.

import ./clues { Weight }
import ./sizes { add_sizes }
import ./terms { Term, Terms, cost, weight_of }

// A search above a floor is wasted if it doesn't fill the page. So its lists have to be this many
// times shorter than the next one that a lower search would read.
const least_ratio = 64

// Returns the floors for a page that wants this many matches, all lighter than any `limit`.
internal fn floors<L>(
  terms: Terms<L>,
  limit: Weight?,
  wanted: Int,
  size_of: fn(L) -> Size,
) -> List<Int> {
  proved require terms.weights_fit()

  given = terms.required_weight()
  required = terms.required.map(term => size_of(term.list)).min() else Int.max_value()
  var sizes = terms.optional.map(term => {
    Term { list: size_of(term.list), weight: term.weight, position: term.position }
  })

  if limit is some(weight) { sizes.retain(term => term.weight < weight - given) }

  // Lists that each outweigh all the rest are forbidden below their floor, so none is read twice.
  sizes.sort_by(term => -term.weight)
  heavy = gaps(sizes, given, wanted, gap => gap.last_weight > gap.weight_after)

  sizes.sort_by(term => cost(term.list, term.weight))
  short = gaps(
    sizes,
    given,
    wanted,
    gap => gap.items_before <= min(gap.next_size, required) / least_ratio,
  )
  heavy + short
}

// A place between two lists.
data Gap { items_before: Size, last_weight: Int, next_size: Size, weight_after: Int }

// For each gap that's wide enough, returns the least weight that needs one of the lists before it.
// Those have to have enough items to fill the page.
inline fn gaps(
  sizes: [Term<Size>],
  given: Weight,
  wanted: Int,
  is_wide: fn(Gap) -> Bool,
) -> List<Int> {
  proved require given + sizes.sum(term => term.weight) <= Int.max_value()

  var found = List<Int>(), items_before: Size = 0, weight_after = weight_of(sizes)
  for i, last in sizes {
    next = sizes.get(i + 1) else break
    items_before = add_sizes(items_before, last.list)
    weight_after -= last.weight
    gap = Gap { items_before, last_weight: last.weight, next_size: next.list, weight_after }
    if last.weight > 0 and items_before >= wanted and is_wide(gap) {
      found.push(given + weight_after + 1)
    }
  }

  found
}
