// The order that pages give matches in, and a caller's place in it.

import ./clues { Weight }
import ./window { Match }

// A place in rank order, which needn't be a match's. It borrows no list.
pub type Bookmark<T: Ordered + Copy + Owned> { pub readonly weight: Weight, pub readonly item: T }

// A bookmark's item is or holds a NaN, so nothing ranks either before it or after it.
pub data NotANumber {}

NotANumber is Shown {
  fn text(self) -> LogLine { "the bookmark's item is or holds a NaN" }
}

// Makes a bookmark from its two parts, such as those that a link brought back.
pub fn Bookmark.of(weight: Weight, take item: T) -> Bookmark<T> fails NotANumber {
  claim fails == (item != item)
  claim if succeeds { result.weight == weight and result.item == item }

  if item != item { fail NotANumber {} }
  Bookmark { weight, item }
}

// Matches in rank order. It has the bookmark for the next page only if more matches follow.
pub data Page<T: Ordered + Copy + Owned> { matches: List<Match<T>>, next: Bookmark<T>? }

internal fn page_of<T: Ordered + Copy + Owned>(
  take matches: List<Match<T>>,
  has_more: Bool,
) -> Page<T> {
  matches.sort_with((a, b) => ranks_before(a, b))
  var next: Bookmark<T>? = none
  if has_more and matches.last() is some(last) {
    next = Bookmark { weight: last.weight, item: last.item }
  }

  Page { matches, next }
}

internal fn ranks_before<T: Ordered + Copy + Owned>(a: Match<T>, b: Match<T>) -> Bool {
  a.weight > b.weight or (a.weight == b.weight and a.item < b.item)
}

// The matches that weigh from `least` to `most`, and whose items are greater than `after`.
internal data Band<T: Ordered + Copy + Owned> { least: Int, most: Int, after: T? = none }

internal fn Band.has(self, weight: Int, item: T) -> Bool {
  @least <= weight <= @most and if @after is some(start) { start < item } else { true }
}

// Divides what ranks after a bookmark into the rest of its tie, and all that's lighter. The tie can
// be searched from the bookmark's item on, and if it fills the page, the rest needn't be searched.
internal fn bands<T: Ordered + Copy + Owned>(threshold: Int, after: Bookmark<T>?) -> List<Band<T>> {
  mark = after else return [Band { least: threshold, most: Int.max_value() }]
  [
    Band { least: max(threshold, mark.weight), most: mark.weight, after: mark.item },
    Band { least: threshold, most: mark.weight - 1 },
  ]
}
