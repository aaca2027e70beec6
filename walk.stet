// Walks through all the lists together, a window at a time, and leaps over what can't qualify.

part proofs/walk

import ./clues { Weight, is_searchable, support_in }
import ./counting { Support, reaches }
import ./gallop { count_below }
import ./podium { Podium, Weighable }
import ./quantiles { quantiles }
import ./ranking { Band }
import ./rounds { Divided, start_small }
import ./shortlist { Ranked, Room, Shortlist }
import ./sizes { add_sizes, total_size }
import ./sorted_list { is_ascending }
import ./support { alike_in_any_order, alike_one_by_one, meets, same_support, weight_held }
import ./terms { Term, Terms, cost }
import ./window { Window }
import ./yields { listed, yield_is_the_same_among, yield_of }

pub type Walk<T: Ordered + Copy + Owned> {
  // The part of each list that's after the last window.
  pub readonly unread: Terms<[T]>,
  // About how many items of a short list the next window takes. It starts small, for a caller who
  // only wants the first few matches.
  depth: Size,
}
  claim is_searchable(@unread) and @depth >= 1

// How many items the optional and required lists have left.
pub spec fn Walk.size(self) -> Int {
  claim result >= 0

  size_of(@unread.optional) + size_of(@unread.required)
}

// Whether `first` and then `rest` are parts of `whole` that have all of its matches between them.
internal spec fn is_split<T: Ordered + Copy + Owned>(
  whole: Terms<[T]>,
  first: Terms<[T]>,
  rest: Terms<[T]>,
  threshold: Int,
) -> Bool {
  (every item: T {
    (support, in_first, in_rest) =
      (support_in(whole, item), support_in(first, item), support_in(rest, item))
    (in_first is none or in_first == support)
      and (in_rest is none or in_rest == support)
      and if reaches(support, threshold) { in_first is not none or in_rest is not none }
  })
    and every earlier: T {
      every later: T {
        if support_in(first, earlier) is not none and support_in(rest, later) is not none {
          earlier < later
        }
      }
    }
}

const usual_depth = 512

// Cutting a list at a window's or a part's end costs about as much as reading this many items.
const cut_cost = 8

// A window that would merge more items than this is made shallower.
const most_merged = 1 << 17

internal fn Walk.new(take terms: Terms<[T]>) -> Walk<T> {
  proved require is_searchable(terms)

  Walk { depth: (256 / (terms.count() + 1)).clamp(1, 16), unread: terms }
}

// Searches the next window, or returns none if nothing that's left can qualify. The threshold
// mustn't fall from one call to the next, since what was leapt over is gone.
pub fn Walk.next_window(edit self, threshold: Int) -> Window<T>? {
  claim terminates
  claim if result is some(window) {
    window.is_searched()
      and window.threshold == threshold
      and is_split(old @unread, window.terms, @unread, threshold)
      and @size() < (old self).size()
  } else {
    identical(self, old self)
      and every item: T { not reaches(support_in(@unread, item), threshold) }
  }

  need = @unread.need(threshold)

  start = try @earliest(0, need)
  var depth = @depth, end = @earliest(depth, need)
  while depth > 1 and @is_too_deep(depth, end) {
    depth /= 2
    end = @earliest(depth, need)
  }

  // Where lists follow one another, half the depth may leave next to nothing.
  if depth < @depth and end is some(near) {
    far = @end_of_full_window()
    if not (far is some(item) and item <= near) { end = far }
  }

  prove has_items_before(@unread.optional, end) or has_items_before(@unread.required, end)
  terms = Terms {
    optional: cut(edit @unread.optional, start, end),
    required: cut(edit @unread.required, start, end),
    forbidden: cut(edit @unread.forbidden, start, end),
  }

  proof cutting_keeps_support(terms, old @unread, item => start <= item and is_before(item, end))
  proof cutting_keeps_support(
    @unread,
    old @unread,
    item => start <= item and not is_before(item, end),
  )

  // Among many lists, a window has to go deeper than usual to pay for cutting them all.
  window = Window.search(terms, threshold, depth)
  cuts = cut_cost * @unread.count()
  is_shallow = max(depth, window.items_read()) < cuts
    or (depth < usual_depth and window.items_read() < most_merged / 4)
  @depth = if is_shallow { 2 * depth } else { depth }
  window
}

// Offers the next window's weights that might change the answer. Returns false if the walk is over.
pub fn Walk.offer_for_highest(edit self, edit podium: Podium) -> Bool {
  claim podium.wanted == old podium.wanted and podium.floor == old podium.floor
  claim if result { @size() < (old self).size() }
  claim every threshold: Weight {
    if threshold >= podium.floor {
      podium.count_after(threshold, if result { yield_of(@unread, threshold) } else { 0 })
        == (old podium).count_after(threshold, yield_of(old @unread, threshold))
    }
  }

  least = podium.threshold()
  window = @next_window(least) else return false

  prove every threshold: Weight {
    if threshold >= least {
      yield_of(old @unread, threshold)
        == yield_of(window.terms, threshold) + yield_of(@unread, threshold)
    }
  } by {
    splitting_keeps_yield(old @unread, window.terms, @unread, least, threshold)
  }

  window.offer_weights(edit podium)
  true
}

// Offers the next window's matches that might get onto the page. Returns false if the walk is over.
internal fn Walk.offer_for_page(edit self, band: Band<T>, edit best: Shortlist<T>) -> Bool {
  proved require best.is_ready(band, item => support_in(@unread, item))
  claim if result { @size() < (old self).size() }
  claim best.has_searched(
    old best,
    band,
    item => support_in(old @unread, item),
    item => if result { support_in(@unread, item) } else { none },
  )

  least = best.threshold(band) else return false
  window = @next_window(least) else return false
  best.offer_all(band, window.ranks())
  true
}

// Leaves out the items that are less than this one.
pub fn Walk.leap_to(edit self, start: T) {
  claim every item: T {
    support_in(@unread, item) == if start <= item { support_in(old @unread, item) } else { none }
  }

  _ = cut(edit @unread.optional, start, start)
  _ = cut(edit @unread.required, start, start)
  _ = cut(edit @unread.forbidden, start, start)
  proof cutting_keeps_support(@unread, old @unread, item => start <= item)
}

fn Walk.count_matches(take self, threshold: Int) -> Size {
  claim terminates
  claim result == yield_of(@unread, threshold)

  spec whole = @unread
  var walk = self, count: Size = 0
  loop {
    decreases walk.size()
    invariant count + yield_of(walk.unread, threshold) == yield_of(whole, threshold)

    spec unread = walk.unread
    window = walk.next_window(threshold) else return count
    proof splitting_keeps_yield(unread, window.terms, walk.unread, threshold, threshold)
    count = add_sizes(count, window.match_count())
  }
}

fn Walk.is_too_deep(self, depth: Size, end: T?) -> Bool {
  proved require depth >= 1

  if @unread.optional.size <= most_merged / depth { return false }
  merged = total_size(@unread.optional, term => count_before(term.list.first_items(depth), end))
  merged > @full_window()
}

// How many items a window may merge, which is enough to pay for cutting the lists several times.
fn Walk.full_window(self) -> Int { max(most_merged, 4 * cut_cost * @unread.count()) }

// Returns where to end a window that's at least half full, or none if one can hold all that's left.
// It merges the lists a stride at a time. The strides that it takes fill half the window, and each
// list has at most one more stride before the end.
fn Walk.end_of_full_window(self) -> T? {
  strides = max(1, @unread.count())
  stride = @full_window() / strides / 2
  var places = Heap<Place<T>>()
  for term in @unread.optional + @unread.required {
    if stride_through(term.list, stride) is some(place) { places.push(place, is_earlier) }
  }

  for _ in 0..strides {
    first = try places.pop(is_earlier)
    if stride_through(first.rest, stride) is some(place) { places.push(place, is_earlier) }
  }

  copy (try places.peek()).item
}

// An item, and what its list has from there on.
type Place<T: Owned> { item: read T, rest: [T] }

fn stride_through<T: Owned>(list: [T], stride: Size) -> Place<T>? {
  Place { item: try list.get(stride), rest: list[stride..] }
}

fn is_earlier<T: Ordered + Owned>(a: Place<T>, b: Place<T>) -> Bool { a.item < b.item }

// A part with fewer items to read isn't worth handing to another core.
const least_part = 1024
const most_parts = 32

// Divides what's left into walks that follow one another, and that have about as much to read each.
// For a search that goes in rounds, the first ones are smaller.
pub fn Walk.divide(take self, threshold: Int, in_rounds: Bool = false) -> Parts<T> {
  claim every item: T { support_in(result.terms, item) == support_in(@unread, item) }

  spec given = @unread
  @unread.optional.sort_by(term => cost(term.list.size, term.weight))
  prove every item: T { support_in(@unread, item) == support_in(given, item) } by {
    alike_in_any_order(@unread.optional, given.optional, list => list.has(item))
  }

  leaders = @unread.leaders(threshold, list => list.size)
  part_size = max(least_part, cut_cost * @unread.count())
  parts = min(total_size(leaders, term => term.list.size) / part_size, most_parts)
  lists = leaders.map(term => term.list)
  prove every term in leaders { is_ascending(term.list) }
  var bounds = quantiles(lists, parts)
  small = if in_rounds { start_small(edit bounds, lists, part_size) } else { 0 }
  Parts { terms: @unread, bounds, small }
}

// Each bound ends one part, and starts the next.
pub type Parts<T: Ordered + Copy + Owned> {
  pub readonly terms: Terms<[T]>,
  bounds: List<T>,
  small: Size,
}
  claim is_searchable(@terms) and @bounds.sorted((a, b) => a < b)

// Whether the item is in one of the first `count` parts.
pub spec fn Parts.is_in_first(self, count: Int, item: T) -> Bool {
  count > 0 and (count > @bounds.size or item < @bounds[count - 1])
}

internal fn Parts.walk(self, index: Int) -> Walk<T> {
  proved require 0 <= index < @count()
  claim every item: T {
    support_in(result.unread, item)
      == if @is_in_first(index + 1, item) and not @is_in_first(index, item) {
        support_in(@terms, item)
      } else {
        none
      }
  }

  var terms = copy @terms
  if not @bounds.is_empty() {
    @narrow(edit terms.optional, index)
    @narrow(edit terms.required, index)
    @narrow(edit terms.forbidden, index)
    proof cutting_keeps_support(
      terms,
      @terms,
      item => @is_in_first(index + 1, item) and not @is_in_first(index, item),
    )
  }

  Walk { unread: terms, depth: usual_depth / 4 }
}

internal fn Parts.count_in(self, part: Int, threshold: Int) -> Size {
  proved require 0 <= part < @count()
  claim result == @yield_before(part + 1, threshold) - @yield_before(part, threshold)

  walk = @walk(part)
  proof yield_is_the_same_among(listed(@terms), walk.unread, threshold)
  walk.count_matches(threshold)
}

pub Parts<T: Ordered + Copy + Owned> is Divided {
  fn count(self) -> Size { @bounds.size + 1 }
  fn small_parts(self) -> Size { @small }
}

pub Parts<T: Ordered + Copy + Owned> is Weighable {
  spec fn yield_before(self, part: Int, threshold: Int) -> Int {
    listed(@terms)
      .count(item => @is_in_first(part, item) and reaches(support_in(@terms, item), threshold))
  }

  fn offer_part(self, part: Int, edit podium: Podium) {
    claim terminates

    var walk = @walk(part)
    spec whole = walk.unread
    prove every threshold: Weight {
      yield_of(whole, threshold)
        == @yield_before(part + 1, threshold) - @yield_before(part, threshold)
    } by {
      yield_is_the_same_among(listed(@terms), whole, threshold)
    }

    loop {
      decreases walk.size()
      invariant every threshold: Weight {
        if threshold >= podium.floor {
          podium.count_after(threshold, yield_of(walk.unread, threshold))
            == (old podium).count_after(threshold, yield_of(whole, threshold))
        }
      }

      if not walk.offer_for_highest(edit podium) { return }
    }
  }
}

pub Parts<T: Ordered + Copy + Owned> is Ranked {
  spec fn support_from(self, part: Int, item: T) -> Support? {
    if @is_in_first(part, item) { none } else { support_in(@terms, item) }
  }

  fn best_in_part(self, part: Int, band: Band<T>, size: Room) -> Shortlist<T> {
    claim terminates

    var walk = @walk(part), best = Shortlist<T>.new(size)
    spec (empty, whole) = (best, walk.unread)
    loop {
      decreases walk.size()
      invariant best.has_searched(
        empty,
        band,
        item => support_in(whole, item),
        item => support_in(walk.unread, item),
      )

      if not walk.offer_for_page(band, edit best) { return best }
    }
  }
}

fn Parts.narrow(self, edit terms: [Term<[T]>], index: Int) {
  proved require 0 <= index < @count() and every term in terms { is_ascending(term.list) }
  claim are_cut(
    terms,
    old terms,
    item => @is_in_first(index + 1, item) and not @is_in_first(index, item),
  )

  for edit term in terms {
    // Both ends bisect the whole list, so their first steps are the same, and stay in the cache.
    list = term.list
    start = if @bounds.get(index - 1) is some(first) {
      list.partition_point(item => item < first)
    } else {
      0
    }

    end = if @bounds.get(index) is some(next) {
      list.partition_point(item => item < next)
    } else {
      list.size
    }

    term.list = list[start..end]
  }
}

// Returns the least item that could qualify if every list lost this many of its first items. So
// the lists that have more than that many items before it aren't enough by themselves.
fn Walk.earliest(self, depth: Size, need: Weight) -> T? {
  claim if result is some(item) {
    is_head(@unread.optional, depth, item) or is_head(@unread.required, depth, item)
  }

  claim every item: T {
    if depth == 0 and meets(@unread, list => list.has(item), need) { not is_before(item, result) }
  }

  var bound: read T? = none
  if need > 0 or @unread.required.is_empty() {
    bound = try earliest_optional(@unread.optional, depth, need)
  }

  for done, term in @unread.required {
    invariant if bound is some(item) {
      is_head(@unread.optional, depth, item) or is_head(@unread.required, depth, item)
    } else {
      done == 0 and @unread.required.size > 0
    }

    invariant every item: T {
      if depth == 0 and meets(@unread, list => list.has(item), need) and bound is some(least) {
        least <= item
      }
    }

    head = try term.list.get(depth)
    if not (bound is some(item) and item >= head) { bound = head }
  }

  copy try bound
}

inline fn earliest_optional<T: Ordered + Copy + Owned>(
  terms: [Term<[T]>],
  depth: Size,
  need: Weight,
) -> read T? {
  proved require terms.sum(term => term.weight) <= Int.max_value()
  proved require every term in terms { is_ascending(term.list) }
  claim if result is some(item) { is_head(terms, depth, item) }
  claim every item: T {
    if depth == 0
        and weight_held(terms, list => list.has(item)) >= need
        and (need > 0 or any term in terms { term.list.has(item) }) {
      result is some(least) and least <= item
    }
  }

  var heads = terms.filter(term => term.list.size > depth), weight = 0
  heads.sort_with((a, b) => a.list[depth] < b.list[depth])
  prove every head in heads {
    head.list.size > depth and is_ascending(head.list) and is_head(terms, depth, head.list[depth])
  }

  for at, head in heads {
    invariant weight == heads[..at].sum(term => term.weight) and (at == 0 or weight < need)

    weight += head.weight
    if weight >= need {
      prove every item: T {
        if depth == 0 and item < head.list[0] {
          weight_held(terms, list => list.has(item)) <= weight - head.weight
            and (at > 0 or every term in terms { not term.list.has(item) })
        }
      } by {
        earlier_items_are_too_light(terms, heads, at, item)
      }

      return head.list[depth]
    }
  }

  prove every item: T {
    if depth == 0 {
      weight_held(terms, list => list.has(item)) <= weight
        and (heads.size > 0 or every term in terms { not term.list.has(item) })
    }
  } by {
    earlier_items_are_too_light(terms, heads, heads.size, item)
  }

  none
}

// Returns what each list has from `start` up to `end`, and leaves it with what comes after that.
fn cut<T: Ordered + Copy + Owned>(edit unread: [Term<[T]>], start: T, end: T?) -> List<Term<[T]>> {
  from unread
  proved require every term in unread { is_ascending(term.list) }
  claim are_cut(result, old unread, item => start <= item and is_before(item, end))
  claim are_cut(unread, old unread, item => start <= item and not is_before(item, end))
  claim size_of(unread) <= size_of(old unread) - Int(has_items_before(old unread, end))

  var parts = List<Term<[T]>>()
  parts.reserve(unread.size)
  for edit term in unread {
    (part, rest) = cut_list(term.list, start, end)
    parts.push(Term { ..term, list: part })
    term.list = rest
  }

  parts
}

inline fn cut_list<T: Ordered + Copy + Owned>(list: [T], start: T, end: T?) -> ([T], [T]) {
  from list
  proved require is_ascending(list)
  claim is_ascending(result.0) and is_ascending(result.1)
  claim every item: T {
    result.0.has(item) == (list.has(item) and start <= item and is_before(item, end))
  }

  claim every item: T {
    result.1.has(item) == (list.has(item) and start <= item and not is_before(item, end))
  }

  claim result.1.size <= list.size - Int(list.size > 0 and is_before(list[0], end))

  rest = list[count_below(list, start)..]
  size = count_before(rest, end)
  (rest[..size], rest[size..])
}

fn count_before<T: Ordered>(items: [T], end: T?) -> Size {
  if end is some(item) { count_below(items, item) } else { items.size }
}
