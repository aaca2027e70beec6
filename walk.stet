// Walks through all the lists together, a window at a time, and leaps over what can't qualify.

import ./clues { Weight }
import ./gallop { count_below }
import ./quantiles { quantiles }
import ./terms { Term, Terms, cost }
import ./window { Window }

pub type Walk<T: Ordered + Copy + Owned> {
  // The part of each list that's after the last window.
  unread: Terms<[T]>,
  // About how many items of a short list the next window takes. It starts small, for a caller who
  // only wants the first few matches.
  depth: Size,
}

const usual_depth = 512

// Cutting a list at a window's or a part's end costs about as much as reading this many items.
const cut_cost = 8

// A window that would merge more items than this is made shallower.
const most_merged = 1 << 17

pub fn Walk.new(take terms: Terms<[T]>) -> Walk<T> {
  Walk { depth: (256 / (terms.count() + 1)).clamp(1, 16), unread: terms }
}

// Searches the next window, or returns none if nothing that's left can qualify. The threshold
// mustn't fall from one call to the next, since what was leapt over is gone.
pub fn Walk.next_window(edit self, threshold: Int) -> Window<T>? {
  need = @unread.need(threshold)
  start = try @earliest(0, need)
  var depth = @depth, end = @earliest(depth, need)
  while depth > 1 and @is_too_deep(depth, end) {
    depth /= 2
    end = @earliest(depth, need)
  }

  terms = Terms {
    optional: cut(edit @unread.optional, start, end),
    required: cut(edit @unread.required, start, end),
    forbidden: cut(edit @unread.forbidden, start, end),
  }

  // Among many lists, a window has to go deeper than usual to pay for cutting them all.
  window = Window.search(terms, need, depth)
  cuts = cut_cost * @unread.count()
  is_shallow = max(depth, window.items_read()) < cuts
    or (depth < usual_depth and window.items_read() < most_merged / 4)
  @depth = if is_shallow { 2 * depth } else { depth }
  window
}

fn Walk.is_too_deep(self, depth: Size, end: T?) -> Bool {
  if @unread.optional.size <= most_merged / depth { return false }
  merged = @unread.optional.sum(term => count_before(term.list.first_items(depth), end))
  merged > max(most_merged, 4 * cut_cost * @unread.count())
}

// A part with fewer items to read isn't worth handing to another core.
const least_part = 1024
const most_parts = 32

// Divides what's left into walks that follow one another, and that have about as much to read each.
pub fn Walk.divide(take self, threshold: Int) -> Parts<T> {
  @unread.optional.sort_by(term => cost(term.list.size, term.weight))
  leaders = match @unread.lead(@unread.need(threshold), list => list.size) {
    some(:required(index)) => @unread.required[index..index + 1]
    some(:first_optional(count)) => @unread.optional[..count]
    none => []
  }

  part_size = max(least_part, cut_cost * @unread.count())
  parts = min(leaders.sum(term => term.list.size) / part_size, most_parts)
  bounds = quantiles(leaders.map(term => term.list), parts)
  Parts { terms: @unread, bounds }
}

// Each bound ends one part, and starts the next.
pub type Parts<T: Ordered + Copy + Owned> { terms: Terms<[T]>, bounds: List<T> }

pub fn Parts.count(self) -> Size { @bounds.size + 1 }

pub fn Parts.walk(self, index: Int) -> Walk<T> {
  var terms = copy @terms
  if not @bounds.is_empty() {
    @narrow(edit terms.optional, index)
    @narrow(edit terms.required, index)
    @narrow(edit terms.forbidden, index)
  }

  Walk { unread: terms, depth: usual_depth / 4 }
}

fn Parts.narrow(self, edit terms: [Term<[T]>], index: Int) {
  for edit term in terms {
    if @bounds.get(index) is some(end) {
      term.list = term.list[..term.list.partition_point(item => item < end)]
    }

    if @bounds.get(index - 1) is some(start) {
      term.list = term.list[term.list.partition_point(item => item < start)..]
    }
  }
}

// Returns the least item that could qualify if every list lost this many of its first items. So
// the lists that have more than that many items before it aren't enough by themselves.
fn Walk.earliest(self, depth: Size, need: Weight) -> T? {
  var bound: read T? = none
  if need > 0 or @unread.required.is_empty() {
    var heads = @unread.optional.filter(term => term.list.size > depth), weight = 0
    heads.sort_with((a, b) => a.list[depth] < b.list[depth])
    for head in heads {
      weight += head.weight
      if weight >= need {
        bound = head.list[depth]
        break
      }
    }

    if bound is none { return none }
  }

  for term in @unread.required {
    head = try term.list.get(depth)
    if not (bound is some(item) and item >= head) { bound = head }
  }

  copy try bound
}

// Returns what each list has from `start` up to `end`, and leaves it with what comes after that.
fn cut<T: Ordered>(edit unread: [Term<[T]>], start: T, end: T?) -> List<Term<[T]>> {
  from unread

  var parts = List<Term<[T]>>()
  parts.reserve(unread.size)
  for edit term in unread {
    rest = term.list[count_below(term.list, start)..]
    size = count_before(rest, end)
    parts.push(Term { ..term, list: rest[..size] })
    term.list = rest[size..]
  }

  parts
}

fn count_before<T: Ordered>(items: [T], end: T?) -> Int {
  if end is some(item) { count_below(items, item) } else { items.size }
}
