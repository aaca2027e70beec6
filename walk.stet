// Walks through all the lists together, a window at a time, and leaps over what can't qualify.

import ./clues { Weight }
import ./gallop { count_below }
import ./quantiles { quantiles }
import ./terms { Term, Terms, cost }
import ./window { Window }

pub type Walk<T: Ordered + Copy + Owned> {
  // The part of each list that's after the last window.
  unread: Terms<[T]>,
  // About how many items of a short list the next window takes. It starts small, for a caller who
  // only wants the first few matches.
  depth: Size = least_depth,
}

const least_depth = 16
const most_depth = 512

// About how many items a window can merge without outgrowing the processor's cache.
const window_items = 524_288

pub fn Walk.new(take terms: Terms<[T]>) -> Walk<T> { Walk { unread: terms } }

// Searches the next window, or returns none if nothing that's left can qualify. The threshold
// mustn't fall from one call to the next, since what was leapt over is gone.
pub fn Walk.next_window(edit self, threshold: Int) -> Window<T>? {
  need = @unread.need(threshold)
  start = try @earliest(0, need)
  depth = @depth
  end = @earliest(depth, need)
  deepest = (window_items / (@unread.optional.size + 1)).clamp(least_depth, most_depth)
  @depth = min(2 * depth, deepest)

  terms = Terms {
    optional: cut(edit @unread.optional, start, end),
    required: cut(edit @unread.required, start, end),
    forbidden: cut(edit @unread.forbidden, start, end),
  }

  Window.search(terms, need, depth)
}

// A part with fewer items to read isn't worth handing to another core.
const least_part = 1024
const most_parts = 32

// Divides what's left into walks that follow one another, and that have about as much to read each.
pub fn Walk.divide(take self, threshold: Int) -> Parts<T> {
  @unread.optional.sort_by(term => cost(term.list.size, term.weight))
  leaders = match @unread.lead(@unread.need(threshold), list => list.size) {
    some(:required(index)) => @unread.required[index..index + 1]
    some(:first_optional(count)) => @unread.optional[..count]
    none => []
  }

  parts = min(leaders.sum(term => term.list.size) / least_part, most_parts)
  bounds = quantiles(leaders.map(term => term.list), parts)
  Parts { terms: @unread, bounds }
}

// Each bound ends one part, and starts the next.
pub type Parts<T: Ordered + Copy + Owned> { terms: Terms<[T]>, bounds: List<T> }

pub fn Parts.count(self) -> Size { @bounds.size + 1 }

pub fn Parts.walk(self, index: Int) -> Walk<T> {
  var terms = copy @terms
  if not @bounds.is_empty() {
    @narrow(edit terms.optional, index)
    @narrow(edit terms.required, index)
    @narrow(edit terms.forbidden, index)
  }

  Walk { unread: terms, depth: most_depth / 4 }
}

fn Parts.narrow(self, edit terms: [Term<[T]>], index: Int) {
  for edit term in terms {
    if @bounds.get(index) is some(end) {
      term.list = term.list[..term.list.partition_point(item => item < end)]
    }

    if @bounds.get(index - 1) is some(start) {
      term.list = term.list[term.list.partition_point(item => item < start)..]
    }
  }
}

// Returns the least item that could qualify if every list lost this many of its first items. So
// the lists that have more than that many items before it aren't enough by themselves.
fn Walk.earliest(self, depth: Size, need: Weight) -> T? {
  var bound: read T? = none
  if need > 0 or @unread.required.is_empty() {
    var heads = @unread.optional.filter(term => term.list.size > depth), weight = 0
    heads.sort_with((a, b) => a.list[depth] < b.list[depth])
    for head in heads {
      weight += head.weight
      if weight >= need {
        bound = head.list[depth]
        break
      }
    }

    if bound is none { return none }
  }

  for term in @unread.required {
    head = try term.list.get(depth)
    if not (bound is some(item) and item >= head) { bound = head }
  }

  copy try bound
}

// Returns what each list has from `start` up to `end`, and leaves it with what comes after that.
fn cut<T: Ordered>(edit unread: [Term<[T]>], start: T, end: T?) -> List<Term<[T]>> {
  from unread

  var parts = List<Term<[T]>>()
  parts.reserve(unread.size)
  for edit term in unread {
    rest = term.list[count_below(term.list, start)..]
    size = if end is some(item) { count_below(rest, item) } else { rest.size }
    parts.push(Term { ..term, list: rest[..size] })
    term.list = rest[size..]
  }

  parts
}
