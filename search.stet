// Walks through all the lists together, and leaps over the items that can't qualify.
//
// Between candidates, each list that has items left is in one of two places. A list that's *ahead*
// has been moved past the last candidate, and its next item is known. A list that's *behind* hasn't
// been read lately, and might have any item. The search leaves as many of the long lists behind as
// it can, while keeping one rule:
//
//     The lists that are behind are never enough, by themselves, to make an item qualify.
//
// So an item that qualifies is in some list that's ahead, and the least of their next items is the
// next candidate. A list that's behind is only read, by galloping, while the candidate still has a
// chance. If it overshoots, it joins those that are ahead, which lets a shorter list fall behind
// and leap in its turn.

import ./clues { Clue, Weight, WeightOverflow, total_weight }
import ./exclusions { Exclusions }
import ./gallop { count_below }
import ./support { Goal, Support }

// An item that qualifies. Its supporters are the positions, in ascending order, of all the clues
// that have it, and its weight is the sum of theirs.
pub data Match<T: Owned> { item: T, weight: Weight, supporters: List<Int> }

// The unread part of a clue's list, and the clue's position among the caller's.
type Cursor<T: Owned> { rest: [T], support: Support, position: Int }

// The cursors are sorted from the cheapest to read to the dearest, and a rank is an index in them.
type Rank = Size

// The next item of a list that's ahead.
type Head<T: Owned> { item: read T, rank: Rank }

pub type Search<T: Ordered + Copy + Owned> {
  goal: Goal,
  cursors: List<Cursor<T>>,
  exclusions: Exclusions<T>,
  ahead: Heap<Head<T>> = Heap(),
  behind: Heap<Rank> = Heap(),
  behind_support: Support = Support {},
  // The lists that were found to have the last candidate.
  holders: List<Rank> = [],
}

// Starts a search that gives the same matches as `find`, one at a time. It borrows the lists.
pub fn Search.new(clues: [Clue<T>], threshold: Int) -> Search<T> fails WeightOverflow {
  total = total_weight(clues)

  var cursors = List<Cursor<T>>(), exclusions = Exclusions<T>()
  for position, clue in clues {
    if clue.role == :forbidden {
      exclusions.add(clue.items)
      continue
    }

    support = Support { weight: clue.weight, required_lists: Int(clue.role == :required) }
    cursors.push(Cursor { rest: clue.items, support, position })
  }

  cursors.sort_by(cursor => cursor.cost(total))

  goal = Goal { threshold, required_lists: clues.count(clue => clue.role == :required) }
  var search = Search { goal, cursors, exclusions }
  for rank in 0..search.cursors.size { search.put_ahead(rank) }
  search
}

pub Search<T: Ordered + Copy + Owned> is Iterator {
  fn next(edit self) -> Match<T>? {
    loop {
      item = try @next_candidate()
      if @judge(item) is some(weight) {
        var supporters = @holders.map(rank => @cursors[rank].position)
        supporters.sort()
        return Match { item, weight, supporters }
      }
    }
  }
}

// Like `next`, but doesn't build the match.
internal fn Search.next_weight(edit self) -> Weight? {
  loop {
    item = try @next_candidate()
    if @judge(item) is some(weight) { return weight }
  }
}

// It can't be lowered, since the lists that are behind might then be enough by themselves.
internal fn Search.raise_threshold(edit self, threshold: Int) {
  require threshold >= @goal.threshold

  @goal.threshold = threshold
}

// Returns the least item of the lists that are ahead, and makes those that have it the holders.
fn Search.next_candidate(edit self) -> read T? {
  first = try @ahead.pop(comes_first)
  @holders.clear()
  @holders.push(first.rank)
  while @ahead.peek() is some(head) and head.item == first.item {
    @holders.push(head.rank)
    @ahead.pop(comes_first)
  }

  first.item
}

// Returns the candidate's weight if it qualifies, and moves on from it in either case.
fn Search.judge(edit self, item: T) -> Weight? {
  // This is the most that the item could have. It's exact once no list is behind.
  var possible = copy @behind_support
  for rank in @holders { possible.add(@cursors[rank].support) }

  while possible.meets(@goal) and @take_cheapest_behind() is some(rank) {
    if @cursors[rank].leap_to(item) {
      @holders.push(rank)
    } else {
      possible.remove(@cursors[rank].support)
      @put_ahead(rank)
    }
  }

  @move_past(item)
  if possible.meets(@goal) and not @exclusions.leap_to(item) { possible.weight } else { none }
}

// Leaves the item's holders behind, and then moves the cheapest lists ahead until the rest aren't
// enough by themselves.
fn Search.move_past(edit self, item: T) {
  for rank in @holders {
    @behind.push(rank, is_cheaper)
    @behind_support.add(@cursors[rank].support)
  }

  while @behind_support.meets(@goal) and @take_cheapest_behind() is some(rank) {
    @cursors[rank].leap_past(item)
    @put_ahead(rank)
  }
}

fn Search.take_cheapest_behind(edit self) -> Rank? {
  rank = try @behind.pop(is_cheaper)
  @behind_support.remove(@cursors[rank].support)
  rank
}

// A list that has run out is dropped instead.
fn Search.put_ahead(edit self, rank: Rank) {
  rest = @cursors[rank].rest
  if not rest.is_empty() { @ahead.push(Head { item: rest[0], rank }, comes_first) }
}

// How many items it takes to keep this list ahead, for each unit of weight that this denies to the
// lists behind. A required list denies them everything. It only affects speed, never the answer.
fn Cursor.cost(self, total: Weight) -> F64 {
  denied = if @support.required_lists > 0 { total } else { @support.weight }
  if denied == 0 { F64.infinity() } else { F64(@rest.size) / F64(denied) }
}

// Skips the items that are less than this one, and returns whether the list has it.
fn Cursor.leap_to<T: Ordered + Owned>(edit self, item: T) -> Bool {
  @rest = @rest[count_below(@rest, item)..]
  not @rest.is_empty() and @rest[0] == item
}

fn Cursor.leap_past<T: Ordered + Owned>(edit self, item: T) {
  if @leap_to(item) { @rest = @rest[1..] }
}

fn comes_first<T: Ordered + Owned>(a: Head<T>, b: Head<T>) -> Bool { a.item < b.item }

fn is_cheaper(a: Rank, b: Rank) -> Bool { a < b }
