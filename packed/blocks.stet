// Walks through the blocks of all the lists together, and leaps over those that can't have a match.

part proofs/blocks

import ../clues { Weight }
import ../counting { Support }
import ../gallop { count_below }
import ../support { alike_one_by_one, are_alike, meets, mentions, same_support, support_of }
import ../terms { Term, Terms, cost }
import ./list { SortedList, after_keys, before_keys, block_size }
import ./scale { Scale, has_mark, most_exact_lists }
import ./sifter { Marked, are_valid, can_sift, support_at, tally_at, worth_bounds_weight }

pub type Lists = Terms<read SortedList>

pub spec fn support_in(lists: Lists, item: Int) -> Support? {
  support_of(lists, list => list.has(item))
}

pub spec fn meets_in(lists: Lists, item: Int, need: Int) -> Bool {
  meets(lists, list => list.has(item), need)
}

// How much weight the optional lists have to supply.
pub spec fn need_of(lists: Lists, threshold: Int) -> Int {
  max(threshold - lists.required.sum(term => term.weight), 0)
}

// One of a group of lists, by its index, and the index and the key of a block in it.
type Cursor { list: Int, at: Int, key: Int }

// The lists that may have the next block to be tried, and those that resume later. A block costs
// nothing for the lists that don't have it, however many there are.
type Cursors { present: List<Cursor>, absent: Heap<Cursor> = Heap() }

pub type Blocks {
  // The block that the walk is at, and what the lists have in it, with the cheapest first.
  pub readonly key: Int,
  pub readonly pieces: Terms<Marked> = Terms {},
  pub readonly lists: Lists,
  pub readonly end: Int,
  optional: Cursors,
  forbidden: Cursors,
  // How many blocks of each required list have been passed.
  required_at: List<Int>,
}

pub spec fn Blocks.is_valid(self) -> Bool {
  before_keys - 1 <= @key <= @end <= after_keys and @can_try(@key + 1) and @lists.weights_fit()
}

// Starts just before the blocks whose keys are from `start` up to `end`.
internal fn Blocks.new(take lists: Lists, start: Int, end: Int) -> Blocks {
  proved require before_keys <= start <= end <= after_keys and lists.weights_fit()
  claim result.is_valid()
    and result.key == start - 1
    and result.end == end
    and identical(result.lists, lists)

  Blocks {
    key: start - 1,
    end,
    optional: Cursors.new(lists.optional.size, start - 1),
    forbidden: Cursors.new(lists.forbidden.size, start - 1),
    required_at: List.filled(lists.required.size, 0),
    lists,
  }
}

// Moves to the next block that enough of the lists have, or returns false if there's none.
internal fn Blocks.advance(edit self, scale: Scale) -> Bool {
  proved require @is_valid() and scale.list_count == @lists.optional.size
  claim terminates
  claim @is_valid() and has_no_match(@lists, scale.need, old @key + 1, @key)
  claim if result {
    old @key < @key < @end and @is_gathered(marks_of(scale, @lists))
  } else {
    @key == @end
  }

  var key = @key + 1
  while key < @end {
    decreases after_keys - key

    // No leap has passed a match, and no cursor has passed a block that's still to be tried.
    invariant has_no_match(@lists, scale.need, @key + 1, min(key, @end))
    invariant @key == old @key and @key < key <= after_keys + 1 and @can_try(key)

    // Both groups are asked every time, since either may have the short list that leaps furthest.
    next = max(@leap_required(key), @leap_optional(key, scale.need))
    if next == key {
      @key = key
      @gather_pieces(scale)
      return true
    }

    key = next
  }

  @key = @end
  false
}

// Returns this key if every required list has it, and otherwise the next one that they all might.
fn Blocks.leap_required(edit self, key: Int) -> Int {
  proved require key < after_keys and are_behind(@lists.required, @required_at, key)
  claim key <= result <= after_keys and are_behind(@lists.required, @required_at, key)
  claim if result == key {
    every i, term in @lists.required { term.list.keys.get(@required_at[i]) == key }
  } else {
    any term in @lists.required { has_no_block(term.list, key, result) }
  }

  var latest = key
  for i, term in @lists.required {
    latest = max(latest, leap(term.list, edit @required_at[i], key))
  }

  latest
}

// Returns this key if enough of the optional lists have it, and otherwise the next one that enough
// of them might.
fn Blocks.leap_optional(edit self, key: Int, need: Weight) -> Int {
  proved require @lists.weights_fit()
  proved require key < @end <= after_keys and are_cursors(@optional, @lists.optional, key, @end)
  claim terminates
  claim key <= result <= after_keys and are_cursors(@optional, @lists.optional, key, @end)
  claim has_no_match(@lists, need, key, min(result, @end))
  claim if result == key {
    are_all_present(@optional.present, @lists.optional, key, key + 1)
      and every cursor in @optional.present {
        is_at_block(cursor, @lists.optional) and cursor.key == key
      }
  }

  @optional.catch_up(@lists.optional, key, @end)
  proof present_weigh_no_more(@optional.present, @lists.optional)
  var weight = @optional.weight(@lists.optional)
  if weight >= need and not (@optional.present.is_empty() and @lists.required.is_empty()) {
    proof others_are_absent(@optional, @lists.optional, key, key + 1, @end)
    return key
  }

  // Nothing can qualify until enough lists have resumed, so the earlier ones leap to the last.
  var next = after_keys
  while @optional.absent.peek() is some(first) {
    decreases @optional.absent.size
    invariant are_cursors(@optional, @lists.optional, key, @end)
    invariant every cursor in @optional.absent.items() { cursor.key > key }
    invariant weight == weight_present(@optional.present, @lists.optional)
      and (weight < need or (@optional.present.is_empty() and @lists.required.is_empty()))

    proof present_weigh_no_more(@optional.present + [first], @lists.optional)
    weight += @lists.optional[first.list].weight
    if weight >= need {
      next = first.key
      break
    }

    @optional.present.push(first)
    @optional.absent.pop(resumes_sooner)
  }

  proof {
    soonest_is_first(@optional.absent.items())
    others_are_absent(@optional, @lists.optional, key, min(next, @end), @end)
    too_few_are_present(@optional.present, @lists, need, key, min(next, @end))
  }

  next
}

fn Blocks.gather_pieces(edit self, scale: Scale) {
  proved require scale.list_count == @lists.optional.size and @lists.weights_fit()
  proved require before_keys <= @key < @end <= after_keys and @can_try(@key)
  proved require are_all_present(@optional.present, @lists.optional, @key, @key + 1)
  proved require every cursor in @optional.present {
    is_at_block(cursor, @lists.optional) and cursor.key == @key
  }

  proved require every i, term in @lists.required { term.list.keys.get(@required_at[i]) == @key }
  claim @can_try(@key) and @is_gathered(marks_of(scale, @lists))

  optional = @lists.optional[..]
  @optional.present.sort_by(cursor => {
    cost(optional[cursor.list].list.piece(cursor.at).size, optional[cursor.list].weight)
  })

  prove every cursor in @optional.present {
    is_cursor(cursor, optional, @key) and is_at_block(cursor, optional) and cursor.key == @key
  }

  @pieces.optional.clear()
  for done, cursor in @optional.present {
    invariant are_optional_pieces(
      @pieces.optional,
      @optional.present[..done],
      optional,
      @key,
      marks_of(scale, @lists),
    )

    term = optional[cursor.list]
    @pieces.optional.push(piece_of(term, cursor.at, scale.mark(cursor.list, term.weight)))
  }

  @pieces.required.clear()
  for i, term in @lists.required {
    invariant are_required_pieces(@pieces.required, @lists.required[..i], @key)

    @pieces.required.push(piece_of(term, @required_at[i], 0))
  }

  @forbidden.catch_up(@lists.forbidden, @key, @end)
  @pieces.forbidden.clear()
  for done, cursor in @forbidden.present {
    invariant @pieces.forbidden.size == done and every k, piece in @pieces.forbidden {
      is_piece_of(piece, @lists.forbidden[@forbidden.present[k].list], @key)
    }

    @pieces.forbidden.push(piece_of(@lists.forbidden[cursor.list], cursor.at, 0))
  }

  proof present_lists_forbid_all(@pieces.forbidden, @forbidden.present, @lists.forbidden, @key)
}

inline fn Cursors.new(count: Size, key: Int) -> Cursors {
  Cursors { present: List.filled_by(count, list => Cursor { list, at: 0, key }) }
}

// Makes `present` the lists that have this key.
fn Cursors.catch_up(edit self, terms: [Term<read SortedList>], key: Int, end: Int) {
  proved require key < end <= after_keys and are_cursors(self, terms, key, end)
  claim terminates
  claim are_cursors(self, terms, key, end)
  claim every cursor in @present { is_at_block(cursor, terms) and cursor.key == key }
  claim every cursor in @absent.items() { cursor.key > key }

  while @absent.peek() is some(first) and first.key <= key {
    decreases @absent.size
    invariant are_cursors(self, terms, key, end)

    @present.push(first)
    @absent.pop(resumes_sooner)
  }

  spec waiting = @present
  var kept = 0
  for i in 0..@present.size {
    invariant 0 <= kept <= i
      and @present.size == waiting.size
      and every k in i..waiting.size { @present[k] == waiting[k] }

    // The cursors that were kept are at this key.
    invariant every cursor in @present[..kept] { is_at_block(cursor, terms) and cursor.key == key }

    // Those in the heap are after it.
    invariant every cursor in @absent.items() { is_at_block(cursor, terms) and cursor.key > key }

    invariant every list, term in terms {
      spec count = cursors_for(@present[..kept], list)
        + cursors_for(waiting[i..], list)
        + cursors_for(@absent.items(), list)
      count == 1 or (count == 0 and has_no_block(term.list, key, end))
    }

    var cursor = @present[i]
    cursor.key = leap(terms[cursor.list].list, edit cursor.at, key)
    if cursor.key == key {
      spec before = @present[..kept]
      @present[kept] = cursor
      kept += 1
      prove @present[..kept] == before + [cursor]
    } else if cursor.key < end {
      @absent.push(cursor, resumes_sooner)
    }
  }

  @present.truncate(kept)
}

inline fn Cursors.weight(self, terms: [Term<read SortedList>]) -> Weight {
  proved require every cursor in @present { 0 <= cursor.list < terms.size }
  proved require weight_present(@present, terms) <= Int.max_value()
  claim result == weight_present(@present, terms)

  var total: Weight = 0
  for cursor in @present { total += terms[cursor.list].weight }

  total
}

inline fn piece_of(term: Term<read SortedList>, at: Int, mark: u8) -> Term<Marked> {
  proved require 0 <= at < term.list.keys.size
  claim is_piece_of(result, term, term.list.keys[at]) and result.list.mark == mark

  list = Marked { piece: term.list.piece(at), mark }
  Term { list, weight: term.weight, position: term.position }
}

// Gallops to the list's first block that isn't before `key`, and returns that block's key.
inline fn leap(list: SortedList, edit at: Int, key: Int) -> Int {
  proved require key < after_keys and is_behind(list, at, key)
  claim is_behind(list, at, key) and result == (list.keys.get(at) else after_keys)
  claim key <= result <= after_keys and has_no_block(list, key, result)

  // It's nearly always this block or the next.
  for _ in 0..2 {
    found = list.keys.get(at) else return after_keys
    if found >= key { return found }
    at += 1
  }

  at += count_below(list.keys[at..], key)
  list.keys.get(at) else after_keys
}

fn resumes_sooner(a: Cursor, b: Cursor) -> Bool { a.key < b.key }
