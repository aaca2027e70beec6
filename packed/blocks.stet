// Walks through the blocks of all the lists together, and leaps over those that can't have a match.

import ../gallop { count_below }
import ../terms { Term, Terms, cost }
import ./list { SortedList, after_keys }
import ./scale { Scale }
import ./sifter { Marked }

pub type Lists = Terms<read SortedList>

// One of the optional lists, by its index, and the index and the key of a block in it.
type Cursor { list: Int, at: Int, key: Int }

pub type Blocks {
  // The block that the walk is at, and what the lists have in it, with the cheapest first.
  pub readonly key: Int,
  pub readonly pieces: Terms<Marked> = Terms {},
  pub readonly lists: Lists,
  end: Int,
  // The optional lists that had the last block that was tried, and those that resume after it.
  present: List<Cursor>,
  absent: Heap<Cursor> = Heap(),
  // How many blocks of each of the other lists have been passed.
  required_at: List<Int>,
  forbidden_at: List<Int>,
}

// Starts just before the blocks whose keys are from `start` up to `end`.
pub fn Blocks.new(take lists: Lists, start: Int, end: Int) -> Blocks {
  Blocks {
    key: start - 1,
    end,
    present: List.filled_by(lists.optional.size, list => Cursor { list, at: 0, key: start - 1 }),
    required_at: List.filled(lists.required.size, 0),
    forbidden_at: List.filled(lists.forbidden.size, 0),
    lists,
  }
}

// Moves to the next block that enough of the lists have, or returns false if there's none.
pub fn Blocks.advance(edit self, scale: Scale) -> Bool {
  var key = @key + 1
  while key < @end {
    required_key = @leap_required(key)
    if required_key > key {
      key = required_key
    } else if @leap_optional(key, scale) {
      @key = key
      @gather_pieces(scale)
      return true
    } else {
      key = @absent.peek()?.key else after_keys
    }
  }

  @key = @end
  false
}

// Returns this key if every required list has it, and otherwise the next one that they all might.
fn Blocks.leap_required(edit self, key: Int) -> Int {
  var latest = key
  for i, term in @lists.required {
    latest = max(latest, leap(term.list, edit @required_at[i], key))
  }

  latest
}

// Makes `present` the optional lists that have this key, and returns whether they're enough.
fn Blocks.leap_optional(edit self, key: Int, scale: Scale) -> Bool {
  while @absent.peek() is some(first) and first.key <= key {
    @present.push(first)
    @absent.pop(resumes_sooner)
  }

  var kept = 0, weight = 0
  for i in 0..@present.size {
    var cursor = @present[i]
    term = @lists.optional[cursor.list]
    cursor.key = leap(term.list, edit cursor.at, key)
    if cursor.key == key {
      @present[kept] = cursor
      kept += 1
      weight += term.weight
    } else if cursor.key < @end {
      @absent.push(cursor, resumes_sooner)
    }
  }

  @present.truncate(kept)
  weight >= scale.need and (kept > 0 or not @lists.required.is_empty())
}

fn Blocks.gather_pieces(edit self, scale: Scale) {
  optional = @lists.optional[..]
  @present.sort_by(cursor => {
    cost(optional[cursor.list].list.piece(cursor.at).size, optional[cursor.list].weight)
  })

  @pieces.optional.clear()
  for cursor in @present {
    @pieces.optional.push(piece_of(optional[cursor.list], cursor.at, scale.marks[cursor.list]))
  }

  @pieces.required.clear()
  for i, term in @lists.required { @pieces.required.push(piece_of(term, @required_at[i], 0)) }

  @pieces.forbidden.clear()
  for i, term in @lists.forbidden {
    if leap(term.list, edit @forbidden_at[i], @key) == @key {
      @pieces.forbidden.push(piece_of(term, @forbidden_at[i], 0))
    }
  }
}

inline fn piece_of(term: Term<read SortedList>, at: Int, mark: u8) -> Term<Marked> {
  list = Marked { piece: term.list.piece(at), mark }
  Term { list, weight: term.weight, position: term.position }
}

// Gallops to the list's first block that isn't before `key`, and returns that block's key.
inline fn leap(list: SortedList, edit at: Int, key: Int) -> Int {
  // It's nearly always this block or the next.
  for _ in 0..2 {
    found = list.keys.get(at) else return after_keys
    if found >= key { return found }
    at += 1
  }

  at += count_below(list.keys[at..], key)
  list.keys.get(at) else after_keys
}

fn resumes_sooner(a: Cursor, b: Cursor) -> Bool { a.key < b.key }
