// Finds the items of one block that are in every required list and no forbidden one, and whose
// tallies meet the need.
//
// Usually the short lists propose candidates, and the longer ones verify those that still have a
// chance. If even a list that has to propose is a bitmap, the block is swept 64 offsets at a time.

import masks
import ../terms { Term, Terms, weight_of }
import ./list { Offset, Piece, block_size, block_words, has_bit, offset_bits }
import ./scale { Scale }

// An offset in the highest bits, and its tally in the lowest, so that hits sort by their offsets.
pub type Hit = u32

const offset_shift = 32 - offset_bits

pub inline fn hit_of(offset: Offset, tally: u16) -> Hit {
  (u32(offset) << offset_shift) | u32(tally)
}

pub inline fn offset_of(hit: Hit) -> Offset { u16(hit >> offset_shift) }
pub inline fn tally_of(hit: Hit) -> u8 { u8(hit & 255) }

// The mark of a required or a forbidden list is 0.
pub data Marked { piece: Piece, mark: u8 }

// Space that's reused from block to block.
pub type Sifter {
  // A tally for each offset, once a block has needed them. They're all 0 between steps.
  tallies: List<u8> = [],
  // The first `count` of these are the candidates.
  hits: List<Hit> = [],
  count: Size = 0,
  // How many items were proposed, or offsets swept, and not leapt over.
  pub readonly items_read: Int = 0,
}

pub fn Sifter.new() -> Sifter { Sifter {} }

// The last block's hits, in ascending order.
pub fn Sifter.found(self) -> [Hit] { @hits[..@count] }

// It's quickest if the cheapest optional lists come first.
pub simd fn Sifter.sift(edit self, terms: Terms<Marked>, scale: Scale) {
  @count = 0
  lead = terms.lead(scale.need, marked => marked.piece.size) else return
  leaders = match lead {
    :required(index) => terms.required[index..index + 1]
    :first_optional(count) => terms.optional[..count]
  }

  followers = terms.optional[if lead is :first_optional(count) { count } else { 0 }..]
  if is_sweep_quicker(leaders, followers) {
    @sweep(terms, scale)
    @filter(terms, term => not term.list.piece.is_bitmap())
    return
  }

  var least = scale.need - weight_of(followers)
  applied = @propose(leaders, followers, scale, least)
  least += weight_of(followers[..applied])
  for term in followers[applied..] {
    if @count == 0 { return }
    least += term.weight
    @verify(term.list.piece, (edit tally, is_there) => {
      tally = tally.saturating_add(term.list.mark * u8(is_there))
      scale.worth[tally] >= least
    })
  }

  @filter(terms, term => term.position != leaders[0].position)
  if leaders.size > 1 { @hits[..@count].sort() }
}

// Each follower costs a pass over the candidates, and one that's shorter than a usual leader only
// follows because it weighs little, so it won't rule many out.
fn is_sweep_quicker(leaders: [Term<Marked>], followers: [Term<Marked>]) -> Bool {
  if leaders.any(term => term.list.piece.is_bitmap()) { return true }
  size = leaders.sum(term => Int(term.list.piece.size))
  size * followers.size > block_size
    and size * followers.count(term => term.list.piece.size * leaders.size < size) > block_size
}

// Makes candidates of the leaders' items, whose tallies have to be worth at least `least`. Most
// items fall at the first follower, so that's asked on the way. Returns how many of the followers
// have been added to the candidates' tallies.
inline fn Sifter.propose(
  edit self,
  leaders: [Term<Marked>],
  followers: [Term<Marked>],
  scale: Scale,
  least: Int,
) -> Size {
  size = leaders.sum(term => Int(term.list.piece.size))
  @items_read += size
  @hits.grow_to(2 * size, 0)  // The first follower may note each offset once more.
  edit hits = @hits[..]
  for term in leaders { prefetch(term.list.piece) }
  if size > 32 and followers is [first, ..] { prefetch(first.list.piece) }
  if leaders is [only] {
    mark = only.list.mark
    for i, offset in offsets_of(only) { hits[i] = hit_of(offset, mark) }
    @count = size
    return 0
  }

  @tallies.grow_to(block_size, 0)
  edit tallies = @tallies[..block_size]
  var count = 0, applied = 0
  if followers is [first, ..] and first.list.piece.form is :bitmap(all_words) {
    (words, weight) = (all_words[..block_words], first.weight)
    count = tally_leaders(edit tallies, edit hits, leaders, (offset, tally) => {
      scale.worth[tally] - (weight & -Int(not has_bit(words, offset))) >= least
    })
  } else if followers is [first, ..] and first.list.piece.size <= size * bisection_cost {
    least_after = least + first.weight
    count = tally_leaders(
      edit tallies,
      edit hits,
      leaders,
      (_, tally) => scale.worth[tally] >= least_after,
    )
    for offset in offsets_of(first) {
      if tallies[offset] == 0 { continue }
      tallies[offset] = tallies[offset].saturating_add(first.list.mark)
      hits[count] = offset
      count += Int(scale.worth[tallies[offset]] >= least_after)
    }

    applied = 1
  } else {
    count =
      tally_leaders(edit tallies, edit hits, leaders, (_, tally) => scale.worth[tally] >= least)
  }

  // An offset may have been noted several times. Clearing its tally leaves only the first.
  var kept = 0
  for i in 0..count {
    offset = u16(hits[i])
    tally = replace(edit tallies[offset], 0)
    hits[kept] = hit_of(offset, tally)
    kept += Int(tally != 0)
  }

  for term in leaders {
    for offset in offsets_of(term) { tallies[offset] = 0 }
  }

  @count = kept
  applied
}

// Adds the leaders' marks, and notes an offset whenever its tally has a chance. Returns how many.
inline fn tally_leaders(
  edit tallies: [u8],
  edit noted: [u32],
  leaders: [Term<Marked>],
  has_chance: fn(Offset, u8) -> Bool,
) -> Size {
  var count = 0
  for term in leaders {
    mark = term.list.mark
    for offset in offsets_of(term) {
      tally = tallies[offset].saturating_add(mark)
      tallies[offset] = tally
      noted[count] = offset
      count += Int(has_chance(offset, tally))
    }
  }

  count
}

// Applies the required and forbidden lists that haven't been applied yet.
inline fn Sifter.filter(edit self, terms: Terms<Marked>, is_left: fn(Term<Marked>) -> Bool) {
  for term in terms.required {
    if @count > 0 and is_left(term) {
      @verify(term.list.piece, (edit _tally, is_there) => is_there)
    }
  }

  // However many short lists are forbidden, one pass over the candidates serves them all.
  short = @count
  if terms.forbidden.any(term => is_short(term, short)) {
    @tallies.grow_to(block_size, 0)
    edit tallies = @tallies[..block_size]
    set_short(edit tallies, terms.forbidden, short, 1)
    @count = keep_where(
      edit @hits[..@count],
      offset => tallies[offset] != 0,
      (edit _tally, is_there) => not is_there,
    )

    set_short(edit tallies, terms.forbidden, short, 0)
  }

  for term in terms.forbidden {
    if @count > 0 and is_left(term) and not is_short(term, short) {
      @verify(term.list.piece, (edit _tally, is_there) => not is_there)
    }
  }
}

inline fn is_short(term: Term<Marked>, most: Size) -> Bool {
  term.list.piece.size <= most and not term.list.piece.is_bitmap()
}

fn set_short(edit tallies: [u8], terms: [Term<Marked>], most: Size, tally: u8) {
  for term in terms {
    if not is_short(term, most) { continue }
    for offset in offsets_of(term) { tallies[offset] = tally }
  }
}

// Bisecting a piece for one candidate costs about as much as reading this many of its items.
const bisection_cost = 24

// Tells `judge` whether the piece has each candidate, and keeps those that it accepts.
inline fn Sifter.verify(edit self, piece: Piece, judge: fn(edit u8, Bool) -> Bool) {
  edit hits = @hits[..@count]
  @count = match piece.form {
    :bitmap(all_words) => {
      words = all_words[..block_words]
      keep_where(edit hits, offset => has_bit(words, offset), judge)
    }
    :offsets(offsets) if offsets.size > hits.size * bisection_cost => {
      keep_where(edit hits, offset => has_offset(offsets, offset), judge)
    }
    :offsets(offsets) => {
      @tallies.grow_to(block_size, 0)
      edit tallies = @tallies[..block_size]
      for offset in offsets { tallies[offset] = 1 }
      kept = keep_where(edit hits, offset => tallies[offset] != 0, judge)
      for offset in offsets { tallies[offset] = 0 }
      kept
    }
  }
}

// Moves the hits that are accepted to the front, and returns how many there are.
inline fn keep_where(
  edit hits: [Hit],
  has: fn(Offset) -> Bool,
  judge: fn(edit u8, Bool) -> Bool,
) -> Size {
  var kept = 0
  for i in 0..hits.size {
    offset = offset_of(hits[i])
    var tally = tally_of(hits[i])
    is_kept = judge(edit tally, has(offset))
    hits[kept] = hit_of(offset, tally)
    kept += Int(is_kept)
  }

  kept
}

pub inline fn has_offset(offsets: [Offset], offset: Offset) -> Bool {
  offsets.get(offsets.partition_point(other => other < offset)) == offset
}

inline fn offsets_of(term: Term<Marked>) -> [Offset] {
  if term.list.piece.form is :offsets(offsets) { offsets } else { [] }
}

inline fn add_marks(edit tallies: [u8], term: Term<Marked>) {
  require tallies.size == block_size

  mark = term.list.mark
  for offset in offsets_of(term) { tallies[offset] = tallies[offset].saturating_add(mark) }
}

type Bitmap { words: [u64], mark: u8 }

fn bitmaps_of(terms: [Term<Marked>]) -> List<Bitmap> {
  var bitmaps = List<Bitmap>()
  for term in terms {
    if term.list.piece.form is :bitmap(words) {
      bitmaps.push(Bitmap { words, mark: term.list.mark })
    }
  }

  bitmaps
}

// A sweep takes a cache line from each bitmap at a time.
const line_words = 8
const line_size = 64 * line_words

// Tallies every offset. Of the required and forbidden lists, it only applies the bitmaps.
simd fn Sifter.sweep(edit self, terms: Terms<Marked>, scale: Scale) {
  @items_read += block_size
  @tallies.grow_to(block_size, 0)
  edit tallies = @tallies[..block_size]
  has_offsets = terms.optional.any(term => not term.list.piece.is_bitmap())
  if has_offsets {
    for i, term in terms.optional {
      if terms.optional.get(i + 3) is some(next) and not next.list.piece.is_bitmap() {
        prefetch(next.list.piece)
      }

      add_marks(edit tallies, term)
    }
  }

  optional = bitmaps_of(terms.optional)
  required = bitmaps_of(terms.required)
  forbidden = bitmaps_of(terms.forbidden)
  sieve = scale.sieve
  var line_tallies = [u8(0); line_size], count = 0
  for line in 0..block_size / line_size {
    start = line * line_size
    var rows = [[u8(0); 64]; line_words]
    if has_offsets {
      for r in 0..line_words {
        for k in 0..64 { rows[r][k] = tallies[start + 64 * r + k] }
        for k in 0..64 { tallies[start + 64 * r + k] = 0 }
      }
    }

    for bitmap in optional {
      bitmap.words.prefetch((line + 12) * line_words)
      words = bitmap.words.chunk(line, line_words)
      for r in 0..line_words {
        word = words[r]
        for k in 0..64 {
          marked = rows[r][k].saturating_add(bitmap.mark)
          rows[r][k] = if (word >> k) & 1 != 0 { marked } else { rows[r][k] }
        }
      }
    }

    var passed = [u64(0); line_words], any_passed: u64 = 0
    for r in 0..line_words {
      passed[r] = masks.bitmask_x64(k => sieve.passes(rows[r][k]))
      any_passed |= passed[r]
    }

    if any_passed == 0 { continue }
    for r in 0..line_words {
      for k in 0..64 { line_tallies[64 * r + k] = rows[r][k] }
    }

    @hits.grow_to(count + line_size, 0)
    edit hits = @hits[..]
    for r in 0..line_words {
      var word = passed[r]
      if word == 0 { continue }
      for bitmap in required { word &= bitmap.words[line * line_words + r] }
      for bitmap in forbidden { word &= ~bitmap.words[line * line_words + r] }
      while word != 0 {
        at = 64 * r + word.trailing_zeros()
        hits[count] = hit_of(u16(start + at), line_tallies[at])
        count += 1
        word &= word - 1
      }
    }
  }

  @count = count
}

inline fn prefetch(piece: Piece) {
  match piece.form {
    :offsets(offsets) => {
      for at in 0..offsets.size + 31 by 32 { offsets.prefetch(at) }
    }
    :bitmap(words) => {
      for at in 0..words.size by 8 { words.prefetch(at) }
    }
  }
}
