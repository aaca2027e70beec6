// Finds the items of one block that are in every required list and no forbidden one, and whose
// tallies meet the need.
//
// Usually the short lists propose candidates, and the longer ones verify those that still have a
// chance. If even a list that has to propose is a bitmap, the block is swept 64 offsets at a time.

part proofs/sifter

import masks
import ../counting { Support }
import ../sizes { total_size }
import ../sorted_list { is_ascending }
import ../support { is_allowed, meets, support_of, weight_held }
import ../terms { Term, Terms, weight_of }
import ./list {
  Bits, Offset, Piece, bitmap_has, block_size, block_words, crowded, is_set, offset_bits,
  offsets_have,
}
import ./scale { Scale, has_mark, one_more_mark }

// An offset in the highest bits, so that hits sort by their offsets, and a number in the low half.
// From a sifter, that's the offset's tally. In a `Batch`, it's the number of the match's group.
pub type Hit = u32

const offset_shift = 32 - offset_bits

pub inline fn hit_of(offset: Offset, low: u16) -> Hit {
  claim offset_of(result) == offset and low_half(result) == low

  (u32(offset) << offset_shift) | u32(low)
}

pub inline fn offset_of(hit: Hit) -> Offset { u16(hit >> offset_shift) }

// This is only a tally if the hit came from a sifter.
pub inline fn tally_of(hit: Hit) -> u8 { u8(hit & 255) }

// The mark of a required or a forbidden list is 0.
pub data Marked { piece: Piece, mark: u8 }

// Space that's reused from block to block.
pub type Sifter {
  // A tally for each offset, once a block has needed them. They're all 0 between steps.
  tallies: List<u8> = [],
  // The first `count` of these are the candidates.
  hits: List<Hit> = [],
  count: Size = 0,
  // How many items were proposed, or offsets swept, and not leapt over.
  pub readonly items_read: Int = 0,
}
  claim are_clear(@tallies) and @tallies.size <= block_size and @count <= @hits.size

pub fn Sifter.new() -> Sifter { Sifter {} }

// The last block's hits, in ascending order.
pub fn Sifter.found(self) -> [Hit] { @hits[..@count] }

// It's quickest if the cheapest optional lists come first.
internal simd fn Sifter.sift(edit self, terms: Terms<Marked>, scale: Scale) {
  proved require can_sift(terms, scale)
  claim are_hits(@found(), terms, scale)

  @count = 0
  lead = terms.lead(scale.need, marked => marked.piece.size) else return
  (leaders, led, required_leader) = match lead {
    :required(index) => (terms.required[index..index + 1], 0, Int(index))
    :first_optional(count) => (terms.optional[..count], Int(count), no_leader)
  }

  followers = terms.optional[led..]
  if is_sweep_quicker(leaders, followers) {
    @sweep(terms, scale)
    prove every offset in 0..block_size {
      if meets_at(terms, offset, scale.need) { swept_tally(terms, scale, offset) is not none }
    } by {
      asking_bounds_weight(terms, scale, terms.optional.size, offset)
    }

    prove are_candidates(@found(), terms, scale, terms.optional.size) by {
      prove every offset in 0..block_size {
        if swept_tally(terms, scale, offset) is some(tally) {
          (tally > 0 or terms.required.size > 0) and is_enough_if_exact(terms, scale, offset)
        }
      } by {
        asking_bounds_weight(terms, scale, terms.optional.size, offset)
      }
    }

    @filter(terms, skips_bitmaps: true, required_leader: no_leader)
    return
  }

  size = size_of(leaders)
  @items_read = @items_read.saturating_add(size)
  for term in leaders { prefetch(term.list.piece) }
  if size > 32 and followers is [first, ..] { prefetch(first.list.piece) }
  var asked = led
  if leaders is [only] {
    @propose_one(only)
    proof one_leader_gives_candidates(@found(), terms, scale, only, led)
  } else {
    asked = @propose_many(terms, scale, led, size)
  }

  @ask_followers(terms, scale, asked)
  @filter(terms, skips_bitmaps: false, required_leader)
  if leaders.size > 1 {
    spec unsorted = @found()
    @hits[..@count].sort()
    proof sorting_keeps_tallies(@found(), unsorted)
  }
}

const no_leader = -1

pub inline fn size_of(terms: [Term<Marked>]) -> Size {
  claim result == items_in(terms)

  total_size(terms, term => term.list.piece.size)
}

// A pass is too dear for a follower if it's over more than this many candidates for each item.
const most_per_item = 32

// Each follower costs a pass over the candidates, which may rule none of them out. That's wasteful
// if it's far shorter than they are, or shorter than a usual leader, since it then only follows
// because it weighs little.
fn is_sweep_quicker(leaders: [Term<Marked>], followers: [Term<Marked>]) -> Bool {
  claim result or every term in leaders { not term.list.piece.is_bitmap() }

  if leaders.any(term => term.list.piece.is_bitmap()) { return true }
  size = i128(size_of(leaders))
  ratio = min(leaders.size, most_per_item)
  size * followers.size > block_size
    and size * followers.count(term => term.list.piece.size * ratio < size) > block_size
}

inline fn Sifter.propose_one(edit self, leader: Term<Marked>) {
  proved require leader.list.piece.is_valid() and not leader.list.piece.is_bitmap()
  claim are_tidy(@found()) and are_in_order(@found())
  claim every offset in 0..block_size {
    tally_in(@found(), offset)
      == if leader.list.piece.has(offset) { Int(leader.list.mark) } else { none }
  }

  @hits.grow_to(leader.list.piece.size, 0)
  edit hits = @hits[..]
  (offsets, mark) = (offsets_of(leader), leader.list.mark)
  for i, offset in offsets { hits[i] = hit_of(offset, mark) }

  @count = offsets.size
}

// Makes candidates of the items of the first `led` optional lists, which have `size` between them.
// Returns how many of the optional lists have been added to the candidates' tallies.
inline fn Sifter.propose_many(
  edit self,
  terms: Terms<Marked>,
  scale: Scale,
  led: Int,
  size: Size,
) -> Int {
  proved require 0 <= led <= terms.optional.size and size == items_in(terms.optional[..led])
  proved require can_sift(terms, scale) and is_lead(terms, scale.need, led)
  proved require every term in terms.optional[..led] { not term.list.piece.is_bitmap() }
  claim are_candidates(@found(), terms, scale, result) and @count <= @hits.size
  claim led > 0 or @count == 0

  @tallies.grow_to(block_size, 0)
  edit tallies = @tallies[..block_size]
  @hits.grow_to(size + crowded, 0)  // The first follower may note its items too.
  (count, asked) = note_chances(edit tallies, edit @hits[..], terms, scale, led, size)
  spec (noted, tallied) = (@hits[..count], tallies)
  @count = collect(edit tallies, edit @hits[..count])
  prove are_candidates(@hits[..@count], terms, scale, asked)
  prove every offset in 0..block_size {
    (tallied[offset] > 0) == any term in terms.optional[..led] { term.list.piece.has(offset) }
  } by {
    asking_bounds_weight(terms, scale, led, offset)
  }

  set_short(edit tallies, terms.optional[..led], block_size, 0)
  asked
}

// Tallies the leaders' items, and notes the offsets that have a chance. Most items fall at the
// first follower, so that's asked on the way. Returns how many were noted, and how many lists were
// tallied.
inline fn note_chances(
  edit tallies: [u8],
  edit noted: [u32],
  terms: Terms<Marked>,
  scale: Scale,
  led: Int,
  size: Size,
) -> (Size, Int) {
  proved require 0 <= led <= terms.optional.size
    and items_in(terms.optional[..led]) + crowded <= noted.size
  proved require can_sift(terms, scale) and is_lead(terms, scale.need, led)
  proved require tallies.size == block_size and are_clear(tallies)
  proved require every term in terms.optional[..led] { not term.list.piece.is_bitmap() }
  claim result.0 <= noted.size
    and are_noted(noted[..result.0], tallies, terms, scale, led, result.1)

  (leaders, followers) = (terms.optional[..led], terms.optional[led..])
  least = scale.need - weight_of(followers)
  prove every offset in 0..block_size {
    if meets_at(terms, offset, scale.need) {
      tally_at(leaders, offset) > 0 and scale.worth[tally_at(leaders, offset)] >= least
    }
  } by {
    asking_bounds_weight(terms, scale, led, offset)
  }

  prove every offset in 0..block_size {
    every asked in 0..=led {
      if scale.is_exact {
        scale.worth[tally_at(leaders[..asked], offset)] <= weight_at(terms.optional, offset)
      }
    }
  } by {
    asking_bounds_weight(terms, scale, asked, offset)
  }

  if followers is [first, ..] {
    prove every offset in 0..block_size {
      if meets_at(terms, offset, scale.need) {
        if first.list.piece.has(offset) {
          scale.worth[tally_at(terms.optional[..led + 1], offset)] >= least + first.weight
        } else {
          scale.worth[tally_at(leaders, offset)] >= least + first.weight
        }
      }
    } by {
      asking_bounds_weight(terms, scale, led + 1, offset)
    }

    if first.list.piece.form is :bitmap(words) {
      (bits, weight) = (Bits { words }, first.weight)
      count = tally_leaders(edit tallies, edit noted, leaders, (offset, tally) => {
        scale.worth[tally] - (weight & -Int(not bits.has(offset))) >= least
      })

      return (count, led)
    }

    if first.list.piece.size <= size * bisection_cost {
      least_after = least + first.weight
      count = tally_leaders(
        edit tallies,
        edit noted,
        leaders,
        (_, tally) => scale.worth[tally] >= least_after,
      )
      prove every offset in 0..block_size {
        tally_at(terms.optional[..led + 1], offset) == tally_at(leaders, offset)
            .saturating_add(if first.list.piece.has(offset) { first.list.mark } else { 0 })
          and if scale.is_exact {
            scale.worth[tally_at(terms.optional[..led + 1], offset)]
              <= weight_at(terms.optional, offset)
          }
      } by {
        asking_bounds_weight(terms, scale, led + 1, offset)
      }

      total = tally_follower(edit tallies, edit noted, count, first, scale, least_after)
      prove every offset in noted[..total] {
        offset < block_size
          and (led + 1 < terms.optional.size or is_enough_if_exact(terms, scale, offset))
      } by {
        prove noted[..total].has(offset)
      }

      return (total, led + 1)
    }
  }

  count =
    tally_leaders(edit tallies, edit noted, leaders, (_, tally) => scale.worth[tally] >= least)
  (count, led)
}

// Adds the leaders' marks, and notes an offset whenever its tally has a chance. Returns how many.
inline fn tally_leaders(
  edit tallies: [u8],
  edit noted: [u32],
  leaders: [Term<Marked>],
  has_chance: fn(Offset, u8) -> Bool,
) -> Size {
  proved require tallies.size == block_size and are_clear(tallies)
  proved require are_valid(leaders) and every term in leaders { not term.list.piece.is_bitmap() }
  proved require items_in(leaders) <= noted.size
  claim result <= items_in(leaders)
  claim every offset in 0..block_size { tallies[offset] == tally_at(leaders, offset) }
  claim every offset in 0..block_size {
    if tallies[offset] > 0 and has_chance(u16(offset), tallies[offset]) {
      noted[..result].has(u32(offset))
    }
  }

  claim every offset in noted[..result] {
    offset < block_size and any asked in 0..=leaders.size {
      has_chance(u16(offset), tally_at(leaders[..asked], offset))
    }
  }

  var count = 0
  for k, term in leaders {
    invariant 0 <= count <= items_in(leaders[..k]) <= noted.size
    invariant every offset in 0..block_size { tallies[offset] == tally_at(leaders[..k], offset) }
    invariant every offset in 0..block_size {
      if tallies[offset] > 0 and has_chance(u16(offset), tallies[offset]) {
        noted[..count].has(u32(offset))
      }
    }

    invariant every offset in noted[..count] {
      offset < block_size and any asked in 0..=leaders.size {
        has_chance(u16(offset), tally_at(leaders[..asked], offset))
      }
    }

    (offsets, mark) = (offsets_of(term), term.list.mark)
    prove every other in 0..block_size {
      tally_at(leaders[..k + 1], other) == tally_at(leaders[..k], other)
        .saturating_add(if offsets_have(offsets, other) { mark } else { 0 })
    }

    prove items_in(leaders[..k]) + offsets.size <= noted.size
    for done, offset in offsets {
      invariant 0 <= count <= items_in(leaders[..k]) + done
      invariant every other in 0..block_size {
        tallies[other]
          == if offsets_have(offsets[..done], other) {
            tally_at(leaders[..k + 1], other)
          } else {
            tally_at(leaders[..k], other)
          }
      }

      invariant every other in 0..block_size {
        if tallies[other] > 0 and has_chance(u16(other), tallies[other]) {
          noted[..count].has(u32(other))
        }
      }

      invariant every other in noted[..count] {
        other < block_size and any asked in 0..=leaders.size {
          has_chance(u16(other), tally_at(leaders[..asked], other))
        }
      }

      prove not offsets_have(offsets[..done], offset)
      tally = tallies[offset].saturating_add(mark)
      prove tally == tally_at(leaders[..k + 1], offset)
      tallies[offset] = tally
      count = note(edit noted, count, offset, has_chance(offset, tally))
    }
  }

  count
}

// Adds a follower's mark to the tallies that the leaders began, and notes those worth enough.
inline fn tally_follower(
  edit tallies: [u8],
  edit noted: [u32],
  count: Size,
  follower: Term<Marked>,
  scale: Scale,
  least: Int,
) -> Size {
  spec piece = follower.list.piece
  proved require tallies.size == block_size
    and piece.is_valid()
    and not piece.is_bitmap()
    and count + crowded <= noted.size
  claim result <= noted.size
  claim every offset in 0..block_size {
    tallies[offset]
      == if (old tallies)[offset] > 0 and piece.has(offset) {
        (old tallies)[offset].saturating_add(follower.list.mark)
      } else {
        (old tallies)[offset]
      }
  }

  claim every offset: u32 {
    noted[..result].has(offset)
      == ((old noted)[..count].has(offset)
        or (piece.has(offset) and tallies[offset] > 0 and scale.worth[tallies[offset]] >= least))
  }

  var total = count
  offsets = offsets_of(follower)
  for offset in offsets {
    if tallies[offset] == 0 { continue }
    tallies[offset] = tallies[offset].saturating_add(follower.list.mark)
    total = note(edit noted, total, offset, scale.worth[tallies[offset]] >= least)
  }

  total
}

// Adds a number after the first `count` if it's kept, with no branch, and returns the new count.
inline fn note(edit numbers: [u32], count: Int, number: u32, is_kept: Bool) -> Size {
  proved require 0 <= count < numbers.size
  claim result <= numbers.size and numbers[count + 1..] == (old numbers)[count + 1..]
  claim numbers[..result] == (old numbers)[..count] + if is_kept { [number] } else { [] }

  numbers[count] = number
  count + Int(is_kept)
}

// Turns noted offsets into hits, and returns how many there are. An offset may have been noted
// several times. Clearing its tally leaves only the first.
inline fn collect(edit tallies: [u8], edit hits: [u32]) -> Size {
  proved require tallies.size == block_size and every offset in hits { offset < block_size }
  claim result <= hits.size and are_tidy(hits[..result])
  claim every offset in 0..block_size {
    spec is_noted = (old hits).has(u32(offset))
    tallies[offset] == (if is_noted { 0 } else { (old tallies)[offset] })
      and tally_in(hits[..result], offset)
        == if is_noted and (old tallies)[offset] > 0 { Int((old tallies)[offset]) } else { none }
  }

  var kept = 0
  for i in 0..hits.size {
    invariant 0 <= kept <= i
      and are_tidy(hits[..kept])
      and every k in i..hits.size { hits[k] == (old hits)[k] }
    invariant every other in 0..block_size {
      spec is_noted = (old hits)[..i].has(u32(other))
      tallies[other] == (if is_noted { 0 } else { (old tallies)[other] })
        and tally_in(hits[..kept], other)
          == if is_noted and (old tallies)[other] > 0 { Int((old tallies)[other]) } else { none }
    }

    offset = u16(hits[i])
    tally = replace(edit tallies[offset], 0)
    kept = note(edit hits, kept, hit_of(offset, tally), tally != 0)
  }

  kept
}

// Adds the optional lists after the first `asked`, and drops each candidate that falls too far
// behind.
inline fn Sifter.ask_followers(edit self, terms: Terms<Marked>, scale: Scale, asked: Int) {
  proved require can_sift(terms, scale) and are_candidates(@found(), terms, scale, asked)
  claim are_candidates(@found(), terms, scale, terms.optional.size)
  claim are_in_order(@found()) or not are_in_order((old self).found())
  claim every offset in 0..block_size {
    tally_in(@found(), offset) is none or tally_in((old self).found(), offset) is not none
  }

  followers = terms.optional[asked..]
  var least = scale.need - weight_of(followers)
  for done, term in followers {
    invariant are_candidates(@found(), terms, scale, asked + done)
    invariant least == scale.need - followers[done..].sum(other => other.weight)

    if @count == 0 { return }
    least += term.weight
    spec before = @found()
    @verify(term.list.piece, term.list.mark, (tally, _) => scale.worth[tally] >= least)
    proof one_more_follower(@found(), before, terms, scale, asked + done, least)
  }
}

// Applies the required and forbidden lists, except those that have been applied already.
inline fn Sifter.filter(
  edit self,
  terms: Terms<Marked>,
  skips_bitmaps: Bool,
  required_leader: Int,
) {
  proved require are_valid(terms.required) and are_valid(terms.forbidden) and are_tidy(@found())
  proved require every offset in 0..block_size {
    if tally_in(@found(), offset) is not none {
      (not skips_bitmaps or bitmaps_allow(terms, offset))
        and required_leader < terms.required.size
        and if terms.required.get(required_leader) is some(term) { term.list.piece.has(offset) }
    }
  }

  claim are_kept(
    @found(),
    (old self).found(),
    offset => all_have(terms.required, offset) and none_have(terms.forbidden, offset),
  )

  for i, term in terms.required {
    invariant are_tidy(@found())
      and (are_in_order(@found()) or not are_in_order((old self).found()))
    invariant every offset in 0..block_size {
      tally_in(@found(), offset)
        == if all_have(terms.required[..i], offset) {
          tally_in((old self).found(), offset)
        } else {
          none
        }
    }

    if @count > 0 and i != required_leader and not (skips_bitmaps and term.list.piece.is_bitmap()) {
      @verify(term.list.piece, 0, (_, is_there) => is_there)
    }
  }

  short = @count
  spec required_hits = @found()
  @forbid_short(terms.forbidden, short)
  spec short_hits = @found()
  for i, term in terms.forbidden {
    invariant are_tidy(@found())
      and (are_in_order(@found()) or not are_in_order((old self).found()))
    invariant every offset in 0..block_size {
      tally_in(@found(), offset)
        == if none_have(terms.forbidden[..i], offset) { tally_in(short_hits, offset) } else { none }
    }

    if @count > 0
        and not is_short(term, short)
        and not (skips_bitmaps and term.list.piece.is_bitmap()) {
      @verify(term.list.piece, 0, (_, is_there) => not is_there)
    }
  }
}

// However many short lists are forbidden, one pass over the candidates serves them all.
inline fn Sifter.forbid_short(edit self, forbidden: [Term<Marked>], most: Size) {
  proved require are_tidy(@found())
  claim are_kept(@found(), (old self).found(), offset => not is_in_short(forbidden, most, offset))

  if not forbidden.any(term => is_short(term, most)) { return }
  @tallies.grow_to(block_size, 0)
  edit tallies = @tallies[..block_size]
  set_short(edit tallies, forbidden, most, 1)
  @count = keep_where(
    edit @hits[..@count],
    offset => tallies[offset] != 0,
    0,
    (_, is_there) => not is_there,
  )
  set_short(edit tallies, forbidden, most, 0)
}

inline fn is_short(term: Term<Marked>, most: Size) -> Bool {
  term.list.piece.size <= most and not term.list.piece.is_bitmap()
}

inline fn set_short(edit tallies: [u8], terms: [Term<Marked>], most: Size, tally: u8) {
  proved require tallies.size == block_size
  claim every offset in 0..block_size {
    tallies[offset] == if is_in_short(terms, most, offset) { tally } else { (old tallies)[offset] }
  }

  for term in terms {
    if is_short(term, most) { set_each(edit tallies, offsets_of(term), tally) }
  }
}

inline fn set_each(edit tallies: [u8], offsets: [Offset], tally: u8) {
  proved require tallies.size == block_size
  claim every offset in 0..block_size {
    tallies[offset] == if offsets_have(offsets, offset) { tally } else { (old tallies)[offset] }
  }

  for offset in offsets { tallies[offset] = tally }
}

// Bisecting a piece for one candidate costs about as much as reading this many of its items.
const bisection_cost = 24

// Adds the mark to each candidate that the piece has. It keeps those that `judge` accepts, given
// the new tally and whether the piece has it.
inline fn Sifter.verify(edit self, piece: Piece, mark: u8, judge: fn(u8, Bool) -> Bool) {
  proved require piece.is_valid() and are_tidy(@found())
  claim are_tidy(@found()) and (are_in_order(@found()) or not are_in_order((old self).found()))
  claim every offset in 0..block_size {
    tally_in(@found(), offset)
      == if tally_in((old self).found(), offset) is some(tally) {
        judged(tally, piece.has(offset), mark, judge)
      } else {
        none
      }
  }

  edit hits = @hits[..@count]
  @count = match piece.form {
    :bitmap(words) => {
      bits = Bits { words }
      keep_where(edit hits, offset => bits.has(offset), mark, judge)
    }
    :offsets(offsets) if offsets.size > hits.size * bisection_cost => {
      keep_where(edit hits, offset => has_offset(offsets, offset), mark, judge)
    }
    :offsets(offsets) => {
      @tallies.grow_to(block_size, 0)
      edit tallies = @tallies[..block_size]
      set_each(edit tallies, offsets, 1)
      kept = keep_where(edit hits, offset => tallies[offset] != 0, mark, judge)
      set_each(edit tallies, offsets, 0)
      kept
    }
  }
}

// Moves the hits that are accepted to the front, and returns how many there are.
inline fn keep_where(
  edit hits: [Hit],
  has: fn(Offset) -> Bool,
  mark: u8,
  judge: fn(u8, Bool) -> Bool,
) -> Size {
  proved require are_tidy(hits)
  claim result <= hits.size
    and are_tidy(hits[..result])
    and (are_in_order(hits[..result]) or not are_in_order(old hits))
  claim every offset in 0..block_size {
    tally_in(hits[..result], offset)
      == if tally_in(old hits, offset) is some(tally) {
        judged(tally, has(u16(offset)), mark, judge)
      } else {
        none
      }
  }

  var kept = 0
  for i in 0..hits.size {
    invariant 0 <= kept <= i
      and are_tidy(hits[..kept])
      and every k in i..hits.size { hits[k] == (old hits)[k] }
    invariant if are_in_order(old hits) {
      are_in_order(hits[..kept])
        and every hit in hits[..kept] { i > 0 and offset_of(hit) <= offset_of((old hits)[i - 1]) }
    }

    invariant every other in 0..block_size {
      tally_in(hits[..kept], other)
        == if tally_in((old hits)[..i], other) is some(earlier) {
          judged(earlier, has(u16(other)), mark, judge)
        } else {
          none
        }
    }

    offset = offset_of(hits[i])
    is_there = has(offset)
    tally = tally_of(hits[i]).saturating_add(mark * u8(is_there))
    prove tally_in((old hits)[..i], offset) is none and tally_of(hits[i]) == low_half(hits[i])
    kept = note(edit hits, kept, hit_of(offset, tally), judge(tally, is_there))
  }

  kept
}

pub inline fn has_offset(offsets: [Offset], offset: Offset) -> Bool {
  claim if is_ascending(offsets) { result == offsets_have(offsets, offset) }

  offsets.get(offsets.partition_point(other => other < offset)) == offset
}

inline fn offsets_of(term: Term<Marked>) -> [Offset] {
  if term.list.piece.form is :offsets(offsets) { offsets } else { [] }
}

inline fn add_marks(edit tallies: [u8], term: Term<Marked>) {
  require tallies.size == block_size
  proved require term.list.piece.is_valid()
  claim every offset in 0..block_size {
    tallies[offset] == min(255, (old tallies)[offset] + short_mark(term, offset))
  }

  (offsets, mark) = (offsets_of(term), term.list.mark)
  for offset in offsets { tallies[offset] = tallies[offset].saturating_add(mark) }
}

type Bitmap { words: [u64], mark: u8 }

fn bitmaps_of(terms: [Term<Marked>]) -> List<Bitmap> {
  proved require are_valid(terms)
  claim are_bitmaps_of(result, terms)

  var bitmaps = List<Bitmap>()
  for done, term in terms {
    invariant are_bitmaps_of(bitmaps, terms[..done])

    if term.list.piece.form is :bitmap(words) {
      bitmaps.push(Bitmap { words, mark: term.list.mark })
    }
  }

  bitmaps
}

// A sweep takes a cache line from each bitmap at a time.
const line_words = 8
const line_size = 64 * line_words

// The tallies of one line's offsets, with a row for each of a bitmap's words.
type Rows = [[u8; 64]; line_words]

// Tallies every offset. Of the required and forbidden lists, it only applies the bitmaps.
simd fn Sifter.sweep(edit self, terms: Terms<Marked>, scale: Scale) {
  proved require can_sift(terms, scale)
  claim are_swept(@found(), terms, scale, block_size)

  @items_read = @items_read.saturating_add(block_size)
  @tallies.grow_to(block_size, 0)
  edit tallies = @tallies[..block_size]
  has_offsets = terms.optional.any(term => not term.list.piece.is_bitmap())
  if has_offsets {
    for i, term in terms.optional {
      invariant every offset in 0..block_size {
        tallies[offset] == short_tally(terms.optional[..i], offset)
      }

      if terms.optional.get(i + 3) is some(next) and not next.list.piece.is_bitmap() {
        prefetch(next.list.piece)
      }

      add_marks(edit tallies, term)
    }
  }

  optional = bitmaps_of(terms.optional)
  required = bitmaps_of(terms.required)
  forbidden = bitmaps_of(terms.forbidden)
  sieve = scale.sieve
  var line_tallies = [u8(0); line_size], count = 0
  for line in 0..block_size / line_size {
    invariant 0 <= count <= @hits.size and are_swept(@hits[..count], terms, scale, line * line_size)
    invariant every offset in 0..block_size {
      tallies[offset]
        == if offset < line * line_size { 0 } else { short_tally(terms.optional, offset) }
    }

    start = line * line_size
    var rows = [[u8(0); 64]; line_words]
    if has_offsets { take_line(edit tallies, start, edit rows) }
    prove every r in 0..line_words {
      every k in 0..64 {
        rows[r][k] == short_tally(terms.optional, start + 64 * r + k)
      }
    }

    add_bitmaps(edit rows, optional, line)
    prove every r in 0..line_words {
      every k in 0..64 { rows[r][k] == tally_at(terms.optional, start + 64 * r + k) }
    } by {
      forms_add_up(terms.optional, optional, start + 64 * r + k)
    }

    var passed = [u64(0); line_words], any_passed: u64 = 0
    for r in 0..line_words {
      invariant every done in 0..r {
        (any_passed != 0 or passed[done] == 0)
          and every k in 0..64 { is_set(passed[done], k) == sieve.passes(rows[done][k]) }
      }

      passed[r] = masks.bitmask_x64(k => sieve.passes(rows[r][k]))
      any_passed |= passed[r]
    }

    prove every r in 0..line_words { is_passed(passed[r], terms, scale, start + 64 * r) }
    if any_passed == 0 {
      prove every offset in start..start + line_size {
        swept_tally(terms, scale, offset) is none
      } by {
        nothing_passes(terms, scale, start + 64 * ((offset - start) / 64))
      }

      continue
    }

    flatten(rows, edit line_tallies)
    @hits.grow_to(count + line_size, 0)
    edit hits = @hits[..]
    for r in 0..line_words {
      invariant 0 <= count <= hits.size - 64 * (line_words - r)
        and are_swept(hits[..count], terms, scale, start + 64 * r)

      if passed[r] == 0 {
        proof nothing_passes(terms, scale, start + 64 * r)
        continue
      }

      word = allowed_bits(passed[r], required, forbidden, line * line_words + r)
      prove every k in 0..64 {
        swept_tally(terms, scale, start + 64 * r + k)
          == if is_set(word, k) { Int(line_tallies[64 * r + k]) } else { none }
      }

      spec before = hits[..count]
      count = add_hits(edit hits, count, word, start + 64 * r, line_tallies[64 * r..64 * r + 64])
    }
  }

  prove every offset in 0..block_size { tallies[offset] == 0 }
  @count = count
}

// Moves a line's tallies into rows, and leaves them clear.
inline fn take_line(edit tallies: [u8], start: Int, edit rows: Rows) {
  proved require 0 <= start <= tallies.size - line_size
  claim every r in 0..line_words {
    every k in 0..64 { rows[r][k] == (old tallies)[start + 64 * r + k] }
  }

  claim every offset, tally in tallies {
    tally == if start <= offset < start + line_size { 0 } else { (old tallies)[offset] }
  }

  for r in 0..line_words {
    for k in 0..64 { rows[r][k] = tallies[start + 64 * r + k] }
    for k in 0..64 { tallies[start + 64 * r + k] = 0 }
  }
}

inline fn add_bitmaps(edit rows: Rows, bitmaps: [Bitmap], line: Int) {
  proved require 0 <= line < block_size / line_size and are_whole(bitmaps)
  claim every r in 0..line_words {
    every k in 0..64 {
      rows[r][k]
        == min(255, (old rows)[r][k] + bitmap_marks(bitmaps, line * line_size + 64 * r + k))
    }
  }

  for done, bitmap in bitmaps {
    invariant every r in 0..line_words {
      every k in 0..64 {
        rows[r][k] == min(
          255,
          (old rows)[r][k] + bitmap_marks(bitmaps[..done], line * line_size + 64 * r + k),
        )
      }
    }

    bitmap.words.prefetch((line + 12) * line_words)
    words = bitmap.words.chunk(line, line_words)

    add_words(edit rows, words, bitmap.mark)
  }
}

inline fn add_words(edit rows: Rows, words: [u64], mark: u8) {
  proved require words.size == line_words
  claim every r in 0..line_words {
    every k in 0..64 {
      rows[r][k] == min(255, (old rows)[r][k] + if is_set(words[r], k) { mark } else { 0 })
    }
  }

  for r in 0..line_words {
    word = words[r]
    for k in 0..64 {
      marked = rows[r][k].saturating_add(mark)
      rows[r][k] = if (word >> k) & 1 != 0 { marked } else { rows[r][k] }
    }
  }
}

inline fn flatten(rows: Rows, edit tallies: [u8; line_size]) {
  claim every r in 0..line_words {
    every k in 0..64 { tallies[64 * r + k] == rows[r][k] }
  }

  for r in 0..line_words {
    for k in 0..64 { tallies[64 * r + k] = rows[r][k] }
  }
}

// Keeps the bits that are in every required bitmap's word at this index, and in no forbidden one's.
inline fn allowed_bits(bits: u64, required: [Bitmap], forbidden: [Bitmap], index: Int) -> u64 {
  proved require 0 <= index < block_words and are_whole(required) and are_whole(forbidden)
  claim every k in 0..64 {
    is_set(result, k)
      == (is_set(bits, k)
        and bitmaps_having(required, 64 * index + k) == required.size
        and bitmaps_having(forbidden, 64 * index + k) == 0)
  }

  var word = bits
  for done, bitmap in required {
    invariant every k in 0..64 {
      is_set(word, k)
        == (is_set(bits, k) and bitmaps_having(required[..done], 64 * index + k) == done)
    }

    word &= bitmap.words[index]
  }

  spec kept = word
  for done, bitmap in forbidden {
    invariant every k in 0..64 {
      is_set(word, k)
        == (is_set(kept, k) and bitmaps_having(forbidden[..done], 64 * index + k) == 0)
    }

    word &= ~bitmap.words[index]
  }

  word
}

// Adds a hit for each of a word's bits, whose offsets begin at `first`. Returns the new count.
inline fn add_hits(edit hits: [Hit], count: Int, bits: u64, first: Int, tallies: [u8]) -> Size {
  proved require 0 <= count <= hits.size - 64
    and 0 <= first <= block_size - 64
    and tallies.size == 64
  proved require are_tidy_below(hits[..count], first)
  claim result <= count + 64 and are_tidy_below(hits[..result], first + 64)
  claim every offset in 0..block_size {
    tally_in(hits[..result], offset)
      == if is_set(bits, offset - first) {
        Int(tallies[offset - first])
      } else {
        tally_in((old hits)[..count], offset)
      }
  }

  var total = count, word = bits
  spec var next = 0
  while word != 0 {
    decreases 64 - next
    invariant 0 <= next <= 64
      and 0 <= total <= count + next
      and are_tidy_below(hits[..total], first + next)
    invariant every k in 0..64 { is_set(word, k) == (k >= next and is_set(bits, k)) }
    invariant every offset in 0..block_size {
      tally_in(hits[..total], offset)
        == if offset < first + next and is_set(bits, offset - first) {
          Int(tallies[offset - first])
        } else {
          tally_in((old hits)[..count], offset)
        }
    }

    k = word.trailing_zeros()
    proof lowest_bit(word)
    proof one_more_hit(hits[..total], hit_of(u16(first + k), tallies[k]))
    total = note(edit hits, total, hit_of(u16(first + k), tallies[k]), true)
    word &= word - 1
    spec next = k + 1
  }

  total
}

inline fn prefetch(piece: Piece) {
  match piece.form {
    :offsets(offsets) => {
      for at in 0..offsets.size + 31 by 32 { offsets.prefetch(at) }
    }
    :bitmap(words) => {
      for at in 0..words.size by 8 { words.prefetch(at) }
    }
  }
}
