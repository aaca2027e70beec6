// What a sifter's proofs say about its hits and its tallies.

part of sifter

pub spec fn low_half(hit: Hit) -> Int { hit % (1 << offset_shift) }

// The low half of the hit that has this offset, if there is one.
pub spec fn tally_in(hits: [Hit], offset: Int) -> Int? {
  claim if result is some(tally) {
    any hit in hits { offset_of(hit) == offset and low_half(hit) == tally }
  } else {
    every hit in hits { offset_of(hit) != offset }
  }

  last = hits.last() else return none
  if offset_of(last) == offset { low_half(last) } else { tally_in(hits[..hits.size - 1], offset) }
}

pub spec fn are_in_order(hits: [Hit]) -> Bool {
  every j in 0..hits.size {
    every i in 0..j { offset_of(hits[i]) < offset_of(hits[j]) }
  }
}

// No offset has two hits, and each low half is a tally.
spec fn are_tidy(hits: [Hit]) -> Bool {
  (every hit in hits { low_half(hit) < 256 }) and hits.all_distinct(hit => offset_of(hit))
}

spec fn items_in(terms: [Term<Marked>]) -> Int { terms.sum(term => term.list.piece.size) }

pub proof fn hits_fit_in_block(hits: [Hit]) {
  require are_in_order(hits)
  claim hits.size <= block_size

  prove every i in 0..hits.size { offset_of(hits[i]) >= i }
}

spec fn are_clear(tallies: [u8]) -> Bool {
  every tally in tallies { tally == 0 }
}

proof fn one_more_hit(hits: [Hit], hit: Hit) {
  claim every offset in 0..block_size {
    tally_in(hits + [hit], offset)
      == if offset_of(hit) == offset { low_half(hit) } else { tally_in(hits, offset) }
  }

  claim if are_tidy(hits) and low_half(hit) < 256 and tally_in(hits, offset_of(hit)) is none {
    are_tidy(hits + [hit])
  }
}

proof fn sorting_keeps_tallies(sorted: [Hit], hits: [Hit]) {
  require is_permutation(sorted, hits), sorted.sorted((a, b) => a < b), are_tidy(hits)
  claim are_in_order(sorted) and are_tidy(sorted)
  claim every offset in 0..block_size { tally_in(sorted, offset) == tally_in(hits, offset) }

  permutation_has_same_items(sorted, hits)
}

pub spec fn tally_at(terms: [Term<Marked>], offset: Int) -> u8 {
  opaque

  claim result == min(255, terms.sum(term => if term.list.piece.has(offset) {
    Int(term.list.mark)
  } else {
    0
  }))

  last = terms.last() else return 0
  before = tally_at(terms[..terms.size - 1], offset)
  if last.list.piece.has(offset) { before.saturating_add(last.list.mark) } else { before }
}

pub spec fn weight_at(terms: [Term<Marked>], offset: Int) -> Int {
  weight_held(terms, marked => marked.piece.has(offset))
}

pub spec fn support_at(terms: Terms<Marked>, offset: Int) -> Support? {
  support_of(terms, marked => marked.piece.has(offset))
}

pub spec fn meets_at(terms: Terms<Marked>, offset: Int, need: Int) -> Bool {
  meets(terms, marked => marked.piece.has(offset), need)
}

pub spec fn is_allowed_at(terms: Terms<Marked>, offset: Int) -> Bool {
  is_allowed(terms, marked => marked.piece.has(offset))
}

pub spec fn are_valid(terms: [Term<Marked>]) -> Bool {
  every term in terms { term.list.piece.is_valid() }
}

// The marks are ones that this scale can tally.
pub spec fn are_marked(terms: [Term<Marked>], scale: Scale) -> Bool {
  (every term in terms { scale.suits(term.list.mark, term.weight) })
    and if scale.is_exact {
      scale.list_count <= 8
        and (every term in terms {
          any index in 0..scale.list_count { term.list.mark == 1 << index }
        })
        and terms.all_distinct(term => term.list.mark)
    }
}

pub spec fn can_sift(terms: Terms<Marked>, scale: Scale) -> Bool {
  terms.weights_fit()
    and are_valid(terms.optional)
    and are_valid(terms.required)
    and are_valid(terms.forbidden)
    and are_marked(terms.optional, scale)
    and (every term in terms.required { term.list.mark == 0 })
    and scale.worth[0] == if terms.required.is_empty() { -1 } else { 0 }
}

// A tally is worth at least its item's weight, up to the need, and exactly that if it's exact.
pub proof fn worth_bounds_weight(terms: [Term<Marked>], scale: Scale, offset: Int) {
  require are_marked(terms, scale), scale.worth[0] <= 0

  spec (tally, weight) = (tally_at(terms, offset), weight_at(terms, offset))
  claim (tally > 0) == any term in terms { term.list.piece.has(offset) }
  claim if tally == 0 { weight == 0 } else { scale.worth[tally] >= min(weight, scale.need) }
  claim if scale.is_exact {
    (tally == 0 or scale.worth[tally] == weight)
      and tally < 1 << scale.list_count
      and every index in 0..8 {
        has_mark(tally, index)
          == any term in terms { term.list.mark == 1 << index and term.list.piece.has(offset) }
      }
  }

  if terms.last() is some(last) {
    spec earlier = terms[..terms.size - 1]
    spec before = tally_at(earlier, offset)
    worth_bounds_weight(earlier, scale, offset)
    prove weight
      == weight_at(earlier, offset) + if last.list.piece.has(offset) { last.weight } else { 0 }
    if scale.is_exact
        and range_list(0, scale.list_count).first_where(index => last.list.mark == 1 << index)
          is some(index) {
      prove before & last.list.mark == 0 by bits
      one_more_mark(before, index, scale.list_count)
    }
  }
}

// What the first `asked` optional lists say about an offset, and what the rest could add.
proof fn asking_bounds_weight(terms: Terms<Marked>, scale: Scale, asked: Int, offset: Int) {
  require can_sift(terms, scale), 0 <= asked <= terms.optional.size

  spec (tally, weight) =
    (tally_at(terms.optional[..asked], offset), weight_at(terms.optional[..asked], offset))
  claim (tally > 0) == any term in terms.optional[..asked] { term.list.piece.has(offset) }
  claim if tally > 0 or terms.required.size > 0 {
    scale.worth[tally] >= min(weight, scale.need)
  } else {
    weight == 0
  }

  claim if scale.is_exact { scale.worth[tally] <= weight }
  claim weight
    <= weight_at(terms.optional, offset)
    <= weight + terms.optional[asked..].sum(term => term.weight)
  claim if asked < terms.optional.size {
    spec next = terms.optional[asked]
    tally_at(terms.optional[..asked + 1], offset)
        == tally.saturating_add(if next.list.piece.has(offset) { next.list.mark } else { 0 })
      and weight_at(terms.optional[..asked + 1], offset)
        == weight + if next.list.piece.has(offset) { next.weight } else { 0 }
  }

  worth_bounds_weight(terms.optional[..asked], scale, offset)
}

// The hits are the offsets that still have a chance, after the first `asked` optional lists.
spec fn are_candidates(hits: [Hit], terms: Terms<Marked>, scale: Scale, asked: Int) -> Bool {
  0 <= asked <= terms.optional.size and are_tidy(hits) and every offset in 0..block_size {
    if tally_in(hits, offset) is some(tally) {
      tally == tally_at(terms.optional[..asked], offset)
        and (tally > 0 or terms.required.size > 0)
        and (asked < terms.optional.size or is_enough_if_exact(terms, scale, offset))
    } else {
      not meets_at(terms, offset, scale.need)
    }
  }
}

pub spec fn is_enough_if_exact(terms: Terms<Marked>, scale: Scale, offset: Int) -> Bool {
  not scale.is_exact or weight_at(terms.optional, offset) >= scale.need
}

// Every match has a hit, and every hit is allowed. With exact tallies, every hit is a match.
pub spec fn are_hits(hits: [Hit], terms: Terms<Marked>, scale: Scale) -> Bool {
  are_in_order(hits) and every offset in 0..block_size {
    if tally_in(hits, offset) is some(tally) {
      tally == tally_at(terms.optional, offset)
        and is_allowed_at(terms, offset)
        and is_enough_if_exact(terms, scale, offset)
    } else {
      not meets_at(terms, offset, scale.need)
    }
  }
}

// `after` has those of the hits in `before` whose offsets are kept.
spec fn are_kept(after: [Hit], before: [Hit], is_kept: fn(Int) -> Bool) -> Bool {
  are_tidy(after)
    and (are_in_order(after) or not are_in_order(before))
    and every offset in 0..block_size {
      tally_in(after, offset) == if is_kept(offset) { tally_in(before, offset) } else { none }
    }
}

// An item that's in none of the first `count` optional lists can't qualify.
spec fn is_lead(terms: Terms<Marked>, need: Int, count: Int) -> Bool {
  0 <= count <= terms.optional.size
    and (terms.optional[count..].sum(term => term.weight) < need
      or (count == terms.optional.size and terms.required.is_empty()))
}

// The leaders' items have been tallied by the first `asked` lists, and those with a chance noted.
spec fn are_noted(
  noted: [u32],
  tallies: [u8],
  terms: Terms<Marked>,
  scale: Scale,
  count: Int,
  asked: Int,
) -> Bool {
  0 <= count <= asked <= terms.optional.size
    and tallies.size == block_size
    and (every offset in noted {
      offset < block_size
        and (asked < terms.optional.size or is_enough_if_exact(terms, scale, offset))
    })
    and every offset in 0..block_size {
      tallies[offset]
          == (if tally_at(terms.optional[..count], offset) == 0 {
            0
          } else {
            tally_at(terms.optional[..asked], offset)
          })
        and if meets_at(terms, offset, scale.need) {
          tallies[offset] > 0 and noted.has(u32(offset))
        }
    }
}

// What becomes of a hit's tally when a list is asked about it, or none if the hit is dropped.
spec fn judged(earlier: Int, is_there: Bool, mark: u8, judge: fn(u8, Bool) -> Bool) -> Int? {
  tally = u8(min(255, max(earlier, 0) + if is_there { mark } else { 0 }))
  if judge(tally, is_there) { Int(tally) } else { none }
}

proof fn one_leader_gives_candidates(
  hits: [Hit],
  terms: Terms<Marked>,
  scale: Scale,
  leader: Term<Marked>,
  led: Int,
) {
  require can_sift(terms, scale),
    are_tidy(hits),
    terms.optional.sum(term => term.weight) >= scale.need
  require if led == 0 {
    any term in terms.required { identical(term, leader) }
  } else {
    led == 1 and is_lead(terms, scale.need, 1) and identical(terms.optional[0], leader)
  }

  require every offset in 0..block_size {
    tally_in(hits, offset)
      == if leader.list.piece.has(offset) { Int(leader.list.mark) } else { none }
  }

  claim are_candidates(hits, terms, scale, led)
}

proof fn one_more_follower(
  after: [Hit],
  before: [Hit],
  terms: Terms<Marked>,
  scale: Scale,
  asked: Int,
  least: Int,
) {
  require can_sift(terms, scale),
    are_candidates(before, terms, scale, asked),
    asked < terms.optional.size
  require are_tidy(after),
    least == scale.need - terms.optional[asked + 1..].sum(term => term.weight)

  spec marked = terms.optional[asked].list

  require every offset in 0..block_size {
    tally_in(after, offset)
      == if tally_in(before, offset) is some(earlier) {
        judged(
          earlier,
          marked.piece.has(offset),
          marked.mark,
          (tally, _) => scale.worth[tally] >= least,
        )
      } else {
        none
      }
  }

  claim are_candidates(after, terms, scale, asked + 1)

  prove every offset in 0..block_size {
    if tally_in(after, offset) is some(tally) {
      tally == tally_at(terms.optional[..asked + 1], offset)
        and (tally > 0 or terms.required.size > 0)
        and (asked + 1 < terms.optional.size or is_enough_if_exact(terms, scale, offset))
    } else {
      not meets_at(terms, offset, scale.need)
    }
  } by {
    asking_bounds_weight(terms, scale, asked + 1, offset)
  }
}

spec fn all_have(terms: [Term<Marked>], offset: Int) -> Bool {
  every term in terms { term.list.piece.has(offset) }
}

spec fn none_have(terms: [Term<Marked>], offset: Int) -> Bool {
  every term in terms { not term.list.piece.has(offset) }
}

spec fn is_in_short(terms: [Term<Marked>], most: Int, offset: Int) -> Bool {
  any term in terms {
    term.list.piece.size <= most and not term.list.piece.is_bitmap() and term.list.piece.has(offset)
  }
}

spec fn bitmaps_allow(terms: Terms<Marked>, offset: Int) -> Bool {
  (every term in terms.required {
    not term.list.piece.is_bitmap() or term.list.piece.has(offset)
  })
    and every term in terms.forbidden {
      not term.list.piece.is_bitmap() or not term.list.piece.has(offset)
    }
}

// The tally that a sweep gives an offset, if it makes a hit of it.
spec fn swept_tally(terms: Terms<Marked>, scale: Scale, offset: Int) -> Int? {
  tally = tally_at(terms.optional, offset)
  if scale.worth[tally] >= scale.need and bitmaps_allow(terms, offset) { Int(tally) } else { none }
}

spec fn are_tidy_below(hits: [Hit], end: Int) -> Bool {
  are_in_order(hits) and every hit in hits { low_half(hit) < 256 and offset_of(hit) < end }
}

spec fn are_swept(hits: [Hit], terms: Terms<Marked>, scale: Scale, end: Int) -> Bool {
  are_tidy_below(hits, end)
    and every offset in 0..end { tally_in(hits, offset) == swept_tally(terms, scale, offset) }
}

spec fn short_mark(term: Term<Marked>, offset: Int) -> Int {
  if not term.list.piece.is_bitmap() and term.list.piece.has(offset) { term.list.mark } else { 0 }
}

spec fn short_tally(terms: [Term<Marked>], offset: Int) -> Int {
  min(255, terms.sum(term => short_mark(term, offset)))
}

spec fn bitmap_marks(bitmaps: [Bitmap], offset: Int) -> Int {
  bitmaps.sum(bitmap => if bitmap_has(bitmap.words, offset) { Int(bitmap.mark) } else { 0 })
}

spec fn bitmaps_having(bitmaps: [Bitmap], offset: Int) -> Int {
  bitmaps.count(bitmap => bitmap_has(bitmap.words, offset))
}

spec fn are_whole(bitmaps: [Bitmap]) -> Bool {
  every bitmap in bitmaps { bitmap.words.size == block_words }
}

spec fn are_bitmaps_of(bitmaps: [Bitmap], terms: [Term<Marked>]) -> Bool {
  are_whole(bitmaps) and every offset in 0..block_size {
    bitmap_marks(bitmaps, offset)
        == terms.sum(term => if term.list.piece.is_bitmap() and term.list.piece.has(offset) {
          Int(term.list.mark)
        } else {
          0
        })
      and (bitmaps_having(bitmaps, offset) == bitmaps.size) == (every term in terms {
        not term.list.piece.is_bitmap() or term.list.piece.has(offset)
      })
      and (bitmaps_having(bitmaps, offset) == 0) == every term in terms {
        not term.list.piece.is_bitmap() or not term.list.piece.has(offset)
      }
  }
}

proof fn forms_add_up(terms: [Term<Marked>], bitmaps: [Bitmap], offset: Int) {
  require are_bitmaps_of(bitmaps, terms), 0 <= offset < block_size
  claim tally_at(terms, offset)
    == min(255, short_tally(terms, offset) + bitmap_marks(bitmaps, offset))
}

// The word has a bit for each of 64 offsets whose tally meets the need.
spec fn is_passed(word: u64, terms: Terms<Marked>, scale: Scale, first: Int) -> Bool {
  every k in 0..64 {
    is_set(word, k) == (scale.worth[tally_at(terms.optional, first + k)] >= scale.need)
  }
}

proof fn nothing_passes(terms: Terms<Marked>, scale: Scale, first: Int) {
  require is_passed(0, terms, scale, first)
  claim every offset in first..first + 64 { swept_tally(terms, scale, offset) is none }
}

proof fn lowest_bit(word: u64) {
  require word != 0

  spec lowest = word.trailing_zeros()
  claim is_set(word, lowest) and every k in 0..64 { k >= lowest or not is_set(word, k) } by bits
  claim every k in 0..64 {
    is_set(word & (word -% 1), k) == (k > lowest and is_set(word, k))
  } by bits
}
