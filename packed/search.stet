// Gives a finder's matches one at a time.

import ../clues as weights { WeightOverflow }
import ../counting { has_support, is_after, reaches }
import ../results { Match }
import ../terms { Terms }
import ./blocks { need_of }
import ./clues { Checked, Clue, are_terms_for, counted, overflow }
import ./finder { Finder, hits_have_support, names_supporters }
import ./list { after_keys, block_size }
import ./matches { Batch, Groups }
import ./shared_groups { are_shared, shared_groups }
import ./sifter { Hit, Marked, offset_of, size_of }

pub type Search {
  finder: Finder,
  shared: Groups,
  // The matches of the finder's block, and how many of them have been given.
  hits: List<Hit> = [],
  given: Size = 0,
  // The supporters of some of those, from the one at `first` on.
  batch: Batch = Batch { key: 0, hits: [] },
  first: Size = 0,
  // For proofs: what was asked, and the item of the last match that was given.
  internal readonly clues: ProofOnly<List<Clue>>,
  internal readonly threshold: ProofOnly<Int>,
  internal readonly last: ProofOnly<Int?> = proof_only(none),
}
  claim are_terms_for(@finder.blocks.lists, @clues, @threshold)
  claim @finder.scale.need == need_of(@finder.blocks.lists, @threshold)
    and @finder.blocks.end == after_keys
  claim are_shared(@shared, @finder.blocks.lists)
  claim @first <= @given <= @first + @batch.hits.size <= @hits.size
  claim @given == @hits.size
    or (@finder.has_found(@hits)
      and @batch.key == @finder.blocks.key
      and names_supporters(@batch, @finder.blocks.lists)
      and every i, hit in @batch.hits { offset_of(hit) == offset_of(@hits[@first + i]) })
  // The matches that have been given are those before the next hit, or the block's end.
  claim every item: Int {
    spec next = if @given < @hits.size {
      @finder.blocks.key * block_size + offset_of(@hits[@given])
    } else {
      (@finder.blocks.key + 1) * block_size
    }

    if reaches(counted(@clues, item), @threshold) { is_after(item, @last) == (item >= next) }
  }

// Starts a search that gives the same matches as `find`, one at a time. It borrows the lists.
pub fn Search.new(clues: [Clue], threshold: Int) -> Search fails WeightOverflow {
  claim fails == overflow(clues)
  claim if succeeds {
    identical(result.clues, clues) and result.threshold == threshold and result.last is none
  }

  checked = Checked.of(clues)
  Search {
    shared: shared_groups(checked.lists),
    finder: Finder.new(checked.lists, threshold),
    clues: proof_only(clues),
    threshold: proof_only(threshold),
  }
}

pub Search is Iterator {
  fn next(edit self) -> Match<Int>? {
    claim terminates
    claim identical(@clues, old @clues) and @threshold == old @threshold

    // It gives the least match that's after the last one, or none if there's no such match.
    claim if result is some(found) {
      is_after(found.item, old @last)
        and @last == found.item
        and found.weight >= @threshold
        and has_support(counted(@clues, found.item), found.weight, found.supporters)
    } else {
      @last == old @last
    }

    claim every item: Int {
      if is_after(item, old @last) and reaches(counted(@clues, item), @threshold) {
        result is some(found) and found.item <= item
      }
    }

    if @given == @first + @batch.hits.size and not @refill() { return none }
    proof hits_have_support(@batch, @shared, @finder.blocks.lists)
    found = @batch.reader(@shared).get(@given - @first)
    @given += 1
    @last = proof_only(found.item)
    Match { item: found.item, weight: found.weight, supporters: found.supporters }
  }
}

// Moves on to the next batch. Returns false if there's none.
fn Search.refill(edit self) -> Bool {
  proved require @given == @first + @batch.hits.size
  claim if result {
    @given < @first + @batch.hits.size
  } else {
    every item: Int {
      not (is_after(item, @last) and reaches(counted(@clues, item), @threshold))
    }
  }

  if @given == @hits.size {
    @hits = @finder.next_hits() else return false
    @given = 0
  }

  size = batch_size(@hits.size, @finder.blocks.pieces)
  @batch = @finder.batch_of(@hits[@given..].first_items(size))
  @first = @given
  true
}

// Each batch has to ask every list, so it isn't worth making one for fewer matches than this, or
// for fewer of a usual list's items.
const least_batch = 512

// How many of a block's matches to list the supporters of at once. Dividing a block as far as
// `least_batch` allows keeps a batch within about 4,096 supporters for each list.
fn batch_size(matches: Size, pieces: Terms<Marked>) -> Size {
  claim result >= 1

  items = size_of(pieces.optional) + size_of(pieces.required)
  lists = pieces.optional.size + pieces.required.size
  batches = 1 + items / max(1, lists) / least_batch
  max(least_batch, matches.ceil_div(batches))
}
