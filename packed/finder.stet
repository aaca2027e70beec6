// Goes through packed lists a block at a time, and gives each kind of search what it needs of one.

part proofs/finder

import ../clues { Weight }
import ../counting { Support }
import ../podium { Podium }
import ../ranking { Band, Rank, are_ranks }
import ../shortlist { Shortlist }
import ./blocks {
  Blocks, Lists, has_no_match, is_in_blocks, is_scale_for, is_tally_of, marks_of, need_of,
  pieces_can_be_sifted, support_in,
}
import ./identify { identify }
import ./list { after_keys, before_keys, block_size }
import ./matches { Batch, Groups, group_of }
import ./one_block {
  are_matches, are_some_matches, match_block, offsets_stand_for_items, weigh_block,
}
import ./scale { Scale, most_exact_lists }
import ./scout { best_weights }
import ./shared_groups { are_shared }
import ./sifter { Hit, Sifter, offset_of }
import ./yields { block_yield, no_match_no_yield, yield_in }

pub type Finder {
  pub readonly blocks: Blocks,
  pub readonly scale: Scale,
  internal readonly sifter: Sifter = Sifter.new(),
}
  claim @blocks.is_valid() and is_scale_for(@scale, @blocks.lists, marks_of(@scale, @blocks.lists))
  claim @scale.need > 0 or marks_of(@scale, @blocks.lists) == finest_marks(@blocks.lists)

// Searches the blocks whose keys are from `start` up to `end`.
internal fn Finder.new(
  take lists: Lists,
  threshold: Int,
  start: Int = before_keys,
  end: Int = after_keys,
) -> Finder {
  proved require before_keys <= start <= end <= after_keys and lists.weights_fit()
  claim identical(result.blocks.lists, lists) and result.scale.need == need_of(lists, threshold)
  claim result.blocks.key == start - 1 and result.blocks.end == end

  Finder { scale: scale_for(lists, threshold), blocks: Blocks.new(lists, start, end) }
}

internal fn scale_for(lists: Lists, threshold: Int) -> Scale {
  proved require lists.weights_fit()
  claim result.need == need_of(lists, threshold)
    and is_scale_for(result, lists, marks_of(result, lists))
  claim is_scale_for(result, lists, finest_marks(lists))
  claim result.need > 0 or marks_of(result, lists) == finest_marks(lists)

  Scale.new(lists.optional, lists.need(threshold), has_required: not lists.required.is_empty())
}

// Returns the matches of the next block that has any, without their supporters.
pub fn Finder.next_hits(edit self) -> List<Hit>? {
  claim terminates
  claim identical(@blocks.lists, old @blocks.lists)
    and @blocks.end == old @blocks.end
    and @scale.need == old @scale.need
  claim has_no_match(@blocks.lists, @scale.need, old @blocks.key + 1, @blocks.key)
  claim if result is some(hits) {
    old @blocks.key < @blocks.key < @blocks.end and hits.size > 0 and @has_found(hits)
  } else {
    @blocks.key == @blocks.end
  }

  loop {
    decreases @blocks.end - @blocks.key
    invariant @blocks.key >= old @blocks.key
      and has_no_match(@blocks.lists, @scale.need, old @blocks.key + 1, @blocks.key + 1)

    if not @blocks.advance(@scale) { return none }
    hits = match_block(edit @sifter, @blocks, @scale, proof_only(marks_of(@scale, @blocks.lists)))
    if not hits.is_empty() { return hits }
  }
}

// Lists the supporters of some or all of the matches that were found last.
internal fn Finder.batch_of(self, take hits: List<Hit>) -> Batch {
  spec lists = @blocks.lists
  proved require @blocks.is_gathered(marks_of(@scale, lists))
    and are_some_matches(hits, @blocks.key, lists, @scale.need)
  claim result.key == @blocks.key and names_supporters(result, lists)
  claim result.hits.size == hits.size
    and every i, hit in result.hits { offset_of(hit) == offset_of(hits[i]) }

  if @scale.is_exact { return Batch { key: @blocks.key, hits } }

  proof pieces_can_be_sifted(@blocks, marks_of(@scale, lists), @scale)
  proof offsets_stand_for_items(@blocks, marks_of(@scale, lists), @scale.need)
  identify(@blocks.key, hits, @blocks.pieces)
}

// Offers the next block's weights that might change the answer. Returns false if there's no block.
internal fn Finder.offer_for_highest(edit self, edit podium: Podium) -> Bool {
  claim terminates
  claim podium.wanted == old podium.wanted and podium.floor == old podium.floor
  claim identical(@blocks.lists, old @blocks.lists) and @blocks.end == old @blocks.end
  claim if result {
    old @blocks.key < @blocks.key < @blocks.end
  } else {
    @blocks.key == @blocks.end
  }

  claim every threshold: Weight {
    if threshold >= podium.floor {
      podium.count_after(threshold, @yield_left(threshold))
        == (old podium).count_after(threshold, (old self).yield_left(threshold))
    }
  }

  least = podium.threshold()
  if @blocks.lists.need(least) != @scale.need { @scale = scale_for(@blocks.lists, least) }
  spec next = @blocks.key + 1
  has_block = @blocks.advance(@scale)
  prove every threshold: Weight {
    threshold < least or yield_in(@blocks.lists, threshold, next, @blocks.key) == 0
  } by {
    no_match_no_yield(@blocks.lists, @scale.need, threshold, next, @blocks.key)
  }

  if not has_block { return false }

  prove every threshold: Weight {
    threshold < least
      or (old self).yield_left(threshold)
        == block_yield(@blocks, threshold) + @yield_left(threshold)
  }

  weights = if least == 0 {
    best_weights(edit @sifter, @blocks, @scale, podium.wanted)
  } else {
    weigh_block(edit @sifter, @blocks, @scale, proof_only(marks_of(@scale, @blocks.lists))).weights
  }

  podium.offer_all(weights)
  true
}

// Offers the next block's matches that might get onto the page. Returns false if none can any more.
internal fn Finder.offer_for_page(edit self, band: Band<Int>, edit best: Shortlist<Int>) -> Bool {
  proved require best.is_ready(band, item => @support_left(item))
  claim terminates
  claim identical(@blocks.lists, old @blocks.lists) and @blocks.end == old @blocks.end
  claim if result { old @blocks.key < @blocks.key < @blocks.end }
  claim best.has_searched(
    old best,
    band,
    item => (old self).support_left(item),
    item => if result { @support_left(item) } else { none },
  )

  least = best.threshold(band) else return false
  if @blocks.lists.need(least) != @scale.need { @scale = scale_for(@blocks.lists, least) }
  if not @blocks.advance(@scale) { return false }

  found = weigh_block(edit @sifter, @blocks, @scale, proof_only(marks_of(@scale, @blocks.lists)))
  first = @blocks.key * block_size
  ranks = List.filled_by(found.hits.size, i => {
    Rank { item: first + offset_of(found.hits[i]), weight: found.weights[i] }
  })

  prove are_ranks(
    ranks,
    item => if is_in_blocks(item, @blocks.key, @blocks.key + 1) {
      support_in(@blocks.lists, item)
    } else {
      none
    },
    least,
  )
  best.offer_all(band, ranks)
  true
}
