// Finds the matches in packed lists, a block at a time.

part proofs/finder

import parallel
import ../clues { Wanted, Weight }
import ../counting { Support, reaches }
import ../floors { floors }
import ../podium { Podium }
import ../ranking { Band, Bookmark, Rank, are_bands, are_ranks, bands }
import ../shortlist { Room, Shortlist, bands_give_best }
import ../sizes { add_sizes, total_size }
import ../support { light_items_stay }
import ./blocks {
  Blocks, Lists, has_no_match, is_in_blocks, is_scale_for, is_tally_of, marks_of, meets_in, need_of,
  pieces_can_be_sifted, support_in,
}
import ./clues as packed_clues { Checked }
import ./identify { identify }
import ./list { after_keys, before_keys, block_size, offset_bits }
import ./matches { Batch, Groups, Listed, Matches, group_of, listed_in, matches_of }
import ./one_block {
  are_matches, are_some_matches, match_block, matches_give_yield, offsets_stand_for_items,
  weigh_block,
}
import ./parts { divide }
import ./scale { Scale, most_exact_lists }
import ./scout { best_weights, overfilling_threshold }
import ./shared_groups { are_shared, shared_groups }
import ./sifter { Hit, Sifter, offset_of }
import ./yields { block_yield, no_match_no_yield, yield_in, yields_add_up }

pub fn find(checked: Checked, threshold: Int) -> Matches {
  spec need = need_of(checked.lists, threshold)
  claim are_listed(result.listed(), checked.lists, need, after_keys)
    and result.size == result.listed().size

  lists = checked.lists
  bounds = divide(lists, threshold, before_keys).bounds
  parts = parallel.filled_by(
    bounds.size - 1,
    part => batches_in(lists, threshold, bounds[part], bounds[part + 1]),
  )

  var batches = List<Batch>()
  for done, part in take parts {
    invariant are_batches(batches, lists, need, before_keys, bounds[done])

    batches.append(part)
  }

  shared = if batches.is_empty() { Groups.new() } else { shared_groups(lists) }
  proof batches_are_listed(batches, shared, lists, need, after_keys)
  prove every batch in batches {
    every each in batch.listed(shared) { each.can_unpack() }
  } by {
    hits_have_support(batch, shared, lists)
  }

  matches_of(batches, shared)
}

fn batches_in(lists: Lists, threshold: Int, start: Int, end: Int) -> List<Batch> {
  proved require before_keys <= start <= end <= after_keys and lists.weights_fit()
  spec need = need_of(lists, threshold)
  claim terminates
  claim are_batches(result, lists, need, start, end)

  var finder = Finder.new(lists, threshold, start, end), found = List<Batch>()
  loop {
    decreases end - finder.blocks.key
    invariant finder.blocks.key >= start - 1
      and are_batches(found, lists, need, start, min(finder.blocks.key + 1, end))

    hits = finder.next_hits() else return found
    found.push(finder.batch_of(hits))
  }
}

pub fn count(checked: Checked, threshold: Int) -> Size {
  claim result == yield_in(checked.lists, threshold, before_keys, after_keys)

  lists = checked.lists
  bounds = divide(lists, threshold, before_keys).bounds
  counts = parallel.filled_by(
    bounds.size - 1,
    part => count_in(lists, threshold, bounds[part], bounds[part + 1]),
  )

  prove every done in 0..=counts.size {
    counts[..done].sum(size => size) == yield_in(lists, threshold, before_keys, bounds[done])
  }

  total_size(counts, size => size)
}

fn count_in(lists: Lists, threshold: Int, start: Int, end: Int) -> Size {
  proved require before_keys <= start <= end <= after_keys and lists.weights_fit()
  claim terminates
  claim result == yield_in(lists, threshold, start, end)

  var finder = Finder.new(lists, threshold, start, end), total: Size = 0
  loop {
    decreases end - finder.blocks.key
    invariant finder.blocks.key >= start - 1
      and total + finder.yield_left(threshold) == yield_in(lists, threshold, start, end)

    spec next = finder.blocks.key + 1
    found = finder.next_hits()
    spec key = finder.blocks.key
    proof no_match_no_yield(lists, finder.scale.need, threshold, next, key)
    hits = found else return total
    proof {
      matches_give_yield(hits, key, lists, threshold)
      yields_add_up(lists, threshold, next, key, end)
      yields_add_up(lists, threshold, key, key + 1, end)
    }

    total = add_sizes(total, hits.size)
  }
}

pub fn highest_threshold(checked: Checked, wanted: Wanted) -> Weight? {
  claim every threshold: Weight {
    (yield_in(checked.lists, threshold, before_keys, after_keys) >= wanted)
      == (result is some(highest) and threshold <= highest)
  }

  lists = checked.lists

  // The first few blocks usually give the rest a threshold to start from.
  var first = Finder.new(lists, 0), podium = Podium.new(wanted)
  for _ in 0..4 {
    invariant every threshold: Weight {
      podium.count_after(threshold, first.yield_left(threshold))
        == min(wanted, yield_in(lists, threshold, before_keys, after_keys))
    }

    if not first.offer_for_highest(edit podium) { return podium.answer() }
    if podium.answer() is not none { break }
  }

  start = first.blocks.key + 1
  parts = divide(lists, podium.threshold(), start, in_rounds: true)
  prove every threshold: Weight {
    parts.yield_before(parts.count(), threshold) - parts.yield_before(0, threshold)
      == first.yield_left(threshold)
  } by {
    yields_add_up(lists, threshold, before_keys, start, after_keys)
  }

  podium.gather(parts)
  podium.answer()
}

internal fn shortlist_for(
  checked: Checked,
  threshold: Int,
  size: Room,
  after: Bookmark<Int>?,
) -> Shortlist<Int> {
  claim result.size == size
    and result.has_best(item => support_in(checked.lists, item), threshold, after)
  claim if size == 0 and after is none {
    result.has_more() == any item: Int { reaches(support_in(checked.lists, item), threshold) }
  }

  lists = checked.lists
  all_bands = bands_for(lists, threshold, size, after)
  var best = Shortlist<Int>.new(size)
  for done, band in all_bands {
    invariant best.size == size
      and best.has_bands(all_bands[..done], item => support_in(lists, item))

    offer_band(lists, band, edit best)
  }

  proof bands_give_best(best, all_bands, item => support_in(lists, item), threshold, after)
  best
}

// Weighing all the matches of a crowded first block takes a large share of a page's time. So a
// first page starts with the weights that are enough to overfill it from that block alone.
fn bands_for(lists: Lists, threshold: Int, size: Room, after: Bookmark<Int>?) -> List<Band<Int>> {
  proved require lists.weights_fit()
  claim are_bands(result, threshold, after)

  var all = floors(lists, after?.weight, size, list => list.size)
  if after is none and overfilling_threshold(lists, threshold, size) is some(floor) {
    all.push(floor)
  }

  bands(threshold, after, all)
}

fn offer_band(all: Lists, band: Band<Int>, edit best: Shortlist<Int>) {
  proved require all.weights_fit() and every found in best.held() { found.weight > band.most }
  claim best.has_searched(old best, band, item => support_in(all, item), _ => none)

  if best.threshold(band) is none { return }

  lists = all.up_to(band.most) else return
  prove every item: Int {
    support_in(lists, item) == support_in(all, item)
      or (support_in(lists, item) is none
        and support_in(all, item) is some(lost)
        and lost.weight > band.most)
  } by {
    light_items_stay(lists, all, band.most, list => list.has(item))
  }

  start = if band.after is some(item) { item >> offset_bits } else { before_keys }

  // The first few blocks usually give the rest a threshold to start from.
  var first = Finder.new(lists, band.least, start)
  for _ in 0..4 {
    invariant best.has_searched(
      old best,
      band,
      item => support_in(all, item),
      item => first.support_left(item),
    )

    if not first.offer_for_page(band, edit best) { return }
    if best.has_more() { break }
  }

  if best.threshold(band) is some(least) {
    best.gather(divide(lists, least, first.blocks.key + 1, in_rounds: true), band)
  }
}

pub type Finder {
  pub readonly blocks: Blocks,
  pub readonly scale: Scale,
  internal readonly sifter: Sifter = Sifter.new(),
}
  claim @blocks.is_valid() and is_scale_for(@scale, @blocks.lists, marks_of(@scale, @blocks.lists))
  claim @scale.need > 0 or marks_of(@scale, @blocks.lists) == finest_marks(@blocks.lists)

// Searches the blocks whose keys are from `start` up to `end`.
internal fn Finder.new(
  take lists: Lists,
  threshold: Int,
  start: Int = before_keys,
  end: Int = after_keys,
) -> Finder {
  proved require before_keys <= start <= end <= after_keys and lists.weights_fit()
  claim identical(result.blocks.lists, lists) and result.scale.need == need_of(lists, threshold)
  claim result.blocks.key == start - 1 and result.blocks.end == end

  Finder { scale: scale_for(lists, threshold), blocks: Blocks.new(lists, start, end) }
}

internal fn scale_for(lists: Lists, threshold: Int) -> Scale {
  proved require lists.weights_fit()
  claim result.need == need_of(lists, threshold)
    and is_scale_for(result, lists, marks_of(result, lists))
  claim is_scale_for(result, lists, finest_marks(lists))
  claim result.need > 0 or marks_of(result, lists) == finest_marks(lists)

  Scale.new(lists.optional, lists.need(threshold), has_required: not lists.required.is_empty())
}

// Returns the matches of the next block that has any, without their supporters.
pub fn Finder.next_hits(edit self) -> List<Hit>? {
  claim terminates
  claim identical(@blocks.lists, old @blocks.lists)
    and @blocks.end == old @blocks.end
    and @scale.need == old @scale.need
  claim has_no_match(@blocks.lists, @scale.need, old @blocks.key + 1, @blocks.key)
  claim if result is some(hits) {
    old @blocks.key < @blocks.key < @blocks.end and hits.size > 0 and @has_found(hits)
  } else {
    @blocks.key == @blocks.end
  }

  loop {
    decreases @blocks.end - @blocks.key
    invariant @blocks.key >= old @blocks.key
      and has_no_match(@blocks.lists, @scale.need, old @blocks.key + 1, @blocks.key + 1)

    if not @blocks.advance(@scale) { return none }
    hits = match_block(edit @sifter, @blocks, @scale, proof_only(marks_of(@scale, @blocks.lists)))
    if not hits.is_empty() { return hits }
  }
}

// Lists the supporters of some or all of the matches that were found last.
internal fn Finder.batch_of(self, take hits: List<Hit>) -> Batch {
  spec lists = @blocks.lists
  proved require @blocks.is_gathered(marks_of(@scale, lists))
    and are_some_matches(hits, @blocks.key, lists, @scale.need)
  claim result.key == @blocks.key and names_supporters(result, lists)
  claim result.hits.size == hits.size
    and every i, hit in result.hits { offset_of(hit) == offset_of(hits[i]) }

  if @scale.is_exact { return Batch { key: @blocks.key, hits } }

  proof pieces_can_be_sifted(@blocks, marks_of(@scale, lists), @scale)
  proof offsets_stand_for_items(@blocks, marks_of(@scale, lists), @scale.need)
  identify(@blocks.key, hits, @blocks.pieces)
}

// Offers the next block's weights that might change the answer. Returns false if there's no block.
internal fn Finder.offer_for_highest(edit self, edit podium: Podium) -> Bool {
  claim terminates
  claim podium.wanted == old podium.wanted and podium.floor == old podium.floor
  claim identical(@blocks.lists, old @blocks.lists) and @blocks.end == old @blocks.end
  claim if result {
    old @blocks.key < @blocks.key < @blocks.end
  } else {
    @blocks.key == @blocks.end
  }

  claim every threshold: Weight {
    if threshold >= podium.floor {
      podium.count_after(threshold, @yield_left(threshold))
        == (old podium).count_after(threshold, (old self).yield_left(threshold))
    }
  }

  least = podium.threshold()
  if @blocks.lists.need(least) != @scale.need { @scale = scale_for(@blocks.lists, least) }
  spec next = @blocks.key + 1
  has_block = @blocks.advance(@scale)
  prove every threshold: Weight {
    threshold < least or yield_in(@blocks.lists, threshold, next, @blocks.key) == 0
  } by {
    no_match_no_yield(@blocks.lists, @scale.need, threshold, next, @blocks.key)
  }

  if not has_block { return false }

  prove every threshold: Weight {
    threshold < least
      or (old self).yield_left(threshold)
        == block_yield(@blocks, threshold) + @yield_left(threshold)
  } by {
    yields_add_up(@blocks.lists, threshold, next, @blocks.key, @blocks.end)
    yields_add_up(@blocks.lists, threshold, @blocks.key, @blocks.key + 1, @blocks.end)
  }

  weights = if least == 0 {
    best_weights(edit @sifter, @blocks, @scale, podium.wanted)
  } else {
    weigh_block(edit @sifter, @blocks, @scale, proof_only(marks_of(@scale, @blocks.lists))).weights
  }

  podium.offer_all(weights)
  true
}

// Offers the next block's matches that might get onto the page. Returns false if none can any more.
internal fn Finder.offer_for_page(edit self, band: Band<Int>, edit best: Shortlist<Int>) -> Bool {
  proved require best.is_ready(band, item => @support_left(item))
  claim terminates
  claim identical(@blocks.lists, old @blocks.lists) and @blocks.end == old @blocks.end
  claim if result { old @blocks.key < @blocks.key < @blocks.end }
  claim best.has_searched(
    old best,
    band,
    item => (old self).support_left(item),
    item => if result { @support_left(item) } else { none },
  )

  least = best.threshold(band) else return false
  if @blocks.lists.need(least) != @scale.need { @scale = scale_for(@blocks.lists, least) }
  if not @blocks.advance(@scale) { return false }

  found = weigh_block(edit @sifter, @blocks, @scale, proof_only(marks_of(@scale, @blocks.lists)))
  first = @blocks.key * block_size
  ranks = List.filled_by(found.hits.size, i => {
    Rank { item: first + offset_of(found.hits[i]), weight: found.weights[i] }
  })

  prove are_ranks(
    ranks,
    item => if is_in_blocks(item, @blocks.key, @blocks.key + 1) {
      support_in(@blocks.lists, item)
    } else {
      none
    },
    least,
  )
  best.offer_all(band, ranks)
  true
}
