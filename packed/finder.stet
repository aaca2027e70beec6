// Finds the matches in packed lists, a block at a time.

part proofs/finder

import parallel
import ../clues { Weight }
import ../counting { Support }
import ../podium { Podium }
import ../quantiles { quantiles }
import ../support {
  alike_one_by_one, is_by_position, meets, positions_held, same_support, support_by_position,
  weight_held,
}
import ../terms { Term, Terms, weight_of }
import ./blocks {
  Blocks, Lists, exact_tally_names_lists, has_no_match, is_in_blocks, is_scale_for, is_tally_of,
  pieces_can_be_sifted, pieces_keep_support, support_in,
}
import ./identify { identify }
import ./list { SortedList, after_keys, before_keys, block_size }
import ./matches { Batch, Groups, Listed, Matches, group_of, listed_in, matches_of }
import ./scale { Scale, has_mark, most_exact_lists }
import ./sifter {
  Sifter, are_in_order, each_hit_is_found, meets_at, offset_of, support_at, tally_of,
}

pub fn find(lists: Lists, threshold: Int) -> Matches {
  spec need = need_of(lists, threshold)
  claim are_listed(result.listed(), lists, need, after_keys) and result.size == result.listed().size

  bounds = divide(lists, before_keys)
  parts = parallel.filled_by(
    bounds.size - 1,
    part => batches_in(lists, threshold, bounds[part], bounds[part + 1]),
  )
  prove every i, part in parts { are_batches(part, lists, need, bounds[i], bounds[i + 1]) }

  var batches = List<Batch>()
  for done, part in take parts {
    invariant are_batches(batches, lists, need, before_keys, bounds[done])

    proof batches_join(batches, part, lists, need, before_keys, bounds[done], bounds[done + 1])
    batches.append(part)
  }

  shared = if batches.is_empty() { Groups.new() } else { shared_groups(lists) }
  proof batches_are_listed(batches, shared, lists, need, after_keys)
  matches_of(batches, shared)
}

fn batches_in(lists: Lists, threshold: Int, start: Int, end: Int) -> List<Batch> {
  proved require before_keys <= start <= end <= after_keys
  spec need = need_of(lists, threshold)
  claim terminates
  claim are_batches(result, lists, need, start, end)

  var finder = Finder.new(lists, threshold, start, end), found = List<Batch>()
  loop {
    decreases end - finder.blocks.key
    invariant identical(finder.blocks.lists, lists)
      and finder.scale.need == need
      and finder.blocks.end == end
    invariant finder.blocks.key >= start - 1
      and are_batches(found, lists, need, start, min(finder.blocks.key + 1, end))

    spec next = finder.blocks.key + 1
    batch = finder.next_batch() else return found
    proof batches_join(found, [batch], lists, need, start, next, batch.key + 1)
    found.push(batch)
  }
}

pub fn highest_threshold(lists: Lists, wanted: Int) -> Weight? {
  // The first few blocks usually give the rest a threshold to start from.
  var first = Finder.new(lists, 0), podium = Podium.new(wanted)
  for _ in 0..4 {
    if not first.offer_block(edit podium) { return podium.answer() }
    if podium.answer() is not none { break }
  }

  bounds = divide(lists, first.blocks.key + 1)
  podium.gather(bounds.size - 1, (part, edit own) => {
    var finder = Finder.new(lists, own.threshold(), bounds[part], bounds[part + 1])
    while finder.offer_block(edit own) {}
  })

  podium.answer()
}

// A part isn't worth handing to another core unless it has this many blocks, and two for each list.
const least_part = 32
const most_parts = 16

// Returns the keys between parts that have about as many blocks each, and those at the two ends.
fn divide(lists: Lists, start: Int) -> List<Int> {
  proved require start <= after_keys
  claim result.size >= 2 and result[0] == start and result[result.size - 1] == after_keys
  claim result.sorted((a, b) => a < b)

  keys = (lists.optional + lists.required).map(term => term.list.keys[..])
  parts = min(keys.sum(list => list.size) / max(least_part, 2 * lists.count()), most_parts)
  prove every list in keys {
    every key in list { key < after_keys }
  }

  var bounds = quantiles(keys, parts).filter(key => key > start)
  bounds.dedup()
  prove bounds.sorted((a, b) => a < b) and every key in bounds { start < key < after_keys }
  [start] + bounds + [after_keys]
}

// Where tallies are exact, each is the number of a group that every batch can use.
pub fn shared_groups(lists: Lists) -> Groups {
  claim are_shared(result, lists)

  var groups = Groups.new()
  if lists.optional.size > most_exact_lists { return groups }

  // Each list is replaced by its mark. A required one's is 0, so that every tally has it.
  var terms = List<Term<Int>>()
  terms.reserve(lists.count())
  for index, term in lists.optional {
    invariant terms.size == index
      and every i in 0..index { terms[i] == with_mark(lists.optional[i], 1 << i) }

    terms.push(with_mark(term, 1 << index))
  }

  spec optional = terms
  for index, term in lists.required {
    invariant terms == optional + lists.required[..index].map(other => with_mark(other, 0))

    terms.push(with_mark(term, 0))
  }

  spec marked = Terms<Int> { optional, required: lists.required.map(other => with_mark(other, 0)) }
  terms.sort_by(term => term.position)
  prove are_marks_for(marked, lists) and is_by_position(terms, marked)
  prove every term in terms { 0 <= term.list < 256 }

  var supporters = List.filled(terms.size, 0)
  for tally in 0..1 << lists.optional.size {
    invariant groups.size() == tally and supporters.size == terms.size
    invariant every done in 0..tally { is_group_for(groups.get(done), lists, done) }

    var count = 0, sum = 0
    for done, term in terms {
      invariant 0 <= count <= done and supporters.size == terms.size
      invariant supporters[..count] == positions_held(terms[..done], mark => includes(tally, mark))
      invariant sum == weight_held(terms[..done], mark => includes(tally, mark))

      supports = Int(tally & term.list == term.list)
      supporters[count] = term.position
      count += supports
      sum += supports * term.weight
    }

    proof marks_give_group(terms, marked, lists, tally)
    groups.add(sum, supporters[..count])
  }

  groups
}

inline fn with_mark(term: Term<read SortedList>, mark: Int) -> Term<Int> {
  Term { list: mark, weight: term.weight, position: term.position }
}

pub type Finder {
  pub readonly blocks: Blocks,
  pub readonly scale: Scale,
  sifter: Sifter = Sifter.new(),
}
  claim @blocks.is_valid() and is_scale_for(@scale, @blocks.lists, @scale.marks)

// Searches the blocks whose keys are from `start` up to `end`.
pub fn Finder.new(
  take lists: Lists,
  threshold: Int,
  start: Int = before_keys,
  end: Int = after_keys,
) -> Finder {
  proved require before_keys <= start <= end <= after_keys
  claim identical(result.blocks.lists, lists) and result.scale.need == need_of(lists, threshold)
  claim result.blocks.key == start - 1 and result.blocks.end == end

  Finder { scale: scale_for(lists, threshold), blocks: Blocks.new(lists, start, end) }
}

fn scale_for(lists: Lists, threshold: Int) -> Scale {
  claim result.need == need_of(lists, threshold) and is_scale_for(result, lists, result.marks)

  weights = lists.optional.map(term => term.weight)
  Scale.new(weights, lists.need(threshold), has_required: not lists.required.is_empty())
}

// Returns the matches of the next block that has any.
pub fn Finder.next_batch(edit self) -> Batch? {
  claim terminates
  claim identical(@blocks.lists, old @blocks.lists)
    and @blocks.end == old @blocks.end
    and @scale.need == old @scale.need
  claim has_no_match(@blocks.lists, @scale.need, old @blocks.key + 1, @blocks.key)
  claim if result is some(batch) {
    batch.key == @blocks.key
      and old @blocks.key < batch.key < @blocks.end
      and batch.hits.size > 0
      and is_batch(batch, @blocks.lists, @scale.need)
  } else {
    @blocks.key == @blocks.end
  }

  loop {
    decreases @blocks.end - @blocks.key
    invariant @blocks.is_valid()
      and identical(@blocks.lists, old @blocks.lists)
      and @blocks.end == old @blocks.end
    invariant @blocks.key >= old @blocks.key
      and has_no_match(@blocks.lists, @scale.need, old @blocks.key + 1, @blocks.key + 1)

    if not @blocks.advance(@scale) { return none }
    batch = search_block(edit @sifter, @blocks, @scale, proof_only(@scale.marks))
    if not batch.hits.is_empty() { return batch }
  }
}

// Offers the next block's weights that might change the answer. Returns false if there's no block.
fn Finder.offer_block(edit self, edit podium: Podium) -> Bool {
  threshold = podium.threshold()
  if @blocks.lists.need(threshold) != @scale.need { @scale = scale_for(@blocks.lists, threshold) }
  if not @blocks.advance(@scale) { return false }

  weights = if threshold == 0 {
    @best_weights(podium.wanted)
  } else {
    weigh_block(edit @sifter, @blocks, @scale)
  }

  for weight in weights { podium.offer(weight) }
  true
}

// Returns at least the block's `wanted` greatest weights. Weighing all the items of a crowded block
// takes far longer than trying a few thresholds, from the top down, until one yields enough.
fn Finder.best_weights(edit self, wanted: Int) -> List<Weight> {
  if @blocks.pieces.optional.sum(term => Int(term.list.piece.size)) / 16 > wanted {
    var need = weight_of(@blocks.pieces.optional)
    for _ in 0..10 {
      need -= need.ceil_div(3)
      scale = scale_for(@blocks.lists, @blocks.lists.required_weight() + need)
      weights = weigh_block(edit @sifter, @blocks, scale)
      if weights.size >= wanted or need == 0 { return weights }
    }
  }

  weigh_block(edit @sifter, @blocks, @scale)
}

fn weigh_block(edit sifter: Sifter, blocks: Blocks, scale: Scale) -> List<Weight> {
  batch = search_block(edit sifter, blocks, scale, proof_only(scale.marks))
  if not scale.is_exact { return batch.own.weights() }
  given = blocks.lists.required_weight()
  batch.hits.map(hit => given + scale.worth[tally_of(hit)])
}

// `marks` are those that the block's pieces were gathered with.
fn search_block(
  edit sifter: Sifter,
  blocks: Blocks,
  scale: Scale,
  marks: ProofOnly<List<u8>>,
) -> Batch {
  proved require blocks.is_gathered(marks) and is_scale_for(scale, blocks.lists, marks)
  claim result.key == blocks.key and is_batch(result, blocks.lists, scale.need)

  proof pieces_can_be_sifted(blocks, marks, scale)
  sifter.sift(blocks.pieces, scale)
  hits = sifter.found()
  proof each_hit_is_found(hits)
  if scale.is_exact or hits.is_empty() {
    prove every hit in hits {
      is_tally_of(group_of(hit), blocks.lists, blocks.key * block_size + offset_of(hit))
    } by {
      exact_tally_names_lists(blocks, marks, scale, offset_of(hit))
    }

    batch = Batch { key: blocks.key, hits }
    proof hits_make_batch(batch, blocks, marks, scale.need)
    return batch
  }

  batch = identify(blocks.key, hits, blocks.pieces, scale.need)
  proof hits_make_batch(batch, blocks, marks, scale.need)
  batch
}
