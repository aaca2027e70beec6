// Finds the matches in packed lists, a block at a time.

import parallel
import ../clues { Weight }
import ../podium { Podium }
import ../quantiles { quantiles }
import ../terms { weight_of }
import ./blocks { Blocks, Lists }
import ./identify { identify }
import ./list { after_keys, before_keys }
import ./matches { Batch, Groups, Matches, matches_of }
import ./scale { Scale, most_exact_lists }
import ./sifter { Sifter, tally_of }

pub fn find(lists: Lists, threshold: Int) -> Matches {
  bounds = divide(lists, before_keys)
  parts = parallel.filled_by(bounds.size - 1, part => {
    var finder = Finder.new(lists, threshold, bounds[part], bounds[part + 1]), found = List<Batch>()
    while finder.next_batch() is some(batch) { found.push(batch) }
    found
  })

  var batches = List<Batch>()
  for part in take parts { batches.append(part) }
  shared = if batches.is_empty() { Groups.new() } else { shared_groups(lists) }
  matches_of(batches, shared)
}

pub fn highest_threshold(lists: Lists, wanted: Int) -> Weight? {
  // The first few blocks usually give the rest a threshold to start from.
  var first = Finder.new(lists, 0), podium = Podium.new(wanted)
  for _ in 0..4 {
    if not first.offer_block(edit podium) { return podium.answer() }
    if podium.answer() is not none { break }
  }

  bounds = divide(lists, first.blocks.key + 1)
  podium.gather(bounds.size - 1, (part, edit own) => {
    var finder = Finder.new(lists, own.threshold(), bounds[part], bounds[part + 1])
    while finder.offer_block(edit own) {}
  })

  podium.answer()
}

// A part isn't worth handing to another core unless it has this many blocks, and two for each list.
const least_part = 32
const most_parts = 16

// Returns the keys between parts that have about as many blocks each, and those at the two ends.
fn divide(lists: Lists, start: Int) -> List<Int> {
  keys = (lists.optional + lists.required).map(term => term.list.keys[..])
  parts = min(keys.sum(list => list.size) / max(least_part, 2 * lists.count()), most_parts)
  var bounds = quantiles(keys, parts).filter(key => key > start)
  bounds.dedup()
  [start] + bounds + [after_keys]
}

// Where tallies are exact, each is the number of a group that every batch can use.
pub fn shared_groups(lists: Lists) -> Groups {
  var groups = Groups.new()
  if lists.optional.size > most_exact_lists { return groups }

  var marks = lists.required.map(term => (term.position, term.weight, 0))
  for index, term in lists.optional { marks.push((term.position, term.weight, 1 << index)) }
  marks.sort()

  var supporters = List.filled(marks.size, 0)
  for tally in 0..1 << lists.optional.size {
    var count = 0, sum = 0
    for (position, weight, mark) in marks {
      supports = Int(tally & mark == mark)
      supporters[count] = position
      count += supports
      sum += supports * weight
    }

    groups.add(sum, supporters[..count])
  }

  groups
}

pub type Finder { blocks: Blocks, scale: Scale, sifter: Sifter = Sifter.new() }

// Searches the blocks whose keys are from `start` up to `end`.
pub fn Finder.new(
  take lists: Lists,
  threshold: Int,
  start: Int = before_keys,
  end: Int = after_keys,
) -> Finder {
  Finder { scale: scale_for(lists, threshold), blocks: Blocks.new(lists, start, end) }
}

fn scale_for(lists: Lists, threshold: Int) -> Scale {
  weights = lists.optional.map(term => term.weight)
  Scale.new(weights, lists.need(threshold), has_required: not lists.required.is_empty())
}

// Returns the matches of the next block that has any.
pub fn Finder.next_batch(edit self) -> Batch? {
  while @blocks.advance(@scale) {
    batch = search_block(edit @sifter, @blocks, @scale)
    if not batch.hits.is_empty() { return batch }
  }

  none
}

// Offers the next block's weights that might change the answer. Returns false if there's no block.
fn Finder.offer_block(edit self, edit podium: Podium) -> Bool {
  threshold = podium.threshold()
  if @blocks.lists.need(threshold) != @scale.need { @scale = scale_for(@blocks.lists, threshold) }
  if not @blocks.advance(@scale) { return false }

  weights = if threshold == 0 {
    @best_weights(podium.wanted)
  } else {
    weigh_block(edit @sifter, @blocks, @scale)
  }

  for weight in weights { podium.offer(weight) }
  true
}

// Returns at least the block's `wanted` greatest weights. Weighing all the items of a crowded block
// takes far longer than trying a few thresholds, from the top down, until one yields enough.
fn Finder.best_weights(edit self, wanted: Int) -> List<Weight> {
  if @blocks.pieces.optional.sum(term => Int(term.list.piece.size)) / 16 > wanted {
    var need = weight_of(@blocks.pieces.optional)
    for _ in 0..10 {
      need -= need.ceil_div(3)
      scale = scale_for(@blocks.lists, @blocks.lists.required_weight() + need)
      weights = weigh_block(edit @sifter, @blocks, scale)
      if weights.size >= wanted or need == 0 { return weights }
    }
  }

  weigh_block(edit @sifter, @blocks, @scale)
}

fn weigh_block(edit sifter: Sifter, blocks: Blocks, scale: Scale) -> List<Weight> {
  batch = search_block(edit sifter, blocks, scale)
  if not scale.is_exact { return batch.own.weights() }
  given = blocks.lists.required_weight()
  batch.hits.map(hit => given + scale.worth[tally_of(hit)])
}

fn search_block(edit sifter: Sifter, blocks: Blocks, scale: Scale) -> Batch {
  sifter.sift(blocks.pieces, scale)
  hits = sifter.found()
  if scale.is_exact or hits.is_empty() { return Batch { key: blocks.key, hits } }
  identify(blocks.key, hits, blocks.pieces, scale.need)
}
