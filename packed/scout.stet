// Saves weighing all the items of a crowded block, when only its few heaviest are wanted.
//
// Sifting a block is far quicker than weighing what's in it. So a *scout* tries a few thresholds,
// from the top down, until one yields enough. Which ones it tries never affects the answer.

import ../clues { Weight }
import ../terms { Term, weight_of }
import ./blocks { Blocks, Lists, is_scale_for, marks_of, pieces_can_be_sifted }
import ./finder { Finder, finest_marks, scale_for }
import ./list { after_keys, before_keys, block_size }
import ./one_block { weigh_block, weights_reaching }
import ./scale { Scale }
import ./sifter { Marked, Sifter, size_of }
import ./yields { block_yield }

// For a first page, returns a higher threshold at which the first block has more than `size`
// matches, if a scout finds one.
internal fn overfilling_threshold(lists: Lists, threshold: Int, size: Int) -> Weight? {
  proved require lists.weights_fit()

  scale = scale_for(lists, threshold)
  var blocks = Blocks.new(lists, before_keys, after_keys)
  if not blocks.advance(scale) { return none }

  proof pieces_can_be_sifted(blocks, marks_of(scale, lists), scale)
  scout(blocks, scale.need, size, higher => {
    var finder = Finder.new(lists, higher, blocks.key, blocks.key + 1)
    if finder.next_hits() is some(hits) and hits.size > size { return :enough(higher) }
    :too_few(finder.sifter.found().size)
  })
}

// For the highest threshold, returns at least the block's `wanted` greatest weights.
internal fn best_weights(
  edit sifter: Sifter,
  blocks: Blocks,
  lowest: Scale,
  wanted: Int,
) -> List<Weight> {
  spec marks = finest_marks(blocks.lists)
  proved require blocks.is_gathered(marks)
    and is_scale_for(lowest, blocks.lists, marks)
    and lowest.need == 0
  claim every threshold: Weight {
    min(wanted, weights_reaching(result, threshold)) == min(wanted, block_yield(blocks, threshold))
  }

  proof pieces_can_be_sifted(blocks, marks, lowest)
  gathered_with: ProofOnly<List<u8>> = proof_only(marks)
  scouted: List<Weight>? = scout(blocks, lowest.need, wanted, higher => {
    scale = scale_for(blocks.lists, higher)
    weights = weigh_block(edit sifter, blocks, scale, gathered_with).weights
    if weights.size >= wanted { :enough(weights) } else { :too_few(sifter.found().size) }
  })

  scouted else weigh_block(edit sifter, blocks, lowest, gathered_with).weights
}

// How trying a threshold ended. If it gave too few matches, this has how many hits the sifter left.
type Trial<R> = enough(R) | too_few(Size)

// Each trial needs a third less weight than the last. Smaller steps would sift the block more
// often, and larger ones would fall further past the best threshold, and leave more to weigh.
const step_divisor = 3

// Ten such steps bring the need under a fiftieth of the lists' weight, where it rules out little.
// Without a limit, weights near the greatest Int could take over a hundred.
const most_trials = 10

// Tries thresholds that need more than `least_need`, and returns what the first good one gives.
inline fn scout<R>(
  blocks: Blocks,
  least_need: Weight,
  wanted: Int,
  attempt: fn(Weight) -> Trial<R>,
) -> R? {
  pieces = blocks.pieces.optional
  if not is_worth_scouting(pieces, wanted) { return none }

  var need = weight_of(pieces)
  for _ in 0..most_trials {
    need -= need.ceil_div(step_divisor)
    if need <= least_need { break }
    match attempt(blocks.lists.required_weight() + need) {
      :enough(found) => return found
      :too_few(hits) => if was_misled(hits, wanted) { break }
    }
  }

  none
}

// Whether a higher threshold might save much of the weighing. It can't if the block has few items,
// or so many that a usual offset's tally stops at 255.
fn is_worth_scouting(pieces: [Term<Marked>], wanted: Int) -> Bool {
  items = size_of(pieces)
  items / 16 > wanted and items < 255 * block_size
}

// Whether a threshold that gave too few matches still left plenty of hits to weigh. The tallies are
// then too coarse for this block, and each lower threshold would weigh those hits again.
fn was_misled(hits: Size, wanted: Int) -> Bool { hits / 2 > wanted }
