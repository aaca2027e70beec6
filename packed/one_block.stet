// Searches the block that a walk is at, for its matches alone or with their weights.
//
// If a scale is exact, the hits that a sifter leaves are the matches, and their tallies say what
// they weigh. Otherwise some may still be too light. In each function, `marks` are those that the
// block's pieces were gathered with.

part proofs/one_block

import ../clues { Weight }
import ../counting { reaches }
import ./blocks {
  Blocks, Lists, exact_tally_names_lists, is_in_blocks, is_scale_for, is_tally_of, meets_in,
  need_of, pieces_can_be_sifted, pieces_keep_support, support_in,
}
import ./list { after_keys, before_keys, block_size }
import ./matches { group_of }
import ./scale { Scale, most_exact_lists }
import ./sifter {
  Hit, Sifter, are_hits, are_in_order, meets_at, offset_of, support_at, tally_of,
  worth_bounds_weight,
}
import ./weigh { Weighed, are_heavy_enough, keep_heavy_enough }
import ./yields { block_yield, count_in_range, yield_in }

// Returns the block's matches. It only weighs them if their tallies leave any doubt.
internal fn match_block(
  edit sifter: Sifter,
  blocks: Blocks,
  scale: Scale,
  marks: ProofOnly<List<u8>>,
) -> List<Hit> {
  proved require blocks.is_gathered(marks) and is_scale_for(scale, blocks.lists, marks)
  claim are_matches(result, blocks.key, blocks.lists, scale.need)

  proof pieces_can_be_sifted(blocks, marks, scale)
  sifter.sift(blocks.pieces, scale)
  hits = sifter.found()
  if scale.is_exact or hits.is_empty() {
    proof exact_hits_are_matches(hits, blocks, marks, scale)
    return hits
  }

  if are_heavy_enough(hits, blocks.pieces.optional, scale.need) {
    proof hits_are_matches(hits, blocks, marks, scale.need)
    return hits
  }

  found = keep_heavy_enough(hits, blocks.pieces, scale.need)
  proof hits_are_matches(found.hits, blocks, marks, scale.need)
  take found.hits
}

// Returns the block's matches, and the weight of each.
internal fn weigh_block(
  edit sifter: Sifter,
  blocks: Blocks,
  scale: Scale,
  marks: ProofOnly<List<u8>>,
) -> Weighed {
  proved require blocks.is_gathered(marks) and is_scale_for(scale, blocks.lists, marks)
  claim are_matches(result.hits, blocks.key, blocks.lists, scale.need)
    and has_weights(result, blocks)
  claim every threshold: Weight { counts_yield(result.weights, blocks, scale.need, threshold) }

  proof pieces_can_be_sifted(blocks, marks, scale)
  sifter.sift(blocks.pieces, scale)
  hits = sifter.found()
  found = if scale.is_exact or hits.is_empty() {
    proof exact_hits_are_matches(hits, blocks, marks, scale)
    given = blocks.lists.required_weight()
    Weighed { hits, weights: hits.map(hit => Weight(given + scale.worth[tally_of(hit)])) }
  } else {
    kept = keep_heavy_enough(hits, blocks.pieces, scale.need)
    proof offsets_stand_for_items(blocks, marks, scale.need)
    proof hits_are_matches(kept.hits, blocks, marks, scale.need)
    kept
  }

  prove every threshold: Weight { counts_yield(found.weights, blocks, scale.need, threshold) } by {
    hits_give_yield(found, blocks, scale.need, threshold)
  }

  found
}
