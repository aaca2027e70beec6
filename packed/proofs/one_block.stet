// Why a block's hits are its matches, and how many they yield.

part of one_block

// The hits are some of the block's matches, in order. With few lists, each has its exact tally.
pub spec fn are_some_matches(hits: [Hit], key: Int, lists: Lists, need: Int) -> Bool {
  before_keys <= key < after_keys and are_in_order(hits) and every hit in hits {
    spec item = key * block_size + offset_of(hit)
    meets_in(lists, item, need)
      and (lists.optional.size > most_exact_lists or is_tally_of(group_of(hit), lists, item))
  }
}

pub spec fn are_matches(hits: [Hit], key: Int, lists: Lists, need: Int) -> Bool {
  are_some_matches(hits, key, lists, need) and every item: Int {
    if is_in_blocks(item, key, key + 1) and meets_in(lists, item, need) {
      any hit in hits { key * block_size + offset_of(hit) == item }
    }
  }
}

// Whatever is true of an offset in the pieces is true of its item in the lists.
internal proof fn offsets_stand_for_items(blocks: Blocks, marks: [u8], need: Int) {
  require blocks.is_gathered(marks)

  spec first = blocks.key * block_size
  claim blocks.pieces.required.sum(term => term.weight)
    == blocks.lists.required.sum(term => term.weight)
  claim every offset in 0..block_size {
    support_at(blocks.pieces, offset) == support_in(blocks.lists, first + offset)
      and meets_at(blocks.pieces, offset, need) == meets_in(blocks.lists, first + offset, need)
  } by {
    pieces_keep_support(blocks, marks, offset)
  }
}

proof fn hits_are_matches(hits: [Hit], blocks: Blocks, marks: [u8], need: Int) {
  require blocks.is_gathered(marks), are_in_order(hits)
  require every hit in hits {
    meets_at(blocks.pieces, offset_of(hit), need)
      and (blocks.lists.optional.size > most_exact_lists
        or is_tally_of(group_of(hit), blocks.lists, blocks.key * block_size + offset_of(hit)))
  }

  require every offset in 0..block_size {
    if meets_at(blocks.pieces, offset, need) {
      any hit in hits { offset_of(hit) == offset }
    }
  }

  claim are_matches(hits, blocks.key, blocks.lists, need)

  offsets_stand_for_items(blocks, marks, need)
}

// Exact tallies leave only matches, and say what they weigh.
proof fn exact_hits_are_matches(hits: [Hit], blocks: Blocks, marks: [u8], scale: Scale) {
  require blocks.is_gathered(marks), is_scale_for(scale, blocks.lists, marks)
  require are_hits(hits, blocks.pieces, scale), scale.is_exact or hits.is_empty()
  claim are_matches(hits, blocks.key, blocks.lists, scale.need)
  claim every hit in hits {
    weight_of_hit(blocks, hit)
      == blocks.lists.required.sum(term => term.weight) + scale.worth[tally_of(hit)]
  } by {
    pieces_keep_support(blocks, marks, offset_of(hit))
    worth_bounds_weight(blocks.pieces.optional, scale, offset_of(hit))
  }

  pieces_can_be_sifted(blocks, marks, scale)
  prove every hit in hits {
    is_tally_of(group_of(hit), blocks.lists, blocks.key * block_size + offset_of(hit))
  } by {
    exact_tally_names_lists(blocks, marks, scale, offset_of(hit))
  }

  hits_are_matches(hits, blocks, marks, scale.need)
}

spec fn weight_of_hit(blocks: Blocks, hit: Hit) -> Int {
  support_in(blocks.lists, blocks.key * block_size + offset_of(hit))?.weight else 0
}

spec fn has_weights(found: Weighed, blocks: Blocks) -> Bool {
  found.weights.size == found.hits.size
    and every i, hit in found.hits { found.weights[i] == weight_of_hit(blocks, hit) }
}

internal spec fn weights_reaching(weights: [Weight], threshold: Int) -> Int {
  weights.count(weight => weight >= threshold)
}

// The weights say how many of the block's items reach the threshold, unless that's lower than the
// one that they were found for. Then they all reach it, and other items may too.
spec fn counts_yield(weights: [Weight], blocks: Blocks, need: Int, threshold: Int) -> Bool {
  if need <= need_of(blocks.lists, threshold) {
    weights_reaching(weights, threshold) == block_yield(blocks, threshold)
  } else {
    weights_reaching(weights, threshold) == weights.size
      and weights.size <= block_yield(blocks, threshold)
  }
}

proof fn hits_give_yield(found: Weighed, blocks: Blocks, need: Int, threshold: Int) {
  spec (hits, weights) = (found.hits, found.weights)

  require are_matches(hits, blocks.key, blocks.lists, need), has_weights(found, blocks), need >= 0

  claim counts_yield(weights, blocks, need, threshold)

  spec (lists, first) = (blocks.lists, blocks.key * block_size)
  spec items = hits.map(hit => first + offset_of(hit))
  spec least = if need == 0 {
    threshold
  } else {
    max(threshold, need + lists.required.sum(term => term.weight))
  }

  prove every i, hit in hits {
    items[i] == first + offset_of(hit)
      and reaches(support_in(lists, items[i]), least) == (weights[i] >= least)
      and (weights[i] >= least) == (weights[i] >= threshold)
      and (least == threshold or weights[i] >= least)
  }

  count_in_range(items, first, first + block_size, item => reaches(support_in(lists, item), least))
  prove weights_reaching(weights, threshold)
    == items.count(item => reaches(support_in(lists, item), least))
}

internal proof fn matches_give_yield(hits: [Hit], key: Int, lists: Lists, threshold: Int) {
  require are_matches(hits, key, lists, need_of(lists, threshold))
  claim hits.size == yield_in(lists, threshold, key, key + 1)

  spec first = key * block_size
  spec items = hits.map(hit => first + offset_of(hit))
  prove every i, hit in hits {
    items[i] == first + offset_of(hit) and reaches(support_in(lists, items[i]), threshold)
  }

  count_in_range(
    items,
    first,
    first + block_size,
    item => reaches(support_in(lists, item), threshold),
  )
}
