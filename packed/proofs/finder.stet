// Why the batches of one block after another are all the matches.

part of finder

pub spec fn meets_in(lists: Lists, item: Int, need: Int) -> Bool {
  meets(lists, list => list.has(item), need)
}

pub spec fn need_of(lists: Lists, threshold: Int) -> Int {
  max(threshold - lists.required.sum(term => term.weight), 0)
}

// The hits are some of the block's matches, in order. With few lists, each has its exact tally.
pub spec fn are_some_matches(hits: [Hit], key: Int, lists: Lists, need: Int) -> Bool {
  before_keys <= key < after_keys and are_in_order(hits) and every hit in hits {
    spec item = key * block_size + offset_of(hit)
    meets_in(lists, item, need)
      and (lists.optional.size > most_exact_lists or is_tally_of(group_of(hit), lists, item))
  }
}

pub spec fn are_matches(hits: [Hit], key: Int, lists: Lists, need: Int) -> Bool {
  are_some_matches(hits, key, lists, need) and every item: Int {
    if is_in_blocks(item, key, key + 1) and meets_in(lists, item, need) {
      any hit in hits { key * block_size + offset_of(hit) == item }
    }
  }
}

// The finder is at a block, and these are its matches.
pub spec fn Finder.has_found(self, hits: [Hit]) -> Bool {
  @blocks.is_gathered(marks_of(@scale, @blocks.lists))
    and are_matches(hits, @blocks.key, @blocks.lists, @scale.need)
}

// Each of the batch's hits leads to its item's support.
pub spec fn names_supporters(batch: Batch, lists: Lists) -> Bool {
  every hit in batch.hits {
    spec item = batch.key * block_size + offset_of(hit)
    support_in(lists, item) is not none
      and if batch.own.size() == 0 {
        is_tally_of(group_of(hit), lists, item)
      } else {
        batch.own.get(group_of(hit)) == support_in(lists, item)
      }
  }
}

spec fn is_batch(batch: Batch, lists: Lists, need: Int) -> Bool {
  are_matches(batch.hits, batch.key, lists, need) and names_supporters(batch, lists)
}

// Each exact tally is the number of the group that has its items' support.
pub spec fn are_shared(shared: Groups, lists: Lists) -> Bool {
  every tally in 0..256 { is_group_for(shared.get(tally), lists, tally) }
}

spec fn is_group_for(group: Support?, lists: Lists, tally: Int) -> Bool {
  every item: Int {
    if is_tally_of(tally, lists, item) and support_in(lists, item) is not none {
      group == support_in(lists, item)
    }
  }
}

// These are the lists' terms, each with its mark in place of its list.
spec fn are_marks_for(marked: Terms<Int>, lists: Lists) -> Bool {
  marked.forbidden.is_empty()
    and marked.required.size == lists.required.size
    and marked.optional.size == lists.optional.size <= most_exact_lists
    and (every i, term in lists.required {
      marked.required[i] == Term { list: 0, weight: term.weight, position: term.position }
    })
    and every i, term in lists.optional {
      marked.optional[i] == Term { list: 1 << i, weight: term.weight, position: term.position }
    }
}

spec fn includes(tally: Int, mark: Int) -> Bool {
  0 <= tally < 256 and 0 <= mark < 256 and tally & mark == mark
}

proof fn marks_give_group(in_order: [Term<Int>], marked: Terms<Int>, lists: Lists, tally: Int) {
  require are_marks_for(marked, lists), is_by_position(in_order, marked), 0 <= tally < 256

  spec group = Support {
    weight: weight_held(in_order, mark => includes(tally, mark)),
    supporters: positions_held(in_order, mark => includes(tally, mark)),
  }

  claim is_group_for(group, lists, tally)

  prove every item: Int {
    if is_tally_of(tally, lists, item) and support_in(lists, item) is not none {
      support_in(lists, item) == group
    }
  } by {
    alike_one_by_one(
      marked.optional,
      mark => includes(tally, mark),
      lists.optional,
      list => list.has(item),
    )
    alike_one_by_one(
      marked.required,
      mark => includes(tally, mark),
      lists.required,
      list => list.has(item),
    )
    same_support(marked, mark => includes(tally, mark), lists, list => list.has(item))
    support_by_position(in_order, marked, mark => includes(tally, mark))
  }
}

// The batches are in order, and have every match in the blocks from `start` up to `end`.
spec fn are_batches(batches: [Batch], lists: Lists, need: Int, start: Int, end: Int) -> Bool {
  (every j in 0..batches.size {
    every i in 0..j { batches[i].key < batches[j].key }
  })
    and (every batch in batches { start <= batch.key < end and is_batch(batch, lists, need) })
    and every item: Int {
      if is_in_blocks(item, start, end) and meets_in(lists, item, need) {
        any batch in batches { is_in_blocks(item, batch.key, batch.key + 1) }
      }
    }
}

// These are the matches in the blocks before `end`, in ascending order and with their support.
pub spec fn are_listed(listed: [Listed], lists: Lists, need: Int, end: Int) -> Bool {
  (every j in 0..listed.size {
    every i in 0..j { listed[i].item < listed[j].item }
  })
    and (every each in listed {
      is_in_blocks(each.item, before_keys, end)
        and meets_in(lists, each.item, need)
        and each.support == support_in(lists, each.item)
    })
    and every item: Int {
      if item < end * block_size and meets_in(lists, item, need) {
        any each in listed { each.item == item }
      }
    }
}

pub proof fn hits_have_support(batch: Batch, shared: Groups, lists: Lists) {
  require names_supporters(batch, lists), are_shared(shared, lists)
  claim batch.listed(shared).size == batch.hits.size and every i, each in batch.listed(shared) {
    each.item == batch.key * block_size + offset_of(batch.hits[i])
      and each.support is not none
      and each.support == support_in(lists, each.item)
  }
}

proof fn batches_are_listed(batches: [Batch], shared: Groups, lists: Lists, need: Int, end: Int) {
  require are_batches(batches, lists, need, before_keys, end),
    batches.is_empty() or are_shared(shared, lists)
  decreases batches.size
  claim are_listed(listed_in(batches, shared), lists, need, end)

  if batches.last() is some(last) {
    spec earlier = batches[..batches.size - 1]
    batches_are_listed(earlier, shared, lists, need, last.key)
    hits_have_support(last, shared, lists)
  }
}

// Whatever is true of an offset in the pieces is true of its item in the lists.
proof fn offsets_stand_for_items(blocks: Blocks, marks: [u8], need: Int) {
  require blocks.is_gathered(marks)

  spec first = blocks.key * block_size
  claim blocks.pieces.required.sum(term => term.weight)
    == blocks.lists.required.sum(term => term.weight)
  claim every offset in 0..block_size {
    support_at(blocks.pieces, offset) == support_in(blocks.lists, first + offset)
      and meets_at(blocks.pieces, offset, need) == meets_in(blocks.lists, first + offset, need)
  } by {
    pieces_keep_support(blocks, marks, offset)
  }
}

proof fn hits_are_matches(hits: [Hit], blocks: Blocks, marks: [u8], need: Int) {
  require blocks.is_gathered(marks), are_in_order(hits)
  require every hit in hits {
    meets_at(blocks.pieces, offset_of(hit), need)
      and (blocks.lists.optional.size > most_exact_lists
        or is_tally_of(group_of(hit), blocks.lists, blocks.key * block_size + offset_of(hit)))
  }

  require every offset in 0..block_size {
    if meets_at(blocks.pieces, offset, need) {
      any hit in hits { offset_of(hit) == offset }
    }
  }

  claim are_matches(hits, blocks.key, blocks.lists, need)

  offsets_stand_for_items(blocks, marks, need)
}

// The marks that a scale has when no weight is needed.
spec fn finest_marks(lists: Lists) -> [u8] {
  range_list(0, lists.optional.size).map(index => {
    if lists.optional.size <= most_exact_lists {
      u8(1 << index)
    } else {
      u8(min(max(lists.optional[index].weight, 1), 255))
    }
  })
}

// How many items in the blocks from `start` up to `end` reach the threshold.
pub spec fn yield_in(lists: Lists, threshold: Int, start: Int, end: Int) -> Int {
  claim result >= 0 and (start < end or result == 0)

  if start >= end { return 0 }
  range_list(start * block_size, end * block_size)
    .count(item => reaches(support_in(lists, item), threshold))
}

spec fn block_yield(blocks: Blocks, threshold: Int) -> Int {
  yield_in(blocks.lists, threshold, blocks.key, blocks.key + 1)
}

spec fn Finder.yield_left(self, threshold: Int) -> Int {
  yield_in(@blocks.lists, threshold, @blocks.key + 1, @blocks.end)
}

// The item's support, if it's in a block that the finder has yet to search.
spec fn Finder.support_left(self, item: Int) -> Support? {
  if is_in_blocks(item, @blocks.key + 1, @blocks.end) {
    support_in(@blocks.lists, item)
  } else {
    none
  }
}

proof fn yields_add_up(lists: Lists, threshold: Int, start: Int, middle: Int, end: Int) {
  require start <= middle <= end
  claim yield_in(lists, threshold, start, end)
    == yield_in(lists, threshold, start, middle) + yield_in(lists, threshold, middle, end)
}

proof fn no_match_no_yield(lists: Lists, need: Int, threshold: Int, start: Int, end: Int) {
  require has_no_match(lists, need, start, end),
    need <= need_of(lists, threshold),
    before_keys <= start,
    end <= after_keys
  claim yield_in(lists, threshold, start, end) == 0
}

// Counting the numbers in a range is counting a list that has every one that counts.
pub proof fn count_in_range(items: [Int], low: Int, high: Int, counts: fn(Int) -> Bool) {
  require low <= high,
    every j in 0..items.size {
      every i in 0..j { items[i] < items[j] }
    }

  require every item in items { low <= item < high }
  require every item in low..high {
    if counts(item) { items.has(item) }
  }

  decreases high - low
  claim items.count(counts) == range_list(low, high).count(counts)

  if low < high {
    count_in_range(
      if items.last() == high - 1 { items[..items.size - 1] } else { items },
      low,
      high - 1,
      counts,
    )
  }
}

spec fn weight_of_hit(blocks: Blocks, hit: Hit) -> Int {
  support_in(blocks.lists, blocks.key * block_size + offset_of(hit))?.weight else 0
}

spec fn has_weights(found: Weighed, blocks: Blocks) -> Bool {
  found.weights.size == found.hits.size
    and every i, hit in found.hits { found.weights[i] == weight_of_hit(blocks, hit) }
}

spec fn weights_reaching(weights: [Weight], threshold: Int) -> Int {
  weights.count(weight => weight >= threshold)
}

// The weights say how many of the block's items reach the threshold, unless that's lower than the
// one that they were found for. Then they all reach it, and other items may too.
spec fn counts_yield(weights: [Weight], blocks: Blocks, need: Int, threshold: Int) -> Bool {
  if need <= need_of(blocks.lists, threshold) {
    weights_reaching(weights, threshold) == block_yield(blocks, threshold)
  } else {
    weights_reaching(weights, threshold) == weights.size
      and weights.size <= block_yield(blocks, threshold)
  }
}

proof fn hits_give_yield(found: Weighed, blocks: Blocks, need: Int, threshold: Int) {
  spec (hits, weights) = (found.hits, found.weights)

  require are_matches(hits, blocks.key, blocks.lists, need), has_weights(found, blocks), need >= 0

  claim counts_yield(weights, blocks, need, threshold)

  spec (lists, first) = (blocks.lists, blocks.key * block_size)
  spec items = hits.map(hit => first + offset_of(hit))
  spec least = if need == 0 {
    threshold
  } else {
    max(threshold, need + lists.required.sum(term => term.weight))
  }

  prove every i, hit in hits {
    items[i] == first + offset_of(hit)
      and reaches(support_in(lists, items[i]), least) == (weights[i] >= least)
      and (weights[i] >= least) == (weights[i] >= threshold)
      and (least == threshold or weights[i] >= least)
  }

  count_in_range(items, first, first + block_size, item => reaches(support_in(lists, item), least))
  prove weights_reaching(weights, threshold)
    == items.count(item => reaches(support_in(lists, item), least))
}

proof fn matches_give_yield(hits: [Hit], key: Int, lists: Lists, threshold: Int) {
  require are_matches(hits, key, lists, need_of(lists, threshold))
  claim hits.size == yield_in(lists, threshold, key, key + 1)

  spec first = key * block_size
  spec items = hits.map(hit => first + offset_of(hit))
  prove every i, hit in hits {
    items[i] == first + offset_of(hit) and reaches(support_in(lists, items[i]), threshold)
  }

  count_in_range(
    items,
    first,
    first + block_size,
    item => reaches(support_in(lists, item), threshold),
  )
}
