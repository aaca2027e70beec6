// Why the batches of one block after another are all the matches.

part of finder

pub spec fn meets_in(lists: Lists, item: Int, need: Int) -> Bool {
  meets(lists, list => list.has(item), need)
}

pub spec fn need_of(lists: Lists, threshold: Int) -> Int {
  max(threshold - lists.required.sum(term => term.weight), 0)
}

// The batch has exactly its block's matches, in order, and each hit leads to its item's support.
pub spec fn is_batch(batch: Batch, lists: Lists, need: Int) -> Bool {
  before_keys <= batch.key < after_keys
    and are_in_order(batch.hits)
    and (every hit in batch.hits {
      spec item = batch.key * block_size + offset_of(hit)
      meets_in(lists, item, need)
        and if batch.own.size() == 0 {
          is_tally_of(group_of(hit), lists, item)
        } else {
          batch.own.get(group_of(hit)) == support_in(lists, item)
        }
    })
    and every item: Int {
      if is_in_blocks(item, batch.key, batch.key + 1) and meets_in(lists, item, need) {
        any hit in batch.hits { batch.key * block_size + offset_of(hit) == item }
      }
    }
}

// Each exact tally is the number of the group that has its items' support.
pub spec fn are_shared(shared: Groups, lists: Lists) -> Bool {
  every tally in 0..256 { is_group_for(shared.get(tally), lists, tally) }
}

spec fn is_group_for(group: Support?, lists: Lists, tally: Int) -> Bool {
  every item: Int {
    if is_tally_of(tally, lists, item) and support_in(lists, item) is not none {
      group == support_in(lists, item)
    }
  }
}

// These are the lists' terms, each with its mark in place of its list.
spec fn are_marks_for(marked: Terms<Int>, lists: Lists) -> Bool {
  marked.forbidden.is_empty()
    and marked.required.size == lists.required.size
    and marked.optional.size == lists.optional.size <= most_exact_lists
    and (every i, term in lists.required {
      marked.required[i] == Term { list: 0, weight: term.weight, position: term.position }
    })
    and every i, term in lists.optional {
      marked.optional[i] == Term { list: 1 << i, weight: term.weight, position: term.position }
    }
}

spec fn includes(tally: Int, mark: Int) -> Bool {
  0 <= tally < 256 and 0 <= mark < 256 and tally & mark == mark
}

proof fn marks_give_group(in_order: [Term<Int>], marked: Terms<Int>, lists: Lists, tally: Int) {
  require are_marks_for(marked, lists), is_by_position(in_order, marked), 0 <= tally < 256

  spec group = Support {
    weight: weight_held(in_order, mark => includes(tally, mark)),
    supporters: positions_held(in_order, mark => includes(tally, mark)),
  }

  claim is_group_for(group, lists, tally)

  prove every index in 0..8 { includes(tally, 1 << index) == has_mark(tally, index) } by bits
  prove every item: Int {
    if is_tally_of(tally, lists, item) and support_in(lists, item) is not none {
      support_in(lists, item) == group
    }
  } by {
    alike_one_by_one(
      marked.optional,
      mark => includes(tally, mark),
      lists.optional,
      list => list.has(item),
    )
    alike_one_by_one(
      marked.required,
      mark => includes(tally, mark),
      lists.required,
      list => list.has(item),
    )
    same_support(marked, mark => includes(tally, mark), lists, list => list.has(item))
    support_by_position(in_order, marked, mark => includes(tally, mark))
  }
}

// The batches are in order, and have every match in the blocks from `start` up to `end`.
spec fn are_batches(batches: [Batch], lists: Lists, need: Int, start: Int, end: Int) -> Bool {
  (every j in 0..batches.size {
    every i in 0..j { batches[i].key < batches[j].key }
  })
    and (every batch in batches { start <= batch.key < end and is_batch(batch, lists, need) })
    and every item: Int {
      if is_in_blocks(item, start, end) and meets_in(lists, item, need) {
        any batch in batches { is_in_blocks(item, batch.key, batch.key + 1) }
      }
    }
}

proof fn batches_join(
  first: [Batch],
  second: [Batch],
  lists: Lists,
  need: Int,
  start: Int,
  middle: Int,
  end: Int,
) {
  require start <= middle <= end,
    are_batches(first, lists, need, start, middle),
    are_batches(second, lists, need, middle, end)
  claim are_batches(first + second, lists, need, start, end)
}

// These are the matches in the blocks before `end`, in ascending order and with their support.
pub spec fn are_listed(listed: [Listed], lists: Lists, need: Int, end: Int) -> Bool {
  (every j in 0..listed.size {
    every i in 0..j { listed[i].item < listed[j].item }
  })
    and (every each in listed {
      is_in_blocks(each.item, before_keys, end)
        and meets_in(lists, each.item, need)
        and each.support == support_in(lists, each.item)
    })
    and every item: Int {
      if item < end * block_size and meets_in(lists, item, need) {
        any each in listed { each.item == item }
      }
    }
}

pub proof fn hits_have_support(batch: Batch, shared: Groups, lists: Lists, need: Int) {
  require is_batch(batch, lists, need), are_shared(shared, lists)
  claim batch.listed(shared).size == batch.hits.size and every i, each in batch.listed(shared) {
    each.item == batch.key * block_size + offset_of(batch.hits[i])
      and meets_in(lists, each.item, need)
      and each.support == support_in(lists, each.item)
  }
}

proof fn batches_are_listed(batches: [Batch], shared: Groups, lists: Lists, need: Int, end: Int) {
  require are_batches(batches, lists, need, before_keys, end),
    batches.is_empty() or are_shared(shared, lists)
  decreases batches.size
  claim are_listed(listed_in(batches, shared), lists, need, end)

  if batches.last() is some(last) {
    spec earlier = batches[..batches.size - 1]
    spec (before, added) = (listed_in(earlier, shared), last.listed(shared))
    batches_are_listed(earlier, shared, lists, need, last.key)
    hits_have_support(last, shared, lists, need)
    prove listed_in(batches, shared) == before + added
    prove every i, hit in last.hits { added[i].item == last.key * block_size + offset_of(hit) }
    prove every item: Int {
      if last.key * block_size <= item < end * block_size and meets_in(lists, item, need) {
        any each in added { each.item == item }
      }
    }

    prove are_listed(before + added, lists, need, end)
  }
}

// Whatever is true of an offset in the pieces is true of its item in the lists.
proof fn offsets_stand_for_items(blocks: Blocks, marks: [u8], need: Int) {
  require blocks.is_gathered(marks)

  spec first = blocks.key * block_size
  claim blocks.pieces.required.sum(term => term.weight)
    == blocks.lists.required.sum(term => term.weight)
  claim every offset in 0..block_size {
    support_at(blocks.pieces, offset) == support_in(blocks.lists, first + offset)
      and meets_at(blocks.pieces, offset, need) == meets_in(blocks.lists, first + offset, need)
  } by {
    pieces_keep_support(blocks, marks, offset)
  }

  pieces_keep_support(blocks, marks, 0)
}

proof fn hits_make_batch(batch: Batch, blocks: Blocks, marks: [u8], need: Int) {
  require blocks.is_gathered(marks), batch.key == blocks.key, are_in_order(batch.hits)
  require every hit in batch.hits {
    meets_at(blocks.pieces, offset_of(hit), need)
      and if batch.own.size() == 0 {
        is_tally_of(group_of(hit), blocks.lists, batch.key * block_size + offset_of(hit))
      } else {
        batch.own.get(group_of(hit)) == support_at(blocks.pieces, offset_of(hit))
      }
  }

  require every offset in 0..block_size {
    if meets_at(blocks.pieces, offset, need) {
      any hit in batch.hits { offset_of(hit) == offset }
    }
  }

  claim is_batch(batch, blocks.lists, need)

  offsets_stand_for_items(blocks, marks, need)
  prove every item: Int {
    if is_in_blocks(item, batch.key, batch.key + 1) and meets_in(blocks.lists, item, need) {
      any hit in batch.hits { batch.key * block_size + offset_of(hit) == item }
    }
  } by {
    prove meets_at(blocks.pieces, item - batch.key * block_size, need)
  }
}
