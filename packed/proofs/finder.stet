// Why the batches of one block after another are all the matches.

part of finder

// The finder is at a block, and these are its matches.
pub spec fn Finder.has_found(self, hits: [Hit]) -> Bool {
  @blocks.is_gathered(marks_of(@scale, @blocks.lists))
    and are_matches(hits, @blocks.key, @blocks.lists, @scale.need)
}

// Each of the batch's hits leads to its item's support.
pub spec fn names_supporters(batch: Batch, lists: Lists) -> Bool {
  every hit in batch.hits {
    spec item = batch.key * block_size + offset_of(hit)
    support_in(lists, item) is not none
      and if batch.own.size() == 0 {
        is_tally_of(group_of(hit), lists, item)
      } else {
        batch.own.get(group_of(hit)) == support_in(lists, item)
      }
  }
}

spec fn is_batch(batch: Batch, lists: Lists, need: Int) -> Bool {
  are_matches(batch.hits, batch.key, lists, need) and names_supporters(batch, lists)
}

// The batches are in order, and have every match in the blocks from `start` up to `end`.
spec fn are_batches(batches: [Batch], lists: Lists, need: Int, start: Int, end: Int) -> Bool {
  (every j in 0..batches.size {
    every i in 0..j { batches[i].key < batches[j].key }
  })
    and (every batch in batches { start <= batch.key < end and is_batch(batch, lists, need) })
    and every item: Int {
      if is_in_blocks(item, start, end) and meets_in(lists, item, need) {
        any batch in batches { is_in_blocks(item, batch.key, batch.key + 1) }
      }
    }
}

// These are the matches in the blocks before `end`, in ascending order and with their support.
pub spec fn are_listed(listed: [Listed], lists: Lists, need: Int, end: Int) -> Bool {
  (every j in 0..listed.size {
    every i in 0..j { listed[i].item < listed[j].item }
  })
    and (every each in listed {
      is_in_blocks(each.item, before_keys, end)
        and meets_in(lists, each.item, need)
        and each.support == support_in(lists, each.item)
    })
    and every item: Int {
      if item < end * block_size and meets_in(lists, item, need) {
        any each in listed { each.item == item }
      }
    }
}

pub proof fn hits_have_support(batch: Batch, shared: Groups, lists: Lists) {
  require names_supporters(batch, lists), are_shared(shared, lists)
  claim batch.listed(shared).size == batch.hits.size and every i, each in batch.listed(shared) {
    each.item == batch.key * block_size + offset_of(batch.hits[i])
      and each.support is not none
      and each.support == support_in(lists, each.item)
  }
}

proof fn batches_are_listed(batches: [Batch], shared: Groups, lists: Lists, need: Int, end: Int) {
  require are_batches(batches, lists, need, before_keys, end),
    batches.is_empty() or are_shared(shared, lists)
  decreases batches.size
  claim are_listed(listed_in(batches, shared), lists, need, end)

  if batches.last() is some(last) {
    spec earlier = batches[..batches.size - 1]
    batches_are_listed(earlier, shared, lists, need, last.key)
    hits_have_support(last, shared, lists)
  }
}

// The marks that a scale has when no weight is needed.
internal spec fn finest_marks(lists: Lists) -> [u8] {
  range_list(0, lists.optional.size).map(index => {
    if lists.optional.size <= most_exact_lists {
      u8(1 << index)
    } else {
      u8(min(max(lists.optional[index].weight, 1), 255))
    }
  })
}

internal spec fn Finder.yield_left(self, threshold: Int) -> Int {
  yield_in(@blocks.lists, threshold, @blocks.key + 1, @blocks.end)
}

// The item's support, if it's in a block that the finder has yet to search.
internal spec fn Finder.support_left(self, item: Int) -> Support? {
  if is_in_blocks(item, @blocks.key + 1, @blocks.end) {
    support_in(@blocks.lists, item)
  } else {
    none
  }
}
