// What a finder has found, and what it has left to search.

part of finder

// The finder is at a block, and these are its matches.
pub spec fn Finder.has_found(self, hits: [Hit]) -> Bool {
  @blocks.is_gathered(marks_of(@scale, @blocks.lists))
    and are_matches(hits, @blocks.key, @blocks.lists, @scale.need)
}

// Each of the batch's hits leads to its item's support.
pub spec fn names_supporters(batch: Batch, lists: Lists) -> Bool {
  every hit in batch.hits {
    spec item = batch.key * block_size + offset_of(hit)
    support_in(lists, item) is not none
      and if batch.own.size() == 0 {
        is_tally_of(group_of(hit), lists, item)
      } else {
        batch.own.get(group_of(hit)) == support_in(lists, item)
      }
  }
}

pub proof fn hits_have_support(batch: Batch, shared: Groups, lists: Lists) {
  require names_supporters(batch, lists), are_shared(shared, lists)
  claim batch.listed(shared).size == batch.hits.size and every i, each in batch.listed(shared) {
    each.item == batch.key * block_size + offset_of(batch.hits[i])
      and each.support is not none
      and each.support == support_in(lists, each.item)
  }
}

// The marks that a scale has when no weight is needed.
internal spec fn finest_marks(lists: Lists) -> [u8] {
  range_list(0, lists.optional.size).map(index => {
    if lists.optional.size <= most_exact_lists {
      u8(1 << index)
    } else {
      u8(min(max(lists.optional[index].weight, 1), 255))
    }
  })
}

internal spec fn Finder.yield_left(self, threshold: Int) -> Int {
  yield_in(@blocks.lists, threshold, @blocks.key + 1, @blocks.end)
}

// The item's support, if it's in a block that the finder has yet to search.
internal spec fn Finder.support_left(self, item: Int) -> Support? {
  if is_in_blocks(item, @blocks.key + 1, @blocks.end) {
    support_in(@blocks.lists, item)
  } else {
    none
  }
}
