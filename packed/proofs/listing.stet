// Why the batches of one block after another are all the matches.

part of listing

spec fn is_batch(batch: Batch, lists: Lists, need: Int) -> Bool {
  are_matches(batch.hits, batch.key, lists, need) and names_supporters(batch, lists)
}

// The batches are in order, and have every match in the blocks from `start` up to `end`.
spec fn are_batches(batches: [Batch], lists: Lists, need: Int, start: Int, end: Int) -> Bool {
  (every j in 0..batches.size {
    every i in 0..j { batches[i].key < batches[j].key }
  })
    and (every batch in batches { start <= batch.key < end and is_batch(batch, lists, need) })
    and every item: Int {
      if is_in_blocks(item, start, end) and meets_in(lists, item, need) {
        any batch in batches { is_in_blocks(item, batch.key, batch.key + 1) }
      }
    }
}

// These are the matches in the blocks before `end`, in ascending order and with their support.
pub spec fn are_listed(listed: [Listed], lists: Lists, need: Int, end: Int) -> Bool {
  (every j in 0..listed.size {
    every i in 0..j { listed[i].item < listed[j].item }
  })
    and (every each in listed {
      is_in_blocks(each.item, before_keys, end)
        and meets_in(lists, each.item, need)
        and each.support == support_in(lists, each.item)
    })
    and every item: Int {
      if item < end * block_size and meets_in(lists, item, need) {
        any each in listed { each.item == item }
      }
    }
}

proof fn batches_are_listed(batches: [Batch], shared: Groups, lists: Lists, need: Int, end: Int) {
  require are_batches(batches, lists, need, before_keys, end),
    batches.is_empty() or are_shared(shared, lists)
  decreases batches.size
  claim are_listed(listed_in(batches, shared), lists, need, end)

  if batches.last() is some(last) {
    spec earlier = batches[..batches.size - 1]
    batches_are_listed(earlier, shared, lists, need, last.key)
    hits_have_support(last, shared, lists)
  }
}
