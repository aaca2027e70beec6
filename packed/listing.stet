// Lists all the matches in packed lists, with their supporters.

part proofs/listing

import parallel
import ./blocks { Lists, is_in_blocks, meets_in, need_of, support_in }
import ./clues { Checked }
import ./finder { Finder, hits_have_support, names_supporters }
import ./list { after_keys, before_keys, block_size }
import ./matches { Batch, Groups, Listed, Matches, listed_in, matches_of }
import ./one_block { are_matches }
import ./parts { divide }
import ./shared_groups { are_shared, shared_groups }

pub fn find(checked: Checked, threshold: Int) -> Matches {
  spec need = need_of(checked.lists, threshold)
  claim are_listed(result.listed(), checked.lists, need, after_keys)
    and result.size == result.listed().size

  lists = checked.lists
  bounds = divide(lists, threshold, before_keys).bounds
  parts = parallel.filled_by(
    bounds.size - 1,
    part => batches_in(lists, threshold, bounds[part], bounds[part + 1]),
  )

  var batches = List<Batch>()
  for done, part in take parts {
    invariant are_batches(batches, lists, need, before_keys, bounds[done])

    batches.append(part)
  }

  shared = if batches.is_empty() { Groups.new() } else { shared_groups(lists) }
  proof batches_are_listed(batches, shared, lists, need, after_keys)
  prove every batch in batches {
    every each in batch.listed(shared) { each.can_unpack() }
  } by {
    hits_have_support(batch, shared, lists)
  }

  matches_of(batches, shared)
}

fn batches_in(lists: Lists, threshold: Int, start: Int, end: Int) -> List<Batch> {
  proved require before_keys <= start <= end <= after_keys and lists.weights_fit()
  spec need = need_of(lists, threshold)
  claim terminates
  claim are_batches(result, lists, need, start, end)

  var finder = Finder.new(lists, threshold, start, end), found = List<Batch>()
  loop {
    decreases end - finder.blocks.key
    invariant finder.blocks.key >= start - 1
      and are_batches(found, lists, need, start, min(finder.blocks.key + 1, end))

    hits = finder.next_hits() else return found
    found.push(finder.batch_of(hits))
  }
}
