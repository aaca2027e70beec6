// The same search as the main module's, for whole-number identifiers. It packs them into blocks,
// which makes it far faster and smaller wherever they lie close together, as record numbers do.

pub module

must only panic explicitly

import ./clues { Role, total_weight }
import ./counting { Vote, count_votes, has_support, is_after, reaches }
import ./enough { Wanted, Weight, WeightOverflow }
import ./packed/blocks { Lists, support_in }
import ./packed/finder {
  Finder, count_in_range, yield_in, are_shared, hits_have_support, is_batch, meets_in, need_of,
  shared_groups,
}
import ./packed/list as packed_list { after_keys, before_keys, block_size }
import ./packed/matches { Batch, Groups }
import ./packed/sifter { offset_of }
import ./support { are_grouped, grouping_keeps_support }
import ./terms { Term }
import ./window

pub type Support = counting.Support

pub type Listed = matches.Listed

pub type SortedList = packed_list.SortedList
pub type Matches = matches.Matches
pub type InOrder = matches.InOrder
pub type Found = matches.Found
pub type Match<T: Owned> = window.Match<T>

// A clue borrows its list, so it costs nothing to make one for each search.
pub type Clue { list: read SortedList, role: Role, weight: Weight }

// An item's weight and supporters, found by asking every clue about it.
spec fn counted(clues: [Clue], item: Int) -> Support? { count_votes(votes(clues, item)) }

// How many different items counting finds at this threshold.
spec fn match_count(clues: [Clue], threshold: Int) -> Int {
  range_list(Int.min_value(), Int.max_value() + 1)
    .count(item => reaches(counted(clues, item), threshold))
}

spec fn votes(clues: [Clue], item: Int) -> [Vote] {
  clues.map(clue => Vote { role: clue.role, weight: clue.weight, has_item: clue.list.has(item) })
}

// A list that adds its weight to each item that it has.
pub fn Clue.optional(list: SortedList, weight: Weight = 1) -> Clue {
  claim identical(result.list, list) and result.role == :optional and result.weight == weight

  Clue { list, role: :optional, weight }
}

// A list that an item has to be in. Its weight counts too, so make that 0 for a plain filter.
pub fn Clue.required(list: SortedList, weight: Weight = 1) -> Clue {
  claim identical(result.list, list) and result.role == :required and result.weight == weight

  Clue { list, role: :required, weight }
}

// A list that an item mustn't be in, however much support it has elsewhere.
pub fn Clue.forbidden(list: SortedList) -> Clue {
  claim identical(result.list, list) and result.role == :forbidden and result.weight == 0

  Clue { list, role: :forbidden, weight: 0 }
}

// Returns the items that are in every required list and no forbidden one, and whose weight is at
// least the threshold.
pub fn find(clues: [Clue], threshold: Int) -> Matches fails WeightOverflow {
  claim fails == (clues.sum(clue => clue.weight) > Int.max_value())
  claim if succeeds {
    result.size == result.listed().size and result.size == match_count(clues, threshold)
  }

  // The matches are in ascending order, and are exactly those that counting gives.
  claim if succeeds {
    every i in 1..result.size { result.listed()[i - 1].item < result.listed()[i].item }
  }

  claim if succeeds {
    every found in result.listed() {
      reaches(found.support, threshold) and found.support == counted(clues, found.item)
    }
  }

  claim if succeeds {
    every item: Int {
      if reaches(counted(clues, item), threshold) {
        any found in result.listed() { found.item == item }
      }
    }
  }

  // No match is in a forbidden list, or missing from a required one.
  claim if succeeds {
    every found in result.listed() {
      every clue in clues {
        if clue.list.has(found.item) { clue.role != :forbidden } else { clue.role != :required }
      }
    }
  }

  lists = lists_of(clues)
  prove are_terms_for(lists, clues, threshold)
  found = finder.find(lists, threshold)
  proof count_in_range(
    found.listed().map(each => each.item),
    Int.min_value(),
    Int.max_value() + 1,
    item => reaches(counted(clues, item), threshold),
  )
  found
}

// Returns the highest threshold at which `find` gives at least the wanted number of items, or none
// if no threshold does. Items can tie, so `find` may give more than that number.
pub fn highest_threshold(clues: [Clue], wanted: Wanted) -> Weight? fails WeightOverflow {
  claim fails == (clues.sum(clue => clue.weight) > Int.max_value())

  // The thresholds that yield enough items are exactly those up to the result.
  claim if succeeds {
    every threshold: Weight {
      (match_count(clues, threshold) >= wanted)
        == (result is some(highest) and threshold <= highest)
    }
  }

  lists = lists_of(clues)
  prove every threshold: Weight {
    yield_in(lists, threshold, before_keys, after_keys) == match_count(clues, threshold)
  }

  finder.highest_threshold(lists, wanted)
}

pub type Search {
  finder: Finder,
  shared: Groups,
  batch: Batch = Batch { key: 0, hits: [] },
  given: Size = 0,
  // For proofs: what was asked, and the item of the last match that was given.
  clues: ProofOnly<List<Clue>>,
  threshold: ProofOnly<Int>,
  last: ProofOnly<Int?> = proof_only(none),
}
  claim are_terms_for(@finder.blocks.lists, @clues, @threshold)
  claim @finder.scale.need == need_of(@finder.blocks.lists, @threshold)
    and @finder.blocks.end == after_keys
  claim are_shared(@shared, @finder.blocks.lists) and @given <= @batch.hits.size
  claim @given == @batch.hits.size
    or (@batch.key == @finder.blocks.key
      and is_batch(@batch, @finder.blocks.lists, @finder.scale.need))
  // The matches that have been given are those before the batch's next hit, or its block's end.
  claim every item: Int {
    spec next = if @given < @batch.hits.size {
      @batch.key * block_size + offset_of(@batch.hits[@given])
    } else {
      (@finder.blocks.key + 1) * block_size
    }

    if reaches(counted(@clues, item), @threshold) { is_after(item, @last) == (item >= next) }
  }

// Starts a search that gives the same matches as `find`, one at a time. It borrows the lists.
pub fn Search.new(clues: [Clue], threshold: Int) -> Search fails WeightOverflow {
  claim fails == (clues.sum(clue => clue.weight) > Int.max_value())
  claim if succeeds {
    identical(result.clues, clues) and result.threshold == threshold and result.last is none
  }

  lists = lists_of(clues)
  Search {
    shared: shared_groups(lists),
    finder: Finder.new(lists, threshold),
    clues: proof_only(clues),
    threshold: proof_only(threshold),
  }
}

pub Search is Iterator {
  fn next(edit self) -> Match<Int>? {
    claim terminates
    claim identical(@clues, old @clues) and @threshold == old @threshold

    // It gives the least match that's after the last one, or none if there's no such match.
    claim if result is some(found) {
      is_after(found.item, old @last)
        and @last == found.item
        and found.weight >= @threshold
        and has_support(counted(@clues, found.item), found.weight, found.supporters)
    } else {
      @last == old @last
    }

    claim every item: Int {
      if is_after(item, old @last) and reaches(counted(@clues, item), @threshold) {
        result is some(found) and found.item <= item
      }
    }

    if @given == @batch.hits.size and not @refill() { return none }
    proof hits_have_support(@batch, @shared, @finder.blocks.lists, @finder.scale.need)
    found = @batch.reader(@shared).get(@given)
    @given += 1
    @last = proof_only(found.item)
    Match { item: found.item, weight: found.weight, supporters: found.supporters }
  }
}

// Moves on to the next batch. Returns false if there's none.
fn Search.refill(edit self) -> Bool {
  proved require @given == @batch.hits.size
  claim if result {
    @given < @batch.hits.size
  } else {
    every item: Int {
      not (is_after(item, @last) and reaches(counted(@clues, item), @threshold))
    }
  }

  @batch = @finder.next_batch() else return false
  @given = 0
  true
}

// The lists give each item the support that counting does.
spec fn are_terms_for(lists: Lists, clues: [Clue], threshold: Int) -> Bool {
  every item: Int {
    support_in(lists, item) == counted(clues, item)
      and meets_in(lists, item, need_of(lists, threshold))
        == reaches(counted(clues, item), threshold)
  }
}

fn lists_of(clues: [Clue]) -> Lists fails WeightOverflow {
  claim fails == (clues.sum(clue => clue.weight) > Int.max_value())
  claim if succeeds { result.weights_fit() }
  claim if succeeds {
    every item: Int { support_in(result, item) == counted(clues, item) }
  }

  _ = total_weight(clues.map(clue => clue.weight))

  var lists = Lists {}
  for position, clue in clues {
    invariant lists.optional.sum(term => term.weight) + lists.required.sum(term => term.weight)
      <= clues[..position].sum(other => other.weight)
    invariant every item: Int {
      are_grouped(lists, list => list.has(item), votes(clues[..position], item))
    }

    lists.add(clue.role, Term { list: clue.list, weight: clue.weight, position })
  }

  prove every item: Int { support_in(lists, item) == counted(clues, item) } by {
    grouping_keeps_support(lists, list => list.has(item), votes(clues, item))
  }

  lists
}
