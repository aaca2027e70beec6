// A search's matches, in four bytes each if there are no more than eight optional lists.
//
// Giving each match a List of its supporters would take far longer than finding it does. So matches
// that have the same supporters share them, as a *group*, and lend them to the caller.

import ../clues { Weight }
import ./list { block_size }
import ./sifter { Hit, offset_of }

// An item that qualifies. Its supporters are the positions, in ascending order, of all the clues
// that have it, and its weight is the sum of theirs.
pub data Found { item: Int, weight: Weight, supporters: [Int] }

type Group { weight: Weight, start: Size, end: Size }

pub type Groups { groups: List<Group> = [], positions: List<Int> = [] }

pub fn Groups.new() -> Groups { Groups {} }

pub fn Groups.add(edit self, weight: Weight, supporters: [Int]) {
  start = @positions.size
  @positions.extend(supporters)
  @groups.push(Group { weight, start, end: @positions.size })
}

pub fn Groups.weights(self) -> List<Weight> { @groups.map(group => group.weight) }

// One block's matches. The low half of each hit is the number of a group, which is one of the
// batch's own if it has any, and otherwise one of those that the whole search shares.
pub data Batch { key: Int, hits: List<Hit>, own: Groups = Groups.new() }

// All that it takes to unpack a batch's matches, in a form that can stay in registers.
pub type Reader {
  first_item: Int = 0,
  hits: [Hit] = [],
  groups: [Group] = [],
  positions: [Int] = [],
}

pub inline fn Batch.reader(self, shared: Groups) -> Reader {
  chosen = if @own.groups.is_empty() { shared } else { @own }
  Reader {
    first_item: @key * block_size,
    hits: @hits,
    groups: chosen.groups,
    positions: chosen.positions,
  }
}

pub inline fn Reader.get(self, index: Int) -> Found {
  hit = @hits[index]
  group = @groups[hit & 0xffff]
  Found {
    item: @first_item + offset_of(hit),
    weight: group.weight,
    supporters: @positions[group.start..group.end],
  }
}

pub type Matches { pub readonly size: Size, batches: List<Batch>, shared: Groups }

pub fn matches_of(take batches: List<Batch>, take shared: Groups) -> Matches {
  Matches { size: batches.sum(batch => batch.hits.size), batches, shared }
}

// Goes through the matches in ascending order.
pub fn Matches.in_order(self) -> InOrder { InOrder { batches: @batches, shared: @shared } }

pub type InOrder {
  // The batches that haven't been started.
  batches: [Batch],
  shared: read Groups,
  current: Reader = Reader {},
  index: Size = 0,
}

pub InOrder is Iterator {
  inline fn next(edit self) -> Found? {
    while @index >= @current.hits.size {
      @current = (try @batches.first()).reader(@shared)
      (@batches, @index) = (@batches[1..], 0)
    }

    @index += 1
    @current.get(@index - 1)
  }
}
