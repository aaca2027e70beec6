// A search's matches, in four bytes each if there are no more than eight optional lists.
//
// Giving each match a List of its supporters would take far longer than finding it does. So matches
// that have the same supporters share them, as a *group*, and lend them to the caller.

import ../clues { Weight }
import ../counting { Support, has_support }
import ../sizes { total_size }
import ./list { after_keys, before_keys, block_size }
import ./sifter { Hit, offset_of }

// An item that qualifies. Its supporters are the positions, in ascending order, of all the clues
// that have it, and its weight is the sum of theirs.
pub data Found { item: Int, weight: Weight, supporters: [Int] }

type Group { weight: Weight, start: Size, end: Size }

pub type Groups { groups: List<Group> = [], positions: List<Int> = [] }
  claim every group in @groups { group.start <= group.end <= @positions.size }

pub spec fn Groups.size(self) -> Int { @groups.size }

pub spec fn Groups.get(self, index: Int) -> Support? { group_at(@groups, @positions, index) }

spec fn group_at(groups: [Group], positions: [Int], index: Int) -> Support? {
  group = groups.get(index) else return none
  if not group.start <= group.end <= positions.size { return none }
  Support { weight: group.weight, supporters: positions[group.start..group.end] }
}

pub spec fn group_of(hit: Hit) -> Int { hit % 0x1_0000 }

// For proofs: a match as it would be unpacked.
pub spec data Listed { item: Int, support: Support? }

pub fn Groups.new() -> Groups { Groups {} }

pub fn Groups.add(edit self, weight: Weight, supporters: [Int]) {
  claim @size() == (old self).size() + 1 and @get(@size() - 1) == Support { weight, supporters }
  claim every index in 0..@size() - 1 { @get(index) == (old self).get(index) }

  start = @positions.size
  @positions.extend(supporters)
  @groups.push(Group { weight, start, end: @positions.size })
}

// Makes a group of each row of `positions`, without copying them. A row starts where the last
// ended.
internal fn Groups.in_rows(weights: [Int], take positions: List<Int>, ends: [Int]) -> Groups {
  proved require weights.size == ends.size and every i, end in ends {
    weights[i] >= 0 and 0 <= (ends.get(i - 1) else 0) <= end <= positions.size
  }

  claim result.size() == ends.size and every i, end in ends {
    result.get(i)
      == Support { weight: weights[i], supporters: positions[(ends.get(i - 1) else 0)..end] }
  }

  groups = List.filled_by(ends.size, i => {
    Group { weight: weights[i], start: ends.get(i - 1) else 0, end: ends[i] }
  })

  Groups { groups, positions }
}

// One block's matches. The low half of each hit is the number of a group, which is one of the
// batch's own if it has any, and otherwise one of those that the whole search shares.
pub data Batch { key: Int, hits: List<Hit>, own: Groups = Groups.new() }

pub spec fn Batch.listed(self, shared: Groups) -> [Listed] {
  chosen = if @own.size() == 0 { shared } else { @own }
  unpacked(@key * block_size, @hits, chosen.groups, chosen.positions)
}

pub spec fn listed_in(batches: [Batch], shared: Groups) -> [Listed] {
  batches.flat_map(batch => batch.listed(shared))
}

// All that it takes to unpack a batch's matches, in a form that can stay in registers.
pub type Reader {
  first_item: Int = 0,
  hits: [Hit] = [],
  groups: [Group] = [],
  positions: [Int] = [],
}

pub spec fn Reader.listed(self) -> [Listed] { unpacked(@first_item, @hits, @groups, @positions) }

spec fn unpacked(first_item: Int, hits: [Hit], groups: [Group], positions: [Int]) -> [Listed] {
  hits.map(hit => Listed {
    item: first_item + offset_of(hit),
    support: group_at(groups, positions, group_of(hit)),
  })
}

pub spec fn Listed.can_unpack(self) -> Bool { @item <= Int.max_value() and @support is not none }

pub spec fn can_unpack(batches: [Batch], shared: Groups) -> Bool {
  every batch in batches {
    before_keys <= batch.key < after_keys
      and every each in batch.listed(shared) { each.can_unpack() }
  }
}

pub spec fn Listed.is_unpacked_as(self, found: Found) -> Bool {
  @item == found.item and has_support(@support, found.weight, found.supporters)
}

internal inline fn Batch.reader(self, shared: Groups) -> Reader {
  proved require before_keys <= @key < after_keys
  claim result.listed() == @listed(shared)

  chosen = if @own.groups.is_empty() { shared } else { @own }
  Reader {
    first_item: @key * block_size,
    hits: @hits,
    groups: chosen.groups,
    positions: chosen.positions,
  }
}

internal inline fn Reader.get(self, index: Int) -> Found {
  proved require 0 <= index < @listed().size and @listed()[index].can_unpack()
  claim 0 <= index < @listed().size and @listed()[index].is_unpacked_as(result)

  hit = @hits[index]
  group = @groups[hit & 0xffff]
  Found {
    item: @first_item + offset_of(hit),
    weight: group.weight,
    supporters: @positions[group.start..group.end],
  }
}

pub type Matches { pub readonly size: Size, batches: List<Batch>, shared: Groups }
  claim can_unpack(@batches, @shared)

// Every match, in the order that `in_order` gives them.
pub spec fn Matches.listed(self) -> [Listed] { listed_in(@batches, @shared) }

internal fn matches_of(take batches: List<Batch>, take shared: Groups) -> Matches {
  proved require can_unpack(batches, shared)
  claim result.listed() == listed_in(batches, shared) and result.size == result.listed().size

  prove every done in 0..=batches.size {
    listed_in(batches[..done], shared).size == batches[..done].sum(batch => batch.hits.size)
  }

  Matches { size: total_size(batches, batch => batch.hits.size), batches, shared }
}

// Goes through the matches in ascending order.
pub fn Matches.in_order(self) -> InOrder {
  claim result.rest() == @listed()

  InOrder { batches: @batches, shared: @shared }
}

pub type InOrder {
  // The batches that haven't been started.
  batches: [Batch],
  shared: read Groups,
  current: Reader = Reader {},
  index: Size = 0,
}
  claim @index <= @current.hits.size
  claim can_unpack(@batches, @shared) and every each in @current.listed() { each.can_unpack() }

// The matches that haven't been given yet.
pub spec fn InOrder.rest(self) -> [Listed] {
  @current.listed()[@index..] + listed_in(@batches, @shared)
}

pub InOrder is Iterator {
  inline fn next(edit self) -> Found? {
    claim terminates
    claim if result is some(found) {
      (old self).rest().size > 0
        and (old self).rest()[0].is_unpacked_as(found)
        and @rest() == (old self).rest()[1..]
    } else {
      (old self).rest().is_empty() and @rest().is_empty()
    }

    while @index >= @current.hits.size {
      decreases @batches.size
      invariant @index <= @current.hits.size and @rest() == (old self).rest()

      prove if @batches.size > 0 {
        listed_in(@batches, @shared)
          == @batches[0].listed(@shared) + listed_in(@batches[1..], @shared)
      }

      @current = (try @batches.first()).reader(@shared)
      (@batches, @index) = (@batches[1..], 0)
    }

    @index += 1
    @current.get(@index - 1)
  }
}
