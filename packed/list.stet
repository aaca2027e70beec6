// Sorted lists of whole numbers, packed into blocks of 32,768 numbers each.
//
// An item's high bits are its block's *key*, and its low 15 bits are its *offset* in that block. A
// block with few items lists their offsets, and one with many has a bit for every offset.

part proofs/list

import ../gallop { count_below }
import ../sorted_list { Unsorted, is_ascending }

pub const offset_bits = 15
pub const block_size = 1 << offset_bits
pub const block_words = block_size / 64

pub type Offset = u16 where it < block_size

// A block with this many items is a bitmap.
pub const crowded = 512

// Distinct whole numbers in ascending order.
pub type SortedList {
  pub readonly size: Size = 0,
  // The blocks that have any items, in ascending order, and where each one is kept.
  internal readonly keys: List<Int> = [],
  places: List<Place> = [],
  offsets: List<Offset> = [],
  words: List<u64> = [],
}
  claim @places.size == @keys.size and is_ascending(@keys)
  claim every key in @keys { before_keys <= key < after_keys }
  claim @offsets.size + @words.size <= @size
  claim every place in @places { is_place(@offsets, @words, place) }

// Every block's key is from the first of these up to the second.
pub const before_keys = -(1 << 48)
pub const after_keys = 1 << 48

// Whether the item is in the list.
pub spec fn SortedList.has(self, item: Int) -> Bool {
  claim if result {
    any key in @keys { key * block_size <= item < (key + 1) * block_size }
  }

  any index in 0..@keys.size {
    place_has(@offsets, @words, @places[index], item - @keys[index] * block_size)
  }
}

// A block's start in `offsets` or `words`, times `block_size`, plus its size less one.
type Place = Int

spec fn is_place(offsets: [Offset], words: [u64], place: Int) -> Bool {
  (start, size) = (place / block_size, place % block_size + 1)
  if size >= crowded { return place >= 0 and start + block_words <= words.size }
  place >= 0 and start + size <= offsets.size and is_ascending(offsets[start..start + size])
}

spec fn place_has(offsets: [Offset], words: [u64], place: Int, offset: Int) -> Bool {
  (start, size) = (place / block_size, place % block_size + 1)
  if place < 0 { return false }
  if size >= crowded {
    return start + block_words <= words.size
      and bitmap_has(words[start..start + block_words], offset)
  }

  start + size <= offsets.size and offsets_have(offsets[start..start + size], offset)
}

pub spec fn offsets_have(offsets: [Offset], offset: Int) -> Bool {
  any other in offsets { other == offset }
}

pub spec fn bitmap_has(words: [u64], offset: Int) -> Bool {
  0 <= offset < 64 * words.size and is_set(words[offset / 64], offset % 64)
}

pub spec fn is_set(word: u64, bit: Int) -> Bool { 0 <= bit < 64 and (word >> bit) & 1 == 1 }

// What one list has in one block.
pub data Piece { size: Size, form: Form }
pub type Form = offsets([Offset]) | bitmap([u64])

pub fn Piece.is_bitmap(self) -> Bool { @form is :bitmap(_) }

pub spec fn Piece.is_valid(self) -> Bool {
  match @form {
    :offsets(offsets) => 1 <= @size < crowded and offsets.size == @size and is_ascending(offsets)
    :bitmap(words) => crowded <= @size <= block_size and words.size == block_words
  }
}

pub spec fn Piece.has(self, offset: Int) -> Bool {
  match @form {
    :offsets(offsets) => offsets_have(offsets, offset)
    :bitmap(words) => bitmap_has(words, offset)
  }
}

// Checks that the items are in ascending order, and keeps one of each.
pub simd fn SortedList.of(items: [Int]) -> SortedList fails Unsorted {
  claim terminates
  claim succeeds == items.is_sorted()
  claim if succeeds {
    every item: Int { result.has(item) == items.has(item) }
  }

  claim if succeeds { result.size == count_distinct(items) }

  // A refusal names the first item that's out of place.
  claim if fails Unsorted { position: first } {
    0 < first < items.size and items[..first].is_sorted() and items[first - 1] > items[first]
  }

  for position in 1..items.size {
    if items[position - 1] > items[position] { fail Unsorted { position } }
  }

  var list = SortedList {}, rest = items
  while rest.first() is some(first) {
    decreases rest.size

    // The list has exactly the items that come before the rest.
    invariant every item: Int { list.has(item) == items[..items.size - rest.size].has(item) }
    invariant list.size == count_distinct(items[..items.size - rest.size])

    key = first >> offset_bits
    is_last = key == rest[rest.size - 1] >> offset_bits
    size = if is_last { rest.size } else { count_below(rest, (key + 1) * block_size) }
    prove rest.is_sorted()
    list.add_block(key, rest[..size])
    proof distinct_add_up(items[..items.size - rest.size], rest[..size])
    prove items[..items.size - rest.size + size] == items[..items.size - rest.size] + rest[..size]
    rest = rest[size..]
  }

  list.keys.shrink_to_fit()
  list.places.shrink_to_fit()
  list.offsets.shrink_to_fit()
  list.words.shrink_to_fit()
  list
}

// Unpacks the items, in ascending order.
pub fn SortedList.items(self) -> List<Int> {
  claim is_ascending(result)
  claim every item: Int { result.has(item) == @has(item) }

  var items = List<Int>()
  for index, key in @keys {
    spec end = (@keys.get(index) else after_keys) * block_size

    invariant every item: Int { items.has(item) == (@has(item) and item < end) }

    @piece(index).unpack(key, edit items)
  }

  items
}

fn Piece.unpack(self, key: Int, edit items: List<Int>) {
  spec first = key * block_size
  proved require before_keys <= key < after_keys
  proved require @is_valid() and is_ascending(items) and every item in items { item < first }
  claim is_ascending(items)
  claim every item: Int {
    items.has(item) == ((old items).has(item) or @has(item - first))
  }

  match @form {
    :offsets(offsets) => {
      for offset in offsets { items.push(key * block_size + offset) }
    }
    :bitmap(words) => {
      for offset in 0..block_size {
        invariant every item: Int {
          items.has(item)
            == ((old items).has(item) or (item - first < offset and @has(item - first)))
        }

        if (Bits { words }).has(u16(offset)) { items.push(key * block_size + offset) }
      }
    }
  }
}

// The items of the block whose key is `keys[index]`.
internal inline fn SortedList.piece(self, index: Int) -> Piece {
  proved require 0 <= index < @keys.size
  claim result.is_valid()
  claim every offset in 0..block_size {
    result.has(offset) == @has(@keys[index] * block_size + offset)
  }

  start = @places[index] >> offset_bits
  size = (@places[index] & (block_size - 1)) + 1
  if size < crowded {
    return Piece { size, form: :offsets(@offsets[start..start + size]) }
  }

  Piece { size, form: :bitmap(@words[start..start + block_words]) }
}

// A whole bitmap, so that any offset can be looked up in it.
pub data Bits { words: [u64] } where words.size == block_words

pub inline fn Bits.has(self, offset: Offset) -> Bool {
  claim result == bitmap_has(@words, offset)

  (@words[Int(offset) >> 6] >> (Int(offset) & 63)) & 1 == 1
}

simd fn SortedList.add_block(edit self, key: Int, items: [Int]) {
  proved require items.size > 0 and items.is_sorted()
  proved require every item in items { key * block_size <= item < (key + 1) * block_size }
  proved require every earlier in @keys { earlier < key }
  proved require @size + items.size <= Size.max_items()
  claim @keys == old @keys + [key] and @size == old @size + count_distinct(items)
  claim every item: Int { @has(item) == ((old self).has(item) or items.has(item)) }

  offsets = distinct_offsets(items, proof_only(key))
  proof distinct_are_counted(items, offsets, key * block_size)
  start = if offsets.size < crowded { @offsets.size } else { @words.size }
  @size += offsets.size
  @keys.push(key)
  @places.push(start * block_size + offsets.size - 1)
  if offsets.size < crowded {
    @offsets.extend(offsets)
  } else {
    @words.grow_by(block_words, 0)
    set_bits(edit @words[start..start + block_words], offsets)
  }

  spec place = @places[@places.size - 1]
  prove place / block_size == start and place % block_size + 1 == offsets.size
}

inline fn distinct_offsets(items: [Int], key: ProofOnly<Int>) -> List<Offset> {
  proved require items.size > 0 and items.is_sorted()
  proved require every item in items { key * block_size <= item < (key + 1) * block_size }
  claim 1 <= result.size <= min(block_size, items.size) and is_ascending(result)
  claim every item: Int {
    offsets_have(result, item - key * block_size) == items.has(item)
  }

  var offsets: List<Offset> = items.map(item => u16(item & (block_size - 1)))
  prove every i, item in items { offsets[i] == item - key * block_size }
  prove offsets.is_sorted()

  // Vectors can look for repeats, but can't drop them.
  var repeats: u32 = 0
  for i in 1..offsets.size {
    invariant if repeats == 0 {
      every j in 1..i { offsets[j - 1] != offsets[j] }
    }

    repeats |= u32(offsets[i - 1] == offsets[i])
  }

  if repeats != 0 { offsets.dedup() }
  prove every i in 0..offsets.size { offsets[i] >= i }
  offsets
}

inline fn set_bits(edit words: [u64], offsets: [Offset]) {
  proved require words.size == block_words and every word in words { word == 0 }
  proved require is_ascending(offsets)
  claim every offset: Int { bitmap_has(words, offset) == offsets_have(offsets, offset) }

  // The word that's being filled stays in a register, so that no store waits for the last one.
  var word: u64 = 0, last_index = 0
  for done, offset in offsets {
    invariant 0 <= last_index < block_words and word == words[last_index]
    invariant last_index == if done == 0 { 0 } else { offsets[done - 1] / 64 }

    // The later words are still empty, so it's safe to store one whole.
    invariant every i in last_index + 1..block_words { words[i] == 0 }

    index = Int(offset) >> 6
    word = (word & u64.wrap(-Int(index == last_index))) | (u64(1) << (Int(offset) & 63))
    words[index] = word
    last_index = index
  }
}
