// Sorted lists of whole numbers, packed into blocks of 32,768 numbers each.
//
// An item's high bits are its block's *key*, and its low 15 bits are its *offset* in that block. A
// block with few items lists their offsets, and one with many has a bit for every offset.

import ../gallop { count_below }
import ../sorted_list { Unsorted }

pub const offset_bits = 15
pub const block_size = 1 << offset_bits
pub const block_words = block_size / 64

pub type Offset = u16 where it < block_size

// A block with this many items is a bitmap.
const crowded = 512

// Distinct whole numbers in ascending order.
pub type SortedList {
  pub readonly size: Size = 0,
  // The blocks that have any items, in ascending order, and where each one is kept.
  internal keys: List<Int> = [],
  places: List<Place> = [],
  offsets: List<Offset> = [],
  words: List<u64> = [],
}

// A block's start in `offsets` or `words`, times `block_size`, plus its size less one.
type Place = Int

// What one list has in one block.
pub data Piece { size: Size, form: Form }
pub type Form = offsets([Offset]) | bitmap([u64])

pub fn Piece.is_bitmap(self) -> Bool { @form is :bitmap(_) }

// Checks that the items are in ascending order, and keeps one of each.
pub simd fn SortedList.of(items: [Int]) -> SortedList fails Unsorted {
  for position in 1..items.size {
    if items[position - 1] > items[position] { fail Unsorted { position } }
  }

  var list = SortedList {}, rest = items
  while rest.first() is some(first) {
    key = first >> offset_bits
    is_last = key == rest[rest.size - 1] >> offset_bits
    size = if is_last { rest.size } else { count_below(rest, (key + 1) * block_size) }
    list.add_block(key, rest[..size])
    rest = rest[size..]
  }

  list.keys.shrink_to_fit()
  list.places.shrink_to_fit()
  list.offsets.shrink_to_fit()
  list.words.shrink_to_fit()
  list
}

// Unpacks the items, in ascending order.
pub fn SortedList.items(self) -> List<Int> {
  var items = List<Int>()
  for index, key in @keys {
    match @piece(index).form {
      :offsets(offsets) => {
        for offset in offsets { items.push(key * block_size + offset) }
      }
      :bitmap(words) => {
        for offset in 0..block_size {
          if has_bit(words, u16(offset)) { items.push(key * block_size + offset) }
        }
      }
    }
  }

  items
}

// The items of the block whose key is `keys[index]`.
internal inline fn SortedList.piece(self, index: Int) -> Piece {
  start = @places[index] >> offset_bits
  size = (@places[index] & (block_size - 1)) + 1
  if size < crowded {
    return Piece { size, form: :offsets(@offsets[start..start + size]) }
  }

  Piece { size, form: :bitmap(@words[start..start + block_words]) }
}

pub inline fn has_bit(words: [u64], offset: Offset) -> Bool {
  (words[Int(offset) >> 6] >> (Int(offset) & 63)) & 1 == 1
}

simd fn SortedList.add_block(edit self, key: Int, items: [Int]) {
  var offsets: List<Offset> = items.map(item => u16(item & (block_size - 1)))

  // Vectors can look for repeats, but can't drop them.
  var repeats: u32 = 0
  for i in 1..offsets.size { repeats |= u32(offsets[i - 1] == offsets[i]) }
  if repeats != 0 { offsets.dedup() }

  start = if offsets.size < crowded { @offsets.size } else { @words.size }
  @size += offsets.size
  @keys.push(key)
  @places.push(start * block_size + offsets.size - 1)
  if offsets.size < crowded {
    @offsets.extend(offsets)
    return
  }

  // The word that's being filled stays in a register, so that no store waits for the last one.
  @words.grow_by(block_words, 0)
  edit words = @words[start..start + block_words]
  var word: u64 = 0, last_index = 0
  for offset in offsets {
    index = Int(offset) >> 6
    word = (word & u64.wrap(-Int(index == last_index))) | (u64(1) << (Int(offset) & 63))
    words[index] = word
    last_index = index
  }
}
