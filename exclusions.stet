// The forbidden lists, which are only read to ask about an item that would otherwise qualify.

import ./gallop { count_below }

// The unread part of each list, none of them empty. They're in a heap by their first items, so a
// question only touches the lists that might have the item.
pub type Exclusions<T: Ordered + Owned> { lists: Heap<[T]> }

pub fn Exclusions.new() -> Exclusions<T> { Exclusions { lists: Heap() } }

pub fn Exclusions.add(edit self, take items: [T]) {
  if not items.is_empty() { @lists.push(items, starts_sooner) }
}

// Whether any list has the item. It discards what's less, so ask about items in ascending order.
pub fn Exclusions.leap_to(edit self, item: T) -> Bool {
  while @lists.peek() is some(first)
      and first[0] < item
      and @lists.pop(starts_sooner) is some(rest) {
    @add(rest[count_below(rest, item)..])
  }

  @lists.peek() is some(first) and first[0] == item
}

fn starts_sooner<T: Ordered>(a: [T], b: [T]) -> Bool { a[0] < b[0] }
