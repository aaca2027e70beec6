// Lists that are known to be in order.

// Distinct items in ascending order. A search leaps over most items, so it couldn't notice that one
// was out of place. The order is checked once, here, and the list can then serve many searches.
pub type SortedList<T: Ordered + Copy + Owned> { pub readonly items: List<T> }
  claim every i in 1..@items.size { @items[i - 1] < @items[i] }

// Whether each item is less than all those after it.
pub spec fn is_ascending<T: Ordered>(items: [T]) -> Bool {
  every j in 0..items.size {
    every i in 0..j { items[i] < items[j] }
  }
}

// Whether the items are in order, and none is or holds a NaN.
spec fn is_listable<T: Ordered>(items: [T]) -> Bool {
  items.is_sorted() and every item in items { item == item }
}

// The item at this position, counting from 0, is the first that's out of order.
pub data Unsorted { position: Int }

Unsorted is Shown {
  fn text(self) -> LogLine { "the item at position {@position} is out of order" }
}

// Checks that the items are in ascending order, and keeps one of each.
pub fn SortedList.of(take items: List<T>) -> SortedList<T> fails Unsorted {
  claim succeeds == is_listable(old items)
  claim if succeeds {
    every item in old items { result.items.has(item) }
  }

  claim if succeeds {
    every item in result.items { (old items).has(item) }
  }

  // A refusal names the first item that's out of place.
  claim if fails Unsorted { position: first } {
    0 <= first < (old items).size
      and is_listable((old items)[..first])
      and not is_listable((old items)[..first + 1])
  }

  for position, item in items {
    // An item that is or holds a NaN doesn't equal itself, so a search could never step past it.
    if item != item { fail Unsorted { position } }
    if position > 0 and not (items[position - 1] <= item) { fail Unsorted { position } }
  }

  items.dedup()
  SortedList { items }
}

// Sorts the items, and keeps one of each. It leaves out any that is or holds a NaN.
internal fn SortedList.by_sorting(given: [T]) -> SortedList<T> {
  claim every item: T { result.items.has(item) == given.has(item) }

  var items = given.filter(item => item == item)
  items.sort_with((a, b) => a < b)
  items.dedup()
  SortedList { items }
}
