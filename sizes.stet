// Adds up numbers of items. No search could reach this module's `panic` on a real machine,
// though the types don't rule it out.

pub inline fn add_sizes(a: Size, b: Size) -> Size {
  claim result == a + b

  Size.of(a + b) else panic("a search's lists have fewer than 2^56 items between them")
}

pub inline fn total_size<T: Any>(parts: [T], size_of: fn(T) -> Size) -> Size {
  claim result == parts.sum(part => size_of(part))

  var total: Size = 0
  for part in parts { total = add_sizes(total, size_of(part)) }
  total
}
