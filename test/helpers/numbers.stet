// Makes the items of tests' lists. It imports nothing, so a private module's tests can use it too.

pub fn spaced(first: Int, step: Int, size: Size) -> List<Int> {
  List.filled_by(size, i => first + i * step)
}
