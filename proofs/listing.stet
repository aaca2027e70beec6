// Why the matches of one window after another are all the matches.

part of listing

// The matches of `whole` are these, followed by those of `unread`.
spec fn are_matches_so_far<T: Ordered + Copy + Owned>(
  matches: [Match<T>],
  whole: Terms<[T]>,
  unread: Terms<[T]>,
  threshold: Int,
) -> Bool {
  are_some_matches(matches, whole, threshold) and every item: T {
    if support_in(unread, item) is not none {
      support_in(unread, item) == support_in(whole, item)
        and every found in matches { found.item < item }
    } else if reaches(support_in(whole, item), threshold) {
      any found in matches { found.item == item }
    } else {
      true
    }
  }
}

proof fn one_more_window<T: Ordered + Copy + Owned>(
  earlier: [Match<T>],
  added: [Match<T>],
  whole: Terms<[T]>,
  unread: Terms<[T]>,
  first: Terms<[T]>,
  rest: Terms<[T]>,
  threshold: Int,
) {
  require are_matches_so_far(earlier, whole, unread, threshold)
  require is_split(unread, first, rest, threshold), are_matches(added, first, threshold)
  claim are_matches_so_far(earlier + added, whole, rest, threshold)
}
