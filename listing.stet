// Lists all of a walk's matches, with their supporters.

part proofs/listing

import parallel
import ./clues { is_searchable, support_in }
import ./counting { reaches }
import ./results { Match }
import ./sizes { total_size }
import ./terms { Terms }
import ./walk { Parts, Walk, is_split }
import ./window { are_matches, are_some_matches }
import ./yields { yield_is_the_same_among, yield_of }

internal fn find<T: Ordered + Copy + Owned>(
  take terms: Terms<[T]>,
  threshold: Int,
) -> List<Match<T>> {
  proved require is_searchable(terms)
  claim are_matches(result, old terms, threshold) and result.size == yield_of(old terms, threshold)

  spec given = terms
  matches = matches_in_parts(Walk.new(terms).divide(threshold), threshold)
  proof yield_is_the_same_among(matches.map(found => found.item), given, threshold)
  matches
}

fn matches_in_parts<T: Ordered + Copy + Owned>(parts: Parts<T>, threshold: Int) -> List<Match<T>> {
  claim are_matches(result, parts.terms, threshold)

  if parts.count() == 1 { return all_matches(parts.walk(0), threshold) }

  found = parallel.filled_by(parts.count(), part => all_matches(parts.walk(part), threshold))
  var matches = List<Match<T>>()
  matches.reserve_exact(total_size(found, part => part.size))

  for done, part in take found {
    // These are the matches of the parts that are done, in order.
    invariant are_some_matches(matches, parts.terms, threshold)
    invariant every each in matches { parts.is_in_first(done, each.item) }
    invariant every item: T {
      if parts.is_in_first(done, item) and reaches(support_in(parts.terms, item), threshold) {
        any each in matches { each.item == item }
      }
    }

    matches.append(part)
  }

  matches
}

fn all_matches<T: Ordered + Copy + Owned>(take walk: Walk<T>, threshold: Int) -> List<Match<T>> {
  claim terminates
  claim are_matches(result, walk.unread, threshold)

  spec whole = walk.unread
  var matches = List<Match<T>>()
  loop {
    decreases walk.size()

    // Nothing has been lost, and what's left comes after all that has been found.
    invariant are_matches_so_far(matches, whole, walk.unread, threshold)

    spec (earlier, unread) = (matches, walk.unread)
    found = walk.next_window(threshold) else break
    found.add_matches(edit matches)
    proof one_more_window(
      earlier,
      matches[earlier.size..],
      whole,
      unread,
      found.terms,
      walk.unread,
      threshold,
    )
  }

  matches
}
