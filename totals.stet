// Counts a walk's matches, without listing their supporters.

import parallel
import ./clues { is_searchable }
import ./sizes { total_size }
import ./terms { Terms }
import ./walk { Walk }
import ./yields { listed, yield_is_the_same_among, yield_of }

internal fn count<T: Ordered + Copy + Owned>(take terms: Terms<[T]>, threshold: Int) -> Size {
  proved require is_searchable(terms)
  claim result == yield_of(old terms, threshold)

  spec given = terms
  parts = Walk.new(terms).divide(threshold)
  counts = parallel.filled_by(parts.count(), part => parts.count_in(part, threshold))
  prove every done in 0..=counts.size {
    counts[..done].sum(size => size) == parts.yield_before(done, threshold)
  }

  prove counts.sum(size => size) == parts.yield_before(parts.count(), threshold)
  prove parts.yield_before(parts.count(), threshold) == yield_of(given, threshold) by {
    yield_is_the_same_among(listed(parts.terms), given, threshold)
  }

  total_size(counts, size => size)
}
