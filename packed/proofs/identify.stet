// What the proofs of `identify` say about the rows of supporters that it builds.

part of identify

// The batch has these hits' offsets, and a group for each.
pub spec fn is_identified(batch: Batch, hits: [Hit], pieces: Terms<Marked>) -> Bool {
  batch.own.size() == batch.hits.size == hits.size and every i, hit in batch.hits {
    offset_of(hit) == offset_of(hits[i])
      and group_of(hit) == i
      and batch.own.get(i) == support_at(pieces, offset_of(hit))
  }
}

pub spec fn is_among(indexes: [u16], index: Int) -> Bool {
  any other in indexes { other == index }
}

spec fn are_indexes(indexes: [u16], end: Int) -> Bool {
  is_ascending(indexes) and every index in indexes { index < end }
}

spec fn are_held(indexes: [u16], piece: Piece, hits: [Hit]) -> Bool {
  are_indexes(indexes, hits.size)
    and every i, hit in hits { is_among(indexes, i) == piece.has(offset_of(hit)) }
}

spec fn are_all_held(held: [List<u16>], terms: [Term<Marked>], hits: [Hit]) -> Bool {
  held.size == terms.size and every k, term in terms { are_held(held[k], term.list.piece, hits) }
}

spec fn holders(terms: [Term<Marked>], offset: Int) -> [Int] {
  positions_held(terms, marked => marked.piece.has(offset))
}

spec fn are_weighed(weights: [Int], counts: [Int], hits: [Hit], terms: [Term<Marked>]) -> Bool {
  weights.size == hits.size == counts.size and every i, hit in hits {
    weights[i] == weight_at(terms, offset_of(hit))
      and counts[i] == holders(terms, offset_of(hit)).size
  }
}

proof fn holders_only_grow(terms: [Term<Marked>], k: Int, offset: Int) {
  require 0 <= k <= terms.size
  claim holders(terms[..k], offset).size <= holders(terms, offset).size

  if k < terms.size { holders_only_grow(terms[..terms.size - 1], k, offset) }
}

// How many supporters the hits before this one have between them.
spec fn row_start(hits: [Hit], terms: [Term<Marked>], index: Int) -> Int {
  decreases max(index, 0)
  claim result >= 0

  if not 0 < index <= hits.size { return 0 }
  row_start(hits, terms, index - 1) + holders(terms, offset_of(hits[index - 1])).size
}

proof fn rows_follow_one_another(hits: [Hit], terms: [Term<Marked>]) {
  claim every j in 0..=hits.size {
    every i in 0..=j { row_start(hits, terms, i) <= row_start(hits, terms, j) }
  }
}

spec fn is_row(positions: [Int], start: Int, end: Int, supporters: [Int]) -> Bool {
  0 <= start <= end <= positions.size and positions[start..end] == supporters
}

// Each hit's row has its supporters among the first `count` terms.
spec fn are_lined_up(
  positions: [Int],
  ends: [Int],
  hits: [Hit],
  terms: [Term<Marked>],
  count: Int,
) -> Bool {
  0 <= count <= terms.size and ends.size == hits.size and every i, hit in hits {
    is_row(positions, row_start(hits, terms, i), ends[i], holders(terms[..count], offset_of(hit)))
  }
}
