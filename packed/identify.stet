// With more than eight optional lists, a tally doesn't say which of them have an item. So each list
// is asked about the matches whose supporters are wanted.

part proofs/identify

import ../counting { Support }
import ../sizes { add_sizes }
import ../sorted_list { is_ascending }
import ../support { is_by_position, positions_held, support_by_position }
import ../terms { Term, Terms }
import ./list { Bits, Offset, Piece, block_size, offsets_have }
import ./matches { Batch, Groups, group_of }
import ./sifter {
  Hit, Marked, are_in_order, are_valid, has_offset, hit_of, hits_fit_in_block, is_allowed_at,
  offset_of, support_at, weight_at,
}

// Gives each hit a group of its own.
internal fn identify(key: Int, hits: [Hit], pieces: Terms<Marked>) -> Batch {
  proved require pieces.weights_fit() and are_valid(pieces.optional) and are_valid(pieces.required)
  proved require are_in_order(hits) and every hit in hits { is_allowed_at(pieces, offset_of(hit)) }
  claim result.key == key and is_identified(result, hits, pieces)

  terms = (pieces.optional + pieces.required).sorted_by(term => term.position)
  prove is_by_position(terms, pieces) and are_valid(terms)
  held = terms.map(term => held_by(term.list.piece, hits))

  // The supporters of each hit are counted, and then put in a row after those of the one before.
  (weights, counts) = sum_up_supporters(hits, terms, held)
  (positions, ends) = line_up(counts, terms, held, proof_only(hits))

  proof hits_fit_in_block(hits)
  prove every index, hit in hits {
    support_at(pieces, offset_of(hit)) == Support {
      weight: weights[index],
      supporters: positions[row_start(hits, terms, index)..ends[index]],
    }
  } by {
    support_by_position(terms, pieces, marked => marked.piece.has(offset_of(hit)))
  }

  Batch {
    key,
    hits: List.filled_by(hits.size, index => hit_of(offset_of(hits[index]), u16(index))),
    own: Groups.in_rows(weights, positions, ends),
  }
}

// Returns each hit's weight, and how many supporters it has.
inline fn sum_up_supporters(
  hits: [Hit],
  terms: [Term<Marked>],
  held: [List<u16>],
) -> (List<Int>, List<Int>) {
  proved require are_all_held(held, terms, hits)
    and terms.sum(term => term.weight) <= Int.max_value()
  claim are_weighed(result.0, result.1, hits, terms)

  var weights = List.filled(hits.size, 0), counts = List.filled(hits.size, 0)
  for k, term in terms {
    spec (weighed, counted) = (weights, counts)
    for done, index in held[k] {
      invariant weights.size == hits.size == counts.size and every i in 0..hits.size {
        spec is_done = is_among(held[k][..done], i)
        weights[i] == weighed[i] + (if is_done { term.weight } else { 0 })
          and counts[i] == counted[i] + Int(is_done)
      }

      weights[index] += term.weight
      counts[index] += 1
    }
  }

  (weights, counts)
}

// Returns all the hits' supporters in a row, and where each hit's end.
inline fn line_up(
  take counts: List<Int>,
  terms: [Term<Marked>],
  held: [List<u16>],
  hits: ProofOnly<List<Hit>>,
) -> (List<Int>, List<Int>) {
  proved require are_all_held(held, terms, hits) and counts.size == hits.size
  proved require every i, hit in hits { counts[i] == holders(terms, offset_of(hit)).size }
  claim are_lined_up(result.0, result.1, hits, terms, terms.size)

  spec sizes = counts
  var ends = counts, total: Size = 0
  for done, edit end in ends {
    invariant total == row_start(hits, terms, done)
    invariant every i in 0..hits.size {
      ends[i] == if i < done { row_start(hits, terms, i) } else { sizes[i] }
    }

    total = add_sizes(total, replace(edit end, total))
  }

  var positions = List.filled(total, 0)
  proof rows_follow_one_another(hits, terms)
  for k, term in terms {
    for done, index in held[k] {
      invariant positions.size == total and ends.size == hits.size and every i, hit in hits {
        is_row(
          positions,
          row_start(hits, terms, i),
          ends[i],
          holders(terms[..k + Int(is_among(held[k][..done], i))], offset_of(hit)),
        )
      }

      prove not is_among(held[k][..done], index)
      prove every i, hit in hits { ends[i] + Int(i == index) <= row_start(hits, terms, i + 1) } by {
        holders_only_grow(terms, k, offset_of(hit))
        holders_only_grow(terms, k + 1, offset_of(hit))
      }

      positions[ends[index]] = term.position
      ends[index] += 1
    }
  }

  (positions, ends)
}

// Returns the indexes of the hits that the piece has. It goes through whichever is shorter.
internal fn held_by(piece: Piece, hits: [Hit]) -> List<u16> {
  proved require piece.is_valid() and are_in_order(hits)
  claim are_held(result, piece, hits)

  proof hits_fit_in_block(hits)
  match piece.form {
    :bitmap(words) => {
      bits = Bits { words }
      indexes_where(hits, hit => bits.has(offset_of(hit)))
    }
    :offsets(offsets) if offsets.size > hits.size => {
      indexes_where(hits, hit => has_offset(offsets, offset_of(hit)))
    }
    :offsets(offsets) => look_up(offsets, hits)
  }
}

inline fn look_up(offsets: [Offset], hits: [Hit]) -> List<u16> {
  proved require hits.size <= block_size
  spec is_ordered = is_ascending(offsets) and are_in_order(hits)
  claim if is_ordered {
    are_indexes(result, hits.size)
      and every i, hit in hits { is_among(result, i) == offsets_have(offsets, offset_of(hit)) }
  }

  var indexes = List<u16>()
  for done, offset in offsets {
    invariant if is_ordered {
      are_indexes(indexes, hits.size)
        and (every i in indexes { done > 0 and offset_of(hits[i]) <= offsets[done - 1] })
        and every i, hit in hits {
          is_among(indexes, i) == offsets_have(offsets[..done], offset_of(hit))
        }
    }

    index = hits.partition_point(hit => offset_of(hit) < offset)

    if index < hits.size and offset_of(hits[index]) == offset { indexes.push(u16(index)) }
  }

  indexes
}

inline fn indexes_where(hits: [Hit], test: fn(Hit) -> Bool) -> List<u16> {
  proved require hits.size <= block_size
  claim are_indexes(result, hits.size) and every i, hit in hits { is_among(result, i) == test(hit) }

  var indexes = List.filled(hits.size, u16(0)), count = 0
  for index, hit in hits {
    indexes[count] = u16(index)
    count += Int(test(hit))
  }

  // Thousands of these may be held at once.
  indexes.truncate(count)
  indexes.shrink_to_fit()
  indexes
}
