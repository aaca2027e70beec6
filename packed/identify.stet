// With more than eight optional lists, a tally doesn't say which of them have an item. So each list
// is asked about the hits that were left.

import ../clues { Weight }
import ../terms { Terms }
import ./list { Piece, has_bit }
import ./matches { Batch }
import ./sifter { Hit, Marked, has_offset, hit_of, offset_of }

// Keeps the hits that really have enough weight, and gives each a group of its own.
pub fn identify(key: Int, hits: [Hit], pieces: Terms<Marked>, need: Weight) -> Batch {
  terms = (pieces.optional + pieces.required).sorted_by(term => term.position)
  held = terms.map(term => held_by(term.list.piece, hits))

  // The supporters of each hit are counted, and then put in a row after those of the one before.
  var weights = List.filled(hits.size, 0), ends = List.filled(hits.size, 0), total = 0
  for k, term in terms {
    for index in held[k] {
      weights[index] += term.weight
      ends[index] += 1
    }
  }

  for edit end in ends { total += replace(edit end, total) }

  var positions = List.filled(total, 0)
  for k, term in terms {
    for index in held[k] {
      positions[ends[index]] = term.position
      ends[index] += 1
    }
  }

  threshold = need + pieces.required_weight()
  var batch = Batch { key, hits: [] }, start = 0
  for index, hit in hits {
    if weights[index] >= threshold {
      batch.hits.push(hit_of(offset_of(hit), u16(batch.hits.size)))
      batch.own.add(weights[index], positions[start..ends[index]])
    }

    start = ends[index]
  }

  batch
}

// Returns the indexes of the hits that the piece has. It goes through whichever is shorter.
fn held_by(piece: Piece, hits: [Hit]) -> List<u16> {
  match piece.form {
    :bitmap(words) => indexes_where(hits, hit => has_bit(words, offset_of(hit)))
    :offsets(offsets) if offsets.size > hits.size => {
      indexes_where(hits, hit => has_offset(offsets, offset_of(hit)))
    }
    :offsets(offsets) => offsets.filter_map(offset => {
      index = hits.partition_point(hit => offset_of(hit) < offset)
      if offset_of(try hits.get(index)) == offset { u16(index) } else { none }
    })
  }
}

fn indexes_where(hits: [Hit], test: fn(Hit) -> Bool) -> List<u16> {
  var indexes = List.filled(hits.size, u16(0)), count = 0
  for index, hit in hits {
    indexes[count] = u16(index)
    count += Int(test(hit))
  }

  indexes.truncate(count)
  indexes
}
