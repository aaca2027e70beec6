// With more than eight optional lists, a tally may only rule an item out. So the hits that were
// left are weighed, in memory that doesn't grow with their supporters.

import ../clues { Weight }
import ../terms { Term, Terms }
import ./identify { held_by, is_among }
import ./list { Piece, block_size }
import ./sifter { Hit, Marked, are_in_order, are_valid, offset_of, tally_at, tally_of, weight_at }

// Some hits, and the whole weight of each.
pub data Weighed { hits: List<Hit> = [], weights: List<Weight> = [] }

// Whether the hits needn't be weighed. If no mark was rounded up, a tally is at most its weight.
internal fn are_heavy_enough(hits: [Hit], terms: [Term<Marked>], need: Weight) -> Bool {
  proved require every hit in hits { tally_of(hit) == tally_at(terms, offset_of(hit)) }
  claim if result {
    every hit in hits { weight_at(terms, offset_of(hit)) >= need }
  }

  terms.all(term => term.list.mark <= term.weight) and hits.all(hit => tally_of(hit) >= need)
}

// Weighs the hits, and keeps those that really get enough weight from the optional lists.
internal fn keep_heavy_enough(hits: [Hit], pieces: Terms<Marked>, need: Weight) -> Weighed {
  spec required = pieces.required.sum(term => term.weight)
  proved require pieces.weights_fit() and are_valid(pieces.optional) and are_in_order(hits)
  claim are_in_order(result.hits) and result.weights.size == result.hits.size
  claim every i, hit in result.hits {
    hits.has(hit)
      and weight_at(pieces.optional, offset_of(hit)) >= need
      and result.weights[i] == required + weight_at(pieces.optional, offset_of(hit))
  }

  claim every hit in hits {
    if weight_at(pieces.optional, offset_of(hit)) >= need { result.hits.has(hit) }
  }

  weights = if hits.size > many_hits {
    weigh_every_offset(hits, pieces.optional)
  } else {
    weigh_each_hit(hits, pieces.optional)
  }

  given = pieces.required_weight()
  var kept = Weighed {}
  kept.hits.reserve(hits.size)
  kept.weights.reserve(hits.size)
  for index, hit in hits {
    if weights[index] >= need {
      kept.hits.push(hit)
      kept.weights.push(given + weights[index])
    }
  }

  kept
}

// Asking a bitmap about this many hits costs as much as adding it to every offset's weight.
const many_hits = block_size / 16

spec fn are_weights(weights: [Int], hits: [Hit], terms: [Term<Marked>]) -> Bool {
  weights.size == hits.size
    and every i, hit in hits { weights[i] == weight_at(terms, offset_of(hit)) }
}

fn weigh_each_hit(hits: [Hit], terms: [Term<Marked>]) -> List<Int> {
  proved require are_valid(terms) and are_in_order(hits)
  proved require terms.sum(term => term.weight) <= Int.max_value()
  claim are_weights(result, hits, terms)

  var weights = List.filled(hits.size, 0)
  for term in terms {
    spec before = weights
    held = held_by(term.list.piece, hits)
    for done, index in held {
      invariant weights.size == hits.size and every i in 0..hits.size {
        weights[i] == before[i] + if is_among(held[..done], i) { term.weight } else { 0 }
      }

      weights[index] += term.weight
    }
  }

  weights
}

simd fn weigh_every_offset(hits: [Hit], terms: [Term<Marked>]) -> List<Int> {
  proved require are_valid(terms) and terms.sum(term => term.weight) <= Int.max_value()
  claim are_weights(result, hits, terms)

  var weights = List.filled(block_size, 0)
  for k, term in terms {
    invariant weights.size == block_size
      and every offset, weight in weights { weight == weight_at(terms[..k], offset) }

    add_weight(edit weights, term.list.piece, term.weight)
  }

  hits.map(hit => weights[offset_of(hit)])
}

inline fn add_weight(edit weights: [Int], piece: Piece, weight: Weight) {
  proved require weights.size == block_size and piece.is_valid()
  proved require every sum in weights { sum + weight <= Int.max_value() }
  claim every offset, sum in weights {
    sum == (old weights)[offset] + if piece.has(offset) { weight } else { 0 }
  }

  match piece.form {
    :offsets(offsets) => {
      for offset in offsets { weights[offset] += weight }
    }
    :bitmap(words) => {
      for index, word in words {
        edit row = weights[64 * index..64 * index + 64]
        for k in 0..64 {
          row[k] += if (word >> k) & 1 != 0 { weight } else { 0 }
        }
      }
    }
  }
}
