// What the proofs of a walk through blocks say about its cursors, and about the pieces it gathers.

part of blocks

pub spec fn is_in_blocks(item: Int, start: Int, end: Int) -> Bool {
  start * block_size <= item < end * block_size
}

// No item in the blocks from `start` up to `end` qualifies.
pub spec fn has_no_match(lists: Lists, need: Int, start: Int, end: Int) -> Bool {
  every item: Int {
    not (is_in_blocks(item, start, end) and meets(lists, list => list.has(item), need))
  }
}

spec fn has_no_block(list: SortedList, start: Int, end: Int) -> Bool {
  every key in list.keys { not (start <= key < end) }
}

// The first `at` blocks of the list are before the key.
spec fn is_behind(list: SortedList, at: Int, key: Int) -> Bool {
  0 <= at <= list.keys.size and (at == 0 or list.keys[at - 1] < key)
}

spec fn are_behind(terms: [Term<read SortedList>], places: [Int], key: Int) -> Bool {
  places.size == terms.size and every i, at in places { is_behind(terms[i].list, at, key) }
}

spec fn is_cursor(cursor: Cursor, terms: [Term<read SortedList>], key: Int) -> Bool {
  0 <= cursor.list < terms.size and is_behind(terms[cursor.list].list, cursor.at, key)
}

// The cursor is at a block, and knows its key.
spec fn is_at_block(cursor: Cursor, terms: [Term<read SortedList>]) -> Bool {
  0 <= cursor.list < terms.size and terms[cursor.list].list.keys.get(cursor.at) == cursor.key
}

spec fn cursors_for(cursors: [Cursor], list: Int) -> Int {
  cursors.count(cursor => cursor.list == list)
}

// Each list that has a block from `key` up to `end` has one cursor, which hasn't passed that block.
spec fn are_cursors(cursors: Cursors, terms: [Term<read SortedList>], key: Int, end: Int) -> Bool {
  (present, absent) = (cursors.present, cursors.absent.items())
  is_heap(absent, resumes_sooner)
    and (every cursor in present { is_cursor(cursor, terms, min(key, end)) })
    and (every cursor in absent {
      is_cursor(cursor, terms, min(key, end)) and is_at_block(cursor, terms)
    })
    and every list, term in terms {
      spec count = cursors_for(present, list) + cursors_for(absent, list)
      count == 1 or (count == 0 and has_no_block(term.list, key, end))
    }
}

// The walk can go on from this key.
spec fn Blocks.can_try(self, key: Int) -> Bool {
  are_cursors(@optional, @lists.optional, key, @end)
    and are_behind(@lists.required, @required_at, min(key, @end))
    and are_cursors(@forbidden, @lists.forbidden, key, @end)
}

// `present` has each list that has a block from `start` up to `end`, and none twice.
spec fn are_all_present(
  present: [Cursor],
  terms: [Term<read SortedList>],
  start: Int,
  end: Int,
) -> Bool {
  (every cursor in present { 0 <= cursor.list < terms.size }) and every list, term in terms {
    cursors_for(present, list) == 1
      or (cursors_for(present, list) == 0 and has_no_block(term.list, start, end))
  }
}

proof fn soonest_is_first(cursors: [Cursor]) {
  require is_heap(cursors, resumes_sooner)
  claim every cursor in cursors { cursors[0].key <= cursor.key }
}

proof fn others_are_absent(
  cursors: Cursors,
  terms: [Term<read SortedList>],
  key: Int,
  next: Int,
  end: Int,
) {
  require are_cursors(cursors, terms, key, end), next <= end
  require every cursor in cursors.absent.items() { next <= cursor.key }
  claim are_all_present(cursors.present, terms, key, next)
}

spec fn picked(present: [Cursor], terms: [Term<read SortedList>]) -> [Term<read SortedList>] {
  require every cursor in present { 0 <= cursor.list < terms.size }

  present.map(cursor => terms[cursor.list])
}

// Adding up over the cursors is adding up over their lists.
proof fn sum_by_cursors(present: [Cursor], values: [Int]) {
  require every list, value in values {
    cursors_for(present, list) == 1 or (cursors_for(present, list) == 0 and value == 0)
  }

  claim present.sum(cursor => values.get(cursor.list) else 0) == values.sum()

  if values.last() is some(last) {
    spec list = values.size - 1
    sum_by_cursors(present, values[..list])
    prove every end in 0..=present.size {
      present[..end].sum(cursor => values.get(cursor.list) else 0)
        == present[..end].sum(cursor => values[..list].get(cursor.list) else 0)
          + cursors_for(present[..end], list) * last
    }
  }
}

proof fn same_sum_when_picked(
  present: [Cursor],
  terms: [Term<read SortedList>],
  start: Int,
  end: Int,
  value: fn(Term<read SortedList>) -> Int,
) {
  require are_all_present(present, terms, start, end)
  require every term in terms { value(term) == 0 or not has_no_block(term.list, start, end) }
  claim picked(present, terms).sum(value) == terms.sum(value)

  sum_by_cursors(present, terms.map(value))
}

// The lists that aren't present give an item nothing.
proof fn alike_when_picked(
  present: [Cursor],
  terms: [Term<read SortedList>],
  start: Int,
  end: Int,
  item: Int,
) {
  require are_all_present(present, terms, start, end), is_in_blocks(item, start, end)
  claim are_alike(picked(present, terms), list => list.has(item), terms, list => list.has(item))

  spec some_terms = picked(present, terms)

  same_sum_when_picked(present, terms, start, end, term => if term.list.has(item) {
    term.weight
  } else {
    0
  })

  same_sum_when_picked(present, terms, start, end, term => Int(term.list.has(item)))
  prove every position: Int {
    mentions(some_terms, list => list.has(item), position)
      == mentions(terms, list => list.has(item), position)
  } by {
    same_sum_when_picked(
      present,
      terms,
      start,
      end,
      term => Int(term.list.has(item) and term.position == position),
    )
  }
}

proof fn too_few_are_present(present: [Cursor], lists: Lists, need: Int, start: Int, end: Int) {
  require are_all_present(present, lists.optional, start, end)
  require weight_present(present, lists.optional) < need
    or (present.size == 0 and lists.required.is_empty())
  claim has_no_match(lists, need, start, end)

  prove every item: Int {
    not (is_in_blocks(item, start, end) and meets(lists, list => list.has(item), need))
  } by {
    alike_when_picked(present, lists.optional, start, end, item)
  }
}

spec fn weight_present(present: [Cursor], terms: [Term<read SortedList>]) -> Int {
  present.sum(cursor => terms.get(cursor.list)?.weight else 0)
}

proof fn present_weigh_no_more(present: [Cursor], terms: [Term<read SortedList>]) {
  require every list in 0..terms.size { cursors_for(present, list) <= 1 }
  claim weight_present(present, terms) <= terms.sum(term => term.weight)

  if terms.last() is some(last) {
    spec list = terms.size - 1
    present_weigh_no_more(present, terms[..list])
    prove every end in 0..=present.size {
      weight_present(present[..end], terms)
        == weight_present(present[..end], terms[..list])
          + cursors_for(present[..end], list) * last.weight
    }
  }
}

// The piece has what the term's list has in the block.
spec fn is_piece_of(piece: Term<Marked>, term: Term<read SortedList>, key: Int) -> Bool {
  piece.weight == term.weight
    and piece.position == term.position
    and piece.list.piece.is_valid()
    and every offset in 0..block_size {
      piece.list.piece.has(offset) == term.list.has(key * block_size + offset)
    }
}

spec fn are_optional_pieces(
  pieces: [Term<Marked>],
  present: [Cursor],
  terms: [Term<read SortedList>],
  key: Int,
  marks: [u8],
) -> Bool {
  pieces.size == present.size and every k, cursor in present {
    0 <= cursor.list < terms.size
      and is_piece_of(pieces[k], terms[cursor.list], key)
      and marks.get(cursor.list) == pieces[k].list.mark
  }
}

spec fn are_required_pieces(
  pieces: [Term<Marked>],
  terms: [Term<read SortedList>],
  key: Int,
) -> Bool {
  pieces.size == terms.size
    and every k, piece in pieces { is_piece_of(piece, terms[k], key) and piece.list.mark == 0 }
}

spec fn are_forbidden_pieces(
  pieces: [Term<Marked>],
  terms: [Term<read SortedList>],
  key: Int,
) -> Bool {
  are_valid(pieces) and every offset in 0..block_size {
    (any piece in pieces { piece.list.piece.has(offset) })
      == any term in terms { term.list.has(key * block_size + offset) }
  }
}

proof fn present_lists_forbid_all(
  pieces: [Term<Marked>],
  present: [Cursor],
  terms: [Term<read SortedList>],
  key: Int,
) {
  require are_all_present(present, terms, key, key + 1), pieces.size == present.size
  require every k, piece in pieces { is_piece_of(piece, terms[present[k].list], key) }
  claim are_forbidden_pieces(pieces, terms, key)
}

// The pieces are what the lists have in the block that the walk is at, with these marks.
pub spec fn Blocks.is_gathered(self, marks: [u8]) -> Bool {
  before_keys <= @key < after_keys
    and @lists.weights_fit()
    and are_all_present(@optional.present, @lists.optional, @key, @key + 1)
    and are_optional_pieces(@pieces.optional, @optional.present, @lists.optional, @key, marks)
    and are_required_pieces(@pieces.required, @lists.required, @key)
    and are_forbidden_pieces(@pieces.forbidden, @lists.forbidden, @key)
}

// An offset has the same support in the pieces as its item has in the lists.
pub proof fn pieces_keep_support(blocks: Blocks, marks: [u8], offset: Int) {
  require blocks.is_gathered(marks), 0 <= offset < block_size

  spec item = blocks.key * block_size + offset
  claim support_at(blocks.pieces, offset) == support_in(blocks.lists, item)
  claim blocks.pieces.required.sum(term => term.weight)
    == blocks.lists.required.sum(term => term.weight)

  spec (pieces, lists) = (blocks.pieces, blocks.lists)
  alike_when_picked(blocks.optional.present, lists.optional, blocks.key, blocks.key + 1, item)
  alike_one_by_one(
    pieces.optional,
    marked => marked.piece.has(offset),
    picked(blocks.optional.present, lists.optional),
    list => list.has(item),
  )
  alike_one_by_one(
    pieces.required,
    marked => marked.piece.has(offset),
    lists.required,
    list => list.has(item),
  )
  same_support(pieces, marked => marked.piece.has(offset), lists, list => list.has(item))
}

// The marks that the scale gives the optional lists.
pub spec fn marks_of(scale: Scale, lists: Lists) -> [u8] {
  require scale.list_count == lists.optional.size

  range_list(0, lists.optional.size).map(index => scale.mark(index, lists.optional[index].weight))
}

// The scale can tally these lists, if they're given these marks.
pub spec fn is_scale_for(scale: Scale, lists: Lists, marks: [u8]) -> Bool {
  marks.size == lists.optional.size == scale.list_count
    and scale.is_exact == (marks.size <= most_exact_lists)
    and scale.worth[0] == (if lists.required.is_empty() { -1 } else { 0 })
    and every index, mark in marks {
      scale.suits(mark, lists.optional[index].weight) and (not scale.is_exact or mark == 1 << index)
    }
}

pub proof fn pieces_can_be_sifted(blocks: Blocks, marks: [u8], scale: Scale) {
  require blocks.is_gathered(marks), is_scale_for(scale, blocks.lists, marks)
  claim can_sift(blocks.pieces, scale)
  claim blocks.pieces.optional.sum(term => term.weight)
    <= blocks.lists.optional.sum(term => term.weight)

  spec present = blocks.optional.present
  present_weigh_no_more(present, blocks.lists.optional)
  prove blocks.pieces.optional.sum(term => term.weight)
    == weight_present(present, blocks.lists.optional)
  pieces_keep_support(blocks, marks, 0)
  prove every j in 0..present.size {
    every i in 0..j { present[i].list != present[j].list }
  }

  prove every k, piece in blocks.pieces.optional {
    piece.list.mark == marks[present[k].list]
      and scale.suits(piece.list.mark, piece.weight)
      and piece.list.piece.is_valid()
  }
}

// An exact tally says which of the optional lists have the item.
pub spec fn is_tally_of(tally: Int, lists: Lists, item: Int) -> Bool {
  lists.optional.size <= most_exact_lists
    and 0 <= tally < 1 << lists.optional.size
    and every index, term in lists.optional { has_mark(tally, index) == term.list.has(item) }
}

pub proof fn exact_tally_names_lists(blocks: Blocks, marks: [u8], scale: Scale, offset: Int) {
  require blocks.is_gathered(marks),
    is_scale_for(scale, blocks.lists, marks),
    scale.is_exact,
    0 <= offset < block_size
  claim is_tally_of(
    tally_at(blocks.pieces.optional, offset),
    blocks.lists,
    blocks.key * block_size + offset,
  )

  spec (pieces, item) = (blocks.pieces.optional, blocks.key * block_size + offset)
  pieces_can_be_sifted(blocks, marks, scale)
  worth_bounds_weight(pieces, scale, offset)
  prove every index, term in blocks.lists.optional {
    term.list.has(item) == any piece in pieces {
      piece.list.mark == 1 << index and piece.list.piece.has(offset)
    }
  } by {
    if blocks.optional.present.find_where(cursor => cursor.list == index) is none {
      prove cursors_for(blocks.optional.present, index) == 0
    }
  }
}
