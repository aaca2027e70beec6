import ../clues { Role, Weight }
import ./list { SortedList }

// Sifts lists of the multiples of these steps, and compares the hits with dividing each offset.
fn expect_multiples(edit sifter: Sifter, steps: [(Role, Int)], need: Weight) {
  lists = steps.map(((_, step)) => {
    SortedList.of(List.filled_by(block_size.ceil_div(step), i => i * step))
  })

  var terms = Terms<Marked> {}
  for position, (role, _) in steps {
    mark = u8(Int(role == :optional) << terms.optional.size)
    marked = Marked { piece: lists[position].piece(0), mark }
    terms.add(role, Term { list: marked, weight: 1, position })
  }

  var expected = List<Hit>()
  for offset in 0..block_size {
    if terms.required.any(term => offset % steps[term.position].1 != 0) { continue }
    if terms.forbidden.any(term => offset % steps[term.position].1 == 0) { continue }
    tally = terms.optional.sum(term => Int(offset % steps[term.position].1 == 0) * term.list.mark)
    if tally.count_ones() >= need and (tally > 0 or not terms.required.is_empty()) {
      expected.push(hit_of(u16(offset), u16(tally)))
    }
  }

  scale = Scale.new(terms.optional, need, not terms.required.is_empty())
  sifter.sift(terms, scale)
  expect sifter.found() == expected
  expect sifter.tallies.all(tally => tally == 0)
}

// One sifter does every need in turn, so each way of sifting meets what the others left behind.
test "short lists and bitmaps are sifted alike, in every role" {
  var steps = [1001, 210, 105, 70, 6, 5].map(step => (Role.optional, step)), sifter = Sifter.new()
  if each(false, true) { steps.push((:required, each(2, 77, 2310))) }
  if each(false, true) { steps.push((:forbidden, each(4, 110))) }
  for need in [6, 2, 4, 1, 0, 3, 7] { expect_multiples(edit sifter, steps, need) }
}
