// What a window's proofs say about its entries and its candidates.

part of window

spec fn weight_in<T: Ordered + Copy + Owned>(terms: [Term<[T]>], item: T) -> Int {
  weight_held(terms, list => list.has(item))
}

spec fn mentions_in<T: Ordered + Copy + Owned>(terms: [Term<[T]>], item: T, position: Int) -> Int {
  mentions(terms, list => list.has(item), position)
}

spec fn meets_in<T: Ordered + Copy + Owned>(terms: Terms<[T]>, item: T, need: Int) -> Bool {
  meets(terms, list => list.has(item), need)
}

spec fn are_supporters_in<T: Ordered + Copy + Owned>(
  supporters: [Int],
  terms: Terms<[T]>,
  item: T,
) -> Bool {
  are_supporters(supporters, terms, list => list.has(item))
}

spec fn entry_weight<T: Ordered + Copy + Owned>(
  leaders: [Term<[T]>],
  entry: Entry<T>,
  item: T,
) -> Int {
  if entry.item == item and 0 <= entry.source < leaders.size {
    leaders[entry.source].weight
  } else {
    0
  }
}

spec fn is_from<T: Ordered + Copy + Owned>(
  leaders: [Term<[T]>],
  entry: Entry<T>,
  item: T,
  position: Int,
) -> Bool {
  entry.item == item
    and 0 <= entry.source < leaders.size
    and leaders[entry.source].position == position
}

// There's one entry for each item of each of the first `count` leaders.
spec fn are_collected<T: Ordered + Copy + Owned>(
  entries: [Entry<T>],
  leaders: [Term<[T]>],
  count: Int,
) -> Bool {
  0 <= count <= leaders.size
    and (every entry in entries { 0 <= entry.source < count })
    and every item: T {
      entries.count(entry => entry.item == item)
          == count_held(leaders[..count], list => list.has(item))
        and entries.sum(entry => entry_weight(leaders, entry, item))
          == weight_in(leaders[..count], item)
        and every position: Int {
          entries.count(entry => is_from(leaders, entry, item, position))
            == mentions_in(leaders[..count], item, position)
        }
    }
}

spec fn are_merged<T: Ordered + Copy + Owned>(entries: [Entry<T>], leaders: [Term<[T]>]) -> Bool {
  entries.sorted((a, b) => a.item < b.item) and are_collected(entries, leaders, leaders.size)
}

// Each candidate is the first entry that has its item, and they're in ascending order.
spec fn are_lined_up<T: Ordered + Copy + Owned>(
  entries: [Entry<T>],
  candidates: [Candidate],
) -> Bool {
  (every candidate in candidates {
    0 <= candidate.entry < entries.size
      and (candidate.entry == 0
        or entries[candidate.entry - 1].item < entries[candidate.entry].item)
  })
    and every j in 0..candidates.size {
      every i in 0..j {
        entries[candidates[i].entry].item < entries[candidates[j].entry].item
      }
    }
}

// Every candidate has been proposed by the lead.
spec fn Window.is_sound(self) -> Bool {
  is_searchable(@terms)
    and @leaders <= @terms.optional.size
    and are_lined_up(@entries, @candidates)
    and if @leaders > 0 {
      are_merged(@entries, @terms.optional[..@leaders])
    } else {
      every entry in @entries {
        @terms.required.size > 0 and @terms.required[0].list.has(entry.item)
      }
    }
}

// Each candidate's weight is what the first `count` optional lists give it.
spec fn Window.is_weighed(self, count: Int) -> Bool {
  0 <= count <= @terms.optional.size and every candidate in @candidates {
    0 <= candidate.entry < @entries.size
      and candidate.weight == weight_in(@terms.optional[..count], @entries[candidate.entry].item)
  }
}

// No item that qualifies has been dropped.
spec fn Window.covers(self, need: Int) -> Bool {
  every item: T {
    if meets_in(@terms, item, need) {
      any candidate in @candidates {
        0 <= candidate.entry < @entries.size and @entries[candidate.entry].item == item
      }
    }
  }
}

// The candidates are exactly the items that qualify, with their weights.
spec fn Window.is_verified(self, need: Int) -> Bool {
  @is_sound()
    and @is_weighed(@terms.optional.size)
    and @covers(need)
    and every candidate in @candidates { meets_in(@terms, @entries[candidate.entry].item, need) }
}

// These are the indexes, in ascending order, of those of the first `end` candidates that the list
// has.
spec fn Window.are_held(self, indexes: [Int], list: [T], end: Int) -> Bool {
  end <= @candidates.size
    and is_ascending(indexes)
    and (every i in indexes { 0 <= i < end })
    and every i in 0..end {
      0 <= @candidates[i].entry < @entries.size
        and indexes.has(i) == list.has(@entries[@candidates[i].entry].item)
    }
}

// If the stretch has the probe's item, it's among the `size` that start at the probe's place.
spec fn is_within<T: Ordered + Owned>(stretch: [T], probe: Probe<T>, size: Int) -> Bool {
  0 <= probe.place <= stretch.size - size and every at, item in stretch {
    if item == probe.item { probe.place <= at < probe.place + size }
  }
}

spec fn Window.are_in(self, terms: [Term<[T]>]) -> Bool {
  every candidate in @candidates {
    0 <= candidate.entry < @entries.size
      and every term in terms { term.list.has(@entries[candidate.entry].item) }
  }
}

spec fn entries_for<T: Ordered + Copy + Owned>(list: [T], source: Int) -> [Entry<T>] {
  list.map(item => Entry { item, source })
}

proof fn collect_one_more<T: Ordered + Copy + Owned>(
  entries: [Entry<T>],
  leaders: [Term<[T]>],
  source: Int,
) {
  require are_collected(entries, leaders, source),
    source < leaders.size,
    is_ascending(leaders[source].list)
  claim are_collected(entries + entries_for(leaders[source].list, source), leaders, source + 1)

  spec term = leaders[source]
  spec more = entries_for(term.list, source)
  prove leaders[..source + 1] == leaders[..source] + [term]
  prove every item: T {
    more.count(entry => entry.item == item) == Int(term.list.has(item))
      and more.sum(entry => entry_weight(leaders, entry, item))
        == if term.list.has(item) { term.weight } else { 0 }
      and every position: Int {
        more.count(entry => is_from(leaders, entry, item, position))
          == Int(term.list.has(item) and term.position == position)
      }
  }
}

proof fn collected_in_any_order<T: Ordered + Copy + Owned>(
  a: [Entry<T>],
  b: [Entry<T>],
  leaders: [Term<[T]>],
) {
  require is_permutation(a, b), are_collected(b, leaders, leaders.size)
  claim are_collected(a, leaders, leaders.size)
}

// The candidates are the runs, among the first `end` entries, that weigh at least `least`.
spec fn are_runs<T: Ordered + Copy + Owned>(
  candidates: [Candidate],
  entries: [Entry<T>],
  leaders: [Term<[T]>],
  least: Int,
  end: Int,
) -> Bool {
  0 <= end <= entries.size
    and are_lined_up(entries, candidates)
    and (every candidate in candidates {
      candidate.entry < end
        and candidate.weight
          == entries.sum(entry => entry_weight(leaders, entry, entries[candidate.entry].item))
    })
    and every at in 0..end {
      if entries.sum(entry => entry_weight(leaders, entry, entries[at].item)) >= least {
        any candidate in candidates { entries[candidate.entry].item == entries[at].item }
      }
    }
}

proof fn end_run<T: Ordered + Copy + Owned>(
  candidates: [Candidate],
  entries: [Entry<T>],
  leaders: [Term<[T]>],
  least: Int,
  run: Candidate,
  end: Int,
) {
  require entries.sorted((a, b) => a.item < b.item),
    are_runs(candidates, entries, leaders, least, run.entry)
  require run.entry < end <= entries.size, entries[run.entry].item == entries[end - 1].item
  require run.entry == 0 or entries[run.entry - 1].item < entries[run.entry].item
  require end == entries.size or entries[end].item != entries[end - 1].item
  require run.weight
    == entries[..end].sum(entry => entry_weight(leaders, entry, entries[end - 1].item))
  claim are_runs(
    if run.weight >= least { candidates + [run] } else { candidates },
    entries,
    leaders,
    least,
    end,
  )
  claim if end < entries.size {
    entries[..end].sum(entry => entry_weight(leaders, entry, entries[end].item)) == 0
  }

  spec item = entries[end - 1].item
  prove entries[end..].sum(entry => entry_weight(leaders, entry, item)) == 0
}

proof fn empty_lists_give_nothing<T: Ordered + Copy + Owned>(terms: [Term<[T]>], item: T) {
  claim are_alike(
    terms.filter(term => not term.list.is_empty()),
    list => list.has(item),
    terms,
    list => list.has(item),
  )

  if terms.size > 0 { empty_lists_give_nothing(terms[..terms.size - 1], item) }
}

spec fn are_linked(links: [Link], last_links: [Int]) -> Bool {
  (every at, link in links { no_link <= link.previous < at })
    and every last in last_links { no_link <= last < links.size }
}

// The positions that are met on the way back from a link.
spec fn chain(links: [Link], at: Int) -> [Int] {
  decreases max(at + 1, 0)

  if not (0 <= at < links.size and links[at].previous < at) { return [] }
  [links[at].position] + chain(links, links[at].previous)
}

spec fn is_chain_for<T: Ordered + Copy + Owned>(
  positions: [Int],
  terms: [Term<[T]>],
  item: T,
) -> Bool {
  positions.size <= terms.size and every position: Int {
    positions.count_of(position) == mentions_in(terms, item, position)
  }
}

// A run can't be longer than the number of leaders, so no more of it has to be read.
proof fn run_has_every_leader<T: Ordered + Copy + Owned>(
  entries: [Entry<T>],
  leaders: [Term<[T]>],
  first: Int,
  count: Int,
) {
  require are_merged(entries, leaders),
    0 <= first < entries.size,
    0 <= count <= entries.size - first

  spec item = entries[first].item
  spec run = entries[first..first + count]

  require first == 0 or entries[first - 1].item < item
  require every entry in run { entry.item == item }
  require count == leaders.size
    or first + count == entries.size
    or entries[first + count].item != item

  claim every position: Int {
    run.count(entry => is_from(leaders, entry, item, position))
      == mentions_in(leaders, item, position)
  }

  spec before = entries[..first]
  spec after = entries[first + count..]
  prove entries == before + run + after
  prove run.count(entry => entry.item == item) == count
  prove entries.count(entry => entry.item == item) <= leaders.size
  prove after.count(entry => entry.item == item) == 0
  prove every entry in before { entry.item != item }
  prove every entry in after { entry.item != item }
  prove every position: Int {
    before.count(entry => is_from(leaders, entry, item, position)) == 0
      and after.count(entry => is_from(leaders, entry, item, position)) == 0
  }
}

spec fn Window.is_match_for(self, found: Match<T>, candidate: Candidate) -> Bool {
  0 <= candidate.entry < @entries.size
    and found.item == @entries[candidate.entry].item
    and support_in(@terms, found.item) is some(support)
    and support.weight >= @threshold
    and found.weight == support.weight
    and found.supporters == support.supporters
}

proof fn candidates_give_matches<T: Ordered + Copy + Owned>(
  window: Window<T>,
  matches: [Match<T>],
) {
  require window.is_searched(), matches.size == window.candidates.size
  require every i, found in matches { window.is_match_for(found, window.candidates[i]) }
  claim are_matches(matches, window.terms, window.threshold)
}

proof fn candidates_give_yield<T: Ordered + Copy + Owned>(
  window: Window<T>,
  given: Int,
  threshold: Int,
) {
  require window.is_searched(), threshold >= window.threshold
  require given == window.terms.required.sum(term => term.weight)
  claim yield_of(window.terms, threshold)
    == window.candidates.count(candidate => given + candidate.weight >= threshold)

  spec items = window.candidates.map(candidate => window.entries[candidate.entry].item)

  yield_is_the_same_among(items, window.terms, threshold)
}
