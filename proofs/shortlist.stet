// Why a shortlist that has been through every band is the page.

part of shortlist

internal spec fn Shortlist.held(self) -> [Rank<T>] {
  @kept.items() + if @left_out is some(found) { [found] } else { [] }
}

internal spec fn is_among<T: Ordered + Copy + Owned>(found: Rank<T>, ranks: [Rank<T>]) -> Bool {
  any other in ranks { identical(other, found) }
}

// How many of the ranks have this weight and item.
spec fn count_at<T: Ordered + Copy + Owned>(ranks: [Rank<T>], weight: Int, item: T) -> Int {
  claim result >= 0

  ranks.count(found => found.weight == weight and found.item == item)
}

spec fn have_no_repeat<T: Ordered + Copy + Owned>(ranks: [Rank<T>]) -> Bool {
  every weight: Int {
    every item: T { count_at(ranks, weight, item) <= 1 }
  }
}

internal spec fn Shortlist.has_item(self, item: T) -> Bool {
  any rank in @kept.items() { rank.item == item }
}

// How many of the matches rank before this weight and item.
spec fn count_ahead<T: Ordered + Copy + Owned>(ranks: [Rank<T>], weight: Int, item: T) -> Int {
  claim 0 <= result <= ranks.size

  ranks.count(found => outranks(found.weight, found.item, weight, item))
}

spec fn Shortlist.ahead_of(self, weight: Int, item: T) -> Int {
  count_ahead(@kept.items(), weight, item)
}

// A match that has this weight and item could change nothing.
internal spec fn Shortlist.is_beaten(self, weight: Int, item: T) -> Bool {
  @left_out is not none and @ahead_of(weight, item) == @size
}

spec fn Shortlist.keeps(self, weight: Int, item: T) -> Bool {
  count_at(@kept.items(), weight, item) > 0
}

// A match that has this weight and item has been dealt with.
internal spec fn Shortlist.covers(self, weight: Int, item: T) -> Bool {
  @keeps(weight, item) or @is_beaten(weight, item)
}

// The item can be the band's next, as it comes after all that the band has given.
internal spec fn Shortlist.is_ready_for(self, band: Band<T>, item: T) -> Bool {
  every found in @held() { found.weight > band.most or found.item < item }
}

// `unread` gives the support of each item that's still to be searched.
internal spec fn Shortlist.is_ready(self, band: Band<T>, unread: fn(T) -> Support?) -> Bool {
  every item: T { unread(item) is none or @is_ready_for(band, item) }
}

// This is `before`, once it has been given the band's matches in `whole`, apart from those in
// `rest`.
internal spec fn Shortlist.has_searched(
  self,
  before: Shortlist<T>,
  band: Band<T>,
  whole: fn(T) -> Support?,
  rest: fn(T) -> Support?,
) -> Bool {
  @size == before.size
    and (every found in @held() {
      is_among(found, before.held())
        or (band.has(found.weight, found.item) and has_weight(whole(found.item), found.weight))
    })
    and (every weight: Int {
      every item: T {
        if before.covers(weight, item) { @covers(weight, item) }
      }
    })
    and (every item: T {
      if whole(item) is some(support) and band.has(support.weight, item) {
        rest(item) is not none or @covers(support.weight, item)
      }
    })
    and (every item: T { rest(item) is none or rest(item) == whole(item) })
    and @is_ready(band, rest)
}

// This is `before`, once it has been given those of these matches that are in the band.
internal spec fn Shortlist.has_been_offered(
  self,
  before: Shortlist<T>,
  band: Band<T>,
  ranks: [Rank<T>],
) -> Bool {
  @size == before.size
    and (every found in @held() {
      is_among(found, before.held())
        or (band.has(found.weight, found.item) and is_among(found, ranks))
    })
    and (every weight: Int {
      every item: T {
        if before.covers(weight, item) { @covers(weight, item) }
      }
    })
    and every found in ranks {
      if band.has(found.weight, found.item) { @covers(found.weight, found.item) }
    }
}

spec fn Shortlist.is_merged(self, before: Shortlist<T>, other: Shortlist<T>) -> Bool {
  @size == before.size
    and (every found in @held() {
      is_among(found, before.held()) or is_among(found, other.held())
    })
    and every weight: Int {
      every item: T {
        if before.covers(weight, item) or other.covers(weight, item) { @covers(weight, item) }
      }
    }
}

// A part is only searched for what weighs at least `least`, since the rest is covered already.
proof fn merging_searches<T: Ordered + Copy + Owned>(
  before: Shortlist<T>,
  other: Shortlist<T>,
  merged: Shortlist<T>,
  band: Band<T>,
  least: Int,
  whole: fn(T) -> Support?,
  rest: fn(T) -> Support?,
) {
  require merged.is_merged(before, other), before.is_ready(band, whole)
  require band.least <= least <= Int.max_value()
  require other.has_searched(Shortlist.new(before.size), Band { ..band, least }, whole, rest)
  require every item: T {
    if whole(item) is some(own) and band.has(own.weight, item) {
      own.weight >= least or before.covers(own.weight, item)
    }
  }

  claim merged.has_searched(before, band, whole, rest)
}

internal proof fn searches_add_up<T: Ordered + Copy + Owned>(
  first: Shortlist<T>,
  second: Shortlist<T>,
  third: Shortlist<T>,
  band: Band<T>,
  whole: fn(T) -> Support?,
  middle: fn(T) -> Support?,
  rest: fn(T) -> Support?,
) {
  require second.has_searched(first, band, whole, middle),
    third.has_searched(second, band, middle, rest)
  claim third.has_searched(first, band, whole, rest)
}

// It has been given all the matches in these bands, and nothing else.
internal spec fn Shortlist.has_bands(self, bands: [Band<T>], support: fn(T) -> Support?) -> Bool {
  (every found in @held() {
    has_weight(support(found.item), found.weight)
      and any band in bands { band.has(found.weight, found.item) }
  })
    and every item: T {
      if support(item) is some(own) and any band in bands { band.has(own.weight, item) } {
        @covers(own.weight, item)
      }
    }
}

// It has been given all the matches that follow the bookmark, and nothing else.
internal spec fn Shortlist.has_best(
  self,
  support: fn(T) -> Support?,
  threshold: Int,
  after: Bookmark<T>?,
) -> Bool {
  (every found in @held() {
    has_weight(support(found.item), found.weight)
      and is_match_after(support(found.item), found.item, threshold, after, pins: [])
  })
    and every item: T {
      if is_match_after(support(item), item, threshold, after, pins: [])
          and support(item) is some(own) {
        @covers(own.weight, item)
      }
    }
}

internal proof fn bands_give_best<T: Ordered + Copy + Owned>(
  best: Shortlist<T>,
  bands: [Band<T>],
  support: fn(T) -> Support?,
  threshold: Int,
  after: Bookmark<T>?,
) {
  require are_bands(bands, threshold, after), best.has_bands(bands, support)
  require every item: T {
    if support(item) is some(own) { 0 <= own.weight <= Int.max_value() }
  }

  claim best.has_best(support, threshold, after)
  claim if best.size == 0 {
    best.has_more() == any item: T {
      is_match_after(support(item), item, threshold, after, pins: [])
    }
  }
}

internal spec fn Shortlist.is_shown_by(self, page: Page<T>, matches: [Match<T>]) -> Bool {
  is_permutation(page.matches, matches)
    and (every j in 0..page.matches.size {
      every i in 0..j {
        spec (a, b) = (page.matches[i], page.matches[j])
        not outranks(b.weight, b.item, a.weight, a.item)
      }
    })
    and (page.next is not none) == (@left_out is not none and matches.size > 0)
    and if page.next is some(mark) {
      page.matches.last() is some(last) and last.weight == mark.weight and last.item == mark.item
    } else {
      true
    }
}

internal proof fn best_gives_page<T: Ordered + Copy + Owned>(
  best: Shortlist<T>,
  matches: [Match<T>],
  page: Page<T>,
  support: fn(T) -> Support?,
  threshold: Int,
  after: Bookmark<T>?,
) {
  require best.size >= 1, best.has_best(support, threshold, after), best.is_shown_by(page, matches)
  require are_matches_by(
    matches,
    item => if best.has_item(item) { support(item) } else { none },
    threshold,
  )
  require every item: T {
    if support(item) is some(own) { 0 <= own.weight <= Int.max_value() }
  }

  claim page.is_right(support, threshold, best.size, after, pins: [])

  spec kept = best.kept.items()
  prove every rank in kept { is_among(rank, best.held()) }
  prove kept.all_distinct(rank => rank.item)
  prove page.matches.all_distinct(found => found.item)
  prove every found in page.matches {
    has_support(support(found.item), found.weight, found.supporters)
      and any rank in kept { rank.item == found.item and rank.weight == found.weight }
  }

  prove every rank in kept {
    any found in page.matches { found.item == rank.item }
  }

  pigeonhole(kept, rank => rank.item, page.matches.map(found => found.item))
  pigeonhole(page.matches, found => found.item, kept.map(rank => rank.item))
  prove page.matches.size == kept.size and are_ranked(page.matches, pins: [])
  prove every weight: Int {
    every item: T {
      if best.keeps(weight, item) {
        any found in page.matches { found.item == item }
      }
    }
  }

  prove every weight: Int {
    every item: T {
      if best.is_beaten(weight, item) { follows(weight, item, page.next, pins: []) }
    }
  }

  if best.left_out is some(found) {
    prove is_among(found, best.held()) and best.is_beaten(found.weight, found.item)
    prove is_match_after(support(found.item), found.item, threshold, page.next, pins: [])
  }
}

proof fn one_more_match<T: Ordered + Copy + Owned>(
  more: [Rank<T>],
  fewer: [Rank<T>],
  found: Rank<T>,
) {
  require is_permutation(more, fewer + [found])
  claim every weight: Int {
    every item: T {
      count_at(more, weight, item)
          == count_at(fewer, weight, item) + Int(found.weight == weight and found.item == item)
        and count_ahead(more, weight, item)
          == count_ahead(fewer, weight, item)
            + Int(outranks(found.weight, found.item, weight, item))
    }
  }
}

proof fn others_are_ahead<T: Ordered + Copy + Owned>(others: [Rank<T>], last: Rank<T>) {
  require count_at(others, last.weight, last.item) == 0
  require every found in others { not ranks_after(found, last) }
  claim every weight: Int {
    every item: T {
      outranks(weight, item, last.weight, last.item)
        or count_ahead(others, weight, item) == others.size
    }
  }
}
