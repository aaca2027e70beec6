// Keeps the ranks of the best matches that a search has found, until they become a page.

part proofs/shortlist

import parallel
import ./counting { Support, has_support, has_weight, outranks }
import ./ranking {
  Band, Bookmark, Page, Rank, are_bands, are_ranked, follows, is_match_after, page_in_order,
}
import ./results { Match, are_matches_by }
import ./rounds { Divided, next_round }
import ./sorted_list { SortedList }

// A shortlist that has no room only finds out whether there's any match, and then stops its search.
internal type Room = Int where it >= 0

internal type Shortlist<T: Ordered + Copy + Owned> {
  pub readonly size: Room,
  // The one that ranks last is on top.
  kept: Heap<Rank<T>> = Heap(),
  // A match that there was no room for, which shows that another page follows.
  left_out: Rank<T>? = none,
}
  claim @kept.size <= @size and is_heap(@kept.items(), ranks_after)
  claim have_no_repeat(@kept.items())
  claim if @left_out is some(found) { @ahead_of(found.weight, found.item) == @size }

internal fn Shortlist.new(size: Room) -> Shortlist<T> { Shortlist { size } }

internal fn Shortlist.has_more(self) -> Bool { @left_out is not none }

// The least that the band's next match has to weigh to change the page, or none if it can't. A band
// is searched in ascending order, so a match that only ties with the last one kept ranks after it.
internal fn Shortlist.threshold(self, band: Band<T>) -> Int? {
  claim if result is some(least) { band.least <= least }
  claim every weight: Int {
    every item: T {
      if band.has(weight, item) and @is_ready_for(band, item) {
        (result is some(least) and weight >= least) or @is_beaten(weight, item)
      }
    }
  }

  if band.least > band.most { return none }
  if not @has_more() { return band.least }
  last = try @kept.peek()
  if last.weight >= band.most { none } else { max(band.least, last.weight + 1) }
}

// Whether the band's next match could change the page.
inline fn Shortlist.wants(self, band: Band<T>, weight: Int, item: T) -> Bool {
  claim if result { band.has(weight, item) }
  claim if band.has(weight, item) and @is_ready_for(band, item) {
    result or @is_beaten(weight, item)
  }

  least = @threshold(band) else return false
  least <= weight <= band.most and if band.after is some(start) { start < item } else { true }
}

internal fn Shortlist.offer(edit self, take found: Rank<T>) {
  proved require every own in @held() { own.weight != found.weight or own.item != found.item }
  spec offered = old found
  claim @size == old @size and @covers(offered.weight, offered.item)
  claim @kept.size == min(@size, old @kept.size + 1)
  claim (@left_out is not none) == (old @kept.size == @size)
  claim every own in @held() { identical(own, offered) or is_among(own, (old self).held()) }
  claim every weight: Int {
    every item: T {
      spec is_ahead = outranks(offered.weight, offered.item, weight, item)
      @ahead_of(weight, item) == min(@size, (old self).ahead_of(weight, item) + Int(is_ahead))
    }
  }

  claim every weight: Int {
    every item: T {
      if (old self).covers(weight, item) { @covers(weight, item) }
    }
  }

  prove every own in @kept.items() { is_among(own, @held()) }
  prove not @keeps(found.weight, found.item)
  @kept.push(found, ranks_after)
  spec all = @kept.items()
  proof one_more_match(all, old @kept.items(), offered)
  if @kept.size > @size {
    @left_out = @kept.pop(ranks_after)
    proof one_more_match(all, @kept.items(), all[0])
    proof others_are_ahead(@kept.items(), all[0])
  }
}

// Offers the band's next matches, which are in ascending order.
internal fn Shortlist.offer_all(edit self, band: Band<T>, take ranks: List<Rank<T>>) {
  proved require every rank in ranks { @is_ready_for(band, rank.item) }
  proved require every j in 0..ranks.size {
    every i in 0..j { ranks[i].item < ranks[j].item }
  }

  claim @has_been_offered(old self, band, old ranks)

  for done, rank in take ranks {
    invariant @has_been_offered(old self, band, (old ranks)[..done])

    if @wants(band, rank.weight, rank.item) { @offer(rank) }
  }
}

// A divided search whose parts can be ranked side by side. They're in ascending order.
internal trait Ranked: Divided {
  type Item: Ordered + Copy + Owned

  // The item's support, if it's in this part or a later one.
  spec support_from(self, part: Int, item: Self.Item) -> Support?

  pure best_in_part(self, part: Int, band: Band<Self.Item>, size: Room) -> Shortlist<Self.Item>
    proved require 0 <= part < @count()
    claim result.has_searched(
      Shortlist.new(size),
      band,
      item => @support_from(part, item),
      item => @support_from(part + 1, item),
    )
}

// Offers the band's matches in each part, on several cores. The parts go in rounds, so that each
// round leaps by what the earlier ones found.
internal fn Shortlist.gather<T, S: Ranked of T>(edit self, search: S, band: Band<T>) {
  proved require @is_ready(band, item => search.support_from(0, item))
  proved require every item: T { search.support_from(search.count(), item) is none }
  claim @has_searched(old self, band, item => search.support_from(0, item), _ => none)

  (parts, size) = (search.count(), @size)
  var done = 0
  while done < parts {
    decreases parts - done
    invariant 0 <= done <= parts
      and @has_searched(
        old self,
        band,
        item => search.support_from(0, item),
        item => search.support_from(done, item),
      )

    least = @threshold(band) else return
    round = next_round(search, done)
    found = parallel.filled_by(round, part => {
      search.best_in_part(done + part, Band { ..band, least }, size)
    })

    for part, other in take found {
      invariant @has_searched(
        old self,
        band,
        item => search.support_from(0, item),
        item => search.support_from(done + part, item),
      )
      invariant every item: T {
        if search.support_from(done + part, item) is some(own) and band.has(own.weight, item) {
          own.weight >= least or @covers(own.weight, item)
        }
      }

      spec (before, offered) = (self, other)
      @merge(other)
      proof {
        merging_searches(
          before,
          offered,
          self,
          band,
          least,
          item => search.support_from(done + part, item),
          item => search.support_from(done + part + 1, item),
        )
        searches_add_up(
          old self,
          before,
          self,
          band,
          item => search.support_from(0, item),
          item => search.support_from(done + part, item),
          item => search.support_from(done + part + 1, item),
        )
      }
    }

    done += round
  }
}

fn Shortlist.merge(edit self, take other: Shortlist<T>) {
  proved require other.size == @size
  proved require every found in other.held() {
    every own in @held() { own.weight != found.weight or own.item != found.item }
  }

  claim @is_merged(old self, old other)

  spec offers = other.held()
  for done, found in other.into_held() {
    invariant @size == old @size and @kept.size >= min(done, @size)
    invariant done <= @size or @left_out is not none
    invariant every own in @held() {
      is_among(own, (old self).held()) or is_among(own, offers[..done])
    }

    invariant every weight: Int {
      every item: T {
        @ahead_of(weight, item) >= min(@size, count_ahead(offers[..done], weight, item))
      }
    }

    invariant every weight: Int {
      every item: T {
        if (old self).covers(weight, item) or count_at(offers[..done], weight, item) > 0 {
          @covers(weight, item)
        }
      }
    }

    prove count_at(offers[..done], found.weight, found.item) == 0
    @offer(found)
  }
}

fn Shortlist.into_held(take self) -> List<Rank<T>> {
  claim identical(result, (old self).held()) and have_no_repeat(result)

  Shortlist { kept, left_out, .. } = take self
  var held = kept.into_list()
  if take left_out is some(found) { held.push(found) }
  held
}

// The items that are on the page.
internal fn Shortlist.items(self) -> SortedList<T> {
  claim every item: T { result.items.has(item) == @has_item(item) }

  SortedList.by_sorting(@kept.unordered().map(rank => rank.item))
}

// Makes the page, given the matches of its items.
internal fn Shortlist.page_of(self, take matches: List<Match<T>>) -> Page<T> {
  claim @is_shown_by(result, old matches)

  matches.sort_with((a, b) => a.weight > b.weight or (a.weight == b.weight and a.item < b.item))
  page_in_order(matches, @has_more())
}

fn ranks_after<T: Ordered + Copy + Owned>(a: Rank<T>, b: Rank<T>) -> Bool {
  a.weight < b.weight or (a.weight == b.weight and b.item < a.item)
}
