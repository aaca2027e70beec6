// Finds the matches in a window, which is what each list has between two items.
//
// The short lists' items are merged into candidates. Each longer list is then galloped through,
// to verify the candidates that still have a chance. Taking one list at a time, for many
// candidates, leaves the processor few branches to guess.

part proofs/window

import ./clues { Weight, is_searchable, support_in }
import ./counting { has_support, reaches }
import ./gallop { count_below }
import ./podium { Podium }
import ./ranking { Rank, are_ranks }
import ./results { Match }
import ./sizes { total_size }
import ./sorted_list { is_ascending }
import ./support {
  alike_in_any_order, are_alike, are_supporters, count_held, meets, mentions, same_support,
  weight_held,
}
import ./terms { Term, Terms, cost, weight_of }
import ./yields { yield_is_the_same_among, yield_of }

// Whether these are the items that reach the threshold, in ascending order, with their support.
internal spec fn are_matches<T: Ordered + Copy + Owned>(
  matches: [Match<T>],
  terms: Terms<[T]>,
  threshold: Int,
) -> Bool {
  are_some_matches(matches, terms, threshold) and every item: T {
    if reaches(support_in(terms, item), threshold) {
      any found in matches { found.item == item }
    }
  }
}

internal spec fn are_some_matches<T: Ordered + Copy + Owned>(
  matches: [Match<T>],
  terms: Terms<[T]>,
  threshold: Int,
) -> Bool {
  (every j in 0..matches.size {
    every i in 0..j { matches[i].item < matches[j].item }
  })
    and every found in matches {
      found.weight >= threshold
        and has_support(support_in(terms, found.item), found.weight, found.supporters)
    }
}

// An item, and the index of the list that it came from.
type Entry<T: Owned> { item: T, source: Int }

// `entry` is the first of the entries that have this candidate's item. `weight` is that of the
// optional lists that it's been found in so far.
type Candidate { entry: Int, weight: Int }

pub type Window<T: Ordered + Copy + Owned> {
  pub readonly terms: Terms<[T]>,
  pub readonly threshold: Int,
  // How many of the optional lists the entries came from. It's 0 if they're a required list's.
  leaders: Size = 0,
  entries: List<Entry<T>> = [],
  candidates: List<Candidate> = [],
}

// Finds the items that qualify. Lists that are longer than `depth` are the last choice to lead,
// however much they weigh.
internal fn Window.search(take terms: Terms<[T]>, threshold: Int, depth: Size) -> Window<T> {
  proved require is_searchable(terms)
  claim result.is_searched() and result.threshold == threshold
  claim every item: T { support_in(result.terms, item) == support_in(terms, item) }

  spec given = terms
  terms.optional.retain(term => not term.list.is_empty())
  spec kept = terms.optional
  terms.optional.sort_by(term => (term.list.size > depth, cost(term.list.size, term.weight)))

  need = terms.need(threshold)
  var window = Window { terms, threshold }
  if window.terms.lead(need, list => list.size) is some(lead) {
    match lead {
      :required(index) => window.propose_required(index)
      :first_optional(count) => window.propose_optional(count, need)
    }

    window.verify(need)
  }

  prove every item: T { support_in(window.terms, item) == support_in(given, item) } by {
    empty_lists_give_nothing(given.optional, item)
    alike_in_any_order(window.terms.optional, kept, list => list.has(item))
    same_support(window.terms, list => list.has(item), given, list => list.has(item))
  }

  window
}

// Whether the candidates are exactly the items that reach the threshold.
pub spec fn Window.is_searched(self) -> Bool {
  @is_verified(max(@threshold - @terms.required.sum(term => term.weight), 0))
}

// How many items were read one by one, and not leapt over.
pub fn Window.items_read(self) -> Size { @entries.size }

internal fn Window.match_count(self) -> Size {
  proved require @is_searched()
  claim result == yield_of(@terms, @threshold)

  proof candidates_give_yield(self, @terms.required.sum(term => term.weight), @threshold)
  @candidates.size
}

internal fn Window.offer_weights(self, edit podium: Podium) {
  proved require @is_searched()
  claim podium.wanted == old podium.wanted and podium.floor == old podium.floor
  claim every threshold: Weight { podium.count(threshold) >= (old podium).count(threshold) }
  claim every threshold: Weight {
    if threshold >= @threshold {
      podium.count(threshold) == (old podium).count_after(threshold, yield_of(@terms, threshold))
    }
  }

  given = @terms.required_weight()
  for done, candidate in @candidates {
    invariant every threshold: Weight {
      podium.count(threshold) == (old podium).count_after(
        threshold,
        @candidates[..done].count(other => given + other.weight >= threshold),
      )
    }

    podium.offer(given + candidate.weight)
  }

  prove every threshold: Weight {
    if threshold >= @threshold {
      yield_of(@terms, threshold) == @candidates.count(other => given + other.weight >= threshold)
    }
  } by {
    candidates_give_yield(self, given, threshold)
  }
}

internal fn Window.ranks(self) -> List<Rank<T>> {
  proved require @is_searched()
  claim are_ranks(result, item => support_in(@terms, item), @threshold)

  given = @terms.required_weight()
  @candidates.map(candidate => {
    Rank { item: @entries[candidate.entry].item, weight: given + candidate.weight }
  })
}

// One in a chain of the lists that have a candidate.
type Link { position: Int, previous: Int }

const no_link = -1

internal fn Window.add_matches(self, edit matches: List<Match<T>>) {
  proved require @is_searched()
  claim matches.size >= old matches.size and matches[..old matches.size] == old matches
  claim are_matches(matches[old matches.size..], @terms, @threshold)

  if @candidates.is_empty() { return }

  (links, last_links) = @link_followers()
  given = @terms.required_weight()
  var positions = List.filled(@terms.optional.size + @terms.required.size, 0)
  for i, candidate in @candidates {
    invariant matches.size == old matches.size + i and matches[..old matches.size] == old matches

    item = @entries[candidate.entry].item
    count = @list_supporters(candidate, links, last_links[i], edit positions)

    weight = given + candidate.weight
    matches.push(Match { item, weight, supporters: positions[..count].list() })
  }

  proof candidates_give_matches(self, matches[old matches.size..])
}

// Chains together the followers that have each candidate, and returns each chain's last link too.
// Few candidates usually get this far, so asking again costs less than keeping every answer.
inline fn Window.link_followers(self) -> (List<Link>, List<Int>) {
  proved require @is_sound()
  claim are_linked(result.0, result.1) and result.1.size == @candidates.size
  claim every i, candidate in @candidates {
    is_chain_for(
      chain(result.0, result.1[i]),
      @terms.optional[@leaders..],
      @entries[candidate.entry].item,
    )
  }

  var links = List<Link>(), last_links = List.filled(@candidates.size, no_link)
  followers = @terms.optional[@leaders..]
  for done, term in followers {
    invariant are_linked(links, last_links) and last_links.size == @candidates.size
    invariant every i, candidate in @candidates {
      is_chain_for(chain(links, last_links[i]), followers[..done], @entries[candidate.entry].item)
    }

    add_links(edit links, edit last_links, @held_by(term.list), term.position)
  }

  (links, last_links)
}

inline fn add_links(edit links: List<Link>, edit last_links: [Int], indexes: [Int], position: Int) {
  proved require are_linked(links, last_links) and is_ascending(indexes)
  proved require every i in indexes { 0 <= i < last_links.size }
  claim are_linked(links, last_links)
  claim every i, last in last_links {
    chain(links, last)
      == (if indexes.has(i) { [position] } else { [] }) + chain(old links, (old last_links)[i])
  }

  for done, index in indexes {
    invariant are_linked(links, last_links)
    invariant every i, last in last_links {
      chain(links, last)
        == (if indexes[..done].has(i) { [position] } else { [] })
          + chain(old links, (old last_links)[i])
    }

    links.push(Link { position, previous: last_links[index] })
    last_links[index] = links.size - 1
  }
}

// Puts a candidate's supporters at the front of `positions`, and returns how many there are.
inline fn Window.list_supporters(
  self,
  candidate: Candidate,
  links: [Link],
  last_link: Int,
  edit positions: [Int],
) -> Size {
  proved require @is_sound() and @candidates.has(candidate) and are_linked(links, [last_link])
  proved require positions.size == @terms.optional.size + @terms.required.size
  spec own = @entries[candidate.entry].item
  proved require is_chain_for(chain(links, last_link), @terms.optional[@leaders..], own)
  proved require every term in @terms.required { term.list.has(own) }
  claim result <= positions.size and are_supporters_in(positions[..result], @terms, own)

  spec leaders = @terms.optional[..@leaders]
  item = @entries[candidate.entry].item
  run = @entries[candidate.entry..].first_items(@leaders)
  var count = 0
  while count < run.size and run[count].item == item {
    invariant 0 <= count <= run.size and count <= positions.size
    invariant every entry in run[..count] { entry.item == item }
    invariant every position: Int {
      positions[..count].count_of(position)
        == run[..count].count(entry => is_from(leaders, entry, item, position))
    }

    positions[count] = @terms.optional[run[count].source].position
    count += 1
  }

  proof if @leaders > 0 {
    run_has_every_leader(@entries, leaders, candidate.entry, count)
  }

  spec led = positions[..count]
  prove every position: Int {
    led.count_of(position) == mentions_in(leaders, item, position)
  }

  var link = last_link
  while link != no_link {
    decreases link + 1
    invariant no_link <= link < links.size
      and 0 <= count
      and count + chain(links, link).size <= @terms.optional.size
    invariant positions[..count] + chain(links, link) == led + chain(links, last_link)

    positions[count] = links[link].position
    count += 1
    link = links[link].previous
  }

  prove every position: Int {
    positions[..count].count_of(position) == mentions_in(@terms.optional, item, position)
  } by {
    prove @terms.optional == leaders + @terms.optional[@leaders..]
  }

  for done, term in @terms.required {
    invariant 0 <= count <= @terms.optional.size + done and every position: Int {
      positions[..count].count_of(position)
        == mentions_in(@terms.optional, item, position)
          + mentions_in(@terms.required[..done], item, position)
    }

    positions[count] = term.position
    count += 1
  }

  positions[..count].sort()
  count
}

fn Window.propose_required(edit self, index: Size) {
  proved require is_searchable(@terms) and @leaders == 0 and index < @terms.required.size
  claim @is_sound() and @is_weighed(0) and @covers(0) and @leaders == 0
  claim is_permutation(@terms.required, old @terms.required)
  claim @terms.optional == old @terms.optional and @terms.forbidden == old @terms.forbidden

  @terms.required.swap(0, index)
  @entries = @terms.required[0].list.map(item => Entry { item, source: 0 })
  @candidates = List.filled_by(@entries.size, entry => Candidate { entry, weight: 0 })
}

fn Window.propose_optional(edit self, count: Size, need: Weight) {
  proved require is_searchable(@terms) and count <= @terms.optional.size
  proved require @terms.optional[count..].sum(term => term.weight) < need
    or (count == @terms.optional.size and @terms.required.is_empty())
  claim @is_sound() and @is_weighed(count) and @covers(need) and @leaders == count

  leaders = @terms.optional[..count]
  entries = merge(leaders)
  least = need - weight_of(@terms.optional[count..])
  candidates = weigh_runs(entries, leaders, least)
  prove every item: T {
    if meets_in(@terms, item, need) {
      weight_in(leaders, item) >= least and entries.count(entry => entry.item == item) > 0
    }
  } by {
    prove weight_in(@terms.optional, item)
      == weight_in(leaders, item) + weight_in(@terms.optional[count..], item)
    prove count_held(leaders, list => list.has(item)) > 0
  }

  (@leaders, @entries, @candidates) = (count, entries, candidates)
}

inline fn merge<T: Ordered + Copy + Owned>(leaders: [Term<[T]>]) -> List<Entry<T>> {
  proved require every term in leaders { is_ascending(term.list) }
  claim are_merged(result, leaders)

  var entries = List<Entry<T>>()
  entries.reserve(total_size(leaders, term => term.list.size))
  for source, term in leaders {
    invariant if source <= 1 { entries.sorted((a, b) => a.item < b.item) }

    spec before = entries
    for done, item in term.list {
      invariant entries == before + entries_for(term.list[..done], source)

      entries.push(Entry { item, source })
    }

    proof collect_one_more(before, leaders, source)
  }

  spec unsorted = entries
  if leaders.size > 1 { entries.sort_with((a, b) => a.item < b.item) }
  proof collected_in_any_order(entries, unsorted, leaders)
  entries
}

// Each run of equal items becomes one candidate, if it weighs at least `least`.
inline fn weigh_runs<T: Ordered + Copy + Owned>(
  entries: [Entry<T>],
  leaders: [Term<[T]>],
  least: Int,
) -> List<Candidate> {
  proved require are_merged(entries, leaders)
    and leaders.sum(term => term.weight) <= Int.max_value()
  claim are_runs(result, entries, leaders, least, entries.size)

  var candidates = List.filled(entries.size, Candidate { entry: 0, weight: 0 })
  var kept = 0, first = 0, weight = 0
  for i, entry in entries {
    invariant 0 <= kept <= first <= i and candidates.size == entries.size
    invariant are_runs(candidates[..kept], entries, leaders, least, first)
    invariant if i == entries.size {
      first == i
    } else {
      entries[first].item == entries[i].item
        and (first == 0 or entries[first - 1].item < entries[first].item)
        and weight == entries[..i].sum(other => entry_weight(leaders, other, entries[i].item))
    }

    prove entries[..i + 1].sum(other => entry_weight(leaders, other, entry.item))
      <= entries.sum(other => entry_weight(leaders, other, entry.item))
    weight += leaders[entry.source].weight
    spec before = candidates[..kept]
    candidates[kept] = Candidate { entry: first, weight }
    goes_on = i + 1 < entries.size and entries[i + 1].item == entry.item
    prove candidates[..kept] == before and candidates[..kept + 1] == before + [candidates[kept]]
    proof if not goes_on {
      end_run(before, entries, leaders, least, Candidate { entry: first, weight }, i + 1)
    }

    kept += Int((not goes_on) & (weight >= least))
    first += (i + 1 - first) & -Int(not goes_on)
    weight &= -Int(goes_on)
  }

  candidates.truncate(kept)
  candidates
}

fn Window.verify(edit self, need: Weight) {
  proved require @is_sound() and @is_weighed(@leaders) and @covers(need)
  claim @is_verified(need)

  @ask_followers(need)
  @ask_required(proof_only(need))
  @ask_forbidden(need)
}

inline fn Window.ask_followers(edit self, need: Weight) {
  proved require @is_sound() and @is_weighed(@leaders) and @covers(need)
  claim @is_sound() and @is_weighed(@terms.optional.size) and @covers(need)

  followers = @terms.optional[@leaders..]
  var least = need - weight_of(followers)
  for done, term in followers {
    invariant are_lined_up(@entries, @candidates) and @is_weighed(@leaders + done) and @covers(need)
    invariant least == need - followers[done..].sum(other => other.weight)

    if @candidates.is_empty() { return }
    spec asked = @leaders + done + 1
    prove @terms.optional[..asked - 1].sum(other => other.weight) + term.weight
      <= @terms.optional.sum(other => other.weight)
    add_weight(edit @candidates, @held_by(term.list), term.weight)
    prove every item: T {
      weight_in(@terms.optional[..asked], item)
        == weight_in(@terms.optional[..asked - 1], item)
          + if term.list.has(item) { term.weight } else { 0 }
    }

    prove are_lined_up(@entries, @candidates) and @is_weighed(asked) and @covers(need)
    least += term.weight
    prove every item: T {
      weight_in(@terms.optional, item) <= weight_in(@terms.optional[..asked], item) + need - least
    } by {
      prove weight_in(@terms.optional, item)
        == weight_in(@terms.optional[..asked], item) + weight_in(followers[done + 1..], item)
    }

    if not @dwarfs(term.list) { drop_lighter(edit @candidates, least) }
  }
}

inline fn add_weight(edit candidates: [Candidate], indexes: [Int], weight: Weight) {
  proved require every candidate in candidates { candidate.weight + weight <= Int.max_value() }
  proved require is_ascending(indexes) and every i in indexes { 0 <= i < candidates.size }
  claim every i, candidate in candidates {
    candidate.entry == (old candidates)[i].entry
      and candidate.weight == (old candidates)[i].weight + if indexes.has(i) { weight } else { 0 }
  }

  for index in indexes { candidates[index].weight += weight }
}

inline fn Window.ask_required(edit self, need: ProofOnly<Weight>) {
  proved require @is_sound() and @is_weighed(@terms.optional.size) and @covers(need)
  claim @is_sound() and @is_weighed(@terms.optional.size) and @covers(need)
  claim @are_in(@terms.required)

  // If a required list leads, it's the first.
  for i, term in @terms.required {
    if i > 0 or @leaders > 0 { @candidates = @candidates_in(term.list) }
  }
}

inline fn Window.candidates_in(self, list: [T]) -> List<Candidate> {
  proved require is_ascending(list) and are_lined_up(@entries, @candidates)
  claim are_lined_up(@entries, result)
  claim every candidate in result {
    @candidates.has(candidate) and list.has(@entries[candidate.entry].item)
  }

  claim every candidate in @candidates {
    if list.has(@entries[candidate.entry].item) { result.has(candidate) }
  }

  @held_by(list).map(index => @candidates[index])
}

inline fn Window.ask_forbidden(edit self, need: Weight) {
  proved require @is_sound() and @is_weighed(@terms.optional.size) and @covers(need)
  proved require @are_in(@terms.required)
  claim @is_verified(need)

  // No need is less than 0.
  for done, term in @terms.forbidden {
    invariant @candidates.size == old @candidates.size and every i, candidate in @candidates {
      candidate.entry == (old @candidates)[i].entry
        and candidate.weight
          == if any other in @terms.forbidden[..done] {
            other.list.has(@entries[candidate.entry].item)
          } {
            -1
          } else {
            (old @candidates)[i].weight
          }
    }

    rule_out(edit @candidates, @held_by(term.list))
  }

  prove are_lined_up(@entries, @candidates)
  prove every item: T {
    if meets_in(@terms, item, need) {
      any candidate in @candidates {
        @entries[candidate.entry].item == item and candidate.weight >= need
      }
    }
  }

  prove every entry in @entries {
    @terms.required.size > 0 or any term in @terms.optional { term.list.has(entry.item) }
  } by {
    if @leaders > 0 {
      prove count_held(@terms.optional[..@leaders], list => list.has(entry.item)) > 0
    }
  }

  drop_lighter(edit @candidates, need)
}

inline fn rule_out(edit candidates: [Candidate], indexes: [Int]) {
  claim every i, candidate in candidates {
    candidate.entry == (old candidates)[i].entry
      and candidate.weight == if indexes.has(i) { -1 } else { (old candidates)[i].weight }
  }

  for index in indexes { candidates[index].weight = -1 }
}

// Unlike `retain`, this has no branch.
fn drop_lighter(edit candidates: List<Candidate>, least: Int) {
  claim candidates == (old candidates).filter(candidate => candidate.weight >= least)

  var kept = 0
  for i in 0..candidates.size {
    invariant candidates[i..] == (old candidates)[i..]
    invariant candidates[..kept]
      == (old candidates)[..i].filter(candidate => candidate.weight >= least)

    candidate = candidates[i]
    candidates[kept] = candidate
    kept += Int(candidate.weight >= least)
  }

  candidates.truncate(kept)
}

// Whether the list is too short to be worth a pass over all the candidates.
fn Window.dwarfs(self, list: [T]) -> Bool { list.size <= @candidates.size / 8 }

const group_size = 64

// A candidate's item, and the last place in a list that's known not to be past it.
type Probe<T: Owned> { item: read T, place: Int }

// Returns the indexes of the candidates that the list has, in order.
fn Window.held_by(self, list: [T]) -> List<Int> {
  proved require is_ascending(list) and are_lined_up(@entries, @candidates)
  claim @are_held(result, list, @candidates.size)

  if @dwarfs(list) { @look_up_items(list) } else { @gallop_through(list) }
}

fn Window.look_up_items(self, list: [T]) -> List<Int> {
  proved require is_ascending(list) and are_lined_up(@entries, @candidates)
  claim @are_held(result, list, @candidates.size)

  var held = List<Int>()
  for done, item in list {
    invariant every i in held {
      done > 0 and @entries[@candidates[i].entry].item <= list[done - 1]
    }

    index = @candidates_below(item)
    if index < @candidates.size and @entries[@candidates[index].entry].item == item {
      held.push(index)
    }
  }

  held
}

inline fn Window.candidates_below(self, item: T) -> Size {
  proved require are_lined_up(@entries, @candidates)
  claim result <= @candidates.size and every i, candidate in @candidates {
    (i < result) == (@entries[candidate.entry].item < item)
  }

  var low: Size = 0, size = @candidates.size
  while size > 0 {
    decreases size
    invariant size >= 0 and low + size <= @candidates.size and every i, candidate in @candidates {
      low <= i < low + size or (i < low) == (@entries[candidate.entry].item < item)
    }

    half = size / 2
    low += (size - half) & -Int(@entries[@candidates[low + half].entry].item < item)
    size = half
  }

  low
}

// Gallops to the last of each group of candidates, and bisects the stretch that it leapt for the
// others.
fn Window.gallop_through(self, list: [T]) -> List<Int> {
  proved require is_ascending(list) and are_lined_up(@entries, @candidates)
  claim @are_held(result, list, @candidates.size)

  var held = List.filled(@candidates.size, 0), count = 0, probes = List<Probe<T>>(), rest = list
  probes.reserve(min(group_size, @candidates.size))
  var start = 0
  while start < @candidates.size and not rest.is_empty() {
    decreases @candidates.size - start
    invariant 0 <= count <= start <= @candidates.size == held.size
    invariant every i in start..@candidates.size {
      rest.has(@entries[@candidates[i].entry].item) == list.has(@entries[@candidates[i].entry].item)
    }

    probes.clear()
    for done, candidate in @candidates[start..].first_items(group_size) {
      invariant probes.size == done and every i, probe in probes {
        probe.place == 0 and probe.item == @entries[@candidates[start + i].entry].item
      }

      probes.push(Probe { item: @entries[candidate.entry].item, place: 0 })
    }

    // The gallop to the window's end has already bounded the last group.
    is_last = start + probes.size == @candidates.size
    leap = if is_last { rest.size } else { count_below(rest, probes[probes.size - 1].item) }
    stretch = rest.first_items(leap + 1)
    rest = rest[leap..]

    bisect(stretch, edit probes)
    for i, probe in probes {
      invariant @are_held(held[..count], list, start + i)

      held[count] = start + i
      count += Int(stretch[probe.place] == probe.item)
    }

    start += probes.size
  }

  held.truncate(count)
  held
}

// Moves each probe to its item, if the stretch has that. They go in step, so that their cache
// misses overlap.
inline fn bisect<T: Ordered + Owned>(stretch: [T], edit probes: [Probe<T>]) {
  proved require stretch.size > 0 and is_ascending(stretch)
  proved require every probe in probes { probe.place == 0 }
  claim every i, probe in probes {
    probe.item == (old probes)[i].item
      and 0 <= probe.place < stretch.size
      and (stretch[probe.place] == probe.item) == stretch.has(probe.item)
  }

  var size = stretch.size
  while size > 1 {
    invariant size >= 1 and every i, probe in probes {
      probe.item == (old probes)[i].item and is_within(stretch, probe, size)
    }

    half = size / 2
    for edit probe in probes {
      probe.place += half & -Int(stretch[probe.place + half] <= probe.item)
    }

    size -= half
  }
}
