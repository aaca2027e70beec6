// Finds the matches in a window, which is what each list has between two items.
//
// The short lists' items are merged into candidates. Each longer list is then galloped through,
// to verify the candidates that still have a chance. Taking one list at a time, for many
// candidates, leaves the processor few branches to guess.

import ./clues { Weight }
import ./gallop { count_below }
import ./terms { Terms, cost, weight_of }

// An item that qualifies. Its supporters are the positions, in ascending order, of all the clues
// that have it, and its weight is the sum of theirs.
pub data Match<T: Owned> { item: T, weight: Weight, supporters: List<Int> }

// An item, and the index of the list that it came from.
type Entry<T: Owned> { item: T, source: Int }

// `entry` is the first of the entries that have this candidate's item. `weight` is that of the
// optional lists that it's been found in so far.
type Candidate { entry: Int, weight: Int }

pub type Window<T: Ordered + Copy + Owned> {
  terms: Terms<[T]>,
  // How many of the optional lists the entries came from. It's 0 if they're a required list's.
  leaders: Size = 0,
  entries: List<Entry<T>> = [],
  candidates: List<Candidate> = [],
}

// Finds the items that qualify, given how much weight they need from the optional lists. Lists
// that are longer than `depth` are the last choice to lead, however much they weigh.
pub fn Window.search(take terms: Terms<[T]>, need: Weight, depth: Size) -> Window<T> {
  terms.optional.retain(term => not term.list.is_empty())
  terms.optional.sort_by(term => (term.list.size > depth, cost(term.list.size, term.weight)))

  var window = Window { terms }
  lead = window.terms.lead(need, list => list.size) else return window
  match lead {
    :required(index) => window.propose_required(index)
    :first_optional(count) => window.propose_optional(count, need)
  }

  window.verify(need)
  window
}

// How many items were read one by one, and not leapt over.
pub fn Window.items_read(self) -> Size { @entries.size }

pub fn Window.each_weight(self, visit: fn(Weight)) {
  given = @terms.required_weight()
  for candidate in @candidates { visit(given + candidate.weight) }
}

// One in a chain of the lists that have a candidate.
type Link { position: Int, previous: Int }

const no_link = -1

pub fn Window.add_matches(self, edit matches: List<Match<T>>) {
  if @candidates.is_empty() { return }

  // Few candidates usually get this far, so asking again costs less than keeping every answer.
  var links = List<Link>(), last_links = List.filled(@candidates.size, no_link)
  for term in @terms.optional[@leaders..] {
    for i in @held_by(term.list) {
      links.push(Link { position: term.position, previous: last_links[i] })
      last_links[i] = links.size - 1
    }
  }

  given = @terms.required_weight()
  var positions = List.filled(@terms.optional.size + @terms.required.size, 0)
  for i, candidate in @candidates {
    item = @entries[candidate.entry].item
    var count = 0
    for entry in @entries[candidate.entry..].first_items(@leaders) {
      if entry.item != item { break }
      positions[count] = @terms.optional[entry.source].position
      count += 1
    }

    var link = last_links[i]
    while link != no_link {
      positions[count] = links[link].position
      count += 1
      link = links[link].previous
    }

    for term in @terms.required {
      positions[count] = term.position
      count += 1
    }

    positions[..count].sort()
    weight = given + candidate.weight
    matches.push(Match { item, weight, supporters: positions[..count].list() })
  }
}

fn Window.propose_required(edit self, index: Size) {
  @terms.required.swap(0, index)
  @entries = @terms.required[0].list.map(item => Entry { item, source: 0 })
  @candidates = List.filled_by(@entries.size, entry => Candidate { entry, weight: 0 })
}

fn Window.propose_optional(edit self, count: Size, need: Weight) {
  leaders = @terms.optional[..count]
  var entries = List<Entry<T>>()
  entries.reserve(leaders.sum(term => term.list.size))
  for source, term in leaders {
    for item in term.list { entries.push(Entry { item, source }) }
  }

  if count > 1 { entries.sort_with((a, b) => a.item < b.item) }

  // Each run of equal items becomes one candidate, if the other lists could make up its weight.
  least = need - weight_of(@terms.optional[count..])
  var candidates = List.filled(entries.size, Candidate { entry: 0, weight: 0 })
  var kept = 0, first = 0, weight = 0
  for i, entry in entries {
    weight += leaders[entry.source].weight
    candidates[kept] = Candidate { entry: first, weight }
    goes_on = i + 1 < entries.size and entries[i + 1].item == entry.item
    kept += Int((not goes_on) & (weight >= least))
    first += (i + 1 - first) & -Int(not goes_on)
    weight &= -Int(goes_on)
  }

  candidates.truncate(kept)
  (@leaders, @entries, @candidates) = (count, entries, candidates)
}

fn Window.verify(edit self, need: Weight) {
  followers = @terms.optional[@leaders..]
  var least = need - weight_of(followers)
  for term in followers {
    if @candidates.is_empty() { return }
    for i in @held_by(term.list) { @candidates[i].weight += term.weight }
    least += term.weight
    if not @dwarfs(term.list) { drop_lighter(edit @candidates, least) }
  }

  // If a required list leads, it's the first.
  for i, term in @terms.required {
    if i > 0 or @leaders > 0 {
      @candidates = @held_by(term.list).map(held => @candidates[held])
    }
  }

  // No need is less than 0.
  for term in @terms.forbidden {
    for i in @held_by(term.list) { @candidates[i].weight = -1 }
  }

  drop_lighter(edit @candidates, need)
}

// Unlike `retain`, this has no branch.
fn drop_lighter(edit candidates: List<Candidate>, least: Int) {
  var kept = 0
  for i in 0..candidates.size {
    candidate = candidates[i]
    candidates[kept] = candidate
    kept += Int(candidate.weight >= least)
  }

  candidates.truncate(kept)
}

// Whether the list is too short to be worth a pass over all the candidates.
fn Window.dwarfs(self, list: [T]) -> Bool { list.size <= @candidates.size / 8 }

const group_size = 64

// A candidate's item, and the last place in a list that's known not to be past it.
type Probe<T: Owned> { item: read T, place: Int }

// Returns the indexes of the candidates that the list has, in order.
fn Window.held_by(self, list: [T]) -> List<Int> {
  if @dwarfs(list) { @look_up_items(list) } else { @gallop_through(list) }
}

fn Window.look_up_items(self, list: [T]) -> List<Int> {
  list.filter_map(item => {
    index = @candidates.partition_point(candidate => @entries[candidate.entry].item < item)
    if @entries[(try @candidates.get(index)).entry].item == item { index } else { none }
  })
}

// Gallops to the last of each group of candidates, and bisects the stretch that it leapt for the
// others. They go in step, so that their cache misses overlap.
fn Window.gallop_through(self, list: [T]) -> List<Int> {
  var held = List.filled(@candidates.size, 0), count = 0, probes = List<Probe<T>>(), rest = list
  probes.reserve(min(group_size, @candidates.size))
  for start in 0..@candidates.size by group_size {
    if rest.is_empty() { break }
    probes.clear()
    for candidate in @candidates[start..].first_items(group_size) {
      probes.push(Probe { item: @entries[candidate.entry].item, place: 0 })
    }

    // The gallop to the window's end has already bounded the last group.
    is_last = start + probes.size == @candidates.size
    leap = if is_last { rest.size } else { count_below(rest, probes[probes.size - 1].item) }
    stretch = rest.first_items(leap + 1)
    rest = rest[leap..]

    var size = stretch.size
    while size > 1 {
      half = size / 2
      for edit probe in probes {
        probe.place += half & -Int(stretch[probe.place + half] <= probe.item)
      }

      size -= half
    }

    for i, probe in probes {
      held[count] = start + i
      count += Int(stretch[probe.place] == probe.item)
    }
  }

  held.truncate(count)
  held
}
