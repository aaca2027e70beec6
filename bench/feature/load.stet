// A search feature's load, which is the same on every run. It has 2,000 lists of 20 million
// records, half of them even and half bunched, and 1,000 queries. Most ask for five eighths of the
// weight of eight lists, a tenth have only long lists, and a twentieth have 30 to 300.

import enough { Bookmark, Page, Wanted }
import random

const records = 20_000_000
pub const list_count = 2000

pub type Shape = mixed | long | many
pub type Ask = every_match | best_100 | first_20

// Lists are named by their ranks, from the longest at 0. A required list is only a filter.
pub data Query {
  shape: Shape,
  ask: Ask,
  optional: List<(Int, Size)>,
  required: List<Int>,
  forbidden: List<Int>,
  threshold: Int,
}

// The lengths fall from 8 million to about 240, and add up to about 60 million.
pub fn items_of(rank: Int) -> List<Int> {
  var rng = random.new(u64(rank)), items = List<Int>()
  size = 8_000_000.0 / (1.0 + F64(rank) / 5.2).pow(1.75)
  density = size / F64(records)
  if rank % 2 == 0 {
    sprinkle(edit items, edit rng, 0, records, density)
    return items
  }

  // A bunched list has one stretch somewhere in each of its slots.
  slots = 2 + rounded(size.sqrt() / 16.0)
  slot = records / slots
  bunched = (16.0 * density).clamp(0.01, 0.8)
  stretch = rounded(F64(slot) * density / bunched)
  for i in 0..slots {
    start = i * slot + rng.below(slot - stretch)
    sprinkle(edit items, edit rng, start, start + stretch, bunched)
  }

  items
}

// Adds each identifier in the range with this chance.
fn sprinkle(edit items: List<Int>, edit rng: random.Rng, start: Int, end: Int, chance: F64) {
  scale = 1.0 / (1.0 - chance).ln()
  var item = start - 1
  loop {
    item += 1 + rounded(((1.0 - rng.float()).ln() * scale).floor())
    if item >= end { return }
    items.push(item)
  }
}

pub fn queries() -> List<Query> {
  var rng = random.new(2027)
  List.filled_by(1000, i => query(edit rng, i))
}

fn query(edit rng: random.Rng, number: Int) -> Query {
  shape: Shape = match number % 20 {
    0 | 10 => :long
    5 => :many
    else => :mixed
  }

  ask: Ask = match (number + number / 20) % 10 {
    0..=5 => :every_match
    6..=8 => :best_100
    else => :first_20
  }

  var ranks = List<Int>()
  if shape == :long {
    longest = 4 + rng.below(16)
    for rank in longest..longest + 8 { ranks.push(rank) }
  } else {
    for _ in 0..if shape == :many { 30 + rng.below(271) } else { 8 } {
      _ = pick(edit rng, edit ranks)
    }
  }

  is_weighted = rng.below(3) == 0
  var optional = List<(Int, Size)>()
  for rank in ranks {
    optional.push((rank, if is_weighted { 1 + rng.below(10) } else { 1 }))
  }

  total = optional.sum(((_, weight)) => Int(weight))
  threshold = match shape {
    :many => total / 3
    :long if number % 20 == 0 => (2 * total).ceil_div(8)
    else => (5 * total).ceil_div(8)
  }

  filters = Int(rng.below(3) == 0)
  required = List.filled_by(filters, _ => pick(edit rng, edit ranks))
  forbidden = List.filled_by(filters * (1 + rng.below(2)), _ => pick(edit rng, edit ranks))
  Query { shape, ask, optional, required, forbidden, threshold }
}

// Picks a list that isn't taken yet, with a chance that's inversely proportional to its rank.
fn pick(edit rng: random.Rng, edit taken: List<Int>) -> Int {
  loop {
    rank = rounded(F64(list_count + 1).pow(rng.float()).floor()) - 1
    if not taken.has(rank) {
      taken.push(rank)
      return rank
    }
  }
}

fn rounded(number: F64) -> Int {
  number.round().to_int() else panic("the load's numbers are small")
}

// Stands for what a caller does with its matches: it reads every part of each one.
pub data Digest { matches: Int = 0, checksum: Int = 0 }

pub inline fn Digest.add(edit self, item: Int, weight: Int, supporters: [Int]) {
  var sum = item +% (weight <<% 32)
  for position in supporters { sum = sum *% 3 +% position }
  @matches += 1
  @checksum = @checksum *% 31 +% sum
}

// Runs all the queries, again and again for at least three seconds, and prints how long they took.
pub fn time_queries<E>(answer: fn(Query) -> Digest fails E) fails E {
  all = queries()
  start = Clock.monotonic()
  var spent = [[0s; 3]; 3], total = Digest {}, rounds = 0
  while Clock.monotonic() - start < 3s {
    total = Digest {}
    rounds += 1
    for asked in all {
      asked_at = Clock.monotonic()
      digest = answer(asked)
      spent[Int(asked.shape)][Int(asked.ask)] += Clock.monotonic() - asked_at
      total.matches += digest.matches
      total.checksum = total.checksum *% 31 +% digest.checksum
    }
  }

  Console.print("1,000 searches: {((Clock.monotonic() - start) / rounds).ms()} ms")
  for shape in Shape.all {
    times = Ask.all.map(ask => "{ask.name} {(spent[Int(shape)][Int(ask)] / rounds).ms()} ms")
    Console.print("  {shape.name}: {times.join(", ")}")
  }

  Console.print("{total.matches.with_commas()} matches, checksum {total.checksum}")
}

pub const page_size = 20

// Times each query's first page, beside fetching its best matches by a threshold. Then it times the
// second pages, and the counts.
pub fn time_pages<E>(
  fetch_best: fn(Query) -> Size fails E,
  page: fn(Query, Bookmark<Int>?) -> Page<Int> fails E,
  count: fn(Query) -> Size fails E,
) fails E {
  all = queries()
  fetched = timed("highest threshold, then its matches", () => all.map(asked => fetch_best(asked)))
  first = timed("first pages", () => all.map(asked => page(asked, none)))
  second = timed("second pages", () => List.filled_by(all.size, i => page(all[i], first[i].next)))
  counts = timed("counts", () => all.map(asked => count(asked)))

  digest = digest_of(first + second)
  Console.print("{fetched.sum(size => Int(size)).with_commas()} fetched by a threshold")
  Console.print("{digest.matches.with_commas()} on pages, checksum {digest.checksum}")
  Console.print("{counts.sum(size => Int(size)).with_commas()} counted")
}

const pin_count = 36

// Some items from all over a list, for its queries to pin.
pub fn picks_from(items: [Int]) -> List<Int> {
  List.filled_by(pin_count, i => items[items.size * i / pin_count])
}

// Times each query's first page again, with three dozen pins from its optional lists. The page has
// room for those too, so that it still has to search for at least as many others.
pub fn time_pins<E>(picks: [List<Int>], page: fn(Query, Wanted, [Int]) -> Page<Int> fails E)
    fails E {
  all = queries()
  pages = timed("first pages with {pin_count} pins", () => all.map(asked => {
    pins = List.filled_by(pin_count, i => picks[asked.optional[i % asked.optional.size].0][i])
    page(asked, page_size + pin_count, pins.reversed())
  }))

  digest = digest_of(pages)
  Console.print("{digest.matches.with_commas()} on pages with pins, checksum {digest.checksum}")
}

fn digest_of(pages: [Page<Int>]) -> Digest {
  var digest = Digest {}
  for shown in pages {
    for found in shown.matches { digest.add(found.item, found.weight, found.supporters) }
  }

  digest
}

fn timed<R: Owned, E>(name: Str, work: fn() -> R fails E) -> R fails E {
  start = Clock.monotonic()
  answer = work()
  Console.print("{name}: {(Clock.monotonic() - start).ms()} ms")
  answer
}
