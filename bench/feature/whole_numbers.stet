// Times the search feature's load through the module for whole numbers.

import enough/ids { Clue, Search, SortedList, find, highest_threshold }
import ./load { Digest, Query }

fn clues_for(lists: [SortedList], query: Query) -> List<Clue> {
  var clues = query.optional.map(((rank, weight)) => Clue.optional(lists[rank], weight))
  for rank in query.required { clues.push(Clue.required(lists[rank], weight: 0)) }
  for rank in query.forbidden { clues.push(Clue.forbidden(lists[rank])) }
  clues
}

fn answer(lists: [SortedList], query: Query) -> Digest {
  clues = clues_for(lists, query)
  var digest = Digest {}, threshold = query.threshold
  if query.ask == :first_20 {
    for found in Search.new(clues, threshold) {
      digest.add(found.item, found.weight, found.supporters)
      if digest.matches == 20 { break }
    }

    return digest
  }

  if query.ask == :best_100 { threshold = highest_threshold(clues, 100) else return digest }
  for found in find(clues, threshold).in_order() {
    digest.add(found.item, found.weight, found.supporters)
  }

  digest
}

// What a feature has to fetch for its first page, if it doesn't ask for a page.
fn fetch_best(lists: [SortedList], query: Query) -> Size {
  clues = clues_for(lists, query)
  find(clues, highest_threshold(clues, load.page_size) else 1).size
}

fn main() {
  var lists = List<SortedList>(), picks = List<List<Int>>(), spent = 0s, size = 0
  for rank in 0..load.list_count {
    items = load.items_of(rank)
    size += items.size
    picks.push(load.picks_from(items))
    start = Clock.monotonic()
    lists.push(SortedList.of(items))
    spent += Clock.monotonic() - start
  }

  Console.print("making lists of {size.with_commas()} items: {spent.ms()} ms")
  load.time_pages(
    query => fetch_best(lists, query),
    (query, after) => ids.page(clues_for(lists, query), 1, load.page_size, after),
    query => ids.count(clues_for(lists, query), query.threshold),
  )

  load.time_pins(
    picks,
    (query, room, pins) => ids.page(clues_for(lists, query), 1, room, pins: pins),
  )
  load.time_queries(query => answer(lists, query))
}
