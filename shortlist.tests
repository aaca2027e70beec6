import ./ranking { Bookmark }

fn offer_each(edit shortlist: Shortlist<Int>, offers: [(Int, Int)]) {
  for (item, weight) in offers { shortlist.offer(Rank { item, weight }) }
}

fn page_for(shortlist: Shortlist<Int>) -> Page<Int> {
  shortlist.page_of(shortlist.kept.unordered().map(rank => {
    Match { item: rank.item, weight: rank.weight, supporters: [] }
  }))
}

test "a shortlist keeps the heaviest matches, and of a tie the smallest items" {
  var shortlist = Shortlist<Int>.new(3)
  offer_each(edit shortlist, [(4, 1), (9, 2), (3, 1), (7, 2), (5, 1)])
  expect shortlist.items().items == [3, 7, 9]
  page = page_for(shortlist)
  expect page.matches.map(found => found.item) == [7, 9, 3]
  expect page.next == Bookmark.of(1, 3)
}

test "a page that's full has no bookmark unless a match was left out" {
  var shortlist = Shortlist<Int>.new(2)
  offer_each(edit shortlist, [(1, 5), (2, 7)])
  expect page_for(shortlist).next is none
}

test "the threshold rises above the last match kept, once one has been left out" {
  var shortlist = Shortlist<Int>.new(2)
  band = Band<Int> { least: 1, most: 7 }
  offer_each(edit shortlist, [(1, 5), (2, 7)])
  expect shortlist.threshold(band) == 1
  offer_each(edit shortlist, [(3, 1)])
  expect shortlist.threshold(band) == 6
  offer_each(edit shortlist, [(4, 7)])
  expect shortlist.threshold(band) is none
}

test "a shortlist that has no room stops at the first match" {
  var shortlist = Shortlist<Int>.new(0)
  band = Band<Int> { least: 1, most: 7 }
  expect shortlist.threshold(band) == 1 and not shortlist.has_more()
  offer_each(edit shortlist, [(1, 5)])
  expect shortlist.threshold(band) is none and shortlist.has_more()
}
