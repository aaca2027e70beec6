// A search feature: which birds fit at least five of the eight things that a walker noticed?

import enough { Clue, Match, SortedList }

// A bird's identifier is its position here.
const birds: List<Text> = [
  "blackbird", "blue tit", "chaffinch", "goldfinch", "great tit", "robin", "siskin", "wren",
]

// A feature, and the birds that have it. A program builds these once and searches them many times.
data Feature { name: Text, birds: SortedList<Int> }

fn print_matches(matches: [Match<Int>], features: [Feature]) {
  for found in matches {
    // A supporter is a position among the clues. This program puts the features first.
    names = found.supporters.filter_map(position => features.get(position)?.name)
    Console.print("  {birds[found.item]} ({found.weight}): {names.join(", ")}")
  }
}

fn main() {
  features = [
    Feature { name: "small", birds: SortedList.of([1, 2, 3, 4, 5, 6, 7]) },
    Feature { name: "yellow", birds: SortedList.of([1, 3, 4, 6]) },
    Feature { name: "black cap", birds: SortedList.of([0, 3, 4, 6]) },
    Feature { name: "white cheeks", birds: SortedList.of([1, 3, 4]) },
    Feature { name: "wing bar", birds: SortedList.of([1, 2, 3, 4, 6]) },
    Feature { name: "at a feeder", birds: SortedList.of([1, 3, 4, 5, 6]) },
    Feature { name: "upside down", birds: SortedList.of([1, 6]) },
    Feature { name: "on the ground", birds: SortedList.of([0, 2, 4, 5, 7]) },
  ]

  var clues = features.map(feature => Clue.optional(feature.birds))
  Console.print("At least five of the eight clues:")
  print_matches(enough.find(clues, 5), features)

  in_this_area = SortedList.of([0, 1, 2, 3, 4, 5, 7])
  red_face = SortedList.of([3, 5])
  clues.push(Clue.required(in_this_area, weight: 0))
  clues.push(Clue.forbidden(red_face))

  best = enough.page(clues, threshold: 1, size: 3)
  Console.print(
    "The best three of the {enough.count(clues, 1)} that live here and have no red face:"
  )
  print_matches(best.matches, features)
}
