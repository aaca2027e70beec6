// What the worked examples of pages and pins share.

import enough { Page }
import ../test/helpers/plain { PlainClue }

pub fn optional(take items: List<Int>, weight: Int = 1) -> PlainClue {
  PlainClue { items, role: :optional, weight }
}

pub fn required(take items: List<Int>, weight: Int = 1) -> PlainClue {
  PlainClue { items, role: :required, weight }
}

pub fn forbidden(take items: List<Int>) -> PlainClue {
  PlainClue { items, role: :forbidden, weight: 0 }
}

pub fn three_lists() -> List<PlainClue> {
  [optional([1, 2, 3, 5, 8]), optional([2, 3, 3, 8, 9]), optional([3, 5, 8, 9], weight: 2)]
}

// What `shown` writes for these items, if they all have this weight.
pub fn each_of(items: [Int], weight: Int) -> Text {
  items.map(item => "{item} ({weight})").join(", ")
}

// Writes each match as its item, with its weight in brackets.
pub fn shown<T: Ordered + Copy + Owned + Shown>(page: Page<T>) -> Text {
  text = page.matches.map(found => "{found.item} ({found.weight})").join(", ")
  if page.next is none { text } else { "{text}, and more" }
}
