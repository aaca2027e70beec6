// The answers are tested in tests/.

import ./clues { Role }
import ./terms { Term }

// Reading the long list each time would take 50 billion steps, and a test is stopped long before.
test "a long list is asked about a few candidates without being read" {
  long = List.filled_by(1_000_000, i => 2 * i)
  role: Role = each(:optional, :required, :forbidden)
  for i in 0..50_000 {
    short = [2 * i, 1_000_001, 1_999_998]
    var terms = Terms<[Int]> {}
    terms.add(:optional, Term { list: short[..], weight: 2, position: 0 })
    terms.add(role, Term { list: long[..], weight: 1, position: 1 })
    window = Window.search(terms, threshold: if role == :forbidden { 2 } else { 3 }, depth: 512)
    expect window.candidates.size == if role == :forbidden { 1 } else { 2 }
  }
}
