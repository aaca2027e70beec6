// Puts a search, given as plain data, to either module. The scripts in test/ count its work.

import enough { Bookmark }
import enough/ids
import ../helpers/plain { PlainClue, any_type_clues, any_type_lists, packed_clues, packed_lists }

// `wanted` is also a page's size.
pub data Load {
  clues: List<PlainClue>,
  threshold: Int = 1,
  wanted: Int = 1,
  after: Bookmark<Int>? = none,
  pins: List<Int> = [],
}

pub type Module = any_type | whole_numbers

// `nothing` only makes the lists, so that their cost can be told apart from the search's.
pub type Call = nothing | find | first_match | each_match | highest | page | count

// Returns the number of matches, for `highest` the threshold, and for `page` its last item, or 0.
pub fn Load.run(self, module: Module, call: Call) -> Int {
  match module {
    :any_type => @run_any_type(call)
    :whole_numbers => @run_whole_numbers(call)
  }
}

// Pins this many of the first matches, which leaves the page as it was.
pub fn Load.pin_first(take self, count: Int) -> Load {
  lists = any_type_lists(@clues)
  pins =
    enough.page(any_type_clues(@clues, lists), @threshold, count).matches.map(found => found.item)
  Load { ..self, pins }
}

fn Load.run_any_type(self, call: Call) -> Int {
  lists = any_type_lists(@clues)
  clues = any_type_clues(@clues, lists)
  match call {
    :nothing => 0
    :find => enough.find(clues, @threshold).size
    :first_match => Int(enough.Search.new(clues, @threshold).first() is not none)
    :each_match => enough.Search.new(clues, @threshold).count()
    :highest => enough.highest_threshold(clues, @wanted) else 0
    :page => enough.page(clues, @threshold, @wanted, @after, @pins).matches.last()?.item else 0
    :count => enough.count(clues, @threshold)
  }
}

fn Load.run_whole_numbers(self, call: Call) -> Int {
  lists = packed_lists(@clues)
  clues = packed_clues(@clues, lists)
  match call {
    :nothing => 0
    :find => ids.find(clues, @threshold).size
    :first_match => Int(ids.Search.new(clues, @threshold).first() is not none)
    :each_match => ids.Search.new(clues, @threshold).count()
    :highest => ids.highest_threshold(clues, @wanted) else 0
    :page => ids.page(clues, @threshold, @wanted, @after, @pins).matches.last()?.item else 0
    :count => ids.count(clues, @threshold)
  }
}
