// A page and the highest threshold search their parts in rounds, so that each round leaps by what
// the earlier ones found. This chooses the rounds' sizes, which never affect the answer.

import ./gallop { count_below }
import ./quantiles { quantiles }
import ./sizes { total_size }

// A search that has been divided into parts, which can run side by side.
internal trait Divided {
  count(self) -> Size

  // How many of the first parts are small ones, which `start_small` added.
  small_parts(self) -> Size
}

// How many parts the first round has.
const first_round = 4

// How many parts to search next. Each round reads about as much as all the earlier ones.
internal fn next_round<S: Divided>(search: S, done: Size) -> Size {
  proved require done < search.count()
  claim 1 <= result <= search.count() - done

  min(max(done - search.small_parts(), first_round), search.count() - done)
}

// A search that goes in rounds may be settled by any one of them, and the rest of that round is
// then wasted. So this divides the first round in two, again and again, until its parts would be
// smaller than `least_part`. Returns how many parts it added.
internal fn start_small<T: Ordered + Copy + Owned>(
  edit bounds: List<T>,
  lists: [[T]],
  least_part: Int,
) -> Size {
  proved require bounds.sorted((a, b) => a < b) and every list in lists { list.is_sorted() }
  claim bounds.sorted((a, b) => a < b)
  claim every item in bounds {
    (old bounds).has(item) or any list in lists { list.has(item) }
  }

  // No size can be halved more often than this.
  var added: Size = 0
  for halvings in 0..56 {
    end = bounds.get(first_round - 1) else break
    front = lists.map(list => list[..count_below(list, end)])
    if total_size(front, list => list.size) / (2 * first_round) < least_part { break }
    earlier = quantiles(front, 2 * first_round)

    bounds = earlier + bounds[first_round - 1..]
    added = (halvings + 1) * first_round
  }

  added
}
