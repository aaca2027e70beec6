#!/bin/sh
# Checks that pins add little to a page's work, and that thousands of them among thousands of lists
# don't cost a lookup for each pair. The answer is the page's last item.
set -eu

file=test/work/pins.stet
. test/work/measure.sh

# Each limit is about three times the work that was measured.
check_named << 'END'
any_type       two_in_tie         page       18      70000
any_type       pins_fill_page     page  9999867     200000
any_type       crowd_pinned       page        0  120000000
any_type       crowd_missed       page     9999  165000000
any_type       crowd_missed_at_0  page     9999  165000000
whole_numbers  two_in_tie         page       18    7000000
whole_numbers  pins_fill_page     page  9999867    4400000
whole_numbers  crowd_pinned       page        0  230000000
whole_numbers  crowd_missed       page     9999  220000000
whole_numbers  crowd_missed_at_0  page     9999  220000000
END

for module in any_type whole_numbers; do
  page=$(cost_of "$module" 'named(:two_in_tie)' :page)
  find=$(cost_of "$module" 'named(:two_in_tie)' :find)
  echo "$module, two_in_tie: $page units of work for a page, and $find for every match"
  test $((10 * page)) -lt "$find" || failed "that isn't under a tenth"

  pinned=$(cost_of "$module" 'named(:dozens)' :page)
  unpinned=$(cost_of "$module" 'named(:dozens_unpinned)' :page)
  echo "$module, dozens: $pinned units of work with 48 pins, and $unpinned without"
  test $((20 * (pinned - unpinned))) -lt "$unpinned" || failed "the pins add a twentieth or more"
done

# check_filled LOAD_WITH_19 LOAD_WITH_20 checks that pinning all of a page's 20 items costs little
# more than pinning 19 of them.
check_filled() {
  load_with_19=$1 load_with_20=$2
  for module in any_type whole_numbers; do
    measure_one "$module" "$load_with_19" :page
    last_with_19=$given cost_with_19=$spent
    measure_one "$module" "$load_with_20" :page
    last_with_20=$given cost_with_20=$spent
    echo "$module, $load_with_20: the $cost is $cost_with_20, and $cost_with_19 with a pin less"
    test "$last_with_20" -eq "$last_with_19" || failed "the pages differ"
    test $((2 * cost_with_20)) -le $((3 * cost_with_19)) || failed "that's over half as much again"
  done
}

for load in 'heavy_at_the_end()' $(seq -f 'drawn(%g)' 8); do
  check_filled "$load.pin_first(19)" "$load.pin_first(20)"
done

# Counted work hides what vectors save, but weighing a whole block shows in the memory.
cost=peak_bytes
check_filled 'crowded_start(19)' 'crowded_start(20)'

exit $status
