#!/bin/sh
# Checks that a call only pays for the supporters that it returns, among lists that overlap a lot.
set -eu

file=test/work/overlaps.stet
. test/work/measure.sh

# The staggered lists' matches have 82 MB of supporters, and those of the lists that are alike have
# 264 MB. The memory that's counted here is one core's.
cost=peak_bytes
check_named << 'END'
whole_numbers  staggered          find         32768  130000000
whole_numbers  staggered_in_vain  find             0   20000000
whole_numbers  staggered          count        32768   20000000
whole_numbers  staggered          highest        313   20000000
whole_numbers  staggered          page            19   20000000
whole_numbers  alike              count        33000   10000000
whole_numbers  alike              highest       1000   10000000
whole_numbers  alike              page            19   10000000
whole_numbers  alike              first_match      1   10000000
END

# Beyond a search's working space, only a page's own matches may take room for their supporters.
check_drawn 40 ':count, :highest, :page' '12_000_000 + (1000 + 16 * load.wanted) * load.clues.size'

cost=work
find=$(cost_of whole_numbers 'named(:staggered)' :find)
page=$(cost_of whole_numbers 'named(:staggered)' :page)
highest=$(cost_of whole_numbers 'named(:staggered)' :highest)
echo "staggered: $find units of work for every match, $page for a page," \
  "and $highest for the highest threshold"
limit=$((3 * find / 2))
test "$page" -le $limit && test "$highest" -le $limit || failed "that's over half as much again"

exit $status
