#!/bin/sh
# Checks that a search's work keeps in step with its input, even among thousands of lists.
set -eu

file=test/work/crowds.stet
. test/work/measure.sh

# Each limit is about three times the work that was measured.
check_named << 'END'
any_type       many_forbidden  find          40000   45000000
any_type       rising_weights  highest       10000    7500000
any_type       weightless      find           5000   18000000
any_type       shards          each_match  1000000  600000000
whole_numbers  many_forbidden  find          40000   80000000
whole_numbers  rising_weights  highest       10000  250000000
whole_numbers  weightless      find           5000   25000000
whole_numbers  shards          each_match  1000000  850000000
END

# Most searches take a few hundred units for each item and each list. One that goes through the
# whole crowd for each of them takes tens of thousands.
check_drawn 50 ':find, :each_match, :highest, :page, :count' \
  '4000 * load.clues.sum(clue => clue.items.size + 1)'

exit $status
