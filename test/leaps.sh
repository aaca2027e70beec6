#!/bin/sh
# Checks that whole searches leap, by counting the work that they do on lists of 4 million items.
# The count is the same on every run. Reading just one such list would take over 30 million units.
set -eu

# Prints a run's answer, and then its units of work.
measure() {
  stet eval test/leaps/searches.stet --cost --json "run(:$1, :$2, 4_000_000, $3)" < /dev/null |
    sed -n 's/.*"results":\["\([0-9]*\)"\].*"work":\([0-9]*\).*/\1 \2/p'
}

# Each limit is about three times the work that was measured.
while read -r module case answer limit; do
  set -- $(measure "$module" "$case" false) $(measure "$module" "$case" true)
  echo "$module, $case: the answer is $3, after $(($4 - $2)) units of work"
  test "$3" -eq "$answer"
  test $(($4 - $2)) -le "$limit"
done << 'END'
any_type       five_of_eight   20   160000
any_type       long_required   20    25000
any_type       long_forbidden  20    35000
any_type       apart            0    90000
any_type       highest          3    25000
any_type       first_match      1    15000
whole_numbers  five_of_eight   20   850000
whole_numbers  long_required   20   190000
whole_numbers  long_forbidden  20    85000
whole_numbers  apart            0   270000
whole_numbers  highest          3  7000000
whole_numbers  first_match      1  4000000
END
