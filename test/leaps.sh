#!/bin/sh
# Checks that whole searches leap, by counting the work that they do on long lists. Reading a list
# takes at least 8 units for each item.
set -eu

file=test/work/leaps.stet
. test/work/measure.sh

# Each limit is about three times the work that was measured.
check_named << 'END'
any_type       five_of_eight   find         20   160000
any_type       long_required   find         20    25000
any_type       long_forbidden  find         20    35000
any_type       apart           find          0    90000
any_type       highest         highest       3    25000
any_type       first_match     first_match   1    15000
any_type       scattered       find          0    75000
any_type       out_of_reach    find          0     2000
any_type       two_required    find          0    15000
whole_numbers  five_of_eight   find         20   850000
whole_numbers  long_required   find         20   190000
whole_numbers  long_forbidden  find         20    85000
whole_numbers  apart           find          0   270000
whole_numbers  highest         highest       3  7000000
whole_numbers  first_match     first_match   1  4000000
whole_numbers  scattered       find          0   600000
whole_numbers  out_of_reach    find          0   350000
whole_numbers  two_required    find          0   350000
END

# Whatever the roles, weights and spacing, a long list's item costs less than half a unit.
check_drawn 60 ':find, :each_match, :page, :count' 500_000

exit $status
