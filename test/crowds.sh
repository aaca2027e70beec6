#!/bin/sh
# Checks that a search's work keeps in step with its input, even among thousands of lists.
set -eu

file=test/work/crowds.stet
. test/work/measure.sh

# Each limit is about three times the work that was measured.
check_named << 'END'
any_type       many_forbidden  find          40000   45000000
whole_numbers  many_forbidden  find          40000   80000000
END

exit $status
