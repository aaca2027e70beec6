#!/bin/sh
# Checks that a page leaps over what can't get onto it, by counting its work on lists of 10 million
# items. The answer is the page's last item.
set -eu

file=test/work/pages.stet
. test/work/measure.sh

# Each limit is about three times the work that was measured.
check_named << 'END'
any_type       first_of_tie       page        19     55000
any_type       deep_in_tie        page   5000019     65000
any_type       tie_after_heavier  page        11     75000
any_type       heavy_at_the_end   page  10000019     65000
any_type       heavy_then_tie     page        19     50000
any_type       after_heavy_list   page  10000015     40000
any_type       end_of_required    page   9999999      7000
whole_numbers  first_of_tie       page        19  10000000
whole_numbers  deep_in_tie        page   5000019   6500000
whole_numbers  tie_after_heavier  page        11   7500000
whole_numbers  heavy_at_the_end   page  10000019   5500000
whole_numbers  heavy_then_tie     page        19  12000000
whole_numbers  after_heavy_list   page  10000015   4000000
whole_numbers  end_of_required    page   9999999   2300000
END

# Whatever those limits are, a page of a tie does under a tenth of the work of fetching it all.
for module in any_type whole_numbers; do
  for case in first_of_tie deep_in_tie; do
    page=$(cost_of "$module" "named(:$case)" :page)
    find=$(cost_of "$module" "named(:$case)" :find)
    echo "$module, $case: $page units of work for a page, and $find for every match"
    test $((10 * page)) -lt "$find" || failed "that isn't under a tenth"
  done
done

for module in any_type whole_numbers; do
  for first in 0 10_000_000 20_000_000; do
    page=$(cost_of "$module" "heavy_at($first)" :page)
    count=$(cost_of "$module" "heavy_at($first)" :count)
    echo "$module, heavy_at($first): $page units of work for a page, and $count for a count"
    test $((100 * page)) -lt "$count" || failed "that isn't under a hundredth"
  done

  long=$(cost_of "$module" 'unbeatable(20_000, 20_000_000)' :page)
  short=$(cost_of "$module" 'unbeatable(20_000, 200_000)' :page)
  echo "$module, unbeatable: $long units of work with long lists, and $short with short ones"
  test "$long" -lt $((3 * short)) || failed "that isn't under three times"
done

# Wherever the heavy lists lie, the light ones cost next to nothing.
check_drawn 24 ':page' 10_000_000

# Wherever a page is settled, it costs little more than if the lists ended there.
for module in any_type whole_numbers; do
  for first in 200_000 700_000 3_000_000; do
    long=$(cost_of "$module" "spread(unbeatable($first, 20_000_000))" :page)
    short=$(cost_of "$module" "spread(unbeatable($first, $first + 100))" :page)
    echo "$module, unbeatable at $first: $long units of work, and $short if the lists end there"
    test "$long" -lt $((3 * short)) || failed "that isn't under three times"
  done
done

exit $status
