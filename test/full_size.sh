#!/bin/sh
# Runs the search feature's whole load through both modules. Unlike the other tests, it uses several
# cores and real vector instructions. The answer is the one that the search gave before it was tuned.
set -eu

expected='28,438,402 matches, checksum -654710475520176870'
pages='39,957 on pages, checksum 3790748437416079129'
pinned='55,895 on pages with pins, checksum -6031245844330946295'
counts='40,454,933 counted'
folder=$(mktemp -d)
trap 'rm -r "$folder"' EXIT

for name in whole_numbers any_type; do
  stet build "bench/feature/$name.stet" -o "$folder/$name"
  "$folder/$name" > "$folder/output"
  cat "$folder/output"
  test "$(tail -n 1 "$folder/output")" = "$expected"
  grep -qxF "$pages" "$folder/output"
  grep -qxF "$pinned" "$folder/output"
  grep -qxF "$counts" "$folder/output"
done

# These are the answers among 20,000 staggered lists, and among 1,000 that are alike.
cat > "$folder/expected" << 'END'
staggered, count at 1: 32768
staggered, count at 313: 16384
staggered, count at 314: 0
staggered, find at 1000: 0
staggered, highest: 313
staggered, page: 20
alike, count: 400000
alike, highest: 1000
alike, page: 20
END

stet build bench/crowded.stet -o "$folder/crowded"
for name in whole_numbers any_type; do
  "$folder/crowded" "$name" > "$folder/output"
  cat "$folder/output"
  sed 's/ in .*//' "$folder/output" | diff - "$folder/expected"
done
