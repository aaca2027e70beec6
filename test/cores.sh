#!/bin/sh
# Checks that both modules give counting's answers on any number of cores, with negative items and
# huge weights too.
set -eu

folder=$(mktemp -d)
trap 'rm -r "$folder"' EXIT

stet build test/cores/compare.stet -o "$folder/compare"
for cores in 1 2 3 8; do
  printf 'STET_CORES=%s: ' "$cores"
  STET_CORES=$cores "$folder/compare"
done
