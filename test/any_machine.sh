#!/bin/sh
# The reader gives the plain one's answers with either width of vector, on any number of cores.
set -eu
built=$(mktemp -d)
trap 'rm -rf "$built"' EXIT

stet build programs/compare.stet -o "$built/widest"
stet build programs/compare.stet -o "$built/narrow" --no-avx512
for vectors in widest narrow; do
  for cores in 1 2 3 8; do
    echo "$vectors vectors, $cores cores"
    STET_CORES=$cores "$built/$vectors"
  done
done
