#!/bin/sh
# Few labels are outlined badly or listed twice. It takes an optimized build to try enough.
set -eu
built=$(mktemp -d)
trap 'rm -rf "$built"' EXIT

stet build programs/odd_misses.stet -o "$built/odd_misses"
"$built/odd_misses"
