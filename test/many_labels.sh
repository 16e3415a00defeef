#!/bin/sh
# Many labels are listed in good time. A script in Stet isn't optimized, and is 25 times slower.
set -eu
built=$(mktemp -d)
trap 'rm -rf "$built"' EXIT

stet build programs/many_labels.stet -o "$built/many_labels"
"$built/many_labels"
STET_CORES=1 "$built/many_labels" time
