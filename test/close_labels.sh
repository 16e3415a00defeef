#!/bin/sh
# Labels that lie close together keep their own answers. It takes an optimized build to try enough.
set -eu
built=$(mktemp -d)
trap 'rm -rf "$built"' EXIT

stet build programs/close_labels.stet -o "$built/close_labels"
"$built/close_labels"
