#!/bin/sh
# A new program can add the package, and README.md's examples print what it shows. `stet add` proves
# it again without proofs/found/, so the gate can pass while this fails. An empty cache makes it
# take some minutes.
set -eu
package=$(cd "$(dirname "$0")/.." && pwd)
work=$(mktemp -d)
trap 'rm -rf "$work"' EXIT
export STET_CACHE="$work/cache"

stet new "$work/program" tool empty
cd "$work/program"
stet add "$package" depot/smudge

# Each block of Stet is a whole program, and the block of text after it is what that prints.
awk -v work="$work" '
  /^```stet$/ { file = work "/" ++count ".stet"; next }
  /^```text$/ { file = work "/" count ".txt"; next }
  /^```$/ { file = ""; next }
  file { print > file }
' "$package/README.md"

for example in "$work"/*.stet; do
  cp "$example" src/main.stet
  stet run src/main.stet > "$work/printed"
  diff "${example%.stet}.txt" "$work/printed"
done
