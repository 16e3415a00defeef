#!/bin/sh
# A new program can add the package as README.md shows, and run. `stet add` proves it again without
# proofs/found/, so the gate can pass while this fails. An empty cache makes it take some minutes.
set -eu
package=$(cd "$(dirname "$0")/.." && pwd)
work=$(mktemp -d)
trap 'rm -rf "$work"' EXIT
export STET_CACHE="$work/cache"

stet new "$work/program" tool empty
cd "$work/program"
stet add "$package" depot/smudge

cat > src/main.stet <<'END'
import depot/smudge { Number }
import depot/smudge/sample

fn main() {
  if smudge.read_aimed(sample.clean(Number(123_456_789))) is :number(number) {
    Console.print("{number}")
  }
}
END
[ "$(stet run src/main.stet)" = 1234567897 ]
