#!/bin/sh
# Proves a program that has added the package, as a user's release would. That proves the package's
# claims again, and more strictly than its own `stet prove` does: a lemma's Int can be any size.
# Run it from the top of the project. It takes a minute or two.
set -e

package=$PWD
program=$(mktemp -d)
trap 'rm -r "$program"' EXIT
cd "$program"
stet new . tool empty
rm -f src/main.tests
stet add "$package" local/flightalloc

cat > src/main.stet <<'END'
must only panic explicitly

import local/flightalloc { Arena }

fn main() {
  claim never panics

  var arena = Arena.new(4096)
  block = arena.allocate(5)
  if edit arena.bytes(block.offset) is some(bytes) { bytes.copy_from("hover") }
  _ = arena.release(block.offset)
}
END

stet prove --thorough
stet prove deps
