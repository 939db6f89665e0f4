#!/bin/sh
# Proves a program that has added the package, as a user's release would. That proves the package's
# claims again, and more strictly than its own `stet prove` does: a lemma's Int can be any size.
# Run it from the top of the project. It takes a minute or two.
set -e

package=$PWD
program=$(mktemp -d)
trap 'rm -r "$program"' EXIT
cd "$program"
stet new . tool empty
rm -f src/main.tests
stet add "$package" local/flightalloc

cat > src/main.stet <<'END'
must only panic explicitly

import local/flightalloc { Arena }

fn main() {
  claim never panics

  // The numbers come from outside, so that the proof can't depend on a new arena or a known size.
  var arena = Arena.new(4096)
  for arg in Env.args() {
    number = arg.to_int() else continue
    block = arena.allocate(number) catch _ { continue }
    if edit arena.bytes(block.offset) is some(bytes) { bytes.fill(1) }
    _ = arena.allocate_up_to(number) catch _ { continue }
    Console.print("{arena.is_live(number)} {arena.survey()}")
    Console.print("{arena.resize_limit(number) else -1}")
    _ = arena.resize(number, number) catch _ { 0 }
    _ = arena.reallocate(number, block.offset) catch _ { continue }
    _ = arena.release(number) catch _ { continue }
  }
}
END

stet prove --thorough
stet prove deps
