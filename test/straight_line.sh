#!/bin/sh
# Reads the machine code of the calls that a control loop makes. The claims count the accesses that
# a call makes to bookkeeping, and wouldn't see a loop that makes none, or one in `resize_limit`,
# `is_live` or `bytes`. With no loop and no call, each instruction runs at most once.
set -e

most_instructions=500

listing() { stet asm "$1" test/straight_line.stet -v; }

# A listing counts the instructions in each loop, and those outside any, each under a heading.
count='^  - [0-9]* instructions'
has_loop() { echo "$1" | grep -B 1 "$count" | grep -v '^Outside any loop' | grep -q '^[^ -]'; }
has_call() { echo "$1" | grep -q '^  - .*calls '; }
instructions() { echo "$1" | grep "$count" | awk '$2 > most { most = $2 } END { print most }'; }

stop() {
  echo "$1" >&2
  exit 1
}

for name in allocate allocate_up_to release resize resize_limit is_live last_byte; do
  code=$(listing $name)
  if has_loop "$code"; then stop "$name has a loop"; fi
  if has_call "$code"; then stop "$name calls other code"; fi
  echo "$name has $(instructions "$code") instructions"
  test "$(instructions "$code")" -le $most_instructions
done

# This one isn't inline. It holds a resize, an allocation and a release, and one call, to copy.
code=$(listing Arena.reallocate)
if has_loop "$code"; then stop "reallocate has a loop"; fi
calls=$(echo "$code" | grep '^ *\(L[0-9]*: \)\?call ')
test "$(echo "$calls" | wc -l)" -eq 1 || stop "reallocate makes several calls"
echo "$calls" | grep -q move_bytes || stop "reallocate calls something other than a copy"
echo "reallocate has $(instructions "$code") instructions"
test "$(instructions "$code")" -le $((3 * most_instructions))

# If the listing's format changes, these fail, so that the checks above can't pass for that reason.
has_loop "$(listing loops)" || stop "a loop wasn't noticed"
has_call "$(listing clears)" || stop "a call wasn't noticed"
