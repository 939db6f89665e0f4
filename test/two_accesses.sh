#!/bin/sh
# Makes a counted access do two steps' work, and expects the tests of heap/counted.stet to fail.
# Each edit is made on its own, in a copy of that file, and changes no result or count of steps.
set -e

file=heap/counted.stet
original=$PWD/$file
copy=$(mktemp -d)
trap 'rm -r "$copy"' EXIT
mkdir "$copy/heap"
cp package.stet "$copy"
cp heap/counted.tests "$copy/heap"
cd "$copy"
status=0

# Edits the copy by a sed script, and tests it.
passes() {
  sed "$1" "$original" > $file
  if cmp -s "$original" $file; then
    echo "this changed nothing: $1" >&2
    exit 1
  fi
  verdict=$(stet test heap/counted.tests 2>&1)
}

# It isn't enough to fail to compile, since the edit would then show nothing.
catches() {
  if passes "$1"; then
    echo "$file passed with: $1" >&2
    status=1
  elif ! echo "$verdict" | grep -q ': failed: '; then
    echo "$file wasn't tested with: $1" >&2
    echo "$verdict" >&2
    status=1
  fi
}

# The address, for sed, of a function's lines.
inside() { echo "/^pub inline fn $1[<(]/,/^}/"; }

# Skipping a write that would change nothing looks like tuning, but it takes a read to find out.
catches "$(inside WordArray.set) s/@values.index. = value/if @values[index] != value { & }/"
catches "$(inside WordList.set) s/@values.index. = value/if @values[index] != value { & }/"
catches "$(inside Memory.store) s/@bytes.store_le32.*/if @bytes.load_le32(at) != value { & }/"
catches "$(inside Meter.highest_bit) s/31 - .*/if bits.trailing_zeros() == 31 { 31 } else { & }/"

exit $status
