#!/bin/sh
# Makes a counted access do two steps' work, and expects the tests of heap/counted.stet to fail.
# Each edit is made on its own, in a copy of that file, and changes no result or count of steps.
set -e

file=heap/counted.stet
original=$PWD/$file
copy=$(mktemp -d)
trap 'rm -r "$copy"' EXIT
mkdir "$copy/heap"
cp package.stet "$copy"
cp heap/counted.tests heap/counted_source.tests "$copy/heap"
cd "$copy"
status=0

# Edits the copy by a sed script, and tests it.
passes() {
  sed "$1" "$original" > $file
  if cmp -s "$original" $file; then
    echo "this changed nothing: $1" >&2
    exit 1
  fi
  verdict=$(stet test heap 2>&1)
}

complain() {
  printf '%s\n' "$@" >&2
  status=1
}

# It isn't enough to fail to compile, since the edit would then show nothing.
catches() {
  if passes "$1"; then
    complain "$file passed with: $1"
  elif ! echo "$verdict" | grep -q ': failed: '; then
    complain "$file wasn't tested with: $1" "$verdict"
  fi
}

# The address, for sed, of a function's lines.
inside() { echo "/^pub inline fn $1[<(]/,/^}/"; }

# Skipping a write that would change nothing looks like tuning, but it takes a read to find out.
catches "$(inside WordArray.set) s/@values.index. = value/if @values[index] != value { & }/"
catches "$(inside WordList.set) s/@values.index. = value/if @values[index] != value { & }/"
catches "$(inside Memory.store) s/@bytes.store_le32.*/if @bytes.load_le32(at) != value { & }/"
catches "$(inside Meter.highest_bit) s/31 - .*/if bits.trailing_zeros() == 31 { 31 } else { & }/"

# No access that the proofs count may repeat its work, or add a scan or a lookup to it.
accesses=$(sed -n 's/^ *+* \([A-Za-z_.]*\)\.calls\.size$/\1/p' "$original")
test "$(echo "$accesses" | wc -l)" -eq "$(grep -c 'steps += 1$' "$original")"
for access in $accesses; do
  case $access in
    *.set | *.store) keep= ;;
    *) keep='_ = ' ;;
  esac
  charge="$(inside "$access") { /steps += 1/"
  catches "$charge { n; s/  \(.*\)/  $keep\1\n&/; }; }"
  catches "$charge { n; s/  \(.*\)/  $keep\1; \1/; }; }"
  catches "$charge { n; s/  \(.*\)/  for _ in 0..2 { $keep\1 }\n&/; }; }"
  catches "$charge s/\$/\n  _ = u32(8).leading_zeros()/; }"
  catches "$charge s/\$/; _ = \"table\".bytes[1]/; }"
done

# Nor may it reach more than a word at once.
catches 's/^  @bytes.load_le32(at)/  if at == 0 { u32.wrap(@bytes.load_le64(0)) } else { & }/'
catches 's/^  @value = value/  @value |= value/'
catches "$(inside WordArray.get) s/@values.index./(copy @values)[index]/"
catches 's/type Word { value: u32/type Word { value: u64/; s/{ @value }/{ u32(@value) }/
  s/^  @value$/  u32(@value)/'

# Nor may it hide the work in something else that runs with it.
catches "$(inside WordArray.set) s/require .*/&, @values[index] != 99/"
catches "$(inside WordArray.set) s/require .*/&\n    and @values[index] != 99/"
catches "$(inside Meter.lowest_bit) s/require .*/require bits.leading_zeros() < 32/"
catches "$(inside Meter.look_up) s/require .*/& and table[index] != 99/"
catches "$(inside Meter.highest_bit) s/bits: u32/&, _lowest: Int = u32(8).trailing_zeros()/"
catches "$(inside Memory.store) s/^  }/&\n  _ = @bytes.load_le32(at)/"
catches "$(inside Word.set) s/^  @value/  claim = @value\n&/"
catches 's/type Word { value: u32 }/& where value != 99/'
catches 's/type WordArray<n> .*/&\n  where values[0] != 99/'
catches 's/{ @values.size }/{ if @values.has(99) { 0 } else { @values.size } }/'
catches '$a type Size = Int where it >= 0 and it.trailing_zeros() <= 64'
catches 's/^  31 - bits.leading_zeros()/  highest(bits)/
  $a fn highest(bits: u32) -> Int { max(bits.trailing_zeros(), 31 - bits.leading_zeros()) }'

# These edits add no work. If they failed too, the failures above would show nothing.
for edit in \
  's/index/position/g; s/values/cells/g' \
  's/^  meter.steps += 1/  \/\/ Not @values[0].\n&  \/\/ Nor this./' \
  "$(inside WordArray.set) s/require .*/&\n  claim @values[index] == value/"
do
  passes "$edit" || complain "$file failed with: $edit" "$verdict"
done

exit $status
