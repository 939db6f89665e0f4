#!/bin/sh
# Plants code that reaches the bookkeeping without taking a step, and expects the compiler to reject
# it. Each edit is made on its own, in a copy of the package.
set -e

package=$PWD
copy=$(mktemp -d)
trap 'rm -r "$copy"' EXIT
cp -R package.stet flightalloc.stet heap proofs "$copy"
cd "$copy"
status=0 helper=

# Puts the lines after the first argument before $file's line $before, and expects that error.
# Any $helper goes at the end of the file.
rejects() {
  error=$1
  shift
  lines=$(printf '  %s\n' "$@") awk -v before="  $before" '
    $0 == before { print ENVIRON["lines"]; found++ }
    { print }
    END { exit found != 1 }' "$package/$file" > "$file" || {
    echo "$file should have this line once: $before" >&2
    exit 1
  }
  echo "$helper" >> "$file"

  if verdict=$(stet check flightalloc.stet 2>&1); then
    echo "$file was accepted with: $*" >&2
    status=1
  elif ! echo "$verdict" | grep -q "error: $error"; then
    echo "$file wasn't rejected for \"$error\" with: $*" >&2
    echo "$verdict" >&2
    status=1
  fi
  cp "$package/$file" "$file"
}

file=heap/free_lists.stet before='memory.store(next_at(block), next, edit meter)'
rejects no-index 'if @heads[class] == @heads[0] { return }'
rejects no-index 'saved = @heads[class]' '@heads[class] = @heads[0]' '_ = saved.get(edit meter)'
rejects unknown-member '@heads.swap(class, 0)'
rejects not-comparable 'if @heads == @heads { return }'
rejects unmet-trait '@heads = copy @heads'
rejects other-route '@heads = FreeLists.new().heads'
rejects not-comparable 'if memory == memory { return }'
rejects other-route 'memory = Memory.new(0)'

file=heap/class_set.stet before='if left == 0 {'
rejects no-index 'if @column_bits[row] == @row_bits { return }'
rejects no-index '@column_bits[row] = @column_bits[0]'
rejects no-index 'swap(edit @column_bits[row], edit @row_bits)'
rejects not-comparable 'if @row_bits == @row_bits { return }'
rejects borrow-conflict 'saved = @row_bits' '@row_bits.set(0, edit meter)' '@row_bits = saved'
rejects other-route '@row_bits = Word.new(0)'

file=heap/live_map.stet before='if (bits & bit_for(offset)) != 0 { return false }'
rejects no-index 'if @words[index] == @words[0] { return false }'
rejects no-index '@words[index] = @words[0]'
rejects unknown-member '@words.reverse()'
rejects not-comparable 'if @words == @words { return false }'
rejects other-route 'self = LiveMap.new(0)'

# Only a move may copy bytes for free, and the calls that change a size are held to the same rules.
file=heap/blocks.stet before='flags = tag & follows_free_flag'
rejects other-route '@memory.copy_contents(0, 8, 4)'
rejects other-route '_ = @copy_contents(block, block, edit meter)'
rejects other-route 'if @memory.contents(0, 4) == "free" { return false }'
before='size = @size_of(from, edit meter)'
rejects other-route 'if @memory.contents(0, 4) == "free" { return 0 }'
rejects other-route 'var second = Meter.new()' '_ = @tag_of(from, edit second)'

# So is the part of `allocate_up_to` that settles for less.
before='size = span - header_size'
rejects other-route 'if @memory.contents(0, 4) == "free" { return none }'
rejects other-route 'var second = Meter.new()' '_ = @tag_of(block, edit second)'

# The claims in proofs/counted_calls.stet reach all five calls. Here's a line from each.
file=flightalloc.stet
for before in \
  'Allocation { offset: offset_of(block), steps: meter.steps }' \
  'SizedAllocation { offset: block.offset, size, steps: block.steps }' \
  '@blocks.give_back(block_at(offset), edit meter)' \
  'if not @blocks.resize(block_at(offset), size, edit meter) {' \
  'Reallocation { offset, steps, copied: 0 }'
do
  for made in 'Word.new(0)' 'WordArray<2>.new(0)' 'WordList.new(0, 0)' 'Memory.new(0)' 'Meter.new()'
  do
    rejects other-route "_ = $made"
  done
  rejects other-route '_ = @blocks.contents(8)'
done

# A `require` may run, but a claim can't count the calls that it makes.
file=heap/live_map.stet before='require offset < @limit(), offset % alignment == 0'
helper='fn LiveMap.first(self, take meter: Meter) -> u32 { @words.get(0, edit meter) }'
rejects other-route 'require @first(Meter.new()) != 0'
rejects unmet-trait 'require @first(copy meter) != 0'

exit $status
