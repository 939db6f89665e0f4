#!/bin/sh
# Runs the built flight at its full size. It exits with 1 if the allocator breaks a promise.
# The saved reports without --resize are the untuned program's.
set -e

report=$("$PROGRAM")
echo "$report"
requests=$(echo "$report" | sed -n 's/^Made \([0-9,]*\) requests.*/\1/p' | tr -d ,)
test "$requests" -gt 30000000
echo "$report" | grep -q '^refused  *0 '
echo "$report" | grep -q '^Damaged blocks: 0$'
echo "$report" | grep -q '^After the flight: 0 live blocks, 1 free block$'
echo "$report" | diff test/default_flight.txt -

# An arena that's too small refuses many requests, and still keeps every promise.
report=$("$PROGRAM" --arena 1000000 --seconds 300 --seed 2)
echo "$report" | grep -q '^refused  *[1-9]'
echo "$report" | diff test/cramped_flight.txt -

# With --resize, both new calls are made, and they count as requests.
report=$("$PROGRAM" --resize)
echo "$report"
echo "$report" | grep -q '^resized  *[1-9]'
echo "$report" | grep -q '^reallocated  *[1-9]'
echo "$report" | grep -q '^Bytes copied: [1-9]'
echo "$report" | grep -q '^Damaged blocks: 0$'
echo "$report" | grep -q '^After the flight: 0 live blocks, 1 free block$'
echo "$report" | tr -d , | awk '
  /^Made/ { requests = $2 }
  /^(allocated|refused|released|resized|reallocated) / { calls += $2 }
  END { exit calls != requests }'
echo "$report" | diff test/resizing_flight.txt -

report=$("$PROGRAM" --resize --arena 1000000 --seconds 300)
echo "$report" | grep -q '^refused  *[1-9]'

# This one both trims frames and is refused blocks.
report=$("$PROGRAM" --resize --arena 3000000 --seconds 120 --seed 3)
echo "$report" | diff test/cramped_resizing_flight.txt -

for bad in '--arena 17' '--arena 8' '--arena 4294967296' '--seconds 0'; do
  status=0
  "$PROGRAM" $bad 2>/dev/null || status=$?
  test "$status" -eq 2
done
