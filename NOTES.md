# Notes

## Rules that must always hold
1. No two live blocks overlap, and each is inside the arena and as large as I asked. One from `allocate_up_to` lends exactly the size that the call returned, which is never more than I asked for.
2. What I put in a block stays there until I release it, or cut it off by shrinking the block. Changing a block's size keeps its contents up to the smaller size, even if it moves, and never changes another live block.
3. No allocation, release, resize or reallocation takes more steps than its published ceiling, even one that's refused. `allocate_up_to` is an allocation, so its ceiling is `allocate_ceiling`.
4. The steps that a call reports include every read, write and scan of bookkeeping that it made. Each step is just one of those, or one table lookup. Copying a block's contents costs none.
5. A request that's refused leaves the arena exactly as it was, so a block that I tried to resize or reallocate is still live and intact. A negative size is always refused. So is releasing, resizing or reallocating an offset that isn't a live block's, which fails with `NotLive` whatever the size.
6. I'm never refused a size of 0 or more by `allocate` or `reallocate` while a free block is 1/32 larger than the one that I need, or by `allocate_up_to` while the arena has any free block.
7. Once I've released everything, the arena is one free block again.
8. Once I have an arena, no number that I pass to one of its calls stops my program. `new` only stops it for a bad capacity, or if memory runs out.
9. `resize` accepts a size exactly when it's from 0 to `resize_limit`, which is the block's stretch less 8. The stretch is the block, with its header and padding, plus any free block straight after it. So a shrink is always accepted.
10. `resize` never moves or copies contents. `reallocate` only moves a block that `resize` would refuse, to where `allocate` would put it with the old block still live, and then releases the old offset.
11. In the flight's report, no two fields of a row ever touch, however large the numbers are.

## Other rules
- A block within 1/32 of the largest is close enough for `allocate_up_to`, even where that cuts a frame that another free block would have held whole. It walks no list, however short, since the ceiling matters more than those bytes. So if blocks that lent 160,000 and then 159,736 bytes are released, a request for 160,000 gets 159,736.
- A request for 0 bytes gets a block of its own, with no bytes, and a block that's resized to 0 stays live.
- A free block isn't split if less than 16 bytes would be left, so a new block can have 8 more bytes of padding. A resized block takes what a new one of that size would.
- An arena can't be copied. All of its memory is written when it's made, so that no later call is the first to touch a page.
- The flight's "requests" are its allocations, refusals, releases, resizes and reallocations together. Its "wasted" space is the furthest byte that any block reached, less the most bytes that were in use at once. It surveys the arena four times a simulated second.
- With `--resize`, a camera frame is in use at its full 160,000 bytes until it's trimmed, and a block that moves counts once, at its new size. The row "refused" is only for allocations. A map block whose doubling is refused isn't tried again, and one that's short of halfway when the flight ends is released as it is.
- If a count in a printed row would touch its label, the report's whole column of calls widens by just enough. Any other number that's too wide for its column pushes the rest of its own row to the right.
- In the flight, a task that's refused a block does without it, and the motors stay as they were if a reading is refused.
- The flight exits with 1 if a call passed its ceiling, a block was damaged, or the arena didn't end as one free block. Refusals alone don't fail it. A bad option exits with 2.
