# Reviews

## 2027-01-06, at 9995733
**No bug found.** One known departure from a ticket needs the owner's answer.

### For the owner to decide
1. **`allocate_up_to` doesn't always use the largest free block,** though its ticket says that it does. README.md and NOTES.md admit this, and the ticket conflicts with your "Walk no list", so it isn't counted as a bug. But their example is 16 bytes short, and a camera frame can be 4,088 short.
   - Capacity 299,032. Allocate 151,536, 8, 147,448 and 8 bytes, and release 8 and then 151,568. By the ticket, `allocate_up_to(160000)` gives offset 8 and size 151,536. It gives offset 151,568 and size 147,448.
   - It can cut a frame that would have fitted whole. Capacity 319,784. Allocate 160,000, 8, 159,736 and 8, and release 8 and then 160,032. `allocate_up_to(160000)` gives 159,736.
   - With the releases in the other order, both give the ticket's answer.
2. **The proofs trust each access in heap/counted.stet to be one step.** In a copy, I had `WordArray.set` read up to two more words without counting them, and `stet prove` passed. I didn't run the tests on that copy. I read all 11 accesses, and each is right today. README.md's list of ways around the count left this one out.

These could hurt a caller too, but your earlier tickets settled them. Each behaves as it's described.
- A move's time has no ceiling. Moving 160,000 bytes took 0.04 ms, and 16,000,000 took 3 ms, or three ticks. Both reported 50 steps.
- After a move, the old offset can be another block's. `resize(old, 0)` then emptied that block, with no refusal.
- A new block shows bytes that an earlier one held.
- `allocate(1032)` is refused with a free block of 1,040 behind one of 1,024.
- `Arena.new(4095)` stops the program.

### What I tried
- About 16 million random calls, from a built program that had added the package, against a new model that predicts each offset, size, refusal and survey. The arenas had 16 to 4,294,967,288 bytes. The calls included the extreme Ints, stale and unaligned offsets, sizes around each limit, and contents that look like headers. It checked the first and last 200 bytes of each block. Nothing differed, no call passed its ceiling, and each arena ended as one free block.
- Two million equal holes, all taken by `allocate_up_to`. That took 29 ms, and at most 22 steps a call.
- Copying an arena in three ways, keeping a block's bytes across a resize or a release, and borrowing two blocks at once. None of them compiles.
- README.md's example, and its two reports of the flight, which match.
- About 80 flights, with and without `--resize`. They had arenas from the smallest to the largest, extreme seeds, and lengths of 1 to 20,000 seconds. All kept their promises, and bad options exit with 2.
- Each thing that README.md calls proved, against its claims. `stet prove --list-claims -v` calls some claims "weak", as if a `release` that did nothing would pass. I tried that `release`, and the prover refused it.
