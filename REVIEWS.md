# Reviews

## 2027-01-06, at 9995733
**No bug found.** One known departure from a ticket needs the owner's answer.

### For the owner to decide
1. **`allocate_up_to` doesn't always use the largest free block,** though its ticket says that it does. README.md and NOTES.md admit this, and the ticket conflicts with your "Walk no list", so it isn't counted as a bug. But their example is 16 bytes short, and a camera frame can be 4,088 short.
   - Capacity 299,032. Allocate 151,536, 8, 147,448 and 8 bytes, and release 8 and then 151,568. By the ticket, `allocate_up_to(160000)` gives offset 8 and size 151,536. It gives offset 151,568 and size 147,448.
   - It can cut a frame that would have fitted whole. Capacity 319,784. Allocate 160,000, 8, 159,736 and 8, and release 8 and then 160,032. `allocate_up_to(160000)` gives 159,736.
   - With the releases in the other order, both give the ticket's answer.
2. **The proofs trust each access in heap/counted.stet to be one step.** In a copy, I had `WordArray.set` read up to two more words without counting them, and `stet prove` passed. I didn't run the tests on that copy. I read all 11 accesses, and each is right today. README.md's list of ways around the count left this one out.

These could hurt a caller too, but your earlier tickets settled them. Each behaves as it's described.
- A move's time has no ceiling. Moving 160,000 bytes took 0.04 ms, and 16,000,000 took 3 ms, or three ticks. Both reported 50 steps.
- After a move, the old offset can be another block's. `resize(old, 0)` then emptied that block, with no refusal.
- A new block shows bytes that an earlier one held.
- `allocate(1032)` is refused with a free block of 1,040 behind one of 1,024.
- `Arena.new(4095)` stops the program.

### What I tried
- About 16 million random calls, from a built program that had added the package, against a new model that predicts each offset, size, refusal and survey. The arenas had 16 to 4,294,967,288 bytes. The calls included the extreme Ints, stale and unaligned offsets, sizes around each limit, and contents that look like headers. It checked the first and last 200 bytes of each block. Nothing differed, no call passed its ceiling, and each arena ended as one free block.
- Two million equal holes, all taken by `allocate_up_to`. That took 29 ms, and at most 22 steps a call.
- Copying an arena in three ways, keeping a block's bytes across a resize or a release, and borrowing two blocks at once. None of them compiles.
- README.md's example, and its two reports of the flight, which match.
- About 80 flights, with and without `--resize`. They had arenas from the smallest to the largest, extreme seeds, and lengths of 1 to 20,000 seconds. All kept their promises, and bad options exit with 2.
- Each thing that README.md calls proved, against its claims. `stet prove --list-claims -v` calls some claims "weak", as if a `release` that did nothing would pass. I tried that `release`, and the prover refused it.

## 2027-01-06, at 0b7e4f4
**No bug found.** This review looked where the one above didn't. The code is the same, so that one's questions for the owner still stand.

### One blemish
From a billion allocations on, the flight's table runs a label into its count. `flight --seconds 62000`, which is 17 simulated hours, prints `allocated1,003,553,725`, with no space. It can still be read, so I didn't count it as a bug, but a script that splits the row at spaces would misread it.

### What I tried
- Every layout of blocks and order of free lists that an arena of 16 to 112 bytes can reach, which is 6,134 states. In each I tried all five calls that change an arena, with every size from -1 to the capacity, and with offsets that aren't live. I also tried every series of up to seven calls in 3,152 bytes, with seven sizes chosen so that unequal blocks share a class. In all 8.8 million cases, the answer and the survey matched a new model, every byte of every live block was kept, no call passed its ceiling, and the emptied arena accepted its capacity less 8.
- Those cases in four builds: optimized, `--dev`, JavaScript and WebAssembly. All gave the same answers, and the same checksum of their steps.
- Moving a block of nearly 2 GiB, both up and down the largest arena, and checking every byte. I also filled that arena with 268,435,455 empty blocks, released every other one and then the rest, and surveyed it at each stage.
- Four cores sharing an arena of 2,048 bytes through a `locked port`, for two million rounds of taking, growing and releasing a block. None was damaged, and the arena ended as one free block.
- NOTES.md's rule that no call is the first to touch a page. I counted page faults while filling arenas of 16 bytes to 4 GiB. There was one, in the first 64 KiB run, and none in three more runs of that size or at any other size.
- 28 small programs that use the package oddly. They write past a block, replace or swap its lent bytes, release it partway through a write, reach for private parts, or copy an arena through a list, an array, a record or `Frozen`. Each misuse is rejected by the compiler, or panics at the caller's own line. Arenas that are swapped or kept in a Map work.
- Three flights of 60 seconds, in a copy that printed each call. I worked out the table of steps, the bytes copied, the space reached, in use and wasted, and the fullest survey's bytes in use again from those calls. All matched the committed program's reports.
- A flight of 24 hours with `--resize`, which made 2.8 billion requests and kept its promises.
- What the gate doesn't run: slow/importer.sh and `stet release` pass, and the demo and both benchmarks run to the end.
