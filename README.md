# flightalloc
A two-level segregated-fit allocator for code that has a deadline, such as a quadcopter's control loop. It hands out blocks of a fixed arena by offset. However fragmented the arena is, **an allocation takes at most 31 steps and a release at most 32**, and each call reports how many it took. A live block can also grow or shrink, in at most 24 steps where it stands, or 67 if it may move.

Add it to your project with `stet add PATH/TO/flightalloc local/flightalloc`, and then:

    import local/flightalloc { Arena }

    fn main() {
      var arena = Arena.new(4096)
      block = arena.allocate(5)
      if edit arena.bytes(block.offset) is some(bytes) { bytes.copy_from("hover") }
      steps = arena.release(block.offset)
      Console.print("allocated in {block.steps} steps, and released in {steps}")
    }

demo/main.stet goes on to handle a refusal.

| Call | What it does |
|-|-|
| `Arena.new(capacity)` | Makes an arena of 16 to 2^32 - 8 bytes, in multiples of 8. Check a number from outside with `Capacity.of(n)`. |
| `allocate(size)` | Returns a new block's `offset` and the `steps` taken, or fails with `NoRoom`. The size can be any Int, and a negative one is always refused. |
| `allocate_up_to(size)` | Allocates, and settles for less if it has to. Returns the block's `offset`, the `size` that it got and the `steps` taken, or fails with `NoRoom`. |
| `release(offset)` | Gives a block back and returns the steps taken, or fails with `NotLive`. |
| `resize(offset, size)` | Changes a live block's size where it stands and returns the steps taken, or fails with `NotLive` or `NoRoom`. |
| `resize_limit(offset)` | Returns the largest size that `resize` would accept now, or none if the offset isn't live. |
| `reallocate(offset, size)` | Resizes a block if it can, and otherwise moves it. Returns its `offset`, the `steps` taken and the bytes `copied`, or fails with `NotLive` or `NoRoom`. |
| `bytes(offset)` | Lends a live block's bytes, to read or edit. There are exactly as many as were asked for, or as `allocate_up_to` gave. |
| `is_live(offset)` | Says whether a live block has that offset. |
| `capacity()` | Returns the arena's size. |
| `survey()` | Adds up the space that's in use, free, or spent on headers and padding. |

Both failures carry their `steps` too, and the ceilings are `allocate_ceiling`, `release_ceiling`, `resize_ceiling` and `reallocate_ceiling`. `new` and `survey` have no ceiling, so keep them out of the control loop. Forget an offset once you've released it, since the next block may get the same one.

While you edit one block you can't borrow another. To copy between two, go through an array on the stack, since `copy` would use the system's heap.

## Settling for less
`allocate_up_to` gives the block that `allocate` would. If `allocate` would refuse, it gives all of the largest free block that it can find, less the 8-byte header, so use the `size` that it returns. You can ask for more than the arena holds, up to the largest Int. It's only refused if the size is negative or no block is free. It's an allocation like any other, and its ceiling is `allocate_ceiling`.

**The block that it finds is within 1/32 of the largest, but isn't always the largest.** It's the first in the list of the highest size class that has any, since no ceiling could cover a walk along that list. If blocks of 1,040 and then 1,024 bytes are released, a request for 2,000 gets 1,016, and so does one for 1,032. With free blocks of about 150,000 bytes, you can get up to 4,088 fewer than the largest would hold.

## Changing a block's size
A block's *stretch* is the block, with its header and padding, plus the free block straight after it, if there is one. `resize` accepts any size from 0 to the stretch less 8, so a block can always shrink, even in a full arena. The rest of the stretch becomes one free block at once, or padding if it's under 16 bytes. The block keeps its contents up to the smaller size, and the bytes that it gains aren't cleared. Nothing is moved or copied, so the time doesn't depend on any size.

`reallocate` does the same if it can. Otherwise it allocates a new block while the old one is still live, copies the contents, and releases the old one, so use the `offset` that it returns from then on. If that allocation is refused, your block stays as it was.

**A move takes time in proportion to `copied`, and its steps don't count that.** So `reallocate_ceiling` alone doesn't bound a call's time. On a deadline, use `resize`, or budget for copying the block's old size.

## Steps and space
A *step* is one read or one write of a 32-bit word of bookkeeping, or one bit scan. That covers headers, links, list heads and bitmaps. A block under 4 KiB has its size class looked up in a table in place of a scan, which is one step too. Arithmetic, comparisons and bounds checks are free, and so is reading the fixed size of the arena or of its map of live offsets. A step isn't a unit of time, since any read may miss the cache.

| The worst allocation | Steps | The worst release | Steps |
|-|-:|-|-:|
| Try the first block of its own class | 3 | Check the offset, and mark it released | 2 |
| Scan the bitmaps for a larger block | 7 | Read its header | 1 |
| Take that out of its list | 6 | Merge with the next block | 9 |
| List what's split off | 11 | Merge with the previous block | 9 |
| Write the header, and mark it live | 4 | List the merged block | 11 |

| The worst resize | Steps | The worst reallocation | Steps |
|-|-:|-|-:|
| Check the offset, and read two headers | 3 | Find that it doesn't fit where it stands | 3 |
| Take the next block out of its list | 8 | Allocate the new block | 31 |
| Write the header | 2 | Read the size to copy | 1 |
| List the rest of the stretch | 11 | Release the old block | 32 |

Each power of two has 32 size classes. A block has an 8-byte header, is padded to a multiple of 8, and takes at least 16 bytes in all. Outside the arena there are 3.3 KB of list heads and bitmaps, and a map of live offsets that's 1/64 of the arena's size. heap/layout.stet draws a block.

## The flight
    stet build src/flight/main.stet -o tmp/flight
    tmp/flight

This flies a simulated quadcopter for 20 minutes at 1,000 ticks a second. Its autopilot steers by readings that pass through the arena, while eight tasks take blocks of 8 bytes to 160 KB, keep them for up to 15 seconds, and give them back. Every block's contents are checked when it's released. The run takes about 2 seconds and 5 MB on the machine that it was tuned on, and prints:

    Flew for 1200 s, at most 0.3 m off its route.
    Made 38,847,332 requests of an arena of 4,194,304 bytes.

    Steps            calls   mean  worst  ceiling
    allocated   19,423,666   13.5     31       31
    refused              0      -      -       31
    released    19,423,666   14.0     32       32

    Space over the whole flight      bytes
    arena that was reached       3,301,017  100.0%
    most in use at once          2,587,317   78.4%
    wasted                         713,700   21.6%

    Space at the fullest survey      bytes
    in use                       2,545,853   60.7%
    headers and padding             24,803    0.6%
    largest free block           1,119,120   26.7%
    other free blocks              504,528   12.0%

    Damaged blocks: 0
    After the flight: 0 live blocks, 1 free block

`--seconds`, `--arena` and `--seed` change the flight. Try `tmp/flight --arena 2500000` to see requests refused. A space always separates the fields of a row. If a count would touch its label, as in a flight of 62,000 seconds, the whole column of calls widens by just enough.

With `--resize`, each camera frame is taken at 160,000 bytes, filled, and trimmed to its size by `resize`. Each map block is doubled by `reallocate` halfway through its life, or stays as it is if that's refused. The table of steps then ends with these lines, whose rows include the calls that were refused:

    resized         17,726   22.7     24       24
    reallocated    102,680   41.2     63       67
    Bytes copied: 201,991,297

## Timing it
bench/control_loop.stet makes an hour's calls of a control loop, 116 million in all, as any caller would. It takes about 6 seconds on a 2.3 GHz Xeon, and most of that is the caller's own copying and checking of blocks. bench/odd_loads.stet times tiny arenas, blocks that always split and merge, and sizes that seldom fit. Time them with `stet build`, since `stet run` doesn't optimize.

`allocate`, `allocate_up_to`, `release` and `resize` are inline, and each call of them adds a few hundred instructions to a program. If you call them from many places, wrap them in functions of your own.

## What's proved
These hold for an arena of any size, after any series of calls, and whatever you write in your blocks.

- **Live blocks never overlap.** Each is inside the arena, at a multiple of 8, and `bytes` lends exactly as many bytes as were last asked for, or as `allocate_up_to` returned.
- **A block keeps its contents until it's released.** No allocation or release changes them, and nor does filling, resizing or reallocating another block. A block whose size changes keeps them up to the smaller size, even if it moves.
- **Once everything is released, the arena is one free block,** and it then accepts any size from 0 to its capacity less 8.
- **No allocation, release, resize or reallocation takes more steps than its ceiling,** even if it's refused, and each reports the steps that it took. "Where the proofs stop" says what that count relies on.
- **A refused call leaves the arena exactly as it was.** Every `NoRoom` has the size as you gave it.
- **No call panics,** whatever numbers you pass, once `new` has made the arena.
- An allocation, release, resize or reallocation always ends, and never uses the system's heap. The same goes for `resize_limit`.
- `survey` always ends. Its three totals of bytes add up to the capacity, and it reports the true size of the largest free block.

Allocating and releasing:
- `allocate` refuses a size that's negative, or more than the capacity less 8, in 0 steps.
- It accepts any other size while a free block is 1/32 larger than the block that it needs, counting the header and padding. It also does so while there's that much room between live blocks, allowing each its header and 16 bytes of padding. A closer fit may be refused.
- `allocate_up_to` is refused exactly when the size is negative or there's no free block. If `allocate` would accept the size, it gives that size, with the same offset and steps.
- It never gives more than you asked for. If it gives less, that's all of a free block less its header, and no free block was 1/32 larger than that one. An empty arena gives your size or its capacity less 8, whichever is smaller.
- An allocation returns an offset that wasn't live, and makes it live. A release is accepted exactly when its offset is live, and makes it stop being live. Neither changes whether any other offset is.
- Each block size falls in the size class that covers it. No class is wider than 8 bytes or 1/32 of its smallest size, whichever is more.

Changing a block's size:
- `resize` and `reallocate` fail with `NotLive`, and `resize_limit` is none, exactly when the offset isn't live. A negative size is never accepted.
- `resize` accepts exactly the sizes from 0 to `resize_limit`, which is all the room up to the next live block's header or the end of the arena. So a shrink is always accepted. What the block doesn't need of that room becomes one free block, unless it's under 16 bytes. The same offsets stay live.
- `reallocate` does the same with those sizes, and returns the same offset with 0 bytes copied. If it accepts a larger size, the block moves to an offset that wasn't live, `copied` is its old size, and its old offset is the only one that stops being live.
- A move has the same 1/32 promise as `allocate`. The room that the block itself takes doesn't count as free.

The claims are in flightalloc.stet and proved.stet, and those about size classes are in heap/size_class.stet. They rest on one invariant, which is in heap/invariant.stet.

### Where the proofs stop
- `new` panics if you give it a bad capacity, and it can run out of memory. It's proved not to panic otherwise. An index outside the bytes that you were lent panics too.
- The proofs count a step for each call of the accesses that `steps_taken` lists in heap/counted.stet. That each makes just one read, write, scan or lookup is only tested, as below. Outside that file, the compiler rejects code that copies, compares or swaps bookkeeping, makes new words of it, or borrows the arena's bytes during a counted call. Only `reallocate` may copy the arena's bytes, which takes no steps. These ways around the count remain, though the code uses none of them:
  - a new function in that file that reaches a word, and isn't in that list
  - a second copy of bytes in `Blocks.copy_contents`, which is what `reallocate` moves contents with
  - bookkeeping that's kept in a plain field, or a scan or a table lookup that's made without the `Meter`
  - a second field of one of that file's types, which `swap` could exchange with the first
  - a read inside a `require`, by a helper in flightalloc.stet that gets a second `Meter` from `start_count`
- No claim limits work that touches no bookkeeping, such as a loop of arithmetic, or the work of `resize_limit`, `is_live` and `bytes`. That's only tested, as below.
- Of the flight, it's only proved that the survey that it keeps adds up to the arena's size.

The build keeps about 50 bounds checks that the proofs show can't fail, and `stet add` lists them as unproved guards, along with the loop in `survey`. A program that writes to a block proves the package's invariant again, which adds about a minute to its first `stet prove`. It can then say `claim never panics` of its own calls. `must not panic` rejects calls that have those checks, such as `allocate`, `release`, `bytes` and `survey`, so use `must only panic explicitly` with that claim, as slow/importer.sh does.

## What's only tested
- Each counted access makes one read, write, scan or lookup. heap/counted_source.tests reads its source, with the `require`s, types and `size` functions that run with it, and fails on anything more, or anything that it doesn't know. It doesn't read machine code, so it wouldn't see the compiler or the standard library make two accesses for one line, such as a `load_le32`.
- The machine code of `allocate`, `allocate_up_to`, `release`, `resize`, `resize_limit`, `is_live` and `bytes` has no loop and no call, and at most 500 instructions each. That of `reallocate` has no loop, at most 1,500 instructions, and one call, which copies. test/straight_line.sh reads it, for the machine that the test runs on.
- All four ceilings can be reached.
- A block moves to just where `allocate` would put it.
- Which block `allocate_up_to` settles for, of those within 1/32 of the largest.
- A survey's counts of blocks, and how its bytes are divided among the three totals.
- The flight notices damage to any of its blocks.
- No two fields of a row in the flight's report touch, and its counts of calls line up.
- Each call gives the same offset, refusal and steps as the untuned allocator in tests/plain_arena.tests.

tests/model.tests makes generated series of calls on both the arena and a plain list of blocks, in arenas of up to 4 MiB and with blocks of up to 1 MiB. It also tries the 1/32 limit at its edge, for blocks of 256 bytes to 2 MiB. tests/same_answers.tests makes the comparison with the untuned allocator. test/uncounted.sh plants uncounted accesses in a copy of the package, and expects the compiler to reject each. test/two_accesses.sh plants extra work in every counted access, and expects heap/counted_source.tests to catch it. The other scripts in test/ compare the whole flight with its saved report, and work at the top of the largest arena, which takes 4 GiB of memory.

`stet test --scripts` doesn't run slow/importer.sh, which proves a program that has added the package. Run it after you change a proof, since it's stricter than `stet prove` is here.
