# flightalloc
This package is a memory allocator for code that has a deadline, such as a quadcopter's control loop. It hands out blocks of a fixed arena by offset, and finds them by two-level segregated fit, without walking any list.

Each call counts its work in *steps*. A step is one read or write of a 32-bit word of bookkeeping, or one bit scan. However fragmented the arena is, **an allocation takes at most 31 steps and a release at most 32.** Resizing a block takes at most 24, or 67 if it may move. A simulated flight comes with the package, to show those ceilings holding.

## Using an arena
Add the package to your project with `stet add PATH/TO/flightalloc local/flightalloc`. Then put this in src/main.stet, and run it with `stet run`:

    import local/flightalloc { Arena }

    fn main() {
      var arena = Arena.new(4096)
      block = arena.allocate(5)
      if edit arena.bytes(block.offset) is some(bytes) { bytes.copy_from("hover") }
      _ = arena.allocate(5000) catch refusal { Console.print("{refusal}") }
      steps = arena.release(block.offset)
      Console.print("allocated in {block.steps} steps, and released in {steps}")
    }

It prints:

    the arena has no room for a block of size 5000
    allocated in 30 steps, and released in 23

A block is *live* from when it's allocated until it's released. These are the calls:

| Call | What it does |
|-|-|
| `Arena.new(capacity)` | Makes an arena of 16 to 2^32 - 8 bytes, in multiples of 8. |
| `allocate(size)` | Returns a new block's `offset` and the `steps` taken. |
| `allocate_up_to(size)` | Allocates, and settles for less if it has to, so use the `size` that it also returns. |
| `release(offset)` | Gives a block back, and returns the steps taken. |
| `resize(offset, size)` | Changes a block's size where it stands, and returns the steps taken. |
| `resize_limit(offset)` | Returns the largest size that `resize` would accept now, or none if the offset isn't live. |
| `reallocate(offset, size)` | Resizes a block if it can, and otherwise moves it. Returns the `offset` to use from then on, the `steps` taken and the bytes `copied`. |
| `bytes(offset)` | Lends a block's bytes to read or edit, or returns none if the offset isn't live. |
| `is_live(offset)` | Says whether a live block has that offset. |
| `capacity()` | Returns the arena's size. |
| `survey()` | Adds up the space that's in use, free, or spent on headers and padding. |

A call that's refused fails with `NoRoom` for a size, or `NotLive` for an offset, and both carry their `steps`. The ceilings are the constants `allocate_ceiling`, which also covers `allocate_up_to`, `release_ceiling`, `resize_ceiling` and `reallocate_ceiling`. Before you rely on them, read "Limits that could hurt you", below.

## Running the flight
Run these from the top of this package:

    stet build src/flight/main.stet -o tmp/flight
    tmp/flight

This flies a simulated quadcopter for 20 minutes at 1,000 ticks a second. Its autopilot steers by readings that pass through the arena, while eight tasks take blocks of 8 bytes to 160 KB, keep them for up to 15 seconds, and check their contents as they give them back. It takes about 2 seconds, and prints:

    Flew for 1200 s, at most 0.3 m off its route.
    Made 38,847,332 requests of an arena of 4,194,304 bytes.

    Steps            calls   mean  worst  ceiling
    allocated   19,423,666   13.5     31       31
    refused              0      -      -       31
    released    19,423,666   14.0     32       32

    Space over the whole flight      bytes
    arena that was reached       3,301,017  100.0%
    most in use at once          2,587,317   78.4%
    wasted                         713,700   21.6%

    Space at the fullest survey      bytes
    in use                       2,545,853   60.7%
    headers and padding             24,803    0.6%
    largest free block           1,119,120   26.7%
    other free blocks              504,528   12.0%

    Damaged blocks: 0
    After the flight: 0 live blocks, 1 free block

`--seconds`, `--arena` and `--seed` change the flight. Try `tmp/flight --arena 2500000` to see requests refused.

With `--resize`, each camera frame is taken at 160,000 bytes and trimmed by `resize`, and each map block is doubled by `reallocate` halfway through its life. The table of steps then ends with these lines, which count refused calls too:

    resized         17,726   22.7     24       24
    reallocated    102,680   41.2     63       67
    Bytes copied: 201,991,297

## What's proved
These hold for an arena of any size, after any series of calls, and whatever you write in your blocks.

- **Live blocks never overlap.** Each is inside the arena, at a multiple of 8, and lends exactly as many bytes as were last asked for, or as `allocate_up_to` returned.
- **A block keeps its contents until it's released,** whatever is done to other blocks. If its size changes, it keeps them up to the smaller size, even if it moves.
- **No allocation, release, resize or reallocation takes more steps than its ceiling,** even if it's refused, and each reports the steps that it took. Those calls and `resize_limit` always end, and never use the system's heap.
- **A refused call leaves the arena exactly as it was.** A negative size is always refused, and every `NoRoom` has the size as you gave it. A call fails with `NotLive`, and `resize_limit` is none, exactly when the offset isn't live.
- **Once everything is released, the arena is one free block,** and it then accepts any size from 0 to its capacity less 8.
- **No call panics,** whatever numbers you pass, once `new` has made the arena.

More is proved of each call:

- An allocation returns an offset that wasn't live and makes it live, a release makes its offset stop being live, and a move does both. No call changes whether any other offset is live.
- `allocate` takes 0 steps to refuse a size that's negative or more than the capacity less 8. It accepts any other while a free block is 1/32 larger than the block that it needs, counting the header and padding. It also does so while there's that much room between live blocks, allowing each its header and 16 bytes of padding.
- `allocate_up_to` gives what `allocate` would, with the same offset and steps, if that accepts the size. It never gives more than you asked for. If it gives less, that's all of a free block less its header, and no free block was 1/32 larger than that one. It's refused exactly when the size is negative or no block is free, so you can ask for more than the arena holds.
- `resize` accepts exactly the sizes from 0 to `resize_limit`, so a block can always shrink. A block's *stretch* is the block plus any free block straight after it, and the limit is that less the 8-byte header. What the block doesn't need of its stretch becomes one free block, unless it's under 16 bytes.
- `reallocate` does the same with those sizes, and copies nothing. A larger size moves the block, and `copied` is then its old size. A move has the same 1/32 promise as `allocate`, but the block's own room doesn't count as free.
- `survey` always ends. Its three totals of bytes add up to the capacity, and it reports the true size of the largest free block.
- Each block size falls in the size class that covers it, and no class is wider than 8 bytes or 1/32 of its smallest size, whichever is more.

Of the flight, it's only proved that the survey that it keeps adds up to the arena's size.

## What's only tested
- Each access that the proofs count as a step makes just one read, write, scan or lookup.
- The machine code of `allocate`, `allocate_up_to`, `release`, `resize`, `resize_limit`, `is_live` and `bytes` has no loop and no call, and at most 500 instructions each, on the machine that runs the tests. That of `reallocate` has no loop, at most 1,500 instructions, and one call, which copies. No proof limits work that touches no bookkeeping, or the work of `resize_limit`, `is_live` and `bytes`.
- All four ceilings can be reached.
- Each call gives the same offset, refusal and steps as an untuned allocator. That covers which block `allocate_up_to` settles for, and that a block moves to just where `allocate` would put it.
- A survey counts the blocks correctly, and puts each byte in the right one of its three totals.
- The flight notices damage to any of its blocks. No two fields of a row in its report touch, and its counts of calls line up.

## Finer points
### Limits that could hurt you
- **A move takes time in proportion to `copied`, and its steps don't count that.** So `reallocate_ceiling` alone doesn't bound a call's time. On a deadline, use `resize`, or budget for copying the block's old size.
- **A step isn't a unit of time,** since any read may miss the cache.
- **`new` and `survey` have no ceiling,** so keep them out of the control loop.
- **A stale offset isn't always caught.** Once a block is released or moved, a new one may get its offset. A stale offset, or another arena's, then reaches whichever live block has it.
- **A request can be refused although a free block would just fit it,** if that block isn't 1/32 larger than is needed. A lone free block of 1,040 bytes holds a request for 1,032, which is refused once a block of 1,024 has been released too.
- **`allocate_up_to` doesn't always settle for the largest free block.** It takes the first in the highest size class that has any, so with those same two blocks, a request for 1,032 or 2,000 gets 1,016. With free blocks of about 150,000 bytes, you can get up to 4,088 fewer than the largest would hold.
- **A block never grows backward,** and a move needs room for the new block while the old one is still live. So `reallocate` can be refused even though the block and the free one before it would be large enough together.
- **Bytes aren't cleared.** A new block, and the part that a block gains, may hold what an earlier block did.
- **`new` panics on a bad capacity,** so check a number from outside with `Capacity.of(n)`. It can also run out of memory, and is proved not to panic otherwise. An index outside the bytes that you were lent panics too.
- **While you edit one block, you can't borrow another.** To copy between two, go through an array on the stack, since `copy` would use the system's heap.

### Steps and space
The bookkeeping is the headers, links, list heads and bitmaps. A block under 4 KiB has its size class looked up in a table in place of a scan, which is one step too. Arithmetic, comparisons and bounds checks are free, and so is reading the fixed size of the arena or of its map of live offsets.

| The worst allocation | Steps | The worst release | Steps |
|-|-:|-|-:|
| Try the first block of its own class | 3 | Check the offset, and mark it released | 2 |
| Scan the bitmaps for a larger block | 7 | Read its header | 1 |
| Take that out of its list | 6 | Merge with the next block | 9 |
| List what's split off | 11 | Merge with the previous block | 9 |
| Write the header, and mark it live | 4 | List the merged block | 11 |

| The worst resize | Steps | The worst reallocation | Steps |
|-|-:|-|-:|
| Check the offset, and read two headers | 3 | Find that it doesn't fit where it stands | 3 |
| Take the next block out of its list | 8 | Allocate the new block | 31 |
| Write the header | 2 | Read the size to copy | 1 |
| List the rest of the stretch | 11 | Release the old block | 32 |

Each power of two has 32 size classes. A block has an 8-byte header, is padded to a multiple of 8, and takes at least 16 bytes in all. Outside the arena there are 3.3 KB of list heads and bitmaps, and a map of live offsets that's 1/64 of the arena's size. heap/layout.stet draws a block.

### Ways around the count
The proofs count a step for each call of the accesses that `steps_taken` lists in heap/counted.stet. Outside that file, the compiler rejects code that copies, compares or swaps bookkeeping, makes new words of it, or borrows the arena's bytes during a counted call. Only `reallocate` may copy the arena's bytes. The code uses none of the ways that remain:

- A new function in that file could reach a word without being in that list.
- A new call of the arena could be left out of proofs/counted_calls.stet, which lists the counted ones.
- `Blocks.copy_contents`, which moves a block's contents, could make a second copy.
- Bookkeeping could be kept in a plain field, or a scan or a lookup made without the `Meter`.
- A second field of one of that file's types could be exchanged with the first by `swap`.
- A helper in flightalloc.stet could get a second `Meter` from `start_count`, and read inside a `require`.
- The compiler or the standard library could make two accesses for one line, such as a `load_le32`, since the accesses are only tested by reading their source.

### Building it into your program
`allocate`, `allocate_up_to`, `release` and `resize` are inline, and each call of them adds a few hundred instructions. If you call them from many places, wrap them in functions of your own.

The build keeps about 50 bounds checks that the proofs show can't fail, and `stet add` lists them as unproved guards, along with the loop in `survey`. A program that writes to a block proves the package's invariant again, which adds about a minute to its first `stet prove`. It can then say `claim never panics` of its own calls. `must not panic` rejects calls that have those checks, such as `allocate` and `bytes`, so use `must only panic explicitly` with that claim, as slow/importer.sh does.

### Working on the package
The claims are in flightalloc.stet, proved.stet, proofs/counted_calls.stet and heap/size_class.stet. They rest on one invariant, which is in heap/invariant.stet. Run `stet prove` and `stet test --scripts` after a change. If you changed a proof, also run slow/importer.sh, which proves a program that has added the package, and is stricter.

- tests/model.tests compares generated series of calls with a plain list of blocks, in arenas of up to 4 MiB, and tries the 1/32 limit at its edge. tests/same_answers.tests compares them with the untuned allocator.
- heap/counted_source.tests reads the source of each counted access, and fails on anything that it doesn't know. test/two_accesses.sh and test/uncounted.sh plant extra and uncounted work, and expect it to be caught.
- The other scripts in test/ read the machine code, compare whole flights with saved reports, and work in the largest arena, which takes 4 GiB of memory.
- bench/control_loop.stet times an hour's calls of a control loop, in about 6 seconds on a 2.3 GHz Xeon, and bench/odd_loads.stet times loads that are unlike it. Use `stet build` for those, since `stet run` doesn't optimize.
