// Runs the arena beside a plain list of its blocks. This sees only what a user would, and shares no
// code with the allocator.
import flightalloc {
  Arena, Capacity, NoRoom, NotLive, Survey, allocate_ceiling, reallocate_ceiling, release_ceiling,
  resize_ceiling,
}
import random

// A block of the arena, header and all. It's free if it has no contents.
data Block { start: Int, span: Int, contents: List<u8>? = none }

type Pair { arena: Arena, blocks: List<Block>, rng: random.Rng }

fn Pair.new(capacity: Capacity, seed: Int) -> Pair {
  Pair {
    arena: Arena.new(capacity),
    blocks: [Block { start: 0, span: capacity }],
    rng: random.new(seed),
  }
}

fn Pair.live_offsets(self) -> List<Int> {
  @blocks.filter(block => block.contents is not none).map(block => block.start + 8)
}

fn Pair.allocate(edit self, size: Size) {
  given = @arena.allocate(size) catch refusal {
    expect refusal.steps <= allocate_ceiling
    expect @may_refuse(size)
    return
  }

  expect given.steps <= allocate_ceiling and given.offset % 8 == 0
  @place(given.offset, size, [])
}

fn Pair.allocate_up_to(edit self, size: Int) {
  largest = @blocks.filter(other => other.contents is none).map(other => other.span).max()
  given = @arena.allocate_up_to(size) catch refusal {
    expect size < 0 or largest is none
    expect refusal.size == size and refusal.steps <= allocate_ceiling
    return
  }

  expect given.steps <= allocate_ceiling and 0 <= given.size <= size

  // A block that falls short is all of a free block, and none is 1/32 larger.
  if given.size < size {
    taken = Block { start: given.offset - 8, span: given.size + 8 }
    expect @may_refuse(size) and @blocks.has(taken)
    expect largest is some(span) and span * 32 < taken.span * 33
  }

  @place(given.offset, given.size, [])
}

fn Pair.may_refuse(self, size: Int) -> Bool {
  not 0 <= size <= @arena.capacity()
    or @blocks.all(other => other.contents is not none or other.span * 32 < span_for(size) * 33)
}

// The arena may choose any free block that's large enough.
fn Pair.place(edit self, offset: Int, size: Size, kept: [u8]) {
  at = @blocks.find_where(block => block.start + 8 == offset)
    else panic("no block starts at that offset")
  expect @blocks[at].contents is none and @blocks[at].span >= span_for(size)
  @settle(at, size, kept)
}

// Gives the block at this position a size, and frees what it doesn't need. It should begin with
// `kept`, and the rest of it is filled.
fn Pair.settle(edit self, at: Int, size: Size, kept: [u8]) {
  needed = span_for(size)
  rest = @blocks[at].span - needed
  if rest >= 16 {
    @blocks[at].span = needed
    @blocks.insert(at + 1, Block { start: @blocks[at].start + needed, span: rest })
  }

  added = @rng.bytes(size - kept.size)
  edit bytes = @arena.bytes(@blocks[at].start + 8) else panic("a live block has no bytes")
  bytes[kept.size..].copy_from(added)
  @blocks[at].contents = concat([kept, added])
}

fn span_for(size: Size) -> Int { max(16, (size + 15) / 8 * 8) }

fn Pair.find_live(self, offset: Int) -> Int? {
  @blocks.find_where(other => other.start + 8 == offset and other.contents is not none)
}

fn Pair.release(edit self, offset: Int) {
  found = @find_live(offset)
  steps = @arena.release(offset) catch refusal {
    expect found is none and refusal.steps <= release_ceiling
    expect @arena.bytes(offset) is none
    return
  }

  expect steps <= release_ceiling
  @free(offset)
}

fn Pair.free(edit self, offset: Int) {
  @blocks[@find_live(offset) else panic("a block that isn't live was released")].contents = none
  for at in reverse 1..@blocks.size {
    if @blocks[at - 1].contents is none and @blocks[at].contents is none {
      merged = @blocks.remove(at)
      @blocks[at - 1].span += merged.span
    }
  }
}

fn Pair.release_nth(edit self, n: Int) {
  offsets = @live_offsets()
  if not offsets.is_empty() { @release(offsets[n % offsets.size]) }
}

fn Pair.resize(edit self, offset: Int, size: Int) {
  found = @find_live(offset)
  steps = @arena.resize(offset, size) catch e {
    match e {
      NotLive(refusal) => {
        expect found is none and refusal.offset == offset and refusal.steps <= resize_ceiling
      }
      NoRoom(refusal) => {
        expect found is some(at) and not 0 <= size <= @limit_at(at)
        expect refusal.size == size and refusal.steps <= resize_ceiling
      }
    }

    return
  }

  expect steps <= resize_ceiling
  @resize_at(found else panic("a block that isn't live was resized"), size)
}

fn Pair.resize_at(edit self, at: Int, size: Int) {
  expect 0 <= size <= @limit_at(at)
  if @blocks.get(at + 1) is some(next) and next.contents is none {
    spare = @blocks.remove(at + 1)
    @blocks[at].span += spare.span
  }

  contents = @blocks[at].contents else panic("only a live block is resized")
  @settle(at, size, contents.first_items(size))
}

fn Pair.reallocate(edit self, offset: Int, size: Int) {
  found = @find_live(offset)
  given = @arena.reallocate(offset, size) catch e {
    match e {
      NotLive(refusal) => {
        expect found is none and refusal.offset == offset and refusal.steps <= reallocate_ceiling
      }
      NoRoom(refusal) => {
        expect found is some(at) and not 0 <= size <= @limit_at(at) and @may_refuse(size)
        expect refusal.size == size and refusal.steps <= reallocate_ceiling
      }
    }

    return
  }

  expect given.steps <= reallocate_ceiling
  at = found else panic("a block that isn't live was reallocated")
  if size <= @limit_at(at) {
    expect given.offset == offset and given.copied == 0
    @resize_at(at, size)
  } else {
    contents = @blocks[at].contents else panic("a live block has contents")
    expect given.copied == contents.size and not @arena.is_live(offset)
    @place(given.offset, size, contents)
    @free(offset)
  }
}

// Returns 0, which is never live, if there are no blocks.
fn Pair.nth_offset(self, n: Int) -> Int {
  offsets = @live_offsets()
  if offsets.is_empty() { 0 } else { offsets[n % offsets.size] }
}

// A size of any scale up to 2^bits, or one that's close to the block's own or to its limit.
fn Pair.new_size(edit self, offset: Int, bits: Int) -> Int {
  at = @find_live(offset) else return 8
  match @rng.below(3) {
    0 => @rng.below(2 << @rng.below(bits))
    1 => @blocks[at].span + @rng.between(-40, 16)
    else => @limit_at(at) + @rng.between(-32, 8)
  }
}

// The stretch of the block at this position, which takes in any free one after it, less a header.
fn Pair.limit_at(self, at: Int) -> Int {
  spare = if @blocks.get(at + 1) is some(next) and next.contents is none { next.span } else { 0 }
  @blocks[at].span + spare - 8
}

fn Pair.compare(self) {
  var expected = Survey {}
  for at, block in @blocks {
    if block.contents is some(contents) {
      expect @arena.bytes(block.start + 8) == contents
      expect @arena.resize_limit(block.start + 8) == @limit_at(at)
      expected.live_blocks += 1
      expected.requested_bytes += contents.size
      expected.overhead_bytes += block.span - contents.size
    } else {
      expect @arena.resize_limit(block.start + 8) is none
      expected.free_blocks += 1
      expected.free_bytes += block.span
      expected.largest_free_block = max(expected.largest_free_block, block.span)
    }
  }

  expect @arena.survey() == expected
}

fn Pair.expect_one_block_once_emptied(edit self) {
  var offsets = @live_offsets()
  @rng.shuffle(edit offsets)
  for offset in offsets { @release(offset) }

  capacity = @arena.capacity()
  expect @arena.survey()
    == Survey { free_blocks: 1, free_bytes: capacity, largest_free_block: capacity }
  expect @arena.allocate(capacity - 8).offset == 8
}

type SmallCapacity = Int where 2 <= it <= 1024  // In units of 8 bytes.
type LargeSize = Int where 0 <= it <= 9000

type Step =
  | small(u8)
  | large(LargeSize)
  | up_to(LargeSize)
  | up_to_any(Int)
  | release(u8)
  | release_near(u8)
  | release_any(Int)
  | resize(u8)
  | resize_to(u8, Int)
  | resize_near(u8, i8)
  | reallocate(u8)
  | reallocate_to(u8, Int)
  | reallocate_near(u8, i8)

test "any series of calls agrees with the plain list" (units: SmallCapacity, steps: List<Step>) {
  var pair = Pair.new(units * 8, 1)
  for step in steps {
    match step {
      :small(size) => pair.allocate(size)
      :large(size) => pair.allocate(size)
      :up_to(size) => pair.allocate_up_to(size)
      :up_to_any(size) => pair.allocate_up_to(size)
      :release(n) => pair.release_nth(n)
      :release_near(offset) => pair.release(Int(offset) * 4)
      :release_any(offset) => pair.release(offset)
      :resize(n) => {
        offset = pair.nth_offset(n)
        pair.resize(offset, pair.new_size(offset, 13))
      }
      :resize_to(n, size) => pair.resize(pair.nth_offset(n), size)
      :resize_near(offset, size) => pair.resize(Int(offset) * 4, size)
      :reallocate(n) => {
        offset = pair.nth_offset(n)
        pair.reallocate(offset, pair.new_size(offset, 13))
      }
      :reallocate_to(n, size) => pair.reallocate(pair.nth_offset(n), size)
      :reallocate_near(offset, size) => pair.reallocate(Int(offset) * 4, size)
    }

    pair.compare()
  }

  pair.expect_one_block_once_emptied()
}

// Generated lists are short, so the tests below draw their own calls, from `rng`.
fn long_run(capacity: Capacity, calls: Int, seed: Int, call: fn(edit Pair, edit random.Rng)) {
  var pair = Pair.new(capacity, seed), rng = random.stream(seed, 1)
  for _ in 0..calls {
    call(edit pair, edit rng)
    pair.compare()
  }

  pair.expect_one_block_once_emptied()
}

// This fills the arena, and keeps it full and fragmented.
test "a long run in a full arena agrees with the plain list" (seed: Int) {
  set_time_limit(120s)
  long_run(24_008, 1000, seed, (edit pair, edit rng) => {
    match rng.below(10) {
      0..=3 => pair.allocate(rng.below(2 << rng.below(12)))
      4..=5 => pair.allocate(1016 + rng.below(64))  // These share a few classes.
      6..=8 => pair.release_nth(rng.below(1000))
      else => pair.release(rng.below(3100) * 8)
    }
  })
}

// The flight's arena, with blocks of every scale up to more than its largest, of 160 KB.
test "a long run of large blocks agrees with the plain list" (seed: Int) {
  set_time_limit(120s)
  long_run(4 << 20, 200, seed, (edit pair, edit rng) => {
    match rng.below(10) {
      0..=1 => pair.allocate(rng.below(2 << rng.below(20)))
      2..=4 => pair.allocate(rng.between(40_000, 160_000))
      5..=6 => pair.allocate(155_000 + rng.below(10_000))  // These share a few classes.
      else => pair.release_nth(rng.below(1000))
    }
  })
}

// Sizes change in a full and fragmented arena, of small blocks or of ones like camera frames.
test "a long run of changing sizes agrees with the plain list" (seed: Int) {
  set_time_limit(120s)
  (capacity, bits, calls) = each((6008, 9, 400), (1 << 19, 18, 40))
  long_run(capacity, calls, seed, (edit pair, edit rng) => {
    offset = pair.nth_offset(rng.below(1000))
    match rng.below(10) {
      0..=2 => pair.allocate(rng.below(2 << rng.below(bits)))
      3..=4 => pair.release(offset)
      5..=7 => pair.resize(offset, pair.new_size(offset, bits))
      else => pair.reallocate(offset, pair.new_size(offset, bits))
    }
  })
}

test "a long run of settling for less agrees with the plain list" (seed: Int) {
  set_time_limit(120s)
  (capacity, bits, calls) = each((12_008, 11, 300), (1 << 19, 19, 30))
  long_run(capacity, calls, seed, (edit pair, edit rng) => {
    offset = pair.nth_offset(rng.below(1000))
    match rng.below(10) {
      0..=4 => pair.allocate_up_to(rng.below(1 << (bits - rng.below(5))))
      5..=7 => pair.release(offset)
      8 => pair.resize(offset, pair.new_size(offset, bits))
      else => pair.reallocate(offset, pair.new_size(offset, bits))
    }
  })
}

// Random runs seldom come this close to the limit. The only free blocks are one that's just 1/32
// larger than is needed, and one that's slightly too small and was released after it.
test "a block that's 1/32 larger than is needed is found, at every scale" {
  set_time_limit(120s)
  power = 1 << each(8..=20)
  for needed in [power, power + 8, power + power / 4 + 8, 2 * power - power / 32, 2 * power - 8] {
    large = (needed * 33).ceil_div(32).round_up(8)
    var pair = Pair.new(large + 16 + (needed - 8) + 16, 1)
    for span in [large, 16, needed - 8, 16] { pair.allocate(span - 8) }
    pair.release(8)
    pair.release(large + 16 + 8)
    pair.allocate(needed - 8)
    expect pair.live_offsets().has(8)
    pair.compare()
  }
}
