// Runs the arena beside a plain list of its blocks. This sees only what a user would, and shares no
// code with the allocator.
import flightalloc { Arena, Capacity, Survey, allocate_ceiling, release_ceiling }
import random

// A stretch of the arena, header and all. It's free if it has no contents.
data Stretch { start: Int, span: Int, contents: List<u8>? = none }

type Pair { arena: Arena, stretches: List<Stretch>, rng: random.Rng }

fn Pair.new(capacity: Capacity, seed: Int) -> Pair {
  Pair {
    arena: Arena.new(capacity),
    stretches: [Stretch { start: 0, span: capacity }],
    rng: random.new(seed),
  }
}

fn Pair.live_offsets(self) -> List<Int> {
  @stretches.filter(stretch => stretch.contents is not none).map(stretch => stretch.start + 8)
}

// The arena may choose any free stretch that's large enough.
fn Pair.allocate(edit self, size: Size) {
  needed = max(16, (size + 15) / 8 * 8)
  block = @arena.allocate(size) catch refusal {
    expect refusal.steps <= allocate_ceiling
    expect @stretches.all(other => other.contents is not none or other.span * 32 < needed * 33)
    return
  }

  expect block.steps <= allocate_ceiling and block.offset % 8 == 0
  at = @stretches.find_where(stretch => stretch.start + 8 == block.offset)
    else panic("the block isn't at the start of a stretch")
  expect @stretches[at].contents is none and @stretches[at].span >= needed

  rest = @stretches[at].span - needed
  if rest >= 16 {
    @stretches[at].span = needed
    @stretches.insert(at + 1, Stretch { start: @stretches[at].start + needed, span: rest })
  }

  contents = @rng.bytes(size)
  edit bytes = @arena.bytes(block.offset) else panic("a new block has no bytes")
  bytes.copy_from(contents)
  @stretches[at].contents = contents
}

fn Pair.release(edit self, offset: Int) {
  found = @stretches.find_where(other => other.start + 8 == offset and other.contents is not none)
  steps = @arena.release(offset) catch refusal {
    expect found is none and refusal.steps <= release_ceiling
    expect @arena.bytes(offset) is none
    return
  }

  expect steps <= release_ceiling
  @stretches[found else panic("a block that isn't live was released")].contents = none
  for at in reverse 1..@stretches.size {
    if @stretches[at - 1].contents is none and @stretches[at].contents is none {
      merged = @stretches.remove(at)
      @stretches[at - 1].span += merged.span
    }
  }
}

fn Pair.release_nth(edit self, n: Int) {
  offsets = @live_offsets()
  if not offsets.is_empty() { @release(offsets[n % offsets.size]) }
}

// The block at this position, plus the free one straight after it, less a header.
fn Pair.limit_at(self, at: Int) -> Int {
  spare = if @stretches.get(at + 1) is some(next) and next.contents is none { next.span } else { 0 }
  @stretches[at].span + spare - 8
}

fn Pair.compare(self) {
  var expected = Survey {}
  for at, stretch in @stretches {
    if stretch.contents is some(contents) {
      expect @arena.bytes(stretch.start + 8) == contents
      expect @arena.resize_limit(stretch.start + 8) == @limit_at(at)
      expected.live_blocks += 1
      expected.requested_bytes += contents.size
      expected.overhead_bytes += stretch.span - contents.size
    } else {
      expect @arena.resize_limit(stretch.start + 8) is none
      expected.free_blocks += 1
      expected.free_bytes += stretch.span
      expected.largest_free_block = max(expected.largest_free_block, stretch.span)
    }
  }

  expect @arena.survey() == expected
}

fn Pair.expect_one_block_once_emptied(edit self) {
  var offsets = @live_offsets()
  @rng.shuffle(edit offsets)
  for offset in offsets { @release(offset) }

  capacity = @arena.capacity()
  expect @arena.survey()
    == Survey { free_blocks: 1, free_bytes: capacity, largest_free_block: capacity }
  expect @arena.allocate(capacity - 8).offset == 8
}

type SmallCapacity = Int where 2 <= it <= 1024  // In units of 8 bytes.
type LargeSize = Int where 0 <= it <= 9000
type Step = small(u8) | large(LargeSize) | release(u8) | release_near(u8) | release_any(Int)

test "any series of calls agrees with the plain list" (units: SmallCapacity, steps: List<Step>) {
  var pair = Pair.new(units * 8, 1)
  for step in steps {
    match step {
      :small(size) => pair.allocate(size)
      :large(size) => pair.allocate(size)
      :release(n) => pair.release_nth(n)
      :release_near(offset) => pair.release(Int(offset) * 4)
      :release_any(offset) => pair.release(offset)
    }

    pair.compare()
  }

  pair.expect_one_block_once_emptied()
}

// Generated lists are short, so this one fills the arena and keeps it full and fragmented.
test "a long run in a full arena agrees with the plain list" (seed: Int) {
  set_time_limit(120s)
  var pair = Pair.new(24_008, seed), rng = random.stream(seed, 1)
  for _ in 0..1000 {
    match rng.below(10) {
      0..=3 => pair.allocate(rng.below(2 << rng.below(12)))
      4..=5 => pair.allocate(1016 + rng.below(64))  // These share a few classes.
      6..=8 => pair.release_nth(rng.below(1000))
      else => pair.release(rng.below(3100) * 8)
    }

    pair.compare()
  }

  pair.expect_one_block_once_emptied()
}

// The flight's arena, with blocks of every scale up to more than its largest, of 160 KB.
test "a long run of large blocks agrees with the plain list" (seed: Int) {
  set_time_limit(120s)
  var pair = Pair.new(4 << 20, seed), rng = random.stream(seed, 1)
  for _ in 0..200 {
    match rng.below(10) {
      0..=1 => pair.allocate(rng.below(2 << rng.below(20)))
      2..=4 => pair.allocate(rng.between(40_000, 160_000))
      5..=6 => pair.allocate(155_000 + rng.below(10_000))  // These share a few classes.
      else => pair.release_nth(rng.below(1000))
    }

    pair.compare()
  }

  pair.expect_one_block_once_emptied()
}

// Random runs seldom come this close to the limit. The only free blocks are one that's just 1/32
// larger than is needed, and one that's slightly too small and was released after it.
test "a block that's 1/32 larger than is needed is found, at every scale" {
  set_time_limit(120s)
  power = 1 << each(8..=20)
  for needed in [power, power + 8, power + power / 4 + 8, 2 * power - power / 32, 2 * power - 8] {
    large = (needed * 33).ceil_div(32).round_up(8)
    var pair = Pair.new(large + 16 + (needed - 8) + 16, 1)
    for span in [large, 16, needed - 8, 16] { pair.allocate(span - 8) }
    pair.release(8)
    pair.release(large + 16 + 8)
    pair.allocate(needed - 8)
    expect pair.live_offsets().has(8)
    pair.compare()
  }
}
