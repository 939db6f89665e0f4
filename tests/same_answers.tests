// Makes the same calls on the arena and on its plain version, and expects the same offsets, the
// same refusals and the same steps.
import flightalloc { Arena, Capacity, NoRoom, NotLive }
import random
import ./plain_arena { Answer, PlainArena }

type Twins { arena: Arena, plain: PlainArena, live: List<Int> = [] }

fn Twins.new(capacity: Capacity) -> Twins {
  Twins { arena: Arena.new(capacity), plain: PlainArena.new(capacity) }
}

fn Twins.allocate(edit self, size: Int) -> Int? {
  expected = @plain.allocate(size)
  block = @arena.allocate(size) catch refusal {
    expect Answer { offset: none, steps: refusal.steps } == expected
    return none
  }

  expect Answer { offset: block.offset, steps: block.steps } == expected
  expect @arena.bytes(block.offset)?.size == size
  @live.push(block.offset)
  block.offset
}

fn Twins.allocate_up_to(edit self, size: Int) {
  expected = @plain.allocate_up_to(size)
  block = @arena.allocate_up_to(size) catch refusal {
    expect (Answer { offset: none, steps: refusal.steps }, refusal.size) == expected
    return
  }

  expect (Answer { offset: block.offset, steps: block.steps }, block.size) == expected
  @live.push(block.offset)
}

fn Twins.release(edit self, offset: Int) {
  expected = @plain.release(offset)
  expect @arena.is_live(offset) == (expected.offset is not none)
  steps = @arena.release(offset) catch refusal {
    expect Answer { offset: none, steps: refusal.steps } == expected
    return
  }

  expect Answer { offset, steps } == expected
  _ = @live.swap_remove(@live.find_last(offset) else panic("a released block was live"))
}

fn Twins.release_nth(edit self, n: Int) {
  if not @live.is_empty() { @release(@live[n % @live.size]) }
}

fn Twins.resize(edit self, offset: Int, size: Int) {
  expected = @plain.resize(offset, size)
  steps = @arena.resize(offset, size) catch e {
    taken = match e {
      NotLive(refusal) => refusal.steps
      NoRoom(refusal) => refusal.steps
    }

    expect Answer { offset: none, steps: taken } == expected
    return
  }

  expect Answer { offset, steps } == expected
}

fn Twins.reallocate(edit self, offset: Int, size: Int) {
  expected = @plain.reallocate(offset, size)
  block = @arena.reallocate(offset, size) catch e {
    steps = match e {
      NotLive(refusal) => refusal.steps
      NoRoom(refusal) => refusal.steps
    }

    expect Answer { offset: none, steps } == expected
    return
  }

  expect Answer { offset: block.offset, steps: block.steps } == expected
  @live[@live.find(offset) else panic("a reallocated block was live")] = block.offset
}

// Returns 0, which is never live, if there are no blocks.
fn Twins.nth_offset(self, n: Int) -> Int {
  if @live.is_empty() { 0 } else { @live[n % @live.size] }
}

type SmallCapacity = Int where 2 <= it <= 1024  // In units of 8 bytes.
type LargeSize = Int where 0 <= it <= 9000

type Call =
  | small(u8)
  | large(LargeSize)
  | any_size(Int)
  | up_to(Int)
  | release(u8)
  | release_any(Int)

test "any series of calls gets the plain answers" (units: SmallCapacity, calls: List<Call>) {
  var twins = Twins.new(units * 8)
  for call in calls {
    match call {
      :small(size) => _ = twins.allocate(size)
      :large(size) => _ = twins.allocate(size)
      :any_size(size) => _ = twins.allocate(size)
      :up_to(size) => twins.allocate_up_to(size)
      :release(n) => twins.release_nth(n)
      :release_any(offset) => twins.release(offset)
    }
  }
}

test "a long run in a full arena gets the plain answers" (seed: Int) {
  var twins = Twins.new(24_008), rng = random.new(seed)
  for _ in 0..1000 {
    match rng.below(10) {
      0..=3 => _ = twins.allocate(rng.below(2 << rng.below(13)))
      4 => _ = twins.allocate(480 + rng.below(64))  // Here classes start to have several spans.
      5..=8 => twins.release_nth(rng.below(1000))
      else => twins.release(rng.below(3100) * 8)
    }
  }
}

test "a long run of changing sizes gets the plain answers" (seed: Int) {
  var twins = Twins.new(24_008), rng = random.new(seed)
  for _ in 0..1000 {
    size = rng.below(2 << rng.below(13)) - 1
    offset = if rng.below(10) == 0 {
      rng.below(6100) * 4
    } else {
      twins.nth_offset(rng.below(1000))
    }

    match rng.below(10) {
      0..=2 => _ = twins.allocate(size)
      3..=4 => twins.release(offset)
      5..=7 => twins.resize(offset, size)
      else => twins.reallocate(offset, size)
    }
  }
}

test "a long run of settling for less gets the plain answers" (seed: Int) {
  var twins = Twins.new(24_008), rng = random.new(seed)
  for _ in 0..1000 {
    match rng.below(10) {
      0..=2 => twins.allocate_up_to(rng.below(2 << rng.below(15)) - 1)
      3..=5 => twins.allocate_up_to(1016 + rng.below(64))  // These share a few classes.
      else => twins.release_nth(rng.below(1000))
    }
  }
}

test "every size gets the plain answers, in a hole of any size near it" {
  for size in 0..1100 {
    for hole_size in max(0, size - 24)..=size + 24 by 8 {
      var twins = Twins.new(4096)
      hole = try twins.allocate(hole_size)
      _ = twins.allocate(1)
      twins.release(hole)
      twins.release(try twins.allocate(size))
    }
  }
}

test "every offset in or near a full arena gets the plain answer" {
  capacity = each(16, 24, 248, 256, 264, 512)
  var twins = Twins.new(capacity)
  while twins.allocate(8) is not none {}
  for offset in -16..capacity + 300 { twins.release(offset) }
  expect twins.live.is_empty()
}

test "a control loop's load gets the plain answers" {
  set_time_limit(120s)
  var twins = Twins.new(4 << 20), rng = random.new(1), calendar = List.filled(8000, List<Int>())
  for tick in 0..4000 {
    for offset in calendar[tick] { twins.release(offset) }
    for _ in 0..16 {
      (size, life) = match rng.below(1000) {
        0..=1 => (rng.between(1000, 160_000), rng.between(20, 200))
        2..=99 => (rng.between(200, 1800), rng.between(1, 4))
        100..=179 => (rng.between(8, 280), rng.between(5, 3999))
        else => (rng.between(8, 40), rng.between(1, 8))
      }

      calendar[tick + life].push(try twins.allocate(size))
    }
  }
}
