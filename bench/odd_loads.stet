// Times loads that are unlike a control loop's, so that tuning for that one can't quietly slow
// them.
import flightalloc { Arena }
import random

const rounds = 5_000_000

// Each arena is made for a single block.
fn tiny_arenas() -> Int {
  var steps = 0
  for round in 0..rounds {
    var arena = Arena.new(64)
    block = arena.allocate(round % 57)
    steps += block.steps + arena.release(block.offset)
  }

  steps
}

// Each block is split from the only free one, and merged with it again.
fn lone_blocks() -> Int {
  var arena = Arena.new(1 << 20), steps = 0
  for round in 0..rounds {
    block = arena.allocate(round % 100_000)
    steps += block.steps + arena.release(block.offset)
  }

  steps
}

// Sizes of every scale, which seldom fit exactly, in an arena that's too small for them all.
fn scattered_sizes() -> Int {
  var arena = Arena.new(1 << 20), rng = random.new(1), offsets = [0; 1024], steps = 0
  for _ in 0..rounds {
    slot = rng.below(offsets.size)
    steps += arena.release(offsets[slot]) catch refusal { refusal.steps }
    offsets[slot] = 0
    block = arena.allocate(rng.below(2 << rng.below(16))) catch refusal {
      steps += refusal.steps
      continue
    }

    offsets[slot] = block.offset
    steps += block.steps
  }

  steps
}

fn time(name: Str, load: fn() -> Int) {
  start = Clock.monotonic()
  steps = load()
  nanoseconds = (Clock.monotonic() - start).float_seconds() * 1e9 / F64(rounds)
  Console.print("{name}: {nanoseconds.to_fixed(1)} ns a round, and {steps.with_commas()} steps")
}

fn main() {
  time("tiny arenas", () => tiny_arenas() catch _ { panic("an empty arena has room") })
  time("lone blocks", () => lone_blocks() catch _ { panic("an empty arena has room") })
  time("scattered sizes", () => scattered_sizes())
}
