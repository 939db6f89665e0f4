// Times the arena under a control loop's load, with no quadcopter and no report in the way. It
// prints a digest of every offset and step count, so two builds can be seen to give the same
// answers.
import flightalloc { Arena }
import random

// Each task runs once in `period` ticks, and takes `blocks` blocks. Their sizes and their lifetimes
// in ticks are drawn from the given ranges.
table Task | period: Int | blocks: Int | sizes: (Int, Int) | lives: (Int, Int) {
  motors   | 1           | 5           | (8, 24)           | (1, 2)
  gyro     | 1           | 8           | (24, 40)          | (1, 8)
  log      | 1           | 1           | (20, 120)         | (100, 2000)
  filter   | 2           | 3           | (200, 1800)       | (1, 4)
  radio    | 2           | 1           | (16, 280)         | (5, 400)
  lidar    | 12          | 1           | (1000, 12_000)    | (20, 150)
  map      | 24          | 2           | (64, 4000)        | (500, 15_000)
  camera   | 60          | 1           | (40_000, 160_000) | (50, 200)
}

// This is more than any block's lifetime.
const calendar_size = 1 << 14

type ControlLoop {
  arena: Arena,
  rng: random.Rng,
  // What each block is filled from.
  pattern: List<u8>,
  // The offsets to release at each tick, which wraps around.
  calendar: List<List<Int>>,
  calls: Int = 0,
  digest: Int = 0,
}

fn ControlLoop.run(edit self, task: Task, tick: Int) {
  for _ in 0..task.blocks {
    size = @rng.between(task.sizes.0, task.sizes.1)
    due = tick + @rng.between(task.lives.0, task.lives.1)
    block = @arena.allocate(size)
    edit bytes = @arena.bytes(block.offset) else panic("a new block is live")
    bytes.copy_from(@pattern[..size])
    @calendar[due % calendar_size].push(block.offset)
    @count(block.offset * 64 + block.steps)
  }
}

fn ControlLoop.release_due(edit self, tick: Int) {
  while @calendar[tick % calendar_size].pop() is some(offset) {
    bytes = @arena.bytes(offset) else panic("a block is live until it's released")
    if bytes != @pattern[..bytes.size] { panic("a block was damaged") }
    @count(@arena.release(offset))
  }
}

fn ControlLoop.count(edit self, answer: Int) {
  @calls += 1
  @digest = @digest *% 31 +% answer
}

// Takes the number of seconds to run for, which is an hour's if it's left out.
fn main() {
  seconds = (Env.args().first() else "3600").to_int() else panic("seconds must be a number")
  var rng = random.new(1)
  pattern = rng.bytes(160_000)
  var control = ControlLoop {
    arena: Arena.new(4 << 20),
    rng,
    pattern,
    calendar: List.filled(calendar_size, List<Int>()),
  }

  for tick in 0..seconds * 1000 {
    control.release_due(tick)
    for task in Task.all {
      if tick % task.period == 0 { control.run(task, tick) }
    }
  }

  Console.print("{control.calls.with_commas()} calls, with the digest {control.digest}")
  Console.print("{control.arena.survey()}")
}
