// Flies the quadcopter, while its on-board tasks take and release blocks of very different sizes
// and lifetimes. Every block is filled when it's taken, and checked when it's released.
import flightalloc { Capacity, Survey }
import random
import ./calendar { Calendar, calendar_size }
import ./quadcopter { Leg, Quadcopter, reading_size, ticks_per_second }
import ./recorder { Record, Recorder }

// Each task runs once in `period` ticks while the quadcopter is at least `height` metres up. It
// takes `blocks` blocks, whose sizes and lifetimes in ticks are drawn from the given ranges.
table Task | period: Int | height: F64 | blocks: Int | sizes: (Int, Int) | lives: (Int, Int) {
  motors   | 1           | 0.0         | 4           | (8, 24)           | (1, 2)
  gyro     | 1           | 0.0         | 8           | (24, 40)          | (1, 8)
  log      | 1           | 0.0         | 1           | (20, 120)         | (100, 2000)
  filter   | 2           | 0.0         | 3           | (200, 1800)       | (1, 4)
  radio    | 2           | 0.0         | 1           | (16, 280)         | (5, 400)
  lidar    | 10          | 2.0         | 1           | (1000, 12_000)    | (20, 150)
  map      | 20          | 2.0         | 2           | (64, 4000)        | (500, 15_000)
  camera   | 33          | 20.0        | 1           | (40_000, 160_000) | (50, 200)
}

// With `--resize`, a camera frame is taken at this size, and trimmed once it's filled.
const raw_frame_size = 160_000

// A block's contents are copied from this much noise, which is more than any block's size.
const noise_size = 1 << 18

const ticks_between_surveys = ticks_per_second / 4

pub data Outcome {
  record: Record,
  damaged_blocks: Int,
  furthest_off_route: F64,
  // The arena once everything has been released.
  at_end: Survey,
}

// A block that a task holds, and the part of the noise that it should still contain.
data Held { offset: u32, start: u32, size: u32 }

// A block that's waiting to be doubled, and the tick at which it's due to be released.
data Doubling { held: Held, due: Int }

type Mission {
  // Whether tasks change the sizes of their blocks.
  resizes: Bool,
  recorder: Recorder,
  quadcopter: Quadcopter,
  rng: random.Rng,
  noise: List<u8>,
  // It covers more ticks than any block's lifetime.
  calendar: Calendar<Held>,
  // A block is here until it's halfway through its life, and only then in `calendar`.
  doublings: Calendar<Doubling>,
  // The block that holds the last tick's sensor reading.
  reading: Int? = none,
  // What that block should still contain.
  last_reading: [u8; reading_size] = [0; reading_size],
  damaged_blocks: Int = 0,
}

fn Mission.new(capacity: Capacity, seed: Int, resizes: Bool = false) -> Mission {
  var rng = random.new(seed)
  noise = rng.bytes(noise_size)
  Mission {
    resizes,
    recorder: Recorder.new(capacity),
    quadcopter: Quadcopter.new(),
    rng,
    noise,
    calendar: Calendar.new(),
    doublings: Calendar.new(),
  }
}

pub fn fly(ticks: Int, capacity: Capacity, seed: Int, resizes: Bool = false) -> Outcome {
  var mission = Mission.new(capacity, seed, resizes), leg = Leg.first(), furthest_off_route = 0.0
  for tick in 0..ticks {
    mission.run_tick(tick, leg)
    if tick % ticks_between_surveys == 0 { mission.recorder.take_survey() }
    furthest_off_route = max(furthest_off_route, mission.quadcopter.metres_off_route(leg))
    leg = leg.next()
  }

  mission.release_everything()
  Outcome {
    record: mission.recorder.record,
    damaged_blocks: mission.damaged_blocks,
    furthest_off_route,
    at_end: mission.recorder.arena.survey(),
  }
}

inline fn Mission.run_tick(edit self, tick: Int, leg: Leg) {
  @release_due(tick)
  if @resizes { @double_due(tick) }
  @control(leg)
  for task in Task.all { @run(task, tick) }
}

// A reading waits in the arena for a tick before the autopilot uses it. If there was no room for
// it, the motors stay as they were.
fn Mission.control(edit self, leg: Leg) {
  if @reading is some(offset) { @quadcopter.steer(@recorder.contents(offset), leg) }
  @release_reading()

  @quadcopter.drift(edit @rng)
  @quadcopter.write_reading(edit @last_reading)
  @reading = @recorder.store(@last_reading)
}

fn Mission.release_reading(edit self) {
  offset = @reading.take() else return
  if @recorder.contents(offset) != @last_reading { @damaged_blocks += 1 }
  @recorder.release(offset)
}

// A task that's refused a block does without it.
fn Mission.run(edit self, task: Task, tick: Int) {
  if tick % task.period != 0 or @quadcopter.height() < task.height { return }
  for _ in 0..task.blocks {
    size = @rng.between(task.sizes.0, task.sizes.1)
    match task {
      :camera if @resizes => @take_and_trim(task, size, tick)
      :map if @resizes => @take_to_double(task, size, tick)
      else => @take_to_keep(task, size, tick)
    }
  }
}

// It's inline because nearly every block is one of these.
inline fn Mission.take_to_keep(edit self, task: Task, size: Int, tick: Int) {
  (held, life) = @take_block(task, size, largest: size) else return
  @calendar.push(tick + life, held)
}

fn Mission.take_and_trim(edit self, task: Task, size: Int, tick: Int) {
  (raw, life) = @take_block(task, raw_frame_size, largest: raw_frame_size) else return
  @recorder.trim(raw.offset, size)
  @calendar.push(tick + life, Held { ..raw, size: u32(size) })
}

fn Mission.take_to_double(edit self, task: Task, size: Int, tick: Int) {
  (held, life) = @take_block(task, size, largest: 2 * size) else return
  @doublings.push(tick + life / 2, Doubling { held, due: tick + life })
}

// Takes a block, and fills it from a place in the noise with room to grow to `largest` bytes.
// Returns it with its life in ticks, or none if it's refused.
inline fn Mission.take_block(edit self, task: Task, size: Int, largest: Int) -> (Held, Int)? {
  start = @rng.below(noise_size - largest)
  life = @rng.between(task.lives.0, task.lives.1)
  offset = try @recorder.store(@noise[start..start + size])
  (Held { offset: u32(offset), start: u32(start), size: u32(size) }, life)
}

// Only a block's new half is filled, so its release still checks what the old half kept. One that's
// refused stays as it is.
fn Mission.double_due(edit self, tick: Int) {
  while @doublings.pop(tick) is some(doubling) {
    var held = doubling.held
    end = held.start + held.size
    if @recorder.extend(held.offset, @noise[end..end + held.size]) is some(offset) {
      held = Held { ..held, offset: u32(offset), size: 2 * held.size }
    }

    @calendar.push(doubling.due, held)
  }
}

fn Mission.release_due(edit self, tick: Int) {
  while @calendar.pop(tick) is some(held) {
    if @recorder.contents(held.offset) != @noise[held.start..held.start + held.size] {
      @damaged_blocks += 1
    }

    @recorder.release(held.offset)
  }
}

fn Mission.release_everything(edit self) {
  @release_reading()
  for tick in 0..calendar_size {
    while @doublings.pop(tick) is some(doubling) { @calendar.push(tick, doubling.held) }
    @release_due(tick)
  }
}
