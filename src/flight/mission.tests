import ./recorder { damage }

test "the calendar and the noise are large enough for every task" {
  expect Task.all.all(task => 1 <= task.lives.0 and task.lives.1 < calendar_size)
  expect Task.all.all(task => task.sizes.1 < noise_size)
}

test "a flight gives everything back unharmed, however short of room it is" {
  capacity = each(16, 4096, 1 << 16, 1 << 22)
  outcome = fly(6 * ticks_per_second, capacity, 1)
  expect outcome.damaged_blocks == 0
  expect outcome.record.releases.calls == outcome.record.allocations.calls
  expect (outcome.record.refusals.calls == 0) == (capacity == 1 << 22)
  expect outcome.at_end
    == Survey { free_blocks: 1, free_bytes: capacity, largest_free_block: capacity }
}

test "a flight whose surveys all find the arena empty reports it as free" {
  fullest = fly(ticks_per_second, 16, 2).record.fullest
  expect fullest == Survey { free_blocks: 1, free_bytes: 16, largest_free_block: 16 }
}

test "a damaged block is noticed" {
  var mission = Mission.new(4096, 1)
  mission.run(:gyro, 0)
  mission.noise.fill(0)  // The blocks no longer match what they were copied from.
  mission.release_everything()
  expect mission.damaged_blocks == 8
}

test "a damaged reading is noticed" {
  var mission = Mission.new(4096, 1)
  mission.control(Leg.first())
  damage(edit mission.recorder, try mission.reading, 0)
  mission.control(Leg.first().next())
  expect mission.damaged_blocks == 1
}

type Ticks = Int where 0 <= it < 4

// The blocks are found by asking the arena, so this covers any kind that the mission takes.
test "damage to any live block is noticed once" (before: Ticks, after: Ticks, n: Size, at: Size) {
  var mission = Mission.new(512, 1), leg = Leg.first()
  for tick in 0..=before + after {
    mission.run_tick(tick, leg)
    leg = leg.next()
    if tick == before {
      offsets = List.filled_by(512, offset => offset)
      live = offsets.filter(offset => mission.recorder.arena.is_live(offset))
      damage(edit mission.recorder, live[n % live.size], at)
    }
  }

  mission.release_everything()
  expect mission.damaged_blocks == 1
}
