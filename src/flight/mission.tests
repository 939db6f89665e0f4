import ./recorder { damage }

// The survey of an empty arena.
fn one_free_block(capacity: Int) -> Survey {
  Survey { free_blocks: 1, free_bytes: capacity, largest_free_block: capacity }
}

test "the calendar and the noise are large enough for every task" {
  expect Task.all.all(task => 1 <= task.lives.0 and task.lives.1 < calendar_size)
  expect Task.all.all(task => task.sizes.1 < noise_size)
  expect Task.camera.sizes.1 <= raw_frame_size < noise_size
  expect 2 * Task.map.sizes.1 < noise_size and Task.map.lives.0 / 2 >= 1
}

test "a flight gives everything back unharmed, however short of room it is" {
  capacity = each(16, 4096, 1 << 16, 1 << 22)
  outcome = fly(6 * ticks_per_second, capacity, 1)
  expect outcome.damaged_blocks == 0
  expect outcome.record.releases.calls == outcome.record.allocations.calls
  expect (outcome.record.refusals.calls == 0) == (capacity == 1 << 22)
  expect outcome.at_end == one_free_block(capacity)
}

test "a flight whose surveys all find the arena empty reports it as free" {
  fullest = fly(ticks_per_second, 16, 2).record.fullest
  expect fullest == one_free_block(16)
}

test "a damaged block is noticed" {
  var mission = Mission.new(4096, 1)
  mission.run(:gyro, 0)
  mission.noise.fill(0)  // The blocks no longer match what they were copied from.
  mission.release_everything()
  expect mission.damaged_blocks == 8
}

test "a damaged reading is noticed" {
  var mission = Mission.new(4096, 1)
  mission.control(Leg.first())
  damage(edit mission.recorder, try mission.reading, 0)
  mission.control(Leg.first().next())
  expect mission.damaged_blocks == 1
}

type Ticks = Int where 0 <= it < 4

// The blocks are found by asking the arena, so this covers any kind that the mission takes.
test "damage to any live block is noticed once" (before: Ticks, after: Ticks, n: Size, at: Size) {
  var mission = Mission.new(512, 1), leg = Leg.first()
  for tick in 0..=before + after {
    mission.run_tick(tick, leg)
    leg = leg.next()
    if tick == before {
      offsets = List.filled_by(512, offset => offset)
      live = offsets.filter(offset => mission.recorder.arena.is_live(offset))
      damage(edit mission.recorder, live[n % live.size], at)
    }
  }

  mission.release_everything()
  expect mission.damaged_blocks == 1
}

// A mission that's high enough for every task to run, and holds no blocks.
fn aloft(capacity: Capacity) -> Mission {
  var mission = Mission.new(capacity, 1, resizes: true), leg = Leg.first()
  while mission.quadcopter.height() < Task.camera.height {
    mission.control(leg)
    leg = leg.next()
  }

  mission.release_everything()
  mission
}

test "a camera frame is taken at its full size, trimmed, and still checked" {
  var mission = aloft(1 << 18)
  mission.run(:camera, 0)
  expect mission.recorder.record.peak_bytes == 160_000
    and mission.recorder.record.resizes.calls == 1
  expect 40_000 <= mission.recorder.contents(8).size < 160_000

  damaged = each(0, 1)
  if damaged == 1 { damage(edit mission.recorder, 8, 39_999) }
  mission.release_everything()
  expect mission.damaged_blocks == damaged
}

test "a map block is doubled halfway through its life, and stays as it is if that's refused" {
  has_room = each(true, false)
  var mission = aloft(1 << 16)
  mission.run(:map, 0)
  if not has_room {
    while mission.recorder.store("x") is not none {}
  }

  // A block is watched by how it changes the bytes that are in use.
  var changes = List<(Int, Int)>(), in_use = mission.recorder.arena.survey().requested_bytes
  first = mission.recorder.contents(8).size
  for tick in 1..calendar_size {
    before = mission.recorder.record
    mission.release_due(tick)
    mission.double_due(tick)
    if mission.recorder.record != before {
      now = mission.recorder.arena.survey().requested_bytes
      changes.push((tick, now - in_use))
      in_use = now
    }
  }

  (released, _) =
    try changes.first_where(((_, bytes)) => bytes == if has_room { -2 * first } else { -first })
  expect changes.has((released / 2, if has_room { first } else { 0 }))
  expect mission.recorder.record.reallocations.calls == 2 and mission.damaged_blocks == 0
}

test "damage to a map block is noticed, before it's doubled or in either half after" {
  var mission = aloft(1 << 16)
  mission.run(:map, 0)
  (is_doubled, at_end) = each((false, false), (true, false), (true, true))
  if is_doubled {
    for tick in 1..calendar_size { mission.double_due(tick) }
  }

  offset =
    try List.filled_by(1 << 16, at => at).first_where(at => mission.recorder.arena.is_live(at))
  damage(
    edit mission.recorder,
    offset,
    if at_end { mission.recorder.contents(offset).size - 1 } else { 0 },
  )
  mission.release_everything()
  expect mission.damaged_blocks == 1
}

test "a flight that changes sizes gives everything back unharmed, however short of room it is" {
  capacity = each(16, 1 << 16, 1 << 18, 1 << 22)
  outcome = fly(6 * ticks_per_second, capacity, 1, resizes: true)
  expect outcome.damaged_blocks == 0
  expect outcome.record.releases.calls == outcome.record.allocations.calls

  // The log's blocks fill a smaller arena, and leave no room for the map's.
  expect (outcome.record.reallocations.calls > 0) == (capacity >= 1 << 18)
  expect outcome.at_end == one_free_block(capacity)
}
