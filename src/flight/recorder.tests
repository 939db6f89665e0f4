test "it records each kind of call, and the most space that was used" {
  var recorder = Recorder.new(64)
  first = try recorder.store("altitude!")
  second = try recorder.store("yaw")
  expect recorder.store("a reading that won't fit") is none
  recorder.take_survey()
  recorder.release(first)
  recorder.take_survey()
  expect recorder.contents(second) == "yaw"

  record = recorder.record
  expect record.allocations.calls == 2 and record.refusals.calls == 1 and record.releases.calls == 1
  expect record.peak_bytes == 12 and record.high_water == 35
  expect record.fullest.requested_bytes == 12 and record.fullest.overhead_bytes == 28
}

test "a trim is counted, even if it's refused, and gives back the space that it cuts off" {
  var recorder = Recorder.new(64)
  offset = try recorder.store("altitude and heading")
  recorder.trim(offset, 8)
  recorder.trim(offset, 57)
  _ = try recorder.store("pitch and roll")
  expect recorder.contents(offset) == "altitude"
  expect recorder.record.resizes == Costs { calls: 2, steps: 27, worst: 24 }
  expect recorder.record.peak_bytes == 22 and recorder.record.high_water == 38
}

test "an extension is counted whether it stays, moves or is refused" {
  var recorder = Recorder.new(64)
  offset = try recorder.store("yaw")
  expect recorder.extend(offset, " and") == 8
  _ = try recorder.store("x")
  expect recorder.extend(8, " roll") == 40
  expect recorder.extend(40, " and pitch too") is none
  expect recorder.contents(40) == "yaw and roll"

  record = recorder.record
  expect record.reallocations.calls == 3 and record.refusals.calls == 0
  expect record.copied_bytes == 7 and record.peak_bytes == 13 and record.high_water == 52
}

test "costs keep the total and the worst" {
  var costs = Costs {}
  for steps in [7, 30, 12] { costs.add(steps) }
  expect costs == Costs { calls: 3, steps: 49, worst: 30 }
}
