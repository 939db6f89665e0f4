test "a broken promise fails the flight" {
  var outcome = mission.fly(100, 4096, 1)
  expect kept_its_promises(outcome)
  match each(0..8) {
    0 => outcome.record.allocations.worst = allocate_ceiling + 1
    1 => outcome.record.refusals.worst = allocate_ceiling + 1
    2 => outcome.record.releases.worst = release_ceiling + 1
    3 => outcome.damaged_blocks = 1
    4 => outcome.at_end.live_blocks = 1
    5 => outcome.record.resizes.worst = resize_ceiling + 1
    6 => outcome.record.reallocations.worst = reallocate_ceiling + 1
    else => outcome.at_end.free_blocks = 2
  }

  expect not kept_its_promises(outcome)
}

test cost_row {
  "released", Costs { calls: 1000, steps: 14_500, worst: 30 }, 32 => "released         1,000   14.5     30       32"
  "reallocated", Costs { calls: 1000, steps: 40_500, worst: 66 }, 67 => "reallocated      1,000   40.5     66       67"
  "refused", Costs {}, 31                                         => "refused              0      -      -       31"
}

test space_row {
  "wasted", 1000, 8000 => "wasted                           1,000   12.5%"
  "wasted", 0, 0       => "wasted                               0       -"
}
