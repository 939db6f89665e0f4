import flightalloc { Survey }

test "a broken promise fails the flight" {
  var outcome = mission.fly(100, 4096, 1)
  expect kept_its_promises(outcome)
  match each(0..8) {
    0 => outcome.record.allocations.worst = allocate_ceiling + 1
    1 => outcome.record.refusals.worst = allocate_ceiling + 1
    2 => outcome.record.releases.worst = release_ceiling + 1
    3 => outcome.damaged_blocks = 1
    4 => outcome.at_end.live_blocks = 1
    5 => outcome.record.resizes.worst = resize_ceiling + 1
    6 => outcome.record.reallocations.worst = reallocate_ceiling + 1
    else => outcome.at_end.free_blocks = 2
  }

  expect not kept_its_promises(outcome)
}

test cost_row {
  "released", Costs { calls: 1000, steps: 14_500, worst: 30 }, 32, 22 => "released         1,000   14.5     30       32"
  "reallocated", Costs { calls: 1000, steps: 40_500, worst: 66 }, 67, 22 => "reallocated      1,000   40.5     66       67"
  "refused", Costs {}, 31, 22                                         => "refused              0      -      -       31"
}

test space_row {
  "wasted", 1000, 8000 => "wasted                           1,000   12.5%"
  "wasted", 0, 0       => "wasted                               0       -"
}

// The lines that this part of the report prints.
fn printed_by(print: fn()) -> List<Text> {
  before = Console.print.calls.size
  print()
  Console.print.calls[before..].flat_map(call => call.args.t.lines().map(line => "{line}"))
}

// The table of steps, from its heading to its last row.
fn steps_table(record: Record, resize: Bool) -> Text {
  lines = printed_by(() => print_costs(record, resize))
  lines[1..lines.size - if resize { 1 } else { 0 }].join("\n")
}

fn record_of_pairs(calls: Int) -> Record {
  Record {
    allocations: Costs { calls, steps: calls * 27 / 2, worst: 31 },
    releases: Costs { calls, steps: calls * 14, worst: 32 },
    fullest: Survey {},
  }
}

test "the column of calls keeps its width while every count fits" {
  expect steps_table(record_of_pairs(999_999_999), resize: false) == """
    Steps            calls   mean  worst  ceiling
    allocated  999,999,999   13.5     31       31
    refused              0      -      -       31
    released   999,999,999   14.0     32       32
    """
}

test "the column of calls widens for a flight of 62,000 seconds" {
  expect steps_table(record_of_pairs(1_003_553_725), resize: false) == """
    Steps             calls   mean  worst  ceiling
    allocated 1,003,553,725   13.5     31       31
    refused               0      -      -       31
    released  1,003,553,725   14.0     32       32
    """
}

test "the column of calls widens for the tightest row, which needn't have the largest count" {
  record = Record {
    ..record_of_pairs(19_000_000_000),
    refusals: Costs { calls: 450, steps: 1800, worst: 5 },
    resizes: Costs { calls: 17_000_000, steps: 385_900_000, worst: 24 },
    reallocations: Costs { calls: 1_000_000_000, steps: 41_200_000_000, worst: 63 },
  }

  expect steps_table(record, resize: true) == """
    Steps               calls   mean  worst  ceiling
    allocated  19,000,000,000   13.5     31       31
    refused               450    4.0      5       31
    released   19,000,000,000   14.0     32       32
    resized        17,000,000   22.7     24       24
    reallocated 1,000,000,000   41.2     63       67
    """
}

// A generated Int is seldom of a middling length, so the tests below draw each number's length.
type Digits = Int where 0 <= it <= 18

fn nines(digits: Digits) -> Int { 10.pow(digits) - 1 }

data DrawnCosts { calls: Digits, steps: Digits, worst: Digits }

fn DrawnCosts.costs(self) -> Costs {
  Costs { calls: nines(@calls), steps: nines(@steps), worst: nines(@worst) }
}

fn record_of(drawn: [DrawnCosts; 5]) -> Record {
  Record {
    allocations: drawn[0].costs(),
    refusals: drawn[1].costs(),
    releases: drawn[2].costs(),
    resizes: drawn[3].costs(),
    reallocations: drawn[4].costs(),
    fullest: Survey {},
  }
}

test "every row of steps splits into its five fields" (drawn: [DrawnCosts; 5], resize: Bool) {
  for row in steps_table(record_of(drawn), resize).lines() { expect row.words().count() == 5 }
}

test "the counts line up, with no more width than they need" (
  drawn: [DrawnCosts; 5],
  resize: Bool,
) {
  text = steps_table(record_of(drawn), resize)
  lines = text.lines()
  (heading, rows) = (lines[0], lines[1..])
  end = (try heading.find_bytes("calls")) + "calls".size
  for at, row in rows {
    expect row[..end].ends_with(" {nines(drawn[at].calls).with_commas()}") and row[end] == ' '
  }

  expect end == 22 or (end > 22 and rows.any(row => row[..end].count(" ") == 1))
}

test "every row of space splits into its label and two numbers" (drawn: [Digits; 6]) {
  fullest = Survey {
    requested_bytes: nines(drawn[0]),
    overhead_bytes: nines(drawn[1]),
    free_bytes: nines(drawn[2]),
    largest_free_block: nines(drawn[3]),
  }

  record = Record { peak_bytes: nines(drawn[4]), high_water: nines(drawn[5]), fullest }
  lines = printed_by(() => print_space(record))
  rows = lines.filter(line => not line.is_empty() and not line.starts_with("Space "))
  expect rows.size == 7
  for row in rows {
    expect row.words().filter(word => not word.bytes.any(byte => byte.is_letter())).size == 2
  }
}
