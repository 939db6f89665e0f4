import cli
import flightalloc {
  Capacity, allocate_ceiling, reallocate_ceiling, release_ceiling, resize_ceiling,
}
import ./mission { Outcome }
import ./quadcopter { ticks_per_second }
import ./recorder { Costs, Record }

// Flies a simulated quadcopter, and reports the allocator's worst cost and the space it wasted.
data Options {
  seconds: Seconds = 1200,      // how long the flight lasts
  arena: Capacity = 4_194_304,  // the arena's size in bytes
  seed: Int = 1,                // chooses the gusts and the requests
  resize: Bool,                 // trims camera frames, and doubles map blocks
}

Options is cli.Cli

type Seconds = Int
  where 1 <= it <= Int.max_value() / ticks_per_second,
    "must be at least 1, and short enough to count in milliseconds"

fn main() -> u8 {
  options = cli.read<Options>("flight") catch e { return cli.report(e) }
  outcome =
    mission.fly(options.seconds * ticks_per_second, options.arena, options.seed, options.resize)
  print_opening(options, outcome)
  print_costs(outcome.record, options.resize)
  print_space(outcome.record)
  print_ending(outcome)
  if kept_its_promises(outcome) { 0 } else { 1 }
}

// One kind of call that the flight makes, and what those calls cost.
data CallKind { name: Text, costs: Costs, ceiling: Int, needs_resize: Bool = false }

fn call_kinds(record: Record) -> List<CallKind> {
  [
    CallKind { name: "allocated", costs: record.allocations, ceiling: allocate_ceiling },
    CallKind { name: "refused", costs: record.refusals, ceiling: allocate_ceiling },
    CallKind { name: "released", costs: record.releases, ceiling: release_ceiling },
    CallKind {
      name: "resized",
      costs: record.resizes,
      ceiling: resize_ceiling,
      needs_resize: true,
    },
    CallKind {
      name: "reallocated",
      costs: record.reallocations,
      ceiling: reallocate_ceiling,
      needs_resize: true,
    },
  ]
}

fn kept_its_promises(outcome: Outcome) -> Bool {
  call_kinds(outcome.record).all(kind => kind.costs.worst <= kind.ceiling)
    and outcome.damaged_blocks == 0
    and outcome.at_end.live_blocks == 0
    and outcome.at_end.free_blocks == 1
}

fn print_opening(options: Options, outcome: Outcome) {
  requests = call_kinds(outcome.record).sum(kind => kind.costs.calls)
  Console.print(
    "Flew for {options.seconds} s, at most {outcome.furthest_off_route.to_fixed(1)} m off its route."
  )
  Console.print(
    "Made {requests.with_commas()} requests of an arena of {options.arena.with_commas()} bytes."
  )
}

fn print_costs(record: Record, resize: Bool) {
  Console.print("\n{cost_table(record, resize)}")
  if resize {
    Console.print("Bytes copied: {record.copied_bytes.with_commas()}")
  }
}

fn cost_table(record: Record, resize: Bool) -> Text {
  kinds = call_kinds(record).filter(kind => resize or not kind.needs_resize)

  // The labels and the counts share this width, so a short label leaves room for a longer count.
  var width = 22
  for kind in kinds {
    width = max(width, kind.name.size + 1 + kind.costs.calls.with_commas().size)
  }

  var text = "{"Steps".pad_end(width - "calls".size)}calls   mean  worst  ceiling"
  for kind in kinds {
    text.add("\n{cost_row(kind.name, kind.costs, kind.ceiling, width)}")
  }

  text
}

// `width` is that of the label and the count together.
fn cost_row(name: Str, costs: Costs, ceiling: Int, width: Int) -> Text {
  mean = if costs.calls == 0 { "-" } else { (F64(costs.steps) / F64(costs.calls)).to_fixed(1) }
  worst = if costs.calls == 0 { "-" } else { "{costs.worst}" }
  name
    + field(costs.calls.with_commas(), width - name.size)
    + field(mean, 7)
    + field(worst, 7)
    + field("{ceiling}", 9)
}

// Aligns text to the right. It always starts with a space, even if that takes it past `width`.
fn field(text: Str, width: Int) -> Text { " {text}".pad_start(width) }

fn print_space(record: Record) {
  Console.print("\nSpace over the whole flight      bytes")
  Console.print(space_row("arena that was reached", record.high_water, record.high_water))
  Console.print(space_row("most in use at once", record.peak_bytes, record.high_water))
  Console.print(space_row("wasted", record.high_water - record.peak_bytes, record.high_water))

  fullest = record.fullest
  capacity = fullest.requested_bytes + fullest.overhead_bytes + fullest.free_bytes
  Console.print("\nSpace at the fullest survey      bytes")
  Console.print(space_row("in use", fullest.requested_bytes, capacity))
  Console.print(space_row("headers and padding", fullest.overhead_bytes, capacity))
  Console.print(space_row("largest free block", fullest.largest_free_block, capacity))
  Console.print(
    space_row("other free blocks", fullest.free_bytes - fullest.largest_free_block, capacity)
  )
}

fn space_row(name: Str, bytes: Int, whole: Int) -> Text {
  share = if whole == 0 { "-" } else { "{(100.0 * F64(bytes) / F64(whole)).to_fixed(1)}%" }
  name.pad_end(24) + field(bytes.with_commas(), 14) + field(share, 8)
}

fn print_ending(outcome: Outcome) {
  live = outcome.at_end.live_blocks.with_noun("live block", "live blocks")
  free = outcome.at_end.free_blocks.with_noun("free block", "free blocks")
  Console.print("\nDamaged blocks: {outcome.damaged_blocks}")
  Console.print("After the flight: {live}, {free}")
}
