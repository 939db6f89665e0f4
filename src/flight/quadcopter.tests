// Flies for a minute, with no readings after the given tick.
fn furthest_off_route(last_reading: Int) -> F64 {
  var quadcopter = Quadcopter.new(), rng = random.new(1), reading = [u8(0); reading_size]
  var furthest = 0.0, leg = Leg.first()
  for tick in 0..60 * ticks_per_second {
    if tick <= last_reading {
      quadcopter.write_reading(edit reading)
      quadcopter.steer(reading, leg)
    }

    quadcopter.drift(edit rng)
    furthest = max(furthest, quadcopter.metres_off_route(leg))
    leg = leg.next()
  }

  furthest
}

test "the autopilot keeps within a metre of the route" { expect furthest_off_route(60_000) < 1.0 }

test "without readings it's blown away" { expect furthest_off_route(20_000) > 20.0 }

test "each leg runs from its tick's point to the next one's" {
  var leg = Leg.first()
  for tick in 0..100 {
    expect leg.start == route(tick) and leg.end == route(tick + 1)
    leg = leg.next()
  }
}
