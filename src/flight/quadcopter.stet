// A quadcopter as a point mass in gusty wind, and the autopilot that keeps it on its route.
import math { pi, tau }
import random

// One pass of the control loop takes a millisecond.
pub const ticks_per_second = 1000

const tick_seconds = 1.0 / F64(ticks_per_second)
const gravity = 9.81
const sortie_seconds = 60.0

// East, north and up.
pub type Vector = [F64; 3]

// A sensor reading is a position and a velocity, as six 32-bit floats.
pub const reading_size = 24

pub type Quadcopter {
  position: Vector = [0.0; 3],
  velocity: Vector = [0.0; 3],
  wind: Vector = [0.0; 3],
  // The acceleration that the motors give. They keep it until they're told another.
  thrust: Vector = [0.0; 3],
}

pub fn Quadcopter.new() -> Quadcopter { Quadcopter {} }

pub fn Quadcopter.height(self) -> F64 { @position[2] }

// Where the quadcopter should be. Each minute it takes off, flies a figure of eight, and lands.
fn route(tick: Int) -> Vector {
  phase = F64(tick) * tick_seconds / sortie_seconds
  lift = (pi * phase).sin().powi(2)
  [60.0 * lift * (tau * phase).sin(), 30.0 * lift * (2.0 * tau * phase).sin(), 40.0 * lift]
}

// One tick of the route. Each point takes three sines, so it's worked out once and then kept.
pub type Leg { tick: Int, start: Vector, end: Vector }

pub fn Leg.first() -> Leg { Leg { tick: 0, start: route(0), end: route(1) } }

pub fn Leg.next(self) -> Leg { Leg { tick: @tick + 1, start: @end, end: route(@tick + 2) } }

pub fn Quadcopter.metres_off_route(self, leg: Leg) -> F64 {
  var squares = 0.0
  for axis in 0..3 { squares += (leg.start[axis] - @position[axis]).powi(2) }
  squares.sqrt()
}

pub fn Quadcopter.write_reading(self, edit reading: [u8]) {
  for axis in 0..3 {
    reading.store_le32(axis * 8, F32(@position[axis]).bits())
    reading.store_le32(axis * 8 + 4, F32(@velocity[axis]).bits())
  }
}

// Sets the motors from a reading, which is all that the autopilot knows of where it is.
pub fn Quadcopter.steer(edit self, reading: [u8], leg: Leg) {
  for axis in 0..3 {
    position = F64(F32.from_bits(reading.load_le32(axis * 8)))
    velocity = F64(F32.from_bits(reading.load_le32(axis * 8 + 4)))
    target_velocity = (leg.end[axis] - leg.start[axis]) / tick_seconds
    correction = 16.0 * (leg.start[axis] - position) + 8.0 * (target_velocity - velocity)
    @thrust[axis] = correction.clamp(-gravity, gravity)  // The motors can do no more.
  }

  @thrust[2] += gravity
}

// Lets one tick pass.
pub fn Quadcopter.drift(edit self, edit rng: random.Rng) {
  for axis in 0..3 {
    @wind[axis] = 0.999 * @wind[axis] + 0.2 * (rng.float() - 0.5)
    weight = if axis == 2 { gravity } else { 0.0 }
    @velocity[axis] += (@thrust[axis] + @wind[axis] - weight) * tick_seconds
    @position[axis] += @velocity[axis] * tick_seconds
  }

  if @position[2] < 0.0 { (@position[2], @velocity) = (0.0, [0.0; 3]) }
}
