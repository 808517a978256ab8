// A pretend logger in a pretend crate. It writes the example shipments, and gives the tests logs
// whose true story is known. It shares no thresholds or formulas with the rules.
import math { pi, tau }
import random
import ../rules/log { Limit, Log, Sample, is_in_order, millisecond, minute, second, seconds }
import ../rules/vector { Vector }

const gravity = 9.80665
const fast_step = millisecond / 2

pub type Recorder {
  limit: Limit,
  sensor_noise: F64,
  rng: random.Rng,
  samples: List<Sample> = [],
  pub readonly now: Int = 0,
  up: Vector = Vector { z: 1.0 },
  // The frame goes on ringing after a blow, starting at this size.
  ring: Vector = Vector {},
  rung_at: Int = 0,
}
  claim is_in_order(@samples) and every sample in @samples { sample.time <= @now }

// `sensor_noise` is the standard deviation in each direction, in g.
pub fn Recorder.new(limit: Limit, seed: Int, sensor_noise: F64 = 0.005) -> Recorder {
  Recorder { limit, sensor_noise, rng: random.new(seed) }
}

pub fn Recorder.finish(edit self) -> Log {
  @record(@up, 0)
  Log(@samples, @limit)
}

fn Recorder.noise(edit self) -> Vector {
  Vector { x: @rng.normal(), y: @rng.normal(), z: @rng.normal() }
}

fn Recorder.ringing(self) -> Vector {
  age = seconds(@now - @rung_at)
  if age > 0.1 { Vector {} } else { @ring * ((-age / 0.006).exp() * (tau * 170.0 * age).sin()) }
}

// Writes one sample, and moves the clock on.
fn Recorder.record(edit self, felt: Vector, step: Size) {
  sensed = (felt + @ringing() + @noise() * @sensor_noise) * 1000.0
  @samples.push(Sample {
    time: @now,
    x: sensed.x.round().to_int_clamped(-@limit, @limit),
    y: sensed.y.round().to_int_clamped(-@limit, @limit),
    z: sensed.z.round().to_int_clamped(-@limit, @limit),
  })

  @now += step
}

// Records for a while. `felt` is given how far through it is, from 0 to 1.
fn Recorder.play(edit self, length: Int, step: Int, felt: fn(F64) -> Vector) {
  for elapsed in 0..length by step {
    @record(felt(F64(elapsed) / F64(length)), min(step, length - elapsed))
  }
}

fn Recorder.stand(edit self, length: Int, step: Int) {
  up = @up
  @play(length, step, _ => up)
}

pub fn Recorder.rest(edit self, length: Int) { @stand(length, minute) }

// `roughness` is the typical size of the vertical shaking, in g. It comes and goes with the road.
pub fn Recorder.ride(edit self, length: Int, roughness: F64) {
  end = @now + length
  while @now < end {
    minutes = seconds(@now) / 60.0
    size = roughness * (1.0 + 0.3 * (minutes / 7.0).sin() + 0.2 * (minutes / 2.3).sin())
    shake = @up * @rng.normal().clamp(-3.0, 3.0) + @noise() * 0.3
    @record(@up + shake * size, min(5 * second, end - @now))
  }
}

// On a forklift or a hand truck, the crate leans one way and another.
pub fn Recorder.carry(edit self, length: Int) {
  (up, phase) = (@up, @rng.float() * tau)
  @play(length, 125 * millisecond, part => {
    time = part * seconds(length)
    lean = Vector { x: (time / 5.0 + phase).sin(), y: (time / 8.0).cos(), z: (time / 6.0).sin() }
    step = 0.07 * (time * 11.0).sin() + 0.04 * (time * 1.9).sin()
    fade = min(1.0, 10.0 * min(part, 1.0 - part))
    (up + lean * (0.3 * fade)).unit() * (1.0 + step)
  })
}

// Turns the crate gently, by a quarter turn at most.
pub fn Recorder.turn(edit self, up: Vector) {
  from = @up
  @play(6 * second, 50 * millisecond, part => {
    eased = part * part * (3.0 - 2.0 * part)
    (from * (1.0 - eased) + up * eased).unit()
  })

  @up = up
  @stand(2 * second, 50 * millisecond)
}

// Half a sine wave, which changes the crate's speed by `speed` meters a second.
fn Recorder.strike(edit self, push: Vector, speed: F64, length: Int, steady: Vector = Vector {}) {
  peak = pi / 2.0 * speed / (seconds(length) * gravity)
  @play(length, fast_step, part => steady + push.unit() * (peak * (pi * part).sin()))
  (@ring, @rung_at) = ((push.unit() + @noise() * 0.3) * (-0.1 * peak), @now)
}

fn Recorder.fly(edit self, time: F64) {
  @play((time * F64(second)).to_int_clamped(0, minute), fast_step, _ => Vector {
    x: 0.03,
    y: -0.02,
  })
}

// The crate comes down at this speed, and hops until there's too little left to leave the ground.
fn Recorder.land(edit self, push: Vector, speed: F64, length: Int, springiness: F64) {
  var falling = speed, direction = push
  loop {
    rising = falling * springiness
    @strike(direction, falling + rising, length)
    if rising < 0.2 { break }
    @fly(2.0 * rising / gravity)
    (falling, direction) = (rising, direction.unit() * 0.5 + @up)
  }

  @stand(800 * millisecond, 2 * millisecond)
}

// `onto` points out through the part that hits first. The crate ends up as it was.
pub fn Recorder.drop(edit self, meters: F64, onto: Vector, pulse_ms: Int, springiness: F64 = 0.35) {
  @stand(800 * millisecond, 2 * millisecond)
  time = (2.0 * meters / gravity).sqrt()
  @fly(time)
  @land(-onto, gravity * time, pulse_ms * millisecond, springiness)
}

// A tall crate goes over like a felled tree. Halfway up it, the sensor is all but weightless for a
// moment on the way, which mustn't be taken for a drop.
pub fn Recorder.topple(edit self, up: Vector, pulse_ms: Int) {
  tallness = 1.6
  var angle = 0.05, spin = 0.3
  while angle < pi / 2.0 {
    speeding = 1.5 * gravity * angle.sin() / tallness
    along = angle.cos() - spin * spin * tallness / 2.0 / gravity
    across = angle.sin() - speeding * tallness / 2.0 / gravity
    @record(@up * along + up * across, millisecond)
    spin += speeding * seconds(millisecond)
    angle += spin * seconds(millisecond)
  }

  @up = up
  @land(up, spin * tallness / 2.0, pulse_ms * millisecond, 0.15)
}

// Something hits the part that `on` points out through, while the crate stands where it is.
pub fn Recorder.knock(edit self, on: Vector, speed: F64, pulse_ms: Int) {
  @stand(500 * millisecond, 2 * millisecond)
  @strike(-on, speed, pulse_ms * millisecond, steady: @up)
  @stand(500 * millisecond, 2 * millisecond)
}

// The truck's bed throws the crate up at this speed, and it comes down again.
pub fn Recorder.pothole(edit self, speed: F64) {
  up = @up
  @play(
    second,
    2 * millisecond,
    part => up * (1.0 + 0.15 * (part * 19.0).sin() + 0.08 * (part * 75.0).sin()),
  )
  @strike(up, speed, 24 * millisecond)
  @fly(2.0 * speed / gravity)
  @land(up, speed, 30 * millisecond, 0.1)
}
