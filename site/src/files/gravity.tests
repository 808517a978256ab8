// Whether a file has gravity in it, whatever the shaking.
import math { tau }
import random
import ../rules/vector { Vector }
import ./log_file { Problem, read_log }

type Percent = Int where 0 <= it <= 100
type Hertz = Int where 1 <= it <= 30

// Half of the shaking is at one pitch and half is random. `size` is in the file's own unit.
data Road { pitch: Hertz, sideways: Percent, step: u8, seed: u8 }

fn Road.file(self, gravity: Vector, size: F64) -> Text {
  var rng = random.new(@seed), text = "time (ms),x,y,z\n"
  step = [5, 20, 1000, 60_000][@step % 4]
  across = F64(@sideways) / 100.0
  for i in 0..2000 {
    // A road keeps no exact time, so a slow logger catches it anywhere in its swing.
    time = F64(i * step) / 1000.0 * (1.0 + 0.0001 * rng.normal())
    hum = Vector { z: (tau * F64(@pitch) * 1.03 * time).sin() }
    hiss = Vector { x: across * rng.normal(), y: across * rng.normal(), z: rng.normal() }
    felt = gravity + (hum + hiss * 0.7) * size
    text.add("{i * step},{felt.x.to_fixed(3)},{felt.y.to_fixed(3)},{felt.z.to_fixed(3)}\n")
  }

  text
}

test "no shaking passes for gravity" (road: Road, size: Percent) {
  scale = each(2.0, 20.0, 2000.0)
  expect read_log(road.file(Vector {}, scale * F64(size) / 100.0)) fails Problem.no_gravity
}

test "gravity is found, in its unit, through shaking of up to half a g" (
  road: Road,
  size: Percent,
) {
  (per_g, up) = (each(1.0, 9.807, 1000.0), Vector { x: 0.6, z: -0.8 })
  samples = read_log(road.file(up * per_g, per_g * F64(size) / 200.0)).samples
  expect (samples.sum(sample => Int(sample.x)) / samples.size - 600).abs() <= 50
}

test "gravity is found on a road so rough that some readings point the other way" {
  road = Road { pitch: 4, sideways: 98, step: 0, seed: 130 }
  expect read_log(road.file(Vector { x: 0.6, z: -0.8 }, 0.48)) succeeds
}
