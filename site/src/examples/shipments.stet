// Three invented shipments, so that there's something to look at without a logger.
import ../files/papers { Papers }
import ../rules/face { Face }
import ../rules/log { Log, day, hour, minute, second }
import ../rules/vector { Vector }
import ./recorder { Recorder }

pub table Shipment | title: Str {
  cabinet          | "Cabinet that arrived damaged"
  forklift         | "Dented, but never dropped"
  parcel           | "Parcel with a 16 g logger"
}

pub fn Shipment.log(self) -> Log {
  match self {
    :cabinet => cabinet()
    :forklift => forklift()
    :parcel => parcel()
  }
}

const cabinet_handovers = """
  2026-11-02 13:00, Road carrier
  2026-11-05 17:00, Warehouse
  2026-11-09 07:00, Delivery firm
  2026-11-15 10:00, Customer
  """

pub fn Shipment.papers(self) -> Papers {
  if self == :cabinet { Papers { lines: cabinet_handovers } } else { Papers {} }
}

fn toward(faces: [Face]) -> Vector {
  var total = Vector {}
  for face in faces { total += face.outward() }
  total
}

// Leaves the crate standing until this time on this day. Every log starts at six in the morning.
fn wait_until(edit crate: Recorder, day_number: Int, at_hour: Int, at_minute: Int) {
  crate.rest((day_number - 1) * day + (at_hour - 6) * hour + at_minute * minute - crate.now)
}

fn load(edit crate: Recorder) {
  crate.carry(5 * minute)
  crate.rest(25 * minute)
}

// A day's driving, with a break in the middle.
fn drive(edit crate: Recorder, hours: Int, roughness: F64) {
  crate.ride(hours * hour / 2, roughness)
  crate.rest(45 * minute)
  crate.ride(hours * hour / 2, roughness * 0.8)
  crate.rest(10 * minute)
}

fn cabinet() -> Log {
  var crate = Recorder(40_000, 7)
  wait_until(edit crate, 1, 13, 10)
  load(edit crate)
  drive(edit crate, 6, 0.11)

  // At the first depot, a forklift sets it down hard.
  wait_until(edit crate, 2, 8, 42)
  crate.carry(3 * minute)
  crate.drop(0.15, toward([:bottom]), 24)
  wait_until(edit crate, 3, 5, 30)
  load(edit crate)
  crate.ride(3 * hour, 0.15)
  crate.pothole(0.9)
  drive(edit crate, 8, 0.13)
  wait_until(edit crate, 4, 6, 15)
  drive(edit crate, 10, 0.1)
  load(edit crate)

  // In the warehouse, it's hit by a fork, and later pushed over and left for the weekend.
  wait_until(edit crate, 5, 10, 20)
  crate.knock(toward([:back]), 1.0, 14)
  wait_until(edit crate, 5, 16, 47)
  crate.carry(2 * minute)
  crate.topple(Face.right.outward(), 20)
  wait_until(edit crate, 8, 7, 5)
  crate.turn(Face.top.outward())
  load(edit crate)
  drive(edit crate, 10, 0.12)
  wait_until(edit crate, 9, 6, 40)
  crate.ride(2 * hour, 0.17)
  crate.pothole(0.7)
  drive(edit crate, 6, 0.14)

  // In the small hours, it goes off the edge of a dock, onto its bottom front left corner.
  wait_until(edit crate, 11, 2, 13)
  crate.carry(4 * minute + 9 * second)
  crate.drop(0.92, Vector { x: -0.6, y: -0.8, z: -1.0 }, 12, springiness: 0.4)
  crate.rest(6 * minute)
  load(edit crate)
  wait_until(edit crate, 12, 7, 50)
  drive(edit crate, 7, 0.1)

  // It slips off the tail lift at the customer's door.
  wait_until(edit crate, 14, 9, 0)
  crate.ride(50 * minute, 0.13)
  crate.carry(3 * minute)
  crate.drop(0.3, toward([:bottom, :back]), 20)
  crate.carry(4 * minute)
  wait_until(edit crate, 15, 6, 0)
  crate.finish()
}

fn forklift() -> Log {
  var crate = Recorder(100_000, 11)
  wait_until(edit crate, 1, 9, 0)
  load(edit crate)
  crate.ride(2 * hour, 0.09)
  crate.pothole(0.8)
  drive(edit crate, 4, 0.09)
  load(edit crate)
  wait_until(edit crate, 2, 15, 31)
  crate.knock(toward([:front, :right]), 2.2, 8)
  crate.rest(20 * second)
  crate.knock(toward([:right]), 0.6, 15)
  wait_until(edit crate, 3, 7, 0)
  load(edit crate)
  drive(edit crate, 5, 0.1)
  load(edit crate)
  crate.finish()
}

fn parcel() -> Log {
  var crate = Recorder(16_000, 3)
  wait_until(edit crate, 1, 15, 0)
  crate.carry(minute)
  crate.drop(0.4, toward([:bottom]), 10)
  crate.ride(3 * hour, 0.14)
  crate.carry(2 * minute)
  crate.turn(Face.front.outward())
  crate.drop(1.25, toward([:top, :back, :right]), 8, springiness: 0.55)
  crate.carry(6 * minute)
  crate.knock(toward([:left]), 0.7, 12)
  wait_until(edit crate, 1, 23, 0)
  drive(edit crate, 6, 0.1)
  crate.turn(Face.bottom.outward())
  crate.carry(3 * minute)
  crate.ride(4 * hour, 0.18)
  crate.carry(minute)
  crate.drop(0.6, toward([:top, :left]), 9, springiness: 0.45)
  crate.rest(3 * hour)
  crate.finish()
}
