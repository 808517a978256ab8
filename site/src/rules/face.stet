// The crate's six faces, and which of them a blow landed on.
import ./blow { Blow, is_hard }
import ./log { Log, millisecond }
import ./vector { Vector }

// `when_up` is how the crate is lying when that face points at the sky.
pub table Face | label: Str | when_up: Str        | x: Int | y: Int | z: Int {
  top          | "Top"      | "upright"           | 0      | 0      | 1
  bottom       | "Bottom"   | "upside down"       | 0      | 0      | -1
  front        | "Front"    | "on its back"       | 0      | -1     | 0
  back         | "Back"     | "on its front"      | 0      | 1      | 0
  left         | "Left"     | "on its right side" | -1     | 0      | 0
  right        | "Right"    | "on its left side"  | 1      | 0      | 0
}

pub fn Face.outward(self) -> Vector { Vector { x: F64(@x), y: F64(@y), z: F64(@z) } }

pub table Face.opposite(self) -> Face {
  :top    => :bottom
  :bottom => :top
  :front  => :back
  :back   => :front
  :left   => :right
  :right  => :left
}

pub fn face_toward(direction: Vector) -> Face {
  Face.all.max_by(face => face.outward().dot(direction)) else panic("there are faces")
}

// One face, the two that meet at an edge, or the three that meet at a corner.
pub data Contact { faces: List<Face> } where 1 <= faces.size <= 3

pub fn Contact.text(self) -> Text {
  part = ["face", "edge", "corner"][@faces.size - 1]
  "{@faces.map(face => face.name).join(" ")} {part}"
}

pub fn Contact.outward(self) -> Vector {
  var total = Vector {}
  for face in @faces { total += face.outward() }
  total.unit()
}

// A second face shares the blow once the push leans 22 degrees toward it, which is halfway from
// flat to square on the edge.
const sharing = 0.4

// The ground pushes the crate away from whatever part it touches.
pub fn contact_for(push: Vector) -> Contact {
  main = face_toward(-push)
  strongest = main.outward().dot(-push)
  Contact {
    faces: Face.all.filter(face => face == main or face.outward().dot(-push) > sharing * strongest),
  }
}

// The direction of a blow's first pulse. What comes after that is ringing, or the rest of the crate
// slapping down, and says nothing about what hit first.
pub fn push_of(log: Log, blow: Blow) -> Vector {
  samples = log.samples[blow.first..blow.last + 1]
  opening = samples[0].in_g()
  end = samples.find_where(
    sample => not is_hard(sample, log.limit) or sample.in_g().dot(opening) <= 0.0
  )
  pulse = samples[..end else samples.size]

  // Clipping bends a sample toward an edge or a corner, so those are used only if there's no other.
  is_all_clipped = pulse.all(sample => sample.is_clipped(log.limit))
  steady = felt_before(log, blow)
  var total = Vector {}
  for sample in pulse {
    if is_all_clipped or not sample.is_clipped(log.limit) { total += sample.in_g() - steady }
  }

  total.unit()
}

pub fn contact_of(log: Log, blow: Blow) -> Contact { contact_for(push_of(log, blow)) }

// A crate that's knocked while it stands also feels its own weight, which isn't part of the push.
pub fn felt_before(log: Log, blow: Blow) -> Vector {
  earlier = log.samples[log.index_at(blow.start - 30 * millisecond)].in_g()
  if blow.fall is none and earlier.length() < 1.3 { earlier } else { Vector {} }
}
