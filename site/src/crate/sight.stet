// The crate as a camera sees it. Points on the screen are measured from the crate's middle.
import ../rules/face { Contact, Face }
import ../rules/vector { Vector }

const half_size = Vector { x: 40.0, y: 34.0, z: 54.0 }

// How far the crate reaches from its middle in this direction.
pub fn reach(direction: Vector) -> F64 {
  direction.x.abs() * half_size.x
    + direction.y.abs() * half_size.y
    + direction.z.abs() * half_size.z
}

// The screen's right and up, and the way to the camera, all in the crate's frame.
pub data Sight { right: Vector, up: Vector, camera: Vector }

// Looks at a crate whose `sky` is up. The camera is `around` degrees to the right of the front, and
// `above` degrees over the level.
pub fn Sight.new(sky: Vector, around: F64, above: F64) -> Sight {
  (turn, rise) = (around.to_radians(), above.to_radians())
  right = Vector { x: turn.cos(), y: turn.sin() }
  camera = Vector { x: turn.sin() * rise.cos(), y: -turn.cos() * rise.cos(), z: rise.sin() }
  Sight {
    right: tilted(right, sky),
    up: tilted(camera.cross(right), sky),
    camera: tilted(camera, sky),
  }
}

// Turns a direction by the least rotation that takes the crate's top to `sky`. That's unstable when
// the crate is nearly upside down, so then it's rolled right over first.
fn tilted(direction: Vector, sky: Vector) -> Vector {
  if sky.z < -0.3 { return rolled(tilted(direction, rolled(sky))) }
  axis = Face.top.outward().cross(sky)
  direction * sky.z + axis.cross(direction) + axis * (axis.dot(direction) / (1.0 + sky.z))
}

fn rolled(direction: Vector) -> Vector {
  Vector { x: -direction.x, y: direction.y, z: -direction.z }
}

// Looks at an upright crate from wherever shows this part best.
pub fn facing(contact: Contact) -> Sight {
  sideways = if contact.faces.has(:left) { -1.0 } else { 1.0 }
  around = if contact.faces.has(:back) { 180.0 - 35.0 * sideways } else { 35.0 * sideways }
  Sight(Face.top.outward(), around, if contact.faces.has(:bottom) { -28.0 } else { 24.0 })
}

fn Sight.on_screen(self, point: Vector) -> Text {
  "{point.dot(@right).to_fixed(3)} {(-point.dot(@up)).to_fixed(3)}"
}

pub fn Sight.shows(self, face: Face) -> Bool { face.outward().dot(@camera) > 0.001 }

// Faces that point up or toward the left are better lit. This is from 0 to 1.
pub fn Sight.shadow_on(self, face: Face) -> F64 {
  light = (@up - @right * 0.2 + @camera * 0.6).unit()
  (1.0 - face.outward().dot(light)) / 2.0
}

// A face as someone who's reading it sees it.
pub data Panel { middle: Vector, across: Vector, down: Vector, width: F64, height: F64 }

pub fn panel(face: Face) -> Panel {
  out = face.outward()
  down = if face.z == 0 { Vector { z: -1.0 } } else { Vector { y: -F64(face.z) } }
  across = out.cross(down)
  Panel {
    middle: out * reach(out),
    across,
    down,
    width: 2.0 * reach(across),
    height: 2.0 * reach(down),
  }
}

// The six numbers of the SVG matrix that lays a flat drawing onto this panel.
pub fn Sight.matrix(self, panel: Panel) -> Text {
  [panel.across, panel.down, panel.middle].map(part => @on_screen(part)).join(" ")
}

// The corners of a face, the ends of an edge, or one corner.
fn corners_of(contact: Contact) -> List<Vector> {
  side = panel(contact.faces[0])
  corners = [(-0.5, -0.5), (0.5, -0.5), (0.5, 0.5), (-0.5, 0.5)].map(((x, y)) => {
    side.middle + side.across * (x * side.width) + side.down * (y * side.height)
  })

  corners.filter(corner => contact.faces.all(face => corner.dot(face.outward()) > 0.0))
}

pub fn Sight.outline(self, contact: Contact) -> Text {
  "M{corners_of(contact).map(corner => @on_screen(corner)).join("L")}Z"
}
