import ../rules/face { contact_for }

fn shown(sight: Sight) -> List<Face> { Face.all.filter(face => sight.shows(face)) }

test "the face that's up is the one that's seen from above" {
  face = Face.all[each(0..6)]
  expect shown(Sight(face.outward(), 0.0, 90.0)) == [face]
}

test "from the front left, the front is on the right of the picture and the top is above it" {
  sight = Sight(Face.top.outward(), -30.0, 20.0)
  expect shown(sight) == [Face.top, :front, :left]
  expect Face.front.outward().dot(sight.right) > 0.0 and Face.top.outward().dot(sight.up) > 0.0
}

test "no face's writing is mirrored" {
  face = Face.all[each(0..6)]
  expect panel(face).down.cross(panel(face).across) == face.outward()
}

test "each face, edge and corner is drawn where it is, by a camera that can see it" {
  toward = Vector { x: F64(each(-1..2)), y: F64(each(-1..2)), z: F64(each(-1..2)) }
  if toward.length() == 0.0 { return }
  contact = contact_for(-toward)
  expect contact.faces.all(face => facing(contact).shows(face))
  expect corners_of(contact).size == [4, 2, 1][contact.faces.size - 1]
  expect corners_of(contact).all(corner => corner.dot(toward) == reach(toward))
}
