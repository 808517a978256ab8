// A drawing of the crate, to go inside an <svg>.
import ../crate/sight { Sight, panel }
import ../rules/face { Contact, Face }

pub view Box(sight: Sight, struck: read Contact?, is_plain: Bool = false) {
  for face in Face.all if sight.shows(face) {
    <Side sight={sight} face={face} is_plain={is_plain}/>
  }
  if struck is some(contact) {
    <path
      class="struck parts-{contact.faces.size}"
      class.hidden={not contact.faces.any(face => sight.shows(face))}
      d={sight.outline(contact)}
    />
  }
}

view Side(sight: Sight, face: Face, is_plain: Bool) {
  side = panel(face)
  (x, y) = (-side.width / 2.0, -side.height / 2.0)

  <g class="side" data-face={face.name} transform="matrix({sight.matrix(side)})">
    <rect class="batten" x={x} y={y} width={side.width} height={side.height}/>
    if not is_plain {
      <rect
        class="board"
        x={x + 7.0}
        y={y + 7.0}
        width={side.width - 14.0}
        height={side.height - 14.0}
      />
      if face.z == 0 {
        <path class="arrows" d="M-8-6v-20m-5 6l5-7l5 7M8-6v-20m-5 6l5-7l5 7M-14-1h28"/>
      }
      <text y={if face.z == 0 { 20 } else { 4 }}>
        {face.label}
      </text>
    }
    <rect
      fill="#2a1500"
      opacity={0.5 * sight.shadow_on(face)}
      x={x}
      y={y}
      width={side.width}
      height={side.height}
    />
  </g>
}
