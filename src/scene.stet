// Places the tilted plug in the socket's frame, stopped at its first touch, for the views to draw.
import vectors { Vec3, vec3 }
import extra/space { Bounds }
import ./design { Design }
import ./ties
import ./touch { Depth, Reading }

// A tip, or a corner of the shield.
pub data Pin {
  root: Vec3<F64>,     // where it leaves the plug's body
  tip: Vec3<F64>,      // where it is when the plug is stopped
  landing: Vec3<F64>,  // where it would meet its face, if the plug went on
}

pub data Scene {
  corners: List<Pin>,
  contacts: List<Pin>,
  shield_touches: List<Vec3<F64>>,  // the landings of the corners that touch first
  plug_axis: (Vec3<F64>, Vec3<F64>),
}

pub fn of(plug: Design, reading: Reading) -> Scene {
  turn = touch.rotation(touch.lean_vector(reading.tilt))
  stop = min(reading.shield, reading.tips[reading.first_contact()])

  // The design doesn't give the body a length, so it gets one that suits the plug's size.
  points = plug.shield.corners + plug.contacts.map(contact => contact.tip)
  bounds = Bounds.from_points(points)
  back = bounds.low.z - max(bounds.size().max_abs_component(), 1.0) / 4.0

  var corners = List<Pin>(), shield_touches = List<Vec3<F64>>()
  for corner in plug.shield.corners {
    depth = touch.depth_of(turn, corner, plug.shield.face)
    pin = pin_at(turn, corner, back, stop, depth)
    corners.push(pin)

    // A refined tilt is often one where two corners land together. It's only found approximately,
    // so they needn't tie to the picometer, and any corner that's close to the first is marked.
    if ties.are_close(depth, reading.shield) { shield_touches.push(pin.landing) }
  }

  var contacts = List<Pin>()
  for index, contact in plug.contacts {
    contacts.push(pin_at(turn, contact.tip, back, stop, reading.tips[index]))
  }

  axis = pin_at(turn, vec3(0.0, 0.0, bounds.high.z), back, stop, stop)
  Scene { corners, contacts, shield_touches, plug_axis: (axis.root, axis.tip) }
}

fn pin_at(turn: space.Quat<F64>, point: Vec3<F64>, back: F64, stop: Depth, landing: Depth) -> Pin {
  Pin {
    root: inserted(turn.rotate(vec3(point.x, point.y, back)), stop),
    tip: inserted(turn.rotate(point), stop),
    landing: inserted(turn.rotate(point), landing),
  }
}

fn inserted(point: Vec3<F64>, depth: Depth) -> Vec3<F64> { point + vec3(0.0, 0.0, F64(depth)) }
