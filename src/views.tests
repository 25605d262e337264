import ./cone { Tilt }
import ./plugs { SmallAngle, SmallPlug, flat_plug }

fn is_at(marker: Marker, x: F64, y: F64) -> Bool { (marker.at - vec2(x, y)).length() < 1e-5 }

test "each view marks the touch points where they belong" {
  // Leaning 30 degrees toward -y brings the +y side forward, and shortens it by cos 30.
  tips = [vec3(1.0, 4.0, 0.0), vec3(-1.0, -4.0, 0.0)]
  plug = flat_plug(30.0, [vec3(3.0, 2.0, 0.0), vec3(3.0, -2.0, 0.0)], tips)
  reading = touch.measure(plug, Tilt { lean: 30.0, toward: 270.0 })

  [shield, early, safe] = end(plug, reading).markers else panic("there are three parts")
  expect is_at(shield, 3.0, 1.73205) and is_at(early, 1.0, 3.4641) and is_at(safe, -1.0, -3.4641)
  expect (shield.pen, early.pen, safe.pen) == (:shield, :early, :safe)

  // From the side, -y is to the right, and the face is 5 mm down.
  marked = side(plug, reading).markers
  expect is_at(marked[0], -1.73205, -5.0) and is_at(marked[1], -3.4641, -5.0)
  expect is_at(marked[2], 3.4641, -5.0)
}

test "an open shield isn't drawn closed" {
  corners = [vec3(0.0, 0.0, 0.0), vec3(4.0, 0.0, 0.0), vec3(4.0, 4.0, 0.0)]
  var plug = flat_plug(0.0, corners, [vec3(3.0, 1.0, -1.0)])
  (is_open, points) = each((true, 3), (false, 4))
  plug.shield.is_open = is_open
  drawn = end(plug, touch.measure(plug, Tilt { lean: 0.0, toward: 0.0 }))
  expect drawn.strokes.first_where(line => line.pen is :shield)?.points.size == points
}

test "any design can be drawn, with every part marked" (
  small: SmallPlug,
  lean: SmallAngle,
  toward: u8,
) {
  plug = small.design()
  reading = touch.measure(plug, Tilt { lean: F64(lean), toward: F64(toward) })
  touches = scene.of(plug, reading).shield_touches.size + plug.contacts.size
  for svg in [side(plug, reading).svg(), end(plug, reading).svg()] {
    expect svg.count(`class="touch"`) == touches
    expect not svg.contains("NaN") and not svg.contains("Infinity")
  }
}
