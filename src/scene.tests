import ./cone { Tilt }
import ./design { Face }
import ./plugs { SmallAngle, SmallPlug, flat_plug }

// Returns how far a point is short of a face.
fn gap(point: Vec3<F64>, face: Face) -> F64 {
  face.z + face.slope_x * point.x + face.slope_y * point.y - point.z
}

test "every corner that lands first is a touch point" {
  corners = [vec3(-2.0, -1.0, 0.0), vec3(2.0, -1.0, 0.0), vec3(2.0, 1.0, 0.0), vec3(-2.0, 1.0, 0.0)]
  plug = flat_plug(10.0, corners, [vec3(0.0, 0.0, -1.0)])
  (lean, toward, count) = each((0.0, 0.0, 4), (10.0, 90.0, 2), (10.0, 30.0, 1))
  expect of(plug, touch.measure(plug, Tilt { lean, toward })).shield_touches.size == count
}

test "a corner that lands a nanometer late is a touch point, and a later one isn't" {
  corners = [vec3(1.0, 0.0, 0.0), vec3(2.0, 0.0, -0.000001), vec3(3.0, 0.0, -0.000002)]
  plug = flat_plug(0.0, corners, [vec3(0.0, 0.0, -1.0)])
  scene = of(plug, touch.measure(plug, Tilt { lean: 0.0, toward: 0.0 }))
  expect scene.shield_touches.map(point => point.x) == [1.0, 2.0]
}

test "touch points are on their faces, and the plug stops at the first" (
  small: SmallPlug,
  lean: SmallAngle,
  toward: u8,
) {
  plug = small.design()
  scene = of(plug, touch.measure(plug, Tilt { lean: F64(lean), toward: F64(toward) }))
  expect scene.shield_touches.size > 0
  for point in scene.shield_touches { expect gap(point, plug.shield.face).abs() < 1e-6 }

  var gaps = scene.corners.map(corner => gap(corner.tip, plug.shield.face))
  for index, contact in plug.contacts {
    expect gap(scene.contacts[index].landing, contact.face).abs() < 1e-6
    gaps.push(gap(scene.contacts[index].tip, contact.face))
  }

  expect gaps.min() is some(least) and least.abs() < 1e-6
}
