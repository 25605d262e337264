import vectors { vec3 }
import ./plugs { SmallPlug, flat_plug, model_depth, model_shield_depth }

fn descend_from(plug: Design, lean: F64, toward: F64) -> Estimate {
  descend(plug, plug.contacts[0], Tilt { lean, toward }, 5.0)
}

fn model_margin(plug: Design, tilt: Tilt) -> F64 {
  contact = plug.contacts[0]
  model_depth(tilt, contact.tip, contact.face) - model_shield_depth(plug, tilt)
}

test "it follows the cone's edge to a smooth low point" {
  // The tip is 5 mm from the shield, so it can lead by 5 sin 30.
  plug = flat_plug(30.0, [vec3(0.0, 0.0, 0.0)], [vec3(3.0, 4.0, 0.0)])
  found = descend_from(plug, 30.0, 200.0)
  expect (found.margin + 2.5).abs() < 1e-7
  expect (found.tilt.toward - 233.130102).abs() < 0.001
}

test "it follows a crease to the cone's edge" {
  // The tip is 2 mm from the line between the shield's corners.
  plug = flat_plug(30.0, [vec3(-8.0, -6.0, 0.0), vec3(8.0, 6.0, 0.0)], [vec3(-1.2, 1.6, 0.0)])
  found = descend_from(plug, 10.0, 300.0)
  expect (found.margin + 1.0).abs() < 1e-7
  expect (found.tilt.toward - 306.869898).abs() < 0.001
}

test "it finds a low point inside the cone, where a slanted shield lands flat" {
  corners = [
    vec3(-10.0, -10.0, 1.0),
    vec3(10.0, -10.0, -1.0),
    vec3(10.0, 10.0, -1.0),
    vec3(-10.0, 10.0, 1.0),
  ]
  found = descend_from(flat_plug(20.0, corners, [vec3(0.0, 0.0, -1.0)]), 8.0, 160.0)
  expect (found.tilt.lean - 5.710593).abs() < 1e-5  // atan 0.1
  expect (found.margin - 1.0 / 1.01.sqrt()).abs() < 1e-7
}

test "slopes match the model's differences, even straight in" {
  var plug = flat_plug(30.0, [vec3(1.0, -2.0, 0.5)], [vec3(3.0, 4.0, -1.0)])
  plug.contacts[0].face.slope_x = 0.3
  lean = each(vec2(0.0, 0.0), vec2(12.0, -7.0))
  slopes = margin_at(plug, plug.contacts[0], lean).d
  for axis, nudge in [vec2(1e-4, 0.0), vec2(0.0, 1e-4)] {
    rise = model_margin(plug, touch.tilt_of(lean + nudge))
      - model_margin(plug, touch.tilt_of(lean - nudge))
    expect (slopes[axis] - rise / 2e-4).abs() < 1e-8
  }
}

test "it stays in the cone, never climbs, and gives its tilt's margin" (
  small: SmallPlug,
  toward: u8,
) {
  plug = small.design()
  start = Tilt { lean: plug.half_angle, toward: F64(toward) }
  found = descend_from(plug, start.lean, start.toward)
  expect 0.0 <= found.tilt.lean <= plug.half_angle
  expect found.margin <= model_margin(plug, start) + 1e-12
  expect (found.margin - model_margin(plug, found.tilt)).abs() < 1e-12
}
