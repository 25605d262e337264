import vectors { vec3 }
import ./design { Design }
import ./plugs { SmallPlug, SmallTilt, flat_face, flat_plug, model_depth, model_margin }

fn shield_tangent(plug: Design, lean: Vec2<F64>) -> Tangent {
  tangent_at(plug.contacts[0], touch.shield_lead(plug.shield), lean)
}

fn search_from(plug: Design, lean: F64, toward: F64) -> Estimate {
  leads = [touch.shield_lead(plug.shield)]
  tilt = worst_tilt(plug.half_angle, plug.contacts[0], leads, Tilt { lean, toward })
  Estimate { tilt, margin: shield_tangent(plug, touch.lean_vector(tilt)).margin }
}

test "it follows the cone's edge to a smooth low point" {
  // The tip is 5 mm from the shield, so it can lead by 5 sin 30.
  plug = flat_plug(30.0, [vec3(0.0, 0.0, 0.0)], [vec3(3.0, 4.0, 0.0)])
  found = search_from(plug, 30.0, 200.0)
  expect (found.margin + 2.5).abs() < 1e-7
  expect (found.tilt.toward - 233.130102).abs() < 0.001
}

test "it follows a crease to the cone's edge" {
  // The tip is 2 mm from the line between the shield's corners.
  plug = flat_plug(30.0, [vec3(-8.0, -6.0, 0.0), vec3(8.0, 6.0, 0.0)], [vec3(-1.2, 1.6, 0.0)])
  found = search_from(plug, 10.0, 300.0)
  expect (found.margin + 1.0).abs() < 1e-7
  expect (found.tilt.toward - 306.869898).abs() < 0.001
}

test "it finds a low point inside the cone, where a slanted shield lands flat" {
  corners = [
    vec3(-10.0, -10.0, 1.0),
    vec3(10.0, -10.0, -1.0),
    vec3(10.0, 10.0, -1.0),
    vec3(-10.0, 10.0, 1.0),
  ]
  found = search_from(flat_plug(20.0, corners, [vec3(0.0, 0.0, -1.0)]), 8.0, 160.0)
  expect (found.tilt.lean - 5.710593).abs() < 1e-5  // atan 0.1
  expect (found.margin - 1.0 / 1.01.sqrt()).abs() < 1e-7
}

// Returns the worst direction for a tip at the pivot, which follows each of these points.
fn worst_direction(points: [Vec3<F64>], start: Tilt) -> F64 {
  face = flat_face(5.0)
  leads = points.map(point => Lead { name: "lead", probes: [touch.Probe { point, face }] })
  contact = Contact { name: "P", face, tip: vec3(0.0, 0.0, 0.0) }
  worst_tilt(30.0, contact, leads, start).toward
}

test "it finds the worst lead, wherever that's listed and whichever is last at the start" {
  var points: List<Vec3<F64>> = [vec3(-4.9, 0.0, 0.0), vec3(0.0, -1.0, -1.0)]
  points.insert(each(0..3), vec3(3.0, 4.0, 0.0))
  expect worst_direction(points, Tilt { lean: each(0.0, 30.0), toward: 180.0 }).to_fixed(3)
    == "53.130"
}

test "of two leads that mirror each other, the first gives the tilt" (x: u8, y: u8) {
  point = vec3(F64(x) + 1.0, F64(y) + 1.0, 0.3) / 7.0
  mirrored = vec3(-point.x, point.y, point.z)
  start = Tilt { lean: 30.0, toward: each(0.0, 180.0) }
  toward = point.y.atan2(point.x).to_degrees()
  expect (worst_direction([point, mirrored], start) - toward).abs() < 0.0001
  expect (worst_direction([mirrored, point], start) - (180.0 - toward)).abs() < 0.0001
}

test "slopes match the model's differences, even straight in" {
  var plug = flat_plug(30.0, [vec3(1.0, -2.0, 0.5)], [vec3(3.0, 4.0, -1.0)])
  plug.contacts[0].face.slope_x = 0.3
  lean = each(vec2(0.0, 0.0), vec2(12.0, -7.0))
  slopes = shield_tangent(plug, lean).slope
  for axis, nudge in [vec2(1e-4, 0.0), vec2(0.0, 1e-4)] {
    rise = model_margin(plug, touch.tilt_of(lean + nudge), plug.contacts[0])
      - model_margin(plug, touch.tilt_of(lean - nudge), plug.contacts[0])
    expect (slopes.component(axis) - rise / 2e-4).abs() < 1e-8
  }
}

test "it stays in the cone, never climbs, and gives its tilt's margin" (
  small: SmallPlug,
  toward: u8,
) {
  plug = small.design()
  start = Tilt { lean: plug.half_angle, toward: F64(toward) }
  found = search_from(plug, start.lean, start.toward)
  expect 0.0 <= found.tilt.lean <= plug.half_angle
  expect found.margin <= model_margin(plug, start, plug.contacts[0]) + 1e-12
  expect (found.margin - model_margin(plug, found.tilt, plug.contacts[0])).abs() < 1e-12
}

// Every cut of the cone relies on this.
test "no margin sags further below a tangent plane than its bend allows" (
  small: SmallPlug,
  from: SmallTilt,
  to: SmallTilt,
) {
  plug = small.design()
  start = touch.lean_vector(from.tilt())
  here = shield_tangent(plug, start)
  way = touch.lean_vector(to.tilt()) - start
  for step in [way, way / 10.0, way / -10.0] {
    sag = here.bend * step.length().to_radians().powi(2) / 2.0
    expect model_margin(plug, touch.tilt_of(start + step), plug.contacts[0])
      >= here.margin + here.slope.dot(step) - sag - 1e-12
  }
}

test "a margin that's the same at every tilt has no bend, so the search ends at once" {
  // The face's slope does to the shield just what the tip's offset does to the tip.
  var plug = flat_plug(89.0, [vec3(0.0, 0.0, -8.0)], [vec3(1.0, 0.0, -8.0)])
  plug.shield.face.slope_x = -0.125
  expect shield_tangent(plug, vec2(20.0, 30.0)).bend == 0.0
  expect search_from(plug, 20.0, 30.0).margin.abs() < 1e-12
}

test "a point's weights account for all that a tilt does to its depth" (
  small: SmallPlug,
  drawn: SmallTilt,
) {
  contact = small.design().contacts[0]
  tilt = drawn.tilt()
  x = tilt.toward.to_radians().cos()
  y = tilt.toward.to_radians().sin()
  sine = tilt.lean.to_radians().sin()
  drop = tilt.lean.to_radians().cos() - 1.0

  // This is how far each entry of the matrix is from its value when the plug is straight.
  changes = [sine * x, sine * y, drop * x * x, drop * y * y, drop * x * y]
  var depth = model_depth(Tilt { lean: 0.0, toward: 0.0 }, contact.tip, contact.face)
  for index, weight in weights(contact.tip, contact.face) { depth += weight * changes[index] }

  expect (depth - model_depth(tilt, contact.tip, contact.face)).abs() < 1e-12
}
