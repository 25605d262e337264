import vectors { vec3 }
import ./cone { Rings, Steps }
import ./design { Stage }
import ./plugs { SmallOrderedPlug, SmallPlug, SmallPoint, flat_plug, model_lag, model_margin }

pub fn run_on(plug: Design, rings: Rings, steps: Steps) -> Check {
  run(plug, plugs.grid_of(plug, rings, steps))
}

// Twice the search's tolerance, and most of a nanometer.
const shortfalls = [2e-7, 8e-7]

fn fails_on_every_grid(plug: Design) -> Bool {
  [(1, 4), (2, 5), (3, 16)].all(((rings, steps)) => not run_on(plug, rings, steps).passes())
}

test "no grid passes a tip that leads the shield by more than the tolerance" (small: SmallPlug) {
  var plug = small.design()
  plug.contacts.truncate(1)
  tilt = run_on(plug, 4, 9).margins.refined[0].tilt
  margin = model_margin(plug, tilt, plug.contacts[0])
  plug.contacts[0].face.z -= margin + each(shortfalls)
  expect fails_on_every_grid(plug)
}

test "no grid passes a contact that's short of its gap by more than the tolerance" (
  small: SmallOrderedPlug,
) {
  // Each stage is set well behind the one before, and then the last contact is brought forward.
  var plug = small.design()
  for edit contact in plug.contacts { contact.face.z += 50.0 * F64(contact.stage + 1) }
  worst = run_on(plug, 4, 9).lags?.worst.last() else panic("it has an order")
  lag = model_lag(plug, worst.tilt, plug.contacts[worst.contact]) else panic("it waits")
  plug.contacts[worst.contact].face.z -= lag - F64(worst.gap) + each(shortfalls)
  expect fails_on_every_grid(plug)
}

test "every grid passes a design that only ties, at its worst tilt" (
  tip: SmallPoint,
  degrees: plugs.SmallAngle,
  has_order: Bool,
) {
  // The tip is beside a shield that's one point, so it's worst where it swings furthest forward.
  offset = vec3(F64(tip.x), F64(tip.y), 0.0) / 10.0
  var plug = flat_plug(F64(degrees), [vec3(0.0, 0.0, 0.0)], [offset])
  plug.contacts[0].face.z += offset.length() * F64(degrees).to_radians().sin()
  plugs.move_socket(edit plug, F64(tip.z) * 1e-7)
  if has_order {
    plug.order = [Stage { name: "data", gap: 0.25 }]
    plug.contacts[0].face.z += 0.25
  }

  (rings, steps) = each((1, 4), (2, 5), (3, 16))
  expect run_on(plug, rings, steps).passes()
}

test "a tie passes in a plug so huge that floats can't resolve a picometer" (
  tenths: u16,
  has_order: Bool,
) {
  // The tip is 0.3 mm further up a steep ramp than the shield, and its face is nearer to match.
  x = each(1_000_000, 9_900_000) + Int(tenths)
  var plug = flat_plug(0.0, [vec3(F64(x) / 10.0, 0.0, 0.0)], [vec3(F64(x + 3) / 10.0, 0.0, 0.0)])
  plug.shield.face = design.Face { name: "shell", z: 2.0, slope_x: 777.7 }
  plug.contacts[0].face = design.Face { name: "pad", z: -231.31, slope_x: 777.7 }
  if has_order { plug.order = [Stage { name: "data" }] }

  checked = run_on(plug, 1, 4)
  expect checked.passes() and checked.worst.margin() == 0
}
