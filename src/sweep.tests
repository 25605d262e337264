import random
import vectors { vec3 }
import ./cone { Rings, Steps }
import ./plugs { SmallPlug, flat_plug, level_tilts, model_margin, rounding_allowance, warped_plug }

pub fn run_on(plug: Design, rings: Rings, steps: Steps) -> Sweep {
  run(plug, plugs.grid_of(plug, rings, steps))
}

test "a tip that's beside the shield fails only when the plug leans" {
  corners = [vec3(-2.0, 0.0, 0.0), vec3(2.0, 0.0, 0.0)]
  tips = [vec3(0.0, 0.0, -1.0), vec3(6.0, 0.0, -1.0)]
  expect run_on(flat_plug(10.0, corners, tips), 3, 8).passes()

  swept = run_on(flat_plug(30.0, corners, tips), 3, 8)
  expect not swept.passes() and not swept.sampled[0].is_failing()
  expect swept.worst().tilt == Tilt { lean: 30.0, toward: 180.0 }
  expect swept.worst().margin() == -1.133975  // cos 30 - 4 sin 30

  // The other contact is worst at a tilt of its own.
  expect swept.worst_for(0).tilt == Tilt { lean: 30.0, toward: 90.0 }
  expect swept.worst_for(0).margin_of(0) == 0.866025
}

test "a cone with no angle holds only the straight-in tilt" {
  swept = run_on(flat_plug(0.0, [vec3(1.0, 0.0, 0.0)], [vec3(9.0, 0.0, -0.5)]), 2, 4)
  expect swept.sampled.all(reading => reading.margin() == 0.5)
}

test "a refined tilt that only equals a contact's worst sample isn't its worst" {
  // The tip's lowest point is 0.02 degrees from a sample, which makes less than a nanometer.
  swept = run_on(flat_plug(30.0, [vec3(0.0, 0.0, 0.0)], [vec3(3.0, 0.001, 0.0)]), 1, 4)
  expect swept.refined[0].margin() == -1.5 and swept.refined[0].tilt.toward > 180.01
  expect swept.worst_for(0).tilt == Tilt { lean: 30.0, toward: 180.0 }
}

test "each sample's margin and mark match the model's" (small: SmallPlug) {
  plug = small.design()
  for reading in run_on(plug, 2, 6).sampled {
    margins = plug.contacts.map(contact => model_margin(plug, reading.tilt, contact))
    expected = margins.min() else panic("there's a tip")
    expect (F64(reading.margin()) - expected).abs() <= rounding_allowance
    if expected.abs() > rounding_allowance { expect reading.is_failing() == (expected < 0.0) }
  }
}

test "each contact's refined reading is at its own worst tilt" {
  // Each tip is 5 mm from the shield, in a direction that no sample leans in.
  tips = [vec3(3.0, 4.0, 0.0), vec3(-4.0, 3.0, -1.0), vec3(-3.0, -4.0, -2.0)]
  swept = run_on(flat_plug(30.0, [vec3(0.0, 0.0, 0.0)], tips), 1, 4)
  (contact, toward, margin) =
    each((0, "233.130", "-2.500000"), (1, "323.130", "-1.633975"), (2, "53.130", "-0.767949"))
  reading = swept.refined[contact]
  expect reading.tilt.toward.to_fixed(3) == toward and reading.margin_of(contact).text() == margin
}

test "a failing tilt between samples is found, though another contact has the worst sample" {
  // The second tip is 5 mm from the shield, in a direction that no sample leans in.
  tips = [vec3(0.0, 0.0, -0.1), vec3(3.0, 4.0, -2.75)]
  swept = run_on(flat_plug(30.0, [vec3(0.0, 0.0, 0.0)], tips), 1, 4)
  expect swept.sampled.all(reading => not reading.is_failing())
  expect swept.worst_sample().first_contact() == 0

  expect not swept.passes() and swept.worst().first_contact() == 1
  expect swept.worst().margin() == -0.11843  // 2.75 cos 30 - 5 sin 30
}

// Expects a plug whose samples all pass to be failed, at least as badly as the model has it at
// `tilt`.
fn expect_found_between_samples(plug: Design, tilt: Tilt) {
  margin = model_margin(plug, tilt, plug.contacts[0])
  expect margin < 0.0

  swept = run_on(plug, 3, 8)
  expect swept.sampled.all(reading => not reading.is_failing())
  expect not swept.passes() and F64(swept.worst().margin()) <= margin + rounding_allowance
}

test "a failing tilt is found from a dip at the edge that isn't the worst sample" {
  corners = [vec3(3.0, -3.0, 1.0), vec3(2.0, -6.0, 2.0), vec3(-4.0, 6.0, 2.0)]
  var plug = flat_plug(45.0, corners, [vec3(-1.0, 0.0, -3.0)])
  plug.contacts[0].face.z = 1.2
  expect_found_between_samples(plug, Tilt { lean: 45.0, toward: 26.565 })
}

test "a failing tilt is found from a dip inside the cone that isn't the worst sample" {
  corners = [
    vec3(-2.0, 2.0, -2.0),
    vec3(5.0, 6.0, 2.0),
    vec3(-6.0, -2.0, 0.0),
    vec3(-1.0, 6.0, 2.0),
  ]
  var plug = flat_plug(30.0, corners, [vec3(-2.0, 2.0, -3.0)])
  plug.contacts[0].face.z = 1.525
  plug.contacts[0].face.slope_x = 0.2
  expect_found_between_samples(plug, Tilt { lean: 30.0, toward: 111.272 })
}

test "no tilt of a finer grid is worse than what's reported" (small: SmallPlug) {
  plug = small.design()
  (rings, steps) = each((12, 72), (1, 4))
  swept = run_on(plug, rings, steps)
  for index, contact in plug.contacts {
    var lowest = F64.infinity()
    for ring in 0..=25 {
      for step in 0..199 {
        tilt = Tilt { lean: plug.half_angle * F64(ring) / 25.0, toward: 360.0 * F64(step) / 199.0 }
        lowest = min(lowest, model_margin(plug, tilt, contact))
      }
    }

    expect F64(swept.worst_for(index).margin_of(index)) <= lowest + rounding_allowance
    expect F64(swept.worst().margin()) <= lowest + rounding_allowance
  }
}

test "on any grid, no narrow valley goes lower than what's reported" (seed: u32) {
  var rng = random.new(seed)
  for _ in 0..20 {
    plug = warped_plug(edit rng)
    reported = run_on(plug, 1 + rng.below(3), 4 + rng.below(5)).worst().margin()
    for tilt in level_tilts(plug) {
      margin = model_margin(plug, tilt, plug.contacts[0])
      expect F64(reported) <= margin + rounding_allowance
    }
  }
}
