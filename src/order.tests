import random
import vectors { Vec3, vec3 }
import ./cone { HalfAngle, Rings, Steps }
import ./design { Needs, Stage }
import ./plugs { SmallOrderedPlug, flat_plug, model_lag, rounding_allowance }

fn swept(plug: Design, rings: Rings, steps: Steps) -> OrderSweep {
  run(plug, sweep.run_on(plug.signals(), rings, steps))
}

// Returns a design whose shield is far ahead, and whose last tip waits for all or any of the
// others.
fn ground_and_data(half_angle: HalfAngle, needs: Needs, tips: List<Vec3<F64>>) -> Design {
  var plug = flat_plug(half_angle, [vec3(0.0, 0.0, 100.0)], tips)
  plug.order = [Stage { name: "ground", needs }, Stage { name: "data" }]
  plug.contacts[tips.size - 1].stage = 1
  plug
}

test "a contact that's only early between samples breaks the order" {
  // The tips are 5 mm apart, in a direction that no sample leans in.
  checked = swept(ground_and_data(30.0, :all, [vec3(3.0, 4.0, 2.75), vec3(0.0, 0.0, 0.0)]), 1, 4)
  expect not checked.out_of_order.has(true) and not checked.passes()

  tightest = checked.tightest()
  expect tightest.contact == 1 and tightest.length == -0.11843  // 2.75 cos 30 - 5 sin 30
  expect tightest.tilt.toward.to_fixed(3) == "53.130"
}

test "of equal lags, the innermost sample with the lowest step is the worst" {
  // The lag is as low toward 180 degrees as toward 0, and the search finds nothing lower.
  tips = [vec3(-3.0, 0.0, 2.0), vec3(3.0, 0.0, 2.0), vec3(0.0, 0.0, 0.0)]
  expect swept(ground_and_data(30.0, :all, tips), 2, 4).worst[2].tilt
    == Tilt { lean: 30.0, toward: 0.0 }

  // Here it's the same at every tilt.
  var level = ground_and_data(30.0, :all, [vec3(1.0, 2.0, 3.0), vec3(1.0, 2.0, 3.0)])
  level.contacts[1].face.z = 6.0
  expect swept(level, 2, 4).worst[1].tilt == Tilt { lean: 0.0, toward: 0.0 }
}

test "the tightest contact has the least lag beyond its gap, and is the first in a tie" {
  // The lags are 1 and 3 mm.
  var plug = ground_and_data(0.0, :all, [vec3(0.0, 0.0, 99.0), vec3(0.0, 0.0, 96.0)])
  (gap, contact, passes) =
    each((2.0, 0, true), (2.000001, 1, true), (3.0, 1, true), (3.000001, 1, false))
  plug.order[1].gap = design.Millimeters.from_float(gap, :half_even) else panic("it's in range")
  checked = swept(plug, 1, 4)
  expect checked.tightest().contact == contact and checked.passes() == passes
}

test "a sample is out of order when the model has a contact early" (small: SmallOrderedPlug) {
  plug = small.design()
  margins = sweep.run_on(plug.signals(), 2, 6)
  checked = run(plug, margins)
  for index, sample in margins.samples {
    slacks = plug.contacts.filter_map(contact => {
      (try model_lag(plug, sample.tilt, contact)) - F64(plug.order[contact.stage].gap)
    })

    least = slacks.min() else panic("a signal tip waits for the shield")
    if least.abs() > rounding_allowance { expect checked.out_of_order[index] == (least < 0.0) }
  }
}

// Expects a worst lag to be the model's at its own tilt, and no higher than at any of `tilts`.
fn expect_lowest(plug: Design, worst: Lag, tilts: [Tilt]) {
  contact = plug.contacts[worst.contact]
  length = F64(worst.length)
  expect worst.tilt.is_inside(plug.half_angle)
  expect model_lag(plug, worst.tilt, contact) is some(own)
    and (own - length).abs() <= rounding_allowance
  for tilt in tilts {
    expect model_lag(plug, tilt, contact) is some(other) and length <= other + rounding_allowance
  }
}

test "no tilt of a finer grid has a worse lag than what's reported" (small: SmallOrderedPlug) {
  plug = small.design()
  finer = plugs.grid_of(plug, 7, 61)
  tilts = finer.samples().map(sample => sample.tilt)
  for worst in swept(plug, 1, 4).worst { expect_lowest(plug, worst, tilts) }
}

test "on any grid, no narrow valley of an `any` stage has a worse lag" (seed: u32) {
  var rng = random.new(seed)
  for _ in 0..10 {
    // The corners of a thin, warped shield become pins that are wired together.
    warped = plugs.warped_plug(edit rng)
    plug =
      ground_and_data(warped.half_angle, :any, warped.shield.corners + [warped.contacts[0].tip])
    worst = swept(plug, 1 + rng.below(3), 4 + rng.below(5)).worst
    expect_lowest(plug, worst[worst.size - 1], plugs.level_tilts(warped))
  }
}
