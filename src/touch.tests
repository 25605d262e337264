import ./design { Contact, Stage }
import ./plugs { SmallPlug, SmallTilt, flat_face, flat_plug, model_depth, model_shield_depth }

const straight = Tilt { lean: 0.0, toward: 0.0 }

test "leaning toward a side holds that side back" {
  plug = flat_plug(30.0, [vec3(-2.0, 0.0, 0.0), vec3(2.0, 0.0, 0.0)], [vec3(6.0, 0.0, 0.0)])
  toward_tip = measure(plug, Tilt { lean: 30.0, toward: 0.0 })
  expect toward_tip.shield == 4 and toward_tip.tips[0] == 8
  expect not toward_tip.is_failing()

  away = measure(plug, Tilt { lean: 30.0, toward: 180.0 })
  expect away.shield == 4 and away.tips[0] == 2 and away.margin() == -2
  expect away.is_failing()
}

test "a tie passes, even where floats would round it the wrong way" {
  var plug = flat_plug(5.0, [vec3(0.0, 0.0, 0.3)], [vec3(0.0, 0.0, 0.0)])
  plug.shield.face = flat_face(0.4)  // As floats, 0.4 - 0.3 is more than 0.1.
  plug.contacts[0].face = flat_face(0.1)
  reading = measure(plug, straight)
  expect reading.margin() == 0 and not reading.is_failing()
}

test "a tie passes at a depth that's halfway between two nanometers" {
  // The shield's face is at 1/128 inch, and the tip and its face are both 0.1 inch behind.
  var plug = flat_plug(5.0, [vec3(0.0, 0.0, 0.0)], [vec3(0.0, 0.0, -2.54)])
  plug.shield.face = flat_face(0.1984375)
  plug.contacts[0].face = flat_face(-2.3415625)
  reading = measure(plug, straight)
  expect reading.margin() == 0 and not reading.is_failing()
}

test "a tip that's only just early isn't taken for a tie" {
  // They're a hundredth of a nanometer apart, and round to different nanometers.
  plug = flat_plug(5.0, [vec3(0.0, 0.0, 0.000000495)], [vec3(1.0, 0.0, 0.000000505)])
  expect measure(plug, straight).margin() == -0.000001
}

test "a tip that's a nanometer early fails" {
  plug = flat_plug(5.0, [vec3(0.0, 0.0, 0.0)], [vec3(1.0, 0.0, -1.0), vec3(2.0, 0.0, 0.000001)])
  reading = measure(plug, straight)
  expect reading.is_failing() and reading.first_contact() == 1
}

test "the largest lengths and slopes still have a depth" {
  face = Face { name: "steep", z: 1e6, slope_x: 1e3, slope_y: 1e3 }
  var plug = flat_plug(89.0, [vec3(0.0, 0.0, 0.0)], [vec3(0.0, 0.0, 0.0)])
  plug.contacts[0] = Contact { name: "far", face, tip: vec3(1e6, 1e6, 1e6) }
  expect measure(plug, Tilt { lean: 35.26, toward: 45.0 }).tips[0] > 2_000_000_000
}

// One depth is rounded by up to half a nanometer, and the rest is for the noise of floats.
fn is_near(depth: Depth, expected: F64) -> Bool { (F64(depth) - expected).abs() <= 0.51e-6 }

test "depths match the model's" (small: SmallPlug, drawn: SmallTilt) {
  plug = small.design()
  tilt = drawn.tilt()
  reading = measure(plug, tilt)
  expect is_near(reading.shield, model_shield_depth(plug, tilt))
  for index, contact in plug.contacts {
    depth = model_depth(tilt, contact.tip, contact.face)
    tip = reading.tips[index]
    is_hidden = depth < model_shield_depth(plug, tilt) - 1e-9 and is_near(reading.shield, depth)
    expect if is_hidden { tip == reading.shield - nanometer } else { is_near(tip, depth) }
  }
}

test "a tip that a slope brings 0.3 nm ahead gets a nanometer less than the shield" {
  var plug = flat_plug(1.0, [vec3(0.2, -4.9, 0.0)], [vec3(0.2, 0.0, 0.0)])
  plug.shield.face = Face { name: "shell", z: 0.2, slope_y: 0.02 }
  plug.contacts[0].face = Face { name: "pad", z: 0.1, slope_x: 0.01 }
  reading = measure(plug, Tilt { lean: 1.0, toward: 0.0 })
  expect reading.shield == 0.10549 and reading.tips[0] == 0.105489
}

test "a tie has no margin, at any tilt and however its depth rounds" (
  small: SmallPlug,
  drawn: SmallTilt,
) {
  // Both faces are moved, so that the model has the tip and the shield touch at one depth.
  var plug = small.design()
  tilt = drawn.tilt()
  depth = 2.0 + F64(each(0..20)) * 1e-7
  plug.shield.face.z += depth - model_shield_depth(plug, tilt)
  plug.contacts[0].face.z += depth - model_depth(tilt, plug.contacts[0].tip, plug.contacts[0].face)
  expect measure(plug, tilt).margin_of(0) == 0
}

test "a signal tip fails exactly when it leads by over a picometer, however its depth rounds" (
  small: SmallPlug,
  drawn: SmallTilt,
  is_signal: Bool,
) {
  var plug = Design { ..small.design(), order: [Stage { name: "only", is_signal }] }
  tilt = drawn.tilt()
  depth = 2.00000003 + F64(each(0..10)) * 1e-7
  lead = each(plugs.near_misses)
  plug.shield.face.z += depth - model_shield_depth(plug, tilt)
  plug.contacts[0].face.z += depth
    - lead
    - model_depth(tilt, plug.contacts[0].tip, plug.contacts[0].face)

  reading = measure(plug, tilt)
  must_fail = is_signal and lead > 1e-9
  expect is_near(reading.shield, depth)
  if must_fail {
    expect reading.margin_of(0) == -nanometer
  } else {
    expect is_near(reading.tips[0], depth - lead)
  }
}
