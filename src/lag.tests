import vectors { vec3 }
import ./design { Needs, Stage }
import ./plugs {
  SmallOrderedPlug, SmallTilt, flat_plug, model_depth, model_lag, move_socket, rounding_allowance,
}

const straight = Tilt { lean: 0.0, toward: 0.0 }

// Returns a design whose shield touches at 5 mm, straight in. Each tip has a stage and a depth.
fn staged_plug(order: List<Stage>, tips: [(Size, F64)]) -> Design {
  points = tips.map(((_, depth)) => vec3(1.0, 0.0, 5.0 - depth))
  var plug = Design { ..flat_plug(5.0, [vec3(0.0, 0.0, 0.0)], points), order }
  for index, (stage, _) in tips { plug.contacts[index].stage = stage }
  plug
}

fn described(plug: Design) -> List<Text> {
  waits = Waits.new(plug)
  measure(waits, straight)
    .map(lag => "{plug.contacts[lag.contact].name} {lag.length.text()} {lag.waits_for(waits)}")
}

test "a stage is made by its last contact, or by its first if any will do" {
  (needs, expected) = each((Needs.all, "P1 -1.000000 P3"), (Needs.any, "P1 1.000000 ground"))
  order: List<Stage> = [Stage { name: "ground", needs }, Stage { name: "data" }]
  expect described(staged_plug(order, [(1, 7.0), (0, 6.0), (0, 8.0)]))
    == [expected, "P2 1.000000 Shield", "P3 3.000000 Shield"]
}

test "a contact waits for every earlier stage, and only a signal tip for the shield" {
  order: List<Stage> = [
    Stage { name: "earth", is_signal: false },
    Stage { name: "mains", is_signal: false },
    Stage { name: "data" },
    Stage { name: "sense", is_signal: false },
  ]
  expect described(staged_plug(order, [(0, 3.0), (1, 2.0), (2, 2.5), (3, 4.0)]))
    == ["P2 -1.000000 P1", "P3 -2.500000 Shield", "P4 1.000000 P1"]
}

test "a tie goes to the shield, then the earliest stage, then the first listed" {
  order: List<Stage> = [Stage { name: "ground" }, Stage { name: "power" }, Stage { name: "data" }]
  (depth, name) = each((5.0, "Shield"), (6.0, "P3"))

  // The last is later, but by less than rounding can show.
  plug = staged_plug(order, [(2, 9.0), (1, depth), (0, depth), (0, depth + 2e-7)])
  waits = Waits.new(plug)
  expect measure(waits, straight)[0].waits_for(waits) == name
}

test "a tie that rounding has parted still goes to the first listed" {
  order: List<Stage> = [Stage { name: "ground" }, Stage { name: "data" }]
  plug = staged_plug(order, [(1, 9.0), (0, 6.0000005 - 1e-13), (0, 6.0000005 + 1e-13)])
  waits = Waits.new(plug)
  expect measure(waits, straight)[0].waits_for(waits) == "P2"
}

test "one nanometer decides whether a contact is early" {
  order: List<Stage> = [Stage { name: "ground" }, Stage { name: "data", gap: 0.25 }]
  (depths, is_early) = each(
    ((6.0, 6.249999), true),
    ((6.0, 6.25), false),
    ((6.000000505, 6.250000495), true),  // This is too far from a tie to be noise.
  )
  plug = staged_plug(order, [(0, depths.0), (1, depths.1)])
  lag = measure(Waits.new(plug), straight)[1]
  expect lag.is_early() == is_early
}

test "lags match the model's" (small: SmallOrderedPlug, drawn: SmallTilt) {
  plug = small.design()
  tilt = drawn.tilt()
  lags = measure(Waits.new(plug), tilt)
  expected = plug.contacts.filter_map(contact => model_lag(plug, tilt, contact))
  expect lags.size == expected.size
  for index, lag in lags {
    expect (F64(lag.length) - expected[index]).abs() <= rounding_allowance
    expect lag.gap == plug.order[plug.contacts[lag.contact].stage].gap
  }
}

test "a lag that equals its gap has no slack, at any tilt and however its depths round" (
  small: SmallOrderedPlug,
  drawn: SmallTilt,
  nanometers: u8,
) {
  var plug = small.design()
  tilt = drawn.tilt()
  index = Waits.new(plug).waiting[0]
  contact = copy plug.contacts[index]
  plug.order[contact.stage].gap = Millimeters.units(Int(nanometers))

  // The model is made to have the lag equal the gap, and then the whole socket is moved.
  before = model_lag(plug, tilt, contact) else panic("it waits for something")
  plug.contacts[index].face.z += F64(nanometers) / 1e6 - before
  moved = plug.contacts[index]
  move_socket(edit plug, 2.0 + F64(each(0..20)) * 1e-7 - model_depth(tilt, moved.tip, moved.face))

  expect measure(Waits.new(plug), tilt)[0].slack() == 0
}

test "a contact is early exactly when it's over a picometer short, however its depths round" (
  small: SmallOrderedPlug,
  drawn: SmallTilt,
  choice: u8,
) {
  var plug = small.design()
  tilt = drawn.tilt()
  waiting = Waits.new(plug).waiting
  at = Int(choice) % waiting.size
  index = waiting[at]
  contact = copy plug.contacts[index]
  gap = F64(plug.order[contact.stage].gap)
  shortfall = each(plugs.near_misses)
  before = model_lag(plug, tilt, contact) else panic("it waits for something")
  plug.contacts[index].face.z += gap - shortfall - before
  move_socket(edit plug, F64(each(0..10)) * 1e-7)

  found = measure(Waits.new(plug), tilt)[at]
  expect found.is_early() == (shortfall > 1e-9) and found.slack().abs() <= ties.nanometer
}

test "a tip that's only just ahead of the shield changes no lag that isn't tied with its gap" {
  order: List<Stage> = [
    Stage { name: "data", gap: 0.5 },
    Stage { name: "sense", is_signal: false, gap: each(0.5, 1.0) },
  ]
  expect described(staged_plug(order, [(0, 4.9999997), (1, 5.9999997)]))
    == ["P1 0.000000 Shield", "P2 1.000000 P1"]
}

test "a stage that's exactly level with the shield sets how wide a tie is" {
  // The tip is 1.5 pm early, which is within the floats' error for a point that's a kilometer out.
  order: List<Stage> = [Stage { name: "earth", is_signal: false }, Stage { name: "data" }]
  var plug = staged_plug(order, [(0, 5.0), (1, 5.0 - 1.5e-9)])
  is_shield_far = each(true, false)
  if is_shield_far { plug.shield.corners[0].x = 1e6 } else { plug.contacts[0].tip.x = 1e6 }

  expect measure(Waits.new(plug), straight)[0].is_early() == is_shield_far
}
