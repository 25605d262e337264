import ./cone { Tilt }
import ./design { Stage }
import ./plugs { SmallAngle, SmallPlug, flat_plug }

fn is_at(marker: Marker, x: F64, y: F64) -> Bool { (marker.at - vec2(x, y)).length() < 1e-5 }

fn margins_at(plug: Design, tilt: Tilt) -> Subject {
  reading = touch.measure(plug, tilt)
  Subject {
    verdict: "",
    reading,
    finding: "",
    parts: margin_rows(plug, reading),
    key_kind: :margins,
  }
}

test "each view marks the touch points where they belong" {
  // Leaning 30 degrees toward -y brings the +y side forward, and shortens it by cos 30.
  tips = [vec3(1.0, 4.0, 0.0), vec3(-1.0, -4.0, 0.0)]
  plug = flat_plug(30.0, [vec3(3.0, 2.0, 0.0), vec3(3.0, -2.0, 0.0)], tips)
  subject = margins_at(plug, Tilt { lean: 30.0, toward: 270.0 })

  [shield, early, safe] = end(plug, subject).markers else panic("there are three parts")
  expect is_at(shield, 3.0, 1.73205) and is_at(early, 1.0, 3.4641) and is_at(safe, -1.0, -3.4641)
  expect (shield.pen, early.pen, safe.pen) == (:shield, :early, :safe)

  // From the side, -y is to the right, and the face is 5 mm down.
  marked = side(plug, subject).markers
  expect is_at(marked[0], -1.73205, -5.0) and is_at(marked[1], -3.4641, -5.0)
  expect is_at(marked[2], 3.4641, -5.0)
}

// Returns a view of three tips that are a nanometer early, level and a nanometer late.
fn near_tie(is_side: Bool) -> Sheet {
  tips = [vec3(1.0, 0.0, 0.000001), vec3(2.0, 0.0, 0.0), vec3(3.0, 0.0, -0.000001)]
  plug = flat_plug(0.0, [vec3(0.0, 0.0, 0.0)], tips)
  subject = margins(check.run_on(plug, 1, 4))
  if is_side { side(plug, subject) } else { end(plug, subject) }
}

test "only a tip that's early is drawn in red" {
  drawn = near_tie(is_side: each(true, false))
  expect drawn.markers.map(marker => (marker.tag else "", marker.pen))
    == [("S", :shield), ("1", :early), ("2", :safe), ("3", :safe)]
  expect drawn.strokes.map(line => line.pen).filter(pen => pen is :early | :safe)
    == [:early, :safe, :safe]
}

test "the key gives each part its own depth and margin" {
  drawn = near_tie(is_side: each(true, false))
  expect drawn.title == "Plug: FAIL, P1 touches before Shield"
  expect drawn.notes[0].ends_with("at 0.000° toward 0.000°, where the margin is -0.000001 mm.")
  expect drawn.key[..4] == [
    KeyRow { pen: :shield, tag: "S", depth: "5.000000", name: "Shield" },
    KeyRow { pen: :early, tag: "1", depth: "4.999999", margin_or_lag: "-0.000001", name: "P1" },
    KeyRow { pen: :safe, tag: "2", depth: "5.000000", margin_or_lag: "0.000000", name: "P2" },
    KeyRow { pen: :safe, tag: "3", depth: "5.000001", margin_or_lag: "0.000001", name: "P3" },
  ]
}

test "a contact that isn't a signal tip is marked, with no margin and never in red" {
  var plug = flat_plug(0.0, [vec3(0.0, 0.0, 0.0)], [vec3(1.0, 0.0, 2.0), vec3(2.0, 0.0, 0.5)])
  plug.order = [Stage { name: "earth", is_signal: false }, Stage { name: "data" }]
  plug.contacts[1].stage = 1
  subject = margins(check.run_on(plug, 1, 4))
  drawn = each(side(plug, subject), end(plug, subject))
  expect drawn.title == "Plug: FAIL, P2 touches before Shield"
  expect drawn.notes[0].ends_with("where the margin is -0.500000 mm.")
  expect drawn.markers.map(marker => marker.pen) == [:shield, :safe, :early]
  expect drawn.key[1..3] == [
    KeyRow { pen: :safe, tag: "1", depth: "3.000000", name: "P1" },
    KeyRow { pen: :early, tag: "2", depth: "4.500000", margin_or_lag: "-0.500000", name: "P2" },
  ]
}

test "an order's views show the tightest contact's worst tilt, with what's early there in red" {
  // P2 and P3 are each early when the plug leans away from them, and P3 is the earlier.
  tips = [vec3(0.0, 0.0, 9.0), vec3(-4.0, 0.0, 7.0), vec3(6.0, 0.0, 7.0), vec3(0.0, 0.0, -1.0)]
  var plug = flat_plug(30.0, [vec3(0.0, 0.0, 0.0)], tips)
  plug.order = [
    Stage { name: "earth", is_signal: false },
    Stage { name: "mains", is_signal: false, gap: 0.5 },
    Stage { name: "data" },
  ]
  for index, stage in [0, 1, 1, 2] { plug.contacts[index].stage = stage }

  checked = check.run_on(plug, 1, 4)
  subject = lags(checked) else panic("it has an order")
  drawn = each(side(plug, subject), end(plug, subject))
  expect drawn.title == "Plug: FAIL, P3 is out of order" and drawn.key_kind == :lags
  expect drawn.title == side(plug, margins(checked)).title
  expect drawn.notes[0].ends_with(
    "30.000° toward 180.000°, where P3 has a lag of -1.267949 mm and needs 0.500000 mm."
  )
  expect drawn.markers.map(marker => marker.pen) == [:shield, :safe, :safe, :early, :safe]
  expect drawn.key[..5].map(row => "{row.name}|{row.stage}|{row.depth}|{row.margin_or_lag}") == [
    "Shield||5.000000|",
    "P1|earth|-2.794229|",
    "P2|mains|0.937822|3.732051",
    "P3|mains|-4.062178|-1.267949",
    "P4|data|5.866025|0.866025",
  ]
}

test "the side view draws each face at its own depth and slope, and names it" {
  var plug = flat_plug(10.0, [vec3(-2.0, 0.0, 0.0)], [vec3(1.0, 0.0, -1.0)])
  plug.contacts[0].face = Face { name: "ramp", z: 7.0, slope_x: 0.5 }
  drawn = side(plug, margins_at(plug, Tilt { lean: 10.0, toward: 0.0 }))

  (pen, name, z, slope) =
    each((Pen.shield_face, "flat", 5.0, 0.0), (Pen.contact_face(0), "ramp", 7.0, 0.5))
  [outline] = drawn.strokes.filter(line => line.pen == pen) else panic("a face is drawn once")
  for point in outline.points { expect (z + slope * point.x + point.y).abs() < 1e-9 }
  expect drawn.key.has(KeyRow { pen, tag: none, name })
}

test "each face has a pen of its own, and one that's seen edge on is a single line" {
  var plug = flat_plug(10.0, [vec3(-2.0, 0.0, 0.0)], List.filled(4, vec3(1.0, 0.0, -1.0)))
  plug.contacts[0].face = Face { name: "upper", z: 7.0 }
  plug.contacts[1].face = Face { name: "lower", z: 7.0 }
  plug.contacts[2].face = Face { name: "upper", z: 7.0 }
  plug.contacts[3].face = Face { name: "ramp", z: 7.0, slope_y: 0.5 }
  drawn = side(plug, margins_at(plug, Tilt { lean: 10.0, toward: 0.0 }))

  (number, name, points) = each((0, "upper", 2), (1, "lower", 2), (2, "ramp", 5))
  pen = Pen.contact_face(number)
  expect drawn.key.has(KeyRow { pen, tag: none, name })
  expect drawn.strokes.filter(line => line.pen == pen).map(line => line.points.size) == [points]
}

test "the end view's arrow points where the nose leans" {
  plug = flat_plug(10.0, [vec3(-2.0, 0.0, 0.0)], [vec3(1.0, 0.0, -1.0)])
  (toward, expected) = each((0.0, vec2(1.0, 0.0)), (270.0, vec2(0.0, -1.0)))
  drawn = end(plug, margins_at(plug, Tilt { lean: 10.0, toward }))
  [pointer] = drawn.strokes.filter(line => line.pen is :arrow) else panic("there's one arrow")
  shaft = pointer.points[1] - pointer.points[0]
  expect (shaft / shaft.length() - expected).length() < 1e-9
}

test "an open shield isn't drawn closed" {
  corners = [vec3(0.0, 0.0, 0.0), vec3(4.0, 0.0, 0.0), vec3(4.0, 4.0, 0.0)]
  var plug = flat_plug(0.0, corners, [vec3(3.0, 1.0, -1.0)])
  (is_open, points) = each((true, 3), (false, 4))
  plug.shield.is_open = is_open
  drawn = end(plug, margins_at(plug, Tilt { lean: 0.0, toward: 0.0 }))
  expect drawn.strokes.first_where(line => line.pen is :shield)?.points.size == points
}

test "any design can be drawn, with every part marked" (
  small: SmallPlug,
  lean: SmallAngle,
  toward: u8,
) {
  plug = small.design()
  subject = margins_at(plug, Tilt { lean: F64(lean), toward: F64(toward) })
  touches = scene.of(plug, subject.reading).shield_touches.size + plug.contacts.size
  for svg in [side(plug, subject).svg(), end(plug, subject).svg()] {
    expect svg.count(`class="touch"`) == touches
    expect not svg.contains("NaN") and not svg.contains("Infinity")
  }
}

test "in any view, every red pin and ring is painted after all the others" (
  small: plugs.SmallOrderedPlug,
) {
  plug = small.design()
  checked = check.run_on(plug, 1, 4)
  for subject in [margins(checked), lags(checked) else panic("it has an order")] {
    reds = subject.parts.count(row => row.pen is :early)
    for drawn in [side(plug, subject), end(plug, subject)] {
      layers = plugs.painted(drawn.svg())
      expect layers.count(layer => layer.ends_with("pin")) == plug.contacts.size
      expect layers.count(layer => layer.starts_with("red")) == 2 * reds
      expect layers.last_items(2 * reds).all(layer => layer.starts_with("red"))
    }
  }
}
