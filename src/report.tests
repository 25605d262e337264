import vectors { vec3 }
import ./design { Stage }
import ./plugs { flat_plug }

// The shield is a single point at the pivot, so each margin is worked out by hand as
// `setback * cos(lean) + (x cos(toward) + y sin(toward)) * sin(lean)`.
fn four_tips() -> Design {
  flat_plug(
    30.0,
    [vec3(0.0, 0.0, 0.0)],
    [
      vec3(0.0, 0.0, 0.0),    // ties with the shield at every tilt
      vec3(3.0, 4.0, -2.0),   // has the worst margin, between two samples
      vec3(-4.2, 0.0, -2.0),  // has the worst sample, but is safe at the worst tilt
      vec3(0.0, -1.0, -1.0),  // is always safe
    ],
  )
}

test "each contact is judged at its own worst tilt, and a tie is ok" {
  plug = four_tips()
  expect summary(check.run_on(plug, 1, 4)) == """
    Plug: FAIL, P2 touches before Shield

    Cone          30° half-angle, in 1 ring of 4 steps
    Samples       5, with 2 failing
    Worst sample  -0.367949 mm, for P3 at 30.000° toward 0.000°
    Refined       -0.767949 mm, for P2 at 30.000° toward 233.130°
    Worst margin  -0.767949 mm, for P2 at 30.000° toward 233.130°
    Shield touches at a depth of 5.000000 mm at that tilt.

                  Margin    Depth at   Margin at       Its own
    Contact  straight in  worst tilt  worst tilt  worst margin    Lean   Toward  Result
    P1          0.000000    5.000000    0.000000      0.000000   0.000    0.000  ok
    P2          2.000000    4.232051   -0.767949     -0.767949  30.000  233.130  FAIL
    P3          2.000000    7.992051    2.992051     -0.367949  30.000    0.000  FAIL
    P4          1.000000    6.266025    1.266025      0.366025  30.000   90.000  ok

    """
}

test "each sample is listed with its own first tip and mark" {
  plug = four_tips()
  expect sample_table(check.run_on(plug, 1, 4)) == """
    Ring  Step    Lean   Toward     Margin  First tip  Result
       0     0   0.000    0.000   0.000000  P1         ok
       1     0  30.000    0.000  -0.367949  P3         FAIL
       1     1  30.000   90.000   0.000000  P1         ok
       1     2  30.000  180.000   0.000000  P1         ok
       1     3  30.000  270.000  -0.267949  P2         FAIL

    """
}

test "a refined tilt that's no worse than a sample isn't reported as the worst" {
  // Both tips reach -0.5 mm, the first between samples and the second at one.
  tips = [vec3(0.6, 0.8, 0.0), vec3(-1.0, 0.0, 0.0)]
  plug = flat_plug(30.0, [vec3(0.0, 0.0, 0.0)], tips)
  expect summary(check.run_on(plug, 1, 4)).lines()[4..7] == [
    "Worst sample  -0.500000 mm, for P2 at 30.000° toward 0.000°",
    "Refined       -0.500000 mm, for P1 at 30.000° toward 233.130°",
    "Worst margin  -0.500000 mm, for P2 at 30.000° toward 0.000°",
  ]
}

test "one nanometer decides the verdict and the contact's mark" {
  (z, heading, result) = each(
    (0.000001, "Plug: FAIL, P2 touches before Shield\n", "  FAIL\n"),
    (0.0, "Plug: PASS with no margin, P2 ties with Shield\n", "  ok\n"),
    (-0.000001, "Plug: PASS, Shield touches first\n", "  ok\n"),
  )
  plug = flat_plug(0.0, [vec3(0.0, 0.0, 0.0)], [vec3(1.0, 0.0, -1.0), vec3(2.0, 0.0, z)])
  printed = summary(check.run_on(plug, 1, 4))
  expect printed.starts_with(heading) and printed.ends_with(result)
}

test "a direction that rounds up to 360 is shown as 0" {
  expect tilt_text(Tilt { lean: 1.0, toward: 359.9996 }) == "1.000° toward 0.000°"
  expect tilt_text(Tilt { lean: 1.0, toward: 359.9994 }) == "1.000° toward 359.999°"
}

test "a contact that isn't a signal tip changes no margin, count or mark" {
  var plug = four_tips()
  plug.order = [Stage { name: "earth", is_signal: false }, Stage { name: "data", needs: :any }]
  for edit contact in plug.contacts { contact.stage = 1 }
  earth = design.Contact { name: "PE", face: plug.shield.face, tip: vec3(0.0, 0.0, 9.0) }
  plug.contacts.insert(each(0, 2, 4), earth)

  checked = check.run_on(plug, 1, 4)
  plain = check.run_on(four_tips(), 1, 4)
  expect summary(checked).starts_with(summary(plain))
  for index, line in sample_table(plain).lines() {
    expect sample_table(checked).lines()[index].starts_with(line)
  }
}

test "with an order, a tie with the shield is just in order, and an early tip keeps its verdict" {
  (z, heading, result) = each(
    (0.000001, "Plug: FAIL, P2 touches before Shield\n", "  EARLY\n"),
    (0.0, "Plug: PASS with no margin, P2 is just in order\n", "  ok\n"),
    (-0.000001, "Plug: PASS, the order holds\n", "  ok\n"),
  )
  var plug = flat_plug(0.0, [vec3(0.0, 0.0, 0.0)], [vec3(1.0, 0.0, -1.0), vec3(2.0, 0.0, z)])
  plug.order = [Stage { name: "data" }]
  printed = summary(check.run_on(plug, 1, 4))
  expect printed.starts_with(heading) and printed.ends_with(result)
}

test "the report warns exactly when a slide would change some part's depth" (
  small: plugs.SmallOrderedPlug,
  choice: u8,
) {
  // At most one part's face slopes, and any part may be the one.
  var plug = small.design()
  (slope_x, slope_y) = each((0.0, 0.0), (-0.0, -0.0), (0.2, 0.0), (0.0, -1e-9), (0.5, -0.5))
  var faces = List.filled(1 + plug.contacts.size, plugs.flat_face(5.0))
  faces[Int(choice) % faces.size] = design.Face { name: "ramp", z: 5.0, slope_x, slope_y }
  plug.shield.face = faces[0]
  for index, edit contact in plug.contacts { contact.face = faces[1 + index] }

  straight = Tilt { lean: 0.0, toward: 0.0 }
  slide_matters = faces.any(face => plugs.model_depth(straight, vec3(1.0, 2.0, 0.0), face) != 5.0)
  warning = "A face slopes, so a roll or a sideways slide could cost margin. Neither is checked."
  printed = summary(check.run_on(plug, 1, 4))
  expect printed.lines()[7].starts_with("Shield touches at a depth")
  expect printed.lines()[8] == if slide_matters { warning } else { "" }
}
