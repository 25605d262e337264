// Designs that tie, or miss a tie by less than a nanometer.
import server/scenarios
import /src/main { close_tip, expect_report }

test "a tip that ties with the shield halfway between two nanometers passes" with scenarios {
  plug = """
    \{
      "name": "Inch plug",
      "half_angle": 0,
      "faces": [\{"name": "shell", "z": 0.1984375}, \{"name": "pad", "z": -2.3415625}],
      "shield": \{"face": "shell", "edge": [[0, 0, 0]]},
      "contacts": [\{"name": "T", "face": "pad", "tip": [0, 0, -2.54]}]
    }
    """
  stdout = """
    Inch plug: PASS with no margin, T ties with Shield

    Cone          0° half-angle, in 1 ring of 4 steps
    Samples       5, with 0 failing
    Worst sample  0.000000 mm, for T at 0.000° toward 0.000°
    Refined       0.000000 mm, for T at 0.000° toward 0.000°
    Worst margin  0.000000 mm, for T at 0.000° toward 0.000°
    Shield touches at a depth of 0.198438 mm at that tilt.

                  Margin    Depth at   Margin at       Its own
    Contact  straight in  worst tilt  worst tilt  worst margin   Lean  Toward  Result
    T           0.000000    0.198438    0.000000      0.000000  0.000   0.000  ok

    """
  expect_report(plug, "--rings 1 --steps 4", 0, stdout)
}

test "a tip that's half a nanometer ahead of the shield fails on the default grid" with scenarios {
  stdout = """
    Plug: FAIL, T touches before Shield

    Cone          5° half-angle, in 12 rings of 72 steps
    Samples       865, with 0 failing
    Worst sample  0.000082 mm, for T at 5.000° toward 145.000°
    Refined       -0.000001 mm, for T at 5.000° toward 146.310°
    Worst margin  -0.000001 mm, for T at 5.000° toward 146.310°
    Shield touches at a depth of 2.048345 mm at that tilt.

                  Margin    Depth at   Margin at       Its own
    Contact  straight in  worst tilt  worst tilt  worst margin   Lean   Toward  Result
    T           0.314244    2.048344   -0.000001     -0.000001  5.000  146.310  FAIL

    """
  expect_report(close_tip("2.314244"), "", 1, stdout)
}

test "the nanometer that an early tip loses changes no lag" with scenarios {
  plug = """
    \{
      "name": "Near miss",
      "half_angle": 0,
      "faces": [
        \{"name": "shell", "z": 5},
        \{"name": "near", "z": 4.9999997},
        \{"name": "far", "z": 5.9999997}
      ],
      "shield": \{"face": "shell", "edge": [[-4, 2, 0], [4, 2, 0], [4, -2, 0], [-4, -2, 0]]},
      "order": [\{"name": "data", "gap": 0.5}, \{"name": "sense", "signal": false, "gap": 1}],
      "contacts": [
        \{"name": "D", "face": "near", "stage": "data", "tip": [1, 0, 0]},
        \{"name": "DET", "face": "far", "stage": "sense", "tip": [-1, 0, 0]}
      ]
    }
    """
  stdout = """
    Near miss: FAIL, D touches before Shield

    Cone          0° half-angle, in 1 ring of 4 steps
    Samples       5, with 5 failing
    Worst sample  -0.000001 mm, for D at 0.000° toward 0.000°
    Refined       -0.000001 mm, for D at 0.000° toward 0.000°
    Worst margin  -0.000001 mm, for D at 0.000° toward 0.000°
    Shield touches at a depth of 5.000000 mm at that tilt.

                  Margin    Depth at   Margin at       Its own
    Contact  straight in  worst tilt  worst tilt  worst margin   Lean  Toward  Result
    D          -0.000001    4.999999   -0.000001     -0.000001  0.000   0.000  FAIL

    Samples out of order: 5

    Contact  Stage  Waits for  Worst lag       Gap   Lean  Toward  Result
    D        data   Shield      0.000000  0.500000  0.000   0.000  EARLY
    DET      sense  D           1.000000  1.000000  0.000   0.000  ok

    """
  expect_report(plug, "--rings 1 --steps 4", 1, stdout)
}

test "a lag that equals its gap passes with no margin" with scenarios {
  plug = """
    \{
      "name": "Rigid guide",
      "half_angle": 0,
      "faces": [
        \{"name": "shell", "z": 0},
        \{"name": "long", "z": 0.2},
        \{"name": "short", "z": 0.5}
      ],
      "shield": \{"face": "shell", "edge": [[-5, 2, 0], [5, 2, 0], [5, -2, 0], [-5, -2, 0]]},
      "order": [\{"name": "ground", "gap": 0.1}, \{"name": "data", "gap": 0.3}],
      "contacts": [
        \{"name": "GND", "face": "long", "stage": "ground", "tip": [-1, 0, -0.1]},
        \{"name": "TX", "face": "short", "stage": "data", "tip": [1, 0, -0.1]}
      ]
    }
    """
  stdout = """
    Rigid guide: PASS with no margin, TX is just in order

    Cone          0° half-angle, in 12 rings of 72 steps
    Samples       865, with 0 failing
    Worst sample  0.300000 mm, for GND at 0.000° toward 0.000°
    Refined       0.300000 mm, for GND at 0.000° toward 0.000°
    Worst margin  0.300000 mm, for GND at 0.000° toward 0.000°
    Shield touches at a depth of 0.000000 mm at that tilt.

                  Margin    Depth at   Margin at       Its own
    Contact  straight in  worst tilt  worst tilt  worst margin   Lean  Toward  Result
    GND         0.300000    0.300000    0.300000      0.300000  0.000   0.000  ok
    TX          0.600000    0.600000    0.600000      0.600000  0.000   0.000  ok

    Samples out of order: 0

    Contact  Stage   Waits for  Worst lag       Gap   Lean  Toward  Result
    GND      ground  Shield      0.300000  0.100000  0.000   0.000  ok
    TX       data    GND         0.300000  0.300000  0.000   0.000  ok

    """
  expect_report(plug, "", 0, stdout)
}

// D's true worst lag is cos 3 - sqrt(3.25) sin 3, or 0.90427955 mm.
fn copied_gap(gap: Str) -> Text {
  """
    \{
      "half_angle": 3,
      "faces": [\{"name": "f", "z": 2}],
      "shield": \{"face": "f", "edge": [[-5, 2, 0], [5, 2, 0], [5, -2, 0], [-5, -2, 0]]},
      "order": [\{"name": "power"}, \{"name": "data", "gap": {gap}}],
      "contacts": [
        \{"name": "V", "face": "f", "stage": "power", "tip": [0, 1, -1]},
        \{"name": "D", "face": "f", "stage": "data", "tip": [1.5, 0, -2]}
      ]
    }
    """
}

test "a lag that's half a nanometer short fails on the default grid" with scenarios {
  stdout = """
    Plug: FAIL, D is out of order

    Cone          3° half-angle, in 12 rings of 72 steps
    Samples       865, with 0 failing
    Worst sample  1.000000 mm, for V at 0.000° toward 0.000°
    Refined       1.000000 mm, for V at 0.000° toward 0.000°
    Worst margin  1.000000 mm, for V at 0.000° toward 0.000°
    Shield touches at a depth of 2.000000 mm at that tilt.

                  Margin    Depth at   Margin at       Its own
    Contact  straight in  worst tilt  worst tilt  worst margin   Lean  Toward  Result
    V           1.000000    3.000000    1.000000      1.000000  0.000   0.000  ok
    D           2.000000    4.000000    2.000000      2.000000  0.000   0.000  ok

    Samples out of order: 0

    Contact  Stage  Waits for  Worst lag       Gap   Lean   Toward  Result
    V        power  Shield      1.000000  0.000000  0.000    0.000  ok
    D        data   V           0.904279  0.904280  3.000  146.310  EARLY

    """
  expect_report(copied_gap("0.90428"), "", 1, stdout)
}

test "a lag that's half a nanometer short fails at each such sample of a fine grid" with scenarios {
  stdout = """
    Plug: FAIL, D is out of order

    Cone          3° half-angle, in 12 rings of 3600 steps
    Samples       43201, with 0 failing
    Worst sample  1.000000 mm, for V at 0.000° toward 0.000°
    Refined       1.000000 mm, for V at 0.000° toward 0.000°
    Worst margin  1.000000 mm, for V at 0.000° toward 0.000°
    Shield touches at a depth of 2.000000 mm at that tilt.

                  Margin    Depth at   Margin at       Its own
    Contact  straight in  worst tilt  worst tilt  worst margin   Lean  Toward  Result
    V           1.000000    3.000000    1.000000      1.000000  0.000   0.000  ok
    D           2.000000    4.000000    2.000000      2.000000  0.000   0.000  ok

    Samples out of order: 3

    Contact  Stage  Waits for  Worst lag       Gap   Lean   Toward  Result
    V        power  Shield      1.000000  0.000000  0.000    0.000  ok
    D        data   V           0.904279  0.904280  3.000  146.200  EARLY

    """
  expect_report(copied_gap("0.90428"), "--steps 3600", 1, stdout)
}

test "a lag that's half a nanometer over its gap passes with no margin" with scenarios {
  stdout = """
    Plug: PASS with no margin, D is just in order

    Cone          3° half-angle, in 12 rings of 3600 steps
    Samples       43201, with 0 failing
    Worst sample  1.000000 mm, for V at 0.000° toward 0.000°
    Refined       1.000000 mm, for V at 0.000° toward 0.000°
    Worst margin  1.000000 mm, for V at 0.000° toward 0.000°
    Shield touches at a depth of 2.000000 mm at that tilt.

                  Margin    Depth at   Margin at       Its own
    Contact  straight in  worst tilt  worst tilt  worst margin   Lean  Toward  Result
    V           1.000000    3.000000    1.000000      1.000000  0.000   0.000  ok
    D           2.000000    4.000000    2.000000      2.000000  0.000   0.000  ok

    Samples out of order: 0

    Contact  Stage  Waits for  Worst lag       Gap   Lean   Toward  Result
    V        power  Shield      1.000000  0.000000  0.000    0.000  ok
    D        data   V           0.904279  0.904279  3.000  146.300  ok

    """
  expect_report(copied_gap("0.904279"), "--steps 3600", 0, stdout)
}
