// The report on a design that has a mating order.
import server/scenarios
import /src/main { earthed_json, expect_report, hotplug_json, ramped_earth_json }

test "a tilt that puts power before ground fails, though the shield is first" with scenarios {
  stdout = """
    Hot plug: FAIL, VCC is out of order

    Cone          6° half-angle, in 12 rings of 72 steps
    Samples       865, with 0 failing
    Worst sample  1.500000 mm, for GND1 at 0.000° toward 0.000°
    Refined       1.500000 mm, for GND1 at 0.000° toward 0.000°
    Worst margin  1.500000 mm, for GND1 at 0.000° toward 0.000°
    Shield touches at a depth of 1.000000 mm at that tilt.

                  Margin    Depth at   Margin at       Its own
    Contact  straight in  worst tilt  worst tilt  worst margin   Lean  Toward  Result
    GND1        1.500000    2.500000    1.500000      1.500000  0.000   0.000  ok
    VCC         1.900000    2.900000    1.900000      1.900000  0.000   0.000  ok
    D+          2.400000    3.400000    2.400000      2.400000  0.000   0.000  ok
    GND2        1.500000    2.500000    1.500000      1.500000  0.000   0.000  ok

    Samples out of order: 43

    Contact  Stage   Waits for  Worst lag       Gap   Lean   Toward  Result
    GND1     ground  Shield      1.500000  0.000000  0.000    0.000  ok
    VCC      power   GND2       -0.135184  0.000000  6.000   11.310  EARLY
    D+       data    VCC         0.196299  0.000000  6.000  200.323  ok
    GND2     ground  Shield      1.500000  0.000000  0.000    0.000  ok

    """
  expect_report(hotplug_json, "", 1, stdout)
}

test "power may come before one ground pin, if either pin will do" with scenarios {
  plug = hotplug_json.utf8_lossy()
    .replace(`"name": "ground"`, `"name": "ground", "needs": "any"`)
    .replace(`"name": "power"`, `"name": "power", "gap": 0.25`)
    .replace(`"name": "data"`, `"name": "data", "gap": 0.1`)
  stdout = """
    Hot plug: PASS, the order holds

    Cone          6° half-angle, in 12 rings of 72 steps
    Samples       865, with 0 failing
    Worst sample  1.500000 mm, for GND1 at 0.000° toward 0.000°
    Refined       1.500000 mm, for GND1 at 0.000° toward 0.000°
    Worst margin  1.500000 mm, for GND1 at 0.000° toward 0.000°
    Shield touches at a depth of 1.000000 mm at that tilt.

                  Margin    Depth at   Margin at       Its own
    Contact  straight in  worst tilt  worst tilt  worst margin   Lean  Toward  Result
    GND1        1.500000    2.500000    1.500000      1.500000  0.000   0.000  ok
    VCC         1.900000    2.900000    1.900000      1.900000  0.000   0.000  ok
    D+          2.400000    3.400000    2.400000      2.400000  0.000   0.000  ok
    GND2        1.500000    2.500000    1.500000      1.500000  0.000   0.000  ok

    Samples out of order: 0

    Contact  Stage   Waits for  Worst lag       Gap   Lean   Toward  Result
    GND1     ground  Shield      1.500000  0.000000  0.000    0.000  ok
    VCC      power   ground      0.293280  0.250000  6.000   90.000  ok
    D+       data    VCC         0.196299  0.100000  6.000  200.323  ok
    GND2     ground  Shield      1.500000  0.000000  0.000    0.000  ok

    """
  expect_report(plug, "", 0, stdout)
}

test "of stages that are made together, the earliest is named as what's waited for" with scenarios {
  plug = """
    \{
      "name": "Level stages",
      "half_angle": 0,
      "faces": [\{"name": "shell", "z": 1}, \{"name": "pads", "z": 2}],
      "shield": \{"face": "shell", "edge": [[-4, 2, 0], [4, 2, 0], [4, -2, 0], [-4, -2, 0]]},
      "order": [
        \{"name": "earth", "signal": false},
        \{"name": "ground", "needs": "any"},
        \{"name": "power"},
        \{"name": "data"},
        \{"name": "sense", "signal": false, "gap": 0.25}
      ],
      "contacts": [
        \{"name": "PE", "face": "shell", "stage": "earth", "tip": [0, 0, 0]},
        \{"name": "G1", "face": "pads", "stage": "ground", "tip": [-3, 0, -0.9]},
        \{"name": "G2", "face": "pads", "stage": "ground", "tip": [3, 0, -0.2]},
        \{"name": "V", "face": "pads", "stage": "power", "tip": [2, 0, -0.2]},
        \{"name": "D+", "face": "pads", "stage": "data", "tip": [1, 0, -0.6]},
        \{"name": "D-", "face": "pads", "stage": "data", "tip": [-1, 0, -0.6]},
        \{"name": "DET", "face": "pads", "stage": "sense", "tip": [0, 1, -1]}
      ]
    }
    """
  stdout = """
    Level stages: PASS with no margin, V is just in order

    Cone          0° half-angle, in 1 ring of 4 steps
    Samples       5, with 0 failing
    Worst sample  1.200000 mm, for G2 at 0.000° toward 0.000°
    Refined       1.200000 mm, for G2 at 0.000° toward 0.000°
    Worst margin  1.200000 mm, for G2 at 0.000° toward 0.000°
    Shield touches at a depth of 1.000000 mm at that tilt.

                  Margin    Depth at   Margin at       Its own
    Contact  straight in  worst tilt  worst tilt  worst margin   Lean  Toward  Result
    G1          1.900000    2.900000    1.900000      1.900000  0.000   0.000  ok
    G2          1.200000    2.200000    1.200000      1.200000  0.000   0.000  ok
    V           1.200000    2.200000    1.200000      1.200000  0.000   0.000  ok
    D+          1.600000    2.600000    1.600000      1.600000  0.000   0.000  ok
    D-          1.600000    2.600000    1.600000      1.600000  0.000   0.000  ok

    Samples out of order: 0

    Contact  Stage   Waits for  Worst lag       Gap   Lean  Toward  Result
    G1       ground  Shield      1.900000  0.000000  0.000   0.000  ok
    G2       ground  Shield      1.200000  0.000000  0.000   0.000  ok
    V        power   ground      0.000000  0.000000  0.000   0.000  ok
    D+       data    ground      0.400000  0.000000  0.000   0.000  ok
    D-       data    ground      0.400000  0.000000  0.000   0.000  ok
    DET      sense   D+          0.400000  0.250000  0.000   0.000  ok

    """
  expect_report(plug, "--rings 1 --steps 4", 0, stdout)
}

test "an earth pin may lead the shield" with scenarios {
  stdout = """
    Earthed plug: PASS, the order holds

    Cone          4° half-angle, in 12 rings of 72 steps
    Samples       865, with 0 failing
    Worst sample  0.600000 mm, for RX at 0.000° toward 0.000°
    Refined       0.600000 mm, for RX at 0.000° toward 0.000°
    Worst margin  0.600000 mm, for RX at 0.000° toward 0.000°
    Shield touches at a depth of 1.000000 mm at that tilt.

                  Margin    Depth at   Margin at       Its own
    Contact  straight in  worst tilt  worst tilt  worst margin   Lean  Toward  Result
    RX          0.600000    1.600000    0.600000      0.600000  0.000   0.000  ok

    Samples out of order: 0

    Contact  Stage  Waits for  Worst lag       Gap   Lean  Toward  Result
    L        mains  PE          0.774343  0.500000  4.000   0.000  ok
    RX       data   Shield      0.600000  0.400000  0.000   0.000  ok

    """
  expect_report(earthed_json, "", 0, stdout)
}

test "a contact that isn't a signal tip fails if it's short of its gap" with scenarios {
  stdout = """
    Ramped earth: FAIL, L is out of order

    Cone          4° half-angle, in 12 rings of 72 steps
    Samples       865, with 0 failing
    Worst sample  1.500000 mm, for RX at 0.000° toward 0.000°
    Refined       1.500000 mm, for RX at 0.000° toward 0.000°
    Worst margin  1.500000 mm, for RX at 0.000° toward 0.000°
    Rim touches at a depth of 1.000000 mm at that tilt.
    A face slopes, so a roll or a sideways slide could cost margin. Neither is checked.

                  Margin    Depth at   Margin at       Its own
    Contact  straight in  worst tilt  worst tilt  worst margin   Lean  Toward  Result
    RX          1.500000    2.500000    1.500000      1.500000  0.000   0.000  ok

    Samples out of order: 272

    Contact  Stage  Waits for  Worst lag       Gap   Lean   Toward  Result
    L        mains  PE          0.291167  0.500000  4.000   32.686  EARLY
    RX       data   L           1.486139  0.000000  4.000  189.462  ok

    """
  expect_report(ramped_earth_json, "", 1, stdout)
}

test "a contact that's only early between samples fails" with scenarios {
  plug = """
    \{
      "name": "Diagonal pair",
      "half_angle": 5,
      "faces": [\{"name": "shell", "z": 1}, \{"name": "pads", "z": 2}],
      "shield": \{"face": "shell", "edge": [[-5, 2, 0], [5, 2, 0], [5, -2, 0], [-5, -2, 0]]},
      "order": [\{"name": "ground"}, \{"name": "data"}],
      "contacts": [
        \{"name": "GND", "face": "pads", "stage": "ground", "tip": [-2, -1.5, -0.5]},
        \{"name": "TX", "face": "pads", "stage": "data", "tip": [2, 1.5, -0.9]}
      ]
    }
    """
  stdout = """
    Diagonal pair: FAIL, TX is out of order

    Cone          5° half-angle, in 1 ring of 4 steps
    Samples       5, with 0 failing
    Worst sample  1.500000 mm, for GND at 0.000° toward 0.000°
    Refined       1.500000 mm, for GND at 0.000° toward 0.000°
    Worst margin  1.500000 mm, for GND at 0.000° toward 0.000°
    Shield touches at a depth of 1.000000 mm at that tilt.

                  Margin    Depth at   Margin at       Its own
    Contact  straight in  worst tilt  worst tilt  worst margin   Lean  Toward  Result
    GND         1.500000    2.500000    1.500000      1.500000  0.000   0.000  ok
    TX          1.900000    2.900000    1.900000      1.900000  0.000   0.000  ok

    Samples out of order: 0

    Contact  Stage   Waits for  Worst lag       Gap   Lean   Toward  Result
    GND      ground  Shield      1.500000  0.000000  0.000    0.000  ok
    TX       data    GND        -0.037301  0.000000  5.000  216.870  EARLY

    Ring  Step   Lean   Toward    Margin  First tip  Result  Order
       0     0  0.000    0.000  1.500000  GND        ok      ok
       1     0  5.000    0.000  1.759565  GND        ok      ok
       1     1  5.000   90.000  1.541675  GND        ok      ok
       1     2  5.000  180.000  2.108188  GND        ok      ok
       1     3  5.000  270.000  1.803142  GND        ok      ok

    """
  expect_report(plug, "--rings 1 --steps 4 --samples", 1, stdout)
}

test "a tip that's before the shield gets the verdict, and each sample has both marks"
    with scenarios {
  plug = """
    \{
      "name": "Wide pin",
      "half_angle": 10,
      "faces": [\{"name": "shell", "z": 1}, \{"name": "pads", "z": 1}],
      "shield": \{"face": "shell", "edge": [[-2, 2, 0], [2, 2, 0], [2, -2, 0], [-2, -2, 0]]},
      "order": [\{"name": "ground"}, \{"name": "data", "gap": 0.2}],
      "contacts": [
        \{"name": "GND", "face": "pads", "stage": "ground", "tip": [0, 0, -0.2]},
        \{"name": "TX", "face": "pads", "stage": "data", "tip": [5, 0, -0.5]}
      ]
    }
    """
  stdout = """
    Wide pin: FAIL, TX touches before Shield

    Cone          10° half-angle, in 2 rings of 4 steps
    Samples       9, with 1 failing
    Worst sample  -0.028541 mm, for TX at 10.000° toward 180.000°
    Refined       -0.028541 mm, for TX at 10.000° toward 180.000°
    Worst margin  -0.028541 mm, for TX at 10.000° toward 180.000°
    Shield touches at a depth of 0.652704 mm at that tilt.

                  Margin    Depth at   Margin at       Its own
    Contact  straight in  worst tilt  worst tilt  worst margin    Lean   Toward  Result
    GND         0.200000    1.196962    0.544258      0.200000   0.000    0.000  ok
    TX          0.500000    0.624163   -0.028541     -0.028541  10.000  180.000  FAIL

    Samples out of order: 2

    Contact  Stage   Waits for  Worst lag       Gap    Lean   Toward  Result
    GND      ground  Shield      0.200000  0.000000   0.000    0.000  ok
    TX       data    GND        -0.572799  0.200000  10.000  180.000  EARLY

    Ring  Step    Lean   Toward     Margin  First tip  Result  Order
       0     0   0.000    0.000   0.200000  GND        ok      ok
       1     0   5.000    0.000   0.373550  GND        ok      ok
       1     1   5.000   90.000   0.373550  GND        ok      ok
       1     2   5.000  180.000   0.236630  TX         ok      EARLY
       1     3   5.000  270.000   0.373550  GND        ok      ok
       2     0  10.000    0.000   0.544258  GND        ok      ok
       2     1  10.000   90.000   0.544258  GND        ok      ok
       2     2  10.000  180.000  -0.028541  TX         FAIL    EARLY
       2     3  10.000  270.000   0.544258  GND        ok      ok

    """
  expect_report(plug, "--rings 2 --steps 4 --samples", 1, stdout)
}
