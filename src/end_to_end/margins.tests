// The report on whether the shield touches first.
import server/scenarios { CommandResult, run_command, write_file }
import /src/main { boxed_json, expect_report, lone_contact, narrow_json, two_rows_json, with_tool }

test "a failing design is reported in full, and exits with 1" with scenarios {
  // The margin is 4 sin(lean) cos(toward).
  stdout = """
    Plug: FAIL, D+ touches before Shield

    Cone          30° half-angle, in 1 ring of 4 steps
    Samples       5, with 1 failing
    Worst sample  -2.000000 mm, for D+ at 30.000° toward 180.000°
    Refined       -2.000000 mm, for D+ at 30.000° toward 180.000°
    Worst margin  -2.000000 mm, for D+ at 30.000° toward 180.000°
    Shield touches at a depth of 5.000000 mm at that tilt.

                  Margin    Depth at   Margin at       Its own
    Contact  straight in  worst tilt  worst tilt  worst margin    Lean   Toward  Result
    D+          0.000000    3.000000   -2.000000     -2.000000  30.000  180.000  FAIL

    Ring  Step    Lean   Toward     Margin  First tip  Result
       0     0   0.000    0.000   0.000000  D+         ok
       1     0  30.000    0.000   2.000000  D+         ok
       1     1  30.000   90.000   0.000000  D+         ok
       1     2  30.000  180.000  -2.000000  D+         FAIL
       1     3  30.000  270.000   0.000000  D+         ok

    """
  with_tool(() => {
    write_file("lone.json", lone_contact(`"D+"`, 30))
    expect run_command("lone.json --rings 1 --steps 4 --samples")
      == CommandResult { exit_code: 1, stdout }
  })
}

test "a design passes with 0, and is told if it only ties" with scenarios {
  with_tool(() => {
    boxed = run_command("boxed.json --rings 2 --steps 8")
    expect boxed.exit_code == 0
    expect boxed.stdout.starts_with("Boxed 4-pin plug: PASS, Shield touches first\n")

    write_file("tie.json", lone_contact(`"D+"`, 0))
    tie = run_command("tie.json --rings 1 --steps 4")
    expect tie.exit_code == 0
    expect tie.stdout.starts_with("Plug: PASS with no margin, D+ ties with Shield\n")
  })
}

test "a design that only fails between samples still fails" with scenarios {
  with_tool(() => {
    coarse = run_command("notched.json --rings 1 --steps 4")
    expect coarse.exit_code == 1 and coarse.stdout.contains("Samples       5, with 0 failing")

    // CLK is 2.562135 mm outside the notch, so its margin is 0.15 + 0.1 cos 8 - 2.562135 sin 8.
    expect coarse.stdout.contains("Worst margin  -0.107553 mm, for CLK at 8.000° toward 229.236°")
  })
}

test "the default grid finds a narrow dip near straight in" with scenarios {
  with_tool(() => {
    write_file("narrow.json", narrow_json)
    checked = run_command("narrow.json")
    expect checked.exit_code == 1 and checked.stdout.contains("in 12 rings of 72 steps")
    expect checked.stdout.contains("Worst margin  -0.003541 mm, for P0 at 0.954° toward 32.735°")
  })
}

test "a coarse grid finds a narrow dip near straight in" with scenarios {
  stdout = """
    Plug that fails near straight in: FAIL, P0 touches before Shield

    Cone          10.084° half-angle, in 3 rings of 4 steps
    Samples       13, with 0 failing
    Worst sample  0.010781 mm, for P0 at 0.000° toward 0.000°
    Refined       -0.003541 mm, for P0 at 0.954° toward 32.735°
    Worst margin  -0.003541 mm, for P0 at 0.954° toward 32.735°
    Shield touches at a depth of 2.422000 mm at that tilt.
    A face slopes, so a roll or a sideways slide could cost margin. Neither is checked.

                  Margin    Depth at   Margin at       Its own
    Contact  straight in  worst tilt  worst tilt  worst margin   Lean  Toward  Result
    P0          0.010781    2.418459   -0.003541     -0.003541  0.954  32.735  FAIL

    """
  expect_report(narrow_json, "--rings 3 --steps 4", 1, stdout)
}

// The tip is early only near the tilt where three of the shield's corners land together.
const warped_json = """
  \{
    "half_angle": 30,
    "faces": [\{"name": "shell", "z": 2}, \{"name": "pad", "z": 0.07}],
    "shield": \{
      "face": "shell",
      "edge": [[7.36, 1.07, -0.19], [-10.05, 0.66, 0.06], [-19.56, -1.73, 0.03], [9.97, -0.66, 0.07]]
    },
    "contacts": [\{"name": "P", "face": "pad", "tip": [-0.04, 0, -1.88]}]
  }
  """

test "a thin, warped shield fails at a tilt that no sample hints at" with scenarios {
  with_tool(() => {
    write_file("warped.json", warped_json)
    checked = run_command("warped.json")
    expect checked.stdout.contains("Samples       865, with 0 failing")
    expect checked.stdout.contains("Worst margin  -0.011375 mm, for P at 9.446° toward 266.399°")
    expect checked.exit_code == 1
  })
}

test "a pass on a sloped face says that roll and slide aren't checked" with scenarios {
  stdout = """
    Boxed 4-pin plug: PASS, Shield touches first

    Cone          5° half-angle, in 12 rings of 72 steps
    Samples       865, with 0 failing
    Worst sample  0.020000 mm, for VBUS at 0.000° toward 0.000°
    Refined       0.020000 mm, for VBUS at 0.000° toward 0.000°
    Worst margin  0.020000 mm, for VBUS at 0.000° toward 0.000°
    Shield touches at a depth of 2.000000 mm at that tilt.
    A face slopes, so a roll or a sideways slide could cost margin. Neither is checked.

                  Margin    Depth at   Margin at       Its own
    Contact  straight in  worst tilt  worst tilt  worst margin   Lean  Toward  Result
    VBUS        0.020000    2.020000    0.020000      0.020000  0.000   0.000  ok
    D-          1.020000    3.020000    1.020000      1.020000  0.000   0.000  ok
    D+          1.020000    3.020000    1.020000      1.020000  0.000   0.000  ok
    GND         0.020000    2.020000    0.020000      0.020000  0.000   0.000  ok

    """
  expect_report(boxed_json.utf8_lossy().replace(`"z": 2.4`, `"z": 1.19`), "", 0, stdout)
}

test "a sloped face that no part uses gets no warning" with scenarios {
  stdout = """
    Two rows: FAIL, A1 touches before Shield

    Cone          0° half-angle, in 12 rings of 72 steps
    Samples       865, with 865 failing
    Worst sample  -0.300000 mm, for A1 at 0.000° toward 0.000°
    Refined       -0.300000 mm, for A1 at 0.000° toward 0.000°
    Worst margin  -0.300000 mm, for A1 at 0.000° toward 0.000°
    Shield touches at a depth of 2.000000 mm at that tilt.

                  Margin    Depth at   Margin at       Its own
    Contact  straight in  worst tilt  worst tilt  worst margin   Lean  Toward  Result
    A1         -0.300000    1.700000   -0.300000     -0.300000  0.000   0.000  FAIL
    B1          0.500000    2.500000    0.500000      0.500000  0.000   0.000  ok

    """
  expect_report(two_rows_json, "", 1, stdout)
}
