// Rings that are placed by --spacing.
import server/scenarios { CommandResult, read_file, run_command, write_file }
import /src/main {
  all_views, earthed_json, expect_report, hotplug_json, lone_contact, notched_json, saved,
  side_pin_json, with_tool,
}

const two_pin_json = """
  \{
    "name": "Two-pin plug",
    "half_angle": 5,
    "faces": [\{"name": "shell", "z": 2}, \{"name": "pads", "z": 2.4}],
    "shield": \{"face": "shell", "edge": [[-4, 2, 0], [4, 2, 0], [4, -2, 0], [-4, -2, 0]]},
    "contacts": [
      \{"name": "D+", "face": "pads", "tip": [1, 0.4, -0.5]},
      \{"name": "D-", "face": "pads", "tip": [-1, 0.4, -0.5]}
    ]
  }
  """

test "a spacing of half a degree puts 16 rings in a cone of 8" with scenarios {
  stdout = """
    D plug with a cut-back corner: FAIL, CLK touches before Shield

    Cone          8° half-angle, in 16 rings of 72 steps
    Samples       1153, with 15 failing
    Worst sample  -0.098885 mm, for CLK at 8.000° toward 230.000°
    Refined       -0.107553 mm, for CLK at 8.000° toward 229.236°
    Worst margin  -0.107553 mm, for CLK at 8.000° toward 229.236°
    Shield touches at a depth of 1.665592 mm at that tilt.

                  Margin    Depth at   Margin at       Its own
    Contact  straight in  worst tilt  worst tilt  worst margin   Lean   Toward  Result
    VBUS        0.250000    2.545268    0.879676      0.250000  0.000    0.000  ok
    RX          0.550000    2.387991    0.722399      0.550000  0.000    0.000  ok
    CLK         0.250000    1.558039   -0.107553     -0.107553  8.000  229.236  FAIL
    GND         0.250000    2.634323    0.968731      0.250000  0.000    0.000  ok
    TX          0.550000    2.477045    0.811453      0.550000  0.000    0.000  ok

    """
  expect_report(notched_json, "--spacing 0.5", 1, stdout)
}

test "spaced samples are listed and counted, with their order" with scenarios {
  stdout = """
    Hot plug: FAIL, VCC is out of order

    Cone          6° half-angle, in 4 rings of 4 steps
    Samples       17, with 0 failing
    Worst sample  1.500000 mm, for GND1 at 0.000° toward 0.000°
    Refined       1.500000 mm, for GND1 at 0.000° toward 0.000°
    Worst margin  1.500000 mm, for GND1 at 0.000° toward 0.000°
    Shield touches at a depth of 1.000000 mm at that tilt.

                  Margin    Depth at   Margin at       Its own
    Contact  straight in  worst tilt  worst tilt  worst margin   Lean  Toward  Result
    GND1        1.500000    2.500000    1.500000      1.500000  0.000   0.000  ok
    VCC         1.900000    2.900000    1.900000      1.900000  0.000   0.000  ok
    D+          2.400000    3.400000    2.400000      2.400000  0.000   0.000  ok
    GND2        1.500000    2.500000    1.500000      1.500000  0.000   0.000  ok

    Samples out of order: 1

    Contact  Stage   Waits for  Worst lag       Gap   Lean   Toward  Result
    GND1     ground  Shield      1.500000  0.000000  0.000    0.000  ok
    VCC      power   GND2       -0.135184  0.000000  6.000   11.310  EARLY
    D+       data    VCC         0.196299  0.000000  6.000  200.323  ok
    GND2     ground  Shield      1.500000  0.000000  0.000    0.000  ok

    Ring  Step   Lean   Toward    Margin  First tip  Result  Order
       0     0  0.000    0.000  1.500000  GND1       ok      ok
       1     0  1.500    0.000  1.539094  GND1       ok      ok
       1     1  1.500   90.000  1.565271  GND1       ok      ok
       1     2  1.500  180.000  1.539094  GND2       ok      ok
       1     3  1.500  270.000  1.539094  GND1       ok      ok
       2     0  3.000    0.000  1.577819  GND1       ok      ok
       2     1  3.000   90.000  1.630155  GND1       ok      ok
       2     2  3.000  180.000  1.577819  GND2       ok      ok
       2     3  3.000  270.000  1.577819  GND1       ok      ok
       3     0  4.500    0.000  1.616147  GND1       ok      ok
       3     1  4.500   90.000  1.694606  GND1       ok      ok
       3     2  4.500  180.000  1.616147  GND2       ok      ok
       3     3  4.500  270.000  1.616147  GND1       ok      ok
       4     0  6.000    0.000  1.654053  GND1       ok      EARLY
       4     1  6.000   90.000  1.758582  GND1       ok      ok
       4     2  6.000  180.000  1.654053  GND2       ok      ok
       4     3  6.000  270.000  1.654054  GND1       ok      ok

    """
  expect_report(hotplug_json, "--spacing 1.5 --steps 4 --samples", 1, stdout)
}

test "rounding doesn't lose the third ring of 0.1 degrees" with scenarios {
  plug = """
    \{
      "name": "Tight guide",
      "half_angle": 0.3,
      "faces": [\{"name": "shell", "z": 1}, \{"name": "pads", "z": 1.02}],
      "shield": \{"face": "shell", "edge": [[-5, 2, 0], [-5, -2, 0]], "open": true},
      "contacts": [\{"name": "D0", "face": "pads", "tip": [3, 0, 0]}]
    }
    """
  stdout = """
    Tight guide: FAIL, D0 touches before Shield

    Cone          0.3° half-angle, in 3 rings of 4 steps
    Samples       13, with 2 failing
    Worst sample  -0.021888 mm, for D0 at 0.300° toward 180.000°
    Refined       -0.021888 mm, for D0 at 0.300° toward 180.000°
    Worst margin  -0.021888 mm, for D0 at 0.300° toward 180.000°
    Shield touches at a depth of 1.026180 mm at that tilt.

                  Margin    Depth at   Margin at       Its own
    Contact  straight in  worst tilt  worst tilt  worst margin   Lean   Toward  Result
    D0          0.020000    1.004292   -0.021888     -0.021888  0.300  180.000  FAIL

    Ring  Step   Lean   Toward     Margin  First tip  Result
       0     0  0.000    0.000   0.020000  D0         ok
       1     0  0.100    0.000   0.033963  D0         ok
       1     1  0.100   90.000   0.023491  D0         ok
       1     2  0.100  180.000   0.006037  D0         ok
       1     3  0.100  270.000   0.023491  D0         ok
       2     0  0.200    0.000   0.047925  D0         ok
       2     1  0.200   90.000   0.026981  D0         ok
       2     2  0.200  180.000  -0.007925  D0         FAIL
       2     3  0.200  270.000   0.026981  D0         ok
       3     0  0.300    0.000   0.061888  D0         ok
       3     1  0.300   90.000   0.030472  D0         ok
       3     2  0.300  180.000  -0.021888  D0         FAIL
       3     3  0.300  270.000   0.030472  D0         ok

    """
  expect_report(plug, "--spacing 0.1 --steps 4 --samples", 1, stdout)
}

test "a spacing that's as wide as the cone, or wider, gives one ring at its edge" with scenarios {
  stdout = """
    Two-pin plug: PASS, Shield touches first

    Cone          5° half-angle, in 1 ring of 4 steps
    Samples       5, with 0 failing
    Worst sample  0.900000 mm, for D+ at 0.000° toward 0.000°
    Refined       0.900000 mm, for D+ at 0.000° toward 0.000°
    Worst margin  0.900000 mm, for D+ at 0.000° toward 0.000°
    Shield touches at a depth of 2.000000 mm at that tilt.

                  Margin    Depth at   Margin at       Its own
    Contact  straight in  worst tilt  worst tilt  worst margin   Lean  Toward  Result
    D+          0.900000    2.900000    0.900000      0.900000  0.000   0.000  ok
    D-          0.900000    2.900000    0.900000      0.900000  0.000   0.000  ok

    Ring  Step   Lean   Toward    Margin  First tip  Result
       0     0  0.000    0.000  0.900000  D+         ok
       1     0  5.000    0.000  1.159565  D-         ok
       1     1  5.000   90.000  1.107271  D+         ok
       1     2  5.000  180.000  1.159565  D+         ok
       1     3  5.000  270.000  1.037546  D+         ok

    """
  expect_report(two_pin_json, "--spacing {each(5, 7)} --steps 4 --samples", 0, stdout)
}

test "a spacing may give 1000 rings" with scenarios {
  stdout = """
    Two-pin plug: PASS, Shield touches first

    Cone          5° half-angle, in 1,000 rings of 4 steps
    Samples       4001, with 0 failing
    Worst sample  0.900000 mm, for D+ at 0.000° toward 0.000°
    Refined       0.900000 mm, for D+ at 0.000° toward 0.000°
    Worst margin  0.900000 mm, for D+ at 0.000° toward 0.000°
    Shield touches at a depth of 2.000000 mm at that tilt.

                  Margin    Depth at   Margin at       Its own
    Contact  straight in  worst tilt  worst tilt  worst margin   Lean  Toward  Result
    D+          0.900000    2.900000    0.900000      0.900000  0.000   0.000  ok
    D-          0.900000    2.900000    0.900000      0.900000  0.000   0.000  ok

    """
  expect_report(two_pin_json, "--spacing 0.005 --steps 4", 0, stdout)
}

test "a spacing that misses the cone's edge gets one more ring there" with scenarios {
  // The margin is 4 sin(lean) cos(toward).
  with_tool(() => {
    write_file("lone.json", lone_contact(`"D+"`, 30))
    printed = run_command("lone.json --spacing 20 --steps 4 --samples").stdout
    expect printed.contains("in 2 rings of 4 steps\nSamples       9, with 2 failing\n")
    expect printed.contains("   1     2  20.000  180.000  -1.368081  D+         FAIL\n")
    expect printed.contains("   2     2  30.000  180.000  -2.000000  D+         FAIL\n")
  })
}

test "the ring that's added at the edge is listed and counted like any other" with scenarios {
  stdout = """
    Side pin: FAIL, A touches before Shield

    Cone          8° half-angle, in 3 rings of 4 steps
    Samples       13, with 2 failing
    Worst sample  -0.156692 mm, for A at 8.000° toward 180.000°
    Refined       -0.156692 mm, for A at 8.000° toward 180.000°
    Worst margin  -0.156692 mm, for A at 8.000° toward 180.000°
    Shield touches at a depth of 5.000000 mm at that tilt.

                  Margin    Depth at   Margin at       Its own
    Contact  straight in  worst tilt  worst tilt  worst margin   Lean   Toward  Result
    A           0.400000    4.843308   -0.156692     -0.156692  8.000  180.000  FAIL

    Ring  Step   Lean   Toward     Margin  First tip  Result
       0     0  0.000    0.000   0.400000  A          ok
       1     0  3.000    0.000   0.609344  A          ok
       1     1  3.000   90.000   0.400000  A          ok
       1     2  3.000  180.000   0.190656  A          ok
       1     3  3.000  270.000   0.400000  A          ok
       2     0  6.000    0.000   0.818114  A          ok
       2     1  6.000   90.000   0.400000  A          ok
       2     2  6.000  180.000  -0.018114  A          FAIL
       2     3  6.000  270.000   0.400000  A          ok
       3     0  8.000    0.000   0.956692  A          ok
       3     1  8.000   90.000   0.400000  A          ok
       3     2  8.000  180.000  -0.156692  A          FAIL
       3     3  8.000  270.000   0.400000  A          ok

    """
  expect_report(side_pin_json, "--spacing 3 --steps 4 --samples", 1, stdout)
}

test "a depth that's between two nanometers rounds alike with --spacing and --rings"
    with scenarios {
  // At 30 degrees the margin is 2.0000005, so the last bit of the lean decides how it rounds. In
  // this cone, --rings gives that lean as 30.000000000000004.
  spacing = each("1", "0.4", "7.5", "30")
  with_tool(() => {
    write_file("lone.json", lone_contact(`"D+"`, 58).replace("[4, 0, 0]", "[4.000001, 0, 0]"))
    expected = rows_at_30_degrees("--rings 58")
    expect expected.size == 4 and rows_at_30_degrees("--spacing {spacing}") == expected
  })
}

// Returns the rows of --samples for that ring, from the Toward column on.
fn rows_at_30_degrees(options: Str) -> List<Text> {
  printed = run_command("lone.json {options} --steps 4 --samples").stdout
  printed.lines().filter_map(line => copy (try line.cut_text("  30.000  ").1))
}

test "a spacing that divides the cone gives the report and views of --rings" with scenarios {
  (plug, spacing, rings) = each((hotplug_json, "0.6", 10), (earthed_json, "0.8", 5))
  with_tool(() => {
    write_file("plug.json", plug)
    expect run_command("plug.json --spacing {spacing} --steps 6 --samples --out spaced")
      == run_command("plug.json --rings {rings} --steps 6 --samples --out even")
    for view in all_views { expect saved("spaced/{view}") == saved("even/{view}") }
  })
}

test "a bad spacing exits with 2, and gives no report or views" with scenarios {
  (options, message) = each(
    ("1 --rings 12", "--spacing can't be used with --rings (see --help)"),
    ("0", "--spacing: must be above 0 and under 90 degrees (see --help)"),
    ("-1", "--spacing: must be above 0 and under 90 degrees (see --help)"),
    ("90", "--spacing: must be above 0 and under 90 degrees (see --help)"),
    ("nan", "--spacing has to be a number, such as 0.5 or 1e-8 (see --help)"),
    ("half", "--spacing has to be a number, such as 0.5 or 1e-8 (see --help)"),
    ("0.004", "--spacing would give more than 1000 rings in this cone"),
    ("0.004999", "--spacing would give more than 1000 rings in this cone"),
    ("5e-324", "--spacing would give more than 1000 rings in this cone"),
  )
  with_tool(() => {
    write_file("plug.json", two_pin_json)
    expect run_command("plug.json --spacing {options}")
      == CommandResult { exit_code: 2, stderr: "tiltcheck: {message}\n" }
    expect all_views.all(view => read_file("views/{view}") is none)
  })
}

test "the help describes --spacing" with scenarios {
  with_tool(() => {
    expect run_command("--help").stdout.contains("--spacing DEGREES")
  })
}
