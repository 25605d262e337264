// These tests run the real main on a simulated machine.
import file_details
import server/scenarios { CommandResult, read_file, run_command, start_command, write_file }
import ./plugs

const boxed_json: [u8] = embed "../examples/boxed.json"
const notched_json: [u8] = embed "../examples/notched.json"
const narrow_json: [u8] = embed "../examples/narrow.json"
const hotplug_json: [u8] = embed "../examples/hotplug.json"
const earthed_json: [u8] = embed "../examples/earthed.json"

fn with_tool(scene: fn()) {
  scenarios.run(main, autostart: false, () => {
    write_file("boxed.json", boxed_json)
    write_file("notched.json", notched_json)
    scene()
  })
}

// Returns a design with one contact, which is 4 mm beside a shield that's a single point.
fn lone_contact(name_json: Str, half_angle: Int) -> Text {
  """
    \{
      "half_angle": {half_angle},
      "faces": [\{"name": "wall", "z": 5}],
      "shield": \{"face": "wall", "edge": [[0, 0, 0]]},
      "contacts": [\{"name": {name_json}, "face": "wall", "tip": [4, 0, 0]}]
    }
    """
}

test "a failing design is reported in full, and exits with 1" with scenarios {
  // The margin is 4 sin(lean) cos(toward).
  stdout = """
    Plug: FAIL, D+ touches before Shield

    Cone          30° half-angle, in 1 ring of 4 steps
    Samples       5, with 1 failing
    Worst sample  -2.000000 mm, for D+ at 30.000° toward 180.000°
    Refined       -2.000000 mm, for D+ at 30.000° toward 180.000°
    Worst margin  -2.000000 mm, for D+ at 30.000° toward 180.000°
    Shield touches at a depth of 5.000000 mm at that tilt.

                  Margin    Depth at   Margin at       Its own
    Contact  straight in  worst tilt  worst tilt  worst margin    Lean   Toward  Result
    D+          0.000000    3.000000   -2.000000     -2.000000  30.000  180.000  FAIL

    Ring  Step    Lean   Toward     Margin  First tip  Result
       0     0   0.000    0.000   0.000000  D+         ok
       1     0  30.000    0.000   2.000000  D+         ok
       1     1  30.000   90.000   0.000000  D+         ok
       1     2  30.000  180.000  -2.000000  D+         FAIL
       1     3  30.000  270.000   0.000000  D+         ok

    """
  with_tool(() => {
    write_file("lone.json", lone_contact(`"D+"`, 30))
    expect run_command("lone.json --rings 1 --steps 4 --samples")
      == CommandResult { exit_code: 1, stdout }
  })
}

test "a design passes with 0, and is told if it only ties" with scenarios {
  with_tool(() => {
    boxed = run_command("boxed.json --rings 2 --steps 8")
    expect boxed.exit_code == 0
    expect boxed.stdout.starts_with("Boxed 4-pin plug: PASS, Shield touches first\n")

    write_file("tie.json", lone_contact(`"D+"`, 0))
    tie = run_command("tie.json --rings 1 --steps 4")
    expect tie.exit_code == 0
    expect tie.stdout.starts_with("Plug: PASS with no margin, D+ ties with Shield\n")
  })
}

test "a design that only fails between samples still fails" with scenarios {
  with_tool(() => {
    coarse = run_command("notched.json --rings 1 --steps 4")
    expect coarse.exit_code == 1 and coarse.stdout.contains("Samples       5, with 0 failing")

    // CLK is 2.562135 mm outside the notch, so its margin is 0.15 + 0.1 cos 8 - 2.562135 sin 8.
    expect coarse.stdout.contains("Worst margin  -0.107553 mm, for CLK at 8.000° toward 229.236°")
  })
}

test "the default grid finds a narrow dip near straight in" with scenarios {
  with_tool(() => {
    write_file("narrow.json", narrow_json)
    checked = run_command("narrow.json")
    expect checked.exit_code == 1 and checked.stdout.contains("in 12 rings of 72 steps")
    expect checked.stdout.contains("Worst margin  -0.003541 mm, for P0 at 0.954° toward 32.735°")
  })
}

test "a coarse grid finds that dip too" with scenarios {
  with_tool(() => {
    write_file("narrow.json", narrow_json)
    checked = run_command("narrow.json --rings 3 --steps 4")
    expect checked.stdout.contains("Worst margin  -0.003541 mm, for P0 at 0.954° toward 32.735°")
    expect checked.exit_code == 1
  })
}

// The tip is early only near the tilt where three of the shield's corners land together.
const warped_json = """
  \{
    "half_angle": 30,
    "faces": [\{"name": "shell", "z": 2}, \{"name": "pad", "z": 0.07}],
    "shield": \{
      "face": "shell",
      "edge": [[7.36, 1.07, -0.19], [-10.05, 0.66, 0.06], [-19.56, -1.73, 0.03], [9.97, -0.66, 0.07]]
    },
    "contacts": [\{"name": "P", "face": "pad", "tip": [-0.04, 0, -1.88]}]
  }
  """

test "a thin, warped shield fails at a tilt that no sample hints at" with scenarios {
  with_tool(() => {
    write_file("warped.json", warped_json)
    checked = run_command("warped.json")
    expect checked.stdout.contains("Samples       865, with 0 failing")
    expect checked.stdout.contains("Worst margin  -0.011375 mm, for P at 9.446° toward 266.399°")
    expect checked.exit_code == 1
  })
}

test "a name can't add a line to the report, or control the terminal" with scenarios {
  with_tool(() => {
    write_file("plain.json", lone_contact(`"A"`, 30))
    write_file("forged.json", lone_contact(`"A\nPlug: PASS\u001b[2J"`, 30))
    plain = run_command("plain.json --rings 1 --steps 4 --samples").stdout
    forged = run_command("forged.json --rings 1 --steps 4 --samples").stdout
    expect forged.lines().size == plain.lines().size and not forged.has(27)
  })
}

test "control characters in the plug's and the shield's names are replaced" with scenarios {
  with_tool(() => {
    forged = lone_contact(`"A"`, 30)
      .replace(`"half_angle"`, `"name": "B\nC\u001b", "half_angle"`)
      .replace(`"edge"`, `"name": "D\nE\u001b", "edge"`)
    write_file("forged.json", forged)
    lines = run_command("forged.json --rings 1 --steps 4").stdout.lines().map(line => copy line)
    expect lines[0] == "B\u{FFFD}C\u{FFFD}: FAIL, A touches before D\u{FFFD}E\u{FFFD}"
    expect lines[7] == "D\u{FFFD}E\u{FFFD} touches at a depth of 5.000000 mm at that tilt."
  })
}

fn saved(path: Str) -> Text { read_file(path) else panic("the view was saved") }

test "both views are saved, at the worst tilt" with scenarios {
  (option, folder) = each(("", "views"), ("--out a/b", "a/b"))
  with_tool(() => {
    expect run_command("notched.json --rings 1 --steps 4 {option}").exit_code == 1
    expect saved("{folder}/side.svg").contains("Side view at 8.000° toward 229.236°")
    expect saved("{folder}/end.svg").contains("End view at 8.000° toward 229.236°")
  })
}

test "a passing design's views replace earlier ones" with scenarios {
  with_tool(() => {
    expect run_command("notched.json --rings 1 --steps 4").exit_code == 1
    expect run_command("boxed.json --rings 1 --steps 4").exit_code == 0
    for svg in [saved("views/side.svg"), saved("views/end.svg")] {
      expect svg.contains("Boxed 4-pin plug: PASS") and not svg.contains("FAIL")
    }
  })
}

test "no name in a design adds markup to a view" with scenarios {
  var hostile = notched_json.utf8_lossy().replace(`"edge"`, `"name": "Rim", "edge"`)
  for name in ["D plug", "Rim", "CLK", "shell", "pads"] {
    hostile = hostile.replace("\"{name}", "\"<script>&{name}")
  }

  with_tool(() => {
    write_file("hostile.json", hostile)
    expect run_command("hostile.json --rings 1 --steps 4").exit_code == 1
    for svg in [saved("views/side.svg"), saved("views/end.svg")] {
      expect not svg.contains("<script") and svg.contains("&lt;script&gt;&amp;CLK")
    }
  })
}

test "a view never replaces the design" with scenarios {
  view = each("side.svg", "end.svg")
  with_tool(() => {
    write_file(view, boxed_json)
    stderr = "tiltcheck: a view would overwrite the design, so choose another --out\n"
    expect run_command("{view} --rings 1 --steps 4 --out .")
      == CommandResult { exit_code: 2, stderr }
    expect saved(view).bytes == boxed_json
  })
}

test "views that can't be saved exit with 3, and give no verdict" with scenarios {
  with_tool(() => {
    blocked = run_command("boxed.json --rings 1 --steps 4 --out notched.json")
    expect blocked.exit_code == 3 and blocked.stdout == ""
    expect blocked.stderr.starts_with("tiltcheck: the views weren't saved: ")
  })
}

test "bad input exits with 2, and gives no verdict" with scenarios {
  with_tool(() => {
    expect run_command("x")
      == CommandResult { exit_code: 2, stderr: "tiltcheck: \"x\": no such file or folder\n" }

    write_file("wide.json", lone_contact(`"A"`, 90))
    stderr = "tiltcheck: wide.json: \"half_angle\": must be at least 0 and under 90 degrees\n"
    expect run_command("wide.json") == CommandResult { exit_code: 2, stderr }

    expect run_command("boxed.json --rings 0") == CommandResult {
      exit_code: 2,
      stderr: "tiltcheck: --rings must be 1 to 1000 (see --help)\n",
    }
  })
}

test "a reader that goes away ends the tool with 141" with scenarios {
  with_tool(() => {
    process = start_command("boxed.json --rings 1 --steps 4")
    process.close_output()
    expect process.wait_for_exit(1m) == 141
  })
}

fn expect_report(design_json: [u8], options: Str, exit_code: u8, stdout: Str) {
  with_tool(() => {
    write_file("plug.json", design_json)
    expect run_command("plug.json {options}") == CommandResult { exit_code: Int(exit_code), stdout }
  })
}

test "a tilt that puts power before ground fails, though the shield is first" with scenarios {
  stdout = """
    Hot plug: FAIL, VCC is out of order

    Cone          6° half-angle, in 12 rings of 72 steps
    Samples       865, with 0 failing
    Worst sample  1.500000 mm, for GND1 at 0.000° toward 0.000°
    Refined       1.500000 mm, for GND1 at 0.000° toward 0.000°
    Worst margin  1.500000 mm, for GND1 at 0.000° toward 0.000°
    Shield touches at a depth of 1.000000 mm at that tilt.

                  Margin    Depth at   Margin at       Its own
    Contact  straight in  worst tilt  worst tilt  worst margin   Lean  Toward  Result
    GND1        1.500000    2.500000    1.500000      1.500000  0.000   0.000  ok
    VCC         1.900000    2.900000    1.900000      1.900000  0.000   0.000  ok
    D+          2.400000    3.400000    2.400000      2.400000  0.000   0.000  ok
    GND2        1.500000    2.500000    1.500000      1.500000  0.000   0.000  ok

    Samples out of order: 43

    Contact  Stage   Waits for  Worst lag       Gap   Lean   Toward  Result
    GND1     ground  Shield      1.500000  0.000000  0.000    0.000  ok
    VCC      power   GND2       -0.135184  0.000000  6.000   11.310  EARLY
    D+       data    VCC         0.196299  0.000000  6.000  200.323  ok
    GND2     ground  Shield      1.500000  0.000000  0.000    0.000  ok

    """
  expect_report(hotplug_json, "", 1, stdout)
}

test "the same plug passes if either ground pin will do" with scenarios {
  plug = hotplug_json.utf8_lossy()
    .replace(`"name": "ground"`, `"name": "ground", "needs": "any"`)
    .replace(`"name": "power"`, `"name": "power", "gap": 0.25`)
    .replace(`"name": "data"`, `"name": "data", "gap": 0.1`)
  stdout = """
    Hot plug: PASS, the order holds

    Cone          6° half-angle, in 12 rings of 72 steps
    Samples       865, with 0 failing
    Worst sample  1.500000 mm, for GND1 at 0.000° toward 0.000°
    Refined       1.500000 mm, for GND1 at 0.000° toward 0.000°
    Worst margin  1.500000 mm, for GND1 at 0.000° toward 0.000°
    Shield touches at a depth of 1.000000 mm at that tilt.

                  Margin    Depth at   Margin at       Its own
    Contact  straight in  worst tilt  worst tilt  worst margin   Lean  Toward  Result
    GND1        1.500000    2.500000    1.500000      1.500000  0.000   0.000  ok
    VCC         1.900000    2.900000    1.900000      1.900000  0.000   0.000  ok
    D+          2.400000    3.400000    2.400000      2.400000  0.000   0.000  ok
    GND2        1.500000    2.500000    1.500000      1.500000  0.000   0.000  ok

    Samples out of order: 0

    Contact  Stage   Waits for  Worst lag       Gap   Lean   Toward  Result
    GND1     ground  Shield      1.500000  0.000000  0.000    0.000  ok
    VCC      power   ground      0.293280  0.250000  6.000   90.000  ok
    D+       data    VCC         0.196299  0.100000  6.000  200.323  ok
    GND2     ground  Shield      1.500000  0.000000  0.000    0.000  ok

    """
  expect_report(plug, "", 0, stdout)
}

test "an earth pin may lead the shield" with scenarios {
  stdout = """
    Earthed plug: PASS, the order holds

    Cone          4° half-angle, in 12 rings of 72 steps
    Samples       865, with 0 failing
    Worst sample  0.600000 mm, for RX at 0.000° toward 0.000°
    Refined       0.600000 mm, for RX at 0.000° toward 0.000°
    Worst margin  0.600000 mm, for RX at 0.000° toward 0.000°
    Shield touches at a depth of 1.000000 mm at that tilt.

                  Margin    Depth at   Margin at       Its own
    Contact  straight in  worst tilt  worst tilt  worst margin   Lean  Toward  Result
    RX          0.600000    1.600000    0.600000      0.600000  0.000   0.000  ok

    Samples out of order: 0

    Contact  Stage  Waits for  Worst lag       Gap   Lean  Toward  Result
    L        mains  PE          0.774343  0.500000  4.000   0.000  ok
    RX       data   Shield      0.600000  0.400000  0.000   0.000  ok

    """
  expect_report(earthed_json, "", 0, stdout)
}

test "a lag that equals its gap passes with no margin" with scenarios {
  plug = """
    \{
      "name": "Rigid guide",
      "half_angle": 0,
      "faces": [
        \{"name": "shell", "z": 0},
        \{"name": "long", "z": 0.2},
        \{"name": "short", "z": 0.5}
      ],
      "shield": \{"face": "shell", "edge": [[-5, 2, 0], [5, 2, 0], [5, -2, 0], [-5, -2, 0]]},
      "order": [\{"name": "ground", "gap": 0.1}, \{"name": "data", "gap": 0.3}],
      "contacts": [
        \{"name": "GND", "face": "long", "stage": "ground", "tip": [-1, 0, -0.1]},
        \{"name": "TX", "face": "short", "stage": "data", "tip": [1, 0, -0.1]}
      ]
    }
    """
  stdout = """
    Rigid guide: PASS with no margin, TX is just in order

    Cone          0° half-angle, in 12 rings of 72 steps
    Samples       865, with 0 failing
    Worst sample  0.300000 mm, for GND at 0.000° toward 0.000°
    Refined       0.300000 mm, for GND at 0.000° toward 0.000°
    Worst margin  0.300000 mm, for GND at 0.000° toward 0.000°
    Shield touches at a depth of 0.000000 mm at that tilt.

                  Margin    Depth at   Margin at       Its own
    Contact  straight in  worst tilt  worst tilt  worst margin   Lean  Toward  Result
    GND         0.300000    0.300000    0.300000      0.300000  0.000   0.000  ok
    TX          0.600000    0.600000    0.600000      0.600000  0.000   0.000  ok

    Samples out of order: 0

    Contact  Stage   Waits for  Worst lag       Gap   Lean  Toward  Result
    GND      ground  Shield      0.300000  0.100000  0.000   0.000  ok
    TX       data    GND         0.300000  0.300000  0.000   0.000  ok

    """
  expect_report(plug, "", 0, stdout)
}

test "a contact that's only early between samples fails" with scenarios {
  plug = """
    \{
      "name": "Diagonal pair",
      "half_angle": 5,
      "faces": [\{"name": "shell", "z": 1}, \{"name": "pads", "z": 2}],
      "shield": \{"face": "shell", "edge": [[-5, 2, 0], [5, 2, 0], [5, -2, 0], [-5, -2, 0]]},
      "order": [\{"name": "ground"}, \{"name": "data"}],
      "contacts": [
        \{"name": "GND", "face": "pads", "stage": "ground", "tip": [-2, -1.5, -0.5]},
        \{"name": "TX", "face": "pads", "stage": "data", "tip": [2, 1.5, -0.9]}
      ]
    }
    """
  stdout = """
    Diagonal pair: FAIL, TX is out of order

    Cone          5° half-angle, in 1 ring of 4 steps
    Samples       5, with 0 failing
    Worst sample  1.500000 mm, for GND at 0.000° toward 0.000°
    Refined       1.500000 mm, for GND at 0.000° toward 0.000°
    Worst margin  1.500000 mm, for GND at 0.000° toward 0.000°
    Shield touches at a depth of 1.000000 mm at that tilt.

                  Margin    Depth at   Margin at       Its own
    Contact  straight in  worst tilt  worst tilt  worst margin   Lean  Toward  Result
    GND         1.500000    2.500000    1.500000      1.500000  0.000   0.000  ok
    TX          1.900000    2.900000    1.900000      1.900000  0.000   0.000  ok

    Samples out of order: 0

    Contact  Stage   Waits for  Worst lag       Gap   Lean   Toward  Result
    GND      ground  Shield      1.500000  0.000000  0.000    0.000  ok
    TX       data    GND        -0.037301  0.000000  5.000  216.870  EARLY

    Ring  Step   Lean   Toward    Margin  First tip  Result  Order
       0     0  0.000    0.000  1.500000  GND        ok      ok
       1     0  5.000    0.000  1.759565  GND        ok      ok
       1     1  5.000   90.000  1.541675  GND        ok      ok
       1     2  5.000  180.000  2.108188  GND        ok      ok
       1     3  5.000  270.000  1.803142  GND        ok      ok

    """
  expect_report(plug, "--rings 1 --steps 4 --samples", 1, stdout)
}

test "a tip that's before the shield gets the verdict, and each sample has both marks"
    with scenarios {
  plug = """
    \{
      "name": "Wide pin",
      "half_angle": 10,
      "faces": [\{"name": "shell", "z": 1}, \{"name": "pads", "z": 1}],
      "shield": \{"face": "shell", "edge": [[-2, 2, 0], [2, 2, 0], [2, -2, 0], [-2, -2, 0]]},
      "order": [\{"name": "ground"}, \{"name": "data", "gap": 0.2}],
      "contacts": [
        \{"name": "GND", "face": "pads", "stage": "ground", "tip": [0, 0, -0.2]},
        \{"name": "TX", "face": "pads", "stage": "data", "tip": [5, 0, -0.5]}
      ]
    }
    """
  stdout = """
    Wide pin: FAIL, TX touches before Shield

    Cone          10° half-angle, in 2 rings of 4 steps
    Samples       9, with 1 failing
    Worst sample  -0.028541 mm, for TX at 10.000° toward 180.000°
    Refined       -0.028541 mm, for TX at 10.000° toward 180.000°
    Worst margin  -0.028541 mm, for TX at 10.000° toward 180.000°
    Shield touches at a depth of 0.652704 mm at that tilt.

                  Margin    Depth at   Margin at       Its own
    Contact  straight in  worst tilt  worst tilt  worst margin    Lean   Toward  Result
    GND         0.200000    1.196962    0.544258      0.200000   0.000    0.000  ok
    TX          0.500000    0.624163   -0.028541     -0.028541  10.000  180.000  FAIL

    Samples out of order: 2

    Contact  Stage   Waits for  Worst lag       Gap    Lean   Toward  Result
    GND      ground  Shield      0.200000  0.000000   0.000    0.000  ok
    TX       data    GND        -0.572799  0.200000  10.000  180.000  EARLY

    Ring  Step    Lean   Toward     Margin  First tip  Result  Order
       0     0   0.000    0.000   0.200000  GND        ok      ok
       1     0   5.000    0.000   0.373550  GND        ok      ok
       1     1   5.000   90.000   0.373550  GND        ok      ok
       1     2   5.000  180.000   0.236630  TX         ok      EARLY
       1     3   5.000  270.000   0.373550  GND        ok      ok
       2     0  10.000    0.000   0.544258  GND        ok      ok
       2     1  10.000   90.000   0.544258  GND        ok      ok
       2     2  10.000  180.000  -0.028541  TX         FAIL    EARLY
       2     3  10.000  270.000   0.544258  GND        ok      ok

    """
  expect_report(plug, "--rings 2 --steps 4 --samples", 1, stdout)
}

test "a contact with no stage, or an order with no signal tip, is bad input" with scenarios {
  (plug, message) = each(
    (
      hotplug_json.utf8_lossy().replace(`"stage": "ground", "tip": [3.5`, `"tip": [3.5`),
      `"GND2" has no stage, but the design has an order`,
    ),
    (
      earthed_json.utf8_lossy().replace(`"gap": 0.4`, `"gap": 0.4, "signal": false`),
      `there's no signal tip, since every stage has "signal": false`,
    ),
  )
  with_tool(() => {
    write_file("plug.json", plug)
    expect run_command("plug.json")
      == CommandResult { exit_code: 2, stderr: "tiltcheck: plug.json: {message}\n" }
  })
}

test "a stage's name can't add a line to the report, or control the terminal" with scenarios {
  forged = hotplug_json.utf8_lossy()
    .replace(`"name": "ground"`, `"name": "ground", "needs": "any"`)
    .replace(`"ground"`, `"a\nPlug: PASS\u001b[2J"`)
  with_tool(() => {
    write_file("plain.json", hotplug_json)
    write_file("forged.json", forged)
    plain = run_command("plain.json --rings 1 --steps 4").stdout
    printed = run_command("forged.json --rings 1 --steps 4").stdout
    expect printed.lines().size == plain.lines().size and not printed.has(27)
  })
}

const all_views = ["side.svg", "end.svg", "order-side.svg", "order-end.svg"]

test "an order gets four views, which all carry the report's verdict" with scenarios {
  with_tool(() => {
    write_file("plug.json", hotplug_json)
    expect run_command("plug.json --rings 1 --steps 4").exit_code == 1
    for view in all_views {
      svg = saved("views/{view}")
      expect svg.contains(">Hot plug: FAIL, VCC is out of order<")
      expect svg.contains(if view.contains("side") { "Side view" } else { "End view" })

      is_order = view.starts_with("order")
      expect svg.contains(if is_order { "6.000° toward 11.310°" } else { "0.000° toward 0.000°" })
      expect svg.contains("#c62828") == is_order and svg.contains(">power<") == is_order
    }
  })
}

test "a design without an order gets no views of one" with scenarios {
  with_tool(() => {
    write_file("order-side.svg", boxed_json)
    expect run_command("order-side.svg --rings 1 --steps 4 --out .").exit_code == 0
    expect saved("order-side.svg").bytes == boxed_json and read_file("order-end.svg") is none
  })
}

test "none of four views is saved if one would replace the design" with scenarios {
  view = all_views[each(0..4)]
  with_tool(() => {
    write_file(view, hotplug_json)
    stderr = "tiltcheck: a view would overwrite the design, so choose another --out\n"
    expect run_command("{view} --rings 1 --steps 4 --out .")
      == CommandResult { exit_code: 2, stderr }
    expect saved(view).bytes == hotplug_json
    expect all_views.count(other => read_file(other) is not none) == 1
  })
}

test "an order's view that can't be saved exits with 3, and gives no verdict" with scenarios {
  view = each("order-side.svg", "order-end.svg")
  with_tool(() => {
    write_file("plug.json", earthed_json)
    expect run_command("boxed.json --rings 1 --steps 4 --out views/{view}").exit_code == 0
    blocked = run_command("plug.json --rings 1 --steps 4")
    expect blocked.exit_code == 3 and blocked.stdout == ""
    expect blocked.stderr.starts_with("tiltcheck: the views weren't saved: ")
  })
}

test "no stage's name adds markup to a view, and nor does the tightest contact's" with scenarios {
  hostile = hotplug_json.utf8_lossy()
    .replace(`"power"`, `"<script>&power"`)
    .replace(`"VCC"`, `"<script>&VCC"`)
  with_tool(() => {
    write_file("hostile.json", hostile)
    expect run_command("hostile.json --rings 1 --steps 4").exit_code == 1
    for view in all_views { expect not saved("views/{view}").contains("<script") }
    expect saved("views/order-end.svg").contains(">&lt;script&gt;&amp;power<")
  })
}

test "a spacing of half a degree puts 16 rings in a cone of 8" with scenarios {
  stdout = """
    D plug with a cut-back corner: FAIL, CLK touches before Shield

    Cone          8° half-angle, in 16 rings of 72 steps
    Samples       1153, with 15 failing
    Worst sample  -0.098885 mm, for CLK at 8.000° toward 230.000°
    Refined       -0.107553 mm, for CLK at 8.000° toward 229.236°
    Worst margin  -0.107553 mm, for CLK at 8.000° toward 229.236°
    Shield touches at a depth of 1.665592 mm at that tilt.

                  Margin    Depth at   Margin at       Its own
    Contact  straight in  worst tilt  worst tilt  worst margin   Lean   Toward  Result
    VBUS        0.250000    2.545268    0.879676      0.250000  0.000    0.000  ok
    RX          0.550000    2.387991    0.722399      0.550000  0.000    0.000  ok
    CLK         0.250000    1.558039   -0.107553     -0.107553  8.000  229.236  FAIL
    GND         0.250000    2.634323    0.968731      0.250000  0.000    0.000  ok
    TX          0.550000    2.477045    0.811453      0.550000  0.000    0.000  ok

    """
  expect_report(notched_json, "--spacing 0.5", 1, stdout)
}

test "spaced samples are listed and counted, with their order" with scenarios {
  stdout = """
    Hot plug: FAIL, VCC is out of order

    Cone          6° half-angle, in 4 rings of 4 steps
    Samples       17, with 0 failing
    Worst sample  1.500000 mm, for GND1 at 0.000° toward 0.000°
    Refined       1.500000 mm, for GND1 at 0.000° toward 0.000°
    Worst margin  1.500000 mm, for GND1 at 0.000° toward 0.000°
    Shield touches at a depth of 1.000000 mm at that tilt.

                  Margin    Depth at   Margin at       Its own
    Contact  straight in  worst tilt  worst tilt  worst margin   Lean  Toward  Result
    GND1        1.500000    2.500000    1.500000      1.500000  0.000   0.000  ok
    VCC         1.900000    2.900000    1.900000      1.900000  0.000   0.000  ok
    D+          2.400000    3.400000    2.400000      2.400000  0.000   0.000  ok
    GND2        1.500000    2.500000    1.500000      1.500000  0.000   0.000  ok

    Samples out of order: 1

    Contact  Stage   Waits for  Worst lag       Gap   Lean   Toward  Result
    GND1     ground  Shield      1.500000  0.000000  0.000    0.000  ok
    VCC      power   GND2       -0.135184  0.000000  6.000   11.310  EARLY
    D+       data    VCC         0.196299  0.000000  6.000  200.323  ok
    GND2     ground  Shield      1.500000  0.000000  0.000    0.000  ok

    Ring  Step   Lean   Toward    Margin  First tip  Result  Order
       0     0  0.000    0.000  1.500000  GND1       ok      ok
       1     0  1.500    0.000  1.539094  GND1       ok      ok
       1     1  1.500   90.000  1.565271  GND1       ok      ok
       1     2  1.500  180.000  1.539094  GND2       ok      ok
       1     3  1.500  270.000  1.539094  GND1       ok      ok
       2     0  3.000    0.000  1.577819  GND1       ok      ok
       2     1  3.000   90.000  1.630155  GND1       ok      ok
       2     2  3.000  180.000  1.577819  GND2       ok      ok
       2     3  3.000  270.000  1.577819  GND1       ok      ok
       3     0  4.500    0.000  1.616147  GND1       ok      ok
       3     1  4.500   90.000  1.694606  GND1       ok      ok
       3     2  4.500  180.000  1.616147  GND2       ok      ok
       3     3  4.500  270.000  1.616147  GND1       ok      ok
       4     0  6.000    0.000  1.654053  GND1       ok      EARLY
       4     1  6.000   90.000  1.758582  GND1       ok      ok
       4     2  6.000  180.000  1.654053  GND2       ok      ok
       4     3  6.000  270.000  1.654054  GND1       ok      ok

    """
  expect_report(hotplug_json, "--spacing 1.5 --steps 4 --samples", 1, stdout)
}

test "rounding doesn't lose the third ring of 0.1 degrees" with scenarios {
  plug = """
    \{
      "name": "Tight guide",
      "half_angle": 0.3,
      "faces": [\{"name": "shell", "z": 1}, \{"name": "pads", "z": 1.02}],
      "shield": \{"face": "shell", "edge": [[-5, 2, 0], [-5, -2, 0]], "open": true},
      "contacts": [\{"name": "D0", "face": "pads", "tip": [3, 0, 0]}]
    }
    """
  stdout = """
    Tight guide: FAIL, D0 touches before Shield

    Cone          0.3° half-angle, in 3 rings of 4 steps
    Samples       13, with 2 failing
    Worst sample  -0.021888 mm, for D0 at 0.300° toward 180.000°
    Refined       -0.021888 mm, for D0 at 0.300° toward 180.000°
    Worst margin  -0.021888 mm, for D0 at 0.300° toward 180.000°
    Shield touches at a depth of 1.026180 mm at that tilt.

                  Margin    Depth at   Margin at       Its own
    Contact  straight in  worst tilt  worst tilt  worst margin   Lean   Toward  Result
    D0          0.020000    1.004292   -0.021888     -0.021888  0.300  180.000  FAIL

    Ring  Step   Lean   Toward     Margin  First tip  Result
       0     0  0.000    0.000   0.020000  D0         ok
       1     0  0.100    0.000   0.033963  D0         ok
       1     1  0.100   90.000   0.023491  D0         ok
       1     2  0.100  180.000   0.006037  D0         ok
       1     3  0.100  270.000   0.023491  D0         ok
       2     0  0.200    0.000   0.047925  D0         ok
       2     1  0.200   90.000   0.026981  D0         ok
       2     2  0.200  180.000  -0.007925  D0         FAIL
       2     3  0.200  270.000   0.026981  D0         ok
       3     0  0.300    0.000   0.061888  D0         ok
       3     1  0.300   90.000   0.030472  D0         ok
       3     2  0.300  180.000  -0.021888  D0         FAIL
       3     3  0.300  270.000   0.030472  D0         ok

    """
  expect_report(plug, "--spacing 0.1 --steps 4 --samples", 1, stdout)
}

const two_pin_json = """
  \{
    "name": "Two-pin plug",
    "half_angle": 5,
    "faces": [\{"name": "shell", "z": 2}, \{"name": "pads", "z": 2.4}],
    "shield": \{"face": "shell", "edge": [[-4, 2, 0], [4, 2, 0], [4, -2, 0], [-4, -2, 0]]},
    "contacts": [
      \{"name": "D+", "face": "pads", "tip": [1, 0.4, -0.5]},
      \{"name": "D-", "face": "pads", "tip": [-1, 0.4, -0.5]}
    ]
  }
  """

test "a spacing that's as wide as the cone, or wider, gives one ring at its edge" with scenarios {
  stdout = """
    Two-pin plug: PASS, Shield touches first

    Cone          5° half-angle, in 1 ring of 4 steps
    Samples       5, with 0 failing
    Worst sample  0.900000 mm, for D+ at 0.000° toward 0.000°
    Refined       0.900000 mm, for D+ at 0.000° toward 0.000°
    Worst margin  0.900000 mm, for D+ at 0.000° toward 0.000°
    Shield touches at a depth of 2.000000 mm at that tilt.

                  Margin    Depth at   Margin at       Its own
    Contact  straight in  worst tilt  worst tilt  worst margin   Lean  Toward  Result
    D+          0.900000    2.900000    0.900000      0.900000  0.000   0.000  ok
    D-          0.900000    2.900000    0.900000      0.900000  0.000   0.000  ok

    Ring  Step   Lean   Toward    Margin  First tip  Result
       0     0  0.000    0.000  0.900000  D+         ok
       1     0  5.000    0.000  1.159565  D-         ok
       1     1  5.000   90.000  1.107271  D+         ok
       1     2  5.000  180.000  1.159565  D+         ok
       1     3  5.000  270.000  1.037546  D+         ok

    """
  expect_report(two_pin_json, "--spacing {each(5, 7)} --steps 4 --samples", 0, stdout)
}

test "a spacing may give 1000 rings" with scenarios {
  stdout = """
    Two-pin plug: PASS, Shield touches first

    Cone          5° half-angle, in 1,000 rings of 4 steps
    Samples       4001, with 0 failing
    Worst sample  0.900000 mm, for D+ at 0.000° toward 0.000°
    Refined       0.900000 mm, for D+ at 0.000° toward 0.000°
    Worst margin  0.900000 mm, for D+ at 0.000° toward 0.000°
    Shield touches at a depth of 2.000000 mm at that tilt.

                  Margin    Depth at   Margin at       Its own
    Contact  straight in  worst tilt  worst tilt  worst margin   Lean  Toward  Result
    D+          0.900000    2.900000    0.900000      0.900000  0.000   0.000  ok
    D-          0.900000    2.900000    0.900000      0.900000  0.000   0.000  ok

    """
  expect_report(two_pin_json, "--spacing 0.005 --steps 4", 0, stdout)
}

test "a spacing that misses the cone's edge gets one more ring there" with scenarios {
  // The margin is 4 sin(lean) cos(toward).
  with_tool(() => {
    write_file("lone.json", lone_contact(`"D+"`, 30))
    printed = run_command("lone.json --spacing 20 --steps 4 --samples").stdout
    expect printed.contains("in 2 rings of 4 steps\nSamples       9, with 2 failing\n")
    expect printed.contains("   1     2  20.000  180.000  -1.368081  D+         FAIL\n")
    expect printed.contains("   2     2  30.000  180.000  -2.000000  D+         FAIL\n")
  })
}

test "a bad spacing exits with 2, and gives no report or views" with scenarios {
  (options, message) = each(
    ("1 --rings 12", "--spacing can't be used with --rings (see --help)"),
    ("0", "--spacing: must be above 0 and under 90 degrees (see --help)"),
    ("-1", "--spacing: must be above 0 and under 90 degrees (see --help)"),
    ("90", "--spacing: must be above 0 and under 90 degrees (see --help)"),
    ("nan", "--spacing has to be a number, such as 0.5 or 1e-8 (see --help)"),
    ("half", "--spacing has to be a number, such as 0.5 or 1e-8 (see --help)"),
    ("0.004", "--spacing would give more than 1000 rings in this cone"),
    ("0.004999", "--spacing would give more than 1000 rings in this cone"),
    ("5e-324", "--spacing would give more than 1000 rings in this cone"),
  )
  with_tool(() => {
    write_file("plug.json", two_pin_json)
    expect run_command("plug.json --spacing {options}")
      == CommandResult { exit_code: 2, stderr: "tiltcheck: {message}\n" }
    expect all_views.all(view => read_file("views/{view}") is none)
  })
}

test "the help describes --spacing" with scenarios {
  with_tool(() => {
    expect run_command("--help").stdout.contains("--spacing DEGREES")
  })
}

test "a depth that's between two nanometers rounds alike with --spacing and --rings"
    with scenarios {
  // At 30 degrees the margin is 2.0000005, so the last bit of the lean decides how it rounds. In
  // this cone, --rings gives that lean as 30.000000000000004.
  spacing = each("1", "0.4", "7.5", "30")
  with_tool(() => {
    write_file("lone.json", lone_contact(`"D+"`, 58).replace("[4, 0, 0]", "[4.000001, 0, 0]"))
    expected = rows_at_30_degrees("--rings 58")
    expect expected.size == 4 and rows_at_30_degrees("--spacing {spacing}") == expected
  })
}

// Returns the rows of --samples for that ring, from the Toward column on.
fn rows_at_30_degrees(options: Str) -> List<Text> {
  printed = run_command("lone.json {options} --steps 4 --samples").stdout
  printed.lines().filter_map(line => copy (try line.cut_text("  30.000  ").1))
}

test "a spacing that divides the cone gives the report and views of --rings" with scenarios {
  (plug, spacing, rings) = each((hotplug_json, "0.6", 10), (earthed_json, "0.8", 5))
  with_tool(() => {
    write_file("plug.json", plug)
    expect run_command("plug.json --spacing {spacing} --steps 6 --samples --out spaced")
      == run_command("plug.json --rings {rings} --steps 6 --samples --out even")
    for view in all_views { expect saved("spaced/{view}") == saved("even/{view}") }
  })
}

// D's true worst lag is cos 3 - sqrt(3.25) sin 3, or 0.90427955 mm.
fn copied_gap(gap: Str) -> Text {
  """
    \{
      "half_angle": 3,
      "faces": [\{"name": "f", "z": 2}],
      "shield": \{"face": "f", "edge": [[-5, 2, 0], [5, 2, 0], [5, -2, 0], [-5, -2, 0]]},
      "order": [\{"name": "power"}, \{"name": "data", "gap": {gap}}],
      "contacts": [
        \{"name": "V", "face": "f", "stage": "power", "tip": [0, 1, -1]},
        \{"name": "D", "face": "f", "stage": "data", "tip": [1.5, 0, -2]}
      ]
    }
    """
}

test "a lag that's half a nanometer short fails on the default grid" with scenarios {
  stdout = """
    Plug: FAIL, D is out of order

    Cone          3° half-angle, in 12 rings of 72 steps
    Samples       865, with 0 failing
    Worst sample  1.000000 mm, for V at 0.000° toward 0.000°
    Refined       1.000000 mm, for V at 0.000° toward 0.000°
    Worst margin  1.000000 mm, for V at 0.000° toward 0.000°
    Shield touches at a depth of 2.000000 mm at that tilt.

                  Margin    Depth at   Margin at       Its own
    Contact  straight in  worst tilt  worst tilt  worst margin   Lean  Toward  Result
    V           1.000000    3.000000    1.000000      1.000000  0.000   0.000  ok
    D           2.000000    4.000000    2.000000      2.000000  0.000   0.000  ok

    Samples out of order: 0

    Contact  Stage  Waits for  Worst lag       Gap   Lean   Toward  Result
    V        power  Shield      1.000000  0.000000  0.000    0.000  ok
    D        data   V           0.904279  0.904280  3.000  146.310  EARLY

    """
  expect_report(copied_gap("0.90428"), "", 1, stdout)
}

test "it fails on a fine grid too, at each sample that's short" with scenarios {
  stdout = """
    Plug: FAIL, D is out of order

    Cone          3° half-angle, in 12 rings of 3600 steps
    Samples       43201, with 0 failing
    Worst sample  1.000000 mm, for V at 0.000° toward 0.000°
    Refined       1.000000 mm, for V at 0.000° toward 0.000°
    Worst margin  1.000000 mm, for V at 0.000° toward 0.000°
    Shield touches at a depth of 2.000000 mm at that tilt.

                  Margin    Depth at   Margin at       Its own
    Contact  straight in  worst tilt  worst tilt  worst margin   Lean  Toward  Result
    V           1.000000    3.000000    1.000000      1.000000  0.000   0.000  ok
    D           2.000000    4.000000    2.000000      2.000000  0.000   0.000  ok

    Samples out of order: 3

    Contact  Stage  Waits for  Worst lag       Gap   Lean   Toward  Result
    V        power  Shield      1.000000  0.000000  0.000    0.000  ok
    D        data   V           0.904279  0.904280  3.000  146.200  EARLY

    """
  expect_report(copied_gap("0.90428"), "--steps 3600", 1, stdout)
}

test "a lag that's half a nanometer over its gap passes with no margin" with scenarios {
  stdout = """
    Plug: PASS with no margin, D is just in order

    Cone          3° half-angle, in 12 rings of 3600 steps
    Samples       43201, with 0 failing
    Worst sample  1.000000 mm, for V at 0.000° toward 0.000°
    Refined       1.000000 mm, for V at 0.000° toward 0.000°
    Worst margin  1.000000 mm, for V at 0.000° toward 0.000°
    Shield touches at a depth of 2.000000 mm at that tilt.

                  Margin    Depth at   Margin at       Its own
    Contact  straight in  worst tilt  worst tilt  worst margin   Lean  Toward  Result
    V           1.000000    3.000000    1.000000      1.000000  0.000   0.000  ok
    D           2.000000    4.000000    2.000000      2.000000  0.000   0.000  ok

    Samples out of order: 0

    Contact  Stage  Waits for  Worst lag       Gap   Lean   Toward  Result
    V        power  Shield      1.000000  0.000000  0.000    0.000  ok
    D        data   V           0.904279  0.904279  3.000  146.300  ok

    """
  expect_report(copied_gap("0.904279"), "--steps 3600", 0, stdout)
}

// The tip ties with the shield at its worst tilt if its face is at 2.31424450 mm.
fn close_tip(z: Str) -> Text {
  """
    \{
      "half_angle": 5,
      "faces": [\{"name": "s", "z": 2}, \{"name": "f", "z": {z}}],
      "shield": \{"face": "s", "edge": [[0, 1, 0]]},
      "contacts": [\{"name": "T", "face": "f", "tip": [3, -1, 0]}]
    }
    """
}

test "a tip that's half a nanometer ahead of the shield fails on the default grid" with scenarios {
  stdout = """
    Plug: FAIL, T touches before Shield

    Cone          5° half-angle, in 12 rings of 72 steps
    Samples       865, with 0 failing
    Worst sample  0.000082 mm, for T at 5.000° toward 145.000°
    Refined       -0.000001 mm, for T at 5.000° toward 146.310°
    Worst margin  -0.000001 mm, for T at 5.000° toward 146.310°
    Shield touches at a depth of 2.048345 mm at that tilt.

                  Margin    Depth at   Margin at       Its own
    Contact  straight in  worst tilt  worst tilt  worst margin   Lean   Toward  Result
    T           0.314244    2.048344   -0.000001     -0.000001  5.000  146.310  FAIL

    """
  expect_report(close_tip("2.314244"), "", 1, stdout)
}

test "a run without an order removes the last plug's views of one" with scenarios {
  with_tool(() => {
    write_file("hotplug.json", hotplug_json)
    expect run_command("hotplug.json --rings 1 --steps 4").exit_code == 1
    expect run_command("boxed.json --rings 1 --steps 4").exit_code == 0
    expect read_file("views/order-side.svg") is none and read_file("views/order-end.svg") is none
  })
}

test "a design that's named like an order's view is left, run after run" with scenarios {
  stdout = """
    Plug: PASS, Shield touches first

    Cone          5° half-angle, in 12 rings of 72 steps
    Samples       865, with 0 failing
    Worst sample  0.000083 mm, for T at 5.000° toward 145.000°
    Refined       0.000001 mm, for T at 5.000° toward 146.310°
    Worst margin  0.000001 mm, for T at 5.000° toward 146.310°
    Shield touches at a depth of 2.048345 mm at that tilt.

                  Margin    Depth at   Margin at       Its own
    Contact  straight in  worst tilt  worst tilt  worst margin   Lean   Toward  Result
    T           0.314245    2.048346    0.000001      0.000001  5.000  146.310  ok

    """
  with_tool(() => {
    write_file("views/order-end.svg", close_tip("2.314245"))
    write_file("views/order-side.svg", "an old view")
    for _ in 0..2 {
      expect run_command("views/order-end.svg") == CommandResult { exit_code: 0, stdout }
    }

    expect saved("views/order-end.svg") == close_tip("2.314245")
    expect read_file("views/order-side.svg") is none
  })
}

test "an old view that can't be removed exits with 3, and gives no verdict" with scenarios {
  view = each("order-side.svg", "order-end.svg")
  with_tool(() => {
    write_file("views/{view}/notes.txt", "mine")
    blocked = run_command("boxed.json --rings 1 --steps 4")
    expect blocked.exit_code == 3 and blocked.stdout == ""
    expect blocked.stderr.starts_with("tiltcheck: the views weren't saved: ")
    expect saved("views/{view}/notes.txt") == "mine"
  })
}

table Input    | json: [u8]   | options: Str {
  passing      | boxed_json   | "--rings 1"
  failing      | notched_json | "--rings 1"
  in_order     | earthed_json | "--rings 1"
  out_of_order | hotplug_json | "--rings 1"
  not_a_design | "[]"         | "--rings 1"
  bad_spacing  | boxed_json   | "--spacing 0.0001"
}

// Where a design may be kept. All of these are in the views' folder.
table Place  | file: Str {
  beside     | "plug.json"
  lookalike  | "order-side.svg.bak"
  side       | "side.svg"
  end        | "end.svg"
  order_side | "order-side.svg"
  order_end  | "order-end.svg"
}

type Runs = List<(Input, Place)> where it.size <= 5

fn files_in(folder: Str) -> List<Text?> {
  Place.all.map(place => read_file("{folder}/{place.file}"))
}

test "whatever ran before, a folder has just the last run's views, and loses nothing else" (
  runs: Runs,
) with scenarios {
  with_tool(() => {
    for place in Place.all { write_file("views/{place.file}", "from before") }
    for number, (input, place) in runs {
      command = "views/{place.file} {input.options} --steps 4"
      write_file("views/{place.file}", input.json)
      var expected = files_in("views")

      // A run that's refused changes nothing. Any other leaves the views that a new folder gets.
      fresh = run_command("{command} --out new{number}")
      replaces_design = read_file("new{number}/{place.file}") is not none
      if fresh.exit_code != 2 and not replaces_design {
        for index, other in Place.all {
          is_view = other != place and all_views.has(other.file)
          if is_view { expected[index] = read_file("new{number}/{other.file}") }
        }
      }

      expect run_command(command).exit_code == if replaces_design { 2 } else { fresh.exit_code }
      expect files_in("views") == expected
    }
  })
}

test "two runs at once leave the views of just one" with scenarios {
  (first, second) = each(("hotplug", "boxed"), ("boxed", "hotplug"))
  with_tool(() => {
    write_file("hotplug.json", hotplug_json)
    scenarios.check_concurrent(
      "{first}.json --rings 1 --steps 4",
      "{second}.json --rings 1 --steps 4",
    )
  })
}

test "old views are removed however the folder is spelled" with scenarios {
  folder = each("a/", "a/.", "./a", "a/../a")
  with_tool(() => {
    write_file("a/order-end.svg", "an old view")
    expect run_command("boxed.json --rings 1 --steps 4 --out {folder}").exit_code == 0
    expect read_file("a/order-end.svg") is none and saved("a/end.svg").contains("PASS")
  })
}

test "a disk that has no locks still gets its views" with scenarios {
  with_tool(() => {
    scenarios.main_host().edit_disk(disk => { disk.has_flock = false })
    expect run_command("boxed.json --rings 1 --steps 4").exit_code == 0
    expect saved("views/side.svg").contains("PASS")
  })
}

// A1 fails, and from the side it's just behind B1. No part mates with the face that slopes.
const two_rows_json = """
  \{
    "name": "Two rows",
    "half_angle": 0,
    "faces": [
      \{"name": "shell", "z": 2},
      \{"name": "top", "z": 1.2},
      \{"name": "bottom", "z": 2},
      \{"name": "spare", "z": 3, "slope_x": 0.5}
    ],
    "shield": \{"face": "shell", "edge": [[-4, 2, 0], [4, 2, 0], [4, -2, 0], [-4, -2, 0]]},
    "contacts": [
      \{"name": "A1", "face": "top", "tip": [1, 0.5, -0.5]},
      \{"name": "B1", "face": "bottom", "tip": [1, -0.5, -0.5]}
    ]
  }
  """

test "a failing pin is drawn over the safe one in the other row" with scenarios {
  with_tool(() => {
    write_file("plug.json", two_rows_json)
    expect run_command("plug.json --rings 1 --steps 4").exit_code == 1
    expect plugs.painted(saved("views/side.svg")).last_items(2) == ["red pin", "red ring"]
  })
}

test "a pass on a sloped face says that roll and slide aren't checked" with scenarios {
  stdout = """
    Boxed 4-pin plug: PASS, Shield touches first

    Cone          5° half-angle, in 12 rings of 72 steps
    Samples       865, with 0 failing
    Worst sample  0.020000 mm, for VBUS at 0.000° toward 0.000°
    Refined       0.020000 mm, for VBUS at 0.000° toward 0.000°
    Worst margin  0.020000 mm, for VBUS at 0.000° toward 0.000°
    Shield touches at a depth of 2.000000 mm at that tilt.
    A face slopes, so a roll or a sideways slide could cost margin. Neither is checked.

                  Margin    Depth at   Margin at       Its own
    Contact  straight in  worst tilt  worst tilt  worst margin   Lean  Toward  Result
    VBUS        0.020000    2.020000    0.020000      0.020000  0.000   0.000  ok
    D-          1.020000    3.020000    1.020000      1.020000  0.000   0.000  ok
    D+          1.020000    3.020000    1.020000      1.020000  0.000   0.000  ok
    GND         0.020000    2.020000    0.020000      0.020000  0.000   0.000  ok

    """
  expect_report(boxed_json.utf8_lossy().replace(`"z": 2.4`, `"z": 1.19`), "", 0, stdout)
}

test "a sloped face that no part uses gets no warning" with scenarios {
  stdout = """
    Two rows: FAIL, A1 touches before Shield

    Cone          0° half-angle, in 12 rings of 72 steps
    Samples       865, with 865 failing
    Worst sample  -0.300000 mm, for A1 at 0.000° toward 0.000°
    Refined       -0.300000 mm, for A1 at 0.000° toward 0.000°
    Worst margin  -0.300000 mm, for A1 at 0.000° toward 0.000°
    Shield touches at a depth of 2.000000 mm at that tilt.

                  Margin    Depth at   Margin at       Its own
    Contact  straight in  worst tilt  worst tilt  worst margin   Lean  Toward  Result
    A1         -0.300000    1.700000   -0.300000     -0.300000  0.000   0.000  FAIL
    B1          0.500000    2.500000    0.500000      0.500000  0.000   0.000  ok

    """
  expect_report(two_rows_json, "", 1, stdout)
}

test "a design that the user may not read gets no advice about links" with scenarios {
  with_tool(() => {
    file_details.chmod("boxed.json", 0)
    stderr = "tiltcheck: \"boxed.json\": access is denied\n"
    expect run_command("boxed.json") == CommandResult { exit_code: 2, stderr }
  })
}
