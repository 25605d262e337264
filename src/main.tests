// Helpers that run the real main on a simulated machine, and tests of how a run can end without a
// verdict. The tests of each other subject are in end_to_end/.
import file_details
import server/scenarios { CommandResult, read_file, run_command, start_command, write_file }

pub const boxed_json: [u8] = embed "../examples/boxed.json"
pub const notched_json: [u8] = embed "../examples/notched.json"
pub const narrow_json: [u8] = embed "../examples/narrow.json"
pub const hotplug_json: [u8] = embed "../examples/hotplug.json"
pub const earthed_json: [u8] = embed "../examples/earthed.json"

pub const all_views = ["side.svg", "end.svg", "order-side.svg", "order-end.svg"]

// Runs a scene in a folder that has boxed.json, which passes, and notched.json, which fails.
pub fn with_tool(scene: fn()) {
  scenarios.run(main, autostart: false, () => {
    write_file("boxed.json", boxed_json)
    write_file("notched.json", notched_json)
    scene()
  })
}

pub fn expect_report(design_json: [u8], options: Str, exit_code: u8, stdout: Str) {
  with_tool(() => {
    write_file("plug.json", design_json)
    expect run_command("plug.json {options}") == CommandResult { exit_code: Int(exit_code), stdout }
  })
}

pub fn saved(path: Str) -> Text { read_file(path) else panic("the view was saved") }

// Returns a design with one contact, which is 4 mm beside a shield that's a single point.
pub fn lone_contact(name_json: Str, half_angle: Int) -> Text {
  """
    \{
      "half_angle": {half_angle},
      "faces": [\{"name": "wall", "z": 5}],
      "shield": \{"face": "wall", "edge": [[0, 0, 0]]},
      "contacts": [\{"name": {name_json}, "face": "wall", "tip": [4, 0, 0]}]
    }
    """
}

// The tip ties with the shield at its worst tilt if its face is at 2.31424450 mm.
pub fn close_tip(z: Str) -> Text {
  """
    \{
      "half_angle": 5,
      "faces": [\{"name": "s", "z": 2}, \{"name": "f", "z": {z}}],
      "shield": \{"face": "s", "edge": [[0, 1, 0]]},
      "contacts": [\{"name": "T", "face": "f", "tip": [3, -1, 0]}]
    }
    """
}

// A1 fails, and from the side it's just behind B1. No part mates with the face that slopes.
pub const two_rows_json = """
  \{
    "name": "Two rows",
    "half_angle": 0,
    "faces": [
      \{"name": "shell", "z": 2},
      \{"name": "top", "z": 1.2},
      \{"name": "bottom", "z": 2},
      \{"name": "spare", "z": 3, "slope_x": 0.5}
    ],
    "shield": \{"face": "shell", "edge": [[-4, 2, 0], [4, 2, 0], [4, -2, 0], [-4, -2, 0]]},
    "contacts": [
      \{"name": "A1", "face": "top", "tip": [1, 0.5, -0.5]},
      \{"name": "B1", "face": "bottom", "tip": [1, -0.5, -0.5]}
    ]
  }
  """

// L is short of its gap behind PE, whose face slopes.
pub const ramped_earth_json = """
  \{
    "name": "Ramped earth",
    "half_angle": 4,
    "faces": [
      \{"name": "shell", "z": 1},
      \{"name": "pads", "z": 2},
      \{"name": "ramp", "z": 0.5, "slope_x": 0.25}
    ],
    "shield": \{
      "name": "Rim",
      "face": "shell",
      "edge": [[-4, 2, 0], [4, 2, 0], [4, -2, 0], [-4, -2, 0]]
    },
    "order": [
      \{"name": "earth", "signal": false},
      \{"name": "mains", "signal": false, "gap": 0.5},
      \{"name": "data"}
    ],
    "contacts": [
      \{"name": "PE", "face": "ramp", "stage": "earth", "tip": [1, 1, 0.5]},
      \{"name": "L", "face": "shell", "stage": "mains", "tip": [-2, -1, 0.2]},
      \{"name": "RX", "face": "pads", "stage": "data", "tip": [1, -0.5, -0.5]}
    ]
  }
  """

// The margin is 0.4 + 4 sin(lean) cos(toward).
pub const side_pin_json = """
  \{
    "name": "Side pin",
    "half_angle": 8,
    "faces": [\{"name": "shell", "z": 5}, \{"name": "pad", "z": 5.4}],
    "shield": \{"face": "shell", "edge": [[0, 0, 0]]},
    "contacts": [\{"name": "A", "face": "pad", "tip": [4, 0, 0]}]
  }
  """

test "bad input exits with 2, and gives no verdict" with scenarios {
  with_tool(() => {
    expect run_command("x")
      == CommandResult { exit_code: 2, stderr: "tiltcheck: \"x\": no such file or folder\n" }

    write_file("wide.json", lone_contact(`"A"`, 90))
    stderr = "tiltcheck: wide.json: \"half_angle\": must be at least 0 and under 90 degrees\n"
    expect run_command("wide.json") == CommandResult { exit_code: 2, stderr }

    expect run_command("boxed.json --rings 0") == CommandResult {
      exit_code: 2,
      stderr: "tiltcheck: --rings must be 1 to 1000 (see --help)\n",
    }
  })
}

test "a contact with no stage, or an order with no signal tip, is bad input" with scenarios {
  (plug, message) = each(
    (
      hotplug_json.utf8_lossy().replace(`"stage": "ground", "tip": [3.5`, `"tip": [3.5`),
      `"GND2" has no stage, but the design has an order`,
    ),
    (
      earthed_json.utf8_lossy().replace(`"gap": 0.4`, `"gap": 0.4, "signal": false`),
      `there's no signal tip, since every stage has "signal": false`,
    ),
  )
  with_tool(() => {
    write_file("plug.json", plug)
    expect run_command("plug.json")
      == CommandResult { exit_code: 2, stderr: "tiltcheck: plug.json: {message}\n" }
  })
}

test "a design that the user may not read gets no advice about links" with scenarios {
  with_tool(() => {
    file_details.chmod("boxed.json", 0)
    stderr = "tiltcheck: \"boxed.json\": access is denied\n"
    expect run_command("boxed.json") == CommandResult { exit_code: 2, stderr }
  })
}

test "a reader that goes away ends the tool with 141" with scenarios {
  with_tool(() => {
    process = start_command("boxed.json --rings 1 --steps 4")
    process.close_output()
    expect process.wait_for_exit(1m) == 141
  })
}
