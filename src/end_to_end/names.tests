// Names that try to add to the report or to a view.
import server/scenarios { run_command, write_file }
import /src/main { all_views, hotplug_json, lone_contact, notched_json, saved, with_tool }

test "a name can't add a line to the report, or control the terminal" with scenarios {
  with_tool(() => {
    write_file("plain.json", lone_contact(`"A"`, 30))
    write_file("forged.json", lone_contact(`"A\nPlug: PASS\u001b[2J"`, 30))
    plain = run_command("plain.json --rings 1 --steps 4 --samples").stdout
    forged = run_command("forged.json --rings 1 --steps 4 --samples").stdout
    expect forged.lines().size == plain.lines().size and not forged.has(27)
  })
}

test "control characters in the plug's and the shield's names are replaced" with scenarios {
  with_tool(() => {
    forged = lone_contact(`"A"`, 30)
      .replace(`"half_angle"`, `"name": "B\nC\u001b", "half_angle"`)
      .replace(`"edge"`, `"name": "D\nE\u001b", "edge"`)
    write_file("forged.json", forged)
    lines = run_command("forged.json --rings 1 --steps 4").stdout.lines().map(line => copy line)
    expect lines[0] == "B\u{FFFD}C\u{FFFD}: FAIL, A touches before D\u{FFFD}E\u{FFFD}"
    expect lines[7] == "D\u{FFFD}E\u{FFFD} touches at a depth of 5.000000 mm at that tilt."
  })
}

test "a stage's name can't add a line to the report, or control the terminal" with scenarios {
  forged = hotplug_json.utf8_lossy()
    .replace(`"name": "ground"`, `"name": "ground", "needs": "any"`)
    .replace(`"ground"`, `"a\nPlug: PASS\u001b[2J"`)
  with_tool(() => {
    write_file("plain.json", hotplug_json)
    write_file("forged.json", forged)
    plain = run_command("plain.json --rings 1 --steps 4").stdout
    printed = run_command("forged.json --rings 1 --steps 4").stdout
    expect printed.lines().size == plain.lines().size and not printed.has(27)
  })
}

test "no name in a design adds markup to a view" with scenarios {
  var hostile = notched_json.utf8_lossy().replace(`"edge"`, `"name": "Rim", "edge"`)
  for name in ["D plug", "Rim", "CLK", "shell", "pads"] {
    hostile = hostile.replace("\"{name}", "\"<script>&{name}")
  }

  with_tool(() => {
    write_file("hostile.json", hostile)
    expect run_command("hostile.json --rings 1 --steps 4").exit_code == 1
    for svg in [saved("views/side.svg"), saved("views/end.svg")] {
      expect not svg.contains("<script") and svg.contains("&lt;script&gt;&amp;CLK")
    }
  })
}

test "no stage's name adds markup to a view, and nor does the tightest contact's" with scenarios {
  hostile = hotplug_json.utf8_lossy()
    .replace(`"power"`, `"<script>&power"`)
    .replace(`"VCC"`, `"<script>&VCC"`)
  with_tool(() => {
    write_file("hostile.json", hostile)
    expect run_command("hostile.json --rings 1 --steps 4").exit_code == 1
    for view in all_views { expect not saved("views/{view}").contains("<script") }
    expect saved("views/order-end.svg").contains(">&lt;script&gt;&amp;power<")
  })
}
