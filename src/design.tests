const sample = """
  \{
    "name": "Test plug",
    "half_angle": 5,
    "faces": [\{"name": "shell", "z": 2}, \{"name": "pad", "z": 3, "slope_y": 0.25}],
    "shield": \{"face": "shell", "edge": [[-4, 0, 1], [4, 0, 1]], "open": true},
    "contacts": [
      \{"name": "A", "face": "pad", "tip": [1, 2, 0.5]},
      \{"name": "B", "face": "shell", "tip": [0, 0, 0]}
    ]
  }
  """

// Returns the message for the sample with one change.
fn refusal(before: Str, after: Str) -> Text {
  _ = parse(sample.replace(before, after)) catch e { return e.message }
  "accepted"
}

test "each part is given the face that it names" {
  shell = Face { name: "shell", z: 2.0 }
  pad = Face { name: "pad", z: 3.0, slope_y: 0.25 }
  corners: List<Vec3<F64>> = [vec3(-4.0, 0.0, 1.0), vec3(4.0, 0.0, 1.0)]
  expect parse(sample) == Design {
    name: "Test plug",
    half_angle: 5.0,
    shield: Shield { name: "Shield", face: shell, corners, is_open: true },
    contacts: [
      Contact { name: "A", face: pad, tip: vec3(1.0, 2.0, 0.5) },
      Contact { name: "B", face: shell, tip: vec3(0.0, 0.0, 0.0) },
    ],
  }
}

test "names have to be clear" {
  expect refusal(`"B"`, `"A"`) == `two parts are named "A"`
  expect refusal(`"B"`, `"Shield"`) == `two parts are named "Shield"`
  expect refusal(`"name": "pad"`, `"name": "shell"`) == `two faces are named "shell"`
  expect refusal(`"face": "pad"`, `"face": "pda"`) == `"A" mates with "pda", which isn't a face`
  expect refusal(`"B"`, `" "`) == `"contacts[1].name": can't be blank`
}

test "a number that's out of range is refused" {
  expect refusal(`: 5,`, each(`: 90,`, `: -1,`, `: "NaN",`))
    == `"half_angle": must be at least 0 and under 90 degrees`
  expect refusal("0.5]", "1e300]") == `"contacts[0].tip[2]": must be from -1000000 to 1000000 mm`
  expect refusal("0.25", "1001") == `"faces[1].slope_y": must be from -1000 to 1000`
}

test "nothing can be missing or misspelled" {
  expect refusal("slope_y", "slopey").contains("slopey")
  expect refusal("[0, 0, 0]", "[0, 0]").contains("contacts[1].tip")
  expect refusal("[-4, 0, 1], [4, 0, 1]", "") == `"shield.edge": needs at least one point`
  no_contacts = sample.cut_text(`"contacts"`).0 + `"contacts": []}`
  expect parse(no_contacts) fails Invalid { message: `"contacts": needs at least one contact` }
}
