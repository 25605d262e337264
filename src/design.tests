const sample = """
  \{
    "name": "Test plug",
    "half_angle": 5,
    "faces": [\{"name": "shell", "z": 2}, \{"name": "pad", "z": 3, "slope_y": 0.25}],
    "shield": \{"face": "shell", "edge": [[-4, 0, 1], [4, 0, 1]], "open": true},
    "contacts": [
      \{"name": "A", "face": "pad", "tip": [1, 2, 0.5]},
      \{"name": "B", "face": "shell", "tip": [0, 0, 0]}
    ]
  }
  """

// Returns the message for a design with one change.
fn refusal(source: Str, before: Str, after: Str) -> Text {
  _ = parse(source.replace(before, after)) catch e { return e.message }
  "accepted"
}

test "each part is given the face that it names" {
  shell = Face { name: "shell", z: 2.0 }
  pad = Face { name: "pad", z: 3.0, slope_y: 0.25 }
  corners: List<Vec3<F64>> = [vec3(-4.0, 0.0, 1.0), vec3(4.0, 0.0, 1.0)]
  expect parse(sample) == Design {
    name: "Test plug",
    half_angle: 5.0,
    shield: Shield { name: "Shield", face: shell, corners, is_open: true },
    contacts: [
      Contact { name: "A", face: pad, tip: vec3(1.0, 2.0, 0.5) },
      Contact { name: "B", face: shell, tip: vec3(0.0, 0.0, 0.0) },
    ],
  }
}

test "names have to be clear" {
  expect refusal(sample, `"B"`, `"A"`) == `two parts are named "A"`
  expect refusal(sample, `"B"`, `"Shield"`) == `two parts are named "Shield"`
  expect refusal(sample, `"name": "pad"`, `"name": "shell"`) == `two faces are named "shell"`
  expect refusal(sample, `"face": "pad"`, `"face": "pda"`)
    == `"A" mates with "pda", which isn't a face`
  expect refusal(sample, `"B"`, `" "`) == `"contacts[1].name": can't be blank`
}

test "a number that's out of range is refused" {
  expect refusal(sample, `: 5,`, each(`: 90,`, `: -1,`, `: "NaN",`))
    == `"half_angle": must be at least 0 and under 90 degrees`
  expect refusal(sample, "0.5]", "1e300]")
    == `"contacts[0].tip[2]": must be from -1000000 to 1000000 mm`
  expect refusal(sample, "0.25", "1001") == `"faces[1].slope_y": must be from -1000 to 1000`
}

test "nothing can be missing or misspelled" {
  expect refusal(sample, "slope_y", "slopey").contains("slopey")
  expect refusal(sample, "[0, 0, 0]", "[0, 0]").contains("contacts[1].tip")
  expect refusal(sample, "[-4, 0, 1], [4, 0, 1]", "") == `"shield.edge": needs at least one point`
  no_contacts = sample.cut_text(`"contacts"`).0 + `"contacts": []}`
  expect parse(no_contacts) fails Invalid { message: `"contacts": needs at least one contact` }
}

const stages = `{"name": "earth", "signal": false, "needs": "any"}, {"name": "data", "gap": 0.25}`

// The sample with an order, in which B comes before A.
const ordered: Text = sample
  .replace(`"contacts"`, `"order": [` + stages + `], "contacts"`)
  .replace(`"name": "A"`, `"name": "A", "stage": "data"`)
  .replace(`"name": "B"`, `"name": "B", "stage": "earth"`)

test "each contact is given the stage that it names" {
  plug = parse(ordered)
  expect plug.contacts.map(contact => contact.stage) == [1, 0]
  expect plug.order == [
    Stage { name: "earth", needs: :any, gap: 0, is_signal: false },
    Stage { name: "data", needs: :all, gap: 0.25, is_signal: true },
  ]
}

test "a gap is rounded to the nanometer" {
  (written, gap) = each(
    ("0.1234564", "0.123456"),
    ("0.1234566", "0.123457"),
    ("0.0000025", "0.000002"),
    ("-0.0", "0.000000"),
    ("1e6", "1000000.000000"),
  )
  plug = parse(ordered.replace(`"gap": 0.25`, `"gap": ` + written))
  expect plug.order[1].gap.text() == gap
}

test "a stage has to be clear, and in range" {
  expect refusal(ordered, stages, "") == `"order": needs at least one stage`
  expect refusal(ordered, `"name": "data"`, `"name": " "`) == `"order[1].name": can't be blank`
  expect refusal(ordered, `"name": "data"`, `"name": "earth"`) == `two stages are named "earth"`
  expect refusal(ordered, `"any"`, each(`"most"`, `"Any"`, "1", "null")).contains("order[0].needs")
  expect refusal(ordered, `"gap": 0.25`, each(`"gap": -1e-9`, `"gap": 1000000.1`))
    == `"order[1].gap": must be from 0 to 1000000 mm`
  expect refusal(ordered, `"gap"`, `"gpa"`).contains("gpa")
}

test "contacts and stages have to match" {
  expect refusal(ordered, `, "stage": "data"`, "")
    == `"A" has no stage, but the design has an order`
  expect refusal(ordered, `"stage": "data"`, `"stage": "dtaa"`)
    == `"A" is in stage "dtaa", which isn't in the order`
  expect refusal(ordered, `"stage": "earth"`, `"stage": "data"`) == `stage "earth" has no contacts`
  expect refusal(sample, `"name": "B"`, `"name": "B", "stage": "data"`)
    == `"B" has a stage, but the design has no order`
  expect refusal(sample, `"name": "B"`, `"name": "B", "stage": null`).contains("contacts[1].stage")
  expect refusal(sample, `"contacts"`, `"order": null, "contacts"`).contains(`"order"`)
}

test "a gap needs something to wait for, and a design needs a signal tip" {
  expect refusal(ordered, `"needs": "any"`, `"gap": 0.000001`)
    == `stage "earth" has a gap, but nothing to wait for`
  expect refusal(ordered, `"needs": "any"`, each(`"gap": 0`, `"gap": 0.0000004`)) == "accepted"
  expect refusal(ordered, `"signal": false`, `"gap": 1`) == "accepted"  // It waits for the shield.
  expect refusal(ordered, `"gap": 0.25`, `"signal": false`)
    == `there's no signal tip, since every stage has "signal": false`
}
