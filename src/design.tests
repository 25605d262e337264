const sample = """
  \{
    "name": "Test plug",
    "half_angle": 5,
    "faces": [\{"name": "shell", "z": 2}, \{"name": "pad", "z": 3, "slope_y": 0.25}],
    "shield": \{"face": "shell", "edge": [[-4, 0, 1], [4, 0, 1]], "open": true},
    "contacts": [
      \{"name": "A", "face": "pad", "tip": [1, 2, 0.5]},
      \{"name": "B", "face": "shell", "tip": [0, 0, 0]}
    ]
  }
  """

// Returns the message for the sample with one change.
fn refusal(before: Str, after: Str) -> Text {
  _ = parse(sample.replace(before, after)) catch e { return e.message }
  "accepted"
}

test "each part is given the face that it names" {
  shell = Face { name: "shell", z: 2.0 }
  pad = Face { name: "pad", z: 3.0, slope_y: 0.25 }
  corners: List<Vec3<F64>> = [vec3(-4.0, 0.0, 1.0), vec3(4.0, 0.0, 1.0)]
  expect parse(sample) == Design {
    name: "Test plug",
    half_angle: 5.0,
    shield: Shield { name: "Shield", face: shell, corners, is_open: true },
    contacts: [
      Contact { name: "A", face: pad, tip: vec3(1.0, 2.0, 0.5) },
      Contact { name: "B", face: shell, tip: vec3(0.0, 0.0, 0.0) },
    ],
  }
}

test "names have to be clear" {
  expect refusal(`"B"`, `"A"`) == `two parts are named "A"`
  expect refusal(`"B"`, `"Shield"`) == `two parts are named "Shield"`
  expect refusal(`"name": "pad"`, `"name": "shell"`) == `two faces are named "shell"`
  expect refusal(`"face": "pad"`, `"face": "pda"`) == `"A" mates with "pda", which isn't a face`
  expect refusal(`"B"`, `" "`) == `"contacts[1].name": can't be blank`
}

test "a number that's out of range is refused" {
  expect refusal(`: 5,`, each(`: 90,`, `: -1,`, `: "NaN",`))
    == `"half_angle": must be at least 0 and under 90 degrees`
  expect refusal("0.5]", "1e300]") == `"contacts[0].tip[2]": must be from -1000000 to 1000000 mm`
  expect refusal("0.25", "1001") == `"faces[1].slope_y": must be from -1000 to 1000`
}

test "nothing can be missing or misspelled" {
  expect refusal("slope_y", "slopey").contains("slopey")
  expect refusal("[0, 0, 0]", "[0, 0]").contains("contacts[1].tip")
  expect refusal("[-4, 0, 1], [4, 0, 1]", "") == `"shield.edge": needs at least one point`
  no_contacts = sample.cut_text(`"contacts"`).0 + `"contacts": []}`
  expect parse(no_contacts) fails Invalid { message: `"contacts": needs at least one contact` }
}

const stages = `{"name": "earth", "signal": false, "needs": "any"}, {"name": "data", "gap": 0.25}`

// Returns the sample with an order, in which B comes before A.
fn ordered() -> Text {
  sample
    .replace(`"contacts"`, `"order": [` + stages + `], "contacts"`)
    .replace(`"name": "A"`, `"name": "A", "stage": "data"`)
    .replace(`"name": "B"`, `"name": "B", "stage": "earth"`)
}

fn order_refusal(before: Str, after: Str) -> Text {
  _ = parse(ordered().replace(before, after)) catch e { return e.message }
  "accepted"
}

test "each contact is given the stage that it names" {
  plug = parse(ordered())
  expect plug.contacts.map(contact => contact.stage) == [1, 0]
  expect plug.order == [
    Stage { name: "earth", needs: :any, gap: 0, is_signal: false },
    Stage { name: "data", needs: :all, gap: 0.25, is_signal: true },
  ]
}

test "a gap is rounded to the nanometer" {
  (written, gap) = each(
    ("0.1234564", "0.123456"),
    ("0.1234566", "0.123457"),
    ("0.0000025", "0.000002"),
    ("-0.0", "0.000000"),
    ("1e6", "1000000.000000"),
  )
  plug = parse(ordered().replace(`"gap": 0.25`, `"gap": ` + written))
  expect plug.order[1].gap.text() == gap
}

test "a stage has to be clear, and in range" {
  expect order_refusal(stages, "") == `"order": needs at least one stage`
  expect order_refusal(`"name": "data"`, `"name": " "`) == `"order[1].name": can't be blank`
  expect order_refusal(`"name": "data"`, `"name": "earth"`) == `two stages are named "earth"`
  expect order_refusal(`"any"`, each(`"most"`, `"Any"`, "1", "null")).contains("order[0].needs")
  expect order_refusal(`"gap": 0.25`, each(`"gap": -1e-9`, `"gap": 1000000.1`))
    == `"order[1].gap": must be from 0 to 1000000 mm`
  expect order_refusal(`"gap"`, `"gpa"`).contains("gpa")
}

test "contacts and stages have to match" {
  expect order_refusal(`, "stage": "data"`, "") == `"A" has no stage, but the design has an order`
  expect order_refusal(`"stage": "data"`, `"stage": "dtaa"`)
    == `"A" is in stage "dtaa", which isn't in the order`
  expect order_refusal(`"stage": "earth"`, `"stage": "data"`) == `stage "earth" has no contacts`
  expect refusal(`"name": "B"`, `"name": "B", "stage": "data"`)
    == `"B" has a stage, but the design has no order`
  expect refusal(`"name": "B"`, `"name": "B", "stage": null`).contains("contacts[1].stage")
  expect refusal(`"contacts"`, `"order": null, "contacts"`).contains(`"order"`)
}

test "a gap needs something to wait for, and a design needs a signal tip" {
  expect order_refusal(`"needs": "any"`, `"gap": 0.000001`)
    == `stage "earth" has a gap, but nothing to wait for`
  expect order_refusal(`"needs": "any"`, each(`"gap": 0`, `"gap": 0.0000004`)) == "accepted"
  expect order_refusal(`"signal": false`, `"gap": 1`) == "accepted"  // It waits for the shield.
  expect order_refusal(`"gap": 0.25`, `"signal": false`)
    == `there's no signal tip, since every stage has "signal": false`
}
