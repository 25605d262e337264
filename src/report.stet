// The text that the command prints.
import printf
import unicode { Align }
import ./check { Check }
import ./cone { Tilt }
import ./design { Design }
import ./lag { Lag }
import ./order { OrderSweep }
import ./sweep { Sweep }
import ./touch { Reading }
import ./waits { Waits }

// Returns the verdict, the table of margins for each contact, and any table of lags.
pub fn summary(checked: Check) -> Text {
  plug = checked.signals
  swept = checked.margins
  grid = swept.grid
  worst = checked.worst
  failing = swept.sampled.count(reading => reading.is_failing())
  var lines: List<Text> = [
    "{plug.name}: {verdict(checked)}",
    "",
    "Cone          {grid.half_angle}° half-angle, in {grid.rings.with_noun("ring", "rings")} of {grid.steps} steps",
    "Samples       {swept.samples.size}, with {failing} failing",
    "Worst sample  {finding(plug, swept.worst_sample())}",
    "Refined       {finding(plug, swept.worst_refined())}",
    "Worst margin  {finding(plug, worst)}",
    "{plug.shield.name} touches at a depth of {worst.shield.text()} mm at that tilt.",
  ]
  if checked.plug.has_sloped_face() {
    lines.push(
      "A face slopes, so a roll or a sideways slide could cost margin. Neither is checked."
    )
  }

  // A name could otherwise forge a line, or send commands to the terminal.
  heading = lines.map(line => printf.replace_control_chars(line)).join("\n")
  var text = "{heading}\n\n{contact_table(checked)}"
  if checked.lags is some(lags) {
    text.add("\nSamples out of order: {lags.out_of_order.count(is_out => is_out)}\n")
    text.add("\n{lag_table(lags)}")
  }

  text
}

pub fn verdict(checked: Check) -> Text {
  claim result.starts_with(if checked.passes() { "PASS" } else { "FAIL" })

  if checked.lags is some(lags) and not checked.worst.is_failing() {
    return order_verdict(checked.plug, lags.tightest())
  }

  shield_verdict(checked.signals, checked.worst)
}

fn order_verdict(plug: Design, tightest: Lag) -> Text {
  claim result.starts_with(if tightest.length < tightest.gap { "FAIL" } else { "PASS" })

  name = plug.contacts[tightest.contact].name
  if tightest.is_early() { return "FAIL, {name} is out of order" }
  if tightest.slack() == 0 { return "PASS with no margin, {name} is just in order" }

  "PASS, the order holds"
}

fn shield_verdict(plug: Design, worst: Reading) -> Text {
  claim result.starts_with(
    if any tip in worst.tips { tip < worst.shield } { "FAIL" } else { "PASS" }
  )

  first = plug.contacts[worst.first_contact()].name
  if worst.is_failing() { return "FAIL, {first} touches before {plug.shield.name}" }
  if worst.margin() == 0 {
    return "PASS with no margin, {first} ties with {plug.shield.name}"
  }

  "PASS, {plug.shield.name} touches first"
}

pub fn tilt_text(tilt: Tilt) -> Text { "{angle(tilt.lean)}° toward {direction(tilt)}°" }

fn angle(degrees: F64) -> Text { degrees.to_fixed(3) }

// A direction that rounds up to 360 is shown as 0.
fn direction(tilt: Tilt) -> Text { angle(tilt.toward.round_to(3).floor_mod(360.0)) }

fn finding(plug: Design, reading: Reading) -> Text {
  first = plug.contacts[reading.first_contact()].name
  "{reading.margin().text()} mm, for {first} at {tilt_text(reading.tilt)}"
}

fn mark(is_failing: Bool) -> Text {
  if is_failing { "FAIL" } else { "ok" }
}

fn order_mark(is_early: Bool) -> Text {
  if is_early { "EARLY" } else { "ok" }
}

fn contact_table(checked: Check) -> Text {
  headings: List<List<Text>> = [
    ["", "Margin", "Depth at", "Margin at", "Its own"],
    [
      "Contact", "straight in", "worst tilt", "worst tilt", "worst margin", "Lean", "Toward",
      "Result",
    ],
  ]
  rows = headings + contact_rows(checked.signals, checked.margins, checked.worst)
  unicode.format_table(rows, [Align.left] + List.filled(6, Align.right))
}

spec fn is_ever_early(readings: [Reading], contact: Int) -> Bool {
  any reading in readings {
    reading.tips.get(contact) is some(tip) and tip < reading.shield
  }
}

fn contact_rows(plug: Design, swept: Sweep, worst: Reading) -> List<List<Text>> {
  proved require identical(worst, swept.worst())

  // Each contact has a row, with its name and its own worst margin.
  claim result.size == plug.contacts.size and every row in result { row.size == 8 }
  claim every index, row in result { row[0] == plug.contacts[index].name }
  claim every index, row in result { row[4] == swept.worst_for(index).margin_of(index).text() }

  // It's marked FAIL exactly when it touched before the shield, at any tilt that was measured.
  claim every index, row in result {
    is_early = is_ever_early(swept.sampled, index) or is_ever_early(swept.refined, index)
    row[7] == if is_early { "FAIL" } else { "ok" }
  }

  var rows = List<List<Text>>()
  for index, contact in plug.contacts {
    own = swept.worst_for(index)
    rows.push([
      contact.name,
      swept.sampled[0].margin_of(index).text(),
      worst.tips[index].text(),
      worst.margin_of(index).text(),
      own.margin_of(index).text(),
      angle(own.tilt.lean),
      direction(own.tilt),
      mark(own.margin_of(index) < 0),
    ])
  }

  rows
}

fn lag_table(lags: OrderSweep) -> Text {
  var rows = lags.worst.map(worst => lag_row(lags.waits, worst))
  rows.insert(0, ["Contact", "Stage", "Waits for", "Worst lag", "Gap", "Lean", "Toward", "Result"])
  unicode.format_table(rows, List.filled(3, Align.left) + List.filled(4, Align.right))
}

fn lag_row(waits: Waits, worst: Lag) -> List<Text> {
  // A contact is marked EARLY exactly when its worst lag is less than its gap.
  claim result.size == 8 and result[0] == waits.plug.contacts[worst.contact].name
  claim result[3] == worst.length.text() and result[4] == worst.gap.text()
  claim result[7] == if worst.length < worst.gap { "EARLY" } else { "ok" }

  contact = waits.plug.contacts[worst.contact]
  [
    contact.name,
    waits.plug.order[contact.stage].name,
    worst.waits_for(waits),
    worst.length.text(),
    worst.gap.text(),
    angle(worst.tilt.lean),
    direction(worst.tilt),
    order_mark(worst.is_early()),
  ]
}

// Returns a table with a row for each sampled tilt.
pub fn sample_table(checked: Check) -> Text {
  var rows = sample_rows(checked.signals, checked.margins)
  rows.insert(0, ["Ring", "Step", "Lean", "Toward", "Margin", "First tip", "Result"])
  if checked.lags is some(lags) {
    rows[0].push("Order")
    for index, is_out in lags.out_of_order { rows[1 + index].push(order_mark(is_out)) }
  }

  unicode.format_table(rows, List.filled(5, Align.right))
}

fn sample_rows(plug: Design, swept: Sweep) -> List<List<Text>> {
  claim result.size == swept.sampled.size and every row in result { row.size == 7 }

  // A tilt is marked FAIL exactly when some tip touches at a smaller depth than the shield.
  claim every index, reading in swept.sampled {
    result[index][6] == if any tip in reading.tips { tip < reading.shield } { "FAIL" } else { "ok" }
  }

  var rows = List<List<Text>>()
  for index, sample in swept.samples {
    reading = swept.sampled[index]
    rows.push([
      "{sample.ring}",
      "{sample.step}",
      angle(sample.tilt.lean),
      direction(sample.tilt),
      reading.margin().text(),
      plug.contacts[reading.first_contact()].name,
      mark(reading.is_failing()),
    ])
  }

  rows
}
