// Returns a sheet that has `name` everywhere that text can go.
fn sheet_with(name: Str) -> Sheet {
  Sheet {
    title: name,
    notes: [name],
    strokes: [Stroke { points: [vec2(0.0, 0.0), vec2(8.0, 2.0)], pen: :shield }],
    markers: [Marker { at: vec2(8.0, 2.0), pen: :early, tag: name }],
    key: [KeyRow { pen: :early, tag: name, depth: name, margin_or_lag: name, stage: name, name }],
    tags_above: 0.0,
  }
}

table Piece | text: Str {
  script    | "<script>alert(1)</script>"
  end_tag   | "</text>"
  quotes    | `" onload='x'`
  entity    | "&lt;&bogus;"
  comment   | "<!--"
  cdata     | "]]>"
}

// The proof stops before the last step of `svg`, and says nothing about entities.
test "no text can add a tag, a quote or an entity" (pieces: List<Piece>, rest: Text) {
  svg = sheet_with(pieces.map(piece => piece.text).join("") + rest).svg()
  plain = sheet_with("A").svg()
  for delimiter in ["<", ">", `"`, "'"] { expect svg.count(delimiter) == plain.count(delimiter) }
  expect not svg.contains("&bogus;")

  escapes = ["&amp;", "&lt;", "&gt;", "&quot;", "&#39;", "&#13;"]
  expect svg.count("&") == escapes.sum(escape => svg.count(escape))
}

test "text is escaped, and what XML forbids is replaced" {
  expect sheet_with("a<b>&\u{1}").svg().contains(">a&lt;b&gt;&amp;\u{FFFD}</text>")
}

test "the drawing fills the plot, with y up" {
  plot = sheet_with("A").plot(100.0)
  expect plot.place(vec2(0.0, 0.0)) == vec2(30.0, 260.0)
  expect plot.place(vec2(8.0, 2.0)) == vec2(670.0, 100.0)
}

// Returns the content of each text element, in order.
fn texts_in(svg: Str) -> List<Text> {
  svg.split_text("<text ").list()[1..].map(rest => copy (rest.cut('>').1 else "").cut('<').0)
}

test "the heading, the tags and the key are all written, with each value in its column" {
  (key_kind, headings) = each((KeyKind.margins, "Margin, mm|"), (KeyKind.lags, "Lag, mm|Stage"))
  drawn = Sheet {
    ..sheet_with("title"),
    notes: ["note"],
    markers: [
      Marker { at: vec2(0.0, 0.0), pen: :safe, tag: "low" },
      Marker { at: vec2(8.0, 2.0), pen: :early, tag: "high" },
    ],
    key: [
      KeyRow {
        pen: :early,
        tag: "tag",
        depth: "depth",
        margin_or_lag: "margin",
        stage: "stage",
        name: "name",
      },
    ],
    key_kind,
  }

  expect texts_in(drawn.svg()).join("|")
    == "title|note|high|low|1 mm|Depth, mm|{headings}||tag|depth|margin|stage|name"
}

test "a long stage moves the names along, and widens the sheet" {
  var drawn = sheet_with("A")
  drawn.key[0].stage = ""
  expect drawn.svg().contains(`<text x="235">A</text>`) and drawn.svg().contains(`width="994"`)

  drawn.key[0].stage = "W".repeat(20)
  expect drawn.svg().contains(`<text x="419">A</text>`) and drawn.svg().contains(`width="1178"`)
}

test "nothing is red but what has the early pen" {
  var drawn = sheet_with("A")
  expect drawn.svg().count("#c62828") == 4  // the ring, its tag, and the key's tag and text

  drawn.markers[0].pen = :safe
  drawn.key[0].pen = :safe
  expect drawn.svg().count("#c62828") == 0
}

test "a ring is drawn where its stroke ends, and the scale bar is true" {
  // The drawing is 8 mm wide, so a millimeter is 80 pixels.
  svg = sheet_with("A").svg()
  expect svg.contains(`<polyline points="30.00,280.00 670.00,120.00"`)
  expect svg.contains(`<circle class="touch" cx="670.00" cy="120.00"`)
  expect svg.contains(" 30.00,352.00 110.00,352.00 ") and svg.contains(">1 mm</text>")
}

test "crowded tags move apart, and stay on the plot" {
  expect spread([10.0, 10.0, 100.0, 195.0, 200.0], 200.0) == [10.0, 36.0, 100.0, 174.0, 200.0]
}

// Returns the points of each leader line. Its last is the center of its tag.
fn leaders_in(svg: Str) -> List<List<Vec2<F64>>> {
  svg.lines()
    .filter(row => row.contains(Pen.seam.style().color))
    .map(row => (row.split('"').get(1) else panic("it has points")).words().map(parse_point))
}

fn parse_point(text: Str) -> Vec2<F64> {
  [x, y] = text.split(',').filter_map(number => number.to_float()) else panic("it has two numbers")
  vec2(x, y)
}

fn distance_to_segment(point: Vec2<F64>, from: Vec2<F64>, to: Vec2<F64>) -> F64 {
  along = ((point - from).dot(to - from) / (to - from).length_squared()).clamp(0.0, 1.0)
  (point - from.mix(to, along)).length()
}

test "no leader line runs under another pin's tag, with two rows of twelve" (
  places: [(u8, Bool); 24],
) {
  // Seen along its length, a row is bunched up at one spot. The tags go below, or above.
  scale = each(0.0, 0.004, 0.03)
  var drawn = Sheet { ..sheet_with("A"), markers: [], tags_above: each(9.0, -9.0) }
  for (x, is_upper) in places {
    at = vec2(F64(x) * scale, if is_upper { 2.0 } else { 0.0 })
    drawn.markers.push(Marker { at, pen: :safe, tag: "A" })
  }

  leaders = leaders_in(drawn.svg())
  expect leaders.size == 24
  for own, leader in leaders {
    for other, path in leaders {
      if other == own { continue }
      for index in 1..leader.size {
        // A tag's radius is 10.5.
        expect distance_to_segment(path[path.size - 1], leader[index - 1], leader[index]) > 15.0
      }
    }
  }
}

test "forty faces all look different, and none like the shield's or an early tip" {
  pens = List.filled_by(40, number => Pen.contact_face(number))
  expect Set.of(pens.map(pen => "{pen.style().color} {pen.style().dashes}")).size == 40
  expect Set.of(pens[..8].map(pen => pen.style().color)).size == 8

  other = each(Pen.shield_face, Pen.shield, Pen.safe, Pen.early)
  expect pens.all(pen => pen.style().color != other.style().color)
}
