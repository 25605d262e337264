// Lays out a flat drawing as an SVG sheet, with a heading, tags, a key and a scale bar.
//
// All markup here is built as Html, which escapes each value that's put into it.
import markup
import unicode
import vectors { Vec2, Vec3, vec2 }
import extra/space { Bounds }
import ./delimiters

pub type Pen =
  | body
  | seam
  | shield
  | safe
  | early
  | shield_face
  | contact_face(Size)  // Each number looks different.
  | axis
  | travel
  | arrow

data Style { color: Str, width: F64, dashes: Str = "none", fill_opacity: F64 = 0.0 }

// None of these is red. Their sizes have no common factor, so every mix of the two gets used.
const face_colors = [
  "#d39a2c", "#7b3fb0", "#00a3ad", "#6b4a2b", "#d966c9", "#8fa31e", "#2b2f77", "#5f6b66",
]

// Dashes also let a face show through another that's level with it.
const face_dashes = ["26 5", "11 7", "1 6", "20 6 1 6", "4 10"]

fn Pen.style(self) -> Style {
  match self {
    :body => Style { color: "#7d8da1", width: 0.0, fill_opacity: 0.06 }
    :seam => Style { color: "#b4bfcc", width: 1.0 }
    :shield => Style { color: "#1f5fa8", width: 2.5 }
    :safe => Style { color: "#1b7f4b", width: 3.0 }
    :early => Style { color: "#c62828", width: 3.0 }
    :shield_face => Style { color: "#7fa9dc", width: 2.0, fill_opacity: 0.15 }
    :contact_face(number) => Style {
      color: face_colors[number % face_colors.size],
      width: 2.0,
      dashes: face_dashes[number % face_dashes.size],
      fill_opacity: 0.15,
    }
    :axis => Style { color: "#8a94a0", width: 1.0, dashes: "12 3 2 3" }
    :travel => Style { color: "#55606c", width: 1.0, dashes: "2 3" }
    :arrow => Style { color: "#333c46", width: 1.5 }
  }
}

// Points are in millimeters, with y up.
pub data Stroke { points: List<Vec2<F64>>, pen: Pen }
pub data Marker { at: Vec2<F64>, pen: Pen, tag: Text? }

// A row of the key. One with a tag explains a marker, and one without explains a stroke.
pub data KeyRow {
  pen: Pen,
  tag: Text?,
  depth: Text = "",
  margin_or_lag: Text = "",  // whichever the key's kind is
  stage: Text = "",
  name: Text,
}

pub table KeyKind | value_heading: Str | stage_heading: Str {
  margins         | "Margin, mm"       | ""
  lags            | "Lag, mm"          | "Stage"
}

pub data Sheet {
  title: Text,
  notes: List<Text>,
  strokes: List<Stroke>,
  markers: List<Marker>,
  key: List<KeyRow>,
  key_kind: KeyKind = :margins,
  tags_above: F64,  // markers with a greater y are tagged above the drawing, and the rest below
}

// These are in pixels.
const border = 30.0
const row_height = 24.0
const tag_pitch = 26.0
const tag_room = 56.0
const tag_stem = 18.0
const stage_column = 235.0
const least_plot_width = 640.0
const most_plot_height = 520.0

// Where the drawing is on the sheet.
data Plot { left: F64, top: F64, size: Vec2<F64>, center: Vec2<F64>, pixels_per_mm: F64 }

fn Plot.place(self, point: Vec2<F64>) -> Vec2<F64> {
  offset = (point - @center) * @pixels_per_mm
  vec2(@left + @size.x / 2.0 + offset.x, @top + @size.y / 2.0 - offset.y)
}

fn Sheet.plot(self, top: F64) -> Plot {
  points = @strokes.flat_map(stroke => stroke.points) + @markers.map(marker => marker.at)
  bounds = Bounds.from_points(points.map(point => Vec3.of(point, 0.0)))
  extent = bounds.size().xy().max(vec2(0.001, 0.001))  // A drawing may be a single point.
  width = max(least_plot_width, tag_pitch * F64(@markers.count(marker => marker.tag is not none)))
  pixels_per_mm = min(width / extent.x, most_plot_height / extent.y)
  size = vec2(width, extent.y * pixels_per_mm)
  Plot { left: border, top, size, center: bounds.center().xy(), pixels_per_mm }
}

// The more tags there are below the drawing, the further their lines fan out. This extra height
// keeps those lines steep enough to follow.
fn Sheet.fan_room(self) -> F64 {
  1.5 * F64(@markers.count(marker => marker.tag is not none and not marker.at.y > @tags_above))
}

// Names come after the widest stage, in a key that has stages.
fn Sheet.name_column(self) -> F64 {
  var widest = text_width(@key_kind.stage_heading, 13.0)
  for row in @key { widest = max(widest, text_width(row.stage, 13.0)) }

  if widest == 0.0 { stage_column } else { (stage_column + widest + 15.0).ceil() }
}

pub fn Sheet.svg(self) -> Text {
  // Nothing is added after the document's proof ends.
  claim result == @document().xml()

  @document().xml()
}

fn Sheet.document(self) -> Html {
  // How much markup there is depends only on how many things are drawn.
  claim delimiters.count(result)
    == Template.frame.delimiters()
      + @notes.size * Template.note_line.delimiters()
      + @drawing_delimiters()
      + Template.scale_bar.delimiters()
      + key_delimiters(@key)

  heading_bottom = 44.0 + 20.0 * F64(@notes.size)
  plot = @plot(heading_bottom + tag_room)
  scale_y = plot.top + plot.size.y + @fan_room() + tag_room + 16.0
  key_at = vec2(plot.left + plot.size.x + 50.0, plot.top - 16.0)
  name_column = @name_column()

  var right = border + text_width(@title, 18.0)
  for note in @notes { right = max(right, border + text_width(note, 13.0)) }
  for row in @key {
    right = max(right, key_at.x + name_column + text_width(row.name, 13.0))
  }

  width = (right + border).ceil()
  height = (max(scale_y, key_at.y + row_height * F64(@key.size)) + border).ceil()

  var body = note_lines(@notes)
  body.add(@drawing(plot))
  body.add(scale_bar(plot, scale_y))
  body.add(key_table(@key, @key_kind, key_at, name_column))

  """
    <svg xmlns="http://www.w3.org/2000/svg" width="{width}" height="{height}" viewBox="0 0 {width} {height}"
      font-family="sans-serif" font-size="13" fill="#1c232b" stroke-linejoin="round" stroke-linecap="round">
    <rect width="100%" height="100%" fill="white"/>
    <text x="{border}" y="38" font-size="18" font-weight="bold">{@title}</text>
    {body}</svg>

    """
}

fn note_lines(notes: [Text]) -> Html {
  claim delimiters.count(result) == notes.size * Template.note_line.delimiters()

  var html: Html = ""
  for index, note in notes { html.add(note_line(note, 62.0 + 20.0 * F64(index))) }

  html
}

fn note_line(note: Str, y: F64) -> Html {
  claim delimiters.count(result) == Template.note_line.delimiters()

  "<text x='{border}' y='{y}' fill='#55606c'>{note}</text>\n"
}

fn Sheet.drawing(self, plot: Plot) -> Html {
  claim delimiters.count(result) == @drawing_delimiters()

  red_strokes = @strokes.filter(stroke => stroke.pen is :early)
  other_strokes = @strokes.filter(stroke => stroke.pen is not :early)
  red_markers = @markers.filter(marker => marker.pen is :early)
  other_markers = @markers.filter(marker => marker.pen is not :early)
  prove red_strokes.size + other_strokes.size == @strokes.size
  prove red_markers.size + other_markers.size == @markers.size

  above = @markers.filter(marker => marker.at.y > @tags_above)
  below = @markers.filter(marker => not marker.at.y > @tags_above)
  prove tag_delimiters(above) + tag_delimiters(below) == tag_delimiters(@markers)

  var html = lines(plot, other_strokes)
  html.add(tags(plot, above, plot.top - 30.0))
  html.add(tags(plot, below, plot.top + plot.size.y + @fan_room() + 30.0))
  html.add(rings(plot, other_markers))

  // What's red is painted last, so that nothing can hide it.
  html.add(lines(plot, red_strokes))
  html.add(rings(plot, red_markers))
  html
}

fn lines(plot: Plot, strokes: [Stroke]) -> Html {
  claim delimiters.count(result) == strokes.size * Template.line.delimiters()

  var html: Html = ""
  for stroke in strokes {
    html.add(line(stroke.points.map(point => plot.place(point)), stroke.pen))
  }

  html
}

fn rings(plot: Plot, markers: [Marker]) -> Html {
  claim delimiters.count(result) == markers.size * Template.ring.delimiters()

  var html: Html = ""
  for marker in markers { html.add(ring(plot.place(marker.at), marker.pen)) }

  html
}

// The viewer picks the font, so this is a generous guess.
fn text_width(text: Str, font_size: F64) -> F64 {
  0.65 * font_size * F64(unicode.display_width(text))
}

fn pixels(x: F64) -> Text { x.to_fixed(2) }

fn line(points: [Vec2<F64>], pen: Pen) -> Html {
  claim delimiters.count(result) == Template.line.delimiters()

  style = pen.style()
  path = points.map(point => "{pixels(point.x)},{pixels(point.y)}").join(" ")
  """
    <polyline points="{path}" stroke="{style.color}" stroke-width="{style.width}" stroke-dasharray="{style.dashes}" fill="{style.color}" fill-opacity="{style.fill_opacity}"/>

    """
}

fn ring(at: Vec2<F64>, pen: Pen) -> Html {
  claim delimiters.count(result) == Template.ring.delimiters()

  """
    <circle class="touch" cx="{pixels(at.x)}" cy="{pixels(at.y)}" r="5" fill="white" fill-opacity="0.6" stroke="{pen.style().color}" stroke-width="2"/>

    """
}

fn badge(at: Vec2<F64>, tag: Str, pen: Pen) -> Html {
  claim delimiters.count(result) == Template.badge.delimiters()

  """
    <circle cx="{pixels(at.x)}" cy="{pixels(at.y)}" r="10.5" fill="{pen.style().color}"/>
    <text x="{pixels(at.x)}" y="{pixels(at.y + 4.0)}" text-anchor="middle" font-size="11" fill="white">{tag}</text>

    """
}

// Returns the markers' tags in one row, each with a line to its marker.
fn tags(plot: Plot, markers: [Marker], y: F64) -> Html {
  claim delimiters.count(result) == tag_delimiters(markers)

  tagged = markers.filter(marker => marker.tag is not none).sorted_by(marker => marker.at.x)
  points = tagged.map(marker => plot.place(marker.at))
  xs = spread(points.map(point => point.x), plot.left + plot.size.x)
  var html: Html = ""
  for index, marker in tagged {
    invariant delimiters.count(html)
      == index * Template.line.delimiters() + index * Template.badge.delimiters()

    // The line turns before it reaches the row, so it can't run under the tags beside its own.
    at = vec2(xs[index], y)
    elbow = vec2(at.x, if y < plot.top { y + tag_stem } else { y - tag_stem })
    html.add(line([points[index], elbow, at], :seam))
    if marker.tag is some(tag) { html.add(badge(at, tag, marker.pen)) }
  }

  html
}

// Moves sorted positions apart until their tags don't overlap, with none past `right`.
fn spread(take xs: List<F64>, right: F64) -> List<F64> {
  for index in 1..xs.size { xs[index] = max(xs[index], xs[index - 1] + tag_pitch) }
  for index in 0..xs.size {
    xs[index] = min(xs[index], right - tag_pitch * F64(xs.size - 1 - index))
  }

  xs
}

fn scale_bar(plot: Plot, y: F64) -> Html {
  claim delimiters.count(result) == Template.scale_bar.delimiters()

  length = 10.0.pow((200.0 / plot.pixels_per_mm).log10().floor())
  end = plot.left + length * plot.pixels_per_mm
  bar = line(
    [vec2(plot.left, y - 5.0), vec2(plot.left, y), vec2(end, y), vec2(end, y - 5.0)],
    :arrow,
  )
  "{bar}<text x='{pixels(end + 8.0)}' y='{pixels(y + 2.0)}'>{length.round_to(9)} mm</text>\n"
}

fn key_table(rows: [KeyRow], kind: KeyKind, at: Vec2<F64>, name_column: F64) -> Html {
  claim delimiters.count(result) == key_delimiters(rows)

  headings = KeyRow {
    pen: :travel,
    tag: none,
    depth: "Depth, mm",
    margin_or_lag: kind.value_heading,
    stage: kind.stage_heading,
    name: "",
  }

  var html = key_text(at, headings, name_column, "#55606c")
  for index, row in rows {
    start = at + vec2(0.0, row_height * F64(index + 1))
    if row.tag is some(tag) {
      html.add(badge(start, tag, row.pen))
    } else {
      end = start + vec2(name_column - 15.0, 0.0)
      html.add(line([end - vec2(40.0, 0.0), end], row.pen))
    }

    color = if row.pen is :early { row.pen.style().color } else { "#1c232b" }
    html.add(key_text(start, row, name_column, color))
  }

  html
}

fn key_text(at: Vec2<F64>, row: KeyRow, name_column: F64, color: Str) -> Html {
  claim delimiters.count(result) == Template.key_text.delimiters()

  """
    <g transform="translate({pixels(at.x)} {pixels(at.y + 4.0)})" fill="{color}">
    <text x="115" text-anchor="end">{row.depth}</text><text x="{stage_column - 15.0}" text-anchor="end">{row.margin_or_lag}</text>
    <text x="{stage_column}">{row.stage}</text><text x="{name_column}">{row.name}</text></g>

    """
}

// The markup that each template above is meant to have, for the claims. End tags count too.
table Template | tags: Int | attributes: Int {
  frame        | 5         | 16
  note_line    | 2         | 3
  line         | 1         | 6
  ring         | 1         | 8
  badge        | 3         | 9
  scale_bar    | 3         | 8
  key_text     | 10        | 8
}

// Each tag has two angle brackets, and each attribute has two quotes.
spec fn Template.delimiters(self) -> Int { 2 * @tags + 2 * @attributes }

spec fn tag_delimiters(markers: [Marker]) -> Int {
  tagged = markers.count(marker => marker.tag is not none)
  tagged * Template.line.delimiters() + tagged * Template.badge.delimiters()
}

spec fn Sheet.drawing_delimiters(self) -> Int {
  @strokes.size * Template.line.delimiters()
    + @markers.size * Template.ring.delimiters()
    + tag_delimiters(@markers)
}

spec fn key_delimiters(rows: [KeyRow]) -> Int {
  (1 + rows.size) * Template.key_text.delimiters()
    + rows.count(row => row.tag is not none) * Template.badge.delimiters()
    + rows.count(row => row.tag is none) * Template.line.delimiters()
}

// Whether two sheets draw the same number of each thing, whatever their text is.
spec fn have_same_parts(a: Sheet, b: Sheet) -> Bool {
  a.notes.size == b.notes.size
    and a.strokes.size == b.strokes.size
    and a.markers.size == b.markers.size
    and a.markers.count(marker => marker.tag is not none)
      == b.markers.count(marker => marker.tag is not none)
    and a.key.count(row => row.tag is not none) == b.key.count(row => row.tag is not none)
    and a.key.count(row => row.tag is none) == b.key.count(row => row.tag is none)
}

// No name, or any other text, can add a tag or an attribute.
pub proof fn text_adds_no_markup(a: Sheet, b: Sheet) {
  require have_same_parts(a, b)
  claim delimiters.count(a.document()) == delimiters.count(b.document())
}
