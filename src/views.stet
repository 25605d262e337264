// Draws the side and end views of a plug at one tilt.
import vectors { Vec2, Vec3, vec2, vec3 }
import extra/space { Bounds, Mat4 }
import ./check { Check }
import ./design { Design, Face }
import ./lag { Lag }
import ./report
import ./scene { Scene }
import ./sheet { KeyKind, KeyRow, Marker, Pen, Sheet, Stroke }
import ./touch { Reading }

const shield_tag = "S"

// What a side view and its end view show.
pub data Subject {
  verdict: Text,
  reading: Reading,     // of every contact, whether or not it's a signal tip
  finding: Text,        // why this tilt is the one that's shown
  parts: List<KeyRow>,  // the shield's row, and then each contact's
  key_kind: KeyKind,
}

// Returns the signal tips' margins at their worst tilt.
pub fn margins(checked: Check) -> Subject {
  claim result.verdict == report.verdict(checked)
  claim identical(result.reading, touch.measure(checked.plug, checked.margins.worst().tilt))
  claim result.parts == margin_rows(checked.plug, result.reading)

  worst = checked.worst
  reading = touch.measure(checked.plug, worst.tilt)
  Subject {
    verdict: report.verdict(checked),
    reading,
    finding: "the margin is {worst.margin().text()} mm",
    parts: margin_rows(checked.plug, reading),
    key_kind: :margins,
  }
}

// Returns every contact's lag at the tightest one's worst tilt, or none if there's no order.
pub fn lags(checked: Check) -> Subject? {
  claim (result is none) == (checked.lags is none)
  claim if result is some(subject) and checked.lags is some(swept) {
    tilt = swept.tightest().tilt
    subject.verdict == report.verdict(checked)
      and identical(subject.reading, touch.measure(checked.plug, tilt))
      and subject.parts == lag_rows(checked.plug, subject.reading, lag.measure(swept.waits, tilt))
  }

  plug = checked.plug
  swept = try checked.lags
  tightest = swept.tightest()
  reading = touch.measure(plug, tightest.tilt)
  name = plug.contacts[tightest.contact].name
  Subject {
    verdict: report.verdict(checked),
    reading,
    finding: "{name} has a lag of {tightest.length.text()} mm and needs {tightest.gap.text()} mm",
    parts: lag_rows(plug, reading, lag.measure(swept.waits, tightest.tilt)),
    key_kind: :lags,
  }
}

fn Subject.pen_of(self, contact: Int) -> Pen { @parts[1 + contact].pen }

fn Subject.caption(self) -> Text { "{report.tilt_text(@reading.tilt)}, where {@finding}." }

// Looks along the axis of the tilt, so the lean is seen at its true angle. The plug goes down.
pub fn side(plug: Design, subject: Subject) -> Sheet {
  reading = subject.reading
  posed = scene.of(plug, reading)
  toward = space.direction_from_degrees(reading.tilt.toward)
  camera = look(vec3(toward.y, -toward.x, 0.0), up: vec3(0.0, 0.0, -1.0))

  var strokes = face_strokes(plug, posed, toward, camera)
  (back, nose) = posed.plug_axis
  guide_axis = [vec3(0.0, 0.0, back.z), vec3(0.0, 0.0, nose.z + (nose.z - back.z) / 3.0)]
  strokes.push(stroke(camera, guide_axis, :axis))
  strokes.append(plug_strokes(plug, subject, posed, camera))

  var key = copy subject.parts
  for position, face in faces_of(plug) {
    key.push(KeyRow { pen: face_pen(position), tag: none, name: face.name })
  }

  key.push(KeyRow { pen: :axis, tag: none, name: "guide's axis" })

  Sheet {
    title: title(plug, subject),
    notes: [
      "Side view at {subject.caption()}",
      "The plug moves down, and is stopped at its first touch. Rings mark where each part meets its face.",
    ],
    strokes,
    markers: markers(subject, posed, camera),
    key,
    key_kind: subject.key_kind,
    tags_above: F64.infinity(),
  }
}

// Looks out of the socket at the plug's nose, with x to the right and y up.
pub fn end(plug: Design, subject: Subject) -> Sheet {
  reading = subject.reading
  posed = scene.of(plug, reading)
  camera = look(vec3(0.0, 0.0, -1.0), up: vec3(0.0, 1.0, 0.0))
  bounds = Bounds.from_points((posed.corners + posed.contacts).map(pin => pin.tip))

  var strokes = plug_strokes(plug, subject, posed, camera)
  var key = copy subject.parts
  if reading.tilt.lean > 0.0 {
    length = max(bounds.size().xy().max_abs_component(), 1.0) / 10.0
    toward = space.direction_from_degrees(reading.tilt.toward)
    strokes.push(arrow(bounds.center().xy(), toward * length))
    key.push(KeyRow { pen: :arrow, tag: none, name: "where the nose leans" })
  }

  Sheet {
    title: title(plug, subject),
    notes: [
      "End view at {subject.caption()}",
      "Seen from the socket, with x to the right and y up. Rings mark where each part meets its face.",
    ],
    strokes,
    markers: markers(subject, posed, camera),
    key,
    key_kind: subject.key_kind,
    tags_above: bounds.center().y,
  }
}

fn title(plug: Design, subject: Subject) -> Text { "{plug.name}: {subject.verdict}" }

fn look(forward: Vec3<F64>, up: Vec3<F64>) -> Mat4<F64> {
  Mat4.look_at(Vec3.zero(), forward, up) else panic("a view's directions are at right angles")
}

fn project(camera: Mat4<F64>, point: Vec3<F64>) -> Vec2<F64> { camera.transform_point(point).xy() }

fn stroke(camera: Mat4<F64>, points: [Vec3<F64>], pen: Pen) -> Stroke {
  Stroke { points: points.map(point => project(camera, point)), pen }
}

fn arrow(from: Vec2<F64>, offset: Vec2<F64>) -> Stroke {
  head = from + offset
  barb = offset.perpendicular() * 0.12
  Stroke {
    points: [from, head, head - offset * 0.25 + barb, head, head - offset * 0.25 - barb],
    pen: :arrow,
  }
}

// The shield is drawn as a see-through sleeve, and each contact as a pin inside it.
fn plug_strokes(plug: Design, subject: Subject, posed: Scene, camera: Mat4<F64>) -> List<Stroke> {
  var path = copy posed.corners
  if not plug.shield.is_open { path.push(posed.corners[0]) }

  var strokes = List<Stroke>()
  for index in 1..path.size {
    a = path[index - 1]
    b = path[index]
    strokes.push(stroke(camera, [a.root, a.tip, b.tip, b.root], :body))
  }

  for corner in posed.corners {
    strokes.push(stroke(camera, [corner.root, corner.tip], :seam))
  }

  strokes.push(stroke(camera, path.map(corner => corner.root), :seam))
  strokes.push(stroke(camera, path.map(corner => corner.tip), :shield))

  for index, pin in posed.contacts {
    strokes.push(stroke(camera, [pin.tip, pin.landing], :travel))
    strokes.push(stroke(camera, [pin.root, pin.tip], subject.pen_of(index)))
  }

  strokes
}

// Returns the faces that some part mates with. The shield's is first.
fn faces_of(plug: Design) -> List<Face> {
  var faces: List<Face> = [plug.shield.face]
  for contact in plug.contacts { faces.push_unique(contact.face) }
  faces
}

// A face is a whole plane, so this draws the patch of it that lies under its parts.
fn face_strokes(plug: Design, posed: Scene, toward: Vec2<F64>, camera: Mat4<F64>) -> List<Stroke> {
  padding = (posed.plug_axis.1 - posed.plug_axis.0).length() / 6.0
  turned_back = vec2(toward.x, -toward.y)
  var strokes = List<Stroke>()
  for position, face in faces_of(plug) {
    var pins = if face == plug.shield.face { copy posed.corners } else { [] }
    for index, contact in plug.contacts {
      if contact.face == face { pins.push(posed.contacts[index]) }
    }

    // The patch is square to the view, so a face that doesn't slope away from it shows as a line.
    in_view = pins.map(pin => Vec3.of(pin.landing.xy().rotate(turned_back), 0.0))
    Bounds { low, high } = Bounds.from_points(in_view).expand(padding)
    outline = [low.xy(), vec2(high.x, low.y), high.xy(), vec2(low.x, high.y), low.xy()]
    patch = outline.map(corner => point_on(face, corner.rotate(toward)))
    strokes.push(flattened(stroke(camera, patch, face_pen(position))))
  }

  strokes
}

// Returns a patch that's seen edge on as one line. Its near and far sides would otherwise fill the
// gaps between each other's dashes.
fn flattened(take patch: Stroke) -> Stroke {
  [a, b, c, d, _] = copy patch.points else panic("a patch is a closed outline with four corners")
  if (d - a).length() < (b - a).length() / 300.0 { patch.points = [a.mix(d, 0.5), b.mix(c, 0.5)] }
  patch
}

fn point_on(face: Face, at: Vec2<F64>) -> Vec3<F64> {
  Vec3.of(at, face.z + face.slope_x * at.x + face.slope_y * at.y)
}

// The position is among those that `faces_of` returns.
fn face_pen(position: Size) -> Pen {
  if position == 0 { :shield_face } else { :contact_face(position - 1) }
}

fn contact_tag(contact: Int) -> Text { "{contact + 1}" }

fn markers(subject: Subject, posed: Scene, camera: Mat4<F64>) -> List<Marker> {
  // Every touch point is marked, and a contact's marker has the same tag and pen as its key row.
  claim result.size == posed.shield_touches.size + posed.contacts.size
  claim every index in 0..posed.contacts.size {
    marker = result[posed.shield_touches.size + index]
    marker.tag == contact_tag(index) and marker.pen == subject.pen_of(index)
  }

  var marked = List<Marker>()
  for index, point in posed.shield_touches {
    // A round shield can land on hundreds of corners at once, so only the first is tagged.
    tag: Text? = if index == 0 { shield_tag } else { none }
    marked.push(Marker { at: project(camera, point), pen: :shield, tag })
  }

  for index, pin in posed.contacts {
    marked.push(Marker {
      at: project(camera, pin.landing),
      pen: subject.pen_of(index),
      tag: contact_tag(index),
    })
  }

  marked
}

fn shield_row(plug: Design, reading: Reading) -> KeyRow {
  KeyRow { pen: :shield, tag: shield_tag, depth: reading.shield.text(), name: plug.shield.name }
}

fn margin_rows(plug: Design, reading: Reading) -> List<KeyRow> {
  // The key gives each part its own depth.
  claim result.size == 1 + plug.contacts.size
  claim result[0].name == plug.shield.name and result[0].depth == reading.shield.text()
  claim every index, contact in plug.contacts {
    row = result[1 + index]
    row.name == contact.name
      and row.depth == reading.tips[index].text()
      and row.margin_or_lag
        == (if design.is_signal_tip(plug, contact) { reading.margin_of(index).text() } else { "" })
      and row.tag == contact_tag(index)
  }

  // A contact is red exactly when it's a signal tip that touches before the shield.
  claim every index, contact in plug.contacts {
    is_red = design.is_signal_tip(plug, contact) and reading.tips[index] < reading.shield
    result[1 + index].pen == if is_red { Pen.early } else { Pen.safe }
  }

  var rows: List<KeyRow> = [shield_row(plug, reading)]
  for index, contact in plug.contacts {
    is_signal = plug.is_signal(contact)
    margin = reading.margin_of(index)
    rows.push(KeyRow {
      pen: if is_signal and margin < 0 { :early } else { :safe },
      tag: contact_tag(index),
      depth: reading.tips[index].text(),
      margin_or_lag: if is_signal { margin.text() } else { "" },
      name: contact.name,
    })
  }

  rows
}

fn lag_rows(plug: Design, reading: Reading, measured: [Lag]) -> List<KeyRow> {
  proved require every later, found in measured {
    every other in measured[..later] { other.contact != found.contact }
  }

  // The key gives each part its own depth, and each contact its own stage.
  claim result.size == 1 + plug.contacts.size
  claim result[0].name == plug.shield.name and result[0].depth == reading.shield.text()
  claim every index, contact in plug.contacts {
    row = result[1 + index]
    row.name == contact.name
      and row.depth == reading.tips[index].text()
      and row.stage == plug.order[contact.stage].name
      and row.tag == contact_tag(index)
  }

  // It has its own lag, and is red exactly when that's less than its gap.
  claim every index in 0..plug.contacts.size {
    every found in measured {
      if found.contact == index { result[1 + index].margin_or_lag == found.length.text() }
    }
  }

  claim every index in 0..plug.contacts.size {
    is_red = any found in measured { found.contact == index and found.length < found.gap }
    result[1 + index].pen == if is_red { Pen.early } else { Pen.safe }
  }

  var rows: List<KeyRow> = [shield_row(plug, reading)]
  for index, contact in plug.contacts {
    own = measured.first_where(found => found.contact == index)  // none if it waits for nothing
    rows.push(KeyRow {
      pen: if own is some(found) and found.is_early() { :early } else { :safe },
      tag: contact_tag(index),
      depth: reading.tips[index].text(),
      margin_or_lag: own?.length.text() else "",
      stage: plug.order[contact.stage].name,
      name: contact.name,
    })
  }

  rows
}
