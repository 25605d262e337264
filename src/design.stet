// A connector's geometry and mating order, and the JSON file that describes them. Lengths are in
// millimeters.
//
// Faces are in the socket's frame, where z runs along the guide's axis and into the socket. Tips
// and the shield's edge are in the plug's frame, which is the same when the plug is straight and at
// depth 0.
import json { Json }
import unicode
import vectors { Vec3, vec3 }
import ./cone { HalfAngle }

// These two ranges are far beyond any connector's, and keep every depth countable in nanometers.
pub type Length = F64 where -1e6 <= it <= 1e6, "must be from -1000000 to 1000000 mm"
pub type Slope = F64 where -1e3 <= it <= 1e3, "must be from -1000 to 1000"

// Depths are rounded to the nanometer before they're compared, so the numbers that are printed are
// the ones that were judged.
pub type Millimeters = Decimal(6)

// Rounds a depth or a gap. Don't call `from_float` anywhere else: it's inlined while this is its
// only caller, and that saves a fifth of a large sweep's time.
pub fn to_nanometer(length: F64) -> Millimeters {
  Millimeters.from_float(length, :half_even)
    else panic("a design's ranges keep its depths in range")
}

pub type Gap = Millimeters where 0 <= it <= 1_000_000

pub type Name = Text where not unicode.trim(it).is_empty(), "can't be blank"

// A plane that crosses the guide's axis at `z`, and recedes by its slopes along x and y.
pub data Face is Json { name: Name, z: Length, slope_x: Slope = 0.0, slope_y: Slope = 0.0 }

pub data Contact {
  name: Name,
  face: Face,
  tip: Vec3<F64>,
  stage: Size = 0,  // its stage's position in the mating order, if there is one
}

// A stage is made when all of its contacts have touched, or when any has.
pub type Needs = all | any

pub data Stage {
  name: Name,
  needs: Needs = :all,
  gap: Gap = 0,            // the least lag that its contacts need
  is_signal: Bool = true,  // whether they wait for the shield
}

// The leading edge runs straight from corner to corner, and back to the first unless it's open.
pub data Shield { name: Name, face: Face, corners: List<Vec3<F64>>, is_open: Bool }
  where corners.size > 0

pub data Design {
  name: Name,
  half_angle: HalfAngle,
  shield: Shield,
  contacts: List<Contact>,
  order: List<Stage> = [],  // the mating order, earliest first, and empty if there is none
} where contacts.size > 0

// Every contact is a signal tip, unless its stage says otherwise.
pub spec fn is_signal_tip(plug: Design, contact: Contact) -> Bool {
  plug.order.get(contact.stage)?.is_signal else true
}

// Whether a contact has to touch after the shield.
pub fn Design.is_signal(self, contact: Contact) -> Bool {
  claim result == is_signal_tip(self, contact)

  @order.is_empty() or @order[contact.stage].is_signal
}

// Returns the design with just its signal tips. They're the only contacts that have margins.
pub fn Design.signals(self) -> Design {
  claim identical(result.half_angle, @half_angle) and identical(result.shield, @shield)
  claim identical(result.contacts, @contacts.filter(contact => @is_signal(contact)))

  Design { ..self, contacts: @contacts.filter(contact => @is_signal(contact)), order: [] }
}

// Whether any part mates with a face that slopes.
pub fn Design.has_sloped_face(self) -> Bool {
  @shield.face.slopes() or @contacts.any(contact => contact.face.slopes())
}

fn Face.slopes(self) -> Bool { @slope_x != 0.0 or @slope_y != 0.0 }

type Point = [Length; 3]
type Edge = List<Point> where it.size > 0, "needs at least one point"
type ContactEntries = List<ContactEntry> where it.size > 0, "needs at least one contact"
type StageEntries = List<StageEntry> where it.size > 0, "needs at least one stage"
type GapEntry = F64 where 0.0 <= it <= 1e6, "must be from 0 to 1000000 mm"

data StageEntry { name: Name, needs: Needs = :all, gap: GapEntry = 0.0, signal: Bool = true }
data ContactEntry { name: Name, face: Name, tip: Point, stage: Text? }
data ShieldEntry { name: Name = "Shield", face: Name, edge: Edge, open: Bool = false }

data DesignFile {
  name: Name = "Plug",
  half_angle: HalfAngle,
  faces: List<Face>,
  shield: ShieldEntry,
  order: StageEntries?,
  contacts: ContactEntries,
}

ContactEntry is Json { null_is_none = false }
DesignFile is Json { null_is_none = false }

pub data Invalid { message: Text }

pub fn parse(source: [u8]) -> Design {
  // A misspelled slope mustn't be taken for a flat face, so unknown fields are refused.
  file = json.decode_strict<DesignFile>(source) catch e { fail Invalid { message: "{e}" } }
  refuse_repeats("faces", file.faces.map(face => face.name))
  refuse_repeats("parts", [file.shield.name] + file.contacts.map(contact => contact.name))

  shield = Shield {
    name: file.shield.name,
    face: file.face_for(file.shield.name, file.shield.face),
    corners: file.shield.edge.map(to_vector),
    is_open: file.shield.open,
  }

  order = if file.order is some(entries) { entries.map(to_stage) } else { [] }
  refuse_repeats("stages", order.map(stage => stage.name))

  contacts = file.contacts.map(entry => Contact {
    name: entry.name,
    face: file.face_for(entry.name, entry.face),
    tip: to_vector(entry.tip),
    stage: stage_for(entry, order),
  })

  refuse_unsound_order(order, contacts)
  Design { name: file.name, half_angle: file.half_angle, shield, contacts, order }
}

fn to_stage(entry: StageEntry) -> Stage {
  gap = to_nanometer(entry.gap)
  Stage { name: entry.name, needs: entry.needs, gap, is_signal: entry.signal }
}

fn stage_for(contact: ContactEntry, order: [Stage]) -> Size {
  name = json.quote(contact.name)
  some(wanted) = contact.stage else {
    if order.is_empty() { return 0 }
    fail Invalid { message: "{name} has no stage, but the design has an order" }
  }

  if order.is_empty() {
    fail Invalid { message: "{name} has a stage, but the design has no order" }
  }

  order.find_where(stage => stage.name == wanted) else fail Invalid {
    message: "{name} is in stage {json.quote(wanted)}, which isn't in the order",
  }
}

fn refuse_unsound_order(order: [Stage], contacts: [Contact]) {
  first = order.first() else return
  for position, stage in order {
    if not contacts.any(contact => contact.stage == position) {
      fail Invalid { message: "stage {json.quote(stage.name)} has no contacts" }
    }
  }

  if first.gap > 0 and not first.is_signal {
    fail Invalid { message: "stage {json.quote(first.name)} has a gap, but nothing to wait for" }
  }

  if not order.any(stage => stage.is_signal) {
    fail Invalid { message: `there's no signal tip, since every stage has "signal": false` }
  }
}

fn refuse_repeats(kind: Str, names: [Name]) {
  var seen = Set<Text>()
  for name in names {
    if seen.has(name) {
      fail Invalid { message: "two {kind} are named {json.quote(name)}" }
    }

    seen.add(name)
  }
}

fn DesignFile.face_for(self, part_name: Str, face_name: Str) -> Face {
  @faces.first_where(face => face.name == face_name) else fail Invalid {
    message: "{json.quote(part_name)} mates with {json.quote(face_name)}, which isn't a face",
  }
}

fn to_vector(point: Point) -> Vec3<F64> { vec3<F64>(point[0], point[1], point[2]) }
