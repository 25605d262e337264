// A connector's geometry, and the JSON file that describes it. Lengths are in millimeters.
//
// Faces are in the socket's frame, where z runs along the guide's axis and into the socket. Tips
// and the shield's edge are in the plug's frame, which is the same when the plug is straight and at
// depth 0.
import json { Json }
import unicode
import vectors { Vec3, vec3 }
import ./cone { HalfAngle }

// These two ranges are far beyond any connector's, and keep every depth countable in nanometers.
pub type Length = F64 where -1e6 <= it <= 1e6, "must be from -1000000 to 1000000 mm"
pub type Slope = F64 where -1e3 <= it <= 1e3, "must be from -1000 to 1000"

pub type Name = Text where not unicode.trim(it).is_empty(), "can't be blank"

// A plane that crosses the guide's axis at `z`, and recedes by its slopes along x and y.
pub data Face is Json { name: Name, z: Length, slope_x: Slope = 0.0, slope_y: Slope = 0.0 }

pub data Contact { name: Name, face: Face, tip: Vec3<F64> }

// The leading edge runs straight from corner to corner, and back to the first unless it's open.
pub data Shield { name: Name, face: Face, corners: List<Vec3<F64>>, is_open: Bool }
  where corners.size > 0

pub data Design { name: Name, half_angle: HalfAngle, shield: Shield, contacts: List<Contact> }
  where contacts.size > 0

type Point = [Length; 3]
type Edge = List<Point> where it.size > 0, "needs at least one point"
type ContactEntries = List<ContactEntry> where it.size > 0, "needs at least one contact"

data ContactEntry { name: Name, face: Name, tip: Point }
data ShieldEntry { name: Name = "Shield", face: Name, edge: Edge, open: Bool = false }

data DesignFile is Json {
  name: Name = "Plug",
  half_angle: HalfAngle,
  faces: List<Face>,
  shield: ShieldEntry,
  contacts: ContactEntries,
}

pub data Invalid { message: Text }

pub fn parse(source: [u8]) -> Design {
  // A misspelled slope mustn't be taken for a flat face, so unknown fields are refused.
  file = json.decode_strict<DesignFile>(source) catch e { fail Invalid { message: "{e}" } }
  refuse_repeats("faces", file.faces.map(face => face.name))
  refuse_repeats("parts", [file.shield.name] + file.contacts.map(contact => contact.name))

  shield = Shield {
    name: file.shield.name,
    face: file.face_for(file.shield.name, file.shield.face),
    corners: file.shield.edge.map(to_vector),
    is_open: file.shield.open,
  }

  contacts = file.contacts.map(entry => Contact {
    name: entry.name,
    face: file.face_for(entry.name, entry.face),
    tip: to_vector(entry.tip),
  })

  Design { name: file.name, half_angle: file.half_angle, shield, contacts }
}

fn refuse_repeats(kind: Str, names: [Name]) {
  var seen = Set<Text>()
  for name in names {
    if seen.has(name) {
      fail Invalid { message: "two {kind} are named {json.quote(name)}" }
    }

    seen.add(name)
  }
}

fn DesignFile.face_for(self, part_name: Str, face_name: Str) -> Face {
  @faces.first_where(face => face.name == face_name) else fail Invalid {
    message: "{json.quote(part_name)} mates with {json.quote(face_name)}, which isn't a face",
  }
}

fn to_vector(point: Point) -> Vec3<F64> { vec3<F64>(point[0], point[1], point[2]) }
