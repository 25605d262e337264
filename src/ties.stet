// The rule for near ties, which margins and lags share.
//
// Depths are rounded to the nanometer, and the rounded numbers are the ones that are printed and
// judged. But whether a contact is early or tied is decided before rounding, to the picometer.
// Rounding can contradict that in two ways, and `settled` mends each by a nanometer:
//
// - It can part a tie that's halfway between two nanometers, by rounding its depths opposite ways.
// - It can hide a contact that's early by less than a nanometer, by making it look tied.
import ./design { Millimeters }

pub const nanometer: Millimeters = 0.000001

// In millimeters. Unrounded depths that are closer than this differ only by the noise of floats.
pub const picometer = 1e-9

// A depth with no rounding, and how far off the floats that it was worked out in may have left it.
pub data Arrival { depth: F64, error: F64 }

pub type Timing = early | tied | late

// Returns how a tip does, before any rounding, if it has to touch `gap` after `lead`.
pub fn timing(tip: Arrival, lead: Arrival, gap: F64 = 0.0) -> Timing {
  excess = tip.depth - lead.depth - gap

  // Floats can't resolve a picometer in a huge plug, and that mustn't fail a tie.
  allowed = max(picometer, tip.error + lead.error)
  if excess < -allowed { :early } else if excess <= allowed { :tied } else { :late }
}

// Whether two rounded lengths are so close that only rounding may have parted them, or joined them.
pub fn are_close(a: Millimeters, b: Millimeters) -> Bool { (a - b).abs() <= nanometer }

// Returns a rounded length, moved by a nanometer if it contradicts its timing. `due` is the length
// that would tie: the shield's depth for a tip's depth, or the gap for a lag. It only moves a
// length that's close to `due`, so callers needn't work out a timing for any other.
pub fn settled(rounded: Millimeters, due: Millimeters, timing: Timing) -> Millimeters {
  match timing {
    :tied if are_close(rounded, due) => due
    :early if rounded == due => due - nanometer
    else => rounded
  }
}

// Whether two unrounded depths are level, for choosing which of two things to name. No verdict
// depends on that, so it's looser than `timing`: depths that would be printed alike are level too.
pub fn are_level(a: F64, b: F64) -> Bool {
  design.to_nanometer(a) == design.to_nanometer(b) or (a - b).abs() < picometer
}
