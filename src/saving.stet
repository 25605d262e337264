// Saves a run's views in their folder, so that it holds no other run's and the design is unharmed.
import io
import ./check { Check }
import ./design { Design }
import ./views { Subject }

pub data WouldReplaceDesign {}

// The files for the two views of one subject.
data Pair { side: Path, end: Path }

fn margin_files(folder: Path) -> Pair {
  Pair { side: "{folder}/side.svg", end: "{folder}/end.svg" }
}

fn order_files(folder: Path) -> Pair {
  Pair { side: "{folder}/order-side.svg", end: "{folder}/order-end.svg" }
}

pub fn save_views(checked: Check, folder: Path, design_file: Path) {
  // The design is never replaced or removed.
  claim before io.save(path, _) { io.is_same_file(path, design_file) returned false }
  claim before io.remove(path, _) { is_removable(path, design_file) returned true }
  claim if checked.lags is not none { io.remove never called }
  claim if fails WouldReplaceDesign(_) { io.remove never called }

  // The margins get both views, and so do the lags if there's an order.
  claim before save_pair(plug, subject, _) {
    identical(plug, checked.plug)
      and (identical(subject, views.margins(checked))
        or (views.lags(checked) is some(other) and identical(subject, other)))
  }

  claim if succeeds { save_pair(subject: views.margins(checked)) returned _ }
  claim if succeeds and views.lags(checked) is some(shown) { save_pair(subject: shown) returned _ }
  claim if succeeds {
    io.save.calls.size == if checked.lags is none { 2 } else { 4 }
  }

  margins = views.margins(checked)
  lags = views.lags(checked)
  _turn = take_turn(folder)

  // Every refusal comes before the first change.
  refuse_design(margin_files(folder), design_file)
  if lags is none {
    remove_old(order_files(folder), design_file)
  } else {
    refuse_design(order_files(folder), design_file)
  }

  save_pair(checked.plug, margins, margin_files(folder))
  if lags is some(subject) { save_pair(checked.plug, subject, order_files(folder)) }
}

// Makes the folder and locks it, so that two runs' views can't mix. Returns none on a disk that has
// no locks, which still gets its views.
fn take_turn(folder: Path) -> io.Lock? {
  io.make_folders(folder)
  io.lock(folder) catch io.Error { reason: :unsupported, .. } { none }
}

// A save follows a link. So one that loops or leaves the folder can't be saved to, and unlike
// `is_removable`, this lets that failure end the run.
fn refuse_design(files: Pair, design_file: Path) {
  if io.is_same_file(files.side, design_file) or io.is_same_file(files.end, design_file) {
    fail WouldReplaceDesign {}
  }
}

fn remove_old(files: Pair, design_file: Path) {
  if is_removable(files.side, design_file) { io.remove(files.side) }
  if is_removable(files.end, design_file) { io.remove(files.end) }
}

// Whether an old view isn't the design. A removal takes just the link, so one that loops or leaves
// the folder can go. It can't be followed, so the design wasn't read through it.
pub fn is_removable(view: Path, design_file: Path) -> Bool {
  claim if succeeds and result {
    io.is_same_file(view, design_file) returned false or io.is_same_file(view, design_file) failed _
  }

  is_design = io.is_same_file(view, design_file) catch io.Error { reason: :denied | :invalid, .. } {
    false
  }

  not is_design
}

fn save_pair(plug: Design, subject: Subject, files: Pair) {
  // Both views are drawn of the one subject, and saved.
  claim before views.side(_, shown) { identical(shown, subject) }
  claim before views.end(_, shown) { identical(shown, subject) }
  claim if succeeds {
    views.side called and views.end called and io.save.calls.size == 2
  }

  io.save(files.side, views.side(plug, subject).svg())
  io.save(files.end, views.end(plug, subject).svg())
}
