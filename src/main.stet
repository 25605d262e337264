// tiltcheck DESIGN [--out DIR]
//
// Checks that a plug's shield touches before its signal contacts, and that its stages mate in
// order, at every tilt that its guide allows.
import cli
import io
import system
import ./check { Check }
import ./cone { Grid, HalfAngle, Rings, Spacing, Steps }
import ./design { Design }
import ./report
import ./sheet
import ./views { Subject }

// Finds the worst tilt at which a plug's signal tip touches before its shield, or out of order.
data Options {
  design: cli.File,   // the plug and its socket, in JSON
  out: cli.File?,     // the folder for the SVG views ("views" by default)
  rings: Rings?,      // rings of tilts, from straight in out to the cone's edge (12 by default)
  spacing: Spacing?,  // the lean from ring to ring, in place of --rings; the last is at the edge
  steps: Steps = 72,  // tilts around each ring
  samples: Bool,      // also list every sampled tilt
} where rings is none or spacing is none, "--spacing can't be used with --rings"

Options is cli.Cli {
  design as "DESIGN", out as "--out DIR", spacing as "--spacing DEGREES"
}

const default_rings = 12

// The ways that a run can end without a verdict. Each holds the message for the user.
type Failure = bad_input(Text) | write_failed(Text)

// A sheet is saved just as it was laid out, and there's no other way to write a file.
claim before io.save(_, contents) { last sheet.Sheet.svg returned svg and contents == svg.bytes }
claim never uses files except [files.read, io.make_folders, io.lock, io.save, io.remove]

fn save_views(checked: Check, folder: Path, design_file: Path) {
  // The design is never replaced or removed.
  claim before io.save(path, _) { io.is_same_file(path, design_file) returned false }
  claim before io.remove(path, _) { is_design(path, design_file) returned false }
  claim if checked.lags is not none { io.remove never called }

  // The margins get both views, and so do the lags if there's an order.
  claim before save_pair(plug, subject, _, _) {
    identical(plug, checked.plug)
      and (identical(subject, views.margins(checked))
        or (views.lags(checked) is some(other) and identical(subject, other)))
  }

  claim if succeeds { save_pair(subject: views.margins(checked)) returned _ }
  claim if succeeds and views.lags(checked) is some(shown) { save_pair(subject: shown) returned _ }
  claim if succeeds {
    io.save.calls.size == if checked.lags is none { 2 } else { 4 }
  }

  side: Path = "{folder}/side.svg"
  end: Path = "{folder}/end.svg"
  order_side: Path = "{folder}/order-side.svg"
  order_end: Path = "{folder}/order-end.svg"
  margins = views.margins(checked)
  lags = views.lags(checked)

  io.make_folders(folder)

  // Runs take turns, so that their views can't mix. A disk that has no locks still gets its views.
  _turn: io.Lock? = io.lock(folder) catch io.Error { reason: :unsupported, .. } { none }

  spare_design(side, end, design_file)
  if lags is none {
    if not is_design(order_side, design_file) { io.remove(order_side) }
    if not is_design(order_end, design_file) { io.remove(order_end) }
  } else {
    spare_design(order_side, order_end, design_file)
  }

  save_pair(checked.plug, margins, side, end)
  if lags is some(subject) { save_pair(checked.plug, subject, order_side, order_end) }
}

fn spare_design(side: Path, end: Path, design_file: Path) {
  if io.is_same_file(side, design_file) or io.is_same_file(end, design_file) {
    fail Failure.bad_input("a view would overwrite the design, so choose another --out")
  }
}

// A link that loops or leaves the folder can't be followed, so the design wasn't read through it.
fn is_design(view: Path, design_file: Path) -> Bool {
  claim if succeeds and not result {
    io.is_same_file(view, design_file) returned false or io.is_same_file(view, design_file) failed _
  }

  io.is_same_file(view, design_file) catch io.Error { reason: :denied | :invalid, .. } { false }
}

fn save_pair(plug: Design, subject: Subject, side: Path, end: Path) {
  // Both views are drawn of the one subject, and saved.
  claim before views.side(_, shown) { identical(shown, subject) }
  claim before views.end(_, shown) { identical(shown, subject) }
  claim if succeeds {
    views.side called and views.end called and io.save.calls.size == 2
  }

  io.save(side, views.side(plug, subject).svg())
  io.save(end, views.end(plug, subject).svg())
}

const link_advice = "If it's behind a link that leaves the views' folder, name the design's real file or choose another --out"

fn read_design(file: Path) -> List<u8> {
  io.read(file) catch e {
    // The limits refuse such a link. Unlike a file's mode, they also deny a look at the file.
    if e.reason is :denied and is_out_of_reach(file) {
      fail Failure.bad_input("{e}. {link_advice}")
    }

    fail Failure.bad_input("{e}")
  }
}

fn is_out_of_reach(file: Path) -> Bool {
  _ = io.stat(file) catch e { return e.reason is :denied }
  false
}

fn grid_for(options: Options, half_angle: HalfAngle) -> Grid {
  spacing = options.spacing
    else return Grid { half_angle, rings: options.rings else default_rings, steps: options.steps }

  Grid.spaced(half_angle, spacing, options.steps) else fail Failure.bad_input(
    "--spacing would give more than {cone.max_rings} rings in this cone"
  )
}

// Returns whether the design passes.
fn run(options: Options) -> Bool {
  // The verdict, the views and the report all come from one check of the design that was read.
  claim check.run.calls.size <= 1
  claim before check.run(plug, grid) {
    identical(grid.half_angle, plug.half_angle)
      and identical(grid.spacing, options.spacing)
      and (grid.spacing is not none or grid.rings == (options.rings else 12))
      and (grid.spacing is not some(degrees)
        or cone.ring_count(plug.half_angle, degrees) == grid.rings)
      and grid.steps == options.steps
      and last design.parse returned parsed
      and identical(plug, parsed)
  }

  claim before save_views(drawn, _, _) {
    last check.run returned checked and identical(drawn, checked)
  }

  claim if succeeds {
    last check.run returned checked and result == checked.passes()
  }

  // The file that every save and removal is checked against is the one that the user named.
  claim before io.save(path, _) { io.is_same_file(path, options.design.path()) returned false }
  claim before io.remove(path, _) { is_design(path, options.design.path()) returned false }

  // A run that's refused removes nothing.
  claim if fails Failure.bad_input(_) { io.remove never called }

  source = read_design(options.design.path())
  plug = design.parse(source) catch e {
    fail Failure.bad_input("{options.design.text()}: {e.message}")
  }

  checked = check.run(plug, grid_for(options, plug.half_angle))
  folder: Path = if options.out is some(out) { out.path() } else { "views" }
  save_views(checked, folder, options.design.path()) catch io.Error(e) {
    fail Failure.write_failed("the views weren't saved: {e}")
  }

  io.with_stdout(print => {
    print(report.summary(checked))
    if options.samples { print("\n" + report.sample_table(checked)) }
  }) catch e {
    fail Failure.write_failed("the report is incomplete: {e}")
  }

  checked.passes()
}

fn report_error(exit_code: u8, message: Str) -> u8 {
  io.report(exit_code, "tiltcheck: {system.unquoted_line(message)}")
}

fn main() -> u8 {
  // It exits with 0 if the design passes, and 1 if it fails.
  claim every run returned passes {
    result == if passes { 0 } else { 1 }
  }

  claim if run failed _ { result == 2 or result == 3 }

  options = cli.read<Options>("tiltcheck") catch e { return cli.report(e) }
  passes = run(options) catch failure {
    return match failure {
      :bad_input(message) => report_error(2, message)
      :write_failed(message) => report_error(3, message)
    }
  }

  if passes { 0 } else { 1 }
}
