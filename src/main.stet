// tiltcheck DESIGN [--out DIR]
//
// Checks that a plug's shield touches before its signal contacts, and that its stages mate in
// order, at every tilt that its guide allows.
import cli
import io
import system
import ./check
import ./cone { Grid, HalfAngle, Rings, Spacing, Steps }
import ./design
import ./report
import ./saving
import ./sheet

// Finds the worst tilt at which a plug's signal tip touches before its shield, or out of order.
data Options {
  design: cli.File,   // the plug and its socket, in JSON
  out: cli.File?,     // the folder for the SVG views ("views" by default)
  rings: Rings?,      // rings of tilts, from straight in out to the cone's edge (12 by default)
  spacing: Spacing?,  // the lean from ring to ring, in place of --rings; the last is at the edge
  steps: Steps = 72,  // tilts around each ring
  samples: Bool,      // also list every sampled tilt
} where rings is none or spacing is none, "--spacing can't be used with --rings"

Options is cli.Cli {
  design as "DESIGN", out as "--out DIR", spacing as "--spacing DEGREES"
}

const default_rings = 12

// The ways that a run can end without a verdict. Each holds the message for the user.
type Failure = bad_input(Text) | write_failed(Text)

// A sheet is saved just as it was laid out, and there's no other way to write a file.
claim before io.save(_, contents) { last sheet.Sheet.svg returned svg and contents == svg.bytes }
claim never uses files except [files.read, io.make_folders, io.lock, io.save, io.remove]

const link_advice = "If it's behind a link that leaves the views' folder, name the design's real file or choose another --out"

fn read_design(file: Path) -> List<u8> {
  io.read(file) catch e {
    // The limits refuse such a link. Unlike a file's mode, they also deny a look at the file.
    if e.reason is :denied and is_out_of_reach(file) {
      fail Failure.bad_input("{e}. {link_advice}")
    }

    fail Failure.bad_input("{e}")
  }
}

fn is_out_of_reach(file: Path) -> Bool {
  _ = io.stat(file) catch e { return e.reason is :denied }
  false
}

fn grid_for(options: Options, half_angle: HalfAngle) -> Grid {
  spacing = options.spacing
    else return Grid { half_angle, rings: options.rings else default_rings, steps: options.steps }

  Grid.spaced(half_angle, spacing, options.steps) else fail Failure.bad_input(
    "--spacing would give more than {cone.max_rings} rings in this cone"
  )
}

// Returns whether the design passes.
fn run(options: Options) -> Bool {
  // The verdict, the views and the report all come from one check of the design that was read.
  claim check.run.calls.size <= 1
  claim before check.run(plug, grid) {
    identical(grid.half_angle, plug.half_angle)
      and identical(grid.spacing, options.spacing)
      and (grid.spacing is not none or grid.rings == (options.rings else 12))
      and (grid.spacing is not some(degrees)
        or cone.ring_count(plug.half_angle, degrees) == grid.rings)
      and grid.steps == options.steps
      and last design.parse returned parsed
      and identical(plug, parsed)
  }

  claim before saving.save_views(drawn, _, _) {
    last check.run returned checked and identical(drawn, checked)
  }

  claim if succeeds {
    last check.run returned checked and result == checked.passes()
  }

  // The file that every save and removal is checked against is the one that the user named.
  claim before io.save(path, _) { io.is_same_file(path, options.design.path()) returned false }
  claim before io.remove(path, _) {
    saving.is_removable(path, options.design.path()) returned true
  }

  // A run that's refused removes nothing.
  claim if fails Failure.bad_input(_) { io.remove never called }

  source = read_design(options.design.path())
  plug = design.parse(source) catch e {
    fail Failure.bad_input("{options.design.text()}: {e.message}")
  }

  checked = check.run(plug, grid_for(options, plug.half_angle))
  folder: Path = if options.out is some(out) { out.path() } else { "views" }
  saving.save_views(checked, folder, options.design.path()) catch failure {
    match failure {
      saving.WouldReplaceDesign(_) =>
        fail Failure.bad_input("a view would overwrite the design, so choose another --out")
      io.Error(e) => fail Failure.write_failed("the views weren't saved: {e}")
    }
  }

  io.with_stdout(print => {
    print(report.summary(checked))
    if options.samples { print("\n" + report.sample_table(checked)) }
  }) catch e {
    fail Failure.write_failed("the report is incomplete: {e}")
  }

  checked.passes()
}

fn report_error(exit_code: u8, message: Str) -> u8 {
  io.report(exit_code, "tiltcheck: {system.unquoted_line(message)}")
}

fn main() -> u8 {
  // It exits with 0 if the design passes, and 1 if it fails.
  claim every run returned passes {
    result == if passes { 0 } else { 1 }
  }

  claim if run failed _ { result == 2 or result == 3 }

  options = cli.read<Options>("tiltcheck") catch e { return cli.report(e) }
  passes = run(options) catch failure {
    return match failure {
      :bad_input(message) => report_error(2, message)
      :write_failed(message) => report_error(3, message)
    }
  }

  if passes { 0 } else { 1 }
}
