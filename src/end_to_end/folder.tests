// What a run replaces, removes and leaves alone in the views' folder.
import server/scenarios { CommandResult, read_file, run_command, write_file }
import /src/main {
  all_views, boxed_json, close_tip, earthed_json, hotplug_json, notched_json, ramped_earth_json,
  saved, side_pin_json, with_tool,
}

// Old views

test "a passing design's views replace earlier ones" with scenarios {
  with_tool(() => {
    expect run_command("notched.json --rings 1 --steps 4").exit_code == 1
    expect run_command("boxed.json --rings 1 --steps 4").exit_code == 0
    for svg in [saved("views/side.svg"), saved("views/end.svg")] {
      expect svg.contains("Boxed 4-pin plug: PASS") and not svg.contains("FAIL")
    }
  })
}

test "a run without an order removes the last plug's order views" with scenarios {
  with_tool(() => {
    write_file("hotplug.json", hotplug_json)
    expect run_command("hotplug.json --rings 1 --steps 4").exit_code == 1
    expect run_command("boxed.json --rings 1 --steps 4").exit_code == 0
    expect read_file("views/order-side.svg") is none and read_file("views/order-end.svg") is none
  })
}

test "old views are removed however the folder is spelled" with scenarios {
  folder = each("a/", "a/.", "./a", "a/../a")
  with_tool(() => {
    write_file("a/order-end.svg", "an old view")
    expect run_command("boxed.json --rings 1 --steps 4 --out {folder}").exit_code == 0
    expect read_file("a/order-end.svg") is none and saved("a/end.svg").contains("PASS")
  })
}

// The design's own file

test "a view never replaces the design" with scenarios {
  view = each("side.svg", "end.svg")
  with_tool(() => {
    write_file(view, boxed_json)
    stderr = "tiltcheck: a view would overwrite the design, so choose another --out\n"
    expect run_command("{view} --rings 1 --steps 4 --out .")
      == CommandResult { exit_code: 2, stderr }
    expect saved(view).bytes == boxed_json
  })
}

test "none of four views is saved if one would replace the design" with scenarios {
  view = all_views[each(0..4)]
  (plug, folder, options) = each(
    (hotplug_json, "", "--rings 1 --steps 4 --out ."),
    (ramped_earth_json.bytes, "out/", "--out out"),
  )
  with_tool(() => {
    write_file("{folder}{view}", plug)
    stderr = "tiltcheck: a view would overwrite the design, so choose another --out\n"
    expect run_command("{folder}{view} {options}") == CommandResult { exit_code: 2, stderr }
    expect saved("{folder}{view}").bytes == plug
    expect all_views.count(other => read_file("{folder}{other}") is not none) == 1
  })
}

test "a design that's named like an order's view is left, run after run" with scenarios {
  stdout = """
    Plug: PASS, Shield touches first

    Cone          5° half-angle, in 12 rings of 72 steps
    Samples       865, with 0 failing
    Worst sample  0.000083 mm, for T at 5.000° toward 145.000°
    Refined       0.000001 mm, for T at 5.000° toward 146.310°
    Worst margin  0.000001 mm, for T at 5.000° toward 146.310°
    Shield touches at a depth of 2.048345 mm at that tilt.

                  Margin    Depth at   Margin at       Its own
    Contact  straight in  worst tilt  worst tilt  worst margin   Lean   Toward  Result
    T           0.314245    2.048346    0.000001      0.000001  5.000  146.310  ok

    """
  (design, other) = each(("order-end.svg", "order-side.svg"), ("order-side.svg", "order-end.svg"))
  (folder, option) = each(("views/", ""), ("", "--out ."))
  with_tool(() => {
    write_file("{folder}{design}", close_tip("2.314245"))
    write_file("{folder}{other}", "an old view")
    for _ in 0..2 {
      expect run_command("{folder}{design} {option}") == CommandResult { exit_code: 0, stdout }
    }

    expect saved("{folder}{design}") == close_tip("2.314245")
    expect read_file("{folder}{other}") is none
  })
}

// Views that can't be saved or removed

test "views that can't be saved exit with 3, and give no verdict" with scenarios {
  with_tool(() => {
    blocked = run_command("boxed.json --rings 1 --steps 4 --out notched.json")
    expect blocked.exit_code == 3 and blocked.stdout == ""
    expect blocked.stderr.starts_with("tiltcheck: the views weren't saved: ")
  })
}

test "an order's view that can't be saved exits with 3, and gives no verdict" with scenarios {
  view = each("order-side.svg", "order-end.svg")
  with_tool(() => {
    write_file("plug.json", earthed_json)
    expect run_command("boxed.json --rings 1 --steps 4 --out views/{view}").exit_code == 0
    blocked = run_command("plug.json --rings 1 --steps 4")
    expect blocked.exit_code == 3 and blocked.stdout == ""
    expect blocked.stderr.starts_with("tiltcheck: the views weren't saved: ")
  })
}

test "an old view that can't be removed exits with 3, and gives no verdict" with scenarios {
  view = each("order-side.svg", "order-end.svg")
  with_tool(() => {
    write_file("views/{view}/notes.txt", "mine")
    write_file("plug.json", side_pin_json)
    blocked = run_command(each("boxed.json --rings 1 --steps 4", "plug.json"))
    expect blocked.exit_code == 3 and blocked.stdout == ""
    expect blocked.stderr.starts_with("tiltcheck: the views weren't saved: ")
    expect saved("views/{view}/notes.txt") == "mine"
  })
}

// Runs that share a folder

table Input    | json: [u8]   | options: Str {
  passing      | boxed_json   | "--rings 1"
  failing      | notched_json | "--rings 1"
  in_order     | earthed_json | "--rings 1"
  out_of_order | hotplug_json | "--rings 1"
  not_a_design | "[]"         | "--rings 1"
  bad_spacing  | boxed_json   | "--spacing 0.0001"
}

// Where a design may be kept. All of these are in the views' folder.
table Place  | file: Str {
  beside     | "plug.json"
  lookalike  | "order-side.svg.bak"
  side       | "side.svg"
  end        | "end.svg"
  order_side | "order-side.svg"
  order_end  | "order-end.svg"
}

type Runs = List<(Input, Place)> where it.size <= 5

fn files_in(folder: Str) -> List<Text?> {
  Place.all.map(place => read_file("{folder}/{place.file}"))
}

test "whatever ran before, a folder has just the last run's views, and loses nothing else" (
  runs: Runs,
) with scenarios {
  with_tool(() => {
    for place in Place.all { write_file("views/{place.file}", "from before") }
    for number, (input, place) in runs {
      command = "views/{place.file} {input.options} --steps 4"
      write_file("views/{place.file}", input.json)
      var expected = files_in("views")

      // A run that's refused changes nothing. Any other leaves the views that a new folder gets.
      fresh = run_command("{command} --out new{number}")
      replaces_design = read_file("new{number}/{place.file}") is not none
      if fresh.exit_code != 2 and not replaces_design {
        for index, other in Place.all {
          is_view = other != place and all_views.has(other.file)
          if is_view { expected[index] = read_file("new{number}/{other.file}") }
        }
      }

      expect run_command(command).exit_code == if replaces_design { 2 } else { fresh.exit_code }
      expect files_in("views") == expected
    }
  })
}

test "two runs at once leave the views of just one" with scenarios {
  (first, second) = each(("hotplug", "boxed"), ("boxed", "hotplug"))
  with_tool(() => {
    write_file("hotplug.json", hotplug_json)
    scenarios.check_concurrent(
      "{first}.json --rings 1 --steps 4",
      "{second}.json --rings 1 --steps 4",
    )
  })
}

test "a disk that has no locks still gets its views" with scenarios {
  with_tool(() => {
    scenarios.main_host().edit_disk(disk => { disk.has_flock = false })
    expect run_command("boxed.json --rings 1 --steps 4").exit_code == 0
    expect saved("views/side.svg").contains("PASS")
  })
}
