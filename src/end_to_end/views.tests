// What the saved views show.
import server/scenarios { run_command, write_file }
import /src/main { all_views, hotplug_json, saved, two_rows_json, with_tool }
import /src/plugs

test "a side view and an end view are saved, at the worst tilt" with scenarios {
  (option, folder) = each(("", "views"), ("--out a/b", "a/b"))
  with_tool(() => {
    expect run_command("notched.json --rings 1 --steps 4 {option}").exit_code == 1
    expect saved("{folder}/side.svg").contains("Side view at 8.000° toward 229.236°")
    expect saved("{folder}/end.svg").contains("End view at 8.000° toward 229.236°")
  })
}

test "an order gets four views, which all carry the report's verdict" with scenarios {
  with_tool(() => {
    write_file("plug.json", hotplug_json)
    expect run_command("plug.json --rings 1 --steps 4").exit_code == 1
    for view in all_views {
      svg = saved("views/{view}")
      expect svg.contains(">Hot plug: FAIL, VCC is out of order<")
      expect svg.contains(if view.contains("side") { "Side view" } else { "End view" })

      is_order = view.starts_with("order")
      expect svg.contains(if is_order { "6.000° toward 11.310°" } else { "0.000° toward 0.000°" })
      expect svg.contains("#c62828") == is_order and svg.contains(">power<") == is_order
    }
  })
}

test "a failing pin is drawn over the safe one in the other row" with scenarios {
  with_tool(() => {
    write_file("plug.json", two_rows_json)
    expect run_command("plug.json --rings 1 --steps 4").exit_code == 1
    expect plugs.painted(saved("views/side.svg")).last_items(2) == ["red pin", "red ring"]
  })
}
