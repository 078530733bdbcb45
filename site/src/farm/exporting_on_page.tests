// "Export for the tractor", on the page.
import json
import test_tabs { css, open_tab }
import ../geometry/point { Point }
import ../planning/paddock { Paddock }
import ../project { Project }
import ../testing/exports { read_back }
import ../testing/farm_maps { home }
import ../testing/geodesy { at, ground_distance }
import ../testing/page_readings { complaints, layout_names, verdict }
import ../testing/page_steps { choose, click_at, download, enter, open_file, open_home, open_with }
import ../testing/projects { arched_project, cornered_project, plain_project }

with test_tabs

test "the export has the rows of Driving order, and is the same after a reload or from a file" {
  set_time_limit(180s)
  tab = open_home()
  first = download(tab) else panic("Home can be exported")
  expect tab.downloads()[0].name == "paddock.geojson"
  tab.click("Driving order")
  rows = tab.texts(css(".run-sheet tbody tr:has(button)"))
  lines = read_back(first)[2..]
  expect lines.size == 27 and rows.size >= 10
  for i, row in rows {
    (start, next) = (lines[i].positions[0], lines[i].positions[1])
    way = if lines[i].kind == "lap" {
      ""
    } else if next.longitude > start.longitude {
      "E"
    } else {
      "W"
    }

    expect row.starts_with("{lines[i].number else 0} {lines[i].name else ""} {way}")
  }

  tab.reload()
  expect download(tab) == first
  file = download(tab, item: "Save to a file") else panic("it can always be saved")
  choose(tab, "Example: Dogleg")
  tab.click("Replace")
  expect download(tab) is none
  open_file(tab, file)
  expect download(tab) == first
}

test "moving one corner leaves the others where they were on the ground" {
  set_time_limit(180s)
  tab = open_home()
  tab.click("Fence")
  for _ in 0..5 { tab.press_in("Corner 2", "shift+right") }

  ring = read_back(download(tab) else panic("it can still be driven"))[0].positions
  expect [ring[0], ring[1], ring[2]] == [home()[0], home()[3], home()[2]]
  expect ground_distance(ring[3], home()[1]).is_near(50.0, 0.01)
  expect ground_distance(ring[3], home()[0]).is_near(945.91, 0.01)
}

test "an example isn't exported, even if it can be driven" {
  tab = open_tab("/")
  tab.click("North to south")
  expect verdict(tab) == "The machine can drive this"
  expect download(tab) is none and complaints(tab).contains("no place on Earth")
}

test "a layout with no room to turn isn't exported" {
  set_time_limit(120s)
  tab = open_home()
  enter(tab, "Turning radius (m)", "30")
  expect download(tab) is none and complaints(tab).contains("no room to turn")
}

test "a layout that's turned down for another fault isn't exported, and the page says which" {
  set_time_limit(120s)
  var all_strip = plain_project()
  all_strip.machine.laps = 6
  (project, badge, reason) = each(
    (arched_project(), "Too tight", "A pass bends too tightly."),
    (cornered_project(), "No room to turn", "There's no way onto the first pass."),
    (all_strip, "No passes", "There's no room for a pass."),
  )

  paddock = Paddock { ..project.paddock, place: at(142, -36.5) }
  tab = open_with(Project { ..project, paddock })
  expect download(tab) is none
  expect tab.is_visible("The machine can't drive this layout. {reason}")
  expect layout_names(tab) == ["Your line {badge}"]
}

// How a saved paddock writes the box between these two corners.
fn saved_box(west: Int, north: Int, east: Int, south: Int) -> Text {
  corners = [(west, north), (east, north), (east, south), (west, south)]
  "[{corners.map(((x, y)) => json.fill(`{"x": ?, "y": ?}`, x, y)).join(",")}]"
}

test "a saved paddock's master has the points that its first fence gave it, if it has one" {
  set_time_limit(180s)
  (first_fence, count) =
    each<(Text, Int)>((`,"first_fence":` + saved_box(-450, -220, 450, 220), 129), ("", 33))

  tab = open_tab("/")
  open_file(
    tab,
    `{"paddock":{"fence":`
      + saved_box(-1300, -1300, 2200, 1700)
      + first_fence
      + `,"trees":[],"place":{"longitude":142,"latitude":-36.5}},`
      + `"guide":[{"x":-300,"y":0},{"x":0,"y":20},{"x":300,"y":0}]}`,
  )

  master = read_back(download(tab) else panic("it can be driven"))[1]
  expect master.kind == "master"
  expect master.positions.count(it => it.on_map(at(142, -36.5)).x.abs() < 300.01) == count
}

test "a fence that's drawn after an import isn't exported, until it's undone" {
  set_time_limit(180s)
  tab = open_home()
  first = download(tab) else panic("Home can be exported")
  choose(tab, "Draw a new paddock")
  tab.click("Replace")
  expect download(tab) is none and complaints(tab).contains("being drawn")
  for corner in [Point(-300, -200), Point(300, -200), Point(300, 200), Point(-300, 200)] {
    click_at(tab, corner)
  }

  tab.click("Close the fence")
  expect download(tab) is none and complaints(tab).contains("no place on Earth")
  tab.click("Undo")
  expect download(tab) == first
}
