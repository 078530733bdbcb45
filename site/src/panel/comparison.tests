import test_tabs { css }
import ../geometry/point { Point }
import ../planning/advice { Prices }
import ../project { Kept, Project }
import ../testing/paddocks { rectangle }
import ../testing/page_readings { layout_names, layout_rows, saved }
import ../testing/page_steps { enter, open_with, pull }
import ../testing/projects { arched_project, plain_project }

with test_tabs

// In the plain paddock, this makes 26 passes of 60 m, which are 3 m out.
const across = Kept { name: "Across", guide: [Point(28, 0), Point(28, 100)] }

fn slants(count: Int) -> List<Kept> {
  List.filled_by(count, i => Kept {
    name: "Slant {i}",
    guide: [Point(30.0 + F64(i), 0), Point(28, 100)],
  })
}

test "each layout has its own figures, and the cheaper is recommended" {
  tab = open_with(Project { ..plain_project(), kept: [across] })

  // Across costs $61.25 to drive, $40.50 in turns, $1.08 in seed and $10.60 in crop.
  expect layout_rows(tab) == ["Across 3.4 27 1 0.04 $113", "Your line Recommended 3.1 7 0 0.02 $71"]
  tab.click("Prices")
  enter(tab, "Each turn ($)", "11.5")
  enter(tab, "Seed rate (kg/ha)", "1000")
  enter(tab, "Seed ($/kg)", "2")
  enter(tab, "Driving ($/km)", "1")
  enter(tab, "Missed crop ($/ha)", "0")
  tab.click("Compare")
  expect layout_rows(tab)
    == ["Across 3.4 27 18 0.04 $350", "Your line Recommended 3.1 7 0 0.02 $84"]
}

test "the recommendation moves as soon as the machine can't follow a bend" {
  // The last pass in this paddock has a radius of 17.8 m. Dear turns make the arch the cheaper.
  tab = open_with(Project {
    ..arched_project(),
    paddock: rectangle(1000, 285),
    prices: Prices { per_turn: 20.0 },
    kept: [across],
  })

  tab.click("Keep this line")
  enter(tab, "Turning radius (m)", "5")
  expect layout_names(tab) == ["Across", "Layout 1 Recommended"]
  enter(tab, "Turning radius (m)", "18")
  expect layout_names(tab) == ["Across No room to turn", "Layout 1 Too tight"]
  expect tab.is_visible("None of these can be driven, so none is recommended.")
}

test "looking at a kept layout doesn't lose the line that was on the map" {
  tab = open_with(Project { ..plain_project(), kept: [across] })
  tab.click("Across")
  expect saved(tab).guide == across.guide and tab.is_disabled("Keep this line")
  expect layout_names(tab) == ["Across", "Layout 1 Recommended"]
  tab.click("Layout 1")
  expect saved(tab).guide == plain_project().guide
}

test "with a full list, the line on the map stays until there's room to keep it" {
  full = Project { ..plain_project(), kept: [across] + slants(11) }
  tab = open_with(full)
  tab.click("Across")
  expect saved(tab) == full
  expect tab.is_visible("Remove a layout first, so that there's room to keep your line.")
  tab.click("Remove Slant 0")
  tab.click("Across")
  expect saved(tab).guide == across.guide and saved(tab).kept[11].guide == full.guide

  // The list is full again, but now it has the line that's on the map.
  tab.click("Layout 1")
  expect saved(tab).guide == full.guide
}

test "a sorted table still removes the row that was clicked" {
  tab = open_with(Project { ..plain_project(), kept: [across] })
  tab.click("Keep this line")
  tab.click(css("th button", showing: "Cost"))
  expect layout_names(tab) == ["Layout 1 Recommended", "Across"]
  tab.click("Remove Across")
  expect layout_names(tab) == ["Layout 1 Recommended"]
}

test "nothing is recommended from old figures while the fence is being moved" {
  tab = open_with(Project { ..plain_project(), kept: [across] })
  tab.click("Fence")
  pull(tab, Point(0, 0), Point(10, 0))
  expect layout_names(tab) == ["Across", "Your line"]
  tab.pointer_up()
  expect layout_names(tab) == ["Across", "Your line Recommended"]
}

test "a full list says so" {
  tab = open_with(Project { ..plain_project(), kept: List.filled(12, across) })
  expect tab.is_disabled("Keep this line")
  expect tab.is_visible("The list is full. Remove a layout to keep another.")
}

test "suggestions need room for two layouts, and keeping a line needs room for one" {
  (count, has_room) = each((10, true), (11, false))
  tab = open_with(Project { ..plain_project(), kept: slants(count) })
  expect tab.is_enabled("Suggest layouts") == has_room and tab.is_enabled("Keep this line")
  expect tab.is_visible("Remove a layout to make room for suggestions.") == not has_room
}
