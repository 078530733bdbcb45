// What the page says of a first pass that the machine would have to be backed onto.
import test_tabs { css }
import ../geometry/point { Point }
import ../planning/machine { Machine }
import ../planning/paddock { Paddock }
import ../project { Project }
import ../testing/page_readings { drawn, figure, layout_names, verdict }
import ../testing/page_steps { enter, open_with }

with test_tabs

// One pass ends at (30, 30), pointing into the corner. Either turning circle there has its middle
// 18.7 m from the fence, and needs 23.5 m.
const cornered = Project {
  paddock: Paddock { fence: [Point(0, 0), Point(600, 0), Point(0, 400)] },
  guide: [Point(100, 100), Point(300, 300)],
  machine: Machine { turning_radius: 16.0 },
}

test "a layout that begins in a corner with no way in is turned down, and its start is marked" {
  tab = open_with(cornered)
  expect verdict(tab) == "There's no way onto the first pass"
  expect tab.has_text(css(".verdict p"), "Try a wider turning strip.")
  expect figure(tab, "Turns") == "37 36 passes, 2 laps"
  expect layout_names(tab) == ["Your line No room to turn"]
  expect tab.is_visible("None of these can be driven, so none is recommended.")
  expect drawn(tab, "blocked").map(it => it.last()) == [some(Point(30, 30))]
  expect drawn(tab, "turns").size == 37
  tab.click("Driving order")
  expect tab.texts(css(".run-sheet td:has(.badge)")) == ["Master line No way in"]
  expect tab.texts(css(".run-sheet button.link"))[0] == "Master line"
}

test "a wider strip or a nimbler machine has a way in, which isn't drawn or counted" {
  (field, entry, turns, counts) = each(
    ("Strip (laps)", "3", 33, "31 passes, 3 laps"),
    ("Turning radius (m)", "10", 37, "36 passes, 2 laps"),
  )

  tab = open_with(cornered)
  enter(tab, field, entry)
  expect verdict(tab) == "The machine can drive this"
  expect figure(tab, "Turns") == "{turns} {counts}"
  expect layout_names(tab) == ["Your line Recommended"]
  expect drawn(tab, "blocked").is_empty() and drawn(tab, "turns").size == turns
  tab.click("Driving order")
  expect tab.count(css(".run-sheet .badge")) == 0
}
