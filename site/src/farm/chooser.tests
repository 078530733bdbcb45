import json
import test_tabs { BrowserTab, css, open_tab }
import ../geometry/polygon
import ../planning/advice { Prices }
import ../project { Project }
import ../samples { Sample }
import ../testing/farm_maps {
  box, collection, feature, home, home_with, laid_out, polygon_of, row_of_trees,
}
import ../testing/outlines { ring }
import ../testing/page_readings { complaints, figure, saved, verdict }
import ../testing/page_steps { enter, import_map, open_with }
import ../testing/projects { plain_project }

with test_tabs

fn listed(tab: BrowserTab) -> List<Text> { tab.texts(css("dialog tbody tr:has(button)")) }

test "a file with one paddock replaces an example at once, and keeps the prices" {
  set_time_limit(120s)
  prices = Prices { per_turn: 9.0 }
  tab = open_with(Project { ..Sample.creek.project(), prices })
  import_map(tab, farm_maps.home_with_trees())
  expect verdict(tab) == "The machine can drive this" and tab.count(css(".tree")) == 3
  expect figure(tab, "Turns") == "49 42 passes, 8 laps"
    and figure(tab, "Covered").ends_with("of 39.54 ha")
  expect saved(tab).prices == prices and not tab.screen().contains("thinned")
}

test "one of several paddocks is chosen, asked about, and taken back by one Undo" {
  set_time_limit(180s)
  tab = open_tab("/")
  tab.click("Trees")
  tab.click("Add a tree")
  enter(tab, "Width (m)", "12")
  mine = saved(tab)
  import_map(tab, farm_maps.three_paddocks())
  expect listed(tab) == ["Home 39.77 ha", "Paddock 2 1458.20 ha", "Back 1666.41 ha"]
  tab.click("Back")
  expect complaints(tab).contains("too large") and not tab.is_visible("Replace")
  tab.click("Home")
  expect tab.is_visible("Replace this paddock?") and listed(tab).is_empty()
  tab.click("Cancel")
  tab.reload()
  expect saved(tab) == mine and tab.count(css(".tree")) == 3

  import_map(tab, farm_maps.three_paddocks())
  tab.click("Home")
  tab.click("Replace")
  opened = saved(tab)
  expect figure(tab, "Covered").ends_with("of 39.77 ha")
  expect opened.machine.width == 12.0 and opened.kept.is_empty()
  tab.click("Undo")
  expect saved(tab) == mine
  tab.click("Redo")
  expect saved(tab) == opened and opened.paddock.place is not none
}

test "the list can be canceled, and has a paddock that isn't in degrees too" {
  tab = open_with(plain_project())
  gridded = farm_maps.shape("Polygon", "[[[589000,5960000],[589500,5960000],[589500,5960500]]]")
  import_map(tab, collection([feature(gridded), feature(polygon_of([home()]))]))
  expect listed(tab) == ["Paddock 1 Unknown", "Paddock 2 39.77 ha"]
  if each(true, false) { tab.click("Cancel") } else { tab.press("escape") }
  expect tab.count(css("dialog")) == 0 and saved(tab) == plain_project()
}

test "the page says how much ground the thinning gave up, once it's been agreed to" {
  set_time_limit(120s)
  tab = open_with(plain_project())
  import_map(tab, laid_out(ring(400, 720)))
  expect not tab.screen().contains("thinned")
  tab.click("Replace")
  lost = (polygon.area(ring(400, 720)) - polygon.area(saved(tab).paddock.fence)).to_fixed(0)
  expect tab.is_visible(
    "The boundary was thinned to 80 corners. That gave up 0.06 ha of ground ({lost} m²)."
  )

  expect figure(tab, "Covered").ends_with("of 50.21 ha")
}

test "a refusal gives its reason, asks nothing and changes nothing" {
  [a, b, c, d] = home() else panic("Home has four corners")
  swapped = "[[[-36.5,142],[-36.5,142.01],[-36.504,142.01],[-36.504,142],[-36.5,142]]]"
  square =
    "[[[589000,5960000],[589500,5960000],[589500,5960500],[589000,5960500],[589000,5960000]]]"
  (text, reason) = each(
    (json.encode(plain_project()), "isn't GeoJSON"),
    (collection([farm_maps.track()]), "has no polygon"),
    (farm_maps.shape("Polygon", swapped), "aren't degrees"),
    (farm_maps.shape("Polygon", square), "aren't degrees"),
    (polygon_of([[a, c, b, d]]), "crosses itself"),
    (home_with(row_of_trees(41)), "can have up to 40"),
    (polygon_of([home(), box(142.002, -36.501, 142.008, -36.5013)]), "radius 269 m"),
  )

  tab = open_with(plain_project())
  import_map(tab, text)
  expect complaints(tab).contains(reason) and tab.count(css("dialog")) == 0
  expect saved(tab) == plain_project() and tab.is_disabled("Undo")
}
