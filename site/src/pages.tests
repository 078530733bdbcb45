// What the page tests share: a paddock whose figures can be worked out by hand, and ways to read
// the map.
import json
import test_tabs { BrowserTab, becomes_true, css, open_blank_tab }
import ./geometry/point { Point }
import ./planning/fixtures { rectangle }
import ./planning/machine { Machine }
import ./project { Project }

// This has six passes of 260 m, at y = 25, 35 and so on, inside laps of 751.3 m and 671.3 m.
pub fn plain_project() -> Project {
  Project {
    paddock: rectangle(300, 100),
    guide: [Point(50, 45), Point(250, 45)],
    machine: Machine { width: 10.0, turning_radius: 5.0 },
  }
}

pub fn open_with(project: Project) -> BrowserTab {
  tab = open_blank_tab()
  tab.store(:local, "project", json.encode(project))
  tab.visit("/")
  tab
}

// The points of each piece of the path that has this class.
pub fn drawn(tab: BrowserTab, class: Str) -> List<List<Point>> {
  data = tab.attribute(css("path.{class}"), "d") else ""
  data.replace("Z", "").split('M').list()[1..].map(piece => piece.split('L').list().map(read_point))
}

fn read_point(text: Str) -> Point {
  [some(x), some(y)] = text.split(' ').list().map(it => it.to_float()) else panic("not a point")
  Point(x, y)
}

pub fn enter(tab: BrowserTab, field: Str, text: Str) {
  tab.type(field, text)
  tab.press("enter")
}

// The page has a file input for saved paddocks, and another for farm maps.
pub const saved_file_input = "input[accept='.json']"

pub fn choose(tab: BrowserTab, item: Str) {
  tab.click("Paddock")
  tab.click(item)
}

pub fn import_map(tab: BrowserTab, text: Str) {
  choose(tab, "Import a boundary")
  tab.add_file("farm.geojson", "application/geo+json", text.bytes)
  tab.type(css("input[accept*=geojson]"), "farm.geojson")
}

pub fn figures(tab: BrowserTab) -> List<Text> { tab.texts(css(".figures > div")) }
pub fn complaints(tab: BrowserTab) -> Text { tab.texts(css(".toast[data-kind=error]")).join(" ") }
pub fn verdict(tab: BrowserTab) -> Text { tab.texts(css(".verdict h2"))[0] }

// Areas are right to 0.05 ha.
pub fn misses(tab: BrowserTab, hectares: F64) -> Bool {
  shown = figures(tab)[4].words().list()[1].to_float() else panic("not a number")
  shown.is_near(hectares, 0.05)
}

pub fn suggest_layouts(tab: BrowserTab) {
  tab.click("Suggest layouts")
  expect becomes_true(60s, () => tab.is_enabled("Suggest layouts"))
}

// This arch's radius is 177.8 m at y = 100, so it's under 20 m from the 16th pass inside it. The
// strip leaves room for three such passes, the last of which has folded into a corner.
pub fn arched_project() -> Project {
  Project {
    paddock: rectangle(1000, 305),
    guide: [Point(100, 400), Point(500, 100), Point(900, 400)],
    machine: Machine { width: 10.0, turning_radius: 20.0 },
  }
}

pub fn saved(tab: BrowserTab) -> Project {
  json.try_decode<Project>(tab.stored(:local, "project") else "") else panic("nothing is saved")
}

// Presses at one point of the ground and moves to another, without letting go.
pub fn pull(tab: BrowserTab, from: Point, to: Point) {
  tab.point_at(css("#map"), from.x, from.y)
  tab.pointer_down()
  tab.point_at(css("#map"), to.x, to.y)
}

pub fn drag(tab: BrowserTab, from: Point, to: Point) {
  pull(tab, from, to)
  tab.pointer_up()
}

pub fn click_at(tab: BrowserTab, at: Point) { drag(tab, at, at) }

// The pointer moves by pixels, so what it puts down is only near where it was aimed.
pub fn are_near(found: [Point], expected: [Point]) -> Bool {
  found.size == expected.size
    and List.filled_by(found.size, i => found[i].distance_to(expected[i])).all(it => it < 1.0)
}
