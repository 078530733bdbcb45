// Opens the page, and does what a farmer would do on it.
import json
import test_tabs { BrowserTab, becomes_true, css, open_blank_tab, open_tab }
import ../geometry/point { Point }
import ../project { Project }
import ./farm_maps { home, polygon_of }

pub fn open_with(project: Project) -> BrowserTab {
  tab = open_blank_tab()
  store(tab, project)
  tab.visit("/")
  tab
}

// Opens the page, and imports the paddock that farm_maps.tests calls Home.
pub fn open_home() -> BrowserTab {
  tab = open_tab("/")
  import_map(tab, polygon_of([home()]))
  tab
}

// If the page is open, it takes this for another tab's work.
pub fn store(tab: BrowserTab, project: Project) {
  tab.store(:local, "project", json.encode(project))
}

pub fn enter(tab: BrowserTab, field: Str, text: Str) {
  tab.type(field, text)
  tab.press("enter")
}

// Picks an item of the Paddock menu.
pub fn choose(tab: BrowserTab, item: Str) {
  tab.click("Paddock")
  tab.click(item)
}

// The page has a file input for saved paddocks, and another for farm maps.
pub const saved_file_input = "input[accept='.json']"

// Chooses a file with this text as the saved paddock to open.
pub fn open_file(tab: BrowserTab, text: Str) {
  tab.add_file("paddock.json", "application/json", text.bytes)
  tab.type(css(saved_file_input), "paddock.json")
}

pub fn import_map(tab: BrowserTab, text: Str) {
  choose(tab, "Import a boundary")
  tab.add_file("farm.geojson", "application/geo+json", text.bytes)
  tab.type(css("input[accept*=geojson]"), "farm.geojson")
}

// The file that this item of the menu saves, if it saves one.
pub fn download(tab: BrowserTab, item: Str = "Export for the tractor") -> Text? {
  before = tab.downloads().size
  choose(tab, item)
  tab.downloads().get(before)?.text()
}

pub fn suggest_layouts(tab: BrowserTab) {
  tab.click("Suggest layouts")
  expect becomes_true(60s, () => tab.is_enabled("Suggest layouts"))
}

// Presses at one point of the ground and moves to another, without letting go.
pub fn pull(tab: BrowserTab, from: Point, to: Point) {
  tab.point_at(css("#map"), from.x, from.y)
  tab.pointer_down()
  tab.point_at(css("#map"), to.x, to.y)
}

pub fn drag(tab: BrowserTab, from: Point, to: Point) {
  pull(tab, from, to)
  tab.pointer_up()
}

pub fn click_at(tab: BrowserTab, at: Point) { drag(tab, at, at) }
