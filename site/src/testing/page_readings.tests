// Reads back what the page shows, and what it has saved.
import json
import test_tabs { BrowserTab, css }
import ../geometry/point { Point }
import ../geometry/polygon { Bounds }
import ../project { Project }

pub fn saved(tab: BrowserTab) -> Project {
  json.try_decode<Project>(tab.stored(:local, "project") else "") else panic("nothing is saved")
}

pub fn verdict(tab: BrowserTab) -> Text { tab.texts(css(".verdict h2"))[0] }

// The toasts that say why something was refused.
pub fn complaints(tab: BrowserTab) -> Text { tab.texts(css(".toast[data-kind=error]")).join(" ") }

// The buttons at the foot of the dialog that's open.
pub fn choices(tab: BrowserTab) -> List<Text> { tab.texts(css("dialog footer button")) }

// The choices before a paddock is replaced, unless "Keep my work" is offered too.
pub const usual_choices: List<Text> = ["Save to a file first", "Replace", "Cancel"]

// The layouts in Compare, each with its badge if it has one.
pub fn layout_names(tab: BrowserTab) -> List<Text> { tab.texts(css(".comparison .name")) }

// Their whole rows, as in "Your line Recommended 3.1 7 0 0.02 $71".
pub fn layout_rows(tab: BrowserTab) -> List<Text> {
  tab.texts(css(".comparison tbody tr:has(.name)"))
}

// All the figures, each with its name, as in "Turns 7 6 passes, 2 laps".
pub fn figures(tab: BrowserTab) -> List<Text> { tab.texts(css(".figures > div")) }

// What follows a figure's name, as in "7 6 passes, 2 laps".
pub fn figure(tab: BrowserTab, name: Str) -> Text {
  figures(tab).filter_map(it => it.strip_prefix("{name} ")).first() else panic("no such figure")
}

// A figure's first number, or the first that's in this unit.
pub fn amount(tab: BrowserTab, name: Str, unit: Str? = none) -> F64 {
  words = figure(tab, name).words().list()
  place = if unit is some(it) { (words.find(it) else panic("no such unit")) - 1 } else { 0 }
  words[place].replace("$", "").to_float() else panic("not a number")
}

// Areas are right to 0.05 ha.
pub fn misses(tab: BrowserTab, hectares: F64) -> Bool {
  amount(tab, "Missed").is_near(hectares, 0.05)
}

// The ground that the map shows.
pub fn view_box(tab: BrowserTab) -> Bounds {
  numbers = (tab.attribute(css("#map"), "viewBox") else "").words().list().map(it => it.to_float())
  [some(x), some(y), some(width), some(height)] = numbers else panic("not a view box")
  Bounds { low: Point(x, y), high: Point(x + width, y + height) }
}

// The points of each piece of the path that has this class.
pub fn drawn(tab: BrowserTab, class: Str) -> List<List<Point>> {
  data = tab.attribute(css("path.{class}"), "d") else ""
  data.replace("Z", "").split('M').list()[1..].map(piece => piece.split('L').list().map(read_point))
}

fn read_point(text: Str) -> Point {
  [some(x), some(y)] = text.split(' ').list().map(it => it.to_float()) else panic("not a point")
  Point(x, y)
}
