// Reads back what the page shows, and what it has saved.
import json
import test_tabs { BrowserTab, css }
import ../geometry/point { Point }
import ../project { Project }

pub fn saved(tab: BrowserTab) -> Project {
  json.try_decode<Project>(tab.stored(:local, "project") else "") else panic("nothing is saved")
}

pub fn verdict(tab: BrowserTab) -> Text { tab.texts(css(".verdict h2"))[0] }

pub fn complaints(tab: BrowserTab) -> Text { tab.texts(css(".toast[data-kind=error]")).join(" ") }

pub fn figures(tab: BrowserTab) -> List<Text> { tab.texts(css(".figures > div")) }

// Areas are right to 0.05 ha.
pub fn misses(tab: BrowserTab, hectares: F64) -> Bool {
  shown = figures(tab)[4].words().list()[1].to_float() else panic("not a number")
  shown.is_near(hectares, 0.05)
}

// The points of each piece of the path that has this class.
pub fn drawn(tab: BrowserTab, class: Str) -> List<List<Point>> {
  data = tab.attribute(css("path.{class}"), "d") else ""
  data.replace("Z", "").split('M').list()[1..].map(piece => piece.split('L').list().map(read_point))
}

fn read_point(text: Str) -> Point {
  [some(x), some(y)] = text.split(' ').list().map(it => it.to_float()) else panic("not a point")
  Point(x, y)
}
