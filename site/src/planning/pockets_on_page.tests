// What the page does about ground that the machine can't get into.
import test_tabs { BrowserTab, css, open_tab }
import ../geometry/point { Point, points }
import ../project { Project }
import ../testing/exports { read_back }
import ../testing/farm_maps { home_with, marker }
import ../testing/geodesy { at }
import ../testing/page_readings { drawn, figure, layout_names, misses, verdict }
import ../testing/page_steps { download, enter, import_map, open_with, suggest_layouts }
import ./paddock { Paddock }

with test_tabs

fn is_warned(tab: BrowserTab) -> Bool {
  tab.has_text(css(".verdict"), "Some ground can't be reached")
}

// The dam's gaps to the fences are 8.6 m and 9.9 m.
fn open_dam_in_corner() -> BrowserTab {
  tab = open_tab("/")
  dam = marker(at(142.0011, -36.5009), radius: "90")
  import_map(tab, home_with([dam]))
  tab
}

test "the corner behind a dam counts as missed, and the rest is recommended and exported" {
  set_time_limit(180s)
  tab = open_dam_in_corner()
  expect figure(tab, "Turns") == "27 26 passes, 2 laps" and misses(tab, 1.31) and is_warned(tab)
  expect layout_names(tab) == ["Your line Recommended"]
  rows = read_back(download(tab) else panic("it can be driven")).filter(it => it.number is not none)
  expect rows.size == 28
  suggest_layouts(tab)
  expect tab.is_visible("Straight 1")
}

test "a paddock with a dam in its corner can be driven with a wider strip too" {
  set_time_limit(180s)
  tab = open_dam_in_corner()
  for laps in 3..=6 {
    enter(tab, "Strip (laps)", "{laps}")
    expect verdict(tab) == "The machine can drive this" and is_warned(tab)
  }
}

// A yard of 1 ha, beyond a lane that runs between these two levels.
fn with_yard(north: F64, south: F64) -> Project {
  fence = points([
    (0, 0), (600, 0), (600, north), (660, north), (660, 150), (760, 150), (760, 250), (660, 250),
    (660, south), (600, south), (600, 405), (0, 405),
  ])
  Project { paddock: Paddock { fence }, guide: [Point(100, 202.5), Point(500, 202.5)] }
}

test "a yard beyond a lane that's narrower than the machine isn't sown" {
  tab = open_with(with_yard(196, 204))
  expect figure(tab, "Turns") == "24 23 passes, 2 laps" and misses(tab, 1.10) and is_warned(tab)
  expect layout_names(tab) == ["Your line Recommended"]
  expect drawn(tab, "passes").all(pass => pass.all(it => it.x < 600.0))
}

test "a yard beyond a wider lane is sown, and nothing is said" {
  tab = open_with(with_yard(190, 210))
  expect figure(tab, "Turns") == "29 26 passes, 4 laps" and not is_warned(tab)
}
