// A suggested straight line fits snugly against a fence, so it has passes along the strip's edge.
import test_tabs { BrowserTab, open_tab }
import ../testing/exports { read_back }
import ../testing/farm_maps
import ../testing/page_readings { amount, layout_names, misses, saved }
import ../testing/page_steps { choose, download, enter, import_map, suggest_layouts }
import ./layout { Job }

with test_tabs

const early = "Early: less overlap"
const late = "Late: fewer gaps"

// The length of each piece of a line. Driving order only draws the rows that are in view.
fn pieces(tab: BrowserTab, name: Str) -> List<F64> {
  project = saved(tab)
  Job(project.paddock, project.machine)
    .passes_in_reach(project.guide)
    .filter(it => it.course.title() == name)
    .map(it => it.track.length().round())
}

test "Dogleg's pass along the strip's edge is left out if lifted late, and whole if lifted early" {
  set_time_limit(180s)
  tab = open_tab("/")
  choose(tab, "Example: Dogleg")
  suggest_layouts(tab)
  tab.click("Straight 1")
  tab.type("Lift the seeder", late)
  expect pieces(tab, "Left 1").is_empty() and amount(tab, "Turns") == 62.0
  expect layout_names(tab).has("Straight 1 Recommended")
  tab.type("Lift the seeder", early)
  expect pieces(tab, "Master line") == [518.0]
    and amount(tab, "Turns") == 63.0
    and misses(tab, 1.33)
}

test "an imported paddock's pass along the strip's edge is never in scraps, and is exported whole" {
  set_time_limit(180s)
  tab = open_tab("/")
  import_map(tab, farm_maps.polygon_of([farm_maps.half()]))
  suggest_layouts(tab)
  tab.click("Straight 1")
  tab.type("Lift the seeder", early)
  expect pieces(tab, "Master line") == [384.0]
    and amount(tab, "Turns") == 26.0
    and misses(tab, 0.55)
  names = read_back(download(tab) else panic("it can be driven")).filter_map(it => it.name)
  expect names.filter(it => it.starts_with("Master line")) == ["Master line"]

  tab.type("Lift the seeder", late)
  expect pieces(tab, "Left 1").is_empty() and amount(tab, "Turns") == 27.0
  tab.type("Lift the seeder", "Halfway")
  enter(tab, "Width (m)", "12.5")
  expect pieces(tab, "Left 1") == [394.0] and amount(tab, "Turns") == 33.0 and misses(tab, 0.21)
}
