// "Keep my work", on the page.
import json
import test_tabs { BrowserTab, css, open_tab }
import ../geometry/earth { Position }
import ../geometry/point { Point }
import ../geometry/polygon
import ../planning/paddock { Tree }
import ../project { Project }
import ../samples { Sample }
import ../testing/exports { Written, offset, read_back }
import ../testing/farm_maps { collection, dam, feature, home, marker, polygon_of, wider }
import ../testing/geodesy { at, ground_distance }
import ../testing/imports { imported_project, on_earth }
import ../testing/outlines { ring }
import ../testing/page_readings { choices, complaints, figure, saved, usual_choices, view_box }
import ../testing/page_steps {
  choose, download, import_map, open_file, open_home, open_with, store,
}

with test_tabs

const all_choices: List<Text> = ["Keep my work", "Save to a file first", "Replace", "Cancel"]

fn keep_work(tab: BrowserTab, text: Str) {
  import_map(tab, text)
  tab.click("Keep my work")
  expect tab.count(css("dialog")) == 0
}

fn exported(tab: BrowserTab) -> List<Written> {
  read_back(download(tab) else panic("it can be exported"))
}

fn has_figures(tab: BrowserTab, turns: Str, hectares: Str) -> Bool {
  figure(tab, "Turns") == "{turns}" and figure(tab, "Covered").ends_with("of {hectares} ha")
}

fn shows_whole_fence(tab: BrowserTab) -> Bool {
  shown = view_box(tab)
  saved(tab).paddock.fence.all(corner => shown.holds(corner))
}

fn with_points(corners: List<Position>, count: Int) -> Text {
  points = [marker(at(142.007, -36.5025), radius: "10"), marker(at(142.003, -36.5031))]
  collection([feature(polygon_of([corners]))] + points[..count])
}

fn has_first_tree_alone(tab: BrowserTab) -> Bool {
  project = saved(tab)
  [tree] = project.paddock.trees else return false
  tab.count(css(".tree")) == 1
    and tree.radius == 10.0
    and ground_distance(on_earth(project, tree.at), at(142.007, -36.5025)) < 0.001
}

test "a wider fence has the same passes and eight more, even after a reload or from a file" {
  set_time_limit(180s)
  tab = open_home()
  before = exported(tab).filter(it => it.kind == "pass")
  keep_work(tab, polygon_of([wider()]))
  expect has_figures(tab, "34 33 passes, 2 laps", "59.65") and shows_whole_fence(tab)
  after = exported(tab)
  expect after[0].positions == [0, 3, 2, 1, 0].map(i => wider()[i])
  expect after[1].kind == "master" and offset(at(142.005, -36.502), after[1]) < 0.05

  passes = after.filter(it => it.kind == "pass")
  added = passes.filter(pass => {
    not before.any(earlier => earlier.positions.all(it => offset(it, pass) < 0.01))
  })

  expect (before.size, passes.size, added.size) == (25, 33, 8)
  expect added.all(pass => before.all(it => pass.positions[0].latitude > it.positions[0].latitude))
  tab.reload()
  expect exported(tab) == after

  file = download(tab, item: "Save to a file") else panic("it can always be saved")
  choose(tab, "Example: Dogleg")
  tab.click("Replace")
  open_file(tab, file)
  expect exported(tab) == after
}

test "Replace and Save to a file first still start afresh, and Cancel changes nothing" {
  set_time_limit(180s)
  (answer, files) = each(("Replace", 0), ("Save to a file first", 1))
  tab = open_home()
  mine = saved(tab)
  import_map(tab, polygon_of([wider()]))
  tab.click(answer)
  expect saved(tab) == imported_project([wider()]) and tab.downloads().size == files
  expect offset(at(142.006, -36.5015), exported(tab)[1]) < 0.05
  tab.click("Undo")
  import_map(tab, polygon_of([wider()]))
  tab.click("Cancel")
  expect saved(tab) == mine and has_figures(tab, "26 25 passes, 2 laps", "39.77")
}

// Each row's name and turns.
fn compared(tab: BrowserTab) -> List<(Text, Text)> {
  (names, turns) =
    (tab.texts(css(".comparison .link")), tab.texts(css(".comparison td:nth-child(3)")))
  List.filled_by(names.size, i => (names[i], turns[i]))
}

test "a removed tree stays removed, every layout is worked out again, and one Undo goes back" {
  set_time_limit(180s)
  tab = open_tab("/")
  import_map(tab, with_points(home(), 2))
  tab.click("Trees")
  tab.press_in("Tree 2", "delete")
  tab.click("Keep this line")
  tab.click("Line")
  for _ in 0..2 { tab.press_in("Handle 2", "shift+down") }

  mine = saved(tab)
  keep_work(tab, with_points(wider(), 2))
  expect has_first_tree_alone(tab) and figure(tab, "Covered").ends_with("of 59.62 ha")
  expect compared(tab) == [("Layout 1", "41"), ("Your line", "46")]
  tab.click("Undo")
  expect saved(tab) == mine and compared(tab) == [("Layout 1", "33"), ("Your line", "38")]
}

test "a tree that's left outside the fence is there when the fence goes back" {
  set_time_limit(180s)
  tab = open_tab("/")
  import_map(tab, with_points(home(), 1))
  keep_work(tab, polygon_of([farm_maps.half()]))
  expect has_figures(tab, "26 25 passes, 2 laps", "19.88") and has_first_tree_alone(tab)
  keep_work(tab, polygon_of([home()]))
  expect figure(tab, "Turns") == "33 30 passes, 4 laps" and has_first_tree_alone(tab)
  expect shows_whole_fence(tab)
}

fn dam_moved_east(degrees: F64) -> Text {
  polygon_of([home(), dam().map(it => at(it.longitude + degrees, it.latitude))])
}

fn news_of_trees(tab: BrowserTab) -> Text {
  tab.texts(css(".toast")).filter(it => it.contains("tree")).join(" ")
}

test "a dam that's surveyed a little off grows its tree, and one that's well off gets another" {
  set_time_limit(180s)
  tab = open_tab("/")
  import_map(tab, dam_moved_east(0.0))
  first = saved(tab)
  [tree] = first.paddock.trees else panic("the dam has a tree")
  expect tree.radius.round_to(2) == 24.46

  keep_work(tab, dam_moved_east(0.000004))
  [grown] = saved(tab).paddock.trees else panic("there should still be one tree")
  expect grown.at == tree.at and grown.radius.round_to(2) == 24.72
  expect news_of_trees(tab).starts_with("1 tree was grown to cover")

  keep_work(tab, dam_moved_east(0.000004))
  expect saved(tab).paddock.trees == [grown] and news_of_trees(tab) == ""

  keep_work(tab, dam_moved_east(0.0001))
  [same, planted] = saved(tab).paddock.trees else panic("there should be two trees")
  expect same == grown and planted.radius.round_to(2) == 24.46
  expect news_of_trees(tab).starts_with("1 tree was planted to cover")

  for _ in 0..2 { tab.click("Undo") }

  expect saved(tab) == first
}

test "a recorded boundary is thinned as ever, and the page says what that gave up" {
  set_time_limit(180s)
  circle = ring(400, 720).map(it => earth.position_of(it + Point(0, 100), at(142.005, -36.502)))
  tab = open_home()
  keep_work(tab, polygon_of([circle]))
  expect tab.screen().contains("thinned to 80 corners. That gave up 0.06 ha of ground")
  expect figure(tab, "Covered").ends_with("of 50.21 ha") and shows_whole_fence(tab)
  project = saved(tab)
  ends = [project.guide[0], project.guide[2]].map(it => on_earth(project, it))
  expect ground_distance(on_earth(project, project.guide[1]), at(142.005, -36.502)) < 0.05
  expect ends.all(it => ground_distance(it, at(it.longitude, -36.502)) < 0.05)
}

test "it's offered for a boundary that's near, and for nothing else" {
  set_time_limit(180s)
  tab = open_home()
  import_map(tab, polygon_of([farm_maps.near()]))
  expect choices(tab) == all_choices and tab.is_focused("Save to a file first")
  tab.click("Cancel")
  import_map(tab, collection([
    feature(polygon_of([farm_maps.far()])),
    feature(polygon_of([wider()])),
  ]))
  tab.click("Paddock 2")
  expect choices(tab) == all_choices
  tab.click("Cancel")

  import_map(tab, polygon_of([farm_maps.far()]))
  expect choices(tab) == usual_choices and not tab.screen().contains("Keep my work")
  tab.click("Cancel")
  for item in ["Example: Dogleg", "Draw a new paddock"] {
    choose(tab, item)
    expect choices(tab) == usual_choices
    tab.click("Cancel")
  }

  open_file(tab, json.encode(imported_project([wider()])))
  expect choices(tab) == usual_choices
}

test "it isn't offered over a paddock that has no place" {
  tab = open_with(Sample.creek.project())
  tab.click("Trees")
  tab.click("Add a tree")
  import_map(tab, polygon_of([home()]))
  expect choices(tab) == usual_choices
}

test "too many trees are refused with the reason, and the question stays open" {
  set_time_limit(120s)
  var mine = imported_project([home()])
  mine.paddock.trees = List.filled_by(40, i => Tree { at: Point(F64(i) * 20.0, 900), radius: 6.0 })
  tab = open_with(mine)
  import_map(tab, polygon_of([wider(), dam()]))
  tab.click("Keep my work")
  expect complaints(tab).contains("there would be 41 trees") and choices(tab) == all_choices
  tab.click("Cancel")
  expect saved(tab) == mine and tab.is_disabled("Undo")
}

test "the question follows what another tab saves while it's open" {
  set_time_limit(120s)
  tab = open_with(imported_project([home()]))
  import_map(tab, polygon_of([wider()]))
  store(tab, Sample.dogleg.project())
  expect choices(tab) == usual_choices

  var theirs = imported_project([home()])
  theirs.keep("Straight", [Point(0, -100), Point(0, 100)])
  theirs.keep_line()
  theirs.machine.width = 12.0
  theirs.prices.per_turn = 9.0
  store(tab, theirs)
  tab.click("Keep my work")
  expect Project { ..saved(tab), paddock: theirs.paddock } == theirs
  expect figure(tab, "Covered").ends_with("of 59.65 ha")
}

test "the four choices are in one row on a laptop, and fit a phone" {
  set_time_limit(120s)
  tab = open_with(imported_project([home()]))
  import_map(tab, polygon_of([wider()]))
  expect tab.bounding_box("Keep my work").y == tab.bounding_box("Cancel").y
  tab.resize(390, 800)
  box = tab.bounding_box(css("dialog"))
  expect box.x > 0.0 and box.x + box.width < 390.0
}
