import json
import test_tabs { BrowserTab, css, open_tab }
import ./geometry/point { Point }
import ./planning/advice { Prices }
import ./planning/machine { Machine }
import ./project { Project }
import ./samples { Sample }
import ./testing/farm_maps
import ./testing/page_readings { choices, saved, usual_choices }
import ./testing/page_steps {
  choose, click_at, enter, import_map, open_file, open_with, saved_file_input, store,
}

with test_tabs

fn is_asking(tab: BrowserTab) -> Bool { choices(tab) == usual_choices }

test "an example doesn't replace a paddock that has a new tree, until it's been saved" {
  tab = open_tab("/")
  tab.click("Trees")
  tab.click("Add a tree")
  mine = saved(tab)
  expect mine.paddock.trees.size == 3
  choose(tab, "Example: Dogleg")
  expect is_asking(tab)
  tab.click("Cancel")
  tab.reload()
  expect saved(tab) == mine and tab.count(css(".tree")) == 3 and tab.downloads().is_empty()

  choose(tab, "Example: Dogleg")
  tab.click("Save to a file first")
  expect tab.downloads().map(it => json.try_decode<Project>(it.text())) == [some(mine)]
  expect saved(tab) == Sample.dogleg.project() and not is_asking(tab)
  tab.click("Undo")
  expect saved(tab) == mine
}

test "another width is no reason to ask, but a moved handle is" {
  set_time_limit(120s)
  tab = open_tab("/")
  enter(tab, "Width (m)", "12")
  choose(tab, "Example: Dogleg")
  expect not is_asking(tab) and saved(tab).paddock == Sample.dogleg.project().paddock
  tab.press_in("Handle 1", "left")
  mine = saved(tab)

  choose(tab, "Draw a new paddock")
  expect is_asking(tab) and not tab.is_visible("Close the fence")
  tab.press("escape")
  open_file(tab, `{"paddock":1}`)
  expect not is_asking(tab) and tab.is_visible("That file isn't a paddock that this page saved.")
  open_file(tab, json.encode(Sample.timber.project()))
  expect is_asking(tab) and saved(tab) == mine
  tab.click("Replace")
  expect saved(tab) == Sample.timber.project() and tab.downloads().is_empty()
}

type Work = corner | tree | no_trees | handle | other_line | kept | none_kept

// Creek bend, with one thing about it changed.
fn worked_on(work: Work) -> Project {
  var project = Sample.creek.project()
  match work {
    :corner => project.paddock.fence = project.paddock.fence[1..]
    :tree => project.paddock.trees[0].radius = 17.0
    :no_trees => project.paddock.trees = []
    :handle => project.guide = project.guide[1..]
    :other_line => project.guide = Sample.dogleg.project().guide
    :kept => project.keep_line()
    :none_kept => project.kept = []
  }

  project
}

fn draw_triangle(tab: BrowserTab) {
  for corner in [Point(100, 100), Point(600, 100), Point(100, 500)] { click_at(tab, corner) }
}

// The items are read from the menu, so this covers any that's added later.
test "nothing in the menu, the toolbar or a file replaces any kind of work without asking" {
  set_time_limit(180s)
  mine = worked_on(each(Work.all))
  tab = open_with(mine)
  tab.click("Paddock")
  items = tab.texts(css("[role=menuitem]"))
    .filter(it => it != "Save to a file" and it != "Export for the tractor")
  tab.press("escape")
  expect items.size >= 4
  for item in items {
    if item == "Import a boundary" {
      import_map(tab, farm_maps.polygon_of([farm_maps.home()]))
    } else {
      choose(tab, item)
    }

    expect is_asking(tab)
    tab.click("Cancel")
  }

  open_file(tab, json.encode(Sample.dogleg.project()))
  expect is_asking(tab)
  tab.press("escape")
  tab.click("Fence")
  tab.click("Draw a new fence")
  expect is_asking(tab)
  tab.press("escape")
  expect saved(tab) == mine and tab.downloads().is_empty() and tab.is_disabled("Undo")
  expect not is_asking(tab) and tab.is_visible("Draw a new fence")
}

test "an example is replaced with no question, whatever the machine and the prices" {
  set_time_limit(120s)
  sample = each(Sample.all)
  (machine, prices) = (Machine { width: 30.0 }, Prices { per_turn: 9.0 })
  tab = open_with(Project { ..sample.project(), machine, prices })
  choose(tab, "Draw a new paddock")
  expect not is_asking(tab) and tab.is_visible("Close the fence")
  open_file(tab, json.encode(worked_on(:tree)))
  expect not is_asking(tab) and saved(tab) == worked_on(:tree)
}

test "a new fence is asked about once, before it's drawn" {
  (answer, files) = each(("Replace", 0), ("Save to a file first", 1))
  tab = open_with(worked_on(:tree))
  choose(tab, "Draw a new paddock")
  tab.click(answer)
  draw_triangle(tab)
  enter(tab, "Width (m)", "12")
  tab.click("Close the fence")
  expect not is_asking(tab) and saved(tab).paddock.fence.size == 3
  expect tab.downloads().size == files
}

test "work that's done while a fence is drawn, here or in another tab, is asked about too" {
  set_time_limit(120s)
  tab = open_with(Sample.creek.project())
  choose(tab, "Draw a new paddock")
  draw_triangle(tab)
  if each(true, false) { tab.click("Keep this line") } else { store(tab, worked_on(:kept)) }

  tab.click("Close the fence")
  expect is_asking(tab)
  tab.press("escape")
  expect saved(tab) == worked_on(:kept) and tab.count(css("#map circle")) == 3
  tab.click("Close the fence")
  tab.click("Save to a file first")
  expect json.try_decode<Project>(tab.downloads()[0].text()) == worked_on(:kept)
  expect saved(tab).paddock.fence.size == 3 and not tab.is_visible("Close the fence")
}

test "no key changes the paddock or the selection behind the question" {
  tab = open_with(Sample.creek.project())
  tab.press_in("Handle 1", "left")
  mine = saved(tab)
  choose(tab, "Example: Dogleg")
  for keys in ["ctrl+z", "delete", "t", "escape"] {
    expect is_asking(tab)
    tab.press(keys)
  }

  expect not is_asking(tab) and saved(tab) == mine and tab.is_visible("Remove")
}

test "the key that picks a menu's item doesn't also answer the question" {
  tab = open_with(worked_on(:tree))
  tab.click("Paddock")
  tab.press_in("Example: Dogleg", each("enter", "space"))
  expect is_asking(tab) and saved(tab) == worked_on(:tree) and tab.downloads().is_empty()
}

test "a file that was canceled can be chosen again" {
  tab = open_with(worked_on(:tree))
  open_file(tab, json.encode(worked_on(:handle)))
  tab.click("Cancel")
  tab.type(css(saved_file_input), "paddock.json")
  tab.click("Save to a file first")
  expect saved(tab) == worked_on(:handle) and tab.downloads().size == 1
}
