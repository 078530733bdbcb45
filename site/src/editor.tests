// Undo after a paddock has been replaced, and what the page promises of it.
import json
import test_tabs { BrowserTab, css, open_tab }
import ./samples { Sample }
import ./testing/farm_maps { home, polygon_of, wider }
import ./testing/imports { imported_project }
import ./testing/page_readings { saved, view_box }
import ./testing/page_steps { choose, enter, import_map, open_file, open_home, open_with, store }
import ./testing/projects { plain_project }

with test_tabs

fn promises_undo(tab: BrowserTab) -> Bool {
  tab.screen().contains("Undo brings back the paddock that you had")
}

test "Undo brings back the paddock that an example replaced, and shows it" {
  tab = open_with(plain_project())
  before = view_box(tab)
  choose(tab, "Example: Dogleg")
  tab.click("Replace")
  expect saved(tab) == Project { ..Sample.dogleg.project(), machine: plain_project().machine }
  expect view_box(tab) != before
  tab.click("Undo")
  expect saved(tab) == plain_project() and view_box(tab) == before
}

test "Undo brings back a replaced paddock after 1,200 presses of an arrow key" {
  set_time_limit(15m)
  tab = open_home()
  tab.press_in("Handle 2", "shift+down")
  tab.click("Keep this line")
  mine = saved(tab)
  import_map(tab, polygon_of([wider()]))
  tab.click("Replace")
  tab.focus("Handle 2")
  for i in 0..1200 {
    tab.press(if i % 2 == 0 { "down" } else { "up" })
  }

  for _ in 0..1200 { tab.press("ctrl+z") }

  expect saved(tab).kept.is_empty()
  tab.click("Undo")
  expect saved(tab) == mine and tab.is_visible("Layout 1")
}

test "the question warns that another tab ends Undo, and nothing promises it once one has" {
  set_time_limit(120s)
  tab = open_home()
  other = open_tab("/")
  import_map(tab, polygon_of([wider()]))
  expect tab.has_text(css("dialog"), "A change in another tab ends Undo")
  tab.click("Replace")
  expect promises_undo(tab)
  enter(other, "Width (m)", "12")
  expect tab.is_disabled("Undo") and not promises_undo(tab)
}

type Replacing = example | file | boundary | work_kept

fn replace_by(way: Replacing, tab: BrowserTab) {
  match way {
    :example => choose(tab, "Example: Dogleg")
    :file => { open_file(tab, json.encode(Sample.timber.project())) }
    :boundary | :work_kept => import_map(tab, polygon_of([wider()]))
  }

  tab.click(if way == :work_kept { "Keep my work" } else { "Replace" })
}

type Sequel = nothing | changed_here | changed_elsewhere | changed_in_both | undone | reloaded

// This goes by what Undo really does, and by any message that mentions it.
test "whatever follows a replacement, Undo is promised just if it brings the paddock back" {
  set_time_limit(120s)
  (mine, sequel) = (imported_project([home()]), each(Sequel.all))
  tab = open_with(mine)
  replace_by(each(Replacing.all), tab)
  if sequel is :changed_elsewhere | :changed_in_both { store(tab, Sample.creek.project()) }

  if sequel is :changed_here | :changed_in_both { tab.click("Keep this line") }
  if sequel == :undone { tab.click("Undo") }
  if sequel == :reloaded { tab.reload() }
  is_promised = tab.texts(css(".toast")).any(it => it.contains("Undo"))
  var comes_back = false
  while tab.is_enabled("Undo") {
    tab.click("Undo")
    comes_back = saved(tab) == mine
  }

  expect is_promised == comes_back and comes_back == (sequel is :nothing | :changed_here)
}
