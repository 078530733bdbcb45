// Undo after a paddock has been replaced, and what the page promises of it.
import test_tabs { BrowserTab, css, open_tab }
import ./farm/maps { polygon_of, wider }
import ./farm/tractor { open_home }
import ./pages { enter, import_map, saved }

with test_tabs

fn promises_undo(tab: BrowserTab) -> Bool {
  tab.screen().contains("Undo brings back the paddock that you had")
}

test "Undo brings back a replaced paddock after 1,200 presses of an arrow key" {
  set_time_limit(15m)
  tab = open_home()
  tab.press_in("Handle 2", "shift+down")
  tab.click("Keep this line")
  mine = saved(tab)
  import_map(tab, polygon_of([wider()]))
  tab.click("Replace")
  tab.focus("Handle 2")
  for i in 0..1200 {
    tab.press(if i % 2 == 0 { "down" } else { "up" })
  }

  for _ in 0..1200 { tab.press("ctrl+z") }

  expect saved(tab).kept.is_empty()
  tab.click("Undo")
  expect saved(tab) == mine and tab.is_visible("Layout 1")
}

test "the question warns that another tab ends Undo, and nothing promises it once one has" {
  set_time_limit(120s)
  tab = open_home()
  other = open_tab("/")
  import_map(tab, polygon_of([wider()]))
  expect tab.has_text(css("dialog"), "A change in another tab ends Undo")
  tab.click("Replace")
  expect promises_undo(tab)
  enter(other, "Width (m)", "12")
  expect tab.is_disabled("Undo") and not promises_undo(tab)
}
