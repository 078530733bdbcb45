import test_tabs { BrowserTab, css }
import ../commands
import ../testing/page_readings { figure, saved }
import ../testing/page_steps { choose, click_at, open_with }
import ../testing/projects { plain_project }
import ../testing/surveys { are_near }

with test_tabs

fn sketched(points: [Point]) -> BrowserTab {
  tab = open_with(plain_project())
  tab.click("Fence")
  tab.click("Draw a new fence")
  tab.click("Replace")
  for point in points { click_at(tab, point) }

  tab
}

const triangle = [Point(0, 0), Point(200, 0), Point(0, 150)]

test "a fence is drawn corner by corner, and closed at its first or its last" {
  tab = sketched(triangle)
  expect tab.texts(css("#map text")) == ["200 m", "250 m"]
  click_at(tab, triangle[each(0, 2)])
  expect are_near(saved(tab).paddock.fence, triangle)
  expect figure(tab, "Covered").ends_with("of 1.50 ha") and tab.is_visible("Handle 2")
}

test "a fence that crosses itself is refused, and can be mended" {
  tab = sketched(triangle + [Point(200, 150)])
  tab.click("Close the fence")
  expect tab.is_visible("A fence can't cross or touch itself.") and saved(tab) == plain_project()
  tab.press("ctrl+z")
  tab.click("Close the fence")
  expect are_near(saved(tab).paddock.fence, triangle)
}

test "a fence that's given up leaves the old paddock, and isn't there the next time" {
  tab = sketched(triangle)
  tab.press("escape")
  expect saved(tab) == plain_project() and tab.is_visible("Handle 1")
  choose(tab, "Draw a new paddock")
  tab.click("Replace")
  expect tab.is_disabled("Back a corner") and tab.is_disabled("Close the fence")
}

test "the Fence tool's key, or Escape in a field, doesn't throw away a half-drawn fence" {
  tab = sketched(triangle)
  if each(true, false) { tab.press("f") } else { tab.press_in("Width (m)", "escape") }
  expect tab.count(css("#map circle")) == 3 and tab.is_visible("Close the fence")
}

test "no shortcut loses a corner, but Undo and Cancel when they're pressed outside a field" {
  set_time_limit(120s)
  tab = sketched(triangle)
  for command in commands.all {
    keys = command.keys.replace("mod", "ctrl")
    tab.press_in("Width (m)", keys)
    if command.id is not (:undo | :cancel) { tab.press_in("Zoom in", keys) }
    expect tab.count(css("#map circle")) == 3 and tab.is_visible("Close the fence")
  }
}
