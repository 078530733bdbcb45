import test_tabs { css, open_tab }
import ../planning/paddock { Tree }
import ../testing/page_readings { drawn, figure, figures, saved, view_box }
import ../testing/page_steps { click_at, drag, open_with, pull }
import ../testing/projects { plain_project }
import ../testing/surveys { are_near }

with test_tabs

test "the passes follow a drag, which is saved when it ends and undone in one step" {
  tab = open_with(plain_project())
  pull(tab, Point(100, 45), Point(100, 60))
  tab.point_at(css("#map"), 100, 48)
  expect are_near(drawn(tab, "passes")[0], [Point(20, 28), Point(280, 28)])
  expect saved(tab) == plain_project()
  tab.pointer_up()
  tab.click("Undo")
  expect saved(tab) == plain_project() and tab.is_disabled("Undo")
  tab.press("ctrl+shift+z")
  expect are_near(saved(tab).guide, [Point(50, 48), Point(250, 48)])
}

test "a handle is pulled out of the line, nudged by the keys, and removed" {
  tab = open_with(plain_project())
  drag(tab, Point(150, 45), Point(150, 25))
  tab.press("shift+right")
  expect are_near(saved(tab).guide, [Point(50, 45), Point(160, 25), Point(250, 45)])
  tab.press("delete")
  expect saved(tab) == plain_project()
  tab.click("Handle 1")
  tab.click("Remove")
  expect tab.is_visible("A line has from 2 to 12 handles.") and saved(tab) == plain_project()
}

test "a drag that's interrupted by a key changes nothing, however it goes on" {
  tab = open_with(plain_project())
  before = figures(tab)
  pull(tab, Point(150, 45), Point(150, 10))
  expect figures(tab) != before
  tab.press(each("escape", "ctrl+z", "t"))
  tab.point_at(css("#map"), 150, 80)
  tab.pointer_up()
  expect figures(tab) == before and saved(tab) == plain_project() and tab.is_disabled("Undo")
}

test "a second finger, or a call coming in, gives up a drag" {
  tab = open_with(plain_project())
  before = figures(tab)
  tab.finger_down(css("#map"), 50, 45)
  tab.finger_move(css("#map"), 50, 80)
  expect figures(tab) != before
  if each(true, false) {
    tab.cancel_touch()
  } else {
    tab.finger_down(css("#map"), 200, 90, finger: 2)
  }

  expect figures(tab) == before and saved(tab) == plain_project()
}

test "a corner stops short of crossing the fence, and says why" {
  tab = open_with(plain_project())
  tab.click("Fence")
  pull(tab, Point(0, 0), Point(100, 0))
  tab.point_at(css("#map"), 150, 130)
  expect tab.is_visible("A fence can't cross or touch itself.")
  tab.pointer_up()
  expect are_near(saved(tab).paddock.fence[..1], [Point(100, 0)])
  expect figure(tab, "Covered").ends_with("of 2.50 ha")
}

test "a tree is planted, moved, sized and removed" {
  tab = open_with(plain_project())
  tab.click("Trees")
  click_at(tab, Point(100, 50))
  expect figure(tab, "Turns").contains("12 passes, 4 laps")
  drag(tab, Point(100, 50), Point(200, 50))
  tab.press_in("Size of tree 1", "shift+right")
  [tree] = saved(tab).paddock.trees else panic("there's one tree")
  expect are_near([tree.at], [Point(200, 50)]) and tree.radius.is_near(16.0, 1e-6)
  expect figure(tab, "Covered").ends_with("of 2.92 ha")
  tab.click("Remove")
  expect saved(tab) == plain_project()
}

test "shrinking a small tree by the keys stops at the least size" {
  tab = open_with(plain_project())
  tab.click("Trees")
  click_at(tab, Point(100, 50))
  for _ in 0..2 {
    tab.press_in("Size of tree 1", "shift+left")
    expect saved(tab).paddock.trees[0].radius == 2.0
  }
}

test "each arrow moves a tree's rim just as far east or west as it points" {
  set_time_limit(120s)
  tab = open_with(plain_project())
  tab.click("Trees")
  click_at(tab, Point(100, 50))
  var radius = 6.0
  for (shift, meters) in [("", 1.0), ("shift+", 10.0)] {
    for (arrow, eastward) in [("up", 0.0), ("down", 0.0), ("left", -1.0), ("right", 1.0)] {
      tab.press_in("Size of tree 1", "{shift}{arrow}")
      radius = max(radius + eastward * meters, 2.0)
      expect saved(tab).paddock.trees[0].radius.is_near(radius, 1e-6)
    }
  }
}

test "a tree that has been undone can't be removed as well" {
  tab = open_with(plain_project())
  tab.click("Trees")
  click_at(tab, Point(100, 50))
  tab.press("ctrl+z")
  tab.press("delete")
  tab.press("left")
  expect saved(tab) == plain_project() and not tab.is_visible("Remove") and tab.is_enabled("Redo")
}

test "after a pan and a zoom, a handle still lands under the pointer" {
  tab = open_with(plain_project())
  before = view_box(tab)
  drag(tab, Point(200, 80), Point(130, 90))
  tab.click("Zoom in")
  expect view_box(tab) != before
  drag(tab, Point(250, 45), Point(230, 70))
  expect are_near(saved(tab).guide, [Point(50, 45), Point(230, 70)])
}

test "a change in another tab ends a drag here, and can't be undone from here" {
  tab = open_with(plain_project())
  other = open_tab("/")
  tab.press_in("Handle 1", "left")
  pull(tab, Point(250, 45), Point(250, 80))
  other.type("Lift the seeder", "Late: fewer gaps")
  tab.point_at(css("#map"), 250, 90)
  tab.pointer_up()
  expect saved(tab).machine.lift == :late and saved(tab).guide == [Point(49, 45), Point(250, 45)]
  expect tab.is_disabled("Undo")
}

test "a tree can be planted and moved by the keys alone" {
  tab = open_with(plain_project())
  tab.press("t")
  tab.press_in("Add a tree", "enter")
  tab.press("shift+up")
  expect saved(tab).paddock.trees.map(it => it.at) == [Point(150, 40)]
}

test "a 41st tree is refused, until Backspace has removed one" {
  set_time_limit(120s)
  var wooded = plain_project()
  wooded.paddock.trees = List.filled_by(40, i => Tree { at: Point(7.0 * F64(i), 0), radius: 2.0 })
  tab = open_with(wooded)
  tab.click("Trees")
  tab.click("Add a tree")
  expect tab.is_visible("A paddock can have up to 40 trees.") and saved(tab) == wooded
  tab.press_in("Tree 40", "backspace")
  expect saved(tab).paddock.trees == wooded.paddock.trees[..39]
  tab.click("Add a tree")
  expect saved(tab).paddock.trees.size == 40
}

test "a corner can be added and moved by the keys alone" {
  tab = open_with(plain_project())
  tab.click("Fence")
  tab.press_in("Add a corner after corner 1", "enter")
  expect saved(tab).paddock.fence[1] == Point(150, 0)
  tab.press_in("Corner 2", "shift+up")
  expect saved(tab).paddock.fence[1] == Point(150, -10)
  expect figure(tab, "Covered").ends_with("of 3.15 ha")
  expect figure(tab, "Turns") == "8 7 passes, 2 laps"
}

test "after a zoom, 0 shows just what the map did at first" {
  tab = open_with(plain_project())
  before = view_box(tab)
  tab.click("Zoom in")
  expect view_box(tab) != before
  tab.press("0")
  expect view_box(tab) == before
}

test "with nothing selected, the arrows pan the map, even during a drive" {
  tab = open_with(plain_project())
  tab.click("Zoom in")
  if each(false, true) { tab.type("Distance driven", "500") }
  expect tab.attribute(css("#map"), "tabindex") == "0"
  for (arrow, way) in [("right", Point(1, 0)), ("up", Point(0, -1))] {
    before = view_box(tab).low
    tab.press_in(css("#map"), arrow)
    shift = view_box(tab).low - before
    expect shift.length() > 10.0 and shift.unit().distance_to(way) < 1e-6
  }

  expect saved(tab) == plain_project()
}

test "an arrow that moves a handle leaves the map where it is" {
  tab = open_with(plain_project())
  before = view_box(tab).low
  tab.press_in("Handle 1", "left")
  expect saved(tab).guide[0] == Point(49, 45) and view_box(tab).low == before
}
