import test_tabs { css, wait }
import ../geometry/point { Point }
import ../testing/page_readings { drawn }
import ../testing/page_steps { enter, open_with }
import ../testing/projects { plain_project }

with test_tabs

test "the slider shows what has been sown so far" {
  // A fifth of 3,090 m is two passes, two turns of 15.7 m and about 67 m more.
  tab = open_with(plain_project())
  tab.type("Distance driven", "200")
  expect tab.is_visible("0.6 of 3.1 km") and drawn(tab, "sown").size == 2
  [start, end] = drawn(tab, "sowing")[0] else panic("the pass is straight")
  expect start == Point(20, 45) and end.distance_to(Point(87, 45)) < 2.0
}

test "a drive can be paused, and ends on the finished layout" {
  tab = open_with(plain_project())
  tab.set_frame_rate(4)
  tab.click("Drive it")
  wait(25s)
  tab.click("Pause")
  wait(25s)
  expect tab.is_visible("1.0 of 3.1 km") and tab.count(css(".seeder")) == 1
  tab.click("Drive it")
  wait(52s)
  expect tab.count(css(".seeder")) == 0 and tab.is_visible("Drive it")
}

test "skipping to the end of a drive brings the handles back" {
  tab = open_with(plain_project())
  expect tab.is_disabled("Skip to the end")
  tab.type("Distance driven", "500")
  expect tab.is_visible("1.5 of 3.1 km") and not tab.is_visible("Handle 1")
  tab.click("Skip to the end")
  expect tab.is_visible("3.1 of 3.1 km") and tab.is_visible("Handle 1")
}

test "changing the layout ends a drive, even one that's past the new layout's last pass" {
  tab = open_with(plain_project())
  tab.type("Distance driven", "990")
  enter(tab, "Width (m)", "20")
  expect tab.count(css(".seeder")) == 0 and tab.is_visible("Handle 1")
}
