import test_tabs { becomes_true }
import ../geometry/point { Point }
import ../project { Project }
import ../testing/page_readings { drawn, layout_names, saved }
import ../testing/page_steps { enter, open_with, suggest_layouts }
import ../testing/projects { arched_project, plain_project }

with test_tabs

test "easing leaves a curve, with no bend that's too tight" {
  tab = open_with(arched_project())
  tab.click("Ease the curve")
  expect drawn(tab, "tight").is_empty() and not tab.is_visible("Ease the curve")
  expect saved(tab).guide[0].y - saved(tab).guide[1].y > 250.0
}

test "suggestions join the comparison, once, and leave the line alone" {
  crooked = Project { ..plain_project(), guide: [Point(50, 30), Point(250, 60)] }
  tab = open_with(crooked)
  for _ in 0..2 {
    suggest_layouts(tab)
    expect layout_names(tab) == ["Straight 1 Recommended", "Refined 1", "Your line"]
  }

  expect saved(tab).guide == crooked.guide
}

test "a search that finds nothing says so" {
  tab = open_with(plain_project())
  enter(tab, "Strip (laps)", "6")
  tab.click("Suggest layouts")
  expect becomes_true(
    60s,
    () => tab.is_visible("No drivable line was found. Try another number of laps."),
  )
  expect saved(tab).kept.is_empty()
}
