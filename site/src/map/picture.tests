import test_tabs { css, open_tab }
import ../geometry/polygon
import ../project { Project }
import ../testing/page_readings { drawn }
import ../testing/page_steps { open_with }
import ../testing/projects { arched_project, plain_project }

with test_tabs

test "the first screen has a paddock, with trees and trouble to look at" {
  tab = open_tab("/")
  expect tab.count(css(".tree")) == 2 and not drawn(tab, "tight").is_empty()
}

test "the map draws each pass once, with a turn from its end to the next one's start" {
  tab = open_with(plain_project())
  (passes, turns) = (drawn(tab, "passes"), drawn(tab, "turns"))
  expect passes.size == 8 and turns.size == 7
  expect passes[..2] == [[Point(20, 25), Point(280, 25)], [Point(280, 35), Point(20, 35)]]
  for i, turn in turns {
    expect turn.first() == passes[i].last() and turn.last() == passes[i + 1].first()
  }

  expect drawn(tab, "tight").is_empty() and drawn(tab, "blocked").is_empty()
}

test "a line that's 3 m too far south misses a strip in the north, and doubles one in the south" {
  tab = open_with(Project { ..plain_project(), guide: [Point(50, 48), Point(250, 48)] })
  (class, expected) = each(("missed", [20.5, 21.5, 22.5]), ("doubled", [80.5, 81.5, 82.5]))
  shapes = drawn(tab, class)
  levels = List.filled_by(100, y => F64(y) + 0.5)
  expect levels.filter(y => shapes.any(it => polygon.depth(it, Point(150, y)) > 0.0)) == expected
}

test "the bends that are too tight are marked where they are" {
  tab = open_with(arched_project())

  marks = drawn(tab, "tight").map(it => polygon.bounds(it))
  expect marks.size == 3
  expect marks.all(it => it.middle().x.is_near(500.0, 0.2)) and marks[0].low.y == 260.0
}

test "the scale bar is a sixth as long as a paddock of 300 m" {
  tab = open_with(plain_project())
  expect tab.texts(css(".scale")) == ["50 m"]
  paddock_pixels = tab.bounding_box(css("path.ground")).width
  expect tab.bounding_box(css(".scale")).width.is_near(paddock_pixels / 6.0, 0.5)
}
