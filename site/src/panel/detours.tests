// What the page says of turns that have to go round something, and of those that can't be made.
import test_tabs { css }
import ../geometry/point { Point }
import ../pages { drawn, figures, open_with, plain_project, verdict }
import ../planning/fixtures { rectangle }
import ../planning/machine { Machine }
import ../planning/paddock { Paddock, Tree }
import ../project { Kept, Project }

with test_tabs

const none_recommended = "None of these can be driven, so none is recommended."

fn with_trees(trees: List<Tree>) -> Project {
  Project { paddock: rectangle(600, 405, trees), guide: [Point(100, 202.5), Point(500, 202.5)] }
}

fn tree(x: F64, y: F64) -> Tree { Tree { at: Point(x, y), radius: 5.0 } }

test "one tree in open ground doesn't stop the cheaper layout from being recommended" {
  across = Kept { name: "Across", guide: [Point(307.5, 100), Point(307.5, 300)] }
  tab = open_with(Project { ..with_trees([tree(140, 150)]), kept: [across] })
  expect verdict(tab) == "The machine can drive this"
  expect figures(tab)[1] == "Turns 30 27 passes, 4 laps"
  expect figures(tab)[3] == "Covered 24.22 ha of 24.29 ha"
  expect drawn(tab, "blocked").is_empty() and drawn(tab, "turns").size == 30
  expect tab.texts(css(".comparison .name")) == ["Across", "Your line Recommended"]
  tab.click("Driving order")
  expect tab.count(css(".run-sheet .badge")) == 0
}

test "a detour is counted as it's drawn, and is played" {
  tab = open_with(with_trees([tree(140, 150)]))
  turns = drawn(tab, "turns")
  lifted = turns.sum(
    points => List.filled_by(points.size - 1, i => points[i].distance_to(points[i + 1])).sum()
  )
  expect figures(tab)[0].ends_with(" {(lifted / 1000.0).to_fixed(1)} km not sowing")

  // The 29th turn goes from the tree's lap to the fence's, and keeps a wing off the tree.
  detour = turns[28]
  expect detour[0].distance_to(Point(140, 150)) < 30.0 and detour[detour.size - 1].x < 30.0
  expect detour.all(point => point.distance_to(Point(140, 150)) > 12.1)
  tab.click("Driving order")
  tab.click("Lap 2, part 1")
  expect drawn(tab, "wheelings + .ahead") == [detour]
}

test "the machine finds its way round one, two or three trees" {
  clump = Tree { at: Point(380, 210), radius: 10.0 }
  (trees, turns) = each<(List<Tree>, Text)>(
    ([tree(100, 110)], "Turns 31 28 passes, 4 laps"),
    ([tree(250, 300), tree(230, 180)], "Turns 36 31 passes, 6 laps"),
    ([tree(160, 210), tree(290, 250), clump], "Turns 45 38 passes, 8 laps"),
  )

  tab = open_with(with_trees(trees))
  expect verdict(tab) == "The machine can drive this" and figures(tab)[1] == turns
}

test "a lane that's narrower than the machine is no way through" {
  corners = [
    (0, 0), (200, 0), (200, 96), (260, 96), (260, 0), (460, 0), (460, 200), (260, 200), (260, 104),
    (200, 104), (200, 200), (0, 200),
  ]
  tab = open_with(Project {
    paddock: Paddock { fence: corners.map(((x, y)) => Point(F64(x), F64(y))) },
    guide: [Point(50, 97.5), Point(150, 97.5)],
  })

  expect tab.texts(css(".comparison .name")) == ["Your line No room to turn"]
  expect tab.is_visible(none_recommended) and not drawn(tab, "blocked").is_empty()
}

test "no detour helps where the strip is too narrow to turn in" {
  machine = Machine { width: 10.0, turning_radius: 9.0, laps: 1 }
  tab = open_with(Project { ..plain_project(), machine })
  expect verdict(tab) == "8 turns have no room" and tab.is_visible(none_recommended)
}
