// What the page says of turns that have to go round something, of those that can't be made, and of
// a first pass that the machine would have to be backed onto.
import test_tabs { BrowserTab, css }
import ../geometry/point { Point, Pose, points }
import ../geometry/track { Track }
import ../project { Kept, Project }
import ../testing/paddocks { rectangle }
import ../testing/page_readings { amount, drawn, figure, layout_names, verdict }
import ../testing/page_steps { enter, open_with }
import ../testing/projects { cornered_project, plain_project }
import ../testing/surveys { least_clearance }
import ./machine { Machine }
import ./paddock { Paddock, Tree, TreeRadius }

with test_tabs

const none_recommended = "None of these can be driven, so none is recommended."

fn with_trees(trees: List<Tree>) -> Project {
  Project { paddock: rectangle(600, 405, trees), guide: [Point(100, 202.5), Point(500, 202.5)] }
}

fn tree(x: F64, y: F64, radius: TreeRadius = 5.0) -> Tree { Tree { at: Point(x, y), radius } }

fn length_of(points: [Point]) -> F64 {
  List.filled_by(points.size - 1, i => points[i].distance_to(points[i + 1])).sum()
}

// The most by which a turn on the map is longer than the straight line between its ends.
fn greatest_excess(tab: BrowserTab) -> F64 {
  excesses = drawn(tab, "turns").map(it => length_of(it) - it[0].distance_to(it[it.size - 1]))
  excesses.max() else panic("a turn is drawn")
}

test "one tree in open ground doesn't stop the cheaper layout from being recommended" {
  across = Kept { name: "Across", guide: [Point(307.5, 100), Point(307.5, 300)] }
  tab = open_with(Project { ..with_trees([tree(140, 150)]), kept: [across] })
  expect verdict(tab) == "The machine can drive this"
  expect figure(tab, "Turns") == "30 27 passes, 4 laps"
  expect figure(tab, "Covered") == "24.22 ha of 24.29 ha"
  expect drawn(tab, "blocked").is_empty() and drawn(tab, "turns").size == 30
  expect layout_names(tab) == ["Across", "Your line Recommended"]
  tab.click("Driving order")
  expect tab.count(css(".run-sheet .badge")) == 0
}

test "a detour is counted as it's drawn, and is played" {
  tab = open_with(with_trees([tree(140, 150)]))
  turns = drawn(tab, "turns")
  lifted = turns.sum(length_of)
  expect figure(tab, "Distance").ends_with(" {(lifted / 1000.0).to_fixed(1)} km not sowing")

  // The 29th turn goes from the tree's lap to the fence's, and keeps a wing off the tree.
  detour = turns[28]
  expect detour[0].distance_to(Point(140, 150)) < 30.0 and detour[detour.size - 1].x < 30.0
  expect detour.all(point => point.distance_to(Point(140, 150)) > 12.1)
  tab.click("Driving order")
  tab.click("Lap 2, part 1")
  expect drawn(tab, "wheelings + .ahead") == [detour]
}

test "the machine finds its way round one, two or three trees" {
  clump = tree(380, 210, radius: 10.0)
  (trees, turns) = each<(List<Tree>, Text)>(
    ([tree(100, 110)], "31 28 passes, 4 laps"),
    ([tree(250, 300), tree(230, 180)], "36 31 passes, 6 laps"),
    ([tree(160, 210), tree(290, 250), clump], "45 38 passes, 8 laps"),
  )

  tab = open_with(with_trees(trees))
  expect verdict(tab) == "The machine can drive this" and figure(tab, "Turns") == turns
}

test "the way from one tree's laps to the next is short, as it's drawn, counted and played" {
  tab = open_with(with_trees([tree(290, 210, radius: 10.0), tree(220, 290)]))
  expect verdict(tab) == "The machine can drive this"
  expect figure(tab, "Turns") == "39 34 passes, 6 laps" and amount(tab, "Covered") == 24.13
  expect greatest_excess(tab) <= 200.0 and amount(tab, "Distance") <= 18.6

  turns = drawn(tab, "turns")
  expect figure(tab, "Distance")
    .ends_with(" {(turns.sum(length_of) / 1000.0).to_fixed(1)} km not sowing")

  // The 36th turn joins the two trees. A way of 153 m has been plotted by hand.
  expect 133.0 < length_of(turns[35]) < 160.0
  tab.click("Driving order")
  tab.click(tab.texts(css(".run-sheet button.link"))[36])
  expect drawn(tab, "wheelings + .ahead") == [turns[35]]
}

test "no turn goes the long way round three trees, eight trees or none" {
  eight = Project {
    paddock: Paddock {
      fence: [Point(0, 0), Point(1000, 15), Point(1020, 700), Point(-10, 680)],
      trees: points([(252, 487), (439, 295), (670, 257), (636, 347)])
          .map(at => Tree { at, radius: 4.0 })
        + [tree(512, 321, radius: 6.0), tree(323, 339, radius: 6.0)]
        + [tree(702, 175, radius: 10.0), tree(828, 255, radius: 10.0)],
    },
    guide: [Point(100, 423), Point(900, 257)],
  }

  three = with_trees([tree(160, 210), tree(290, 250), tree(380, 210, radius: 10.0)])
  (project, turns, kilometers) = each<(Project, Text, F64)>(
    (three, "45 38 passes, 8 laps", 19.0),
    (eight, "110 93 passes, 18 laps", 54.5),
    (with_trees([]), "24 23 passes, 2 laps", 17.1),
  )

  tab = open_with(project)
  expect verdict(tab) == "The machine can drive this" and figure(tab, "Turns") == turns
  expect greatest_excess(tab) <= 200.0 and amount(tab, "Distance") <= kilometers
  if project.paddock.trees.is_empty() { expect amount(tab, "Cost") <= 360.0 }
}

test "a long way round doesn't get the dearer line recommended" {
  tab = open_with(Project {
    ..with_trees([tree(160, 240), tree(440, 230), tree(230, 150)]),
    guide: [Point(100, 195), Point(500, 195)],
    kept: [Kept { name: "Lower", guide: [Point(100, 207), Point(500, 207)] }],
  })

  expect layout_names(tab) == ["Lower", "Your line Recommended"]
  (kilometers, cost) = (amount(tab, "Distance"), amount(tab, "Cost"))
  expect greatest_excess(tab) <= 200.0 and kilometers <= 19.8 and cost <= 520.0
  row = tab.texts(css(".comparison tbody tr"))[1]
  expect row.contains(" {kilometers.to_fixed(1)} ") and row.ends_with(" ${cost.to_fixed(0)}")
}

test "a turn from one arm of a U to the other goes round inside the fence" {
  fence =
    points([(0, 0), (600, 0), (600, 500), (400, 500), (400, 180), (200, 180), (200, 500), (0, 500)])
  paddock = Paddock { fence, trees: [tree(100, 400), tree(500, 400)] }
  tab = open_with(Project { paddock, guide: [Point(100, 97.5), Point(500, 97.5)] })
  expect verdict(tab) == "The machine can drive this"
  expect figure(tab, "Turns") == "65 60 passes, 6 laps" and amount(tab, "Distance") <= 19.9
  expect drawn(tab, "turns").any(it => it[0].x > 400.0 and it[it.size - 1].x < 200.0)
  for turn in drawn(tab, "turns") {
    track = Track.through(turn.map(at => Pose { at, heading: Point(1, 0) }))
    expect least_clearance(track, paddock) >= 7.1
  }
}

test "a lane that's narrower than the machine is no way through" {
  fence = points([
    (0, 0), (200, 0), (200, 96), (260, 96), (260, 0), (460, 0), (460, 200), (260, 200), (260, 104),
    (200, 104), (200, 200), (0, 200),
  ])
  tab = open_with(Project {
    paddock: Paddock { fence },
    guide: [Point(50, 97.5), Point(150, 97.5)],
  })

  expect layout_names(tab) == ["Your line No room to turn"]
  expect tab.is_visible(none_recommended) and not drawn(tab, "blocked").is_empty()
}

test "no detour helps where the strip is too narrow to turn in" {
  machine = Machine { width: 10.0, turning_radius: 9.0, laps: 1 }
  tab = open_with(Project { ..plain_project(), machine })
  expect verdict(tab) == "8 turns have no room" and tab.is_visible(none_recommended)
}

test "a layout that begins in a corner with no way in is turned down, and its start is marked" {
  tab = open_with(cornered_project())
  expect verdict(tab) == "There's no way onto the first pass"
  expect tab.has_text(css(".verdict p"), "Try a wider turning strip.")
  expect figure(tab, "Turns") == "37 36 passes, 2 laps"
  expect layout_names(tab) == ["Your line No room to turn"]
  expect tab.is_visible(none_recommended)
  expect drawn(tab, "blocked").map(it => it.last()) == [some(Point(30, 30))]
  expect drawn(tab, "turns").size == 37
  tab.click("Driving order")
  expect tab.texts(css(".run-sheet td:has(.badge)")) == ["Master line No way in"]
  expect tab.texts(css(".run-sheet button.link"))[0] == "Master line"
}

test "a wider strip or a nimbler machine has a way in, which isn't drawn or counted" {
  (field, entry, turns, counts) = each(
    ("Strip (laps)", "3", 33, "31 passes, 3 laps"),
    ("Turning radius (m)", "10", 37, "36 passes, 2 laps"),
  )

  tab = open_with(cornered_project())
  enter(tab, field, entry)
  expect verdict(tab) == "The machine can drive this"
  expect figure(tab, "Turns") == "{turns} {counts}"
  expect layout_names(tab) == ["Your line Recommended"]
  expect drawn(tab, "blocked").is_empty() and drawn(tab, "turns").size == turns
  tab.click("Driving order")
  expect tab.count(css(".run-sheet .badge")) == 0
}
