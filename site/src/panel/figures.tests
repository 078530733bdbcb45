import test_tabs { css }
import ../geometry/point { Point }
import ../planning/advice { Prices }
import ../planning/machine { Machine }
import ../planning/paddock { Tree }
import ../project { Project }
import ../testing/paddocks { rectangle }
import ../testing/page_readings { drawn, figure, figures, layout_names, verdict }
import ../testing/page_steps { enter, open_with }
import ../testing/projects { arched_project, plain_project }

with test_tabs

test "the figures for a line that's 3 m out are those worked out by hand" {
  // 3 m by 260 m is sown twice, and as much is missed, as well as 173 m² in the laps' corners.
  tab = open_with(Project { ..plain_project(), guide: [Point(50, 48), Point(250, 48)] })
  expect verdict(tab) == "The machine can drive this"
  expect figures(tab) == [
    "Distance 3.1 km 0.1 km not sowing",
    "Turns 7 6 passes, 2 laps",
    "Seed sown twice 6 kg on 0.08 ha",
    "Covered 2.90 ha of 3.00 ha",
    "Missed 0.10 ha 3.2% of the ground",
    "Cost $99 driving and waste",  // Driving is $55.60, turns $10.50, seed $4.70 and crop $28.60.
  ]
}

test "ground that's sown three times counts once in hectares, and twice in seed" {
  // Both laps swing round the tree, over ground that the passes have sown. A count on a grid finds
  // 3,320 m² that's sown again, of which 1,674 m² is sown three times.
  tab = open_with(Project {
    ..plain_project(),
    paddock: rectangle(300, 300, [Tree { at: Point(150, 50), radius: 2.0 }]),
    machine: Machine { width: 10.0, turning_radius: 40.0 },
    prices: Prices { seed_rate: 100.0 },
  })

  expect figure(tab, "Seed sown twice") == "50 kg on 0.33 ha"
  expect tab.texts(css(".comparison tbody tr:has(.name) td"))[3] == "50"
}

test "the verdict follows the turning radius" {
  tab = open_with(arched_project())
  expect verdict(tab) == "3 passes bend too tightly"
  expect tab.is_visible("The tightest bend is a corner. The machine needs a radius of 20 m.")
  enter(tab, "Turning radius (m)", "7.7")
  expect verdict(tab) == "1 pass bends too tightly"
}

test "a bend that would drag the inner wing backward is marked everywhere, until it's eased" {
  // The fourth pass inside the arch has a radius of 17.8 m.
  machine = Machine { width: 40.0, turning_radius: 5.0, laps: 1 }
  tab = open_with(Project { ..arched_project(), machine })
  expect verdict(tab) == "1 pass bends too tightly" and drawn(tab, "tight").size == 1
  expect tab.is_visible(
    "The tightest bend is 17.7 m. The machine needs a radius of 20 m to keep its inner wing moving."
  )
  expect layout_names(tab) == ["Your line Too tight"]
  tab.click("Driving order")
  expect tab.texts(css(".run-sheet td:has(.badge)")) == ["Right 4 Too tight"]
  tab.click("Ease the curve")
  expect verdict(tab) == "The machine can drive this" and drawn(tab, "tight").is_empty()
}

test "turns that don't fit are marked, until the strip is widened as the page suggests" {
  tab = open_with(plain_project())
  enter(tab, "Turning radius (m)", "9")
  enter(tab, "Strip (laps)", "1")

  // The start is marked too, but it isn't a turn.
  expect verdict(tab) == "8 turns have no room" and drawn(tab, "blocked").size == 9
  enter(tab, "Strip (laps)", "2")
  expect verdict(tab) == "The machine can drive this"
  enter(tab, "Strip (laps)", "5")
  expect verdict(tab) == "There's no room for a pass"
}

test "lifting late adds the pass that sows a narrow gap" {
  tab = open_with(Project { ..plain_project(), guide: [Point(50, 48), Point(250, 48)] })
  tab.type("Lift the seeder", "Late: fewer gaps")
  expect figure(tab, "Turns") == "8 7 passes, 2 laps"
  expect figure(tab, "Seed sown twice") == "21 kg on 0.26 ha"
}

test "a width is kept after a reload, and one that makes no sense is turned down" {
  tab = open_with(plain_project())
  enter(tab, "Width (m)", "12")
  tab.type("Width (m)", each("0", "wide", "", "41"))
  tab.click(css("h1"))
  expect tab.value("Width (m)") == "12"
  tab.reload()
  expect tab.value("Width (m)") == "12" and figure(tab, "Turns") == "5 4 passes, 2 laps"
}
