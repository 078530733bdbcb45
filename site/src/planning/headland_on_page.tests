// Which laps the page sends the machine round, where the turning circle pushes them together.
import test_tabs
import ../geometry/point { Point }
import ../project { Project }
import ../testing/paddocks { rectangle }
import ../testing/page_readings { drawn, figure, verdict }
import ../testing/page_steps { open_with }
import ./machine { Machine }
import ./paddock { Tree }

test "of two laps that are 35 cm apart only the outer is driven, but two that are 5 m apart both are"
    with test_tabs {
  (machine, radii, counts) = each<(Machine, List<F64>, Text)>(
    (Machine { width: 9.0, turning_radius: 15.0, laps: 3 }, [15.5, 24.5], "49 45 passes, 5 laps"),
    (Machine { width: 12.0, turning_radius: 15.0 }, [15.15, 20.0], "36 33 passes, 4 laps"),
  )

  tree = Tree { at: Point(300, 200), radius: 2.0 }
  tab = open_with(Project {
    paddock: rectangle(600, 405, [tree]),
    guide: [Point(100, 202.5), Point(500, 202.5)],
    machine,
  })

  expect verdict(tab) == "The machine can drive this" and figure(tab, "Turns") == counts
  laps = drawn(tab, "passes").filter(it => it.all(point => point.distance_to(tree.at) < 30.0))
  expect laps.size == 2
  expect radii.all(radius => laps.any(it => it[0].distance_to(tree.at).is_near(radius, 0.1)))
}
