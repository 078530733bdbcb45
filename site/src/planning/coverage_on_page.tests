// The areas that the page gives and shades, for the same paddock facing different ways.
import math { pi }
import test_tabs { BrowserTab }
import ../geometry/point { Point }
import ../geometry/polygon
import ../project { Project }
import ../testing/outlines { turned }
import ../testing/paddocks { rectangle }
import ../testing/page_readings { amount, drawn, figure }
import ../testing/page_steps { open_with }
import ../testing/surveys { is_within_allowance }
import ./machine { Machine }
import ./paddock { Paddock }

with test_tabs

fn open_turned(project: Project, angle: F64) -> BrowserTab {
  open_with(Project {
    ..copy project,
    paddock: Paddock { fence: project.paddock.fence.map(it => turned(it, angle)) },
    guide: project.guide.map(it => turned(it, angle)),
  })
}

fn shaded_area(tab: BrowserTab, class: Str) -> F64 { drawn(tab, class).sum(polygon.area) }

test "a sliver that's missed and one that's sown twice are measured and shaded, facing any way" {
  // Each sliver is 0.9 m by 1,952 m, and the laps' corners miss 379 m².
  angle = each(0.0, 1.0, 30.0, 45.0, 90.0) * pi / 180.0
  tab = open_turned(
    Project {
      paddock: rectangle(2000, 1596),
      guide: [Point(100, 30.9), Point(1900, 30.9)],
      machine: Machine { width: 12.0, turning_radius: 9.0 },
    },
    angle,
  )

  expect figure(tab, "Seed sown twice") == "14 kg on 0.18 ha"
  expect figure(tab, "Missed").starts_with("0.21 ha")
  for (class, level, area) in [("missed", 24.45, 2136.0), ("doubled", 1572.45, 1757.0)] {
    expect shaded_area(tab, class).is_near(area, 30.0)
    shapes = drawn(tab, class)
    for x in 1..20 {
      shaded = [-0.6, 0.0, 0.6].map(aside => {
        point = turned(Point(100.0 * F64(x), level + aside), angle)
        shapes.any(it => polygon.depth(it, point) > 0.0)
      })

      expect shaded == [false, true, false]
    }
  }
}

test "the wedges at the passes' ends are measured and shaded, facing any way" {
  // 260 passes each miss 28.1 m² at both ends, and sow as much twice. The corners add the rest.
  tab = open_turned(
    Project {
      paddock: Paddock {
        fence: [Point(2000, 0), Point(4000, 2000), Point(2000, 4000), Point(0, 2000)],
      },
      guide: [Point(2000, 500), Point(2000, 3500)],
    },
    each(0.0, pi / 4.0),
  )

  expect figure(tab, "Turns").ends_with("261 passes, 2 laps")
  expect is_within_allowance(10_000.0 * amount(tab, "Seed sown twice", unit: "ha"), 14_700.0)
  expect is_within_allowance(10_000.0 * amount(tab, "Missed"), 15_100.0)
  expect is_within_allowance(shaded_area(tab, "doubled"), 14_700.0)
  expect is_within_allowance(shaded_area(tab, "missed"), 15_100.0)
}
