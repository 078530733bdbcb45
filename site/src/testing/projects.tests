// The projects that many tests start from.
import ../geometry/point { Point }
import ../planning/machine { Machine }
import ../planning/paddock { Paddock }
import ../project { Project }
import ./paddocks { rectangle }

// This has six passes of 260 m, at y = 25, 35 and so on, inside laps of 751.3 m and 671.3 m.
pub fn plain_project() -> Project {
  Project {
    paddock: rectangle(300, 100),
    guide: [Point(50, 45), Point(250, 45)],
    machine: Machine { width: 10.0, turning_radius: 5.0 },
  }
}

// This arch's radius is 177.8 m at y = 100, so it's under 20 m from the 16th pass inside it. The
// strip leaves room for three such passes, the last of which has folded into a corner.
pub fn arched_project() -> Project {
  Project {
    paddock: rectangle(1000, 305),
    guide: [Point(100, 400), Point(500, 100), Point(900, 400)],
    machine: Machine { width: 10.0, turning_radius: 20.0 },
  }
}

// One pass ends at (30, 30), pointing into the corner. Either turning circle there has its middle
// 18.7 m from the fence, and needs 23.5 m.
pub fn cornered_project() -> Project {
  Project {
    paddock: Paddock { fence: [Point(0, 0), Point(600, 0), Point(0, 400)] },
    guide: [Point(100, 100), Point(300, 300)],
    machine: Machine { turning_radius: 16.0 },
  }
}
