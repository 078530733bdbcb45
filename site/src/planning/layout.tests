import ../geometry/point { Point }
import ../geometry/track { Track }
import ../testing/paddocks { among_dams, rectangle, some_guide, some_machine }
import ./paddock { Tree }

// The top of this arch has a radius of 177.8 m, at y = 100.
const arch: Guide = [Point(100, 400), Point(500, 100), Point(900, 400)]

test "a bend of under half the width is too tight, however sharply the machine can turn" {
  // The fourth pass inside the arch has a radius of 20.2 m for one width, and 19.4 m for the other.
  (width, verdict, tight) = each((39.4, Verdict.drivable, 0), (39.6, Verdict.too_tight, 1))
  layout = Layout(Job(rectangle(1000, 305), Machine { width, turning_radius: 5.0, laps: 1 }), arch)
  expect layout.verdict() == verdict and layout.tight_pass_count() == tight
  expect (layout.tightest_bend() else 0.0).is_near(177.78 - 4.0 * width, 0.01)
}

test "a bend of under the turning radius is too tight, however narrow the machine" {
  // The 16th pass inside the arch is the last, and has a radius of 17.78 m.
  (turning_radius, tight) = each((17.7, 0), (17.8, 1))
  layout = Layout(Job(rectangle(1000, 285), Machine { width: 10.0, turning_radius }), arch)
  expect layout.tight_pass_count() == tight and (layout.verdict() == :too_tight) == (tight > 0)
}

// How far a track's line comes inside half a width of a tree, or its wings inside the tree.
fn depth_into(track: Track, tree: Tree, machine: Machine) -> F64 {
  var deepest = tree.radius + machine.width / 2.0 - track.nearest(tree.at).away
  for i in 1..track.waypoints.size {
    for wing in [-machine.width / 2.0, machine.width / 2.0] {
      (from, to) = (track.waypoints[i - 1].pose.beside(wing), track.waypoints[i].pose.beside(wing))
      deepest = max(deepest, tree.radius - tree.at.distance_to_segment(from, to))
    }
  }

  deepest
}

// The owner allows 5 cm inside a hole, and "Keep my work" lets a hole stick out of its tree by 2.
test "nothing is sown more than 3 cm inside a tree of any size" (ground: u32, rig: u32, line: u32) {
  set_time_limit(120s)
  (paddock, machine) = (among_dams(ground), some_machine(rig))
  job = Job(paddock, machine)
  for pass in job.passes_in_reach(some_guide(line)) + job.all_laps {
    // A pass that folds is never driven.
    if pass.course is :line(_) and not can_follow(pass, machine) { continue }
    for tree in paddock.trees { expect depth_into(pass.track, tree, machine) <= 0.03 }
  }
}
