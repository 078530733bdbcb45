// The poses in which a detour might pass the obstacles: rings of them round each tree, and round
// each corner of the fence that juts into the paddock.
import math { pi, tau }
import ../geometry/point { Point, Pose }
import ../geometry/polygon
import ./machine { Machine }
import ./paddock { Paddock }

const ring_size = 12

pub fn round_obstacles(paddock: Paddock, machine: Machine) -> List<Pose> {
  var found = paddock.trees.flat_map(tree => {
    ring(Pose { at: tree.at, heading: Point(1, 0) }, berth(tree.radius, machine))
  })

  // A corner has a turning circle that runs smoothly onto each of its fences, so that the machine
  // can line up with a lane. The spare hundredth keeps rounding from making that too tight.
  inset = berth(0.0, machine)
  swing = max(inset, machine.turning_radius * 1.01)
  for joint in polygon.joints(paddock.fence) {
    // A spare gate is only one more place to try. So unlike the laps, this needs no allowance for
    // a corner that only juts in by rounding.
    if joint.jut() <= 0.0 { continue }
    for heading in [joint.before.heading(), joint.after.heading()] {
      found.extend(ring(Pose { at: joint.at(), heading }.shifted(inset - swing), swing))
    }
  }

  found.retain(gate => paddock.clearance(gate.at) >= machine.half_width())
  found + found.map(gate => gate.reversed())
}

// How far out a ring has to be for a wing to clear an obstacle, even midway between two gates.
fn berth(obstacle_radius: F64, machine: Machine) -> F64 {
  (obstacle_radius + machine.half_width()) / (pi / F64(ring_size)).cos()
}

// The gates have the center on their left, and the first faces the way that it does.
fn ring(center: Pose, radius: F64) -> List<Pose> {
  List.filled_by(ring_size, i => {
    heading = Point.at_angle(center.heading.angle() + F64(i) * tau / F64(ring_size))
    Pose { ..center, heading }.shifted(radius)
  })
}
