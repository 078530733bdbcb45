// Paddocks and measurements that several files' tests share.
import math { tau }
import random
import ../geometry/point { Point }
import ../geometry/track { Track }
import ./guide { Guide }
import ./machine { Lift, Machine }
import ./paddock { Paddock, Tree }

pub fn rectangle(width: F64, height: F64, trees: List<Tree> = []) -> Paddock {
  Paddock { fence: [Point(0, 0), Point(width, 0), Point(width, height), Point(0, height)], trees }
}

// A ragged paddock round the origin, with bays, and trees that may touch each other or the fence.
pub fn ragged_paddock(seed: u32) -> Paddock {
  var dice = random.new(seed)
  count = 4 + dice.below(9)
  fence = List.filled_by(count, i => {
    angle = (F64(i) + 0.6 * dice.float()) * tau / F64(count)
    Point.at_angle(angle) * (110.0 + 170.0 * dice.float())
  })

  trees = List.filled_by(dice.below(4), _ => Tree {
    at: Point(dice.float() - 0.5, dice.float() - 0.5) * 400.0,
    radius: 2.0 + 25.0 * dice.float(),
  })

  Paddock { fence: if seed % 2 == 0 { fence } else { fence.reversed() }, trees }
}

// A ragged paddock three times the size, with up to 25 trees and clumps. The machine could drive a
// full circle between any of them and the fence or another.
pub fn open_woodland(seed: u32, machine: Machine) -> Paddock {
  var dice = random.new(seed)
  var paddock = Paddock { fence: ragged_paddock(seed).fence.map(corner => corner * 3.0) }
  for _ in 0..5 + dice.below(21) {
    at = Point(dice.float() - 0.5, dice.float() - 0.5) * 800.0
    radius = 2.0 + 60.0 * dice.float().powi(5)
    if paddock.clearance(at) >= radius + machine.width + 2.0 * machine.turning_radius {
      paddock.trees.push(Tree { at, radius })
    }
  }

  paddock
}

// A rectangle round the origin, with up to 20 trees of up to 10 m radius. They're well off the
// fence, but may stand close enough to each other to share their laps.
pub fn scattered_trees(seed: u32) -> Paddock {
  var dice = random.new(seed)
  trees = List.filled_by(2 + dice.below(19), _ => Tree {
    at: Point(500.0 * (dice.float() - 0.5), 300.0 * (dice.float() - 0.5)),
    radius: 2.0 + 8.0 * dice.float(),
  })

  Paddock { fence: rectangle(600, 400).fence.map(corner => corner - Point(300, 200)), trees }
}

// A ragged paddock of up to three times the size, with trees of any radius that's allowed. They
// may overlap each other or the fence, or leave any gap.
pub fn among_dams(seed: u32) -> Paddock {
  var dice = random.new(seed)
  scale = 1.0 + 2.0 * dice.float()
  trees = List.filled_by(1 + dice.below(8), _ => Tree {
    at: Point(dice.float() - 0.5, dice.float() - 0.5) * (400.0 * scale),
    radius: 2.0 + 198.0 * dice.float().powi(3),
  })

  Paddock { fence: ragged_paddock(seed).fence.map(corner => corner * scale), trees }
}

// A large rectangle with a few small trees, which stand close enough to be circled together.
pub fn copse(seed: u32) -> Paddock {
  var dice = random.new(seed)
  trees = List.filled_by(1 + dice.below(5), _ => Tree {
    at: Point(280.0 + 40.0 * dice.float(), 280.0 + 40.0 * dice.float()),
    radius: 2.0 + 4.0 * dice.float(),
  })

  rectangle(600, 600, trees)
}

pub fn some_machine(seed: u32) -> Machine {
  var dice = random.new(seed)
  Machine {
    width: 3.0 + 37.0 * dice.float().powi(2),
    turning_radius: 2.0 + 58.0 * dice.float().powi(3),
    laps: 1 + dice.below(4),
    lift: Lift.all[dice.below(3)],
  }
}

// A machine whose strip is so wide that it could drive a full circle wherever a pass ends.
pub fn machine_with_room(seed: u32) -> Machine {
  var dice = random.new(seed)
  (width, laps) = (8.0 + 22.0 * dice.float(), 2 + dice.below(2))
  turning_radius = 2.0 + (F64(laps - 1) * width / 2.0 - 2.0) * dice.float()
  Machine { width, turning_radius, laps, lift: Lift.all[dice.below(3)] }
}

// A line across a ragged paddock at any angle, from nearly straight to wildly bent.
pub fn some_guide(seed: u32) -> Guide {
  var dice = random.new(seed)
  (heading, wobble) = (Point.at_angle(tau * dice.float()), 200.0 * dice.float().powi(3))
  List.filled_by(2 + dice.below(4), i => {
    heading * (110.0 * F64(i - 2)) + heading.right() * (wobble * (dice.float() - 0.5))
  })
}

// A line whose handles may be anywhere, so it can hook, loop, or miss the paddock altogether.
pub fn scribble(seed: u32) -> Guide {
  var dice = random.new(seed)
  (count, spread) = (3 + dice.below(4), 30.0 + 3000.0 * dice.float().powi(2))
  loop {
    handles = List.filled_by(count, _ => Point(dice.float() - 0.5, dice.float() - 0.5) * spread)
    if Guide.of(handles) is some(line) { return line }
  }
}

// The smallest circle through any three nearby points of a track. This goes by positions alone, so
// it doesn't rely on the headings and radii that the track states.
pub fn surveyed_radius(track: Track, stride: F64) -> F64 {
  var least = F64.infinity(), at = 0.0
  while at + 2.0 * stride <= track.length() {
    [a, b, c] = [0.0, stride, 2.0 * stride].map(ahead => track.pose_at(at + ahead).at) else break
    sides = a.distance_to(b) * b.distance_to(c) * c.distance_to(a)
    least = min(least, sides / (2.0 * (b - a).cross(c - a).abs()))
    at += stride / 2.0
  }

  least
}

// Whether each step of a track goes the way that the machine faces.
pub fn goes_forward(track: Track) -> Bool {
  for i in 1..track.waypoints.size {
    (from, to) = (track.waypoints[i - 1].pose, track.waypoints[i].pose)
    step = to.at - from.at
    if step.dot(from.heading) < 0.99 * step.length() - 0.01 { return false }
  }

  true
}

// How near a track comes to the fence or a tree, looking every 2 m.
pub fn least_clearance(track: Track, paddock: Paddock) -> F64 {
  var least = F64.infinity(), at = 0.0
  while at <= track.length() {
    least = min(least, paddock.clearance(track.pose_at(at).at))
    at += 2.0
  }

  least
}

// The point, turned about the origin.
pub fn turned(point: Point, angle: F64) -> Point {
  point * angle.cos() + point.right() * angle.sin()
}

// An area may be out by 0.05 ha or 5%, whichever is more.
pub fn is_within_allowance(found: F64, truth: F64) -> Bool {
  found.is_near(truth, max(500.0, 0.05 * truth))
}
