// The shortest ways from one pose to another, for a machine that can't reverse and has a least
// turning radius. Dubins showed that each is two arcs, with a straight or a third arc between them.
import math { tau }
import ./point { Point, Pose }
import ./track { Track, steps_for }

// `steer` is 1 for full lock to the right, -1 for the left, and 0 for straight ahead.
type Move { start: Pose, steer: F64, length: F64 }

pub type Curve { radius: F64, moves: [Move; 3] }

// All of those ways, shortest first. There are always at least two.
pub fn curves(from: Pose, to: Pose, radius: F64) -> List<Curve> {
  var found = List<Curve>()
  for first in [1.0, -1.0] {
    for other in [1.0, -1.0] {
      if by_straight(from, to, radius, first, other) is some(curve) { found.push(curve) }
      if by_bulb(from, to, radius, first, other) is some(curve) { found.push(curve) }
    }
  }

  found.sort_with((a, b) => a.length() < b.length())
  found
}

// A curve that's a single Move.
pub fn steered(from: Pose, steer: F64, length: F64, radius: F64) -> Curve {
  move = Move { start: from, steer, length }
  rest = Move { start: move.pose_at(length, radius), steer: 0.0, length: 0.0 }
  Curve { radius, moves: [move, rest, rest] }
}

fn by_straight(from: Pose, to: Pose, radius: F64, first: F64, last: F64) -> Curve? {
  (leaving, joining) = (from.beside(first * radius), to.beside(last * radius))
  between = joining - leaving
  sidestep = (last - first) * radius
  squared = between.dot(between) - sidestep * sidestep
  if squared < 0.0 { return none }
  length = squared.sqrt()
  heading = if between.length() < 1e-6 {
    from.heading
  } else {
    (between * length - between.right() * sidestep).unit()
  }

  leaves = Pose { at: leaving, heading }.shifted(-first * radius)
  joins = Pose { at: joining, heading }.shifted(-last * radius)
  middle = Move { start: leaves, steer: 0.0, length }
  Curve { radius, moves: [arc(from, leaves, first, radius), middle, arc(joins, to, last, radius)] }
}

// Three arcs, in the shape of a light bulb. `side` picks one of the two places for the middle one.
fn by_bulb(from: Pose, to: Pose, radius: F64, steer: F64, side: F64) -> Curve? {
  (leaving, joining) = (from.beside(steer * radius), to.beside(steer * radius))
  between = joining - leaving
  squared = 4.0 * radius * radius - between.dot(between) / 4.0
  if squared < 0.0 { return none }
  bulb = leaving.toward(joining, 0.5) + between.unit().right() * (side * squared.sqrt())
  (enters, exits) = (contact(leaving, bulb, steer), contact(joining, bulb, steer))
  middle = arc(enters, exits, -steer, radius)
  Curve { radius, moves: [arc(from, enters, steer, radius), middle, arc(exits, to, steer, radius)] }
}

// The pose on the circle round `center`, where it touches the circle round `other`.
fn contact(center: Point, other: Point, steer: F64) -> Pose {
  Pose { at: center.toward(other, 0.5), heading: (other - center).unit().right() * steer }
}

fn arc(from: Pose, to: Pose, steer: F64, radius: F64) -> Move {
  angle = steer * from.heading.angle_to(to.heading)

  // Rounding mustn't make a whole circle out of no turn at all.
  Move {
    start: from,
    steer,
    length: radius * if angle < -1e-7 { angle + tau } else { angle.abs() },
  }
}

fn Move.pose_at(self, distance: F64, radius: F64) -> Pose {
  if @steer == 0.0 {
    return Pose { ..@start, at: @start.at + @start.heading * distance }
  }

  angle = @steer * distance / radius
  heading = @start.heading * angle.cos() + @start.heading.right() * angle.sin()
  Pose { at: @start.beside(@steer * radius), heading }.shifted(-@steer * radius)
}

pub fn Curve.length(self) -> F64 { @moves[0].length + @moves[1].length + @moves[2].length }

pub fn Curve.pose_at(self, distance: F64) -> Pose {
  var left = distance
  for move in @moves[..2] {
    if left <= move.length { return move.pose_at(left, @radius) }
    left -= move.length
  }

  @moves[2].pose_at(left, @radius)
}

pub fn Curve.track(self) -> Track {
  var poses: List<Pose> = [@moves[0].start]
  for move in @moves {
    if move.length < 1e-3 { continue }
    steps = steps_for(move.steer * move.length / @radius)
    for step in 1..=steps {
      poses.push(move.pose_at(move.length * F64(step) / F64(steps), @radius))
    }
  }

  if poses.size == 1 { poses.push(poses[0]) }
  Track.through(poses)
}
