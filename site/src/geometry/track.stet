// A path that the machine drives, as closely spaced waypoints.
import ./point { Point, Pose }

// The radius that stands for no bend at all.
pub const straight = 1e9

// An arc is followed in straight steps, which each turn through about 5 degrees.
pub const usual_step = 0.09

pub fn steps_for(angle: F64, step: F64 = usual_step) -> Int {
  max(1, (angle.abs() / step).ceil().to_int_clamped())
}

// Rounding can put a waypoint this far behind the one before it.
const longest_slip = 0.01

// `radius` is that of the bend here. It's 0 at a corner, where the heading jumps or the track
// backs up.
pub data Waypoint { pose: Pose, radius: F64 = straight }

pub type Track {
  pub readonly waypoints: List<Waypoint>,
  // How far along the track each waypoint is.
  distances: List<F64>,
}

// A waypoint gets the tighter of the radius that it came with, and those that its neighbors'
// headings imply. So a mistake in the first can't hide a bend.
pub fn Track.new(take waypoints: List<Waypoint>) -> Track {
  require waypoints.size >= 2
  claim result.waypoints.size == old waypoints.size
  claim every i, own in old waypoints {
    identical(result.waypoints[i].pose, own.pose) and not (result.waypoints[i].radius > own.radius)
  }

  var distances: List<F64> = [0.0]
  for i in 1..waypoints.size {
    (from, to) = (waypoints[i - 1].pose, waypoints[i].pose)
    step = from.at.distance_to(to.at)
    swing = from.heading.distance_to(to.heading)
    distances.push(distances[i - 1] + step)
    backs_up = (to.at - from.at).dot(from.heading) < -longest_slip
    if swing < 1e-6 and not backs_up { continue }
    radius = if backs_up { 0.0 } else { step / swing }
    for j in i - 1..=i { waypoints[j].radius = min(waypoints[j].radius, radius) }
  }

  Track { waypoints, distances }
}

pub fn Track.through(poses: [Pose]) -> Track { Track(poses.map(pose => Waypoint { pose })) }

pub fn Track.length(self) -> F64 { @distances[@distances.size - 1] }
pub fn Track.start(self) -> Pose { @waypoints[0].pose }
pub fn Track.end(self) -> Pose { @waypoints[@waypoints.size - 1].pose }

pub fn Track.tightest(self) -> F64 {
  var radius = straight
  for waypoint in @waypoints { radius = min(radius, waypoint.radius) }

  radius
}

// Whether no bend is tighter than this.
pub fn Track.keeps_to(self, radius: F64) -> Bool {
  @waypoints.all(waypoint => waypoint.radius >= radius)
}

// Whether a machine that can follow the other track can follow this one.
pub spec fn Track.is_as_gentle_as(self, other: Track) -> Bool {
  every radius: F64 {
    if other.keeps_to(radius) { @keeps_to(radius) }
  }
}

pub fn Track.reversed(self) -> Track {
  // It has the same places and bends in the opposite order, and faces the other way at each.
  claim result.waypoints.size == @waypoints.size
  claim every i, waypoint in result.waypoints {
    own = @waypoints[@waypoints.size - 1 - i]
    identical(waypoint.pose.at, own.pose.at)
      and identical(waypoint.pose.heading, -own.pose.heading)
      and identical(waypoint.radius, own.radius)
  }

  claim result.is_as_gentle_as(self)

  Track {
    waypoints: @waypoints.reversed().map(it => Waypoint { ..it, pose: it.pose.reversed() }),
    distances: @distances.reversed().map(distance => @length() - distance),
  }
}

pub fn Track.pose_at(self, distance: F64) -> Pose { @waypoint_at(distance).pose }

fn Track.waypoint_at(self, distance: F64) -> Waypoint {
  next = @distances.partition_point(it => it <= distance).clamp(1, @distances.size - 1)
  (from, to) = (@waypoints[next - 1], @waypoints[next])
  step = @distances[next] - @distances[next - 1]
  share = if step > 0.0 { ((distance - @distances[next - 1]) / step).clamp(0.0, 1.0) } else { 0.0 }
  Waypoint { pose: from.pose.toward(to.pose, share), radius: min(from.radius, to.radius) }
}

// The part between two distances from the start.
pub fn Track.slice(self, from: F64, to: F64) -> Track {
  claim result.is_as_gentle_as(self)

  var part = Track { waypoints: [@waypoint_at(from)], distances: [0.0] }
  for i in @distances.partition_point(it => it <= from)..@distances.size {
    if @distances[i] >= to { break }
    part.waypoints.push(@waypoints[i])
    part.distances.push(@distances[i] - from)
  }

  part.waypoints.push(@waypoint_at(to))
  part.distances.push(to - from)
  part
}

// This track and then another, which starts where this one ends.
pub fn Track.then(take self, next: Track) -> Track {
  claim identical(result.waypoints, old @waypoints + next.waypoints)

  so_far = @length()
  @waypoints.extend(next.waypoints)
  @distances.extend(next.distances.map(distance => so_far + distance))
  self
}

// The part of a closed track that begins `from` its start, and may run on past its end.
pub fn Track.around(self, from: F64, length: F64) -> Track {
  claim result.is_as_gentle_as(self)

  start = from.floor_mod(@length())
  beyond = start + length - @length()
  if beyond <= 0.0 { return @slice(start, start + length) }
  @slice(start, @length()).then(@slice(0.0, beyond))
}

// Where a track comes nearest to a point: how far `along` it, and how far `away` from the point.
pub data Approach { along: F64, away: F64 }

pub fn Track.nearest(self, point: Point) -> Approach {
  var best = Approach { along: 0.0, away: F64.infinity() }
  for i in 1..@waypoints.size {
    (from, to) = (@waypoints[i - 1].pose.at, @waypoints[i].pose.at)
    away = point.distance_to_segment(from, to)
    if away >= best.away { continue }
    step = @distances[i] - @distances[i - 1]
    best = Approach { along: @distances[i - 1] + step * point.share_along(from, to), away }
  }

  best
}
