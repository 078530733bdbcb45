// Finds a way among obstacles, as a chain of curves that are each clear. The curves meet at gates,
// which are poses where a way might pass an obstacle. A poor choice of gates can only lose a way.
import math { pi }
import ./dubins { Curve }
import ./point { Pose }

// A way out of a pose is as long as a half circle, and is made of this many moves.
const moves_out = 8
const hard_right_first = [1.0, 0.0, -1.0]
const hard_left_first = [-1.0, 0.0, 1.0]
const straight_first = [0.0, 1.0, -1.0]

// Trying every pair of gates would be slow. Those that are more than this many turning radii apart
// are only tried if both point along the line between them, to within about 32 degrees. So wherever
// a way might bend, it needs gates that face no more than that apart.
const nearby_radii = 4.0
const least_facing = 0.85

// A step between two gates, by their indexes. Its curve isn't worked out until it's needed.
// `estimate` is the least that a whole way through it could come to.
type Link { from: Int, to: Int, curve: Curve?, estimate: F64 }

// How a gate was reached, and how far that is from the start.
type Arrival { from: Int, curve: Curve, driven: F64 }

// An A* search for a chain that's shorter than `to_beat`. The ways out of both ends give it more
// gates, so there's somewhere to swing round. An end that has none is given up at once, which keeps
// a layout with many such turns quick.
pub fn find(
  from: Pose,
  to: Pose,
  gates: [Pose],
  radius: F64,
  to_beat: F64,
  is_clear: fn(Curve) -> Bool,
) -> List<Curve>? {
  leaving = try ways_out(from, radius, is_clear)
  arriving = (try ways_out(to.reversed(), radius, is_clear)).map(pose => pose.reversed())
  in_reach = gates.filter(it => from.at.distance_to(it.at) + it.at.distance_to(to.at) < to_beat)
  poses = [from] + leaving + in_reach + arriving + [to]
  last = poses.size - 1
  remaining = poses.map(pose => pose.at.distance_to(to.at))
  var arrivals: List<Arrival?> = poses.map(_ => none)
  var open = Heap<Link>(), here = 0
  while here != last {
    so_far = arrivals[here]?.driven else 0.0
    for next in 1..=last {
      if arrivals[next] is not none { continue }
      is_at_end = here == 0 or next == last
      if not (is_at_end or may_link(poses[here], poses[next], radius)) { continue }
      estimate = so_far + poses[here].at.distance_to(poses[next].at) + remaining[next]
      open.push(Link { from: here, to: next, curve: none, estimate }, is_more_promising)
    }

    loop {
      link = try open.pop(is_more_promising)
      if link.estimate >= to_beat { return none }
      if arrivals[link.to] is not none { continue }
      curve = link.curve else dubins.curves(poses[link.from], poses[link.to], radius)[0]
      driven = (arrivals[link.from]?.driven else 0.0) + curve.length()
      if link.curve is none {
        open.push(Link { ..link, curve, estimate: driven + remaining[link.to] }, is_more_promising)
      } else if is_clear(curve) {
        here = link.to
        arrivals[here] = Arrival { from: link.from, curve, driven }
        break
      }
    }
  }

  chain_to(here, arrivals)
}

fn chain_to(gate: Int, arrivals: [Arrival?]) -> List<Curve> {
  arrival = arrivals[gate] else return []
  chain_to(arrival.from, arrivals) + [arrival.curve]
}

fn is_more_promising(a: Link, b: Link) -> Bool { a.estimate < b.estimate }

fn may_link(from: Pose, to: Pose, radius: F64) -> Bool {
  (between, distance) = (to.at - from.at, from.at.distance_to(to.at))
  distance < nearby_radii * radius
    or min(from.heading.dot(between), to.heading.dot(between)) > least_facing * distance
}

// The poses along the ways out that keep most to the right, to the left and straight on.
fn ways_out(from: Pose, radius: F64, is_clear: fn(Curve) -> Bool) -> List<Pose>? {
  var found = List<Pose>()
  for steers in [hard_right_first, hard_left_first, straight_first] {
    found.extend(try way_out(from, steers, moves_out, radius, is_clear))
  }

  found
}

fn way_out(
  from: Pose,
  steers: [F64],
  moves: Int,
  radius: F64,
  is_clear: fn(Curve) -> Bool,
) -> List<Pose>? {
  if moves == 0 { return [] }
  for steer in steers {
    move = dubins.steered(from, steer, pi * radius / F64(moves_out), radius)
    if not is_clear(move) { continue }
    end = move.pose_at(move.length())
    if way_out(end, steers, moves - 1, radius, is_clear) is some(rest) { return [end] + rest }
  }

  none
}
