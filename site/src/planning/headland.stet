// The laps that sow the turning strip.
//
// A lap can't simply copy the fence, since the machine can't turn a corner on the spot. So it's
// the path of a ball, as big as the machine's turning circle, that rolls round the inside of the
// paddock and the outside of the trees. The ball's center is found first. It keeps a fixed distance
// from one obstacle at a time, and pivots where it meets the next.
import math { pi, tau }
import ../geometry/point { Point, Pose }
import ../geometry/polygon { Edge }
import ../geometry/runs
import ../geometry/track { Track, steps_for, usual_step }
import ./machine { Machine }
import ./paddock { Paddock }
import ./passes { Pass }

// Rounding leaves pieces that meet less than this far apart.
const widest_seam = 0.01

// A ball that just fits a lane touches both sides all the way. This much slack, which is far more
// than rounding and far less than can be entered, keeps its path in one piece.
const slack = 1e-9

// Two laps aren't both worth driving if they're never more than this share of the width apart. The
// last digit keeps rounding from deciding it for laps that are just that far apart.
const close_share = 0.250001

// A lap is straight between waypoints, so it cuts into a tree's circle, by this much at most. With
// the 2 cm that a hole may stick out of a kept tree, that's within the 5 cm that's allowed.
const deepest_cut = 0.025

// A lap swerves at a corner that juts in, so rounding mustn't make one out of a straight fence.
const least_jut = 1e-9

// A zone that the ball's center keeps out of: all that's within `berth` of a length of fence, or of
// a point. `step` is the widest angle between two waypoints round it.
type Zone = wall(edge: Edge, berth: F64) | post(at: Point, berth: F64, step: F64)

// Every lap is a closed track. Those nearest the fence and the trees have the number 1.
pub fn laps(paddock: Paddock, machine: Machine) -> List<Pass> {
  // The spare hundredth keeps rounding from making a lap's corner seem too tight.
  ball = machine.bend_limit() * 1.01
  var found = List<Pass>()
  for number in 1..=machine.laps {
    around = zones(paddock, machine, number, ball)
    var pieces = free_pieces(around, paddock.fence)
    while not pieces.is_empty() {
      centers = take_circuit(edit pieces)
      track = Track.through(centers.map(center => center.shifted(-ball)))

      // In a pocket where the ball only just fits, some pieces are too short to be noticed. The
      // rest may not go right round, and the machine can't back up to where they began.
      if track.length() < 0.99 * tau * ball { continue }

      // Round small trees, laps are pushed out to the turning circle, so they may be the same or
      // close together. A later lap that differs is the one that's nearer to the passes.
      gap = close_share * machine.width
      if found.find_where(earlier => stay_within(gap, track, earlier.track)) is some(close) {
        if stay_within(widest_seam, track, found[close].track) { continue }
        _ = found.remove(close)
      }

      found.push(Pass { course: :lap(number), track })
    }
  }

  found
}

// Whether every part of each track is within `gap` of the other.
fn stay_within(gap: F64, one: Track, other: Track) -> Bool {
  one.waypoints.all(waypoint => other.nearest(waypoint.pose.at).away <= gap)
    and other.waypoints.all(waypoint => one.nearest(waypoint.pose.at).away <= gap)
}

fn zones(paddock: Paddock, machine: Machine, lap: Int, ball: F64) -> List<Zone> {
  inset = (F64(lap) - 0.5) * machine.width
  var found = List<Zone>()
  for joint in polygon.joints(paddock.fence) {
    found.push(:wall(joint.before, inset + ball))
    if joint.jut() < least_jut { continue }

    // The machine may have to swing wide of a corner that juts into the paddock. The circle stands
    // a little proud of the walls, so that it crosses them cleanly.
    swing = max(inset, ball)
    inward = (joint.before.heading() + joint.after.heading()).unit().right()
    found.push(:post(joint.at() - inward * (swing - inset), swing + ball + 0.05, usual_step))
  }

  for tree in paddock.trees {
    // Every lap takes the same steps as the first, so that their swaths lie edge to edge.
    first_lap = max(tree.radius + machine.half_width(), ball)
    step = min(usual_step, 2.0 * (1.0 - deepest_cut / first_lap).acos())
    post = Zone.post(tree.at, max(tree.radius + inset, ball) + ball, step)
    if not found.has(post) { found.push(post) }
  }

  found
}

fn Zone.margin(self, point: Point) -> F64 {
  match self {
    :wall(edge, berth) => point.distance_to_segment(edge.from, edge.to) - berth
    :post(at, berth, _) => point.distance_to(at) - berth
  }
}

fn Zone.outline_length(self) -> F64 {
  match self {
    :wall(edge, _) => edge.length()
    :post(_, berth, _) => tau * berth
  }
}

// The outline is followed with the zone on the left.
fn Zone.outline_at(self, distance: F64) -> Pose {
  match self {
    :wall(edge, berth) => {
      Pose { at: edge.from + edge.heading() * distance, heading: edge.heading() }.shifted(berth)
    }
    :post(at, berth, _) => Pose { at, heading: Point.at_angle(-distance / berth) }.shifted(berth)
  }
}

// The parts of each outline that no other zone covers.
fn free_pieces(around: [Zone], fence: [Point]) -> List<List<Pose>> {
  var pieces = List<List<Pose>>()
  for i, zone in around {
    length = zone.outline_length()
    for run in runs.inside(length, at => margin_without(around, i, zone.outline_at(at).at)) {
      if polygon.depth(fence, zone.outline_at(run.from).at) < 0.0 { continue }
      steps = if zone is :post(_, berth, angle) {
        steps_for(run.length() / berth, step: angle)
      } else {
        1
      }

      step = run.length() / F64(steps)
      pieces.push(List.filled_by(steps + 1, n => zone.outline_at(run.from + F64(n) * step)))
    }
  }

  pieces
}

fn margin_without(around: [Zone], left_out: Int, point: Point) -> F64 {
  var least = F64.infinity()
  for i, zone in around {
    if i != left_out { least = min(least, zone.margin(point)) }
  }

  least + slack
}

// Joins pieces end to start, until they come back to where they began.
fn take_circuit(edit pieces: List<List<Pose>>) -> List<Pose> {
  var circuit = pieces.remove(0)
  start = circuit[0]
  loop {
    end = circuit[circuit.size - 1].at
    gaps = pieces.map(piece => piece[0].at.distance_to(end))
    gap = gaps.min() else break
    if start.at.distance_to(end) <= gap { break }
    next = pieces.remove(gaps.find(gap) else panic("the least gap is one of them"))
    join(edit circuit, next[0])
    circuit.extend(next[1..])
  }

  join(edit circuit, start)
  circuit
}

// A gap between two pieces is one that was too short to be noticed, so it's put back. Spreading it
// over the pivot could slide the ball backward, which would make the bend too tight.
fn join(edit circuit: List<Pose>, to: Pose) {
  from = circuit[circuit.size - 1]
  heading = (to.at - from.at).unit()
  is_on_the_way = 0.0 < pivot_angle(from.heading, heading) < pivot_angle(from.heading, to.heading)
  if from.at.distance_to(to.at) > widest_seam and is_on_the_way {
    pivot(edit circuit, Pose { at: from.at, heading })
    circuit.push(Pose { at: to.at, heading })
  }

  pivot(edit circuit, to)
}

// The ball only pivots to the right, by up to a half turn, give or take some rounding.
fn pivot_angle(from: Point, to: Point) -> F64 {
  (from.angle_to(to) + pi / 2.0).floor_mod(tau) - pi / 2.0
}

fn pivot(edit circuit: List<Pose>, to: Pose) {
  from = circuit[circuit.size - 1]
  angle = pivot_angle(from.heading, to.heading)
  steps = steps_for(angle)
  for step in 1..=steps {
    share = F64(step) / F64(steps)
    heading = Point.at_angle(from.heading.angle() + angle * share)
    circuit.push(Pose { at: from.at.toward(to.at, share), heading })
  }
}
