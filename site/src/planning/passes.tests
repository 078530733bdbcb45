import math { tau }
import random
import ../geometry/point { Point, points }
import ../geometry/spline
import ../testing/outlines { turned }
import ../testing/paddocks { ragged_paddock, rectangle, scribble, some_guide, some_machine }
import ./guide { Guide }
import ./machine { Lift }
import ./paddock { Tree }

const seeder = Machine { width: 10.0, turning_radius: 8.0 }

fn passes_for(handles: Guide, paddock: Paddock, machine: Machine = seeder) -> List<Pass> {
  across(guide.master(handles, paddock), paddock, machine)
}

test "a short straight line fills a rectangle, up to its turning strip" {
  found = passes_for([Point(100, 45), Point(120, 45)], rectangle(300, 100))
  expect found.map(it => it.course) == [-2, -1, 0, 1, 2, 3].map(n => Course.line(n))
  for i, pass in found {
    expect pass.track.start().at.distance_to(Point(20, 25.0 + 10.0 * F64(i))) < 0.001
    expect pass.track.length().is_near(260.0, 0.001) and pass.track.tightest() > 1e6
  }
}

test "a pass of just over 3 m is sown, and one of just under is left out" {
  (length, count) = each((3.01, 6), (2.99, 0))
  found = passes_for([Point(0, 45), Point(40, 45)], rectangle(40.0 + length, 100))
  expect found.size == count and found.all(it => it.track.length().is_near(length, 0.001))
}

test "a pass that only grazes a tree's strip is still cut" {
  // The line is 24.999 m from the middle of a circle of 25 m, so it loses 0.45 m.
  paddock =
    rectangle(300, 200, [Tree { at: Point(each(150.0, 150.3, 151.1), 129.999), radius: 5.0 }])
  halves = passes_for([Point(0, 105), Point(300, 105)], paddock).filter(it => it.course == :line(0))
  expect halves.size == 2 and halves.sum(it => it.track.length()).is_near(259.55, 0.01)
}

test "a tree cuts in two the passes that meet its strip" {
  paddock = rectangle(300, 200, [Tree { at: Point(150, 105), radius: 5.0 }])
  found = passes_for([Point(0, 105), Point(300, 105)], paddock)
  expect found.size == 16 + 5

  // This line is 20 m from the tree's middle, so it loses 15 m each way to a circle of 25 m.
  halves = found.filter(it => it.course == :line(2))
  expect halves.map(it => it.track.length().round()) == [115.0, 115.0]
}

test "each pass inside a bend is one width tighter, until it folds into a corner" {
  // The top of this arch has a radius of 177.8 m, as spline.stet's test works out.
  found = passes_for([Point(100, 400), Point(500, 100), Point(900, 400)], rectangle(1000, 600))
  for number in -7..=30 {
    [pass] = found.filter(it => it.course == :line(number)) else panic("line {number} is whole")
    expect pass.track.tightest().is_near(max(177.78 - 10.0 * F64(number), 0.0), 0.01)
  }
}

test "lifting early or late moves each end of a slanting pass" {
  (lift, expected) = each((Lift.early, 74.85), (Lift.halfway, 84.85), (Lift.late, 94.85))
  found =
    passes_for([Point(100, 0), Point(200, 100)], rectangle(300, 100), Machine { ..seeder, lift })
  own = found.first_where(it => it.course == :line(0)) else panic("the master line is a pass")
  expect own.track.length().is_near(expected, 0.01)
}

test "the seeder's middle decides the lift, where it meets the strip before or after both tips" {
  line: Guide = [Point(0, 22), Point(300, 22)]
  (early, late) = (Machine { ..seeder, lift: :early }, Machine { ..seeder, lift: :late })

  // The strips of this lane leave 4 m between them, so both tips are always in one.
  expect passes_for(line, rectangle(300, 44), late).map(it => it.track.length().round()) == [260.0]

  // Head on to a tree, the middle meets its strip 0.6 m before the tips do.
  paddock = rectangle(300, 200, [Tree { at: Point(150, 102), radius: 2.0 }])
  halves = passes_for(line, paddock, early).filter(it => it.course == :line(8))
  expect halves.map(it => it.track.length().round_to(2)) == [108.0, 108.0]
}

// The pieces of a line that runs beside a straight fence, and has 400 m between the strips at its
// ends. The part of the seeder that decides the lift is `first` and `last` beyond the strip's edge
// there. The paddock may lie anywhere and face any way, and its fence may have posts along it.
fn beside_fence(seed: u32, machine: Machine, first: F64, last: F64) -> List<F64> {
  var dice = random.new(seed)
  (angle, origin) = (tau * dice.float(), Point(dice.float() - 0.5, dice.float() - 0.5) * 15_000.0)
  (strip, posts) = (machine.strip_width(), dice.below(4))
  side = 400.0 + 2.0 * strip
  fence = List.filled_by(posts + 1, i => Point(side * F64(i) / F64(posts + 1), 0))
    + [Point(side, 0), Point(side, side), Point(0, side)]
  edge = match machine.lift {
    :early => strip + machine.width / 2.0
    :halfway => strip
    :late => strip - machine.width / 2.0
  }

  line = [Point(strip, edge + first), Point(strip + 400.0, edge + last)]
  paddock = Paddock { fence: fence.map(it => origin + turned(it, angle)) }
  passes_for(line.map(it => origin + turned(it, angle)), paddock, machine)
    .filter(it => it.course == :line(0))
    .map(it => it.track.length())
}

// Wherever the rule changes, rounding could fall on either side. So this is every tenth of a
// millimeter near the edge, give or take a rounding error.
fn near_edge(tenths: Int, seed: u32) -> F64 {
  F64(tenths) / 10_000.0 + [0.0, 1e-12, -1e-12][Int(seed % 3)]
}

test "a pass that's parallel to a straight fence is whole or left out, by 1 mm from the edge" (
  seed: u32,
) {
  set_time_limit(120s)
  machine = some_machine(seed)
  for tenths in -25..=25 {
    beyond = near_edge(tenths, seed)
    found = beside_fence(seed, machine, beyond, beyond)
    is_sown = if machine.lift == :late { tenths > 10 } else { tenths >= -10 }
    expect found.map(it => it.round_to(1)) == if is_sown { [400.0] } else { [] }
  }
}

test "a pass that's all but parallel to a straight fence is never in pieces" (seed: u32) {
  set_time_limit(120s)
  machine = some_machine(seed)
  slant = 0.1.powi(1 + Int(seed % 13))
  for tenths in -25..=25 {
    beyond = near_edge(tenths, seed)
    found = beside_fence(seed, machine, beyond - slant, beyond + slant)
    expect found.size <= 1
    if beyond.abs() + slant <= 0.001 {
      expect found.map(it => it.round_to(1)) == if machine.lift == :late { [] } else { [400.0] }
    }
  }
}

test "a pass that starts on the strip's edge goes on until it has strayed 1.25 mm" {
  (last, length) = each((29.9988, 400.0), (29.998, 250.0))
  found = passes_for([Point(30, 30), Point(430, last)], rectangle(460, 405), Machine {})
  [own] = found.filter(it => it.course == :line(0)) else panic("the master line is one pass")
  expect own.track.length().is_near(length, 0.01)
}

test "no pass is made twice, or takes a wing through the fence or a tree" (
  ground: u32,
  rig: u32,
  line: u32,
) {
  set_time_limit(120s)
  (paddock, machine) = (ragged_paddock(ground), some_machine(rig))
  found = passes_for(some_guide(line), paddock, machine)
  for pass in found {
    middle = pass.track.pose_at(pass.track.length() / 2.0).at
    expect found.count(other => other.track.nearest(middle).away < 1.0) == 1
    for waypoint in pass.track.waypoints {
      expect paddock.clearance(waypoint.pose.at) >= machine.half_width() - 0.01
    }
  }
}

test "a pass swings at most 2 degrees between waypoints, except at a corner" (rig: u32, line: u32) {
  for pass in passes_for(scribble(line), rectangle(300, 200), some_machine(rig)) {
    waypoints = pass.track.waypoints
    for i in 1..waypoints.size {
      swing = waypoints[i - 1].pose.heading.angle_to(waypoints[i].pose.heading).abs()
      expect swing.to_degrees() < 2.01 or waypoints[i].radius == 0.0
    }
  }
}

test "no pass bends tighter than it records, even between its waypoints" (line: u32) {
  set_time_limit(120s)
  handles = each(some_guide(line), scribble(line))
  master = guide.master(handles, rectangle(300, 200))
  fine = spline.stations(handles, master.spacing / 16.0).map(it => it.pose)
  for pass in across(master, rectangle(300, 200), seeder) {
    :line(number) = pass.course else panic("there are no laps here")
    recorded = min(pass.track.tightest(), 1000.0)
    poses = fine.map(it => it.shifted(10.0 * F64(number)))

    // The finer copy goes through the pass's waypoints, and the rest of it has been trimmed off.
    places = Set.of(pass.track.waypoints.map(it => place_of(it.pose)))
    first = poses.find_where(it => places.has(place_of(it))) else continue
    last = poses.find_last_where(it => places.has(place_of(it))) else continue
    for i in first..last {
      // This goes by how far the machine moves and swings, and not by the line's curvature.
      (from, to) = (poses[i], poses[i + 1])
      expect from.at.distance_to(to.at) >= (recorded - 0.001) * from.heading.distance_to(to.heading)
    }
  }
}

fn place_of(pose: Pose) -> (u64, u64) { (pose.at.x.bits(), pose.at.y.bits()) }

test "a pass inside a keyhole doesn't run out through its neck" {
  // The neck is about 60 m wide, so it pinches the sixth pass into two legs and a loop.
  handles: Guide =
    points([(60, 600), (270, 380), (150, 220), (300, 80), (450, 220), (330, 380), (540, 600)])
  line = Track.through(guide.master(handles, rectangle(600, 600)).stations.map(it => it.pose))
  sixth = passes_for(handles, rectangle(600, 600)).filter(it => it.course == :line(6))
  expect sixth.size == 3
  for pass in sixth {
    for i in 0..=50 {
      point = pass.track.pose_at(F64(i) / 50.0 * pass.track.length()).at
      expect line.nearest(point).away.is_near(60.0, 0.25)
    }
  }
}

test "every pass stays its own number of widths from the line" (first: u8, second: u8, third: u8) {
  handles = [
    Point(0, 200),
    Point(200, 100.0 + F64(first)),
    Point(400, 100.0 + F64(second)),
    Point(600, 100.0 + F64(third)),
  ]
  master = guide.master(handles, rectangle(600, 400))
  line = Track.through(master.stations.map(it => it.pose))
  for pass in across(master, rectangle(600, 400), seeder) {
    :line(number) = pass.course else panic("there are no laps here")
    for share in [0.0, 0.2, 0.5, 0.7, 1.0] {
      point = pass.track.pose_at(share * pass.track.length()).at
      expect line.nearest(point).away.is_near(10.0 * F64(number.abs()), 0.25)
    }
  }
}
