import ../geometry/point { points }
import ../testing/outlines { turned }
import ../testing/paddocks { copse, ragged_paddock, rectangle, some_machine }
import ../testing/surveys { goes_forward, least_clearance, surveyed_radius }
import ./paddock { Tree }

const seeder = Machine { width: 10.0, turning_radius: 8.0 }

test "a rectangle's laps are rectangles with rounded corners" {
  [outer, inner] = laps(rectangle(300, 100), seeder) else panic("there are two laps")
  corners_save = (8.0 - tau) * 8.08
  expect outer.course == :lap(1) and outer.track.length().is_near(760.0 - corners_save, 0.05)
  expect inner.course == :lap(2) and inner.track.length().is_near(680.0 - corners_save, 0.05)
}

test "a strip has as many laps as were asked for, a width apart" {
  count = each(1..=6)
  found = laps(rectangle(300, 200), Machine { ..seeder, laps: count })
  expect found.map(it => it.track.nearest(Point(150, 0)).away.round_to(2))
    == List.filled_by(count, i => 5.0 + 10.0 * F64(i))
}

test "a post in a straight fence changes nothing" {
  fence = [Point(0, 0), Point(120, 0), Point(300, 0), Point(300, 100), Point(0, 100)]
  lengths = laps(Paddock { fence }, seeder).map(it => it.track.length().round())
  expect lengths == [746.0, 666.0]
}

test "a small tree is circled no tighter than the machine can turn, even if it's drawn twice" {
  tree = Tree { at: Point(150, 100), radius: 2.0 }
  found = laps(rectangle(300, 200, [tree, tree]), seeder)
  expect found.map(it => it.track.tightest().round_to(2)) == [8.08, 8.08, 8.08, 17.0]
}

test "the turning circle round a small tree is one lap, however many of the strip's lie inside it" {
  // The strip's laps would be 5, 11 and 17 m from the tree's middle, and the machine needs 12 m.
  paddock = rectangle(300, 200, [Tree { at: Point(150, 100), radius: 2.0 }])
  found = laps(paddock, Machine { width: 6.0, turning_radius: 12.0, laps: 3 })
  gaps = found.map(it => it.track.nearest(Point(150, 100)).away.round_to(1))
  expect gaps == [97.0, 12.1, 91.0, 85.0, 17.0]
}

test "a tree by the fence is taken into the fence's laps" {
  expect laps(rectangle(300, 200, [Tree { at: Point(150, 12), radius: 5.0 }]), seeder).size == 2
}

test "a paddock that's too small to turn in has no laps" {
  expect laps(rectangle(25, 300), seeder).is_empty()
}

test "where the turning circle only just fits, a lap goes right round or is left out" {
  // This triangle holds a circle of `room`, and the second lap needs 23.08 m.
  room = 23.08 + 0.005 * F64(each(0..=20))
  paddock = Paddock { fence: [Point(0, 0), Point(4.0 * room, 0), Point(0, 3.0 * room)] }
  survey_laps(paddock, seeder)
  if room > 23.17 { expect laps(paddock, seeder).size == 2 }
}

test "a lane that just fits a lap has one, and no scraps, whichever way it faces" (
  rig: u32,
  bearing: u8,
) {
  machine = some_machine(rig)
  across = 2.0 * (machine.strip_width() - machine.half_width() + 1.01 * machine.bend_limit())
  fence = rectangle(across + 200.0, across).fence.map(it => turned(it, F64(bearing)))
  found = laps(Paddock { fence }, machine)
  expect found.map(it => it.course) == List.filled_by(machine.laps, i => passes.Course.lap(i + 1))
  expect found[found.size - 1].track.length()
    .is_near(400.0 + tau * 1.01 * machine.bend_limit(), 1.0)
}

test "a pocket of a ragged paddock has no lap that goes a hand's breadth and backs up" {
  seed = each<u32>(895, 899, 10638, 12349, 12703, 17084, 17576, 17937, 17944)
  survey_laps(ragged_paddock(seed), some_machine(seed + 7000))
}

test "a pocket behind a tree has no lap that goes a quarter circle and backs up" {
  fence =
    points([(0, 120), (70, 120), (70, 90), (105, 90), (105, 40), (115, 40), (115, -20), (0, -20)])
  paddock = Paddock { fence, trees: [Tree { at: Point(30, 65), radius: 20.0 }] }
  survey_laps(paddock, Machine { width: 20.0, turning_radius: 2.0 })
}

test "a lap that turns back in a narrow notch isn't too tight for a small machine" {
  // At the notch's tip, the turning circle has under 0.25 m to roll from one side to the other.
  fence = points([
    (0, 75), (2.5, 75), (2.5, 32.5), (22.5, 32.5), (22.5, 55), (37.5, 55), (37.5, 22.5),
    (42.5, 22.5), (42.5, 25), (62.5, 25), (62.5, 42.5), (82.5, 42.5), (82.5, -20), (0, -20),
  ])
  trees = [Point(45, -12.5), Point(60, -10)].map(at => Tree { at, radius: 10.0 })
  paddock = Paddock { fence, trees }
  survey_laps(paddock, Machine { width: 5.0, turning_radius: 2.0, laps: 3 })
}

test "every lap is closed, can be driven, and keeps its distance" (ground: u32, rig: u32) {
  survey_laps(ragged_paddock(ground), some_machine(rig))
}

test "the laps round a copse all differ, and go as far out as the strip does" (
  ground: u32,
  rig: u32,
) {
  (paddock, machine) = (copse(ground), Machine { ..some_machine(rig), width: each(3.0, 6.0) })
  survey_laps(paddock, machine)

  // Leaving out a repeat mustn't lose the one that it repeats, or any that's farther out.
  clearances = laps(paddock, machine)
    .filter(it => it.track.start().at.distance_to(Point(300, 300)) < 200.0)
    .map(it => least_clearance(it.track, paddock))
  expect clearances.any(it => it > machine.strip_width() - machine.half_width() - 0.2)
}

test "a lone tree has every lap but those within a quarter width of one that's farther out" (
  rig: u32,
  size: u8,
) {
  machine = Machine { ..some_machine(rig), width: each(3.0, 8.0, 12.0) }
  tree = Tree { at: Point(300, 300), radius: 2.0 + F64(size) / 25.0 }
  var expected = List<F64>()
  for number in reverse 1..=machine.laps {
    radius = max(tree.radius + (F64(number) - 0.5) * machine.width, 1.01 * machine.bend_limit())
    if expected.all(it => it - radius > machine.width / 4.0) { expected.insert(0, radius) }
  }

  radii = laps(rectangle(600, 600, [tree]), machine)
    .map(it => it.track.start().at.distance_to(tree.at))
    .filter(it => it < 150.0)
  expect radii.size == expected.size
  for i, radius in radii { expect radius.is_near(expected[i], 0.01) }
}

test "laps that are just a quarter width apart are one, and any farther apart are two" {
  // The turning circle is 10.1 m from the tree's middle, and the second lap is 6 m off its edge.
  (radius, count) = each((5.09, 1), (5.1, 1), (5.11, 2))
  paddock = rectangle(300, 200, [Tree { at: Point(150, 100), radius }])
  expect laps(paddock, Machine { width: 4.0 }).size == 2 + count
}

test "laps that are close round one tree and far apart round its neighbor are both driven" {
  trees = [Tree { at: Point(140, 100), radius: 2.0 }, Tree { at: Point(160, 100), radius: 10.0 }]
  expect laps(rectangle(300, 200, trees), Machine { width: 9.0, turning_radius: 15.0 }).size == 4
}

// Whether every meter of a lap is within `gap` of another.
fn stays_near(lap: Track, other: Track, gap: F64) -> Bool {
  var at = 0.0
  while at < lap.length() {
    if other.nearest(lap.pose_at(at).at).away > gap { return false }
    at += 1.0
  }

  true
}

fn survey_laps(paddock: Paddock, machine: Machine) {
  found = laps(paddock, machine)
  for lap in found {
    // No other lap is within a quarter of the width all the way, less a little for the chords.
    gap = machine.width / 4.0 - 0.1
    expect found.count(
      it => stays_near(lap.track, it.track, gap) and stays_near(it.track, lap.track, gap)
    ) == 1

    // The only lap that goes everywhere that this one does is itself.
    places = lap.track.waypoints.map(it => it.pose.at)
    expect found.count(other => places.all(it => other.track.nearest(it).away < 0.05)) == 1

    :lap(number) = lap.course else panic("these are all laps")
    expect lap.track.start().at.distance_to(lap.track.end().at) < 1e-6
    expect goes_forward(lap.track)
    expect lap.track.length() >= 6.28 * machine.bend_limit()
    expect lap.track.tightest() >= machine.bend_limit()
    expect surveyed_radius(lap.track, machine.bend_limit() / 2.0) >= 0.99 * machine.bend_limit()
    expect least_clearance(lap.track, paddock) >= 0.98 * (F64(number) - 0.5) * machine.width - 0.05
  }
}
