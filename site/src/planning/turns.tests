import math { pi, tau }
import random
import ../geometry/point { Point, points }
import ../testing/paddocks { ragged_paddock, rectangle, some_machine }
import ../testing/surveys { least_clearance, surveyed_radius }
import ./headland
import ./paddock { Tree }

const seeder = Machine { width: 10.0, turning_radius: 8.0 }

fn turn_in(paddock: Paddock, from: Pose, to: Pose) -> Turn {
  var navigator = Navigator(paddock, seeder, headland.laps(paddock, seeder).map(it => it.track))
  way = navigator.searched_way(from, to)
  navigator.trace(way)
}

fn northward(x: F64, y: F64) -> Pose { Pose { at: Point(x, y), heading: Point(0, -1) } }

test "a turn needs room for its radius and for the outer wing" {
  (room, is_blocked) = each((13.0, false), (12.5, true))
  turn = turn_in(rectangle(300, 200), northward(100, room), northward(120, room).reversed())
  expect turn.is_blocked == is_blocked
  expect turn.track.length().is_near(8.0 * pi + 4.0, 0.02)
}

test "a way that came out too tight for the machine would be marked, even in open ground" {
  (radius, is_blocked) = each((8.0, false), (7.99, true), (7.9, true))
  curve = dubins.curves(northward(100, 100), northward(120, 100).reversed(), radius)[0]
  expect Navigator(rectangle(300, 200), seeder, []).trace(:direct(curve)).is_blocked == is_blocked
}

test "a pass that ends too close to a tree to steer round it has no way on" {
  // At full lock, a wing clears this tree from 21.3 m short of its center.
  (short_by, is_blocked) = each((22.0, false), (20.5, true))
  paddock = rectangle(600, 600, [Tree { at: Point(300, 300), radius: 10.0 }])
  turn = turn_in(paddock, northward(300, 300.0 + short_by), northward(300, 200))
  expect turn.is_blocked == is_blocked
}

test "the way between two arms of a paddock goes round, along a lap or by a detour" {
  fence =
    points([(0, 0), (100, 0), (100, 300), (200, 300), (200, 0), (300, 0), (300, 400), (0, 400)])
  paddock = Paddock { fence }
  (from, to) = (northward(60, 20), northward(240, 20).reversed())
  var navigator = Navigator(paddock, seeder, headland.laps(paddock, seeder).map(it => it.track))
  (along_lap, detour) = (navigator.quick_way(from, to), navigator.searched_way(from, to))
  expect along_lap is :by_road(_, _, _) and detour.length() < along_lap.length()
  turn = navigator.trace(each(along_lap, detour))
  expect not turn.is_blocked and 700.0 < turn.track.length() < 850.0
  expect turn.track.end().at.distance_to(to.at) < 0.01
  expect least_clearance(turn.track, paddock) >= 4.75
  expect surveyed_radius(turn.track, 4.0) >= 7.9
}

test "a detour keeps close to the tree that it goes round" {
  paddock = rectangle(600, 600, [Tree { at: Point(300, 300), radius: 20.0 }])

  // With no laps to follow, there's no quick way.
  var navigator = Navigator(paddock, seeder, [])
  way = navigator.searched_way(northward(300, 400), northward(300, 200))
  track = navigator.trace(way).track

  // Two tangents and an arc, at 25 m from the tree's center, come to 206.3 m.
  expect way is :detour(_) and 206.0 < track.length() < 208.0
  expect least_clearance(track, paddock) >= 4.75
}

test "a way is only searched again if it's 10 turning radii longer than the straight line" {
  // Round the smaller clump, the way along a lap is 9.6 radii longer. Round the larger, it's 10.5.
  (radius, is_shortened) = each((59.0, false), (65.0, true))
  paddock = rectangle(600, 600, [Tree { at: Point(300, 300), radius }])
  (from, to) = (northward(280.0 - radius, 300), northward(320.0 + radius, 300).reversed())
  var navigator = Navigator(paddock, seeder, headland.laps(paddock, seeder).map(it => it.track))
  (quick, searched) = (navigator.quick_way(from, to), navigator.searched_way(from, to))
  expect quick is :by_road(_, _, _) and (searched.length() < quick.length()) == is_shortened
}

test "a search never loses a clear way, or makes it longer" (ground: u32, rig: u32, place: u32) {
  (paddock, machine) = (ragged_paddock(ground), some_machine(rig))
  var navigator = Navigator(paddock, machine, headland.laps(paddock, machine).map(it => it.track))
  var dice = random.new(place)
  poses = List.filled_by(6, _ => Pose {
    at: Point(dice.float() - 0.5, dice.float() - 0.5) * 300.0,
    heading: Point.at_angle(tau * dice.float()),
  })

  for to in poses[1..] {
    quick = navigator.quick_way(poses[0], to)
    if quick is :blocked(_) { continue }
    searched = navigator.searched_way(poses[0], to)
    expect searched is not :blocked(_) and searched.length() <= quick.length()
  }
}

test "a lane can be driven if it's wider than the machine, even one that's too narrow for a lap" {
  (lane, is_blocked) = each((11.0, false), (9.0, true))
  fence = points([
    (0, 0), (200, 0), (200, 50), (260, 50), (260, 0), (460, 0), (460, 300), (260, 300),
    (260, 50.0 + lane), (200, 50.0 + lane), (200, 300), (0, 300),
  ])
  paddock = Paddock { fence }
  turn = turn_in(paddock, northward(150, 250), northward(310, 250).reversed())
  expect turn.is_blocked == is_blocked
  expect is_blocked or least_clearance(turn.track, paddock) >= 4.7
}

test "a detour can begin or end with a swing that only just gets onto a lap" {
  fence = points([
    (1492, 367), (1044, 97), (759, 194), (351, -94), (326, 413), (308, 656), (215.8, 1039.3),
    (654, 846.8), (911, 972), (1069, 900), (1429, 617),
  ])
  tree = Tree { at: Point(706.5, 676), radius: 17.0 }
  paddock = Paddock { fence, trees: [tree] }
  machine = Machine { width: 35.0, turning_radius: 48.0, laps: 3 }
  var navigator = Navigator(paddock, machine, headland.laps(paddock, machine).map(it => it.track))
  in_corner = Pose { at: Point(369.9, 855.7), heading: Point(-0.675, 0.738).unit() }
  by_tree = Pose { at: Point(706.5, 724.4), heading: Point(1, 0) }
  (from, to) = each((in_corner, by_tree), (by_tree.reversed(), in_corner.reversed()))
  way = navigator.searched_way(from, to)
  expect way is :detour(_) and least_clearance(navigator.trace(way).track, paddock) >= 17.2
}
