// Which passes and laps a layout leaves out, where a part of the paddock is shut off.
import math { pi, tau }
import random
import ../geometry/point { Point }
import ../geometry/polygon
import ../testing/outlines { turned }
import ../testing/paddocks { machine_with_room, ragged_paddock, some_guide }
import ./guide { Guide }
import ./headland
import ./layout { Job, Layout }
import ./machine { Machine }
import ./paddock { Paddock, Tree }
import ./passes { Pass }

fn generated(line: Guide, paddock: Paddock, machine: Machine) -> List<Pass> {
  passes.across(guide.master(line, paddock), paddock, machine) + headland.laps(paddock, machine)
}

// In each of these, the ground to the west of x = 0 is `share` of the paddock, and the widest way
// into it is `gap`.
fn behind_lane(gap: F64, share: F64) -> Paddock {
  west = -60.0 - (800_000.0 + 60.0 * gap) * share / (1.0 - share) / 200.0
  north: List<Point> = [
    Point(west, -100), Point(-60, -100), Point(-60, -gap / 2.0), Point(0, -gap / 2.0),
    Point(0, -200), Point(2000, -200),
  ]
  Paddock { fence: north + north.reversed().map(it => Point(it.x, -it.y)) }
}

// Ten trees stand across the paddock, and any one of the eleven gaps is twice as wide as the rest.
fn behind_trees(gap: F64, share: F64, widest: Int) -> Paddock {
  radius = (400.0 - 6.0 * gap) / 20.0
  trees = List.filled_by(10, i => {
    gaps = F64(i + if i >= widest { 2 } else { 1 }) * gap / 2.0
    Tree { at: Point(0, -200.0 + gaps + F64(2 * i + 1) * radius), radius }
  })

  shade = 5.0 * pi * radius * radius
  west = -((800_000.0 - shade) * share / (1.0 - share) + shade) / 400.0
  Paddock {
    fence: [Point(west, -200), Point(2000, -200), Point(2000, 200), Point(west, 200)],
    trees,
  }
}

test "a part is left out just if it's under a tenth, and its gaps are narrower than the machine" (
  seed: u32,
) {
  set_time_limit(120s)
  var dice = random.new(seed)
  (machine, angle) = (machine_with_room(seed), [0.0, tau * dice.float()][dice.below(2)])
  spare = [-5.0, -1.0, -0.001, 0.0, 0.001, 3.0][dice.below(6)]
  (gap, share) = (machine.width + spare, [0.06, 0.098, 0.102, 0.2][dice.below(4)])
  plain = [behind_lane(gap, share), behind_trees(gap, share, dice.below(11))][dice.below(2)]
  paddock = Paddock {
    fence: plain.fence.map(it => turned(it, angle)),
    trees: plain.trees.map(it => Tree { ..it, at: turned(it.at, angle) }),
  }

  line: Guide = [Point(0, 3), Point(500, 3)].map(it => turned(it, angle))
  (layout, all) = (Layout(Job(paddock, machine), line), generated(line, paddock, machine))
  in_reach = all.filter(it => turned(it.track.start().at, -angle).x > 0.0)
  expect in_reach.size < all.size
  if spare < 0.0 and share < 0.1 {
    expect layout.route.passes.size == in_reach.size and layout.route.passes == in_reach
    expect layout.verdict() == :drivable and layout.areas.missed >= share * layout.areas.arable
  } else {
    expect layout.route.passes.size == all.size and layout.route.passes == all
    if spare <= -1.0 { expect layout.verdict() == :no_room }
  }
}

const cell = 2.0

// A plain flood fill that shares nothing with the page's. It gives the points of a grid that can be
// reached from `start` while keeping `wing` clear, and stops once there are over `most`.
fn flooded(start: Point, paddock: Paddock, wing: F64, most: Int) -> List<Point> {
  var open: List<(Int, Int)> = [(0, 0)], seen = Set<(Int, Int)>(), found = List<Point>()
  while found.size <= most and open.pop() is some((x, y)) {
    point = start + Point(F64(x), F64(y)) * cell
    if seen.has((x, y)) or paddock.clearance(point) < wing { continue }
    seen.add((x, y))
    found.push(point)
    open.extend([(x + 1, y), (x - 1, y), (x, y + 1), (x, y - 1)])
  }

  found
}

// The grid is coarse, so a gap or a size that's near its limit could fairly go either way.
test "among crowded trees, a lap is kept or left out as a flood fill says" (seed: u32) {
  set_time_limit(120s)
  var dice = random.new(seed)
  trees = List.filled_by(dice.below(41), _ => Tree {
    at: Point(dice.float() - 0.5, dice.float() - 0.5) * 450.0,
    radius: 2.0 + 35.0 * dice.float(),
  })

  paddock = Paddock { ..ragged_paddock(seed), trees }
  machine = Machine { width: 6.0 + 14.0 * dice.float(), turning_radius: 2.0, laps: 1 }
  layout = Layout(Job(paddock, machine), some_guide(seed))
  tenth = layout.areas.arable / 10.0
  most = (1.1 * tenth / (cell * cell)).to_int() else panic("it's finite")
  for lap in headland.laps(paddock, machine) {
    start = lap.track.start().beside(2.0 * cell)
    is_kept = layout.route.passes.has(lap)
    if flooded(start, paddock, machine.width / 2.0 + cell / 2.0, most).size > most {
      expect is_kept
      continue
    }

    at_most = flooded(start, paddock, machine.width / 2.0 - cell, most)
    size = polygon.bounds(at_most).size() + Point(2, 2) * machine.width
    if size.x * size.y < tenth { expect not is_kept }
  }
}
