// Paddocks, machines and lines. Most are generated from a seed.
import math { pi, tau }
import random
import ../geometry/point { Point }
import ../planning/guide { Guide }
import ../planning/machine { Lift, Machine }
import ../planning/paddock { Paddock, Tree }
import ./outlines { turned }

pub fn rectangle(width: F64, height: F64, trees: List<Tree> = []) -> Paddock {
  Paddock { fence: [Point(0, 0), Point(width, 0), Point(width, height), Point(0, height)], trees }
}

// A ragged paddock round the origin, with bays, and trees that may touch each other or the fence.
pub fn ragged_paddock(seed: u32) -> Paddock {
  var dice = random.new(seed)
  count = 4 + dice.below(9)
  fence = List.filled_by(count, i => {
    angle = (F64(i) + 0.6 * dice.float()) * tau / F64(count)
    Point.at_angle(angle) * (110.0 + 170.0 * dice.float())
  })

  trees = List.filled_by(dice.below(4), _ => Tree {
    at: Point(dice.float() - 0.5, dice.float() - 0.5) * 400.0,
    radius: 2.0 + 25.0 * dice.float(),
  })

  Paddock { fence: if seed % 2 == 0 { fence } else { fence.reversed() }, trees }
}

// A ragged paddock three times the size, with up to 25 trees and clumps. The machine could drive a
// full circle between any of them and the fence or another.
pub fn open_woodland(seed: u32, machine: Machine) -> Paddock {
  var dice = random.new(seed)
  var paddock = Paddock { fence: ragged_paddock(seed).fence.map(corner => corner * 3.0) }
  for _ in 0..5 + dice.below(21) {
    at = Point(dice.float() - 0.5, dice.float() - 0.5) * 800.0
    radius = 2.0 + 60.0 * dice.float().powi(5)
    if paddock.clearance(at) >= radius + machine.width + 2.0 * machine.turning_radius {
      paddock.trees.push(Tree { at, radius })
    }
  }

  paddock
}

// A rectangle round the origin, with up to 20 trees of up to 10 m radius. They're well off the
// fence, but may stand close enough to each other to share their laps.
pub fn scattered_trees(seed: u32) -> Paddock {
  var dice = random.new(seed)
  trees = List.filled_by(2 + dice.below(19), _ => Tree {
    at: Point(500.0 * (dice.float() - 0.5), 300.0 * (dice.float() - 0.5)),
    radius: 2.0 + 8.0 * dice.float(),
  })

  Paddock { fence: rectangle(600, 400).fence.map(corner => corner - Point(300, 200)), trees }
}

// A ragged paddock of up to three times the size, with trees of any radius that's allowed. They
// may overlap each other or the fence, or leave any gap.
pub fn among_dams(seed: u32) -> Paddock {
  var dice = random.new(seed)
  scale = 1.0 + 2.0 * dice.float()
  trees = List.filled_by(1 + dice.below(8), _ => Tree {
    at: Point(dice.float() - 0.5, dice.float() - 0.5) * (400.0 * scale),
    radius: 2.0 + 198.0 * dice.float().powi(3),
  })

  Paddock { fence: ragged_paddock(seed).fence.map(corner => corner * scale), trees }
}

// A large rectangle with a few small trees, which stand close enough to be circled together.
pub fn copse(seed: u32) -> Paddock {
  var dice = random.new(seed)
  trees = List.filled_by(1 + dice.below(5), _ => Tree {
    at: Point(280.0 + 40.0 * dice.float(), 280.0 + 40.0 * dice.float()),
    radius: 2.0 + 4.0 * dice.float(),
  })

  rectangle(600, 600, trees)
}

pub fn some_machine(seed: u32) -> Machine {
  var dice = random.new(seed)
  Machine {
    width: 3.0 + 37.0 * dice.float().powi(2),
    turning_radius: 2.0 + 58.0 * dice.float().powi(3),
    laps: 1 + dice.below(4),
    lift: Lift.all[dice.below(3)],
  }
}

// A machine whose strip is so wide that it could drive a full circle wherever a pass ends.
pub fn machine_with_room(seed: u32) -> Machine {
  var dice = random.new(seed)
  (width, laps) = (8.0 + 22.0 * dice.float(), 2 + dice.below(2))
  turning_radius = 2.0 + (F64(laps - 1) * width / 2.0 - 2.0) * dice.float()
  Machine { width, turning_radius, laps, lift: Lift.all[dice.below(3)] }
}

// A line across a ragged paddock at any angle, from nearly straight to wildly bent.
pub fn some_guide(seed: u32) -> Guide {
  var dice = random.new(seed)
  (heading, wobble) = (Point.at_angle(tau * dice.float()), 200.0 * dice.float().powi(3))
  List.filled_by(2 + dice.below(4), i => {
    heading * (110.0 * F64(i - 2)) + heading.right() * (wobble * (dice.float() - 0.5))
  })
}

// A line whose handles may be anywhere, so it can hook, loop, or miss the paddock altogether.
pub fn scribble(seed: u32) -> Guide {
  var dice = random.new(seed)
  (count, spread) = (3 + dice.below(4), 30.0 + 3000.0 * dice.float().powi(2))
  loop {
    handles = List.filled_by(count, _ => Point(dice.float() - 0.5, dice.float() - 0.5) * spread)
    if Guide.of(handles) is some(line) { return line }
  }
}

pub data Case { paddock: Paddock, line: Guide, machine: Machine }

// A paddock that's up to `size` across. Most are boxes or diamonds, with a line that runs along a
// side, nearly along it, or diagonally. Half face a point of the compass.
pub fn some_case(seed: u32, size: F64, least_width: F64) -> Case {
  var dice = random.new(seed)
  drawn = some_machine(seed)
  width = max(if dice.below(2) == 0 { drawn.width } else { drawn.width.round() }, least_width)
  machine = Machine { ..drawn, width }
  facing = if dice.below(2) == 0 { F64(dice.below(8)) * pi / 4.0 } else { tau * dice.float() }
  if dice.below(4) == 0 {
    (ragged, scale) = (ragged_paddock(seed), size / 560.0)
    paddock = Paddock {
      fence: ragged.fence.map(it => it * scale),
      trees: ragged.trees.map(it => Tree { at: it.at * scale, radius: it.radius * scale }),
    }

    return Case { paddock, line: some_guide(seed).map(it => it * scale), machine }
  }

  side = (size / (facing.cos().abs() + facing.sin().abs())).floor() - F64(1 + dice.below(20))
  slant =
    [0.0, 0.0, pi / 4.0, 0.003 * dice.float(), 0.3 * dice.float(), pi * dice.float()][dice.below(6)]
  bow = [0.0, 0.0, 4.0 * dice.float(), 0.1 * side * dice.float()][dice.below(4)]
  middle = Point(side / 2.0, side / 2.0 + width * dice.float())
  handles = [Point(-side / 2.0, 0), Point(0, bow), Point(side / 2.0, 0)]
  Case {
    paddock: Paddock { fence: rectangle(side, side).fence.map(it => turned(it, facing)) },
    line: handles.map(it => turned(middle + turned(it, slant), facing)),
    machine,
  }
}
