// Compares layouts' areas with a slow, fine survey that shares nothing with coverage.stet.
import math { pi, tau }
import random
import ../geometry/point { Point }
import ../geometry/polygon
import ./fixtures {
  is_within_allowance, ragged_paddock, rectangle, some_guide, some_machine, turned,
}
import ./guide { Guide }
import ./layout { Job, Layout }
import ./machine { Machine }
import ./paddock { Paddock, Tree }

pub data Case { paddock: Paddock, line: Guide, machine: Machine }

// A paddock that's up to `size` across. Most are boxes or diamonds, with a line that runs along a
// side, nearly along it, or diagonally. Half face a point of the compass.
pub fn some_case(seed: u32, size: F64, least_width: F64) -> Case {
  var dice = random.new(seed)
  drawn = some_machine(seed)
  width = max(if dice.below(2) == 0 { drawn.width } else { drawn.width.round() }, least_width)
  machine = Machine { ..drawn, width }
  facing = if dice.below(2) == 0 { F64(dice.below(8)) * pi / 4.0 } else { tau * dice.float() }
  if dice.below(4) == 0 {
    (ragged, scale) = (ragged_paddock(seed), size / 560.0)
    paddock = Paddock {
      fence: ragged.fence.map(it => it * scale),
      trees: ragged.trees.map(it => Tree { at: it.at * scale, radius: it.radius * scale }),
    }

    return Case { paddock, line: some_guide(seed).map(it => it * scale), machine }
  }

  side = (size / (facing.cos().abs() + facing.sin().abs())).floor() - F64(1 + dice.below(20))
  slant =
    [0.0, 0.0, pi / 4.0, 0.003 * dice.float(), 0.3 * dice.float(), pi * dice.float()][dice.below(6)]
  bow = [0.0, 0.0, 4.0 * dice.float(), 0.1 * side * dice.float()][dice.below(4)]
  middle = Point(side / 2.0, side / 2.0 + width * dice.float())
  handles = [Point(-side / 2.0, 0), Point(0, bow), Point(side / 2.0, 0)]
  Case {
    paddock: Paddock { fence: rectangle(side, side).fence.map(it => turned(it, facing)) },
    line: handles.map(it => turned(middle + turned(it, slant), facing)),
    machine,
  }
}

// Where a line of the survey goes onto or off the ground, or a swath.
type Mark { x: F64, ground: Int = 0, sown: Int = 0 }

// The lines run east, and line n is at y = n * pitch.
type Lines { pitch: F64, marks: Map<Int, List<Mark>> = Map() }

fn Lines.between(self, north: F64, south: F64) -> (Int, Int) {
  ((north / @pitch).ceil().to_int_clamped(), (south / @pitch).ceil().to_int_clamped())
}

fn Lines.add_shape(edit self, corners: [Point], ground: Int, sown: Int) {
  for edge in polygon.edges(polygon.clockwise(corners)) {
    sign = if edge.to.y < edge.from.y { 1 } else { -1 }
    (first, end) = @between(min(edge.from.y, edge.to.y), max(edge.from.y, edge.to.y))
    for i in first..end {
      x = polygon.x_at(edge.from, edge.to, F64(i) * @pitch)
      @marks.get_or_insert(i, []).push(Mark { x, ground: sign * ground, sown: sign * sown })
    }
  }
}

// The square meters that are missed, and that are sown twice. Everything is first turned so that
// the lines cross the passes at an odd angle. Between two waypoints, the bar sweeps a
// quadrilateral.
pub fn finely_surveyed(layout: Layout, paddock: Paddock, pitch: F64) -> (F64, F64) {
  angle = 1.0 - (layout.guide[layout.guide.size - 1] - layout.guide[0]).angle()
  var lines = Lines { pitch }
  lines.add_shape(paddock.fence.map(it => turned(it, angle)), 1, 0)
  for tree in paddock.trees {
    rim = List.filled_by(720, i => tree.at + Point.at_angle(F64(i) * tau / 720.0) * tree.radius)
    lines.add_shape(rim.map(it => turned(it, angle)), -1, 0)
  }

  half = layout.machine.width / 2.0
  for step in layout.route.steps {
    for i in 1..step.track.waypoints.size {
      (from, to) = (step.track.waypoints[i - 1].pose, step.track.waypoints[i].pose)
      swept = [from.beside(-half), to.beside(-half), to.beside(half), from.beside(half)]
      lines.add_shape(swept.map(it => turned(it, angle)), 0, 1)
    }
  }

  var missed = 0.0, doubled = 0.0
  for _, edit marks in lines.marks {
    marks.sort_with((a, b) => a.x < b.x)
    var ground = 0, sown = 0
    for i, mark in marks {
      if ground == 1 and sown == 0 { missed += (mark.x - marks[i - 1].x) * pitch }
      if ground == 1 and sown > 1 { doubled += (mark.x - marks[i - 1].x) * pitch }
      (ground, sown) = (ground + mark.ground, sown + mark.sown)
    }
  }

  (missed, doubled)
}

fn check(case: Case, pitch: F64) {
  layout = Layout(Job(case.paddock, case.machine), case.line)

  // A corner's wedges are tested by hand, in coverage.tests.
  if layout.verdict() == :too_tight { return }
  (missed, doubled) = finely_surveyed(layout, case.paddock, pitch)
  expect is_within_allowance(layout.areas.missed, missed)
  expect is_within_allowance(layout.areas.doubled, doubled)
}

test "the areas are within 0.05 ha or 5% of a fine survey's" (seed: u32) {
  set_time_limit(180s)
  check(some_case(seed, 1000.0, 3.0), 0.3)
}

test "so are those of the largest paddocks" (seed: u32) {
  set_time_limit(180s)
  check(some_case(seed, 4000.0, 12.0), 0.6)
}
