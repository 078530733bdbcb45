// Finds the small parts of a paddock that the machine can't get into.
//
// Wherever two obstacles are too close for it to pass between them, they're joined by a line. Those
// lines make loops, which it can never cross. So two places are in the same part of the paddock
// just if the same loops go round them.
import ../geometry/point { Point }
import ../geometry/polygon { Edge }
import ./paddock { Paddock }

// A part is a pocket if it has less than this share of the ground, which is measured in rows.
const pocket_share = 0.1
const row_count = 500

// This keeps rounding from closing a gap that's just as wide as the machine.
const hair = 1e-6

// All that's within `radius` of `core`. A side of the fence has no radius, and a tree has a core of
// no length.
type Obstacle { core: Edge, radius: F64 }

// The indexes of the loops that go round a part, in order.
type Part = List<Int>

pub type Pockets { loops: List<List<Edge>>, large_parts: List<Part> }

pub fn Pockets.new(paddock: Paddock, width: F64) -> Pockets {
  loops = closed_loops(paddock, width)

  // Most paddocks have no loop but the fence, so there's nothing to measure.
  if loops.size == 1 { return Pockets { loops, large_parts: [[0]] } }
  sizes = part_sizes(loops, paddock)
  least = pocket_share * sizes.values().sum()
  Pockets { loops, large_parts: sizes.filter((_, size) => size >= least).keys() }
}

// The point has to be one where the machine could stand.
pub fn Pockets.holds(self, point: Point) -> Bool {
  not @large_parts.has(part_at(point.x, @loops.map(it => crossings(it, point.y))))
}

// An obstacle that has been come to, by a trail along other obstacles and the gaps between them.
// The trail ends where its core begins.
type Visit { obstacle: Obstacle, trail: List<Point> }

// Spreads from obstacle to obstacle. A loop is closed wherever two trails meet.
fn closed_loops(paddock: Paddock, width: F64) -> List<List<Edge>> {
  var unvisited = polygon.edges(paddock.fence).map(core => Obstacle { core, radius: 0.0 })
    + paddock.trees.map(it => Obstacle { core: Edge { from: it.at, to: it.at }, radius: it.radius })
  var waiting = List<Visit>(), loops = List<List<Edge>>()
  while not (waiting.is_empty() and unvisited.is_empty()) {
    here = if waiting.is_empty() {
      obstacle = unvisited.remove(0)
      Visit { obstacle, trail: [obstacle.core.from] }
    } else {
      waiting.remove(0)
    }

    for other in waiting {
      gap = narrow_gap(here.obstacle, other.obstacle, paddock, width) else continue
      loops.push(loop_through(here.trail, gap, other.trail))
    }

    for i in reverse 0..unvisited.size {
      gap = narrow_gap(here.obstacle, unvisited[i], paddock, width) else continue
      obstacle = unvisited.remove(i)
      waiting.push(Visit { obstacle, trail: here.trail + [gap.from, gap.to, obstacle.core.from] })
    }
  }

  loops
}

// The shortest line from one core to the other, if the machine can't get between them.
fn narrow_gap(one: Obstacle, other: Obstacle, paddock: Paddock, width: F64) -> Edge? {
  line = one.core.shortest_line_to(other.core)
  gap = line.length() - one.radius - other.radius
  if gap >= width - hair { return none }
  if gap <= hair { return line }

  // If a third obstacle is nearer to the middle, its own gaps close the way. Leaving this one out
  // keeps the loops few.
  middle = line.from + line.heading() * (one.radius + gap / 2.0)
  if paddock.clearance(middle) < gap / 2.0 - hair { none } else { line }
}

// Out by one trail, across the gap and back by the other, from where the two of them fork.
fn loop_through(out: [Point], gap: Edge, back: [Point]) -> List<Edge> {
  var fork = 0
  while fork + 1 < min(out.size, back.size) and out[fork + 1] == back[fork + 1] { fork += 1 }

  polygon.edges(out[fork..] + [gap.from, gap.to] + back[fork..].reversed())
}

// How much of the rows lies in each part, inside the fence and not under a tree.
fn part_sizes(loops: [List<Edge>], paddock: Paddock) -> Map<Part, F64> {
  (bounds, fence) = (polygon.bounds(paddock.fence), polygon.edges(paddock.fence))
  var sizes = Map<Part, F64>()
  for row in 0..row_count {
    y = bounds.low.y + bounds.size().y * (F64(row) + 0.5) / F64(row_count)
    by_loop = loops.map(it => crossings(it, y))
    var cuts = crossings(fence, y) + by_loop.flat_map(it => it)
    for tree in paddock.trees {
      squared = tree.radius.powi(2) - (tree.at.y - y).powi(2)
      if squared > 0.0 {
        cuts.extend([tree.at.x - squared.sqrt(), tree.at.x + squared.sqrt()])
      }
    }

    cuts.sort_with((a, b) => a < b)
    for i in 1..cuts.size {
      (length, x) = (cuts[i] - cuts[i - 1], (cuts[i - 1] + cuts[i]) / 2.0)
      if length > hair and paddock.clearance(Point(x, y)) > 0.0 {
        sizes.get_or_insert(part_at(x, by_loop), 0.0) += length
      }
    }
  }

  sizes
}

// Where these edges cross the level `y`.
fn crossings(edges: [Edge], y: F64) -> List<F64> {
  edges.filter_map(it => {
    if (it.from.y > y) != (it.to.y > y) { polygon.x_at(it.from, it.to, y) } else { none }
  })
}

// A loop goes round a point if it crosses the point's level an odd number of times to the west.
fn part_at(x: F64, by_loop: [List<F64>]) -> Part {
  List.filled_by(by_loop.size, i => i).filter(i => by_loop[i].count(it => it < x) % 2 == 1)
}
