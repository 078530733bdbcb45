// Proposes lines. None of the search is trusted: a proposal is judged like any line drawn by hand.
import math { pi }
import ../geometry/point { Point }
import ../geometry/polygon
import ./advice { Prices }
import ./guide { Guide }
import ./layout { Job, Layout, can_follow }

const easing_steps = 25
const bearings = 12
const fences_tried = 5

// Relaxes a line toward straight, a step at a time, until the machine can follow every pass.
pub fn eased(handles: Guide, job: Job) -> Guide? {
  claim if result is some(line) {
    every pass in job.passes_in_reach(line) { can_follow(pass, job.machine) }
  }

  taut = straightened(handles)
  for step in 0..=easing_steps {
    share = F64(step) / F64(easing_steps)
    relaxed = List.filled_by(handles.size, i => handles[i].toward(taut[i], share))
    line = Guide.of(relaxed) else continue
    if job.passes_in_reach(line).all(pass => can_follow(pass, job.machine)) { return line }
  }

  none
}

// The same lengths between the handles, laid end to end about the same center.
fn straightened(handles: [Point]) -> List<Point> {
  heading = chord(handles).unit()
  var taut: List<Point> = [handles[0]]
  for i in 1..handles.size {
    taut.push(taut[i - 1] + heading * handles[i - 1].distance_to(handles[i]))
  }

  shift = center(handles) - center(taut)
  taut.map(point => point + shift)
}

fn chord(handles: [Point]) -> Point { handles[handles.size - 1] - handles[0] }

fn center(points: [Point]) -> Point {
  Point(points.sum(it => it.x), points.sum(it => it.y)) / F64(points.size)
}

// The cheapest drivable line that has been tried.
type Best { line: Guide? = none, cost: Int = Int.max_value() }

fn Best.consider(edit self, handles: [Point], job: Job, prices: Prices) -> ignorable Bool {
  claim if result {
    @line is some(line) and Layout(job, line).verdict() == :drivable
  } else {
    identical(self, old self)
  }

  line = Guide.of(handles) else return false
  layout = Layout(job, line)
  cost = advice.cost(layout, prices)
  if layout.verdict() != :drivable or cost >= @cost { return false }
  self = Best { line, cost }
  true
}

// Tries lines that sit snugly against the longest fences, and then bearings all round the compass.
pub fn best_straight(job: Job, prices: Prices) -> Guide? {
  claim if result is some(line) { Layout(job, line).verdict() == :drivable }

  var best = Best {}
  edges = polygon.longest_edges(job.paddock.fence)
  for edge in edges[..min(edges.size, fences_tried)] {
    inward = edge.heading().right() * (job.machine.strip_width() + job.machine.half_width())
    best.consider(
      [0.1, 0.5, 0.9].map(share => edge.from.toward(edge.to, share) + inward),
      job,
      prices,
    )
  }

  bounds = polygon.bounds(job.paddock.fence)
  for i in 0..bearings {
    reach = Point.at_angle(F64(i) * pi / F64(bearings)) * (bounds.size().length() / 4.0)
    best.consider([-1.0, 0.0, 1.0].map(side => bounds.middle() + reach * side), job, prices)
  }

  best.line
}

// Eases a line if it has to, and then pushes it about in ever smaller ways, keeping what helps.
pub fn refined(handles: Guide, job: Job, prices: Prices) -> Guide? {
  claim if result is some(line) { Layout(job, line).verdict() == :drivable }

  start = try eased(handles, job)
  var best = Best {}
  best.consider(start, job, prices)
  for widths in [2.3, 1.2, 0.6, 0.3] {
    push = chord(start).unit().right() * (widths * job.machine.width)
    for shape in shapes(start.size) {
      for side in [1.0, -1.0] {
        line = copy (best.line else start)
        pushed = List.filled_by(line.size, i => line[i] + push * (side * shape[i]))
        if best.consider(pushed, job, prices) { break }
      }
    }
  }

  best.line
}

// How far each handle goes to bow the line, to swing it, to make an S of it, and to shift it.
fn shapes(count: Int) -> List<List<F64>> {
  places = List.filled_by(count, i => 2.0 * F64(i) / F64(count - 1) - 1.0)
  [places.map(x => 1.0 - x * x), places, places.map(x => x - x * x * x), places.map(_ => 1.0)]
}
