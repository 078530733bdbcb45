// How much of the paddock gets sown. The ground is sliced into rows, and each row is measured.
import ../geometry/point { Point, Pose }
import ../geometry/polygon
import ../geometry/track { Track }
import ./paddock { Paddock }
import ./rows { Row, Span }

const row_count = 800
pub const centimeters_per_meter = 100.0

// A row is sampled just off its middle. That keeps it from lying exactly on the edge that two
// east-west passes share, where rounding would decide whether it was missed or sown twice.
const sampled_at = 0.50137

// No smooth bend swings this far between two waypoints.
const corner_swing = 0.1

// Row n is the ground from `top + n * pitch` southward.
pub data Slicing { top: F64, pitch: F64 }

pub fn Slicing.level(self, row: Int) -> F64 { @top + (F64(row) + sampled_at) * @pitch }

// The first row that's sampled at or south of `y`.
fn Slicing.row_from(self, y: F64) -> Int {
  ((y - @top) / @pitch - sampled_at).ceil().to_int_clamped(0, row_count)
}

// A row has several stretches where a tree or a bay of the fence breaks it.
pub data Stretch { row: Int, ground: Span, sown: Row }
pub data Coverage { slicing: Slicing, stretches: List<Stretch> }

// These are in square meters. `extra` is all the sowing beyond the first, so it counts ground
// that's sown three times twice, where `doubled` counts it once.
pub data Areas { arable: F64, covered: F64, missed: F64, doubled: F64, extra: F64 }

pub fn measure(tracks: [Track], width: F64, paddock: Paddock) -> Coverage {
  bounds = polygon.bounds(paddock.fence)
  slicing = Slicing { top: bounds.low.y, pitch: bounds.size().y / F64(row_count) }
  var fenced = List.filled(row_count, List<Span>()), swaths = List.filled(row_count, List<Span>())
  slice(paddock.fence, slicing, edit fenced)
  for track in tracks {
    for outline in swath_outlines(track, width) { slice(outline, slicing, edit swaths) }
  }

  var stretches = List<Stretch>()
  for row in 0..row_count {
    under_trees = tree_spans(paddock, slicing.level(row))
    for ground in fenced[row].flat_map(span => rows.measure(span, under_trees).gaps) {
      stretches.push(Stretch { row, ground, sown: rows.measure(ground, swaths[row]) })
    }
  }

  Coverage { slicing, stretches }
}

pub fn Coverage.areas(self) -> Areas {
  arable = @stretches.sum(it => it.ground.to - it.ground.from)
  covered = @stretches.sum(it => it.sown.covered)
  scale = @slicing.pitch / centimeters_per_meter
  Areas {
    arable: F64(arable) * scale,
    covered: F64(covered) * scale,
    missed: F64(arable - covered) * scale,
    doubled: F64(@stretches.sum(it => it.sown.doubled)) * scale,
    extra: F64(@stretches.sum(it => it.sown.sowing) - covered) * scale,
  }
}

// The ground that the seeder sweeps. A corner splits it, which leaves a wedge open on the outside
// and an overlap on the inside.
fn swath_outlines(track: Track, width: F64) -> List<List<Point>> {
  var outlines = List<List<Point>>(), poses = List<Pose>()
  for waypoint in track.waypoints {
    swing = poses.last()?.heading.distance_to(waypoint.pose.heading) else 0.0
    if swing > corner_swing { outlines.push(outline_of(replace(edit poses, []), width)) }
    poses.push(waypoint.pose)
  }

  outlines.push(outline_of(poses, width))
  outlines
}

fn outline_of(poses: [Pose], width: F64) -> List<Point> {
  poses.map(pose => pose.beside(-width / 2.0))
    + poses.reversed().map(pose => pose.beside(width / 2.0))
}

// Adds the spans in which each row crosses an outline. A row enters as often as it leaves, and
// pairing those in order counts the ground twice where the outline lies over itself.
fn slice(outline: [Point], slicing: Slicing, edit spans: List<List<Span>>) {
  var southward = List<(Int, Int)>(), northward = List<(Int, Int)>()
  for edge in polygon.edges(outline) {
    (from, to) = (slicing.row_from(edge.from.y), slicing.row_from(edge.to.y))
    edit crossings = if from < to { southward } else { northward }
    for row in min(from, to)..max(from, to) {
      crossings.push((row, centimeters(polygon.x_at(edge.from, edge.to, slicing.level(row)))))
    }
  }

  southward.sort()
  northward.sort()
  for i, (row, x) in southward {
    other = northward[i].1
    spans[row].push(Span { from: min(x, other), to: max(x, other) })
  }
}

fn tree_spans(paddock: Paddock, y: F64) -> List<Span> {
  paddock.trees.filter(tree => (tree.at.y - y).abs() < tree.radius).map(tree => {
    half = (tree.radius.powi(2) - (tree.at.y - y).powi(2)).sqrt()
    Span { from: centimeters(tree.at.x - half), to: centimeters(tree.at.x + half) }
  })
}

fn centimeters(meters: F64) -> Int {
  (meters * centimeters_per_meter).round().to_int() else panic("every point is on the map")
}
