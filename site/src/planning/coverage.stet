// How much of the paddock gets sown. The ground is sliced into rows, and each row is measured.
import ../geometry/point { Point, Pose }
import ../geometry/polygon
import ../geometry/track { Track }
import ./paddock { Paddock }
import ./rows { Span }
import ./tally { Figure, Section, Stretch, surveyed }

const row_count = 800
pub const centimeters_per_meter = 100.0

// A row is sampled just off its middle. That keeps it from lying exactly on the edge that two
// east-west passes share, where rounding would decide whether it was missed or sown twice.
const sampled_at = 0.50137

// No smooth bend swings this far between two waypoints.
const corner_swing = 0.1

// Row n is the ground from `top + n * pitch` southward.
pub data Slicing { top: F64, pitch: F64 } where 0.0 <= pitch and pitch.is_finite()

pub fn Slicing.level(self, row: Int) -> F64 { @top + (F64(row) + sampled_at) * @pitch }

// The first row that's sampled at or south of `y`.
fn Slicing.row_from(self, y: F64) -> Int {
  ((y - @top) / @pitch - sampled_at).ceil().to_int_clamped(0, row_count)
}

// `sections` is what each row crosses. It's only there for the claims to speak of.
pub type Coverage {
  pub readonly slicing: Slicing,
  pub readonly stretches: List<Stretch>,
  sections: ProofOnly<List<Section>>,
}
  claim every figure: Figure {
    @stretches.sum(it => it.share(figure)) == surveyed(figure, @sections)
  }

// These are in square meters. `extra` is all the sowing beyond the first, so it counts ground
// that's sown three times twice, where `doubled` counts it once.
pub data Areas { arable: F64, covered: F64, missed: F64, doubled: F64, extra: F64 }

pub fn measure(tracks: [Track], width: F64, paddock: Paddock) -> Coverage {
  claim identical(result.sections, sections_of(tracks, width, paddock, result.slicing))

  bounds = polygon.bounds(paddock.fence)
  slicing = Slicing { top: bounds.low.y, pitch: bounds.size().y / F64(row_count) }
  sections = sections_of(tracks, width, paddock, slicing)
  Coverage { slicing, stretches: tally.stretches(sections), sections: proof_only(sections) }
}

pub fn Coverage.areas(self) -> Areas {
  // Each figure is what a survey of every centimeter of every row comes to.
  claim identical(result.arable, @surveyed_area(:arable))
  claim identical(result.covered, @surveyed_area(:covered))
  claim identical(result.missed, @surveyed_area(:missed))
  claim identical(result.doubled, @surveyed_area(:doubled))
  claim identical(result.extra, @surveyed_area(:extra))

  // So no amount of driving covers more ground than there is, or wastes less than it sows twice.
  claim 0.0 <= result.doubled <= result.covered <= result.arable
  claim 0.0 <= result.missed <= result.arable and result.doubled <= result.extra

  arable = @stretches.sum(it => it.ground.to - it.ground.from)
  covered = @stretches.sum(it => it.sown.covered)
  doubled = @stretches.sum(it => it.sown.doubled)
  sowing = @stretches.sum(it => it.sown.sowing)
  scale = @slicing.pitch / centimeters_per_meter

  // These are the sums that the type's claim speaks of.
  prove arable == @stretches.sum(it => it.share(:arable))
  prove covered == @stretches.sum(it => it.share(:covered))
  prove doubled == @stretches.sum(it => it.share(:doubled))
  prove arable - covered == @stretches.sum(it => it.share(:missed))
  prove sowing - covered == @stretches.sum(it => it.share(:extra))

  // The centimeters are in order, and rounding them to square meters keeps them so.
  proof tally.figures_agree(@sections)
  proof scaling_keeps_order(doubled, covered, scale)
  proof scaling_keeps_order(covered, arable, scale)
  proof scaling_keeps_order(arable - covered, arable, scale)
  proof scaling_keeps_order(doubled, sowing - covered, scale)

  Areas {
    arable: F64(arable) * scale,
    covered: F64(covered) * scale,
    missed: F64(arable - covered) * scale,
    doubled: F64(doubled) * scale,
    extra: F64(sowing - covered) * scale,
  }
}

// In square meters.
spec fn Coverage.surveyed_area(self, figure: Figure) -> F64 {
  F64(surveyed(figure, @sections)) * (@slicing.pitch / 100.0)
}

fn sections_of(tracks: [Track], width: F64, paddock: Paddock, slicing: Slicing) -> List<Section> {
  var fenced = List.filled(row_count, List<Span>()), swaths = List.filled(row_count, List<Span>())
  slice(paddock.fence, slicing, edit fenced)
  for track in tracks {
    for outline in swath_outlines(track, width) { slice(outline, slicing, edit swaths) }
  }

  bounds = polygon.bounds(paddock.fence)
  across = Span { from: centimeters(bounds.low.x), to: centimeters(bounds.high.x) }
  List.filled_by(row_count, row => Section {
    across,
    fenced: replace(edit fenced[row], []),
    trees: tree_spans(paddock, slicing.level(row)),
    swaths: replace(edit swaths[row], []),
  })
}

// The ground that the seeder sweeps. A corner splits it, which leaves a wedge open on the outside
// and an overlap on the inside.
fn swath_outlines(track: Track, width: F64) -> List<List<Point>> {
  var outlines = List<List<Point>>(), poses = List<Pose>()
  for waypoint in track.waypoints {
    swing = poses.last()?.heading.distance_to(waypoint.pose.heading) else 0.0
    if swing > corner_swing { outlines.push(outline_of(replace(edit poses, []), width)) }
    poses.push(waypoint.pose)
  }

  outlines.push(outline_of(poses, width))
  outlines
}

fn outline_of(poses: [Pose], width: F64) -> List<Point> {
  poses.map(pose => pose.beside(-width / 2.0))
    + poses.reversed().map(pose => pose.beside(width / 2.0))
}

// Adds the spans in which each row crosses an outline. A row enters as often as it leaves, and
// pairing those in order counts the ground twice where the outline lies over itself.
fn slice(outline: [Point], slicing: Slicing, edit spans: List<List<Span>>) {
  var southward = List<(Int, Int)>(), northward = List<(Int, Int)>()
  for edge in polygon.edges(outline) {
    (from, to) = (slicing.row_from(edge.from.y), slicing.row_from(edge.to.y))
    edit crossings = if from < to { southward } else { northward }
    for row in min(from, to)..max(from, to) {
      crossings.push((row, centimeters(polygon.x_at(edge.from, edge.to, slicing.level(row)))))
    }
  }

  southward.sort()
  northward.sort()
  for i, (row, x) in southward {
    other = northward[i].1
    spans[row].push(Span { from: min(x, other), to: max(x, other) })
  }
}

fn tree_spans(paddock: Paddock, y: F64) -> List<Span> {
  paddock.trees.filter(tree => (tree.at.y - y).abs() < tree.radius).map(tree => {
    half = (tree.radius.powi(2) - (tree.at.y - y).powi(2)).sqrt()
    Span { from: centimeters(tree.at.x - half), to: centimeters(tree.at.x + half) }
  })
}

fn centimeters(meters: F64) -> Int {
  (meters * centimeters_per_meter).round().to_int() else panic("every point is on the map")
}

proof fn scaling_keeps_order(less: Int, more: Int, scale: F64) {
  require 0 <= less <= more <= Int.max_value() and 0.0 <= scale and scale.is_finite()
  claim 0.0 <= F64(less) * scale <= F64(more) * scale
}
