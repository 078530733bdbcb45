// Where the rows that measure a paddock lie. Each is sampled along one line, so an edge that ran
// along the rows, or a wedge that came round in step with them, would be measured badly. So they
// take no notice of the compass, and are sampled unevenly where there are many wedges.
import math { pi }
import ../geometry/point { Point }
import ../geometry/polygon { Bounds, Edge }

pub const centimeters_per_meter = 100.0

// Rows come in pairs. A layout with few tracks has few wedges, so it can do with thicker rows.
const least_pairs = 400
const pairs_per_track = 6

// The rows' direction is one of this many. Each is this share of a step off a round angle.
const directions = 60
const odd_share = 0.37

// Each track's wedges can be out by about the square of a row's thickness. If those could add up to
// this many square meters, the rows are sampled as unevenly as they can be.
const worst_pile_up = 300.0
const golden_ratio = 1.618033988749895

// The rows run along `heading`, and have axes of their own: x goes along them, and y across them.
// Row n is the ground from y = `top + n * pitch`, and is `pitch` thick. It's sampled at its middle
// if `unevenness` is 0, and anywhere in it if that's 1.
pub data Slicing { heading: Point, top: F64, pitch: F64, count: Size, unevenness: F64 }
  where 0.0 <= pitch and pitch.is_finite()

// `borders` are the edges of the ground that's sown.
pub fn Slicing.new(fence: [Point], borders: [Edge], width: F64, track_count: Size) -> Slicing {
  heading = most_crosswise(fence, borders)
  bounds = bounds_along(heading, fence)

  // A narrower machine leaves smaller wedges, and more of them. This is 1.3 m for one of 15 m.
  thin_enough = width.sqrt() / 3.0
  pairs = (bounds.size().y / thin_enough / 2.0).ceil().to_int() else panic("the paddock has a size")
  count = 2 * pairs.clamp(least_pairs, least_pairs + pairs_per_track * track_count)
  pitch = bounds.size().y / F64(count)
  unevenness = min(F64(track_count) * pitch * pitch / worst_pile_up, 1.0)
  Slicing { heading, top: bounds.low.y, pitch, count, unevenness }
}

// A direction that few edges come near to, above all long ones, and that keeps the rows thin.
// Angles are taken from the fence's first edge, so that turning the paddock turns its rows.
fn most_crosswise(fence: [Point], borders: [Edge]) -> Point {
  (first, step) = (fence[1] - fence[0], pi / F64(directions))
  var weights = List.filled(directions, 0.0)
  for edge in polygon.edges(fence) + borders {
    steps =
      (first.angle_to(edge.to - edge.from) / step).round().to_int() else panic("it's an angle")
    weights[steps.floor_mod(directions)] += edge.length().sqrt()
  }

  harms = List.filled_by(directions, apart => 1.0 / ((F64(apart) + odd_share) * step).sin().powi(2))
  var best = first.unit(), least = F64.infinity()
  for i in 0..directions {
    var harm = 0.0
    for j, weight in weights { harm += weight * harms[(i - j).floor_mod(directions)] }

    heading = Point.at_angle(first.angle() + (F64(i) + odd_share) * step)
    harm *= bounds_along(heading, fence).size().y.powi(2)
    if harm < least { (best, least) = (heading, harm) }
  }

  best
}

// On the axes of rows that run along `heading`.
pub fn bounds_along(heading: Point, fence: [Point]) -> Bounds {
  polygon.bounds(fence.map(corner => on_axes(heading, corner)))
}

fn on_axes(heading: Point, point: Point) -> Point {
  Point(heading.dot(point), heading.cross(point))
}

pub fn Slicing.from_map(self, point: Point) -> Point { on_axes(@heading, point) }

// The point of the map that's this many centimeters along the rows, and `y` meters across them.
pub fn Slicing.to_map(self, centimeters: Int, y: F64) -> Point {
  @heading * (F64(centimeters) / centimeters_per_meter) + @heading.right() * y
}

pub fn Slicing.top_of(self, row: Int) -> F64 { @top + F64(row) * @pitch }

// The y at which a row is sampled. Two rows of a pair are sampled equally far from the line between
// them, so a straight edge is measured exactly. How far is different for each pair, in a sequence
// that has no period, so the errors at corners cancel out instead of adding up.
pub fn Slicing.level(self, row: Int) -> F64 {
  pair = row / 2
  turns = F64(pair + 1).powi(2) * golden_ratio
  reach = (0.5 + (turns - turns.floor() - 0.5) * @unevenness) * @pitch
  @top_of(2 * pair + 1) + if row % 2 == 0 { -reach } else { reach }
}

// The first row that's sampled at or beyond `y`.
pub fn Slicing.row_from(self, y: F64) -> Int {
  row = ((y - @top) / @pitch).floor().to_int_clamped(0, @count)
  if row < @count and @level(row) < y { row + 1 } else { row }
}
