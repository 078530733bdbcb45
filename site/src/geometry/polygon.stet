// A polygon is a list of corners, whose last is joined to its first.
import ./point { Point }

pub data Edge { from: Point, to: Point }

pub fn Edge.length(self) -> F64 { @from.distance_to(@to) }
pub fn Edge.heading(self) -> Point { (@to - @from).unit() }
pub fn Edge.reversed(self) -> Edge { Edge { from: @to, to: @from } }
pub fn Edge.middle(self) -> Point { @from.toward(@to, 0.5) }

// This is positive for a point on the edge's right, and negative for one on its left.
pub fn Edge.offset_of(self, point: Point) -> F64 { (@to - @from).cross(point - @from) }

// This is negative if the other's ends are on opposite sides of this edge's line.
fn Edge.sidedness(self, other: Edge) -> F64 { @offset_of(other.from) * @offset_of(other.to) }

fn Edge.separates(self, other: Edge) -> Bool { @sidedness(other) < 0.0 }

// Whether the two cross or touch.
pub fn Edge.meets(self, other: Edge) -> Bool {
  overlap(@from.y, @to.y, other.from.y, other.to.y)
    and overlap(@from.x, @to.x, other.from.x, other.to.x)
    and @sidedness(other) <= 0.0
    and other.sidedness(self) <= 0.0
}

// The shortest line from this edge to one that doesn't cross it.
pub fn Edge.shortest_line_to(self, other: Edge) -> Edge {
  var best = Edge { from: @from, to: other.nearest_to(@from) }
  for line in [
    Edge { from: @to, to: other.nearest_to(@to) },
    Edge { from: @nearest_to(other.from), to: other.from },
    Edge { from: @nearest_to(other.to), to: other.to },
  ] {
    if line.length() < best.length() { best = line }
  }

  best
}

fn Edge.nearest_to(self, point: Point) -> Point { @from.toward(@to, point.share_along(@from, @to)) }

fn overlap(from: F64, to: F64, other_from: F64, other_to: F64) -> Bool {
  min(from, to) <= max(other_from, other_to) and min(other_from, other_to) <= max(from, to)
}

pub fn edges(corners: [Point]) -> List<Edge> {
  List.filled_by(corners.size, i => Edge { from: corners[i], to: corners[(i + 1) % corners.size] })
}

// This is positive if the corners go clockwise, which puts the inside on each edge's right.
fn signed_area(corners: [Point]) -> F64 {
  edges(corners).sum(edge => edge.from.cross(edge.to)) / 2.0
}

pub fn area(corners: [Point]) -> F64 { signed_area(corners).abs() }

pub fn is_clockwise(corners: [Point]) -> Bool { signed_area(corners) > 0.0 }

pub fn clockwise(corners: [Point]) -> List<Point> {
  if is_clockwise(corners) { corners } else { corners.reversed() }
}

// Where two edges meet, each with the inside on its right.
pub data Joint { before: Edge, after: Edge }

// There's one at the end of each edge, going clockwise.
pub fn joints(corners: [Point]) -> List<Joint> {
  sides = edges(clockwise(corners))
  List.filled_by(sides.size, i => Joint { before: sides[i], after: sides[(i + 1) % sides.size] })
}

pub fn Joint.at(self) -> Point { @before.to }

// The sine of the angle by which it juts into the polygon. It's negative if it points out. In a
// straight side, rounding can put it a hair either side of 0.
pub fn Joint.jut(self) -> F64 { -@before.heading().cross(@after.heading()) }

// The edges from the longest down, each with the inside on its right.
pub fn longest_edges(corners: [Point]) -> List<Edge> {
  var sides = edges(clockwise(corners))
  sides.sort_with((a, b) => a.length() > b.length())
  sides
}

// The distance to the nearest edge, which is negative for a point outside.
pub fn depth(corners: [Point], point: Point) -> F64 {
  var nearest = F64.infinity(), is_inside = false
  for i, to in corners {
    from = corners[if i == 0 { corners.size - 1 } else { i - 1 }]
    nearest = min(nearest, point.distance_to_segment(from, to))
    if (from.y > point.y) != (to.y > point.y) and point.x < x_at(from, to, point.y) {
      is_inside = not is_inside
    }
  }

  if is_inside { nearest } else { -nearest }
}

// Where the line through two points is at the level `y`.
pub fn x_at(from: Point, to: Point, y: F64) -> F64 {
  from.x + (y - from.y) / (to.y - from.y) * (to.x - from.x)
}

// Whether no edges cross, and each corner is at least `gap` from every edge but its own two.
pub fn is_simple(corners: [Point], gap: F64) -> Bool {
  sides = edges(corners)
  for i, side in sides {
    for j, other in sides {
      // Rounding can make two sides that are in line seem to separate each other, though far apart.
      if side.separates(other) and other.separates(side) and side.meets(other) { return false }
      is_own_corner = j == i or j == (i + 1) % sides.size
      if not is_own_corner and other.from.distance_to_segment(side.from, side.to) < gap {
        return false
      }
    }
  }

  true
}

// Whether any edges cross or touch, other than neighbors. This sweeps from west to east, so it's
// quick enough for thousands of corners.
pub fn meets_itself(corners: [Point]) -> Bool {
  sides = edges(corners)
  wests = sides.map(side => min(side.from.x, side.to.x))
  var order = List.filled_by(sides.size, i => i)
  order.sort_with((i, j) => wests[i] < wests[j])
  for place, i in order {
    east = max(sides[i].from.x, sides[i].to.x)
    for j in order[place + 1..] {
      if wests[j] > east { break }
      if 1 < (i - j).abs() < sides.size - 1 and sides[i].meets(sides[j]) { return true }
    }
  }

  false
}

// Whether no part of `inner` is more than 2 cm outside `outer`. The two may share sides, so it's a
// copy that's shrunk by a hair that has to be strictly inside.
pub fn contains(outer: [Point], inner: [Point]) -> Bool {
  sides = edges(clockwise(inner))
  var shrunk = List<Point>()
  for i, side in sides {
    (before, after) = (side.heading(), sides[(i + 1) % sides.size].heading())
    step = (before + after).right() * (1e-7 / (1.0 + before.dot(after)))
    if not (step.length() <= 0.02) { return false }
    shrunk.push(side.to + step)
  }

  outline = edges(outer)
  depth(outer, shrunk[0]) > 0.0 and not edges(shrunk).any(side => outline.any(it => it.meets(side)))
}

// The least distance between two polygons, which is 0 if they overlap.
pub fn gap_between(one: [Point], other: [Point]) -> F64 {
  sides = edges(other)
  if edges(one).any(side => sides.any(it => it.meets(side))) { return 0.0 }
  depths = one.map(corner => depth(other, corner)) + other.map(corner => depth(one, corner))
  max(0.0, -(depths.max() else panic("a polygon has corners")))
}

pub data Bounds { low: Point, high: Point }

pub fn Bounds.size(self) -> Point { @high - @low }
pub fn Bounds.middle(self) -> Point { @low.toward(@high, 0.5) }

pub fn Bounds.holds(self, point: Point) -> Bool { @overlaps(Edge { from: point, to: point }) }

// Whether these bounds and the edge's have any point in common.
pub fn Bounds.overlaps(self, edge: Edge) -> Bool {
  overlap(@low.x, @high.x, edge.from.x, edge.to.x)
    and overlap(@low.y, @high.y, edge.from.y, edge.to.y)
}

pub fn bounds(points: [Point]) -> Bounds {
  require not points.is_empty()

  var low = points[0], high = points[0]
  for point in points {
    low = Point(min(low.x, point.x), min(low.y, point.y))
    high = Point(max(high.x, point.x), max(high.y, point.y))
  }

  Bounds { low, high }
}
