// Gives up a little of a polygon wherever a corner is too close to a side: at a very short side, a
// spike, a narrow inlet or a neck. Polygons here go clockwise, and don't meet themselves.
import ./point { Point }
import ./polygon

// How far a corner may be moved, in gaps. At a sharp corner, it takes a long move to gain one.
const moves = [0.3, 0.6, 1.1, 2.2, 5.0, 12.0, 30.0]

// A side has the number of the corner that it starts at.
type Pinch { corner: Int, side: Int }

// A part of the polygon with no more corners, each at least `gap` from every side but its own two.
// It's none if no way to that is found.
pub fn spaced(corners: [Point], gap: F64) -> List<Point>? {
  var left: List<Point> = corners
  loop {
    found = pinches(left, gap)
    if found.is_empty() { return left }
    left = try eased(left, found, gap)
  }
}

// One step, for the first pinch that has a remedy, since mending that may free the others. A step
// leaves fewer corners, or else fewer pinches, so they come to an end.
fn eased(corners: [Point], found: [Pinch], gap: F64) -> List<Point>? {
  for pinch in found {
    for remedy in remedies(corners, pinch, gap) {
      is_progress = remedy.size < corners.size or pinches(remedy, gap).size < found.size
      if is_progress and not polygon.meets_itself(remedy) and polygon.contains(corners, remedy) {
        return remedy
      }
    }
  }

  none
}

fn pinches(corners: [Point], gap: F64) -> List<Pinch> {
  var found = List<Pinch>()
  for side, edge in polygon.edges(corners) {
    for corner, at in corners {
      is_own_corner = corner == side or corner == (side + 1) % corners.size
      if not is_own_corner and at.distance_to_segment(edge.from, edge.to) < gap {
        found.push(Pinch { corner, side })
      }
    }
  }

  found
}

// Polygons that might not have this pinch, and keep most of the ground, from the largest down.
fn remedies(corners: [Point], pinch: Pinch, gap: F64) -> List<List<Point>> {
  involved = [pinch.corner, pinch.side, (pinch.side + 1) % corners.size]
  tries = involved.flat_map(at => shifts(corners, at, gap)) + halves(corners, pinch)
  whole = polygon.area(corners)
  var sized = tries
    .filter(it => it.size >= 3 and polygon.is_clockwise(it))
    .map(it => (polygon.area(it), it))
    .filter(((area, _)) => whole / 2.0 < area < whole + 1e-6)
  sized.sort_with((a, b) => a.0 > b.0)
  sized.map(((_, it)) => it)
}

// The polygon without this corner, or with it moved along either of its sides, or between them.
fn shifts(corners: [Point], at: Int, gap: F64) -> List<List<Point>> {
  (here, others) = (corners[at], corners[at + 1..] + corners[..at])
  (before, after) = ((here - others[others.size - 1]).unit(), (others[0] - here).unit())
  var found: List<List<Point>> = [others]
  for heading in [before, -before, after, -after, (before + after).unit().right()] {
    for gaps in moves { found.push([here + heading * (gaps * gap)] + others) }
  }

  found
}

// The two parts that cutting across the pinch would leave.
fn halves(corners: [Point], pinch: Pinch) -> List<List<Point>> {
  from_corner = corners[pinch.corner..] + corners[..pinch.corner]
  side = (pinch.side - pinch.corner).floor_mod(corners.size)
  (here, from, to) = (from_corner[0], from_corner[side], from_corner[side + 1])
  across = from.toward(to, here.share_along(from, to))
  (one, other): (List<Point>, List<Point>) =
    (from_corner[..=side], from_corner[side + 1..] + [here])
  [one + [across], other + [across], one, other]
}
