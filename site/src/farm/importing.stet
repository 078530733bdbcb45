// Turns one of a farm map's outlines into a paddock, or fails with a sentence that says why not.
import ../geometry/circle { Circle }
import ../geometry/earth { Position }
import ../geometry/point { Point }
import ../geometry/polygon
import ../geometry/spacing
import ../geometry/thinning
import ../planning/guide { Guide }
import ../planning/paddock {
  Fence, FenceFault, Paddock, Tree, fence_fault, is_too_large, max_corners, max_tree_radius,
  max_trees, min_fence_gap, min_tree_radius, new_tree_radius, tree_at,
}
import ../planning/starting_line
import ../refusal { Refusal }
import ../units
import ./geojson { Marker, Outline, Ring }

const max_latitude = 80.0
const max_points = 10_000
const max_share_lost = 0.02

// `loss` is the square meters that thinning gave up. It's none if the boundary came in as it was.
pub data Imported { paddock: Paddock, guide: Guide, loss: F64?, holes: List<Ring> }

pub fn imported(outline: Outline, markers: [Marker]) -> Imported {
  // The machine gets no ground outside the boundary, and no hole's corner is outside the trees.
  claim if succeeds {
    outline.rings is some(given)
      and result.paddock.place is some(origin)
      and is_cut_from(result.paddock.fence, clockwise_from_first(on_map(given[0], origin)))
      and every hole in given[1..] {
        is_covered_exactly(on_map(hole, origin), result.paddock.trees)
      }
  }

  claim if succeeds {
    outline.rings is some(given) and identical(result.holes, given[1..])
  }

  rings = outline.rings else fail not_degrees("That paddock's positions")
  if rings.any(ring => ring.any(it => it.latitude.abs() > max_latitude)) {
    fail Refusal { reason: "That paddock is over 80° from the equator." }
  }

  if (rings.first()?.size else 0) < 3 { fail FenceFault.too_few.refusal() }
  place = earth.middle(rings[0])
  boundary = on_map(rings[0], place)
  if boundary.size > max_points {
    fail Refusal { reason: "A boundary can have up to {max_points.with_commas()} points." }
  }

  if is_too_large(boundary) {
    fail Refusal { reason: "That paddock is too large. {FenceFault.too_large.message}" }
  }

  if polygon.meets_itself(boundary) {
    fail Refusal { reason: "That boundary crosses itself, or touches itself." }
  }

  trees = planted(rings[1..], reaching(markers, boundary, place), place)
  (fence, loss) = fenced(clockwise_from_first(boundary))
  paddock = Paddock { fence, trees, place }
  Imported { paddock, guide: starting_line.for_imported(fence), loss, holes: rings[1..] }
}

// Either it's the boundary itself, or it's inside that and has over 98% of its ground.
spec fn is_cut_from(fence: [Point], boundary: [Point]) -> Bool {
  identical(fence, boundary)
    or (polygon.contains(boundary, fence)
      and max(0.0, polygon.area(boundary) - polygon.area(fence)) < 0.02 * polygon.area(boundary))
}

// One tree's circle holds every corner of the hole, with no leeway.
pub spec fn is_covered_exactly(hole: [Point], trees: [Tree]) -> Bool {
  hole.is_empty() or any tree in trees {
    every corner in hole { not (corner.distance_to(tree.at) > tree.radius) }
  }
}

// The thinning isn't trusted, so what it comes up with is checked against the boundary.
fn fenced(boundary: List<Point>) -> (Fence, F64?) {
  claim if succeeds { is_cut_from(result.0, boundary) }

  // A boundary that would do as a fence comes in as it is, and the loss is told for any other.
  claim if fence_fault(boundary) is none {
    succeeds and identical(result.0, boundary) and result.1 is none
  } else {
    fails or result.1 is not none
  }

  if Fence.of(boundary) is some(fence) { return (fence, none) }

  // The spare hundredth keeps rounding in an export from spoiling the fence.
  corners = spacing.spaced(thinning.thinned(boundary, max_corners), 1.01 * min_fence_gap)
  whole = polygon.area(boundary)
  if corners is some(it) and Fence.of(it) is some(fence) and polygon.contains(boundary, fence) {
    lost = max(0.0, whole - polygon.area(fence))
    if lost < max_share_lost * whole { return (fence, lost) }
  }

  fail Refusal {
    reason: "That boundary can't be thinned to a fence without giving up 2% of its ground or more.",
  }
}

// In square meters, less its holes.
pub fn area(outline: Outline) -> F64? {
  rings = try outline.rings
  place = try (try rings.first()).first()
  areas = rings.map(ring => polygon.area(on_map(ring, place)))
  max(0.0, areas[0] - areas[1..].sum())
}

pub fn on_map(ring: Ring, place: Position) -> List<Point> { ring.map(it => it.on_map(place)) }

fn clockwise_from_first(corners: [Point]) -> List<Point> {
  if polygon.is_clockwise(corners) { corners } else { [corners[0]] + corners[1..].reversed() }
}

// The circles of the markers that reach inside the boundary.
fn reaching(markers: [Marker], boundary: [Point], place: Position) -> List<Circle> {
  var found = List<Circle>()
  for marker in markers {
    center = (marker.at else fail not_degrees("A point's positions")).on_map(place)
    radius = max(marker.radius else new_tree_radius, min_tree_radius)
    if polygon.depth(boundary, center) > -radius { found.push(Circle { center, radius }) }
  }

  found
}

pub fn planted(holes: [Ring], points: [Circle], place: Position) -> List<Tree> {
  claim if succeeds { result.size <= holes.size + points.size }
  claim if succeeds {
    every hole in holes { is_covered_exactly(on_map(hole, place), result) }
  }

  var trees = List<Tree>()
  for hole in holes {
    if not hole.is_empty() { trees.push(tree_over(circle.round(on_map(hole, place)))) }
  }

  trees.extend(points.map(it => tree_over(it)))
  if trees.size > max_trees {
    fail Refusal {
      reason: "That paddock has {trees.size} trees, and a paddock can have up to {max_trees}.",
    }
  }

  trees
}

fn tree_over(ground: Circle) -> Tree {
  claim if succeeds {
    identical(result.at, ground.center) and result.radius >= ground.radius
  }

  if not (ground.radius <= max_tree_radius) {
    (needed, most) = (units.whole(ground.radius), units.entered(max_tree_radius))
    fail Refusal {
      reason: "That paddock needs a tree of radius {needed} m, and a tree's can be up to {most}.",
    }
  }

  tree_at(ground.center, ground.radius)
}

fn not_degrees(subject: Str) -> Refusal {
  Refusal { reason: "{subject} aren't degrees of longitude and latitude, in that order." }
}
