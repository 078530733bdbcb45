// The ground to be sown: a fence, and the trees that stand in the way.
import json { Json }
import ../geometry/earth { Position }
import ../geometry/point { Point }
import ../geometry/polygon
import ../refusal { Refusal }

// These limits keep the largest layout to a few seconds of work.
pub const max_corners = 80
pub const max_trees = 40
const max_side = 4000.0

// A fence is taken to touch itself if a corner is closer than this to another side.
pub const min_fence_gap = 1.0

// Nothing can be put farther than this from the origin, either way.
const map_reach = 10_000.0

pub const min_tree_radius = 2.0
pub const max_tree_radius = 200.0
pub const new_tree_radius = 6.0

pub fn is_on_map(point: Point) -> Bool { point.x.abs() <= map_reach and point.y.abs() <= map_reach }

pub table FenceFault | message: Str {
  too_few            | "A fence needs at least three corners."
  too_many           | "A fence can have up to 80 corners."
  too_large          | "A paddock can be up to 4 km across."
  off_map            | "That's off the edge of the map."
  crossed            | "A fence can't cross or touch itself."
}

pub fn FenceFault.refusal(self) -> Refusal { Refusal { reason: @message } }

pub fn fence_fault(corners: [Point]) -> FenceFault? {
  if corners.size < 3 { return :too_few }
  if corners.size > max_corners { return :too_many }
  if is_too_large(corners) { return :too_large }
  if not corners.all(is_on_map) { return :off_map }
  if not polygon.is_simple(corners, min_fence_gap) { return :crossed }
  none
}

pub fn is_too_large(corners: [Point]) -> Bool {
  size = polygon.bounds(corners).size()
  max(size.x, size.y) > max_side
}

pub type Fence = List<Point> where fence_fault(it) is none
pub type TreeRadius = F64 where min_tree_radius <= it <= max_tree_radius

// One tree or a clump of them. No part of the machine may enter its circle.
pub data Tree { at: Point, radius: TreeRadius } where is_on_map(at)
pub Tree is Json

// A radius that's too small or too large is brought within the limits.
pub fn tree_at(at: Point, radius: F64) -> Tree {
  if not is_on_map(at) { fail FenceFault.off_map.refusal() }
  Tree { at, radius: radius.clamp(min_tree_radius, max_tree_radius) }
}

// `place` is where the map's origin is on Earth. Only an imported paddock has one.
//
// `first_fence` is the fence that it had before "Keep my work" first gave it a newer one. A line is
// sampled at a spacing that follows from the size of the fence, so the newer one would move its
// passes. The spacing depends on each line's handles too, which is why it's the fence that's saved.
pub data Paddock {
  fence: Fence,
  trees: List<Tree> = [],
  place: Position? = none,
  first_fence: Fence? = none,
} where trees.size <= max_trees

pub Paddock is Json

// The fence that sets how finely a line's bends are sampled.
pub fn Paddock.sampling_fence(self) -> Fence { @first_fence else @fence }

// The distance to the fence or the nearest tree. It's negative outside the fence or under a tree.
pub fn Paddock.clearance(self, point: Point) -> F64 {
  var nearest = polygon.depth(@fence, point)
  for tree in @trees {
    nearest = min(nearest, point.distance_to(tree.at) - tree.radius)
  }

  nearest
}
