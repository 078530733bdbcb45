// "Keep my work": a newer boundary is laid on the map that's open, so nothing on that map moves.
import ../editing { Refusal }
import ../geometry/earth { Position }
import ../geometry/point { Point }
import ../geometry/polygon
import ../planning/guide { Guide, between_handles }
import ../planning/paddock { Paddock, Tree, fence_fault, max_trees }
import ../project { Project }
import ./geojson { Ring }
import ./importing { Imported, is_under_a_tree, on_map, planted }

const max_gap = 100.0

// Nothing this far from the origin is near anything on the map.
const horizon = 100_000.0

// A hole that's only been rounded differently in the newer file doesn't need a second tree.
const hole_leeway = 0.02

pub fn is_offered(paddock: Paddock, newer: Imported) -> Bool {
  claim if result { paddock.place is not none }

  fence = fence_on_map(newer, paddock.place else return false)

  // A fence on the far side of the Earth comes out as a ring round the whole map.
  fence[0].length() < horizon and polygon.gap_between(paddock.fence, fence) <= max_gap
}

pub fn with_work_kept(project: Project, newer: Imported) -> Project {
  // The line, the kept layouts, the machine and the prices are untouched. So are the farmer's
  // trees, and the map's place on Earth.
  claim if succeeds {
    mine = project.paddock.trees
    identical(result, Project { ..project, paddock: result.paddock })
      and identical(result.paddock.place, project.paddock.place)
      and mine.size <= result.paddock.trees.size <= mine.size + newer.holes.size
      and identical(result.paddock.trees[..mine.size], mine)
  }

  // Any line goes through the very same stations, from its first handle to its last.
  claim if succeeds {
    every line: Guide {
      identical(between_handles(line, result.paddock), between_handles(line, project.paddock))
    }
  }

  // The fence is the newer one, and the machine gets no ground in its holes.
  claim if succeeds {
    result.paddock.place is some(origin)
      and identical(result.paddock.fence, fence_on_map(newer, origin))
      and every hole in newer.holes { is_shut_off(on_map(hole, origin), result.paddock.trees) }
  }

  // Trees don't pile up. One is only planted for a hole that none of the farmer's could grow over.
  claim if succeeds {
    project.paddock.place is some(origin)
      and result.paddock.trees.size
        <= project.paddock.trees.size + newer.holes.count(
          hole => not is_within_growth(on_map(hole, origin), project.paddock.trees)
        )
  }

  paddock = project.paddock
  place = paddock.place else panic("it's only offered for a paddock that has a place")
  fence = fence_on_map(newer, place)
  if fence_fault(fence) is some(fault) { fail Refusal { reason: fault.message } }
  trees = with_holes_covered(paddock.trees, newer.holes, place)
  if trees.size > max_trees {
    fail Refusal {
      reason: "With the boundary's holes, there would be {trees.size} trees, "
        + "and a paddock can have up to {max_trees}.",
    }
  }

  first_fence = paddock.first_fence else paddock.fence
  Project { ..project, paddock: Paddock { fence, trees, place, first_fence } }
}

spec fn is_shut_off(hole: [Point], trees: [Tree]) -> Bool {
  is_under_a_tree(hole, trees) or any tree in trees {
    every corner in hole { corner.distance_to(tree.at) <= tree.radius + 0.02 }
  }
}

spec fn is_within_growth(hole: [Point], trees: [Tree]) -> Bool {
  any tree in trees {
    every corner in hole {
      corner.distance_to(tree.at) <= tree.radius + 2.0 and corner.distance_to(tree.at) <= 200.0
    }
  }
}

fn with_holes_covered(mine: [Tree], holes: [Ring], place: Position) -> List<Tree> {
  claim if succeeds {
    mine.size <= result.size <= mine.size + holes.size and identical(result[..mine.size], mine)
  }

  claim if succeeds {
    every hole in holes { is_shut_off(on_map(hole, place), result) }
  }

  bare = holes.filter(hole => not mine.any(tree => covers(tree, on_map(hole, place))))
  mine + planted(bare, [], place)
}

fn covers(tree: Tree, hole: [Point]) -> Bool {
  hole.all(corner => corner.distance_to(tree.at) <= tree.radius + hole_leeway)
}

fn fence_on_map(newer: Imported, origin: Position) -> List<Point> {
  own_origin = newer.paddock.place else panic("an imported paddock has a place")
  newer.paddock.fence.map(corner => earth.position_of(corner, own_origin).on_map(origin))
}
