// "Keep my work": a newer boundary is laid on the map that's open, so nothing on that map moves.
import ../geometry/earth { Position }
import ../geometry/point { Point }
import ../geometry/polygon
import ../planning/guide { Guide, between_handles }
import ../planning/paddock { Paddock, Tree, TreeRadius, fence_fault, max_tree_radius, max_trees }
import ../project { Project }
import ../refusal { Refusal }
import ./geojson { Ring }
import ./importing { Imported, is_under_a_tree, on_map, planted }

const max_gap = 100.0

// Nothing this far from the origin is near anything on the map.
const horizon = 100_000.0

// A hole that's only been rounded differently in the newer file doesn't need a second tree.
const hole_leeway = 0.02

// One that's been surveyed differently doesn't either, if a tree can grow over it by this much.
const max_growth = 2.0

pub fn is_offered(paddock: Paddock, newer: Imported) -> Bool {
  claim if result { paddock.place is not none }

  fence = fence_on_map(newer, paddock.place else return false)

  // A fence on the far side of the Earth comes out as a ring round the whole map.
  fence[0].length() < horizon and polygon.gap_between(paddock.fence, fence) <= max_gap
}

pub fn with_work_kept(project: Project, newer: Imported) -> Project {
  // The line, the kept layouts, the machine and the prices are untouched, and so is the map's place
  // on Earth. The farmer's trees are all still there.
  claim if succeeds {
    mine = project.paddock.trees
    identical(result, Project { ..project, paddock: result.paddock })
      and identical(result.paddock.place, project.paddock.place)
      and mine.size <= result.paddock.trees.size <= mine.size + newer.holes.size
      and every i, tree in mine { is_kept(tree, result.paddock.trees[i]) }
  }

  // If the holes are all covered already, no tree changes.
  claim if succeeds {
    project.paddock.place is some(origin)
      and if every hole in newer.holes { is_covered(on_map(hole, origin), project.paddock.trees) } {
        identical(result.paddock.trees, project.paddock.trees)
      }
  }

  // Any line goes through the very same stations, from its first handle to its last.
  claim if succeeds {
    every line: Guide {
      identical(between_handles(line, result.paddock), between_handles(line, project.paddock))
    }
  }

  // The fence is the newer one, and the machine gets no ground in its holes.
  claim if succeeds {
    result.paddock.place is some(origin)
      and identical(result.paddock.fence, fence_on_map(newer, origin))
      and every hole in newer.holes { is_shut_off(on_map(hole, origin), result.paddock.trees) }
  }

  // Trees don't pile up. One is only planted for a hole that none of the farmer's could grow over.
  claim if succeeds {
    project.paddock.place is some(origin)
      and result.paddock.trees.size
        <= project.paddock.trees.size + newer.holes.count(
          hole => not is_within_growth(on_map(hole, origin), project.paddock.trees)
        )
  }

  paddock = project.paddock
  place = paddock.place else panic("it's only offered for a paddock that has a place")
  fence = fence_on_map(newer, place)
  if fence_fault(fence) is some(fault) { fail fault.refusal() }
  trees = with_holes_covered(paddock.trees, newer.holes, place)
  if trees.size > max_trees {
    fail Refusal {
      reason: "With the boundary's holes, there would be {trees.size} trees, "
        + "and a paddock can have up to {max_trees}.",
    }
  }

  first_fence = paddock.first_fence else paddock.fence
  Project { ..project, paddock: Paddock { fence, trees, place, first_fence } }
}

// It hasn't moved or shrunk, or grown by more than 2 m.
spec fn is_kept(before: Tree, after: Tree) -> Bool {
  identical(after.at, before.at) and before.radius <= after.radius <= before.radius + 2.0
}

spec fn is_shut_off(hole: [Point], trees: [Tree]) -> Bool {
  is_under_a_tree(hole, trees) or is_covered(hole, trees)
}

spec fn is_covered(hole: [Point], trees: [Tree]) -> Bool {
  any tree in trees {
    every corner in hole { corner.distance_to(tree.at) <= tree.radius + 0.02 }
  }
}

spec fn is_within_growth(hole: [Point], trees: [Tree]) -> Bool {
  any tree in trees {
    every corner in hole {
      corner.distance_to(tree.at) <= tree.radius + 2.0 and corner.distance_to(tree.at) <= 200.0
    }
  }
}

fn with_holes_covered(mine: [Tree], holes: [Ring], place: Position) -> List<Tree> {
  claim if succeeds {
    mine.size
        <= result.size
        <= mine.size + holes.count(hole => not is_within_growth(on_map(hole, place), mine))
      and every i, tree in mine { is_kept(tree, result[i]) }
  }

  claim if succeeds {
    every hole in holes { is_shut_off(on_map(hole, place), result) }
  }

  claim if succeeds and every hole in holes { is_covered(on_map(hole, place), mine) } {
    identical(result, mine)
  }

  uncovered = holes.filter(hole => not mine.any(tree => covers(tree, on_map(hole, place))))
  bare = uncovered.filter(hole => least_growth(mine, on_map(hole, place)) is none)
  (grown, added) = (grown_over(mine, uncovered, place), planted(bare, [], place))

  // A hole is covered by a tree that did so before, by one that has grown, or by a new one.
  prove every hole in holes { is_shut_off(on_map(hole, place), grown + added) } by {
    stays_shut_off(on_map(hole, place), mine, grown, added)
  }

  grown + added
}

proof fn stays_shut_off(hole: [Point], mine: [Tree], grown: [Tree], added: [Tree]) {
  require grown.size == mine.size and every i, tree in mine { is_kept(tree, grown[i]) }
  require is_covered(hole, mine)
    or is_under_a_tree(hole, added)
    or (least_growth(mine, hole) is not none and is_met(least_growth(mine, hole), grown))
  claim is_shut_off(hole, grown + added)
}

// Each hole is judged against the trees as they were, so two holes can't add up to more growth.
fn grown_over(mine: [Tree], holes: [Ring], place: Position) -> List<Tree> {
  claim result.size == mine.size and every i, tree in mine { is_kept(tree, result[i]) }
  claim if holes.is_empty() { identical(result, mine) }
  claim every hole in holes { is_met(least_growth(mine, on_map(hole, place)), result) }

  var trees: List<Tree> = mine
  for hole in holes {
    invariant trees.size == mine.size and every i, tree in mine { is_kept(tree, trees[i]) }

    growth = least_growth(mine, on_map(hole, place)) else continue
    trees[growth.tree].radius = max(trees[growth.tree].radius, growth.radius)
  }

  trees
}

// Whether the tree that had to grow is large enough now.
spec fn is_met(needed: Growth?, trees: [Tree]) -> Bool {
  if needed is some(growth) {
    0 <= growth.tree < trees.size and trees[growth.tree].radius >= growth.radius
  } else {
    true
  }
}

// `tree` is an index of the farmer's trees, which gains `extra` to reach `radius`.
type Growth { tree: Int, radius: TreeRadius, extra: F64 }

// The tree that can cover a hole by growing least, or the first of equals.
fn least_growth(mine: [Tree], hole: [Point]) -> Growth? {
  claim (result is not none) == is_within_growth(hole, mine)
  claim if result is some(growth) {
    0 <= growth.tree < mine.size
      and growth.radius <= mine[growth.tree].radius + 2.0
      and every corner in hole { corner.distance_to(mine[growth.tree].at) <= growth.radius }
  }

  var best: Growth? = none
  for i, tree in mine {
    most = min(tree.radius + max_growth, max_tree_radius)
    if not hole.all(corner => corner.distance_to(tree.at) <= most) { continue }
    var radius = tree.radius
    for corner in hole { radius = max(radius, corner.distance_to(tree.at)) }

    extra = radius - tree.radius
    if best is some(it) and it.extra <= extra { continue }
    best = Growth { tree: i, radius, extra }
  }

  best
}

fn covers(tree: Tree, hole: [Point]) -> Bool {
  hole.all(corner => corner.distance_to(tree.at) <= tree.radius + hole_leeway)
}

fn fence_on_map(newer: Imported, origin: Position) -> List<Point> {
  own_origin = newer.paddock.place else panic("an imported paddock has a place")
  newer.paddock.fence.map(corner => earth.position_of(corner, own_origin).on_map(origin))
}

// How many trees were grown and how many planted, if any were.
pub fn tree_news(before: [Tree], after: [Tree]) -> Text? {
  grown_count = List.filled_by(before.size, i => i).count(i => after[i] != before[i])
  changes = [(grown_count, "grown"), (after.size - before.size, "planted")]
    .filter(((count, _)) => count > 0)
    .map(((count, verb)) => "{count.with_noun("tree was", "trees were")} {verb}")
  if changes.is_empty() { return none }
  "{changes.join(" and ")} to cover the boundary's holes."
}
