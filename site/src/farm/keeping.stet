// "Keep my work": a newer boundary is laid on the map that's open, so nothing on that map moves.
import ../geometry/earth { Position }
import ../geometry/point { Point }
import ../geometry/polygon
import ../planning/guide { Guide, between_handles }
import ../planning/paddock { Paddock, Tree, TreeRadius, fence_fault, max_tree_radius, max_trees }
import ../project { Project }
import ../refusal { Refusal }
import ./geojson { Ring }
import ./importing { Imported, is_covered_exactly, on_map, planted }

const max_gap = 100.0

// Nothing this far from the origin is near anything on the map.
const horizon = 100_000.0

// A hole that's only been rounded differently in the newer file doesn't need a second tree.
const hole_leeway = 0.02

// One that's been surveyed differently doesn't either, if a tree can grow over it by this much.
const max_growth = 2.0

pub fn is_offered(paddock: Paddock, newer: Imported) -> Bool {
  claim if result { paddock.place is not none }

  fence = fence_on_map(newer, paddock.place else return false)

  // A fence on the far side of the Earth comes out as a ring round the whole map.
  fence[0].length() < horizon and polygon.gap_between(paddock.fence, fence) <= max_gap
}

// How many of the farmer's trees were grown to cover the holes, and how many new ones were planted.
pub data TreeChanges { grown: Int, planted: Int }

pub data Outcome { project: Project, tree_changes: TreeChanges }

pub fn with_work_kept(project: Project, newer: Imported) -> Outcome {
  // The line, the kept layouts, the machine and the prices are untouched, and so is the map's place
  // on Earth. The farmer's trees are all still there.
  claim if succeeds {
    mine = project.paddock.trees
    identical(result.project, Project { ..project, paddock: result.project.paddock })
      and identical(result.project.paddock.place, project.paddock.place)
      and mine.size <= result.project.paddock.trees.size <= mine.size + newer.holes.size
      and every i, tree in mine { is_kept(tree, result.project.paddock.trees[i]) }
  }

  // If the holes are all covered already, no tree changes.
  claim if succeeds {
    project.paddock.place is some(origin)
      and if every hole in newer.holes {
        is_covered_to_2_cm(on_map(hole, origin), project.paddock.trees)
      } {
        identical(result.project.paddock.trees, project.paddock.trees)
      }
  }

  // Any line goes through the very same stations, from its first handle to its last.
  claim if succeeds {
    every line: Guide {
      identical(
        between_handles(line, result.project.paddock),
        between_handles(line, project.paddock),
      )
    }
  }

  // The fence is the newer one, and the machine gets no ground in its holes.
  claim if succeeds {
    result.project.paddock.place is some(origin)
      and identical(result.project.paddock.fence, fence_on_map(newer, origin))
      and every hole in newer.holes {
        is_covered_exactly_or_to_2_cm(on_map(hole, origin), result.project.paddock.trees)
      }
  }

  // Trees don't pile up. One is only planted for a hole that none of the farmer's could grow over.
  claim if succeeds {
    project.paddock.place is some(origin)
      and result.project.paddock.trees.size
        <= project.paddock.trees.size + newer.holes.count(
          hole => not is_within_growth(on_map(hole, origin), project.paddock.trees)
        )
  }

  paddock = project.paddock
  place = paddock.place else panic("it's only offered for a paddock that has a place")
  fence = fence_on_map(newer, place)
  if fence_fault(fence) is some(fault) { fail fault.refusal() }
  (trees, tree_changes) = with_holes_covered(paddock.trees, newer.holes, place)
  if trees.size > max_trees {
    fail Refusal {
      reason: "With the boundary's holes, there would be {trees.size} trees, "
        + "and a paddock can have up to {max_trees}.",
    }
  }

  // The lines go on being sampled for the same fence as before, so that no pass moves.
  refenced = Paddock { fence, trees, place, first_fence: paddock.sampling_fence() }
  Outcome { project: Project { ..project, paddock: refenced }, tree_changes }
}

// It hasn't moved or shrunk, or grown by more than 2 m.
spec fn is_kept(before: Tree, after: Tree) -> Bool {
  identical(after.at, before.at) and before.radius <= after.radius <= before.radius + 2.0
}

// A tree that's planted for a hole covers it exactly. One of the farmer's may be 2 cm short.
spec fn is_covered_exactly_or_to_2_cm(hole: [Point], trees: [Tree]) -> Bool {
  is_covered_exactly(hole, trees) or is_covered_to_2_cm(hole, trees)
}

spec fn is_covered_to_2_cm(hole: [Point], trees: [Tree]) -> Bool {
  any tree in trees {
    every corner in hole { corner.distance_to(tree.at) <= tree.radius + 0.02 }
  }
}

// Whether a tree would cover the hole exactly, if it grew as much as it may.
spec fn is_within_growth(hole: [Point], trees: [Tree]) -> Bool {
  any tree in trees {
    every corner in hole {
      corner.distance_to(tree.at) <= tree.radius + 2.0 and corner.distance_to(tree.at) <= 200.0
    }
  }
}

// Each hole is judged against the trees as they were, so two holes can't add up to more growth.
fn with_holes_covered(mine: [Tree], holes: [Ring], place: Position) -> (List<Tree>, TreeChanges) {
  claim if succeeds {
    mine.size
        <= result.0.size
        <= mine.size + holes.count(hole => not is_within_growth(on_map(hole, place), mine))
      and every i, tree in mine { is_kept(tree, result.0[i]) }
  }

  claim if succeeds {
    every hole in holes { is_covered_exactly_or_to_2_cm(on_map(hole, place), result.0) }
  }

  claim if succeeds and every hole in holes { is_covered_to_2_cm(on_map(hole, place), mine) } {
    identical(result.0, mine)
  }

  // Several holes may grow the same tree. The `bare` ones get new trees afterward.
  var trees: List<Tree> = mine, grown = Set<Int>(), bare = List<Ring>()
  for at, hole in holes {
    invariant trees.size == mine.size and every i, tree in mine { is_kept(tree, trees[i]) }
    invariant bare.size <= holes[..at].count(it => not is_within_growth(on_map(it, place), mine))
    invariant every it in holes[..at] {
      is_applied(remedy_for(on_map(it, place), mine), it, trees, bare)
    }

    invariant if every it in holes { is_covered_to_2_cm(on_map(it, place), mine) } {
      identical(trees, mine) and bare.is_empty()
    }

    match remedy_for(on_map(hole, place), mine) {
      :not_needed => {}
      :grow(growth) => {
        trees[growth.tree].radius = max(trees[growth.tree].radius, growth.radius)
        grown.add(growth.tree)
      }
      :plant => bare.push(hole)
    }
  }

  added = planted(bare, [], place)

  // A hole is covered by a tree that did so before, by one that has grown, or by a new one.
  prove every hole in holes {
    is_covered_exactly_or_to_2_cm(on_map(hole, place), trees + added)
  } by {
    remedy_covers(hole, place, mine, trees, bare, added)
  }

  (trees + added, TreeChanges { grown: grown.size, planted: added.size })
}

// What it takes to keep the machine out of one hole.
type Remedy = not_needed | grow(Growth) | plant

fn remedy_for(hole: [Point], mine: [Tree]) -> Remedy {
  if mine.any(tree => covers_to_2_cm(tree, hole)) { return :not_needed }
  if least_growth(mine, hole) is some(growth) { :grow(growth) } else { :plant }
}

// Whether the tree that had to grow is large enough now, or the hole is listed for a new one.
spec fn is_applied(remedy: Remedy, hole: Ring, trees: [Tree], bare: [Ring]) -> Bool {
  match remedy {
    :not_needed => true
    :grow(growth) => 0 <= growth.tree < trees.size and trees[growth.tree].radius >= growth.radius
    :plant => any it in bare { identical(it, hole) }
  }
}

proof fn remedy_covers(
  hole: Ring,
  place: Position,
  mine: [Tree],
  trees: [Tree],
  bare: [Ring],
  added: [Tree],
) {
  require trees.size == mine.size and every i, tree in mine { is_kept(tree, trees[i]) }
  require is_applied(remedy_for(on_map(hole, place), mine), hole, trees, bare)
  require every it in bare { is_covered_exactly(on_map(it, place), added) }
  claim is_covered_exactly_or_to_2_cm(on_map(hole, place), trees + added)
}

// `tree` is an index of the farmer's trees, which gains `extra` to reach `radius`.
type Growth { tree: Int, radius: TreeRadius, extra: F64 }

// The tree that can cover a hole by growing least, or the first of equals.
fn least_growth(mine: [Tree], hole: [Point]) -> Growth? {
  claim (result is not none) == is_within_growth(hole, mine)
  claim if result is some(growth) {
    0 <= growth.tree < mine.size
      and growth.radius <= mine[growth.tree].radius + 2.0
      and every corner in hole { corner.distance_to(mine[growth.tree].at) <= growth.radius }
  }

  var best: Growth? = none
  for i, tree in mine {
    most = min(tree.radius + max_growth, max_tree_radius)
    if not hole.all(corner => corner.distance_to(tree.at) <= most) { continue }
    var radius = tree.radius
    for corner in hole { radius = max(radius, corner.distance_to(tree.at)) }

    extra = radius - tree.radius
    if best is some(it) and it.extra <= extra { continue }
    best = Growth { tree: i, radius, extra }
  }

  best
}

fn covers_to_2_cm(tree: Tree, hole: [Point]) -> Bool {
  hole.all(corner => corner.distance_to(tree.at) <= tree.radius + hole_leeway)
}

fn fence_on_map(newer: Imported, origin: Position) -> List<Point> {
  own_origin = newer.paddock.place else panic("an imported paddock has a place")
  newer.paddock.fence.map(corner => earth.position_of(corner, own_origin).on_map(origin))
}
