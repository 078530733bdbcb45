import json
import random
import ../planning/guide
import ../planning/passes { Pass }
import ../testing/farm_maps { box, dam, home, laid_out, wider }
import ../testing/geodesy { at, ground_distance }
import ../testing/imports { boundary, first_in, imported_project, on_earth }
import ../testing/outlines { ring, turned }
import ../testing/paddocks { ragged_paddock }

// Every use of this also checks that the trees are counted as they really changed.
fn kept_with(mine: Project, newer: Imported) -> Project {
  outcome = with_work_kept(mine, newer)
  (before, after) = (mine.paddock.trees, outcome.project.paddock.trees)
  grown = List.filled_by(before.size, i => i).count(i => after[i] != before[i])
  expect outcome.tree_changes == TreeChanges { grown, planted: after.size - before.size }
  outcome.project
}

test "it's offered for a fence that overlaps or is near, and no other" {
  (corners, is_near) = each(
    (home(), true),
    (wider(), true),
    (farm_maps.near(), true),
    (farm_maps.far(), false),
    (farm_maps.prairie(), false),
    // These are well inside Home, right round it, across it, and on the far side of the Earth.
    (box(142.004, -36.5015, 142.006, -36.5025), true),
    (box(141.99, -36.49, 142.02, -36.51), true),
    (box(142.004, -36.49, 142.006, -36.51), true),
    (box(-38.005, 36.512, -37.985, 36.492), false),
    (box(-38.005, 36.88, -37.985, 36.86), false),
  )

  expect is_offered(boundary([home()]).paddock, boundary([corners])) == is_near
  expect is_offered(boundary([corners]).paddock, boundary([home()])) == is_near
}

test "near means within 100 m, even from corner to corner" {
  (gap, is_near) = each((99.95, true), (100.05, false))
  tip = Point(-0.6, -0.8) * gap
  newer = first_in(laid_out([tip, tip - Point(300, 0), tip - Point(0, 300)]))
  expect is_offered(boundary([home()]).paddock, newer) == is_near
}

test "it's offered across the 180th meridian, but not for a paddock with no place" {
  paddock = boundary([box(179.99, -16.8, 179.9998, -16.81)]).paddock
  newer = boundary([box(-179.9998, -16.8, -179.99, -16.81)])
  expect is_offered(paddock, newer)
  expect not is_offered(Paddock { ..newer.paddock, place: none }, newer)
}

test "anywhere on Earth, the fence is on the newer boundary, and no work moves" (seed: u32) {
  var dice = random.new(seed)
  longitude = [180.0, 360.0 * dice.float() - 180.0][dice.below(2)]
  origin = at(longitude, [79.8, -79.8, 159.6 * dice.float() - 79.8][dice.below(3)])
  first = imported_project([ring(300, 5).map(it => earth.position_of(it, origin))])
  var mine = copy first
  mine.paddock.trees = ragged_paddock(seed).trees
  mine.keep("Straight", [Point(-9000, 40), Point(9000, 70)])
  mine.keep_line()

  var kept = copy mine
  for _ in 0..3 {
    shift = Point(dice.float() - 0.5, dice.float() - 0.5) * 15_000.0
    corners = ring(1900, 3 + dice.below(9)).map(it => earth.position_of(it + shift, origin))
    kept = kept_with(kept, boundary([corners]))
    expect kept.paddock.fence.size == corners.size
    for i, corner in kept.paddock.fence {
      expect ground_distance(on_earth(kept, corner), corners[i]) < 0.001
    }

    expect (kept.guide, kept.kept, kept.paddock.trees)
      == (mine.guide, mine.kept, mine.paddock.trees)
    expect on_earth(kept, kept.guide[0]) == on_earth(mine, mine.guide[0])
  }
}

test "a new hole gets a tree, and one that's still under its tree doesn't get another" {
  mine = imported_project([home(), dam()])
  rounded = dam().map(it => at(it.longitude + 0.0000001, it.latitude))
  shed = box(142.0105, -36.501, 142.0107, -36.5011)
  kept = kept_with(mine, boundary([wider(), shed, each(dam(), rounded)]))
  [first, second] = kept.paddock.trees else panic("there should be two trees")
  expect first == mine.paddock.trees[0] and second.radius.is_near(10.54, 0.01)
  expect ground_distance(on_earth(kept, second.at), at(142.0106, -36.50105)) < 0.001
  expect kept_with(kept, boundary([wider(), shed, dam()])) == kept
  expect kept_with(kept, boundary([home()])).paddock.trees == kept.paddock.trees
}

// The dam's own tree, moved east and with more radius or less.
fn dam_tree(east: F64, more: F64) -> Tree {
  tree = imported_project([home(), dam()]).paddock.trees[0]
  Tree { at: tree.at + Point(east, 0), radius: tree.radius + more }
}

fn trees_after(trees: List<Tree>, holes: List<List<Position>>) -> List<Tree> {
  var mine = imported_project([home()])
  mine.paddock.trees = trees
  kept_with(mine, boundary([wider()] + holes)).paddock.trees
}

// How much each of these trees grows for the holes, to the centimeter, and how many are planted.
fn changes(trees: List<Tree>, holes: List<List<Position>>) -> (List<F64>, Int) {
  after = trees_after(trees, holes)
  expect after[..trees.size].map(it => it.at) == trees.map(it => it.at)
  growths = List.filled_by(trees.size, i => (after[i].radius - trees[i].radius).round_to(2))
  (growths, after.size - trees.size)
}

test "a hole whose tree was moved far, shrunk much or removed gets a new one, and the old one stays" {
  (trees, added): (List<Tree>, List<Tree>) = each(
    ([dam_tree(3, 0)], [dam_tree(0, 0)]),
    ([dam_tree(0, -2.001)], [dam_tree(0, 0)]),
    ([], [dam_tree(0, 0)]),
    ([dam_tree(3, 5.5)], []),
  )

  expect trees_after(trees, [dam()]) == trees + added
}

test "the tree that needs least grows just enough, or the first of equals, unless one covers it" {
  (trees, growths): (List<Tree>, List<F64>) = each(
    ([dam_tree(0.05, 0)], [0.04]),
    ([dam_tree(0, -0.03)], [0.03]),
    ([dam_tree(0, -1.999)], [2.0]),
    ([dam_tree(0, -1.5), dam_tree(0, -0.5), dam_tree(0, -1)], [0.0, 0.5, 0.0]),
    ([dam_tree(0, -1), dam_tree(0, -1)], [1.0, 0.0]),
    ([dam_tree(0, -0.5), dam_tree(0, -0.019)], [0.0, 0.0]),
    // The second needs 32.50 m for corners that are 27.92 m and 16.65 m off, but grows less.
    ([dam_tree(0, -1), dam_tree(10, 7.5)], [0.0, 0.55]),
  )

  expect changes(trees, [dam()]) == (growths, 0)
}

// A small hole whose farthest corner is this far from the middle of Home's map.
fn hole_out_to(reach: F64, bearing: F64) -> List<Position> {
  ring(3, 4)
    .map(it => on_earth(imported_project([home()]), turned(it + Point(reach - 3.0, 0), bearing)))
}

test "a tree doesn't grow past the limit for a tree" {
  (reach, expected): (F64, (List<F64>, Int)) = each((199.99, ([0.99], 0)), (200.01, ([0.0], 1)))
  expect changes([Tree { at: Point(0, 0), radius: 199.0 }], [hole_out_to(reach, 0)]) == expected
}

test "several holes in any order don't add up to more than 2 m of growth" {
  holes = [hole_out_to(21, 0), hole_out_to(21.5, 1), hole_out_to(23, 2)]
  trees: List<Tree> = [Tree { at: Point(0, 0), radius: 20.0 }]
  expect changes(trees, each(holes, holes.reversed())) == ([1.5], 1)
}

test "survey after survey of the same holes leaves one tree on each, where it was" (seed: u32) {
  var dice = random.new(seed)
  holes = List.filled_by(1 + dice.below(40), i => {
    middle = Point(60.0 + 100.0 * F64(i % 8), 50.0 + 80.0 * F64(i / 8))
    ring(1.0 + 30.0 * dice.float(), 3 + dice.below(9)).map(it => it + middle)
  })

  var surveys = List<List<List<Position>>>()
  for _ in 0..7 {
    var rings: List<List<Position>> = [home()]
    for hole in holes {
      error = Point(dice.float() - 0.5, dice.float() - 0.5)
      rings.push(hole.map(it => earth.position_of(it + error, home()[0])))
    }

    surveys.push(rings)
  }

  var mine = imported_project(surveys[0])
  for rings in surveys[1..] {
    kept = kept_with(mine, boundary(rings))
    expect kept.paddock.trees.map(it => it.at) == mine.paddock.trees.map(it => it.at)
    for i, tree in kept.paddock.trees {
      // It's as it was if that covers the hole to 2 cm, and otherwise just large enough.
      reach = rings[i + 1].map(it => ground_distance(it, on_earth(kept, tree.at))).max() else 0.0
      before = mine.paddock.trees[i].radius
      if tree.radius == before {
        expect reach < before + 0.0201
      } else {
        expect reach > before + 0.0199 and tree.radius.is_near(reach, 0.0001)
      }
    }

    mine = kept
  }
}

fn reason_for(mine: Project, newer: Imported) -> Text {
  expect is_offered(mine.paddock, newer)
  _ = kept_with(mine, newer) catch refused { return refused.reason }
  "none"
}

test "a hole can be the 40th tree, but not the 41st" {
  var mine = imported_project([home()])
  mine.paddock.trees = List.filled(39, Tree { at: Point(0, 0), radius: 6.0 })
  expect reason_for(mine, boundary([wider(), dam()])) == "none"
  mine.paddock.trees.push(Tree { at: Point(50, 0), radius: 6.0 })
  expect reason_for(mine, boundary([wider()])) == "none"
  expect reason_for(mine, boundary([wider(), dam()]))
    == "With the boundary's holes, there would be 41 trees, and a paddock can have up to 40."
}

test "a fence can't be shifted off the edge of the map" {
  var mine = imported_project([home()])
  for west in [142.01, 142.05] {
    mine = kept_with(mine, boundary([box(west, -36.5, west + 0.04, -36.504)]))
  }

  expect reason_for(mine, boundary([box(142.09, -36.5, 142.116, -36.504)])) == "none"
  expect reason_for(mine, boundary([box(142.09, -36.5, 142.117, -36.504)]))
    == "That's off the edge of the map."
}

// Meridians close in so fast at 79° that the newer fence is turned by a tenth of a degree.
test "a fence has to be within 4 km across as it lies on the map that's open" {
  (side, reason) = each((3990.0, "none"), (3999.0, "A paddock can be up to 4 km across."))
  square = [Point(-1, -1), Point(1, -1), Point(1, 1), Point(-1, 1)].map(it => it * (side / 2.0))
  newer = boundary([square.map(it => earth.position_of(it, at(20, 79)))])
  expect reason_for(imported_project([box(20.09, 79.001, 20.11, 78.999)]), newer) == reason
}

fn passes_of(project: Project) -> List<Pass> {
  passes.across(guide.master(project.guide, project.paddock), project.paddock, project.machine)
}

// Whether each waypoint, and the middle of each straight, is on the same pass in the larger
// paddock.
fn lies_along(smaller: Project, larger: Project) -> Bool {
  (inner, outer) = (passes_of(smaller), passes_of(larger))
  not inner.is_empty() and inner.all(pass => {
    same = outer.filter(it => it.course == pass.course)
    sides = polygon.edges(pass.track.waypoints.map(it => it.pose.at))
    sides[..sides.size - 1].all(side => {
      [side.from, side.middle()].all(point => same.any(it => it.track.nearest(point).away < 0.001))
    })
  })
}

// Sampled afresh for the larger fence, the outer passes of these bends would move by 20 cm.
test "a bent line's passes stay in their tracks, as the fence grows or shrinks" {
  set_time_limit(120s)
  (small, large) = (home(), box(141.99, -36.49, 142.03, -36.518))
  is_growing = each(true, false)
  var mine = imported_project([if is_growing { small } else { large }])
  bend: List<Point> = each(
    [Point(-300, 0), Point(0, 135), Point(300, 0)],
    [Point(-900, -300), Point(-500, -150), Point(-100, -200), Point(300, 0)],
  )

  mine.guide = bend
  mine.machine.width = 40.0
  mine.machine.laps = 1
  between = kept_with(mine, boundary([wider()]))
  kept = kept_with(between, boundary([if is_growing { large } else { small }]))
  reloaded = json.decode<Project>(json.encode(kept))
  expect if is_growing { lies_along(mine, reloaded) } else { lies_along(reloaded, mine) }
}

test "a paddock that was saved before work could be kept still opens" {
  fence = `[{"x":0,"y":0},{"x":300,"y":0},{"x":0,"y":200}]`
  place = `{"longitude":142.005,"latitude":-36.502}`
  paddock = json.decode<Paddock>("\{\"fence\":{fence},\"trees\":[],\"place\":{place}}")
  expect paddock.first_fence is none and is_offered(paddock, boundary([wider()]))
}

// Home's line is 221.94 m from its south fence, so the 17th to the 42nd copies fit in the paddock
// to the south.
test "the paddock next door is sown from the same line, even if that doesn't cross it" {
  (corners, first, last) =
    each((farm_maps.near(), -12, 12), (box(142, -36.504, 142.01, -36.508), 17, 42))
  kept = kept_with(imported_project([home()]), boundary([corners]))
  expect passes_of(kept).map(it => it.course)
    == List.filled_by(last - first + 1, i => passes.Course.line(first + i))
}
