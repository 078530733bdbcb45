import math { tau }
import random
import ../geometry/earth
import ../geometry/point { Point }
import ../geometry/polygon
import ../planning/layout { Layout }
import ../testing/farm_maps {
  box, collection, dam, home, home_with, laid_out, marker, polygon_of, prairie, row_of_trees,
}
import ../testing/geodesy { at, ground_distance }
import ../testing/imports { first_in, layout_of }
import ../testing/outlines { creekside, driven_round, ring, tangle, wandering }
import ../testing/surveys { trespass }

// The passes, the laps and the turns.
fn counts(layout: Layout) -> (Int, Int, Int) {
  (layout.route.passes.size - layout.lap_count(), layout.lap_count(), layout.route.turn_count())
}

fn has_sides(fence: Fence, lengths: [F64]) -> Bool {
  sides = polygon.edges(fence)
  sides.size == lengths.size
    and List.filled_by(sides.size, i => sides[i].length() - lengths[i]).all(it => it.abs() < 0.01)
}

test "Home comes in as it is, with north up and a line from west to east" {
  found = first_in(polygon_of([home()]))
  (fence, layout) = (found.paddock.fence, layout_of(found))
  expect has_sides(fence, [895.91, 443.87, 895.87, 443.87])
  expect fence[0].x < 0.0 and fence[0].y < 0.0 and fence[0].y.is_near(fence[1].y, 1e-6)
  expect polygon.area(fence).is_near(397_700.0, 100.0)
  expect found.guide.map(it => (it.x.round(), it.y.round()))
    == [(-314.0, 0.0), (0.0, 0.0), (314.0, 0.0)]
  expect layout.verdict() == :drivable and counts(layout) == (25, 2, 26)
  expect first_in(polygon_of([[home()[0]] + home()[1..].reversed()])) == found
}

test "a paddock of nearly 4 km, far to the north, is true both ways and across" {
  fence = first_in(polygon_of([prairie()])).paddock.fence
  expect has_sides(fence, [3740.18, 3896.98, 3743.57, 3896.98])
  expect [0, 1].all(i => fence[i].distance_to(fence[i + 2]).is_near(5402.60, 0.01))
  expect polygon.area(fence).is_near(14_582_000.0, 100.0)
}

test "a paddock can lie across the 180th meridian, or at 80°" {
  ring = each(box(179.99, -16.8, -179.98, -16.81), box(20, 80, 20.2, 79.97))
  lengths = [0, 1, 2, 3].map(i => ground_distance(ring[i], ring[(i + 1) % 4]))
  expect has_sides(first_in(polygon_of([ring])).paddock.fence, lengths)
}

test "a hole and the points that reach inside become trees" {
  found = first_in(farm_maps.home_with_trees())
  (trees, layout) = (found.paddock.trees, layout_of(found))
  expect trees.map(it => it.radius.round_to(2)) == [24.46, 10.0, 6.0]
  place = found.paddock.place else panic("it was imported")
  expect ground_distance(earth.position_of(trees[0].at, place), at(142.0022, -36.50115)) < 0.01
  expect layout.areas.arable.is_near(395_400.0, 100.0) and counts(layout) == (42, 8, 49)
}

// The first point is 8.96 m east of the fence, and the last is 1.79 m.
test "a point outside counts only if it reaches in, and no tree is under 2 m" {
  (near, nearer) = (at(142.0101, -36.502), at(142.01002, -36.502))
  points = ["8.9", "9.1", "null"].map(it => marker(near, radius: it))
    + [marker(at(-37.995, 36.502)), marker(at(142, -85), radius: "900")]
    + [marker(at(142.005, -36.502), radius: "-3"), marker(nearer, radius: "0.5")]
  expect first_in(home_with(points)).paddock.trees.map(it => it.radius) == [9.1, 2.0, 2.0]

  post = box(142.002, -36.501, 142.00201, -36.50101)
  expect first_in(polygon_of([home(), post])).paddock.trees.map(it => it.radius) == [2.0]
}

test "the line goes halfway across a triangle, and a tiny paddock has one too" {
  found = first_in(polygon_of([home()[..3]]))
  (corner, side) = (found.paddock.fence[1], polygon.longest_edges(found.paddock.fence)[0])
  height = corner.distance_to_segment(side.from, side.to)
  expect found.guide.all(
    it => it.distance_to_segment(side.from, side.to).is_near(height / 2.0, 1e-6)
  )
  expect first_in(polygon_of([box(142, -36.5, 142.0001, -36.5001)])).guide.size == 3
}

test "a paddock's area leaves out its holes" {
  whole = area(Outline { name: "Home", rings: [home()] }) else 0.0
  holed = area(Outline { name: "Home", rings: [home(), dam()] }) else 0.0
  expect units.hectares(whole) == "39.77" and (whole - holed).is_near(35.84 * 33.29, 1.0)
  expect area(Outline { name: "Home", rings: each(none, [[]]) }) is none
}

fn reason_for(text: Str) -> Text {
  _ = first_in(text) catch refused { return refused.reason }
  "none"
}

test "each refusal says which it is" {
  [a, b, c, d] = home() else panic("Home has four corners")
  utm = farm_maps.shape("Point", "[589000,5960000]")
  wide_hole = box(142.002, -36.501, 142.008, -36.5013)
  (text, reason) = each(
    (
      farm_maps.shape("Polygon", "[[[-36.5,142],[-36.5,142.01],[-36.504,142]]]"),
      "That paddock's positions aren't degrees",
    ),
    (home_with([utm]), "A point's positions aren't degrees"),
    (polygon_of([box(20, -79.999, 20.01, -80.001)]), "That paddock is over 80° from the equator."),
    (polygon_of([[a, b, b]]), "A fence needs at least three corners."),
    (farm_maps.shape("Polygon", "[[]]"), "A fence needs at least three corners."),
    (polygon_of([box(-118.06, 56.04, -118, 56)]), "That paddock is too large."),
    (polygon_of([[a, b, at(-38, 36.5)]]), "That paddock is too large."),
    (polygon_of([[a, c, b, d]]), "That boundary crosses itself"),
    (home_with(row_of_trees(41)), "That paddock has 41 trees"),
    (collection([polygon_of([home(), dam()])] + row_of_trees(40)), "That paddock has 41 trees"),
    (home_with(row_of_trees(40)), "none"),
    (polygon_of([home(), wide_hole]), "That paddock needs a tree of radius 269 m"),
    (home_with([marker(a, radius: "201")]), "That paddock needs a tree of radius 201 m"),
    (home_with([marker(a, radius: "200")]), "none"),
    (polygon_of([home(), box(143, -36.5, 143.0001, -36.5001)]), "That's off the edge of the map."),
  )

  expect reason_for(text).starts_with(reason)
}

// A boundary that was recorded by driving round has to be thinned. This imports one, and surveys
// the fence and the stated loss against it.
fn surveyed(boundary: [Point], spacing: F64 = 1.0) -> Imported {
  found = first_in(laid_out(boundary))
  place = found.paddock.place else panic("it was imported")
  fence = found.paddock.fence.map(it => earth.position_of(it, place).on_map(home()[0]))
  expect fence.size <= 80 and trespass(fence, boundary, spacing) < 0.005
  lost = polygon.area(boundary) - polygon.area(fence)
  expect (found.loss else 0.0).is_near(lost, 1.0) and lost < 0.02 * polygon.area(boundary)
  found
}

test "two circles and a creek keep nearly all their ground" {
  set_time_limit(120s)
  (boundary, whole, least) =
    each((ring(400, 720), 50.26, 50.0), (ring(100, 720), 3.14, 3.1), (creekside(), 24.0, 23.9))
  found = surveyed(boundary)
  expect found.loss is not none and (polygon.area(boundary) / 10_000.0).round_to(2) == whole
  expect polygon.area(found.paddock.fence) / 10_000.0 >= least
  expect found.guide[0].distance_to(found.guide[2]) >= 100.0
}

test "80 corners come in as they are, and 81 or two that are too close are thinned" {
  expect surveyed(ring(300, 80)).loss is none and surveyed(ring(300, 81)).loss is not none
  doubled = [Point(0, 0), Point(600, 0), Point(600.2, 0.2), Point(600, 400), Point(0, 400)]
  expect (surveyed(doubled).loss else 1e9) < 100.0
}

test "a square that was driven round, either way, has its four corners again" {
  driven = driven_round([Point(0, 0), Point(500, 0), Point(500, 400), Point(0, 400)], 2.0)
  expect surveyed(each(driven, driven.reversed())).paddock.fence.size == 4
}

test "10,000 points are taken, and no more" {
  set_time_limit(120s)
  _ = surveyed(wandering(7, 10_000, 0.3), spacing: 20.0)
  expect first_in(laid_out(ring(400, 10_001))) fails Refusal {
    reason: "A boundary can have up to 10,000 points.",
  }
}

test "a boundary that would lose 2% is refused" {
  // Each of the 60 teeth is over 0.1% of the ground.
  teeth = List.filled_by(120, i => ring(if i % 2 == 0 { 400.0 } else { 340.0 }, 120)[i])
  sliver: List<Point> = [Point(0, 0), Point(90, 0), Point(90, 0.5), Point(0, 0.5)]
  expect first_in(laid_out(each(teeth, sliver))) fails Refusal {
    reason: "That boundary can't be thinned to a fence without giving up 2% of its ground or more.",
  }
}

test "a wandering, wobbling boundary is taken, and its fence stays inside" (seed: u32) {
  boundary = wandering(seed, 100 + Int(seed % 700), F64(seed % 3) * 0.3)
  _ = surveyed(if seed % 2 == 0 { boundary } else { boundary.reversed() }, spacing: 10.0)
}

test "a tangle's fence stays inside, unless it's refused for the ground that would go" (seed: u32) {
  _ = surveyed(tangle(seed, 60 + Int(seed % 40), 600.0), spacing: 10.0) catch refused {
    expect refused.reason.contains("2%")
    return
  }
}

test "a winding ditch that was driven up and back is kept out of" (seed: u32) {
  var dice = random.new(seed)
  (width, sway) = (0.02 + 2.0 * dice.float(), 10.0 * dice.float())
  bank = List.filled_by(150, i => Point(300.0 + sway * (tau * F64(i) / 90.0).sin(), F64(i)))
  rest: List<Point> = [Point(600, 0), Point(600, 400), Point(0, 400), Point(0, 0)]
  _ = surveyed(bank + bank.reversed().map(it => it + Point(width, 0)) + rest, spacing: 5.0)
}
