import ../planning/layout { Layout }
import ../testing/farm_maps {
  box, collection, dam, home, home_with, marker, polygon_of, prairie, row_of_trees,
}
import ../testing/geodesy { at, ground_distance }
import ../testing/imports { first_in, layout_of }

// The passes, the laps and the turns.
fn counts(layout: Layout) -> (Int, Int, Int) {
  (layout.route.passes.size - layout.lap_count(), layout.lap_count(), layout.route.turn_count())
}

fn has_sides(fence: Fence, lengths: [F64]) -> Bool {
  sides = polygon.edges(fence)
  sides.size == lengths.size
    and List.filled_by(sides.size, i => sides[i].length() - lengths[i]).all(it => it.abs() < 0.01)
}

test "Home comes in as it is, with north up and a line from west to east" {
  found = first_in(polygon_of([home()]))
  (fence, layout) = (found.paddock.fence, layout_of(found))
  expect has_sides(fence, [895.91, 443.87, 895.87, 443.87])
  expect fence[0].x < 0.0 and fence[0].y < 0.0 and fence[0].y.is_near(fence[1].y, 1e-6)
  expect polygon.area(fence).is_near(397_700.0, 100.0)
  expect found.guide.map(it => (it.x.round(), it.y.round()))
    == [(-314.0, 0.0), (0.0, 0.0), (314.0, 0.0)]
  expect layout.verdict() == :drivable and counts(layout) == (25, 2, 26)
  expect first_in(polygon_of([[home()[0]] + home()[1..].reversed()])) == found
}

test "a paddock of nearly 4 km, far to the north, is true both ways and across" {
  fence = first_in(polygon_of([prairie()])).paddock.fence
  expect has_sides(fence, [3740.18, 3896.98, 3743.57, 3896.98])
  expect [0, 1].all(i => fence[i].distance_to(fence[i + 2]).is_near(5402.60, 0.01))
  expect polygon.area(fence).is_near(14_582_000.0, 100.0)
}

test "a paddock can lie across the 180th meridian, or at 80°" {
  ring = each(box(179.99, -16.8, -179.98, -16.81), box(20, 80, 20.2, 79.97))
  lengths = [0, 1, 2, 3].map(i => ground_distance(ring[i], ring[(i + 1) % 4]))
  expect has_sides(first_in(polygon_of([ring])).paddock.fence, lengths)
}

test "a hole and the points that reach inside become trees" {
  found = first_in(farm_maps.home_with_trees())
  (trees, layout) = (found.paddock.trees, layout_of(found))
  expect trees.map(it => it.radius.round_to(2)) == [24.46, 10.0, 6.0]
  place = found.paddock.place else panic("it was imported")
  expect ground_distance(earth.position_of(trees[0].at, place), at(142.0022, -36.50115)) < 0.01
  expect layout.areas.arable.is_near(395_400.0, 100.0) and counts(layout) == (42, 8, 49)
}

// The first point is 8.96 m east of the fence, and the last is 1.79 m.
test "a point outside counts only if it reaches in, and no tree is under 2 m" {
  (near, nearer) = (at(142.0101, -36.502), at(142.01002, -36.502))
  points = ["8.9", "9.1", "null"].map(it => marker(near, radius: it))
    + [marker(at(-37.995, 36.502)), marker(at(142, -85), radius: "900")]
    + [marker(at(142.005, -36.502), radius: "-3"), marker(nearer, radius: "0.5")]
  expect first_in(home_with(points)).paddock.trees.map(it => it.radius) == [9.1, 2.0, 2.0]

  post = box(142.002, -36.501, 142.00201, -36.50101)
  expect first_in(polygon_of([home(), post])).paddock.trees.map(it => it.radius) == [2.0]
}

test "the line goes halfway across a triangle, and a tiny paddock has one too" {
  found = first_in(polygon_of([home()[..3]]))
  (corner, side) = (found.paddock.fence[1], polygon.longest_edges(found.paddock.fence)[0])
  height = corner.distance_to_segment(side.from, side.to)
  expect found.guide.all(
    it => it.distance_to_segment(side.from, side.to).is_near(height / 2.0, 1e-6)
  )
  expect first_in(polygon_of([box(142, -36.5, 142.0001, -36.5001)])).guide.size == 3
}

test "a paddock's area leaves out its holes" {
  whole = area(Outline { name: "Home", rings: [home()] }) else 0.0
  holed = area(Outline { name: "Home", rings: [home(), dam()] }) else 0.0
  expect units.hectares(whole) == "39.77" and (whole - holed).is_near(35.84 * 33.29, 1.0)
  expect area(Outline { name: "Home", rings: each(none, [[]]) }) is none
}

fn reason_for(text: Str) -> Text {
  _ = first_in(text) catch refused { return refused.reason }
  "none"
}

test "each refusal says which it is" {
  [a, b, c, d] = home() else panic("Home has four corners")
  utm = farm_maps.shape("Point", "[589000,5960000]")
  wide_hole = box(142.002, -36.501, 142.008, -36.5013)
  (text, reason) = each(
    (
      farm_maps.shape("Polygon", "[[[-36.5,142],[-36.5,142.01],[-36.504,142]]]"),
      "That paddock's positions aren't degrees",
    ),
    (home_with([utm]), "A point's positions aren't degrees"),
    (polygon_of([box(20, -79.999, 20.01, -80.001)]), "That paddock is over 80° from the equator."),
    (polygon_of([[a, b, b]]), "A fence needs at least three corners."),
    (farm_maps.shape("Polygon", "[[]]"), "A fence needs at least three corners."),
    (polygon_of([box(-118.06, 56.04, -118, 56)]), "That paddock is too large."),
    (polygon_of([[a, b, at(-38, 36.5)]]), "That paddock is too large."),
    (polygon_of([[a, c, b, d]]), "That boundary crosses itself"),
    (home_with(row_of_trees(41)), "That paddock has 41 trees"),
    (collection([polygon_of([home(), dam()])] + row_of_trees(40)), "That paddock has 41 trees"),
    (home_with(row_of_trees(40)), "none"),
    (polygon_of([home(), wide_hole]), "That paddock needs a tree of radius 269 m"),
    (home_with([marker(a, radius: "201")]), "That paddock needs a tree of radius 201 m"),
    (home_with([marker(a, radius: "200")]), "none"),
    (polygon_of([home(), box(143, -36.5, 143.0001, -36.5001)]), "That's off the edge of the map."),
  )

  expect reason_for(text).starts_with(reason)
}
