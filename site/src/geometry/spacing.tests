import ../testing/outlines { ring, tangle, turned, wandering }
import ../testing/surveys { trespass }
import ./point { points }
import ./thinning

// A field of 600 by 400 m, whose north side goes by way of these points.
fn field_with(north: [(F64, F64)]) -> List<Point> {
  [Point(0, 0)] + points(north) + [Point(600, 0), Point(600, 400), Point(0, 400)]
}

fn lost_in_spacing(corners: [Point]) -> F64 {
  left = spaced(corners, 1.0) else panic("it can be spaced")
  expect polygon.is_simple(left, 1.0) and left.size <= corners.size
  expect trespass(left, corners, 0.25) < 1e-6
  polygon.area(corners) - polygon.area(left)
}

test "a polygon with room to spare is left as it is" {
  expect spaced(ring(100, 40), 1.0) == ring(100, 40)
}

test "each kind of pinch costs little ground" {
  (north, most): (List<(F64, F64)>, F64) = each(
    // Two points together on a side, and at a corner that juts out.
    ([(300.0, 0.0), (300.2, 0.0)], 0.01),
    ([(300.0, -90.0), (300.2, -90.0)], 1.0),
    // An inlet of 100 m that comes to a point, and one that doesn't.
    ([(300.0, 0.0), (300.0, 100.0), (300.01, 0.0)], 60.0),
    ([(300.0, 0.0), (300.0, 100.0), (300.3, 100.0), (300.3, 0.0)], 120.0),
    // A spike of 15 m², and a yard of 400 m² behind a neck. Moving a corner of the neck takes a
    // sliver off a side of 300 m as well.
    ([(300.0, 0.0), (300.0, -100.0), (300.3, 0.0)], 15.01),
    (
      [(300.0, 0.0), (290.0, -10.0), (290.0, -25.0), (310.0, -25.0), (310.0, -10.0), (300.5, 0.0)],
      700.0,
    ),
  )

  expect lost_in_spacing(field_with(north)) < most
}

test "a small circle gives up corners until they're far enough apart" {
  expect lost_in_spacing(ring(8, 80)) < 0.01 * polygon.area(ring(8, 80))
}

test "a polygon that's too thin all over can't be spaced" {
  expect spaced([Point(0, 0), Point(90, 0), Point(90, 0.5), Point(0, 0.5)], 1.0) is none
}

// The last has a pinch whose only remedy, at first, is to keep a sliver and lose all the rest.
test "tangles can be spaced" {
  for seed in List.filled_by(300, i => u32(i)) + [3_424_642_827] {
    expect spaced(tangle(seed, 40, 100.0), 1.0) is not none
  }
}

// A very few can't be, where widening an inlet would only close a neck beside it.
test "a tangle is spaced from the inside" (seed: u32) {
  corners = tangle(seed, 40, 100.0)
  left = spaced(corners, 1.0) else return
  expect polygon.is_simple(left, 1.0) and trespass(left, corners, 1.0) < 1e-6
}

// Many of its corners are in line with each other, exactly or to within rounding.
test "an outline that was traced from pixels is thinned and spaced from the inside" (seed: u32) {
  var stairs = List<Point>()
  for point in wandering(seed, 200, 0.0) {
    next = Point(point.x.round(), point.y.round())
    if stairs.last() is some(last) and last.x != next.x and last.y != next.y {
      stairs.push(Point(next.x, last.y))
    }

    if stairs.last() != next { stairs.push(next) }
  }

  corners = stairs.map(it => turned(it, F64(seed % 2) * 0.3))
  left = spaced(thinning.thinned(corners, 80), 1.0) else panic("it can be spaced")
  expect polygon.is_simple(left, 1.0) and polygon.contains(corners, left)
  expect trespass(left, corners, 20.0) < 1e-6
}
