import math { pi }
import ../testing/outlines { driven_round, ring, tangle, wandering }
import ../testing/surveys { trespass }
import ./point { points }

fn lost_share(corners: [Point], left: [Point]) -> F64 {
  1.0 - polygon.area(left) / polygon.area(corners)
}

test "straight sides come out whole, even at a corner that juts in" {
  ell = points([(0, 0), (200, 10), (190, 100), (100, 90), (110, 200), (-10, 190)])
  left = thinned(driven_round(ell, 1.0), 80)
  expect left.size == 6 and ell.all(corner => left.any(it => it.distance_to(corner) < 1e-6))
}

test "a circle loses little more than the best 80 corners would" {
  circle = ring(400, 720)
  left = thinned(circle, 80)
  expect left.size == 80 and lost_share(circle, left) < 1.25 * lost_share(circle, ring(400, 80))
}

// No two points of the bay can be joined without crossing it.
test "a round bay is gone round on the inside" {
  bay = List.filled_by(501, i => Point.at_angle(pi - F64(i) * pi / 500.0) * 300.0)
  corners = [Point(-400, 0)] + bay + [Point(400, 0), Point(400, 400), Point(-400, 400)]
  left = thinned(corners, 20)
  expect left.size == 20 and trespass(left, corners, 2.0) < 1e-6
  expect lost_share(corners, left) < 0.005
}

test "a wandering boundary is thinned from the inside" (seed: u32) {
  corners = wandering(seed, 300, F64(seed % 3) * 0.25)
  left = thinned(corners, 80)
  expect left.size <= 80 and not polygon.meets_itself(left) and polygon.contains(corners, left)
  expect trespass(left, corners, 20.0) < 1e-6 and lost_share(corners, left) < 0.01
}

test "so is a tangle, however much has to go" (seed: u32) {
  (corners, most) = (tangle(seed, 60, 100.0), 3 + Int(seed % 40))
  left = thinned(corners, most)
  expect left.size <= most and polygon.is_clockwise(left) and not polygon.meets_itself(left)
  expect trespass(left, corners, 2.0) < 1e-6
}

test "the end of a narrow inlet isn't drawn out into a needle" {
  inlet: List<Point> = [Point(1000, 0), Point(1000.1, 50), Point(1000.2, 50), Point(1000.3, 0)]
  corners = [Point(0, 0)] + inlet + [Point(2000, 0), Point(2000, 1000), Point(0, 1000)]
  expect polygon.depth(thinned(corners, 80), Point(1000.15, 55)) > 4.0
}
