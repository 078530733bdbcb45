import ./point { points }

// A square of 20 m, less its south-east quarter.
const ell = [Point(0, 0), Point(20, 0), Point(20, 10), Point(10, 10), Point(10, 20), Point(0, 20)]

expect area(ell) == 300.0 and area(ell.reversed()) == 300.0
expect clockwise(ell.reversed()) == ell
expect bounds(ell) == Bounds { low: Point(0, 0), high: Point(20, 20) }

test "depth is the distance to the edge, and is negative outside" {
  expect depth(ell, Point(3, 10)) == 3.0
  expect depth(ell, Point(7, 6)) == 5.0
  expect depth(ell, Point(14, 18)) == -4.0
  expect depth(ell, Point(-2, 10)) == -2.0
}

test "only the ell's inner corner juts in, whichever way round it's given" {
  jutting = joints(each(ell, ell.reversed())).filter(it => it.jut() > 0.0)
  expect jutting.map(it => it.at()) == [Point(10, 10)]
}

test "a polygon that crosses or touches itself isn't simple" {
  expect is_simple(ell, 1.0)
  expect not is_simple([Point(0, 0), Point(9, 9), Point(9, 0), Point(0, 9)], 1.0)
  expect not is_simple([Point(0, 0), Point(5, 0), Point(9, 0)], 1.0)
  expect not is_simple([Point(0, 0), Point(9, 0), Point(9, 0), Point(0, 9)], 1.0)
}

test "two sides that are in one straight line don't cross, whichever way they face" {
  notched = points([(0, 0), (93, 0), (93, 60), (107, 60), (107, 0), (200, 0), (100, 200)])
  for i in 0..20_000 {
    along = Point.at_angle(F64(i))
    expect is_simple(notched.map(it => along * (it.x - 100.0) + along.right() * (it.y + 60.0)), 1.0)
  }
}

test "a polygon meets itself if it crosses or touches, but not if it only comes close" {
  expect not meets_itself(ell)
  expect meets_itself([Point(0, 0), Point(9, 9), Point(9, 0), Point(0, 9)])
  (tip, does_meet) = each((-1.0, true), (0.0, true), (0.001, false))
  notched = [
    Point(0, 0),
    Point(5, 0),
    Point(9, 0),
    Point(9, 9),
    Point(each(4.0, 5.0), tip),
    Point(0, 9),
  ]
  expect meets_itself(notched) == does_meet
}

test "a polygon contains one that shares its sides, but not one that cuts across a bay" {
  expect contains(ell, ell) and contains(ell, ell.reversed())
  expect contains(ell, [Point(0, 0), Point(20, 0), Point(0, 20)])
  expect not contains(ell, [Point(0, 0), Point(20, 0), Point(0.1, 20)])
  expect not contains(ell, [Point(12, 12), Point(19, 12), Point(12, 19)])
  expect not contains(ell, [Point(-1, -1), Point(50, -1), Point(-1, 50)])
}

test "the gap between two polygons is from a corner of either, and is 0 if they overlap" {
  (corners, gap): (List<Point>, F64) = each(
    ([Point(13, 14), Point(19, 14), Point(19, 19)], 3.0),
    ([Point(23, -4), Point(30, -4), Point(30, -9)], 5.0),
    ([Point(-7, -50), Point(-7, 50), Point(-60, 0)], 7.0),
    ([Point(2, 2), Point(5, 2), Point(2, 5)], 0.0),
    ([Point(-50, 4), Point(50, 4), Point(50, 5)], 0.0),
    (ell, 0.0),
  )

  expect gap_between(ell, corners) == gap and gap_between(corners, ell) == gap
}
