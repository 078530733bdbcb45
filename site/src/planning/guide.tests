test "handles have to be 5 m apart" {
  (gap, is_taken) = each((5.0, true), (4.99, false))
  expect (Guide.of([Point(0, 0), Point(100, 0), Point(100.0 + gap, 0)]) is not none) == is_taken
}

test "a line can double back at a handle by up to 120 degrees, either way" {
  (degrees, is_taken) = each((119.0, true), (121.0, false), (-119.0, true), (-121.0, false))
  last = Point.at_angle(degrees.to_radians()) * 100.0
  expect (Guide.of([Point(-100, 0), Point(0, 0), last]) is not none) == is_taken
}
