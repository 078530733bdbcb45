import math { pi }

const eastward = Pose { at: Point(0, 0), heading: Point(1, 0) }

fn shortest_return(aside: F64) -> F64 {
  curves(eastward, eastward.shifted(aside).reversed(), 10.0)[0].length()
}

test "a wide turn is a half circle and a straight" {
  expect shortest_return(20.0).is_near(10.0 * pi, 1e-6)
  expect shortest_return(-35.0).is_near(10.0 * pi + 15.0, 1e-6)
}

test "a narrow turn is a bulb" {
  expect shortest_return(12.0).is_near(10.0 * (pi + 4.0 * (0.8).acos()), 1e-6)
}

test "every curve arrives, and bends no tighter than it may" (x: i8, y: i8, eighths: u8) {
  to = Pose { at: Point(F64(x), F64(y)), heading: Point.at_angle(F64(eighths) * pi / 8.0) }
  found = curves(eastward, to, 10.0)
  expect found.size >= 2
  for curve in found {
    end = curve.pose_at(curve.length())
    expect end.at.distance_to(to.at) < 1e-4 and end.heading.distance_to(to.heading) < 1e-4
    expect curve.track().tightest() > 9.999
    expect curve.track().length().is_near(curve.length(), 0.1)
  }
}
