import math { tau }

test "a blunt triangle's circle is on its longest side, and a sharp one's is through each corner" {
  expect round([Point(0, 0), Point(3, 1), Point(10, 0)])
    == Circle { center: Point(5, 0), radius: 5.0 }
  sharp = round([Point(-3, -4), Point(3, -4), Point(0, 5), Point(1, 1)])
  expect sharp.center.length() < 1e-9 and sharp.radius.is_near(5.0, 1e-9)
}

// The grid is coarse, so that points are often repeated, in a line or on one circle.
test "no other center would do with a smaller circle" (seed: u32) {
  var dice = random.new(seed)
  points = List.filled_by(1 + dice.below(12), _ => {
    Point(F64(dice.below(6)), F64(dice.below(6))) * 7.3 + Point(1900, -1700)
  })

  found = round(points)
  for degrees in 0..360 {
    other = found.center + Point.at_angle(F64(degrees).to_radians()) * 0.001
    expect points.any(it => it.distance_to(other) >= found.radius)
  }
}

test "ten thousand points in order round a ring are no trouble" {
  ring = List.filled_by(10_000, i => Point.at_angle(F64(i) * tau / 10_000.0) * 150.0)
  expect round(ring).radius.is_near(150.0, 1e-6)
}
