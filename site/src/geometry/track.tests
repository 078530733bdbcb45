import math { tau }

// A circle of 20 m round the origin, driven clockwise from its east side.
fn circle() -> Track {
  Track.through(List.filled_by(181, i => {
    outward = Point.at_angle(F64(i) * tau / 180.0)
    Pose { at: outward * 20.0, heading: outward.right() }
  }))
}

test "a track measures its own length and bends" {
  expect circle().length().is_near(125.66, 0.01)
  expect circle().tightest().is_near(20.0, 1e-6)
}

test "a slice keeps the bends of the whole, and can be driven backward" {
  quarter = circle().slice(0.0, circle().length() / 4.0).reversed()
  expect quarter.tightest().is_near(20.0, 1e-6)
  expect quarter.start().at.distance_to(Point(0, 20)) < 0.01
  expect quarter.start().heading.distance_to(Point(1, 0)) < 0.01
  expect quarter.pose_at(quarter.length()).at.distance_to(Point(20, 0)) < 0.01
}

test "a closed track can be followed past its end" {
  half = circle().around(circle().length() * 0.75, circle().length() / 2.0)
  expect half.start().at.distance_to(Point(0, -20)) < 0.01
  expect half.end().at.distance_to(Point(0, 20)) < 0.01
  nearest = half.nearest(Point(25, 0))
  expect nearest.along.is_near(31.41, 0.01) and nearest.away.is_near(5.0, 0.01)
}

test "a corner is recorded on both sides, and a slice that ends beside it keeps it" {
  (east, south) = (Point(1, 0), Point(0, 1))
  ell = Track.through([
    Pose { at: Point(0, 0), heading: east },
    Pose { at: Point(10, 0), heading: east },
    Pose { at: Point(10, 0), heading: south },
    Pose { at: Point(10, 10), heading: south },
  ])

  expect ell.waypoints.map(it => it.radius) == [straight, 0.0, 0.0, straight]
  expect ell.slice(2.0, 9.0).tightest() == 0.0 and ell.slice(11.0, 18.0).tightest() == 0.0
}

test "a bend is found from the headings, however finely it's sampled" {
  angle = each(0.1, 0.001, 0.00001)
  outward = Point.at_angle(angle)
  arc = Track.through([circle().start(), Pose { at: outward * 20.0, heading: outward.right() }])
  expect arc.tightest().is_near(20.0, 0.001)
}

test "backing up is a corner, though the heading never changes" {
  (last, radius) = each((9.9, 0.0), (9.999, straight))
  poses = [0.0, 10.0, last].map(x => Pose { at: Point(x, 0), heading: Point(1, 0) })
  expect Track.through(poses).tightest() == radius
}
