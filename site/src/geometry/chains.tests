import ./point { Point }

const start = Pose { at: Point(0, 0), heading: Point(1, 0) }
const finish = Pose { at: Point(200, 0), heading: Point(1, 0) }

fn stays_where(curve: Curve, is_free: fn(Point) -> Bool) -> Bool {
  List.filled_by(201, i => curve.pose_at(curve.length() * F64(i) / 200.0).at).all(is_free)
}

// A wall runs north and south at x = 100, with doors at y = 30 and y = -55.
fn through_wall(doors: [F64], to_beat: F64 = F64.infinity()) -> List<Curve>? {
  gates = [-55.0, 30.0].map(y => Pose { ..start, at: Point(100, y) })
  find(start, finish, gates, 10.0, to_beat, curve => {
    stays_where(curve, at => (at.x - 100.0).abs() > 2.0 or doors.any(y => (at.y - y).abs() < 2.0))
  })
}

test "a chain goes unbroken through the nearest door that's open" {
  (doors, nearest) = each<(List<F64>, F64)>(([30.0, -55.0], 30.0), ([-55.0], -55.0))
  chain = through_wall(doors) else panic("a door is open")
  var here = start
  for curve in chain {
    expect curve.pose_at(0.0).at.distance_to(here.at) < 1e-6
    expect curve.pose_at(0.0).heading.distance_to(here.heading) < 1e-6
    here = curve.pose_at(curve.length())
  }

  expect here.at.distance_to(finish.at) < 1e-6 and here.heading.distance_to(finish.heading) < 1e-6
  by_crow = 2.0 * Point(100, nearest).length()
  expect by_crow <= chain.sum(curve => curve.length()) < by_crow + 10.0
}

test "there's no chain if the doors are shut" { expect through_wall([]) is none }

test "a chain is only found if it's shorter than the way that it has to beat" {
  length = (through_wall([30.0]) else panic("a door is open")).sum(curve => curve.length())
  expect through_wall([30.0], to_beat: length + 0.01) is not none
  expect through_wall([30.0], to_beat: length - 0.01) is none
}

test "a way out of a pose that faces a wall needs a turning radius of room" {
  (room, has_way) = each((10.1, true), (9.9, false))
  expect (ways_out(start, 10.0, it => stays_where(it, at => at.x < room)) is not none) == has_way
}
