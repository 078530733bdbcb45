import random
import ../testing/geodesy { at, ground_distance }

test "north is up, and east is to the right" {
  origin = at(142, -36.5)
  expect at(142, -36.496).on_map(origin).distance_to(Point(0, -443.87)) < 0.01
  expect at(142.01, -36.5).on_map(origin).distance_to(Point(895.91, 0.05)) < 0.01
  expect origin.on_map(origin) == Point(0, 0)
}

test "distances are true across a paddock, and anywhere that it could be dragged" (seed: u32) {
  var dice = random.new(seed)
  (reach, allowance) = each((2900.0, 0.001), (10_000.0, 0.02))
  longitude = [180.0, -179.99, 360.0 * dice.float() - 180.0][dice.below(3)]
  latitude = [80.0, -80.0, 0.0, 160.0 * dice.float() - 80.0][dice.below(4)]
  origin = at(longitude, latitude)
  points = List.filled_by(2, _ => Point(dice.float() - 0.5, dice.float() - 0.5) * (2.0 * reach))
  [from, to] = points.map(it => position_of(it, origin)) else panic("there are two")
  expect ground_distance(from, to).is_near(points[0].distance_to(points[1]), allowance)
  expect from.on_map(origin).distance_to(points[0]) < 0.001
}

test "the far side of the Earth isn't on the map" {
  expect at(-38, each(36.5, 36.87)).on_map(at(142, -36.5)).length() > 12e6
}

test "the middle is found across the 180th meridian" {
  found = middle([at(179.99, -16.8), at(-179.97, -16.9), at(179.995, -16.82)])
  expect ground_distance(found, at(-179.99, -16.85)) < 0.001
}
