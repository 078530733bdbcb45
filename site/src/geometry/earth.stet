// Ties the flat map to the Earth, which is taken to be the WGS 84 ellipsoid.
//
// The map touches the Earth at its origin. Each place is drawn in its true direction from there,
// and at its distance in a straight line. That's true to a millimeter across a paddock, and unlike
// a view from above, it never brings the far side of the Earth back onto the map.
import json { Json }
import ./point { Point }
import ./polygon

const equator_radius = 6_378_137.0
const flattening = 1.0 / 298.257223563
const eccentricity_squared = flattening * (2.0 - flattening)

// In degrees, east and north.
pub data Position { longitude: F64, latitude: F64 } where are_degrees(longitude, latitude)
pub Position is Json

pub fn are_degrees(longitude: F64, latitude: F64) -> Bool {
  longitude.abs() <= 180.0 and latitude.abs() <= 90.0
}

// Halfway between the farthest east and west, and north and south, even across the 180th meridian.
pub fn middle(positions: [Position]) -> Position {
  require not positions.is_empty()

  start = positions[0].longitude
  box = polygon.bounds(positions.map(it => Point(wrapped(it.longitude - start), it.latitude)))
  Position { longitude: wrapped(start + box.middle().x), latitude: box.middle().y }
}

fn wrapped(longitude: F64) -> F64 { longitude - 360.0 * (longitude / 360.0).round() }

// Where this is on the map that has its origin at `origin`.
pub fn Position.on_map(self, origin: Position) -> Point {
  (here, there) = (origin.in_meridian(), @in_meridian())
  turn = (@longitude - origin.longitude).to_radians()
  (east, step) = (there.x * turn.sin(), Point(there.x * turn.cos(), there.y) - here)
  Point(east, -step.dot(origin.north())).unit() * east.hypot(step.length())
}

// The opposite of `on_map`, for a point within some tens of kilometers of the origin.
pub fn position_of(point: Point, origin: Position) -> Position {
  // The ground falls away from the map, by about 8 cm in the first kilometer.
  dip = point.length() / (2.0 * equator_radius)
  level = point * (1.0 - dip * dip).sqrt()
  there = origin.in_meridian() - origin.north() * level.y - origin.up() * (dip * point.length())
  from_axis = there.x.hypot(level.x)
  Position {
    longitude: wrapped(origin.longitude + level.x.atan2(there.x).to_degrees()),
    latitude: there.y.atan2((1.0 - eccentricity_squared) * from_axis).to_degrees(),
  }
}

// These three are in the plane of the meridian, with x out from the Earth's axis and y along it.
fn Position.up(self) -> Point { Point.at_angle(@latitude.to_radians()) }
fn Position.north(self) -> Point { @up().right() }

fn Position.in_meridian(self) -> Point {
  up = @up()
  to_axis = equator_radius / (1.0 - eccentricity_squared * up.y * up.y).sqrt()
  Point(up.x, (1.0 - eccentricity_squared) * up.y) * to_axis
}
