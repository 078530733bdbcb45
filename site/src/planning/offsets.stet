// Repeats the master line at the machine's width, to both sides.
//
// On the inside of a bend each copy is tighter than the last, and beyond the bend's center a copy
// would fold over itself. The fold is left out, as a guidance screen leaves it out, and what
// remains has a sharp corner there.
import ../geometry/point { Point }
import ../geometry/spline { Station }
import ../geometry/track { Track, Waypoint, straight }
import ./guide { Master }

// `number` counts widths from the master line, and is negative on its left.
pub data Line { number: Int, track: Track }

// The copies that could touch the polygon `fence`, from left to right.
pub fn lines(master: Master, width: F64, fence: [Point]) -> List<Line> {
  own = Line { number: 0, track: Track(master.stations.map(it => copy_of(it, 0.0))) }
  side_lines(master, -1, width, fence).reversed() + [own] + side_lines(master, 1, width, fence)
}

fn side_lines(master: Master, side: Int, width: F64, fence: [Point]) -> List<Line> {
  crowding = crowding_on(master, F64(side))
  reach = reach_on(master, F64(side), fence)
  var found = List<Line>(), number = side
  while F64(number.abs()) * width <= reach {
    for track in offset(master, crowding, F64(number) * width) {
      found.push(Line { number, track })
    }

    number += side
  }

  found
}

// How far to one side of the line the fence goes.
fn reach_on(master: Master, side: F64, fence: [Point]) -> F64 {
  var reach = 0.0
  for station in master.stations {
    pose = station.pose
    for corner in fence {
      reach = max(reach, side * pose.heading.cross(corner - pose.at))
    }
  }

  reach
}

// For each station, the curvature of the largest circle that touches the line there and crosses it
// nowhere. A copy that's beyond the circle's center is nearer to some other part of the line, so
// it's in a fold.
fn crowding_on(master: Master, side: F64) -> List<F64> {
  master.stations.map(station => {
    (at, heading) = (station.pose.at, station.pose.heading)
    var most = max(0.0, side * station.curvature)
    for other in master.stations {
      (east, south) = (other.pose.at.x - at.x, other.pose.at.y - at.y)
      squared = east * east + south * south
      aside = side * (heading.x * south - heading.y * east)
      if squared > 1e-6 and 2.0 * aside > most * squared { most = 2.0 * aside / squared }
    }

    most
  })
}

// One copy of the line. It's in several pieces only if the line curls round enough to pinch it off.
fn offset(master: Master, crowding: [F64], distance: F64) -> List<Track> {
  var tracks = List<Track>(), waypoints = List<Waypoint>()
  fold = 1.0 / distance.abs()
  for i, station in master.stations {
    is_clear = crowding[i] < fold
    if i > 0 and is_clear != (crowding[i - 1] < fold) {
      share = (fold - crowding[i - 1]) / (crowding[i] - crowding[i - 1])
      corner = master.stations[i - 1].pose.toward(station.pose, share).shifted(distance)
      gap = waypoints.last()?.pose.at.distance_to(corner.at) else 0.0
      if is_clear and gap > 3.0 * master.spacing { tracks.push(Track(replace(edit waypoints, []))) }
      waypoints.push(Waypoint { pose: corner, radius: 0.0 })
    }

    if is_clear { waypoints.push(copy_of(station, distance)) }
  }

  if not waypoints.is_empty() { tracks.push(Track(waypoints)) }
  tracks
}

fn copy_of(station: Station, distance: F64) -> Waypoint {
  radius = min((1.0 / station.curvature - distance).abs(), straight)
  Waypoint { pose: station.pose.shifted(distance), radius }
}
