// Writes shapes as SVG path data, in meters.
import ../geometry/point { Point }
import ../geometry/track { Track }

// Waypoints are dropped until the heading has swung by about a degree.
const least_swing = 0.02
const longest_chord = 40.0

// Points are rounded to `steps` a meter.
pub fn line(points: [Point], steps: F64 = 10.0) -> Text {
  var data = ""
  for i, point in points {
    data.add("{if i == 0 { "M" } else { "L" }}{rounded(point.x, steps)} {rounded(point.y, steps)}")
  }

  data
}

fn rounded(meters: F64, steps: F64) -> F64 { (meters * steps).round() / steps }

// These go to the centimeter, since a tenth of a meter along a sliver is a lot of ground.
pub fn polygons(outlines: [List<Point>]) -> Text {
  outlines.map(it => line(it, steps: 100.0) + "Z").join("")
}

pub fn track(track: Track) -> Text {
  var last = track.start(), points: List<Point> = [track.start().at]
  for waypoint in track.waypoints {
    pose = waypoint.pose
    swing = pose.heading.distance_to(last.heading)
    is_far = swing > 1e-9 and pose.at.distance_to(last.at) > longest_chord
    if swing > least_swing or is_far or waypoint.radius == 0.0 {
      points.push(pose.at)
      last = pose
    }
  }

  points.push(track.end().at)
  line(points)
}

// The parts of a track whose radius is under `limit`.
pub fn tight_parts(track: Track, limit: F64) -> Text {
  var data = "", part = List<Point>()
  for i, waypoint in track.waypoints {
    if waypoint.radius >= limit { continue }
    part.push(waypoint.pose.at)
    if (track.waypoints.get(i + 1)?.radius else limit) < limit { continue }

    // The last point is repeated, so that a part with only one still shows as a dot.
    part.push(waypoint.pose.at)
    data.add(line(part))
    part.clear()
  }

  data
}
