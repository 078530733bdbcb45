// Plain measures of tracks, fences and areas, which the program's own are checked against.
import ../geometry/point { Point }
import ../geometry/polygon
import ../geometry/track { Track }
import ../planning/paddock { Paddock }
import ./outlines { driven_round }

// The smallest circle through any three nearby points of a track. This goes by positions alone, so
// it doesn't rely on the headings and radii that the track states.
pub fn surveyed_radius(track: Track, stride: F64) -> F64 {
  var least = F64.infinity(), at = 0.0
  while at + 2.0 * stride <= track.length() {
    [a, b, c] = [0.0, stride, 2.0 * stride].map(ahead => track.pose_at(at + ahead).at) else break
    sides = a.distance_to(b) * b.distance_to(c) * c.distance_to(a)
    least = min(least, sides / (2.0 * (b - a).cross(c - a).abs()))
    at += stride / 2.0
  }

  least
}

// Whether each step of a track goes the way that the machine faces.
pub fn goes_forward(track: Track) -> Bool {
  for i in 1..track.waypoints.size {
    (from, to) = (track.waypoints[i - 1].pose, track.waypoints[i].pose)
    step = to.at - from.at
    if step.dot(from.heading) < 0.99 * step.length() - 0.01 { return false }
  }

  true
}

// How near a track comes to the fence or a tree, looking every 2 m.
pub fn least_clearance(track: Track, paddock: Paddock) -> F64 {
  var least = F64.infinity(), at = 0.0
  while at <= track.length() {
    least = min(least, paddock.clearance(track.pose_at(at).at))
    at += 2.0
  }

  least
}

// An area may be out by 0.05 ha or 5%, whichever is more.
pub fn is_within_allowance(found: F64, truth: F64) -> Bool {
  found.is_near(truth, max(500.0, 0.05 * truth))
}

// How far the fence strays outside the boundary, or the boundary into the fence, looking at points
// that are `spacing` apart.
pub fn trespass(fence: [Point], boundary: [Point], spacing: F64) -> F64 {
  outside = driven_round(fence, spacing).map(it => -polygon.depth(boundary, it))
  inside = driven_round(boundary, spacing).map(it => polygon.depth(fence, it))
  (outside + inside).max() else panic("both have corners")
}

// The pointer moves by pixels, so what it puts down is only near where it was aimed.
pub fn are_near(found: [Point], expected: [Point]) -> Bool {
  found.size == expected.size
    and List.filled_by(found.size, i => found[i].distance_to(expected[i])).all(it => it < 1.0)
}
